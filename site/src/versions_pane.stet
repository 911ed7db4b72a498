// Shows the two versions of the open letter.
import widgets/tabs
import ./desk
import ./faithful { faithful_copy }
import ./reading { reading_version }
import ./version { Run, Version }

table Kind | label: Str {
  faithful | "Line for line"
  reading  | "Reading version"
}

var kind = Kind.faithful

live shown = match @kind {
  :faithful => faithful_copy(desk.glyphs)
  :reading => reading_version(desk.glyphs)
}

pub view VersionsPane() {
  <section class="versions" aria-label="Versions">
    <header>
      <tabs.Tabs
        id="versions"
        aria-label="Version"
        items={Kind.all}
        selected={@kind}
        on.select={@kind = value}
      >
        view label(tab) { {tab.label} }
      </tabs.Tabs>
    </header>
    <tabs.Panel id="versions" class="blotter">
      <article class="sheet">
        if desk.text.is_blank() {
          <p class="placeholder">"The letter will appear here as you type it."</p>
        } else if @kind is :faithful {
          <NumberedLines version={@shown}/>
        } else {
          <Paragraphs version={@shown}/>
        }
      </article>
    </tabs.Panel>
  </section>
}

view NumberedLines(version: Version) {
  <ol class="faithful">
    for i, line in version.lines() key i { <li><Runs runs={line}/></li> }
  </ol>
}

view Paragraphs(version: Version) {
  <div class="reading">
    for i, line in version.lines() key i {
      if not line.is_empty() { <p><Runs runs={line}/></p> }
    }
  </div>
}

pub view Runs(runs: [Run]) {
  for i, run in runs key i {
    if run.is_added { <ins><Letters run={run}/></ins> } else { <Letters run={run}/> }
  }
}

view Letters(run: Run) {
  if run.is_crossed {
    <del class="is-{run.role.name}">{run.text}</del>
  } else {
    <span class="is-{run.role.name}">{run.text}</span>
  }
}
