// Shows the two versions of the open letter.
import browser
import icons { Icon }
import widgets/tabs
import widgets/toasts
import ../state/collection
import ../state/desk
import ../versions/exports { Kind }
import ../versions/faithful { line_numbers }
import ../versions/plain_text { plain_text }
import ../versions/version { Version }
import ./runs { Runs }

var kind = Kind.faithful
var is_printing = false

live shown = @kind.of_letter(desk.glyphs_and_asides)

// A stray mark can hide a part of the letter, or pass a guess off as certain.
live is_fit_to_leave = not desk.text.is_blank() and desk.strays.is_empty()

action copy_version() {
  skip if running

  if await Clipboard.write(plain_text(@shown)) {
    toasts.show("Copied as plain text.", kind: :success)
  } else {
    toasts.show("This browser wouldn't copy it. Try Download.", kind: :error)
  }
}

fn download_version() {
  open = collection.open else return
  Files.download(File([exports.file_text(open, @kind)], exports.file_name(open, @kind)))
}

// The page can't draw in answer to beforeprint while its own call is under way, so it draws first.
action print_version() {
  skip if running

  @is_printing = true
  _ = await Window.next_frame()
  Window.print()
}

pub view VersionsPane() {
  <section class="versions" aria-label="Versions">
    <header>
      <tabs.Tabs
        id="versions"
        aria-label="Version"
        items={Kind.all}
        selected={@kind}
        on.select={@kind = value}
      >
        view label(tab) { {tab.label} }
      </tabs.Tabs>
      <div class="outputs">
        <Output label="Copy" on.click={copy_version()}><Icon name={icons.clipboard_copy}/></Output>
        <Output label="Download" on.click={download_version()}>
          <Icon name={icons.download}/>
        </Output>
        <Output label="Print" on.click={print_version()}><Icon name={icons.printer}/></Output>
      </div>
    </header>
    <tabs.Panel id="versions" class="blotter">
      <article class="sheet">
        if desk.text.is_blank() {
          <p class="placeholder">"The letter will appear here as you type it."</p>
        } else {
          <ShownVersion/>
        }
      </article>
    </tabs.Panel>
  </section>
}

view Output(label: Str, on.click, children: view()) {
  <button
    class="ghost icon"
    aria-label={label}
    data-tip={label}
    disabled={not @is_fit_to_leave}
    on.click={on.click()}
  >
    children()
  </button>
}

// What's printed in place of the whole page. It's only drawn for the printer.
pub view Printout() {
  task watch_printer {
    window.on_beforeprint(_ => @is_printing = true)
    window.on_afterprint(_ => @is_printing = false)
    await until false
  }

  if @is_printing and collection.open is some(open) {
    <article class="printout">
      <h1>{exports.caption(open)}</h1>
      // The browser's own Print gets here even while the button is off.
      if desk.strays.first() is some(stray) {
        <p>"{stray.message()} This letter can't be printed until that's mended."</p>
      } else {
        <ShownVersion/>
        <footer>
          "{@kind.label}. Letters in square brackets are supplied, those with dots beneath are doubtful, and each raised dot is a letter that couldn't be read."
          if desk.glyphs_and_asides.any(glyph => not glyph.is_writers()) {
            " Anything between ⟨ and ⟩ is the transcriber's, and not the writer's."
          }
        </footer>
      }
    </article>
  }
}

view ShownVersion() {
  match @kind {
    :faithful => <NumberedLines version={@shown} numbers={line_numbers(desk.lines)}/>
    :reading => <Paragraphs version={@shown}/>
  }
}

view NumberedLines(version: Version, numbers: [Int?]) {
  <ol class="faithful">
    for i, line in version.lines() key i {
      <li data-number={numbers[i]} class.page-heading={line.any(run => run.voice is :page)}>
        <Runs runs={line} on.pick={desk.move_caret(value)}/>
      </li>
    }
  </ol>
}

view Paragraphs(version: Version) {
  <div class="reading">
    for i, line in version.lines() key i {
      if not line.is_empty() {
        <p><Runs runs={line} on.pick={desk.move_caret(value)}/></p>
      }
    }
  </div>
}
