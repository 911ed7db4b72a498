// Explains the notation. Every example is run through the real code, so none can be out of date.
import widgets/dialog
import widgets/shortcuts
import ../state/commands { Command }
import ../text/notation
import ../versions/exports { Kind }
import ./runs { Runs }

table Example  | label: Str     | typed: Str {
  crossed      | "Crossed out"  | "~glad~"
  added        | "Added above"  | "^never^"
  doubtful     | "Doubtful"     | `ho{rn}e`
  unread       | "Unread"       | "ho..e"
  abbreviation | "Abbreviation" | "yr<your>"
  supplied     | "Your guess"   | "ho[us]e"
  page         | "New page"     | "#"
  note         | "Your note"    | "|seal torn|"
}

// A reminder that stays in view.
pub view Key() {
  <dl class="key" aria-label="What to type">
    for example in Example.all {
      <div><dt>{example.label}</dt><dd><code>{example.typed}</code></dd></div>
    }
  </dl>
}

pub view Help(on.close) {
  <dialog.Dialog class="help" aria-label="How to transcribe" on.close={on.close()}>
    <header>
      <h2>"How to transcribe"</h2>
      <button on.click={on.close()}>"Close"</button>
    </header>
    <p>
      "Type what you see, line for line, in the writer's own spelling. Mark the rest as you go, with the toolbar or by typing the signs."
    </p>
    <div class="examples">
      for example in Example.all { <Worked example={example}/> }
    </div>
    <Notes/>
    <h3>"Keys"</h3>
    <shortcuts.Sheet
      commands={Command.all.map(it => shortcuts.Command {
        id: it,
        label: it.label,
        keys: it.shortcut(),
      })}
    />
  </dialog.Dialog>
}

view Worked(example: Example) {
  <figure>
    <figcaption>{example.label}<code>{example.typed}</code></figcaption>
    for kind in Kind.all {
      // A page turn also gives the first page a heading, on the line before.
      runs = kind.of_letter(notation.parse_with_asides(example.typed)).lines().last() else continue
      <p>
        <small>{kind.label}</small>
        <span class="result">
          if runs.is_empty() { <small>"left out"</small> } else { <Runs runs={runs}/> }
        </span>
      </p>
    }
  </figure>
}

view Notes() {
  <h3>"Suggestions"</h3>
  <p>
    "They come from words that were read with certainty in this letter, on any of its pages, and in the same writer's other letters. Only your dots and doubtful letters are ever changed, so put braces round any strokes that might be something else. A word with a guess in it is never suggested in its turn."
  </p>
  <h3>"Abbreviations"</h3>
  <p>
    "The Abbreviation button fills in the meaning that the same abbreviation has most often been given, in this letter and the writer's others. Capitals, figures and stops have to match. Nothing that's unread, doubtful, guessed or crossed out gives a meaning or gets one. If there's no such meaning, or a tie, it leaves "
    <code>"<>"</code>
    " empty for you. Press it again to step out, or Undo to take it back. Typing "
    <code>"<"</code>" yourself fills in nothing."
  </p>
  <h3>"What was seen"</h3>
  <p>
    "A guess from the tray is followed by the letters that it replaces, as in "
    <code>"ho[m]⟪rn⟫e"</code>
    ", unless those were one dot for each of its own. Neither version shows them. Suggestions go by them, and taking the guess back, or deleting it, brings them back."
  </p>
  <h3>"Dots and full stops"</h3>
  <p>
    "A single dot at the end of a word is a full stop, and so is one between a note and a space or the line's end. If it's the last letter that you can't read, use the Unread button, which types "
    <code>"·"</code>
    ". To have any sign taken as the writer's own, put a backslash before it, as in "
    <code>`\.`</code>" or "<code>`\[`</code>"."
  </p>
  <h3>"Lines and paragraphs"</h3>
  <p>
    "The reading version starts a paragraph at an empty or an indented line, and mends a word that's split by a hyphen at the end of one. To keep that hyphen, type "
    <code>`\-`</code>"."
  </p>
  <h3>"Pages and notes"</h3>
  <p>
    "A line with only "<code>"#"</code>
    " on it turns the page, with or without notes beside it. Put what you have to say about the paper between two bars on one line, as in "
    <code>"|seal torn away|"</code>
    ". Neither is taken for the writer's text, so a word can run on over them. For the writer's own, type "
    <code>`\#`</code>" or "<code>`\|`</code>"."
  </p>
  <h3>"Where your work is"</h3>
  <p>
    "It's saved as you type, in this browser alone. Use Back up to keep a copy or to pass it on. The letters of Ann Pethick and Thomas Rundle are invented, for practice."
  </p>
}
