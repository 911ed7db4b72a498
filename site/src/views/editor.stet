// The field that a letter is typed in, and its toolbar.
import icons { Icon }
import ../state/commands { Command }
import ../state/desk
import ../state/puzzling
import ../text/highlight { Span, highlighted }

pub view Toolbar() {
  <div class="toolbar" role="group" aria-label="Marks">
    <Tool command={:cross_out}><del aria-hidden="true">"ab"</del>"Crossed out"</Tool>
    <Tool command={:add_above}>
      <span class="sample-added" aria-hidden="true">"‸"<sup>"ab"</sup></span>"Added"
    </Tool>
    <Tool command={:doubt}><span class="is-doubtful" aria-hidden="true">"ab"</span>"Doubtful"</Tool>
    <Tool command={:unread}><span class="is-unread" aria-hidden="true">"··"</span>"Unread"</Tool>
    <Tool command={:spell_out}>
      <span class="is-supplied" aria-hidden="true">"‹›"</span>"Abbreviation"
    </Tool>
    <Tool command={:turn_page}><span class="is-page" aria-hidden="true">"#"</span>"Page"</Tool>
    <Tool command={:note}><span class="is-note" aria-hidden="true">"⟨⟩"</span>"Note"</Tool>
    <span class="history">
      <Tool command={:undo} is_disabled={not desk.can_undo}><Icon name={icons.undo_2}/></Tool>
      <Tool command={:redo} is_disabled={not desk.can_redo}><Icon name={icons.redo_2}/></Tool>
    </span>
  </div>
}

// A press leaves the focus in the editor, so that a phone's keyboard stays up.
pub view Tool(command: Command, is_disabled: Bool = false, children: view()) {
  <button
    class="ghost small"
    aria-label={command.label}
    data-tip={command.label}
    data-tip-keys={command.key_caps()}
    disabled={is_disabled}
    on.mousedown={event.prevent_default()}
    on.click={commands.run(command)}
  >
    children()
  </button>
}

// The textarea's text is clear, and lies exactly over a colored copy of it.
pub view Editor() {
  live lines = highlighted(desk.text, desk.glyphs_and_asides, puzzling.current?.indexes else [])

  // The field is made anew when the layout changes, and would forget its caret.
  task restore_caret { desk.rest_caret(desk.selection.end) }

  numbered = desk.lines

  <div class="editor">
    <div class="layers">
      <div class="colored" aria-hidden="true">
        for i, line in @lines key i {
          <div
            class="line"
            id={if i == desk.caret_line { desk.caret_line_id } else { none }}
            data-number={numbered[i].number}
          >
            for j, span in line key j { <Colored span={span}/> }
          </div>
        }
      </div>
      <textarea
        id={desk.editor_id}
        aria-label="Transcription"
        placeholder="Type the letter line for line, with a dot for each letter that you can't read."
        spellcheck="false"
        autocapitalize="off"
        autocorrect="off"
        autocomplete="off"
        value={desk.text}
        on.input={desk.type(value, event.selection)}
        on.selectionchange={desk.select(event.selection)}
        on.keydown={
          desk.select(event.selection)
          commands.press(event)
        }
      ></textarea>
    </div>
  </div>
  if desk.strays.first() is some(stray) {
    <p class="stray" role="status">
      <Icon name={icons.triangle_alert}/>
      <span>
        "{stray.message()} Until that's mended, this letter can't be exported, and its words aren't suggested."
      </span>
      <button class="link" on.click={desk.move_caret(stray.at + stray.sign.utf8_size())}>
        "Show me"
      </button>
    </p>
  }
}

view Colored(span: Span) {
  <span
    class="is-{span.look.role?.name else "sign"}"
    class.is-note={span.look.voice is :note}
    class.is-page={span.look.voice is :page}
    class.crossed={span.look.is_crossed}
    class.added={span.look.is_added}
    class.current={span.look.is_current}
  >
    {span.text}
  </span>
}
