// Everything that has a key, so that the keys, the buttons and the help can't disagree.
import widgets/shortcuts
import ./desk

pub table Command | label: Str      | keys: Str {
  cross_out       | "Crossed out"   | "mod+d"
  add_above       | "Added above"   | "mod+i"
  doubt           | "Doubtful"      | "mod+u"
  unread          | "Unread letter" | "mod+."
  spell_out       | "Abbreviation"  | "mod+e"
  undo            | "Undo"          | "mod+z"
  redo            | "Redo"          | "mod+shift+z"
}

pub fn Command.shortcut(self) -> shortcuts.Keys {
  shortcuts.Keys.of(@keys) else panic("the table has a key that doesn't exist")
}

// The keys as a tooltip shows them. Ctrl works on a Mac too.
pub fn Command.key_caps(self) -> Text { @keys.replace("mod", "ctrl").upper_ascii() }

pub fn run(command: Command) {
  match command {
    :cross_out => desk.toggle(:crossed)
    :add_above => desk.toggle(:added)
    :doubt => desk.toggle(:doubtful)
    :unread => desk.add_unread_letter()
    :spell_out => desk.spell_out()
    :undo => desk.undo_step()
    :redo => desk.redo_step()
  }
}

// The editor hears its own keys. A shortcuts.Listener would leave Undo to the browser, whose
// history has none of the buttons' changes.
pub fn press(key: KeyEvent) {
  pressed = shortcuts.keys_of(key) else return
  command = if pressed == "mod+y" and key.ctrl {
    Command.redo
  } else {
    Command.all.first_where(it => it.keys == pressed) else return
  }

  key.prevent_default()
  run(command)
}
