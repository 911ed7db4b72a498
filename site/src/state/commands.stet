// Everything that has a key, so that the keys, the buttons and the help can't disagree.
import widgets/shortcuts
import ./desk
import ./puzzling

pub table Command | label: Str                  | keys: Str {
  cross_out       | "Crossed out"               | "mod+d"
  add_above       | "Added above"               | "mod+i"
  doubt           | "Doubtful"                  | "mod+u"
  unread          | "Unread letter"             | "mod+."
  spell_out       | "Abbreviation"              | "mod+e"
  turn_page       | "Page"                      | "mod+g"
  note            | "Note"                      | "mod+o"
  next_word       | "Next uncertain word"       | "mod+enter"
  previous_word   | "Previous uncertain word"   | "mod+shift+enter"
  accept_first    | "Take the first suggestion" | "mod+1"
  accept_second   | "Take the second"           | "mod+2"
  accept_third    | "Take the third"            | "mod+3"
  undo            | "Undo"                      | "mod+z"
  redo            | "Redo"                      | "mod+shift+z"
}

pub const accepting = [Command.accept_first, Command.accept_second, Command.accept_third]

pub fn Command.shortcut(self) -> shortcuts.Keys {
  shortcuts.Keys.of(@keys) else panic("the table has a key that doesn't exist")
}

// The keys as a tooltip shows them. Ctrl works on a Mac too.
pub fn Command.key_caps(self) -> Text { @keys.replace("mod", "ctrl").upper_ascii() }

pub fn run(command: Command) {
  match command {
    :cross_out => desk.toggle(:crossed)
    :add_above => desk.toggle(:added)
    :doubt => desk.toggle(:doubtful)
    :unread => desk.add_unread_letter()
    :spell_out => desk.spell_out(puzzling.other_letters)
    :turn_page => desk.turn_page()
    :note => desk.add_note()
    :next_word => puzzling.go_to_next()
    :previous_word => puzzling.go_to_previous()
    :accept_first => puzzling.accept(1)
    :accept_second => puzzling.accept(2)
    :accept_third => puzzling.accept(3)
    :undo => desk.undo_step()
    :redo => desk.redo_step()
  }
}

// In the editor a shortcuts.Listener would leave Undo to the browser, whose history
// has none of the buttons' changes.
pub fn press(key: KeyEvent) {
  pressed = shortcuts.keys_of(key) else return
  command = if pressed == "mod+y" and key.ctrl {
    Command.redo
  } else {
    Command.all.first_where(it => it.keys == pressed) else return
  }

  key.prevent_default()
  run(command)
}
