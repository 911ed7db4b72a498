// The open letter, as it's being worked on.
import extra/undo
import widgets/toasts
import ../abbreviating/button
import ../letters/letter { Letter }
import ../text/lines { lines_in }
import ../text/marking { Selection }
import ../text/marks { Mark }
import ../text/notation
import ../text/pairing
import ../text/rewrite { Edit }
import ./collection

pub const editor_id = "editor"
pub const caret_line_id = "caret-line"

// Typing is one step for Undo until a word ends, or there's a pause this long.
const typing_pause = 1s

var selected = Selection {}
var history = undo.History<Edit>.new()
var typed_at: Moment? = none

// The text as this tab last left it.
var own_text = ""

pub live text = collection.open?.text else ""
pub live glyphs_and_asides = notation.parse_with_asides(@text)
pub live glyphs = @glyphs_and_asides.filter(glyph => glyph.is_writers())
pub live lines = lines_in(@text)
pub live strays = pairing.strays(@text)

// Another tab may have changed the text since the selection was made.
pub live selection = Selection {
  start: @text.first_bytes(@selected.start).size,
  end: @text.first_bytes(@selected.end).size,
}

// Counted from 0.
pub live caret_line = @text[..@selection.end].bytes.count(byte => byte == '\n')

pub live can_undo = @history.can_undo()
pub live can_redo = @history.can_redo()

// Undo must never put one letter's text in another.
task start_afresh {
  restart on collection.open?.id

  forget_steps()
}

// Nor may it erase what another tab has typed in this one.
task notice_other_tabs {
  restart on collection.outside_changes

  if @text != @own_text { forget_steps() }
}

fn forget_steps() {
  @history.clear()
  @typed_at = none
  @own_text = @text
}

pub fn select(range: (Int, Int)?) {
  (start, end) = range else return
  @selected = Selection { start, end }
}

pub fn type(typed: Str, range: (Int, Int)?) {
  now = Clock.now()
  is_same_burst = @typed_at is some(last) and now - last < typing_pause
  if not is_same_burst { @history.record(snapshot()) }
  save(typed)
  select(range)

  ends_word = @text[..@selection.end].chars.list().last() is some(char) and char.is_space()
  @typed_at = if ends_word { none } else { now }
}

pub fn toggle(mark: Mark) { apply(marking.toggled(@text, @selection, mark)) }

pub fn spell_out(other_letters: [Letter]) {
  apply(button.press(@text, @selection.end, other_letters))
}

pub fn add_unread_letter() { apply(marking.with_unread_letter(@text, @selection)) }

pub fn turn_page() { apply(marking.with_page_turn(@text, @selection.end)) }

pub fn add_note() { apply(marking.noting(@text, @selection.end)) }

pub fn undo_step() {
  var state = snapshot()
  if @history.undo(edit state) { show(state) }
}

pub fn redo_step() {
  var state = snapshot()
  if @history.redo(edit state) { show(state) }
}

pub fn move_caret(at: Int) {
  Window.focus(editor_id)
  rest_caret(at)
}

// Puts the caret somewhere, without taking the focus.
pub fn rest_caret(at: Int) {
  @selected = Selection { start: at, end: at }
  Window.place_caret(editor_id, @text.first_bytes(at))
  Window.scroll_into_view(caret_line_id)
}

pub fn apply(take proposed: Edit?) {
  change = proposed else {
    toasts.show(why_refused(), kind: :warning)
    return
  }

  if change.text != @text { @history.record(snapshot()) }
  show(change)
}

fn why_refused() -> Text {
  if @strays.first() is some(stray) { return "{stray.message()} Mend that first." }
  "That would have changed the letters round it, so it wasn't done."
}

fn snapshot() -> Edit { Edit { text: @text, caret: @selection.end } }

fn show(state: Edit) {
  @typed_at = none
  save(state.text)
  move_caret(state.caret)
}

fn save(changed: Str) {
  id = copy (collection.open?.id else return)
  collection.set_text(id, changed)
  @own_text = changed
}
