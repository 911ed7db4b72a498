// Finds where the meaning of the word at the caret goes.
import ../text/marking { past_any_note, pen_at }
import ../text/notation { Glyph }
import ./sheet { Piece, word_at }

// Each number is a byte of the transcription.
pub type Room =
  | inside(caret: Int)  // The caret is in a meaning already.
  | taken(start: Int)   // Its word has one, which begins there.
  | free(at: Int, past_stop: Int?)

// The bytes where a new meaning could go, best first. There's a second if the word's last stop
// might be its own or might end the sentence.
pub fn Room.places(self) -> List<Int> {
  match self {
    :inside(_) | :taken(_) => []
    :free(at, none) => [at]
    :free(at, some(past_stop)) => [at, past_stop]
  }
}

pub fn room_at(source: Str, at: Int) -> Room {
  caret = past_any_note(source, at)
  if pen_at(source, caret).is_meaning { return :inside(caret) }

  word = word_at(source, caret)
  if word.after.first_where(piece => piece is :meaning(_, _)) is some(later) {
    return :taken(later.token().end())
  }

  earlier = word.before.find_last_where(piece => piece is :meaning(_, _))
  before = word.before[(earlier else -1) + 1..].filter_map(piece => piece.glyph())
  after = word.after.filter_map(piece => piece.glyph())
  if earlier is some(index) and not is_another_word(word.before[..index], before + after) {
    return :taken(word.before[index].token().end())
  }

  room_after(before, after, word.end)
}

// What comes straight after a meaning is the rest of its word, as in "p<per>haps". But it may be an
// amount, as in "5s<shillings>6d", or a correction, as in "~ye~<the>yr".
fn is_another_word(before_meaning: [Piece], after_meaning: [Glyph]) -> Bool {
  next = after_meaning.first_where(glyph => glyph.is_in_word()) else return false
  last = before_meaning.last_where(piece => piece.trace().ink is :letter(_)) else return true
  next.is_figure() or next.is_unread or next.pen.is_crossed != last.trace().is_crossed
}

// The room after a word that has no meaning, given its glyphs on each side of the caret.
fn room_after(before: [Glyph], after: [Glyph], end: Int) -> Room {
  // A stop or a colon is inside the word if there's a letter after it.
  tail = (after.find_last_where(glyph => glyph.is_in_word()) else -1) + 1
  stop = tail
    + (after[tail..].find_where(glyph => glyph.char() is '.' | ':') else return :free(end, none))
  at = after[stop].token.at
  if after[stop].char() == ':' { return :free(at, none) }

  past_stop = after.get(stop + 1)?.token.at else end
  has_another = (before + after[..stop]).any(glyph => glyph.char() == '.')
  if has_another { :free(past_stop, none) } else { :free(at, past_stop) }
}
