// What the tray's buttons do to the text at an uncertain word.
import ../abbreviating/meanings { counted_in, unplaced }
import ../text/notation { Glyph }
import ../text/rewording { reworded }
import ../text/rewrite { Edit, asides_sense, sense }
import ./carets { caret_after }
import ./evidence
import ./queries { Query }

// Rewrites the query's word, and leaves the caret after it, in the marks that it was in. If the
// typing has already gone on past the word, the caret keeps its place there.
pub fn with_word_changed(source: Str, query: Query, wanted: [Glyph], caret: Int) -> Edit? {
  claim if result is some(change) { notation.parse(change.text).map(sense) == wanted.map(sense) }
  claim if result is some(change) { asides_sense(change.text) == asides_sense(source) }

  text = try reworded(source, wanted)
  Edit { caret: caret_after(source, query, caret, text), text }
}

// The same, for a guess that's made or taken back. It's none if that could change a suggestion or a
// remembered meaning, or move an aside.
pub fn with_guess_changed(source: Str, query: Query, wanted: [Glyph], caret: Int) -> Edit? {
  claim if result is some(change) { evidence.are_seen_alike(change.text, source) }
  claim if result is some(change) {
    unplaced(counted_in(change.text)) == unplaced(counted_in(source))
  }

  claim if result is some(change) { notation.parse(change.text).map(sense) == wanted.map(sense) }

  // Every note and page turn says what it did, between the same letters of what was seen.
  claim if result is some(change) {
    asides_sense(change.text) == asides_sense(source) and voices(change.text) == voices(source)
  }

  change = try with_word_changed(source, query, wanted, caret)
  is_harmless = evidence.are_seen_alike(change.text, source)
    and unplaced(counted_in(change.text)) == unplaced(counted_in(source))
    and voices(change.text) == voices(source)
  if is_harmless { change } else { none }
}

// Whether each character is the writer's, passing over any guess that's followed by what was seen.
fn voices(source: Str) -> List<Bool> {
  notation.parse_with_asides(source)
    .filter(glyph => not glyph.is_replacement())
    .map(glyph => glyph.is_writers())
}

// For an ellipsis or the like, which was taken for unread letters.
pub fn with_full_stops(glyphs: [Glyph], indexes: [Int]) -> List<Glyph> {
  var changed = glyphs.list()
  for index in indexes {
    edit glyph = changed[index]
    if could_be_full_stop(glyph) {
      glyph.is_unread = false
      glyph.token.is_escaped = true
    }
  }

  changed
}

pub fn could_be_full_stop(glyph: Glyph) -> Bool { glyph.is_unread and glyph.token.char == '.' }
