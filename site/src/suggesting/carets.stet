// Where the caret goes once the tray has changed a word.
import ../text/marking { pen_at }
import ../text/marks { Mark, Pen }
import ../text/notation
import ./queries { Query }

// How much it matters to be in the right one.
const marks_by_weight = [
  Mark.meaning,
  Mark.crossed,
  Mark.added,
  Mark.seen,
  Mark.supplied,
  Mark.doubtful,
]

// Where the caret goes once the query's word has been changed to give `text`. Of the places among
// the signs there, it's the one that's most nearly in the marks that it was in.
pub fn caret_after(source: Str, query: Query, caret: Int, text: Str) -> Int {
  pen = pen_at(source, caret)
  following = notation.parse_with_asides(source).filter(glyph => glyph.token.at >= query.end)
  passed = notation.count_before(following, caret)
  has_moved_on = passed > 0 or (caret > query.end and pen.is_meaning)

  glyphs = notation.parse_with_asides(text)
  next = glyphs.size - following.size + passed
  start = glyphs[..next].last()?.token.end() else 0
  end = glyphs[next..].first_where(
    glyph => has_moved_on or (glyph.is_writers() and not glyph.pen.is_meaning)
  )?.token.at else text.size
  signs = notation.typed_in(text).filter(token => {
    start <= token.at < end and (token.is_mark() or token.part is :note_closer)
  })

  // Typing doesn't go on inside the guess itself, or between a word and its meaning.
  wanted = if has_moved_on {
    pen
  } else {
    Pen { ..pen, is_supplied: false, is_seen: false, is_meaning: false }
  }

  places = signs.reversed().map(token => token.end()) + [start]
  places.min_by(at => {
    found = pen_at(text, at)
    is_same_place = text[at..] == source[caret..] and not text[at..].starts_with("<")
    (marks_by_weight.map(mark => found.has(mark) != wanted.has(mark)), not is_same_place)
  }) else start
}
