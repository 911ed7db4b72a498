// The words of a letter that aren't certain, and which of them the caret is at.
import ../abbreviating/meanings { counted_in, unplaced }
import ../text/marking { pen_at }
import ../text/marks { Mark, Pen }
import ../text/notation { Glyph }
import ../text/rewording { reworded }
import ../text/rewrite { Edit, asides_sense, sense }
import ./evidence
import ../text/traces
import ./words { Word }

pub type State = unread | doubtful | guessed

// `indexes` are those of the word's glyphs, and `start` and `end` are bytes of the transcription.
pub data Query { word: Word, indexes: List<Int>, state: State, start: Int, end: Int }

pub fn queries_in(glyphs: [Glyph], all_words: [Word]) -> List<Query> {
  origins = traces.origins_in(glyphs)
  all_words.filter(word => not word.is_certain()).map(word => {
    indexes = word.indexes(origins)
    letters = indexes.map(index => glyphs[index])
    Query {
      word,
      indexes,
      state: state_of(letters),
      start: letters[0].token.at,
      end: letters[letters.size - 1].token.end(),
    }
  })
}

fn state_of(letters: [Glyph]) -> State {
  if letters.any(glyph => glyph.role() is :unread and not glyph.is_replaced()) { return :unread }
  if letters.any(glyph => glyph.role() is :supplied) { :guessed } else { :doubtful }
}

// The word that the caret is in. Failing that it's one on the same line, and for choice one before
// the caret, so that suggestions stay up while the typing goes on.
pub fn at_caret(queries: [Query], source: Str, caret: Int) -> Query? {
  touching = queries.filter(query => query.start <= caret <= query.end)
  if touching.min_by(query => query.end - query.start) is some(query) { return query }
  queries.last_where(query => query.end < caret and not source[query.end..caret].has('\n'))
    else queries.first_where(
      query => caret < query.start and not source[caret..query.start].has('\n')
    )
}

// These two pass over words that have been guessed, and go round at the ends of the letter.
pub fn next_after(queries: [Query], at: Int) -> Query? {
  open = queries.filter(query => query.state is not :guessed)
  open.first_where(query => query.start > at) else open.first()
}

pub fn previous_before(queries: [Query], at: Int) -> Query? {
  open = queries.filter(query => query.state is not :guessed)
  open.last_where(query => query.start < at) else open.last()
}

// Rewrites the query's word, and leaves the caret after it, in the marks that it was in. If the
// typing has already gone on past the word, the caret keeps its place there.
pub fn with_word_changed(source: Str, query: Query, wanted: [Glyph], caret: Int) -> Edit? {
  claim if result is some(change) { notation.parse(change.text).map(sense) == wanted.map(sense) }
  claim if result is some(change) { asides_sense(change.text) == asides_sense(source) }

  text = try reworded(source, wanted)
  Edit { caret: caret_after(source, query, caret, text), text }
}

// How much it matters to be in the right one.
const marks_by_weight = [
  Mark.meaning,
  Mark.crossed,
  Mark.added,
  Mark.seen,
  Mark.supplied,
  Mark.doubtful,
]

// Where the caret goes once the query's word has been changed to give `text`. Of the places among
// the signs there, it's the one that's most nearly in the marks that it was in.
fn caret_after(source: Str, query: Query, caret: Int, text: Str) -> Int {
  pen = pen_at(source, caret)
  following = notation.parse_with_asides(source).filter(glyph => glyph.token.at >= query.end)
  passed = notation.count_before(following, caret)
  has_moved_on = passed > 0 or (caret > query.end and pen.is_meaning)

  glyphs = notation.parse_with_asides(text)
  next = glyphs.size - following.size + passed
  start = glyphs[..next].last()?.token.end() else 0
  end = glyphs[next..].first_where(
    glyph => has_moved_on or (glyph.is_writers() and not glyph.pen.is_meaning)
  )?.token.at else text.size
  signs = notation.typed_in(text).filter(token => {
    start <= token.at < end and (token.is_mark() or token.part is :note_closer)
  })

  // Typing doesn't go on inside the guess itself, or between a word and its meaning.
  wanted = if has_moved_on {
    pen
  } else {
    Pen { ..pen, is_supplied: false, is_seen: false, is_meaning: false }
  }

  places = signs.reversed().map(token => token.end()) + [start]
  places.min_by(at => {
    found = pen_at(text, at)
    is_same_place = text[at..] == source[caret..] and not text[at..].starts_with("<")
    (marks_by_weight.map(mark => found.has(mark) != wanted.has(mark)), not is_same_place)
  }) else start
}

// The same, for a guess that's made or taken back. It's none if that could change a suggestion or a
// remembered meaning, or move an aside.
pub fn with_guess_changed(source: Str, query: Query, wanted: [Glyph], caret: Int) -> Edit? {
  claim if result is some(change) { evidence.are_seen_alike(change.text, source) }
  claim if result is some(change) {
    unplaced(counted_in(change.text)) == unplaced(counted_in(source))
  }

  claim if result is some(change) { notation.parse(change.text).map(sense) == wanted.map(sense) }

  // Every note and page turn says what it did, between the same letters of what was seen.
  claim if result is some(change) {
    asides_sense(change.text) == asides_sense(source) and voices(change.text) == voices(source)
  }

  change = try with_word_changed(source, query, wanted, caret)
  is_harmless = evidence.are_seen_alike(change.text, source)
    and unplaced(counted_in(change.text)) == unplaced(counted_in(source))
    and voices(change.text) == voices(source)
  if is_harmless { change } else { none }
}

// Whether each character is the writer's, passing over any guess that's followed by what was seen.
fn voices(source: Str) -> List<Bool> {
  notation.parse_with_asides(source)
    .filter(glyph => not glyph.is_replacement())
    .map(glyph => glyph.is_writers())
}

// As in "2 unread · 1 guessed", counting words.
pub fn tally(queries: [Query]) -> Text {
  var parts = List<Text>()
  for state in State.all {
    count = queries.count(query => query.state == state)
    if count > 0 { parts.push("{count} {state.name}") }
  }

  parts.join(" · ")
}
