// The words of a letter that aren't certain, and which of them the caret is at.
import ../text/notation { Glyph }
import ../text/traces
import ./words { Word }

pub type State = unread | doubtful | guessed

// `indexes` are those of the word's glyphs, and `start` and `end` are bytes of the transcription.
pub data Query { word: Word, indexes: List<Int>, state: State, start: Int, end: Int }

pub fn queries_in(glyphs: [Glyph], all_words: [Word]) -> List<Query> {
  origins = traces.origins_in(glyphs)
  all_words.filter(word => not word.is_certain()).map(word => {
    indexes = word.indexes(origins)
    letters = indexes.map(index => glyphs[index])
    Query {
      word,
      indexes,
      state: state_of(letters),
      start: letters[0].token.at,
      end: letters[letters.size - 1].token.end(),
    }
  })
}

fn state_of(letters: [Glyph]) -> State {
  if letters.any(glyph => glyph.role() is :unread and not glyph.is_replaced()) { return :unread }
  if letters.any(glyph => glyph.role() is :supplied) { :guessed } else { :doubtful }
}

// The word that the caret is in. Failing that it's one on the same line, and for choice one before
// the caret, so that suggestions stay up while the typing goes on.
pub fn at_caret(queries: [Query], source: Str, caret: Int) -> Query? {
  touching = queries.filter(query => query.start <= caret <= query.end)
  if touching.min_by(query => query.end - query.start) is some(query) { return query }
  queries.last_where(query => query.end < caret and not source[query.end..caret].has('\n'))
    else queries.first_where(
      query => caret < query.start and not source[caret..query.start].has('\n')
    )
}

// These two pass over words that have been guessed, and go round at the ends of the letter.
pub fn next_after(queries: [Query], at: Int) -> Query? {
  open = queries.filter(query => query.state is not :guessed)
  open.first_where(query => query.start > at) else open.first()
}

pub fn previous_before(queries: [Query], at: Int) -> Query? {
  open = queries.filter(query => query.state is not :guessed)
  open.last_where(query => query.start < at) else open.last()
}

// As in "2 unread · 1 guessed", counting words.
pub fn tally(queries: [Query]) -> Text {
  var parts = List<Text>()
  for state in State.all {
    count = queries.count(query => query.state == state)
    if count > 0 { parts.push("{count} {state.name}") }
  }

  parts.join(" · ")
}
