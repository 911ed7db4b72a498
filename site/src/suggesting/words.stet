// Finds the words of a letter.
import ../text/joins { is_same_word }
import ../text/notation { Glyph }
import ../text/traces { Seen, Trace, origins_in }

// One letter of a word, and the index of its trace.
pub data Place { index: Int, seen: Seen }

// Lines count from 1.
pub data Word { places: List<Place>, line: Int, is_crossed: Bool }

pub fn Word.seen(self) -> List<Seen> { @places.map(place => place.seen) }

// The indexes of the word's glyphs, given the origin of each trace. The letters of a guess come
// just before those that they replace.
pub fn Word.indexes(self, origins: [Int]) -> List<Int> {
  var indexes = List<Int>()
  for place in @places {
    first = if place.index == 0 { 0 } else { origins[place.index - 1] + 1 }
    for index in first..=origins[place.index] { indexes.push(index) }
  }

  indexes
}

// The word's own letters, out of all the glyphs that it was found in.
pub fn Word.glyphs(self, all: [Glyph]) -> List<Glyph> {
  @indexes(origins_in(all)).map(index => all[index])
}

// The same word, as it would be found among its own glyphs alone.
pub fn Word.by_itself(self) -> Word {
  Word {
    ..self,
    places: List.filled_by(@places.size, index => Place { index, seen: @places[index].seen }),
  }
}

pub fn Word.is_certain(self) -> Bool { @places.all(place => place.seen is :certain(_)) }

pub spec fn is_read_from(word: Word, traces: [Trace]) -> Bool {
  word.places.size > 0 and every place in word.places {
    traces.get(place.index) is some(trace) and trace.seen() == place.seen
  }
}

// The words in the order that they start. Where a word was corrected, as in "~cold~^warm^" or
// "wal~l~k", what's crossed out makes one word and what stands makes another.
pub fn words_of(traces: [Trace]) -> List<Word> {
  claim every word in result { is_read_from(word, traces) }

  spans = spans_in(traces, false) + spans_in(traces, true)
  spans.sorted_by(span => span.first).map(span => Word {
    places: places_in(traces, span.first, span.last + 1, span.is_crossed),
    line: span.line,
    is_crossed: span.is_crossed,
  })
}

// Where a word's first and last letters are.
data Span { first: Int, last: Int, line: Int, is_crossed: Bool }

// The words that are crossed out, or else those that stand.
fn spans_in(traces: [Trace], is_crossed: Bool) -> List<Span> {
  var spans = List<Span>(), line = 1
  for index, trace in traces {
    if trace.ink is :line_break { line += 1 }
    if trace.ink is not :letter(_) or trace.is_crossed != is_crossed { continue }

    if edit spans.last() is some(span) and is_same_word(traces[span.last + 1..index], trace) {
      span.last = index
    } else {
      spans.push(Span { first: index, last: index, line, is_crossed })
    }
  }

  spans
}

fn places_in(traces: [Trace], start: Int, end: Int, is_crossed: Bool) -> List<Place> {
  claim every place in result {
    traces.get(place.index) is some(trace) and trace.seen() == place.seen
  }

  var places = List<Place>()
  for index in start..end {
    seen = traces[index].seen() else continue
    if traces[index].is_crossed == is_crossed { places.push(Place { index, seen }) }
  }

  places
}
