// Finds the words of a letter.
import ../text/joins { is_same_word, reads_on }
import ../text/notation { Glyph }
import ../text/traces { Seen, Trace, origins_in }

// One letter of a word, and the index of its trace.
pub data Place { index: Int, seen: Seen }

// `line` counts the writer's lines from 1, through all of the pages. If the word is split, `breaks`
// has how many of its places come before each of its later lines.
pub data Word { places: List<Place>, line: Int, is_crossed: Bool, breaks: List<Int> }

pub fn Word.seen(self) -> List<Seen> { @places.map(place => place.seen) }

// The indexes of the word's glyphs, given the origin of each trace. The letters of a guess come
// just before those that they replace.
pub fn Word.indexes(self, origins: [Int]) -> List<Int> {
  var indexes = List<Int>()
  for place in @places {
    first = if place.index == 0 { 0 } else { origins[place.index - 1] + 1 }
    for index in first..=origins[place.index] { indexes.push(index) }
  }

  indexes
}

// The word's own letters, out of all the glyphs that it was found in.
pub fn Word.glyphs(self, all: [Glyph]) -> List<Glyph> {
  @indexes(origins_in(all)).map(index => all[index])
}

// The same word, as it would be found among its own glyphs alone.
pub fn Word.by_itself(self) -> Word {
  Word {
    ..self,
    places: List.filled_by(@places.size, index => Place { index, seen: @places[index].seen }),
  }
}

pub fn Word.is_certain(self) -> Bool { @places.all(place => place.seen is :certain(_)) }

pub spec fn is_read_from(word: Word, traces: [Trace]) -> Bool {
  word.places.size > 0 and are_in_order(word.places) and every place in word.places {
    traces.get(place.index) is some(trace) and trace.seen() == place.seen
  }
}

spec fn are_in_order(places: [Place]) -> Bool {
  every later in 0..places.size {
    every earlier in 0..later { places[earlier].index < places[later].index }
  }
}

// The word has every letter from its first to its last. If it stands, none runs on from either end.
pub spec fn is_whole(word: Word, traces: [Trace]) -> Bool {
  first = word.places.first()?.index else return false
  last = word.places[word.places.size - 1].index
  word.places.map(place => place.index) == indexes_in(traces, first, last + 1, word.is_crossed)
    and has_both_ends(traces, first, last, word.is_crossed)
}

spec fn indexes_in(traces: [Trace], start: Int, end: Int, is_crossed: Bool) -> [Int] {
  claim every index in result { start <= index < end }
  claim every index in start..end {
    if traces.get(index) is some(trace) and trace.is_letter(is_crossed) { result.has(index) }
  }

  prove every index in start..end { range_list(start, end)[index - start] == index }

  range_list(start, end).filter(index => {
    traces.get(index) is some(trace) and trace.seen() is not none and trace.is_crossed == is_crossed
  })
}

spec fn has_both_ends(traces: [Trace], first: Int, last: Int, is_crossed: Bool) -> Bool {
  0 <= first <= last < traces.size
    and traces[first].is_letter(is_crossed)
    and traces[last].is_letter(is_crossed)
    and (is_crossed or (begins_word(traces, first) and ends_word(traces, last)))
}

spec fn begins_word(traces: [Trace], at: Int) -> Bool {
  every before in 0..at { not are_joined(traces, before, at) }
}

spec fn ends_word(traces: [Trace], at: Int) -> Bool {
  every after in at + 1..traces.size { not are_joined(traces, at, after) }
}

pub spec fn are_joined(traces: [Trace], one: Int, other: Int) -> Bool {
  0 <= one < other < traces.size
    and traces[one].is_letter(false)
    and traces[other].is_letter(false)
    and (every between in one + 1..other { not traces[between].is_letter(false) })
    and reads_on(traces[one + 1..other], traces[other])
}

// The words in the order that they start. Where a word was corrected, as in "~cold~^warm^" or
// "wal~l~k", what's crossed out makes one word and what stands makes another.
pub fn words_of(traces: [Trace]) -> List<Word> {
  claim every word in result { is_read_from(word, traces) and is_whole(word, traces) }

  // No letter is overlooked.
  claim every index, trace in traces {
    if trace.ink is :letter(_) {
      any word in result { word.places.map(place => place.index).has(index) }
    }
  }

  spans = spans_in(traces, false) + spans_in(traces, true)
  spans.sorted_by(span => span.first).map(span => word_at(span, traces))
}

fn word_at(span: Span, traces: [Trace]) -> Word {
  proved require has_both_ends(traces, span.first, span.last, span.is_crossed)
  claim is_read_from(result, traces) and is_whole(result, traces)
  claim every index in span.first..=span.last {
    if traces[index].is_letter(span.is_crossed) {
      result.places.map(place => place.index).has(index)
    }
  }

  places = places_in(traces, span.first, span.last + 1, span.is_crossed)
  prove range_list(span.first, span.last + 1)
    == [span.first] + range_list(span.first + 1, span.last + 1)
  Word { places, line: span.line, is_crossed: span.is_crossed, breaks: breaks_in(places, traces) }
}

fn breaks_in(places: [Place], traces: [Trace]) -> List<Int> {
  var breaks = List<Int>()
  for i in 1..places.size {
    between = traces[places[i - 1].index..places[i].index]
    if between.any(trace => trace.ink is :line_break) { breaks.push(i) }
  }

  breaks
}

// Where a word's first and last letters are.
data Span { first: Int, last: Int, line: Int, is_crossed: Bool }

// The words that are crossed out, or else those that stand.
fn spans_in(traces: [Trace], is_crossed: Bool) -> List<Span> {
  claim every span in result {
    span.is_crossed == is_crossed and has_both_ends(traces, span.first, span.last, is_crossed)
  }

  claim every index, trace in traces {
    if trace.is_letter(is_crossed) {
      any span in result { span.first <= index <= span.last }
    }
  }

  var spans = List<Span>(), line = 1
  for index, trace in traces {
    invariant every i in 0..spans.size - 1 { is_crossed or ends_word(traces, spans[i].last) }
    invariant every at in (spans.last()?.last else -1) + 1..index {
      not traces[at].is_letter(is_crossed)
    }

    if trace.ink is :line_break { line += 1 }
    if not trace.is_letter(is_crossed) { continue }

    if edit spans.last() is some(span) and is_same_word(traces[span.last + 1..index], trace) {
      span.last = index
    } else {
      spans.push(Span { first: index, last: index, line, is_crossed })
    }
  }

  spans
}

fn places_in(traces: [Trace], start: Int, end: Int, is_crossed: Bool) -> List<Place> {
  claim are_in_order(result)
  claim result.map(place => place.index) == indexes_in(traces, start, end, is_crossed)
  claim every place in result {
    traces.get(place.index) is some(trace) and trace.seen() == place.seen
  }

  var places = List<Place>()
  for index in start..end {
    seen = traces[index].seen() else continue
    if traces[index].is_crossed == is_crossed { places.push(Place { index, seen }) }
  }

  places
}
