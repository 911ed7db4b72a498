// Finds the words of a letter.
import unicode
import ../text/notation { Glyph }
import ./traces { Seen, Trace, origins_in }

// One letter of a word, and the index of its trace.
pub data Place { index: Int, seen: Seen }

// Lines count from 1.
pub data Word { places: List<Place>, line: Int, is_crossed: Bool }

pub fn Word.seen(self) -> List<Seen> { @places.map(place => place.seen) }

// The indexes of the word's glyphs, given the origin of each trace. The letters of a guess come
// just before those that they replace.
pub fn Word.indexes(self, origins: [Int]) -> List<Int> {
  var indexes = List<Int>()
  for place in @places {
    first = if place.index == 0 { 0 } else { origins[place.index - 1] + 1 }
    for index in first..=origins[place.index] { indexes.push(index) }
  }

  indexes
}

// The word's own letters, out of all the glyphs that it was found in.
pub fn Word.glyphs(self, all: [Glyph]) -> List<Glyph> {
  @indexes(origins_in(all)).map(index => all[index])
}

// The same word, as it would be found among its own glyphs alone.
pub fn Word.by_itself(self) -> Word {
  Word {
    ..self,
    places: List.filled_by(@places.size, index => Place { index, seen: @places[index].seen }),
  }
}

pub fn Word.is_certain(self) -> Bool { @places.all(place => place.seen is :certain(_)) }

pub spec fn is_read_from(word: Word, traces: [Trace]) -> Bool {
  word.places.size > 0 and every place in word.places {
    traces.get(place.index) is some(trace) and trace.seen() == place.seen
  }
}

// The words in the order that they start. Where a word was corrected, as in "~cold~^warm^" or
// "wal~l~k", what's crossed out makes one word and what stands makes another.
pub fn words_of(traces: [Trace]) -> List<Word> {
  claim every word in result { is_read_from(word, traces) }

  var words = List<Word>(), start = 0, line = 1
  while start < traces.size {
    end = if traces[start].ink is :letter(_) { word_end(traces, start) } else { start + 1 }
    if traces[start].ink is :letter(_) {
      for is_crossed in [traces[start].is_crossed, not traces[start].is_crossed] {
        places = places_in(traces, start, end, is_crossed)
        if not places.is_empty() { words.push(Word { places, line, is_crossed }) }
      }
    }

    line += traces[start..end].count(trace => trace.ink is :line_break)
    start = end
  }

  words
}

fn places_in(traces: [Trace], start: Int, end: Int, is_crossed: Bool) -> List<Place> {
  claim every place in result {
    traces.get(place.index) is some(trace) and trace.seen() == place.seen
  }

  var places = List<Place>()
  for index in start..end {
    seen = traces[index].seen() else continue
    if traces[index].is_crossed == is_crossed { places.push(Place { index, seen }) }
  }

  places
}

fn word_end(traces: [Trace], start: Int) -> Int {
  var end = start + 1
  while next_letter(traces[end..]) is some(skipped) { end += skipped + 1 }
  end
}

// How much of `rest` comes before the word's next letter, or none if the word is over.
fn next_letter(rest: [Trace]) -> Int? {
  first = try rest.first()
  match first.ink {
    :letter(_) => 0
    :apostrophe(_) if rest.get(1)?.ink is some(:letter(_)) => 1
    :hyphen => try after_line_break(rest[1..]) + 1
    else => none
  }
}

// A word goes on after a hyphen if that ends the line, and the next one starts without a capital.
fn after_line_break(rest: [Trace]) -> Int? {
  blank = try rest.find_where(trace => trace.ink is not :space | :line_break)
  if rest[..blank].count(trace => trace.ink is :line_break) != 1 { return none }
  :letter(seen) = rest[blank].ink else return none
  if seen.char() is some(char) and unicode.is_upper(char) { none } else { blank }
}
