// The steps by which a guess is shown to be written into its own word, and nowhere else.
part of guesses

// The word's first `count` places are those that come before the trace at `index`.
spec fn has_passed(word: Word, count: Int, index: Int) -> Bool {
  every i, place in word.places { (i < count) == (place.index < index) }
}

// With the stretch that's still to be written, `text` is `bare` with the fillings in the word's
// places.
spec fn has_written(
  word: Word,
  text: [Glyph],
  stretch: [Swap],
  bare: [Glyph],
  fillings: [Filling],
) -> Bool {
  opaque

  trace_count(text) + stretch.size == trace_count(bare)
    and around(word, text) == around(word, bare)
    and key(shown_as(word, text)) + key(stretch.flat_map(chars_over))
      == key(fillings.flat_map(filling => filling.chars()))
    and every index in trace_count(text)..trace_count(bare) { has_place(word, index) }
}

proof fn finding_place(word: Word, bare: [Glyph], fillings: [Filling], at: Int, filled: Int) {
  require 0 <= at < bare.size <= Size.max_items() and 0 <= filled <= fillings.size
  require is_read_from(word, traces_of(bare))
    and fillings.map(filling => filling.place) == word.places
  require every i, glyph in bare {
    if is_next_in(word, bare[..i]) { is_bare(glyph) }
  }

  spec index = trace_count(bare[..at])
  spec is_own = fillings.get(filled)?.place.index == index

  require has_passed(word, filled, index)

  claim is_own == is_next_in(word, bare[..at])
  claim if is_own {
    is_bare(bare[at]) and trace_of(bare[at]).seen() == fillings[filled].place.seen
  }

  claim has_passed(word, filled + if is_own { 1 } else { 0 }, trace_count(bare[..at + 1]))

  prove bare[..at + 1] == bare[..at] + [bare[at]]
  prove if filled < fillings.size { word.places[filled] == fillings[filled].place }
  prove is_own == is_next_in(word, bare[..at])
  if is_own {
    prove bare == bare[..at] + [bare[at]] + bare[at + 1..]
    prove traces_of(bare)[index] == trace_of(bare[at])
  }
}

proof fn swapping(
  word: Word,
  text: [Glyph],
  stretch: [Swap],
  bare: [Glyph],
  fillings: [Filling],
  own: [Filling],
  swap: Swap,
) {
  require has_written(word, text, stretch, bare, fillings) and is_next_in(word, bare)
  require own.size == 1 and chars_over(swap) == own[0].chars().filter(char => char != '\n')
  claim has_written(word, text, stretch + [swap], bare + [swap.seen], fillings + own)

  key_has_no_line_breaks(own[0].chars())
  prove own == [own[0]]
}

proof fn key_has_no_line_breaks(chars: [Char]) {
  claim key(chars.filter(char => char != '\n')) == key(chars)

  if chars.size > 0 { key_has_no_line_breaks(chars[..chars.size - 1]) }
}

proof fn writing_over(
  word: Word,
  text: [Glyph],
  stretch: [Swap],
  bare: [Glyph],
  fillings: [Filling],
  over: [Glyph],
) {
  require has_written(word, text, stretch, bare, fillings)
  require trace_count(over) == stretch.size and shown_chars(over) == stretch.flat_map(chars_over)
  require if over.last() is some(last) { not last.is_replacement() }
  claim has_written(word, text + over, [], bare, fillings)

  prove every at in 0..over.size { is_next_in(word, text + over[..at]) } by {
    prove over == over[..at] + over[at..over.size - 1] + [over[over.size - 1]]
  }

  adding_to_word(word, text, over)
}

proof fn adding_to_word(word: Word, text: [Glyph], more: [Glyph]) {
  require every at in 0..more.size { is_next_in(word, text + more[..at]) }
  claim around(word, text + more) == around(word, text)
  claim shown_as(word, text + more) == shown_as(word, text) + shown_chars(more)

  if more.size > 0 {
    spec most = more[..more.size - 1]
    adding_to_word(word, text, most)
  }
}

proof fn copying(
  word: Word,
  text: [Glyph],
  bare: [Glyph],
  fillings: [Filling],
  own: [Filling],
  glyph: Glyph,
) {
  require has_written(word, text, [], bare, fillings)
  require if is_next_in(word, bare) {
    own.size == 1 and is_bare(glyph) and own[0].chars() == [glyph.char()]
  } else {
    own.is_empty()
  }

  claim has_written(word, text + [glyph], [], bare + [glyph], fillings + own)

  prove is_next_in(word, text) == is_next_in(word, bare)

  if own.size == 1 { prove own == [own[0]] }
}

proof fn ending_word(word: Word, bare: [Glyph], filled: Int) {
  require bare.size <= Size.max_items() and is_read_from(word, traces_of(bare))
  require filled <= word.places.size and has_passed(word, filled, trace_count(bare))
  claim filled == word.places.size

  prove word.places[word.places.size - 1].index < trace_count(bare)
}

proof fn counting_traces(glyphs: [Glyph]) {
  require glyphs.size <= Size.max_items()
  claim traces_of(glyphs).size == trace_count(glyphs)
}
