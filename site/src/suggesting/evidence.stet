// The words that a writer is known to have used.
import unicode
import ../letters/letter { Letter }
import ../text/notation { Glyph, folded, text_of }
import ../text/pairing { Stray }
import ../text/traces { Trace, trace_of, traces_of }
import ./words { Place, Word, is_whole, words_of }

// The words that may count as evidence. A crossed-out word doesn't, since it's often a false start.
pub fn sure_words(glyphs: [Glyph]) -> List<Word> {
  claim every word in result { is_sure(word, glyphs) }

  // Any other word is crossed out, or has a letter that isn't certain.
  claim every word in words_of(traces_of(glyphs)) {
    result.has(word) or word.is_crossed or not is_sure(word, glyphs)
  }

  words_of(traces_of(glyphs)).filter(is_evidence)
}

fn is_evidence(word: Word) -> Bool { word.is_certain() and not word.is_crossed }

// It's a whole word that stands on the page, and none of it is guessed, doubted or unread.
spec fn is_sure(word: Word, glyphs: [Glyph]) -> Bool {
  is_whole(word, traces_of(glyphs)) and not word.is_crossed and every place in word.places {
    glyphs.filter(glyph => not glyph.is_replacement()).get(place.index) is some(glyph)
      and glyph.role() is :certain
      and place.seen == :certain(glyph.char())
  }
}

// A word that touches a guess or a gap is never evidence, as "ho" isn't in "ho[us]e".
pub proof fn no_fragment_counts(glyphs: [Glyph], word: Word, at: Int) {
  spec seen = glyphs.filter(glyph => not glyph.is_replacement())

  require sure_words(glyphs).has(word) and 0 <= at < seen.size
  require any place in word.places { (place.index - at).abs() <= 1 }
  require not (seen[at].pen.is_crossed or seen[at].pen.is_meaning or seen[at].is_line_break())

  claim not seen[at].pen.is_supplied and not seen[at].is_unread

  spec traces = traces_of(glyphs)
  spec first = word.places[0].index
  spec last = word.places[word.places.size - 1].index
  prove traces[at] == trace_of(seen[at])
  if traces[at].is_letter(false) {
    prove at != first - 1 by { prove not words.are_joined(traces, first - 1, first) }
    prove at != last + 1 by { prove not words.are_joined(traces, last, last + 1) }
    prove word.places.map(place => place.index).has(at)
  }
}

// Whichever letters were guessed, the same words are found, and the same ones count as evidence.
pub proof fn guesses_change_nothing(one: [Glyph], other: [Glyph]) {
  require one.size == other.size
  require every i in 0..one.size {
    one[i] == other[i]
      or (one[i].role() is :supplied
        and other[i].role() is :supplied
        and one[i].pen == other[i].pen
        and one[i].is_paired == other[i].is_paired)
  }

  claim words_of(traces_of(one)) == words_of(traces_of(other))
  claim sure_words(one) == sure_words(other)

  // Words are found from traces alone, and every guess leaves the same trace.
  prove every n in 0..=one.size { traces_of(one[..n]) == traces_of(other[..n]) }
  prove traces_of(one) == traces_of(other)
}

// One use of a word. `follows` is the key of the word before it, if that one is certain too.
pub data Sighting { letter_id: Text, word: Word, follows: Text? }

pub fn sightings_in(letter: Letter) -> List<Sighting> {
  claim every sighting in result {
    sighting.letter_id == letter.id and is_sure(sighting.word, notation.parse(letter.text))
  }

  claim result.map(sighting => sighting.word)
    == if pairing.strays(letter.text).is_empty() {
      sure_words(notation.parse(letter.text))
    } else {
      []
    }

  // With a bracket missing, there's no telling which letters were guesses.
  if not pairing.strays(letter.text).is_empty() { return [] }

  sightings_among(words_of(traces_of(notation.parse(letter.text))), letter.id)
}

fn sightings_among(all_words: [Word], letter_id: Str) -> List<Sighting> {
  all_words.filter(is_evidence)
    .map(word => Sighting { letter_id, word, follows: word_before(word, all_words) })
}

// Whether two transcriptions differ in nothing that a suggestion goes by.
pub fn are_seen_alike(one: Str, other: Str) -> Bool {
  traces_of(notation.parse(one)) == traces_of(notation.parse(other))
    and pairing.strays(one).is_empty() == pairing.strays(other).is_empty()
}

pub proof fn only_what_was_seen_counts(letter: Letter, text: Text) {
  require are_seen_alike(text, letter.text)

  claim words_of(traces_of(notation.parse(text)))
    == words_of(traces_of(notation.parse(letter.text)))
  claim sightings_in(Letter { ..letter, text }) == sightings_in(letter)
}

// The key of the word that stands before this one, if it's certain.
pub fn word_before(word: Word, all_words: [Word]) -> Text? {
  start = try word.places.first()
  earlier = all_words[..all_words.partition_point(other => other.places[0].index < start.index)]
  before = try earlier.last_where(other => not other.is_crossed)
  if before.is_certain() { text_of(key_of(before)) } else { none }
}

pub fn spelling_of(word: Word) -> List<Char> { word.places.filter_map(place => place.seen.char()) }

// Words that differ only in case have the same key.
pub fn key_of(word: Word) -> List<Char> { spelling_of(word).map(folded) }

// A word of the writer's, with every use of it.
pub type Entry { pub readonly key: List<Char>, pub readonly sightings: List<Sighting> }
  claim @sightings.size > 0
  claim every sighting in @sightings { key_of(sighting.word) == @key }

pub fn vocabulary(letters: [Letter]) -> List<Entry> {
  claim every entry in result {
    every sighting in entry.sightings { is_attested(sighting, letters) }
  }

  grouped(letters.flat_map(sightings_in))
}

// The same for the open letter, whose words and stray marks have been found already.
pub fn own_vocabulary(letter_id: Str, all_words: [Word], strays: [Stray]) -> List<Entry> {
  grouped(own_sightings(letter_id, all_words, strays))
}

fn own_sightings(letter_id: Str, all_words: [Word], strays: [Stray]) -> List<Sighting> {
  if strays.is_empty() { sightings_among(all_words, letter_id) } else { [] }
}

pub proof fn the_open_letter_counts_as_any_other(open: Letter) {
  spec all_words = words_of(traces_of(notation.parse(open.text)))
  spec strays = pairing.strays(open.text)
  claim if sightings_in(open) returns uses { own_sightings(open.id, all_words, strays) == uses }
  claim every entry in own_vocabulary(open.id, all_words, strays) {
    every sighting in entry.sightings { is_attested(sighting, [open]) }
  }

  prove every word in sure_words(notation.parse(open.text)) {
    is_sure(word, notation.parse(open.text))
  }
}

fn grouped(sightings: [Sighting]) -> List<Entry> {
  claim every entry in result {
    every sighting in entry.sightings { sightings.has(sighting) }
  }

  // Each use is counted once, under its own word.
  claim every later in 0..result.size {
    every earlier in 0..later { result[earlier].key != result[later].key }
  }

  claim every entry in result {
    entry.sightings == sightings.filter(use => key_of(use.word) == entry.key)
  }

  var entries = Map<List<Char>, Entry>()
  for i, sighting in sightings {
    invariant every key, entry in entries {
      entry.sightings == sightings[..i].filter(use => key_of(use.word) == key)
    }

    invariant every done in sightings[..i] { entries.has(key_of(done.word)) }
    invariant every key, entry in entries {
      entry.key == key and every use in entry.sightings { sightings.has(use) }
    }

    key = key_of(sighting.word)
    if edit entries.get(key) is some(entry) {
      entry.sightings.push(sighting)
    } else {
      entries[key] = Entry { key, sightings: [sighting] }
    }
  }

  entries.values()
}

pub spec fn uses_of(key: [Char], entries: [Entry]) -> [Sighting] {
  entries.filter(entry => entry.key == key).flat_map(entry => entry.sightings)
}

// The words of the writer's other letters, with the open letter's `own` uses counted in.
pub fn joined(others: [Entry], own: [Entry]) -> List<Entry> {
  // Each of a word's uses is taken over once.
  claim every entry in result { entry.sightings == uses_of(entry.key, others + own) }
  claim every entry in result {
    every use in entry.sightings {
      any known in others + own { known.sightings.has(use) }
    }
  }

  var entries = Map<List<Char>, Entry>()
  both = others.list() + own
  for i, entry in both {
    invariant every key, known in entries {
      known.key == key and known.sightings == uses_of(key, both[..i])
    }

    invariant every done in both[..i] { entries.has(done.key) }

    if edit entries.get(entry.key) is some(known) {
      known.sightings.extend(entry.sightings)
    } else {
      entries[entry.key] = entry
    }
  }

  entries.values()
}

// One of these letters has the word, with every letter of it certain.
pub spec fn is_attested(sighting: Sighting, letters: [Letter]) -> Bool {
  any letter in letters {
    sighting.letter_id == letter.id and is_sure(sighting.word, notation.parse(letter.text))
  }
}

// A capital may only mean that a sentence began, so a spelling without one is preferred.
pub fn Entry.spelling(self) -> List<Char> {
  claim result.map(folded) == @key

  spellings = @sightings.map(sighting => spelling_of(sighting.word))
  spellings.min_by(spelling => spelling.count(unicode.is_upper)) else @key
}
