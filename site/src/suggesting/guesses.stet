// Writes a guess into a transcription, and takes one back.
import unicode
import ../text/marks { Pen }
import ../text/notation { Glyph, Token, folded }
import ./dividing { divided, fills_each_line }
import ./fit { Step }
import ../text/traces { Trace, as_seen, is_bare, trace_of, traces_of }
import ./words { Place, Word, is_read_from }

part proofs/guesses

// A word, and how its letters are shared among the ones that were seen.
pub data Guess { spelling: List<Char>, steps: List<Step> }

pub spec fn Guess.is_for(self, word: Word) -> Bool {
  fit.is_aligned(word.seen(), @spelling.map(folded), @steps)
}

// The transcriber's own reading of a word. It's none unless that keeps the certain letters, and
// leaves a letter on each of the word's lines.
pub fn own_guess(word: Word, typed: Str) -> Guess? {
  claim if result is some(guess) { fit.fits(word.seen(), guess.spelling.map(folded)) }
  claim if result is some(guess) {
    guess.is_for(word) and guess.spelling == unicode.trim(typed).chars.list()
  }

  claim if result is some(guess) {
    fills_each_line(word.breaks, guess.spelling.map(folded), guess.steps)
  }

  spelling = unicode.trim(typed).chars.list()
  if spelling.size > fit.longest_word or not spelling.all(can_be_guessed) { return none }
  (seen, key) = (word.seen(), spelling.map(folded))
  steps = fit.best_fit(seen, key) else try fit.any_fit(seen, key)
  Guess { spelling, steps: try divided(seen, word.breaks, key, steps) }
}

fn can_be_guessed(char: Char) -> Bool {
  notation.can_be_in_word(char) or char is ' ' | '-' | '\'' | '’'
}

// Whether the glyph that comes next after these belongs to the word. A guess's letters belong with
// the first letter that they replace.
spec fn is_next_in(word: Word, before: [Glyph]) -> Bool { has_place(word, trace_count(before)) }

spec fn trace_count(glyphs: [Glyph]) -> Int { glyphs.count(glyph => not glyph.is_replacement()) }

spec fn has_place(word: Word, index: Int) -> Bool {
  any place in word.places { place.index == index }
}

// All the glyphs but the word's.
pub spec fn around(word: Word, glyphs: [Glyph]) -> [Glyph] {
  last = glyphs.last() else return []
  before = glyphs[..glyphs.size - 1]
  around(word, before) + if is_next_in(word, before) { [] } else { [last] }
}

// The word's letters, as both versions show them.
pub spec fn shown_as(word: Word, glyphs: [Glyph]) -> [Char] {
  last = glyphs.last() else return []
  before = glyphs[..glyphs.size - 1]
  is_shown = is_next_in(word, before) and not last.is_replaced()
  shown_as(word, before) + if is_shown { [last.char()] } else { [] }
}

// The form in which two spellings are compared. A word has no line breaks of its own.
pub spec fn key(spelling: [Char]) -> [Char] { spelling.map(folded).filter(char => char != '\n') }

// It takes the place of any earlier guess. A letter that it agrees with is left as it was seen, so
// a doubtful one stays doubtful.
pub fn with_guess(glyphs: [Glyph], word: Word, guess: Guess) -> List<Glyph> {
  claim result.filter(is_certain) == glyphs.filter(is_certain)

  // All that it adds is supplied, or else isn't shown, or was under an earlier guess.
  claim every glyph in result {
    glyph.role() is :supplied or glyph.is_replaced() or without_guess(glyphs, word).has(glyph)
  }

  // Words, evidence and suggestions all come from the traces.
  claim traces_of(result) == traces_of(glyphs)

  // The word then reads as the guess, and nothing else has changed.
  spec is_apt = is_read_from(word, traces_of(glyphs)) and guess.is_for(word)
  claim if is_apt { key(shown_as(word, result)) == key(guess.spelling) }
  claim if is_apt { around(word, result) == around(word, glyphs) }

  fillings = shared_out(word.places, guess.spelling, guess.steps)
  bare = without_guess(glyphs, word)
  var changed = List<Glyph>(), stretch = List<Swap>(), index = 0, filled = 0
  for at, glyph in bare {
    invariant changed.filter(is_certain) == bare[..at].filter(is_certain)
    invariant every done in changed {
      done.role() is :supplied or done.is_replaced() or bare.has(done)
    }

    invariant traces_of(changed) + stretch.map(trace_under) == traces_of(bare[..at])
    invariant index == trace_count(bare[..at]) and 0 <= filled <= fillings.size
    invariant if is_apt { has_passed(word, filled, index) }
    invariant if is_apt {
      has_written(word, changed, stretch, bare[..at], fillings[..filled])
    }

    is_own = fillings.get(filled)?.place.index == index
    spec own = if is_own { fillings[filled..filled + 1] } else { [] }
    proof if is_apt { finding_place(word, bare, fillings, at, filled) }
    prove bare[..at + 1] == bare[..at] + [glyph]
      and fillings[..filled + own.size] == fillings[..filled] + own

    if is_own
        and glyph.role() is :unread | :doubtful
        and fillings[filled].letters is some(letters) {
      swap = Swap { seen: glyph, letters: supplied_in_place_of(glyph, letters) }
      proof if is_apt {
        swapping(word, changed, stretch, bare[..at], fillings[..filled], own, swap)
      }

      stretch.push(swap)
    } else {
      over = written_over(stretch)
      proof if is_apt {
        counting_traces(over)
        writing_over(word, changed, stretch, bare[..at], fillings[..filled], over)
        copying(word, changed + over, bare[..at], fillings[..filled], own, glyph)
      }

      changed.extend(over)
      changed.push(glyph)
      stretch.clear()
    }

    if is_own { filled += 1 }
    if not glyph.is_replacement() { index += 1 }
  }

  over = written_over(stretch)
  proof if is_apt {
    counting_traces(over)
    ending_word(word, bare, filled)
    prove fillings[..filled] == fillings
    writing_over(word, changed, stretch, bare, fillings, over)
  }

  changed + over
}

// An unread or doubtful letter, and those of a guess that take its place.
type Swap { seen: Glyph, letters: List<Glyph> }
  claim @seen.role() is :unread | :doubtful
  claim every letter in @letters { is_guess_at(letter, @seen) }

spec fn is_guess_at(letter: Glyph, seen: Glyph) -> Bool {
  letter.role() is :supplied
    and not letter.is_paired
    and (not seen.is_unread or trace_of(letter) == trace_of(seen))
}

spec fn trace_under(swap: Swap) -> Trace { trace_of(swap.seen) }

spec fn chars_over(swap: Swap) -> [Char] { swap.letters.map(letter => letter.char()) }

spec fn shown_chars(glyphs: [Glyph]) -> [Char] {
  glyphs.filter(glyph => not glyph.is_replaced()).map(glyph => glyph.char())
}

// The guess, and then what it replaces. That goes without saying if it's one dot for each letter,
// unless it ends with a hyphen, which would then be read as one that splits a word.
fn written_over(stretch: [Swap]) -> List<Glyph> {
  claim every glyph in result { glyph.role() is :supplied or glyph.is_replaced() }
  claim result.filter(is_certain).is_empty()
  claim traces_of(result) == stretch.map(trace_under)
  claim shown_chars(result) == stretch.flat_map(chars_over)
  claim if result.last() is some(last) { not last.is_replacement() }

  letters = stretch.flat_map(swap => swap.letters)
  prove every letter in letters { letter.role() is :supplied and not letter.is_paired }
  prove letters.map(letter => letter.char()) == stretch.flat_map(chars_over)
  prove shown_chars(letters) == letters.map(letter => letter.char())
  is_plain = stretch.all(swap => swap.seen.is_unread and swap.letters.size == 1)
  if is_plain and letters.last()?.char() != '-' { return letters }

  guess = letters.map(letter => Glyph { ..letter, is_paired: true })
  under = stretch.map(swap => replaced(swap.seen))
  prove every letter in guess { letter.is_replacement() }
  prove traces_of(guess).is_empty()
  prove every glyph in under { not glyph.is_replacement() }
  prove traces_of(under) == under.map(trace_of)
  prove under.map(trace_of) == stretch.map(trace_under)
  prove every glyph in under { glyph.is_replaced() }
  prove under.filter(glyph => not glyph.is_replaced()).is_empty()
  prove shown_chars(guess) == guess.map(letter => letter.char())
  prove guess.map(letter => letter.char()) == letters.map(letter => letter.char())
  guess + under
}

fn replaced(glyph: Glyph) -> Glyph {
  claim if glyph.role() is :unread | :doubtful {
    result.is_replaced() and trace_of(result) == trace_of(glyph)
  }

  Glyph {
    token: Token { ..glyph.token, char: glyph.char() },
    pen: Pen { ..glyph.pen, is_doubtful: false, is_supplied: false, is_seen: true },
    is_unread: glyph.is_unread,
    is_paired: true,
  }
}

fn is_certain(glyph: Glyph) -> Bool { glyph.role() is :certain }

fn supplied_in_place_of(glyph: Glyph, letters: [Char]) -> List<Glyph> {
  claim every letter in result { is_guess_at(letter, glyph) }
  claim result.map(letter => letter.char()) == letters.filter(char => char != '\n')

  pen = Pen { ..glyph.pen, is_doubtful: false, is_supplied: true }
  letters
    .filter(char => char != '\n')
    .map(char => Glyph { token: Token { char, at: glyph.token.at }, pen })
}

// The letters that take the place of one that was seen, or none if it's left as it was read.
data Filling { place: Place, letters: List<Char>? }

spec fn Filling.chars(self) -> [Char] {
  if @letters is some(letters) { return letters }
  if @place.seen.char() is some(char) { [char] } else { [] }
}

spec fn Filling.keeps_certain_letter(self) -> Bool {
  if @letters is none { @place.seen is not :unread } else { @place.seen is not :certain(_) }
}

// Where a step covers several places, its letters all go to the first.
fn shared_out(places: [Place], spelling: [Char], steps: [Step]) -> List<Filling> {
  claim if fit.is_aligned(places.map(place => place.seen), spelling.map(folded), steps) {
    result.map(filling => filling.place) == places
      and result.all(filling => filling.keeps_certain_letter())
      and result.flat_map(filling => filling.chars()).map(folded) == spelling.map(folded)
  }

  step = steps.first() else return []
  letters = if step.reason is :as_read { none } else { some(spelling[..step.length].list()) }
  first = [Filling { place: places[0], letters }].list()
  others = places[1..step.width].map(place => Filling { place, letters: [] })
  prove others.flat_map(filling => filling.chars()).is_empty()
  prove places[step.width..].map(place => place.seen)
    == places.map(place => place.seen)[step.width..]
  first + others + shared_out(places[step.width..], spelling[step.length..], steps[1..])
}

// Gives a word from another letter the capitals that this one was written with.
pub fn cased_like(word: Word, spelling: [Char]) -> List<Char> {
  claim result.map(folded) == spelling.map(folded)

  letters = word.seen().filter_map(seen => seen.char()).filter(unicode.is_letter)
  if letters.size >= 2 and letters.all(unicode.is_upper) { return spelling.map(upper) }

  var cased = spelling.map(lower)
  if cased.is_empty() { return cased }
  cased[0] = match word.places[0].seen.char() {
    some(first) if unicode.is_upper(first) => upper(spelling[0])
    some(_) => cased[0]
    none => spelling[0]
  }

  cased
}

fn upper(char: Char) -> Char { recased(char, unicode.upper_char(char)) }

fn lower(char: Char) -> Char { recased(char, unicode.lower_char(char)) }

// Changing the case of "ı" or "İ" would make it another letter.
fn recased(char: Char, other: Char) -> Char {
  if notation.is_same_letter(char, other) { other } else { char }
}

// The word as it was seen. A supplied letter that replaces nothing becomes a dot.
pub fn without_guess(glyphs: [Glyph], word: Word) -> List<Glyph> {
  claim result.filter(is_certain) == glyphs.filter(is_certain)
  claim every glyph in result { glyphs.has(glyph) or glyph.role() is :unread | :doubtful }
  claim traces_of(result) == traces_of(glyphs)

  // All of this word's guess goes, and no other's.
  claim every at, glyph in result {
    if is_next_in(word, result[..at]) { is_bare(glyph) }
  }

  claim around(word, result) == around(word, glyphs)

  own = Set.of(word.places.map(place => place.index))
  var changed = List<Glyph>(), index = 0
  for at, glyph in glyphs {
    invariant traces_of(changed) == traces_of(glyphs[..at])
    invariant index == trace_count(changed) and index == trace_count(glyphs[..at])
    invariant every i, done in changed {
      if is_next_in(word, changed[..i]) { is_bare(done) }
    }

    invariant around(word, changed) == around(word, glyphs[..at])

    prove own.has(index) == is_next_in(word, changed)
    prove own.has(index) == is_next_in(word, glyphs[..at])
    if not own.has(index) {
      changed.push(glyph)
    } else if not glyph.is_replacement() {
      changed.push(as_seen(glyph))
    }

    if not glyph.is_replacement() { index += 1 }
  }

  changed
}
