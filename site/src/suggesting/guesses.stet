// Writes a guess into a transcription, and takes one back.
import unicode
import ../text/dots
import ../text/marks { Pen }
import ../text/notation { Glyph, Token, folded }
import ./fit { Step }
import ../text/traces { Trace, trace_of, traces_of }
import ./words { Word }

// A word, and how its letters are shared among the ones that were seen.
pub data Guess { spelling: List<Char>, steps: List<Step> }

pub spec fn Guess.is_for(self, word: Word) -> Bool {
  fit.is_aligned(word.seen(), @spelling.map(folded), @steps)
}

// The transcriber's own reading of a word. It's none unless that keeps the certain letters.
pub fn own_guess(word: Word, typed: Str) -> Guess? {
  claim if result is some(guess) { fit.fits(word.seen(), guess.spelling.map(folded)) }
  claim if result is some(guess) {
    guess.is_for(word) and guess.spelling == unicode.trim(typed).chars.list()
  }

  spelling = unicode.trim(typed).chars.list()
  if spelling.size > fit.longest_word or not spelling.all(can_be_guessed) { return none }
  (seen, key) = (word.seen(), spelling.map(folded))
  if fit.best_fit(seen, key) is some(steps) { return Guess { spelling, steps } }
  Guess { spelling, steps: try fit.any_fit(seen, key) }
}

fn can_be_guessed(char: Char) -> Bool {
  unicode.is_word_char(char) or char is ' ' | '-' | '\'' | '’'
}

// It takes the place of any earlier guess. A letter that it agrees with is left as it was seen, so
// a doubtful one stays doubtful.
pub fn with_guess(glyphs: [Glyph], word: Word, guess: Guess) -> List<Glyph> {
  claim result.filter(is_certain) == glyphs.filter(is_certain)

  // All that it adds is supplied, or else isn't shown, or was under an earlier guess.
  claim every glyph in result {
    glyph.role() is :supplied or glyph.is_replaced() or without_guess(glyphs, word).has(glyph)
  }

  // Words, evidence and suggestions all come from the traces.
  claim traces_of(result) == traces_of(glyphs)

  supplied = supplied_letters(word, guess)
  bare = without_guess(glyphs, word)
  var changed = List<Glyph>(), stretch = List<Swap>(), index = 0
  for at, glyph in bare {
    invariant changed.filter(is_certain) == bare[..at].filter(is_certain)
    invariant every done in changed {
      done.role() is :supplied or done.is_replaced() or bare.has(done)
    }

    invariant traces_of(changed) + stretch.map(trace_under) == traces_of(bare[..at])

    if glyph.role() is :unread | :doubtful and supplied.get(index) is some(letters) {
      stretch.push(Swap { seen: glyph, letters: supplied_in_place_of(glyph, letters) })
    } else {
      changed.extend(written_over(replace(edit stretch, [])))
      changed.push(glyph)
    }

    if not glyph.is_replacement() { index += 1 }
  }

  changed + written_over(stretch)
}

// An unread or doubtful letter, and those of a guess that take its place.
type Swap { seen: Glyph, letters: List<Glyph> }
  claim @seen.role() is :unread | :doubtful
  claim every letter in @letters { is_guess_at(letter, @seen) }

spec fn is_guess_at(letter: Glyph, seen: Glyph) -> Bool {
  letter.role() is :supplied
    and not letter.is_paired
    and (not seen.is_unread or trace_of(letter) == trace_of(seen))
}

spec fn trace_under(swap: Swap) -> Trace { trace_of(swap.seen) }

// The guess, and then what it replaces. That goes without saying if it's one dot for each letter.
fn written_over(stretch: [Swap]) -> List<Glyph> {
  claim every glyph in result { glyph.role() is :supplied or glyph.is_replaced() }
  claim result.filter(is_certain).is_empty()
  claim traces_of(result) == stretch.map(trace_under)

  letters = stretch.flat_map(swap => swap.letters)
  if stretch.all(swap => swap.seen.is_unread and swap.letters.size == 1) { return letters }

  guess = letters.map(letter => Glyph { ..letter, is_paired: true })
  under = stretch.map(swap => replaced(swap.seen))
  prove every letter in guess { letter.is_replacement() }
  prove traces_of(guess).is_empty()
  prove every glyph in under { not glyph.is_replacement() }
  prove traces_of(under) == under.map(trace_of)
  prove under.map(trace_of) == stretch.map(trace_under)
  guess + under
}

fn replaced(glyph: Glyph) -> Glyph {
  claim if glyph.role() is :unread | :doubtful {
    result.is_replaced() and trace_of(result) == trace_of(glyph)
  }

  Glyph {
    token: Token { ..glyph.token, char: glyph.char() },
    pen: Pen { ..glyph.pen, is_doubtful: false, is_supplied: false, is_seen: true },
    is_unread: glyph.is_unread,
    is_paired: true,
  }
}

fn is_certain(glyph: Glyph) -> Bool { glyph.role() is :certain }

fn supplied_in_place_of(glyph: Glyph, letters: [Char]) -> List<Glyph> {
  claim every letter in result { is_guess_at(letter, glyph) }

  pen = Pen { ..glyph.pen, is_doubtful: false, is_supplied: true }
  letters
    .filter(char => char != '\n')
    .map(char => Glyph { token: Token { char, at: glyph.token.at }, pen })
}

// The letters that take the place of each that was seen, by the index of its trace.
fn supplied_letters(word: Word, guess: Guess) -> Map<Int, List<Char>> {
  var supplied = Map<Int, List<Char>>(), from = 0, to = 0
  for step in guess.steps {
    if step.reason is not :as_read {
      for i, place in word.places[from..from + step.width] {
        supplied[place.index] = if i == 0 {
          guess.spelling[to..to + step.length].list()
        } else {
          []
        }
      }
    }

    from += step.width
    to += step.length
  }

  supplied
}

// Gives a word from another letter the capitals that this one was written with.
pub fn cased_like(word: Word, spelling: [Char]) -> List<Char> {
  claim result.map(folded) == spelling.map(folded)

  letters = word.seen().filter_map(seen => seen.char()).filter(unicode.is_letter)
  if letters.size >= 2 and letters.all(unicode.is_upper) { return spelling.map(upper) }

  var cased = spelling.map(lower)
  if cased.is_empty() { return cased }
  cased[0] = match word.places[0].seen.char() {
    some(first) if unicode.is_upper(first) => upper(spelling[0])
    some(_) => cased[0]
    none => spelling[0]
  }

  cased
}

fn upper(char: Char) -> Char { recased(char, unicode.upper_char(char)) }

fn lower(char: Char) -> Char { recased(char, unicode.lower_char(char)) }

// Changing the case of "ı" or "İ" would make it another letter.
fn recased(char: Char, other: Char) -> Char {
  if notation.is_same_letter(char, other) { other } else { char }
}

// The word as it was seen. A supplied letter that replaces nothing becomes a dot.
pub fn without_guess(glyphs: [Glyph], word: Word) -> List<Glyph> {
  claim result.filter(is_certain) == glyphs.filter(is_certain)
  claim every glyph in result { glyphs.has(glyph) or glyph.role() is :unread | :doubtful }
  claim traces_of(result) == traces_of(glyphs)

  own = Set.of(word.places.map(place => place.index))
  var changed = List<Glyph>(), index = 0
  for at, glyph in glyphs {
    invariant traces_of(changed) == traces_of(glyphs[..at])

    if not own.has(index) {
      changed.push(glyph)
    } else if not glyph.is_replacement() {
      changed.push(as_seen(glyph))
    }

    if not glyph.is_replacement() { index += 1 }
  }

  changed
}

fn as_seen(glyph: Glyph) -> Glyph {
  claim trace_of(result) == trace_of(glyph) and not result.is_replacement()
  claim if is_certain(glyph) { result == glyph } else { result.role() is :unread | :doubtful }

  pen = Pen { ..glyph.pen, is_supplied: false, is_seen: false }
  match glyph.role() {
    :certain => glyph
    :doubtful => Glyph { token: glyph.token, pen: Pen { ..pen, is_doubtful: true } }
    :unread => Glyph { token: glyph.token, pen, is_unread: true }
    :supplied => Glyph {
      token: Token { char: dots.unread, at: glyph.token.at },
      pen,
      is_unread: true,
    }
  }
}
