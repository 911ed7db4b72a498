// Writes a guess into a transcription, and takes one back.
import unicode
import ../text/dots
import ../text/marks { Pen }
import ../text/notation { Glyph, Token, folded }
import ./fit { Step }
import ./traces { traces_of }
import ./words { Word }

// A word, and how its letters are shared among the ones that were seen.
pub data Guess { spelling: List<Char>, steps: List<Step> }

// The transcriber's own reading of a word. It's none unless that keeps the certain letters.
pub fn own_guess(word: Word, typed: Str) -> Guess? {
  claim if result is some(guess) { fit.fits(word.seen(), guess.spelling.map(folded)) }

  spelling = unicode.trim(typed).chars.list()
  if spelling.size > fit.longest_word or not spelling.all(can_be_guessed) { return none }
  (seen, key) = (word.seen(), spelling.map(folded))
  if fit.best_fit(seen, key) is some(steps) { return Guess { spelling, steps } }
  Guess { spelling, steps: try fit.any_fit(seen, key) }
}

fn can_be_guessed(char: Char) -> Bool {
  unicode.is_word_char(char) or char is ' ' | '-' | '\'' | '’'
}

// A letter that the guess agrees with is left as it is, so a doubtful one stays doubtful.
pub fn with_guess(glyphs: [Glyph], word: Word, guess: Guess) -> List<Glyph> {
  claim result.filter(is_certain) == glyphs.filter(is_certain)
  claim every glyph in result { glyphs.has(glyph) or glyph.role() is :supplied }

  // Words, evidence and suggestions all come from the traces.
  claim traces_of(result) == traces_of(glyphs)

  supplied = supplied_letters(word, guess)
  var changed = List<Glyph>()
  for index, glyph in glyphs {
    if not is_certain(glyph) and supplied.get(index) is some(letters) {
      changed.extend(supplied_in_place_of(glyph, letters))
    } else {
      changed.push(glyph)
    }
  }

  changed
}

fn is_certain(glyph: Glyph) -> Bool { glyph.role() is :certain }

fn supplied_in_place_of(glyph: Glyph, letters: [Char]) -> List<Glyph> {
  claim every letter in result { letter.role() is :supplied }

  pen = Pen { ..glyph.pen, is_doubtful: false, is_supplied: true }
  letters
    .filter(char => char != '\n')
    .map(char => Glyph { token: Token { char, at: glyph.token.at }, pen })
}

// The letters that take each glyph's place, by its index.
fn supplied_letters(word: Word, guess: Guess) -> Map<Int, List<Char>> {
  var supplied = Map<Int, List<Char>>(), from = 0, to = 0
  for step in guess.steps {
    if step.reason is not :as_read {
      for i, place in word.places[from..from + step.width] {
        supplied[place.index] = if i == 0 {
          guess.spelling[to..to + step.length].list()
        } else {
          []
        }
      }
    }

    from += step.width
    to += step.length
  }

  supplied
}

// Gives a word from another letter the capitals that this one was written with.
pub fn cased_like(word: Word, spelling: [Char]) -> List<Char> {
  letters = word.seen().filter_map(seen => seen.char()).filter(unicode.is_letter)
  if letters.size >= 2 and letters.all(unicode.is_upper) { return spelling.map(unicode.upper_char) }

  var cased = spelling.map(unicode.lower_char)
  if cased.is_empty() { return cased }
  cased[0] = match word.places[0].seen.char() {
    some(first) if unicode.is_upper(first) => unicode.upper_char(spelling[0])
    some(_) => cased[0]
    none => spelling[0]
  }

  cased
}

// Each supplied letter of the word becomes a dot again.
pub fn without_guess(glyphs: [Glyph], word: Word) -> List<Glyph> {
  claim result.size == glyphs.size
  claim every i in 0..glyphs.size {
    result[i] == glyphs[i] or (not is_certain(glyphs[i]) and result[i].role() is :unread)
  }

  claim traces_of(result) == traces_of(glyphs)

  var changed = glyphs.list()
  for place in word.places {
    glyph = glyphs[place.index]
    if glyph.role() is :supplied {
      changed[place.index] = Glyph {
        token: Token { char: dots.unread, at: glyph.token.at },
        pen: Pen { ..glyph.pen, is_supplied: false },
        is_unread: true,
      }
    }
  }

  changed
}
