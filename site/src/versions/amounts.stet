// Keeps the amount in an abbreviation, so that "5s<shillings>" reads as "5 s[hillings]".
import unicode
import ../text/joins { comes_before_word }
import ../text/notation { Glyph, folded, made_up }
import ./abbreviations {
  abbreviated, first_abbreviation, last_word, outside, spelling, with_meanings,
}

part proofs/amounts

// Whether `text` has all of `wanted`, in order, with or without anything between.
pub spec fn has_in_order(text: [Char], wanted: [Char]) -> Bool {
  last = wanted.last() else return true
  if text.is_empty() { return false }
  before = text[..text.size - 1]
  has_in_order(before, wanted)
    or (text.last() == last and has_in_order(before, wanted[..wanted.size - 1]))
}

pub spec fn figures(glyphs: [Glyph]) -> [Char] {
  spelling(glyphs.filter(glyph => glyph.is_figure()))
}

pub spec fn without_spaces(glyphs: [Glyph]) -> [Glyph] {
  glyphs.filter(glyph => not glyph.char().is_space())
}

// The abbreviations, such as "2nd<second>", whose meanings stand for their figures too.
pub spec fn ordinals(glyphs: [Glyph]) -> [Glyph] {
  opens = glyphs.find_where(glyph => glyph.pen.is_meaning) else return []
  rest = glyphs[opens..]
  size = rest.find_where(glyph => not glyph.pen.is_meaning) else rest.size
  word = last_word(glyphs[..opens])
  (if is_ordinal(word, rest[..size]) { word } else { [] }) + ordinals(rest[size..])
}

spec fn is_ordinal(word: [Glyph], meaning: [Glyph]) -> Bool {
  figure = word.find_last_where(glyph => glyph.is_figure()) else return false
  letters = without_stop(spelling(word[figure + 1..]))
  meant = without_stop(spelling(meaning))
  2 <= letters.size <= meant.size
    and letters.all(unicode.is_letter)
    and meant[meant.size - letters.size..] == letters
}

spec fn without_stop(chars: [Char]) -> [Char] {
  if chars.last() == '.' { chars[..chars.size - 1] } else { chars }
}

// Makes each amount a word of its own, so that the meaning stands only for what comes after it.
pub fn set_apart(glyphs: [Glyph]) -> List<Glyph> {
  // It only adds spaces, and none of them is bracketed.
  claim without_spaces(result) == without_spaces(glyphs)
  claim every glyph in result {
    glyphs.has(glyph) or (glyph.char() == ' ' and glyph.role() is :certain)
  }

  spec has_sum = glyphs.any(glyph => glyph.is_figure())
    or any at in 0..glyphs.size { is_unread_sum(glyphs, at) }
  claim has_sum or result == glyphs

  // A meaning then stands for no more than it did, and costs no figure but an ordinal's.
  claim every glyph in abbreviated(result) { abbreviated(glyphs).has(glyph) }
  spec excused = ordinals(glyphs)
  claim has_in_order(spelling(with_meanings(result)), figures(outside(excused, glyphs)))

  var text = List<Glyph>(), rest = glyphs
  while first_abbreviation(rest) is some((start, opens, closes)) {
    spec done = glyphs[..glyphs.size - rest.size]

    invariant rest.size <= glyphs.size and glyphs == done + rest
    invariant every glyph in ordinals(rest) { excused.has(glyph) }
    invariant without_spaces(text) == without_spaces(done) and has_kept(text, done, excused)
    invariant text == done or has_sum

    spec before = text
    proof finding_first(rest, start, opens, closes)
    if amount_size(rest[start..opens], rest[opens..closes]) is some(size) {
      end = start + size
      prove if last_unread_sum(rest[start..opens]) is some(at) {
        is_unread_sum(glyphs, done.size + start + at)
      }

      // Any text so far ends with a meaning, which the amount mustn't run on from.
      if text.size > 0 and is_one_word(rest[..end]) { text.push(made_up(' ', rest[0])) }
      spec gap = text[before.size..]
      text.extend(rest[..end])
      text.push(made_up(' ', rest[end]))
      text.extend(rest[end..closes])
      proof keeping_amount(before, done, excused, gap, rest, start, end, opens, closes)
      proof adding_only_spaces(before, done, gap, rest, end, closes)
    } else {
      text.extend(rest[..closes])
      proof keeping_whole(before, done, excused, rest, start, opens, closes)
    }

    prove glyphs[..glyphs.size - rest[closes..].size] == done + rest[..closes]
    rest = rest[closes..]
  }

  spec done = glyphs[..glyphs.size - rest.size]
  proof abbreviations.adding_plain_text(text, rest)
  proof abbreviations.adding_plain_text(done, rest)
  proof adding_figures(with_meanings(text), done, excused, rest)
  text.extend(rest)
  text
}

// An amount is all of an abbreviation up to its last figure or unread sum, with any unread dots
// after that.
pub fn amount_size(word: [Glyph], meaning: [Glyph]) -> Int? {
  claim if result is some(size) { 0 < size <= word.size and figures(word[size..]).is_empty() }
  claim if result is none {
    has_in_order(spelling(meaning), figures(word)) or is_ordinal(word, meaning)
  }

  // No meaning stands for an unread sum, or for any of the dots that it goes on with.
  claim every at in 0..word.size {
    if is_unread_sum(word, at) {
      result is some(size) and at < size and not (word.get(size) is some(next) and next.is_unread)
    }
  }

  figure = word.find_last_where(glyph => glyph.is_figure())
  sum = last_unread_sum(word)
  if sum is none {
    ending = word[(try figure) + 1..]
    if has_figures_of(meaning, word) or is_ending_of(ending, meaning) { return none }
  }

  end = max(figure else 0, sum else 0) + 1
  after = word[end..]
  end + (after.find_where(glyph => not glyph.is_unread) else after.size)
}

fn last_unread_sum(word: [Glyph]) -> Int? {
  for at in reverse 0..word.size {
    if is_unread_sum(word, at) { return at }
  }

  none
}

// Whether the glyph at `at` is an unread dot that's straight after a currency sign, as in "£··".
fn is_unread_sum(glyphs: [Glyph], at: Int) -> Bool {
  at > 0 and glyphs[at].is_unread and unicode.category(glyphs[at - 1].char()) is :currency_symbol
}

// As in "5s<5 shillings>". The meaning may have other figures too, as in "'47<1847>".
fn has_figures_of(meaning: [Glyph], word: [Glyph]) -> Bool {
  claim if result { has_in_order(spelling(meaning), figures(word)) }

  wanted = word.filter(glyph => glyph.is_figure())
  var found = 0
  for i, glyph in meaning {
    invariant 0 <= found <= wanted.size
      and has_in_order(spelling(meaning[..i]), spelling(wanted[..found]))

    if wanted.get(found) is some(next) and notation.is_same_letter(next.char(), glyph.char()) {
      found += 1
    }
  }

  found == wanted.size
}

// As in "2nd<second>". One letter isn't enough, since "5s<shillings>" has that.
fn is_ending_of(after_figures: [Glyph], meaning: [Glyph]) -> Bool {
  letters = folded_without_stop(after_figures)
  letters.size >= 2
    and letters.all(unicode.is_letter)
    and folded_without_stop(meaning).ends_with(letters)
}

fn folded_without_stop(glyphs: [Glyph]) -> List<Char> {
  var chars = glyphs.map(glyph => folded(glyph.char()))
  if chars.last() == '.' { _ = chars.pop() }
  chars
}

// No comma between two figures ends an amount, even one that parts no thousands, as in "£1,2".
fn is_one_word(glyphs: [Glyph]) -> Bool {
  for at, glyph in glyphs {
    is_between_figures = glyph.char() == ','
      and glyphs.slice(at - 1, at + 2) is some([before, _, after])
      and before.is_figure()
      and after.is_figure()
    if comes_before_word(glyph) and not is_between_figures { return false }
  }

  true
}
