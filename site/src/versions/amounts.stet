// The figures in an abbreviation, such as the 5 of "5s<shillings>".
import unicode
import ../text/notation { Glyph }
import ./abbreviations { last_word, spelling }

// Whether `text` has all of `wanted`, in order, with or without anything between.
pub spec fn has_in_order(text: [Char], wanted: [Char]) -> Bool {
  last = wanted.last() else return true
  if text.is_empty() { return false }
  before = text[..text.size - 1]
  has_in_order(before, wanted)
    or (text.last() == last and has_in_order(before, wanted[..wanted.size - 1]))
}

// The abbreviations, such as "2nd<second>", whose meanings stand for their figures too.
pub spec fn ordinals(glyphs: [Glyph]) -> [Glyph] {
  opens = glyphs.find_where(glyph => glyph.pen.is_meaning) else return []
  rest = glyphs[opens..]
  size = rest.find_where(glyph => not glyph.pen.is_meaning) else rest.size
  word = last_word(glyphs[..opens])
  (if is_ordinal(word, rest[..size]) { word } else { [] }) + ordinals(rest[size..])
}

spec fn is_ordinal(word: [Glyph], meaning: [Glyph]) -> Bool {
  figure = word.find_last_where(glyph => glyph.is_figure()) else return false
  after = spelling(word[figure + 1..])
  letters = after.strip_suffix(['.']) else after
  meant = spelling(meaning)
  letters.size >= 2
    and letters.all(unicode.is_letter)
    and (meant.ends_with(letters) or meant.ends_with(letters + ['.']))
}
