// Tells a dash that ends a line, as in "well-" before "yr<your>", from a hyphen that splits an
// abbreviation, as in "Re-" before "cd<received>".
import ../text/notation { Glyph }
import ./abbreviations { first_abbreviation }
import ./amounts { amount_size }

// The byte at which each abbreviation starts that comes after such a dash. `mended` is what `typed`
// reads as if there are none.
pub fn starts_after_dashes(typed: [Glyph], mended: [Glyph]) -> Set<Int> {
  hyphens = typed
    .filter(glyph => glyph.char() == '-' and not glyph.pen.is_crossed and not glyph.pen.is_meaning)
    .map(glyph => glyph.token.at)

  var starts = Set<Int>(), rest = mended
  while first_abbreviation(rest) is some((start, opens, closes)) {
    (word, meaning) = (rest[start..opens], rest[opens..closes])

    // The meaning goes back as many lines as it may. It can be the first thing on its own line.
    splits = splits_in(rest[start..=opens], hyphens)
    if splits.last() is some(last) and not may_take_in(word, last, meaning) {
      from = splits.first_where(at => may_take_in(word[at..], last - at, meaning)) else last
      starts.add(rest[start + from].token.at)
    }

    rest = rest[closes..]
  }

  starts
}

// The index of each glyph that had one of the `hyphens` before it, until the word was mended.
fn splits_in(word: [Glyph], hyphens: [Int]) -> List<Int> {
  passed = word.map(glyph => hyphens.partition_point(at => at < glyph.token.at))
  var splits = List<Int>()
  for i in 1..word.size {
    if passed[i - 1] != passed[i] { splits.push(i) }
  }

  splits
}

// Whether a meaning may stand for a word whose first `size` glyphs are on earlier lines.
fn may_take_in(word: [Glyph], size: Int, meaning: [Glyph]) -> Bool {
  // An amount is kept in any case, and a number goes by the rule for amounts.
  taken = word[min(amount_size(word, meaning) else 0, size)..size]
  if taken.all(glyph => glyph.is_figure() or not glyph.is_in_word()) { return true }

  not taken.any(glyph => glyph.is_unread) and letters_of(meaning).starts_with(letters_of(taken))
}

// The glyphs as they're compared, less any quotation mark or other sign in front.
fn letters_of(glyphs: [Glyph]) -> List<Char> {
  first = glyphs.find_where(glyph => glyph.is_in_word()) else glyphs.size
  glyphs[first..].map(glyph => notation.folded(glyph.char()))
}
