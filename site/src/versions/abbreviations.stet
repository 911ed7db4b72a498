// Spells out abbreviations, so that "recd<received>" reads as "rec[eive]d".
import ../text/notation { Glyph, is_same_letter }

pub fn spelled_out(glyphs: [Glyph]) -> List<Glyph> {
  claim every glyph in result { glyphs.has(glyph) }
  claim if glyphs.all(glyph => not glyph.pen.is_meaning) { result == glyphs }

  var text = List<Glyph>(), rest = glyphs
  while rest.find_where(glyph => glyph.pen.is_meaning) is some(opens) {
    closes =
      opens + (rest[opens..].find_where(glyph => not glyph.pen.is_meaning) else (rest.size - opens))
    start = (rest[..opens].find_last_where(comes_before_word) else -1) + 1
    text.extend(rest[..start])
    text.extend(merged(rest[start..opens], rest[opens..closes]))
    rest = rest[closes..]
  }

  text.extend(rest)
  text
}

// A meaning goes with its abbreviation, even if it was typed outside the crossing-out.
pub fn without_orphaned_meanings(glyphs: [Glyph]) -> List<Glyph> {
  claim every glyph in result { glyphs.has(glyph) }
  claim if glyphs.all(glyph => not glyph.pen.is_meaning) { result == glyphs }

  var kept = List<Glyph>(), has_crossed = false, has_standing = false
  for glyph in glyphs {
    if glyph.pen.is_meaning {
      if has_crossed and not has_standing { continue }
    } else if comes_before_word(glyph) {
      (has_crossed, has_standing) = (false, false)
    } else if glyph.pen.is_crossed {
      has_crossed = true
    } else {
      has_standing = true
    }

    kept.push(glyph)
  }

  kept
}

// An abbreviation may have signs in it, as "&c." does, so only these mark its start.
fn comes_before_word(glyph: Glyph) -> Bool {
  glyph.char().is_space()
    or glyph.char() is '(' | ')' | '[' | ']' | '"' | '“' | '”' | '‘'
    or glyph.char() is ',' | ';' | '!' | '?' | '-' | '–' | '—'
}

// The meaning, with as many of its letters as possible taken from what's on the page.
fn merged(written: [Glyph], meaning: [Glyph]) -> List<Glyph> {
  claim every glyph in result { written.has(glyph) or meaning.has(glyph) }

  var word = meaning.list(), from = 0
  for glyph in written {
    skipped =
      word[from..].find_where(meant => is_same_letter(meant.char(), glyph.char())) else continue
    word[from + skipped] = glyph
    from += skipped + 1
  }

  word
}
