// The line-for-line copy, which shows the page as its writer left it.
import ../text/lines { Line }
import ../text/notation { Glyph }
import ../text/replacements { is_guess_for }
import ./aside_text { first_heading, shown_for, with_headings_first }
import ./version { Version }

// What an abbreviation stands for has no place on the page, and a guess takes the place of the
// letters that it replaces.
fn is_shown(glyph: Glyph) -> Bool {
  not (glyph.pen.is_meaning or glyph.is_replaced()) or glyph.is_line_break()
}

spec fn as_copied(glyph: Glyph) -> [Glyph] {
  if not glyph.is_writers() { return shown_for(glyph) }
  if is_shown(glyph) { [glyph] } else { [] }
}

pub fn faithful_copy(glyphs: [Glyph]) -> Version {
  claim result.glyphs().filter(glyph => glyph.is_writers()) == glyphs.filter(glyph => {
    glyph.is_writers()
      and (not (glyph.pen.is_meaning or glyph.is_replaced()) or glyph.is_line_break())
  })

  // Each aside is just where it was typed, but that a heading comes first on its line.
  claim result.glyphs() == first_heading(glyphs) + with_headings_first(glyphs).flat_map(as_copied)

  // No mark, closed or not, can cost the copy a line.
  claim result.glyphs().count(glyph => glyph.is_line_break())
    == (first_heading(glyphs) + glyphs).count(glyph => glyph.is_line_break())

  var shown = first_heading(glyphs)
  ordered = with_headings_first(glyphs)
  for i, glyph in ordered {
    invariant shown == first_heading(glyphs) + ordered[..i].flat_map(as_copied)
    invariant shown.filter(it => it.is_writers())
      == ordered[..i].filter(it => it.is_writers()).filter(is_shown)
    invariant shown.count(it => it.is_line_break())
      == (first_heading(glyphs) + ordered[..i]).count(it => it.is_line_break())

    if not glyph.is_writers() {
      shown.extend(shown_for(glyph))
    } else if is_shown(glyph) {
      shown.push(glyph)
    }
  }

  proof showing_in_two_steps(glyphs)
  Version(shown)
}

proof fn showing_in_two_steps(glyphs: [Glyph]) {
  claim glyphs.filter(it => it.is_writers()).filter(is_shown)
    == glyphs.filter(it => it.is_writers() and is_shown(it))

  if glyphs.size > 0 { showing_in_two_steps(glyphs[..glyphs.size - 1]) }
}

// The number of each of the copy's lines. Only the first heading has no line of the transcription.
pub fn line_numbers(typed: [Line]) -> List<Int?> {
  heading: List<Int?> = if typed.any(line => line.page is not none) { [none] } else { [] }
  heading + typed.map(line => line.number)
}

// A letter on the page is only left out for a guess that's shown, so "ho⟪rn⟫e" is never "hoe".
pub proof fn hides_nothing_without_a_guess(source: Str) {
  spec glyphs = notation.parse(source)
  spec shown = faithful_copy(glyphs).glyphs()
  claim every at, glyph in glyphs {
    shown.has(glyph)
      or glyph.pen.is_meaning
      or any guess in 0..at { is_guess_for(glyphs, guess, at) and shown.has(glyphs[guess]) }
  }
}
