// The line-for-line copy, which shows the page as its writer left it.
import ../text/notation { Glyph }
import ./version { Version }

// What an abbreviation stands for is the only thing in a transcription that has no place on the
// page.
fn is_on_the_page(glyph: Glyph) -> Bool { not glyph.pen.is_meaning or glyph.is_line_break() }

pub fn faithful_copy(glyphs: [Glyph]) -> Version {
  claim result.glyphs() == glyphs.filter(glyph => not glyph.pen.is_meaning or glyph.is_line_break())

  // No mark, closed or not, can cost the copy a line.
  claim result.glyphs().count(glyph => glyph.is_line_break())
    == glyphs.count(glyph => glyph.is_line_break())

  Version(glyphs.filter(is_on_the_page))
}
