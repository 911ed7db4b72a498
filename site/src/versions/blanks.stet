// What lies between the words of the reading version.
import ../text/notation { Glyph }

pub fn is_space(glyph: Glyph) -> Bool { glyph.char().is_space() }

// Spaces, line breaks and crossings-out all give way to the reading version's own spacing.
pub fn is_blank(glyph: Glyph) -> Bool { is_space(glyph) or glyph.pen.is_crossed }

// Whether the glyph has to survive when the lines are run together.
pub fn stands(glyph: Glyph) -> Bool { not is_blank(glyph) and glyph.char() != '-' }

// A paragraph begins after an empty line, or with an indented one.
pub fn begins_paragraph(blank: [Glyph]) -> Bool {
  for i in 1..blank.size {
    if blank[i - 1].is_line_break() and is_space(blank[i]) { return true }
  }

  false
}

// The punctuation that moves up to the word before, once the word that it followed is left out.
pub fn closes_up(char: Char) -> Bool { char is ',' | '.' | ';' | ':' | '!' | '?' | ')' }
