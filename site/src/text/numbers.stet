// Finds the commas that are a part of a number, such as the one in "1,000".
import ./notation { Glyph }
import ./traces { trace_of }

// Makes each such comma a part of its number.
pub fn with_numbers_joined(glyphs: [Glyph]) -> List<Glyph> {
  claim result.size == glyphs.size
  claim every at, glyph in glyphs {
    result[at] == Glyph { ..glyph, is_in_number: result[at].is_in_number }
  }

  claim every at, glyph in result { glyph.is_in_number == parts_thousands(glyphs, at) }

  List.filled_by(glyphs.size, at => Glyph {
    ..glyphs[at],
    is_in_number: parts_thousands(glyphs, at),
  })
}

// Does that for each comma that any guess could make so, in a text that has no guesses.
pub fn with_possible_numbers_joined(glyphs: [Glyph]) -> List<Glyph> {
  List.filled_by(glyphs.size, at => Glyph {
    ..glyphs[at],
    is_in_number: could_part_thousands(glyphs, at),
  })
}

fn parts_thousands(glyphs: [Glyph], at: Int) -> Bool {
  figures_after_comma(glyphs, at, is_own_figure)?.count(is_read) == 3
}

// A guess may put any number of figures in the place of one uncertain letter.
fn could_part_thousands(glyphs: [Glyph], at: Int) -> Bool {
  group = figures_after_comma(glyphs, at, could_be_figure) else return false
  group.count(is_read) == 3 or group.any(it => is_read(it) and trace_of(it).is_uncertain())
}

// The figures that follow `at`, with whatever a reader passes over among them. It's none unless the
// reader finds a comma there, with a figure before it.
fn figures_after_comma(glyphs: [Glyph], at: Int, is_figure: fn(Glyph) -> Bool) -> [Glyph]? {
  if glyphs[at].char() != ',' or not is_read(glyphs[at]) { return none }
  if not is_figure(try glyphs[..at].last_where(is_read)) { return none }
  after = glyphs[at + 1..]
  after[..after.find_where(glyph => is_read(glyph) and not is_figure(glyph)) else after.size]
}

fn is_own_figure(glyph: Glyph) -> Bool { glyph.is_figure() and not glyph.pen.is_meaning }

fn could_be_figure(glyph: Glyph) -> Bool { is_own_figure(glyph) or trace_of(glyph).is_uncertain() }

fn is_read(glyph: Glyph) -> Bool {
  not glyph.is_replaced() and (not glyph.pen.is_crossed or glyph.char().is_space())
}
