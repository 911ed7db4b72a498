// How a note or a page turn is written in a version.
import ../text/notation { Glyph, Token }

// What's shown for one character of an aside.
pub fn shown_for(aside: Glyph) -> List<Glyph> {
  claim every glyph in result { glyph.token.part == aside.token.part }
  claim result.count(glyph => glyph.is_line_break()) == if aside.is_line_break() { 1 } else { 0 }
  claim if aside.token.part is :note { result.last()?.token.char == aside.token.char }

  if aside.is_line_break() { return [aside] }
  char = aside.token.char
  match aside.token.part {
    :note_opener => spelled("⟨", aside)
    :note_closer => spelled("⟩", aside)
    // Only a bar has any need of a backslash in a note, so any other is a part of what it says.
    :note if aside.token.is_escaped and char != '|' => spelled("\\{char}", aside)
    :turn(page) if char == '#' => heading(page, aside.token.at)
    :turn(_) | :stray_bar => []
    else => [aside]
  }
}

// The heading that a letter begins with, on a line of its own, if it has several pages.
pub fn first_heading(glyphs: [Glyph]) -> List<Glyph> {
  if not glyphs.any(glyph => glyph.token.is_turn()) { return [] }
  heading(1, 0) + [Glyph { token: Token { char: '\n', at: 0, part: :turn(1) } }]
}

// Puts the notes that are on a page turn's line after its heading, with a space before each.
pub fn with_headings_first(glyphs: [Glyph]) -> List<Glyph> {
  notation.lines_of(glyphs).flat_map(with_heading_first)
}

fn with_heading_first(line: [Glyph]) -> List<Glyph> {
  if not line.any(glyph => glyph.token.is_turn()) { return line.list() }

  var ordered = line.filter(glyph => glyph.token.is_turn() and not glyph.is_line_break())
  for glyph in line.filter(glyph => not glyph.token.is_turn() or glyph.is_line_break()) {
    if glyph.token.part is :note_opener {
      ordered.push(Glyph { token: Token { char: ' ', at: glyph.token.at, part: :spacing } })
    }

    ordered.push(glyph)
  }

  ordered
}

fn heading(page: Int, at: Int) -> List<Glyph> {
  spelled("⟨page {page}⟩", Glyph { token: Token { char: '#', at, part: :turn(page) } })
}

fn spelled(text: Str, like: Glyph) -> List<Glyph> {
  text.chars.list().map(char => Glyph { ..like, token: Token { ..like.token, char } })
}
