// How a note or a page turn is written in a version.
import ../text/notation { Glyph, Token }

// What's shown for one character of an aside.
pub fn shown_for(aside: Glyph) -> List<Glyph> {
  claim every glyph in result { glyph.token.part == aside.token.part }
  claim result.count(glyph => glyph.is_line_break()) == if aside.is_line_break() { 1 } else { 0 }
  claim if aside.token.part is :note { result.last()?.token.char == aside.token.char }

  if aside.is_line_break() { return [aside] }
  char = aside.token.char
  match aside.token.part {
    :note_opener => spelled("⟨", aside)
    :note_closer => spelled("⟩", aside)
    // Only a bar has any need of a backslash in a note, so any other is a part of what it says.
    :note if aside.token.is_escaped and char != '|' => spelled("\\{char}", aside)
    :turn(page) if char == '#' => heading(page, aside.token.at)
    :turn(_) | :stray_bar => []
    else => [aside]
  }
}

// The heading that a letter begins with, on a line of its own, if it has several pages.
pub fn first_heading(glyphs: [Glyph]) -> List<Glyph> {
  if not glyphs.any(glyph => glyph.token.part is :turn(_)) { return [] }
  heading(1, 0) + [Glyph { token: Token { char: '\n', at: 0, part: :turn(1) } }]
}

fn heading(page: Int, at: Int) -> List<Glyph> {
  spelled("⟨page {page}⟩", Glyph { token: Token { char: '#', at, part: :turn(page) } })
}

fn spelled(text: Str, like: Glyph) -> List<Glyph> {
  text.chars.list().map(char => Glyph { ..like, token: Token { ..like.token, char } })
}
