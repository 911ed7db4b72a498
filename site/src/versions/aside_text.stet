// How a note or a page turn is written in a version.
import ../text/notation { Glyph, Token }

// What's shown for one character of an aside.
pub fn shown_for(aside: Glyph) -> List<Glyph> {
  claim every glyph in result { glyph.token.part == aside.token.part }
  claim result.count(glyph => glyph.is_line_break()) == if aside.is_line_break() { 1 } else { 0 }
  claim if aside.token.part is :note { result.last()?.token.char == aside.token.char }

  if aside.is_line_break() { return [aside] }
  char = aside.token.char
  match aside.token.part {
    :note_opener => spelled("⟨", aside)
    :note_closer => spelled("⟩", aside)
    // Only a bar has any need of a backslash in a note, so any other is a part of what it says.
    :note if aside.token.is_escaped and char != '|' => spelled("\\{char}", aside)
    :turn(page) if char == '#' => heading(page, aside.token.at)
    :turn(_) | :stray_bar => []
    else => [aside]
  }
}

// The heading that a letter begins with, on a line of its own, if it has several pages.
pub fn first_heading(glyphs: [Glyph]) -> List<Glyph> {
  if not glyphs.any(glyph => glyph.token.is_turn()) { return [] }
  heading(1, 0) + [Glyph { token: Token { char: '\n', at: 0, part: :turn(1) } }]
}

spec fn is_text_or_note(glyph: Glyph) -> Bool {
  glyph.is_line_break() or glyph.token.part is not :turn(_) | :spacing
}

spec fn is_text_or_heading(glyph: Glyph) -> Bool { glyph.is_writers() or is_heading(glyph) }

// A heading and a note may change places, but neither moves among the writer's characters.
spec fn keeps_places(moved: [Glyph], typed: [Glyph]) -> Bool {
  moved.filter(is_text_or_note) == typed.filter(is_text_or_note)
    and moved.filter(is_text_or_heading) == typed.filter(is_text_or_heading)
    and moved.filter(glyph => glyph.is_writers()) == typed.filter(glyph => glyph.is_writers())
    and moved.count(glyph => glyph.is_line_break()) == typed.count(glyph => glyph.is_line_break())
}

// Puts the notes that are on a page turn's line after its heading, with a space before each.
pub fn with_headings_first(glyphs: [Glyph]) -> List<Glyph> {
  claim keeps_places(result, glyphs)

  var ordered = List<Glyph>()
  lines = notation.lines_of(glyphs)
  for i, line in lines {
    invariant keeps_places(ordered, lines[..i].flat_map(it => it))

    is_turn = line.any(is_heading) and line.all(glyph => not glyph.is_writers())
    if is_turn { ordered.extend(with_heading_first(line)) } else { ordered.extend(line) }
  }

  ordered
}

fn with_heading_first(line: [Glyph]) -> List<Glyph> {
  proved require line.all(glyph => not glyph.is_writers())
  claim keeps_places(result, line)

  var heads = List<Glyph>(), rest = List<Glyph>()
  for i, glyph in line {
    invariant heads == line[..i].filter(is_text_or_heading) and heads.all(is_heading)
    invariant rest.filter(is_text_or_note) == line[..i].filter(is_text_or_note)
    invariant rest.all(it => not is_text_or_heading(it))
    invariant rest.count(it => it.is_line_break()) == line[..i].count(it => it.is_line_break())

    if glyph.token.part is :note_opener {
      rest.push(Glyph { token: Token { char: ' ', at: glyph.token.at, part: :spacing } })
    }

    if is_heading(glyph) { heads.push(glyph) } else { rest.push(glyph) }
  }

  prove rest.filter(is_text_or_heading).is_empty() and heads.filter(is_text_or_heading) == heads
  prove heads.filter(is_text_or_note).is_empty()
  prove (heads + rest).filter(glyph => glyph.is_writers()).is_empty()
  prove line.filter(glyph => glyph.is_writers()).is_empty()
  heads + rest
}

fn is_heading(glyph: Glyph) -> Bool { glyph.token.is_turn() and not glyph.is_line_break() }

fn heading(page: Int, at: Int) -> List<Glyph> {
  spelled("⟨page {page}⟩", Glyph { token: Token { char: '#', at, part: :turn(page) } })
}

fn spelled(text: Str, like: Glyph) -> List<Glyph> {
  text.chars.list().map(char => Glyph { ..like, token: Token { ..like.token, char } })
}
