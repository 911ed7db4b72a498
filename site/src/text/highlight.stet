// Cuts a transcription into the colored spans that are drawn behind the editor's own clear text.
import ./notation { Glyph, Role, Voice }

// `role` is none for the signs of the notation.
pub data Look {
  role: Role?,
  voice: Voice = :writer,
  is_crossed: Bool = false,
  is_added: Bool = false,
  is_current: Bool = false,
}

pub data Span { text: Text, look: Look }

// `current` has the indexes, among the writer's glyphs, of the word that suggestions are shown for.
pub fn highlighted(source: Str, glyphs: [Glyph], current: [Int]) -> List<List<Span>> {
  var lines = List<List<Span>>(), line = List<Span>(), at = 0, index = 0
  for glyph in glyphs {
    add(edit line, source[at..glyph.token.at], Look {
      role: none,
      is_current: current.has(index - 1) and current.has(index),
    })

    at = glyph.token.end()
    if glyph.is_line_break() {
      lines.push(replace(edit line, []))
    } else {
      add(edit line, source[glyph.token.at..at], look_of(glyph, current.has(index)))
    }

    if glyph.is_writers() { index += 1 }
  }

  add(edit line, source[at..], Look { role: none })
  lines.push(line)
  lines
}

fn look_of(glyph: Glyph, is_current: Bool) -> Look {
  if glyph.token.part is :stray_bar { return Look { role: none } }
  if not glyph.is_writers() { return Look { role: :certain, voice: glyph.voice() } }
  Look {
    role: glyph.role(),
    is_crossed: glyph.pen.is_crossed,
    is_added: glyph.pen.is_added,
    is_current,
  }
}

fn add(edit line: List<Span>, text: Str, look: Look) {
  if text.is_empty() { return }
  if edit line.last() is some(last) and last.look == look {
    last.text.add(text)
  } else {
    line.push(Span { text, look })
  }
}

test "the spans have exactly the text that was typed, or they wouldn't line up with it" (
  text: Text,
) {
  source = each("", "a|\\.|b |\n # \n|c|\n") + text
  lines = highlighted(source, notation.parse_with_asides(source), [0, 1])
  expect lines.map(line => line.map(span => span.text).join("")).join("\n") == source
}

test "signs and letters get spans of their own" {
  source = "a ~bc~ d..e"
  spans = highlighted(source, notation.parse(source), [])[0]
  expect spans.map(span => span.text) == ["a ", "~", "bc", "~", " d", "..", "e"]
  expect spans[2].look.is_crossed and spans[3].look.role is none and spans[5].look.role == :unread
}
