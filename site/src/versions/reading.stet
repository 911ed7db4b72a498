// The reading version, which says what the writer meant to say, in running paragraphs.
import unicode
import ../text/marks { Pen }
import ../text/notation { Glyph, Token }
import ./abbreviations
import ./version { Version }

pub fn reading_version(glyphs: [Glyph]) -> Version {
  // A guess takes the place of the letters that it replaces.
  spec meant = glyphs.filter(glyph => not glyph.is_replaced()).map(in_line)

  // Apart from spacing, it only has what the writer let stand, and no letter is surer than it was.
  claim every glyph in result.glyphs() {
    is_space(glyph) or (not glyph.pen.is_crossed and meant.has(glyph))
  }

  // Unless an abbreviation is spelled out, it has all of that, in order.
  claim if glyphs.all(glyph => not glyph.pen.is_meaning) {
    result.glyphs().filter(stands) == meant.filter(stands)
  }

  shown = glyphs.filter(glyph => not glyph.is_replaced())
  lowered = abbreviations.without_orphaned_meanings(shown.map(in_line))
  Version(abbreviations.spelled_out(flowed(lowered)))
}

// An addition comes down into the line.
fn in_line(glyph: Glyph) -> Glyph {
  claim result.char() == glyph.char() and result.role() == glyph.role()
  claim result.pen.is_crossed == glyph.pen.is_crossed

  Glyph { ..glyph, pen: Pen { ..glyph.pen, is_added: false } }
}

fn is_space(glyph: Glyph) -> Bool { glyph.char().is_space() }

fn is_blank(glyph: Glyph) -> Bool { is_space(glyph) or glyph.pen.is_crossed }

// Whether the glyph has to survive when the lines are run together.
fn stands(glyph: Glyph) -> Bool { not is_blank(glyph) and glyph.char() != '-' }

// Leaves out what's crossed out, and runs the lines together.
fn flowed(glyphs: [Glyph]) -> List<Glyph> {
  claim result.filter(stands) == glyphs.filter(stands)
  claim every glyph in result { not glyph.pen.is_crossed }
  claim every glyph in result {
    glyphs.has(glyph) or (is_space(glyph) and not glyph.pen.is_meaning)
  }

  var text = List<Glyph>(), blank_from = 0
  for i, glyph in glyphs {
    invariant text.filter(stands) == glyphs[..i].filter(stands)

    if is_blank(glyph) { continue }
    blank = glyphs[blank_from..i]
    blank_from = i + 1

    if is_split_word(text, blank, glyph) {
      if not text[text.size - 1].token.is_escaped { _ = text.pop() }
    } else if not text.is_empty() {
      text.extend(spacing(blank, glyph))
    }

    text.push(glyph)
  }

  text
}

// Whether a hyphen at the end of `before` carries its word on to the next line.
fn is_split_word(before: [Glyph], blank: [Glyph], next: Glyph) -> Bool {
  claim if result { before.size > 0 and before[before.size - 1].char() == '-' }

  [.., letter, hyphen] = before else return false
  hyphen.char() == '-'
    and blank.count(glyph => glyph.is_line_break()) == 1
    and letter.is_in_word()
    and next.is_in_word()
    and not (next.role() is not :supplied and unicode.is_upper(next.char()))
}

// What takes the place of the spaces, line breaks and crossings-out that come before `next`.
fn spacing(blank: [Glyph], next: Glyph) -> List<Glyph> {
  claim every glyph in result { is_space(glyph) and not glyph.pen.is_crossed }
  claim every glyph in result { blank.has(glyph) or not glyph.pen.is_meaning }

  if blank is [only] and only.char() == ' ' and not only.pen.is_crossed { return [only] }
  if begins_paragraph(blank) { return [made_up('\n', next), made_up('\n', next)] }

  // A comma that followed a crossed-out word moves up to the word before.
  closes_up = blank.any(glyph => glyph.pen.is_crossed)
    and next.char() is ',' | '.' | ';' | ':' | '!' | '?' | ')'
  if closes_up or not blank.any(is_space) { return [] }
  [made_up(' ', next)]
}

// A paragraph begins after an empty line, or with an indented one.
fn begins_paragraph(blank: [Glyph]) -> Bool {
  for i in 1..blank.size {
    if blank[i - 1].is_line_break() and is_space(blank[i]) { return true }
  }

  false
}

fn made_up(char: Char, next: Glyph) -> Glyph { Glyph { token: Token { char, at: next.token.at } } }
