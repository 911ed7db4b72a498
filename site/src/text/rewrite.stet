// Changes a transcription so that it reads as the glyphs that are wanted.
//
// The page's buttons say what they want in glyphs, and leave the notation to this module, which
// only touches the stretch that differs.
import ./asides { Part }
import ./dots
import ./marks { Mark, Pen }
import ./notation { Glyph, parse, parse_with_asides }
import ./pairing { stray_signs }

// A new transcription, and the byte where the caret belongs in it.
pub data Edit { text: Text, caret: Int }

// All that a glyph says, without where or how it was typed.
pub fn sense(glyph: Glyph) -> (Char, Bool, Pen) { (glyph.char(), glyph.is_unread, glyph.pen) }

// All that the notes and page turns say, but for whether they're inside the mark `except`.
pub fn asides_sense(source: Str, except: Mark? = none) -> List<(Char, Bool, Part, Pen)> {
  asides_in(source).map(aside => {
    pen = if except is some(mark) { aside.pen.having(mark, false) } else { aside.pen }
    (aside.token.char, aside.token.is_escaped, aside.token.part, pen)
  })
}

fn asides_in(source: Str) -> List<Glyph> {
  parse_with_asides(source).filter(glyph => not glyph.is_writers())
}

// The caret goes before the glyph whose index is `caret_before`. The answer is read back before
// it's given, and is none if it would say anything else.
pub fn rewritten(source: Str, wanted: [Glyph], caret_before: Int, marking: Mark? = none) -> Edit? {
  claim if result is some(change) { parse(change.text).map(sense) == wanted.map(sense) }

  // Only a person knows where a stray mark's other half belongs, so no stray is mended or made, but
  // for one of the mark that they're putting on or taking off.
  claim if result is some(change) {
    stray_signs(change.text, except: marking) == stray_signs(source, except: marking)
  }

  // No note or page turn is lost or altered.
  claim if result is some(change) {
    asides_sense(change.text, except: marking) == asides_sense(source, except: marking)
  }

  glyphs = parse(source)
  head = glyphs.common_prefix(wanted).size
  tail = glyphs[head..].common_suffix(wanted[head..]).size

  // What a dot means depends on its neighbours, so the second try spells out every dot nearby.
  wide_head = (glyphs[..head].find_last_where(is_space) else -1) + 1
  wide_tail = tail - (glyphs[glyphs.size - tail..].find_where(is_space) else tail)
  for (kept_head, kept_tail, is_explicit) in [(head, tail, false), (wide_head, wide_tail, true)] {
    middle = wanted[kept_head..wanted.size - kept_tail]
    text = spliced(
      source,
      glyphs[..kept_head].last(),
      middle,
      glyphs.last_items(kept_tail).first(),
      marking,
      is_explicit,
    )
    read_back = parse(text)
    keeps_strays = stray_signs(text, except: marking) == stray_signs(source, except: marking)
    keeps_asides = asides_sense(text, except: marking) == asides_sense(source, except: marking)
    if keeps_strays and keeps_asides and read_back.map(sense) == wanted.map(sense) {
      caret = read_back.get(caret_before)?.token.at else text.size
      return Edit { text, caret }
    }
  }

  none
}

fn is_space(glyph: Glyph) -> Bool { glyph.char().is_space() }

// Writes `middle` in place of the writer's text between two of the source's glyphs.
fn spliced(
  source: Str,
  before: read Glyph?,
  middle: [Glyph],
  after: read Glyph?,
  marking: Mark?,
  is_explicit: Bool,
) -> Text {
  (start, end) = (before?.token.end() else 0, after?.token.at else source.size)
  (first_pen, last_pen) = (before?.pen else Pen {}, after?.pen else Pen {})
  between = asides_in(source).filter(aside => start <= aside.token.at < end)

  var text = Text(source[..start]), pen = first_pen
  stretch = with_asides(middle, between, first_pen, last_pen, marking)
  for line in notation.lines_of(stretch) {
    // A mark on its line would make a # the writer's.
    turns_page = line.any(glyph => glyph.token.is_turn())
    for glyph in line {
      if not turns_page {
        text.add(marks_between(pen, glyph.pen))
        pen = glyph.pen
      }

      text.add(
        if is_explicit and glyph.is_writers() {
          written_explicitly(glyph)
        } else {
          glyph.token.typed()
        }
      )
    }
  }

  text.add(marks_between(pen, last_pen))
  text.add(source[end..])
  text
}

// Puts each aside back after the last glyph that was before it. The letters of a guess have the
// places of those that they replace, so it's those that an aside stays between.
fn with_asides(
  middle: [Glyph],
  between: [Glyph],
  first_pen: Pen,
  last_pen: Pen,
  marking: Mark?,
) -> List<Glyph> {
  var backwards = List<Glyph>(), end = middle.size
  for aside in reverse between {
    start = (middle[..end].find_last_where(glyph => glyph.token.at < aside.token.at) else -1) + 1
    backwards.extend(middle[start..end].reversed())
    (left, right) =
      (middle.get(start - 1)?.pen else first_pen, middle.get(start)?.pen else last_pen)
    backwards.push(Glyph { ..aside, pen: pen_over(aside, left, right, marking) })
    end = start
  }

  middle[..end].list() + backwards.reversed()
}

// A mark runs on over an aside if it's open on both sides. But an aside stays crossed out or added,
// or not, unless that's the mark that is being put on or taken off.
fn pen_over(aside: Glyph, left: Pen, right: Pen, marking: Mark?) -> Pen {
  var pen = aside.pen
  for mark in Mark.all.filter(mark => marking == mark or mark is not :crossed | :added) {
    pen = pen.having(mark, left.has(mark) and right.has(mark))
  }

  pen
}

// Closes marks from the inside out, and then opens others from the outside in.
fn marks_between(from: Pen, to: Pen) -> Text {
  closed = Mark.all.reversed().filter(mark => from.has(mark) and not to.has(mark))
  opened = Mark.all.filter(mark => to.has(mark) and not from.has(mark))
  notation.text_of(closed.map(mark => mark.closer) + opened.map(mark => mark.opener))
}

fn written_explicitly(glyph: Glyph) -> Text {
  if glyph.is_unread { return "{dots.unread}" }
  if glyph.char() is '.' | '\\' | '#' { "\\{glyph.char()}" } else { glyph.token.typed() }
}
