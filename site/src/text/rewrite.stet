// Writes glyphs back into a transcription, touching only the stretch that differs.
//
// The page's buttons say what they want in glyphs, and leave the notation to this module. Each
// tries its `attempts` in turn, and keeps the first that reads back as it should. The toolbar does
// that in marking.stet, and the tray in rewording.stet.
import ./asides { Part }
import ./dots
import ./marks { Mark, Pen }
import ./notation { Glyph, parse_with_asides }
import ./pairing { stray_signs }

// A new transcription, and the byte where the caret belongs in it.
pub data Edit { text: Text, caret: Int }

// Whether `text` has the stray marks and the asides that `source` had, but for the mark `except`.
// Only a person knows where a stray mark's other half belongs, so none may be mended or made.
pub fn keeps_strays_and_asides(text: Str, source: Str, except: Mark? = none) -> Bool {
  stray_signs(text, except: except) == stray_signs(source, except: except)
    and asides_sense(text, except: except) == asides_sense(source, except: except)
}

// All that a glyph says, without where or how it was typed.
pub fn sense(glyph: Glyph) -> (Char, Bool, Pen) { (glyph.char(), glyph.is_unread, glyph.pen) }

// All that the notes and page turns say, but for whether they're inside the mark `except`.
pub fn asides_sense(source: Str, except: Mark? = none) -> List<(Char, Bool, Part, Pen)> {
  asides_in(source).map(aside => {
    pen = if except is some(mark) { aside.pen.having(mark, false) } else { aside.pen }
    (aside.token.char, aside.token.is_escaped, aside.token.part, pen)
  })
}

fn asides_in(source: Str) -> List<Glyph> {
  parse_with_asides(source).filter(glyph => not glyph.is_writers())
}

// One way of making a change, by writing `middle` in place of the glyphs in `from..to`. It
// `is_explicit` if every dot in it is to be spelled out.
pub data Attempt { from: Int, to: Int, middle: [Glyph], is_explicit: Bool }

// The least that could do comes first. What a dot means depends on its neighbours, so the later
// attempts reach further, as far as the nearest glyph that `is_out_of_reach`.
pub fn attempts(
  glyphs: [Glyph],
  wanted: [Glyph],
  is_out_of_reach: fn(Glyph) -> Bool,
) -> List<Attempt> {
  head = glyphs.common_prefix(wanted).size
  tail = glyphs[head..].common_suffix(wanted[head..]).size
  wide_head = (glyphs[..head].find_last_where(is_out_of_reach) else -1) + 1
  wide_tail = tail - (glyphs.last_items(tail).find_where(is_out_of_reach) else tail)

  var found = List<Attempt>()
  for (from, kept, is_explicit) in [
    (head, tail, false),
    (wide_head, tail, true),
    (wide_head, wide_tail, true),
  ] {
    middle = wanted[from..wanted.size - kept]
    found.push(Attempt { from, to: glyphs.size - kept, middle, is_explicit })
  }

  found
}

// A byte of a transcription, and the marks that are open there.
pub data Spot { at: Int, pen: Pen }

pub fn spot_after(glyphs: [Glyph]) -> Spot {
  Spot { at: glyphs.last()?.token.end() else 0, pen: glyphs.last()?.pen else Pen {} }
}

pub fn spot_before(glyphs: [Glyph], source: Str) -> Spot {
  Spot { at: glyphs.first()?.token.at else source.size, pen: glyphs.first()?.pen else Pen {} }
}

// The marks that say how sure the writer's letters are, and so nothing about an aside.
pub const marks_of_letters = [Mark.doubtful, Mark.supplied, Mark.meaning, Mark.seen]

// The transcription with the attempt written between two spots, as far as its last glyph, and the
// marks that are open there. Each of the `spanning` marks runs on over an aside if it's open on
// both sides. As to any other, an aside stays as it was.
pub fn written_up_to(
  source: Str,
  start: Spot,
  end: Spot,
  attempt: Attempt,
  spanning: [Mark],
) -> (Text, Pen) {
  between = asides_in(source).filter(aside => start.at <= aside.token.at < end.at)

  var text = Text(source[..start.at]), pen = start.pen
  stretch = with_asides(attempt.middle, between, start.pen, end.pen, spanning)
  for line in notation.lines_of(stretch) {
    // A mark on its line would make a # the writer's.
    turns_page = line.any(glyph => glyph.token.is_turn())
    for glyph in line {
      if not turns_page {
        text.add(marks_between(pen, glyph.pen))
        pen = glyph.pen
      }

      text.add(
        if attempt.is_explicit and glyph.is_writers() {
          written_explicitly(glyph)
        } else {
          glyph.token.typed()
        }
      )
    }
  }

  (text, pen)
}

// Puts each aside back after the last glyph that was before it. The letters of a guess have the
// places of those that they replace, so it's those that an aside stays between.
fn with_asides(
  middle: [Glyph],
  between: [Glyph],
  first_pen: Pen,
  last_pen: Pen,
  spanning: [Mark],
) -> List<Glyph> {
  var backwards = List<Glyph>(), end = middle.size
  for aside in reverse between {
    start = (middle[..end].find_last_where(glyph => glyph.token.at < aside.token.at) else -1) + 1
    backwards.extend(middle[start..end].reversed())
    (left, right) =
      (middle.get(start - 1)?.pen else first_pen, middle.get(start)?.pen else last_pen)
    backwards.push(Glyph { ..aside, pen: pen_over(aside, left, right, spanning) })
    end = start
  }

  middle[..end].list() + backwards.reversed()
}

fn pen_over(aside: Glyph, left: Pen, right: Pen, spanning: [Mark]) -> Pen {
  var pen = aside.pen
  for mark in spanning { pen = pen.having(mark, left.has(mark) and right.has(mark)) }

  pen
}

// Closes marks from the inside out, and then opens others from the outside in.
pub fn marks_between(from: Pen, to: Pen) -> Text {
  closed = Mark.all.reversed().filter(mark => from.has(mark) and not to.has(mark))
  opened = Mark.all.filter(mark => to.has(mark) and not from.has(mark))
  notation.text_of(closed.map(mark => mark.closer) + opened.map(mark => mark.opener))
}

fn written_explicitly(glyph: Glyph) -> Text {
  if glyph.is_unread { return "{dots.unread}" }
  if glyph.char() is '.' | '\\' | '#' { "\\{glyph.char()}" } else { glyph.token.typed() }
}
