// Changes a transcription so that it reads as the glyphs that are wanted.
//
// The page's buttons say what they want in glyphs, and leave the notation to this module, which
// only touches the stretch that differs.
import ./asides { Part }
import ./dots
import ./marks { Mark, Pen }
import ./notation { Glyph, parse, parse_with_asides }
import ./pairing { stray_signs }

// A new transcription, and the byte where the caret belongs in it.
pub data Edit { text: Text, caret: Int }

// All that a glyph says, without where or how it was typed.
pub fn sense(glyph: Glyph) -> (Char, Bool, Pen) { (glyph.char(), glyph.is_unread, glyph.pen) }

// All that the notes and page turns say, but for whether they're inside the mark `except`.
pub fn asides_sense(source: Str, except: Mark? = none) -> List<(Char, Bool, Part, Pen)> {
  asides_in(source).map(aside => {
    pen = if except is some(mark) { aside.pen.having(mark, false) } else { aside.pen }
    (aside.token.char, aside.token.is_escaped, aside.token.part, pen)
  })
}

fn asides_in(source: Str) -> List<Glyph> {
  parse_with_asides(source).filter(glyph => not glyph.is_writers())
}

// The caret goes before the glyph whose index is `caret_before`. The answer is read back before
// it's given, and is none if it would say anything else.
pub fn rewritten(source: Str, wanted: [Glyph], caret_before: Int, marking: Mark? = none) -> Edit? {
  claim if result is some(change) { parse(change.text).map(sense) == wanted.map(sense) }

  // Only a person knows where a stray mark's other half belongs, so no stray is mended or made, but
  // for one of the mark that they're putting on or taking off.
  claim if result is some(change) {
    stray_signs(change.text, except: marking) == stray_signs(source, except: marking)
  }

  // No note or page turn is lost or altered.
  claim if result is some(change) {
    asides_sense(change.text, except: marking) == asides_sense(source, except: marking)
  }

  glyphs = parse(source)
  head = glyphs.common_prefix(wanted).size
  tail = glyphs[head..].common_suffix(wanted[head..]).size

  // What a dot means depends on its neighbours, so the later tries spell out every dot nearby.
  wide_head = (glyphs[..head].find_last_where(it => is_out_of_reach(it, marking)) else -1) + 1
  wide_tail =
    tail - (glyphs.last_items(tail).find_where(it => is_out_of_reach(it, marking)) else tail)
  tries = [(head, tail, false), (wide_head, tail, true), (wide_head, wide_tail, true)]
  for (kept_head, kept_tail, is_explicit) in tries {
    middle = wanted[kept_head..wanted.size - kept_tail]
    (start, end) = seams(source, glyphs, kept_head, glyphs.size - kept_tail, middle, marking)
    text = spliced(source, start, middle, end, marking, is_explicit)
    read_back = parse(text)
    keeps_strays = stray_signs(text, except: marking) == stray_signs(source, except: marking)
    keeps_asides = asides_sense(text, except: marking) == asides_sense(source, except: marking)
    if keeps_strays and keeps_asides and read_back.map(sense) == wanted.map(sense) {
      caret = read_back.get(caret_before)?.token.at else text.size
      return Edit { text, caret }
    }
  }

  none
}

// A meaning is remembered as it's typed, so the tray never writes one afresh.
fn is_out_of_reach(glyph: Glyph, marking: Mark?) -> Bool {
  glyph.char().is_space() or (marking is none and glyph.pen.is_meaning)
}

// A byte of a transcription, and the marks that are open there.
data Spot { at: Int, pen: Pen }

// The spots on either side of the glyphs in `from..to`, which `middle` replaces. The tray only
// changes what's doubtful, supplied or seen. So it leaves the end of a meaning before them as it
// was typed, and the signs after them too, since the caret may be among those.
fn seams(
  source: Str,
  glyphs: [Glyph],
  from: Int,
  to: Int,
  middle: [Glyph],
  marking: Mark?,
) -> (Spot, Spot) {
  (first, last) = (spot_after(glyphs[..from]), spot_before(glyphs[to..], source))
  if marking is not none or not stray_signs(source).is_empty() { return (first, last) }

  leading = spots_from(first, spot_before(glyphs[from..], source).at, source)
  start = leading.first_where(spot => not spot.pen.is_meaning) else first

  // A guess may be for a letter that's further on, past a note.
  trailing = spots_from(spot_after(glyphs[..to]), last.at, source)
    .filter(spot => spot.at >= start.at and spot.at > (middle.last()?.token.at else -1))
  for i, spot in trailing {
    is_before_mark = trailing.get(i + 1) is some(next) and opens_own_mark(spot.pen, next.pen)
    if is_as_sure(spot.pen, last.pen) or is_before_mark { return (start, spot) }
  }

  (start, last)
}

fn opens_own_mark(before: Pen, after: Pen) -> Bool {
  [Mark.crossed, Mark.added, Mark.meaning].any(mark => after.has(mark) and not before.has(mark))
}

fn is_as_sure(one: Pen, other: Pen) -> Bool {
  [Mark.doubtful, Mark.supplied, Mark.seen].all(mark => one.has(mark) == other.has(mark))
}

fn spot_after(glyphs: [Glyph]) -> Spot {
  Spot { at: glyphs.last()?.token.end() else 0, pen: glyphs.last()?.pen else Pen {} }
}

fn spot_before(glyphs: [Glyph], source: Str) -> Spot {
  Spot { at: glyphs.first()?.token.at else source.size, pen: glyphs.first()?.pen else Pen {} }
}

// `start`, and then the spot after each sign up to the byte `end`.
fn spots_from(start: Spot, end: Int, source: Str) -> List<Spot> {
  var spots = [start].list(), pen = start.pen
  for token in notation.typed_in(source) {
    if not token.is_mark() or not (start.at <= token.at < end) { continue }
    pen = pen.after(token.char)
    spots.push(Spot { at: token.end(), pen })
  }

  spots
}

// Writes `middle` in place of the writer's text between two spots.
fn spliced(
  source: Str,
  start: Spot,
  middle: [Glyph],
  end: Spot,
  marking: Mark?,
  is_explicit: Bool,
) -> Text {
  between = asides_in(source).filter(aside => start.at <= aside.token.at < end.at)

  var text = Text(source[..start.at]), pen = start.pen
  stretch = with_asides(middle, between, start.pen, end.pen, marking)
  for line in notation.lines_of(stretch) {
    // A mark on its line would make a # the writer's.
    turns_page = line.any(glyph => glyph.token.is_turn())
    for glyph in line {
      if not turns_page {
        text.add(marks_between(pen, glyph.pen))
        pen = glyph.pen
      }

      text.add(
        if is_explicit and glyph.is_writers() {
          written_explicitly(glyph)
        } else {
          glyph.token.typed()
        }
      )
    }
  }

  // The caret may be between the ends of a crossing-out and an addition, so those keep their order.
  ends = marks_between(pen, end.pen)
  is_addition_last =
    (source[..end.at].find_last('^') else -1) > (source[..end.at].find_last('~') else -1)
  text.add(if marking is none and is_addition_last { ends.replace("^~", "~^") } else { ends })
  text.add(source[end.at..])
  text
}

// Puts each aside back after the last glyph that was before it. The letters of a guess have the
// places of those that they replace, so it's those that an aside stays between.
fn with_asides(
  middle: [Glyph],
  between: [Glyph],
  first_pen: Pen,
  last_pen: Pen,
  marking: Mark?,
) -> List<Glyph> {
  var backwards = List<Glyph>(), end = middle.size
  for aside in reverse between {
    start = (middle[..end].find_last_where(glyph => glyph.token.at < aside.token.at) else -1) + 1
    backwards.extend(middle[start..end].reversed())
    (left, right) =
      (middle.get(start - 1)?.pen else first_pen, middle.get(start)?.pen else last_pen)
    backwards.push(Glyph { ..aside, pen: pen_over(aside, left, right, marking) })
    end = start
  }

  middle[..end].list() + backwards.reversed()
}

// A mark runs on over an aside if it's open on both sides. But an aside stays crossed out or added,
// or not, unless that's the mark that is being put on or taken off.
fn pen_over(aside: Glyph, left: Pen, right: Pen, marking: Mark?) -> Pen {
  var pen = aside.pen
  for mark in Mark.all.filter(mark => marking == mark or mark is not :crossed | :added) {
    pen = pen.having(mark, left.has(mark) and right.has(mark))
  }

  pen
}

// Closes marks from the inside out, and then opens others from the outside in.
fn marks_between(from: Pen, to: Pen) -> Text {
  closed = Mark.all.reversed().filter(mark => from.has(mark) and not to.has(mark))
  opened = Mark.all.filter(mark => to.has(mark) and not from.has(mark))
  notation.text_of(closed.map(mark => mark.closer) + opened.map(mark => mark.opener))
}

fn written_explicitly(glyph: Glyph) -> Text {
  if glyph.is_unread { return "{dots.unread}" }
  if glyph.char() is '.' | '\\' | '#' { "\\{glyph.char()}" } else { glyph.token.typed() }
}
