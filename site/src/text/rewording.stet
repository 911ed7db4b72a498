// Writes back a word that the tray has changed.
//
// The tray only changes what's doubtful, supplied or seen, so it leaves all that it can of the
// signs round a word as they were typed. The caret may be among them.
import ./marks { Mark, Pen }
import ./notation { Glyph, parse }
import ./pairing { stray_signs }
import ./rewrite {
  Attempt, Spot, asides_sense, attempts, keeps_strays_and_asides, marks_between, marks_of_letters,
  sense, spot_after, spot_before, written_up_to,
}

// The answer is read back before it's given, and is none if it would say anything else.
pub fn reworded(source: Str, wanted: [Glyph]) -> Text? {
  claim if result is some(text) { parse(text).map(sense) == wanted.map(sense) }

  // No stray mark is mended or made, and no note or page turn is lost or altered.
  claim if result is some(text) { stray_signs(text) == stray_signs(source) }
  claim if result is some(text) { asides_sense(text) == asides_sense(source) }

  glyphs = parse(source)
  for attempt in attempts(glyphs, wanted, is_out_of_reach) {
    (start, end) = seams(source, glyphs, attempt)
    (written, pen) = written_up_to(source, start, end, attempt, marks_of_letters)
    text = "{written}{signs_up_to(end, pen, source)}{source[end.at..]}"
    if keeps_strays_and_asides(text, source) and parse(text).map(sense) == wanted.map(sense) {
      return text
    }
  }

  none
}

// A meaning is remembered as it's typed, so it's never written afresh.
fn is_out_of_reach(glyph: Glyph) -> Bool { glyph.char().is_space() or glyph.pen.is_meaning }

// The spots on either side of what the attempt replaces. They leave out the end of a meaning before
// it, and as many of the signs after it as they can.
fn seams(source: Str, glyphs: [Glyph], attempt: Attempt) -> (Spot, Spot) {
  (from, to) = (attempt.from, attempt.to)
  (first, last) = (spot_after(glyphs[..from]), spot_before(glyphs[to..], source))
  if not stray_signs(source).is_empty() { return (first, last) }

  leading = spots_from(first, spot_before(glyphs[from..], source).at, source)
  start = leading.first_where(spot => not spot.pen.is_meaning) else first

  // A guess may be for a letter that's further on, past a note.
  trailing = spots_from(spot_after(glyphs[..to]), last.at, source)
    .filter(spot => spot.at >= start.at and spot.at > (attempt.middle.last()?.token.at else -1))
  for i, spot in trailing {
    is_before_mark = trailing.get(i + 1) is some(next) and opens_own_mark(spot.pen, next.pen)
    if is_as_sure(spot.pen, last.pen) or is_before_mark { return (start, spot) }
  }

  (start, last)
}

fn opens_own_mark(before: Pen, after: Pen) -> Bool {
  [Mark.crossed, Mark.added, Mark.meaning].any(mark => after.has(mark) and not before.has(mark))
}

fn is_as_sure(one: Pen, other: Pen) -> Bool {
  [Mark.doubtful, Mark.supplied, Mark.seen].all(mark => one.has(mark) == other.has(mark))
}

// `start`, and then the spot after each sign up to the byte `end`.
fn spots_from(start: Spot, end: Int, source: Str) -> List<Spot> {
  var spots = [start].list(), pen = start.pen
  for token in notation.typed_in(source) {
    if not token.is_mark() or not (start.at <= token.at < end) { continue }
    pen = pen.after(token.char)
    spots.push(Spot { at: token.end(), pen })
  }

  spots
}

// The signs that lead from `pen` to the spot. The caret may be between the ends of a crossing-out
// and an addition, so those keep the order that they were typed in.
fn signs_up_to(end: Spot, pen: Pen, source: Str) -> Text {
  signs = marks_between(pen, end.pen)
  typed = source[..end.at]
  is_addition_last = (typed.find_last('^') else -1) > (typed.find_last('~') else -1)
  if is_addition_last { signs.replace("^~", "~^") } else { signs }
}
