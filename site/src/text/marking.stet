// What the toolbar's buttons do to the text at the caret. Abbreviation is in abbreviating/.
import ./dots
import ./marks { Mark, Pen }
import ./notation { Glyph, Token, parse, typed_in }
import ./pairing { stray_signs }
import ./rewrite {
  Edit, asides_sense, attempts, keeps_strays_and_asides, marks_between, marks_of_letters, sense,
  spot_after, spot_before, written_up_to,
}

// In bytes. It's a plain caret if the two are equal.
pub data Selection { start: Int = 0, end: Int = 0 }

// Works as Bold does in a word processor. It marks or unmarks a selection, and with none it begins
// a mark to type into, or steps out of the one that's being typed.
pub fn toggled(source: Str, selection: Selection, mark: Mark) -> Edit? {
  // What's typed in a meaning isn't the writer's, so the caret is never taken into one.
  claim if result is some(change) and pen_at(change.text, change.caret).is_meaning {
    is_in_meaning(source, selection)
  }

  change = try with_mark_toggled(source, selection, mark)
  if is_in_meaning(source, selection) { change } else { out_of_meaning(change) }
}

// Takes the caret past any meaning that it's in, or back before one that's never closed.
fn out_of_meaning(take change: Edit) -> Edit {
  claim not pen_at(result.text, result.caret).is_meaning

  Edit { text, caret } = take change
  if not pen_at(text, caret).is_meaning { return Edit { text, caret } }

  next = parse(text).first_where(glyph => glyph.token.at >= caret and not glyph.pen.is_meaning)
  openers = typed_in(text).filter(token => token.char == '<' and token.at < caret)
  places = [next?.token.at else text.size].list() + openers.reversed().map(token => token.at)
  outside = places.first_where(at => not pen_at(text, at).is_meaning)
    else panic("no meaning is open before the first <")
  Edit { text, caret: outside }
}

fn with_mark_toggled(source: Str, selection: Selection, mark: Mark) -> Edit? {
  glyphs = parse(source)
  selected = glyph_range(glyphs, selection)
  if selected is some((from, to)) {
    is_marked = glyphs[from..to].all(glyph => glyph.pen.has(mark) or glyph.char().is_space())
    return remarked(source, marked(glyphs, from, to, mark, not is_marked), mark, to)
  }

  caret = past_any_note(source, selection.end)
  if not pen_at(source, caret).has(mark) { return opened(source, caret, mark) }
  if source[caret..].starts_with("{mark.closer}") { return stepped_out(source, caret, mark) }

  // The caret is in the middle of a mark, so that comes off.
  next = glyphs.partition_point(glyph => glyph.token.at < caret)
  from = (glyphs[..next].find_last_where(glyph => not glyph.pen.has(mark)) else -1) + 1
  to = next
    + (glyphs[next..].find_where(glyph => not glyph.pen.has(mark)) else (glyphs.size - next))
  remarked(source, marked(glyphs, from, to, mark, false), mark, to)
}

// Writes back glyphs that have had `mark` put on or taken off, with the caret before the one whose
// index is `caret_before`. The answer is read back, and is none if it would say anything else.
fn remarked(source: Str, wanted: [Glyph], mark: Mark, caret_before: Int) -> Edit? {
  claim if result is some(change) { parse(change.text).map(sense) == wanted.map(sense) }

  // But for that mark, no stray is mended or made, and no note or page turn is lost or altered.
  claim if result is some(change) {
    stray_signs(change.text, except: mark) == stray_signs(source, except: mark)
  }

  claim if result is some(change) {
    asides_sense(change.text, except: mark) == asides_sense(source, except: mark)
  }

  glyphs = parse(source)
  for attempt in attempts(glyphs, wanted, glyph => glyph.char().is_space()) {
    (start, end) = (spot_after(glyphs[..attempt.from]), spot_before(glyphs[attempt.to..], source))
    (written, pen) = written_up_to(source, start, end, attempt, marks_of_letters.list() + [mark])
    text = "{written}{marks_between(pen, end.pen)}{source[end.at..]}"
    read_back = parse(text)
    if keeps_strays_and_asides(text, source, except: mark)
        and read_back.map(sense) == wanted.map(sense) {
      return Edit { text, caret: read_back.get(caret_before)?.token.at else text.size }
    }
  }

  none
}

// The selected glyphs, less any spaces at either end, which a double click often takes in. What
// was seen goes with the guess that replaces it.
fn glyph_range(glyphs: [Glyph], selection: Selection) -> (Int, Int)? {
  first = try glyphs.find_where(glyph => is_picked(glyph, selection))
  last = try glyphs.find_last_where(glyph => is_picked(glyph, selection))
  rest = glyphs[last + 1..]
  (first, last + 1 + (rest.find_where(glyph => not glyph.is_replaced()) else rest.size))
}

fn is_in_meaning(source: Str, selection: Selection) -> Bool {
  pen_at(source, selection.end).is_meaning
    and parse(source).all(glyph => glyph.pen.is_meaning or not is_picked(glyph, selection))
}

fn is_picked(glyph: Glyph, selection: Selection) -> Bool {
  selection.start <= glyph.token.at < selection.end and not glyph.char().is_space()
}

fn marked(glyphs: [Glyph], from: Int, to: Int, mark: Mark, is_marked: Bool) -> List<Glyph> {
  var changed = glyphs.list()
  for edit glyph in changed[from..to] { glyph.pen = glyph.pen.having(mark, is_marked) }
  changed
}

pub fn pen_at(source: Str, caret: Int) -> Pen {
  var pen = Pen {}
  for token in typed_in(source) {
    if token.is_mark() and token.at < caret { pen = pen.after(token.char) }
  }

  pen
}

// A sign would mean nothing inside a note.
pub fn past_any_note(source: Str, caret: Int) -> Int {
  closer_of_note_at(source, caret)?.end() else caret
}

fn closer_of_note_at(source: Str, caret: Int) -> Token? {
  next_bar = typed_in(source).first_where(token => {
    token.at >= caret and token.part is :note_opener | :note_closer
  })

  if next_bar is some(bar) and bar.part is :note_closer { bar } else { none }
}

pub fn opened(source: Str, caret: Int, mark: Mark) -> Edit {
  Edit { text: "{source[..caret]}{mark.opener}{mark.closer}{source[caret..]}", caret: caret + 1 }
}

// A mark that nothing was typed into is taken away again.
pub fn stepped_out(source: Str, caret: Int, mark: Mark) -> Edit {
  last = notation.tokens(source[..caret].chars.list()).last()
  if last is some(token) and token.is_mark() and token.char == mark.opener {
    return Edit { text: "{source[..token.at]}{source[caret + 1..]}", caret: token.at }
  }

  Edit { text: source, caret: caret + 1 }
}

// Begins a note at the caret, or else ends the one that's being typed. An empty one is taken away.
pub fn noting(source: Str, caret: Int) -> Edit {
  typed = typed_in(source)
  if closer_of_note_at(source, caret) is some(closer) {
    is_empty = typed.any(token => token.part is :note_opener and token.end() == closer.at)
    if not is_empty { return Edit { text: source, caret: closer.end() } }
    return Edit { text: "{source[..closer.at - 1]}{source[closer.end()..]}", caret: closer.at - 1 }
  }

  (start, end) = line_at(source, caret)
  line = typed.filter(token => start <= token.at < end)

  // A page turn's notes are read as though they were on the next line, so that's where one is
  // begun.
  if line.any(token => token.is_turn()) { return inserted(source, end, "\n|", "|") }

  // A backslash keeps the sign that it escapes, and mustn't escape the bar.
  last = line.last_where(token => token.at < caret)
  backslash = if last is some(token) and token.char == '\\' and not token.is_escaped {
    `\`
  } else {
    ""
  }

  is_open = line.any(token => token.part is :stray_bar and token.at < caret)
  inserted(source, last?.end() else caret, "{backslash}|", if is_open { "" } else { "|" })
}

// Turns the page after the caret's line, or before it if the caret is at its start. Cutting the
// line in two could cut a word or a note.
pub fn with_page_turn(source: Str, caret: Int) -> Edit {
  (start, end) = line_at(source, caret)
  if caret == start { return inserted(source, start, "#\n") }
  if end == source.size { inserted(source, end, "\n#\n") } else { inserted(source, end + 1, "#\n") }
}

// Where the caret's line starts and ends, without its line break.
fn line_at(source: Str, caret: Int) -> (Int, Int) {
  start = (source[..caret].find_last('\n') else -1) + 1
  (start, start + source[start..].cut('\n').0.size)
}

fn inserted(source: Str, at: Int, before_caret: Str, after_caret: Str = "") -> Edit {
  Edit {
    text: "{source[..at]}{before_caret}{after_caret}{source[at..]}",
    caret: at + before_caret.size,
  }
}

// Types a dot that's an unread letter wherever it stands.
pub fn with_unread_letter(source: Str, selection: Selection) -> Edit {
  before = "{source[..selection.start]}{dots.unread}"
  Edit { text: "{before}{source[selection.end..]}", caret: before.size }
}
