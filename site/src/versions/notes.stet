// Puts the transcriber's notes in the reading version.
//
// The writer's text is read first, without them. Each note then goes in the first gap between two
// words that's at or after where it was typed.
import unicode
import ../text/joins { comes_before_word }
import ../text/notation { Glyph, count_before, made_up }
import ./aside_text { shown_for }
import ./blanks { begins_paragraph, closes_up }
import ./guessed { with_guesses_in_place }
import ./reading { begins_abbreviation, reading_version, running_text }
import ./version { Version }

// The glyphs may have asides among them.
pub fn reading_with_notes(glyphs: [Glyph]) -> Version {
  // Apart from spacing, the writer's part is the reading version of the writer's text.
  claim result.glyphs().filter(is_ink)
    == reading_version(writers_text(glyphs)).glyphs().filter(is_ink)

  // It has every note that isn't crossed out, in order, and no other aside.
  claim result.glyphs().filter(is_remark)
    == notes_in(glyphs).flat_map(note => note).filter(is_remark)

  text = writers_text(glyphs)
  proof reading.makes_up_no_aside(text)
  notes = notes_in(glyphs)
  version = reading_version(text)
  prove version.glyphs().all(glyph => not is_remark(glyph))
  prove version.glyphs().filter(is_remark).is_empty()
  if notes.is_empty() { version } else { Version(woven(version.glyphs(), placed(notes, text))) }
}

spec fn is_ink(glyph: Glyph) -> Bool { glyph.is_writers() and not glyph.char().is_space() }

spec fn is_remark(glyph: Glyph) -> Bool { not glyph.is_writers() and not glyph.char().is_space() }

// Leaves out the asides, and the spaces that were only typed to set a note off.
fn writers_text(glyphs: [Glyph]) -> List<Glyph> {
  claim result.all(glyph => glyph.is_writers())
  claim result.filter(is_ink) == glyphs.filter(is_ink)

  var text = List<Glyph>(), follows_note = false
  for i, glyph in glyphs {
    invariant text.all(it => it.is_writers()) and text.filter(is_ink) == glyphs[..i].filter(is_ink)

    if not glyph.is_writers() {
      follows_note = glyph.token.part is :note_closer
      continue
    }

    if follows_note and could_indent(glyph) and is_line_start(text) { continue }
    if follows_note and is_loose_punctuation(glyphs[i..]) {
      end = (text.find_last_where(it => it.is_line_break() or not is_plain_space(it)) else -1) + 1
      if not is_line_start(text[..end]) { text.truncate(end) }
    }

    follows_note = false
    text.push(glyph)
  }

  text
}

fn is_line_start(before: [Glyph]) -> Bool { before.last()?.is_line_break() else true }

// A supplied space is a part of a guess or a meaning.
fn is_plain_space(glyph: Glyph) -> Bool {
  glyph.char().is_space() and glyph.role() is not :supplied
}

fn could_indent(glyph: Glyph) -> Bool {
  glyph.char().is_space() and not glyph.is_line_break() and not glyph.pen.is_supplied
}

// Whether there's only closing punctuation before the next space, as after the note in "a |b|, c".
fn is_loose_punctuation(rest: [Glyph]) -> Bool {
  if not is_closing(rest[0]) { return false }
  is_plain_space(rest.first_where(it => it.is_writers() and not is_closing(it)) else return true)
}

// The punctuation that a note never parts from its word. There's more of it than closes up after a
// crossing-out, where the space that goes is the writer's own. One beside a note never was.
fn is_closing(glyph: Glyph) -> Bool {
  glyph.role() is not :supplied
    and (closes_up(glyph.char()) or glyph.char() is '…' | ']' | '”' | '»')
}

// Each note that isn't crossed out, as it's shown.
fn notes_in(glyphs: [Glyph]) -> List<List<Glyph>> {
  claim every note in result { note.all(glyph => not glyph.is_writers()) }

  var notes = List<List<Glyph>>(), note = List<Glyph>()
  for glyph in glyphs.filter(glyph => glyph.token.is_note() and not glyph.pen.is_crossed) {
    note.extend(shown_for(Glyph { token: glyph.token }))
    if glyph.token.part is :note_closer { notes.push(replace(edit note, [])) }
  }

  notes
}

// A note goes before all that was typed from the byte `before` on, or at the end if that's none. If
// a paragraph begins there, the note may be in it.
data Placed { note: List<Glyph>, before: Int?, is_in_next_paragraph: Bool }

// That's worked out before abbreviations are spelled out, which puts their letters out of order.
fn placed(notes: [List<Glyph>], text: [Glyph]) -> List<Placed> {
  claim result.map(it => it.note) == notes

  (running, lines) = (running_text(text), with_guesses_in_place(text))
  var found = List<Placed>(), gap = 0
  for note in notes {
    at = note[0].token.at
    gap = max(gap, count_before(running, at))
    while not has_room_for_note(running, gap) { gap += 1 }

    last = running.get(gap - 1)?.token.at else at
    blank = lines[count_before(lines, min(last, at))..count_before(lines, at)]
    found.push(Placed {
      note,
      before: running.get(gap)?.token.at,
      is_in_next_paragraph: begins_paragraph(blank),
    })
  }

  found
}

// Whether spaces before the glyph at `at` would part no word from its letters, its meaning or its
// punctuation.
fn has_room_for_note(running: [Glyph], at: Int) -> Bool {
  around = running.slice(at - 1, at + 1) else return true
  around.any(is_plain_space) or is_between_words(running[..at], running[at..])
}

// As it is after the comma in "one,two".
fn is_between_words(before: [Glyph], after: [Glyph]) -> Bool {
  [.., letter, sign] = before else return false
  next = after[0]
  ends_word = not letter.char().is_space() and (is_closing(sign) or is_dash(sign))
  begins_word = not next.pen.is_meaning
    and (next.is_in_word()
      or unicode.category(next.char()) is :open_punctuation | :initial_punctuation)
  if not (ends_word and begins_word) { return false }

  // As in "1,000" or "5.30", "P.S." and "w:ch<which>".
  cuts_number = letter.is_figure() and (next.is_figure() or next.is_unread)
  cuts_initials = sign.char() == '.' and after.get(1)?.char() == '.'
  cuts_abbreviation = not comes_before_word(sign) and begins_abbreviation(next, after[1..])
  not (cuts_number or cuts_initials or cuts_abbreviation)
}

// A hyphen may as well join two parts of one word.
fn is_dash(glyph: Glyph) -> Bool {
  glyph.role() is not :supplied and glyph.char() is '–' | '—' | '―'
}

fn woven(text: [Glyph], notes: [Placed]) -> List<Glyph> {
  proved require every it in notes { it.note.all(glyph => not glyph.is_writers()) }
  proved require text.all(glyph => not is_remark(glyph))
  claim result.filter(is_ink) == text.filter(is_ink)
  claim result.filter(is_remark)
    == notes.map(it => it.note).flat_map(note => note).filter(is_remark)

  var whole = List<Glyph>(), rest = text
  for i, it in notes {
    invariant rest.all(glyph => not is_remark(glyph))
    invariant whole.filter(is_remark)
      == notes[..i].map(done => done.note).flat_map(note => note).filter(is_remark)
    invariant whole.filter(is_ink) + rest.filter(is_ink) == text.filter(is_ink)

    size = rest.find_where(glyph => comes_after(glyph, it)) else rest.size
    prove rest == rest[..size] + rest[size..]
    prove rest[..size].filter(is_remark).is_empty() and it.note.filter(is_ink).is_empty()
    add_apart(edit whole, rest[..size])
    add_apart(edit whole, it.note)
    rest = rest[size..]
  }

  add_apart(edit whole, rest)
  whole
}

fn comes_after(glyph: Glyph, it: Placed) -> Bool {
  it.before is some(byte)
    and glyph.token.at >= byte
    and not (it.is_in_next_paragraph and glyph.is_line_break())
}

// Adds a space first, unless there is one.
fn add_apart(edit whole: List<Glyph>, more: [Glyph]) {
  claim whole.filter(is_ink) == (old whole).filter(is_ink) + more.filter(is_ink)
  claim whole.filter(is_remark) == (old whole).filter(is_remark) + more.filter(is_remark)

  next = more.first() else return
  is_apart = is_plain_space(next) or (whole.last().map(is_plain_space) else true)
  if not is_apart { whole.push(made_up(' ', next)) }
  whole.extend(more)
}
