// Changes a transcription so that it reads as the glyphs that are wanted.
//
// The page's buttons say what they want in glyphs, and leave the notation to this module, which
// only touches the stretch that differs.
import ./dots
import ./marks { Mark, Pen }
import ./notation { Glyph, parse }
import ./pairing { stray_signs }

// A new transcription, and the byte where the caret belongs in it.
pub data Edit { text: Text, caret: Int }

// All that a glyph says, without where or how it was typed.
pub fn sense(glyph: Glyph) -> (Char, Bool, Pen) { (glyph.char(), glyph.is_unread, glyph.pen) }

// The caret goes before the glyph whose index is `caret_before`. The answer is read back before
// it's given, and is none if it would say anything else.
pub fn rewritten(source: Str, wanted: [Glyph], caret_before: Int, marking: Mark? = none) -> Edit? {
  claim if result is some(change) { parse(change.text).map(sense) == wanted.map(sense) }

  // Only a person knows where a stray mark's other half belongs, so no stray is mended or made, but
  // for one of the mark that they're putting on or taking off.
  claim if result is some(change) {
    stray_signs(change.text, except: marking) == stray_signs(source, except: marking)
  }

  glyphs = parse(source)
  head = glyphs.common_prefix(wanted).size
  tail = glyphs[head..].common_suffix(wanted[head..]).size

  // What a dot means depends on its neighbours, so the second try spells out every dot nearby.
  wide_head = (glyphs[..head].find_last_where(is_space) else -1) + 1
  wide_tail = tail - (glyphs[glyphs.size - tail..].find_where(is_space) else tail)
  for (kept_head, kept_tail, is_explicit) in [(head, tail, false), (wide_head, wide_tail, true)] {
    middle = wanted[kept_head..wanted.size - kept_tail]
    text = spliced(
      source,
      glyphs[..kept_head].last(),
      middle,
      glyphs.last_items(kept_tail).first(),
      is_explicit,
    )
    read_back = parse(text)
    keeps_strays = stray_signs(text, except: marking) == stray_signs(source, except: marking)
    if keeps_strays and read_back.map(sense) == wanted.map(sense) {
      caret = read_back.get(caret_before)?.token.at else text.size
      return Edit { text, caret }
    }
  }

  none
}

fn is_space(glyph: Glyph) -> Bool { glyph.char().is_space() }

// Writes `middle` in place of whatever lies between two of the source's glyphs.
fn spliced(
  source: Str,
  before: read Glyph?,
  middle: [Glyph],
  after: read Glyph?,
  is_explicit: Bool,
) -> Text {
  var text = Text(source[..before?.token.end() else 0])
  var pen = before?.pen else Pen {}
  for glyph in middle {
    text.add(marks_between(pen, glyph.pen))
    text.add(if is_explicit { written_explicitly(glyph) } else { written(glyph) })
    pen = glyph.pen
  }

  text.add(marks_between(pen, after?.pen else Pen {}))
  text.add(source[after?.token.at else source.size..])
  text
}

// Closes marks from the inside out, and then opens others from the outside in.
fn marks_between(from: Pen, to: Pen) -> Text {
  closed = Mark.all.reversed().filter(mark => from.has(mark) and not to.has(mark))
  opened = Mark.all.filter(mark => to.has(mark) and not from.has(mark))
  notation.text_of(closed.map(mark => mark.closer) + opened.map(mark => mark.opener))
}

fn written(glyph: Glyph) -> Text {
  "{if glyph.token.is_escaped { "\\" } else { "" }}{glyph.token.char}"
}

fn written_explicitly(glyph: Glyph) -> Text {
  if glyph.is_unread { return "{dots.unread}" }
  if glyph.char() is '.' | '\\' { "\\{glyph.char()}" } else { written(glyph) }
}
