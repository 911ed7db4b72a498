// A version of a letter as a text file that explains itself.
import ../letters/letter { Letter }
import ../text/notation { Glyph, parse_with_asides }
import ./faithful { faithful_copy }
import ./notes { reading_with_notes }
import ./plain_text { plain_text }
import ./version { Version }

pub table Kind | label: Str        | key: Str {
  faithful     | "Line for line"   | "[ab] supplied; a\u{323}b\u{323} doubtful; ·· unread; ⟦ab⟧ crossed out; \\ab/ added above the line"
  reading      | "Reading version" | "[ab] supplied; a\u{323}b\u{323} doubtful; ·· unread"
}

// The glyphs may have asides among them.
pub fn Kind.of_letter(self, glyphs: [Glyph]) -> Version {
  match self {
    :faithful => faithful_copy(glyphs)
    :reading => reading_with_notes(glyphs)
  }
}

// What the key goes on to say if the letter has any asides. If not, a ⟨ could only be the writer's.
pub fn Kind.asides_key(self, glyphs: [Glyph]) -> Text {
  if glyphs.all(glyph => glyph.is_writers()) { return "" }
  match self {
    :faithful => "; ⟨ab⟩ transcriber's note; ⟨page 2⟩ start of a page"
    :reading => "; ⟨ab⟩ transcriber's note"
  }
}

// As in "Ann Pethick: To her sister".
pub fn caption(letter: Letter) -> Text {
  if letter.writer.is_blank() { letter.name() } else { "{letter.writer.trim()}: {letter.name()}" }
}

pub fn file_name(letter: Letter, kind: Kind) -> Text {
  "{caption(letter).replace(": ", " - ")} ({kind.label.lower_ascii()}).txt"
}

pub fn file_text(letter: Letter, kind: Kind) -> Text {
  // Below its heading, the file is just what Copy gives.
  claim result.ends_with("\n\n{plain_text(kind.of_letter(parse_with_asides(letter.text)))}\n")

  glyphs = parse_with_asides(letter.text)
  body = plain_text(kind.of_letter(glyphs))
  "{caption(letter)}\n{kind.label}. {kind.key}{kind.asides_key(glyphs)}.\n\n{body}\n"
}
