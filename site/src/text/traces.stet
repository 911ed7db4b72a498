// What the transcriber saw on the page, with every guess rubbed out.
//
// Words are found, counted and matched from traces alone. A trace has nowhere to keep a supplied
// letter, which is why no guess can ever count as evidence.
import ./dots
import ./marks { Pen }
import ./notation { Glyph, Token }

// One letter of a word, as far as it could be made out.
pub type Seen = certain(Char) | doubtful(Char) | unread

pub type Ink =
  | letter(Seen)
  | apostrophe(Seen)
  | hyphen
  | line_break
  | space
  | punctuation
  | nothing  // A part of what an abbreviation stands for.

pub data Trace { ink: Ink, is_crossed: Bool }

// A guess leaves no trace of its own if the letters that it replaces are there to leave theirs.
pub fn traces_of(glyphs: [Glyph]) -> List<Trace> {
  glyphs.filter(glyph => not glyph.is_replacement()).map(trace_of)
}

// For each trace, the index of the glyph that left it.
pub fn origins_in(glyphs: [Glyph]) -> List<Int> {
  var origins = List<Int>()
  for index, glyph in glyphs {
    if not glyph.is_replacement() { origins.push(index) }
  }

  origins
}

pub fn trace_of(glyph: Glyph) -> Trace {
  claim result.is_crossed == glyph.pen.is_crossed
  claim (result.ink is :line_break) == glyph.is_line_break()

  // A guess is a part of its word, whatever was guessed.
  spec is_on_page = not glyph.is_line_break() and not glyph.pen.is_meaning
  claim (result.ink is :letter(_)) == (is_on_page and (glyph.is_in_word() or glyph.pen.is_supplied))
  claim if is_on_page and result.ink is not :letter(_) {
    match glyph.char() {
      '\'' | '’' => result.ink is :apostrophe(_)
      '-' => result.ink == if glyph.token.is_escaped { Ink.punctuation } else { Ink.hyphen }
      else => result.ink == if glyph.char().is_space() { Ink.space } else { Ink.punctuation }
    }
  }

  // Suggestions are held to just the letters that were typed as certain.
  claim if result.seen() is some(seen) {
    seen == match glyph.role() {
      :certain => Seen.certain(glyph.char())
      :doubtful => Seen.doubtful(glyph.char())
      :unread | :supplied => Seen.unread
    }
  }

  Trace { ink: ink_of(glyph), is_crossed: glyph.pen.is_crossed }
}

fn ink_of(glyph: Glyph) -> Ink {
  if glyph.is_line_break() { return :line_break }
  if glyph.pen.is_meaning { return :nothing }
  if glyph.is_unread or glyph.pen.is_supplied { return :letter(:unread) }

  char = glyph.char()
  seen: Seen = if glyph.role() is :doubtful { :doubtful(char) } else { :certain(char) }
  if glyph.is_in_word() { return :letter(seen) }
  if char is '\'' | '’' { return :apostrophe(seen) }
  if char == '-' and not glyph.token.is_escaped { return :hyphen }
  if char.is_space() { :space } else { :punctuation }
}

pub spec fn is_bare(glyph: Glyph) -> Bool {
  glyph.role() is not :supplied and not glyph.is_replaced()
}

// The glyph as it would be if its guess were taken back.
pub fn as_seen(glyph: Glyph) -> Glyph {
  claim is_bare(result)
  claim trace_of(result) == trace_of(glyph) and not result.is_replacement()
  claim if glyph.role() is :certain {
    result == glyph
  } else {
    result.role() is :unread | :doubtful
  }

  pen = Pen { ..glyph.pen, is_supplied: false, is_seen: false }
  match glyph.role() {
    :certain => glyph
    :doubtful => Glyph { token: glyph.token, pen: Pen { ..pen, is_doubtful: true } }
    :unread => Glyph { token: glyph.token, pen, is_unread: true }
    :supplied => Glyph {
      token: Token { char: dots.unread, at: glyph.token.at },
      pen,
      is_unread: true,
    }
  }
}

// The text as it was before any guess. Its meanings stay.
pub fn without_guesses(glyphs: [Glyph]) -> List<Glyph> {
  claim every glyph in result { glyph.pen.is_meaning or is_bare(glyph) }

  glyphs
    .filter(glyph => not glyph.is_replacement())
    .map(glyph => if glyph.pen.is_meaning { glyph } else { as_seen(glyph) })
}

pub fn Trace.is_uncertain(self) -> Bool { @seen() is some(:doubtful(_) | :unread) }

pub fn Trace.is_letter(self, is_crossed: Bool) -> Bool {
  @ink is :letter(_) and @is_crossed == is_crossed
}

pub fn Trace.seen(self) -> Seen? {
  match @ink {
    :letter(seen) | :apostrophe(seen) => seen
    else => none
  }
}

// The letter that was read, with or without confidence.
pub fn Seen.char(self) -> Char? {
  match self {
    :certain(char) | :doubtful(char) => char
    :unread => none
  }
}
