// Finds the ends of an abbreviation in what was seen, so that no guess can move them.
//
// A word ends wherever `comes_before_word` says, unless it runs on over a line's end or a
// crossing-out. Whether it does is asked in two ways:
// - `word_at` is for a word that's to get a meaning. It goes as far as the search for words would,
//   both ways and past any meaning, so that no word is cut in two or given a second.
// - `Sheet.word_before` is for what a meaning stands for. It goes back as far as the reading
//   version does, which depends on the meaning: "Re-" is a part of "cd<received>", and "well-"
//   isn't.
import ../text/joins { comes_before_word, is_same_word }
import ../text/line_ends { carries_word_on }
import ../text/marks { Pen }
import ../text/notation { Glyph, Token, count_before, parse, typed_in }
import ../text/numbers { with_possible_numbers_joined }
import ../text/traces { Trace, is_bare, trace_of, without_guesses }
import ../versions/reading { running_text }

// The writer's text and its meanings, with every guess rubbed out.
fn seen_in(source: Str) -> List<Glyph> {
  claim every glyph in result { glyph.pen.is_meaning or is_bare(glyph) }

  with_possible_numbers_joined(without_guesses(parse(source)))
}

// A character that was seen, or the < of a meaning. An empty meaning has nothing else to show.
pub type Piece = written(Glyph) | meaning(opener: Token, is_crossed: Bool)

pub fn Piece.glyph(self) -> Glyph? {
  if self is :written(glyph) { glyph } else { none }
}

pub fn Piece.token(self) -> Token {
  match self {
    :written(glyph) => glyph.token
    :meaning(opener, _) => opener
  }
}

// A word runs on to its meaning just as it would to a letter that nobody has read.
pub fn Piece.trace(self) -> Trace {
  match self {
    :written(glyph) => trace_of(glyph)
    :meaning(_, is_crossed) => Trace { ink: :letter(:unread), is_crossed }
  }
}

// The pieces of a word on each side of the caret, and the byte where whatever follows it begins.
pub data WordAtCaret { before: List<Piece>, after: List<Piece>, end: Int }

pub fn word_at(source: Str, caret: Int) -> WordAtCaret {
  pieces = pieces_in(source)
  inks = pieces.map(piece => piece.trace())
  next = pieces.partition_point(piece => piece.token().at < caret)
  var start = next, end = next
  while start > 0 and not parts_words(pieces, inks, start - 1) { start -= 1 }
  while end < pieces.size and not parts_words(pieces, inks, end) { end += 1 }

  WordAtCaret {
    before: pieces[start..next].list(),
    after: pieces[next..end].list(),
    end: pieces.get(end)?.token().at else source.size,
  }
}

fn pieces_in(source: Str) -> List<Piece> {
  var pieces =
    seen_in(source).filter(glyph => not glyph.pen.is_meaning).map(glyph => Piece.written(glyph))
  var pen = Pen {}
  for token in typed_in(source).filter(token => token.is_mark()) {
    pen = pen.after(token.char)
    if token.char == '<' { pieces.push(:meaning(token, pen.is_crossed)) }
  }

  pieces.sorted_by(piece => piece.token().at)
}

fn parts_words(pieces: [Piece], inks: [Trace], at: Int) -> Bool {
  pieces[at] is :written(glyph)
    and comes_before_word(glyph)
    and not (runs_past(inks, at, false) or runs_past(inks, at, true))
}

// Whether a word that's crossed out, or else one that stands, has letters on both sides of `at`.
fn runs_past(inks: [Trace], at: Int, is_crossed: Bool) -> Bool {
  last = inks[..at].find_last_where(trace => trace.is_letter(is_crossed)) else return false
  rest = inks[last + 1..]
  next = rest.find_where(trace => trace.is_letter(is_crossed)) else return false
  is_same_word(rest[..next], rest[next])
}

// What was `seen`, and the same as it's `running` in the reading version.
pub type Sheet { seen: List<Glyph>, running: List<Glyph> }
  claim every glyph in @seen { glyph.pen.is_meaning or is_bare(glyph) }

pub fn Sheet.new(source: Str) -> Sheet {
  seen = seen_in(source)
  running = running_text(seen)
  Sheet { seen, running }
}

// The word that ends at that byte. It takes in any letters that are crossed out, and any on an
// earlier line that the reading version joins to it.
pub fn Sheet.word_before(self, byte: Int) -> [Glyph] {
  unbroken = word_ending_at(@seen, byte).first() else return []
  start = min(unbroken.token.at, word_ending_at(@running, byte).first()?.token.at else byte)
  between(@seen, start, byte)
}

// Whether all of that word's letters are certain, and stand. Those before a line-end hyphen count
// even if it reads as a dash, since that depends on what they are.
pub fn Sheet.is_sure_before(self, byte: Int) -> Bool {
  var start = @word_before(byte).first()?.token.at else return false
  while @hyphen_before(start) is some(hyphen) {
    start = @word_before(hyphen).first()?.token.at else break
  }

  between(@seen, start, byte).map(trace_of).all(trace => {
    trace.seen() is none or not (trace.is_uncertain() or trace.is_crossed)
  })
}

// The byte of a hyphen on the line before, if the word that starts at this byte could go on from
// it. Unlike the search for words, it takes a hyphen that's crossed out too, since a crossed-out
// first part makes the abbreviation unsure.
fn Sheet.hyphen_before(self, byte: Int) -> Int? {
  at = count_before(@seen, byte)
  last = try @seen[..at].find_last_where(glyph => {
    not glyph.char().is_space() and (glyph.char() == '-' or not glyph.pen.is_crossed)
  })

  goes_on = trace_of(@seen[last]).ink is :hyphen
    and @seen[at].is_in_word()
    and carries_word_on(@seen[last..at].count(glyph => glyph.is_line_break()), trace_of(@seen[at]))
  if goes_on { @seen[last].token.at } else { none }
}

// Whether the reading version has more than spaces from between the two bytes.
pub fn Sheet.reads_anything(self, from: Int, to: Int) -> Bool {
  between(@running, from, to).any(glyph => not glyph.char().is_space())
}

pub fn Sheet.seen_between(self, from: Int, to: Int) -> [Glyph] { between(@seen, from, to) }

fn between(glyphs: [Glyph], from: Int, to: Int) -> [Glyph] {
  glyphs[count_before(glyphs, from)..count_before(glyphs, to)]
}

fn word_ending_at(glyphs: [Glyph], byte: Int) -> [Glyph] {
  before = glyphs[..count_before(glyphs, byte)]
  last = before.find_last_where(glyph => glyph.pen.is_meaning or comes_before_word(glyph))
  before[(last else -1) + 1..]
}
