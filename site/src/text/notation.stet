// The notation that a transcription is typed in, and how it's read into glyphs.
//
//     ~crossed out~   ^added above^   {doubtful}   [supplied]   recd<received>   unr..d
//
// A guess may be followed by the unread and doubtful letters that it replaces, as in ho[m]⟪rn⟫e.
//
// Marks are independent of each other, so they may nest or overlap, and run over a line's end. A
// backslash makes the next sign stand for itself. Page turns and |notes| are in asides.stet.
import unicode
import ./asides { Part }
import ./dots
import ./marks { Pen, is_mark }
import ./replacements

// One character of a transcription, less any backslash. `at` is the byte where it starts.
pub data Token { char: Char, at: Int, is_escaped: Bool = false, part: Part = :writers }

// The byte after the token.
pub fn Token.end(self) -> Int {
  @at + @char.utf8_size() + if @is_escaped { 1 } else { 0 }
}

pub fn Token.typed(self) -> Text { "{if @is_escaped { "\\" } else { "" }}{@char}" }

pub fn Token.is_writers(self) -> Bool { @part is :writers }

pub fn Token.is_note(self) -> Bool { @part is :note_opener | :note | :note_closer }

pub fn Token.is_turn(self) -> Bool { @part is :turn(_) }

pub fn Token.is_mark(self) -> Bool { not @is_escaped and is_mark(@char) and @is_writers() }

// How far a glyph can be trusted.
pub type Role =
  | certain
  | doubtful
  | unread    // A dot that stands for a letter which is there but can't be read.
  | supplied  // A guess, or a part of what an abbreviation stands for.

// One character of the letter, with the marks that it stands inside. A guess and the letters that
// it replaces are `paired`. A comma is `in_number` once numbers.stet finds it to be.
pub data Glyph {
  token: Token,
  pen: Pen = Pen {},
  is_unread: Bool = false,
  is_paired: Bool = false,
  is_in_number: Bool = false,
}

// Spacing that nobody typed, to go before `next`.
pub fn made_up(char: Char, next: Glyph) -> Glyph {
  Glyph { token: Token { char, at: next.token.at } }
}

pub fn Glyph.char(self) -> Char {
  if @is_unread { dots.unread } else { @token.char }
}

pub fn Glyph.is_writers(self) -> Bool { @token.is_writers() }

// Who is speaking, as far as it shows.
pub type Voice = writer | note | page

pub fn Glyph.voice(self) -> Voice {
  if @token.is_note() { :note } else if @token.is_turn() { :page } else { :writer }
}

pub fn Glyph.is_line_break(self) -> Bool { @token.char == '\n' and not @is_unread }

// How many of the glyphs were typed before that byte.
pub fn count_before(glyphs: [Glyph], byte: Int) -> Int {
  glyphs.partition_point(glyph => glyph.token.at < byte)
}

// Each line, with its line break if it has one.
pub fn lines_of(glyphs: [Glyph]) -> List<[Glyph]> {
  claim result.flat_map(line => line) == glyphs

  var lines = List<[Glyph]>(), rest = glyphs
  while not rest.is_empty() {
    size = (rest.find_where(glyph => glyph.is_line_break()) else (rest.size - 1)) + 1
    lines.push(rest[..size])
    rest = rest[size..]
  }

  lines
}

pub fn can_be_in_word(char: Char) -> Bool { unicode.is_word_char(char) or is_numeral(char) }

pub fn Glyph.is_in_word(self) -> Bool {
  claim if @is_figure() { result }

  @is_unread or can_be_in_word(@token.char)
}

// A digit, a fraction such as ½, or any other character that stands for a number.
pub fn is_numeral(char: Char) -> Bool {
  unicode.category(char) is :decimal_number | :letter_number | :other_number
}

pub fn Glyph.is_figure(self) -> Bool {
  claim if result { not @char().is_space() and @char() != '-' }

  is_numeral(@char())
}

pub fn Glyph.role(self) -> Role {
  claim (result is :supplied)
    == ((@pen.is_supplied or @pen.is_meaning) and not @is_unread and @token.char != '\n')
  claim if result is :certain and not @is_line_break() {
    not (@is_unread or @pen.is_doubtful or @pen.is_seen or @pen.is_supplied or @pen.is_meaning)
  }

  if @is_line_break() { return :certain }
  if @is_unread { return :unread }
  if @pen.is_supplied or @pen.is_meaning { return :supplied }
  if @pen.is_doubtful or @pen.is_seen { :doubtful } else { :certain }
}

// A character of a guess. Those of a meaning are supplied too, but they aren't guesses.
pub fn Glyph.is_guessed(self) -> Bool { @role() is :supplied and not @pen.is_meaning }

// A letter that was seen, and that the versions show a guess in place of.
pub fn Glyph.is_replaced(self) -> Bool {
  claim if result {
    @pen.is_seen and @role() is :unread | :doubtful and not @is_line_break()
  }

  @is_paired and @pen.is_seen and @role() is :unread | :doubtful
}

// A letter of that guess.
pub fn Glyph.is_replacement(self) -> Bool { @is_paired and @role() is :supplied }

// Whether a backslash before this character is an escape, and not a part of the letter.
pub fn can_be_escaped(char: Char) -> Bool {
  is_mark(char) or char is '\\' | '.' | '·' | '-' | '#' | '|'
}

// Letters, digits, spaces, line breaks and all punctuation but the signs of the notation.
pub fn is_ordinary(char: Char) -> Bool { not is_mark(char) and char != '\\' }

spec fn as_typed(token: Token) -> [Char] {
  if token.is_escaped { ['\\', token.char] } else { [token.char] }
}

pub fn tokens(chars: [Char]) -> List<Token> {
  claim result.map(token => token.char).filter(is_ordinary) == chars.filter(is_ordinary)
  claim chars.has('\\')
    or (result.map(token => token.char) == chars and result.all(token => not token.is_escaped))

  // A backslash only goes where it escapes a sign, and no sign is escaped without one.
  claim result.flat_map(as_typed) == chars
  claim every token in result { not token.is_escaped or can_be_escaped(token.char) }
  claim result.all(token => token.is_writers())

  var found = List<Token>(), at = 0, is_escaped = false
  for i, char in chars {
    invariant found.flat_map(as_typed) + (if is_escaped { ['\\'] } else { [] }) == chars[..i]
    invariant not is_escaped or (i < chars.size and can_be_escaped(chars[i]))

    if char == '\\' and not is_escaped and i + 1 < chars.size and can_be_escaped(chars[i + 1]) {
      is_escaped = true
      continue
    }

    token = Token { char, at, is_escaped }
    at = token.end()
    is_escaped = false
    found.push(token)
  }

  found
}

// Whether the nearest `opener` or `closer` before token `at` is an `opener`.
spec fn is_inside(tokens: [Token], at: Int, opener: Char, closer: Char) -> Bool {
  decreases at

  token = tokens.get(at - 1) else return false
  if not token.is_escaped and token.char == opener { return true }
  if not token.is_escaped and token.char == closer { return false }
  is_inside(tokens, at - 1, opener, closer)
}

// The same, for a mark that opens and closes with one sign.
spec fn is_between(tokens: [Token], at: Int, sign: Char) -> Bool {
  before = tokens.slice(0, at) else return false
  before.count(token => not token.is_escaped and token.char == sign) % 2 == 1
}

spec fn is_pen_at(pen: Pen, tokens: [Token], at: Int) -> Bool {
  pen.is_crossed == is_between(tokens, at, '~')
    and pen.is_added == is_between(tokens, at, '^')
    and pen.is_supplied == is_inside(tokens, at, '[', ']')
    and pen.is_meaning == is_inside(tokens, at, '<', '>')
    and pen.is_doubtful == is_inside(tokens, at, '{', '}')
    and pen.is_seen == is_inside(tokens, at, '⟪', '⟫')
}

// `after_notes` has the bytes of the dots that had a note before them.
pub fn glyphs_of(tokens: [Token], after_notes: Set<Int>) -> List<Glyph> {
  proved require tokens.all(token => token.is_writers())
  claim result.map(glyph => glyph.token) == tokens.filter(token => not token.is_mark())
  claim every glyph in result {
    any at in 0..tokens.size {
      glyph.token == tokens[at] and is_pen_at(glyph.pen, tokens, at)
    }
  }

  claim every glyph in result {
    not glyph.is_paired and if glyph.is_unread { glyph.token.char is '.' | '·' }
  }

  var glyphs = List<Glyph>(), pen = Pen {}
  for i, token in tokens {
    invariant is_pen_at(pen, tokens, i)

    if token.is_mark() {
      pen = pen.after(token.char)
    } else {
      is_unread = not pen.is_meaning and dots.is_unread(tokens, i, after_notes.has(token.at))
      glyphs.push(Glyph { token, pen, is_unread })
    }
  }

  glyphs
}

// Every token of a transcription, each with the part that it belongs to.
pub fn typed_in(source: Str) -> List<Token> {
  claim result.map(asides.unsorted) == tokens(source.chars.list())
  claim if not could_have_asides(source) { result.all(token => token.is_writers()) }
  claim asides.has_reasons(result)

  typed = tokens(source.chars.list())
  if could_have_asides(source) { asides.sorted_out(typed) } else { typed }
}

fn could_have_asides(source: Str) -> Bool { source.has('#') or source.has('|') }

// The writer's text, which is all that words and evidence are found from.
pub fn parse(source: Str) -> List<Glyph> {
  spec own = typed_in(source).filter(token => token.is_writers())

  // Nothing of the writer's is lost, changed or moved, but for the signs of the notation.
  claim result.map(glyph => glyph.token.char).filter(is_ordinary)
    == own.map(token => token.char).filter(is_ordinary)

  // No character of a note or a page turn is in it.
  claim result.map(glyph => glyph.token) == own.filter(token => not token.is_mark())
  claim result.all(glyph => glyph.is_writers())

  // Each letter has just the marks that were typed round it.
  claim result.map(glyph => (glyph.token, glyph.pen, glyph.is_unread))
    == glyphs_of(own, dots.after_notes(typed_in(source)))
      .map(glyph => (glyph.token, glyph.pen, glyph.is_unread))
  claim replacements.is_well_paired(result)

  whole = typed_in(source)
  typed = whole.filter(token => token.is_writers())
  proof marks_are_not_ordinary(typed)
  replacements.paired(glyphs_of(typed, dots.after_notes(whole)))
}

// The same, with the notes and page turns where they were typed. They can be inside a crossing-out
// or an addition, and no other mark says anything about them.
pub fn parse_with_asides(source: Str) -> List<Glyph> {
  claim result.filter(glyph => glyph.is_writers()) == parse(source)
  claim result.map(glyph => glyph.token) == typed_in(source).filter(token => not token.is_mark())
  claim every glyph in result { glyph.is_writers() or glyph.role() is :certain }

  // Nothing that was typed is lost, changed or moved, but for the signs of the notation.
  claim result.map(glyph => glyph.token.char).filter(is_ordinary)
    == source.chars.list().filter(is_ordinary)

  prove typed_in(source).map(token => token.char)
    == typed_in(source).map(asides.unsorted).map(token => token.char)
  own = parse(source)
  if not could_have_asides(source) { return own }

  var glyphs = List<Glyph>(), pen = Pen {}, passed = 0
  typed = typed_in(source)
  proof marks_are_not_ordinary(typed)
  for i, token in typed {
    invariant passed == typed[..i].filter(it => it.is_writers()).count(it => not it.is_mark())
    invariant passed <= own.size and glyphs.filter(glyph => glyph.is_writers()) == own[..passed]
    invariant glyphs.map(glyph => glyph.token) == typed[..i].filter(it => not it.is_mark())

    if token.is_mark() {
      pen = pen.after(token.char)
    } else if token.is_writers() {
      proof finding_own(typed, i)
      prove own[passed].token == token
      glyphs.push(own[passed])
      passed += 1
    } else {
      glyphs.push(Glyph { token, pen: Pen { is_crossed: pen.is_crossed, is_added: pen.is_added } })
    }
  }

  glyphs
}

// The writer's next glyph is the one for their next token.
proof fn finding_own(typed: [Token], at: Int) {
  require 0 <= at < typed.size and typed[at].is_writers() and not typed[at].is_mark()

  spec passed = typed[..at].filter(it => it.is_writers()).count(it => not it.is_mark())
  claim typed.filter(it => it.is_writers()).filter(it => not it.is_mark()).get(passed) == typed[at]

  prove typed == typed[..at] + [typed[at]] + typed[at + 1..]
}

proof fn marks_are_not_ordinary(typed: [Token]) {
  claim typed.filter(token => not token.is_mark()).map(token => token.char).filter(is_ordinary)
    == typed.map(token => token.char).filter(is_ordinary)

  if typed.size > 0 { marks_are_not_ordinary(typed[..typed.size - 1]) }
}

// Makes ⟪ and ⟫ stand for themselves, in a transcription from before they were signs.
pub fn with_seen_signs_escaped(source: Str) -> Text { with_escaped(source, ['⟪', '⟫']) }

// The same, for # and |.
pub fn with_aside_signs_escaped(source: Str) -> Text { with_escaped(source, ['#', '|']) }

// Saved letters are upgraded by this, so it doesn't go by what the signs are today.
fn with_escaped(source: Str, signs: [Char]) -> Text {
  var text = "", follows_lone_backslash = false
  for char in source.chars {
    // A backslash before one was the writer's own too.
    if signs.has(char) {
      text.add(if follows_lone_backslash { `\\` } else { `\` })
    }

    text.push_char(char)
    follows_lone_backslash = char == '\\' and not follows_lone_backslash
  }

  text
}

pub fn text_of(chars: [Char]) -> Text {
  claim result.chars.list() == chars

  var text = ""
  for char in chars { text.push_char(char) }
  text
}

// The form in which letters are compared. It ignores case, the long s and the curl of an
// apostrophe.
pub fn folded(char: Char) -> Char {
  if char == '’' { '\'' } else { unicode.fold_char(char) }
}

pub fn is_same_letter(a: Char, b: Char) -> Bool { folded(a) == folded(b) }
