// The meanings that a letter's abbreviations have been given.
import ../text/joins { comes_before_word }
import ../text/line_ends { carries_word_on, join_in_meaning }
import ../text/marks { Mark }
import ../text/notation { Glyph, Token, count_before, text_of }
import ../text/numbers { with_possible_numbers_joined }
import ../text/pairing
import ../text/traces { trace_of, without_guesses }
import ../versions/reading { running_text }

// An abbreviation as it was seen, on one line, with its meaning as that's typed. `at` is the byte
// of the <. It `is_sure` if every letter of both is certain, and none of the abbreviation's is
// crossed out.
pub data Use { written: Text, meaning: Text, at: Int, is_sure: Bool }

pub fn unplaced(uses: [Use]) -> List<Use> { uses.map(use => Use { ..use, at: 0 }) }

// The uses that a meaning may be remembered from.
pub fn counted_in(source: Str) -> List<Use> {
  claim every use in result { use.is_sure and pairing.strays(source).is_empty() }

  sure = uses_in(source).filter(use => use.is_sure)

  // With a bracket missing, there's no telling which letters were guesses.
  if sure.is_empty() or pairing.strays(source).is_empty() { sure } else { [] }
}

// Each abbreviation that has a meaning, and isn't wholly crossed out.
pub fn uses_in(source: Str) -> List<Use> {
  if not source.has('<') { return [] }

  sheet = Sheet(source)
  own = notation.typed_in(source).filter(token => token.is_writers())
  var uses = List<Use>()
  var opener: Int? = none
  for i, token in own {
    if not token.is_mark() { continue }
    if token.char == '<' { opener = i }
    if token.char != '>' { continue }

    opens = opener.take() else continue
    at = own[opens].at
    written = characters(sheet.word_before(at))
    if written.is_empty() or not sheet.reads_anything(at, token.at) { continue }

    meaning = on_one_line(self_contained(own[opens + 1..i]))
    is_sure = sheet.is_sure_before(at)
      and not between(sheet.seen, at, token.at).any(is_marked_unsure)
      and not has_unread_letter(meaning)
    uses.push(Use { written, meaning, at, is_sure })
  }

  uses
}

// Which of the `known` abbreviations a meaning at that byte would be for, if it's sure. One that's
// split takes in as many of the earlier lines as it can.
pub fn abbreviation_at(source: Str, byte: Int, known: [Use]) -> Text? {
  sheet = Sheet(source)
  if not sheet.is_sure_before(byte) { return none }

  lines = notation.lines_of(sheet.word_before(byte)).map(characters)
  List
    .filled_by(lines.size, first => lines[first..].join(""))
    .first_where(written => known.any(use => use.written == written))
}

// The writer's text as it's `seen` on the page, and as it's `running` in the reading version.
// Neither has any guess in it, so none can change what's found.
type Sheet { seen: List<Glyph>, running: List<Glyph> }
  claim every glyph in @seen { glyph.pen.is_meaning or traces.is_bare(glyph) }

fn Sheet.new(source: Str) -> Sheet {
  glyphs = without_guesses(notation.parse(source))
  Sheet { seen: with_possible_numbers_joined(glyphs), running: running_text(glyphs) }
}

// The word that ends at that byte. It takes in any letters that are crossed out, and any on an
// earlier line that the reading version joins to it.
fn Sheet.word_before(self, byte: Int) -> [Glyph] {
  unbroken = word_ending_at(@seen, byte).first() else return []
  start = min(unbroken.token.at, word_ending_at(@running, byte).first()?.token.at else byte)
  between(@seen, start, byte)
}

// Whether all of that word's letters are certain, and stand. Those before a line-end hyphen count
// even if it reads as a dash, since that depends on what they are.
fn Sheet.is_sure_before(self, byte: Int) -> Bool {
  var start = @word_before(byte).first()?.token.at else return false
  while @hyphen_before(start) is some(hyphen) {
    start = @word_before(hyphen).first()?.token.at else break
  }

  between(@seen, start, byte).map(trace_of).all(trace => {
    trace.seen() is none or not (trace.is_uncertain() or trace.is_crossed)
  })
}

// The byte of a hyphen on the line before, if the word that starts at this byte could go on from
// it. Unlike the search for words, it takes a hyphen that's crossed out too, since a crossed-out
// first part makes the abbreviation unsure.
fn Sheet.hyphen_before(self, byte: Int) -> Int? {
  at = count_before(@seen, byte)
  last = try @seen[..at].find_last_where(glyph => {
    not glyph.char().is_space() and (glyph.char() == '-' or not glyph.pen.is_crossed)
  })

  goes_on = trace_of(@seen[last]).ink is :hyphen
    and @seen[at].is_in_word()
    and carries_word_on(@seen[last..at].count(glyph => glyph.is_line_break()), trace_of(@seen[at]))
  if goes_on { @seen[last].token.at } else { none }
}

// Whether the reading version has more than spaces from between the two bytes.
fn Sheet.reads_anything(self, from: Int, to: Int) -> Bool {
  between(@running, from, to).any(glyph => not glyph.char().is_space())
}

fn between(glyphs: [Glyph], from: Int, to: Int) -> [Glyph] {
  glyphs[count_before(glyphs, from)..count_before(glyphs, to)]
}

fn word_ending_at(glyphs: [Glyph], byte: Int) -> [Glyph] {
  before = glyphs[..count_before(glyphs, byte)]
  last = before.find_last_where(glyph => glyph.pen.is_meaning or comes_before_word(glyph))
  before[(last else -1) + 1..]
}

// A split makes no difference to an abbreviation.
fn characters(glyphs: [Glyph]) -> Text {
  chars = glyphs.filter(glyph => not glyph.pen.is_meaning).map(glyph => glyph.char())
  text_of(chars.filter(char => char != '-' and not char.is_space()))
}

fn is_marked_unsure(glyph: Glyph) -> Bool {
  glyph.is_in_word() and (glyph.pen.is_doubtful or glyph.pen.is_supplied or glyph.pen.is_seen)
}

// A dot is never unread while it's between < and >, so the meaning is read by itself.
fn has_unread_letter(meaning: Str) -> Bool { notation.parse(meaning).any(glyph => glyph.is_unread) }

// Leaves out any mark whose other half is outside the meaning, as in "^yr<yo^ur>".
fn self_contained(meaning: [Token]) -> Text {
  signs = meaning.filter(token => token.is_mark())
  halves = Mark.all.flat_map(mark => pairing.unpaired(signs, mark))
  meaning.filter(token => not halves.has(token)).map(token => token.typed()).join("")
}

// A line break parts two words, unless it's after a hyphen that splits one.
fn on_one_line(meaning: Str) -> Text {
  (first, rest) = meaning.cut('\n')
  var text = Text(first)
  for line in (rest else return text).split('\n') {
    text = with_next_line(text.trim_end(), line.trim_start())
  }

  text
}

fn with_next_line(text: Str, line: Str) -> Text {
  next = line.chars.list().first() else return text
  if text.is_empty() { return line }

  match join_in_meaning(text, next) {
    :apart => "{text} {line}"
    :hyphenated => "{text}{line}"
    :mended => "{text.trim_suffix("-")}{line}"
  }
}
