// The meanings that a letter's abbreviations have been given.
import ../text/line_ends { join_in_meaning }
import ../text/marks { Mark }
import ../text/notation { Glyph, Token, text_of }
import ../text/pairing
import ./sheet { Sheet }

// An abbreviation as it was seen, on one line, with its meaning as that's typed. `at` is the byte
// of the <. It `is_sure` if every letter of both is certain, and none of the abbreviation's is
// crossed out.
pub data Use { written: Text, meaning: Text, at: Int, is_sure: Bool }

pub fn unplaced(uses: [Use]) -> List<Use> { uses.map(use => Use { ..use, at: 0 }) }

// The uses that a meaning may be remembered from.
pub fn counted_in(source: Str) -> List<Use> {
  claim every use in result { use.is_sure and pairing.strays(source).is_empty() }

  sure = uses_in(source).filter(use => use.is_sure)

  // With a bracket missing, there's no telling which letters were guesses.
  if sure.is_empty() or pairing.strays(source).is_empty() { sure } else { [] }
}

// Each abbreviation that has a meaning, and isn't wholly crossed out.
pub fn uses_in(source: Str) -> List<Use> {
  if not source.has('<') { return [] }

  sheet = Sheet(source)
  own = notation.typed_in(source).filter(token => token.is_writers())
  var uses = List<Use>()
  var opener: Int? = none
  for i, token in own {
    if not token.is_mark() { continue }
    if token.char == '<' { opener = i }
    if token.char != '>' { continue }

    opens = opener.take() else continue
    at = own[opens].at
    written = characters(sheet.word_before(at))
    if written.is_empty() or not sheet.reads_anything(at, token.at) { continue }

    meaning = on_one_line(self_contained(own[opens + 1..i]))
    is_sure = sheet.is_sure_before(at)
      and not sheet.seen_between(at, token.at).any(is_marked_unsure)
      and not has_unread_letter(meaning)
    uses.push(Use { written, meaning, at, is_sure })
  }

  uses
}

// Which of the `known` abbreviations a meaning at that byte would be for, if it's sure. One that's
// split takes in as many of the earlier lines as it can.
pub fn abbreviation_at(source: Str, byte: Int, known: [Use]) -> Text? {
  sheet = Sheet(source)
  if not sheet.is_sure_before(byte) { return none }

  lines = notation.lines_of(sheet.word_before(byte)).map(characters)
  List
    .filled_by(lines.size, first => lines[first..].join(""))
    .first_where(written => known.any(use => use.written == written))
}

// A split makes no difference to an abbreviation.
fn characters(glyphs: [Glyph]) -> Text {
  chars = glyphs.filter(glyph => not glyph.pen.is_meaning).map(glyph => glyph.char())
  text_of(chars.filter(char => char != '-' and not char.is_space()))
}

fn is_marked_unsure(glyph: Glyph) -> Bool {
  glyph.is_in_word() and (glyph.pen.is_doubtful or glyph.pen.is_supplied or glyph.pen.is_seen)
}

// A dot is never unread while it's between < and >, so the meaning is read by itself.
fn has_unread_letter(meaning: Str) -> Bool { notation.parse(meaning).any(glyph => glyph.is_unread) }

// Leaves out any mark whose other half is outside the meaning, as in "^yr<yo^ur>".
fn self_contained(meaning: [Token]) -> Text {
  signs = meaning.filter(token => token.is_mark())
  halves = Mark.all.flat_map(mark => pairing.unpaired(signs, mark))
  meaning.filter(token => not halves.has(token)).map(token => token.typed()).join("")
}

// A line break parts two words, unless it's after a hyphen that splits one.
fn on_one_line(meaning: Str) -> Text {
  (first, rest) = meaning.cut('\n')
  var text = Text(first)
  for line in (rest else return text).split('\n') {
    text = with_next_line(text.trim_end(), line.trim_start())
  }

  text
}

fn with_next_line(text: Str, line: Str) -> Text {
  next = line.chars.list().first() else return text
  if text.is_empty() { return line }

  match join_in_meaning(text, next) {
    :apart => "{text} {line}"
    :hyphenated => "{text}{line}"
    :mended => "{text.trim_suffix("-")}{line}"
  }
}
