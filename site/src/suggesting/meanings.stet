// The meanings that a letter's abbreviations have been given.
import ../text/joins { comes_before_word, with_numbers_joined }
import ../text/marks { Mark }
import ../text/notation { Glyph, Token, count_before, text_of }
import ../text/pairing
import ../versions/reading { running_text }

// An abbreviation as the copy shows it, with its meaning as that's typed. `at` is the byte of the
// <.
pub data Use { written: Text, meaning: Text, at: Int }

// Each abbreviation that has a meaning, and isn't crossed out.
pub fn uses_in(source: Str) -> List<Use> {
  if not source.has('<') { return [] }

  sheet = Sheet(source)
  own = notation.typed_in(source).filter(token => token.is_writers())
  var uses = List<Use>()
  var opener: Int? = none
  for i, token in own {
    if not token.is_mark() { continue }
    if token.char == '<' { opener = i }
    if token.char != '>' { continue }

    opens = opener.take() else continue
    at = own[opens].at
    written = sheet.word_before(at)
    if not written.is_empty() and sheet.reads_anything(at, token.at) {
      uses.push(Use { written, meaning: on_one_line(self_contained(own[opens + 1..i])), at })
    }
  }

  uses
}

// The abbreviation that a meaning at that byte would be for. After a hyphen that ends a line,
// that's the whole word if it's one of the `known` ones, and otherwise the part that's on its own
// line.
pub fn abbreviation_at(source: Str, byte: Int, known: [Use]) -> Text {
  sheet = Sheet(source)
  whole = sheet.word_before(byte)
  is_known = known.any(use => unsplit(use.written) == unsplit(whole))
  if is_known { whole } else { characters(word_ending_at(sheet.seen, byte)) }
}

fn unsplit(written: Str) -> List<Char> {
  written.chars.list().filter(char => char != '-' and not char.is_space())
}

// The writer's text as it's `seen` on the page, and as it's `running` in the reading version.
type Sheet { seen: List<Glyph>, running: List<Glyph> }

fn Sheet.new(source: Str) -> Sheet {
  glyphs = notation.parse(source)
  Sheet {
    seen: with_numbers_joined(glyphs).filter(glyph => not glyph.is_replaced()),
    running: running_text(glyphs),
  }
}

// What the copy shows of the word that ends at that byte. It takes in any letters that are crossed
// out, and any on an earlier line that the reading version joins to it.
fn Sheet.word_before(self, byte: Int) -> Text {
  unbroken = word_ending_at(@seen, byte).first() else return ""
  start = min(unbroken.token.at, word_ending_at(@running, byte).first()?.token.at else byte)
  characters(@seen[count_before(@seen, start)..count_before(@seen, byte)])
}

// Whether the reading version has more than spaces from between the two bytes.
fn Sheet.reads_anything(self, from: Int, to: Int) -> Bool {
  @running[count_before(@running, from)..count_before(@running, to)].any(
    glyph => not glyph.char().is_space()
  )
}

fn word_ending_at(glyphs: [Glyph], byte: Int) -> [Glyph] {
  before = glyphs[..count_before(glyphs, byte)]
  last = before.find_last_where(glyph => glyph.pen.is_meaning or comes_before_word(glyph))
  before[(last else -1) + 1..]
}

fn characters(glyphs: [Glyph]) -> Text {
  text_of(glyphs.filter(glyph => not glyph.pen.is_meaning).map(glyph => glyph.char()))
}

// Leaves out any mark whose other half is outside the meaning, as in "^yr<yo^ur>".
fn self_contained(meaning: [Token]) -> Text {
  signs = meaning.filter(token => token.is_mark())
  halves = Mark.all.flat_map(mark => pairing.unpaired(signs, mark))
  meaning.filter(token => not halves.has(token)).map(token => token.typed()).join("")
}

// A line break parts two words, unless it's after a hyphen that splits one.
fn on_one_line(meaning: Str) -> Text {
  (first, rest) = meaning.cut('\n')
  var text = Text(first)
  for line in (rest else return text).split('\n') {
    text = run_together(text.trim_end(), line.trim_start())
  }

  text
}

fn run_together(before: Str, after: Str) -> Text {
  next = after.chars.list().first() else return before
  if before.is_empty() { return after }
  if not before.ends_with("-") or before.ends_with(" -") { return "{before} {after}" }

  keeps_hyphen = before.ends_with(`\-`) or notation.is_numeral(next)
  "{if keeps_hyphen { before } else { before.trim_suffix("-") }}{after}"
}
