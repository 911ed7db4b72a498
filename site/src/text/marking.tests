import ../helpers { typed_from, with_caret, without_caret }
import ./pairing { stray_signs }

fn toggle(shown: Str, mark: Mark) -> Text {
  (source, selection) = without_caret(shown)
  with_caret(toggled(source, selection, mark) else panic("refused"))
}

test "a selection is marked, without the spaces at its ends" {
  expect toggle("I* shall *go", :crossed) == "I ~shall~* go"
  expect toggle("café *olé\nso*", :added) == "café ^olé\nso^*"
}

test "a marked selection is unmarked, and a partly marked one is joined up" {
  expect toggle("I *~shall~* go", :crossed) == "I shall* go"
  expect toggle("~a *b* c~", :crossed) == "~a ~b~* c~"
  expect toggle(`*a {b*c} d`, :doubtful) == `{a b*c} d`
}

test "with no selection, a mark is begun, stepped out of, or dropped if it's empty" {
  expect toggle("I *", :doubtful) == `I {*}`
  expect toggle("I ~shall*~ go", :crossed) == "I ~shall~* go"
  expect toggle("I ~*~ go", :crossed) == "I * go"
}

test "with the caret in the middle of a mark, that mark comes off" {
  expect toggle("~a~ ~sh*all not~ ~b~", :crossed) == "~a~ shall not* ~b~"
}

test "the caret goes past a meaning, unless it was in that" {
  expect toggle("*yr*<your> son", :crossed) == "~yr~<your>* son"
  expect toggle("~y*r~<your> son", :crossed) == "yr<your>* son"
  expect toggle("*yr<yo*ur> son", :added) == "^yr<yo^ur>* son"
  expect toggle("*yr*<your son", :crossed) == "~yr~*<your son"
  expect toggle("yr<y*ou*r> son", :doubtful) == `yr<y{ou}*r> son`
}

test "a guess that's marked takes what was seen along with it" {
  expect toggle("ho[*m*]⟪··⟫e", :crossed) == "ho~[m]⟪··⟫~*e"
  expect toggle("*a ho[m]⟪··⟫e too*", :crossed) == "~a ho[m]⟪··⟫e too~*"
}

test "a stray mark stops no marking that leaves it alone, and can itself be taken off" {
  expect toggle("a] *b* <c", :crossed) == "a] ~b~* <c"
  expect toggle("~a *b* c", :doubtful) == `~a {b}* c`
  expect toggle("a ~b* c", :crossed) == "a b c*"
}

test "a mark runs over the notes and page turns in a selection, and leaves them as they are" {
  expect toggle("*a |b~.|\n#\n|c|\nd*|e|", :crossed) == "~a |b~.|\n#\n|c|\nd~|e|*"
  expect toggle("*~a |b|\n#\nd~*", :crossed) == "a |b|\n#\nd*"
  expect toggle("~a\n#\n*b*~", :crossed) == "~a\n#\n~b*"
}

test "no mark is put beside a page turn's note, where it would undo the turn" {
  expect toggle("*a\n|b| #\nc*", :crossed) == "~a\n|b| #\nc~*"
  expect toggle("~a\n# |b|\n*c*~", :crossed) == "~a\n# |b|\n~c*"
}

test "the writer's # doesn't turn the page when a mark comes off it" {
  expect toggle("a\n~*#*~\nb", :crossed) == "a\n\\#*\nb"
  expect toggle("a\n~*#*~ |b|", :crossed) == "a\n\\#* |b|"
}

test "a mark after a backslash isn't swallowed by it" {
  expect toggle(`a\*b*`, :crossed) == `a\\~b~*`
}

test "no sign is put in a note, or looked for in one" {
  expect toggle("a |b*~| c", :crossed) == "a |b~|~*~ c" and toggle("|~| *", :crossed) == "|~| ~*~"
}

fn note(shown: Str) -> Text {
  (source, selection) = without_caret(shown)
  with_caret(noting(source, selection.end))
}

test "a note is begun, stepped out of, closed, or dropped if it's empty" {
  expect note("ho*me") == "ho|*|me" and note("*") == "|*|" and note("|a|*|b|") == "|a||*||b|"
  expect note("a |b*c| d") == "a |bc|* d" and note("a |bc*") == "a |bc|*"
  expect note("a |*| d") == "a * d" and note(`|\|*|`) == `|\||*`
}

test "it's begun clear of a page turn or a backslash" {
  expect note(each("a\n*#\nb", "a\n#*\nb")) == "a\n#\n|*|\nb" and note("#\n*b") == "#\n|*|b"
  expect note(`a\*.b`) == `a\.|*|b` and note(`a\*b`) == `a\\|*|b`
}

fn turn_page(shown: Str) -> Text {
  (source, selection) = without_caret(shown)
  with_caret(with_page_turn(source, selection.end))
}

test "the page is turned between two lines" {
  expect turn_page("one*") == "one\n#\n*" and turn_page("one\n*") == "one\n#\n*"
  expect turn_page(each("o*ne\ntwo", "one*\ntwo", "one\n*two")) == "one\n#\n*two"
  expect turn_page("*") == "#\n*" and turn_page("a\n#*") == "a\n#\n#\n*"
}

test "an unread letter replaces the selection" {
  (source, selection) = without_caret("hous*x*.")
  expect with_caret(with_unread_letter(source, selection)) == "hous·*."
}

const any_notation: List<Text> = [
  "a",
  "B",
  ".",
  "·",
  " ",
  "\n",
  "-",
  "\\",
  "~",
  "^",
  "\{",
  "}",
  "[",
  "]",
  "<",
  ">",
  "a<b>",
  "⟪",
  "⟫",
  "|",
  "|a~|",
  "#",
  "\n#\n",
  "\n|a| # |b|\n",
]

// Each aside's characters, with the writer's between them as blanks.
fn asides_of(source: Str) -> List<Char?> {
  notation.parse_with_asides(source)
    .map(glyph => if glyph.is_writers() { none } else { some(glyph.char()) })
}

test "marking any stretch of any text changes that mark and nothing else" (
  picks: List<u8>,
  a: u8,
  b: u8,
) {
  source = typed_from(any_notation, picks)
  glyphs = parse(source)
  if glyphs.is_empty() { return }
  (start, end) = (glyphs[a % glyphs.size].token.at, glyphs[b % glyphs.size].token.end())
  if glyph_range(glyphs, Selection { start, end }) is none { return }

  mark = each(Mark.crossed, Mark.added, Mark.doubtful)
  strays = stray_signs(source, except: mark)
  change = toggled(source, Selection { start, end }, mark) else {
    expect not strays.is_empty()
    return
  }

  selected = glyphs.filter(glyph => start <= glyph.token.at < end and not glyph.char().is_space())
  expect selected.all(glyph => glyph.pen.is_meaning)
    or not pen_at(change.text, change.caret).is_meaning
  expect stray_signs(change.text, except: mark) == strays
  expect asides_of(change.text) == asides_of(source)
  expect parse(change.text).map(glyph => (glyph.char(), glyph.pen.having(mark, false)))
    == glyphs.map(glyph => (glyph.char(), glyph.pen.having(mark, false)))
}

test "neither Page nor Note changes what the writer wrote, wherever the caret is" (
  picks: List<u8>,
  stop: u8,
) {
  before = typed_from(any_notation, picks.first_items(stop % 8))
  source = typed_from(any_notation, picks)
  if stray_signs(source).has('|') { return }

  // A note on an empty line takes the place of that line.
  (start, end) = line_at(source, before.size)
  is_note = each(false, true)
  if is_note and written_in(source[start..end]).is_empty() { return }

  typed = if is_note { with_lone_dot_escaped(source, before.size) } else { source }
  change = if is_note { noting(typed, before.size) } else { with_page_turn(typed, before.size) }
  expect written_in(change.text) == written_in(typed)
  expect stray_signs(change.text) == stray_signs(typed)
}

// A note decides how a dot is read if that's straight after it, with no letter on either side.
fn with_lone_dot_escaped(source: Str, caret: Int) -> Text {
  glyphs = parse(source)
  at = glyphs.partition_point(glyph => glyph.token.at < caret)
  dot = glyphs.get(at) else return source
  if dot.token.char != '.' or dot.token.is_escaped { return source }

  next = glyphs[at + 1..].first_where(glyph => not glyph.pen.is_meaning)
  is_alone =
    (glyphs.get(at - 1)?.char().is_space() else true) and (next?.char().is_space() else true)
  if is_alone { "{source[..dot.token.at]}\\{source[dot.token.at..]}" } else { source }
}

test "such a dot is a full stop once the note is begun, and unread if it's dropped" {
  begun = noting("a . b", 2)
  expect begun.text == "a ||. b" and not parse(begun.text)[2].is_unread
  expect parse(noting(begun.text, begun.caret).text)[2].is_unread
}

fn written_in(source: Str) -> List<(Char, Bool, Pen)> {
  parse(source).filter(glyph => not glyph.char().is_space()).map(rewrite.sense)
}
