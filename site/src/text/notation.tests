import ../helpers { typed_from }

// Each glyph's role as one letter: certain, doubtful, unread or supplied.
fn roles(source: Str) -> Text {
  parse(source).map(glyph => Text(glyph.role().name.first_bytes(1))).join("")
}

fn shown(source: Str) -> Text { text_of(parse(source).map(glyph => glyph.char())) }

test "marks give the letters inside them a role, and aren't letters themselves" {
  expect shown(`a{b}[c]..d<e>`) == "abc··de"
  expect roles(`a{b}[c]..d<e>`) == "cdsuucs"
}

test "marks nest and overlap" {
  glyphs = parse("a~b^c~d^e")
  expect glyphs.map(glyph => glyph.pen.is_crossed) == [false, true, true, false, false]
  expect glyphs.map(glyph => glyph.pen.is_added) == [false, false, true, true, false]
  expect roles(`{a[b].c}`) == "dsud"
}

test "a guess that runs over a line's end is still a guess" { expect roles("[a\nb]c") == "scsc" }

test "a backslash makes a sign stand for itself, and is kept anywhere else" {
  expect shown(`\[a\] \~ \\ a\b \`) == `[a] ~ \ a\b \`
  expect roles(`\[a\]`) == "ccc"
}

test "a dot inside a word or beside another dot is an unread letter" {
  expect shown("l.tter ho..e .ouse ho... 18..") == "l·tter ho··e ·ouse ho··· 18··"
  expect shown(`h.{r}e h.~e~ h.[s]e h.[S] h.·e`) == "h·re h·e h·se h·S h··e"
}

test "so is a dot that begins a word, or is one" {
  expect shown(".") == "·" and shown("in .847, as . wrote") == "in ·847, as · wrote"
}

test "any other dot is a full stop" {
  text = each("Mr. Hale.", "P.S. Write", "at 5.30", "6 a.m., i.e. early", "end.\nand")
  expect shown(text) == text
}

test "so is one between a note and a space or the line's end, whatever marks are round them" {
  expect shown(each("a |b|. c", "a |b||b|.|b| c", "a ~|b|~. c", `a |b|{.} c`)) == "a . c"
  expect shown("|b|.\n|b|.") == ".\n." and shown("a. |b|. c") == "a. . c"
  expect shown("a |b|.<> c") == "a . c"
}

test "any other dot after a note is read as it would be without the note" {
  expect shown("a |b|.ouse |b|.. |b|., |b|· |b| . |b|.[c]") == "a ·ouse ·· ·, ·  · ·c"
  expect shown(each("ho.|b|. c", "ho.|b||b|. c", "ho.^|b|^. c")) == "ho·· c"
  expect shown(each("a\n|b|\n. c", "a\n^|b|^\n. c", "a\n#\n. c")) == "a\n· c"
}

test "either reading of a dot can be insisted on" {
  expect shown(`hous·. o\.clock ho..\.`) == "hous·. o.clock ho··."
  expect roles(`\·`) == "c"
  expect shown("inst.<instant>") == "inst.instant"
}

test "each glyph knows where it was typed" (source: Text) {
  for glyph in parse(source) {
    token = glyph.token
    expect source[token.at..token.end()] == "{if token.is_escaped { "\\" } else { "" }}{token.char}"
  }
}

test "a transcription from before ⟪ and ⟫ were signs reads as it did" (picks: List<u8>) {
  old_notation: List<Text> = ["a", ".", " ", "\\", "[", "]", "⟪", "⟫"]
  source = typed_from(old_notation, picks)
  upgraded = with_seen_signs_escaped(source)

  // They were read as « and » still are.
  alike = source.replace("⟪", "«").replace("⟫", "»")
  expect shown(upgraded).replace("⟪", "«").replace("⟫", "»") == shown(alike)
  expect roles(upgraded) == roles(alike)
  expect with_seen_signs_escaped(alike) == alike
}

test "a transcription from before # and | were signs reads as it did" (picks: List<u8>) {
  old_notation: List<Text> = ["a", ".", " ", "\n", "\\", "[", "]", "⟪", "#", "|"]
  source = typed_from(old_notation, picks)
  upgraded = with_aside_signs_escaped(source)

  // They were read as % and * still are.
  alike = source.replace("#", "%").replace("|", "*")
  expect shown(upgraded).replace("#", "%").replace("|", "*") == shown(alike)
  expect roles(upgraded) == roles(alike)
  expect with_aside_signs_escaped(alike) == alike
}
