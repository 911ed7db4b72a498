import ../helpers { typed_from }

// Each character's part as one sign, with "w" for the writer's and a number for a turn to that
// page.
fn parts(source: Str) -> Text {
  sorted_out(notation.tokens(source.chars.list()))
    .map(token => match token.part {
      :writers => "w"
      :turn(page) => "{page}"
      :note_opener => "("
      :note => "n"
      :note_closer => ")"
      :spacing => "_"
      :stray_bar => "!"
    })
    .join("")
}

test "a line with only # on it turns the page" {
  expect parts("a\n#\n \t# \nb\n#") == "ww2233333ww4"
  expect parts("#") == "2" and parts("") == ""
}

test "so does one with notes beside its #" { expect parts("a\n# |b|\n|#|#||") == "ww22(n)2(n)3()" }

test "any other # is the writer's" {
  expect parts(each("# 5", "##", `\#`, "a #", "~#~", "# #")).chars.all(char => char == 'w')
  expect parts("# 5 |a|") == "wwww(n)" and parts("#|a|#") == "w(n)w" and parts("|#|") == "(n)"
  expect parts("#~|a|~") == "ww(n)w" and parts("# |a| |") == "ww(n)w!"
}

test "a note opens and closes on one line" {
  expect parts("a|b c|d||e") == "w(nnn)w()w"
  expect parts("a |b\nc| d") == "ww!www!ww" and parts("|a|b|c") == "(n)w!w"
  expect parts(`a\|b |c\|d| \\|e|`) == "wwww(nnn)ww(n)"
}

test "a line with only notes on it isn't the writer's" {
  expect parts("a\n |b| |c|\nd") == "ww_(n)_(n)_w"
  expect parts("~|b|~\n") == "w(n)w_" and parts("|b| c\n") == "(n)www"
  expect parts("|b| |\n") == "(n)w!w"
}

test "no sign means anything in a note, and no note changes a dot inside a word" {
  glyphs = notation.parse("a|~[..<|b write.|faint| ho.|x|.e l.|X|tter")
  expect notation.text_of(glyphs.map(glyph => glyph.char())) == "ab write. ho··e l·tter"
  expect glyphs.all(glyph => glyph.is_unread or glyph.role() is :certain)
  expect glyphs.all(glyph => not glyph.pen.is_crossed)
}

test "an aside is where it was typed, and is crossed out or added along with the text round it" {
  glyphs = notation.parse_with_asides("[a~|b|^]~|c|^\n#")
  expect notation.text_of(glyphs.map(glyph => glyph.char())) == "a|b||c|\n#"
  expect glyphs.map(glyph => (glyph.pen.is_crossed, glyph.pen.is_added))[2..=5]
    == [(true, false), (true, false), (false, true), (false, true)]
  expect glyphs[1..].all(glyph => glyph.role() is :certain)
}

// Reads the rules off the text, a line at a time.
fn writers_text(source: Str) -> Text {
  var text = ""
  lines = source.split('\n').list()
  for i, line in lines {
    pieces = line.split('|').list()
    var own = ""
    for j, piece in pieces {
      if j % 2 == 0 or j == pieces.size - 1 { own.add(piece) }
    }

    has_only_notes = pieces.size > 1 and own.is_blank()
    if pieces.size % 2 == 1 and (own.trim() == "#" or has_only_notes) { continue }
    text.add(if i + 1 < lines.size { "{own}\n" } else { own })
  }

  text
}

test "the writer's text is all that isn't a note or a page turn" (picks: List<u8>) {
  source = typed_from(["a", " ", "\n", "\n", "#", "|", "|a|"], picks)
  expect notation.text_of(notation.parse(source).map(glyph => glyph.char())) == writers_text(source)
}
