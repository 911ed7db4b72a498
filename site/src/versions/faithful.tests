import ../helpers { typed_from }
import ../suggesting/words
import ../text/traces
import ./plain_text { plain_text }

fn copy_of(source: Str) -> Text {
  plain_text(faithful_copy(notation.parse_with_asides(source)))
}

test "spelling, spacing and line breaks are left alone" {
  text = "  My deare Frend,\n\nI shal   come to-\nmorrow & ſtay.\n"
  expect copy_of(text) == text
  expect copy_of("") == ""
}

test "crossings-out, additions, doubts and gaps all show" {
  expect copy_of(`I ~shall~ ^may^ {co}me ho..e`) == "I ⟦shall⟧ \\may/ c\u{323}o\u{323}me ho··e"
  expect copy_of("^not ~ever~^ ~a\nb~") == "\\not ⟦ever⟧/ ⟦a⟧\n⟦b⟧"
}

test "an abbreviation stays as it was written" {
  expect copy_of("recd<received> yr<your\nown> letter") == "recd yr\n letter"
}

test "supplied letters are bracketed, on each line that they reach" {
  expect copy_of("ho[u][s]e [my\ndear] ~h[a]d~ [never closed")
    == "ho[us]e [my]\n[dear] ⟦h[a]d⟧ [never closed]"
}

test "a guess shows in place of what was seen, which comes back if the guess is deleted" {
  expect copy_of("ho[m]⟪··⟫e ho[m]-\n⟪·⟫e") == "ho[m]e ho[m]-\ne"
  expect copy_of("h[]⟪·n⟫e") == "h·n\u{323}e"
}

test "a guess in one word doesn't hide the letters of another" {
  expect copy_of("ho⟪·⟫e [well]-⟪·⟫own [a],⟪·⟫e [a]'⟪·⟫") == "ho·e [well]-·own [a],·e [a]'·"
  expect copy_of("~[a]~ long-lost ~⟪·⟫e~ [a]-\n\n⟪·⟫") == "⟦[a]⟧ long-lost ⟦·e⟧ [a]-\n\n·"
}

test "the writer's own brackets can't be taken for an editor's" {
  expect copy_of(`\[aside\]`) == "［aside］"
}

test "each page is headed, if there are several" {
  expect copy_of("one\n#\n  # \nthr.e\n\\#\n# 5")
    == "⟨page 1⟩\none\n⟨page 2⟩\n⟨page 3⟩\nthr·e\n#\n# 5"
  expect copy_of("#") == "⟨page 1⟩\n⟨page 2⟩" and copy_of("a #") == "a #"
  expect copy_of("~[a\n#\nb]~") == "⟨page 1⟩\n⟦[a]⟧\n⟨page 2⟩\n⟦[b]⟧"
}

test "a page turn's notes come after its heading, whichever side of the # they're on" {
  expect copy_of("a\n{each("# |b| |c|", "|b|#|c|", " |b||c|  # ")}\nd")
    == "⟨page 1⟩\na\n⟨page 2⟩ ⟨b⟩ ⟨c⟩\nd"
  expect copy_of("|a| #") == "⟨page 1⟩\n⟨page 2⟩ ⟨a⟩" and copy_of("# 5 |a|") == "# 5 ⟨a⟩"
}

test "every other note is just where it was typed" {
  expect copy_of("he had |seal torn... 2 words?| and\n|blot| will write.|faint| Adieu")
    == "he had ⟨seal torn... 2 words?⟩ and\n⟨blot⟩ will write.⟨faint⟩ Adieu"
  expect copy_of("my ho.|blot|.e, yr|r raised|<your> ~old |inked over| cart~ son")
    == "my ho·⟨blot⟩·e, yr⟨r raised⟩ ⟦old ⟨inked over⟩ cart⟧ son"
  expect copy_of("yr<yo|a|ur>\n  |b| |c|\n[m]⟪r|d|n⟫") == "yr⟨a⟩\n  ⟨b⟩ ⟨c⟩\n[m]⟨d⟩"
}

test "a note reads as it was typed, and nothing in it is supplied or doubtful" {
  expect copy_of(`|~a~ {b} <c> ^d \. \| # e..|`) == `⟨~a~ {b} <c> ^d \. | # e..⟩`
  expect copy_of(`[a|[sic]|b] {c|d|}`) == "[a]⟨［sic］⟩[b] c\u{323}⟨d⟩"
}

test "any text without notation comes back as it was" (text: Text) {
  plain = notation.text_of(
    text.chars.list().filter(char => notation.is_ordinary(char) and char is not '.' | '#' | '|')
  )
  expect copy_of(plain) == plain
}

const guesses_and_what_was_seen: List<Text> = [
  "a", "[m]", "⟪r⟫", "⟪·⟫", " ", "-", "\n", "-\n", ",", "'", "~",
]

test "a word that has letters hidden always shows a guess" (picks: List<u8>) {
  glyphs = notation.parse(typed_from(guesses_and_what_was_seen, picks))
  for word in words.words_of(traces.traces_of(glyphs)) {
    own = word.glyphs(glyphs)
    if own.any(glyph => glyph.is_replaced()) { expect own.any(glyph => glyph.role() is :supplied) }
  }
}
