import ../helpers { typed_from }
import ../suggesting/words
import ../text/traces
import ./plain_text { plain_text }

fn copy_of(source: Str) -> Text { plain_text(faithful_copy(notation.parse(source))) }

test "spelling, spacing and line breaks are left alone" {
  text = "  My deare Frend,\n\nI shal   come to-\nmorrow & ſtay.\n"
  expect copy_of(text) == text
  expect copy_of("") == ""
}

test "crossings-out, additions, doubts and gaps all show" {
  expect copy_of(`I ~shall~ ^may^ {co}me ho..e`) == "I ⟦shall⟧ \\may/ c\u{323}o\u{323}me ho··e"
  expect copy_of("^not ~ever~^ ~a\nb~") == "\\not ⟦ever⟧/ ⟦a⟧\n⟦b⟧"
}

test "an abbreviation stays as it was written" {
  expect copy_of("recd<received> yr<your\nown> letter") == "recd yr\n letter"
}

test "supplied letters are bracketed, on each line that they reach" {
  expect copy_of("ho[u][s]e [my\ndear] ~h[a]d~ [never closed")
    == "ho[us]e [my]\n[dear] ⟦h[a]d⟧ [never closed]"
}

test "a guess shows in place of what was seen, which comes back if the guess is deleted" {
  expect copy_of("ho[m]⟪··⟫e ho[m]-\n⟪·⟫e") == "ho[m]e ho[m]-\ne"
  expect copy_of("h[]⟪·n⟫e") == "h·n\u{323}e"
}

test "a guess in one word doesn't hide the letters of another" {
  expect copy_of("ho⟪·⟫e [well]-⟪·⟫own [a],⟪·⟫e [a]'⟪·⟫") == "ho·e [well]-·own [a],·e [a]'·"
  expect copy_of("~[a]~ long-lost ~⟪·⟫e~ [a]-\n\n⟪·⟫") == "⟦[a]⟧ long-lost ⟦·e⟧ [a]-\n\n·"
}

test "the writer's own brackets can't be taken for an editor's" {
  expect copy_of(`\[aside\]`) == "［aside］"
}

test "any text without notation comes back as it was" (text: Text) {
  plain = notation.text_of(
    text.chars.list().filter(char => notation.is_ordinary(char) and char is not '.' | '#' | '|')
  )
  expect copy_of(plain) == plain
}

const pieces: List<Text> = ["a", "[m]", "⟪r⟫", "⟪·⟫", " ", "-", "\n", "-\n", ",", "'", "~"]

test "a word that has letters hidden always shows a guess" (picks: List<u8>) {
  glyphs = notation.parse(typed_from(pieces, picks))
  for word in words.words_of(traces.traces_of(glyphs)) {
    own = word.glyphs(glyphs)
    if own.any(glyph => glyph.is_replaced()) { expect own.any(glyph => glyph.role() is :supplied) }
  }
}
