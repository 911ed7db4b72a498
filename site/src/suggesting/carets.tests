import ../helpers { picked, with_caret, without_caret }
import ../text/pairing
import ./guesses { own_guess, with_guess }
import ./tray_steps { open_queries, open_words, tried_in_tray }

// The guess is at the first word that has more than one letter.
fn caret_after_guess(shown: Str, typed: Str) -> Text {
  (source, selection) = without_caret(shown)
  candidates = open_words(source)
  number = candidates.find_where(word => word.places.size > 1) else panic("no word")
  guess = own_guess(candidates[number], typed) else panic("it doesn't fit")
  with_caret(tried_in_tray(source, number, guess, caret: selection.end) else panic("refused"))
}

test "the caret leaves a mark that no longer reaches the word's end, and passes a meaning" {
  (before, after) = each(
    (`{a ho..e*} b`, `{a ho}[m]⟪··⟫{e*} b`),
    (`{a ho..*} b`, `{a ho}[me]* b`),
    ("^h*^o.. b", "^h^o[me]* b"),
    ("^~ho..~*^ b", "^~ho[me]~*^ b"),
    ("ho[p*e] b", "ho[me]* b"),
    ("*ho..<house> b", "ho[me]<house>* b"),
    ("ho..*<house> b", "ho[me]<house>* b"),
    ("ho..<*> b", "ho[me]<*> b"),
  )

  expect caret_after_guess(before, "home") == after
}

// What may be typed before the word and after it.
const nestings: List<(Text, Text)> = [
  ("", ""),
  ("~", "~"),
  ("^", "^"),
  ("\{", "}"),
  ("~a ", " b~"),
  ("", "|n|"),
  ("", "^^"),
  ("", "~b~"),
]

test "after a guess, the caret is in the marks that it was in, and ready to step out of them" (
  layers: List<u8>,
  kind: u8,
  ending: u8,
) {
  var source = picked(["ho..e", "ho..", "·ome", "ho[p]e", "ho[p]⟪··⟫", "a.\{Bc}"], kind)
    + picked(["", "", "<>", "<home>"], ending)
  for pick in Set.of(layers.first_items(3).map(it => it % nestings.size)) {
    source = nestings[pick].0 + source + nestings[pick].1
  }

  source += picked(["", " a", "<home> a", ",~a.~"], ending / 4)
  number = open_words(source).find_last_where(word => word.places.size > 1) else return
  query = open_queries(source)[number]
  guess = own_guess(query.word, each("home", "me", "homeb")) else return
  wanted = with_guess(notation.parse(source), query.word, guess)
  last = query.word.glyphs(wanted).last() else panic("an empty word")
  if not pairing.strays(source).is_empty() { return }

  for caret in notation.typed_in(source).map(token => token.end()).filter(it => it > query.start) {
    change = tried_in_tray(source, number, guess, caret: caret) else panic("refused")
    (was, now) = (pen_at(source, caret), pen_at(change.text, change.caret))
    expect now.is_meaning == (was.is_meaning and caret >= query.end)
    expect not (now.is_supplied or now.is_seen)
    for mark in [Mark.crossed, Mark.added, Mark.doubtful] {
      if was.has(mark) and last.pen.has(mark) { expect now.has(mark) }
      if caret >= query.end and mark is not :doubtful { expect now.has(mark) == was.has(mark) }
    }

    // The buttons step out of a mark only if its sign comes next.
    for sign in ["~", "^", ">"] {
      is_at_end = caret >= query.end and not (was.is_supplied or was.is_seen or was.is_doubtful)
      if is_at_end and source[caret..].starts_with(sign) {
        expect change.text[change.caret..].starts_with(sign)
      }
    }
  }
}
