import ../helpers { without_caret }

fn found_in(source: Str) -> List<Query> {
  glyphs = notation.parse(source)
  queries_in(glyphs, words.words_of(traces.traces_of(glyphs)))
}

// The word that's current at the caret.
fn current(shown: Str) -> Text? {
  (source, selection) = without_caret(shown)
  query = try at_caret(found_in(source), source, selection.end)
  Text(source[query.start..query.end])
}

test "a word counts once, by the most pressing thing about it" {
  expect tally(found_in(`sure yr<your> {a}..b c..d {e}f [g]{h} [i].j`))
    == "3 unread · 1 doubtful · 1 guessed"
  expect tally(found_in("ho[m]⟪··⟫e ho⟪··⟫e")) == "1 unread · 1 guessed"
  expect tally(found_in("all sure")) == ""
}

test "the current word is the one at the caret, or else the last before it on its line" {
  expect current("a..b c.*.d") == "c..d" and current("a..b *c..d") == "c..d"
  expect current("a..b and* c..d") == "a..b" and current("a..b\nand* c..d") == "c..d"
  expect current("a..b\nand*\nc..d") is none
}

test "a crossing-out inside a word can be reached" {
  expect current("w..l~.*.~k") == ".." and current("w*..l~..~k") == "w..l~..~k"
}

test "stepping goes round, and passes over guesses" {
  found = found_in("a..b [c] d..e")
  expect next_after(found, 0)?.start == 9 and next_after(found, 9)?.start == 0
  expect previous_before(found, 9)?.start == 0 and previous_before(found, 0)?.start == 9
  expect next_after(found_in("[c]"), 0) is none
}
