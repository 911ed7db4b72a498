import ../helpers { without_caret }
import ./tray_steps { open_queries }

// The word that's current at the caret.
fn current(shown: Str) -> Text? {
  (source, selection) = without_caret(shown)
  query = try at_caret(open_queries(source), source, selection.end)
  Text(source[query.start..query.end])
}

test "a word counts once, by the most pressing thing about it" {
  expect tally(open_queries(`sure yr<your> {a}..b c..d {e}f [g]{h} [i].j`))
    == "3 unread · 1 doubtful · 1 guessed"
  expect tally(open_queries("ho[m]⟪··⟫e ho⟪··⟫e")) == "1 unread · 1 guessed"
  expect tally(open_queries("all sure")) == ""
}

test "the current word is the one at the caret, or else the last before it on its line" {
  expect current("a..b c.*.d") == "c..d" and current("a..b *c..d") == "c..d"
  expect current("a..b and* c..d") == "a..b" and current("a..b\nand* c..d") == "c..d"
  expect current("a..b\nand*\nc..d") is none
}

test "a crossing-out inside a word can be reached" {
  expect current("w..l~.*.~k") == ".." and current("w*..l~..~k") == "w..l~..~k"
}

test "stepping goes round, and passes over guesses" {
  found = open_queries("a..b [c] d..e")
  expect next_after(found, 0)?.start == 9 and next_after(found, 9)?.start == 0
  expect previous_before(found, 9)?.start == 0 and previous_before(found, 0)?.start == 9
  expect next_after(open_queries("[c]"), 0) is none
}
