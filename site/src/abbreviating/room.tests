import ../helpers { picked, typed_from, with_caret, without_caret }
import ./button

// A press, in a letter that has no meaning to fill in.
fn spell_out(shown: Str) -> Text {
  (source, selection) = without_caret(shown)
  with_caret(button.press(source, selection.end, []) else panic("refused"))
}

test "an abbreviation gets room for its meaning after its last letter" {
  expect spell_out("re*cd, and") == "recd<*>, and"
  expect spell_out("Mr.* Hale") == "Mr.<*> Hale" and spell_out("*w^ch^") == "w^ch^<*>"
  expect spell_out("re*cd<received>") == "recd<*received>"
  expect spell_out("recd<rec*eived> it") == "recd<received>* it"
  expect spell_out("recd<*>") == "recd*" and spell_out("yr<your*") == "yr<your>*"
}

test "that room is at the end of the word, even one with gaps, and not past a dash" {
  expect [spell_out("re*c..d it"), spell_out("r*e-\ncd it"), spell_out("y*r—and")]
    == ["rec..d<*> it", "re-\ncd<*> it", "yr<*>—and"]
}

test "nor is it in the middle of a number" {
  expect [spell_out("*1,000lbs, so"), spell_out("May *1,2nd")]
    == ["1,000lbs<*>, so", "May 1<*>,2nd"]
  expect [spell_out("*1,11· a"), spell_out("*1,11[1] a")] == ["1,11·<*> a", "1,11[1]<*> a"]
}

test "no meaning is put in a note, or looked for in one" {
  expect spell_out("yr|r* <raised>| son") == "yr|r <raised>|<*> son"
  expect spell_out("y*r|<| son") == "yr|<|<*> son" and spell_out("yr<y*o|>|ur>") == "yr<yo|>|ur>*"
  expect spell_out("r*e-\n#\ncd it") == "re-\n#\ncd<*> it"
}

const word_parts: List<Text> = [
  "a",
  "..b",
  "·",
  `{c}`,
  "[d e]",
  "[m]⟪rn⟫",
  "^f^",
  "'g",
  "-\n h",
  "~,~i",
]

const word_ends: List<Text> = ["", " a", "\na", ". A", ", a", "-a", "—a", "…a", "»", ": a"]

test "wherever the caret is in a word, its meaning goes straight after it" (
  picks: List<u8>,
  stop: u8,
  ending: u8,
) {
  start = "so a" + typed_from(word_parts, picks.first_items(stop % 4))
  rest = typed_from(word_parts, picks[min(stop % 4, picks.size)..])
  after = picked(word_ends, ending)
  expect spell_out("{start}*{rest}{after}") == "{start}{rest}<*>{after}"
}
