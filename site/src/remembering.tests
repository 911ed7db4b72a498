// The Abbreviation button fills in a meaning that has been given before.
import test_tabs { BrowserTab, css }
import ./helpers {
  backed_up, editor, faithful_lines, first_visit, keep_typing, paragraphs, restore_from, turn_to,
  write_letter,
}

with test_tabs

const abels_letter = "I recd<received> yr<your> note"

fn after_pressing(tab: BrowserTab, text: Str) -> Text {
  tab.type(editor(), text)
  tab.click("Abbreviation")
  tab.value(editor())
}

test "the button or its key fills in the writer's meaning, and a second press steps out" {
  is_by_key = each(false, true)
  tab = first_visit()
  write_letter(tab, "Abel", "To Tom", abels_letter)
  write_letter(tab, "Abel", "To Jane", "and yr")
  for _ in 0..2 {
    if is_by_key { tab.press("ctrl+e") } else { tab.click("Abbreviation") }
    expect tab.value(editor()) == "and yr<your>"
  }

  keep_typing(tab, " son")
  expect tab.value(editor()) == "and yr<your> son"
  expect faithful_lines(tab) == ["and yr son"] and paragraphs(tab) == ["and y[ou]r son"]
  turn_to(tab, "To Tom")
  expect tab.value(editor()) == abels_letter
}

test "one Undo takes it back, and a < that's typed by hand fills in nothing" {
  tab = first_visit()
  write_letter(tab, "Abel", "To Tom", abels_letter)
  write_letter(tab, "Abel", "To Jane", "")
  expect after_pressing(tab, "and yr") == "and yr<your>"
  tab.click("Undo")
  expect tab.value(editor()) == "and yr"
  keep_typing(tab, "<")
  expect tab.value(editor()) == "and yr<"
}

test "another writer's letter, or one that names none, has only its own meanings" {
  tab = first_visit()
  write_letter(tab, "Abel", "To Tom", abels_letter)
  write_letter(tab, "", "To Ann", abels_letter)
  write_letter(tab, each("Mary", ""), "To Jane", "")
  expect after_pressing(tab, "and yr") == "and yr<>"
  expect after_pressing(tab, "wch<which> and wch") == "wch<which> and wch<which>"
}

test "a restored copy doesn't break a tie" {
  tab = first_visit()
  write_letter(tab, "Abel", "To Tom", "ye<the> dog")
  file = backed_up(tab)
  tab.type(editor(), "ye<the> old dog")
  restore_from(tab, file)
  turn_to(tab, "To Tom (from a backup)")
  write_letter(tab, "Abel", "To Jane", "")
  expect after_pressing(tab, "ye") == "ye<the>"
  expect after_pressing(tab, "ye<you> ye") == "ye<you> ye<>"
}

test "a selection before a stop gets the whole abbreviation's meaning, and a page stays turned" {
  tab = first_visit()
  write_letter(tab, "Abel", "To Tom", "Mr.<Mister> M[r].<Master> M[r].<Master>")
  write_letter(tab, "Abel", "To Jane", "Mr. Hale")
  tab.press("ctrl+home")
  for _ in 0..2 { tab.press("shift+right") }
  tab.click("Abbreviation")
  expect tab.value(editor()) == "Mr.<Mister> Hale"

  expect after_pressing(tab, "a\n# |verso|") == "a\n# |verso|"
  expect tab.has_text(
    css("body"),
    "That would have changed the letters round it, so it wasn't done.",
  )
  expect faithful_lines(tab) == ["⟨page 1⟩", "a", "⟨page 2⟩ ⟨verso⟩"]
}

test "a press that would close a stray < in front of more text is refused, and says why" {
  tab = first_visit()
  tab.type(editor(), "yr<your son")
  for _ in 0..4 { tab.press("left") }
  tab.click("Abbreviation")
  expect tab.value(editor()) == "yr<your son"
  expect tab.has_text(css("body"), "The < on line 1 is never closed. Mend that first.")
}

test "the help explains it" {
  tab = first_visit()
  tab.click("Help")
  expect tab.has_text(css(".help"), "The Abbreviation button fills in the meaning that the same")
}
