import test_tabs { css, open_tab, wait }
import ../helpers {
  backed_up, editor, first_visit, restore_from, shelf_rows, turn_to, write_letter,
}

with test_tabs

test "a backup carries work to another browser, beside what's there" {
  tab = first_visit()
  tab.type(editor(), "My ho[us]e")
  file = backed_up(tab)
  expect tab.downloads()[0].name == "letters-2027-03-01.json"

  other = open_tab("/", browser: "museum")
  wait(1s)
  restore_from(other, file)
  expect other.is_visible("Added 1 letter from the backup.")
    and shelf_rows(other)[0] == "Ann Pethick 4"
  expect other.value(editor()).starts_with("Polwenna")
  turn_to(other, "To her sister, March 1847 (from a backup)")
  expect other.value(editor()) == "My ho[us]e"

  restore_from(other, file)
  expect other.is_visible("Every letter in that backup is already here.")
}

test "two letters that differ only in their titles are both restored" {
  tab = first_visit()
  for title in ["To Tom, 1848", "To Jane, 1849"] {
    write_letter(tab, "Abel", title, "A merry Christmas")
  }

  file = backed_up(tab)
  other = open_tab("/", browser: "museum")
  wait(1s)
  restore_from(other, file)
  expect shelf_rows(other)[..3] == ["Abel 2", "To Tom, 1848", "To Jane, 1849"]
}

test "any other file is refused" {
  tab = first_visit()
  restore_from(tab, "Dear Sir")
  expect tab.is_visible("backup.json isn't a backup from this page.") and shelf_rows(tab).size == 7
}

test "the writer's words are counted from all their letters, and leave guesses out" {
  tab = first_visit()
  turn_to(tab, "From Lisbon, May 1851")
  tab.type(editor(), "Salt & salt, [pepper] or ~mace~ wine")
  tab.click("New letter")
  tab.type("Writer", "Thomas Rundle")
  tab.type(editor(), "salt")
  turn_to(tab, "From Cadiz, July 1851")
  tab.type(editor(), "wine [or] water")
  tab.click("Writer's words")
  expect tab.has_text(
    css("dialog"),
    "4 words read with certainty in this letter and 2 other letters by Thomas Rundle.",
  )
  expect tab.texts(css("tbody tr")) == ["or 1 1", "salt 3 2", "water 1 1", "wine 2 2"]
}

test "the help shows what each mark becomes" {
  tab = first_visit()
  tab.click("Help")
  expect tab.texts(css(".result")).chunks(2).list()[4] == ["yr", "y[ou]r"]
  expect tab.texts(css(".result"))[12..] == ["⟨page 2⟩", "left out", "⟨seal torn⟩", "⟨seal torn⟩"]
  tab.press("escape")
  expect tab.count(css("dialog[open]")) == 0
}

test "restoring older letters doesn't change which one is open" {
  tab = first_visit()
  restore_from(
    tab,
    `{"transcribed_letters":[{"id":"old","writer":"Abel","text":"Sir","started":0}]}`,
  )
  expect shelf_rows(tab)[0] == "Abel 1" and tab.value("Writer") == "Ann Pethick"
}
