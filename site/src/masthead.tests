import test_tabs { BrowserTab, css, open_tab, wait }
import ./helpers { editor, first_visit, shelf_rows, turn_to }

with test_tabs

fn restore_from(tab: BrowserTab, contents: [u8]) {
  tab.add_file("backup.json", "application/json", contents)
  tab.type(css("input[type=file]"), "backup.json")
  wait(1s)
}

test "a backup carries work to another browser, beside what's there" {
  tab = first_visit()
  tab.type(editor(), "My ho[us]e")
  tab.click("Back up")
  wait(1s)
  file = tab.downloads()[0]
  expect file.name == "letters-2027-03-01.json"

  other = open_tab("/", browser: "museum")
  wait(1s)
  restore_from(other, file.body)
  expect other.is_visible("Added 1 letter from the backup.")
    and shelf_rows(other)[0] == "Ann Pethick 4"
  expect other.value(editor()).starts_with("Polwenna")
  turn_to(other, "To her sister, March 1847 (from a backup)")
  expect other.value(editor()) == "My ho[us]e"

  restore_from(other, file.body)
  expect other.is_visible("Every letter in that backup is already here.")
}

test "any other file is refused" {
  tab = first_visit()
  restore_from(tab, "Dear Sir")
  expect tab.is_visible("backup.json isn't a backup from this page.") and shelf_rows(tab).size == 7
}
