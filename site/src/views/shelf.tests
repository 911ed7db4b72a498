import test_tabs { css, role, wait }
import ../helpers {
  delete_open_letter, editor, first_visit, offered, shelf_rows, take_offer, turn_to,
}

with test_tabs

test "letters are listed under their writers" {
  expect shelf_rows(first_visit()) == [
    "Ann Pethick 3",
    "To her sister, March 1847",
    "To her aunt, November 1846",
    "To her brother, June 1846",
    "Thomas Rundle 2",
    "From Cadiz, July 1851",
    "From Lisbon, May 1851",
  ]
}

test "another letter has its own suggestions and its own undo, and is still open after a reload" {
  tab = first_visit()
  tab.click("Unread letter")
  turn_to(tab, "From Cadiz, July 1851")
  expect offered(tab) == ["a[n]ch[o]r"] and tab.is_disabled("Undo")
  tab.reload()
  wait(1s)
  expect tab.value("Title") == "From Cadiz, July 1851"
}

test "a new letter gets suggestions once its writer is named" {
  tab = first_visit()
  tab.click("New letter")
  expect tab.is_focused("Writer")
    and shelf_rows(tab)[7..] == ["Writer not named 1", "Untitled letter"]
  tab.type(editor(), "an a.ch.r")
  expect tab.has_text(css(".hint"), "Name the writer")

  tab.type("Writer", "thom")
  expect tab.has_text(css(".hint"), "There are no other letters by thom to search yet.")
  tab.click(role(:option, "Thomas Rundle"))
  tab.type("Title", "From Oporto")
  expect offered(tab) == ["a[n]ch[o]r"]
  expect shelf_rows(tab)[4..]
    == ["Thomas Rundle 3", "From Cadiz, July 1851", "From Lisbon, May 1851", "From Oporto"]
}

test "a suggestion that's taken in one letter adds no weight in the next" {
  tab = first_visit()
  take_offer(tab, "ho[rs]e")
  tab.click("New letter")
  tab.type("Writer", "ann pethick")
  tab.type(editor(), "hor.e")
  expect tab.texts(css(".notes"))[0] == "Used once"

  // The same word counts once it has really been read.
  turn_to(tab, "To her sister, March 1847")
  tab.type(editor(), "the old horse")
  turn_to(tab, "Untitled letter")
  expect tab.texts(css(".notes"))[0] == "Used 2 times"
}

test "a letter is only deleted after asking, and its words go with it" {
  tab = first_visit()
  turn_to(tab, "To her brother, June 1846")
  tab.click("Delete this letter")
  tab.click("Cancel")
  expect shelf_rows(tab)[0] == "Ann Pethick 3"
  delete_open_letter(tab)
  expect shelf_rows(tab)[0] == "Ann Pethick 2" and offered(tab) == ["ho[us]e", "ho[s]e"]
}

test "samples that were deleted don't come back" {
  tab = first_visit()
  for _ in 0..5 { delete_open_letter(tab) }
  wait(1s)
  tab.reload()
  wait(1s)
  expect tab.is_visible("The desk is clear")
  tab.click("New letter")
  expect tab.value(editor()) == ""
}

test "two tabs can work on different letters at once" {
  tab = first_visit()
  other = first_visit()
  turn_to(other, "To her brother, June 1846")
  tab.type(editor(), "a z.bra")
  other.type(editor(), "my zebra")
  wait(1s)
  expect tab.value(editor()) == "a z.bra" and offered(tab) == ["z[e]bra"]
  expect tab.is_enabled("Undo") and other.is_enabled("Undo")
}
