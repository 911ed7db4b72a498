// A letter and the copies that were restored beside it count as one.
import test_tabs { BrowserTab, css, open_tab, wait }
import ./helpers {
  backed_up, delete_open_letter, editor, first_visit, offered, restore_from, turn_to, write_letter,
}

with test_tabs

const copy_title = "To Tom (from a backup)"

fn write_as_abel(tab: BrowserTab, title: Str, text: Str) { write_letter(tab, "Abel", title, text) }

fn delete(tab: BrowserTab, title: Str) {
  turn_to(tab, title)
  delete_open_letter(tab)
}

fn retitle(tab: BrowserTab, title: Str, new_title: Str) {
  turn_to(tab, title)
  tab.type("Title", new_title)
}

// "To Tom" has the `later` text, and its copy has "the horse is sold".
fn restored_beside(later: Str) -> BrowserTab {
  tab = first_visit()
  write_as_abel(tab, "To Tom", "the horse is sold")
  file = backed_up(tab)
  tab.type(editor(), later)
  restore_from(tab, file)
  tab
}

// What each of the letter's uncertain words is offered.
fn offers_in(tab: BrowserTab, title: Str, words: Int) -> List<Text> {
  turn_to(tab, title)
  var found = List<Text>()
  for _ in 0..words {
    notes = tab.texts(css(".notes"))
    for i, word in offered(tab) { found.push("{word} {notes[i]}") }
    tab.click("Next uncertain word")
  }

  found.sorted()
}

fn is_said_not_to_count(tab: BrowserTab) -> Bool {
  tab.has_text(
    css(".workbench"),
    "This is a copy, and doesn't count as evidence. Taking “(from a backup)” out of its title makes it a letter of its own.",
  )
}

fn expect_kept_apart(tab: BrowserTab) {
  expect offers_in(tab, "To Tom", 2) == [] and not is_said_not_to_count(tab)
  expect offers_in(tab, copy_title, 1) == [] and is_said_not_to_count(tab)
}

test "a letter and its copy get no suggestions from one another, in any browser" {
  tab = restored_beside("the ho..e is s..d")
  expect offers_in(tab, "To Tom", 2) == []
  turn_to(tab, copy_title)
  tab.type(editor(), "the horse .s sold")
  expect_kept_apart(tab)

  wait(1s)
  tab.reload()
  wait(1s)
  expect_kept_apart(tab)

  other = open_tab("/", browser: "museum")
  wait(1s)
  restore_from(other, backed_up(tab))
  expect_kept_apart(other)
}

test "each gets suggestions from itself, and counts its own uses once" {
  tab = restored_beside("the house is a ho..e")
  expect offers_in(tab, "To Tom", 1) == ["ho[us]e Used once"]
  turn_to(tab, copy_title)
  tab.type(editor(), "the horse is a ho..e")
  expect offers_in(tab, copy_title, 1) == ["ho[rs]e Used once"]
}

test "only the original counts for another letter, or the copy once that's deleted" {
  tab = restored_beside("the house is sold")
  write_as_abel(tab, "New", "s..d ho..e")
  expect offers_in(tab, "New", 2) == ["ho[us]e Used once", "s[ol]d Used once"]
  tab.click("Writer's words")
  expect tab.has_text(
    css("dialog"),
    "4 words read with certainty in this letter and 1 other letter by Abel.",
  )
  expect tab.texts(css("tbody tr")) == ["house 1 1", "is 1 1", "sold 1 1", "the 1 1"]
  tab.click("Close")

  delete(tab, "To Tom")
  expect offers_in(tab, "New", 2) == ["ho[rs]e Used once", "s[ol]d Used once"]
  turn_to(tab, copy_title)
  expect not is_said_not_to_count(tab)
}

test "a copy is a letter of its own while its title doesn't have the note" {
  tab = restored_beside("the house is sold")
  write_as_abel(tab, "New", "s..d ho..e")
  retitle(tab, copy_title, "To Jane")
  expect not is_said_not_to_count(tab)
  expect offers_in(tab, "New", 2)
    == ["ho[rs]e Used once", "ho[us]e Used once", "s[ol]d Used 2 times"]

  retitle(tab, "To Jane", "(from a backup) To Jane")
  expect is_said_not_to_count(tab)
  expect offers_in(tab, "New", 2) == ["ho[us]e Used once", "s[ol]d Used once"]
}

// "To Jane" was a copy of "To Tom", and has since had a copy of its own.
const older_backup = """
  \{"transcribed_letters":[
    \{"id":"a","writer":"Abel","title":"To Tom","text":"bat"},
    \{"id":"a+","writer":"Abel","title":"To Jane","text":"cat"},
    \{"id":"a++","writer":"Abel","title":"To Jane (from a backup)","text":"hat"},
    \{"id":"a+++","writer":"Abel","title":"To Tom (from a backup)","text":"mat"},
    \{"id":"b","writer":"Abel","title":"New","text":".at"}
  ]}
  """

test "copies that an older page restored stay with their own originals" {
  is_retitled = each(false, true)
  tab = first_visit()
  restore_from(tab, older_backup)
  expect offers_in(tab, "New", 1) == ["[b]at Used once", "[c]at Used once"]

  if is_retitled { retitle(tab, "To Jane", "To Jane, 1847") }
  delete(tab, if is_retitled { "To Jane, 1847" } else { "To Jane" })
  expect offers_in(tab, "New", 1) == ["[b]at Used once", "[h]at Used once"]
  delete(tab, "To Tom")
  expect offers_in(tab, "New", 1) == ["[h]at Used once", "[m]at Used once"]
}
