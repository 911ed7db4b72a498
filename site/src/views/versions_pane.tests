import test_tabs { css, wait }
import ../helpers { editor, first_visit, offered }

with test_tabs

const typed = "Yr<Your> ~old~ ^new^ ho[us]e is hand-\nsome, l.ke mine."

test "the version that shows is the one that's copied" {
  tab = first_visit()
  tab.type(editor(), typed)
  tab.click("Copy")
  expect tab.copied() == "Yr ⟦old⟧ \\new/ ho[us]e is hand-\nsome, l·ke mine."
  tab.click("Reading version")
  tab.click("Copy")
  expect tab.copied() == "Y[ou]r new ho[us]e is handsome, l·ke mine."
}

test "a download names the letter and explains its signs" {
  tab = first_visit()
  tab.type(editor(), typed)
  tab.click("Reading version")
  tab.click("Download")
  wait(1s)
  file = tab.downloads()[0]
  expect file.name == "Ann Pethick - To her sister, March 1847 (reading version).txt"
  expect file.text().lines() == [
    "Ann Pethick: To her sister, March 1847",
    "Reading version. [ab] supplied; a\u{323}b\u{323} doubtful; ·· unread.",
    "",
    "Y[ou]r new ho[us]e is handsome, l·ke mine.",
  ]
}

test "a letter with a stray mark can't be exported" {
  tab = first_visit()
  tab.type(editor(), "yr<your letter")
  expect tab.is_disabled("Copy") and tab.is_disabled("Download") and tab.is_disabled("Print")
  tab.type(editor(), "yr<your> letter")
  expect tab.is_enabled("Copy")
}

test "only the letter is printed" {
  tab = first_visit()
  tab.type(editor(), typed)
  tab.set_printing(true)
  expect tab.texts(css("h1")) == ["Ann Pethick: To her sister, March 1847"]
  expect tab.texts(css("li")) == ["Yr old new ho[us]e is hand-", "some, l·ke mine."]
}

test "a click on doubtful letters in a version brings up their suggestions" {
  tab = first_visit()
  tab.click(css(".sheet .is-doubtful", text: "rn"))
  expect offered(tab)[0] == "ho[m]e" and tab.is_focused(editor())
}

test "the line-for-line copy downloads with its line breaks" {
  tab = first_visit()
  tab.type(editor(), typed)
  tab.click("Download")
  wait(1s)
  expect tab.downloads()[0].text().lines()[3..]
    == ["Yr ⟦old⟧ \\new/ ho[us]e is hand-", "some, l·ke mine."]
}
