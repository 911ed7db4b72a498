import test_tabs { css, wait }
import ../helpers { editor, faithful_lines, first_visit, offered, paragraphs, turn_to }
import ../text/marks { Mark }

with test_tabs

const typed = "Yr<Your> ~old~ ^new^ ho[us]e is hand-\nsome, l.ke mine."

test "the version that shows is the one that's copied" {
  tab = first_visit()
  tab.type(editor(), typed)
  tab.click("Copy")
  expect tab.copied() == "Yr ⟦old⟧ \\new/ ho[us]e is hand-\nsome, l·ke mine."
  tab.click("Reading version")
  tab.click("Copy")
  expect tab.copied() == "Y[ou]r new ho[us]e is handsome, l·ke mine."
}

test "a download names the letter and explains its signs" {
  tab = first_visit()
  tab.type(editor(), typed)
  tab.click("Reading version")
  tab.click("Download")
  wait(1s)
  file = tab.downloads()[0]
  expect file.name == "Ann Pethick - To her sister, March 1847 (reading version).txt"
  expect file.text().lines() == [
    "Ann Pethick: To her sister, March 1847",
    "Reading version. [ab] supplied; a\u{323}b\u{323} doubtful; ·· unread.",
    "",
    "Y[ou]r new ho[us]e is handsome, l·ke mine.",
  ]
}

test "a letter with a stray mark can't be exported" {
  tab = first_visit()
  tab.type(editor(), each("yr<your letter", "a |b\nc| d"))
  expect tab.is_disabled("Copy") and tab.is_disabled("Download") and tab.is_disabled("Print")
  tab.type(editor(), "yr<your> letter")
  expect tab.is_enabled("Copy")
}

test "nor can it be printed from the browser's own menu" {
  tab = first_visit()
  tab.type(editor(), "Dear Sir, yr<your letter came")
  tab.set_printing(true)
  expect tab.texts(css(".printout li")) == []
  expect tab.has_text(css(".printout"), "The < on line 1 is never closed.")
}

test "with any stray mark, neither version leaves the page in any way until it's mended" {
  set_time_limit(2m)
  tab = first_visit()
  for kind in Kind.all {
    tab.click(kind.label)
    for sign in Mark.all.flat_map(mark => [mark.opener, mark.closer].list()) + ['|', ' '] {
      is_whole = sign == ' '
      tab.type(editor(), "zebra{sign}")
      expect ["Copy", "Download", "Print"].all(way => tab.is_enabled(way) == is_whole)
      tab.set_printing(true)
      expect tab.has_text(css(".printout"), "zebra") == is_whole
      tab.set_printing(false)
    }
  }
}

test "only the letter is printed" {
  tab = first_visit()
  tab.type(editor(), typed)
  tab.set_printing(true)
  expect tab.texts(css("h1")) == ["Ann Pethick: To her sister, March 1847"]
  expect tab.texts(css("li")) == ["Yr old new ho[us]e is hand-", "some, l·ke mine."]
}

test "a click on doubtful letters in a version brings up their suggestions" {
  tab = first_visit()
  tab.click(css(".sheet .is-doubtful", text: "rn"))
  expect offered(tab)[0] == "ho[m]e" and tab.is_focused(editor())
}

test "the line-for-line copy downloads with its line breaks" {
  tab = first_visit()
  tab.type(editor(), typed)
  tab.click("Download")
  wait(1s)
  expect tab.downloads()[0].text().lines()[3..]
    == ["Yr ⟦old⟧ \\new/ ho[us]e is hand-", "some, l·ke mine."]
}

test "a saved letter's amounts are on the screen, copied, downloaded and printed" {
  source = "I paid 5s<shillings> 6d<pence> for 10lbs<pounds> of tea"
  reading = "I paid 5 s[hillings] 6 [pence] for 10 [pound]s of tea"
  tab = first_visit()
  tab.store_file("letters/old", `{"id":"old","text":"` + source + `","started":0}`)
  tab.reload()
  wait(1s)
  turn_to(tab, "Untitled letter")
  expect faithful_lines(tab) == ["I paid 5s 6d for 10lbs of tea"]
  expect paragraphs(tab) == [reading]
  tab.click("Copy")
  expect tab.copied() == reading
  tab.click("Download")
  wait(1s)
  expect tab.downloads()[0].text().lines()[3..] == [reading]
  tab.set_printing(true)
  expect tab.texts(css(".printout p")) == [reading]
}

test "a doubtful amount shows as doubtful, and only the reading version spaces it" {
  tab = first_visit()
  tab.type(editor(), `{5}s<shillings>6d<pence>`)
  expect faithful_lines(tab) == ["5s6d"]
  expect paragraphs(tab) == ["5 s[hillings] 6 [pence]"]
  expect tab.texts(css(".sheet .is-doubtful")) == ["5"]
}
