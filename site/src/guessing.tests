// What was seen has to outlast any guess that's made in the tray.
import test_tabs { BrowserTab, css, open_tab, wait }
import ./helpers {
  backed_up, editor, faithful_lines, first_visit, keep_typing, offered, paragraphs, restore_from,
  supply, take_offer, turn_to,
}

with test_tabs

const for_two_dots: List<Text> = ["ho[rs]e", "ho[us]e", "ho[m]e", "ho[p]e", "ho[s]e"]

fn line(tab: BrowserTab, number: Int) -> Text {
  tab.texts(css(".faithful li:nth-child({number})")).join("")
}

fn doubted_on(tab: BrowserTab, number: Int) -> List<Text> {
  tab.texts(css(".faithful li:nth-child({number}) .is-doubtful"))
}

// Puts the caret at the uncertain word on a line that has only one.
fn go_to_line(tab: BrowserTab, number: Int) {
  tab.click(css(".faithful li:nth-child({number}) span:not(.is-certain)"))
}

test "a shorter guess leaves the suggestions as they were, and both dots come back" {
  tab = first_visit()
  notes = tab.texts(css(".notes"))
  take_offer(tab, "ho[m]e")
  expect paragraphs(tab)[2].contains("the old ho[m]e to Mr.")
  expect faithful_lines(tab)[4] == "Father has sold the old ho[m]e to Mr."
  expect offered(tab) == for_two_dots and tab.texts(css(".notes")) == notes
  expect tab.texts(css(".offer[aria-pressed=true] .word")) == ["ho[m]e"]
  expect tab.texts(css(".offer[aria-pressed=true] .notes")) == ["Used 2 times · 2 dots for “m”"]

  tab.click("Take back the guess")
  expect line(tab, 6) == "Father has sold the old ho··e to Mr."
}

test "so does a longer guess of one's own, which can be changed for another" {
  tab = first_visit()
  supply(tab, "hospice")
  expect line(tab, 6) == "Father has sold the old ho[spic]e to Mr."
  tab.click("Download")
  wait(1s)
  expect tab.downloads()[0].text().lines()[8] == "Father has sold the old ho[spic]e to Mr."
  tab.click("Copy")
  expect (tab.copied() else "").lines()[5] == "Father has sold the old ho[spic]e to Mr."
  expect offered(tab) == for_two_dots

  take_offer(tab, "ho[us]e")
  expect line(tab, 6) == "Father has sold the old ho[us]e to Mr."
  tab.click("Take back the guess")
  expect line(tab, 6) == "Father has sold the old ho··e to Mr."
}

test "a guess at a split word is read whole, and one that's too short for its lines is refused" {
  tab = first_visit()
  tab.type(editor(), "my \{bro}-\n\{ther} is well")
  supply(tab, "m")
  expect tab.has_text(css(".tray [role=alert]"), "It needs a letter for each of its lines.")
  supply(tab, "mother")
  expect paragraphs(tab) == ["my [mo]ther is well"]
  expect faithful_lines(tab) == ["my [mo]-", "ther is well"]
  tab.click("Take back the guess")
  expect tab.value(editor()) == "my \{bro}-\n\{ther} is well"

  tab.type(editor(), "a warm, wa\{rr}-\n\{n} day")
  take_offer(tab, "wa[rm]")
  expect faithful_lines(tab) == ["a warm, wa[r]-", "[m] day"]
  expect paragraphs(tab) == ["a warm, wa[rm] day"]
}

test "a guess is printed without the letters that it replaces" {
  tab = first_visit()
  tab.type(editor(), `at ho{rn}e`)
  take_offer(tab, "ho[m]e")
  tab.set_printing(true)
  expect tab.texts(css("li")) == ["at ho[m]e"]
}

test "doubtful letters outlast one guess after another" {
  tab = first_visit()
  go_to_line(tab, 10)
  expect offered(tab) == ["ho[m]e", "hor[s]e", "ho[us]e"]
  take_offer(tab, "ho[m]e")
  expect offered(tab) == ["ho[m]e", "hor[s]e", "ho[us]e"]

  take_offer(tab, "hor[s]e")
  expect line(tab, 10) == "men are all at hor[s]e with nothing to do."
  expect doubted_on(tab, 10) == ["r"]
  tab.click("Take back the guess")
  expect line(tab, 10) == "men are all at horne with nothing to do."
  expect doubted_on(tab, 10) == ["rn"]
}

test "what was seen outlasts typing elsewhere, and a reload" {
  tab = first_visit()
  go_to_line(tab, 12)
  take_offer(tab, "mo[rn]ing")
  tab.press("ctrl+home")
  keep_typing(tab, "copy")
  tab.press("enter")
  wait(1s)
  tab.reload()
  wait(1s)
  expect line(tab, 1) == "copy" and line(tab, 13) == "& asks every mo[rn]ing when you will"

  go_to_line(tab, 13)
  tab.click("Take back the guess")
  expect line(tab, 13) == "& asks every moming when you will" and doubted_on(tab, 13) == ["m"]
}

test "what was seen goes to another browser in a backup" {
  tab = first_visit()
  take_offer(tab, "ho[m]e")
  file = backed_up(tab)

  other = open_tab("/", browser: "museum")
  wait(1s)
  restore_from(other, file)
  turn_to(other, "To her sister, March 1847 (from a backup)")
  go_to_line(other, 6)
  other.click("Take back the guess")
  expect line(other, 6) == "Father has sold the old ho··e to Mr."
}

test "neither a guess nor the doubtful word that it replaced is evidence" {
  tab = first_visit()
  tab.type(editor(), `a {zebra}`)
  supply(tab, "cobra")
  expect line(tab, 1) == "a [co]bra"
  tab.click("New letter")
  tab.type("Writer", "Ann Pethick")
  for typed in ["z.bra", "c.bra"] {
    tab.type(editor(), typed)
    expect offered(tab) == []
      and tab.has_text(css(".hint"), "No word that's certain in this letter or 3 other")
  }

  tab.click("Writer's words")
  expect tab.has_text(css("dialog"), "in this letter and 3 other letters")
  for (sought, is_listed) in [("horse", true), ("zebra", false), ("cobra", false)] {
    tab.type(css("dialog input[type=search]"), sought)
    wait(1s)
    expect tab.texts(css("tbody tr")).any(row => row.starts_with("{sought} ")) == is_listed
  }
}

test "in brackets that were typed by hand, each letter stands for one that's unread" {
  tab = first_visit()
  expect paragraphs(tab)[3].contains("much b[ett]er of")
  expect faithful_lines(tab)[9] == "Little Jenny is much b[ett]er of her cough"
  go_to_line(tab, 11)
  tab.click("Take back the guess")
  expect line(tab, 11) == "Little Jenny is much b···er of her cough"
}

test "a guess doesn't turn a letter with a stray mark into evidence" {
  tab = first_visit()
  tab.type(editor(), `a zebra at ho{rn`)
  supply(tab, "home")
  expect tab.has_text(css("body"), "The \{ on line 1 is never closed. Mend that first.")
  tab.click("New letter")
  tab.type("Writer", "Ann Pethick")
  tab.type(editor(), "z.bra")
  expect offered(tab) == []
}
