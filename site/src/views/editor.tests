import test_tabs { BrowserTab, css, open_tab, wait }
import ../helpers { editor, faithful_lines, first_visit, keep_typing, paragraphs }

with test_tabs

test "marks are begun and ended from the keyboard, as the letter is typed" {
  tab = first_visit()
  tab.type(editor(), "I ")
  for (key, word) in [("ctrl+d", "shall"), ("ctrl+i", "may"), ("ctrl+u", "go")] {
    tab.press(key)
    keep_typing(tab, word)
    tab.press(key)
  }

  keep_typing(tab, " yr")
  tab.press("ctrl+e")
  keep_typing(tab, "your")
  tab.press("ctrl+e")
  keep_typing(tab, " wa")
  tab.press("ctrl+.")
  expect tab.value(editor()) == `I ~shall~^may^{go} yr<your> wa·`
}

test "a page is turned and a note is made by a button or by its key, and can be undone" {
  is_by_key = each(false, true)
  tab = first_visit()
  tab.type(editor(), "sold")
  for (label, key, typed) in [("Note", "o", "blot"), ("Note", "o", " the"), ("Page", "g", "cart")] {
    if is_by_key { tab.press("ctrl+{key}") } else { tab.click(label) }
    keep_typing(tab, typed)
  }

  expect tab.value(editor()) == "sold|blot| the\n#\ncart"
  for _ in 0..2 { tab.click("Undo") }
  expect tab.value(editor()) == "sold|blot| the"
}

test "a button marks the selection, and leaves the focus in the editor" {
  tab = first_visit()
  tab.type(editor(), "café olé")
  for _ in 0..3 { tab.press("shift+left") }
  tab.click("Crossed out")
  expect tab.value(editor()) == "café ~olé~" and tab.is_focused(editor())
  keep_typing(tab, "!")
  expect tab.value(editor()) == "café ~olé~!"
}

test "what's typed after an abbreviation has been crossed out isn't lost in its meaning" {
  tab = first_visit()
  tab.type(editor(), "yr<your> son")
  tab.press("ctrl+home")
  for _ in 0..2 { tab.press("shift+right") }
  tab.click("Crossed out")
  tab.click("Added above")
  keep_typing(tab, "my")
  expect tab.value(editor()) == "~yr~<your>^my^ son" and paragraphs(tab) == ["my son"]
  expect faithful_lines(tab) == ["yrmy son"]
  expect tab.texts(css(".sheet del")) == ["yr"] and tab.texts(css(".sheet ins")) == ["my"]
}

test "a button that's pressed twice leaves nothing behind" {
  tab = first_visit()
  tab.type(editor(), "a")
  tab.click("Added above")
  expect tab.value(editor()) == "a^^"
  tab.click("Added above")
  expect tab.value(editor()) == "a"
}

test "undo takes back a word or a mark at a time, and redo puts it back" {
  tab = first_visit()
  expect tab.is_disabled("Undo") and tab.is_disabled("Redo")
  tab.type(editor(), "one two")
  tab.click("Unread letter")
  tab.press("ctrl+z")
  expect tab.value(editor()) == "one two"
  tab.click("Undo")
  expect tab.value(editor()) == "one "
  tab.press("ctrl+shift+z")
  tab.press("ctrl+y")
  expect tab.value(editor()) == "one two·" and tab.is_disabled("Redo")
}

test "undo can't erase what another tab has typed" {
  tab = first_visit()
  tab.type(editor(), "a long first draft")
  wait(1s)
  other = open_tab("/")
  wait(1s)
  other.type(editor(), "é")
  wait(1s)
  expect tab.value(editor()) == "é" and tab.is_disabled("Undo")
}

test "a stray mark is pointed out until it's mended" {
  tab = first_visit()
  tab.type(editor(), "one\n~two three")
  expect tab.has_text(css(".stray"), "The ~ on line 2 is never closed.")
  tab.click("Show me")
  tab.press("backspace")
  expect tab.value(editor()) == "one\ntwo three" and tab.count(css(".stray")) == 0
}

test "a button doesn't rub out a stray bracket, which would make a guess certain" {
  tab = first_visit()
  tab.type(editor(), "my zebr]a")
  for _ in 0..6 { tab.press("shift+left") }
  tab.click("Added above")
  expect tab.value(editor()) == "my zebr]a"
  expect tab.has_text(css("body"), "The ] on line 1 closes nothing. Mend that first.")
}

test "nor does it close a stray mark at the end of the letter, which would hide all the rest" {
  tab = first_visit()
  tab.type(editor(), "yr<your letter came")
  for _ in 0..4 { tab.press("shift+left") }
  tab.click("Doubtful")
  expect tab.value(editor()) == "yr<your letter came" and tab.is_disabled("Download")
}

test "the editor underlines the word that suggestions are shown for" {
  tab = first_visit()
  expect tab.texts(css(".colored .current")).join("") == "ho..e"
  tab.click("Next uncertain word")
  expect tab.texts(css(".colored .current")).join("") == `Tre{v}e..n`
}
