import test_tabs { BrowserTab, css }
import ../helpers {
  editor, faithful_lines, first_visit, keep_typing, offered, paragraphs, supply, take_offer,
  write_letter,
}

with test_tabs

fn heading(tab: BrowserTab) -> Text { tab.texts(css(".tray h2")).join("") }

test "a letter opens at its first puzzle, with the evidence for each suggestion" {
  tab = first_visit()
  expect heading(tab) == "ho··e line 6"
  expect tab.texts(css(".tally")) == ["4 unread · 2 doubtful · 1 guessed"]
  expect offered(tab) == ["ho[rs]e", "ho[us]e", "ho[m]e", "ho[p]e", "ho[s]e"]
  expect tab.texts(css(".notes"))[..3]
    == ["Used once · also after “old”", "Used 3 times", "Used 2 times · 2 dots for “m”"]
  expect tab.texts(css(".quote"))[0] == "The old horse went lame on the road"
  expect tab.texts(css(".source"))[0] == "To her brother, June 1846, line 9"
}

test "a word's line is named with its page" {
  tab = first_visit()
  tab.type(editor(), "one\n#\n#\nthr.e\n\\#\n# 5")
  tab.click("Next uncertain word")
  expect heading(tab) == "thr·e page 3, line 1"
}

test "a suggestion that's taken is bracketed in both versions, and can be changed or taken back" {
  tab = first_visit()
  take_offer(tab, "ho[rs]e")
  expect faithful_lines(tab)[4] == "Father has sold the old ho[rs]e to Mr."
  expect paragraphs(tab)[2].contains("the old ho[rs]e to Mr. Treve··n")
  expect tab.texts(css(".tally")) == ["3 unread · 2 doubtful · 2 guessed"]
  expect tab.texts(css(".offer[aria-pressed=true] .word")) == ["ho[rs]e"]

  take_offer(tab, "ho[us]e")
  take_offer(tab, "ho[us]e")
  expect tab.value(editor()).contains("old ho[us]e to")
  tab.click("Take back the guess")
  expect tab.value(editor()).contains("old ho··e to")
  tab.click("Undo")
  tab.click("Undo")
  expect tab.value(editor()).contains("old ho[rs]e to")
}

test "an offer is marked As typed only if taking it would change nothing" {
  tab = first_visit()
  write_letter(tab, "Abel", "To Tom", "home")
  write_letter(tab, "Abel", "To Jane", `ho{m}e`)
  expect offered(tab) == ["home"] and tab.texts(css(".in-place")) == ["As typed"]
  tab.type(editor(), `ho{rn}e`)
  expect offered(tab) == ["ho[m]e"] and tab.count(css(".in-place")) == 0
  take_offer(tab, "ho[m]e")
  expect tab.value(editor()) == "ho[m]⟪rn⟫e" and tab.texts(css(".in-place")) == ["As typed"]
}

test "with no writer named, the tray says why nothing is offered" {
  advice = "Name the writer above, and their other letters will be searched."
  tab = first_visit()
  write_letter(tab, "", "", "ho..e")
  expect tab.is_visible("No word that's certain in this letter fits this one. {advice}")
  tab.type(editor(), "house ho..e ~x")
  for _ in 0..3 { tab.press("left") }
  expect offered(tab) == []
  expect tab.is_visible("This letter isn't searched while it has a stray mark. {advice}")
}

test "a whole letter can be worked through from the keyboard" {
  tab = first_visit()
  tab.focus(editor())
  for _ in 0..5 {
    tab.press("ctrl+1")
    tab.press("ctrl+enter")
  }

  expect tab.texts(css(".sheet .is-supplied"))
    == ["[rs]", "[ne]", "[ar]", "[ou]", "[m]", "[ett]", "[rn]"]
  expect heading(tab) == "b·nn·t line 14"
  expect tab.is_visible(
    "No word that's certain in this letter or 2 other letters by Ann Pethick fits this one."
  )
  before = tab.value(editor())
  tab.press("ctrl+1")
  expect tab.value(editor()) == before
}

test "the arrows go round the uncertain words" {
  tab = first_visit()
  tab.click("Previous uncertain word")
  expect heading(tab) == "b·nn·t line 14"
  tab.click("Previous uncertain word")
  expect offered(tab) == ["mo[rn]ing"] and tab.has_text(css(".notes"), "“m” looks like “rn”")
}

test "a suggestion can be taken a few words later, without losing one's place" {
  tab = first_visit()
  tab.type(editor(), "the g..den is ")
  tab.press("ctrl+d")
  tab.press("ctrl+1")
  keep_typing(tab, "wet")
  expect tab.value(editor()) == "the g[ar]den is ~wet~"
}

test "a suggestion can be taken inside a mark, without being thrown out of it" {
  (button, sign, reading) =
    each(("Crossed out", "~", "a end"), ("Added above", "^", "a the ho[us]e is end"))
  tab = first_visit()
  tab.type(editor(), "a ")
  tab.click(button)
  keep_typing(tab, "the ho..e")
  tab.press("ctrl+1")
  keep_typing(tab, " is")
  tab.click(button)
  keep_typing(tab, " end")
  expect tab.value(editor()) == "a {sign}the ho[us]e is{sign} end" and paragraphs(tab) == [reading]
}

test "a guess in this letter or another, and another writer's word, are never offered" {
  tab = first_visit()
  for typed in ["fl..r", "a.ch.r", "z[e]bra z.bra"] {
    tab.type(editor(), typed)
    expect offered(tab) == [] and tab.has_text(css(".hint"), "No word that's certain")
  }
}

test "one's own guess has to keep the certain letters" {
  tab = first_visit()
  supply(tab, "mouse")
  expect tab.has_text(css(".tray [role=alert]"), "Type the whole word")
    and tab.value(editor()).contains("ho..e")
  tab.type("Your own guess", "hovelle")
  tab.press("enter")
  expect tab.value(editor()).contains("old ho[vell]⟪··⟫e to")
    and tab.count(css(".tray [role=alert]")) == 0
}

test "a half-typed guess doesn't follow the caret to another word" {
  tab = first_visit()
  tab.type("Your own guess", "hor")
  tab.click("Next uncertain word")
  expect tab.value("Your own guess") == ""
}

test "the writer's own dots can be kept" {
  tab = first_visit()
  tab.type(editor(), "I wonder...")
  tab.click("Treat as full stops")
  expect faithful_lines(tab) == ["I wonder..."]
  expect tab.is_disabled("Next uncertain word") and tab.has_text(css(".hint"), "Nothing is waiting")
}

test "the tray doesn't write over a stray mark, even if there's another" {
  tab = first_visit()
  tab.type(editor(), "~my hou].e")
  tab.click("Treat as full stops")
  expect tab.value(editor()) == "~my hou].e"
  tab.type(editor(), "^my hou].e now")
  take_offer(tab, "hou[s]e")
  expect tab.value(editor()) == "^my hou].e now"
}

test "the keys that the tray shows work before the editor has the focus, but not in another field" {
  tab = first_visit()
  tab.press("ctrl+2")
  expect tab.value(editor()).contains("old ho[us]e to")
  tab.press_in("Title", "ctrl+3")
  expect tab.value(editor()).contains("old ho[us]e to")
  tab.press_in(editor(), "ctrl+3")
  expect tab.value(editor()).contains("old ho[m]⟪··⟫e to")
}
