// The open letter's own words are evidence for it.
import test_tabs { BrowserTab, css }
import ./helpers { editor, first_visit, offered, take_offer, write_letter }

with test_tabs

fn listed_words(tab: BrowserTab) -> List<Text> {
  tab.click("Writer's words")
  rows = tab.texts(css("tbody tr"))
  tab.click("Close")
  rows
}

test "a name on one page is offered on another, whether or not the writer is named" {
  tab = first_visit()
  write_letter(tab, each("Mary", ""), "To Tom", "from Trevanion\n#\nof Tre...ion")
  expect offered(tab) == ["Tre[van]ion"] and tab.texts(css(".notes")) == ["Used once"]
  expect tab.texts(css(".source")) == ["This letter, page 1, line 1"]
  expect tab.texts(css(".quote")) == ["from Trevanion"]
  expect tab.is_visible("Words that fit, from this letter")

  take_offer(tab, "Tre[van]ion")
  expect tab.texts(css(".notes")) == ["Used once"]
  expect listed_words(tab) == ["from 1 1", "of 1 1", "Trevanion 1 1"]
}

test "with no writer named, Writer's words has the letter's own, and says how to get more" {
  tab = first_visit()
  write_letter(tab, "", "", "house house ho..e")
  expect listed_words(tab) == ["house 2 1"]
  tab.click("Writer's words")
  expect tab.is_visible(
    "Name this letter's writer, and the words from their other letters will be listed here too."
  )
}

test "a name isn't offered if it was guessed, doubted, crossed out or only noted" {
  tab = first_visit()
  write_letter(tab, "Mary", "To Tom", "")
  for name in ["Tre[van]ion", `Tre{v}anion`, "~Trevanion~", "|Trevanion|"] {
    tab.type(editor(), "from {name}\n#\nof Tre...ion")
    expect offered(tab) == []
    expect tab.has_text(css(".hint"), "No word that's certain in this letter fits this one.")
  }
}

test "its uses are counted in with the rest, unless it has a stray mark" {
  typed = "a horse, a horse, a horse and ho..e"
  tab = first_visit()
  write_letter(tab, "Abel", "To Tom", "house house horse")
  write_letter(tab, "Abel", "To Jane", typed)
  expect offered(tab) == ["ho[rs]e", "ho[us]e"]
  expect tab.texts(css(".notes")) == ["Used 4 times", "Used 2 times"]
  expect tab.texts(css(".source")) == ["This letter, line 1", "To Tom, line 1"]
  expect tab.is_visible("Words that fit, from this letter and 1 other letter by Abel")
  expect listed_words(tab) == ["a 3 1", "and 1 1", "horse 4 2", "house 2 1"]

  tab.type(editor(), "{typed} ]")
  expect offered(tab) == ["ho[us]e", "ho[rs]e"]
  expect tab.texts(css(".notes")) == ["Used 2 times", "Used once"]
  expect tab.is_visible("Words that fit, from 1 other letter by Abel")
  expect listed_words(tab) == ["horse 1 1", "house 2 1"]
}

test "the words of a note aren't the writer's" {
  tab = first_visit()
  write_letter(
    tab,
    "Mary",
    "",
    "he had |seal torn... 2 words?| and\n|blot| will write.|faint| Adieu",
  )
  expect listed_words(tab) == ["Adieu 1 1", "and 1 1", "had 1 1", "he 1 1", "will 1 1", "write 1 1"]
}
