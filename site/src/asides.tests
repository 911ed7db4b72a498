// Pages and notes, as a volunteer meets them.
import test_tabs { css }
import ./helpers { editor, faithful_lines, first_visit, line_numbers, paragraphs, take_offer }

with test_tabs

test "the copy heads each page and numbers its lines from 1, and the reading version runs on" {
  tab = first_visit()
  tab.type(editor(), "sold the hus-\n#\nbandry tools\n  Pray write.")
  expect faithful_lines(tab)
    == ["⟨page 1⟩", "sold the hus-", "⟨page 2⟩", "bandry tools", "Pray write."]
  expect line_numbers(tab, ".faithful li") == "- 1 - 1 2"
  expect line_numbers(tab, ".colored .line") == "1 - 1 2"
  expect paragraphs(tab) == ["sold the husbandry tools", "Pray write."]
}

test "a page may be blank, and the writer may use # too" {
  tab = first_visit()
  tab.type(editor(), "one\n#\n#\nthr.e\n\\#\n# 5")
  expect faithful_lines(tab) == ["⟨page 1⟩", "one", "⟨page 2⟩", "⟨page 3⟩", "thr·e", "#", "# 5"]
  expect line_numbers(tab, ".faithful li") == "- 1 - - 1 2 3"
  expect paragraphs(tab) == ["one thr·e # # 5"]
}

test "a line with only a note on it has no number" {
  tab = first_visit()
  tab.type(editor(), "hus-\n#\n|in pencil|\nbandry")
  expect faithful_lines(tab) == ["⟨page 1⟩", "hus-", "⟨page 2⟩", "⟨in pencil⟩", "bandry"]
  expect line_numbers(tab, ".faithful li") == "- 1 - - 1"
  expect line_numbers(tab, ".colored .line") == "1 - - 1"
  expect paragraphs(tab) == ["husbandry ⟨in pencil⟩"]
}

test "a note has a look of its own, whatever it's in the middle of" {
  tab = first_visit()
  tab.type(editor(), "~a|x|b~ ^c|y|d^ e.|z|.f")
  expect tab.texts(css(".sheet .is-note")) == ["⟨x⟩", "⟨y⟩", "⟨z⟩"]
  expect tab.texts(css(".sheet :is(del, ins)")) == ["a", "b", "c", "d"]
  expect tab.texts(css(".colored .is-note")) == ["|x|", "|y|", "|z|"]
  expect tab.texts(css(".colored .current")).join("") == "e..f"
  expect line_numbers(tab, ".faithful li") == "1"
}

test "both versions have the notes, and nothing in one is unread or guessed" {
  tab = first_visit()
  tab.type(editor(), "he had |seal torn... 2 words?| and\n|blot| will write.|faint| Adieu")
  expect faithful_lines(tab)
    == ["he had ⟨seal torn... 2 words?⟩ and", "⟨blot⟩ will write.⟨faint⟩ Adieu"]
  expect paragraphs(tab) == ["he had ⟨seal torn... 2 words?⟩ and ⟨blot⟩ will write. ⟨faint⟩ Adieu"]
  expect tab.texts(css(".sheet .is-note")) == ["⟨seal torn... 2 words?⟩", "⟨blot⟩", "⟨faint⟩"]
  expect tab.texts(css(".tally")).join("") == "" and tab.is_disabled("Next uncertain word")
}

test "a word with a note in it can be guessed, and the guess taken back" {
  copied: List<Text> = ["my ho·⟨blot⟩·e, yr⟨r raised⟩ old ⟨inked over⟩ cart son"]
  reading: List<Text> = ["my ho··e, ⟨blot⟩ y[ou]r ⟨r raised⟩ son"]
  tab = first_visit()
  tab.type(editor(), "my ho.|blot|.e, yr|r raised|<your> ~old |inked over| cart~ son")
  expect faithful_lines(tab) == copied and paragraphs(tab) == reading
  take_offer(tab, "ho[rs]e")
  expect paragraphs(tab) == ["my ho[rs]e, ⟨blot⟩ y[ou]r ⟨r raised⟩ son"]
  expect faithful_lines(tab)[0].starts_with("my ho[r]⟨blot⟩[s]e, yr")
  if each(false, true) { take_offer(tab, "ho[m]e") }
  tab.click("Take back the guess")
  expect faithful_lines(tab) == copied and paragraphs(tab) == reading
}
