// Pages and notes, as a volunteer meets them.
import test_tabs { css, wait }
import ./helpers {
  editor, faithful_lines, first_visit, line_numbers, offered, paragraphs, take_offer, turn_to,
}

with test_tabs

test "the copy heads each page and numbers its lines from 1, and the reading version runs on" {
  tab = first_visit()
  tab.type(editor(), "sold the hus-\n#\nbandry tools\n  Pray write.")
  expect faithful_lines(tab)
    == ["⟨page 1⟩", "sold the hus-", "⟨page 2⟩", "bandry tools", "Pray write."]
  expect line_numbers(tab, ".faithful li") == "- 1 - 1 2"
  expect line_numbers(tab, ".colored .line") == "1 - 1 2"
  expect paragraphs(tab) == ["sold the husbandry tools", "Pray write."]
}

test "a page may be blank, and the writer may use # too" {
  tab = first_visit()
  tab.type(editor(), "one\n#\n#\nthr.e\n\\#\n# 5")
  expect faithful_lines(tab) == ["⟨page 1⟩", "one", "⟨page 2⟩", "⟨page 3⟩", "thr·e", "#", "# 5"]
  expect line_numbers(tab, ".faithful li") == "- 1 - - 1 2 3"
  expect paragraphs(tab) == ["one thr·e # # 5"]
}

test "a line with only a note on it has no number" {
  tab = first_visit()
  tab.type(editor(), "hus-\n#\n|in pencil|\nbandry")
  expect faithful_lines(tab) == ["⟨page 1⟩", "hus-", "⟨page 2⟩", "⟨in pencil⟩", "bandry"]
  expect line_numbers(tab, ".faithful li") == "- 1 - - 1"
  expect line_numbers(tab, ".colored .line") == "1 - - 1"
  expect paragraphs(tab) == ["husbandry ⟨in pencil⟩"]
}

test "a # with a note beside it turns the page, and the note follows the heading" {
  tab = first_visit()
  tab.type(editor(), "hus-\n{each("# |verso|", "|verso| #")}\nbandry")
  expect faithful_lines(tab) == ["⟨page 1⟩", "hus-", "⟨page 2⟩ ⟨verso⟩", "bandry"]
  expect line_numbers(tab, ".faithful li") == "- 1 - 1"
  expect line_numbers(tab, ".colored .line") == "1 - 1"
  expect paragraphs(tab) == ["husbandry ⟨verso⟩"]

  tab.type(editor(), "# 5 |verso|")
  expect faithful_lines(tab) == ["# 5 ⟨verso⟩"] and line_numbers(tab, ".faithful li") == "1"
}

test "a note has a look of its own, whatever it's in the middle of" {
  tab = first_visit()
  tab.type(editor(), "~a|x|b~ ^c|y|d^ e.|z|.f")
  expect tab.texts(css(".sheet .is-note")) == ["⟨x⟩", "⟨y⟩", "⟨z⟩"]
  expect tab.texts(css(".sheet :is(del, ins)")) == ["a", "b", "c", "d"]
  expect tab.texts(css(".colored .is-note")) == ["|x|", "|y|", "|z|"]
  expect tab.texts(css(".colored .current")).join("") == "e..f"
  expect line_numbers(tab, ".faithful li") == "1"
}

test "both versions have the notes, and nothing in one is unread or guessed" {
  tab = first_visit()
  tab.type(editor(), "he had |seal torn... 2 words?| and\n|blot| will write.|faint| Adieu")
  expect faithful_lines(tab)
    == ["he had ⟨seal torn... 2 words?⟩ and", "⟨blot⟩ will write.⟨faint⟩ Adieu"]
  expect paragraphs(tab) == ["he had ⟨seal torn... 2 words?⟩ and ⟨blot⟩ will write. ⟨faint⟩ Adieu"]
  expect tab.texts(css(".sheet .is-note")) == ["⟨seal torn... 2 words?⟩", "⟨blot⟩", "⟨faint⟩"]
  expect tab.texts(css(".tally")).join("") == "" and tab.is_disabled("Next uncertain word")
}

test "a dot that ends a sentence after a note is a full stop, until the note is taken out" {
  tab = first_visit()
  tab.type(editor(), "come |torn|. Pray")
  expect faithful_lines(tab) == ["come ⟨torn⟩. Pray"] and paragraphs(tab) == ["come. ⟨torn⟩ Pray"]
  expect tab.texts(css(".tally")).join("") == "" and tab.is_disabled("Next uncertain word")
  tab.type(editor(), "come . Pray")
  expect tab.texts(css(".tally")) == ["1 unread"]
}

test "a word with a note in it can be guessed, and the guess taken back" {
  copied: List<Text> = ["my ho·⟨blot⟩·e, yr⟨r raised⟩ old ⟨inked over⟩ cart son"]
  reading: List<Text> = ["my ho··e, ⟨blot⟩ y[ou]r ⟨r raised⟩ son"]
  tab = first_visit()
  tab.type(editor(), "my ho.|blot|.e, yr|r raised|<your> ~old |inked over| cart~ son")
  expect faithful_lines(tab) == copied and paragraphs(tab) == reading
  take_offer(tab, "ho[rs]e")
  expect paragraphs(tab) == ["my ho[rs]e, ⟨blot⟩ y[ou]r ⟨r raised⟩ son"]
  expect faithful_lines(tab)[0].starts_with("my ho[r]⟨blot⟩[s]e, yr")
  if each(false, true) { take_offer(tab, "ho[m]e") }
  tab.click("Take back the guess")
  expect faithful_lines(tab) == copied and paragraphs(tab) == reading
}

test "headings and notes are copied, downloaded with a key to them, and printed" {
  copied: List<Text> = ["⟨page 1⟩", "hus-", "⟨page 2⟩", "⟨in pencil⟩", "bandry"]
  tab = first_visit()
  tab.type(editor(), "hus-\n#\n|in pencil|\nbandry")
  for kind in ["Line for line", "Reading version"] {
    is_copy = kind == "Line for line"
    lines: List<Text> = if is_copy { copied } else { ["husbandry ⟨in pencil⟩"] }
    tab.click(kind)
    tab.click("Copy")
    expect tab.copied() == lines.join("\n")

    tab.click("Download")
    wait(1s)
    file = tab.downloads().last()?.text() else ""
    expect file.lines()[3..].join("\n") == lines.join("\n")
    expect file.lines()[1].contains("; ⟨ab⟩ transcriber's note")
    expect file.lines()[1].ends_with("; ⟨page 2⟩ start of a page.") == is_copy

    tab.set_printing(true)
    expect tab.texts(css(".printout :is(li, p)")) == lines
    expect tab.has_text(css(".printout footer"), "Anything between ⟨ and ⟩ is the transcriber's")
    tab.set_printing(false)
  }
}

test "the list of signs and a practice letter show both" {
  tab = first_visit()
  expect tab.texts(css(".key code"))[6..] == ["#", "|seal torn|"]
  turn_to(tab, "From Cadiz, July 1851")
  expect tab.texts(css(".sheet .is-page")) == ["⟨page 1⟩", "⟨page 2⟩"]
  expect tab.texts(css(".sheet .is-note")) == ["⟨seal torn away⟩", "⟨in the margin⟩"]
  tab.click("Previous uncertain word")
  expect offered(tab) == ["h[a]rv[es]t"]
    and tab.texts(css(".source")) == ["This letter, page 1, line 6"]
}
