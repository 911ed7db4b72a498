import test_tabs { BrowserTab, css, open_tab, role, wait }
import ./text/marking { Selection }
import ./text/rewrite { Edit }

// A transcription that's made of the picked pieces, since random text seldom has any notation.
pub fn typed_from(pieces: [Text], picks: [u8]) -> Text {
  picks.map(pick => picked(pieces, pick)).join("")
}

pub fn picked<T: Copy>(choices: [T], pick: Int) -> T { choices[pick % choices.size] }

// In a test's text, one "*" is the caret, and two are the ends of a selection. With none, the caret
// is at the end.
pub fn without_caret(shown: Str) -> (Text, Selection) {
  source = shown.replace("*", "")
  start = shown.find('*') else source.size
  (source, Selection { start, end: max(start, (shown.find_last('*') else 0) - 1) })
}

pub fn with_caret(change: Edit) -> Text {
  "{change.text[..change.caret]}*{change.text[change.caret..]}"
}

// A first visit, once the sample letters have been put in.
pub fn first_visit() -> BrowserTab {
  tab = open_tab("/")
  wait(1s)
  tab
}

pub fn editor() -> Text { css("textarea") }

pub fn faithful_lines(tab: BrowserTab) -> List<Text> {
  tab.click("Line for line")
  tab.texts(css(".faithful li")).filter(line => not line.is_empty())
}

pub fn paragraphs(tab: BrowserTab) -> List<Text> {
  tab.click("Reading version")
  tab.texts(css(".reading p"))
}

// Types at the caret, where `type` would replace the whole text.
pub fn keep_typing(tab: BrowserTab, text: Str) {
  for char in text.chars {
    tab.press(if char == ' ' { "space" } else { "{char}" })
  }
}

pub fn offered(tab: BrowserTab) -> List<Text> { tab.texts(css(".offer .word")) }

pub fn shelf_rows(tab: BrowserTab) -> List<Text> { tab.texts(role(:treeitem)) }

pub fn turn_to(tab: BrowserTab, title: Str) { tab.click(role(:treeitem, title)) }

pub fn take_offer(tab: BrowserTab, word: Str) { tab.click(css(".offer .word", text: word)) }

pub fn supply(tab: BrowserTab, word: Str) {
  tab.type("Your own guess", word)
  tab.click("Supply")
}

pub fn delete_open_letter(tab: BrowserTab) {
  tab.click("Delete this letter")
  tab.click("Delete")
}

// Presses Back up, and gives what's in the file.
pub fn backed_up(tab: BrowserTab) -> List<u8> {
  tab.click("Back up")
  wait(1s)
  tab.downloads().last()?.body else panic("nothing was downloaded")
}

pub fn restore_from(tab: BrowserTab, contents: [u8]) {
  tab.add_file("backup.json", "application/json", contents)
  tab.type(css("input[type=file]"), "backup.json")
  wait(1s)
}

// The number beside each of the lines that `selector` finds, or "-" if it has none.
pub fn line_numbers(tab: BrowserTab, selector: Str) -> Text {
  List
    .filled_by(tab.count(css(selector)), i => {
      tab.attribute(css("{selector}:nth-child({i + 1})"), "data-number") else "-"
    })
    .join(" ")
}

pub fn write_letter(tab: BrowserTab, writer: Str, title: Str, text: Str) {
  tab.click("New letter")
  tab.type("Writer", writer)
  tab.type("Title", title)
  tab.type(editor(), text)
  wait(1s)
}
