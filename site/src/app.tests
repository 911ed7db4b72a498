import test_tabs { css, role, wait }
import ./helpers { editor, faithful_lines, first_visit, paragraphs }

with test_tabs

test "a first visit opens a sample letter" {
  tab = first_visit()
  expect faithful_lines(tab)[2] == "I recd yr kind letter on Tuesday"
  expect paragraphs(tab)[2]
    .starts_with("I rec[eive]d y[ou]r kind letter on Tuesday & was thankfull to")
}

test "one transcription gives both versions" {
  tab = first_visit()
  tab.type(editor(), "Yr<Your> ~old~ ^new^ ho[us]e is \{v}ery hand-\nsome, l.ke mine.\n\nAnn")
  expect faithful_lines(tab) == ["Yr old new ho[us]e is very hand-", "some, l·ke mine.", "Ann"]
  expect tab.count(css(".faithful li")) == 4
  expect tab.texts(css(".sheet del")) == ["old"] and tab.texts(css(".sheet ins")) == ["new"]
  expect tab.texts(css(".sheet .is-doubtful")) == ["v"]
  expect paragraphs(tab) == ["Y[ou]r new ho[us]e is very handsome, l·ke mine.", "Ann"]
  expect tab.texts(css(".sheet .is-supplied")) == ["[ou]", "[us]"]
}

test "an empty letter says where its versions will be" {
  tab = first_visit()
  tab.type(editor(), "")
  expect tab.is_visible("The letter will appear here as you type it.")
}

test "what's typed outlasts a reload" {
  tab = first_visit()
  tab.type(editor(), "Dear ~Sir~")
  wait(1s)
  tab.reload()
  wait(1s)
  expect tab.value(editor()) == "Dear ~Sir~"
}

test "the page says so when it can't save" {
  tab = first_visit()
  expect tab.count(css(".app > .alert")) == 0
  tab.set_storage_full(true)
  tab.type(editor(), "Dear Sir")
  wait(1s)
  expect tab.has_text(css(".app > .alert"), "isn't saving your work")
}
