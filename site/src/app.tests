import test_tabs { css, role, wait }
import ./helpers {
  editor, faithful_lines, first_visit, offered, paragraphs, restore_from, take_offer, turn_to,
  write_letter,
}

with test_tabs

test "a first visit opens a sample letter" {
  tab = first_visit()
  expect faithful_lines(tab)[2] == "I recd yr kind letter on Tuesday"
  expect paragraphs(tab)[2]
    .starts_with("I rec[eive]d y[ou]r kind letter on Tuesday & was thankfull to")
}

test "the README's example works as it's shown" {
  typed = "I recd<received> your ~kind~ ^sad^ letter.\nThe house is sold, and to-\nmorrow we leave the ho..e"
  tab = first_visit()
  write_letter(tab, "Mary Hale", "", typed)
  expect offered(tab) == ["ho[us]e"] and tab.texts(css(".source")) == ["This letter, line 2"]
  take_offer(tab, "ho[us]e")
  tab.click("Line for line")
  tab.click("Copy")
  expect tab.copied()
    == "I recd your ⟦kind⟧ \\sad/ letter.\nThe house is sold, and to-\nmorrow we leave the ho[us]e"
  tab.click("Reading version")
  tab.click("Copy")
  expect tab.copied()
    == "I rec[eive]d your sad letter. The house is sold, and tomorrow we leave the ho[us]e"
}

test "one transcription gives both versions" {
  tab = first_visit()
  tab.type(editor(), "Yr<Your> ~old~ ^new^ ho[us]e is \{v}ery hand-\nsome, l.ke mine.\n\nAnn")
  expect faithful_lines(tab) == ["Yr old new ho[us]e is very hand-", "some, l·ke mine.", "Ann"]
  expect tab.count(css(".faithful li")) == 4
  expect tab.texts(css(".sheet del")) == ["old"] and tab.texts(css(".sheet ins")) == ["new"]
  expect tab.texts(css(".sheet .is-doubtful")) == ["v"]
  expect paragraphs(tab) == ["Y[ou]r new ho[us]e is very handsome, l·ke mine.", "Ann"]
  expect tab.texts(css(".sheet .is-supplied")) == ["[ou]", "[us]"]
}

test "a meaning keeps the word and the sum before it, and changes no line of the copy" {
  tab = first_visit()
  tab.type(editor(), "I am well-\nyr<your> 1,000lbs<1,000 pounds> cost £··<pounds>")
  expect faithful_lines(tab) == ["I am well-", "yr 1,000lbs cost £··"]
  expect paragraphs(tab) == ["I am well- y[ou]r 1,000[ pound]s cost £·· [pounds]"]
}

test "an empty letter says where its versions will be" {
  tab = first_visit()
  tab.type(editor(), "")
  expect tab.is_visible("The letter will appear here as you type it.")
}

test "what's typed outlasts a reload" {
  tab = first_visit()
  tab.type(editor(), "Dear ~Sir~")
  wait(1s)
  tab.reload()
  wait(1s)
  expect tab.value(editor()) == "Dear ~Sir~"
}

test "a letter that was saved before ⟪ and ⟫ were signs reads as it did, even once it's changed" {
  tab = first_visit()
  tab.store_file("letters/old", `{"id":"old","text":"ho[m]⟪..⟫e","started":0}`)
  tab.reload()
  wait(1s)
  turn_to(tab, "Untitled letter")
  expect faithful_lines(tab) == ["ho[m]⟪··⟫e"]
  tab.type("Title", "To Tom")
  wait(1s)
  tab.reload()
  wait(1s)
  expect tab.value("Title") == "To Tom" and faithful_lines(tab) == ["ho[m]⟪··⟫e"]
}

test "nor has one from before # and | were signs any pages or notes, saved or backed up" {
  old = `{"stet_version":2,"id":"old","text":"a |b| c\n#\nd\\|e"}`
  tab = first_visit()
  if each(false, true) {
    restore_from(tab, `{"transcribed_letters":[` + old + "]}")
  } else {
    tab.store_file("letters/old", old)
    tab.reload()
    wait(1s)
  }

  turn_to(tab, "Untitled letter")
  tab.type("Title", "To Tom")
  wait(1s)
  tab.reload()
  wait(1s)
  expect faithful_lines(tab) == ["a |b| c", "#", `d\|e`]
  expect paragraphs(tab) == [`a |b| c # d\|e`] and tab.is_enabled("Copy")
}

test "the page says so when it can't save" {
  tab = first_visit()
  expect tab.count(css(".app > .alert")) == 0
  tab.set_storage_full(true)
  tab.type(editor(), "Dear Sir")
  wait(1s)
  expect tab.has_text(css(".app > .alert"), "isn't saving your work")
}

test "the page says so when a saved letter can't be read, and Restore doesn't write over it" {
  damaged = `{"id":"old","text":"Hours of wor`
  tab = first_visit()
  tab.store_file("letters/old", damaged)
  tab.reload()
  wait(1s)
  is_said = tab.has_text(css("body"), "1 saved letter can't be read")
  restore_from(tab, `{"transcribed_letters":[{"id":"old","text":"Hours"}]}`)
  expect tab.is_visible("Added 1 letter from the backup.")
  expect (is_said, tab.stored_file("letters/old")?.text()) == (true, some(Text(damaged)))
}

test "nothing that adds letters writes over one that can't be read" {
  saved = each(`{"stet_version":99,"id":"sample-1","text":"Sir"}`, `{"id":"sample-1","te`)
  tab = first_visit()

  // The page then has no letter that it can read, and has forgotten that it put the samples in.
  for number in 1..=5 { tab.store_file("letters/sample-{number}", saved) }
  tab.store(:local, "bookmark", `{}`)
  tab.reload()
  wait(1s)
  expect tab.stored_file("letters/sample-1")?.text() == saved
  restore_from(tab, `{"transcribed_letters":[{"id":"sample-1","text":"Madam"}]}`)
  tab.click("New letter")
  wait(1s)
  expect tab.stored_file("letters/sample-1")?.text() == saved
}

test "on a phone it all fits, and the letters are in a drawer" {
  tab = first_visit()
  tab.resize(360, 740)
  wait(1s)
  expect not tab.overflows_horizontally(css("html"))
  expect tab.bounding_boxes(css(".toolbar button"))
    .all(box => box.x >= 0 and box.x + box.width <= 360)
  tab.click("All letters")
  turn_to(tab, "From Cadiz, July 1851")
  expect tab.count(css("dialog[open]")) == 0 and offered(tab) == ["a[n]ch[o]r"]
  tab.click("All letters")
  tab.click("New letter")
  expect tab.is_focused("Writer")
}

test "the caret keeps its place when the layout changes" {
  tab = first_visit()
  tab.resize(900, 700)
  wait(1s)
  tab.focus(editor())
  tab.press("ctrl+1")
  expect tab.value(editor()).contains("old ho[rs]e")
}

test "the colored text stays under the typed text when long lines wrap" {
  tab = first_visit()
  tab.paste(editor(), "a ~long~ line of wo..ds that wraps ".repeat(40) + "\n".repeat(20))
  expect tab.bounding_box(editor()) == tab.bounding_box(css(".colored"))
}

test "nothing that a person clicks or types makes the page fail" {
  set_time_limit(2m)
  first_visit().run_random_steps(80)
}
