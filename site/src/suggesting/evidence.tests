fn counted(texts: [Str]) -> List<Text> {
  letters = texts.map(text => Letter { id: text, text })
  vocabulary(letters).map(entry => "{text_of(entry.spelling())} {entry.sightings.size}")
}

test "words are counted over all the letters, whatever their case" {
  expect counted(["The house, the HOUSE", "Houſe in London"])
    == ["the 2", "house 3", "in 1", "London 1"]
}

test "a word with a guess, a doubt or a gap in it isn't evidence, and nor are its parts" {
  expect counted([`ho[us]e [horse] {h}ome ho..e some[ ]thing [to]-` + "\nmorrow"]) == []
}

test "an abbreviation counts as it was written, and not as it was spelled out" {
  expect counted(["recd<received>"]) == ["recd 1"]
}

test "an addition counts, and a crossing-out doesn't" {
  expect counted(["~rec~ ^warm^"]) == ["warm 1"]
}

test "a letter with a bracket missing gives no evidence" {
  expect counted(["my hous]e", "my"]) == ["my 1"]
}

test "only a certain word is remembered as coming before another" {
  letter = Letter { id: "a", text: "My ~old~ dear [good] friend" }
  expect sightings_in(letter).map(sighting => sighting.follows) == [none, some("my"), none]
}

test "only the same writer's other letters are consulted" {
  letters = [
    Letter { id: "a", writer: "Ann Hale" },
    Letter { id: "b", writer: " ann  hale" },
    Letter { id: "c", writer: "Tom Hale" },
    Letter { id: "d", writer: " " },
    Letter { id: "e", writer: "" },
  ]
  expect letter.other_letters_by_writer(letters[0], letters).map(other => other.id) == ["b"]
  expect letter.other_letters_by_writer(letters[3], letters) == []
}
