import ../text/notation

// Writes a doubtful letter as "?", and an unread one as "_".
fn found_in(source: Str) -> List<Text> {
  words_of(traces.traces_of(notation.parse(source))).map(word => {
    notation.text_of(word.seen().map(seen => match seen {
      :certain(char) => char
      :doubtful(_) => '?'
      :unread => '_'
    }))
  })
}

test "words end at spaces and punctuation, but not at an apostrophe inside them" {
  expect found_in("'Tis six o'clock, sea-side café.")
    == ["Tis", "six", "o'clock", "sea", "side", "café"]
}

test "a guess looks just as it did before it was made" {
  expect found_in(`ho[us]e ho..e ho{rn}e`) == ["ho__e", "ho__e", "ho??e"]
  expect found_in("some[ ]thing recd<received>") == ["some_thing", "recd"]
}

test "a word goes on over a hyphen at the end of a line" {
  expect found_in("to- \n  morrow Sir-\nI well\\-\nknown")
    == ["tomorrow", "Sir", "I", "well", "known"]
}

test "a corrected word is two words" {
  expect found_in("~cold~^warm^ wal~l~k") == ["cold", "warm", "walk", "l"]
}

test "a word goes on past whatever is crossed out, as it does in the reading version" {
  expect found_in("ho~,~..e hus-\n~bend~ b..d o~,~'er") == ["ho__e", "husb__d", "bend", "o'er"]
  expect found_in("rec~ie-\nv~eived") == ["received", "iev"]
  expect found_in("hus-\n~b~-\n[band]") == ["hus____", "b"]
  expect found_in("a~ ~b one ~two-\nthree~ four") == ["a", "b", "one", "twothree", "four"]
}

test "a capital begins a new word after a hyphen, even behind a false start" {
  expect found_in("Sir-\n~w~We") == ["Sir", "w", "We"]
}

test "so does a figure" {
  expect found_in("5-\n6 Sir-\n7 8-\nth") == ["5", "6", "Sir", "7", "8th"]
}

test "a crossing-out leaves no apostrophe at the end of a word, or by itself" {
  expect found_in("John'~s~ ~a~'~b~") == ["John", "s", "ab"]
}

test "a word is on the line where it starts" {
  words = words_of(traces.traces_of(notation.parse("a\n\nto-\nmorrow b\nc")))
  expect words.map(word => word.line) == [1, 3, 4, 5]
}
