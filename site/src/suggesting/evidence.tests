import ../helpers { typed_from }
import ../versions/reading { reading_version }

fn counted(texts: [Str]) -> List<Text> {
  letters = texts.map(text => Letter { id: text, text })
  vocabulary(letters).map(entry => "{text_of(entry.spelling())} {entry.sightings.size}")
}

test "words are counted over all the letters, whatever their case" {
  expect counted(["The house, the HOUSE", "Houſe in London"])
    == ["the 2", "house 3", "in 1", "London 1"]
}

test "a word with a guess, a doubt or a gap in it isn't evidence, and nor are its parts" {
  expect counted([`ho[us]e [horse] {h}ome ho..e some[ ]thing [to]-` + "\nmorrow"]) == []
}

test "nor are the parts of a word that a crossing-out divides" {
  expect counted(["ho~,~[us]e", "hus-\n~bend~ [band]", "[hus]-~x~\nband"]) == []
  expect counted(["hus-\n~bend~ band"]) == ["husband 1"]
}

test "a fraction is a part of its word" { expect counted([`2½d [3]½d 4{½}d`]) == ["2½d 1"] }

test "a dot before a capital is a full stop, unless it's typed as an unread letter" {
  expect counted(["HO.SE"]) == ["HO 1", "SE 1"] and counted(["HO·SE"]) == []
}

test "a dash before an abbreviation changes no evidence, and nor does a comma in a number" {
  expect counted(["well-\nyr<your> 1,000lbs<pounds>"]) == ["wellyr 1", "1 1", "000lbs 1"]
}

test "an abbreviation counts as it was written, and not as it was spelled out" {
  expect counted(["recd<received>"]) == ["recd 1"]
}

test "an addition counts, and a crossing-out doesn't" {
  expect counted(["~rec~ ^warm^"]) == ["warm 1"]
}

test "a letter with a bracket missing gives no evidence" {
  expect counted(["my hous]e", "my"]) == ["my 1"]
}

test "only a certain word is remembered as coming before another" {
  letter = Letter { id: "a", text: "My ~old~ dear [good] friend" }
  expect sightings_in(letter).map(sighting => sighting.follows) == [none, some("my"), none]
}

test "only the same writer's other letters are consulted" {
  letters = [
    Letter { id: "a", writer: "Ann Hale" },
    Letter { id: "b", writer: " ann  hale" },
    Letter { id: "c", writer: "Tom Hale" },
    Letter { id: "d", writer: " " },
    Letter { id: "e", writer: "" },
  ]
  expect letter.other_letters_by_writer(letters[0], letters).map(other => other.id) == ["b"]
  expect letter.other_letters_by_writer(letters[3], letters) == []
}

test "joining the open letter's words to the others' is the same as counting them all at once" (
  others: List<List<u8>>,
  own: List<u8>,
) {
  repeated_words: List<Text> = ["a ", "A ", "b ", "ab ", "[a] ", "a· ", "|b| ", "\n#\n"]
  letters = others.map(picks => Letter { id: "other", text: typed_from(repeated_words, picks) })
  open = Letter { id: "open", text: typed_from(repeated_words, own) }
  expect joined(vocabulary(letters), vocabulary([open])) == vocabulary(letters + [open])
}

const words_and_what_parts_them: List<Text> = [
  "a",
  "b",
  "M",
  "5",
  "[x]",
  `{y}`,
  "·",
  " ",
  "\n",
  "-\n",
  "-",
  ",",
  "~c~",
  "~,~",
  "~c d~",
  "~-~,",
  "^",
]

// The words of the reading version that have only certain letters.
fn certain_as_read(source: Str) -> List<Text> {
  shown = reading_version(notation.parse(source)).signs.map(sign => sign.nearest_glyph())
  shown
    .split_where(glyph => not glyph.is_in_word())
    .filter(word => word.size > 0 and word.all(glyph => glyph.role() is :certain))
    .map(word => text_of(word.map(glyph => glyph.char())))
}

test "the evidence is just the whole, certain words that a reader would see" (picks: List<u8>) {
  source = typed_from(words_and_what_parts_them, picks)

  // A word goes on through a line that has only crossed-out letters and a hyphen, but the reading
  // version doesn't mend it.
  lines = source.replace("^", "").lines().map(line => Text(line))
  if lines.any(line => line.contains("~c~") and line.replace("~c~", "").trim() == "-") { return }

  expect sure_words(notation.parse(source)).map(word => text_of(spelling_of(word)))
    == certain_as_read(source)
}
