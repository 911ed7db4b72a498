// Whatever is guessed, and wherever, the tray changes nothing but that word's guess.
import ../helpers { typed_from }
import ../letters/letter { Letter }
import ../text/notation { folded, parse }
import ../text/pairing { stray_signs }
import ./evidence { Sighting }
import ./guesses { own_guess }
import ./tray_steps {
  both_versions, guessed, in_tray, open_words, spelled, tried_in_tray, words_in,
}

// A guess is typed from the first four.
const look_alikes_and_marks: List<Text> = [
  "m",
  "r",
  "n",
  "M",
  ".",
  "·",
  " ",
  "-\n",
  "~",
  "\{",
  "}",
  "[",
  "]",
]

test "whatever is guessed, the letter offers no more evidence than before" (
  picks: List<u8>,
  letters: List<u8>,
) {
  source = typed_from(look_alikes_and_marks, picks.first_items(12))
  typed = typed_from(look_alikes_and_marks[..4], letters.first_items(6))
  after = guessed(source, typed) else return
  expect evidence.sure_words(parse(after)).map(evidence.spelling_of)
    == evidence.sure_words(parse(source)).map(evidence.spelling_of)
}

// Uncertain letters, and every kind of mark, aside and split that may be beside them.
const uncertain_text: List<Text> = [
  "o",
  "M",
  "..",
  "·",
  ".",
  `{rn}`,
  `{M}`,
  `{'}`,
  `{a.}`,
  "[e]",
  "[a.]",
  "~·~",
  "~[e]~",
  "~,~",
  "~ ~",
  "⟪·⟫",
  "-",
  `~{n}~`,
  "^·^",
  "<a>",
  "-\n",
  "'",
  " ",
  "\\",
  "|n.|",
  `~|\|[|~`,
  "-\n#\n",
  "-\n|a| # |b|\n",
  "\n|n|\n",
  "\n#",
]

const fillings_of_any_length: List<Text> = ["m", "", "rn", "M", "n", "a b-c", "'", "andsom"]

test "no guess changes what was seen, and each can be changed or taken back without a trace" (
  picks: List<u8>,
  first: [u8; 4],
  second: [u8; 4],
) {
  source = typed_from(uncertain_text, picks.first_items(10))
  for number, word in open_words(source) {
    once = in_tray(
      source,
      number,
      own_guess(word, spelled(word, fillings_of_any_length, first)) else continue,
    ) else continue
    expect words_in(once) == words_in(source)

    // A guess that was typed by hand goes too.
    is_untouched = not source.has('[')
    before = if is_untouched { source } else { in_tray(source, number, none) else continue }
    expect both_versions(in_tray(once, number, none) else continue) == both_versions(before)

    other = own_guess(word, spelled(word, fillings_of_any_length, second)) else continue
    changed = in_tray(once, number, other) else continue
    expect both_versions(changed) == both_versions(in_tray(source, number, other) else continue)
  }
}

// Each word as the line-for-line copy shows it, in small letters and without brackets.
fn shown_words(source: Str) -> List<Text> {
  glyphs = parse(source)
  words_in(source).map(word => {
    shown = word.glyphs(glyphs).filter(glyph => not glyph.is_replaced())
    notation.text_of(shown.map(glyph => folded(glyph.char())))
  })
}

test "the text that's written back shows the chosen word, and every other as it was" (
  picks: List<u8>,
  letters: [u8; 4],
) {
  source = typed_from(uncertain_text + ["[m]⟪rn⟫"], picks.first_items(10))
  var number = -1
  for at, word in words_in(source) {
    if word.is_certain() { continue }
    number += 1
    guess = own_guess(word, spelled(word, fillings_of_any_length, letters)) else continue
    after = in_tray(source, number, guess) else continue

    var expected = shown_words(source)
    expected[at] = notation.text_of(guess.spelling.map(folded))
    expect shown_words(after) == expected

    expected[at] = notation.text_of(word.seen().map(seen => folded(seen.char() else '·')))
    expect shown_words(in_tray(after, number, none) else continue) == expected
  }
}

const stray_marks: List<Text> = ["~", "^", "\{", "}", "[", "]", "<", ">", "⟪", "⟫", "|"]

fn evidence_in(text: Str) -> List<Sighting> { evidence.sightings_in(Letter { id: "a", text }) }

test "however badly a letter is typed, the tray changes none of its words, evidence or strays" (
  picks: List<u8>,
  letters: [u8; 4],
) {
  kinds = uncertain_text + stray_marks
  source = "a " + typed_from(kinds, picks.first_items(8))
  for number, word in open_words(source) {
    for guess in [none, own_guess(word, spelled(word, fillings_of_any_length, letters))] {
      after = tried_in_tray(source, number, guess)?.text else continue
      expect evidence_in(after) == evidence_in(source)
      expect words_in(after) == words_in(source)
      expect stray_signs(after) == stray_signs(source)
    }
  }
}

test "a guess is refused if it would mend a stray mark, but not for one that it leaves" {
  guess = own_guess(open_words("ho..")[0], "home")
  expect tried_in_tray("~a ho..", 0, guess) is none
  expect tried_in_tray("~a ho.. b", 0, guess)?.text == "~a ho[me] b"
}
