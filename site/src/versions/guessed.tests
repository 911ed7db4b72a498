// A guess reads whole, and the text round it reads as it did.
import ../helpers { typed_from }
import ../suggesting/fit
import ../suggesting/guesses { Guess, own_guess }
import ../suggesting/tray_steps { both_versions, in_tray, open_queries, open_words, spelled }
import ../text/notation { folded, parse }
import ./exports { Kind }

test "a guess doesn't join its word to the one before or after it" {
  (source, typed, reading) = each(
    ("Sir-\n\{I} write", "J", "Sir- [J] write"),
    ("5-\n\{6} days", "b", "5-[b] days"),
    ("so ····\nsoon", "well-", "so [well-] soon"),
    ("so wel·\nsoon", "wel-", "so wel[-] soon"),
    ("wal~··~k", "a b", "walk"),
  )

  expect both_versions(tray_steps.guessed(source, typed) else panic("refused"))[1] == reading
}

const words_split_over_lines: List<Text> = [
  "o", "M", "5", "·", "··", `{rn}`, `{M}`, `{5}`, "[e]", "'", "^·^", "~·~", "~·-\n·~", "-\n", "-\n",
  "-\n", "- \n  ", "\\-\n", "-\n#\n", " ", "\n", "\n\n", ". ", ", ", "-", "|n|",
]

// Among these are the ones that would join two lines differently from the letters that they
// replace.
const awkward_fillings: List<Text> = ["m", "", "", "andsom", "M", "7", "a b", "-", "'"]

// A character of a version, in folded form, and whether it's a part of the word that's guessed at.
data Shown { char: Char, is_own: Bool }

fn shown_in(kind: Kind, source: Str, number: Int) -> List<Shown> {
  glyphs = parse(source)
  query = open_queries(source)[number]
  own = query.word.glyphs(glyphs)

  // The reading version puts a note that's inside the word at the first gap, wherever that is.
  typed = notation.parse_with_asides(source).filter(glyph => {
    kind is :faithful or glyph.is_writers() or not (query.start < glyph.token.at < query.end)
  })

  kind.of_letter(typed).glyphs().map(glyph => Shown {
    char: folded(glyph.char()),
    is_own: own.any(it => it.token == glyph.token),
  })
}

fn said(shown: [Shown]) -> Text { notation.text_of(shown.map(it => it.char)) }

// The reading version before the word, from its first letter to its last, and after it.
fn read_round(source: Str, number: Int) -> (Text, Text, Text) {
  shown = shown_in(:reading, source, number)
  first = shown.find_where(it => it.is_own) else return (said(shown), "", "")
  end = (shown.find_last_where(it => it.is_own) else first) + 1
  (said(shown[..first]), said(shown[first..end]), said(shown[end..]))
}

// Each line of the copy without the word, and whether it had a letter of it, if that's split.
fn copied_round(source: Str, number: Int) -> List<(Text, Bool)> {
  lines =
    shown_in(:faithful, source, number).split_where(it => it.char == '\n').map(it => it.list())
  is_split = lines.count(line => line.any(it => it.is_own)) > 1
  lines.map(line => {
    has_letter = line.any(it => it.is_own and (it.char == '·' or notation.can_be_in_word(it.char)))
    (said(line.filter(it => not it.is_own)), is_split and has_letter)
  })
}

test "a guess reads whole, keeps to its lines, and changes nothing round it in either version" (
  picks: List<u8>,
  letters: [u8; 4],
) {
  source = typed_from(words_split_over_lines, picks.first_items(8))
  for number, word in open_words(source) {
    typed = spelled(word, awkward_fillings, letters)

    // A guess that was saved earlier may have any of its lines empty.
    spelling = typed.trim().chars.list()
    key = spelling.map(folded)
    saved = Guess { spelling, steps: fit.any_fit(word.seen(), key) else continue }
    new = own_guess(word, typed)

    (before, seen, rest) = read_round(source, number)
    for guess in [some(saved), new].filter_map(it => it) {
      after = in_tray(source, number, guess) else panic("refused")

      now = read_round(after, number)

      // A word that a crossing-out parted on the page may read in parts, with a note between them.
      if not seen.contains("⟨") { expect (now.0, now.2) == (before, rest) }
      is_whole = not word.is_crossed and not seen.chars.any(char => char == '-' or char.is_space())
      if is_whole { expect now.1 == notation.text_of(key) }
    }

    after = in_tray(source, number, new else continue) else panic("refused")
    expect copied_round(after, number) == copied_round(source, number)
  }
}
