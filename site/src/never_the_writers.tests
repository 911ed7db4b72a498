// Notes and page turns are put in anywhere, and nothing of the writer's may change.
import ./helpers { picked, typed_from }
import ./letters/letter { Letter }
import ./suggesting/evidence { sightings_in }
import ./suggesting/words { words_of }
import ./text/marks
import ./text/notation { Glyph, parse, parse_with_asides, text_of }
import ./text/pairing { stray_signs }
import ./text/traces { traces_of }
import ./versions/exports { Kind }

const writers_characters: List<Text> = [
  "a",
  "yr",
  "M",
  "5",
  "000",
  "£",
  "&",
  " ",
  " ",
  "\n",
  "\n",
  "-",
  ".",
  "·",
  ",",
  ":",
  "'",
  "(",
  ")",
  "—",
  `\.`,
  `\|`,
  `\#`,
  "~",
  "^",
  "\{",
  "}",
  "[",
  "]",
  "[m]",
  "⟪r⟫",
  "<",
  ">",
  "<your>",
]

const remarks: List<Text> = ["", "blot", "A", ".. a.", " ~[", "]>^", `\|#`, "5 -"]

// A transcription without asides, and the same with some. `notes` has what those say.
data Pair { plain: Text = "", annotated: Text = "", notes: List<Text> = [] }

fn is_empty(line: Str) -> Bool {
  line.chars.all(char => char.is_space() or marks.is_mark(char))
}

// A dot is read past every mark but these.
fn bare(text: Str) -> List<Char> {
  text.chars.list().filter(char => not marks.is_mark(char) or char is '[' | '<' | '>')
}

// Whether a dot between the two texts has a space or an end on each side of it, on the page.
fn stands_alone(before: Str, after: Str) -> Bool {
  parts = after.split('<').list()
  on_page = "{parts[0]}{parts[1..].map(part => Text(part.cut('>').1 else "")).join("")}"
  (bare(before).last()?.is_space() else true)
    and (bare(on_page.replace(">", "")).first()?.is_space() else true)
}

fn pair_from(picks: [(u8, u8, u8)]) -> Pair {
  var pair = Pair {}, follows_note = false
  for i, (pick, aside, remark) in picks {
    piece = picked(writers_characters, pick)
    note = picked(remarks, remark)
    line = pair.plain.split('\n').list().last() else ""
    rest = typed_from(writers_characters, picks[i..].map(it => it.0)).cut('\n').0

    // A note that's alone on a line takes the place of that line, so none goes on an empty one.
    // Nor does one undo an indent inside a meaning, where a new paragraph cuts that meaning short.
    is_in_meaning = (pair.plain.find_last('<') else -1) > (pair.plain.find_last('>') else -1)
    if aside % 4 == 0 and not is_empty(if is_in_meaning { Text(line) } else { "{line}{rest}" }) {
      pair.annotated.add("|{note}|")
      follows_note = true
      pair.notes.push(note)
    } else if aside % 4 == 1 and line.is_empty() {
      pair.annotated.add(picked(["#\n", " # \n#\n"], remark))
    } else if aside % 4 == 2 and line.is_empty() {
      pair.annotated.add(" |{note}| \n")
      pair.notes.push(note)
    } else if aside % 4 == 3 and line.is_empty() {
      pair.annotated.add(if aside % 8 == 3 { "# |{note}|\n" } else { "|{note}|#\n" })
      pair.notes.push(note)
    }

    // The one thing that a note does change is a lone dot after it, which is a full stop.
    after = typed_from(writers_characters, picks[i + 1..].map(it => it.0))
    is_full_stop = piece == "." and follows_note and stands_alone(pair.plain, after)
    pair.plain.add(if is_full_stop { `\.` } else { piece })
    pair.annotated.add(piece)
    follows_note = follows_note and bare(piece).is_empty()
  }

  pair
}

fn shown(kind: Kind, source: Str) -> List<Glyph> {
  kind.of_letter(parse_with_asides(source)).glyphs()
}

// A full stop is the same with or without its backslash.
fn unplaced(glyph: Glyph) -> Glyph {
  is_escaped = glyph.token.is_escaped and glyph.char() != '.'
  Glyph { ..glyph, token: notation.Token { ..glyph.token, at: 0, is_escaped } }
}

fn words_read(glyphs: [Glyph]) -> List<List<Glyph>> {
  glyphs
    .split_where(glyph => not (glyph.is_writers() and (glyph.is_in_word() or glyph.char() == '\'')))
    .filter(word => not word.is_empty())
    .map(word => word.map(unplaced))
}

fn ink(glyphs: [Glyph]) -> List<Glyph> {
  glyphs.filter(glyph => glyph.is_writers() and not glyph.char().is_space()).map(unplaced)
}

fn notes_shown(glyphs: [Glyph]) -> Text {
  text_of(glyphs.filter(glyph => glyph.voice() is :note).map(glyph => glyph.char()))
}

test "no aside changes the words that are found, the evidence or the stray marks" (
  picks: List<(u8, u8, u8)>,
) {
  Pair { plain, annotated, .. } = pair_from(picks)
  expect words_of(traces_of(parse(annotated))) == words_of(traces_of(parse(plain)))
  expect sightings_in(Letter { id: "a", text: annotated })
    == sightings_in(Letter { id: "a", text: plain })
  expect stray_signs(annotated) == stray_signs(plain)
}

test "nor the writer's part of the copy, which has every note" (picks: List<(u8, u8, u8)>) {
  Pair { plain, annotated, notes } = pair_from(picks)
  copied = shown(:faithful, annotated)
  expect copied.filter(glyph => glyph.is_writers()).map(unplaced)
    == shown(:faithful, plain).map(unplaced)
  expect notes_shown(copied) == notes.map(note => "⟨{note.replace(`\`, "")}⟩").join("")
}

test "nor the words of the reading version, which sets off each note that isn't crossed out" (
  picks: List<(u8, u8, u8)>,
) {
  Pair { plain, annotated, .. } = pair_from(picks)
  (reading, without) = (shown(:reading, annotated), shown(:reading, plain))
  expect words_read(reading) == words_read(without) and ink(reading) == ink(without)
  expect notes_shown(reading)
    == notes_shown(shown(:faithful, annotated).filter(glyph => not glyph.pen.is_crossed))

  text = " {text_of(reading.map(glyph => glyph.char()))} ".replace("\n", " ")
  expect text.count("⟨") == text.count(" ⟨") and text.count("⟩") == text.count("⟩ ")
  expect reading.count(glyph => glyph.is_line_break())
    <= without.count(glyph => glyph.is_line_break())
}
