// Puts suggestions in the form that they're shown in.
import ../letters/letter { Letter }
import ../text/lines { Line, lines_in, writers_line }
import ../text/marks { Pen }
import ../text/notation { Glyph }
import ../versions/faithful { faithful_copy }
import ../versions/version { Run }
import ./evidence { Sighting }
import ./fit
import ./guesses { Guess }
import ./suggestions { Suggestion }
import ../text/traces
import ./words { Word }

// A line of a letter, cut at the word that it's quoted for.
pub data Quote { before: List<Run>, word: List<Run>, after: List<Run>, source: Text }

// `word` is how the word would be written. It `is_in_place` if that's how it's written already.
pub data Offer {
  guess: Guess,
  word: List<Run>,
  is_in_place: Bool,
  notes: List<Text>,
  quote: Quote?,
}

// The letter that the word is in, as it has been read already.
pub data OpenLetter { id: Str, glyphs: [Glyph], lines: [Line] }

pub fn offer_of(
  suggestion: Suggestion,
  word: Word,
  open: OpenLetter,
  follows: Text?,
  others: [Letter],
) -> Offer {
  // What's taken is the word that was suggested.
  claim result.guess.spelling.map(notation.folded) == suggestion.entry.key
  claim if fit.is_aligned(word.seen(), suggestion.entry.key, suggestion.divided) {
    result.guess.is_for(word)
  }

  guess = Guess {
    spelling: guesses.cased_like(word, suggestion.entry.spelling()),
    steps: suggestion.divided,
  }

  alone = word.glyphs(open.glyphs)
  shown = word_runs(guesses.with_guess(alone, word.by_itself(), guess))

  uses = suggestion.entry.sightings
  quoted = uses.min_by(use => {
    (suggestion.follows_alike and use.follows != follows, use.letter_id != open.id)
  }) else panic("an entry has a use")

  phrase: List<Text> = if suggestion.follows_alike {
    ["also after “{follows else ""}”"]
  } else {
    []
  }

  Offer {
    guess,
    word: shown,
    is_in_place: shown.map(run => run.text) == word_runs(alone).map(run => run.text),
    notes: [times(uses.size)].list() + phrase + suggestion.allowances(word.seen()),
    quote: quote_of(quoted, open, others),
  }
}

fn times(count: Int) -> Text {
  if count == 1 { "Used once" } else { "Used {count} times" }
}

// A word out of its line has no use for a strike or a raised position.
pub fn word_runs(letters: [Glyph]) -> List<Run> {
  runs(letters.map(glyph => Glyph {
    ..glyph,
    pen: Pen { ..glyph.pen, is_crossed: false, is_added: false },
  }))
}

fn runs(glyphs: [Glyph]) -> List<Run> { faithful_copy(glyphs).lines().flatten() }

fn quote_of(sighting: Sighting, open: OpenLetter, others: [Letter]) -> Quote? {
  if sighting.letter_id == open.id {
    return quote_in("This letter", open.lines, open.glyphs, sighting.word)
  }

  letter = try others.first_where(other => other.id == sighting.letter_id)
  quote_in(letter.name(), lines_in(letter.text), notation.parse(letter.text), sighting.word)
}

fn quote_in(name: Str, lines: [Line], glyphs: [Glyph], word: Word) -> Quote? {
  indexes = word.indexes(traces.origins_in(glyphs))
  (start, end) = (try indexes.first(), (try indexes.last()) + 1)
  (earlier, later) = (glyphs[..start], glyphs[end..])
  before = earlier[(earlier.find_last_where(glyph => glyph.is_line_break()) else -1) + 1..]
  after = later[..later.find_where(glyph => glyph.is_line_break()) else later.size]
  Quote {
    before: runs(before),
    word: runs(glyphs[start..end]),
    after: runs(after),
    source: "{name}, {writers_line(lines, word.line).name()}",
  }
}
