// Fills in the meaning that an abbreviation has been given before.
import ../letters/letter { Letter }
import ../text/marks { Pen }
import ../text/notation { Glyph, Voice, parse_with_asides }
import ../text/pairing { stray_signs }
import ../text/rewrite { Edit, sense }
import ../versions/faithful { faithful_copy }
import ./meanings { Use, abbreviation_at, counted_in, unplaced, uses_in }

// Fills in a meaning at the first of the `places` that has one to get. `others` are the writer's
// other letters.
pub fn with_meaning_recalled(source: Str, places: [Int], others: [Letter]) -> Edit? {
  claim if result is some(change) {
    any at in places { is_filled_in(change, source, at) }
  }

  if places.is_empty() { return none }
  known = counted_in(source) + others.flat_map(other => counted_in(other.text))
  for at in places {
    if filled_in(source, at, known) is some(change) { return change }
  }

  none
}

// A meaning is added at that byte, with the caret at its end, and nothing is taken out or changed.
pub spec fn is_filled_in(change: Edit, source: Str, at: Int) -> Bool {
  meaning = change.text.bytes.slice(at + 1, change.caret) else return false
  if not (0 <= at <= source.size) { return false }
  change.text.bytes == source.bytes[..at] + ['<'] + meaning + ['>'] + source.bytes[at..]
    and as_copied(change.text) == as_copied(source)
    and stray_signs(change.text) == stray_signs(source)
    and unplaced(uses_in(change.text).filter(use => use.at != at)) == unplaced(uses_in(source))
}

// The answer is read back before it's given, and is none if anything else would have changed.
fn filled_in(source: Str, at: Int, known: [Use]) -> Edit? {
  claim if result is some(change) { is_filled_in(change, source, at) }

  written = try abbreviation_at(source, at, known)
  meaning = try commonest_meaning(written, known)
  text = "{source[..at]}<{meaning}>{source[at..]}"

  // It mustn't stand for a longer word than it did elsewhere, or for a part of another's.
  uses = uses_in(text)
  is_harmless = uses.all(use => use.at != at or use.written == written)
    and unplaced(uses.filter(use => use.at != at)) == unplaced(uses_in(source))
    and as_copied(text) == as_copied(source)
    and stray_signs(text) == stray_signs(source)
  if is_harmless { Edit { text, caret: at + 1 + meaning.size } } else { none }
}

spec fn times_given(meaning: Str, written: Str, uses: [Use]) -> Int {
  uses.count(use => use.written == written and use.meaning == meaning)
}

// It has been given to that abbreviation, and more often than any other has.
spec fn is_commonest(meaning: Str, written: Str, uses: [Use]) -> Bool {
  times = times_given(meaning, written, uses)
  times > 0 and every use in uses {
    use.meaning == meaning or times_given(use.meaning, written, uses) < times
  }
}

fn commonest_meaning(written: Str, uses: [Use]) -> Text? {
  claim if result is some(meaning) { is_commonest(meaning, written, uses) }
  claim if result is none {
    every use in uses { not is_commonest(use.meaning, written, uses) }
  }

  var counts = Map<Text, Int>()
  for i, use in uses {
    invariant every meaning, count in counts {
      count > 0 and count == times_given(meaning, written, uses[..i])
    }

    invariant every meaning: Text {
      counts.has(meaning) or times_given(meaning, written, uses[..i]) == 0
    }

    if use.written == written { counts.get_or_insert(use.meaning, 0) += 1 }
  }

  leader = try counts.keys().max_by(meaning => counts[meaning])
  is_tied = counts.any((meaning, count) => meaning != leader and count == counts[leader])
  if is_tied { none } else { leader }
}

// All that the line-for-line copy says, without where it was typed. A line break is the same inside
// a meaning as outside it.
pub fn as_copied(source: Str) -> List<((Char, Bool, Pen), Voice)> {
  faithful_copy(parse_with_asides(source)).glyphs().map(glyph => {
    (sense(Glyph { ..glyph, pen: glyph.pen.having(:meaning, false) }), glyph.voice())
  })
}
