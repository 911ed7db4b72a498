// Fills in the meaning that an abbreviation has been given before.
import ../letters/letter { Letter }
import ../text/marking { room_for_meaning }
import ../text/marks { Pen }
import ../text/notation { Voice, parse_with_asides }
import ../text/pairing { stray_signs }
import ../text/rewrite { Edit, sense }
import ../versions/faithful { faithful_copy }
import ./meanings { Use, abbreviation_at, uses_in }

// What the Abbreviation button does. `others` are the writer's other letters.
pub fn spelling_out(source: Str, caret: Int, others: [Letter]) -> Edit {
  if room_for_meaning(source, caret) is some(at) and filled_in(source, at, others) is some(change) {
    return change
  }

  marking.spelling_out(source, caret)
}

// The answer is read back before it's given, and is none if anything else would have changed.
fn filled_in(source: Str, at: Int, others: [Letter]) -> Edit? {
  own = uses_in(source)
  known = own + others.flat_map(other => uses_in(other.text))
  written = abbreviation_at(source, at, known)
  meaning = try commonest_meaning(written, known)
  text = "{source[..at]}<{meaning}>{source[at..]}"

  // It mustn't stand for a longer word than it did elsewhere, or for a part of another's.
  uses = uses_in(text)
  is_harmless = uses.all(use => use.at != at or use.written == written)
    and unplaced(uses.filter(use => use.at != at)) == unplaced(own)
    and as_copied(text) == as_copied(source)
    and stray_signs(text) == stray_signs(source)
  if is_harmless { Edit { text, caret: at + 1 + meaning.size } } else { none }
}

fn commonest_meaning(written: Str, uses: [Use]) -> Text? {
  given = uses.filter(use => use.written == written).map(use => use.meaning)
  var counts = Map<Text, Int>()
  for meaning in given { counts.get_or_insert(meaning, 0) += 1 }

  most = try counts.values().max()
  [only] = counts.keys().filter(meaning => counts[meaning] == most) else return none
  only
}

fn unplaced(uses: [Use]) -> List<(Text, Text)> { uses.map(use => (use.written, use.meaning)) }

// All that the line-for-line copy says, without where it was typed.
fn as_copied(source: Str) -> List<((Char, Bool, Pen), Voice)> {
  faithful_copy(parse_with_asides(source)).glyphs().map(glyph => (sense(glyph), glyph.voice()))
}
