// Puts each guess in the place of what was seen, for the reading version.
//
// Whether a word runs on over a line's end goes by what was seen there, and never by what was
// guessed. Wherever the two would differ, the lines are run together here, while what was seen is
// still at hand. Every other line's end is left to reading.stet.
import ../text/line_ends { Join, join_as_read }
import ../text/notation { Glyph, Token, made_up }
import ../text/traces { as_seen }
import ./blanks { begins_paragraph, is_blank, is_space, stands }

part proofs/guessed

pub fn with_guesses_in_place(glyphs: [Glyph]) -> List<Glyph> {
  spec shown = glyphs.filter(glyph => not glyph.is_replaced())

  // Only spacing, hyphens and what's crossed out are changed, and only if there's a guess.
  claim result.filter(stands) == shown.filter(stands)
  claim every glyph in result { is_blank(glyph) or shown.has(glyph) }
  claim if glyphs.all(is_untouched) { result == glyphs }
  claim if glyphs.all(is_written) { result.all(is_written) }
  claim if glyphs.all(glyph => glyph.is_writers()) { result.all(glyph => glyph.is_writers()) }

  // Every space and hyphen stays just where it was, unless it's at a line's end beside a guess. So
  // no two words are run together, for a meaning to replace them both.
  claim fixed(result, glyphs) == fixed(glyphs, glyphs)

  if glyphs.all(is_untouched) { return glyphs.list() }

  var text = List<Glyph>(), blank = List<Glyph>()
  spec var from = 0
  for i, glyph in glyphs {
    invariant has_reached(text, blank, glyphs, from, i)
    invariant text.filter(stands) == glyphs[..i].filter(it => not it.is_replaced()).filter(stands)
    invariant blank.all(is_blank) and every it in text { is_blank(it) or shown.has(it) }
    invariant if glyphs.all(is_written) { text.all(is_written) and blank.all(is_written) }
    invariant if glyphs.all(it => it.is_writers()) {
      text.all(it => it.is_writers()) and blank.all(it => it.is_writers())
    }

    if is_in_gap(glyph) {
      proof passing_gap(text, blank, glyphs, from, i)

      // A space in a guess that's crossed out mustn't part the letters on either side.
      if not (glyph.pen.is_crossed and glyph.is_replacement()) { blank.push(unguessed(glyph)) }
      continue
    }

    spec before = text
    spec passed = blank
    if not blank.is_empty() { add_gap(edit text, replace(edit blank, []), glyphs[i..]) }
    proof passing_glyph(before, passed, text, glyphs, from, i)
    if not glyph.is_replaced() { text.push(glyph) }
    spec from = if is_ink(glyph) { i } else { from }
  }

  text + blank
}

// What the reading version has to keep, in order, out of `glyphs`, which were made from `typed`.
spec fn fixed(glyphs: [Glyph], typed: [Glyph]) -> [Token] {
  glyphs.filter(glyph => is_fixed(glyph, typed)).map(glyph => glyph.token)
}

spec fn is_fixed(glyph: Glyph, typed: [Glyph]) -> Bool {
  is_shown(glyph) and (stands(glyph) or not is_beside_guess(glyph.token.at, typed))
}

// Even a space that's crossed out parts two words, unless it was supplied.
spec fn is_shown(glyph: Glyph) -> Bool {
  if is_space(glyph) {
    return not (glyph.pen.is_crossed and glyph.role() is :supplied)
  }

  not glyph.pen.is_crossed and not glyph.is_replaced()
}

// Whether that byte is at a line's end beside a guess.
spec fn is_beside_guess(byte: Int, typed: [Glyph]) -> Bool {
  any from in 0..typed.size {
    any to in from..typed.size {
      is_guessed_line_end(typed, from, to) and has_byte(typed[from..to + 1], byte)
    }
  }
}

// From one glyph to another there's a line break and a part of a guess, and nothing stands between.
spec fn is_guessed_line_end(typed: [Glyph], from: Int, to: Int) -> Bool {
  0 <= from <= to < typed.size
    and typed[from..to + 1].any(glyph => glyph.is_line_break())
    and typed[from..to + 1].any(is_of_guess)
    and every at in from + 1..to { not is_ink(typed[at]) }
}

spec fn has_byte(glyphs: [Glyph], byte: Int) -> Bool { glyphs.any(glyph => glyph.token.at == byte) }

spec fn is_of_guess(glyph: Glyph) -> Bool { glyph.is_guessed() or glyph.is_paired }

spec fn is_ink(glyph: Glyph) -> Bool { stands(glyph) and not glyph.is_replaced() }

// Adds what's to be read of the `blank` that comes before `rest`.
fn add_gap(edit text: List<Glyph>, take blank: List<Glyph>, rest: [Glyph]) {
  proved require blank.all(is_blank)
  claim text.filter(stands) == (old text).filter(stands)
  claim every glyph in text {
    (old text).has(glyph) or (old blank).has(glyph) or is_spacing(glyph)
  }

  claim has_added_gap(old text, old blank, rest[0], text)

  // What's crossed out inside a word mustn't seem to come after it, or between two words.
  next = rest[0]
  is_inside_word = next.is_replaced() or is_space(next) or (text.last().map(is_space) else false)
  proof showing_only_spaces(blank)
  if is_inside_word { blank.retain(is_space) }

  join = settled_join(text, blank, rest)
  if join is some(:mended) { drop_hyphens(edit text) }
  gap = if join is some(wanted) { spacing_as_read(wanted, blank, next) } else { blank }
  prove gap.filter(stands).is_empty()
  text.extend(gap)
}

spec fn is_spacing(glyph: Glyph) -> Bool {
  is_space(glyph) and is_written(glyph) and glyph.is_writers()
}

fn is_untouched(glyph: Glyph) -> Bool { not (glyph.pen.is_supplied or glyph.pen.is_seen) }

spec fn is_written(glyph: Glyph) -> Bool { not glyph.pen.is_meaning }

fn unguessed(glyph: Glyph) -> Glyph {
  if glyph.pen.is_meaning { glyph } else { as_seen(glyph) }
}

// A space that's guessed is a part of its word.
fn is_in_gap(glyph: Glyph) -> Bool {
  glyph.pen.is_crossed or (is_space(glyph) and not glyph.is_guessed())
}

// Asks the reading version's rule twice, of what was seen and of what's shown, and gives the first
// answer unless they agree. A line that begins with a replaced letter is inside its guess's word.
fn settled_join(before: [Glyph], blank: [Glyph], rest: [Glyph]) -> Join? {
  // Spaces only go from inside a word: after a hyphen that splits it, or before a replaced letter.
  claim if result is some(:mended | :hyphenated) {
    rest[0].is_replaced()
      or (before.last()?.char() == '-' and blank.count(glyph => glyph.is_line_break()) == 1)
  }

  // Only a line's end beside a guess is settled.
  claim if result is not none {
    blank.any(glyph => glyph.is_line_break()) and is_near_guess(before, rest[0])
  }

  if not blank.any(glyph => glyph.is_line_break()) { return none }
  hyphen = try before.last()
  letter =
    before[..before.size - 1].last_where(glyph => not glyph.pen.is_crossed or is_space(glyph))

  // A hyphen that was supplied by hand says for itself that the word was split.
  if hyphen.is_guessed() and not hyphen.is_paired and not rest[0].is_replaced() { return none }

  next_shown = rest.first_where(glyph => not glyph.is_replaced())
  next_seen = rest.first_where(glyph => not glyph.is_replacement())
  shown = join_of(letter, hyphen, blank, next_shown)
  seen = join_of(letter.map(unguessed), unguessed(hyphen), blank, next_seen.map(unguessed))
  if seen is :apart and rest[0].is_replaced() { return Join.mended }
  if seen == shown { none } else { seen }
}

fn join_of(letter: Glyph?, hyphen: Glyph, blank: [Glyph], next: Glyph?) -> Join {
  (some(last), some(first)) = (letter, next) else return :apart
  if is_in_gap(first) { :apart } else { join_as_read([last, hyphen], blank, first) }
}

// Goes back to the word's last letter.
fn drop_hyphens(edit text: List<Glyph>) {
  claim text.filter(stands) == (old text).filter(stands)
  claim every glyph in text { (old text).has(glyph) }
  claim words_end(old text) <= text.size <= (old text).size and text == (old text)[..text.size]

  while text.last() is some(last)
      and not stands(last)
      and (is_in_gap(last) or not last.is_guessed()) {
    _ = text.pop()
  }
}

// Gives the blank at a line's end the spacing that the reading version shows for it: none, a space,
// or the two line breaks that end a paragraph.
//
// The join is written into the text, and not handed on beside it as a dash is in dashes.stet. The
// step between drops the meanings of crossed-out words, and could take the line break or `next`
// with one. That step also needs what's crossed out, so that stays.
fn spacing_as_read(join: Join, blank: [Glyph], next: Glyph) -> List<Glyph> {
  claim every glyph in result {
    blank.has(glyph) or (is_spacing(glyph) and glyph == made_up(glyph.token.char, next))
  }

  // That leaves reading.stet nothing to decide, since only a single line break can split a word.
  claim result.count(glyph => glyph.is_line_break()) != 1

  if join is not :apart { return blank.filter(glyph => not is_space(glyph)) }
  if begins_paragraph(blank) { return blank.list() + [made_up('\n', next)] }
  blank.map(glyph => if glyph.is_line_break() { made_up(' ', next) } else { glyph })
}
