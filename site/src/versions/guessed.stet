// Puts each guess in the place of what was seen, for the reading version.
//
// Whether a word runs on over a line's end goes by what was seen there, and never by what was
// guessed. Wherever the two would differ, the lines are run together here, while what was seen is
// still at hand. Every other line's end is left to reading.stet.
import ../text/line_ends { Join, join_as_read }
import ../text/notation { Glyph, made_up }
import ../text/traces { as_seen }
import ./blanks { begins_paragraph, is_blank, is_space, stands }

pub fn with_guesses_in_place(glyphs: [Glyph]) -> List<Glyph> {
  spec shown = glyphs.filter(glyph => not glyph.is_replaced())

  // Only spacing, hyphens and what's crossed out are changed, and only if there's a guess.
  claim result.filter(stands) == shown.filter(stands)
  claim every glyph in result { is_blank(glyph) or shown.has(glyph) }
  claim if glyphs.all(is_untouched) { result == glyphs }
  claim if glyphs.all(is_written) { result.all(is_written) }
  claim if glyphs.all(glyph => glyph.is_writers()) { result.all(glyph => glyph.is_writers()) }

  if glyphs.all(is_untouched) { return glyphs.list() }

  var text = List<Glyph>(), blank = List<Glyph>()
  for i, glyph in glyphs {
    invariant text.filter(stands) == glyphs[..i].filter(it => not it.is_replaced()).filter(stands)
    invariant blank.all(is_blank) and every it in text { is_blank(it) or shown.has(it) }
    invariant if glyphs.all(is_written) { text.all(is_written) and blank.all(is_written) }
    invariant if glyphs.all(it => it.is_writers()) {
      text.all(it => it.is_writers()) and blank.all(it => it.is_writers())
    }

    if is_in_gap(glyph) {
      // A space in a guess that's crossed out mustn't part the letters on either side.
      if not glyph.is_replacement() { blank.push(unguessed(glyph)) }
      continue
    }

    if not blank.is_empty() { add_gap(edit text, replace(edit blank, []), glyphs[i..]) }
    if not glyph.is_replaced() { text.push(glyph) }
  }

  text + blank
}

// Adds what's to be read of the `blank` that comes before `rest`.
fn add_gap(edit text: List<Glyph>, take blank: List<Glyph>, rest: [Glyph]) {
  proved require blank.all(is_blank)
  claim text.filter(stands) == (old text).filter(stands)
  claim every glyph in text {
    (old text).has(glyph) or (old blank).has(glyph) or is_spacing(glyph)
  }

  // What's crossed out inside a word mustn't seem to come after it, or between two words.
  next = rest[0]
  is_inside_word = next.is_replaced() or is_space(next) or (text.last().map(is_space) else false)
  if is_inside_word { blank.retain(is_space) }

  join = settled_join(text, blank, rest)
  if join is some(:mended) { drop_hyphens(edit text) }
  gap = if join is some(wanted) { spacing_as_read(wanted, blank, next) } else { blank }
  prove gap.filter(stands).is_empty()
  text.extend(gap)
}

spec fn is_spacing(glyph: Glyph) -> Bool {
  is_space(glyph) and is_written(glyph) and glyph.is_writers()
}

fn is_untouched(glyph: Glyph) -> Bool { not (glyph.pen.is_supplied or glyph.pen.is_seen) }

spec fn is_written(glyph: Glyph) -> Bool { not glyph.pen.is_meaning }

fn unguessed(glyph: Glyph) -> Glyph {
  if glyph.pen.is_meaning { glyph } else { as_seen(glyph) }
}

// A space that's guessed is a part of its word.
fn is_in_gap(glyph: Glyph) -> Bool {
  glyph.pen.is_crossed or (is_space(glyph) and not glyph.is_guessed())
}

// Asks the reading version's rule twice, of what was seen and of what's shown, and gives the first
// answer unless they agree. A line that begins with a replaced letter is inside its guess's word.
fn settled_join(before: [Glyph], blank: [Glyph], rest: [Glyph]) -> Join? {
  // Spaces only go from inside a word: after a hyphen that splits it, or before a replaced letter.
  claim if result is some(:mended | :hyphenated) {
    rest[0].is_replaced()
      or (before.last()?.char() == '-' and blank.count(glyph => glyph.is_line_break()) == 1)
  }

  if not blank.any(glyph => glyph.is_line_break()) { return none }
  hyphen = try before.last()
  letter =
    before[..before.size - 1].last_where(glyph => not glyph.pen.is_crossed or is_space(glyph))

  // A hyphen that was supplied by hand says for itself that the word was split.
  if hyphen.is_guessed() and not hyphen.is_paired and not rest[0].is_replaced() { return none }

  next_shown = rest.first_where(glyph => not glyph.is_replaced())
  next_seen = rest.first_where(glyph => not glyph.is_replacement())
  shown = join_of(letter, hyphen, blank, next_shown)
  seen = join_of(letter.map(unguessed), unguessed(hyphen), blank, next_seen.map(unguessed))
  if seen is :apart and rest[0].is_replaced() { return Join.mended }
  if seen == shown { none } else { seen }
}

fn join_of(letter: Glyph?, hyphen: Glyph, blank: [Glyph], next: Glyph?) -> Join {
  (some(last), some(first)) = (letter, next) else return :apart
  if is_in_gap(first) { :apart } else { join_as_read([last, hyphen], blank, first) }
}

// Goes back to the word's last letter.
fn drop_hyphens(edit text: List<Glyph>) {
  claim text.filter(stands) == (old text).filter(stands)
  claim every glyph in text { (old text).has(glyph) }

  while text.last() is some(last)
      and not stands(last)
      and (is_in_gap(last) or not last.is_guessed()) {
    _ = text.pop()
  }
}

// Gives a blank that has one line break the spacing that the reading version shows for it: none, a
// space, or the two line breaks that end a paragraph. That leaves reading.stet nothing to decide.
//
// The join is written into the text, and not handed on beside it as a dash is in dashes.stet. The
// step between drops the meanings of crossed-out words, and could take the line break or `next`
// with one. That step also needs what's crossed out, so that stays.
fn spacing_as_read(join: Join, blank: [Glyph], next: Glyph) -> List<Glyph> {
  claim every glyph in result { blank.has(glyph) or is_spacing(glyph) }

  if join is not :apart { return blank.filter(glyph => not is_space(glyph)) }
  if begins_paragraph(blank) { return blank.list() + [made_up('\n', next)] }
  blank.map(glyph => if glyph.is_line_break() { made_up(' ', next) } else { glyph })
}
