// The reading version, which says what the writer meant to say, in running paragraphs.
import unicode
import ../text/joins { comes_before_word }
import ../text/line_ends { join_as_read }
import ../text/marks { Pen }
import ../text/notation { Glyph, made_up }
import ../text/numbers { with_numbers_joined }
import ./abbreviations { abbreviated, last_word, outside, spelling, with_meanings, without_orphans }
import ./amounts { figures, has_in_order, ordinals }
import ./blanks { begins_paragraph, closes_up, is_blank, is_space, stands }
import ./dashes { starts_after_dashes }
import ./guessed { with_guesses_in_place }
import ./version { Version }

part proofs/reading

pub fn reading_version(glyphs: [Glyph]) -> Version {
  // A guess takes the place of the letters that it replaces.
  spec meant = with_guesses_in_place(with_numbers_joined(glyphs)).map(in_line)

  // Apart from spacing, it only has what the writer let stand, and no letter is surer than it was.
  claim every glyph in result.glyphs() {
    is_space(glyph) or (not glyph.pen.is_crossed and meant.has(glyph))
  }

  // It has all of that, in order, outside the words that are spelled out.
  spec excused = spelled_words(without_orphans(meant))
  claim outside(excused, result.glyphs()).filter(stands) == outside(excused, meant).filter(stands)
  claim if glyphs.all(glyph => not glyph.pen.is_meaning) {
    result.glyphs().filter(stands) == meant.filter(stands)
  }

  // Each of those words has the whole of its meaning in its place, after any amount.
  claim spelling(result.glyphs())
    == spelling(with_meanings(amounts.set_apart(flowed(without_orphans(meant)))))

  // Even in those words, every figure is there in order, but for one such as in "2nd<second>".
  spec standing = outside(ordinals(flowed(without_orphans(meant))), meant).filter(stands)
  claim has_in_order(spelling(result.glyphs()), figures(standing))

  shown = with_guesses_in_place(with_numbers_joined(glyphs))
  lowered = abbreviations.without_orphaned_meanings(shown.map(in_line))
  running = flowed(lowered)
  spaced = amounts.set_apart(running)
  text = abbreviations.spelled_out(spaced)
  prove lowered.all(glyph => meant.has(glyph))
  prove running.all(glyph => is_space(glyph) or (not glyph.pen.is_crossed and meant.has(glyph)))
  prove spaced.all(glyph => is_space(glyph) or (not glyph.pen.is_crossed and meant.has(glyph)))
  prove meant.all(glyph => not glyph.pen.is_meaning) == shown.all(glyph => not glyph.pen.is_meaning)
  prove if meant.all(glyph => not glyph.pen.is_meaning) { text == spaced and lowered == meant }
  proof spaces_never_stand(spaced)
  proof spaces_never_stand(running)
  proof excusing_more(abbreviated(spaced), excused, text, spaced)
  proof excusing_later(excused, spaced, lowered)
  proof excusing_later(ordinals(running), running, lowered)
  proof excusing_meanings(ordinals(running), lowered, meant)
  proof figures_stand(outside(ordinals(running), running))
  proof excusing_meanings(excused, lowered, meant)
  Version(text)
}

pub proof fn makes_up_no_aside(glyphs: [Glyph]) {
  require glyphs.all(glyph => glyph.is_writers())
  claim if reading_version(glyphs) returns version {
    version.glyphs().all(glyph => glyph.is_writers() or glyph.char().is_space())
  }

  prove with_guesses_in_place(with_numbers_joined(glyphs))
    .map(in_line)
    .all(glyph => glyph.is_writers())
}

// The reading version as far as it's still in the order that it was typed.
pub fn running_text(glyphs: [Glyph]) -> List<Glyph> {
  shown = with_guesses_in_place(with_numbers_joined(glyphs))
  flowed(abbreviations.without_orphaned_meanings(shown))
}

// The words of a transcription that have a meaning in them or straight after them.
spec fn spelled_words(glyphs: [Glyph]) -> [Glyph] {
  last = glyphs.last() else return []
  is_spelled = last.pen.is_meaning and not last.pen.is_crossed
  spelled_words(glyphs[..glyphs.size - 1]) + if is_spelled { word_so_far(glyphs) } else { [] }
}

spec fn word_so_far(glyphs: [Glyph]) -> [Glyph] {
  last = glyphs.last() else return []
  before = glyphs[..glyphs.size - 1]
  if is_blank(last) { return word_so_far(before) }
  if begins_word(before, last) { [last] } else { word_so_far(before) + [last] }
}

// A word begins after a space or most punctuation, but not after a hyphen that ends a line, or a
// comma in a number.
spec fn begins_word(before: [Glyph], next: Glyph) -> Bool {
  last = before.find_last_where(glyph => not is_blank(glyph)) else return true
  blank = before[last + 1..]
  match before[last].char() {
    '-' => blank.count(glyph => glyph.is_line_break()) != 1
    ',' if not before[last].is_in_number => true
    '"' | ';' | '!' | '?' | '¡' | '¿' | '…' => true
    char if is_dash_bracket_or_quote(char) => true
    else => blank.any(is_space) and next.char() is not ',' | '.' | ';' | ':' | '!' | '?' | ')'
  }
}

// A curly apostrophe is the same character as a closing quotation mark, so it doesn't count.
spec fn is_dash_bracket_or_quote(char: Char) -> Bool {
  kind = unicode.category(char)
  kind is :dash_punctuation
    or kind is :open_punctuation | :close_punctuation
    or (kind is :initial_punctuation | :final_punctuation and char != '’')
}

// An addition comes down into the line.
fn in_line(glyph: Glyph) -> Glyph {
  claim result.char() == glyph.char() and result.role() == glyph.role()
  claim result.pen.is_crossed == glyph.pen.is_crossed

  Glyph { ..glyph, pen: Pen { ..glyph.pen, is_added: false } }
}

// Leaves out what's crossed out, and runs the lines together.
fn flowed(glyphs: [Glyph]) -> List<Glyph> {
  // A meaning is only known whole once its own lines have been run together.
  mended = run_together(glyphs, Set())
  after_dashes = starts_after_dashes(glyphs, mended)
  if after_dashes.is_empty() { mended } else { run_together(glyphs, after_dashes) }
}

// A word that starts at one of the bytes in `after_dashes` isn't joined to the line before.
fn run_together(glyphs: [Glyph], after_dashes: Set<Int>) -> List<Glyph> {
  claim result.filter(stands) == glyphs.filter(stands)
  claim every glyph in result { not glyph.pen.is_crossed }
  claim every glyph in result { glyphs.has(glyph) or is_space(glyph) }

  claim if glyphs.all(glyph => not glyph.pen.is_meaning) {
    result.all(glyph => not glyph.pen.is_meaning)
  }

  // No word is run into an abbreviation, to be lost with it.
  claim is_among(abbreviated(result), spelled_words(glyphs))

  var text = List<Glyph>(), blank_from = 0
  for i, glyph in glyphs {
    invariant 0 <= blank_from <= i
      and has_reached(text, glyphs[..blank_from], glyphs[blank_from..i])

    if is_blank(glyph) {
      proof passing_blank(text, glyphs[..blank_from], glyphs[blank_from..i], glyph)
      continue
    }

    spec before = text
    spec done = glyphs[..blank_from]
    blank = glyphs[blank_from..i]
    blank_from = i + 1

    join = join_as_read(text, blank, glyph)
    if join is not :apart and not after_dashes.has(glyph.token.at) {
      if join is :mended { _ = text.pop() }
      proof mending_word(before, done, blank, glyph)
    } else if is_space_in_meaning(text, blank, glyph) {
      text.push(Glyph { ..made_up(' ', glyph), pen: Pen { is_meaning: true } })
      proof adding_spaced(before, done, blank, text[before.size..], glyph)
    } else {
      if not text.is_empty() { text.extend(spacing(blank, glyph, glyphs[i + 1..])) }
      proof adding_spaced(before, done, blank, text[before.size..], glyph)
    }

    prove text.filter(stands) == before.filter(stands)
    text.push(glyph)
  }

  text
}

// A plain space would cut the meaning in two, and leave the abbreviation only its first part.
fn is_space_in_meaning(before: [Glyph], blank: [Glyph], next: Glyph) -> Bool {
  before.last() is some(last)
    and last.pen.is_meaning
    and next.pen.is_meaning
    and blank.all(glyph => glyph.pen.is_meaning)
    and blank.any(is_space)
    and not begins_paragraph(blank)
}

// What takes the place of the spaces, line breaks and crossings-out that come before `next`.
fn spacing(blank: [Glyph], next: Glyph, rest: [Glyph]) -> List<Glyph> {
  claim every glyph in result { is_space(glyph) and not glyph.pen.is_crossed }
  claim every glyph in result { blank.has(glyph) or not glyph.pen.is_meaning }
  claim result == blank or result.all(glyph => not glyph.pen.is_meaning)
  claim if blank.any(is_space) and next.char() is not ',' | '.' | ';' | ':' | '!' | '?' | ')' {
    result.size > 0
  }

  if blank is [only] and only.char() == ' ' and not only.pen.is_crossed { return [only] }
  if begins_paragraph(blank) { return [made_up('\n', next), made_up('\n', next)] }

  if not blank.any(is_space) { return [] }

  // A comma that followed a crossed-out word moves up to the word before.
  moves_up = blank.any(glyph => glyph.pen.is_crossed)
    and closes_up(next.char())
    and not begins_abbreviation(next, rest)
  if moves_up { [] } else { [made_up(' ', next)] }
}

// As the colon does in "~w~:ch<which>". Any word that it joined would be lost to the meaning.
pub fn begins_abbreviation(first: Glyph, rest: [Glyph]) -> Bool {
  end = if ends_word(first) { first } else { rest.first_where(ends_word) else return false }
  end.pen.is_meaning
}

fn ends_word(glyph: Glyph) -> Bool {
  if glyph.pen.is_crossed { return is_space(glyph) }
  glyph.pen.is_meaning or comes_before_word(glyph)
}
