// Whether a word runs on over a hyphen that ends its line.
//
// There's one rule, `join_before`. The reading version, the search for words and a remembered
// meaning each ask it in their own terms, and the comment on each says how that differs, and why.
import unicode
import ./notation { Glyph, is_numeral }
import ./traces { Trace }

// What becomes of the two lines: "Sir- I", "5-6" or "husband".
pub type Join = apart | hyphenated | mended

// The rule, for a next line that begins with `next`. Before a capital, the hyphen is a dash.
fn join_before(next: Char, is_escaped: Bool) -> Join {
  if unicode.is_upper(next) { :apart } else { closed_up(next, is_escaped) }
}

// A hyphen that's typed as "\-" stays. So does one before a figure, since without it "5-6" would be
// a number that the writer never wrote.
fn closed_up(next: Char, is_escaped: Bool) -> Join {
  if is_escaped or is_numeral(next) { :hyphenated } else { :mended }
}

// No word runs on over an empty line, and a hyphen inside a line splits none.
fn is_one_line_apart(line_breaks: Int) -> Bool { line_breaks == 1 }

// How the reading version joins the end of `before` to `next`, with only `blank` between them.
//
// A supplied capital makes no dash, since its case is the transcriber's and not the writer's.
pub fn join_as_read(before: [Glyph], blank: [Glyph], next: Glyph) -> Join {
  claim if result is not :apart { before.size > 0 and before[before.size - 1].char() == '-' }
  claim if result is not :apart { blank.count(glyph => glyph.is_line_break()) == 1 }

  [.., letter, hyphen] = before else return :apart
  is_between_letters = hyphen.char() == '-'
    and is_one_line_apart(blank.count(glyph => glyph.is_line_break()))
    and letter.is_in_word()
    and next.is_in_word()
  if not is_between_letters { return :apart }

  is_escaped = hyphen.token.is_escaped
  if next.role() is :supplied { return closed_up(next.char(), is_escaped) }
  join_before(next.char(), is_escaped)
}

// Whether a hyphen that was seen makes one word with the letter `next`, that many lines below it.
//
// This is for evidence and remembered meanings, which no guess may change, so it goes by traces.
// The lines have to be mended: "5-6" is two words, as it would be on one line. So is "well\-known",
// whose hyphen leaves the trace of punctuation.
pub fn carries_word_on(line_breaks: Int, next: Trace) -> Bool {
  is_one_line_apart(line_breaks) and not starts_afresh(next)
}

// Whether a line that begins with this letter begins with a word of its own.
pub fn starts_afresh(next: Trace) -> Bool {
  next.ink is :letter(seen)
    and seen.char() is some(char)
    and join_before(char, false) is not :mended
}

// How a line of a meaning, as it's typed, joins the next, which begins with `next`.
//
// A meaning is remembered with its signs, so this goes by text, and takes any hyphen that has no
// space before it. All of a meaning is supplied, so a capital makes no dash here either.
pub fn join_in_meaning(line: Str, next: Char) -> Join {
  if not line.ends_with("-") or line.ends_with(" -") { return :apart }
  closed_up(next, line.ends_with(`\-`))
}
