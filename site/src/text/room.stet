// Finds where the meaning of the word at the caret goes.
import ./joins { comes_before_word, is_same_word }
import ./marks { Pen }
import ./notation { Glyph, count_before, parse, typed_in }
import ./numbers { with_possible_numbers_joined }
import ./traces { Trace, trace_of, without_guesses }

// A word's meaning either begins at that byte already, or would go `at` one. It could also go
// `past_stop`, if the word's last stop might be its own or might end the sentence.
pub type Room = taken(Int) | free(at: Int, past_stop: Int?)

// The caret mustn't be in a meaning or a note.
pub fn room_at(source: Str, caret: Int) -> Room {
  page = on_page(source)
  traces = page.map(trace_of)
  next = count_before(page, caret)
  var start = next, end = next
  while start > 0 and not parts_words(page, traces, start - 1) { start -= 1 }
  while end < page.size and not parts_words(page, traces, end) { end += 1 }

  if page[next..end].first_where(is_meaning) is some(later) { return :taken(later.token.end()) }
  if page[start..next].find_last_where(is_meaning) is some(size) {
    earlier = start + size
    if not is_another_word(page[start..earlier], page[earlier + 1..end]) {
      return :taken(page[earlier].token.end())
    }

    start = earlier + 1
  }

  // A stop or a colon is inside the word if there's a letter after it.
  tail = next + (page[next..end].find_last_where(is_letter) else -1) + 1
  stop = tail + (page[tail..end].find_where(glyph => glyph.char() is '.' | ':') else (end - tail))
  at = page.get(stop)?.token.at else source.size
  if stop == end or page[stop].char() == ':' { return :free(at, none) }

  past_stop = page.get(stop + 1)?.token.at else source.size
  has_another = page[start..stop].any(glyph => glyph.char() == '.')
  if has_another { :free(past_stop, none) } else { :free(at, past_stop) }
}

// What was seen, with one unread letter at the < of each meaning, since a word runs on to its
// meaning just as it would to a letter.
fn on_page(source: Str) -> List<Glyph> {
  var page = with_possible_numbers_joined(without_guesses(parse(source)))
    .filter(glyph => not glyph.pen.is_meaning)
  var pen = Pen {}
  for token in typed_in(source).filter(token => token.is_mark()) {
    pen = pen.after(token.char)
    if token.char == '<' {
      page.push(Glyph { token, pen: Pen { is_crossed: pen.is_crossed }, is_unread: true })
    }
  }

  page.sorted_by(glyph => glyph.token.at)
}

fn is_meaning(glyph: Glyph) -> Bool { glyph.token.is_mark() }

fn is_letter(glyph: Glyph) -> Bool { glyph.is_in_word() }

fn parts_words(page: [Glyph], traces: [Trace], at: Int) -> Bool {
  comes_before_word(page[at]) and not (runs_past(traces, at, false) or runs_past(traces, at, true))
}

// Whether a word that's crossed out, or else one that stands, has letters on both sides of `at`.
fn runs_past(traces: [Trace], at: Int, is_crossed: Bool) -> Bool {
  last = traces[..at].find_last_where(trace => trace.is_letter(is_crossed)) else return false
  rest = traces[last + 1..]
  next = rest.find_where(trace => trace.is_letter(is_crossed)) else return false
  is_same_word(rest[..next], rest[next])
}

// What comes straight after a meaning is the rest of its word, as in "p<per>haps". But it may be an
// amount, as in "5s<shillings>6d", or a correction, as in "~ye~<the>yr".
fn is_another_word(before: [Glyph], after: [Glyph]) -> Bool {
  next = after.first_where(is_letter) else return false
  last = before.last_where(is_letter) else return true
  next.is_figure() or next.is_unread or next.pen.is_crossed != last.pen.is_crossed
}
