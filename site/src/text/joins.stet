// Whether two letters are in the same word.
//
// What's crossed out makes one word, and what stands makes another, so the letters of either may
// lie between those of the other.
import unicode
import ./line_ends { carries_word_on, starts_afresh }
import ./notation { Glyph, is_numeral }
import ./traces { Trace }

// Whether the letter `next` carries on the word of the letter that's just before `between`.
pub fn is_same_word(between: [Trace], next: Trace) -> Bool {
  claim if not next.is_crossed and reads_on(between, next) { result }
  claim if result { could_be_inside_word(between, next.is_crossed) }

  if between.any(trace => trace.ink is :line_break) and starts_afresh(next) { return false }
  is_unbroken(between, next)
    or (not next.is_crossed and is_link(between.filter(is_left_to_read), next))
}

// Whether a reader, who passes over what's crossed out, would go straight on to the letter `next`.
pub spec fn reads_on(between: [Trace], next: Trace) -> Bool {
  left = between.filter(trace => not trace.is_crossed or trace.ink is :space | :line_break)
  is_split = left.size > 0
    and left[0].ink is :hyphen
    and left[1..].all(trace => trace.ink is :space | :line_break)
    and left.count(trace => trace.ink is :line_break) == 1
    and not (next.ink is :letter(:certain(char) | :doubtful(char))
      and (unicode.is_upper(char) or is_numeral(char)))
  left.is_empty() or (left.size == 1 and left[0].ink is :apostrophe(_)) or is_split
}

// A word has no punctuation of its own, and no space or hyphen unless it's split over two lines.
pub spec fn could_be_inside_word(between: [Trace], is_crossed: Bool) -> Bool {
  is_split =
    between.any(trace => trace.ink is :hyphen) and between.any(trace => trace.ink is :line_break)
  every trace in between {
    match trace.ink {
      :letter(_) | :apostrophe(_) => true
      :space | :line_break => is_split
      :hyphen => is_split or trace.is_crossed != is_crossed
      :punctuation | :nothing => trace.is_crossed != is_crossed
    }
  }
}

// The reading version closes up whatever is crossed out, unless there's a space in it.
fn is_left_to_read(trace: Trace) -> Bool { not trace.is_crossed or is_whitespace(trace) }

fn is_whitespace(trace: Trace) -> Bool { trace.ink is :space | :line_break }

// Whether it was all written as one word, before anything was crossed out.
fn is_unbroken(between: [Trace], next: Trace) -> Bool {
  claim if result { could_be_inside_word(between, next.is_crossed) }

  var from = 0
  for at, trace in between {
    invariant 0 <= from <= at and could_be_inside_word(between[..from], next.is_crossed)

    if trace.ink is not :letter(_) { continue }
    if not is_link(between[from..at], trace) { return false }
    from = at + 1
  }

  is_link(between[from..], next)
}

// A word goes on over an apostrophe, and may do so after a hyphen that ends its line.
fn is_link(gap: [Trace], next: Trace) -> Bool {
  claim if result { could_be_inside_word(gap, next.is_crossed) }

  first = gap.first() else return true
  match first.ink {
    :apostrophe(_) => gap.size == 1
    :hyphen => gap[1..].all(is_whitespace)
      and carries_word_on(gap.count(trace => trace.ink is :line_break), next)
    else => false
  }
}

// An abbreviation may have signs in it, as "&c." does, so only these mark its start.
pub fn comes_before_word(glyph: Glyph) -> Bool {
  char = glyph.char()
  match unicode.category(char) {
    :dash_punctuation | :open_punctuation | :close_punctuation | :initial_punctuation => true
    :final_punctuation => char != '’'
    else => char.is_space()
      or char is '"' | ';' | '!' | '?' | '¡' | '¿' | '…'
      or (char == ',' and not glyph.is_in_number)
  }
}
