// The steps by which putting guesses in place is shown to keep the spaces between words.
part of guessed

// Where the spaces, hyphens and crossings-out at the end of a text begin.
spec fn words_end(text: [Glyph]) -> Int {
  claim 0 <= result <= text.size
  claim result == 0 or stands(text[result - 1])
  claim every at in result..text.size { not stands(text[at]) }

  (text.find_last_where(stands) else -1) + 1
}

// Whether `next` is a part of a guess, or any of the text is from its last glyph that stands.
spec fn is_near_guess(text: [Glyph], next: Glyph) -> Bool {
  is_of_guess(next) or any at in max(words_end(text) - 1, 0)..text.size { is_of_guess(text[at]) }
}

// `after` is `before` and then `blank`. Only at a line's end beside a guess may it have other
// spacing after its last word.
spec fn has_added_gap(before: [Glyph], blank: [Glyph], next: Glyph, after: [Glyph]) -> Bool {
  end = words_end(before)
  end <= after.size
    and after[..end] == before[..end]
    and (every glyph in after[end..] {
      not stands(glyph)
        and (before[end..].has(glyph)
          or blank.has(glyph)
          or glyph == made_up(glyph.token.char, next))
    })
    and (after.filter(is_shown) == before.filter(is_shown) + blank.filter(is_shown)
      or (blank.any(glyph => glyph.is_line_break()) and is_near_guess(before, next)))
}

spec fn comes_from(glyph: Glyph, typed: [Glyph]) -> Bool {
  has_byte(typed, glyph.token.at) and if is_of_guess(glyph) { typed.any(is_of_guess) }
}

// `text` and `blank` were made from the first `count` glyphs, and all that they have after the last
// word was made from those since `from`.
spec fn has_reached(text: [Glyph], blank: [Glyph], typed: [Glyph], from: Int, count: Int) -> Bool {
  0 <= from <= count <= typed.size
    and fixed(text, typed) + fixed(blank, typed) == fixed(typed[..count], typed)
    and (every at in from + 1..count { not is_ink(typed[at]) })
    and (every at in max(words_end(text) - 1, 0)..text.size {
      comes_from(text[at], typed[from..count])
    })
    and (every glyph in blank { comes_from(glyph, typed[from..count]) and not stands(glyph) })
    and if blank.any(glyph => glyph.is_line_break()) {
      typed[from..count].any(glyph => glyph.is_line_break())
    }
}

proof fn passing_gap(text: [Glyph], blank: [Glyph], typed: [Glyph], from: Int, at: Int) {
  require 0 <= at < typed.size
    and has_reached(text, blank, typed, from, at)
    and is_in_gap(typed[at])

  spec glyph = typed[at]
  spec more = if glyph.pen.is_crossed and glyph.is_replacement() { [] } else { [unguessed(glyph)] }
  claim has_reached(text, blank + more, typed, from, at + 1)

  prove typed[..at + 1] == typed[..at] + [glyph]
    and typed[from..at + 1] == typed[from..at] + [glyph]
  prove fixed(more, typed) == fixed([glyph], typed)
}

proof fn passing_glyph(
  before: [Glyph],
  blank: [Glyph],
  after: [Glyph],
  typed: [Glyph],
  from: Int,
  at: Int,
) {
  require 0 <= at < typed.size and has_reached(before, blank, typed, from, at)
  require not is_in_gap(typed[at])
  require has_added_gap(before, blank, typed[at], after)

  spec glyph = typed[at]
  spec more = if glyph.is_replaced() { [] } else { [glyph] }
  claim has_reached(after + more, [], typed, if is_ink(glyph) { at } else { from }, at + 1)

  prove typed[..at + 1] == typed[..at] + [glyph]
    and typed[from..at + 1] == typed[from..at] + [glyph]
  spec end = words_end(before)
  spec reach = typed[from..at + 1]
  prove words_end(after) == end
  prove every it in after[end..] { comes_from(it, reach) }
  if after.filter(is_shown) == before.filter(is_shown) + blank.filter(is_shown) {
    fixing_shown(after, typed)
    fixing_shown(before, typed)
    fixing_shown(blank, typed)
  } else {
    prove is_guessed_line_end(typed, from, at)
    excusing(after[end..], typed, from, at)
    excusing(before[end..], typed, from, at)
    excusing(blank, typed, from, at)
    prove after == after[..end] + after[end..] and before == before[..end] + before[end..]
  }

  prove fixed(after, typed) == fixed(before, typed) + fixed(blank, typed)
  prove fixed(more, typed) == fixed([glyph], typed)
}

proof fn fixing_shown(glyphs: [Glyph], typed: [Glyph]) {
  claim fixed(glyphs.filter(is_shown), typed) == fixed(glyphs, typed)

  if glyphs.size > 0 { fixing_shown(glyphs[..glyphs.size - 1], typed) }
}

proof fn excusing(glyphs: [Glyph], typed: [Glyph], from: Int, to: Int) {
  require is_guessed_line_end(typed, from, to)
  require every glyph in glyphs {
    not stands(glyph) and has_byte(typed[from..to + 1], glyph.token.at)
  }

  claim fixed(glyphs, typed).is_empty()
}

proof fn showing_only_spaces(blank: [Glyph]) {
  require blank.all(is_blank)
  claim blank.filter(is_space).filter(is_shown) == blank.filter(is_shown)

  if blank.size > 0 { showing_only_spaces(blank[..blank.size - 1]) }
}
