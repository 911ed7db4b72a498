// The steps by which the reading version is shown to lose nothing but its abbreviations.
part of reading

spec fn is_among(some_glyphs: [Glyph], glyphs: [Glyph]) -> Bool {
  every glyph in some_glyphs { glyphs.has(glyph) }
}

// The running `text` has no word that reaches further back than it does in `typed`, even if the
// hyphen at its end is taken away.
spec fn keeps_words_apart(text: [Glyph], typed: [Glyph]) -> Bool {
  is_among(abbreviated(text), spelled_words(typed))
    and is_among(last_word(text), word_so_far(typed))
    and (text.is_empty() or is_among(last_word(text[..text.size - 1]), word_so_far(typed)))
}

// `text` was made from `done`, and `blank` has been passed over since.
spec fn has_reached(text: [Glyph], done: [Glyph], blank: [Glyph]) -> Bool {
  blank.all(is_blank)
    and text.last() == done.last()
    and (done.is_empty() or not is_blank(done[done.size - 1]))
    and keeps_words_apart(text, done + blank)
}

proof fn passing_blank(text: [Glyph], done: [Glyph], blank: [Glyph], next: Glyph) {
  require has_reached(text, done, blank) and is_blank(next)
  claim has_reached(text, done, blank + [next])
}

proof fn adding_glyph(text: [Glyph], typed: [Glyph], next: Glyph) {
  require not is_blank(next)
  require is_among(abbreviated(text), spelled_words(typed))
  require is_among(last_word(text), word_so_far(typed))
  require last_word(text).is_empty() or not begins_word(typed, next)
  claim keeps_words_apart(text + [next], typed + [next])
}

proof fn mending_word(text: [Glyph], done: [Glyph], blank: [Glyph], next: Glyph) {
  require has_reached(text, done, blank) and not is_blank(next)
  require text.size > 0 and text[text.size - 1].char() == '-'
  require blank.count(glyph => glyph.is_line_break()) == 1
  claim keeps_words_apart(text + [next], done + blank + [next])
  claim keeps_words_apart(text[..text.size - 1] + [next], done + blank + [next])

  adding_glyph(text, done + blank, next)
}

proof fn adding_spaced(text: [Glyph], done: [Glyph], blank: [Glyph], gap: [Glyph], next: Glyph) {
  require has_reached(text, done, blank) and not is_blank(next)
  require gap.all(glyph => is_space(glyph) and not glyph.pen.is_crossed)
  require gap == blank or gap.all(glyph => not glyph.pen.is_meaning) or last_word(text).is_empty()
  require text.is_empty()
    or gap.size > 0
    or not blank.any(is_space)
    or next.char() is ',' | '.' | ';' | ':' | '!' | '?' | ')'
  claim keeps_words_apart(text + gap + [next], done + blank + [next])

  if gap.size > 0 {
    adding_spaces(text, gap)
    if gap == blank { meaning_in_blank(done, blank) }
  } else if text.size > 0 {}

  adding_glyph(text + gap, done + blank, next)
}

proof fn adding_spaces(text: [Glyph], gap: [Glyph]) {
  require gap.size > 0 and gap.all(is_space)
  claim last_word(text + gap).is_empty()
  claim abbreviated(text + gap)
    == abbreviated(text) + if gap[0].pen.is_meaning { last_word(text) } else { [] }

  if gap.size > 1 { adding_spaces(text, gap[..gap.size - 1]) }
}

proof fn meaning_in_blank(done: [Glyph], blank: [Glyph]) {
  require blank.all(glyph => is_space(glyph) and not glyph.pen.is_crossed)
  claim if blank.any(glyph => glyph.pen.is_meaning) {
    is_among(word_so_far(done + blank), spelled_words(done + blank))
  }

  if blank.size > 0 { meaning_in_blank(done, blank[..blank.size - 1]) }
}

proof fn excusing_more(few: [Glyph], more: [Glyph], one: [Glyph], other: [Glyph]) {
  require is_among(few, more) and outside(few, one) == outside(few, other)
  claim outside(more, one) == outside(more, other)
}

proof fn excusing_later(excused: [Glyph], one: [Glyph], other: [Glyph]) {
  require one.filter(stands) == other.filter(stands)
  claim outside(excused, one).filter(stands) == outside(excused, other).filter(stands)
}

proof fn excusing_meanings(excused: [Glyph], one: [Glyph], other: [Glyph]) {
  require one.filter(glyph => not glyph.pen.is_meaning)
    == other.filter(glyph => not glyph.pen.is_meaning)
  claim outside(excused, one) == outside(excused, other)
}

proof fn figures_stand(glyphs: [Glyph]) {
  require glyphs.all(glyph => not glyph.pen.is_crossed)
  claim figures(glyphs.filter(stands)) == figures(glyphs)

  if glyphs.size > 0 { figures_stand(glyphs[..glyphs.size - 1]) }
}

proof fn spaces_never_stand(glyphs: [Glyph]) {
  claim amounts.without_spaces(glyphs).filter(stands) == glyphs.filter(stands)

  if glyphs.size > 0 { spaces_never_stand(glyphs[..glyphs.size - 1]) }
}
