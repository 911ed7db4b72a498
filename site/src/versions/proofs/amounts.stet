// The steps by which no figure is lost, as a text grows by an abbreviation at a time.
part of amounts

// `text` was made from `done`, and neither ends in the middle of a word.
spec fn has_kept(text: [Glyph], done: [Glyph], excused: [Glyph]) -> Bool {
  last_word(text).is_empty()
    and last_word(done).is_empty()
    and has_in_order(spelling(with_meanings(text)), figures(outside(excused, done)))
    and every glyph in abbreviated(text) { abbreviated(done).has(glyph) }
}

spec fn is_abbreviation(plain: [Glyph], word: [Glyph], meaning: [Glyph]) -> Bool {
  plain.all(glyph => not glyph.pen.is_meaning)
    and (plain.is_empty() or comes_before_word(plain[plain.size - 1]))
    and word.all(glyph => not glyph.pen.is_meaning and not comes_before_word(glyph))
    and meaning.size > 0
    and meaning.all(glyph => glyph.pen.is_meaning)
}

proof fn finding_first(glyphs: [Glyph], start: Int, opens: Int, closes: Int) {
  require first_abbreviation(glyphs) == some((start, opens, closes))
  claim 0 <= start <= opens < closes <= glyphs.size
  claim is_abbreviation(glyphs[..start], glyphs[start..opens], glyphs[opens..closes])
  claim ordinals(glyphs)
    == (if is_ordinal(glyphs[start..opens], glyphs[opens..closes]) {
      glyphs[start..opens]
    } else {
      []
    }) + ordinals(glyphs[closes..])

  abbreviations.adding_plain_text(glyphs[..start], glyphs[start..opens])
}

proof fn adding_abbreviation(text: [Glyph], plain: [Glyph], word: [Glyph], meaning: [Glyph]) {
  require last_word(text).is_empty() and is_abbreviation(plain, word, meaning)
  claim with_meanings(text + plain + word + meaning) == with_meanings(text) + plain + meaning
  claim abbreviated(text + plain + word + meaning) == abbreviated(text) + word
  claim last_word(text + plain + word + meaning).is_empty()

  abbreviations.adding_plain_text(text, plain)
  abbreviations.adding_plain_text(text + plain, word)
  abbreviations.adding_meaning(text + plain + word, meaning)
}

proof fn keeping_whole(
  text: [Glyph],
  done: [Glyph],
  excused: [Glyph],
  rest: [Glyph],
  start: Int,
  opens: Int,
  closes: Int,
) {
  require 0 <= start <= opens < closes <= rest.size

  spec plain = rest[..start]
  spec word = rest[start..opens]
  spec meaning = rest[opens..closes]

  require has_kept(text, done, excused) and is_abbreviation(plain, word, meaning)
  require has_in_order(spelling(meaning), figures(word)) or word.all(glyph => excused.has(glyph))

  claim has_kept(text + rest[..closes], done + rest[..closes], excused)

  prove done + rest[..closes] == done + plain + word + meaning
  adding_abbreviation(text, plain, word, meaning)
  adding_abbreviation(done, plain, word, meaning)
  adding_figures(with_meanings(text), done, excused, plain)
  if has_in_order(spelling(meaning), figures(word)) {
    excusing_figures(spelling(meaning), excused, word)
  } else {
    prove outside(excused, word).is_empty()
  }

  joining(
    spelling(with_meanings(text) + plain),
    figures(outside(excused, done + plain)),
    spelling(meaning),
    figures(outside(excused, word)),
  )
  prove outside(excused, meaning).is_empty()
  prove figures(outside(excused, done + plain + word + meaning))
    == figures(outside(excused, done + plain)) + figures(outside(excused, word))
  prove spelling(with_meanings(text + plain + word + meaning))
    == spelling(with_meanings(text) + plain) + spelling(meaning)
}

proof fn keeping_amount(
  text: [Glyph],
  done: [Glyph],
  excused: [Glyph],
  gap: [Glyph],
  rest: [Glyph],
  start: Int,
  end: Int,
  opens: Int,
  closes: Int,
) {
  require 0 <= start < end <= opens < closes <= rest.size

  spec plain = rest[..start]
  spec amount = rest[start..end]
  spec space = made_up(' ', rest[end])
  spec unit = rest[end..opens]
  spec meaning = rest[opens..closes]
  spec grown = text + gap + rest[..end] + [space] + rest[end..closes]

  require has_kept(text, done, excused) and is_abbreviation(plain, rest[start..opens], meaning)
  require gap.all(glyph => not glyph.pen.is_meaning) and figures(unit).is_empty()

  claim has_kept(grown, done + rest[..closes], excused)

  prove rest[start..opens] == amount + unit
  prove done + rest[..closes] == done + plain + amount + unit + meaning
  adding_abbreviation(text, gap + plain + amount + [space], unit, meaning)
  adding_abbreviation(done, plain, amount + unit, meaning)
  joining(spelling(with_meanings(text)), figures(outside(excused, done)), spelling(gap), [])
  adding_figures(with_meanings(text) + gap, done, excused, plain + amount)
  joining(
    spelling(with_meanings(text) + gap + plain + amount),
    figures(outside(excused, done + plain + amount)),
    spelling([space] + meaning),
    [],
  )
  prove outside(excused, meaning).is_empty()
  prove figures(outside(excused, unit)).is_empty()
  prove figures(outside(excused, done + plain + amount + unit + meaning))
    == figures(outside(excused, done + plain + amount))
}

proof fn adding_only_spaces(
  text: [Glyph],
  done: [Glyph],
  gap: [Glyph],
  rest: [Glyph],
  end: Int,
  closes: Int,
) {
  require 0 <= end < closes <= rest.size
  require without_spaces(text) == without_spaces(done) and gap.all(glyph => glyph.char() == ' ')

  claim without_spaces(text + gap + rest[..end] + [made_up(' ', rest[end])] + rest[end..closes])
    == without_spaces(done + rest[..closes])

  prove without_spaces(gap).is_empty()
}

proof fn adding_figures(text: [Glyph], done: [Glyph], excused: [Glyph], more: [Glyph]) {
  require has_in_order(spelling(text), figures(outside(excused, done)))
  claim has_in_order(spelling(text + more), figures(outside(excused, done + more)))

  has_own_figures(more)
  excusing_figures(spelling(more), excused, more)
  joining(
    spelling(text),
    figures(outside(excused, done)),
    spelling(more),
    figures(outside(excused, more)),
  )
}

proof fn has_own_figures(glyphs: [Glyph]) {
  claim has_in_order(spelling(glyphs), figures(glyphs))

  if glyphs.size > 0 { has_own_figures(glyphs[..glyphs.size - 1]) }
}

proof fn excusing_figures(text: [Char], excused: [Glyph], word: [Glyph]) {
  require has_in_order(text, figures(word))
  claim has_in_order(text, figures(outside(excused, word)))
  decreases text.size + word.size

  if word.is_empty() { return }
  shorter = word[..word.size - 1]
  if not word[word.size - 1].is_figure() {
    excusing_figures(text, excused, shorter)
  } else if has_in_order(text[..text.size - 1], figures(word)) {
    excusing_figures(text[..text.size - 1], excused, word)
  } else {
    excusing_figures(text[..text.size - 1], excused, shorter)
  }
}

proof fn joining(text: [Char], wanted: [Char], more: [Char], more_wanted: [Char]) {
  require has_in_order(text, wanted) and has_in_order(more, more_wanted)
  claim has_in_order(text + more, wanted + more_wanted)

  if more.is_empty() { return }
  shorter = more[..more.size - 1]
  if has_in_order(shorter, more_wanted) {
    joining(text, wanted, shorter, more_wanted)
  } else {
    joining(text, wanted, shorter, more_wanted[..more_wanted.size - 1])
  }
}
