// How the spec functions of abbreviations.stet change as a text grows by a stretch at a time.
part of abbreviations

pub proof fn adding_plain_text(text: [Glyph], plain: [Glyph]) {
  require plain.all(glyph => not glyph.pen.is_meaning)
  claim with_meanings(text + plain) == with_meanings(text) + plain
  claim abbreviated(text + plain) == abbreviated(text)
  claim if plain.all(glyph => not comes_before_word(glyph)) {
    last_word(text + plain) == last_word(text) + plain
  }

  if plain.size > 0 { adding_plain_text(text, plain[..plain.size - 1]) }
}

pub proof fn adding_meaning(text: [Glyph], meaning: [Glyph]) {
  require meaning.size > 0 and meaning.all(glyph => glyph.pen.is_meaning)

  spec before = with_meanings(text)
  claim with_meanings(text + meaning) == before[..before.size - last_word(text).size] + meaning
  claim abbreviated(text + meaning) == abbreviated(text) + last_word(text)
  claim last_word(text + meaning).is_empty()

  if meaning.size > 1 { adding_meaning(text, meaning[..meaning.size - 1]) }
}

proof fn abbreviated_only_grows(text: [Glyph], more: [Glyph]) {
  claim every glyph in abbreviated(text) { abbreviated(text + more).has(glyph) }

  if more.size > 0 { abbreviated_only_grows(text, more[..more.size - 1]) }
}

proof fn spelling_out_one(
  done: [Glyph],
  plain: [Glyph],
  word: [Glyph],
  meaning: [Glyph],
  rest: [Glyph],
) {
  require last_word(done).is_empty()
  require plain.all(glyph => not glyph.pen.is_meaning)
  require plain.is_empty() or comes_before_word(plain[plain.size - 1])
  require word.all(glyph => not glyph.pen.is_meaning and not comes_before_word(glyph))
  require meaning.size > 0 and meaning.all(glyph => glyph.pen.is_meaning)
  claim with_meanings(done + plain + word + meaning) == with_meanings(done) + plain + meaning
  claim last_word(done + plain + word + meaning).is_empty()
  claim every glyph in word { abbreviated(done + plain + word + meaning + rest).has(glyph) }

  adding_plain_text(done, plain)
  adding_plain_text(done + plain, word)
  adding_meaning(done + plain + word, meaning)
  abbreviated_only_grows(done + plain + word + meaning, rest)
}
