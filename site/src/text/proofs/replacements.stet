// The steps by which each guess and each replaced letter are shown to have a partner.
part of replacements

spec fn differ_only_in_pairing(one: [Glyph], other: [Glyph]) -> Bool {
  one.size == other.size and every at, glyph in one {
    glyph.token == other[at].token
      and glyph.pen == other[at].pen
      and glyph.is_unread == other[at].is_unread
  }
}

proof fn has_guess_too(glyphs: [Glyph], last: Int, at: Int) {
  require 0 <= last < at < glyphs.size and are_alike(glyphs[last], glyphs[at])
  require is_guessed(glyphs[last])
    or (could_be_replaced(glyphs[last])
      and any guess in 0..last { is_guess_for(glyphs, guess, last) })
  require every between in last + 1..at {
    is_passed_over(glyphs[between], glyphs[at].pen.is_crossed, is_split(glyphs, last, at))
  }

  claim any guess in 0..at { is_guess_for(glyphs, guess, at) }

  prove not is_guessed(glyphs[last]) or is_guess_for(glyphs, last, at)

  if not is_guessed(glyphs[last]) {
    prove every guess in 0..last {
      if is_guess_for(glyphs, guess, last) { is_guess_for(glyphs, guess, at) }
    }
  }
}

proof fn leads_on(glyphs: [Glyph], guess: Int) {
  decreases glyphs.size - guess
  require 0 <= guess < glyphs.size and glyphs[guess].is_replacement()
  require every at, glyph in glyphs {
    if glyph.is_replacement() {
      glyphs.get(at + 1) is some(next)
        and are_alike(glyph, next)
        and (next.is_replacement() or next.is_replaced())
    }
  }

  claim any seen in guess + 1..glyphs.size { leads_to(glyphs, guess, seen) }

  if glyphs[guess + 1].is_replacement() {
    leads_on(glyphs, guess + 1)
    prove every seen in guess + 2..glyphs.size {
      if leads_to(glyphs, guess + 1, seen) { leads_to(glyphs, guess, seen) }
    }
  } else {
    prove leads_to(glyphs, guess, guess + 1)
  }
}

proof fn pairing_moves_no_guess(typed: [Glyph], marked: [Glyph]) {
  require differ_only_in_pairing(marked, typed)
  claim every at in 0..typed.size {
    every guess in 0..at {
      if is_guess_for(typed, guess, at) { is_guess_for(marked, guess, at) }
    }
  }
}
