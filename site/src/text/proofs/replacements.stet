// The steps by which each guess and each replaced letter are shown to have a partner.
part of replacements

spec fn differ_only_in_pairing(one: [Glyph], other: [Glyph]) -> Bool {
  one.size == other.size and every at, glyph in one {
    glyph.token == other[at].token
      and glyph.pen == other[at].pen
      and glyph.is_unread == other[at].is_unread
  }
}

proof fn has_guess_too(glyphs: [Glyph], last: Int, at: Int) {
  require 0 <= last < at < glyphs.size and are_alike(glyphs[last], glyphs[at])
  require glyphs[last].is_guessed()
    or (could_be_replaced(glyphs[last])
      and any guess in 0..last { is_guess_for(glyphs, guess, last) })
  require every between in last + 1..at {
    is_passed_over(glyphs[between], glyphs[at].pen.is_crossed, is_split(glyphs, last, at))
  }

  claim any guess in 0..at { is_guess_for(glyphs, guess, at) }
}

proof fn pairing_moves_no_guess(typed: [Glyph], marked: [Glyph]) {
  require differ_only_in_pairing(marked, typed)
  claim every at in 0..typed.size {
    every guess in 0..at {
      if is_guess_for(typed, guess, at) { is_guess_for(marked, guess, at) }
    }
  }
}
