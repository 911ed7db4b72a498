// Pairs a guess with what was seen in its place, as in "ho[m]⟪··⟫e".
//
// The versions show the guess, and suggestions go by what was seen. Letters between ⟪ and ⟫ that
// have lost their guess aren't paired, and show again as the unread and doubtful ones that they
// are.
import ./joins { could_be_inside_word, is_same_word }
import ./notation { Glyph }
import ./traces { trace_of }

part proofs/replacements

// No letter is hidden without a guess in its place, and no guess is ignored without such a letter.
pub spec fn is_well_paired(glyphs: [Glyph]) -> Bool {
  every at, glyph in glyphs {
    (not glyph.is_replaced() or any guess in 0..at { is_guess_for(glyphs, guess, at) })
      and (not glyph.is_replacement()
        or any seen in at + 1..glyphs.size { leads_to(glyphs, at, seen) })
  }
}

// The guess comes earlier in the same word, and any of that word's letters between are in ⟪ ⟫.
pub spec fn is_guess_for(glyphs: [Glyph], guess: Int, at: Int) -> Bool {
  0 <= guess < at < glyphs.size
    and glyphs[guess].role() is :supplied
    and not glyphs[guess].pen.is_meaning
    and glyphs[guess].pen.is_crossed == glyphs[at].pen.is_crossed
    and every between in guess + 1..at {
      is_passed_over(glyphs[between], glyphs[at].pen.is_crossed, is_split(glyphs, guess, at))
    }
}

spec fn is_split(glyphs: [Glyph], from: Int, to: Int) -> Bool {
  (any at in from..to { glyphs.get(at)?.char() == '-' })
    and any at in from..to { glyphs.get(at)?.char() == '\n' }
}

spec fn is_passed_over(glyph: Glyph, is_crossed: Bool, is_split: Bool) -> Bool {
  ink = trace_of(glyph).ink
  if ink is :space | :line_break { return is_split }
  glyph.pen.is_crossed != is_crossed
    or (glyph.pen.is_seen and glyph.role() is :unread | :doubtful)
    or (ink is :hyphen and is_split)
}

// The guess runs straight on to a letter that it replaces.
spec fn leads_to(glyphs: [Glyph], guess: Int, seen: Int) -> Bool {
  0 <= guess < seen < glyphs.size
    and glyphs[seen].is_replaced()
    and glyphs[seen].pen.is_crossed == glyphs[guess].pen.is_crossed
    and every between in guess..seen { glyphs[between].is_replacement() }
}

spec fn follows_guess(glyphs: [Glyph], at: Int) -> Bool {
  1 <= at < glyphs.size and glyphs[at - 1].is_guessed() and are_alike(glyphs[at - 1], glyphs[at])
}

pub fn paired(take glyphs: List<Glyph>) -> List<Glyph> {
  proved require glyphs.all(glyph => not glyph.is_paired)
  claim result.map(glyph => glyph.token) == (old glyphs).map(glyph => glyph.token)
  claim result.map(glyph => (glyph.pen, glyph.is_unread))
    == (old glyphs).map(glyph => (glyph.pen, glyph.is_unread))
  claim is_well_paired(result)

  // A guess is paired with the letter in ⟪ ⟫ that comes straight after it.
  claim every at in 1..result.size {
    if follows_guess(result, at) and could_be_replaced(result[at]) {
      result[at - 1].is_replacement() and result[at].is_replaced()
    }
  }

  spec typed = glyphs
  both = with_guesses_paired(with_seen_paired(glyphs))
  proof pairing_moves_no_guess(typed, both)
  both
}

fn with_seen_paired(take glyphs: List<Glyph>) -> List<Glyph> {
  proved require glyphs.all(glyph => not glyph.is_paired)
  spec typed = old glyphs
  claim differ_only_in_pairing(result, typed)
  claim every at, glyph in result {
    if glyph.is_paired {
      could_be_replaced(glyph) and any guess in 0..at { is_guess_for(typed, guess, at) }
    }
  }

  claim every at in 1..result.size {
    if follows_guess(result, at) and could_be_replaced(result[at]) { result[at].is_paired }
  }

  for i in 0..glyphs.size {
    invariant differ_only_in_pairing(glyphs, typed)
    invariant every at, glyph in glyphs {
      if glyph.is_paired {
        could_be_replaced(glyph) and any guess in 0..at { is_guess_for(typed, guess, at) }
      }
    }

    invariant every at in 1..i {
      if follows_guess(typed, at) and could_be_replaced(typed[at]) { glyphs[at].is_paired }
    }

    if not could_be_replaced(glyphs[i]) { continue }
    last = letter_before(glyphs[..i], glyphs[i]) else continue
    if glyphs[last].is_paired or glyphs[last].is_guessed() {
      proof has_guess_too(typed, last, i)
      glyphs[i].is_paired = true
    }
  }

  glyphs
}

fn with_guesses_paired(take glyphs: List<Glyph>) -> List<Glyph> {
  proved require glyphs.all(glyph => not glyph.is_paired or glyph.is_replaced())
  spec typed = old glyphs
  claim differ_only_in_pairing(result, typed)
  claim every at, glyph in result { glyph.is_replaced() == typed[at].is_replaced() }
  claim every at, glyph in result {
    if glyph.is_replacement() {
      any seen in at + 1..result.size { leads_to(result, at, seen) }
    }
  }

  claim every at in 1..result.size {
    if follows_guess(result, at) and result[at].is_paired { result[at - 1].is_paired }
  }

  for i in reverse 1..glyphs.size {
    invariant differ_only_in_pairing(glyphs, typed)
    invariant every at, glyph in glyphs {
      glyph.is_paired
        == (typed[at].is_paired
          or (at >= i - 1 and follows_guess(typed, at + 1) and glyphs[at + 1].is_paired))
    }

    if glyphs[i].is_paired and glyphs[i - 1].is_guessed() and are_alike(glyphs[i - 1], glyphs[i]) {
      glyphs[i - 1].is_paired = true
    }
  }

  glyphs
}

fn could_be_replaced(glyph: Glyph) -> Bool {
  glyph.pen.is_seen and glyph.role() is :unread | :doubtful and not glyph.char().is_space()
}

// What's crossed out makes one word, and what stands makes another.
fn are_alike(a: Glyph, b: Glyph) -> Bool { a.pen.is_crossed == b.pen.is_crossed }

// The letter before this one in its word. One guessed letter may replace two that a hyphen or a
// crossing-out divides: "ho[m]-\n⟪·⟫e".
fn letter_before(before: [Glyph], glyph: Glyph) -> Int? {
  claim if result is some(last) {
    0 <= last < before.size
      and are_alike(before[last], glyph)
      and every between in last + 1..before.size {
        is_passed_over(before[between], glyph.pen.is_crossed, is_split(before, last, before.size))
      }
  }

  claim if before.last() is some(last) and last.is_guessed() and are_alike(last, glyph) {
    result == before.size - 1
  }

  last = try before.find_last_where(other => {
    are_alike(other, glyph) and (other.is_paired or trace_of(other).seen() is not none)
  })

  if is_same_word(before[last + 1..].map(trace_of), trace_of(glyph)) { last } else { none }
}

// Writes a letter of a guess as "+", one that it replaces as "-", and any other as "=".
fn pairs(source: Str) -> Text {
  notation.text_of(notation.parse(source).map(glyph => {
    if glyph.is_replacement() { '+' } else if glyph.is_replaced() { '-' } else { '=' }
  }))
}

test pairs {
  "h[ab]⟪·n⟫[c]e" => "=++--=="
  "[a]-\n⟪·⟫"     => "===-"
  "[a]~[b]~⟪·⟫"   => "==-"
  "h⟪··⟫e"        => "===="
  "[a] ⟪·⟫"       => "==="
  "[a]b⟪·⟫"       => "==="
  "a<b>⟪·⟫"       => "==="
  "[a]⟪ ⟫b"       => "==="
  `[a]\⟪·\⟫`      => "===="
}
