// Pairs a guess with what was seen in its place, as in "ho[m]⟪··⟫e".
//
// The versions show the guess, and suggestions go by what was seen. Letters between ⟪ and ⟫ that
// have lost their guess aren't paired, and show again as the unread and doubtful ones that they
// are.
import ./joins { is_same_word }
import ./notation { Glyph }
import ./traces { trace_of }

pub fn paired(take glyphs: List<Glyph>) -> List<Glyph> {
  claim result.map(glyph => glyph.token) == (old glyphs).map(glyph => glyph.token)
  claim result.map(glyph => (glyph.pen, glyph.is_unread))
    == (old glyphs).map(glyph => (glyph.pen, glyph.is_unread))

  for i in 0..glyphs.size {
    if could_be_replaced(glyphs[i]) and follows_guess(glyphs[..i], glyphs[i]) {
      glyphs[i].is_paired = true
    }
  }

  for i in reverse 1..glyphs.size {
    if glyphs[i].is_paired and is_guessed(glyphs[i - 1]) and are_alike(glyphs[i - 1], glyphs[i]) {
      glyphs[i - 1].is_paired = true
    }
  }

  glyphs
}

fn could_be_replaced(glyph: Glyph) -> Bool {
  glyph.pen.is_seen and glyph.role() is :unread | :doubtful and not glyph.char().is_space()
}

fn is_guessed(glyph: Glyph) -> Bool { glyph.role() is :supplied and not glyph.pen.is_meaning }

// What's crossed out makes one word, and what stands makes another.
fn are_alike(a: Glyph, b: Glyph) -> Bool { a.pen.is_crossed == b.pen.is_crossed }

// One guessed letter may replace two that a hyphen or a crossing-out divides: "ho[m]-\n⟪·⟫e".
fn follows_guess(before: [Glyph], glyph: Glyph) -> Bool {
  last = before.find_last_where(other => {
    are_alike(other, glyph) and (other.is_paired or trace_of(other).seen() is not none)
  }) else return false

  (before[last].is_paired or is_guessed(before[last]))
    and is_same_word(before[last + 1..].map(trace_of), trace_of(glyph))
}

// Writes a letter of a guess as "+", one that it replaces as "-", and any other as "=".
fn pairs(source: Str) -> Text {
  notation.text_of(notation.parse(source).map(glyph => {
    if glyph.is_replacement() { '+' } else if glyph.is_replaced() { '-' } else { '=' }
  }))
}

test pairs {
  "h[ab]⟪·n⟫[c]e" => "=++--=="
  "[a]-\n⟪·⟫"     => "===-"
  "[a]~[b]~⟪·⟫"   => "==-"
  "h⟪··⟫e"        => "===="
  "[a] ⟪·⟫"       => "==="
  "[a]b⟪·⟫"       => "==="
  "a<b>⟪·⟫"       => "==="
  "[a]⟪ ⟫b"       => "==="
  `[a]\⟪·\⟫`      => "===="
}
