// Spells out abbreviations, so that "recd<received>" reads as "rec[eive]d".
import ../text/joins { comes_before_word }
import ../text/notation { Glyph, folded, is_same_letter }

part proofs/abbreviations

pub spec fn spelling(glyphs: [Glyph]) -> [Char] { glyphs.map(glyph => folded(glyph.char())) }

// The word at the end of a text, which is an abbreviation if a meaning comes next.
pub spec fn last_word(glyphs: [Glyph]) -> [Glyph] {
  last = glyphs.last() else return []
  if last.pen.is_meaning or comes_before_word(last) { return [] }
  last_word(glyphs[..glyphs.size - 1]) + [last]
}

pub spec fn abbreviated(glyphs: [Glyph]) -> [Glyph] {
  last = glyphs.last() else return []
  before = glyphs[..glyphs.size - 1]
  abbreviated(before) + if last.pen.is_meaning { last_word(before) } else { [] }
}

// The text with each meaning in place of the word before it.
pub spec fn with_meanings(glyphs: [Glyph]) -> [Glyph] {
  claim result.size >= last_word(glyphs).size

  last = glyphs.last() else return []
  before = glyphs[..glyphs.size - 1]
  text = with_meanings(before)
  text[..text.size - if last.pen.is_meaning { last_word(before).size } else { 0 }] + [last]
}

// The glyphs that are neither in a meaning nor among those that are `excused`.
pub spec fn outside(excused: [Glyph], glyphs: [Glyph]) -> [Glyph] {
  glyphs.filter(glyph => not glyph.pen.is_meaning and not excused.has(glyph))
}

pub fn spelled_out(glyphs: [Glyph]) -> List<Glyph> {
  spec short = abbreviated(glyphs)
  claim spelling(result) == spelling(with_meanings(glyphs))
  claim outside(short, result) == outside(short, glyphs)
  claim every glyph in result { glyphs.has(glyph) }
  claim if glyphs.all(glyph => not glyph.pen.is_meaning) { result == glyphs }

  var text = List<Glyph>(), rest = glyphs
  while first_abbreviation(rest) is some((start, opens, closes)) {
    spec done = glyphs[..glyphs.size - rest.size]

    invariant rest.size <= glyphs.size and glyphs == done + rest and last_word(done).is_empty()
    invariant spelling(text) == spelling(with_meanings(done))
    invariant outside(short, text) == outside(short, done)

    proof spelling_out_one(
      done,
      rest[..start],
      rest[start..opens],
      rest[opens..closes],
      rest[closes..],
    )
    prove glyphs[..glyphs.size - rest[closes..].size]
      == done + rest[..start] + rest[start..opens] + rest[opens..closes]
    prove glyphs == done + rest[..start] + rest[start..opens] + rest[opens..closes] + rest[closes..]
    word = merged(rest[start..opens], rest[opens..closes])
    prove outside(short, word).is_empty()
    prove outside(short, rest[start..opens]).is_empty()
    prove outside(short, rest[opens..closes]).is_empty()
    text.extend(rest[..start])
    text.extend(word)
    rest = rest[closes..]
  }

  proof adding_plain_text(glyphs[..glyphs.size - rest.size], rest)
  text.extend(rest)
  text
}

// Where the first abbreviation starts, and where its meaning opens and closes.
pub fn first_abbreviation(glyphs: [Glyph]) -> (Int, Int, Int)? {
  opens = try glyphs.find_where(glyph => glyph.pen.is_meaning)
  size = glyphs[opens..].find_where(glyph => not glyph.pen.is_meaning) else (glyphs.size - opens)
  start = (glyphs[..opens].find_last_where(comes_before_word) else -1) + 1
  (start, opens, opens + size)
}

// The word that a meaning at the end of this text belongs to, or would if one came next.
spec fn written_word(glyphs: [Glyph]) -> [Glyph] {
  last = glyphs.last() else return []
  if last.pen.is_meaning { written_word(glyphs[..glyphs.size - 1]) } else { last_word(glyphs) }
}

// The text without the meaning of any word that's crossed out, apart from its stops and colons.
pub spec fn without_orphans(glyphs: [Glyph]) -> [Glyph] {
  last = glyphs.last() else return []
  before = glyphs[..glyphs.size - 1]
  word = written_word(before)
  is_orphan = last.pen.is_meaning
    and word.any(glyph => glyph.pen.is_crossed)
    and word.all(glyph => glyph.pen.is_crossed or glyph.char() is '.' | ':')
  without_orphans(before) + if is_orphan { [] } else { [last] }
}

// A meaning goes with its abbreviation, even if it was typed outside the crossing-out.
pub fn without_orphaned_meanings(glyphs: [Glyph]) -> List<Glyph> {
  claim result == without_orphans(glyphs)
  claim result.filter(glyph => not glyph.pen.is_meaning)
    == glyphs.filter(glyph => not glyph.pen.is_meaning)
  claim every glyph in result { glyphs.has(glyph) }
  claim if glyphs.all(glyph => not glyph.pen.is_meaning) { result == glyphs }

  var kept = List<Glyph>(), has_crossed = false, has_standing = false
  for i, glyph in glyphs {
    // What is kept so far is right, and the flags describe the word that the text has reached.
    invariant kept == without_orphans(glyphs[..i])
    invariant has_crossed == written_word(glyphs[..i]).any(it => it.pen.is_crossed)
    invariant has_standing == written_word(glyphs[..i]).any(keeps_meaning)

    if glyph.pen.is_meaning {
      if has_crossed and not has_standing { continue }
    } else if comes_before_word(glyph) {
      (has_crossed, has_standing) = (false, false)
    } else {
      goes_on = i > 0 and not glyphs[i - 1].pen.is_meaning
      has_crossed = glyph.pen.is_crossed or (goes_on and has_crossed)
      has_standing = keeps_meaning(glyph) or (goes_on and has_standing)
    }

    kept.push(glyph)
  }

  kept
}

// A double click on "Mr." selects only its letters, so that's all that gets crossed out.
fn keeps_meaning(glyph: Glyph) -> Bool {
  not glyph.pen.is_crossed and glyph.char() is not '.' | ':'
}

// The meaning, with as many of its letters as possible taken from what's on the page.
fn merged(written: [Glyph], meaning: [Glyph]) -> List<Glyph> {
  claim spelling(result) == spelling(meaning)
  claim every glyph in result { written.has(glyph) or meaning.has(glyph) }

  var word = meaning.list(), from = 0
  for glyph in written {
    skipped =
      word[from..].find_where(meant => is_same_letter(meant.char(), glyph.char())) else continue
    word[from + skipped] = glyph
    from += skipped + 1
  }

  word
}
