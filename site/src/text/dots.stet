// Tells a dot that stands for an unread letter from a full stop.
//
// A dot is an unread letter if it's next to another dot, if it begins a word, or if the word goes
// on after it, as in "ho..e", ".847" and "l.tter". Any other is a full stop, as in "Mr. Hale" and
// "P.S.". Where that gets it wrong, "·" is always an unread letter and "\." is always a full stop.
//
// A note may stand for a word that's lost, so the dot in "come |torn|. Pray" doesn't begin one.
import unicode
import ./notation { Token }

pub const unread: Char = '·'

// These look like words with a letter missing, but seldom are.
const initialisms: List<Text> = ["a.m.", "p.m.", "i.e.", "e.g."]

pub fn is_unread(tokens: [Token], at: Size, follows_note: Bool) -> Bool {
  require at < tokens.size
  claim if result { tokens[at].char is '.' | '·' and not tokens[at].is_escaped }
  claim if tokens[at].char == '·' and not tokens[at].is_escaped { result }

  token = tokens[at]
  if token.is_escaped or token.char is not '.' | '·' { return false }
  if token.char == unread { return true }
  if is_in_initialism(tokens, at) { return false }

  before = tokens[..at].last_where(other => not is_looked_past(other))
  after = tokens[at + 1..]
  if before?.char.is_space() else true { return not (follows_note and starts_with_space(after)) }
  if before is some(last) and is_plain_dot(last) { return true }
  after.first_where(other => not is_looked_past(other)) is some(next) and goes_on(next)
}

// The byte of each dot that comes straight after a note. `typed` has the asides among it.
pub fn after_notes(typed: [Token]) -> Set<Int> {
  var found = Set<Int>()
  for i, token in typed {
    if token.char != '.' { continue }
    before = typed[..i].last_where(other => not is_looked_past(other))
    if before?.part is some(:note_closer) { found.add(token.at) }
  }

  found
}

// Whether a space or the letter's end comes next on the page, where a meaning takes up no room.
fn starts_with_space(tokens: [Token]) -> Bool {
  var is_in_meaning = false
  for token in tokens {
    if token.is_mark() and token.char is '<' | '>' {
      is_in_meaning = token.char == '<'
    } else if not is_in_meaning and not is_looked_past(token) {
      return token.char.is_space()
    }
  }

  true
}

// Crossing a letter out or doubting it doesn't change what the dot beside it means.
fn is_looked_past(token: Token) -> Bool { token.is_mark() and token.char is not '[' | '<' | '>' }

fn is_plain_dot(token: Token) -> Bool { token.char == '.' and not token.is_escaped }

// A bracket counts whatever is in it, so that no guess decides how a dot is read.
fn goes_on(next: Token) -> Bool {
  not next.is_escaped and (next.char is '.' | '·' | '[' or unicode.is_lower(next.char))
}

// Whether the dot at `at` is the first of the two in "a.m." or the like.
fn is_in_initialism(tokens: [Token], at: Int) -> Bool {
  window = tokens.slice(at - 1, at + 3) else return false
  if tokens.get(at - 2) is some(before) and unicode.is_letter(before.char) { return false }
  initialisms.has(notation.text_of(window.map(token => token.char)))
}
