// Tells a dot that stands for an unread letter from a full stop.
//
// A dot is an unread letter if it's next to another dot, if it begins a word, or if the word goes
// on after it, as in "ho..e", ".847" and "l.tter". Any other is a full stop, as in "Mr. Hale" and
// "P.S.". Where that gets it wrong, "·" is always an unread letter and "\." is always a full stop.
import unicode
import ./notation { Token }

pub const unread: Char = '·'

// These look like words with a letter missing, but seldom are.
const initialisms: List<Text> = ["a.m.", "p.m.", "i.e.", "e.g."]

pub fn is_unread(tokens: [Token], at: Size) -> Bool {
  require at < tokens.size
  claim if result { tokens[at].char is '.' | '·' and not tokens[at].is_escaped }
  claim if tokens[at].char == '·' and not tokens[at].is_escaped { result }

  token = tokens[at]
  if token.is_escaped or token.char is not '.' | '·' { return false }
  if token.char == unread { return true }
  if is_in_initialism(tokens, at) { return false }

  before = tokens[..at].last_where(other => not is_looked_past(other)) else return true
  if before.char.is_space() or is_plain_dot(before) { return true }
  tokens[at + 1..].first_where(other => not is_looked_past(other)) is some(next) and goes_on(next)
}

// Crossing a letter out or doubting it doesn't change what the dot beside it means.
fn is_looked_past(token: Token) -> Bool { token.is_mark() and token.char is not '[' | '<' | '>' }

fn is_plain_dot(token: Token) -> Bool { token.char == '.' and not token.is_escaped }

// A bracket counts whatever is in it, so that no guess decides how a dot is read.
fn goes_on(next: Token) -> Bool {
  not next.is_escaped and (next.char is '.' | '·' | '[' or unicode.is_lower(next.char))
}

// Whether the dot at `at` is the first of the two in "a.m." or the like.
fn is_in_initialism(tokens: [Token], at: Int) -> Bool {
  window = tokens.slice(at - 1, at + 3) else return false
  if tokens.get(at - 2) is some(before) and unicode.is_letter(before.char) { return false }
  initialisms.has(notation.text_of(window.map(token => token.char)))
}
