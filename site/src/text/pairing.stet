// Finds marks that have lost their other half.
import ./marks { Mark }
import ./notation { Token }

// A mark with no partner. Lines count from 1.
pub data Stray { sign: Char, mark: Mark, line: Int, at: Int }

pub fn strays(source: Str) -> List<Stray> {
  typed = notation.tokens(source.chars.list()).filter(token => token.is_mark())
  var found = List<Stray>()
  for mark in Mark.all {
    for token in unpaired(typed, mark) {
      line = source[..token.at].bytes.count(byte => byte == '\n') + 1
      found.push(Stray { sign: token.char, mark, line, at: token.at })
    }
  }

  found.sorted_by(stray => stray.at)
}

// The signs of the stray marks in order, less any that belong to `except`.
pub fn stray_signs(source: Str, except: Mark? = none) -> List<Char> {
  strays(source).filter(stray => except != stray.mark).map(stray => stray.sign)
}

fn unpaired(signs: [Token], mark: Mark) -> List<Token> {
  var found = List<Token>()
  var open: Token? = none
  for sign in signs {
    if sign.char == mark.closer and open is not none {
      open = none
    } else if sign.char == mark.opener {
      if replace(edit open, sign) is some(earlier) { found.push(earlier) }
    } else if sign.char == mark.closer {
      found.push(sign)
    }
  }

  if open is some(last) { found.push(last) }
  found
}

pub fn Stray.message(self) -> Text {
  if @sign == @mark.opener {
    "The {@sign} on line {@line} is never closed."
  } else {
    "The {@sign} on line {@line} closes nothing."
  }
}
