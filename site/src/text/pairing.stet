// Finds marks that have lost their other half.
import ./lines { Line }
import ./marks { Mark }
import ./notation { Token }

// A mark with no partner. `mark` is none for the bar of a note.
pub data Stray { sign: Char, mark: Mark?, line: Line, at: Int }

pub fn strays(source: Str) -> List<Stray> {
  signs = notation.typed_in(source).filter(token => token.is_mark() or token.part is :stray_bar)
  var found = List<(Token, Mark?)>()
  for bar in signs.filter(token => token.part is :stray_bar) { found.push((bar, none)) }
  for mark in Mark.all {
    for token in unpaired(signs, mark) { found.push((token, mark)) }
  }

  if found.is_empty() { return [] }
  all_lines = lines.lines_in(source)
  found.sorted_by(((token, _)) => token.at).map(((token, mark)) => {
    line = all_lines[source[..token.at].bytes.count(byte => byte == '\n')]
    Stray { sign: token.char, mark, line, at: token.at }
  })
}

// The signs of the stray marks in order, less any that belong to `except`.
pub fn stray_signs(source: Str, except: Mark? = none) -> List<Char> {
  strays(source).filter(stray => except is none or except != stray.mark).map(stray => stray.sign)
}

pub fn unpaired(signs: [Token], mark: Mark) -> List<Token> {
  var found = List<Token>()
  var open: Token? = none
  for sign in signs {
    if sign.char == mark.closer and open is not none {
      open = none
    } else if sign.char == mark.opener {
      if replace(edit open, sign) is some(earlier) { found.push(earlier) }
    } else if sign.char == mark.closer {
      found.push(sign)
    }
  }

  if open is some(last) { found.push(last) }
  found
}

pub fn Stray.message(self) -> Text {
  mark = @mark else return "The {@sign} on {@line.name()} isn't closed on that line."
  if @sign == mark.opener {
    "The {@sign} on {@line.name()} is never closed."
  } else {
    "The {@sign} on {@line.name()} closes nothing."
  }
}
