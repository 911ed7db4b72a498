// Sets the transcriber's asides apart from the writer's text. They are page turns and notes.
//
//     sold the hus-
//     #
//     bandry |seal torn away| tools
//
// That's done before any other sign is read, so the writer's text reads as if they weren't there.
import ./notation { Token }

// What a character of a transcription is a part of.
pub type Part =
  | writers
  | turn(page: Int)  // Anything but a note on the line that turns to that page.
  | note_opener
  | note
  | note_closer
  | spacing  // A space or the line break, on a line that has only notes.
  | stray_bar

pub spec fn unsorted(token: Token) -> Token { Token { ..token, part: :writers } }

// Apart from spaces, # and |, nothing is taken from the writer unless it's between two bars on its
// line.
pub spec fn has_reasons(sorted: [Token]) -> Bool {
  every at, token in sorted {
    token.is_writers()
      or token.char.is_space()
      or is_hash(token)
      or is_bar(token)
      or any opens in 0..at {
        any closes in at + 1..sorted.size { is_note(sorted, opens, closes) }
      }
  }
}

spec fn is_note(tokens: [Token], opens: Int, closes: Int) -> Bool {
  0 <= opens < closes < tokens.size
    and is_bar(tokens[opens])
    and is_bar(tokens[closes])
    and every at in opens..closes { tokens[at].char != '\n' }
}

pub fn sorted_out(tokens: [Token]) -> List<Token> {
  proved require tokens.all(token => token.is_writers())
  claim result.map(unsorted) == tokens
  claim has_reasons(result)

  var sorted = List<Token>(), rest = tokens, page = 1
  while not rest.is_empty() {
    invariant sorted.map(unsorted) + rest == tokens and has_reasons(sorted)

    line = rest[..=rest.find_where(token => token.char == '\n') else (rest.size - 1)]
    var noted = if line.any(is_bar) { with_notes_set_aside(line) } else { line.list() }
    if turns_page(noted) {
      page += 1
      noted = with_turn_set_aside(noted, page)
    } else {
      noted = with_spacing_set_aside(noted)
    }

    proof keeping_reasons(sorted, noted)
    sorted.extend(noted)
    rest = rest[line.size..]
  }

  sorted
}

proof fn keeping_reasons(first: [Token], second: [Token]) {
  require has_reasons(first) and has_reasons(second)
  claim has_reasons(first + second)
}

proof fn finding_bars(line: [Token], sorted: [Token], at: Int) {
  require 0 <= at < line.size and sorted.size == line.size
  require every i, token in sorted { unsorted(token) == unsorted(line[i]) }
  require every i in 0..line.size - 1 { line[i].char != '\n' }
  claim if line[..at].count(is_bar) % 2 == 1 and line[at..].any(is_bar) and not is_bar(line[at]) {
    any opens in 0..at {
      any closes in at + 1..sorted.size { is_note(sorted, opens, closes) }
    }
  }
}

fn is_bar(token: Token) -> Bool { token.char == '|' and not token.is_escaped }

fn is_hash(token: Token) -> Bool { token.char == '#' and not token.is_escaped }

fn turns_page(line: [Token]) -> Bool {
  line.all(token => token.is_note() or token.char.is_space() or is_hash(token))
    and line.count(token => is_hash(token) and not token.is_note()) == 1
}

fn with_turn_set_aside(line: [Token], page: Int) -> List<Token> {
  proved require has_reasons(line) and turns_page(line)
  claim has_reasons(result)

  line.map(token => if token.is_note() { token } else { Token { ..token, part: :turn(page) } })
}

// A line's bars pair up from the left, and one that's left over is stray.
fn with_notes_set_aside(line: [Token]) -> List<Token> {
  proved require every at in 0..line.size - 1 { line[at].char != '\n' }
  claim result.map(unsorted) == line.map(unsorted) and has_reasons(result)
  claim every at, token in result {
    is_open = line[..at].count(is_bar) % 2 == 1
    (is_bar(token) or (is_open and line[at..].any(is_bar))) != token.is_writers()
  }

  bars = line.count(is_bar)
  var sorted = List<Token>(), passed = 0
  for i, token in line {
    invariant passed == line[..i].count(is_bar) and sorted.size == i
    invariant every at, done in sorted {
      unsorted(done) == unsorted(line[at])
        and (is_bar(done) or (line[..at].count(is_bar) % 2 == 1 and line[at..].any(is_bar)))
          != done.is_writers()
    }

    is_in_note = passed % 2 == 1 and passed < bars
    sorted.push(Token { ..token, part: part_of(is_bar(token), is_in_note, passed + 1 < bars) })
    if is_bar(token) { passed += 1 }
  }

  prove every at, token in sorted {
    token.is_writers() or is_bar(token) or any opens in 0..at {
      any closes in at + 1..sorted.size { is_note(sorted, opens, closes) }
    }
  } by {
    finding_bars(line, sorted, at)
  }

  sorted
}

table part_of(is_at_bar: Bool, is_in_note: Bool, can_be_closed: Bool) -> Part {
  false | false | _     => :writers
  false | true  | _     => :note
  true  | true  | _     => :note_closer
  true  | false | true  => :note_opener
  true  | false | false => :stray_bar
}

// A mark puts nothing on its line, so it doesn't make that the writer's.
pub fn has_only_notes(line: [Token]) -> Bool {
  line.any(token => token.is_note())
    and line.all(token => token.is_note() or token.char.is_space() or token.is_mark())
}

fn with_spacing_set_aside(take line: List<Token>) -> List<Token> {
  proved require has_reasons(line)
  claim has_reasons(result)

  if not has_only_notes(line) { return line }
  line.map(token => {
    if token.is_writers() and token.char.is_space() {
      Token { ..token, part: :spacing }
    } else {
      token
    }
  })
}
