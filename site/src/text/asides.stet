// Sets the transcriber's asides apart from the writer's text. They are page turns and notes.
//
//     sold the hus-
//     #
//     bandry |seal torn away| tools
//
// That's done before any other sign is read, so the writer's text reads as if they weren't there.
import ./notation { Token }

// What a character of a transcription is a part of.
pub type Part =
  | writers
  | turn(page: Int)  // Anything on the line that turns to that page.
  | note_opener
  | note
  | note_closer
  | spacing  // A space or the line break, on a line that has only notes.
  | stray_bar

pub fn sorted_out(tokens: [Token]) -> List<Token> {
  var sorted = List<Token>(), rest = tokens, page = 1
  while not rest.is_empty() {
    line = rest[..=rest.find_where(token => token.char == '\n') else (rest.size - 1)]
    if turns_page(line) {
      page += 1
      sorted.extend(line.map(token => Token { ..token, part: :turn(page) }))
    } else if line.any(is_bar) {
      sorted.extend(with_spacing_set_aside(with_notes_set_aside(line)))
    } else {
      sorted.extend(line)
    }

    rest = rest[line.size..]
  }

  sorted
}

fn is_bar(token: Token) -> Bool { token.char == '|' and not token.is_escaped }

fn is_hash(token: Token) -> Bool { token.char == '#' and not token.is_escaped }

fn turns_page(line: [Token]) -> Bool {
  line.all(token => token.char.is_space() or is_hash(token)) and line.count(is_hash) == 1
}

// A line's bars pair up from the left, and one that's left over is stray.
fn with_notes_set_aside(line: [Token]) -> List<Token> {
  bars = line.count(is_bar)
  var sorted = List<Token>(), passed = 0
  for token in line {
    is_in_note = passed % 2 == 1 and passed < bars
    sorted.push(Token { ..token, part: part_of(is_bar(token), is_in_note, passed + 1 < bars) })
    if is_bar(token) { passed += 1 }
  }

  sorted
}

table part_of(is_at_bar: Bool, is_in_note: Bool, can_be_closed: Bool) -> Part {
  false | false | _     => :writers
  false | true  | _     => :note
  true  | true  | _     => :note_closer
  true  | false | true  => :note_opener
  true  | false | false => :stray_bar
}

// A mark puts nothing on its line, so it doesn't make that the writer's.
pub fn has_only_notes(line: [Token]) -> Bool {
  line.any(token => token.is_note())
    and line.all(token => token.is_note() or token.char.is_space() or token.is_mark())
}

fn with_spacing_set_aside(take line: List<Token>) -> List<Token> {
  if not has_only_notes(line) { return line }
  line.map(token => {
    if token.is_writers() and token.char.is_space() {
      Token { ..token, part: :spacing }
    } else {
      token
    }
  })
}
