// Writes a version as plain text, in the signs that editors use where there's no other styling.
import ./version { Run, Version, chars_in }

const dot_below: Char = '\u{323}'

spec fn is_editors_sign(char: Char) -> Bool { char is '\\' | '/' | '⟦' | '⟧' or char == dot_below }

// The text has every one of the characters, and adds nothing but an editor's signs. The writer may
// have used those too, as in "5/-".
pub spec fn is_marked_up(text: [Char], chars: [Char]) -> Bool {
  text.filter(char => not is_editors_sign(char)) == chars.filter(char => not is_editors_sign(char))
    and every char: Char { text.count_of(char) >= chars.count_of(char) }
}

pub fn plain_text(version: Version) -> Text {
  claim is_marked_up(result.chars.list(), version.chars())

  lines = version.lines()
  var text = ""
  for i, line in lines {
    invariant is_marked_up(
      text.chars.list() + if i > 0 { ['\n'] } else { [] },
      lines[..i].flat_map(it => chars_in(it) + ['\n']),
    )

    if i > 0 { text.push_char('\n') }
    text.add(plain_line(line))
  }

  text
}

fn plain_line(runs: [Run]) -> Text {
  claim is_marked_up(result.chars.list(), chars_in(runs))

  proof version.chunks_rejoin(runs, run => run.is_added)
  parts = runs.chunks_by(run => run.is_added)
  var line = ""
  for i, part in parts {
    invariant is_marked_up(line.chars.list(), chars_in(parts[..i].flat_map(it => it)))

    text = with_crossings(part)
    line.add(if part[0].is_added { enclosed('\\', text, '/') } else { text })
  }

  line
}

fn with_crossings(runs: [Run]) -> Text {
  claim is_marked_up(result.chars.list(), chars_in(runs))

  proof version.chunks_rejoin(runs, run => run.is_crossed)
  parts = runs.chunks_by(run => run.is_crossed)
  var line = ""
  for i, part in parts {
    invariant is_marked_up(line.chars.list(), chars_in(parts[..i].flat_map(it => it)))

    text = with_doubts(part)
    line.add(if part[0].is_crossed { enclosed('⟦', text, '⟧') } else { text })
  }

  line
}

fn enclosed(opener: Char, text: Str, closer: Char) -> Text {
  claim result.chars.list() == [opener] + text.chars.list() + [closer]

  "{opener}{text}{closer}"
}

fn with_doubts(runs: [Run]) -> Text {
  claim is_marked_up(result.chars.list(), chars_in(runs))

  var text = ""
  for i, run in runs {
    invariant is_marked_up(text.chars.list(), chars_in(runs[..i]))

    chars = run.text.chars.list()
    for j, char in chars {
      invariant is_marked_up(text.chars.list(), chars_in(runs[..i]) + chars[..j])

      text.push_char(char)
      if run.role is :doubtful and not char.is_space() { text.push_char(dot_below) }
    }
  }

  text
}
