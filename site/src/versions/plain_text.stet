// Writes a version as plain text, in the signs that editors use where there's no other styling.
import ./version { Run, Version }

const dot_below: Char = '\u{323}'

pub fn plain_text(version: Version) -> Text {
  version.lines().map(line => plain_line(line)).join("\n")
}

fn plain_line(runs: [Run]) -> Text {
  runs
    .chunks_by(run => run.is_added)
    .map(part => if part[0].is_added { "\\{with_crossings(part)}/" } else { with_crossings(part) })
    .join("")
}

fn with_crossings(runs: [Run]) -> Text {
  var line = ""
  for part in runs.chunks_by(run => run.is_crossed) {
    text = part.map(with_doubts).join("")
    line.add(if part[0].is_crossed { "⟦{text}⟧" } else { text })
  }

  line
}

fn with_doubts(run: Run) -> Text {
  var text = ""
  for char in run.text.chars {
    text.push_char(char)
    if run.role is :doubtful and not char.is_space() { text.push_char(dot_below) }
  }

  text
}
