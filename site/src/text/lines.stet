// Numbers the writer's lines, from 1 on each page.
import ./asides
import ./notation

// A line of a transcription. `page` is none in a letter that has only one, and `number` is none for
// a page turn or a line that has only notes.
pub data Line { page: Int?, number: Int? }

pub fn lines_in(source: Str) -> List<Line> {
  typed = notation.typed_in(source)
  var page: Int? = if typed.any(token => token.is_turn()) { 1 } else { none }
  var lines = List<Line>(), number = 0
  for line in typed.split_where(token => token.char == '\n') {
    if line.first_where(token => token.is_turn())?.part is some(:turn(next)) {
      (page, number) = (next, 0)
      lines.push(Line { page, number: none })
    } else if asides.has_only_notes(line) {
      lines.push(Line { page, number: none })
    } else {
      number += 1
      lines.push(Line { page, number })
    }
  }

  lines
}

// As in "page 2, line 1".
pub fn Line.name(self) -> Text {
  match (@page, @number) {
    (some(page), some(number)) => "page {page}, line {number}"
    (none, some(number)) => "line {number}"
    (some(page), none) => "a line of notes on page {page}"
    (none, none) => "a line of notes"
  }
}

// The writer's own line of that number, counting from 1 through the whole letter as a Word does.
pub fn writers_line(lines: [Line], number: Int) -> Line {
  lines.filter(line => line.number is not none)[number - 1]
}

fn numbers(source: Str) -> Text {
  lines_in(source).map(line => "{line.page else 0}:{line.number else 0}").join(" ")
}

test numbers {
  ""                      => "0:1"
  "a\n\n|b|\n|c| d"       => "0:1 0:2 0:0 0:3"
  "a\n#\nb\n  c"          => "1:1 2:0 2:1 2:2"
  "#\n # \n|a|\nb\n#\n"   => "2:0 3:0 3:0 3:1 4:0 4:1"
  "a\n# |b|\n|c|#\nd"     => "1:1 2:0 3:0 3:1"
  "a\n\\#\n# 5\n|a| |\n#" => "1:1 1:2 1:3 1:4 2:0"
}
