import ../helpers { typed_from }
import ../text/notation
import ./faithful { faithful_copy }

fn copy_of(source: Str) -> Version { faithful_copy(notation.parse(source)) }

test "the writer's own slashes stay, beside the editor's" {
  expect plain_text(copy_of(`5/- ^a/c^ b\d ~⟦e⟧~`)) == `5/- \a/c/ b\d ⟦⟦e⟧⟧`
}

// Reads the text as someone would who has only the key to its signs.
fn read_back(line: Str) -> List<(Char, Bool, Bool, Bool)> {
  var found = List<(Char, Bool, Bool, Bool)>(), is_crossed = false, is_added = false
  for char in line.chars {
    match char {
      '⟦' | '⟧' => is_crossed = char == '⟦'
      '\\' | '/' => is_added = char == '\\'
      '\u{323}' => found[found.size - 1].1 = true
      else => found.push((char, false, is_crossed, is_added))
    }
  }

  expect not is_crossed and not is_added
  found
}

const marked_letters: List<Text> = ["a", "b ", "\n", "~", "^", "\{", "}", "[", "]", "·"]

test "plain text says which letters are doubtful, crossed out or added, as the page does" (
  picks: List<u8>,
) {
  shown = copy_of(typed_from(marked_letters, picks))
  drawn = shown.lines().map(line => line.flat_map(run => run.text.chars.list().map(char => {
    (char, run.role is :doubtful and char != ' ', run.is_crossed, run.is_added)
  })))

  expect plain_text(shown).split('\n').list().map(read_back) == drawn
}
