import ./letter { other_letters_by_writer }

type Step =
  | back_up
  | restore
  | retype_and_restore(u8)
  | retitle(u8)
  | make_its_own(u8)
  | delete(u8)
  | change_browser

// Restoring keeps `started`, so here that says which letter each one is, or is a copy of. `turns`
// says when each copy was made, and is 0 for an original.
data History { letters: List<Letter>, file: List<Letter> = [], turns: Map<Text, Int> = Map() }

fn History.restore(edit self, turn: Int) {
  for added in missing_from(@letters, @file) {
    if not @file.any(it => it.id == added.id and it.title == added.title) {
      @turns[added.id] = turn + @letters.size
    }

    @letters.push(added)
  }
}

fn History.follow(edit self, step: Step, turn: Int) {
  size = @letters.size
  match step {
    :back_up => @file = @letters
    :restore => @restore(turn)
    :change_browser => @letters = missing_from([], @letters)
    _ if size == 0 => {}
    :retype_and_restore(pick) => {
      @file = @letters
      @letters[pick % size].text = "version {turn}"
      @restore(turn)
    }
    :retitle(pick) => @letters[pick % size].title.add(", {turn}")
    :make_its_own(pick) => if @letters[pick % size].title.contains("(from a backup)") {
      @letters[pick % size].title = "To Jane, {turn}"
      @letters[pick % size].started = turn
    }
    :delete(pick) => _ = @letters.remove(pick % size)
  }
}

// Of each letter and its copies, the original, or else the earliest copy.
fn History.counted(self) -> List<Letter> {
  @letters.group_by(it => it.started).values().filter_map(versions => versions.min_by(it => {
    if it.title.contains("(from a backup)") { @turns.get(it.id) else 0 } else { 0 }
  }))
}

test "each other letter is consulted once, and the open one never, whatever was restored" (
  steps: List<Step>,
) {
  // These are two letters, though they have one title.
  var history = History {
    letters: [
      Letter { id: "1", writer: "Abel", title: "To Tom", text: "horse", started: 1 },
      Letter { id: "12", writer: "Abel", title: "To Tom", text: "house", started: 2 },
    ],
  }

  for i, step in steps {
    history.follow(step, 1000 * (i + 1))
    counted = history.counted()
    for open in history.letters + [Letter { id: "new", writer: "Abel" }] {
      expect other_letters_by_writer(open, history.letters).map(it => it.id).sorted()
        == counted.filter(it => it.started != open.started).map(it => it.id).sorted()
    }
  }
}
