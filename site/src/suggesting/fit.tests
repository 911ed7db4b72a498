import ../text/traces
import ./words

fn cost(typed: Str, word: Str) -> Int? {
  seen = words.words_of(traces.traces_of(notation.parse(typed)))[0].seen()
  best_fit(seen, word.chars.list()).map(steps => cost_of(steps))
}

test "a dot is any one letter, and certain letters have to match but for their case" {
  expect cost("Ho..e", "house") == 0 and cost("ho..e", "horse") == 0
  expect cost("ho..e", "mouse") is none and cost("ho..e", "houses") is none
}

test "the long s and the curl of an apostrophe make no difference" {
  expect cost("ho.ſe", "house") == 0 and cost("o’cl.ck", "o'clock") == 0
}

test "doubtful strokes may be their look-alikes, either way round" {
  expect cost(`ho{rn}e`, "home") == 1 and cost(`mo{m}ing`, "morning") == 1
  expect cost(`{cl}ear`, "clear") == 0 and cost(`{cl}ear`, "dear") == 1
  expect cost(`ho{r}.e`, "home") == 1 and cost("ho..e", "home") == 1
}

test "certain strokes are never taken for their look-alikes" {
  expect cost("h.rne", "home") is none
  expect cost(`hor{n}e`, "home") is none and cost(`ho{r}ne`, "home") is none
}

test "a miscount or a plain misreading costs more, and three are too many" {
  expect cost("le.er", "letter") == 2
    and cost("le..er", "leper") == 1
    and cost("le..er", "lexer") == 2
  expect cost(`{x}at`, "cat") == 2 and cost(`{xx}t`, "cat") == 4 and cost(`{xxx}`, "cat") is none
}

test "a dot always stands for something" { expect cost("ho.me", "home") is none }

// Few letters, chosen so that words often fit and strokes are often alike.
type Stroke = m | r | n | x
type Mark = sure(Stroke) | unsure(Stroke) | dot

fn char_of(stroke: Stroke) -> Char { stroke.name.chars.list()[0] }

fn seen_as(mark: Mark) -> Seen {
  match mark {
    :sure(stroke) => :certain(char_of(stroke))
    :unsure(stroke) => :doubtful(char_of(stroke))
    :dot => :unread
  }
}

// Tries every way of cutting the two into pieces, with no pruning, and prices each piece by itself.
fn slow_cost(seen: [Seen], word: [Char]) -> Int? {
  if seen.is_empty() and word.is_empty() { return 0 }
  var costs = List<Int>()
  for width in 1..=min(2, seen.size) {
    for length in 1..=min(2, word.size) {
      price = slow_price(seen[..width], notation.text_of(word[..length])) else continue
      costs.push(price + (slow_cost(seen[width..], word[length..]) else continue))
    }
  }

  costs.min()
}

fn slow_price(seen: [Seen], letters: Str) -> Int? {
  if seen.any(letter => letter is :certain(_)) {
    return if seen is [:certain(char)] and "{char}" == letters { 0 } else { none }
  }

  shape = notation.text_of(seen.map(letter => letter.char() else '.'))
  match (shape[..], letters) {
    (".", "m" | "r" | "n" | "x") => 0
    _ if shape == letters => 0
    ("rn" | "nn" | "rr" | "r." | "n." | ".n" | ".r" | "..", "m") => 1
    ("m" | ".", "rn" | "nn" | "rr") => 1
    ("rn" | "nn" | "rr" | "r." | "n." | ".n" | ".r" | "..", "rn" | "nn" | "rr") => 1
    ("r", "n") | ("n", "r") | (".." | "r.", "n") => 1
    (".", _) => 2
    ("..", _) if letters.size == 1 => 2
    _ if shape.size == 1 and letters.size == 1 => 2
    else => none
  }
}

test "the search finds the cheapest fit whenever there is one" (
  marks: List<Mark>,
  strokes: List<Stroke>,
) {
  seen = marks.first_items(5).map(seen_as)
  word = strokes.first_items(5).map(char_of)
  expected = if slow_cost(seen, word) is some(cost) and cost <= 4 { some(cost) } else { none }
  expect best_fit(seen, word).map(steps => cost_of(steps)) == expected
  expect expected is none or any_fit(seen, word) is not none
}

// Tries every length for each stretch of uncertain letters.
fn slow_fits(seen: [Seen], word: [Char]) -> Bool {
  first = seen.first() else return word.is_empty()
  if first is :certain(char) {
    return word.first() == char and slow_fits(seen[1..], word[1..])
  }

  rest = seen[seen.find_where(letter => letter is :certain(_)) else seen.size..]
  for length in 1..=word.size {
    if slow_fits(rest, word[length..]) { return true }
  }

  false
}

test "a word is only refused if it can't keep the certain letters" (
  marks: List<Mark>,
  strokes: List<Stroke>,
) {
  (seen, word) = (marks.first_items(6).map(seen_as), strokes.first_items(9).map(char_of))
  expect (any_fit(seen, word) is not none) == slow_fits(seen, word)
}
