// Whether a word could be the one on the page, and how much of a stretch that would be.
import ../text/notation { folded }
import ./strokes
import ../text/traces { Seen }

// The ways to account for some of a word's letters.
pub table Reason | cost: Size {
  as_read        | 0
  // One letter for one dot.
  filled         | 0
  look_alike     | 1
  // Two letters for one dot, or one letter for two.
  miscounted     | 2
  // A doubtful letter is some other one, which looks nothing like it.
  misread        | 2
  // The transcriber's own reading of a whole stretch, which the search never proposes.
  insisted       | 5
}

// A word that costs more than this isn't offered.
pub const greatest_cost = 4

// The search is slow on long runs of dots, and no word is this long.
pub const longest_word = 40

// Takes the next `width` letters that were seen to be the next `length` letters of the word.
// Neither is ever 0, or a dot could vanish and leave a guessed word looking certain.
pub data Step { width: Int, length: Int, reason: Reason } where width >= 1 and length >= 1

// The rule that every suggestion keeps. Each certain letter is matched by that same letter, in its
// place, and each stretch of other letters by one or more of any kind. The word is in folded form.
pub spec fn fits(seen: [Seen], word: [Char]) -> Bool {
  decreases seen.size

  if seen.is_empty() or word.is_empty() { return seen.is_empty() and word.is_empty() }
  if seen[0] is :certain(char) {
    return folded(char) == word[0] and fits(seen[1..], word[1..])
  }

  any width in 1..=seen.size {
    is_open(seen[..width]) and any length in 1..=word.size { fits(seen[width..], word[length..]) }
  }
}

spec fn is_open(seen: [Seen]) -> Bool {
  every letter in seen { letter is not :certain(_) }
}

// The steps share out all of the word among all that was seen. One that's `as_read` keeps its
// letter, and any other only covers letters that aren't certain.
pub spec fn is_aligned(seen: [Seen], word: [Char], steps: [Step]) -> Bool {
  decreases steps.size

  step = steps.first() else return seen.is_empty() and word.is_empty()
  can_start(seen, word, step) and is_aligned(seen[step.width..], word[step.length..], steps[1..])
}

pub spec fn can_start(seen: [Seen], word: [Char], step: Step) -> Bool {
  if step.width > seen.size or step.length > word.size { return false }
  if step.reason is not :as_read { return is_open(seen[..step.width]) }
  step.width == 1 and step.length == 1 and seen[0].char() is some(char) and folded(char) == word[0]
}

// The cheapest way to read `seen` as `word`, unless that would cost more than `budget`.
pub fn best_fit(seen: [Seen], word: [Char], budget: Int = greatest_cost) -> List<Step>? {
  claim if result is not none { fits(seen, word) }
  claim if result is some(steps) { is_aligned(seen, word, steps) }
  claim if result is some(steps) {
    steps.sum(step => step.width) == seen.size and steps.sum(step => step.length) == word.size
  }

  // Each letter by which the two differ in length costs at least 1.
  if (seen.size - word.size).abs() > budget { return none }
  if seen.is_empty() or word.is_empty() {
    return if seen.size == word.size { [] } else { none }
  }

  var best: List<Step>? = none
  var limit = budget
  for step in first_steps(seen, word) {
    rest = best_fit(seen[step.width..], word[step.length..], limit - step.reason.cost) else continue
    steps = [step].list() + rest
    limit = cost_of(steps) - 1
    best = steps
  }

  best
}

// Any way at all to read `seen` as `word`, whatever it costs.
pub fn any_fit(seen: [Seen], word: [Char]) -> List<Step>? {
  claim if result is not none { fits(seen, word) }
  claim if result is some(steps) { is_aligned(seen, word, steps) }

  if seen.is_empty() or word.is_empty() {
    return if seen.size == word.size { [] } else { none }
  }

  if seen[0] is :certain(char) {
    if folded(char) != word[0] { return none }
    return [one_for_one(:as_read)].list() + (try any_fit(seen[1..], word[1..]))
  }

  width = seen.find_where(letter => letter is :certain(_)) else seen.size
  length = try stretch_length(seen[width..], word)
  [Step { width, length, reason: :insisted }].list() + (try any_fit(seen[width..], word[length..]))
}

// How many of the word's letters go to an uncertain stretch that has `after` following it. The last
// stretch takes all that's left over, and any other as few as it can, which leaves the most choice.
fn stretch_length(after: [Seen], word: [Char]) -> Int? {
  claim if result is some(length) { 1 <= length <= word.size }

  certain = after.find_where(letter => letter is not :certain(_))
    else return if word.size > after.size { word.size - after.size } else { none }
  anchor = after[..certain].filter_map(letter => letter.char()).map(folded)
  for length in 1..=word.size {
    if word[length..].starts_with(anchor) { return length }
  }

  none
}

pub fn cost_of(steps: [Step]) -> Int { steps.sum(step => step.reason.cost) }

// Every way to account for the start of the word.
fn first_steps(seen: [Seen], word: [Char]) -> List<Step> {
  require seen.size > 0 and word.size > 0
  claim every step in result { can_start(seen, word, step) }
  claim every step in result {
    match seen[0] {
      :certain(char) => step.width == 1 and step.length == 1 and folded(char) == word[0]
      else => is_open(seen[..step.width])
    }
  }

  match seen[0] {
    :certain(char) => if folded(char) == word[0] { [one_for_one(:as_read)] } else { [] }
    :doubtful(char) => [
      one_for_one(if folded(char) == word[0] { :as_read } else { :misread }),
    ].list() + look_alikes(seen, word)
    :unread => [one_for_one(:filled)].list() + look_alikes(seen, word) + miscounts(seen, word)
  }
}

fn one_for_one(reason: Reason) -> Step { Step { width: 1, length: 1, reason } }

fn look_alikes(seen: [Seen], word: [Char]) -> List<Step> {
  claim every step in result { step.reason is :look_alike and can_start(seen, word, step) }

  var steps = List<Step>()
  for confusion in strokes.confusions_at(word) {
    (width, length) = (confusion.seen.size, confusion.meant.size)
    if not (1 <= width <= seen.size and 1 <= length <= word.size) { continue }
    step = Step { width, length, reason: :look_alike }
    if could_be(seen[..width], confusion.seen) and not steps.has(step) { steps.push(step) }
  }

  steps
}

// Whether these letters might have been read as `chars`. A certain letter is never reconsidered.
fn could_be(seen: [Seen], chars: [Char]) -> Bool {
  require seen.size == chars.size
  claim if result { is_open(seen) }

  for i, letter in seen {
    match letter {
      :certain(_) => return false
      :doubtful(char) => if folded(char) != chars[i] { return false }
      :unread => {}
    }
  }

  true
}

// It's hard to count letters that can't be read.
fn miscounts(seen: [Seen], word: [Char]) -> List<Step> {
  var steps = List<Step>()
  if word.size >= 2 {
    steps.push(Step { width: 1, length: 2, reason: :miscounted })
  }

  if seen is [:unread, :unread, ..] {
    steps.push(Step { width: 2, length: 1, reason: :miscounted })
  }

  steps
}
