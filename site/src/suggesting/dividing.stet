// Divides a guess among the lines of a split word, so that none is left without a letter.
//
// A step's letters are written where the first letter that it covers was seen. `breaks` says how
// many of the letters that were seen come before each of the word's line breaks.
import ../text/notation { can_be_in_word }
import ../text/traces { Seen }
import ./fit { Step, any_fit, best_fit, is_aligned }

// The same `steps` if they leave a letter on each line, or else others that do.
pub fn divided(seen: [Seen], breaks: [Int], word: [Char], steps: [Step]) -> List<Step>? {
  claim if result is some(found) { fills_each_line(breaks, word, found) }
  claim if result is some(found) { found == steps or is_aligned(seen, word, found) }
  claim if breaks.is_empty() { result is not none }

  if fills_each_line(breaks, word, steps) { return steps.list() }

  // A line that has a certain letter needs nothing from the guess.
  cuts = breaks.filter(start => {
    end = breaks.first_where(next => next > start) else seen.size
    not seen[start..end].any(letter => letter is :certain(_))
  })

  for is_even in [true, false] {
    found = fit_in_parts(seen, cuts, word, is_even) else continue
    if fills_each_line(breaks, word, found) { return found }
  }

  none
}

pub fn fills_each_line(breaks: [Int], word: [Char], steps: [Step]) -> Bool {
  if breaks.is_empty() { return true }

  var is_filled = List.filled(breaks.size + 1, false), from = 0, to = 0
  for step in steps {
    if word[to..to + step.length].any(can_be_in_word) {
      is_filled[breaks.count(start => start <= from)] = true
    }

    from += step.width
    to += step.length
  }

  is_filled.all(it => it)
}

// Fits the parts between the cuts one by one. Each gets its share of the word if `is_even`, and
// otherwise as little as it can, which leaves the most for the rest.
fn fit_in_parts(seen: [Seen], cuts: [Int], word: [Char], is_even: Bool) -> List<Step>? {
  claim if result is some(steps) { is_aligned(seen, word, steps) }

  cut = cuts.first() else return fit_of(seen, word, is_even)
  least = if is_even { word.size * cut / seen.size } else { 1 }
  for length in least..word.size {
    if not word[..length].any(can_be_in_word) { continue }
    first = fit_of(seen[..cut], word[..length], is_even) else continue
    rest = try fit_in_parts(seen[cut..], cuts[1..].map(it => it - cut), word[length..], is_even)
    proof aligning_in_turn(seen, word, cut, length, first, rest)
    return first + rest
  }

  none
}

fn fit_of(seen: [Seen], word: [Char], is_closest: Bool) -> List<Step>? {
  if is_closest and best_fit(seen, word) is some(steps) { steps } else { any_fit(seen, word) }
}

proof fn aligning_in_turn(
  seen: [Seen],
  word: [Char],
  cut: Int,
  length: Int,
  first: [Step],
  rest: [Step],
) {
  require 0 <= cut <= seen.size and 0 <= length <= word.size
  require is_aligned(seen[..cut], word[..length], first)
  require is_aligned(seen[cut..], word[length..], rest)
  claim is_aligned(seen, word, first + rest)
  decreases first.size

  if first.first() is some(step) {
    aligning_in_turn(
      seen[step.width..],
      word[step.length..],
      cut - step.width,
      length - step.length,
      first[1..],
      rest,
    )
  }
}
