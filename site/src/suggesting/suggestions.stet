// Ranks a writer's words by how well they fit one that couldn't be read.
import ../letters/letter { Letter, other_letters_by_writer }
import ../text/dots
import ../text/notation
import ../text/pairing
import ./dividing { divided, fills_each_line }
import ./evidence { Entry, is_attested, vocabulary }
import ./fit { Reason, Step, best_fit, cost_of, fits, is_aligned }
import ../text/traces { Seen, traces_of }
import ./words { words_of }

pub const most_shown = 6

// It's ranked by its `steps`, and written by those that are `divided` among the word's lines.
// `follows_alike` says that the writer has used it after the same word before.
pub data Suggestion { entry: Entry, steps: List<Step>, divided: List<Step>, follows_alike: Bool }

// The best words for `seen`, which is split at `breaks`, and comes after the word whose key is
// `follows`.
pub fn suggest(seen: [Seen], breaks: [Int], follows: Text?, known: [Entry]) -> List<Suggestion> {
  claim every suggestion in result {
    fits(seen, suggestion.entry.key)
      and is_aligned(seen, suggestion.entry.key, suggestion.steps)
      and is_aligned(seen, suggestion.entry.key, suggestion.divided)
      and fills_each_line(breaks, suggestion.entry.key, suggestion.divided)
      and known.has(suggestion.entry)
  }

  if seen.size > fit.longest_word { return [] }

  // A loose search is slow, and can't improve on a list that closer fits have already filled.
  var found = List<Suggestion>()
  for budget in 0..=fit.greatest_cost {
    found = within(budget, seen, breaks, follows, known)
    if found.size >= most_shown { break }
  }

  found.sort_by(rank)
  found.truncate(most_shown)
  found
}

// The words that have the certain letters. No other is ever suggested.
pub fn candidates(seen: [Seen], known: [Entry]) -> List<Entry> {
  known.filter(entry => fit.any_fit(seen, entry.key) is not none)
}

fn within(
  budget: Int,
  seen: [Seen],
  breaks: [Int],
  follows: Text?,
  known: [Entry],
) -> List<Suggestion> {
  claim every suggestion in result {
    fits(seen, suggestion.entry.key)
      and is_aligned(seen, suggestion.entry.key, suggestion.steps)
      and is_aligned(seen, suggestion.entry.key, suggestion.divided)
      and fills_each_line(breaks, suggestion.entry.key, suggestion.divided)
      and known.has(suggestion.entry)
  }

  var found = List<Suggestion>()
  for entry in known {
    // Most words lack the certain letters, which is far quicker to find out than what they'd cost.
    if fit.any_fit(seen, entry.key) is none { continue }
    steps = best_fit(seen, entry.key, budget) else continue
    by_line = divided(seen, breaks, entry.key, steps) else continue
    follows_alike =
      follows is not none and entry.sightings.any(sighting => sighting.follows == follows)
    found.push(Suggestion { entry, steps, divided: by_line, follows_alike })
  }

  found
}

// The closest fit comes first, then a phrase that the writer has used, then the commonest word.
fn rank(suggestion: Suggestion) -> (Int, Bool, Int) {
  (cost_of(suggestion.steps), not suggestion.follows_alike, -suggestion.entry.sightings.size)
}

// The whole path from the collection to the list on the screen.
pub proof fn suggestions_rest_on_evidence(
  seen: [Seen],
  breaks: [Int],
  follows: Text?,
  open: Letter,
  collection: [Letter],
) {
  spec others = other_letters_by_writer(open, collection)
  spec all_words = words_of(traces_of(notation.parse(open.text)))
  spec own =
    candidates(seen, evidence.own_vocabulary(open.id, all_words, pairing.strays(open.text)))
  claim every suggestion in suggest(
    seen,
    breaks,
    follows,
    evidence.joined(vocabulary(others), own),
  ) {
    suggestion.entry.sightings.size > 0 and every sighting in suggestion.entry.sightings {
      (if sighting.letter_id == open.id {
        is_attested(sighting, [open])
      } else {
        is_attested(sighting, others)
      }) and fits(seen, evidence.key_of(sighting.word))
    }
  }

  evidence.the_open_letter_counts_as_any_other(open)
  prove every entry in own {
    every use in entry.sightings { use.letter_id == open.id and is_attested(use, [open]) }
  }

  prove every entry in vocabulary(others) {
    every use in entry.sightings { use.letter_id != open.id and is_attested(use, others) }
  }
}

// Says what has to be allowed for the word to fit, as in "“rn” looks like “m”".
pub fn Suggestion.allowances(self, seen: [Seen]) -> List<Text> {
  var notes = List<Text>(), from = 0, to = 0
  for step in @steps {
    taken =
      notation.text_of(seen[from..from + step.width].map(letter => letter.char() else dots.unread))
    meant = notation.text_of(@entry.key[to..to + step.length])
    if allowance(step.reason, taken, meant) is some(note) { notes.push(note) }
    from += step.width
    to += step.length
  }

  notes
}

fn allowance(reason: Reason, taken: Str, meant: Str) -> Text? {
  is_dots = taken.chars.all(char => char == dots.unread)
  match reason {
    :as_read | :filled => none
    :look_alike if not is_dots => "“{taken}” looks like “{meant}”"
    :misread => "“{taken}” would be “{meant}”"
    else => "{taken.char_count().with_noun("dot", "dots")} for “{meant}”"
  }
}
