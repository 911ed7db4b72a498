// Groups of letters that are made of much the same strokes in a running hand.

const look_alikes: List<List<Text>> = [
  // The short upright strokes that palaeographers call minims.
  ["m", "rn", "in", "ni", "ui", "iu", "nn", "rr"],
  ["w", "vv", "uu", "ui", "iu", "m"],
  ["n", "u", "ii", "ri", "v"],
  ["n", "r"],
  ["r", "v"],
  ["r", "s"],
  // Bowls, which may be left open or closed.
  ["a", "o", "u", "ci"],
  ["e", "c", "i"],
  ["e", "o"],
  // Tall letters. The long s is often taken for an f, and a double s for a p.
  ["d", "cl", "ol", "ct"],
  ["h", "b", "k", "li"],
  ["l", "t", "b"],
  ["l", "e"],
  ["f", "s"],
  ["ss", "p", "fs"],
  // Tails.
  ["g", "y", "q", "z"],
  ["y", "ij"],
  ["i", "j"],
  // Figures.
  ["1", "7"],
  ["3", "5", "8"],
  ["0", "6", "9"],
]

// Strokes that were read as `seen` may really be `meant`.
pub data Confusion { seen: List<Char>, meant: List<Char> }

// By the first letter that was meant.
const confusions: Map<Char, List<Confusion>> = all_confusions().group_by(it => it.meant[0])

fn all_confusions() -> List<Confusion> {
  var found = List<Confusion>()
  for group in look_alikes {
    for seen in group {
      for meant in group {
        confusion = Confusion { seen: seen.chars.list(), meant: meant.chars.list() }
        if seen != meant and not found.has(confusion) { found.push(confusion) }
      }
    }
  }

  found
}

// The ways in which the start of `word` could have been misread.
pub fn confusions_at(word: [Char]) -> List<Confusion> {
  first = word.first() else return []
  candidates = confusions.get(first) else return []
  candidates.filter(confusion => word.starts_with(confusion.meant))
}
