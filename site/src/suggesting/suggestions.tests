import ./words

// Suggestions for the last word of `typed`.
fn suggested(typed: Str, other_letter: Str) -> (List<Seen>, List<Suggestion>) {
  all_words = words.words_of(traces.traces_of(notation.parse(typed)))
  word = all_words[all_words.size - 1]
  known = vocabulary([Letter { id: "other", text: other_letter }])
  (word.seen(), suggest(word.seen(), word.breaks, evidence.word_before(word, all_words), known))
}

fn offered(typed: Str, other_letter: Str) -> List<Text> {
  suggested(typed, other_letter).1.map(suggestion => notation.text_of(suggestion.entry.key))
}

fn notes(typed: Str, other_letter: Str) -> List<Text> {
  (seen, found) = suggested(typed, other_letter)
  found[0].allowances(seen)
}

test "a closer fit beats a commoner word, which beats a rarer one" {
  expect offered("ho..e", "home home home horse house house mouse") == ["house", "horse", "home"]
}

test "a phrase that the writer has used breaks a tie" {
  expect offered("My ho..e", "the house, the house, my horse") == ["horse", "house"]
}

test "a guess at the word before breaks no tie, in this letter or the other" {
  expect offered("[My] ho..e", "the house, the house, my horse") == ["house", "horse"]
  expect offered("My ho..e", "the house, the house, [my] horse") == ["house", "horse"]
}

test "guessing a word again and again doesn't move it up" {
  expect offered("ho..e", "horse horse house ho[us]e ho[us]e [house]") == ["horse", "house"]
}

test "a word that was guessed gets the suggestions that it had before" {
  expect offered("ho[rs]e", "horse house house") == ["house", "horse"]
}

test "only the best six are offered" {
  expect offered(".at", "bat cat fat hat mat rat sat sat")
    == ["sat", "bat", "cat", "fat", "hat", "mat"]
}

test "a line of dots gets no suggestions" {
  expect offered(".".repeat(41), "m".repeat(41)) == []
  expect offered(".".repeat(40), "m".repeat(40)).size == 1
}

test "a suggestion says what it had to allow for" {
  expect notes("ho..e", "house") == []
  expect notes(`ho{rn}e`, "home") == ["“rn” looks like “m”"]
  expect notes(`{x}e.er`, "letter") == ["“x” would be “l”", "1 dot for “tt”"]
}

test "a word that's mostly dots is looked up quickly among thousands" {
  other = List.filled_by(4096, n => "mmnn{n.hex(3)}rnm").join(" ")
  expect offered("......fff..m", other) == ["mmnnfffrnm"]
  expect offered("..........", other).size == 6
}
