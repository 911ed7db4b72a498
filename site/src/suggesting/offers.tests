fn offers_for(typed: Str, other_text: Str) -> List<Offer> {
  glyphs = notation.parse(typed)
  all_words = words.words_of(traces.traces_of(glyphs))
  word = all_words[all_words.size - 1]
  follows = evidence.word_before(word, all_words)
  others = [Letter { id: "other", title: "To Tom", text: other_text }]
  typed_lines = lines_in(typed)
  open = OpenLetter { id: "open", glyphs, lines: typed_lines }
  own = evidence.own_vocabulary("open", all_words, [])
  known = evidence.joined(evidence.vocabulary(others), suggestions.candidates(word.seen(), own))
  found = suggestions.suggest(word.seen(), word.breaks, follows, known)
  found.map(suggestion => offer_of(suggestion, word, open, follows, others))
}

fn said(parts: [Run]) -> Text { parts.map(run => run.text).join("") }

test "an offer shows the word as it would be written, and quotes the use that's most alike" {
  offer = offers_for("my ~Ho..e~", "a house\nand [so] my house, yr<your>\nend")[0]
  expect said(offer.word) == "Ho[us]e" and not offer.is_in_place
  expect offer.notes == ["Used 2 times", "also after “my”"]
  quote = offer.quote else panic("no quote")
  expect [said(quote.before), said(quote.word), said(quote.after)]
    == ["and [so] my ", "house", ", yr"]
  expect quote.source == "To Tom, line 2"
}

test "a quote finds its word after guesses of any length" {
  quote = offers_for("ho..e", "[abc]⟪·⟫ [d]⟪···⟫ house [e]⟪x⟫")[0].quote else panic("no quote")
  expect [said(quote.before), said(quote.word), said(quote.after)]
    == ["[abc] [d] ", "house", " [e]"]
}

test "a word that's split over a page turn is quoted whole, from where it starts, without notes" {
  other = "|cover|\nsold the hus-\n#\nbandry|blot| tools"
  quote = offers_for("hus....ry", other)[0].quote else panic("no quote")
  expect [said(quote.before), said(quote.word), said(quote.after)]
    == ["sold the ", "hus-bandry", " tools"]
  expect quote.source == "To Tom, page 1, line 1"
  expect offers_for("to..s", other)[0].quote?.source == "To Tom, page 2, line 1"
  expect offers_for(each("b.ndry", "bl.t", "co.er"), other).is_empty()
}

test "a word that's split with = is two words" {
  expect offers_for("b.nd", "hus=\nband").map(offer => said(offer.word)) == ["b[a]nd"]
  expect offers_for("hu..and", "hus=\nband").is_empty()
}

test "a word that's too short to leave a letter on each line isn't offered" {
  expect offers_for("\{r}-\n\{n}", "m rn").map(offer => said(offer.word)) == ["rn"]
  expect offers_for("a wa\{rr}-\n\{n}", "warm").map(offer => said(offer.word)) == ["wa[rm]"]
}

test "of two words that tie, the one from another letter comes first" {
  expect offers_for("horse, a ho..e", "house").map(offer => said(offer.word))
    == ["ho[us]e", "ho[rs]e"]
}

test "the open letter is quoted, unless only another has the word after the same one" {
  expect offers_for("a horse\nmy ho..e", "the horse")[0].quote?.source == "This letter, line 1"
  expect offers_for("a horse\nmy ho..e", "my horse")[0].quote?.source == "To Tom, line 1"
  expect offers_for("a horse\nmy horse\nmy ho..e", "my horse")[0].quote?.source
    == "This letter, line 2"
}

test "an offer that would change nothing is in place" {
  expect offers_for("ho[us]e", "house horse").map(offer => offer.is_in_place) == [true, false]
  expect offers_for(`ho{m}e`, "home")[0].is_in_place
}
