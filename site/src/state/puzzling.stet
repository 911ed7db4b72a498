// The uncertain word at the caret, and what can be done about it.
import ../letters/letter
import ../suggesting/changes
import ../suggesting/evidence
import ../suggesting/guesses { Guess }
import ../suggesting/offers { Offer, offer_of }
import ../suggesting/queries { Query }
import ../suggesting/suggestions { candidates, suggest }
import ../text/traces { traces_of }
import ../suggesting/words { words_of }
import ../text/notation { Glyph }
import ./collection
import ./desk

pub live writer: Text = collection.open?.writer.trim() else ""

pub live other_letters = if collection.open is some(open) {
  letter.other_letters_by_writer(open, collection.letters)
} else {
  []
}

// These are kept apart so that typing doesn't have every other letter read again.
live other_words = evidence.vocabulary(@other_letters)
live own_words = evidence.own_vocabulary(collection.open?.id else "", @all_words, desk.strays)
pub live vocabulary = evidence.joined(@other_words, @own_words)

// Where those words come from, as in "this letter" and "2 other letters by Ann Pethick".
pub fn sources() -> List<Text> {
  var found = List<Text>()
  if desk.strays.is_empty() { found.push("this letter") }
  if not @other_letters.is_empty() {
    found.push("{@other_letters.size.with_noun("other letter", "other letters")} by {@writer}")
  }

  found
}

live all_words = words_of(traces_of(desk.glyphs))
pub live all_queries = queries.queries_in(desk.glyphs, @all_words)
pub live has_open_words = @all_queries.any(query => query.state is not :guessed)

pub live current: Query? = queries.at_caret(@all_queries, desk.text, desk.selection.end)
pub live current_glyphs: List<Glyph> = @current?.word.glyphs(desk.glyphs) else []
live follows = evidence.word_before(try @current?.word, @all_words)
live seen = @current?.word.seen() else []
live breaks: List<Int> = @current?.word.breaks else []

// Most typing changes none of these, and then there's no need to search again.
live own_candidates = candidates(@seen, @own_words)
live suggested = suggest(@seen, @breaks, @follows, evidence.joined(@other_words, @own_candidates))

pub live offered: List<Offer> = if @current is some(query) and collection.open is some(open) {
  at_desk = offers.OpenLetter { id: open.id, glyphs: desk.glyphs, lines: desk.lines }
  @suggested.map(suggestion => offer_of(suggestion, query.word, at_desk, @follows, @other_letters))
} else {
  []
}

task open_at_first_puzzle {
  restart on collection.open?.id

  desk.rest_caret(queries.next_after(@all_queries, -1)?.start else desk.text.size)
}

pub fn go_to_next() { go_to(queries.next_after(@all_queries, position())) }

pub fn go_to_previous() { go_to(queries.previous_before(@all_queries, position())) }

// The current word may be some way from the caret, and is the one to step from.
fn position() -> Int { @current?.start else desk.selection.end }

fn go_to(take query: Query?) {
  if query is some(found) { desk.move_caret(found.start) }
}

pub fn accept(number: Int) {
  guess = copy (@offered.get(number - 1)?.guess else return)
  write(guess)
}

// Returns false if the word doesn't keep the certain letters, or is too short for its lines.
pub fn accept_own(typed: Str) -> Bool {
  word = copy (@current?.word else return false)
  write(guesses.own_guess(word, typed) else return false)
  true
}

fn write(guess: Guess) {
  word = copy (@current?.word else return)
  change_guess(guesses.with_guess(desk.glyphs, word, guess))
}

pub fn take_back() {
  word = copy (@current?.word else return)
  change_guess(guesses.without_guess(desk.glyphs, word))
}

fn change_guess(wanted: [Glyph]) {
  query = copy (@current else return)
  desk.apply(changes.with_guess_changed(desk.text, query, wanted, desk.selection.end))
}

pub fn treat_dots_as_stops() {
  query = copy (@current else return)
  wanted = changes.with_full_stops(desk.glyphs, query.indexes)
  desk.apply(changes.with_word_changed(desk.text, query, wanted, desk.selection.end))
}
