// The one way that tests make a guess or take it back, with all of the checks that the tray makes.
import ../helpers { picked }
import ../text/notation { parse, parse_with_asides }
import ../text/pairing
import ../text/rewrite { Edit }
import ../text/traces { traces_of }
import ../versions/exports { Kind }
import ../versions/plain_text { plain_text }
import ./changes { with_guess_changed }
import ./guesses { Guess, own_guess, with_guess, without_guess }
import ./queries { Query, queries_in }
import ./words { Word, words_of }

pub fn words_in(source: Str) -> List<Word> { words_of(traces_of(parse(source))) }

// The words that aren't certain. A `number` below counts these from 0.
pub fn open_words(source: Str) -> List<Word> {
  words_in(source).filter(word => not word.is_certain())
}

pub fn open_queries(source: Str) -> List<Query> { queries_in(parse(source), words_in(source)) }

// What the tray does to the word of that number. With no guess, it takes one back.
pub fn tried_in_tray(source: Str, number: Int, guess: Guess?, caret: Int = 0) -> Edit? {
  (glyphs, query) = (parse(source), open_queries(source)[number])
  wanted = if guess is some(made) {
    with_guess(glyphs, query.word, made)
  } else {
    without_guess(glyphs, query.word)
  }

  with_guess_changed(source, query, wanted, caret)
}

// The same, where nothing but a stray mark is a reason to refuse.
pub fn in_tray(source: Str, number: Int, guess: Guess?) -> Text? {
  after = tried_in_tray(source, number, guess)?.text
  if after is none and pairing.strays(source).is_empty() { panic("refused") }
  after
}

// These two are for the first word that isn't certain. A guess that doesn't fit gives none.
pub fn guessed(source: Str, typed: Str) -> Text? {
  in_tray(source, 0, try own_guess(try open_words(source).first(), typed))
}

pub fn taken_back(source: Str) -> Text? { in_tray(source, 0, none) }

// A spelling that keeps the certain letters, with one of the `fillings` for each of the others.
pub fn spelled(word: Word, fillings: [Text], picks: [u8; 4]) -> Text {
  var spelling = ""
  for i, seen in word.seen() {
    match seen {
      :certain(char) => spelling.push_char(char)
      else => spelling.add(picked(fillings, picks[i % 4]))
    }
  }

  spelling
}

// The line-for-line copy, and then the reading version.
pub fn both_versions(source: Str) -> List<Text> {
  Kind.all.map(kind => plain_text(kind.of_letter(parse_with_asides(source))))
}
