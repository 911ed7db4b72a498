import ../text/notation { parse }
import ../text/rewrite { rewritten }
import ./evidence
import ./traces

fn first_open_word(source: Str) -> Word? {
  words.words_of(traces.traces_of(parse(source))).first_where(word => not word.is_certain())
}

fn guessed(source: Str, typed: Str) -> Text? {
  word = try first_open_word(source)
  wanted = with_guess(parse(source), word, try own_guess(word, typed))
  (rewritten(source, wanted, 0) else panic("refused")).text
}

fn taken_back(source: Str) -> Text? {
  (try rewritten(source, without_guess(parse(source), try first_open_word(source)), 0)).text
}

fn cased(source: Str, spelling: Str) -> Text {
  notation.text_of(cased_like(first_open_word(source) else panic("no word"), spelling.chars.list()))
}

test "only the letters that were missing are bracketed" {
  expect guessed("Our ho..e, and", "house") == "Our ho[us]e, and"
  expect guessed("Our .o..e.", "house") == "Our [h]o[us]e."
  expect guessed(`ho{rn}e`, "home") == "ho[m]e"
}

test "a doubtful letter that the guess agrees with stays doubtful" {
  expect guessed(`h{o}.{se}`, "house") == `h{o}[u]{se}`
  expect guessed(`{horne}`, "home") == `{ho}[m]{e}`
}

test "a guess keeps the line break, the crossing-out and the spelling round it" {
  expect guessed("to..-\n.row", "tomorrow") == "to[mo]-\n[r]row"
  expect guessed("~ſ..n~^soon^", "seen") == "~ſ[ee]n~^soon^"
}

test "a full stop before a guess stays a full stop" {
  expect guessed(`Mr.{B}ale`, "Hale") == `Mr\.[H]ale`
}

test "one guess takes the place of another" { expect guessed("ho[rs]e", "house") == "ho[us]e" }

test "the transcriber's own word may be any length, but has to keep the certain letters" {
  expect guessed("h.e", "handsome") == "h[andsom]e"
    and guessed("....", " my dear one ") == "[my dear one]"
  expect guessed("ho..e", "mouse") is none and guessed("ho..e", "hoe") is none
  expect guessed("ho..e", "ho]se") is none and guessed("...", "") is none
}

test "a word that can't fit is refused at once, however many gaps there are" {
  expect guessed(".a".repeat(15) + "b", "a".repeat(40)) is none
}

test "a guess that's taken back leaves dots" {
  expect taken_back("ho[us]e ho[m]e") == "ho··e ho[m]e"
  expect taken_back("hous[e].") == "hous·."
}

test "a suggestion takes its capitals from the page where it can" {
  expect cased("HO..E", "house") == "HOUSE" and cased("Lo..on", "LONDON") == "London"
  expect cased(".ondon", "London") == "London" and cased(`{N}ouse`, "house") == "House"
  expect cased(`{n}ouse`, "House") == "house"
}

const pieces: List<Text> = ["m", "r", "n", "M", ".", "·", " ", "-\n", "~", "\{", "}", "[", "]"]

test "whatever is guessed, the letter offers no more evidence than before" (
  picks: List<u8>,
  letters: List<u8>,
) {
  source = picks.first_items(12).map(pick => pieces[pick % pieces.size]).join("")
  typed = letters.first_items(6).map(pick => pieces[pick % 4]).join("")
  after = guessed(source, typed) else return
  expect evidence.sure_words(parse(after)).map(evidence.spelling_of)
    == evidence.sure_words(parse(source)).map(evidence.spelling_of)
}
