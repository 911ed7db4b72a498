import ../abbreviating/button
import ../abbreviating/meanings
import ../helpers { picked, typed_from, with_caret, without_caret }
import ../letters/letter { Letter }
import ../text/marking { pen_at }
import ../text/marks { Mark }
import ../text/notation { parse }
import ../text/pairing { stray_signs }
import ../text/rewording { reworded }
import ../versions/exports { Kind }
import ../versions/plain_text { plain_text }
import ./changes
import ./evidence { Sighting }
import ./queries

fn first_open_word(source: Str) -> Word? {
  words.words_of(traces_of(parse(source))).first_where(word => not word.is_certain())
}

fn guessed(source: Str, typed: Str) -> Text? {
  word = try first_open_word(source)
  wanted = with_guess(parse(source), word, try own_guess(word, typed))
  after = reworded(source, wanted)
  if after is none and pairing.strays(source).is_empty() { panic("refused") }
  after
}

fn taken_back(source: Str) -> Text? {
  reworded(source, without_guess(parse(source), try first_open_word(source)))
}

fn cased(source: Str, spelling: Str) -> Text {
  notation.text_of(cased_like(first_open_word(source) else panic("no word"), spelling.chars.list()))
}

test "only the letters that were missing are bracketed" {
  expect guessed("Our ho..e, and", "house") == "Our ho[us]e, and"
  expect guessed("Our .o..e.", "house") == "Our [h]o[us]e."
  expect guessed(`ho{rn}e`, "home") == "ho[m]⟪rn⟫e"
}

test "a doubtful letter that the guess agrees with stays doubtful" {
  expect guessed(`h{o}.{se}`, "house") == `h{o}[u]{se}`
  expect guessed(`{horne}`, "home") == `{ho}[m]⟪rn⟫{e}`
}

test "a guess keeps the line break, the crossing-out and the spelling round it" {
  expect guessed("to..-\n.row", "tomorrow") == "to[mo]-\n[r]row"
  expect guessed("~ſ..n~^soon^", "seen") == "~ſ[ee]n~^soon^"
}

test "a full stop before a guess stays a full stop" {
  expect guessed(`Mr.{B}ale`, "Hale") == `Mr\.[H]⟪B⟫ale`
}

test "and a meaning beside it stays as it was typed" {
  expect guessed(`yr<y..r>,Mr.{B}ale`, "Hale") == `yr<y..r>,Mr\.[H]⟪B⟫ale`
  expect guessed(`yr<your~s~>{B}ale`, "Hale") == "yr<your~s~>[H]⟪B⟫ale"
}

test "one guess takes the place of another" { expect guessed("ho[rs]e", "house") == "ho[us]e" }

test "the transcriber's own word may be any length, but has to keep the certain letters" {
  expect guessed("h.e", "handsome") == "h[andsom]⟪·⟫e"
    and guessed("....", " my dear one ") == "[my dear one]⟪····⟫"
  expect guessed("ho..e", "mouse") is none and guessed("ho..e", "hoe") is none
  expect guessed("ho..e", "ho]se") is none and guessed("...", "") is none
}

test "a fraction can be guessed, as any other figure can" {
  expect guessed("2·d<pence>", "2½d") == "2[½]d<pence>" and guessed("2·d", "27d") == "2[7]d"
  expect guessed("1·½d", "12½d") == "1[2]½d" and guessed(`2{½}d`, "2¼d") == "2[¼]⟪½⟫d"
}

test "a word that can't fit is refused at once, however many gaps there are" {
  expect guessed(".a".repeat(15) + "b", "a".repeat(40)) is none
}

test "a guess that's taken back leaves dots" {
  expect taken_back("ho[us]e ho[m]e") == "ho··e ho[m]e"
  expect taken_back("hous[e].") == "hous·."
}

test "a guess that's edited by hand still stands for what follows it" {
  expect taken_back("ho[nest]⟪·n⟫e") == `ho·{n}e` and taken_back("ho[]⟪·n⟫e") == `ho·{n}e`
  expect guessed("ho[nest]⟪··⟫e", "house") == "ho[us]e"
}

test "letters that one guessed letter replaces each go back to their own place" {
  expect guessed("ho·-\n·e", "home") == "ho[m]-\n⟪·⟫e"
  expect taken_back("ho[m]-\n⟪·⟫e") == "ho·-\n·e"
  expect guessed("ho·^·^e", "home") == "ho[m]⟪·^·⟫^e"
}

test "a note or a page turn stays between the letters that it was typed between" {
  expect guessed("ho.|blot|.e", "horse") == "ho[r|blot|s]e"
  expect guessed("ho.|blot|.e", "home") == "ho[m]⟪·|blot|·⟫e"
  expect guessed("ho|a|..|b|e|c|", "home") == "ho|a|[m]⟪··⟫|b|e|c|"
  expect guessed("ho·-\n # \n |a ..|\n.e", "horse") == "ho[r]-\n # \n |a ..|\n[s]e"
  expect guessed("ho·-\n|a| # |b|\n.e", "horse") == "ho[r]-\n|a| # |b|\n[s]e"
  expect guessed("[m]o|a|⟪·⟫ b", "mom") == "[m]o|a|[m] b"
  expect guessed("[a]⟪·⟫o|a|[b]⟪··⟫", "aomm") == "[a]o|a|[mm]"
  expect taken_back("ho[r|blot|s]e") == "ho·|blot|·e"
  expect taken_back("ho[m|a|m]|b|⟪·|c|·⟫e") == "ho|a||b|·|c|·e"
}

test "a guess takes no note into a crossing-out, or out of one" {
  expect guessed("ho.~|a|~.e", "horse") == "ho[r~|a|~s]e"
  expect guessed("~ho..~|a| b", "home") == "~ho[me]~|a| b"
  expect guessed("~ho..|a|~ b", "home") == "~ho[me]|a|~ b"
}

test "a suggestion takes its capitals from the page where it can" {
  expect cased("HO..E", "house") == "HOUSE" and cased("Lo..on", "LONDON") == "London"
  expect cased(".ondon", "London") == "London" and cased(`{N}ouse`, "house") == "House"
  expect cased(`{n}ouse`, "House") == "house"
}

test "a change of case never makes a letter into another" {
  expect cased("K·RK", "kırk") == "KıRK" and cased("k.rk", "KİRK") == "kİrk"
}

const pieces: List<Text> = ["m", "r", "n", "M", ".", "·", " ", "-\n", "~", "\{", "}", "[", "]"]

test "whatever is guessed, the letter offers no more evidence than before" (
  picks: List<u8>,
  letters: List<u8>,
) {
  source = typed_from(pieces, picks.first_items(12))
  typed = typed_from(pieces[..4], letters.first_items(6))
  after = guessed(source, typed) else return
  expect evidence.sure_words(parse(after)).map(evidence.spelling_of)
    == evidence.sure_words(parse(source)).map(evidence.spelling_of)
}

const scraps: List<Text> = [
  "o",
  "M",
  "..",
  "·",
  ".",
  `{rn}`,
  `{M}`,
  `{'}`,
  `{a.}`,
  "[e]",
  "[a.]",
  "~·~",
  "~[e]~",
  "~,~",
  "~ ~",
  "⟪·⟫",
  "-",
  `~{n}~`,
  "^·^",
  "<a>",
  "-\n",
  "'",
  " ",
  "\\",
  "|n.|",
  `~|\|[|~`,
  "-\n#\n",
  "-\n|a| # |b|\n",
  "\n|n|\n",
  "\n#",
]

const fillings: List<Text> = ["m", "", "rn", "M", "n", "a b-c", "'", "andsom"]

fn words_in(source: Str) -> List<Word> { words.words_of(traces_of(parse(source))) }

fn versions(source: Str) -> List<Text> {
  Kind.all.map(kind => plain_text(kind.of_letter(notation.parse_with_asides(source))))
}

// A spelling that keeps the certain letters, with anything or nothing for each of the others.
fn spelled(word: Word, picks: [u8; 4]) -> Text {
  var spelling = ""
  for i, seen in word.seen() {
    match seen {
      :certain(char) => spelling.push_char(char)
      else => spelling.add(picked(fillings, picks[i % 4]))
    }
  }

  spelling
}

// What the tray does to the uncertain word of that number. With no guess, it takes one back.
fn tried_in_tray(source: Str, number: Int, guess: Guess?) -> Text? {
  glyphs = parse(source)
  query = queries.queries_in(glyphs, words_in(source))[number]
  wanted = if guess is some(made) {
    with_guess(glyphs, query.word, made)
  } else {
    without_guess(glyphs, query.word)
  }

  changes.with_guess_changed(source, query, wanted, 0)?.text
}

// The same, where nothing but a stray mark is a reason to refuse.
fn in_tray(source: Str, number: Int, guess: Guess?) -> Text? {
  after = tried_in_tray(source, number, guess)
  if after is none and pairing.strays(source).is_empty() { panic("refused") }
  after
}

test "no guess changes what was seen, and each can be changed or taken back without a trace" (
  picks: List<u8>,
  first: [u8; 4],
  second: [u8; 4],
) {
  source = typed_from(scraps, picks.first_items(10))
  for number, word in words_in(source).filter(word => not word.is_certain()) {
    once =
      in_tray(source, number, own_guess(word, spelled(word, first)) else continue) else continue
    expect words_in(once) == words_in(source)

    // A guess that was typed by hand goes too.
    is_untouched = not source.has('[')
    before = if is_untouched { source } else { in_tray(source, number, none) else continue }
    expect versions(in_tray(once, number, none) else continue) == versions(before)

    other = own_guess(word, spelled(word, second)) else continue
    changed = in_tray(once, number, other) else continue
    expect versions(changed) == versions(in_tray(source, number, other) else continue)
  }
}

fn unmarked(text: Str) -> Text {
  text.replace("[", "").replace("]", "").replace("\u{323}", "")
}

test "a guess at a split word reads whole, and has letters on both lines" {
  (source, typed, copied, reading) = each(
    ("my \{bro}-\n\{ther} is well", "mother", "my mo-\nther is well", "my mother is well"),
    ("my gr..-\n.. is well", "grandmother", "my grandmo-\nther is well", "my grandmother is well"),
    ("a wa\{rr}-\n\{n} day", "warm", "a war-\nm day", "a warm day"),
    ("this \{mor}-\n\{ning}. Then", "evening", "this eve-\nning. Then", "this evening. Then"),
    ("this \{mor}-\n\{ning}\nand", "evening", "this eve-\nning\nand", "this evening and"),
    ("in 18-\n·· or", "1847", "in 18-\n47 or", "in 1847 or"),
    ("o-\n·er it", "o'er", "o-\n'er it", "o'er it"),
  )

  after = guessed(source, typed) else panic("refused")
  expect versions(after).map(unmarked) == [copied, reading]
  expect versions(taken_back(after) else panic("refused")) == versions(source)
}

test "one that can't leave a letter on each line is refused" {
  expect guessed("\{r}-\n\{n}", "m") is none and guessed("·-\n·-\n·", "ab") is none
  expect guessed("·-\n·", "a-") is none and guessed("far\{r}-\n\{n}", "farm") is none
}

test "an uncertain word on several lines takes any guess that has a letter for each" (
  widths: List<u8>,
  length: u8,
) {
  lines = widths.first_items(4).map(width => ["·", "···", `{rn}`, `{n}`][width % 4])
  typed = "manoeuvring"[..length % 11 + 1]
  if lines.is_empty() { return }
  expect (guessed(lines.join("-\n"), typed) is not none) == (typed.size >= lines.size)
}

test "a guess doesn't join its word to the one before or after it" {
  (source, typed, reading) = each(
    ("Sir-\n\{I} write", "J", "Sir- [J] write"),
    ("5-\n\{6} days", "b", "5-[b] days"),
    ("so ····\nsoon", "well-", "so [well-] soon"),
    ("so wel·\nsoon", "wel-", "so wel[-] soon"),
    ("wal~··~k", "a b", "walk"),
  )

  expect versions(guessed(source, typed) else panic("refused"))[1] == reading
}

// Each word as the line-for-line copy shows it, in small letters and without brackets.
fn shown_words(source: Str) -> List<Text> {
  glyphs = parse(source)
  words_in(source).map(word => {
    shown = word.glyphs(glyphs).filter(glyph => not glyph.is_replaced())
    notation.text_of(shown.map(glyph => folded(glyph.char())))
  })
}

test "the text that's written back shows the chosen word, and every other as it was" (
  picks: List<u8>,
  letters: [u8; 4],
) {
  source = typed_from(scraps + ["[m]⟪rn⟫"], picks.first_items(10))
  var number = -1
  for at, word in words_in(source) {
    if word.is_certain() { continue }
    number += 1
    guess = own_guess(word, spelled(word, letters)) else continue
    after = in_tray(source, number, guess) else continue

    var expected = shown_words(source)
    expected[at] = notation.text_of(guess.spelling.map(folded))
    expect shown_words(after) == expected

    expected[at] = notation.text_of(word.seen().map(seen => folded(seen.char() else '·')))
    expect shown_words(in_tray(after, number, none) else continue) == expected
  }
}

const split_scraps: List<Text> = [
  "o", "M", "5", "·", "··", `{rn}`, `{M}`, `{5}`, "[e]", "'", "^·^", "~·~", "~·-\n·~", "-\n", "-\n",
  "-\n", "- \n  ", "\\-\n", "-\n#\n", " ", "\n", "\n\n", ". ", ", ", "-", "|n|",
]

const odd_letters: List<Text> = ["m", "", "", "andsom", "M", "7", "a b", "-", "'"]

// A character of a version, in folded form, and whether it's a part of the word that's guessed at.
data Shown { char: Char, is_own: Bool }

fn shown_in(kind: Kind, source: Str, number: Int) -> List<Shown> {
  glyphs = parse(source)
  query = queries.queries_in(glyphs, words_in(source))[number]
  own = query.word.glyphs(glyphs)

  // The reading version puts a note that's inside the word at the first gap, wherever that is.
  typed = notation.parse_with_asides(source).filter(glyph => {
    kind is :faithful or glyph.is_writers() or not (query.start < glyph.token.at < query.end)
  })

  kind.of_letter(typed).glyphs().map(glyph => Shown {
    char: folded(glyph.char()),
    is_own: own.any(it => it.token == glyph.token),
  })
}

fn said(shown: [Shown]) -> Text { notation.text_of(shown.map(it => it.char)) }

// The reading version before the word, from its first letter to its last, and after it.
fn read_round(source: Str, number: Int) -> (Text, Text, Text) {
  shown = shown_in(:reading, source, number)
  first = shown.find_where(it => it.is_own) else return (said(shown), "", "")
  end = (shown.find_last_where(it => it.is_own) else first) + 1
  (said(shown[..first]), said(shown[first..end]), said(shown[end..]))
}

// Each line of the copy without the word, and whether it had a letter of it, if that's split.
fn copied_round(source: Str, number: Int) -> List<(Text, Bool)> {
  lines =
    shown_in(:faithful, source, number).split_where(it => it.char == '\n').map(it => it.list())
  is_split = lines.count(line => line.any(it => it.is_own)) > 1
  lines.map(line => {
    has_letter = line.any(it => it.is_own and (it.char == '·' or notation.can_be_in_word(it.char)))
    (said(line.filter(it => not it.is_own)), is_split and has_letter)
  })
}

test "a guess reads whole, keeps to its lines, and changes nothing round it in either version" (
  picks: List<u8>,
  letters: [u8; 4],
) {
  source = typed_from(split_scraps, picks.first_items(8))
  for number, word in words_in(source).filter(word => not word.is_certain()) {
    typed = List.filled_by(word.places.size, i => match word.places[i].seen {
      :certain(char) => "{char}"
      else => picked(odd_letters, letters[i % 4])
    })

    // A guess that was saved earlier may have any of its lines empty.
    spelling = typed.join("").trim().chars.list()
    key = spelling.map(folded)
    saved = Guess { spelling, steps: fit.any_fit(word.seen(), key) else continue }
    new = own_guess(word, typed.join(""))

    (before, seen, rest) = read_round(source, number)
    for guess in [some(saved), new].filter_map(it => it) {
      after = in_tray(source, number, guess) else panic("refused")

      now = read_round(after, number)

      // A word that a crossing-out parted on the page may read in parts, with a note between them.
      if not seen.contains("⟨") { expect (now.0, now.2) == (before, rest) }
      is_whole = not word.is_crossed and not seen.chars.any(char => char == '-' or char.is_space())
      if is_whole { expect now.1 == notation.text_of(key) }
    }

    after = in_tray(source, number, new else continue) else panic("refused")
    expect copied_round(after, number) == copied_round(source, number)
  }
}

const loose_signs: List<Text> = ["~", "^", "\{", "}", "[", "]", "<", ">", "⟪", "⟫", "|"]

fn evidence_in(text: Str) -> List<Sighting> { evidence.sightings_in(Letter { id: "a", text }) }

test "however badly a letter is typed, the tray changes none of its words, evidence or strays" (
  picks: List<u8>,
  letters: [u8; 4],
) {
  kinds = scraps + loose_signs
  source = "a " + typed_from(kinds, picks.first_items(8))
  for number, word in words_in(source).filter(word => not word.is_certain()) {
    for guess in [none, own_guess(word, spelled(word, letters))] {
      after = tried_in_tray(source, number, guess) else continue
      expect evidence_in(after) == evidence_in(source)
      expect words_in(after) == words_in(source)
      expect stray_signs(after) == stray_signs(source)
    }
  }
}

test "a guess is refused if it would mend a stray mark, but not for one that it leaves" {
  guess = own_guess(first_open_word("ho..") else panic("no word"), "home")
  expect tried_in_tray("~a ho..", 0, guess) is none
  expect tried_in_tray("~a ho.. b", 0, guess) == "~a ho[me] b"
}

const short_scraps: List<Text> = [
  "a", "a", "1", "·", "·", `{a}`, `{B}`, `{'}`, "[a]", "[1]⟪a⟫", "~·~", ".", ":", ",", ",000", " ",
  "-\n", "<am>", "<am>", "<one.>", "<a..>", "<a~n~>",
]

const guessed_letters: List<Text> = ["a", "1", "A", "aa", "a a", "a-"]

// A letter that has given most of the short abbreviations a meaning of their own.
fn teacher() -> Letter {
  forms = "a aa aaa 1 a1 1a a. a.a a:a 000 000a 1,000 1,000a a,000 · a· ·a B aB a' a.B".split(' ')
  Letter { id: "other", text: forms.list().map(form => "{form}<a{form.size}{form[0]}>").join(" ") }
}

// The meanings that the text gives, and then those that a press fills in before each thing that was
// seen, and at the end.
fn remembered(source: Str) -> List<Text> {
  carets = parse(source).filter(glyph => not glyph.is_replacement()).map(glyph => glyph.token.at)
  given = meanings.counted_in(source).map(use => "{use.written}={use.meaning}")
  given + (carets + [source.size]).map(caret => {
    change = button.press(source, caret, [teacher()]) else return ""
    typed = change.text[..change.caret]
    if change.text.size > source.size + 2 { Text(typed.cut_last('<').1 else "") } else { "" }
  })
}

test "making, changing or taking back a guess changes no meaning that's given or filled in" (
  picks: List<u8>,
  first: u8,
  second: u8,
) {
  source = typed_from(short_scraps, picks.first_items(6))
  before = remembered(source)
  for number, word in words_in(source).filter(word => not word.is_certain()) {
    var text = copy source
    for pick in [first, second] {
      letters = picked(guessed_letters, pick)
      spelling = word.seen().map(it => if it is :certain(char) { "{char}" } else { letters })
      text = in_tray(text, number, own_guess(word, spelling.join(""))) else panic("refused")
      expect remembered(text) == before
    }

    expect remembered(in_tray(text, number, none) else panic("refused")) == before
  }
}

fn caret_after_guess(shown: Str, typed: Str) -> Text {
  (source, selection) = without_caret(shown)
  query = queries.queries_in(parse(source), words_in(source))
      .first_where(it => it.word.places.size > 1)
    else panic("no word")
  guess = own_guess(query.word, typed) else panic("it doesn't fit")
  wanted = with_guess(parse(source), query.word, guess)
  with_caret(changes.with_guess_changed(source, query, wanted, selection.end) else panic("refused"))
}

test "the caret leaves a mark that no longer reaches the word's end, and passes a meaning" {
  (before, after) = each(
    (`{a ho..e*} b`, `{a ho}[m]⟪··⟫{e*} b`),
    (`{a ho..*} b`, `{a ho}[me]* b`),
    ("^h*^o.. b", "^h^o[me]* b"),
    ("^~ho..~*^ b", "^~ho[me]~*^ b"),
    ("ho[p*e] b", "ho[me]* b"),
    ("*ho..<house> b", "ho[me]<house>* b"),
    ("ho..*<house> b", "ho[me]<house>* b"),
    ("ho..<*> b", "ho[me]<*> b"),
  )

  expect caret_after_guess(before, "home") == after
}

const nestings: List<(Text, Text)> = [
  ("", ""),
  ("~", "~"),
  ("^", "^"),
  ("\{", "}"),
  ("~a ", " b~"),
  ("", "|n|"),
  ("", "^^"),
  ("", "~b~"),
]

test "after a guess, the caret is in the marks that it was in, and ready to step out of them" (
  layers: List<u8>,
  kind: u8,
  ending: u8,
) {
  var source = picked(["ho..e", "ho..", "·ome", "ho[p]e", "ho[p]⟪··⟫", "a.\{Bc}"], kind)
    + picked(["", "", "<>", "<home>"], ending)
  for pick in Set.of(layers.first_items(3).map(it => it % nestings.size)) {
    source = nestings[pick].0 + source + nestings[pick].1
  }

  source += picked(["", " a", "<home> a", ",~a.~"], ending / 4)
  glyphs = parse(source)
  query = queries.queries_in(glyphs, words_in(source)).last_where(it => it.word.places.size > 1)
    else return
  guess = own_guess(query.word, each("home", "me", "homeb")) else return
  wanted = with_guess(glyphs, query.word, guess)
  last = query.word.glyphs(wanted).last() else panic("an empty word")
  if not pairing.strays(source).is_empty() { return }

  for caret in notation.typed_in(source).map(token => token.end()).filter(it => it > query.start) {
    change = changes.with_guess_changed(source, query, wanted, caret) else panic("refused")
    (was, now) = (pen_at(source, caret), pen_at(change.text, change.caret))
    expect now.is_meaning == (was.is_meaning and caret >= query.end)
    expect not (now.is_supplied or now.is_seen)
    for mark in [Mark.crossed, Mark.added, Mark.doubtful] {
      if was.has(mark) and last.pen.has(mark) { expect now.has(mark) }
      if caret >= query.end and mark is not :doubtful { expect now.has(mark) == was.has(mark) }
    }

    // The buttons step out of a mark only if its sign comes next.
    for sign in ["~", "^", ">"] {
      is_at_end = caret >= query.end and not (was.is_supplied or was.is_seen or was.is_doubtful)
      if is_at_end and source[caret..].starts_with(sign) {
        expect change.text[change.caret..].starts_with(sign)
      }
    }
  }
}
