import ../helpers { picked, typed_from }
import ./plain_text { plain_text }

fn read_out(source: Str) -> Text { plain_text(reading_version(notation.parse(source))) }

test "lines run together, until an empty or an indented one" {
  expect read_out("  Dear Tom,\n\nAll is  \nwell.\n  Write\nsoon.\n\n\n")
    == "Dear Tom,\n\nAll is well.\n\nWrite soon."
  expect read_out("") == "" and read_out(" \n ~all gone~") == ""
}

test "crossings-out go without leaving a hole, and additions come into the line" {
  expect read_out("I ~shall~ ^may^ come ~today~, wal~l~king") == "I may come, walking"
  expect read_out("I ~shall~^may^ come") == "I may come"
  expect read_out("one\n~a whole line~\ntwo") == "one two"
}

test "a guess reads as if what it replaces weren't there" {
  expect read_out("ho[m]⟪rn⟫e, ho[m]-\n⟪·⟫e") == "ho[m]e, ho[m]e"
}

test "so does one that was saved with all of its letters on the first of its lines" {
  expect read_out("my [mother]⟪bro⟫-\n⟪ther⟫ is well") == "my [mother] is well"
  expect read_out("[evening]⟪mor⟫-\n⟪ning⟫. Then") == "[evening]. Then"
  expect read_out("[evening]⟪mor⟫-\n  ⟪ning⟫\nand then") == "[evening] and then"
  expect read_out("[a]⟪·⟫-\n⟪·⟫-\n⟪·⟫\n\nb [c]⟪·⟫-\n⟪·⟫") == "[a]\n\nb [c]"
  expect read_out("my ~[mother]⟪bro⟫-\n⟪ther⟫~ son") == "my son"
  expect read_out("[ab]⟪·⟫-\n~x~-\n⟪·⟫ c") == "[ab] c" and read_out("[a]⟪·⟫~x~⟪·⟫ ;") == "[a] ;"
  expect read_out("we[l]⟪·⟫-\n⟪·⟫r<your>") == "we[l]- [you]r"
}

test "two lines that were seen apart stay so, even if a meaning between them is left out" {
  expect read_out("so [well-]⟪····⟫\n~yr~<your> son") == "so [well-] son"
  expect read_out("so,~a~<b-\n>[x]⟪B⟫") == "so, [x]"

  // These two are bugs that the README gives.
  expect read_out("[well-]⟪····⟫\n  ~yr~<your>") == "[well-]\n\n[your]"
  expect read_out("[well-]⟪····⟫\n~yr~<your>\nson") == "[well]son"
}

test "a hyphen that was supplied by hand still splits its word" {
  expect read_out("[hus-\nband] hus[-]\nband [5-\n6]") == "[husband] husband [5-6]"
}

test "a word that's split over two lines is mended" {
  expect read_out("to-\nmorrow, hus-\n  band, ho..-\n.e") == "tomorrow, husband, ho···e"
  expect read_out("well\\-\nknown") == "well-known"
}

test "two numbers aren't run into one" {
  expect read_out("in 5-\n6 days, 1846-\n47, 10\\-\n12lbs<pounds>")
    == "in 5-6 days, 1846-47, 10-12 [pound]s"
}

test "a supplied figure is mended as a letter is, unless the hyphen is escaped" {
  expect read_out("in 18-\n[47] or") == "in 18[47] or" and read_out("1846\\-\n[47]") == "1846-[47]"
}

test "only one hyphen, at the line's end, splits a word" {
  expect read_out("hus=\nband wea-\n-ther") == "hus= band wea- -ther"
}

test "a dash at the end of a line isn't taken for a split word" {
  expect read_out("Sir-\nI write -\nin haste-\n\nand so") == "Sir- I write - in haste-\n\nand so"
}

test "an abbreviation is spelled out, with the letters that aren't on the page in brackets" {
  expect read_out("recd<received> Yr<your> w^ch^<which>") == "rec[eive]d Y[ou]r w[hi]ch"
  expect read_out("(Mr.<Mister> &<and> Xmas<Christmas>)") == "(M[iste]r [and] [Christ]mas)"
  expect read_out("&c.<et cetera>") == "[et ]c[etera]"
}

test "an abbreviation doesn't swallow what comes before a sign that can't be a part of it" {
  expect read_out("Why?Yr<Your> Oh!yr<your> (so)yr<your>") == "Why?Y[ou]r Oh!y[ou]r (so)y[ou]r"
  expect read_out(`\[yr<your>\]yr<your> “so”yr<your>`) == "［y[ou]r］y[ou]r “so”y[ou]r"
}

test "nor what comes before an ellipsis, or any other kind of dash, bracket or quotation mark" {
  expect read_out("I wait…yr<your> Sir―yr<your> «yr<your>» „yr<your>“ ¿Ud<usted>?")
    == "I wait…y[ou]r Sir―y[ou]r «y[ou]r» „y[ou]r“ ¿U[ste]d?"
}

test "nor the word before a space, when a crossing-out leaves it starting with a stop" {
  expect read_out("my friend ~M~.D.<Doctor> Hale") == "my friend D[octor] Hale"
  expect read_out("the letter ~w~:ch<which> came") == "the letter [whi]ch came"
  expect read_out("it came ~today~. Yr<Your> ~son~:") == "it came. Y[ou]r:"
}

test "nor a word that ends the line before with a dash" {
  expect read_out("I am well-\nyr<your> son") == "I am well- y[ou]r son"
  expect read_out("I-\nwch<which> ····-\nyr<your>") == "I- w[hi]ch ····- y[ou]r"
  expect read_out("well-\n<your> well-\n  yr<your>") == "well- [your] well-\n\ny[ou]r"
  expect read_out("hus-\nband-\nyr<your> well-\nre-\ncd<received>")
    == "husband- y[ou]r well- rec[eive]d"
  expect read_out("10l-\nbs<pounds> R·-\ncd<received>") == "10l- [pound]s R·- [re]c[eive]d"

  // These are the rule's limits, and what the README says to type instead.
  expect read_out("you-\nyr<your> you\\-\nyr<your>") == "your you-y[ou]r"
  expect read_out("X-\nmas<Christmas> X<Christ>-\nmas") == "X- [Christ]mas [Christ]mas"
}

test "a split word is still mended if its meaning begins with it, or takes none of its letters" {
  expect read_out("Re-\ncd<received> Gov-\nt<Government> well\\-\nyr<your>")
    == "Rec[eive]d Gov[ernmen]t well-y[ou]r"
  expect read_out("\{R}[e]-\ncd<received> Gov-\nern-\nt<Government> 'Re-\ncd<received>")
    == "R\u{323}[e]c[eive]d Govern[men]t Rec[eive]d"
  expect read_out("5sh-\ngs<shillings> 1·-\ns<shillings> 2-\nnd<second> yr<your>-\nsn<son>")
    == "5 sh[illin]gs 1· s[hillings] [seco]nd y[ou]rs[o]n"
}

test "a meaning stands for the whole of its word, with any stops, slashes and colons" {
  expect read_out("P.S.<postscript> a/c<account> w:ch<which>") == "P[o]S[tscript] ac[count] w[hi]ch"
}

test "an amount is kept, and the meaning stands for the rest of the abbreviation" {
  expect read_out("I paid 5s<shillings> 6d<pence> for 10lbs<pounds> of tea")
    == "I paid 5 s[hillings] 6 [pence] for 10 [pound]s of tea"
  expect read_out("2½d<pence> 1,000lbs<pounds> 3yds<yards> 2oz.<ounces>")
    == "2½ [pence] 1,000 [pound]s 3 y[ar]ds 2 o[unces]"
  expect read_out("£5<five pounds> on the 2d<second>") == "£5 [five pounds] on the 2 [secon]d"
  expect read_out("~4~^5^s<shillings> ~3d~<pence> only") == "5 s[hillings] only"
}

test "an amount keeps its doubts, dots and brackets" {
  expect read_out(`{5}s<shillings> 1·s<shillings> 1[5]s<shillings>`)
    == "5\u{323} s[hillings] 1· s[hillings] 1[5] s[hillings]"
  expect read_out("1[0]d<pence> 1..d<pence>") == "1[0] [pence] 1·· [pence]"
}

test "a space parts an amount from a meaning that ends straight before it" {
  expect read_out("5s<shillings>6d<pence>") == "5 s[hillings] 6 [pence]"
  expect read_out("5s<shillings>[6]d<pence>") == "5 s[hillings] [6] [pence]"
  expect read_out("abt<about>£1,000<pounds>") == "ab[ou]t £1,000 [pounds]"
  expect read_out("5s<shillings>,6d<pence>") == "5 s[hillings],6 [pence]"
}

test "there's no amount if the meaning has the figures, or ends with the letters after them" {
  expect read_out("2nd<second> 21st.<twenty-first> 7ber<September> 5s<5 shillings>")
    == "[seco]nd [twenty-fir]st [Septem]ber 5[ ]s[hillings]"
  expect read_out("2ND<second> 2nd<second.> '47<1847>") == "[seco]ND [seco]nd[.] [18]47"
  expect read_out("ye<the>2nd<second>") == "[th]e[seco]nd"
}

test "the exceptions go by the whole meaning, even if it has a line break or two spaces" {
  expect read_out("21st<twenty\nfirst> 21st<twenty  first>") == "[twenty fir]st [twenty fir]st"
  expect read_out("5s<just\n5 shillings>") == "[just ]5[ ]s[hillings]"
}

test "an amount that comes near to either exception is kept" {
  expect read_out("12s<21 shillings> 11d<1 penny>") == "12 [21 ]s[hillings] 11 [1 penny]"
  expect read_out("5s.<shillings.> 5sh<shillings>") == "5 s[hillings]. 5 sh[illings]"
  expect read_out("1·th<tenth> 2's<two's>") == "1· t[ent]h 2 [two]'s"
}

test "a comma with a figure before it and exactly three after it is a part of its number" {
  expect read_out("1,000lbs<1,000 pounds> £1,000,000<1,000,000 pounds>")
    == "1,000[ pound]s 1,000,000[ pounds]"
  expect read_out("1,000lbs<pounds> May 1,2nd<second>") == "1,000 [pound]s May 1,[seco]nd"
  expect read_out("2,000lbs<1,000 pounds> 1,000th<thousandth>")
    == "2,000 [1,000 pound]s th[ousandth]"
  expect read_out("1,1847th<1847th> May,100th<hundredth>") == "1,1847th May,[hundred]th"
}

test "unread dots straight after a currency sign are an amount, whatever the meaning is" {
  expect read_out("I paid £··<pounds> 5s<shillings>") == "I paid £·· [pounds] 5 s[hillings]"
  expect read_out("$·<dollars> €..<euros> £·5<15 pounds>")
    == "$· [dollars] €·· [euros] £·5 [15 pounds]"
  expect read_out("£<pounds> ·r<your> £l·<pounds>") == "[pounds] [you]r [pounds]"
}

test "the limits of the rules are as the README gives them" {
  expect read_out("5weight<hundredweight> 5weight<5 hundredweight>")
    == "[hundred]weight 5[ hundred]weight"
  expect read_out("xijd<pence> xijd<xij pence>") == "[pence] xij[ pence]"
  expect read_out("··s<shillings> ··s<·· shillings>") == "s[hillings] ··[ ]s[hillings]"
  expect read_out("1·s<1 shilling> 1·s<shillings>") == "1[ ]s[hilling] 1· s[hillings]"
  expect read_out("10-12lbs<10-12 pounds> 10-12lbs<pounds>") == "10-1[0-1]2[ pound]s 10-12 [pound]s"
  expect read_out("1,000½lbs<1,000½ pounds> 1,000½lbs<pounds>")
    == "1,[1,]000½[ pound]s 1,000½ [pound]s"
  expect read_out("'yr<your> 'yr<'your>") == "y[ou]r 'y[ou]r"
  expect read_out("end.Yr<Your> end. Yr<Your>") == "Y[ou]r end. Y[ou]r"
  expect read_out("Mr.^s^ Hale") == "Mr·s Hale" and read_out(`Mr\.^s^ Hale`) == "Mr.s Hale"
  expect read_out("a, ~b~, c") == "a,, c" and read_out("yt<that>") == "t[hat]"
}

test "a crossed-out abbreviation takes its meaning with it" {
  expect read_out("I ~recd~<received> ~yr<your>~ got it") == "I got it"
  expect read_out("rec~t~d<received> yr~s~<your>") == "rec[eive]d y[ou]r"
}

test "so does a crossed-out sum, even straight after another meaning" {
  expect read_out("5s<shillings>~6d~<pence> only") == "5 s[hillings] only"
  expect read_out("abt<about>~£6~<pounds>^£7^<pounds>") == "ab[ou]t £7 [pounds]"
  expect read_out("5s<shillings>1~6d~<penny>") == "5 s[hillings] 1 [penny]"
}

test "so does any other abbreviation there, and one whose full stop wasn't crossed out" {
  expect [read_out("yr<your>~recd~<received> kind"), read_out("I wrote ~inst~.<instant> Then")]
    == ["y[ou]r kind", "I wrote. Then"]
}

test "guesses keep their brackets, doubts their dots, and gaps stay gaps" {
  expect read_out(`ho[us]e [my dear] {a}nd l.tter`) == "ho[us]e [my dear] a\u{323}nd l·tter"
  expect read_out("to[mo]-\n[r]row r[e]cd<received>") == "to[mor]row r[e]c[eive]d"
}

test "anything that can be typed can be read" (source: Text) {
  version = reading_version(notation.parse(source))
  expect version.lines().all(line => line.all(run => not run.is_crossed and not run.is_added))
}

// What's typed, and how it reads.
const phrases: List<(Text, Text)> = [
  ("dear", "dear"),
  ("Mr.", "Mr."),
  ("5/-,", "5/-,"),
  ("recd<received>", "rec[eive]d"),
  ("w^ch^<which>,", "w[hi]ch,"),
  ("(yr<your>)", "(y[ou]r)"),
  ("well-recd<received>", "well-rec[eive]d"),
  ("re-\ncd<received>", "rec[eive]d"),
  ("oth<of the>", "o[f ]th[e]"),
  ("5s<shillings>6d<pence>", "5 s[hillings] 6 [pence]"),
  ("£2.10s<shillings>", "£2.10 s[hillings]"),
  ("10-\nlbs<pounds>", "10 [pound]s"),
  ("2^nd^<second>", "[seco]nd"),
  ("~old~^new^", "new"),
  ("ho[m]⟪rn⟫e", "ho[m]e"),
  ("so ~yr~<your>", "so"),
  ("so ~a b~", "so"),
  ("so…yr<your>", "so…y[ou]r"),
  ("~w~:ch<which>", "[whi]ch"),
  ("~M~.~S~D.<Doctor>", "D[octor]"),
  ("~4~.30m<minutes>", ".30 m[inutes]"),
  ("<, and>", "[, and]"),
]

const gaps: List<Text> = [" ", "  ", "\n", " ~x~ ", "~ x ~"]

test "each word reads as it would alone, whatever is abbreviated round it" (picks: List<(u8, u8)>) {
  var source = "", expected = List<Text>()
  for (pick, gap) in picks {
    (typed, reading) = picked(phrases, pick)
    source.add(typed + picked(gaps, gap))
    expected.push(reading)
  }

  expect read_out(source) == expected.join(" ")
}

// No meaning here ends with two letters that could follow a figure, and only a 9 is ever crossed
// out or replaced.
const sums: List<Text> = [
  "1",
  "2",
  "½",
  `{3}`,
  "[4]",
  "^5^",
  "[6]⟪9⟫",
  "~9~",
  "·",
  "s",
  "lb",
  "£",
  ".",
  ",",
  "/",
  " ",
  "\n",
  "-\n",
  "<pence>",
  "<pounds>",
  "<old\npence>",
]

fn figures_in(text: Str) -> List<Char> { text.chars.list().filter(char => char is '0'..='9' | '½') }

test "the figures that stand are all read, in order, wherever the meanings are" (picks: List<u8>) {
  source = typed_from(sums, picks)
  expect figures_in(read_out(source)) == figures_in(source.replace("9", ""))
}

fn numbers_in(text: Str) -> List<Text> {
  unicode
    .split_where(text, char => char is not '0'..='9' | '½')
    .filter(it => not it.is_empty())
    .map(it => Text(it))
}

test "each number is read as it was written, however the lines fall" (picks: List<u8>) {
  figures_and_breaks: List<Text> = [
    "1",
    "2",
    "½",
    "a",
    " ",
    "\n",
    "-",
    "-\n",
    "- \n ",
    `\-`,
    ",",
    "/",
  ]
  source = typed_from(figures_and_breaks, picks)
  expect numbers_in(read_out(source)) == numbers_in(source)
}

const amount_pieces: List<Text> = [
  "1",
  "¾",
  "⅛",
  `{3}`,
  "[4]",
  "^5^",
  "[6]⟪·⟫",
  "7·",
  "£2",
  "/8",
  "l:1",
]

const units: List<Text> = ["s<shillings>", "^d^<pence>", "oz.<ounces>", `{lb}s<pounds>`, "<yards>"]

test "an amount and its unit read as each would alone" (first: u8, more: List<u8>, pick: u8) {
  amount = picked(amount_pieces, first) + typed_from(amount_pieces, more)
  unit = picked(units, pick)
  reading = "{read_out(amount)} {read_out(unit)}"
  expect read_out(amount + unit) == reading
  expect read_out("abt<about>" + amount + unit) == "ab[ou]t " + reading
}

test "an unread sum and its unit read as each would alone, whatever the meaning" (
  sign: u8,
  dots: u8,
  more: List<u8>,
  pick: u8,
) {
  amount = picked(["£", "$", "€", "¥", "₹", `{£}`, "[£]", "abt£", "5s£"], sign)
    + picked(["·", "···", "..", "^·^", "~5~·", "·-\n·"], dots)
    + typed_from(amount_pieces, more.first_items(2))
  unit = picked(units.list() + ["<£1 5s>", "s<¾ 1 shillings>", "th<tenth>"], pick)
  reading = "{read_out(amount)} {read_out(unit)}"
  expect read_out(amount + unit) == reading
  expect read_out("abt<about>" + amount + unit) == "ab[ou]t " + reading
}

const marked_figures: List<Text> = ["1", "0", `{3}`, "[4]", "^5^", "[6]⟪·⟫", "~9~7"]

test "a number that its meaning repeats is read once, however it's grouped" (
  groups: List<(u8, u8)>,
) {
  // `number` is the last of the numbers that the commas leave.
  var typed = "2", number = "2"
  for (size, pick) in groups {
    picks = List.filled_by([3, 3, 3, 1, 2, 4][size % 6], i => u8.wrap(pick + i))
    group = typed_from(marked_figures, picks)
    figures = notation.text_of(figures_in(group.replace("9", "")))
    typed.add(",{group}")
    number = if picks.size == 3 { "{number},{figures}" } else { figures }
  }

  expect read_out("{typed}lbs<{number} pounds>") == read_out("{typed}[ pound]s")
}

test "sums that run together read as if the crossed-out ones weren't there" (
  picks: List<(u8, u8, Bool)>,
) {
  var source = "", standing = ""
  for (amount, unit, is_crossed) in picks {
    sum = picked(amount_pieces, amount) + picked(units, unit)
    source.add(if is_crossed { "~" + sum.replace("<", "~<") } else { sum })
    if not is_crossed { standing.add(sum) }
  }

  expect read_out(source) == read_out(standing)
}

const short_words: List<(Text, Text)> = [
  ("Yr", "<Your>"),
  ("W^ch^", "<Which>"),
  ("&", "<and>"),
  (`R·{c}[d]`, "<Received>"),
  ("Mr", ".<Mister>"),
  ("No", ":<Number>"),
  ("5s", "<shillings>"),
]

test "a meaning changes nothing once its abbreviation is crossed out, wherever that is" (
  picks: List<(u8, u8, Bool)>,
) {
  var source = "", unexplained = ""
  for (pick, gap, is_crossed) in picks {
    (word, rest) = picked(short_words, pick)
    before = picked(["", " ", "\n", ", ", " so "], gap)
    source.add(if is_crossed { "{before}~{word}~{rest}" } else { before + word + rest })
    unexplained.add(
      if is_crossed { "{before}~{word}~{rest.cut('<').0}" } else { before + word + rest }
    )
  }

  expect read_out(source) == read_out(unexplained)
}

test "a meaning reads the same, however its words are spaced" (
  pick: u8,
  first: u8,
  more: List<(u8, u8)>,
) {
  words: List<Text> = ["twenty", "first", "21", "of", "the", "shillings,"]
  var spaced = picked(words, first), plain = copy spaced
  for (gap, word) in more {
    spaced.add(picked(gaps, gap) + picked(words, word))
    plain.add(" " + picked(words, word))
  }

  short = picked(["21st", "21s", "oth", "&"], pick)
  expect read_out("a {short}<{spaced}> b") == read_out("a {short}<{plain}> b")
}

// What may end a line before a hyphen, and the letters that it stands for.
const first_parts: List<(Text, Text)> = [
  ("re", "re"),
  ("c", "c"),
  (`{r}[e]`, "re"),
  ("[R]⟪·⟫^e^", "re"),
  ("r~x~e", "re"),
  ("r·", "r?"),
  ("··", "??"),
  ("well", "well"),
  ("we'll", "we'll"),
  ("rc", "rc"),
]

test "a meaning takes in just the earlier lines that it begins with" (
  first: u8,
  more: List<u8>,
  gap: u8,
  pick: u8,
) {
  lines = ([first].list() + more).map(it => picked(first_parts, it))
  hyphen = picked(["-\n", "- \n", "-\n  ", "-\n~x~ ", "~x~-\n"], gap)
  meaning = picked(["Received", "rerecord", "welled", "r·d", "the record"], pick)
  short = "d<{meaning}>"

  var kept = 0
  while not meaning.lower_ascii().starts_with(lines[kept..].map(it => it.1).join("")) { kept += 1 }

  // The rest reads as it would before a capital.
  before = lines[..kept].map(it => it.0 + hyphen).join("")
  expect read_out("so " + lines.map(it => it.0 + hyphen).join("") + short)
    == read_out("so {before}Z").trim_suffix("Z")
      + read_out(lines[kept..].map(it => it.0).join("") + short)
}
