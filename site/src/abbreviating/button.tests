import ../helpers { picked, typed_from, with_caret, without_caret }
import ../text/notation { parse_with_asides }
import ../versions/exports { Kind }
import ../versions/faithful { faithful_copy }
import ../versions/plain_text { plain_text }

// A press that's refused leaves the text as it was shown.
fn pressed(shown: Str, other_texts: [Text]) -> Text {
  (source, selection) = without_caret(shown)
  others = other_texts.map(text => Letter { id: "other", text })
  with_caret(press(source, selection.end, others) else return shown)
}

test "a meaning from another letter is filled in, and a second press steps out" {
  other: Text = "I recd<received> yr<your> note"
  expect pressed("and yr", [other]) == "and yr<your*>"
  expect pressed("and yr<your*>", [other]) == "and yr<your>*"
  expect pressed("é y*r, é", [other]) == "é yr<your*>, é"
  expect pressed("and Yr", [other]) == "and Yr<*>" and pressed("theyr", [other]) == "theyr<*>"
  expect pressed("yr ", [other]) == "yr <*>" and pressed("", [other]) == "<*>"
}

test "so is one from anywhere in this letter" {
  expect pressed("wch<which> and wch", []) == "wch<which> and wch<which*>"
  expect pressed("wch* and\n#\nwch<which>", []) == "wch<which*> and\n#\nwch<which>"
  expect pressed("and yr", []) == "and yr<*>"
}

test "it's the commonest in all of them, unless that's a tie" {
  other: Text = "ye<the> ye<you> ye<> ~ye<you>~"
  expect pressed("ye", [other]) == "ye<*>"
  expect pressed("ye<the> dog and ye", [other]) == "ye<the> dog and ye<the*>"
  expect pressed("ye<yea> ye", [other, "ye<y|a|ou>"]) == "ye<yea> ye<you*>"
  expect pressed("ye", ["ye<a> ye<b> ye<b>", "ye<c> ye<c>"]) == "ye<*>"
  expect pressed("yr", ["yr<your> yr<Your>"]) == "yr<*>"
}

test "capitals, figures and stops matter, and additions and notes don't" {
  other: Text = "M^r^<Mister> paid 5s<shillings>, w:ch|faint|<which>"
  expect ["Mr", "5s", "w:ch"].map(text => pressed(text, [other]))
    == ["Mr<Mister*>", "5s<shillings*>", "w:ch<which*>"]
  expect ["7s", "wch", "Mr.", "mr"].map(text => pressed(text, [other]))
    == ["7s<*>", "wch<*>", "Mr.<*>", "mr<*>"]

  expect pressed("M|a|^r^", [other]) == "M|a|^r^<Mister*>"
  marked = each(`{M}|a|^r^`, "M[r]⟪·⟫", "dear ~Mr~", "dear ~w~:ch")
  expect pressed(marked, [other]) == "{marked}<*>"
}

const stopped: Text = "w:ch<which> w<with> P.S.<postscript> P<Peter> Mr.<Mister> yr<your>"

test "a meaning goes after the stops and colons inside its word" {
  expect ["*w:ch is", "P*.S. come", "at 9 a.*m. today", "£*2.10s"].map(it => pressed(it, [stopped]))
    == ["w:ch<which*> is", "P.S.<postscript*> come", "at 9 a.m.<*> today", "£2.10s<*>"]
}

test "a last stop is taken in if the caret follows it, or only that form has a meaning" {
  expect ["M*r. Hale", "y*r. Then", "yr.* Then", "D*r. Hale"].map(it => pressed(it, [stopped]))
    == ["Mr.<Mister*> Hale", "yr<your*>. Then", "yr.<*> Then", "Dr<*>. Hale"]
  expect pressed("M*r. Hale", ["Mr.<Mister> Mr<Master>"]) == "Mr<Master*>. Hale"
  expect pressed("*w:ch. Then", [stopped]) == "w:ch<which*>. Then"
  expect pressed("N*o: 5", ["No:<Number>"]) == "No<*>: 5"
}

test "the limits of the rules are as the README gives them" {
  expect pressed("at 5*.30. Then", []) == "at 5.30.<*> Then"
  for kind in Kind.all {
    expect plain_text(kind.of_letter(parse_with_asides("at 5.30.<> Then"))) == "at 5.30. Then"
  }

  expect pressed("12lbs", ["10-12lbs<10-12 pounds>"]) == "12lbs<10-12 pounds*>"
}

test "a word that has a meaning gets no second one, and the caret goes into that" {
  (before, after) = each(
    ("M*r.<Mister> Hale", "Mr.<*Mister> Hale"),
    ("a.*m.<ante meridiem>", "a.m.<*ante meridiem>"),
    ("N*o:<Number>", "No:<*Number>"),
    ("yr<your>* son", "yr<*your> son"),
    ("yr<your>.* Then", "yr<*your>. Then"),
    ("p<per>ha*ps", "p<*per>haps"),
    ("y*r~,~<your>", "yr~,~<*your>"),
    ("r*e-\n<received>", "re-\n<*received>"),
  )

  expect pressed(before, [stopped]) == after
}

test "an amount or a correction straight after a meaning is another word" {
  expect pressed("5s<shillings>6d", ["6d<pence>"]) == "5s<shillings>6d<pence*>"
  expect pressed("~ye~<the>^yr^", [stopped]) == "~ye~<the>^yr^<your*>"
}

test "a press does nothing where it would change the copy" {
  shown = each("a\n# |verso|*", "yr\\* son", "yr<your* son", "a.m<*>.")
  expect pressed(shown, [stopped]) == shown
}

test "a meaning that's there is never replaced, even an empty one" {
  other: Text = "I recd<received> yr<your> note"
  expect pressed("y*r<year> end", [other]) == "yr<*year> end"
  expect pressed("y*r<> end", [other]) == "yr<*> end"
  expect pressed("yr<year>", [other]) == "yr<*year>" and pressed("yr<", [other]) == "yr<>*"
  expect pressed("yr<year*\n", [other]) == "yr<year>*\n"
}

test "nor is it left with only a part of its abbreviation" {
  expect pressed("w*:ch<which>", ["w<with>"]) == "w:ch<*which>"
}

test "a word after a hyphen that ends a line goes by the rule for those" {
  expect pressed("well-\nyr", ["yr<your>"]) == "well-\nyr<your*>"
  expect pressed("yr", ["well-\nyr<your>"]) == "yr<your*>"
  expect pressed("re-\ncd", ["cd<could> re-\ncd<received>"]) == "re-\ncd<received*>"
  expect pressed("re-\ncd", ["cd<could> recd<received>"]) == "re-\ncd<received*>"
  expect pressed("cd", ["re-\ncd<received>"]) == "cd<*>"
  expect pressed("you-\nyr", ["yr<your>"]) == "you-\nyr<*>"
  expect pressed("X-\nmas", ["Xmas<Christmas>"]) == "X-\nmas<*>"
}

test "an abbreviation that isn't certain neither gives a meaning nor gets one" {
  other: Text = `yr<year> y[r]<your> y[r]⟪e⟫<your> y{r}<your>`
  expect pressed("yr", [other]) == "yr<year*>"
  for text in ["y[r]", `y{r}`, "y·"] { expect pressed(text, [other]) == "{text}<*>" }
  expect pressed("yr", ["[yr]<your>"]) == "yr<*>" and pressed("w..", ["w..<with>"]) == "w..<*>"
}

test "a meaning that isn't certain doesn't count, nor any in a letter with a stray mark" {
  expect pressed("yr", [each("yr<y..r>", `yr<y{ou}r>`, "yr<y[ou]r>", "yr<your> hous]e")]) == "yr<*>"
  expect pressed("yr<your> hous]e yr", []) == "yr<your> hous]e yr<*>"
  expect pressed("hous]e yr", ["yr<your>"]) == "hous]e yr<your*>"
}

test "nor does an abbreviation with a letter or a figure crossed out" {
  other: Text = "Mr<Mister> and Mrs<Mistress> paid 15s<15 shillings>"
  expect ["Mr~s~", "~1~5s", "M^r^"].map(text => pressed(text, [other]))
    == ["Mr~s~<*>", "~1~5s<*>", "M^r^<Mister*>"]
  expect pressed("Mrs", ["Mr~s~<Mister>"]) == "Mrs<*>"
}

test "a split abbreviation is the same as the whole one" {
  other: Text = "recd<received> cd<could> yr<your>"
  expect ["re-\ncd", "well-\nyr", "well-\nre-\ncd"].map(text => pressed(text, [other]))
    == ["re-\ncd<received*>", "well-\nyr<your*>", "well-\nre-\ncd<received*>"]
  expect pressed("recd", ["re-\ncd<received>"]) == "recd<received*>"
}

test "what's before a line-end hyphen, or a comma in a number, has to be certain too" {
  start = each("r·-\n", "r[e]-\n", "w\{e}ll-\n", "~re~-\n", "~re-~\n", "r~x~e-\n")
  expect pressed("{start}cd", ["recd<received> cd<could>"]) == "{start}cd<*>"
  expect pressed("cd", ["{start}cd<could>"]) == "cd<*>"
  expect pressed("[2],000lbs", ["[1],000lbs<1,000 pounds>"]) == "[2],000lbs<*>"
  expect pressed("w·ll-\nYr", ["Yr<Your>"]) == "w·ll-\nYr<Your*>"
}

test "nothing is filled in that would change the copy, or a mark" {
  expect pressed("a*.m.", ["a<ante>"]) == "a.m.<*>"
  expect pressed(`{yr* son}`, [`yr<y{ou}r>`]) == `{yr<*> son}`
  expect pressed(`{,}yr{*,}`, [`yr<your{,}>`]) == `{,}yr{<*>,}`
}

test "a full stop after a note stays one when there's room made after it" {
  expect as_copied(without_caret(pressed("come |torn|.", [])).0) == as_copied("come |torn|.")
}

const short_forms: List<Text> = ["yr", "Yr", "yr.", "5s", "15s", "s"]
const long_forms: List<Text> = ["your", "Your", "of the", ""]

// Each way of typing a use, with % for the abbreviation and @ for its meaning. The first four
// count.
const guises: List<Text> = [
  "%<@>",
  "^%^|a|<@>",
  "%<|a|@>",
  "(%<@\n>)",
  `{%}<@>`,
  "[%]<@>",
  "[%]⟪·⟫<@>",
  "~a~%<@>",
  "%<@·>",
  `%<{@}>`,
  "%<[@]>",
  "%<@..>",
  "~%<@>~",
  "~%~<@>",
  "% <@>",
]

test "the meaning is the one that a plain count of the uses gives" (
  picks: List<(u8, u8, u8, u8)>,
  wanted: u8,
) {
  short = picked(short_forms, wanted)
  var texts: List<Text> = ["", "", ""]
  var given = List<Text>()
  for (letter, form, meant, guise) in picks {
    (written, meaning) = (picked(short_forms, form), picked(long_forms, meant))
    texts[letter % 3].add("{picked(guises, guise).replace("%", written).replace("@", meaning)} ")
    if written == short and meaning != "" and guise % guises.size < 4 { given.push(meaning) }
  }

  winner = given.first_where(one => {
    given.all(
      other => other == one or given.count(it => it == other) < given.count(it => it == one)
    )
  })

  expect pressed("{texts[0]}{short}", texts[1..]) == "{texts[0]}{short}<{winner else ""}*>"
}

const letters_and_signs: List<Text> = [
  "a", "a", "a", " ", " ", "\n", "-\n", ".", ":", "·", "5", "\\", "~", "^", "\{", "}", "[a]", "⟪·⟫",
  "<", ">", "<old>", "|b|", "|", "#",
]

fn copy_of(source: Str) -> Text { plain_text(faithful_copy(parse_with_asides(source))) }

test "wherever the caret is, a meaning is only ever added, and the copy stays as it was" (
  picks: List<u8>,
  stop: u8,
  other_picks: List<u8>,
) {
  (source, caret) = (
    typed_from(letters_and_signs, picks),
    typed_from(letters_and_signs, picks.first_items(stop % 8)).size,
  )
  texts = [
    Text("a<new> aa<n^e^w> a.<new> 5<new>"),
    "a<{typed_from(letters_and_signs, other_picks)}>",
  ]
  change = press(source, caret, [Letter { id: "other", text: texts[each(0, 1)] }]) else {
    // Only a backslash or a page turn keeps a new meaning out.
    expect room_at(source, caret).places().is_empty() or source.has('\\') or source.has('#')
    return
  }

  expect copy_of(change.text) == copy_of(source)
  plain = with_nothing_recalled(source, room_at(source, caret))
  if change == plain { return }

  // The meaning goes where the room was made, or else past the stop that comes next.
  start = (change.text[..change.caret].find_last('<') else panic("no meaning")) + 1
  expect "{change.text[..start - 1]}{change.text[change.caret + 1..]}" == source
  expect plain.text.size == source.size + 2
  expect start == plain.caret
    or notation.parse(source[plain.caret - 1..start - 1]).map(it => it.token.char) == ['.']
  expect not change.text[start..change.caret].has('\n')
  expect press(change.text, change.caret, []) == Edit { ..change, caret: change.caret + 1 }
}

const word_parts: List<Text> = ["a", "^f^", ".S", ":ch", ".5", `\.b`, "'g", "/c", "|n|", "a-\nh"]

test "from anywhere in an abbreviation, it gets one meaning, after the whole of it" (
  picks: List<u8>,
  ending: u8,
) {
  parts = [Text("P")].list() + picks.first_items(4).map(pick => picked(word_parts, pick))
  word = parts.join("")
  after = picked(["", " a", ". A", ".", ", a", ": a", "—a", ".’ A"], ending)

  // A last stop is the word's own if it has another.
  size = if word.has('.') and after.starts_with(".") { 1 } else { 0 }
  for count in 0..=parts.size {
    shown = "so {parts[..count].join("")}*{parts[count..].join("")}"
    expect pressed("{shown}{after}", []) == "so {word}{after[..size]}<*>{after[size..]}"
    for stop in ["", ".", ":"] {
      expect pressed("{shown}{stop}<old>{after}", []) == "so {word}{stop}<*old>{after}"
      expect pressed("so {word}{stop}<old>{after[..size]}*", [])
        == "so {word}{stop}<*old>{after[..size]}"
    }
  }
}
