import ../helpers { picked }

fn messages(source: Str) -> List<Text> { strays(source).map(stray => stray.message()) }

test "marks that pair up are fine, even where they overlap or are escaped" {
  expect messages(`~a ^b~ c^ {d[e]} f<g> \[ \~`) == []
  expect messages("[a\nb]") == []
}

test "each stray mark is reported with its line, in order" {
  expect messages("one ~two~ ~three\nhous]e\n[a [b] c") == [
    "The ~ on line 1 is never closed.",
    "The ] on line 2 closes nothing.",
    "The [ on line 3 is never closed.",
  ]
}

test "the signs round what was seen pair up too" {
  expect messages("[m]⟪··⟫ [m]⟪·") == ["The ⟪ on line 1 is never closed."]
}

test "a bar is stray unless it's closed on its own line, and no sign in a note is" {
  expect messages(`a |~[<| \| b`) == []
  expect messages("a |b\nc| d")
    == ["The | on line 1 isn't closed on that line.", "The | on line 2 isn't closed on that line."]
  expect messages("~a |b~|") == ["The ~ on line 1 is never closed."]
  expect stray_signs("|a ~b") == ['|', '~'] and stray_signs("|a ~b", except: :crossed) == ['|']
}

test "a stray mark's line is named with its page" {
  expect messages("a]\n#\n|b|\nc ~d\n^|e|") == [
    "The ] on page 1, line 1 closes nothing.",
    "The ~ on page 2, line 1 is never closed.",
    "The ^ on a line of notes on page 2 is never closed.",
  ]
}

const signs_and_escapes: List<Text> = [
  "a",
  "\n",
  "~",
  "^",
  "\{",
  "}",
  "[",
  "]",
  "<",
  ">",
  "⟪",
  "⟫",
  `\[`,
  `\~`,
]

test "no mark is stray only if each is opened and closed by turns" (picks: List<u8>) {
  typed = picks.first_items(8).map(pick => picked(signs_and_escapes, pick))
  are_paired = ["~~", "^^", `{}`, "[]", "<>", "⟪⟫"].all(pair => {
    typed.filter(piece => pair.contains(piece)).join("").replace(pair, "").is_empty()
  })

  expect strays(typed.join("")).is_empty() == are_paired
}
