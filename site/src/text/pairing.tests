fn messages(source: Str) -> List<Text> { strays(source).map(stray => stray.message()) }

test "marks that pair up are fine, even where they overlap or are escaped" {
  expect messages(`~a ^b~ c^ {d[e]} f<g> \[ \~`) == []
  expect messages("[a\nb]") == []
}

test "each stray mark is reported with its line, in order" {
  expect messages("one ~two~ ~three\nhous]e\n[a [b] c") == [
    "The ~ on line 1 is never closed.",
    "The ] on line 2 closes nothing.",
    "The [ on line 3 is never closed.",
  ]
}

test "the signs round what was seen pair up too" {
  expect messages("[m]⟪··⟫ [m]⟪·") == ["The ⟪ on line 1 is never closed."]
}

const pieces: List<Text> = [
  "a",
  "\n",
  "~",
  "^",
  "\{",
  "}",
  "[",
  "]",
  "<",
  ">",
  "⟪",
  "⟫",
  `\[`,
  `\~`,
]

test "no mark is stray only if each is opened and closed by turns" (picks: List<u8>) {
  typed = picks.first_items(8).map(pick => pieces[pick % pieces.size])
  are_paired = ["~~", "^^", `{}`, "[]", "<>", "⟪⟫"].all(pair => {
    typed.filter(piece => pair.contains(piece)).join("").replace(pair, "").is_empty()
  })

  expect strays(typed.join("")).is_empty() == are_paired
}
