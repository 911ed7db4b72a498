// Earlier guesses never count towards a remembered meaning. The rest of recalling one is tested
// through the button.
import ../helpers { typed_from }
import ../suggesting/guesses { own_guess }
import ../suggesting/tray_steps { in_tray, open_words, spelled }
import ../text/notation { parse }
import ./button

const uncertain_abbreviations: List<Text> = [
  "a", "a", "1", "·", "·", `{a}`, `{B}`, `{'}`, "[a]", "[1]⟪a⟫", "~·~", ".", ":", ",", ",000", " ",
  "-\n", "<am>", "<am>", "<one.>", "<a..>", "<a~n~>",
]

const letters_and_figures: List<Text> = ["a", "1", "A", "aa", "a a", "a-"]

// A letter that has given most of the short abbreviations a meaning of their own.
fn teacher() -> Letter {
  forms = "a aa aaa 1 a1 1a a. a.a a:a 000 000a 1,000 1,000a a,000 · a· ·a B aB a' a.B".split(' ')
  Letter { id: "other", text: forms.list().map(form => "{form}<a{form.size}{form[0]}>").join(" ") }
}

// The meanings that the text gives, and then those that a press fills in before each thing that was
// seen, and at the end.
fn remembered(source: Str) -> List<Text> {
  carets = parse(source).filter(glyph => not glyph.is_replacement()).map(glyph => glyph.token.at)
  given = meanings.counted_in(source).map(use => "{use.written}={use.meaning}")
  given + (carets + [source.size]).map(caret => {
    change = button.press(source, caret, [teacher()]) else return ""
    typed = change.text[..change.caret]
    if change.text.size > source.size + 2 { Text(typed.cut_last('<').1 else "") } else { "" }
  })
}

test "making, changing or taking back a guess changes no meaning that's given or filled in" (
  picks: List<u8>,
  first: u8,
  second: u8,
) {
  source = typed_from(uncertain_abbreviations, picks.first_items(6))
  before = remembered(source)
  for number, word in open_words(source) {
    var text = copy source
    for pick in [first, second] {
      guess = own_guess(word, spelled(word, letters_and_figures, [pick; 4]))
      text = in_tray(text, number, guess) else panic("refused")
      expect remembered(text) == before
    }

    expect remembered(in_tray(text, number, none) else panic("refused")) == before
  }
}
