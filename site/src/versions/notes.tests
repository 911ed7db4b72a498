import ../helpers { typed_from }
import ./plain_text { plain_text }

fn read_out(source: Str) -> Text {
  plain_text(reading_with_notes(notation.parse_with_asides(source)))
}

test "words, marks and paragraphs run on over a page turn" {
  expect read_out("sold the hus-\n#\nbandry ~old\n#\n#\nrusty~ tools\n#\n  Pray write.\n#")
    == "sold the husbandry tools\n\nPray write."
  expect read_out("Re-\n#\ncd<rece-\n#\nived> [my\n#\ndear]") == "Rec[eive]d [my] [dear]"
}

test "a space in a guess neither indents a note's line nor makes a gap for it" {
  expect read_out("o~[a]-\n[ b]⟪·⟫~|n|\n\no") == "o ⟨n⟩\n\no"
  expect read_out(each("[a]-\n|n|[ b]⟪·⟫", "[a]|n|~x~[ b]⟪·⟫")) == "[a b] ⟨n⟩"
}

test "a note is set off by spaces" {
  expect read_out("he had |seal torn... 2 words?| and\n|blot| will write.|faint| Adieu")
    == "he had ⟨seal torn... 2 words?⟩ and ⟨blot⟩ will write. ⟨faint⟩ Adieu"
  expect read_out("|a|one|b||c| |d|two^|e|^") == "⟨a⟩ one ⟨b⟩ ⟨c⟩ ⟨d⟩ two ⟨e⟩"
  expect read_out("one,|a|two.|b|Three—|c|(four)") == "one, ⟨a⟩ two. ⟨b⟩ Three— ⟨c⟩ (four)"
  expect read_out("|a|") == "⟨a⟩" and read_out("|a|\n#\n|b|") == "⟨a⟩ ⟨b⟩"
}

test "it doesn't part a word from its own letters" {
  expect read_out("hus-\n#\n|in pencil|\nbandry") == "husbandry ⟨in pencil⟩"
  expect read_out("o|a|'clock sea-|b|side wal~l~|c|k so") == "o'clock ⟨a⟩ sea-side ⟨b⟩ walk ⟨c⟩ so"
  expect read_out("1,|a|000 5.|b|30 P.|c|S. so") == "1,000 ⟨a⟩ 5.30 ⟨b⟩ P.S. ⟨c⟩ so"
  expect read_out("ho[r|a|s]e [my|b| dear] so") == "ho[rs]e ⟨a⟩ [my dear] ⟨b⟩ so"
}

test "nor from its meaning" {
  expect read_out("&|a|<and> |b|&<and> X|c|mas<Christmas> oth<of|d| the> so")
    == "[and] ⟨a⟩ ⟨b⟩ [and] [Christ]mas ⟨c⟩ o[f ]th[e] ⟨d⟩ so"
  expect read_out("5|a|s<shillings> £5|b|<pounds> w:|c|ch<which>")
    == "5 s[hillings] ⟨a⟩ £5 [pounds] ⟨b⟩ w[hi]ch ⟨c⟩"
}

test "nor from its punctuation" {
  expect read_out("one|a|, (|b|two) “three|c|!” \"|d|four\" five|e|—six")
    == "one, ⟨a⟩ (two) ⟨b⟩ “three!” ⟨c⟩ \"four\" ⟨d⟩ five— ⟨e⟩ six"
  expect read_out("he had |a|, and |b| |c|?) so |d|\\.") == "he had, ⟨a⟩ and?) ⟨b⟩ ⟨c⟩ so. ⟨d⟩"
  expect read_out("5 |a|,000 w |b|:ch<which>") == "5 ⟨a⟩ ,000 w ⟨b⟩ [whi]ch"
  expect read_out("my |a|:< dear>") == "my ⟨a⟩ [ dear]"
}

test "a note inside a crossing-out is left out with it" {
  expect read_out("my ho.|blot|.e, yr|r raised|<your> ~old |inked over| cart~ son")
    == "my ho··e, ⟨blot⟩ y[ou]r ⟨r raised⟩ son"
  expect read_out("a |b|~|c|d~|e| f ~g\n|h|\ni~") == "a ⟨b⟩ ⟨e⟩ f"
}

test "a note starts no paragraph, and nor does a space after it" {
  expect read_out("one\n|a|  two\n  |b|\nthree\n^|c|^ |d| four")
    == "one ⟨a⟩ two ⟨b⟩ three ⟨c⟩ ⟨d⟩ four"
  expect read_out("|a|\n\none\n\n|b|") == "⟨a⟩ one ⟨b⟩"
}

test "it stays in the paragraph that it was typed in" {
  expect read_out(each("one |a|\n\ntwo", "one\n|a|\n\ntwo", "one\n|a|\n  two", "o|a|ne\n\ntwo"))
    == "one ⟨a⟩\n\ntwo"
  expect read_out(each("one\n\n|a|\ntwo", "one\n  |a| two", "one\n\n|a|\n\ntwo"))
    == "one\n\n⟨a⟩ two"
  expect read_out("hus-\n  |a|band|b|\n\n|c|two") == "husband ⟨a⟩ ⟨b⟩\n\n⟨c⟩ two"
}

test "a full stop after a note moves up to its word, and an unread letter doesn't" {
  expect read_out(each("come |torn|. Pray", "come|torn|. Pray", `come |torn|\. Pray`))
    == "come. ⟨torn⟩ Pray"
  expect read_out("a |blot|.ouse") == "a ⟨blot⟩ ·ouse"
  expect read_out("ho.|blot|. and") == "ho·· ⟨blot⟩ and"
}

test "a page turn's notes read as though they were on the next line" (
  before: List<u8>,
  after: List<u8>,
) {
  text_round_turn: List<Text> = ["a", " ", "\n", "-", ".", ",", "~", "<", ">", "|c|"]
  (first, second) = (typed_from(text_round_turn, before), typed_from(text_round_turn, after))
  expect read_out("{first}\n{each("# |a| |b|", "|a|#|b| ", " |a||b| #")}\n{second}")
    == read_out("{first}\n#\n|a| |b|\n{second}")
}

test "so a word runs on over them, unless the # is the writer's" {
  expect read_out("hus-\n# |verso|\nbandry") == "husbandry ⟨verso⟩"
  expect read_out("hus-\n# 5 |verso|\nbandry") == "hus- # 5 ⟨verso⟩ bandry"
}
