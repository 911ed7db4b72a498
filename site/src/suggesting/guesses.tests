import ./tray_steps { guessed, open_words, taken_back }

fn cased(source: Str, spelling: Str) -> Text {
  notation.text_of(cased_like(open_words(source)[0], spelling.chars.list()))
}

test "only the letters that were missing are bracketed" {
  expect guessed("Our ho..e, and", "house") == "Our ho[us]e, and"
  expect guessed("Our .o..e.", "house") == "Our [h]o[us]e."
  expect guessed(`ho{rn}e`, "home") == "ho[m]⟪rn⟫e"
}

test "a doubtful letter that the guess agrees with stays doubtful" {
  expect guessed(`h{o}.{se}`, "house") == `h{o}[u]{se}`
  expect guessed(`{horne}`, "home") == `{ho}[m]⟪rn⟫{e}`
}

test "a guess keeps the line break, the crossing-out and the spelling round it" {
  expect guessed("to..-\n.row", "tomorrow") == "to[mo]-\n[r]row"
  expect guessed("~ſ..n~^soon^", "seen") == "~ſ[ee]n~^soon^"
}

test "a full stop before a guess stays a full stop" {
  expect guessed(`Mr.{B}ale`, "Hale") == `Mr\.[H]⟪B⟫ale`
}

test "and a meaning beside it stays as it was typed" {
  expect guessed(`yr<y..r>,Mr.{B}ale`, "Hale") == `yr<y..r>,Mr\.[H]⟪B⟫ale`
  expect guessed(`yr<your~s~>{B}ale`, "Hale") == "yr<your~s~>[H]⟪B⟫ale"
}

test "one guess takes the place of another" { expect guessed("ho[rs]e", "house") == "ho[us]e" }

test "the transcriber's own word may be any length, but has to keep the certain letters" {
  expect guessed("h.e", "handsome") == "h[andsom]⟪·⟫e"
    and guessed("....", " my dear one ") == "[my dear one]⟪····⟫"
  expect guessed("ho..e", "mouse") is none and guessed("ho..e", "hoe") is none
  expect guessed("ho..e", "ho]se") is none and guessed("...", "") is none
}

test "a fraction can be guessed, as any other figure can" {
  expect guessed("2·d<pence>", "2½d") == "2[½]d<pence>" and guessed("2·d", "27d") == "2[7]d"
  expect guessed("1·½d", "12½d") == "1[2]½d" and guessed(`2{½}d`, "2¼d") == "2[¼]⟪½⟫d"
}

test "a word that can't fit is refused at once, however many gaps there are" {
  expect guessed(".a".repeat(15) + "b", "a".repeat(40)) is none
}

test "a guess that's taken back leaves dots" {
  expect taken_back("ho[us]e ho[m]e") == "ho··e ho[m]e"
  expect taken_back("hous[e].") == "hous·."
}

test "a guess that's edited by hand still stands for what follows it" {
  expect taken_back("ho[nest]⟪·n⟫e") == `ho·{n}e` and taken_back("ho[]⟪·n⟫e") == `ho·{n}e`
  expect guessed("ho[nest]⟪··⟫e", "house") == "ho[us]e"
}

test "letters that one guessed letter replaces each go back to their own place" {
  expect guessed("ho·-\n·e", "home") == "ho[m]-\n⟪·⟫e"
  expect taken_back("ho[m]-\n⟪·⟫e") == "ho·-\n·e"
  expect guessed("ho·^·^e", "home") == "ho[m]⟪·^·⟫^e"
}

test "a note or a page turn stays between the letters that it was typed between" {
  expect guessed("ho.|blot|.e", "horse") == "ho[r|blot|s]e"
  expect guessed("ho.|blot|.e", "home") == "ho[m]⟪·|blot|·⟫e"
  expect guessed("ho|a|..|b|e|c|", "home") == "ho|a|[m]⟪··⟫|b|e|c|"
  expect guessed("ho·-\n # \n |a ..|\n.e", "horse") == "ho[r]-\n # \n |a ..|\n[s]e"
  expect guessed("ho·-\n|a| # |b|\n.e", "horse") == "ho[r]-\n|a| # |b|\n[s]e"
  expect guessed("[m]o|a|⟪·⟫ b", "mom") == "[m]o|a|[m] b"
  expect guessed("[a]⟪·⟫o|a|[b]⟪··⟫", "aomm") == "[a]o|a|[mm]"
  expect taken_back("ho[r|blot|s]e") == "ho·|blot|·e"
  expect taken_back("ho[m|a|m]|b|⟪·|c|·⟫e") == "ho|a||b|·|c|·e"
}

test "a guess takes no note into a crossing-out, or out of one" {
  expect guessed("ho.~|a|~.e", "horse") == "ho[r~|a|~s]e"
  expect guessed("~ho..~|a| b", "home") == "~ho[me]~|a| b"
  expect guessed("~ho..|a|~ b", "home") == "~ho[me]|a|~ b"
}

test "a suggestion takes its capitals from the page where it can" {
  expect cased("HO..E", "house") == "HOUSE" and cased("Lo..on", "LONDON") == "London"
  expect cased(".ondon", "London") == "London" and cased(`{N}ouse`, "house") == "House"
  expect cased(`{n}ouse`, "House") == "house"
}

test "a change of case never makes a letter into another" {
  expect cased("K·RK", "kırk") == "KıRK" and cased("k.rk", "KİRK") == "kİrk"
}
