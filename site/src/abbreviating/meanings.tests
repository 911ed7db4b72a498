fn found(source: Str) -> Text {
  counted_in(source).map(use => "{use.written}={use.meaning}").join("; ")
}

test "each abbreviation is found with its meaning, and with its figures and stops" {
  expect found("I recd<received> yr<your> note") == "recd=received; yr=your"
  expect found("(P.S.<postscript> &<and> 5s<shillings>6d<pence>, 1,000lbs<pounds> 1,2nd<second>")
    == "P.S.=postscript; &=and; 5s=shillings; 6d=pence; 1,000lbs=pounds; 2nd=second"
  expect found("") == "" and found(`a\<b\> |c<d>|`) == ""
}

test "it's what the copy shows, without additions or notes" {
  expect found(each("M^r^<Mister>", "M|a|r|b|<Mister>")) == "Mr=Mister"
  expect found(`w\.h<with> w~,~h<with> Mr{.}<Mister>`) == "w.h=with; w,h=with; Mr.=Mister"
}

test "one with an uncertain or a crossed-out letter doesn't count" {
  expect found(each(`{M}r<Mister>`, "M[r]<Mister>", "M[r]⟪n·⟫<Mister>", "[a ]Mr<Mister>")) == ""
  expect found(each("w.h<with>", "w·h<with>", "y~e~r<your>", `o{'}er<over>`)) == ""
}

test "nor does one whose meaning has an uncertain letter, though full stops are fine" {
  expect found(each("yr<yo.r>", "yr<you·>", "yr<.our>", `yr<yo{ur> a}`, "yr[<your>]")) == ""
  expect found("am<a.m.> Wm<Mr. W.H. Hale>") == "am=a.m.; Wm=Mr. W.H. Hale"
}

test "one that's crossed out doesn't count" {
  expect found(each("~ye<you>~", "~ye~<you>", "ye~<you>~", "ye<~you~>", "a ~Mr~.<Mister>")) == ""
}

test "nor does one with no meaning, or a meaning with no abbreviation" {
  expect found(each("ye<>", "ye< >", "ye<|a|>", "ye <the>", "ye\n<the>", "ye |a|<the>")) == ""
}

test "a letter with a stray mark has none that count" {
  expect found("yr<your> " + each("a]", "b>", "wch<which and recd<received>", "ye<the", "|")) == ""
}

test "it takes in the line before just where the reading version does" {
  expect found("well-\nyr<your>") == "yr=your"
  expect found(each("re-\ncd<received>", "re-\n# |a|\ncd<received>")) == "recd=received"
}

test "a meaning is as it was typed, without its notes" {
  expect found(`Yr<Y^ou^|a >|r> etc<et ~a~ cetera\.>`) == `Yr=Y^ou^r; etc=et ~a~ cetera\.`
  expect found(each("^yr<yo^ur>", "yr<yo^ur> a^")) == "yr=your"
}

test "its lines are run together" {
  expect found(each("oth<of\nthe>", "oth<of \n  the>", "oth<of\n# |a|\n|b|\nthe\n>"))
    == "oth=of the"
  expect found("recd<rece-\nived>") == "recd=received"
  expect found("a<sea\\-\nside> b<5-\n6> c<so -\nso>") == `a=sea\-side; b=5-6; c=so - so`
}
