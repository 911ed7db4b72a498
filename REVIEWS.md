# Reviews

## 2027-01-09, at 6c4b0f8

Below, `*` is the caret, " / " is a line break, and "press" is **Abbreviation** or its key. Each bug was seen in the page, in Chromium.

### Bugs, worst first

**1. Abbreviation cuts an abbreviation at its stop or colon, if the caret is before that.** README.md says that a meaning stands for the whole word, stops and colons included, and that a word which has a meaning gets no second one. The ticket's case 5 has the caret inside the word.

| Text | The writer's other letter | Right | What a press did |
|-|-|-|-|
| `M*r.<Mister> Hale` | no meanings | unchanged | `Mr<>.<Mister> Hale`. Typing "Mister" there reads "M[iste]r[Mister] Hale". |
| `at 9 a.*m.<ante meridiem> today` | no meanings | unchanged | `a.m<>.<ante meridiem>`. **The line-for-line copy changes** to "a·m.", with 1 unread. |
| `at 9 a.*m. today` | `a.m.<ante meridiem>` | that meaning, and the same copy | `a.m<>.`, copied as "a·m." even once the meaning is typed. |
| `*w:ch is` | `w:ch<which> w<with>` | `w:ch<which> is` | `w<with>:ch is`, which reads "w[ith]:ch is". |
| `P*.S. come` | `P.S.<postscript> P<Peter>` | `P.S.<postscript> come` | `P<Peter>.S. come` |

A double click on "Mr." and then the button gives `Mr<>.` too, in a letter that has `Mr.<Mister>`.

**2. A part of a word is suggested as a word, if a meaning is inside it.** README.md said that it's proved that only whole words count, and itself advises typing `X<Christ>- / mas`.
- With `p<per>haps at X<Christ>- / mas` in the writer's other letter, `h.ps` is offered "haps" and `m.s` is offered "mas", each "Used once". `ph.ps` and `Xm.s` are offered nothing. The writer wrote "phaps" and "Xmas", and the reading version has each as one word, so it should be the other way round.
- `[a]p<per>son` gives a certain "son" for `s.n`, though Help says that a word with a guess in it is never suggested. `Wm<William>'s` puts "s" in **Writer's words**.
- The word that's being read is cut as well. In `phaps p<per>h.ps*` the tray shows "h·ps", and says that no word fits. "phaps" does.

**3. A remembered meaning is put inside the crossing-out that follows its word.** With `yr<your>` in the other letter, press in `y*r~,~ son` or `y*r~ dear~ son`. The "yr" stands, so it should become `yr<your>~,~ son`, and read "y[ou]r son". It becomes `yr~<your>,~ son`, and still reads "yr son".

### For the owner to decide

These follow README.md or the ticket, or neither speaks of them, but each could give a wrong text with no warning.
- **Crossed-out letters count as part of an abbreviation, so a correction gets the meaning that the writer struck out.** With `Mr<Mister> and Mrs<Mistress>` known, `Mr~s~` gets "Mistress". With `15s<15 shillings>`, `paid ~1~5s` reads "paid [1]5[ ]s[hillings]". It spreads the other way too: after `Mr~s~<Mister>`, `Mrs` gets "Mister", and after `~2~1st<first>`, `21st` reads "[fir]st". Should a corrected abbreviation neither give nor get a meaning?
- An abbreviation that's partly unread is remembered by its dots, so one `w..<with>` makes the next `w..` "w[ith]". Is that an earlier guess counting for a new one?
- `re- / cd` gets "could" if `cd` has had that meaning and `recd` has had none. After `10-12lbs<10-12 pounds>`, `12lbs` gets "10-12 pounds".
- A press at the end of `a / # |verso|*` puts `<>` on the page turn's line, and the page no longer turns.
- A stop before raised letters is an unread letter, so `Mr.^s^` and `rec.^d^` are copied with "·" for the writer's stop. That was a common way to abbreviate. So is the stop in `come |torn|." Pray`.
- README.md's limits hold as it says, and these lose text from the reading version: `end.Yr<Your>` is "Y[ou]r", `you- / yr<your>` is "your", `xijd<pence>` is "[pence]", `5weight<hundredweight>` has no 5, and `··s<shillings>` and `1·s<1 shilling>` have no dots.
- `HO.SE` gives "HO" and "SE" as certain words, and `well- / yr<your>` gives "wellyr", though it reads as two.

### What else was tried, with nothing wrong

- About 130 texts by hand, through the rules: both versions, the evidence and a press, with notes, page turns, amounts and split words.
- 150,000 generated texts. No guess, taking back or marking of a selection was refused, no guess changed the evidence, and taking one back restored both versions. A page turn's notes read as they do on the next line. A press changed the copy only in texts with `a.m.`.
- In the page: Undo and Redo of a press, letters outside ASCII, pasted carriage returns, a download, restoring twice and after a deletion, a backup cut short, two tabs on one letter and typing at once in two, and reloading or closing straight after a key. Nothing was lost.
- With 500 letters of 50 lines by one writer, a press took 0.7 s and a search at most 1.2 s. Pasting 1,000 lines took 9 s, and then a key 0.2 s and a press 1.2 s.

Printing and other browsers weren't tried.
