# Reviews

## 2027-01-09, at 6c4b0f8

Below, `*` is the caret, " / " is a line break, and "press" is **Abbreviation** or its key. Each bug was seen in the page, in Chromium.

### Bugs, worst first

**1. Abbreviation cuts an abbreviation at its stop or colon, if the caret is before that.** README.md says that a meaning stands for the whole word, stops and colons included, and that a word which has a meaning gets no second one. The ticket's case 5 has the caret inside the word.

| Text | The writer's other letter | Right | What a press did |
|-|-|-|-|
| `M*r.<Mister> Hale` | no meanings | unchanged | `Mr<>.<Mister> Hale`. Typing "Mister" there reads "M[iste]r[Mister] Hale". |
| `at 9 a.*m.<ante meridiem> today` | no meanings | unchanged | `a.m<>.<ante meridiem>`. **The line-for-line copy changes** to "a·m.", with 1 unread. |
| `at 9 a.*m. today` | `a.m.<ante meridiem>` | that meaning, and the same copy | `a.m<>.`, copied as "a·m." even once the meaning is typed. |
| `*w:ch is` | `w:ch<which> w<with>` | `w:ch<which> is` | `w<with>:ch is`, which reads "w[ith]:ch is". |
| `P*.S. come` | `P.S.<postscript> P<Peter>` | `P.S.<postscript> come` | `P<Peter>.S. come` |

A double click on "Mr." and then the button gives `Mr<>.` too, in a letter that has `Mr.<Mister>`.

**2. A part of a word is suggested as a word, if a meaning is inside it.** README.md said that it's proved that only whole words count, and itself advises typing `X<Christ>- / mas`.
- With `p<per>haps at X<Christ>- / mas` in the writer's other letter, `h.ps` is offered "haps" and `m.s` is offered "mas", each "Used once". `ph.ps` and `Xm.s` are offered nothing. The writer wrote "phaps" and "Xmas", and the reading version has each as one word, so it should be the other way round.
- `[a]p<per>son` gives a certain "son" for `s.n`, though Help says that a word with a guess in it is never suggested. `Wm<William>'s` puts "s" in **Writer's words**.
- The word that's being read is cut as well. In `phaps p<per>h.ps*` the tray shows "h·ps", and says that no word fits. "phaps" does.

**3. A remembered meaning is put inside the crossing-out that follows its word.** With `yr<your>` in the other letter, press in `y*r~,~ son` or `y*r~ dear~ son`. The "yr" stands, so it should become `yr<your>~,~ son`, and read "y[ou]r son". It becomes `yr~<your>,~ son`, and still reads "yr son".

### For the owner to decide

These follow README.md or the ticket, or neither speaks of them, but each could give a wrong text with no warning.
- **Crossed-out letters count as part of an abbreviation, so a correction gets the meaning that the writer struck out.** With `Mr<Mister> and Mrs<Mistress>` known, `Mr~s~` gets "Mistress". With `15s<15 shillings>`, `paid ~1~5s` reads "paid [1]5[ ]s[hillings]". It spreads the other way too: after `Mr~s~<Mister>`, `Mrs` gets "Mister", and after `~2~1st<first>`, `21st` reads "[fir]st". Should a corrected abbreviation neither give nor get a meaning?
- An abbreviation that's partly unread is remembered by its dots, so one `w..<with>` makes the next `w..` "w[ith]". Is that an earlier guess counting for a new one?
- `re- / cd` gets "could" if `cd` has had that meaning and `recd` has had none. After `10-12lbs<10-12 pounds>`, `12lbs` gets "10-12 pounds".
- A press at the end of `a / # |verso|*` puts `<>` on the page turn's line, and the page no longer turns.
- A stop before raised letters is an unread letter, so `Mr.^s^` and `rec.^d^` are copied with "·" for the writer's stop. That was a common way to abbreviate. So is the stop in `come |torn|." Pray`.
- README.md's limits hold as it says, and these lose text from the reading version: `end.Yr<Your>` is "Y[ou]r", `you- / yr<your>` is "your", `xijd<pence>` is "[pence]", `5weight<hundredweight>` has no 5, and `··s<shillings>` and `1·s<1 shilling>` have no dots.
- `HO.SE` gives "HO" and "SE" as certain words, and `well- / yr<your>` gives "wellyr", though it reads as two.

### What else was tried, with nothing wrong

- About 130 texts by hand, through the rules: both versions, the evidence and a press, with notes, page turns, amounts and split words.
- 150,000 generated texts. No guess, taking back or marking of a selection was refused, no guess changed the evidence, and taking one back restored both versions. A page turn's notes read as they do on the next line. A press changed the copy only in texts with `a.m.`.
- In the page: Undo and Redo of a press, letters outside ASCII, pasted carriage returns, a download, restoring twice and after a deletion, a backup cut short, two tabs on one letter and typing at once in two, and reloading or closing straight after a key. Nothing was lost.
- With 500 letters of 50 lines by one writer, a press took 0.7 s and a search at most 1.2 s. Pasting 1,000 lines took 9 s, and then a key 0.2 s and a press 1.2 s.

Printing and other browsers weren't tried.

## 2027-01-09, a second review, at 1f06713

This one looked at printing, the tray and the other buttons. As above, `*` is the caret and " / " is a line break. Each bug was seen in the page, in Chromium 156, with real clicks and keys. The three bugs above weren't tried again, and the code hasn't changed since.

### Bugs, worst first

**1. The Print button prints a blank sheet.** On a first visit, click **Print**. README.md says that either version can be printed, so the sheet should have the letter. Chromium's preview has one page, with nothing on it but the browser's own header and footer. That happened on every press, for both versions, from `stet build` and from `stet release`. Ctrl+P in the same tab prints the letter properly.

To see it with no screen, run Chromium with `--ozone-platform=headless` in place of `--headless`, click the button, and take a picture of its `chrome://print` target. `tab.set_printing` and printing to a PDF from outside the page don't show it.

**2. A guess at a split word can swallow the space after it, so the reading version runs two words together.** README.md says that after a guess the word reads as the one that was chosen, and nothing outside it changes. Each of these reads properly before the guess, and there's no warning.

| Text | Guess | Right | The reading version |
|-|-|-|-|
| `my {bro}- / {ther} is well` | your own "mother" | "mother is well", with brackets | "my [mother]is well" |
| `my gr..- / .. is well` | your own "grandmother" | "my gr[andmother] is well" | "my gr[andmother]is well" |
| `a wa{rr}- / {n} day` | the suggested "war[m]" | "a war[m] day" | "a war[m]day" |
| `this {mor}- / {ning}. Then` | your own "evening" | "this [evening]. Then" | "this [evening]- . Then" |
| `this {mor}- / {ning} / and then` | your own "evening" | one paragraph | "this [evening]-", and a new paragraph "and then" |

The line-for-line copy is wrong too, since it has none of the word on the second line. The first is copied as "my [mother]-" and " is well", and the last has an empty line where the writer wrote "ning". Taking the guess back restores the text.

**3. Marking a word or taking a guess can leave the caret inside another mark, or outside its own, so what's typed next is lost.**
- In `yr<your> son`, double-click "yr", press **Crossed out** and then **Added**, and type "my". It should read "my son", as the same steps do in `your son`. The caret is left at `~yr~<*your>`, so the text becomes `~yr~<^my^your> son`, and "my" is in neither version. They are "~~yr~~ son" and "son".
- With "house" known, type `a `, press **Crossed out**, type `the ho..e`, take the suggestion with Ctrl+1, type ` is`, press **Crossed out** to step out, and type ` end`. It should be `a ~the ho[us]e is~ end`, and read "a end". The guess moves the caret out of the crossing-out, so it's `a ~the ho[us]e~ is~ end~`, and reads "a is". **Added** and **Doubtful** do the same.

**4. A suggestion loses the capitals inside a name.** With "McDonald", "O'Brien" and "MacLeod" in the writer's other letter, `Mc.onald`, `O'.rien` and `Mac..od` are offered "Mc[d]onald", "O'[b]rien" and "Mac[le]od", and taking one puts that in both versions. Eight dots are offered "[Mcdonald]". The writer never spelled them so, and the line that's quoted beside the offer has "McDonald". They should be "Mc[D]onald", "O'[B]rien" and "Mac[Le]od".

### For the owner to decide

- A doubtful small letter makes its replacement small, so `{l} am` becomes "[i] am" and `{f}arah` "[s]arah", though the writer only has "I" and "Sarah". Should the writer's capital win?
- Only `-` splits a word. Old hands often used `=`, or a hyphen on both lines. `hus= / band` and `wea- / -ther` aren't mended, and give "hus", "band", "wea" and "ther" as certain words.
- Crossing out only the second half of a split word joins the first half to the next word, so `hus- / ~band~ and` reads "husand". That follows README.md.
- Letters whose writer is typed as "Unknown" or "?" are taken for one person's, and suggest words to one another.
- In `a ^ne{ver*}^`, **Added** takes the whole addition's mark off, where at `a ^never*^` it steps out. A mark's button at the end of a `#` line stops the page from turning, as **Abbreviation** does.
- One Ctrl+Z too many in **Your own guess** deletes the last words that were typed in the transcription.
- The tray refuses your own "Mrs." or "&c", and asks for the certain letters to be kept, though they were.
- `yt<that>` reads "t[hat]", though the "t" on the page is the last one. `a, ~b~, c` reads "a,, c".

### What else was tried, with nothing wrong

- The browser's own Print: both versions, dark mode, three sheets, and the dots under letters with tails.
- About 50 presses of the other buttons, at carets and on selections, round guesses, notes, page turns and escapes. About 100 suggestions and guesses of one's own, with apostrophes, accents, the long s, figures and phrases.
- The shelf by mouse and keys, the writer's list, Undo after changing letters, dead keys and composed text, a phone's width, and downloads with `/`, `:` and `?` in the title.
- Deleting a letter in one tab while it's open in another, which changed no other letter. Backups with a byte order mark, and with empty, repeated or path-like ids.
- With 10,000 different words by one writer, a search for 3 to 40 dots took at most 0.2 s, and a guess of 40 letters 0.1 s.

Other browsers and a real printer weren't tried.
