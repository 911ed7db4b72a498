# Old Letter Transcriber

This is a web page for typing up handwritten letters. You type a letter once, marking what's crossed out, added, doubtful or unreadable, and you get both a line-for-line copy and a smooth reading version. For a word that you can't read, the page suggests words from the same writer's letters, and quotes the line that each comes from.

To start it, run this in the project's folder, and open http://127.0.0.1:8080.

    stet run --watch

The page has no server, so your letters are saved in the browser, and **Back up** and **Restore** move them to another. It's written in Stet, whose pages are experimental, and has only been tried in Chromium.

## Typing up a letter

A first visit opens some invented letters to practice on. To try one of your own, press **New letter**, name the writer, and type what you see, line for line:

    I recd<received> your ~kind~ ^sad^ letter.
    The house is sold, and to-
    morrow we leave the ho..e

Each dot stands for a letter that you can't read. While the caret is at `ho..e`, the tray under the editor offers "ho[us]e", because the writer has "house" on line 2. Click that suggestion to take it. You could also supply your own guess there, or take a guess back.

Now choose the **Line for line** tab and press **Copy**, which gives this:

    I recd your ⟦kind⟧ \sad/ letter.
    The house is sold, and to-
    morrow we leave the ho[us]e

Doing the same on the **Reading version** tab gives this:

    I rec[eive]d your sad letter. The house is sold, and tomorrow we leave the ho[us]e

Letters in square brackets are yours, and not the writer's. You can also download or print either version.

These are all the signs. You can type them, or let the toolbar, its keys and the tray put them in.

| On the page | Type | Line for line | Reading version |
|-|-|-|-|
| Crossed out | `~glad~` | ~~glad~~ | left out |
| Added above the line | `^never^` | <sup>never</sup> | never |
| Doubtful letters | `ho{rn}e` | hoṛṇe | hoṛṇe |
| Unread letters | `ho..e` | ho··e | ho··e |
| An abbreviation and its meaning | `recd<received>` | recd | rec[eive]d |
| An abbreviation with an amount | `5s<shillings>` | 5s | 5 s[hillings] |
| Your guess | `ho[us]e` | ho[us]e | ho[us]e |
| A guess, and what was seen in its place | `ho[m]⟪rn⟫e` | ho[m]e | ho[m]e |
| A new page | `#` on a line of its own | ⟨page 2⟩ | left out |
| Your note | `\|seal torn\|` | ⟨seal torn⟩ | ⟨seal torn⟩ |

## How far you can rely on it

Stet's compiler proves these four things for every letter:
- The line-for-line copy keeps every spelling and line break.
- Supplied letters are bracketed in both versions.
- A suggestion always fits the letters that you marked as certain.
- An earlier guess never counts as evidence for a new one.

Other things are only tested. They include telling a full stop from an unread letter, the reading version's spacing and split words, the order of suggestions, where a meaning goes, and everything that the page draws, saves or prints. [What's proved and what's tested](#whats-proved-and-whats-tested) has the full account.

## Rules and limits

In these examples, a slash with a space on each side is a line break.

### Dots and signs

- A dot is an unread letter if it's beside another dot, if it begins a word, or if a small letter or a guess follows it. Any other is a full stop, as are those in "P.S.", "5.30" and "a.m.".
- A dot straight after a note is a full stop if a space or the line's end follows it, and no other dot comes straight before the note. Marks, further notes and a meaning are passed over. So `come |torn|. Pray` reads "come. ⟨torn⟩ Pray", and taking the note out leaves an unread dot.
- `·` is always an unread letter. A backslash makes any sign the writer's own, as in `\.`, `\[`, `\#` or `\|`. Square brackets that are the writer's own, or in a note, show as ［ ］.
- A mark that's never closed, or never opened, is stray. Until that's mended, the letter gives no evidence and no meanings, though it still gets them. Its Copy, Download and Print are off. The browser's own Print gives only a line that says which mark it is.
- Marking a stretch or changing a word in the tray is refused if it would write over a stray mark or close it, unless that's the mark that is being put on or taken off.
- Marking a selection leaves the caret after it, and after any meaning that follows, unless the selection was in that meaning.

Limits:
- The dot in `HO.SE` is taken for a full stop, which gives "HO" and "SE" as certain words. Type `HO·SE` instead.
- A stop before raised letters is taken for an unread letter, as in `Mr.^s^`, and so is the one in `come |torn|." Pray`. Type `\.` instead.
- A mark's button takes the mark off, rather than stepping out, if another sign comes between the caret and the mark's end. At the end of a `#` line, it stops the page from turning.

### Lines, paragraphs and split words

- The reading version runs the lines together, and starts a paragraph at an empty or indented line.
- It drops a hyphen that splits a word over two lines, unless that's typed as `\-` or the next line starts with a figure that was seen, as in "5-6". Before a capital, the hyphen is a dash, and keeps its spacing too.
- A word goes on past a crossing-out, so `hus- / ~bend~ band` is "husband", and `hus- / ~band~ and` is "husand". But the reading version doesn't mend a word over a line that has only crossed-out letters and a hyphen.

Limits:
- Only `-` at a line's end splits a word. `hus= / band` and `wea- / -ther` aren't mended, and each gives two words.
- `a, ~b~, c` reads "a,, c".

### Pages and notes

Neither is the writer's text, which is read just as it would be without them, but for a dot after a note.
- A line with one `#` on it, and otherwise only notes and spaces, turns the page, and two in a row leave a blank one. Its notes read as though they were on the next line, and the copy shows them after the heading. Any other `#` is the writer's.
- If a letter has several pages, the line-for-line copy heads each one. Lines are numbered from 1 on each page, and named with it, as in "page 2, line 1". The reading version runs on over a page turn.
- A note opens and closes on one line, or else its `|` is a stray mark. No sign but `\|` means anything in a note, and its words are never evidence, unread or guessed.
- The line-for-line copy has each note where it was typed. The reading version sets it off by spaces, after any word, meaning or punctuation that it would part, and leaves it out if it's inside a crossing-out.
- A space after a note doesn't indent its line. A space before one doesn't keep punctuation from its word, so `he had |blot|, and` reads "he had, ⟨blot⟩ and".
- A line with only notes on it has no number, and the text runs over it. Spaces, and signs such as `~`, don't make it the writer's. So a note that's typed on an empty line takes the place of that line, and one that's typed in front of an indent undoes it.
- The **Page** button turns the page after the caret's line, or before it if the caret is at its start. The **Note** button begins a note at the caret or after the selection, or on the next line if the caret's on a page turn, and steps out of one.
- A download's key and a printout's explain ⟨ ⟩ only if the letter has a note or a page turn. The lines that the tray quotes have neither.

### Suggestions

- The evidence is the words that were read with certainty, on any page of the open letter and of the writer's others. They're counted together, in the tray and in **Writer's words**. A letter that names no writer only gets suggestions from itself, and gives none to any other.
- Crossed-out words aren't evidence. An abbreviation is, but its meaning isn't.
- The tray offers up to six words that fit. The closest comes first, then one that the writer has used after the same word, then the commonest, and then one that another letter has.
- The line that's quoted is one where the word follows the same word, if there is one, and for choice it's from "This letter".
- Doubtful letters that a suggestion agrees with stay doubtful. Those that it replaces become supplied.

Limits:
- It's a bug that a meaning inside a word cuts it in two. `p<per>haps` gives "haps" and not "phaps", `[a]p<per>son` gives a certain "son", `X<Christ>- / mas` gives "mas", and `Wm<William>'s` gives "s". At `p<per>h.ps`, the tray only looks for "h·ps".
- It's a bug that a suggestion loses the capitals inside a name, as in "Mc[d]onald". Supply your own guess instead. A doubtful small letter also makes its replacement small, so `{f}arah` is offered "[s]arah".
- `well- / yr<your>` gives the word "wellyr", though it reads as two.
- Letters whose writer is typed as "Unknown" or "?" are taken for one person's.

### Guesses

- The tray writes the unread and doubtful letters that a guess replaces between `⟪` and `⟫`, unless they were one dot for each letter of a guess that doesn't end with a hyphen. Suggestions go by those letters, and taking the guess back or deleting it restores them, even if it has been edited by hand.
- In brackets with no `⟪ ⟫` after them, each supplied letter stands for one unread letter. So taking back `b[ett]er` gives `b···er`.
- After a guess, the caret is at the word's end, or where it was if the typing had gone on. It stays in any crossing-out, addition or doubt that it was in and that still reaches the word's end. It's never left inside the guess's own brackets, and it passes a meaning that it wasn't in.

Limits:
- The tray refuses a guess of your own that has a sign in it, such as "Mrs." or "&c".
- One Ctrl+Z too many in **Your own guess** undoes typing in the transcription.

### A guess at a split word

The reading version joins two lines by what was seen there, and never by what was guessed. So a guess reads whole, with the spaces, punctuation and paragraphs round it as they were, even a saved one that has nothing on its second line.
- A new guess leaves a letter on each line that had part of the word. If the closest fit wouldn't, it's divided by how much was seen on each, so `{mor}- / {ning}` takes "eve-" and "ning".
- One that's too short for that is neither offered nor accepted. A line's last unread or doubtful letters can't give up their place to a guess on the next, so `far{r}- / {n}` doesn't take "farm".
- A supplied figure stands for an unread letter, as any other does, so `18- / [47]` reads "18[47]". Type `1846\-` to keep the hyphen of a range.
- The exception is an abbreviation that's spelled out, which is read by the rules below once it has been guessed. So a guessed figure can make an amount, and a guess can decide whether a meaning takes in the line before.

There's a bug where a guess ends its line with a hyphen, and the next line begins with a crossed-out abbreviation whose meaning is outside the crossing-out. If that line is indented, the meaning is read. If it has nothing else on it, the guess runs on into the line after, so `[well-]⟪····⟫ / ~yr~<your> / son` reads "[well]son".

### What a meaning stands for

- A meaning stands for the whole word before it, apart from an amount. That takes in any stops, colons, slashes, apostrophes and signs such as & or *, as in `P.S.<postscript>` and `a/c<account>`.
- A crossed-out abbreviation takes its meaning with it. Its stops and colons needn't be crossed out for that, but any that aren't stay, so `~Mr~.<Mister>` leaves a full stop.
- A meaning takes in the part before a line-end hyphen only if it begins with that part, ignoring case and any sign in front of either. Doubtful and supplied letters count as letters, and an unread one matches nothing. So `Re- / cd<received>` reads "Rec[eive]d". Over several lines, it takes in as many as it begins with.
- Otherwise the part stays, with its hyphen and spacing, so `well- / yr<your>` reads "well- y[ou]r". Numbers go by the rule for amounts, so `10- / lbs<pounds>` reads "10 [pound]s".

Limits:
- `end.Yr<Your>` loses its "end.", and `'yr<your>` its quotation mark. Type `end. Yr<Your>` and `'yr<'your>` instead.
- `X- / mas<Christmas>` reads "X- [Christ]mas". Type `X<Christ>- / mas` instead.
- `you- / yr<your>` loses its "you". Type `you\-` to keep it.
- `yt<that>` reads "t[hat]", though the "t" on the page is the last one.

### Amounts

- If an abbreviation has a figure, all of it up to its last figure is an amount, along with any unread dots straight after that. Fractions such as ½ are figures, and so are doubtful and supplied ones.
- Unread dots straight after a currency sign are an amount too, along with the sign. So `£··<pounds>` reads "£·· [pounds]", and neither exception below applies to it.
- A comma with a figure before it and exactly three after it is part of its number. So `1,000lbs` is one abbreviation, but in `May 1,2nd` only "2nd" is.
- The reading version keeps the amount, with its doubts, dots and brackets, and the meaning stands only for the rest. An unbracketed space parts the amount from a meaning on either side, so `5s<shillings>6d<pence>` reads "5 s[hillings] 6 [pence]".
- There are two exceptions, where the meaning stands for the figures too. One is a meaning that has the same figures itself, in order, with or without others, as in `5s<5 shillings>` and `'47<1847>`. The other is an ending: two or more letters, and nothing else, follow the last figure, and the meaning ends with them, as in `2nd<second>`. Case and a final full stop are ignored.

Limits:
- A number that the meaning puts in words is read twice, so `£5<five pounds>` reads "£5 [five pounds]", and `2d<second>` reads "2 [secon]d".
- A unit whose meaning ends with all of its letters is taken for an ending, so `5weight<hundredweight>` loses its 5. Roman numerals that are typed as letters aren't an amount, and nor are unread dots by themselves, so `xijd<pence>` and `··s<shillings>` lose theirs. To keep the number, repeat it in the meaning, as in `xijd<xij pence>`.
- A meaning that has the figures stands for any dots beside them too, so `1·s<1 shilling>` loses its unread figure. Type `1·s<shillings>` instead.
- A meaning doesn't reach back past a hyphen, or any other comma. In either exception, what's before that stays in front, so `10-12lbs<10-12 pounds>` has its "10-" twice. Type `10-12lbs<pounds>` instead. A fraction is a figure and an unread dot isn't, so the same goes for `1,000½lbs` and `1,0·0lbs`.
- If a new paragraph begins inside a meaning, the exceptions go by the part before that.

### The Abbreviation button

A press of the button or its key makes room for a meaning, and fills in the one that the abbreviation has most often been given, in the letters that suggestions come from. If there's none, or the commonest are tied, it leaves `<>` empty. The caret ends after the meaning, so a second press steps out, and one Undo takes back the first. Typing `<` by hand fills in nothing.

These rules say where the meaning goes:
- Wherever the caret is in an abbreviation, or a selection ends, the meaning goes after its inner stops and colons, as in `w:ch<which>` and `a.m.<>`.
- A last stop is taken in if the caret or a meaning follows it, if the word has another stop, or if only the form with the stop has a meaning to fill in. A last colon is only taken in if the caret or a meaning follows it.
- A word that has a meaning gets no second one, and the caret goes into the one that's there. That includes `p<per>haps`, and a word that runs on after a line-end hyphen, so type `<` by hand if a word needs two. A figure, an unread letter or a correction straight after a meaning begins another word, as in `5s<shillings>6d`.
- A press that would change the line-for-line copy does nothing, and says so. That's one on a last line that turns the page, one after a backslash, and one that would close a stray `<` in front of more text, or take away a `<>` that decides how a dot is read.

These say what's filled in:
- An abbreviation gives or gets a meaning only if all its letters and figures are certain and none is crossed out. That takes in any before a line-end hyphen, unless a capital or a figure begins the next line, and any before a comma that a guess could make part of a number.
- A meaning with unread, doubtful or guessed letters isn't counted. Its dots are read as they would be outside it, so `<y..r>` isn't, and `<a.m.>` is.
- Two abbreviations are the same if the line-for-line copy shows the same characters for both. Capitals, figures and stops matter. Additions, notes and a split over two lines don't, so `M^r^` is `Mr`, and `re- / cd` is `recd`.
- After a hyphen that ends a line, the abbreviation is the whole word if that has a meaning which counts. Otherwise it's the part on its own line, so `well- / yr` gets "your".
- The meaning is filled in as it was typed, so `<Your>` and `<your>` are two meanings. It loses any note, and any mark whose other half is outside it. A line break becomes a space, unless it's in a word that a hyphen splits, which is mended.
- Nothing is filled in that would change anything else in any letter, or that the reading version would give to more or less of the word. So `X- / mas` doesn't get "Christmas".

Limits:
- It's a bug that if a crossing-out follows an abbreviation directly, the meaning is put inside it, where it isn't read. So `yr~,~` becomes `yr~<your>,~`. Move the `~` by hand.
- A press inside `Dr.` gives `Dr<>.` until `Dr.` has had a meaning. One inside `P.S.` or `5.30.` takes in the stop even if it ends the sentence, which has no stop in the reading version once the meaning is typed.
- `re- / cd` gets "could" if `cd` has had that meaning and `recd` has had none. After `10-12lbs<10-12 pounds>`, `12lbs` gets "10-12 pounds".

### Saving and restoring

- A letter that differs from its backup, even in its title, is restored beside the one that's there, with "(from a backup)" in its title. It's a copy for as long as that note is there, whatever else is changed in either letter. Typing the note in the title of a letter that was never restored does nothing.
- A letter and its copies count as one, and get no words or meanings from one another. For the writer's other letters, only the original counts. If that's deleted or can't be read, the copy that was restored first counts in its place. An open copy that doesn't count says so.
- A saved letter that can't be read, because it's damaged or comes from a newer version of the page, isn't shown or backed up. The page says so, and never writes over it.

Letters and backups from an older version of the page still open:
- Any `⟪`, `⟫`, `#` or `|` from before it was a sign is the writer's own, and is given a backslash when the letter is opened. The rules for a dot after a note and for a `#` beside one hold even if the letter was saved before them.
- An older copy doesn't record which letter it was restored beside. If another copy of the same letter has since become a letter of its own, their titles decide which of the two it belongs to, and failing that it goes with the first.

Limits:
- Undo goes back only as far as when the letter was opened, or last changed in another tab.
- If two tabs change one letter at the same moment, the later save wins.
- A very large collection is slow. With 500 letters of 50 lines by one writer, a press of **Abbreviation** has taken about 0.5 s, and a search 1.2 s. Pasting 1,000 lines has taken 9 s.
- Printing has been tried as far as Chromium's preview, and never on a real printer.

## What's proved and what's tested

**The line-for-line copy keeps every spelling and line break.**
- Proved: reading the notation loses, changes and moves no character, apart from the notation's own signs, and each of the writer's has just the marks that were typed round it. The copy has all of the writer's characters but the ones between `<` and `>`, and the unread or doubtful ones between `⟪` and `⟫` that a guess replaces. It has every line break, and one more after its first heading.
- Proved: a letter between `⟪` and `⟫` is only left out if a guess shows in its place, in the same word. So `ho⟪rn⟫e` is never copied as "hoe".
- Proved, for both versions: the lines that the page is given to draw have every character, bracket and line break in order, each with its own look. The text that's copied or downloaded has them all in order too, and adds nothing to the letter but the editor's signs: `\`, `/`, `⟦`, `⟧` and the dot below. If the writer used those signs too, it's only proved that there are no fewer of them.
- Only tested: where those signs go in the text, which backslashes are escapes, telling an unread letter from a full stop, and that a guess goes on replacing letters past the first.

**Supplied letters are bracketed in both versions.**
- Proved: outside notes and page turns, a character typed between `[` and `]`, or `<` and `>`, counts as supplied, unless it's an unread dot or a line break. In any version, every supplied letter is inside square brackets, and nothing else is.
- Only tested: which letters of a spelled-out word are taken from the page, and so go without brackets. It's proved that each of those is on the page.

**The reading version loses nothing that the writer let stand.**
- Proved: apart from spacing and notes, it has only what the writer let stand and what was supplied, with no letter surer than it was typed. It has all of that in order, apart from hyphens, the letters that a guess replaces, and the words that are spelled out.
- Proved: each word that's spelled out has the whole of its meaning in its place, after any amount, apart from case, spacing and hyphens. A meaning is left out just when it's crossed out, or its word is, with or without the word's stops and colons. In a letter that has a guess, it's only tested that the crossed-out letters which decide that are the ones that were typed.
- Proved, with or without guesses in the letter: a meaning replaces nothing from before a space, or before a dash, bracket, comma, "…" or quotation mark that stands. It may reach back past a full stop, `'`, `’`, a comma in a number or a hyphen that ends a line. A space that's both supplied and crossed out doesn't count.
- Only tested: that a meaning stops at a space with punctuation straight after it, and where it stops at a line's end beside a guess. It's proved that the choice to close up two lines there is only made after a hyphen, or before a letter that the guess replaces.
- Proved: every figure that the writer let stand is there, in order, unless a guess replaces it or it's in an ending such as `2nd<second>`. The same figure in a meaning counts. Setting an amount apart only adds spaces, none of them bracketed, and adds none to a letter that has no figure and no unread dot after a currency sign. The amount that's found in a word takes in every such dot.
- Only tested: which characters are figures, which commas are in numbers, that no figure is read twice when a meaning repeats its number, that an amount keeps its other signs, doubts, dots and brackets, where its spaces go, and that the two exceptions under "Amounts" get no amount.
- Only tested: that a meaning never swallows letters from the line before, unless it begins with them.
- Only tested: which spaces and hyphens are kept, that two numbers aren't run into one unless the second is supplied, mending split words, and where paragraphs begin.

**A suggestion always fits the letters marked as certain.**
- Proved: each certain letter is matched by the same letter in its place, and each uncertain stretch by at least one letter. So "rn" may be taken for "m" only where it's doubtful or unread. The same goes for a guess of your own that's entered in the tray. Case, the long s and the curl of an apostrophe are ignored.
- Proved: taking a guess changes no certain letter, and all that it adds to a version counts as supplied, apart from letters that an earlier guess had replaced. The word then has the letters of the one that was chosen, apart from case, and no character of the transcription outside it changes. That the text which is written back has just those letters and marks is checked on every call.
- Proved: every suggestion, and every guess of your own that's accepted, is divided so as to give each of the word's lines a letter.
- Only tested: finding the word's lines, that the copy then shows a letter on each, and that a guess reads whole and changes nothing round it in either version, but for the exception and the bug under "A guess at a split word".
- Only tested: that no word which fits is missed or refused, against slow models, the order of the list, a guess's capitals, and that the text which is written back hides just the letters that the guess replaces.

**Earlier guesses never count as evidence, in the open letter or any other, and no use of a word is counted twice.**
- Proved: every suggested word is in the open letter or another by the same writer, with none of its letters supplied, doubtful or unread, and the same is true of each use that's counted. The open letter has just the uses that it would as another letter. Swapping a letter's guessed characters for any others changes neither the words found in it nor which of them count.
- Proved: only whole words count, unless a meaning is inside one, which is a known bug. So "ho" from `ho[us]e` isn't one. A word takes in the letters that run on from it: directly, over an apostrophe, past a crossing-out with no space in it, or after a hyphen that ends a line, unless the next is a capital or a figure.
- Proved: no letter is left out of the words. A transcription's evidence is all of its words that stand and are certain, or none if it has a stray mark.
- Proved: a word's count has each use that was found for it just once, and joining the open letter's words to the rest repeats none. The open letter is never among the others.
- Checked on every call: marking a stretch or changing a word in the tray leaves every other stray mark stray, so `hous]e` doesn't turn into a certain "house".
- Proved: abbreviations are found in a text that has every guess rubbed out, and a letter with a stray mark gives no meanings. Checked on every call: making, changing or taking back a guess leaves the meanings that its letter gives as they were.
- Only tested: which abbreviations and meanings are certain, and that no guess changes the meaning that a press in its own letter fills in.
- Only tested: that two words aren't taken for one, against the reading version, finding stray marks, that no word is found twice in one place, that a guess at the word before breaks no tie, and which spellings of a name are the same writer.

**A page turn or a note is never taken for the writer's text.**
- Proved: a character that's set aside is never in the text that words and evidence are found from. Apart from spaces, `#` and `|`, nothing is set aside unless it's between two bars on its line.
- Proved: the copy shows each aside in its place among the writer's characters. The reading version has the notes that were found, in order, and putting them in changes nothing else in it but spacing.
- Only tested: that putting a note or a page turn in, changing it or taking it out changes none of the writer's words in either version, nor the evidence that suggestions and their order come from. The exceptions are a note that takes the place of an empty line, one that makes a full stop of the dot after it, and one that undoes an indent inside a meaning.
- Checked on every call: making, changing or taking back a guess leaves every note and page turn saying what it did, crossed out or not as it was, and between the same letters of what was seen.
- Only tested: which lines turn the page, which bars pair up, how notes and headings are spelled, that a heading comes before the notes on its line, where a note goes in the reading version, which ones it leaves out, and the numbers of the lines.

**Abbreviation never changes the line-for-line copy, and gives no word a second meaning.**
- Checked on every press: the line-for-line copy is as it was. It's proved that a press is only refused if it wouldn't be.
- Proved: when **Abbreviation** fills in a meaning, it adds one `<…>`, with the caret at the end of the meaning, and takes out or changes nothing that was typed.
- Checked whenever one is filled in: the stray marks are as they were, and so are the letter's other abbreviations and meanings that aren't crossed out.
- Proved: of the uses that were found for an abbreviation, the meaning that's chosen has more than any other, and one is chosen whenever there is such a meaning.
- Only tested: finding those uses, which abbreviations are the same, that the chosen meaning is then filled in, and Undo.
- Only tested: where the `<…>` goes, and that a word which has a meaning gets no second one.

**The caret isn't left in the wrong mark.**
- Checked on every call: marking leaves the caret outside every meaning, unless the selection was in one.
- Only tested: where the caret is after a guess.

**A letter and its copies count as one.**
- Proved: the other letters that are searched for a word never include the open letter's original or any of its copies, nor two letters with the same original. A copy is searched only if its original and every earlier copy have gone. No other letter by the writer is left out.
- Only tested: telling which letter is a copy of which, and which copy is the earliest, through any run of backups, restores, new titles and deletions.

**No guess changes what was seen, or what's suggested.**
- Proved: making, changing or taking back a guess of any length leaves the same certain, doubtful and unread letters in the same places, to find words and suggestions from. Two texts that agree on those, and on whether a mark is stray, have the same words and give the same evidence. That the text which is written back agrees with the old one is checked on every call.
- Proved: taking a guess back removes all of that word's guess, and changes nothing outside the word.
- Only tested: that the tray's list, order and notes then stay the same, that changing a guess gives what choosing the second would have, that taking one back leaves both versions as they were, and that all this outlasts a reload and a backup.

**Work isn't thrown away.**
- Proved: of the letters that are read from a backup, every one that's missing is picked to be added, going by its writer, title and text, under an id that no other letter has. A letter is only deleted after a yes to a question.
- Only tested: writing and reading a backup's file, saving, undo, work in two tabs, that a saved letter which can't be read is left alone, and that older letters and backups read as they did, apart from a dot after a note and a `#` beside one.

The proofs stop where the page begins. None covers how the lines are drawn or printed, a download's heading, or that the page hands the rules the right letter, word and version. Page tests read those back, and test/print.mjs reads Chromium's real print preview. It's proved that the page waits for a frame to be drawn before it asks to print.

## The code

    stet test           # most page tests need Chromium, and --scripts reads its print preview
    stet prove
    stet release        # writes the site to site/dist

In site/src, `text/` reads and rewrites the notation, `versions/` makes the two versions, `suggesting/` fits words and writes guesses, `abbreviating/` is the Abbreviation button, and `letters/` has the saved type, backups and samples. None of those has a var or a view, and the longer proofs are in a `proofs/` beside their code. `state/` and `views/` are the page.

The page uses Stet's look, panes, tree view, data table, tabs, combobox, dialogs, toasts, tooltips, file button, undo and icons. Three parts that might have fitted are left out:
- code_view's `CodeField` colors only programming languages, and doesn't wrap lines. The editor is a textarea over a colored copy of its text instead.
- The `Listener` of widgets/shortcuts leaves Ctrl+Z in a field to the browser, whose history lacks the toolbar's changes. The page uses that widget's key names, key caps and help sheet, and matches the keys itself.
- The combobox's floating list would cover the lines being checked, and take Enter from someone who's typing line for line. So suggestions are buttons in a tray.
