# Reviews
The four bugs below have since been fixed, and the keys behind an ignored one no longer act. The
owner settled the other questions as the program behaves.

## 2027-01-07, at 3e2e8c5
I read the code, and ran the built program on a terminal. These gave no fault:
- 4,200 random actions on 60 pairs of bills, with 577 reopenings, notes, breakdowns and kills,
  compared with a model in exact fractions.
- Reopening by keys and by mouse, in a bridge that scrolls, and from two sessions at once.
- Odd numbers, labels and line ends, screens down to 1 by 1, and bills from pipes. Review files that
  were cut short, behind a symbolic link, or of other bills.
- A million rows and 200,000 charges, which load in 2 s and 360 MB, with no key taking over 0.8 s.

### Bugs
**1. A save can fail without a word, if another key is typed right behind it.**
- Input: on the sample bills, settle three causes, and give the last a note. Make the next save
  fail, as by limiting the program's files to 100 bytes, with SIGXFSZ ignored. Press `n`, type more
  of the note, and send Enter and `q` together.
- Right answer: it says that the note wasn't saved. NOTES.md says "A decision, a note or an undo
  that can't be saved isn't made, and the screen says so", and README.md allows typing ahead.
- What it did: it printed "3 decisions saved", and exited with 0. No warning was ever written to the
  terminal, and the new text is lost. With `c` in place of `q`, the message line is just blank.
- An undo does the same, though the ticket says "Whenever a step isn't reopened, the screen says
  why". Let a second session add a note. In the first, press `v` and Up, and send `u` and `v`
  together. The step stays, and nothing is said.
- It happens at a person's speed too. On 200,000 charges, after a second session had added a note,
  I typed `c`, `u` and `v` 0.15 s apart. The undo was refused, and nothing was said.

**2. Case isn't ignored in a currency's letters outside A to Z.**
- Input: `t,s,eu,cpu,100,100,zł,0.25` in the earlier bill and `t,s,eu,cpu,100,200,ZŁ,0.25` in the
  later, with the sample's columns. Press `c`.
- Right answer: one charge, with a price rise of +25.00, as `pln` and `PLN` give. NOTES.md says that
  case is ignored in a currency.
- What it did: two charges, with a usage rise of +50.00 and a usage fall of -25.00, though usage
  didn't move. The price rise isn't shown.

### For the owner to decide
Each of these follows README.md or NOTES.md, but could hurt someone. I saw them all.
- **Should the keys behind an ignored one still act?** With one step settled, send Down, `e` and `u`
  together. The `e` is ignored, so the `u` takes back the earlier step, and its note is gone for
  good. A note that's typed behind such an `e` is added to the earlier step's note. Down, `o`,
  `Kim`, Enter, `n`, `why?` leaves "Kimnwhy?" as the owner, for the next Enter to send to. The
  screen does say that a key was ignored.
- **Should rows that cancel inside one charge be pointed out?** Two fees with the same labels and
  item, going from 1,000 to 90,000 and from 90,000 to 1,000, give "Nothing is left to explain".
  SPEC.md wants a large rise presented when an unrelated fall hides it.
- **Should a rise be settled as part of a "Fall"?** 1,000 units for 1,000,000.00 that become 2,000
  free ones are one Fall of -1,000,000.00. Settling it takes a usage rise of +1,000,000.00 too,
  which only the details and the causes show.
- **Should the screen warn when an average may put the blame in the wrong place?**
  - README.md's free tier shows as price +6,750.00, though no price moved.
  - 100 units at 1.00 EUR at each of the rates 1.0 and 1.2, with the second growing to 900, show as
    exchange rate +80.00, though neither rate moved.
  - 1 unit at 1.4 yen that's billed as 1, growing to 10,000,000 units, shows as price +26,000.00
    at a rate of 0.0065.
  - 1 unit for exactly 0.001 that becomes 10,000,000 at 0.01 shows as all usage, though the price
    rose tenfold.
- **Should a review survive a bill that's saved again?** One blank line at the end of a bill gets
  the review refused, though no charge changed. Unless she has the old file, she starts again.
- **Should a reopened step's note stay in the review file?** It does unless that step was the last
  entry, so anyone who is given the file can read it.

## 2027-01-07, second review, at 17e7912
The code is as it was for the review above, so its two bugs are still open. I ran the built program
on a terminal, and tried what that review didn't. These gave no fault:
- 6,000 generated reviews in the formats of four earlier releases, printed by those releases and by
  this one. Each had the same change in every step, or was refused.
- Pasting on the queue and into a note, clicks and resizing behind a question, Ctrl-Z, Ctrl-C,
  SIGTERM, SIGHUP and `NO_COLOR`.
- A review file that's deleted while in use, empty, in a missing folder, or one of the bills. Bills
  that are swapped, the same, or changed while in use.
- Stray quotes, a repeated header, extreme exponents, amounts in trillions, wide characters, and
  `--owner` with accents, `ß` or a leading dash.

### Bugs
In both, the large bills have 200,000 charges, on which `u` takes about half a second.

**1. An Esc that's typed ahead is lost, along with the next key. What follows then undoes or sends
steps that she never chose.**
- Input: on large bills, settle three groups and give each a note. Press `v`, Up, Up. Type `u`, Esc
  and `n`, 0.15 s apart, to reopen the first step, go back to the queue and add to the latest note.
  Then type `usual` and Enter.
- Right answer: two steps are left, and the last one's note ends in "usual". That's what the same
  keys at the same speed give on the sample bills. README.md says "You can type ahead, except to
  settle".
- What it did: neither Esc nor `n` did anything, and no key was said to be ignored. Each `u` of
  "usual" then reopened a step, so the bridge was empty, with its notes gone, and that was saved.
- An Esc that cancels a question is lost too. On large bills, type `e`, `o`, Esc and `n`, 0.1 s
  apart, and then `launch` and Enter. The first group should get that note. It got none, and the
  second group was settled as "Sent to launch".
- To see the first case on the sample bills, send `u`, Esc and `n` in one write.

**2. A click that's made while the program is busy selects another step than the one under the
pointer, and `u` reopens that one.**
- Input: on large bills, at 80 by 24, settle four groups and give each a note. Press `v`, and Up
  three times. Press `u`, click the second step 0.12 s later, and press `u` 0.1 s after that. The
  screen hadn't changed at the click or at the second `u`.
- Right answer: the first and second steps are reopened, or the click and its `u` are ignored with a
  warning. The ticket says "The step that's reopened is the one that was selected". NOTES.md lets a
  `u` follow keys that were typed ahead, but a click points at a step that's on the screen.
- What it did: it reopened the first and the third, whose note left the bridge with it. The third
  was never clicked or drawn as selected. The second, which she clicked, stayed.
- To see it on the sample bills, send `u`, `ESC[<0;10;8M`, `ESC[<0;10;8m` and `u` in one write.

### For the owner to decide
I saw each of these. None is plainly against README.md or NOTES.md, but each could hurt someone.
- **Should the bridge show a step's whole title?** At 80 columns, take the parts of a usage rise in
  `platform-engineering / Amazon Elastic Compute Cloud`, for `ap-southeast-1` and `ap-southeast-2`.
  Their titles are cut to the same text in the list, in the details and after "Reopened:". So she
  has only the amounts, owners and notes to tell her which one `u` will reopen.
- **Should a zero-width space beside `item` get a bill refused, as a no-break one does?** With
  U+200B after that name in both bills, the column is ignored. Two items that go from 1,000 to
  90,000 and from 90,000 to 1,000 then give "Nothing is left to explain".
- **Should a bill with no final line end get a warning?** One that's cut short in its last rate,
  from `1.12` to `1.`, is accepted. A cost of 100 EUR then shows as exchange rate -12.00.
- **Should a spreadsheet's total row be noticed?** `Total,,,,,100,USD,1` under a row of 100 doubles
  the bill, and shows as price +100.00. It's refused if its rate is blank.
- **Should `e` work when the screen is too small to show the group?** At 80 by 5 no group is drawn,
  and `e` settles +31,510.00 of the sample. Rule 5 in NOTES.md wants it on the screen, but README.md
  asks for 80 by 24.
- **Which rule holds when a small free trial ends?** Half a free unit that becomes 1,000,000 at 0.01
  shows as usage +10,000.00, by the allowance for rounding. NOTES.md also says, with no exception,
  "A charge that stops being free is a price effect".
