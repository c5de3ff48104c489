# Explain the Bigger Bill

This is a full-screen terminal program for an analyst who has to say why the cloud bill went up. It
loads two months of charges, and puts the largest unexplained change in front of you, divided into
usage, price and exchange rate. You *settle* that change by marking it expected or sending it to an
owner, and the next largest takes its place. Each decision becomes a *step* in a *bridge* from one
bill's total to the other's, which you can print.

## A first review
Build the program, and start it on the sample bills in a terminal of 80 by 24 or larger. The third
file keeps your decisions, and for this example it mustn't exist yet.

    stet build
    tmp/main sample/november.csv sample/december.csv tmp/review.json

The top of the screen says that the bill rose by 32,473.58, and that all of that is unexplained.
Press these keys, and let the screen change after each one.

1. Press `e` to mark the first group, a rise in us-east, as expected.
2. Press `n`, type `New model` and press Enter, to give that decision a note.
3. Press `o` and then Enter, to send the next group, a fall in storage, to its team.
4. Press `c` to see the causes, and `e` to mark the first one as expected.
5. Press `v` to see the bridge, and `q` to quit.

Each decision was saved as you made it, so the same command would carry on where you stopped. Add
`--print` to print the bridge.

    tmp/main sample/november.csv sample/december.csv tmp/review.json --print

```
                                                    Total      Change       Usage      Price  Exchange rate  Decision
Earlier bill                                   132,681.00
Rise in region us-east                         164,191.00  +31,510.00  +29,010.00  +2,500.00           0.00  Expected: New model
Fall in team analytics, service storage        147,811.00  -16,380.00  -16,380.00       0.00           0.00  Sent to analytics
Usage rise in analytics / warehouse / us-west  155,936.00   +8,125.00   +8,125.00       0.00           0.00  Expected
Unexplained                                    165,154.58   +9,218.58  +10,845.26  -3,310.83      +1,684.15
Later bill                                     165,154.58  +32,473.58  +31,600.26    -810.83      +1,684.15

Rises and falls left to review: 27,412.58
```

The program delivers nothing to an owner itself. This prints the two charges that you sent to the
analytics team, for you to pass on.

    tmp/main sample/november.csv sample/december.csv tmp/review.json --owner analytics

Both options refuse a review file that isn't there, and `--owner` fails if nothing was sent to that
name.

## Groups and causes
A *charge* is what one team paid for one item of a service in one region. Its change between the two
bills is divided into three *effects*: usage, price and exchange rate. A charge is *open* while any
effect that isn't zero is still unsettled.

A *group* says where the bill moved. It has the open charges that share a team, a service, a region
or several of those, and that moved the same way. Rises and falls are queued separately, so one
never cancels the other. A *hidden rise* is a charge whose own effects mostly cancel, as when its
usage doubles while its price halves. Groups may overlap, and settling one shrinks the others.

A *cause* says why the bill moved. It's one effect, going one way: usage for one team and service,
price for one service, or exchange rate for one currency. Settling a cause settles just that effect
of its charges, so you can settle the euro's move and still review the usage that's billed in euros.
Each charge then counts only what's left of it, in both lists, and settling a group settles all
that's left.

"Unexplained" is a net figure, so it grows when you settle a fall. "Rises and falls left" adds up
both without letting them cancel, and you've finished when it's zero. It can grow too, if you settle
a cause that was a fall and offset a rise in the same charge.

A before and an after are always the charges' real amounts in the two bills. Any of that difference
that's outside what you're looking at is given as *Elsewhere*, so before + change + elsewhere =
after.

Reopening a step makes what it settled unexplained again, and changes no other step. If a later one
overlaps it, that keeps just what you were shown when you settled it.

## The keys
| Key | What it does |
|-|-|
| Up, Down or a click | Select a row |
| `c` | Switch between the groups and the causes. The other keys work the same on both |
| `e` | Mark the selected group expected |
| `o` | Send it to an owner, who is its team unless you type a name |
| `b` | Break it down, as far as a single charge. Then `g` tries another label, and Esc goes back |
| `n` | Add a note to the latest decision, or in the bridge, to the selected one |
| `v` | Switch between the queue and the bridge |
| `u` | Undo the latest decision, or in the bridge, reopen the selected step |
| `q` | Quit |

### Typing ahead, and when the program stops
Keys that are typed before the screen is up are dropped. After that you can type ahead, except to
settle. An `e`, or the Enter that sends a group to an owner, counts only if that group or cause was
already drawn as the selected one when you pressed it. Otherwise it's ignored. A click selects the
row that was drawn under the pointer, and is ignored if the list has changed since. The program
can't see a delay between it and your terminal, as on a slow remote connection.

When a key or a click is ignored, or a decision, a note or an undo can't be saved, the program
*stops*, and says why. Until you press Esc with that warning on the screen, no key, paste or click
does anything, except Ctrl-C and Ctrl-Z. That Esc only clears the warning, so a question that's open
stays open, with its text from before the stop. If Ctrl-C or a signal ends the program while it's
stopped for a failed save, it prints the warning.

A terminal sends Esc and a key right behind it just as it sends Alt with that key, and keys that
wait while the program is busy arrive together too. So such a pair is ignored, like any Alt key, and
the program stops. The exceptions are the Alt keys that edit an open question: Alt with b, d, f,
Backspace, Left, Right or Ctrl-_. So an Esc with one of those right behind it edits the text, and
doesn't close the question. Likewise Esc, `[` and `A` together are Up, and so on for the other keys
that a terminal spells with Esc and `[` or `O`.

## The bills
Each bill is a UTF-8 CSV file with these columns, in any order. Other columns are ignored.

| Column | What it holds |
|-|-|
| `team`, `service`, `region` | Labels, which may be blank |
| `item` | The product or SKU, in both bills or neither. Give it if a service has several products, prices or fees |
| `usage` | How much was used, or blank or zero for a flat fee |
| `cost` | What the row cost in its own currency, such as `1234.56`. A credit is negative |
| `currency` | That currency's name, in any case, so `zł` and `ZŁ` are one |
| `exchange_rate` | What one unit of it was worth in the currency that you report in |

Rows with the same labels, item and currency make one charge, and their credits make another. A row
is a credit if its cost or its usage is negative, and is *flat* if its usage is blank or zero. Flat
rows make a charge of their own, apart from the metered ones, and so do flat credits. A flat
charge's change is all price and exchange rate. If two charges differ only in currency, each one's
name gives it, as in `s / c / eu / cpu / EUR`.

A bill's total is worked out from its rows. Each charge is rounded once, to the cent, so that total
can differ from the rows' exact sum by up to half a cent per charge.

A unit price is cost over usage, so a small cost that the bill rounded gives a false one. To allow
for that, when a metered charge's usage grew, its earlier usage is costed at its later unit price,
in its own currency. If that's less than 0.01 from the earlier cost, the price counts as unmoved,
and usage takes what would have been the price effect. Metered credits follow the same rule, by
size. Coarser rounding, such as whole yen or many rounded rows, can still show as price.

## Limits
**Rows that share their labels and item are averaged.** The bills can't say which row follows which,
so such rows stay one charge, at an average price and exchange rate. That can mislead:
- 750 free units, beside paid ones that go from 250 to 9,250 at 1.00, show as usage +2,250.00 and
  price +6,750.00, though no price moved.
- One fee that rises by 89,000.00, beside another that falls by as much, shows nothing at all.

The remedy is an `item` for each: one for the free tier and one for the paid units, or one for each
fee. If a column such as `sku` already tells them apart, rename it `item`.

**Some faults in a bill aren't noticed.**
- A spreadsheet's total row counts as a charge, so remove it first.
- The last row needs no line end, so a bill that's cut short in its last number is accepted.
- A zero-width space beside the name `item` hides that column, and its items are then averaged.

**A huge rise from a tiny usage can get both bills refused.** If a cost of 10 for 1e-12 units
becomes 1,000 for 1,000 units, the program says that the effects are too large.

**A review file has to be kept with care.**
- It belongs to the exact bytes of its two bills. Any change to them, even a blank line, needs a new
  review.
- A reopened step's note can stay in the file, where anyone who is given the file can read it.
- Don't give a newer review to an earlier release, which could settle other amounts from it. This
  release resumes an older review, or refuses it if a step could settle something else now.

**The screen can hide things.** Long titles can be cut to the same text, though `--print` and
`--owner` cut nothing. Below 80 by 24, `e` can settle a group that's out of sight.

**Large bills take a few seconds.** Two bills of a million rows and 200,000 charges load in about 2
seconds and 300 MB, and a decision on them, or `c`, takes up to about half a second. Resuming takes
a further second or so for every 100 decisions or reopenings. On bills with a name such as `zł`, a
review from before that was one currency with `ZŁ` takes up to three times as long, and about 550
MB, until it's next saved.

## What's proved
`stet prove` shows that these hold for any bills, and any sequence of decisions, notes and undos.
The proofs start from each row's numbers and labels, and stop at the values that are given to the
screen and to the file.

**The charges are the bills.**
- All of a row goes into the charge that has its labels, and none into any other.
- Whatever is in either bill is one charge, with its two amounts to the nearest cent, so the charges
  add up to the two bills.
- A charge's usage, price and exchange rate add up to its change.
- If its usage, average unit price, fee or average rate didn't move, that effect is exactly zero. So
  is the price effect when the allowance for rounding applies, and a flat charge's usage effect.

**Nothing is explained twice, and nothing goes missing.**
- Each effect of each charge is in exactly one step or in the remainder.
- The steps plus the remainder equal the difference between the bills, to the cent and effect by
  effect. "Unexplained", "Expected" and "With owners" add up to the same difference.
- The bridge's running total starts at one bill, has no gaps and ends at the other.
- The figures for a step, or for the remainder, are the sums of its own charges, and before +
  change + elsewhere = after.

**The largest change comes first, and a fall doesn't hide a rise in another charge.**
- The queue has every grouping of the open charges, with its true count and size, largest first. A
  hidden rise's size is the sum of its effects that went up.
- An open charge that rose is in a group that's at least as large as that rise, and is never in a
  "Fall". One whose own effects cancel is in the queue too, at no less than half of any that went
  up.
- Every unsettled effect that isn't zero is in just one cause. The causes have their true counts and
  sizes, largest first.
- A breakdown puts each of its group's open charges in just one part, and no other charge in any.
- The lists, and the selected group's or cause's totals and effects, are never out of date.
- The queue switches lists, or opens a breakdown, only when you ask.

**You settle what you were shown.**
- A group or a cause is settled only if it's the one that the program recorded as drawn when you
  pressed the key, with the very same charges and effects. Otherwise the program stops.
- Settling a group takes all that's left of its charges, and settling a cause takes just its effect.
- A group is sent to the name that you typed, or else to its own team.
- A note changes only its own step's note.
- An undo reopens just the selected step in the bridge, or the latest one in the queue. Its effects
  are open again, and the other steps stay as they were.

**A session has just what was saved.**
- A decision, a note or an undo is made if it's saved, and otherwise changes no step.
- Whenever a save fails, the program stops, with that as its reason.
- While it's stopped, no step or note changes. The warning is cleared only if the program recorded
  that very warning as drawn.
- Replaying what was saved on the same charges gives the same steps and amounts.
- A review is loaded only if it has the fingerprints of the two bills' text.

## What's only tested
`stet test --scripts` checks the rest on examples, generated inputs and simulated faults.
- **Reading the bills.** This covers the CSV's rows, numbers and labels, which spellings are one
  currency, and that a bill isn't refused needlessly.
- **The size of each effect.** The effects are compared with the textbook formulas in exact
  fractions, on any mix of metered, flat, free and credited rows.
- **The queue's details.** These are the titles, the order of ties, that no group is listed twice,
  which label a breakdown divides by, and that it can always reach a single charge.
- **What's drawn and printed.** After generated keys, the figures on the screen are compared with
  sums of their charges. Also tested are the bridge's rows, "Largest", "Queued separately", whether
  a step counts as "Expected" or "With owners", and that long text leaves the lists in sight.
- **Keys and clicks.** This covers which key does what, and that the program's record of what was
  drawn matches the screen. It also covers stopping for a click or an Alt key, and that nothing but
  Esc changes the screen at a warning.
- **The review file.** It reads back, survives a kill or a failing disk, and isn't overwritten by a
  second session. Whichever call to the disk fails, the screen says truly what the file holds.
- **Reviews from earlier releases.** Each resumes with the same change in every step, or is refused
  and left untouched.
- **The whole program.** Tests check that each stage's result is handed on to the next, from the
  example above to a review of 22,000 charges on a real terminal.

Numbers are checked as they're loaded, and a bill is refused if one is too large to work with. Other
sums and indexes are checked as the program runs, and it isn't proved never to panic.
