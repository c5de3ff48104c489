# Explain the Bigger Bill

A full-screen review queue for an analyst who has to say why the cloud bill went up. It loads two
months of charges, puts the group with the largest unexplained change first, and divides that
change into usage, price and exchange rate. Each decision becomes a step in a bridge from one total
to the other.

    stet build
    tmp/main sample/november.csv sample/december.csv tmp/review.json

The third file keeps the decisions. Run the same command again to carry on where you stopped. The
screen is laid out for 80 by 24 or larger.

| Key | What it does |
|-|-|
| Up, Down | Select a group. The groups may overlap, and settling one shrinks the others |
| `c` | Switch between the groups and the causes. The other keys work the same on both |
| `e` | Mark it expected |
| `o` | Send it to an owner, who is its team unless you type a name |
| `b` | Break it down, as far as a single charge. Then `g` tries another label, and Esc goes back |
| `n` | Add a note to the latest decision, or in the bridge, to the selected one |
| `v` | Switch between the queue and the bridge |
| `u` | Undo the latest decision, or in the bridge, reopen the selected step |
| `q` | Quit |

You can type ahead, except to settle. An `e`, or the Enter that sends a group to an owner, counts
only if that group or cause was already drawn as the selected one when you pressed it. Otherwise
it's ignored. A click selects the row that was drawn under the pointer, and is ignored if the list
has changed since. The program can't see a delay between it and your terminal, as on a slow remote
connection.

When a key or a click is ignored, or a decision, a note or an undo can't be saved, the program
*stops*, and says why. Until you press Esc with that warning on the screen, no key, paste or click
does anything, except Ctrl-C and Ctrl-Z. That Esc only clears the warning, so a question that's open
stays open, with its text from before the stop. If Ctrl-C ends the program while it's stopped for a
failed save, it prints the warning.

A terminal sends Esc and a key right behind it just as it sends Alt with that key, and keys that
wait while the program is busy arrive together too. So such a pair is ignored, like any Alt key, and
the program stops. The exceptions are the Alt keys that edit an open question: Alt with b, d, f,
Backspace, Left, Right or Ctrl-_. So an Esc with one of those right behind it edits the text, and
doesn't close the question. Likewise Esc, `[` and `A` together are Up, and so on for the other keys
that a terminal spells with Esc and `[` or `O`.

Reopening a step makes what it settled unexplained again, and changes no other step. If a later one
overlaps it, that keeps just what you were shown when you settled it.

Rises and falls are queued separately, so one never cancels the other. A *hidden rise* is a charge
whose own effects mostly cancel, as when its usage doubles while its price halves.

A group says where the bill moved, and a *cause* says why. It's one effect, going one way: usage for
one team and service, price for one service, or exchange rate for one currency. Settling a cause
settles just that effect of its charges, so you can settle the euro's move and still review the
usage that's billed in euros. Each charge then counts only what's left of it, in both lists, and
settling a group settles all that's left. If the cause was a fall that offset a rise, "Rises and
falls left" grows.

A before and an after are always the charges' real amounts in the two bills. Any of that difference
that's outside what you're looking at is given as *Elsewhere*, so before + change + elsewhere =
after.

These print the bridge, and the charges that were sent to one owner, for you to pass on. They refuse
a review file that isn't there.

    tmp/main sample/november.csv sample/december.csv tmp/review.json --print
    tmp/main sample/november.csv sample/december.csv tmp/review.json --owner analytics

## The bills
Each is a UTF-8 CSV file with these columns, in any order. Other columns are ignored.

| Column | What it holds |
|-|-|
| `team`, `service`, `region` | Labels, which may be blank |
| `item` | Optional: the product or SKU. Give it if a service has several products, prices or fees |
| `usage` | How much was used, or blank or zero for a flat fee |
| `cost` | What the row cost in its own currency, such as `1234.56`. A credit is negative |
| `currency` | That currency's name, in any case, so `zł` and `ZŁ` are one |
| `exchange_rate` | What one unit of it was worth in the currency that you report in |

Rows with the same labels, item and currency make one *charge*, and their credits make another. A
row whose usage is blank or zero is *flat*. Flat rows make a charge of their own, apart from the
metered ones, and so do flat credits. A flat charge's change is all price and exchange rate.

If two charges differ only in currency, each one's name gives it, as in `s / c / eu / cpu / EUR`.

The bills can't say which row follows which, so rows that share their labels and item stay one
charge, at an average price and exchange rate. That can mislead:
- 750 free units, beside paid ones that go from 250 to 9,250 at 1.00, show as usage +2,250.00 and
  price +6,750.00, though no price moved.
- One fee that rises by 89,000.00, beside another that falls by as much, shows nothing at all.

The remedy is an `item` for each: one for the free tier and one for the paid units, or one for each
fee. If a column such as `sku` already tells them apart, rename it `item`.

Each charge is rounded once, to the cent. So a bill's total can differ from the exact sum of its
rows, by up to half a cent per charge.

A unit price is cost over usage, so a small cost that the bill rounded gives a false one. So if a
metered charge's usage grew, its earlier usage is costed at its later unit price, in its own
currency. If that's less than 0.01 from the earlier cost, the price counts as unmoved, and usage
takes what would have been the price effect. Metered credits follow the same rule, by size. Coarser
rounding, such as whole yen or many rounded rows, can still show as price.

Two bills of a million rows and 200,000 charges load in about 2 seconds and 300 MB, and a decision
on them, or `c`, takes up to about half a second. Resuming takes a further second or so for every
100 decisions or reopenings. A review from before `zł` and `ZŁ` were one currency takes up to three
times as long on bills with such a name, until it's next saved.

## What's proved
These hold for any bills, and any sequence of decisions, notes and undos. The proofs start from each
row's numbers and labels, and stop at the values that are given to the screen and to the file.
What the screen then draws, which key does what, and that the program hands each stage's result on
to the next, are only tested.

**From rows to charges**
- A row is flat just if its usage is blank or zero, and a credit just if its cost or its usage is
  negative. All of a row goes into the charge that has its labels, and none into any other. Reading
  the CSV's rows, numbers and labels is only tested.
- Whatever is in either bill is one charge, with its own two amounts to the nearest cent. Nothing
  else is, so the charges add up to the two bills. That bills aren't refused needlessly is only
  tested.
- Usage, price and exchange rate add up to the change. If a charge's usage, average unit price, fee
  or average rate didn't move, that effect is exactly zero. So is the price effect if usage grew and
  the earlier cost is less than 0.01 from its usage at the later price. A flat charge never has a
  usage effect. The size of any other effect is only tested.

**The queue.** A charge counts only its unsettled effects here, and is *open* if any isn't zero.
- A group covers just the charges that have its trend and all of its labels. A charge's trend
  follows the rule in NOTES.md. Its *weight*, which it's ranked by, is the size of its change, or
  for a hidden rise the sum of its effects that went up.
- The queue has every grouping of the open charges by team, service, region or several of those,
  with its true count and weight, largest first. No group with any of those labels outweighs the
  first. That none is listed twice, and the order of groups that tie on both, are only tested.
- Whatever else falls, an open charge that rose is in the queue. Each group that has it isn't a
  fall, and weighs at least as much as that rise. A charge whose own effects cancel is in the queue
  too, and weighs at least half of any effect that went up, though it may be listed as a fall. Rows
  that cancel inside one charge aren't covered, as "The bills" explains.
- Every unsettled effect that isn't zero is in just one cause, and no other is in any. A cause has
  each charge whose effect goes its way, in its team and service, its service or its currency. The
  causes have their true counts and sizes, largest first and then by fewer charges. The order of
  those that tie on both, and their titles, are only tested.
- While a breakdown of a group or a cause is open, its parts take the queue's place. Each of its
  open charges is in just one part, and no other charge is in any. The parts keep its trend, or its
  effect and direction, and have their true sizes, largest first. Which label it divides by is only
  tested.
- A session starts on the whole queue of groups. It switches between groups and causes only when you
  ask, which closes any breakdown and selects the first row. A breakdown opens only when you ask,
  and on the selected group, and going back always closes it. That any group of several charges can
  be broken down is only tested.
- The groups or causes on offer, and the selected one's totals and effects, up and down, are never
  out of date. Its largest charge, and what's queued separately, are only tested.

**Decisions.** What's said of a group here goes for a cause too. The *chosen* step is the selected
one in the bridge, and the latest one in the queue.
- A decision settles the selected group, with the count, totals and weight that were on offer. A
  note goes on the chosen step, and changes nothing else. An undo reopens just the chosen step.
  Nothing else changes a step.
- Once a step is reopened, its effects are open again, and the other steps keep their order,
  decisions, notes and amounts. The bridge then selects the step that followed, or else the row
  above. An undo that's refused keeps the selection.
- A decision, a note or an undo is made if it's saved, and otherwise changes no step in the session.
  Whenever a save fails, the program stops, with that as its reason.
- The program keeps a record of what was drawn as selected when each key was pressed. A group is
  settled only if it's the one in that record, with the very same charges and effects. Otherwise the
  program stops, and an owner's question stays open with its name. That the record matches what was
  on the screen is only tested.
- While the program is stopped, no step or note changes, and the warning isn't replaced. It's
  cleared only if the record has that very warning. That it's drawn, that it takes Esc to clear it,
  and that other keys leave the selection and a question alone, are only tested. So is stopping for
  a click or an Alt key.
- A group is sent to the name that was typed, or else to its own team.
- Each effect of each charge is in exactly one step or in the remainder. A step has what its group
  covers in what was open when it was decided: all that was left of those charges, or for a cause,
  just its one effect. Settling a cause changes no other effect, and not the same one going the
  other way.
- A "Fall" group never takes a charge whose unsettled effects add up to a rise. It can take one
  effect that rose, along with a larger fall in the same charge.
- The steps plus the remainder equal the difference between the bills, to the cent and effect by
  effect. The bridge's running total starts at one bill, has no gaps and ends at the other.
  "Unexplained", "Expected" and "With owners" add up to the same difference. Whether a step counts
  as "Expected" or as "With owners" is only tested.
- The figures for a step, or for the remainder, are the sums of its own charges. Its before and
  after are their real amounts, and before + change + elsewhere = after.
- A session always has just the decisions and reopenings that it last loaded or saved. Replaying
  those on the same charges gives the same steps and amounts, so a reopened step doesn't come back.
  A review is loaded only if the fingerprints in it match. Writing the file, reading it back, and
  taking those fingerprints from the two bills, are only tested.

## What's only tested
Besides what's named above:
- The effects are compared with the textbook formulas in exact fractions, on any mix of metered,
  flat, free and credited rows, with several rows and rates to a charge.
- The screen and the printed text. After generated keys, the selected group's or cause's figures on
  the screen, and each step's in the bridge, are compared with sums of their charges. That includes
  when "Elsewhere" is shown. Keys that are typed before the screen is up do nothing, and long labels
  and notes leave the lists, the figures, and a cause's effect and currency in sight.
  Whatever is typed ahead, each step that's saved is compared with the screen from before the keys.
  A charge's name has its currency just if another charge differs only in that.
- Any keys, pastes and clicks behind each kind of stop change neither the screen nor the file. Each
  ASCII key is tried behind an Esc, and a click on each line behind keys that change the list.
- Two spellings are one currency just if they'd be one name for `--owner`, for every letter that has
  a case.
- Any mix of causes, groups and undos of any step is compared with a plain model, effect by effect.
- The review file: that it reads back, survives a kill or a failing disk, isn't overwritten by a
  second session, and is refused for other bills. One that was saved before flat rows were kept
  apart, before rounding was allowed for, or before case was ignored in all of a currency's letters,
  either resumes with the same change in each step, or is refused and left untouched. Whichever call
  to the disk fails, what the screen says of a save is compared with what the file holds. `--print`
  and `--owner` refuse a file that isn't there.

## What's checked as it runs
Numbers are checked as they're loaded, and a bill is refused if one is too large to work with. Other
sums and indexes are guarded, and the program isn't proved never to panic.
