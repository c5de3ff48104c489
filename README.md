# Explain the Bigger Bill

A full-screen review queue for an analyst who has to say why the cloud bill went up. It loads two
months of charges, puts the group with the largest unexplained change first, and divides that
change into usage, price and exchange rate. Each decision becomes a step in a bridge from one total
to the other.

    stet build
    tmp/main sample/november.csv sample/december.csv tmp/review.json

The third file keeps the decisions. Run the same command again to carry on where you stopped. The
screen is laid out for 80 by 24 or larger.

| Key | What it does |
|-|-|
| Up, Down | Select a group. The groups may overlap, and settling one shrinks the others |
| `e` | Mark it expected |
| `o` | Send it to an owner, who is its team unless you type a name |
| `b` | Break it down, as far as a single charge. Then `g` tries another label, and Esc goes back |
| `n` | Add a note to the latest decision, or in the bridge, to the selected one |
| `v` | Switch between the queue and the bridge |
| `u` | Undo the latest decision |
| `q` | Quit |

Rises and falls are queued separately, so one never cancels the other. A *hidden rise* is a charge
whose own effects mostly cancel, as when its usage doubles while its price halves.

These print the bridge, and the charges that were sent to one owner, for you to pass on:

    tmp/main sample/november.csv sample/december.csv tmp/review.json --print
    tmp/main sample/november.csv sample/december.csv tmp/review.json --owner analytics

## The bills
Each is a UTF-8 CSV file with these columns, in any order. Other columns are ignored.

| Column | What it holds |
|-|-|
| `team`, `service`, `region` | Labels, which may be blank |
| `item` | Optional: the product or SKU. Give it if a service has usage in several units |
| `usage` | How much was used, or blank or zero for a flat fee |
| `cost` | What the row cost in its own currency, such as `1234.56`. A credit is negative |
| `currency` | That currency's name |
| `exchange_rate` | What one unit of it was worth in the currency that you report in |

Rows with the same labels, item and currency make one *charge*, and their credits make another. A
row whose usage is blank or zero is *flat*. Flat rows make a charge of their own, apart from the
metered ones, and so do flat credits. A flat charge's change is all price and exchange rate.

Each charge is rounded once, to the cent. So a bill's total can differ from the exact sum of its
rows, by up to half a cent per charge.

Two bills of a million rows and 200,000 charges load in under 2 seconds and 300 MB, and a decision
on them takes about 0.2 seconds.

## What's proved
These hold for any charges that were loaded, and any sequence of decisions and undos.
- Each charge is in exactly one step or in the remainder. A decision takes just the unsettled
  charges that its group covers.
- The steps plus the remainder equal the difference between the bills, to the cent, and each of
  those figures is the sum of its own charges. The bridge's running total starts at one bill, has
  no gaps and ends at the other.
- Settling a fall never settles a charge that rose. A charge's weight is at least the size of its
  change, and at least half of any effect that went up. Ranking groups by weight is only tested.
- Usage, price and exchange rate add up to the change. If a charge's usage didn't move, that effect
  is exactly zero. So is the effect of a price or a rate that didn't move, if the charge had usage
  and a cost in the earlier month.
- A flat charge never has a usage effect. If it had a cost in the earlier month and that didn't
  move, it has no price effect either. Which rows go into it is only tested.
- The decisions in a session are always those that it last loaded or was able to save. What's
  written in the file is only tested.

## What's only tested
- Reading the bills, pairing their charges, and the size of each effect, which is compared with the
  textbook formulas and with exact fractions. That includes price getting no blame when steady fees
  stand beside usage at one steady unit price.
- Matching a group's labels, and the queue: that it lists every grouping, largest first, and that a
  breakdown's parts make up the whole. It's compared with a search of all possible groups.
- The screen and the printed text, including that you settle the amounts that you were shown.
- The review file: that it reads back, survives a kill or a failing disk, isn't overwritten by a
  second session, and is refused for other bills. One that was saved before flat rows were kept
  apart either resumes with the same amounts, or is refused and left untouched.

Numbers are checked as they're loaded, and a bill is refused if one is too large to work with.
