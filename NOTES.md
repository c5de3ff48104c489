# Notes

## Rules that must always hold
1. No charge is explained twice, even when proposed groups overlap, and none goes missing.
2. What I've settled plus the remainder is the difference between the bills, to the cent.
3. A large rise is put in front of me, even when an unrelated fall hides it in the total.
4. Usage, price and exchange rate add up to the change, and what didn't move gets no blame.
   If no fee and no unit price moved, price gets none, whatever fees stand beside the usage.
   A unit price is the charge's average, over all the rows that share its labels and item.
   When usage grew, a price isn't blamed for less than a cent of rounding in the earlier bill.
5. The first group in the queue is the largest one left, and I settle exactly what I was shown.
   I only settle a group that was on the screen, selected, when I pressed the key.
6. A decision that I've seen accepted isn't lost, and is never applied to other bills.
7. A saved decision never comes back settling an amount that I wasn't shown.

## Other rules
- A bill is a CSV file whose rows have a usage, a cost in some currency, and that currency's
  exchange rate. Its total is worked out from those.
- Sending a group to an owner settles it: it leaves the remainder, and is a step of the bridge
  that's marked as waiting for that owner. The program delivers nothing itself.
- Groups are ranked gross. Rises and falls are never put in one group, since settling a group by its
  net change could dismiss a rise that nobody had seen.
- Usage is changed first, then price and then the exchange rate, so each effect includes its overlap
  with the ones before it.
- A charge's exchange rate in a month is the average of its rows' rates, weighted by their cost.
- Numbers are read to twelve decimal places. A charge's rows are converted and added exactly, and
  then rounded once to the cent, with a half going away from zero.
- Labels are trimmed, and are then compared exactly. Case is ignored in column names, in a currency,
  and in the name given to `--owner`.
- A bill is refused if a column that's used is repeated, or has a space such as a no-break one
  beside its name. Other columns may have any names.
- A row is a credit if its cost or its usage is negative. Negative usage with a positive cost is
  refused, and so is an exchange rate that isn't above zero.
- Both bills must have an `item` column, or neither.
- Usage that starts or stops is a usage effect, so a metered charge that's relabeled or moves to
  another currency is a fall in usage and a rise in usage.
- A flat charge never has a usage effect. A fee or a flat credit that starts, stops or changes is a
  price effect, so a fee that replaces metered usage is a rise in price and a fall in usage.
- A charge that stops being free is a price effect. A charge that cost nothing in the earlier month
  has no exchange rate effect.
- A charge is a hidden rise if the effects that cancel out are larger than its net change. It's
  ranked by the sum of its effects that went up, but the bridge gets its net change.
- A charge whose three effects are all zero is never proposed.
- Between groups of equal size, the one with fewer charges comes first.
- A breakdown starts with whichever of team, service and region puts the most in one part, and goes
  on to item, currency, credits and billing (flat or metered) once those are used up. It settles
  nothing, and closes when its last part is settled.
- A charge's name gives its currency just if another charge, in either bill, differs from it only in
  currency, even one that's settled or didn't change. A blank currency is "(no currency)".
- A flat charge's name ends in "(flat)" or "(flat credit)". A group is named by its labels, however
  few charges it has, so its title says "flat" or "metered" only if it was broken down by billing.
- "Unexplained" is a net figure, so it grows when a fall is settled. "Rises and falls left" adds up
  what the open charges are ranked by, and shrinks with every decision.
- A note or a charge's name is cut off after four lines on the screen. `--print` and `--owner` cut
  nothing.
- Keys that are typed before the screen is up are dropped.
- A group counts as drawn once its frame has been written to the terminal, and only with the count
  and amount that it had there. It still counts behind a question, but not while the bridge is shown
  or the program is suspended.
- The screen says that a key was ignored until a key is pressed with that message in sight.
- A decision, a note or an undo that can't be saved isn't made, and the screen says so. If the disk
  fails so late that the file may have it anyway, the screen says that, and to start again.
- A session ends by saying how many decisions are saved only if the file is still as it left it.
- A review's file is made by its first decision. A session that ends without one doesn't suggest
  `--print`, which would refuse it.
- A review belongs to the exact bytes of its two bills, so a corrected bill needs a new review.
- A review that was saved before flat rows were kept apart is refused, and left untouched, if any of
  its groups has the labels of a charge with both flat and metered rows, in either month or across
  the two. Otherwise it resumes with the same steps.
- A review that was saved before rounding was allowed for is refused, and left untouched, if a
  charge's new trend would have it join or leave a step. Otherwise it resumes with the same charges
  in each step, and their effects divided the new way.
- The program exits with 0 after `q`, with 130 after Ctrl-C, with 1 if it can't use a file or the
  terminal or nothing was sent to the `--owner`, and with 2 for a wrong command line. If what it
  prints can't be written, it exits with 101, or with 141 for a closed pipe.
