# Notes

## Rules that must always hold
1. Nothing is explained twice, even when proposed groups overlap, and nothing goes missing. Each
   effect of each charge is in exactly one step or in the remainder, whatever I settle or undo. So
   what I've settled plus the remainder is the difference between the bills, to the cent, and effect
   by effect.
2. A large rise is put in front of me, even when an unrelated fall hides it in the total. Settling
   one effect never settles or hides another, and every unsettled effect that isn't zero is in just
   one cause.
3. Usage, price and exchange rate add up to the change, and what didn't move gets no blame.
   If no fee and no unit price moved, price gets none, whatever fees stand beside the usage.
   A unit price is the charge's average, over all the rows that share its labels and item.
   When usage grew, a price isn't blamed for less than a cent of rounding in the earlier bill.
4. A before and an after are the charges' real amounts in the two bills, and before + change +
   elsewhere = after.
5. The first group or cause in its list is the largest one left, and I settle exactly what I was
   shown. I only settle one that was on the screen, selected, when I pressed the key. The step
   that's reopened is the one that was selected.
6. A review resumes as I last saw it. A decision that I've seen accepted isn't lost, and a step that
   I've seen reopened is still gone. A saved decision is never applied to other bills, and never
   settles an amount that I wasn't shown.
7. I'm always told when something wasn't saved. Once a save fails or a key is ignored, nothing
   changes my review until I've seen the warning and cleared it.

## Other rules
- A bill is a CSV file whose rows have a usage, a cost in some currency, and that currency's
  exchange rate. Its total is worked out from those.
- Sending a group to an owner settles it: it leaves the remainder, and is a step of the bridge
  that's marked as waiting for that owner. The program delivers nothing itself.
- Groups are ranked gross. Rises and falls are never put in one group, since settling a group by its
  net change could dismiss a rise that nobody had seen.
- Usage is changed first, then price and then the exchange rate, so each effect includes its overlap
  with the ones before it.
- A charge's exchange rate in a month is the average of its rows' rates, weighted by their cost.
- Numbers are read to twelve decimal places. A charge's rows are converted and added exactly, and
  then rounded once to the cent, with a half going away from zero.
- Labels are trimmed, and are then compared exactly. Case is ignored in column names, and in all
  the letters of a currency and of the name given to `--owner`. A currency is shown in capitals.
- A bill is refused if a column that's used is repeated, or has a space such as a no-break one
  beside its name. Other columns may have any names, and a zero-width space makes it another name.
- Every row is read as a charge, even a spreadsheet's total, and the last needs no line end.
- A row is a credit if its cost or its usage is negative. Negative usage with a positive cost is
  refused, and so is an exchange rate that isn't above zero.
- Both bills must have an `item` column, or neither.
- Usage that starts or stops is a usage effect, so a metered charge that's relabeled or moves to
  another currency is a fall in usage and a rise in usage.
- A flat charge never has a usage effect. A fee or a flat credit that starts, stops or changes is a
  price effect, so a fee that replaces metered usage is a rise in price and a fall in usage.
- A charge that stops being free is a price effect, unless the allowance for rounding covers it, as
  when a tiny free trial ends. A charge that cost nothing in the earlier month has no exchange rate
  effect.
- A charge counts only its unsettled effects, and its trend and weight go by those. Settling a group
  settles all that's left of its charges.
- A charge is a hidden rise if the effects that cancel out are larger than its net change. It's
  ranked by the sum of its effects that went up, but the bridge gets its net change.
- A charge whose three effects are all zero is never proposed.
- Between groups or causes of equal size, the one with fewer charges comes first. Causes then go by
  usage, price and exchange rate in that order, and a rise comes before a fall.
- A cause's title gives any team, service or region that all its charges share. An exchange rate's
  ends with its currency, and so does each of its parts'.
- A cause's "Queued separately" is the same effect going the other way, under all the labels in its
  title. Its "Largest" gives only that effect.
- `c` closes any breakdown and selects the first row, and does nothing in the bridge. `u` stays in
  the list that's shown, and selects what it reopened if that's listed there.
- Reopening a step changes no other, now or on resuming. A later step keeps just the charges and
  effects that it was shown with, even if its labels and trend cover what's reopened. So a group can
  be in the queue, or in the bridge twice, beside a step with the same title.
- After `u` in the bridge, the step that followed is selected, or else the row above. On a row that
  isn't a step, it says to select one, or that there's nothing to undo if there are none.
- A `u` that's typed ahead reopens the step that the keys before it left selected.
- "Elsewhere" is on the screen just if it isn't zero. In `--owner`, a step's table has that column
  just if it isn't zero for one of its charges.
- A charge leaves the remainder's count, before and after once its last effect that isn't zero is
  settled. One that never changed stays there.
- A breakdown starts with whichever of team, service and region puts the most in one part, and goes
  on to item, currency, credits and billing (flat or metered) once those are used up. It settles
  nothing, and closes when its last part is settled.
- A charge's name gives its currency just if another charge, in either bill, differs from it only in
  currency, even one that's settled or didn't change. A blank currency is "(no currency)".
- A flat charge's name ends in "(flat)" or "(flat credit)". A group is named by its labels, however
  few charges it has, so its title says "flat" or "metered" only if it was broken down by billing.
- "Unexplained" is a net figure, so it grows when a fall is settled. "Rises and falls left" adds up
  the open charges' weights as groups rank them, in either list. It can grow when a fall that offset
  a rise is settled, and its bar is then at worst empty.
- A note or a charge's name is cut off after four lines on the screen. `--print` and `--owner` cut
  nothing. A title is cut to the screen's width, even if two then look alike.
- Keys that are typed before the screen is up are dropped.
- A group or a cause counts as drawn once its frame has been written to the terminal, and only with
  the charges and effects that it had there. It still counts behind a question, or on a screen
  that's too small for it, but not while the bridge is shown or the program is suspended.
- A warning counts as drawn once its frame has been written too, and an Esc that was pressed at one
  doesn't clear the next. The wheel does nothing while the program is stopped.
- For a click, a list has changed if it has other rows, or if another row is now under the pointer,
  as after scrolling or where a question was drawn. A note or a new selection doesn't change it. A
  click does nothing if it's on no row, then or now, or if a question is open when it's handled.
- A key that has no use where it's pressed does nothing, and doesn't stop the program, unless it has
  Alt or comes as an escape sequence that the program doesn't know. Nor does an Enter with no owner
  to send to stop it. That leaves the question open.
- A decision, a note or an undo that can't be saved isn't made, and its Enter still closes the
  question. If the disk fails so late that the file may have it anyway, the warning says that, and
  to start again. A signal that ends the program at either warning prints it, as Ctrl-C does.
- A session ends by saying how many decisions are saved only if the file is still as it left it.
- A review's file is made by its first decision. A session that ends without one doesn't suggest
  `--print`, which would refuse it.
- A review belongs to the exact bytes of its two bills, so a corrected bill needs a new review.
- A release from before causes refuses a review that has one, and so never takes it for a group.
- A reopened decision stays in the review's file, with its note, unless it's the last entry there.
  A release from before steps could be reopened refuses such a file, and still reads any other.
- A review from an earlier release resumes, perhaps with its effects divided the new way, unless a
  step could settle something else now. Then it's refused, and left untouched. That's so if it was
  saved:
  - before flat rows were kept apart, and any of its groups has the labels of a charge with both
    flat and metered rows, in either month or across the two;
  - before rounding was allowed for, and a charge's new trend would have it join or leave a step;
  - or when `zł` and `ZŁ` were two currencies, and a step would have another change, or would gain a
    charge that it wasn't shown with, even one whose effects net to nothing.
- The program exits with 0 after `q`, with 130 after Ctrl-C, with 1 if it can't use a file or the
  terminal or nothing was sent to the `--owner`, and with 2 for a wrong command line. If what it
  prints can't be written, it exits with 101, or with 141 for a closed pipe.
