# Notes

## Rules that must always hold
1. Nothing is explained twice, even when proposed groups overlap, and nothing goes missing. Each
   effect of each charge is in exactly one step or in the remainder, whatever I settle or undo. So
   what I've settled plus the remainder is the difference between the bills, to the cent, and effect
   by effect.
2. A large rise is put in front of me, even when an unrelated fall hides it in the total. Settling
   one effect never settles or hides another, and every unsettled effect that isn't zero is in just
   one cause.
3. Usage, price and exchange rate add up to the change, and what didn't move gets no blame.
   If no fee and no unit price moved, price gets none, whatever fees stand beside the usage.
   A unit price is the charge's average, over all the rows that share its labels and item.
   When usage grew, a price isn't blamed for less than a cent of rounding in the earlier bill.
4. A before and an after are the charges' real amounts in the two bills, and before + change +
   elsewhere = after.
5. The first group or cause in its list is the largest one left, and I settle exactly what I was
   shown. I only settle one that was on the screen, selected, when I pressed the key. The step
   that's reopened is the one that was selected.
6. A review resumes as I last saw it. A decision that I've seen accepted isn't lost, and a step that
   I've seen reopened is still gone. A saved decision is never applied to other bills, and never
   settles an amount that I wasn't shown.
7. I'm always told when something wasn't saved. Once a save fails or a key is ignored, nothing
   changes my review until I've seen the warning and cleared it.

## Other rules
These are the ones that neither SPEC.md nor README.md gives.

### Reading the bills
- Numbers are read to twelve decimal places. A charge's rows are converted and added exactly before
  it's rounded, and half a cent goes away from zero.
- Labels are trimmed, and are then compared exactly. Case is ignored in column names, and in all the
  letters of the name given to `--owner`. A currency is shown in capitals.
- A bill is refused if a column that's used is repeated, or has a space such as a no-break one
  beside its name. Other columns may have any names.
- Negative usage with a positive cost is refused, and so is an exchange rate that isn't above zero.

### Effects
- Usage is changed first, then price and then the exchange rate, so each effect includes its overlap
  with the ones before it.
- A charge's exchange rate in a month is the average of its rows' rates, weighted by their cost. One
  that cost nothing in the earlier month has no exchange rate effect.
- Usage that starts or stops is a usage effect, and a fee or a flat credit that starts, stops or
  changes is a price effect. So a metered charge that's relabeled or moves to another currency is a
  fall and a rise in usage, and a fee that replaces it is a fall in usage and a rise in price.
- A charge that stops being free is a price effect, unless the allowance for rounding covers it, as
  when a tiny free trial ends.

### The queue
- A session starts on the groups. `c` closes any breakdown and selects the first row, and does
  nothing in the bridge.
- A charge's trend goes by its unsettled effects. It's a hidden rise if those that cancel out are
  larger than its net change, and otherwise a rise or a fall by that change. So a "Fall" can take an
  effect that rose, along with a larger fall in the same charge.
- A rise or a fall is ranked by its net change, and the bridge gets the net change even of a hidden
  rise. "Rises and falls left" adds up the charges as groups rank them, in either list, and if it
  grows, its bar is at worst empty.
- Between groups or causes of equal size, the one with fewer charges comes first. Causes then go by
  usage, price and exchange rate in that order, and a rise comes before a fall.
- A breakdown starts with whichever of team, service and region puts the most in one part, and goes
  on to item, currency, credits and billing (flat or metered) once those are used up. Its parts keep
  its trend. It settles nothing, and closes when its last part is settled.
- A charge leaves the remainder's count, before and after once its last effect that isn't zero is
  settled. One that never changed stays there, and is never proposed.

### Reopening
- `u` stays in the list that's shown, and selects what it reopened if that's listed there. In the
  bridge it selects the step that followed, or else the row above. On a row that isn't a step, it
  says to select one, or that there's nothing to undo. A `u` that's refused keeps the selection.
- A `u` that's typed ahead reopens the step that the keys before it left selected.
- Since reopening changes no other step, a group can be in the queue, or in the bridge twice, beside
  a step with the same title.

### Names and figures
- A group is named by its labels, however few charges it has, so its title says "flat" or "metered"
  only if it was broken down by billing. A flat charge's name ends in "(flat)" or "(flat credit)".
- A cause's title gives any team, service or region that all its charges share. An exchange rate's
  ends with its currency, and so does each of its parts'.
- A charge's name gives its currency just if another charge, in either bill, differs from it only in
  currency, even one that's settled or didn't change. A blank currency is "(no currency)".
- A cause's "Queued separately" is the same effect going the other way, under all the labels in its
  title. Its "Largest" gives only that effect.
- "Elsewhere" is on the screen just if it isn't zero. In `--owner`, a step's table has that column
  just if it isn't zero for one of its charges.
- A note or a charge's name is cut off after four lines on the screen.

### Keys, clicks and stopping
- A group, a cause or a warning counts as drawn once its frame has been written to the terminal, and
  not while the program is suspended. A group or a cause counts only with the charges and effects
  that it had there, and does so behind a question, but not while the bridge is shown. An Esc that
  was pressed at one warning doesn't clear the next.
- For a click, a list has changed if it has other rows, or if another row is now under the pointer,
  as after scrolling or where a question was drawn. A note or a new selection doesn't change it. A
  click does nothing if it's on no row, then or now, or if a question is open when it's handled.
- The wheel does nothing while the program is stopped.
- A key that has no use where it's pressed does nothing, and doesn't stop the program, unless it has
  Alt or comes as an escape sequence that the program doesn't know. Nor does an Enter with no owner
  to send to stop it. That leaves the question open.
- An Enter whose answer can't be saved still closes the question. If the disk fails so late that the
  file may have the change anyway, the warning says that, and to start again.

### The review's file
- It's made by the first decision. A session that ends without one doesn't suggest `--print`, and a
  session ends by saying how many decisions are saved only if the file is still as it left it.
- A reopened decision stays in the file, with its note, unless it's the last entry there.
- A release from before causes, or from before steps could be reopened, refuses a file that has a
  cause or such a reopened decision, so it never takes one for something else. It reads any other.
- A review from an earlier release resumes, perhaps with its effects divided the new way. It's
  refused, and left untouched, if it was saved:
  - before flat rows were kept apart, and any of its groups has the labels of a charge with both
    flat and metered rows, in either month or across the two;
  - before rounding was allowed for, and a charge's new trend would have it join or leave a step;
  - or when `zł` and `ZŁ` were two currencies, and a step would have another change, or would gain a
    charge that it wasn't shown with, even one whose effects net to nothing.

### Exit codes
- The program exits with 0 after `q`, with 130 after Ctrl-C, with 1 if it can't use a file or the
  terminal or nothing was sent to the `--owner`, and with 2 for a wrong command line. If what it
  prints can't be written, it exits with 101, or with 141 for a closed pipe.
