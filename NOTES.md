# Notes

## Open questions
- **What do the bills look like?** The spec names no format. Each is a CSV file whose rows have a
  usage, a cost in some currency, and that currency's exchange rate. A bill's total is worked out
  from those, so an invoice that converts and rounds in another way can differ from it by cents.
- **Does sending a group to an owner settle it?** Here it does: it leaves the remainder, and is a
  step of the bridge that's marked as waiting for that owner. The program delivers nothing itself.
- **Is a group's "largest change" net or gross?** Here it's gross. Rises and falls are never put in
  one group, since settling a group by its net change could dismiss a rise that nobody had seen.
- **Who gets the joint effect when usage, price and rate all move?** Here usage is changed first,
  then price and then the rate, so each effect includes its overlap with the ones before it.

## Rules that must always hold
1. No charge is explained twice, even when proposed groups overlap, and none goes missing.
2. What I've settled plus the remainder is the difference between the bills, to the cent.
3. A large rise is put in front of me, even when an unrelated fall hides it in the total.
4. Usage, price and exchange rate add up to the change, and what didn't move gets no blame.
5. The first group in the queue is the largest one left, and I settle exactly what I was shown.
6. A decision that I've seen accepted isn't lost, and is never applied to other bills.
