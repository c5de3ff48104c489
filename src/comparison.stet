// The two bills that a review is about, from the text of their files to their charges.
import ./bill { Bill }
import ./charge { Charge }

pub data Month { text: Str, bill: Bill }

pub data Comparison { before: Month, after: Month, charges: List<Charge> }

pub fn Comparison.new(take before: Month, take after: Month) -> Comparison {
  charges = charge.compare(before.bill, after.bill)
  Comparison { before, after, charges }
}
