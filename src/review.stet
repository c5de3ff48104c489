// The state of a review: which charges have been settled by which decision, and what remains.
//
// Settling moves charges out of `open` and into a step. So a group that overlaps an earlier one can
// only find the charges that the earlier one left.
part proofs/review

import json { Json }
import ./charge { Charge, Totals, is_total_of, totals }
import ./group { Group }
import ./money { Cents }

pub type Verdict = expected | sent_to(Text)

pub fn Verdict.title(self) -> Text {
  match self {
    :expected => "Expected"
    :sent_to(owner) => "Sent to {owner}"
  }
}

// `note` has the reason for the change, or the question for its owner.
pub data Decision { group: Group, verdict: Verdict, note: Text = "" }

pub Decision is Json

pub fn Decision.summary(self) -> Text {
  if @note.is_empty() { @verdict.title() } else { "{@verdict.title()}: {@note}" }
}

// One step of the bridge from the earlier bill to the later one.
pub data Step { decision: Decision, charges: List<Charge>, totals: Totals }

pub type Review {
  // Every charge in the two bills, and what they come to.
  pub readonly loaded: ProofOnly<List<Charge>>,
  pub readonly bills: Totals,
  pub readonly steps: List<Step>,
  // The charges that aren't settled, and what they come to.
  pub readonly open: List<Charge>,
  pub readonly remainder: Totals,
}
  // No charge is explained twice, and none goes missing.
  claim every one: Charge {
    @open.count(each => each == one) + @steps.sum(step => step.charges.count(each => each == one))
      == @loaded.count(each => each == one)
  }

  // The settled changes plus the remainder are the difference between the bills.
  claim @steps.sum(step => step.totals.after - step.totals.before)
      + (@remainder.after - @remainder.before)
    == @bills.after - @bills.before

  // Every figure comes from the charges behind it, so none is a plug that forces the balance.
  claim is_total_of(@bills, @loaded) and is_total_of(@remainder, @open)
  claim every step in @steps { is_total_of(step.totals, step.charges) }

  // A charge belongs to the first decision that covers it, and is open only if none does.
  claim every at, step in @steps {
    every charge in step.charges {
      step.decision.group.holds(charge)
        and every earlier in 0..at { not @steps[earlier].decision.group.holds(charge) }
    }
  }
  claim every charge in @open {
    every step in @steps { not step.decision.group.holds(charge) }
  }

// So the amounts depend only on the charges and the groups, and not on what was undone on the way.
// That's why a review that's resumed settles what it did when it was saved.
pub proof fn same_groups_settle_the_same(a: Review, b: Review) {
  require a.loaded == b.loaded and a.steps.size == b.steps.size
  require every at, step in a.steps { step.decision.group == b.steps[at].decision.group }
  claim every at, step in a.steps { step.totals == b.steps[at].totals } by {
    prove every one: Charge {
      step.charges.count_of(one) == b.steps[at].charges.count_of(one)
    } by {
      // In both, the step has the charge just if it's the first to cover it.
      step_has_all_it_covers(a, at, one)
      step_has_all_it_covers(b, at, one)
    }

    prove is_permutation(step.charges, b.steps[at].charges)
  }
}

pub fn Review.new(take charges: List<Charge>) -> Review {
  claim result.loaded == charges and result.open == charges and result.steps.is_empty()

  bills = totals(charges)
  Review { loaded: proof_only(charges), bills, steps: [], open: charges, remainder: bills }
}

// Settles the decisions of an earlier session again.
pub fn Review.resume(take charges: List<Charge>, decisions: [Decision]) -> Review {
  claim result.loaded == charges and result.has_decisions(decisions)

  var review = Review(charges)
  for decision in decisions { review.settle(decision) }
  review
}

pub spec fn Review.has_decisions(self, decisions: [Decision]) -> Bool {
  @steps.size == decisions.size and every at, step in @steps { step.decision == decisions[at] }
}

pub fn Review.settle(edit self, take decision: Decision) {
  // It adds one step, with exactly the open charges that the group covers.
  claim @loaded == old @loaded
  claim @steps.size == (old @steps).size + 1 and @steps[..@steps.size - 1] == old @steps
  claim @steps.last() is some(step)
    and step.decision == decision
    and step.charges == (old @open).filter(charge => decision.group.holds(charge))
  claim @open == (old @open).filter(charge => not decision.group.holds(charge))

  // Dismissing a fall never takes a rise out of the queue with it.
  claim every charge in old @open {
    if decision.group.trend is :fall and charge.after > charge.before { @open.has(charge) }
  }

  covered = @open.filter(charge => decision.group.covers(charge))
  @open.retain(charge => not decision.group.covers(charge))
  @remainder = totals(@open)
  @steps.push(Step { decision, totals: totals(covered), charges: covered })
}

// Takes back the latest decision, if there is one.
pub fn Review.undo(edit self) {
  claim @loaded == old @loaded
  claim @steps == (old @steps)[..max((old @steps).size - 1, 0)]

  step = @steps.pop() else return
  @open.extend(step.charges)
  @remainder = totals(@open)
}

// True if this is `earlier` with a new note on one step, and no other change.
pub spec fn Review.has_note_added(self, earlier: Review, at: Int, note: Str) -> Bool {
  0 <= at < @steps.size
    and @steps.size == earlier.steps.size
    and @steps[at]
      == Step { ..earlier.steps[at], decision: Decision { ..earlier.steps[at].decision, note } }
    and (every other, step in @steps { other == at or step == earlier.steps[other] })
    and @open == earlier.open
}

pub fn Review.set_note(edit self, step: Size, note: Str) {
  require step < @steps.size
  claim @loaded == old @loaded
  claim @has_note_added(old self, step, note)

  @steps[step].decision.note = note
}

pub fn Review.expected_change(self) -> Cents {
  @steps.sum(step => if step.decision.verdict is :expected { step.totals.change() } else { 0 })
}

pub fn Review.change_with_owners(self) -> Cents {
  @steps.sum(step => if step.decision.verdict is :sent_to(_) { step.totals.change() } else { 0 })
}

// The three figures at the top of the screen are the difference between the bills.
pub proof fn the_figures_balance(review: Review) {
  claim review.expected_change() + review.change_with_owners() + review.remainder.change()
    == review.bills.after - review.bills.before
}
