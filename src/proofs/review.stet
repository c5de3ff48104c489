// The lemma behind review.stet's claim about resuming.
part of review

spec fn is_first_to_cover(steps: [Step], at: Int, one: Charge) -> Bool {
  0 <= at < steps.size
    and steps[at].decision.group.holds(one)
    and every earlier in 0..at { not steps[earlier].decision.group.holds(one) }
}

proof fn step_has_all_it_covers(review: Review, at: Int, one: Charge) {
  require 0 <= at < review.steps.size
  claim review.steps[at].charges.count_of(one)
    == if is_first_to_cover(review.steps, at, one) { review.loaded.count_of(one) } else { 0 }

  if is_first_to_cover(review.steps, at, one) {
    sum_differs_at(review.steps, at, step => step.charges.count(each => each == one), _ => 0)
  }
}
