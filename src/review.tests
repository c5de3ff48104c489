import ./group { Trend }
import ./helpers { charge_of, group_of }

fn sample() -> Review {
  Review([
    charge_of("web/compute/us", 100),
    charge_of("web/storage/us", 20),
    charge_of("ads/compute/us", 3),
    charge_of("web/compute/eu", -50),
  ])
}

fn Review.expect_group(edit self, trend: Trend, pattern: Str) {
  @settle(Decision { group: group_of(trend, pattern), verdict: :expected })
}

fn Review.changes(self) -> List<Cents> { @steps.map(step => step.totals.change()) }

test "a group that overlaps an earlier one gets only what's left" {
  var review = sample()
  review.expect_group(:rise, "web/*/*")
  review.expect_group(:rise, "*/compute/*")
  expect review.changes() == [120, 3] and review.remainder.change() == -50

  review.expect_group(:fall, "web/*/*")
  expect review.changes() == [120, 3, -50] and review.open.is_empty()
  expect review.bills.change() == 73 and review.remainder.change() == 0
}

test "undo reopens the charges for another group" {
  var review = sample()
  review.undo()
  review.expect_group(:rise, "web/*/*")
  review.undo()
  expect review.steps.is_empty() and review.remainder == review.bills

  review.expect_group(:rise, "*/compute/*")
  expect review.changes() == [103] and review.remainder.change() == -30
}
