import ./group { Trend }
import ./helpers { Name, Sketch, charge_of, charges_of, group_of }

fn four_charges() -> Review {
  Review([
    charge_of("web/compute/us", 100),
    charge_of("web/storage/us", 20),
    charge_of("ads/compute/us", 3),
    charge_of("web/compute/eu", -50),
  ])
}

fn Review.expect_group(edit self, trend: Trend, pattern: Str) {
  @settle(Decision { group: group_of(trend, pattern), verdict: :expected })
}

fn Review.undo(edit self) {
  if not @steps.is_empty() { @reopen(@steps.size - 1) }
}

fn Review.changes(self) -> List<Cents> { @steps.map(step => step.totals.change()) }

test "a group that overlaps an earlier one gets only what's left" {
  var review = four_charges()
  review.expect_group(:rise, "web/*/*")
  review.expect_group(:rise, "*/compute/*")
  expect review.changes() == [120, 3] and review.remainder.change() == -50

  review.expect_group(:fall, "web/*/*")
  expect review.changes() == [120, 3, -50] and review.remainder.count == 0
  expect review.bills.change() == 73 and review.remainder.change() == 0
}

test "undo reopens the charges for another group" {
  var review = four_charges()
  review.undo()
  review.expect_group(:rise, "web/*/*")
  review.undo()
  expect review.steps.is_empty() and review.remainder == review.bills

  review.expect_group(:rise, "*/compute/*")
  expect review.changes() == [103] and review.remainder.change() == -30
}

test "a cause settles one effect, a group the rest, and an undo gives back just its own" {
  var review = Review([charge_of("web/db/us", 100, 20, 3), charge_of("ads/db/us", -500, 7)])
  review.expect_group(:price_rise, "*/db/*")
  expect review.steps[0].totals == Totals { count: 2, before: 2000_00, after: 1996_30, price: 27 }

  review.expect_group(:rise, "web/*/*")
  expect review.steps[1].totals
    == Totals { count: 1, before: 1000_00, after: 1001_23, usage: 100, exchange: 3 }

  review.undo()
  expect review.leftovers.map(one => one.change()) == [103, -500]
  review.undo()
  expect review.leftovers.map(one => one.change()) == [123, -493]
}

test "a charge leaves the remainder with its last effect, and one that never changed stays" {
  var review = Review([charge_of("web/db/us", 100, -100), charge_of("ads/db/us", 0)])
  review.expect_group(:usage_rise, "web/db/*")
  expect (review.remainder.count, review.remainder.elsewhere()) == (2, 100)
  review.expect_group(:price_fall, "*/db/*")
  expect review.remainder == Totals { count: 1, before: 1000_00, after: 1000_00 }
}

test "a later step doesn't take over what's reopened, though its group covers that" {
  var review = four_charges()
  review.expect_group(:rise, "web/*/*")
  review.expect_group(:rise, "*/compute/*")
  review.reopen(0)
  expect review.changes() == [3] and review.remainder.change() == 70

  review.expect_group(:rise, "*/compute/*")
  expect review.changes() == [3, 100] and review.remainder.change() == -30
}

test "a group keeps its charge when the cause that gave it its trend is reopened" {
  var review = Review([charge_of("web/db/us", 100, -500, 3)])
  review.expect_group(:price_fall, "*/db/*")
  review.expect_group(:rise, "web/*/*")
  review.reopen(0)
  expect review.changes() == [103]
  expect review.remainder == Totals { count: 1, before: 1000_00, after: 996_03, price: -500 }
}

test "a decision that's taken back at once leaves no entry, and any other is followed by one" {
  var review = four_charges()
  review.expect_group(:rise, "web/*/*")
  review.expect_group(:rise, "*/compute/*")
  entries = review.entries
  review.expect_group(:fall, "web/*/*")
  review.undo()
  expect review.entries == entries

  review.reopen(0)
  review.undo()
  expect review.entries == entries + [:reopened(0), :reopened(0)]
}

test "a note stays on its step when one before it is reopened, and when that's resumed" {
  var review = four_charges()
  review.expect_group(:rise, "web/*/*")
  review.expect_group(:rise, "*/compute/*")
  review.set_note(0, "Reopened")
  review.reopen(0)
  review.set_note(0, "Kept")
  resumed = Review.resume(four_charges().leftovers, review.entries)
  expect resumed.steps == review.steps and resumed.steps.map(step => step.decision.note) == ["Kept"]
}

type Move = settle(trend: Trend, team: Name?) | undo | reopen(choice: u8)

// Returns what a step takes from a charge that has these effects left, by the words of the rules.
fn model_share(left: [Int; 3], trend: Trend) -> [Int; 3] {
  (up, down) = (left.sum(each => max(each, 0)), left.sum(each => max(-each, 0)))
  is_hidden = min(up, down) > (up - down).abs()
  match trend {
    :rise => if up > down and not is_hidden { left } else { [0, 0, 0] }
    :hidden_rise => if is_hidden { left } else { [0, 0, 0] }
    :fall => if down > up and not is_hidden { left } else { [0, 0, 0] }
    :usage_rise => [max(left[0], 0), 0, 0]
    :usage_fall => [min(left[0], 0), 0, 0]
    :price_rise => [0, max(left[1], 0), 0]
    :price_fall => [0, min(left[1], 0), 0]
    :exchange_rise => [0, 0, max(left[2], 0)]
    :exchange_fall => [0, 0, min(left[2], 0)]
  }
}

// Returns each charge's item, bills and effects, unless those effects are all zero.
fn figures_of(charges: [Charge]) -> List<(Text, Int, Int, List<Int>)> {
  all = charges.map(one => {
    (one.labels.item, one.before, one.after, Effect.all.map(effect => Int(one.effect(effect))))
  })

  all.filter(one => one.3 != [0, 0, 0])
}

fn model_figures(sketches: [Sketch], shares: [[Int; 3]]) -> List<(Text, Int, Int, List<Int>)> {
  all = List.filled_by(sketches.size, item => {
    after = 1000_00 + sketches[item].effects.sum(each => Int(each))
    ("{item}", 1000_00, after, copy shares[item][..])
  })

  all.filter(one => one.3 != [0, 0, 0])
}

fn add_shares(edit left: List<[Int; 3]>, shares: [[Int; 3]], sign: Int) {
  for item, share in shares {
    for effect in 0..3 { left[item][effect] += sign * share[effect] }
  }
}

test "after any mix of causes, groups and undos, each effect is where a plain model puts it" (
  sketches: List<Sketch>,
  moves: List<Move>,
) {
  var review = Review(charges_of(sketches))

  // The model has each charge's three effects in the remainder, and in each step.
  var left: List<[Int; 3]> = sketches.map(sketch => {
    [Int(sketch.effects[0]), Int(sketch.effects[1]), Int(sketch.effects[2])]
  })

  var taken = List<List<[Int; 3]>>()
  for move in moves.first_items(12) {
    match move {
      :settle(trend, team) => {
        review.expect_group(trend, team?.name else "*")
        shares: List<[Int; 3]> = List.filled_by(sketches.size, item => {
          is_theirs = team is none or team == sketches[item].team
          if is_theirs { model_share(left[item], trend) } else { [0, 0, 0] }
        })

        add_shares(edit left, shares, -1)
        taken.push(shares)
      }
      :undo => {
        review.undo()
        if taken.pop() is some(shares) { add_shares(edit left, shares, 1) }
      }
      :reopen(choice) => if not taken.is_empty() {
        at = Int(choice) % taken.size
        review.reopen(at)
        add_shares(edit left, taken.remove(at), 1)
      }
    }
  }

  resumed = Review.resume(charges_of(sketches), review.entries)
  expect can_resume(review.entries) and resumed.steps == review.steps
  expect resumed.leftovers == review.leftovers and resumed.remainder == review.remainder

  expected = (taken + [left]).map(shares => model_figures(sketches, shares))
  expect review.steps.map(step => figures_of(step.charges)) + [figures_of(review.leftovers)]
    == expected
  for at, total in review.steps.map(step => step.totals) + [review.remainder] {
    for effect in Effect.all {
      expect total.effect(effect) == expected[at].sum(one => one.3[Int(effect)])
    }
  }
}
