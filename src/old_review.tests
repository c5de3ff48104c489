import json
import system { FakeDisk }
import ./charge
import ./helpers { Bills, Name, Sketch, Small, charge_of, charges_of, group_of, made_up }
import ./journal { open_saved }
import ./queue

with Fs, Disk, FileInfo, FileControl = FakeDisk.new()

const before_flat_rows = Rules {}
const before_rounding = Rules { keeps_flat_apart: true }
const before_all_case = Rules { keeps_flat_apart: true, allows_for_rounding: true }

// Settles the groups that the first few choices pick from the queue.
fn reviewed(charges: [Charge], choices: [u8]) -> Review {
  var review = Review(charges)
  for choice in choices.first_items(3) {
    proposals = queue.rank(review.open)
    if proposals.is_empty() { break }
    review.settle(Decision {
      group: proposals[Int(choice) % proposals.size].group,
      verdict: :expected,
    })
  }

  review
}

// The rows of a charge that was made before flat ones were kept apart. If it had both kinds, the
// two charges that it becomes can have any effects.
type Rows = metered | flat | both(metered: [Small; 3], flat: [Small; 3])

fn with_effects(one: Charge, is_flat: Bool, effects: [Small; 3]) -> Charge {
  var part = charge_of("a/b/c", effects[0], effects[1], effects[2])
  part.labels = one.labels
  part.labels.is_flat = is_flat
  part
}

fn divide(one: Charge, sketch: Sketch, rows: Rows) -> List<Charge> {
  match rows {
    :metered => [one]
    :flat => [with_effects(one, true, sketch.effects)]
    :both(metered, flat) => [with_effects(one, false, metered), with_effects(one, true, flat)]
  }
}

test "an old review has the amounts that were shown, or is refused for a charge that's divided" (
  sketches: List<(Sketch, Rows)>,
  choices: List<u8>,
) {
  old_charges = charges_of(sketches.map(((sketch, _)) => sketch))
  shown = reviewed(old_charges, choices)
  decisions = shown.steps.map(step => step.decision)

  var charges = List<Charge>(), decided_and_divided = Set<Text>()
  for at, (sketch, rows) in sketches {
    one = old_charges[at]
    charges.append(divide(one, sketch, rows))
    if rows is :both(_, _) and decisions.any(decision => decision.group.has_labels_of(one)) {
      decided_and_divided.add(one.labels.item)
    }
  }

  journal = open_saved(made_up(charges), before_flat_rows, decisions) catch Outdated(e) {
    expect e is :divided(one) and decided_and_divided.has(one.labels.item)
    return
  }

  expect Review.resume(charges, journal.entries).steps.map(step => (step.decision, step.totals))
    == shown.steps.map(step => (step.decision, step.totals))
}

// Returns a credit with the same effects, since only a credit falls as its usage grows.
fn as_credit(one: Charge) -> Charge {
  drop = 2 * one.before
  Charge {
    labels: Labels { ..one.labels, is_credit: true },
    before: one.before - drop,
    at_new_usage: one.at_new_usage - drop,
    at_new_price: one.at_new_price - drop,
    after: one.after - drop,
  }
}

// Takes each charge as it was divided, and whether its price now counts as unmoved. Makes bills in
// which each one's usage grew, from a cent a unit, by enough to give its former usage effect.
fn allowing_for_rounding(old_charges: [(Charge, Bool)]) -> Comparison {
  var before = "", after = "", charges = List<Charge>()
  for (old_charge, is_unmoved) in old_charges {
    one = if old_charge.effect(:usage) < 0 { as_credit(old_charge) } else { old_charge }
    labels = "{one.labels.team},{one.labels.service},{one.labels.region},{one.labels.item}"
    before.add("{labels},{one.before.abs()},{one.before}e-2,USD,1\n")
    after.add("{labels},{one.at_new_usage.abs()}.001,{one.at_new_price}e-2,USD,1\n")
    charges.push(if is_unmoved { Charge { ..one, at_new_usage: one.at_new_price } } else { one })
  }

  texts = Bills.with_items(before, after)
  Comparison {
    before: Month { text: "before", bill: bill.parse(texts.before) },
    after: Month { text: "after", bill: bill.parse(texts.after) },
    charges,
  }
}

fn Review.items_by_step(self) -> List<List<Text>> {
  @steps.map(step => step.charges.map(one => one.labels.item))
}

test "a review from before rounding was allowed for resumes just if each step keeps its charges" (
  sketches: List<(Sketch, Bool)>,
  choices: List<u8>,
) {
  old_charges = charges_of(sketches.map(((sketch, _)) => sketch))
  shown = reviewed(old_charges, choices)
  decisions = shown.steps.map(step => step.decision)
  bills =
    allowing_for_rounding(List.filled_by(sketches.size, at => (old_charges[at], sketches[at].1)))

  if Review.resume(bills.charges, shown.entries).items_by_step() == shown.items_by_step() {
    expect open_saved(bills, before_rounding, decisions).entries == shown.entries
  } else {
    expect open_saved(bills, before_rounding, decisions) fails Outdated.regrouped(_)
  }
}

test "a new trend gets an old review refused if the charge joins, leaves or changes steps" {
  // This was a hidden rise, and is now a rise.
  launch = allowing_for_rounding([(charge_of("web/storage/us", 900, -800), true)])
  (rise, hidden) = (group_of(:rise, "web/*/*"), group_of(:hidden_rise, "web/*/*"))
  refused: List<List<Group>> = [[rise], [hidden], [rise, hidden], [hidden, rise]]
  for groups in refused {
    decisions = groups.map(group => Decision { group, verdict: :expected })
    expect open_saved(launch, before_rounding, decisions) fails Outdated.regrouped(_)
  }

  elsewhere = Decision { group: group_of(:rise, "ads/*/*"), verdict: :expected }
  expect open_saved(launch, before_rounding, [elsewhere]).entries == [:decided(elsewhere)]
}

table Spelling | text: Str {
  lower        | "zł"
  mixed        | "Zł"
  upper        | "ZŁ"
  other        | "kč"
}

fn in_capitals(text: Str) -> Text { text.replace("ł", "Ł").replace("č", "Č") }

type Few = Int where 1 <= it <= 3
data Line { team: Name, currency: Spelling, usage: Few, cost: Few, rate: Few }

fn former_charges(bills: Comparison) -> List<Charge> {
  charge.compare(
    bill.read_rows(bills.before.text, spelling => spelling.upper_ascii()),
    bill.read_rows(bills.after.text, spelling => spelling.upper_ascii()),
  )
}

// Returns each step's change, and the team and the currency of each of its charges.
fn Review.outline(self) -> List<(i128, Set<Text>)> {
  @steps.map(step => {
    names = step.charges.map(one => "{one.labels.team} {in_capitals(one.labels.currency)}")
    (step.totals.change(), Set.of(names))
  })
}

test "a review from when case could split a currency resumes just if its steps are as they were" (
  months: [[Line; 4]; 2],
  moves: [(u8, Bool); 3],
) {
  rows = months.map(lines => {
    lines
      .map(it => "{it.team.name},s,eu,{it.usage},{it.cost},{it.currency.text},{it.rate}")
      .join(" ")
  })

  texts = Bills(rows[0], rows[1])
  bills = texts.compared()
  var shown = Review(former_charges(bills))
  for (choice, reopens_first) in moves {
    proposals = queue.causes(shown.open) + queue.rank(shown.open)
    if proposals.is_empty() { break }
    group = proposals[Int(choice) % proposals.size].group
    shown.settle(Decision { group, verdict: :expected })
    if reopens_first and shown.steps.size > 1 { shown.reopen(0) }
  }

  renamed = json.decode<List<Entry>>(in_capitals(json.encode(shown.entries)))
  (was, now) = (shown.outline(), Review.resume(bills.charges, renamed).outline())
  if every at in 0..was.size { now[at].0 == was[at].0 and was[at].1.has_all(now[at].1) } {
    expect open_saved(bills, before_all_case, entries: shown.entries).entries == renamed
  } else {
    expect open_saved(bills, before_all_case, entries: shown.entries) fails Outdated.merged(_)
  }
}

test "an old step can't gain a hidden rise that nets to nothing, but its charges may merge" {
  split =
    Bills("a,s,eu,100,100,USD,1 b,s,eu,100,100,zł,1", "a,s,eu,200,110,USD,1 b,s,eu,200,100,ZŁ,1")
  bills = split.compared()
  hidden = Entry.decided(Decision { group: group_of(:hidden_rise, "*/s/eu"), verdict: :expected })
  expect Review.resume(bills.charges, [hidden]).expected_change() == 10_00
  expect Review.resume(former_charges(bills), [hidden]).expected_change() == 10_00
  expect open_saved(bills, before_all_case, entries: [hidden]) fails Outdated.merged(_)

  // Both spellings rose, so the one charge that they make has the same change.
  both = Bills("a,s,eu,1,1,zł,1 a,s,eu,1,3,ZŁ,1", "a,s,eu,2,2,zł,1 a,s,eu,1,4,ZŁ,1")
  rise = Entry.decided(Decision { group: group_of(:rise, "a/s/eu"), verdict: :expected })
  expect open_saved(both.compared(), before_all_case, entries: [rise]).entries == [rise]
}
