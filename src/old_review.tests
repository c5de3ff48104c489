// Reviews that earlier releases saved. Each change is tried on the whole program, with files in
// old_reviews/ that such a release wrote, and then on generated reviews.
import json
import server/scenarios { read_file, run_command, write_file }
import ./charge
import ./helpers {
  Bills, Name, Sketch, Small, charge_of, charges_of, group_of, made_up, sample, sample_totals,
  split_currency,
}
import ./journal { open_saved }
import ./main { with_bills }
import ./queue
import ./tests/helpers/machine { files, press, refusal, saved_steps, start }

const before_flat_rows = Rules {}
const before_rounding = Rules { keeps_flat_apart: true }
const before_all_case = Rules { keeps_flat_apart: true, allows_for_rounding: true }

// Settles the groups that the first few choices pick from the queue.
fn reviewed(charges: [Charge], choices: [u8]) -> Review {
  var review = Review(charges)
  for choice in choices.first_items(3) {
    proposals = queue.rank(review.leftovers)
    if proposals.is_empty() { break }
    review.settle(Decision {
      group: proposals[Int(choice) % proposals.size].group,
      verdict: :expected,
    })
  }

  review
}

// Puts the review beside the bills, and tries the screen and both reports on it.
fn expect_refused(bills: Bills, review: Str, owner: Str, why: Str) {
  with_bills(bills, () => {
    write_file("review.json", review)
    for option in ["", " --print", " --owner {owner}"] {
      expect refusal(files + option)
        == "explain-bill: \"review.json\" could settle other amounts now, so name a new file: "
          + "{why}\n"
    }

    expect read_file("review.json") == review
  })
}

// From before flat rows were kept apart

const old_fee_and_usage: Str = embed "old_reviews/fee_and_usage.json"
const old_sample: Str = embed "old_reviews/sample.json"
const old_sample_bridge: Str = embed "old_reviews/sample_bridge.txt"

test "an old review of a charge that's now divided is refused, and left alone" with scenarios {
  bills = Bills.of_numbers("100,100,USD,1 ,1000,USD,1", "50,50,USD,1 ,1200,USD,1")
  why = `the flat and metered rows of "web / compute / us" were one charge when it was saved`
  expect_refused(bills, old_fee_and_usage, "web", why)
}

test "an old review of the sample bills has the same steps, amounts and notes" with scenarios {
  with_bills(sample, () => {
    write_file("review.json", old_sample)
    expect run_command("{files} --print").stdout == old_sample_bridge

    press(start(sample_totals), "eu", "Reopened")
    expect read_file("review.json") != old_sample
    expect run_command("{files} --print").stdout == old_sample_bridge
  })
}

test "a review that settled a flat charge alone carries on" with scenarios {
  bills = Bills.of_numbers("100,100,USD,1 ,1000,USD,1", "150,150,USD,1 ,1200,USD,1")
  with_bills(bills, () => {
    session = start("1,100.00 → 1,350.00")
    press(session, "b", "by billing")
    press(session, "e", "Expected: Rise in web / compute / us / flat.")
    press(start("1,100.00 → 1,350.00"), "", "Unexplained +50.00   Expected +200.00")
  })
}

// The rows of a charge that was made before flat ones were kept apart. If it had both kinds, the
// two charges that it becomes can have any effects.
type Rows = metered | flat | both(metered: [Small; 3], flat: [Small; 3])

fn with_effects(one: Charge, is_flat: Bool, effects: [Small; 3]) -> Charge {
  var part = charge_of("a/b/c", effects[0], effects[1], effects[2])
  part.labels = one.labels
  part.labels.is_flat = is_flat
  part
}

fn divide(one: Charge, sketch: Sketch, rows: Rows) -> List<Charge> {
  match rows {
    :metered => [one]
    :flat => [with_effects(one, true, sketch.effects)]
    :both(metered, flat) => [with_effects(one, false, metered), with_effects(one, true, flat)]
  }
}

test "an old review has the amounts that were shown, or is refused for a charge that's divided" (
  sketches: List<(Sketch, Rows)>,
  choices: List<u8>,
) with journal {
  old_charges = charges_of(sketches.map(((sketch, _)) => sketch))
  shown = reviewed(old_charges, choices)
  decisions = shown.steps.map(step => step.decision)

  var charges = List<Charge>(), decided_and_divided = Set<Text>()
  for at, (sketch, rows) in sketches {
    one = old_charges[at]
    charges.append(divide(one, sketch, rows))
    if rows is :both(_, _) and decisions.any(decision => decision.group.has_labels_of(one)) {
      decided_and_divided.add(one.labels.item)
    }
  }

  journal = open_saved(made_up(charges), before_flat_rows, decisions) catch Outdated(e) {
    expect e is :divided(one) and decided_and_divided.has(one.labels.item)
    return
  }

  expect Review.resume(charges, journal.entries).steps.map(step => (step.decision, step.totals))
    == shown.steps.map(step => (step.decision, step.totals))
}

// From before rounding was allowed for

// This was written when the storage charge was a hidden rise. It settles the other two, for +25.00.
const old_launch: Str = embed "old_reviews/launch.json"

const launch = Bills.with_items(
  "search,storage,us,gb,0.000001,0.01,USD,1 search,compute,us,cpu,10,10.00,USD,1 "
    + "search,logging,us,gb,5,5.00,USD,1",
  "search,storage,us,gb,1000,100.00,USD,1 search,compute,us,cpu,30,30.00,USD,1 "
    + "search,logging,us,gb,10,10.00,USD,1",
)

test "an old review that a launch would now join is refused, and left alone" with scenarios {
  why = `"search / storage / us / gb" had another trend when it was saved, from rounding `
    + "taken for price"
  expect_refused(launch, old_launch, "search", why)
}

test "a new review that settled a launch carries on" with scenarios {
  with_bills(launch, () => {
    press(start("15.01 → 140.00"), "e", "Expected: Rise in team search, region us.")
    press(start("15.01 → 140.00"), "", "Expected +124.99")
  })
}

// Returns a credit with the same effects, since only a credit falls as its usage grows.
fn as_credit(one: Charge) -> Charge {
  drop = 2 * one.before
  Charge {
    labels: Labels { ..one.labels, is_credit: true },
    before: one.before - drop,
    at_new_usage: one.at_new_usage - drop,
    at_new_price: one.at_new_price - drop,
    after: one.after - drop,
  }
}

// Takes each charge as it was divided, and whether its price now counts as unmoved. Makes bills in
// which each one's usage grew, from a cent a unit, by enough to give its former usage effect.
fn allowing_for_rounding(old_charges: [(Charge, Bool)]) -> Comparison {
  var before = "", after = "", charges = List<Charge>()
  for (old_charge, is_unmoved) in old_charges {
    one = if old_charge.effect(:usage) < 0 { as_credit(old_charge) } else { old_charge }
    labels = "{one.labels.team},{one.labels.service},{one.labels.region},{one.labels.item}"
    before.add("{labels},{one.before.abs()},{one.before}e-2,USD,1\n")
    after.add("{labels},{one.at_new_usage.abs()}.001,{one.at_new_price}e-2,USD,1\n")
    charges.push(if is_unmoved { Charge { ..one, at_new_usage: one.at_new_price } } else { one })
  }

  texts = Bills.with_items(before, after)
  Comparison {
    before: Month { text: "before", bill: bill.parse(texts.before) },
    after: Month { text: "after", bill: bill.parse(texts.after) },
    charges,
  }
}

fn Review.items_by_step(self) -> List<List<Text>> {
  @steps.map(step => step.charges.map(one => one.labels.item))
}

test "a review from before rounding was allowed for resumes just if each step keeps its charges" (
  sketches: List<(Sketch, Bool)>,
  choices: List<u8>,
) with journal {
  old_charges = charges_of(sketches.map(((sketch, _)) => sketch))
  shown = reviewed(old_charges, choices)
  decisions = shown.steps.map(step => step.decision)
  bills =
    allowing_for_rounding(List.filled_by(sketches.size, at => (old_charges[at], sketches[at].1)))

  if Review.resume(bills.charges, shown.entries).items_by_step() == shown.items_by_step() {
    expect open_saved(bills, before_rounding, decisions).entries == shown.entries
  } else {
    expect open_saved(bills, before_rounding, decisions) fails Outdated.regrouped(_)
  }
}

test "a new trend gets an old review refused if the charge joins, leaves or changes steps"
    with journal {
  // This was a hidden rise, and is now a rise.
  bills = allowing_for_rounding([(charge_of("web/storage/us", 900, -800), true)])
  (rise, hidden) = (group_of(:rise, "web/*/*"), group_of(:hidden_rise, "web/*/*"))
  refused: List<List<Group>> = [[rise], [hidden], [rise, hidden], [hidden, rise]]
  for groups in refused {
    decisions = groups.map(group => Decision { group, verdict: :expected })
    expect open_saved(bills, before_rounding, decisions) fails Outdated.regrouped(_)
  }

  elsewhere = Decision { group: group_of(:rise, "ads/*/*"), verdict: :expected }
  expect open_saved(bills, before_rounding, [elsewhere]).entries == [:decided(elsewhere)]
}

// From before case was ignored in all of a currency's letters

// One of these settles a rise of +50.00, and the other an exchange rate's +5.00.
const old_split_currency: Str = embed "old_reviews/split_currency.json"
const old_zloty_rate: Str = embed "old_reviews/zloty_rate.json"
const zloty_rate = Bills.with_items("t,s,eu,cpu,100,100,zł,0.25", "t,s,eu,cpu,100,100,zł,0.30")

test "an old review that settled half of a split charge is refused, and left alone" with scenarios {
  why = `"Rise in t / s / eu" was settled while a currency's case could split a charge`
  expect_refused(split_currency, old_split_currency, "t", why)
}

test "an old review that names a currency in its former case carries on" with scenarios {
  with_bills(zloty_rate, () => {
    write_file("review.json", old_zloty_rate)
    title = "Exchange rate rise in t / s / eu / ZŁ"
    expect saved_steps() == [(title, "+5.00", "Expected")]
    expect read_file("review.json") == old_zloty_rate

    press(start("Expected +5.00"), "nrate\r", "Noted: rate")
    expect saved_steps() == [(title, "+5.00", "Expected: rate")]
  })
}

test "a new review that settled a charge in two spellings carries on" with scenarios {
  with_bills(split_currency, () => {
    press(start("25.00 → 50.00"), "e", "Expected +25.00")
    expect saved_steps() == [("Rise in t / s / eu", "+25.00", "Expected")]
  })
}

table Spelling | text: Str {
  lower        | "zł"
  mixed        | "Zł"
  upper        | "ZŁ"
  other        | "kč"
}

fn in_capitals(text: Str) -> Text { text.replace("ł", "Ł").replace("č", "Č") }

type Few = Int where 1 <= it <= 3

data Line { team: Name, currency: Spelling, usage: Few, cost: Few, rate: Few }

fn former_charges(bills: Comparison) -> List<Charge> {
  charge.compare(
    bill.read_rows(bills.before.text, spelling => spelling.upper_ascii()),
    bill.read_rows(bills.after.text, spelling => spelling.upper_ascii()),
  )
}

// Returns each step's change, and the team and the currency of each of its charges.
fn Review.outline(self) -> List<(i128, Set<Text>)> {
  @steps.map(step => {
    names = step.charges.map(one => "{one.labels.team} {in_capitals(one.labels.currency)}")
    (step.totals.change(), Set.of(names))
  })
}

test "a review from when case could split a currency resumes just if its steps are as they were" (
  months: [[Line; 4]; 2],
  moves: [(u8, Bool); 3],
) with journal {
  rows = months.map(lines => {
    lines
      .map(it => "{it.team.name},s,eu,{it.usage},{it.cost},{it.currency.text},{it.rate}")
      .join(" ")
  })

  texts = Bills(rows[0], rows[1])
  bills = texts.compared()
  var shown = Review(former_charges(bills))
  for (choice, reopens_first) in moves {
    proposals = queue.causes(shown.leftovers) + queue.rank(shown.leftovers)
    if proposals.is_empty() { break }
    group = proposals[Int(choice) % proposals.size].group
    shown.settle(Decision { group, verdict: :expected })
    if reopens_first and shown.steps.size > 1 { shown.reopen(0) }
  }

  renamed = json.decode<List<Entry>>(in_capitals(json.encode(shown.entries)))
  (was, now) = (shown.outline(), Review.resume(bills.charges, renamed).outline())
  if every at in 0..was.size { now[at].0 == was[at].0 and was[at].1.has_all(now[at].1) } {
    expect open_saved(bills, before_all_case, entries: shown.entries).entries == renamed
  } else {
    expect open_saved(bills, before_all_case, entries: shown.entries) fails Outdated.merged(_)
  }
}

test "an old step can't gain a hidden rise that nets to nothing, but its charges may merge"
    with journal {
  split =
    Bills("a,s,eu,100,100,USD,1 b,s,eu,100,100,zł,1", "a,s,eu,200,110,USD,1 b,s,eu,200,100,ZŁ,1")
  bills = split.compared()
  hidden = Entry.decided(Decision { group: group_of(:hidden_rise, "*/s/eu"), verdict: :expected })
  expect Review.resume(bills.charges, [hidden]).expected_change() == 10_00
  expect Review.resume(former_charges(bills), [hidden]).expected_change() == 10_00
  expect open_saved(bills, before_all_case, entries: [hidden]) fails Outdated.merged(_)

  // Both spellings rose, so the one charge that they make has the same change.
  both = Bills("a,s,eu,1,1,zł,1 a,s,eu,1,3,ZŁ,1", "a,s,eu,2,2,zł,1 a,s,eu,1,4,ZŁ,1")
  rise = Entry.decided(Decision { group: group_of(:rise, "a/s/eu"), verdict: :expected })
  expect open_saved(both.compared(), before_all_case, entries: [rise]).entries == [rise]
}

// From before all three

test "an old review that needs all three checks carries on, and is saved as a new one"
    with scenarios {
  with_bills(zloty_rate, () => {
    oldest = old_zloty_rate
      .replace(`"keeps_flat_apart": true,`, "")
      .replace(`"allows_for_rounding": true,`, "")
    expect not oldest.contains("true")
    write_file("review.json", oldest)
    expect saved_steps() == [("Exchange rate rise in t / s / eu / ZŁ", "+5.00", "Expected")]

    press(start("Expected +5.00"), "nrate\r", "Noted: rate")
    saved = read_file("review.json") else panic("it was saved")
    for field in ["keeps_flat_apart", "allows_for_rounding", "ignores_all_case"] {
      expect saved.contains("\"{field}\": true")
    }

    expect saved.contains(`"name": "ZŁ"`) and not saved.contains("Zł")
  })
}
