import system { FakeDisk }
import ./group { Group, Label }
import ./helpers { Name, Sketch, Small, charge_of, charges_of, group_of, header }
import ./queue
import ./review { Review }

with Fs, Disk, FileInfo, FileControl = FakeDisk.new()

// Makes each decision, and then reopens any step that's chosen beside it.
fn with_reopenings(moves: [(Decision, u8?)]) -> List<Entry> {
  var entries = List<Entry>(), steps = 0
  for (decision, choice) in moves {
    entries.push(:decided(decision))
    if choice is some(at) { entries.push(:reopened(Int(at) % (steps + 1))) } else { steps += 1 }
  }

  entries
}

test "any entries read back as they were last saved, and only for the same two bills" (
  saves: List<List<(Decision, u8?)>>,
) {
  bills = Fingerprints("before", "after")
  var journal = Journal.open("review.json", bills, [])
  for moves in saves.first_items(3) {
    entries = with_reopenings(moves)
    journal.save(entries)
    expect Journal.open("review.json", bills, []).entries == entries
    for other in [Fingerprints("before ", "after"), Fingerprints("before", "after ")] {
      expect Journal.open("review.json", other, []) fails OtherBills {}
    }
  }
}

test "labels, owners and notes read back with any characters in them" {
  text = each("", " a  b ", "\"\\", "a\r\nb\t", "\x00\x1b", "é€😀\u{2028}", "\{[,:]}")
  decision = Decision {
    group: Group { trend: :hidden_rise, labels: [Label { dimension: :item, name: text }] },
    verdict: :sent_to(text),
    note: text,
  }

  var journal = Journal.open("review.json", Fingerprints("", ""), [])
  journal.save([:decided(decision)])
  expect Journal.open("review.json", Fingerprints("", ""), []).entries == [:decided(decision)]
}

fn open_saved(decisions: List<Decision>?, entries: List<Entry>?) -> Journal {
  bills = Fingerprints("", "")
  Fs.files["review.json"] = json.encode(Contents { bills, decisions, entries }).into_bytes()
  Journal.open("review.json", bills, [])
}

test "a file with both lists or neither, or that reopens a step that it doesn't have, is damaged" {
  decided = Entry.decided(Decision { group: group_of(:rise, "web/*/*"), verdict: :expected })
  expect open_saved(none, none) fails Damaged.no_one_list
  expect open_saved([], [decided]) fails Damaged.no_one_list
  expect open_saved(none, [decided, :reopened(1)]) fails Damaged.no_such_step
  expect open_saved(none, [decided, :reopened(0), :reopened(0)]) fails Damaged.no_such_step
}

// This is what the releases before reopenings read.
data EarlierContents is Json { bills: Fingerprints, decisions: List<Decision> }

test "an earlier release reads a review's decisions, and refuses one with a reopening" {
  decision = Decision { group: group_of(:rise, "web/*/*"), verdict: :expected }
  var journal = Journal.open("review.json", Fingerprints("", ""), [])
  journal.save([:decided(decision), :decided(decision)])
  expect json.decode<EarlierContents>(Fs.files["review.json"]).decisions == [decision, decision]

  journal.save(journal.entries + [:reopened(0)])
  expect json.decode<EarlierContents>(Fs.files["review.json"]) fails json.Error { .. }
}

// Settles the groups that the first few choices pick from the queue.
fn reviewed(charges: [Charge], choices: [u8]) -> Review {
  var review = Review(charges)
  for choice in choices.first_items(3) {
    proposals = queue.rank(review.open)
    if proposals.is_empty() { break }
    review.settle(Decision {
      group: proposals[Int(choice) % proposals.size].group,
      verdict: :expected,
    })
  }

  review
}

// The rows of a charge that was made before flat ones were kept apart. If it had both kinds, the
// two charges that it becomes can have any effects.
type Rows = metered | flat | both(metered: [Small; 3], flat: [Small; 3])

fn with_effects(one: Charge, is_flat: Bool, effects: [Small; 3]) -> Charge {
  var part = charge_of("a/b/c", effects[0], effects[1], effects[2])
  part.labels = one.labels
  part.labels.is_flat = is_flat
  part
}

fn divide(one: Charge, sketch: Sketch, rows: Rows) -> List<Charge> {
  match rows {
    :metered => [one]
    :flat => [with_effects(one, true, sketch.effects)]
    :both(metered, flat) => [with_effects(one, false, metered), with_effects(one, true, flat)]
  }
}

test "an old review has the amounts that were shown, or is refused for a charge that's divided" (
  sketches: List<(Sketch, Rows)>,
  choices: List<u8>,
) {
  old_charges = charges_of(sketches.map(((sketch, _)) => sketch))
  shown = reviewed(old_charges, choices)
  bills = Fingerprints("before", "after")
  decisions = shown.steps.map(step => step.decision)
  Fs.files["review.json"] = json.encode(Contents { bills, decisions }).into_bytes()

  var charges = List<Charge>(), decided_and_divided = Set<Text>()
  for at, (sketch, rows) in sketches {
    one = old_charges[at]
    charges.append(divide(one, sketch, rows))
    if rows is :both(_, _) and decisions.any(decision => decision.group.has_labels_of(one)) {
      decided_and_divided.add(one.labels.item)
    }
  }

  journal = Journal.open("review.json", bills, charges) catch SinceDivided(e) {
    expect decided_and_divided.has(e.charge.labels.item)
    return
  }

  expect Review.resume(charges, journal.entries).steps.map(step => (step.decision, step.totals))
    == shown.steps.map(step => (step.decision, step.totals))
}

fn with_unmoved_price(one: Charge) -> Charge {
  Charge { ..one, at_new_usage: one.at_new_price, at_exact_price: one.at_new_usage }
}

fn write_review_without_rounding(bills: Fingerprints, decisions: [Decision]) {
  contents = Contents { bills, keeps_flat_apart: true, decisions }
  Fs.files["review.json"] = json.encode(contents).into_bytes()
}

fn Review.items_by_step(self) -> List<List<Text>> {
  @steps.map(step => step.charges.map(one => one.labels.item))
}

test "a review from before rounding was allowed for resumes just if each step keeps its charges" (
  sketches: List<(Sketch, Bool)>,
  choices: List<u8>,
) {
  old_charges = charges_of(sketches.map(((sketch, _)) => sketch))
  shown = reviewed(old_charges, choices)
  bills = Fingerprints("before", "after")
  decisions = shown.steps.map(step => step.decision)
  write_review_without_rounding(bills, decisions)

  charges = List.filled_by(sketches.size, at => {
    (one, is_unmoved) = (old_charges[at], sketches[at].1)
    if is_unmoved { with_unmoved_price(one) } else { one }
  })

  if Review.resume(charges, shown.entries).items_by_step() == shown.items_by_step() {
    expect Journal.open("review.json", bills, charges).entries == shown.entries
  } else {
    expect Journal.open("review.json", bills, charges) fails SinceRegrouped { .. }
  }
}

test "a new trend gets an old review refused if the charge joins, leaves or changes steps" {
  launch = with_unmoved_price(charge_of("web/storage/us", 900, -800))  // It was a hidden rise.
  (rise, hidden) = (group_of(:rise, "web/*/*"), group_of(:hidden_rise, "web/*/*"))
  bills = Fingerprints("before", "after")
  refused: List<List<Group>> = [[rise], [hidden], [rise, hidden], [hidden, rise]]
  for groups in refused {
    write_review_without_rounding(bills, groups.map(group => Decision {
      group,
      verdict: :expected,
    }))

    expect Journal.open("review.json", bills, [launch]) fails SinceRegrouped { .. }
  }

  elsewhere = Decision { group: group_of(:rise, "ads/*/*"), verdict: :expected }
  write_review_without_rounding(bills, [elsewhere])
  expect Journal.open("review.json", bills, [launch]).entries == [:decided(elsewhere)]
}

table Spelling | text: Str {
  lower        | "zł"
  mixed        | "Zł"
  upper        | "ZŁ"
  other        | "kč"
}

fn in_capitals(text: Str) -> Text { text.replace("ł", "Ł").replace("č", "Č") }

type Few = Int where 1 <= it <= 3
data Line { team: Name, currency: Spelling, usage: Few, cost: Few, rate: Few }

fn charges_named_by(name: fn(Str) -> Text, before: Str, after: Str) -> List<Charge> {
  charge.compare(bill.parse(header + before, name), bill.parse(header + after, name))
}

fn open_with_former_names(entries: [Entry], charges: [Charge], former: [Charge]) -> Journal {
  bills = Fingerprints("before", "after")
  contents = Contents { bills, keeps_flat_apart: true, allows_for_rounding: true, entries }
  Fs.files["review.json"] = json.encode(contents).into_bytes()
  Journal.open("review.json", bills, charges, () => copy former)
}

// Returns each step's change, and the team and the currency of each of its charges.
fn Review.outline(self) -> List<(i128, Set<Text>)> {
  @steps.map(step => {
    names = step.charges.map(one => "{one.labels.team} {in_capitals(one.labels.currency)}")
    (step.totals.change(), Set.of(names))
  })
}

test "a review from when case could split a currency resumes just if its steps are as they were" (
  months: [[Line; 4]; 2],
  moves: [(u8, Bool); 3],
) {
  rows = months.map(lines => {
    lines
      .map(it => "{it.team.name},s,eu,{it.usage},{it.cost},{it.currency.text},{it.rate}\n")
      .join("")
  })

  former = charges_named_by(bill.former_currency_name, rows[0], rows[1])
  var shown = Review(former)
  for (choice, reopens_first) in moves {
    proposals = queue.causes(shown.open) + queue.rank(shown.open)
    if proposals.is_empty() { break }
    group = proposals[Int(choice) % proposals.size].group
    shown.settle(Decision { group, verdict: :expected })
    if reopens_first and shown.steps.size > 1 { shown.reopen(0) }
  }

  charges = charges_named_by(currency_name, rows[0], rows[1])
  renamed = json.decode<List<Entry>>(in_capitals(json.encode(shown.entries)))
  (was, now) = (shown.outline(), Review.resume(charges, renamed).outline())
  if every at in 0..was.size { now[at].0 == was[at].0 and was[at].1.has_all(now[at].1) } {
    expect open_with_former_names(shown.entries, charges, former).entries == renamed
  } else {
    expect open_with_former_names(shown.entries, charges, former) fails SinceMerged { .. }
  }
}

test "an old step can't gain a hidden rise that nets to nothing, but its charges may merge" {
  before = "a,s,eu,100,100,USD,1\nb,s,eu,100,100,zł,1\n"
  after = "a,s,eu,200,110,USD,1\nb,s,eu,200,100,ZŁ,1\n"
  former = charges_named_by(bill.former_currency_name, before, after)
  charges = charges_named_by(currency_name, before, after)
  hidden = Entry.decided(Decision { group: group_of(:hidden_rise, "*/s/eu"), verdict: :expected })
  expect Review.resume(charges, [hidden]).expected_change() == 10_00
  expect Review.resume(former, [hidden]).expected_change() == 10_00
  expect open_with_former_names([hidden], charges, former) fails SinceMerged { .. }

  // Both spellings rose, so the one charge that they make has the same change.
  (less, more) = ("a,s,eu,1,1,zł,1\na,s,eu,1,3,ZŁ,1\n", "a,s,eu,2,2,zł,1\na,s,eu,1,4,ZŁ,1\n")
  rise = Entry.decided(Decision { group: group_of(:rise, "a/s/eu"), verdict: :expected })
  expect open_with_former_names(
    [rise],
    charges_named_by(currency_name, less, more),
    charges_named_by(bill.former_currency_name, less, more),
  ).entries == [rise]
}
