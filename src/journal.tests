import system { FakeDisk }
import ./group { Group, Label }
import ./helpers { Sketch, Small, charge_of, charges_of }
import ./queue
import ./review { Review }

with Fs, Disk, FileInfo, FileControl = FakeDisk.new()

test "any decisions read back as they were last saved, and only for the same two bills" (
  saves: List<List<Decision>>,
) {
  bills = Fingerprints("before", "after")
  var journal = Journal.open("review.json", bills, [])
  for decisions in saves.first_items(3) {
    journal.save(decisions)
    expect Journal.open("review.json", bills, []).decisions == decisions
    for other in [Fingerprints("before ", "after"), Fingerprints("before", "after ")] {
      expect Journal.open("review.json", other, []) fails OtherBills {}
    }
  }
}

test "labels, owners and notes read back with any characters in them" {
  text = each("", " a  b ", "\"\\", "a\r\nb\t", "\x00\x1b", "é€😀\u{2028}", "\{[,:]}")
  decision = Decision {
    group: Group { trend: :hidden_rise, labels: [Label { dimension: :item, name: text }] },
    verdict: :sent_to(text),
    note: text,
  }

  var journal = Journal.open("review.json", Fingerprints("", ""), [])
  journal.save([decision])
  expect Journal.open("review.json", Fingerprints("", ""), []).decisions == [decision]
}

// The rows of a charge that was made before flat ones were kept apart. If it had both kinds, the
// two charges that it becomes can have any effects.
type Rows = metered | flat | both(metered: [Small; 3], flat: [Small; 3])

fn with_effects(one: Charge, is_flat: Bool, effects: [Small; 3]) -> Charge {
  var part = charge_of("a/b/c", effects[0], effects[1], effects[2])
  part.labels = one.labels
  part.labels.is_flat = is_flat
  part
}

fn divide(one: Charge, sketch: Sketch, rows: Rows) -> List<Charge> {
  match rows {
    :metered => [one]
    :flat => [with_effects(one, true, sketch.effects)]
    :both(metered, flat) => [with_effects(one, false, metered), with_effects(one, true, flat)]
  }
}

test "an old review has the amounts that were shown, or is refused for a charge that's divided" (
  sketches: List<(Sketch, Rows)>,
  choices: List<u8>,
) {
  old_charges = charges_of(sketches.map(((sketch, _)) => sketch))
  var shown = Review(old_charges)
  for choice in choices.first_items(3) {
    proposals = queue.rank(shown.open)
    if proposals.is_empty() { break }
    shown.settle(Decision {
      group: proposals[Int(choice) % proposals.size].group,
      verdict: :expected,
    })
  }

  bills = Fingerprints("before", "after")
  decisions = shown.steps.map(step => step.decision)
  Fs.files["review.json"] = json.encode(Contents { bills, decisions }).into_bytes()

  var charges = List<Charge>(), decided_and_divided = Set<Text>()
  for at, (sketch, rows) in sketches {
    one = old_charges[at]
    charges.append(divide(one, sketch, rows))
    if rows is :both(_, _) and decisions.any(decision => decision.group.has_labels_of(one)) {
      decided_and_divided.add(one.labels.item)
    }
  }

  journal = Journal.open("review.json", bills, charges) catch SinceDivided(e) {
    expect decided_and_divided.has(e.charge.labels.item)
    return
  }

  expect Review.resume(charges, journal.decisions).steps.map(step => (step.decision, step.totals))
    == shown.steps.map(step => (step.decision, step.totals))
}
