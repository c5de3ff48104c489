import io
import system { FakeDisk }
import ./group { Group, Label }
import ./helpers { Bills, group_of, no_rows }

with Fs, Disk, FileInfo, FileControl = FakeDisk.new()

// Makes each decision, and then reopens any step that's chosen beside it.
fn with_reopenings(moves: [(Decision, u8?)]) -> List<Entry> {
  var entries = List<Entry>(), steps = 0
  for (decision, choice) in moves {
    entries.push(:decided(decision))
    if choice is some(at) { entries.push(:reopened(Int(at) % (steps + 1))) } else { steps += 1 }
  }

  entries
}

test "any entries read back as they were last saved, and only for the same two bills" (
  saves: List<List<(Decision, u8?)>>,
) {
  bills = no_rows.compared()
  var journal = Journal.open("review.json", bills)
  others = [
    Bills { ..no_rows, before: no_rows.before + "\n" },
    Bills { ..no_rows, after: no_rows.after + "\n" },
  ]
  for moves in saves.first_items(3) {
    entries = with_reopenings(moves)
    journal.save(entries)
    expect Journal.open("review.json", bills).entries == entries
    for other in others {
      expect Journal.open("review.json", other.compared()) fails OtherBills {}
    }
  }
}

test "labels, owners and notes read back with any characters in them" {
  text = each("", " a  b ", "\"\\", "a\r\nb\t", "\x00\x1b", "é€😀\u{2028}", "\{[,:]}")
  decision = Decision {
    group: Group { trend: :hidden_rise, labels: [Label { dimension: :item, name: text }] },
    verdict: :sent_to(text),
    note: text,
  }

  var journal = Journal.open("review.json", no_rows.compared())
  journal.save([:decided(decision)])
  expect Journal.open("review.json", no_rows.compared()).entries == [:decided(decision)]
}

// Writes a file as a release with these rules would, with either list or both, and then opens it.
pub fn open_saved(
  bills: Comparison,
  rules: Rules,
  decisions: List<Decision>? = none,
  entries: List<Entry>? = none,
) -> Journal {
  contents = Contents {
    bills: Fingerprints(bills.before.text, bills.after.text),
    keeps_flat_apart: rules.keeps_flat_apart,
    allows_for_rounding: rules.allows_for_rounding,
    ignores_all_case: rules.ignores_all_case,
    decisions,
    entries,
  }

  io.save("review.json", json.encode(contents))
  Journal.open("review.json", bills)
}

test "a file with both lists or neither, or that reopens a step that it doesn't have, is damaged" {
  decided = Entry.decided(Decision { group: group_of(:rise, "web/*/*"), verdict: :expected })
  (bills, rules) = (no_rows.compared(), Rules {})
  expect open_saved(bills, rules, none, none) fails Damaged.no_one_list
  expect open_saved(bills, rules, [], [decided]) fails Damaged.no_one_list
  expect open_saved(bills, rules, none, [decided, :reopened(1)]) fails Damaged.no_such_step
  expect open_saved(bills, rules, none, [
    decided,
    :reopened(0),
    :reopened(0),
  ]) fails Damaged.no_such_step
}

// This is what the releases before reopenings read.
data EarlierContents is Json { bills: Fingerprints, decisions: List<Decision> }

test "an earlier release reads a review's decisions, and refuses one with a reopening" {
  decision = Decision { group: group_of(:rise, "web/*/*"), verdict: :expected }
  var journal = Journal.open("review.json", no_rows.compared())
  journal.save([:decided(decision), :decided(decision)])
  expect json.decode<EarlierContents>(Fs.files["review.json"]).decisions == [decision, decision]

  journal.save(journal.entries + [:reopened(0)])
  expect json.decode<EarlierContents>(Fs.files["review.json"]) fails json.Error { .. }
}
