// The file that keeps a review's decisions, so that the analyst can stop and carry on later.
import codec
import file_changes { Snapshot }
import json { Json }
import sha256
import ./charge { Charge, metered_beside_flat }
import ./group { trend }
import ./review { Decision, Entry, can_resume }

// The SHA-256 of each bill's file. A decision names a group and not its amount, so on other bills
// it would settle charges that nobody had seen.
pub data Fingerprints is Json { before: Text, after: Text }

pub fn Fingerprints.new(before: Str, after: Str) -> Fingerprints {
  Fingerprints { before: codec.hex(sha256.sha256(before)), after: codec.hex(sha256.sha256(after)) }
}

data Contents {
  bills: Fingerprints,
  // A file without this was saved when flat and metered rows with the same labels were one charge.
  keeps_flat_apart: Bool = false,
  // A file without this was saved when a cent of rounding could be blamed on price.
  allows_for_rounding: Bool = false,
  // A file has `decisions`, or if any of those was reopened, `entries` in their place. An older
  // release then refuses it, where it would skip a field and settle other amounts.
  decisions: List<Decision>? = none,
  entries: List<Entry>? = none,
}

Contents is Json { is_saved = true }

// Returns none if the file has both lists, or neither.
fn Contents.all_entries(self) -> List<Entry>? {
  decisions = @decisions else return @entries
  if @entries is none { decisions.map(decision => Entry.decided(decision)) } else { none }
}

pub type Journal {
  path: Path,
  bills: Fingerprints,
  // What the file held when it was last read or saved.
  snapshot: Snapshot,
  pub readonly entries: List<Entry>,
}

pub data OtherBills {}

pub table Damaged | reason: LogLine {
  no_one_list     | "it should have either decisions or entries"
  no_such_step    | "it reopens a step that it doesn't have"
}

// A decision was made while this charge still had flat rows in it, so it might now settle an amount
// that nobody had seen.
pub data SinceDivided { charge: Charge }

// This charge had another trend when the decisions were made, so it would now join or leave a step.
pub data SinceRegrouped { charge: Charge }

// A file that isn't there yet is a review with no decisions.
pub fn Journal.open(take path: Path, bills: Fingerprints, charges: [Charge]) -> Journal {
  // The decisions are those in the file, and the file is about these bills.
  claim if succeeds {
    result.bills == bills and match result.snapshot.bytes {
      some(bytes) => json.decode_saved<Contents>(bytes) returns contents
        and contents.bills == bills
        and contents.all_entries() == result.entries
      none => result.entries.is_empty()
    }
  }

  snapshot = file_changes.snapshot(path)
  var entries = List<Entry>()
  if snapshot.bytes is some(bytes) {
    contents = json.decode_saved<Contents>(bytes)
    entries = contents.all_entries() else fail Damaged.no_one_list
    if not can_resume(entries) { fail Damaged.no_such_step }
    if contents.bills != bills { fail OtherBills {} }
    if not contents.keeps_flat_apart { check_undivided(decisions_in(entries), charges) }
    if not contents.allows_for_rounding { check_same_steps(decisions_in(entries), charges) }
  }

  Journal { path, bills, snapshot, entries }
}

fn decisions_in(entries: [Entry]) -> List<Decision> {
  entries.filter_map(entry => if entry is :decided(decision) { decision } else { none })
}

// Only the labels are compared, since dividing a charge can change its trend.
fn check_undivided(decisions: [Decision], charges: [Charge]) {
  for charge in metered_beside_flat(charges) {
    if decisions.any(decision => decision.group.has_labels_of(charge)) {
      fail SinceDivided { charge }
    }
  }
}

fn check_same_steps(decisions: [Decision], charges: [Charge]) {
  for charge in charges {
    if charge.at_exact_price is none { continue }
    former = charge.with_exact_price()
    if trend(former) != trend(charge) and step_of(former, decisions) != step_of(charge, decisions) {
      fail SinceRegrouped { charge }
    }
  }
}

fn step_of(charge: Charge, decisions: [Decision]) -> Size? {
  decisions.find_where(decision => decision.group.covers(charge))
}

// Fails with `changed` if another session has saved the review since, so neither overwrites the
// other's work. A save that fails in another way may still have replaced the file.
pub fn Journal.save(edit self, take entries: List<Entry>) {
  claim if succeeds { @entries == entries } else { @entries == old @entries }
  claim if succeeds { Snapshot.replace_if_unchanged returned _ }

  var contents = Contents { bills: @bills, keeps_flat_apart: true, allows_for_rounding: true }
  if entries.any(entry => entry is :reopened(_)) {
    contents.entries = entries
  } else {
    contents.decisions = decisions_in(entries)
  }

  text = json.pretty(json.encode(contents)) + "\n"
  @snapshot.replace_if_unchanged(@path, text)
  @snapshot = Snapshot { bytes: text.into_bytes() }
  @entries = entries
}

// False for a new review, until something is saved in it.
pub fn Journal.has_file(self) -> Bool { @snapshot.bytes is not none }

// True if the file can be read, and is as this session last loaded or saved it.
pub fn Journal.matches_file(self) -> Bool {
  now = file_changes.snapshot(@path) catch _ { return false }
  now.bytes == @snapshot.bytes
}
