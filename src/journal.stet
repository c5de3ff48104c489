// The file that keeps a review's decisions, so that the analyst can stop and carry on later.
import codec
import file_changes { Snapshot }
import json { Json }
import sha256
import ./bill { Labels, currency_name }
import ./charge { Charge, all_effects, metered_beside_flat }
import ./group { Group, Label, trend }
import ./review { Decision, Entry, Review, Step, can_resume }

// The SHA-256 of each bill's file. A decision names a group and not its amount, so on other bills
// it would settle charges that nobody had seen.
pub data Fingerprints is Json { before: Text, after: Text }

pub fn Fingerprints.new(before: Str, after: Str) -> Fingerprints {
  Fingerprints { before: codec.hex(sha256.sha256(before)), after: codec.hex(sha256.sha256(after)) }
}

data Contents {
  bills: Fingerprints,
  // A file without this was saved when flat and metered rows with the same labels were one charge.
  keeps_flat_apart: Bool = false,
  // A file without this was saved when a cent of rounding could be blamed on price.
  allows_for_rounding: Bool = false,
  // A file without this was saved when a currency's case was ignored only in A to Z.
  ignores_all_case: Bool = false,
  // A file has `decisions`, or if any of those was reopened, `entries` in their place. An older
  // release then refuses it, where it would skip a field and settle other amounts.
  decisions: List<Decision>? = none,
  entries: List<Entry>? = none,
}

Contents is Json { is_saved = true }

// Returns none if the file has both lists, or neither.
fn Contents.all_entries(self) -> List<Entry>? {
  decisions = @decisions else return @entries
  if @entries is none { decisions.map(decision => Entry.decided(decision)) } else { none }
}

pub type Journal {
  path: Path,
  bills: Fingerprints,
  // What the file held when it was last read or saved.
  snapshot: Snapshot,
  pub readonly entries: List<Entry>,
}

pub data OtherBills {}

pub table Damaged | reason: LogLine {
  no_one_list     | "it should have either decisions or entries"
  no_such_step    | "it reopens a step that it doesn't have"
}

// A decision was made while this charge still had flat rows in it, so it might now settle an amount
// that nobody had seen.
pub data SinceDivided { charge: Charge }

// This charge had another trend when the decisions were made, so it would now join or leave a step.
pub data SinceRegrouped { charge: Charge }

// This step would settle something else, now that case is ignored in all of a currency's letters.
pub data SinceMerged { group: Group }

pub fn same_as_now() -> List<Charge>? { none }

// A file that isn't there yet is a review with no decisions. `former_charges` returns the charges
// under their currencies' former names, or none if those are the same.
pub fn Journal.open(
  take path: Path,
  bills: Fingerprints,
  charges: [Charge],
  former_charges: fn() -> List<Charge>? = same_as_now,
) -> Journal {
  // The decisions are those in the file, with an old one's currencies under the names that they
  // have now, and the file is about these bills.
  claim if succeeds {
    result.bills == bills and match result.snapshot.bytes {
      some(bytes) => json.decode_saved<Contents>(bytes) returns contents
        and contents.bills == bills
        and contents.all_entries() is some(saved)
        and (result.entries == saved
          or (not contents.ignores_all_case and result.entries == with_new_currency_names(saved)))
      none => result.entries.is_empty()
    }
  }

  snapshot = file_changes.snapshot(path)
  var entries = List<Entry>()
  if snapshot.bytes is some(bytes) {
    contents = json.decode_saved<Contents>(bytes)
    entries = contents.all_entries() else fail Damaged.no_one_list
    if not can_resume(entries) { fail Damaged.no_such_step }
    if contents.bills != bills { fail OtherBills {} }

    // Each check brings the review up to the release that the next one starts from.
    former = if contents.ignores_all_case { none } else { former_charges() }
    as_named: [Charge] = former else charges
    if not contents.keeps_flat_apart { check_undivided(decisions_in(entries), as_named) }
    if not contents.allows_for_rounding { check_same_steps(decisions_in(entries), as_named) }
    if former is not none {
      shown = steps_of(as_named, entries)
      entries = with_new_currency_names(entries)
      check_same_changes(shown, steps_of(charges, entries))
    }
  }

  Journal { path, bills, snapshot, entries }
}

fn decisions_in(entries: [Entry]) -> List<Decision> {
  entries.filter_map(entry => if entry is :decided(decision) { decision } else { none })
}

// Only the labels are compared, since dividing a charge can change its trend.
fn check_undivided(decisions: [Decision], charges: [Charge]) {
  for charge in metered_beside_flat(charges) {
    if decisions.any(decision => decision.group.has_labels_of(charge)) {
      fail SinceDivided { charge }
    }
  }
}

fn check_same_steps(decisions: [Decision], charges: [Charge]) {
  for charge in charges {
    if charge.at_exact_price is none { continue }
    former = charge.with_exact_price()
    if trend(former) != trend(charge) and step_of(former, decisions) != step_of(charge, decisions) {
      fail SinceRegrouped { charge }
    }
  }
}

fn step_of(charge: Charge, decisions: [Decision]) -> Size? {
  decisions.find_where(decision => decision.group.covers(charge))
}

fn with_new_currency_names(entries: [Entry]) -> List<Entry> {
  entries.map(entry => {
    :decided(decision) = entry else return entry
    labels = decision.group.labels.map(label => {
      if label.dimension is :currency {
        Label { ..label, name: currency_name(label.name) }
      } else {
        label
      }
    })

    Entry.decided(Decision { ..decision, group: Group { ..decision.group, labels } })
  })
}

fn steps_of(charges: [Charge], entries: [Entry]) -> List<Step> {
  require charges.all(charge => charge.counted == all_effects)

  Review.resume(charges, entries).steps
}

// An equal change isn't enough, since a step could gain a hidden rise that nets to nothing.
fn check_same_changes(shown: [Step], resumed: [Step]) {
  for at, step in resumed {
    had = Set.of(shown[at].charges.map(charge => {
      Labels { ..charge.labels, currency: currency_name(charge.labels.currency) }
    }))

    if step.totals.change() != shown[at].totals.change()
        or step.charges.any(charge => not had.has(charge.labels)) {
      fail SinceMerged { group: shown[at].decision.group }
    }
  }
}

// Fails with `changed` if another session has saved the review since, so neither overwrites the
// other's work. A save that fails in another way may still have replaced the file.
pub fn Journal.save(edit self, take entries: List<Entry>) {
  claim if succeeds { @entries == entries } else { @entries == old @entries }
  claim if succeeds { Snapshot.replace_if_unchanged returned _ }

  var contents = Contents {
    bills: @bills,
    keeps_flat_apart: true,
    allows_for_rounding: true,
    ignores_all_case: true,
  }

  if entries.any(entry => entry is :reopened(_)) {
    contents.entries = entries
  } else {
    contents.decisions = decisions_in(entries)
  }

  text = json.pretty(json.encode(contents)) + "\n"
  @snapshot.replace_if_unchanged(@path, text)
  @snapshot = Snapshot { bytes: text.into_bytes() }
  @entries = entries
}

// False for a new review, until something is saved in it.
pub fn Journal.has_file(self) -> Bool { @snapshot.bytes is not none }

// True if the file can be read, and is as this session last loaded or saved it.
pub fn Journal.matches_file(self) -> Bool {
  now = file_changes.snapshot(@path) catch _ { return false }
  now.bytes == @snapshot.bytes
}
