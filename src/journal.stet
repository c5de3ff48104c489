// The file that keeps a review's decisions, so that the analyst can stop and carry on later.
import codec
import file_changes { Snapshot }
import json { Json }
import sha256
import ./comparison { Comparison }
import ./old_review { Rules, with_new_currency_names }
import ./review { Decision, Entry, can_resume, decisions_in }

// The SHA-256 of each bill's file. A decision names a group and not its amount, so on other bills
// it would settle charges that nobody had seen.
pub data Fingerprints is Json { before: Text, after: Text }

pub fn Fingerprints.new(before: Str, after: Str) -> Fingerprints {
  Fingerprints { before: codec.hex(sha256.sha256(before)), after: codec.hex(sha256.sha256(after)) }
}

data Contents {
  bills: Fingerprints,
  // An earlier release's file lacks some of these three, which `old_review.Rules` explains.
  keeps_flat_apart: Bool = false,
  allows_for_rounding: Bool = false,
  ignores_all_case: Bool = false,
  // A file has `decisions`, or if any of those was reopened, `entries` in their place. An older
  // release then refuses it, where it would skip a field and settle other amounts.
  decisions: List<Decision>? = none,
  entries: List<Entry>? = none,
}

Contents is Json { is_saved = true }

// Returns none if the file has both lists, or neither.
fn Contents.all_entries(self) -> List<Entry>? {
  decisions = @decisions else return @entries
  if @entries is none { decisions.map(decision => Entry.decided(decision)) } else { none }
}

fn Contents.rules(self) -> Rules {
  Rules {
    keeps_flat_apart: @keeps_flat_apart,
    allows_for_rounding: @allows_for_rounding,
    ignores_all_case: @ignores_all_case,
  }
}

pub type Journal {
  path: Path,
  bills: Fingerprints,
  // What the file held when it was last read or saved.
  snapshot: Snapshot,
  pub readonly entries: List<Entry>,
}

pub data OtherBills {}

pub table Damaged | reason: LogLine {
  no_one_list     | "it should have either decisions or entries"
  no_such_step    | "it reopens a step that it doesn't have"
}

// A file that isn't there yet is a review with no decisions.
pub fn Journal.open(take path: Path, compared: Comparison) -> Journal {
  // The decisions are those in the file, with an old one's currencies under the names that they
  // have now, and the file is about these bills.
  claim if succeeds {
    result.bills == Fingerprints(compared.before.text, compared.after.text)
      and match result.snapshot.bytes {
        some(bytes) => json.decode_saved<Contents>(bytes) returns contents
          and contents.bills == result.bills
          and contents.all_entries() is some(saved)
          and (result.entries == saved
            or (not contents.ignores_all_case and result.entries == with_new_currency_names(saved)))
        none => result.entries.is_empty()
      }
  }

  bills = Fingerprints(compared.before.text, compared.after.text)
  snapshot = file_changes.snapshot(path)
  var entries = List<Entry>()
  if snapshot.bytes is some(bytes) {
    contents = json.decode_saved<Contents>(bytes)
    saved = contents.all_entries() else fail Damaged.no_one_list
    if not can_resume(saved) { fail Damaged.no_such_step }
    if contents.bills != bills { fail OtherBills {} }
    entries = old_review.upgrade(saved, contents.rules(), compared)
  }

  Journal { path, bills, snapshot, entries }
}

// Fails with `changed` if another session has saved the review since, so neither overwrites the
// other's work. A save that fails in another way may still have replaced the file.
pub fn Journal.save(edit self, take entries: List<Entry>) {
  claim if succeeds { @entries == entries } else { @entries == old @entries }
  claim if succeeds { Snapshot.replace_if_unchanged returned _ }

  var contents = Contents {
    bills: @bills,
    keeps_flat_apart: true,
    allows_for_rounding: true,
    ignores_all_case: true,
  }

  if entries.any(entry => entry is :reopened(_)) {
    contents.entries = entries
  } else {
    contents.decisions = decisions_in(entries)
  }

  text = json.pretty(json.encode(contents)) + "\n"
  @snapshot.replace_if_unchanged(@path, text)
  @snapshot = Snapshot { bytes: text.into_bytes() }
  @entries = entries
}

// False for a new review, until something is saved in it.
pub fn Journal.has_file(self) -> Bool { @snapshot.bytes is not none }

// True if the file can be read, and is as this session last loaded or saved it.
pub fn Journal.matches_file(self) -> Bool {
  now = file_changes.snapshot(@path) catch _ { return false }
  now.bytes == @snapshot.bytes
}
