// The file that keeps a review's decisions, so that the analyst can stop and carry on later.
import codec
import file_changes { Snapshot }
import json { Json }
import sha256
import ./review { Decision }

// The SHA-256 of each bill's file. A decision names a group and not its amount, so on other bills
// it would settle charges that nobody had seen.
pub data Fingerprints is Json { before: Text, after: Text }

pub fn Fingerprints.new(before: Str, after: Str) -> Fingerprints {
  Fingerprints { before: codec.hex(sha256.sha256(before)), after: codec.hex(sha256.sha256(after)) }
}

data Contents { bills: Fingerprints, decisions: List<Decision> }

Contents is Json { is_saved = true }

pub type Journal {
  path: Path,
  bills: Fingerprints,
  // What the file held when it was last read or saved.
  snapshot: Snapshot,
  pub readonly decisions: List<Decision>,
}

pub data OtherBills {}

// A file that isn't there yet is a review with no decisions.
pub fn Journal.open(take path: Path, bills: Fingerprints) -> Journal {
  snapshot = file_changes.snapshot(path)
  var decisions = List<Decision>()
  if snapshot.bytes is some(bytes) {
    contents = json.decode_saved<Contents>(bytes)
    if contents.bills != bills { fail OtherBills {} }
    decisions = contents.decisions
  }

  Journal { path, bills, snapshot, decisions }
}

// Fails with `changed` if another session has saved the review since, so neither overwrites the
// other's work.
pub fn Journal.save(edit self, take decisions: List<Decision>) {
  claim if succeeds { @decisions == decisions } else { @decisions == old @decisions }
  claim if succeeds { Snapshot.replace_if_unchanged returned _ }

  text = json.pretty(json.encode(Contents { bills: @bills, decisions })) + "\n"
  @snapshot.replace_if_unchanged(@path, text)
  @snapshot = Snapshot { bytes: text.into_bytes() }
  @decisions = decisions
}
