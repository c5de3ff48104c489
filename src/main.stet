// explain-bill BEFORE AFTER REVIEW
//
// Loads two months of cloud charges, and has an analyst explain the difference on a full screen.
import cli
import io
import json
import screen_io { ScreenIo }
import system { unquoted_line }
import terminal
import extra/term_ui as ui
import ./app { App }
import ./bill { Bill, former_currency_name }
import ./charge { Charge, Incomparable }
import ./group { charge_title, labels_title }
import ./journal {
  Damaged, Fingerprints, Journal, OtherBills, SinceDivided, SinceMerged, SinceRegrouped,
}
import ./keyboard
import ./report

// Explains the difference between two monthly bills, which are the CSV files BEFORE and AFTER. Each
// decision is saved in the file REVIEW, and if that's already there, the review carries on from it.
data Options {
  before: cli.File,
  after: cli.File,
  review: cli.File,
  print: Bool,   // print the bridge, and don't open the screen
  owner: Text?,  // print the charges that were sent to NAME, and don't open the screen
} where not (print and owner is not none), "choose either --print or --owner"

Options is cli.Cli {
  before as "BEFORE", after as "AFTER", review as "REVIEW", owner as "--owner NAME"
}

// How long the program has to finish after a signal such as SIGTERM.
const time_to_stop = 5s

type Failure { message: LogLine }

fn read_text(path: Path) -> Text {
  io.read_text(path) catch e { fail Failure { message: "{e}" } }
}

fn parse_bill(path: Path, text: Str) -> Bill {
  bill.parse(text) catch e {
    fail Failure { message: "{path.display()}, line {e.line}: {unquoted_line(e.reason)}" }
  }
}

fn why_incomparable(reason: Incomparable) -> LogLine {
  match reason {
    :items_in_one_bill => "only one of the bills has an item column"
    :too_large(labels, true) =>
      "the effects are too large for {unquoted_line(labels_title(labels, true))}"
    :too_large(labels, false) if labels.is_flat =>
      "the effects are too large for {labels.team} / {labels.service} / {labels.region} (flat)"
    :too_large(labels, false) =>
      "the effects are too large for {labels.team} / {labels.service} / {labels.region}"
  }
}

fn open_journal(
  path: Path,
  bills: Fingerprints,
  charges: [Charge],
  former_charges: fn() -> List<Charge>?,
) -> Journal {
  Journal.open(path, bills, charges, former_charges) catch e {
    message: LogLine = match e {
      io.Error(error) => "{error}"
      json.Error(error) => "{path.display()} isn't a review: {error}"
      Damaged(damage) => "{path.display()} isn't a review: {damage.reason}"
      OtherBills(_) => "{path.display()} is a review of other bills, so name a new file for these"
      SinceDivided(divided) => {
        name = charge_title(divided.charge)
        outdated(path, "the flat and metered rows of {name} were one charge when it was saved")
      }
      SinceRegrouped(regrouped) => {
        name = charge_title(regrouped.charge)
        outdated(path, "{name} had another trend when it was saved, from rounding taken for price")
      }
      SinceMerged(merged) => {
        name = merged.group.title()
        outdated(path, "{name} was settled while a currency's case could split a charge")
      }
    }

    fail Failure { message }
  }
}

fn outdated(path: Path, why: LogLine) -> LogLine {
  "{path.display()} could settle other amounts now, so name a new file: {why}"
}

// Returns the charges, and whether any of their currencies used to have another name.
fn compare_bills(before: Bill, after: Bill) -> (List<Charge>, Bool) {
  charges = charge.compare(before, after) catch Incomparable(e) {
    fail Failure { message: why_incomparable(e) }
  }

  (charges, before.has_renamed_currency() or after.has_renamed_currency())
}

// Returns none if the bills would have been refused, since they then have no old review.
fn under_former_currency_names(before: Str, after: Str) -> List<Charge>? {
  charge.compare(
    bill.parse(before, former_currency_name),
    bill.parse(after, former_currency_name),
  ) catch _ {
    none
  }
}

fn load(options: Options) -> App {
  (before_path, after_path) = (options.before.path(), options.after.path())
  (before, after) = (read_text(before_path), read_text(after_path))
  (charges, has_renamed_currency) =
    compare_bills(parse_bill(before_path, before), parse_bill(after_path, after))
  journal = open_journal(options.review.path(), Fingerprints(before, after), charges, () => {
    if has_renamed_currency { under_former_currency_names(before, after) } else { none }
  })

  // Only the screen starts a review, so for a report, a new name is a mistake.
  if (options.print or options.owner is not none) and not journal.has_file() {
    fail Failure { message: "{io.error(options.review.path(), :missing)}" }
  }

  App(charges, journal)
}

// Takes over the terminal, runs the view until it ends, and then puts the terminal back. Each
// decision is saved as it's made, so there's nothing to save at the end, or to rescue in a panic.
fn run_on_screen(edit app: App) -> ui.Ending {
  (ending, received) = terminal.full_screen(time_to_stop, screen => with ScreenIo = screen.io() {
    keyboard.run_view(edit app)
  }) catch e {
    fail Failure { message: "can't use the terminal: {e}" }
  }

  // If a signal stopped the program, it exits by that signal once main has returned.
  if received is some(signal) { Signals.exit_with_signal(signal) }
  ending
}

fn print(text: Str) { Console.print(text.trim_end()) }

fn run(options: Options) -> u8 {
  var app = load(options)
  if options.owner is some(owner) {
    text = report.owner_text(app.review, owner)
      else fail Failure { message: "nothing has been sent to {owner}" }
    print(text)
    return 0
  }

  if options.print {
    print(report.bridge_text(app.review))
    return 0
  }

  match run_on_screen(edit app) {
    :quit => {
      print(report.closing_text(app.review, app.matches_file(), app.has_file()))
      0
    }
    :interrupted => {
      // The screen has gone, and may never have shown this.
      if app.stop?.mishap is some(:not_saved(warning)) { print(warning) }
      130  // as a shell reports Ctrl-C
    }
  }
}

fn main() -> u8 {
  options = cli.read<Options>("explain-bill") catch e { return cli.report(e) }
  run(options) catch failure { io.report(1, "explain-bill: {failure.message}") }
}
