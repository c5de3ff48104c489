// explain-bill BEFORE AFTER REVIEW
//
// Loads two months of cloud charges, and has an analyst explain the difference on a full screen.
import cli
import io
import json
import screen_io { ScreenIo }
import system { unquoted_line }
import terminal
import extra/term_ui as ui
import ./app { App }
import ./bill
import ./charge { Charge, Incomparable }
import ./comparison { Comparison, Month }
import ./group { labels_title }
import ./journal { Damaged, Journal, OtherBills }
import ./keyboard
import ./old_review { Outdated }
import ./report

// Explains the difference between two monthly bills, which are the CSV files BEFORE and AFTER. Each
// decision is saved in the file REVIEW, and if that's already there, the review carries on from it.
data Options {
  before: cli.File,
  after: cli.File,
  review: cli.File,
  print: Bool,   // print the bridge, and don't open the screen
  owner: Text?,  // print the charges that were sent to NAME, and don't open the screen
} where not (print and owner is not none), "choose either --print or --owner"

Options is cli.Cli {
  before as "BEFORE", after as "AFTER", review as "REVIEW", owner as "--owner NAME"
}

// How long the program has to finish after a signal such as SIGTERM.
const time_to_stop = 5s

type Failure { message: LogLine }

fn read_text(path: Path) -> Text {
  io.read_text(path) catch e { fail Failure { message: "{e}" } }
}

fn parse_month(path: Path, text: Str) -> Month {
  parsed = bill.parse(text) catch e {
    fail Failure { message: "{path.display()}, line {e.line}: {unquoted_line(e.reason)}" }
  }

  Month { text, bill: parsed }
}

fn why_incomparable(reason: Incomparable) -> LogLine {
  match reason {
    :items_in_one_bill => "only one of the bills has an item column"
    :too_large(labels, true) =>
      "the effects are too large for {unquoted_line(labels_title(labels, true))}"
    :too_large(labels, false) if labels.is_flat =>
      "the effects are too large for {labels.team} / {labels.service} / {labels.region} (flat)"
    :too_large(labels, false) =>
      "the effects are too large for {labels.team} / {labels.service} / {labels.region}"
  }
}

fn open_journal(path: Path, bills: Comparison) -> Journal {
  Journal.open(path, bills) catch e {
    message: LogLine = match e {
      io.Error(error) => "{error}"
      json.Error(error) => "{path.display()} isn't a review: {error}"
      Damaged(damage) => "{path.display()} isn't a review: {damage.reason}"
      OtherBills(_) => "{path.display()} is a review of other bills, so name a new file for these"
      Outdated(outdated) =>
        "{path.display()} could settle other amounts now, so name a new file: {outdated.reason()}"
    }

    fail Failure { message }
  }
}

// The bills are large, so all but their charges is dropped here.
fn read_files(options: Options) -> (List<Charge>, Journal) {
  (before_path, after_path) = (options.before.path(), options.after.path())
  (before, after) = (read_text(before_path), read_text(after_path))
  bills = Comparison(
    parse_month(before_path, before),
    parse_month(after_path, after),
  ) catch Incomparable(e) {
    fail Failure { message: why_incomparable(e) }
  }

  journal = open_journal(options.review.path(), bills)
  (take bills.charges, journal)
}

fn load(options: Options) -> App {
  (charges, journal) = read_files(options)

  // Only the screen starts a review, so for a report, a new name is a mistake.
  if (options.print or options.owner is not none) and not journal.has_file() {
    fail Failure { message: "{io.error(options.review.path(), :missing)}" }
  }

  App(charges, journal)
}

// Takes over the terminal, runs the view until it ends, and then puts the terminal back. Each
// decision is saved as it's made, so there's nothing to save at the end, or to rescue in a panic.
fn run_on_screen(edit app: App) -> ui.Ending {
  (ending, received) = terminal.full_screen(time_to_stop, screen => with ScreenIo = screen.io() {
    keyboard.run_view(edit app)
  }) catch e {
    fail Failure { message: "can't use the terminal: {e}" }
  }

  // If a signal stopped the program, it exits by that signal once main has returned.
  if received is some(signal) { Signals.exit_with_signal(signal) }
  ending
}

fn print(text: Str) { Console.print(text.trim_end()) }

fn run(options: Options) -> u8 {
  var app = load(options)
  if options.owner is some(owner) {
    text = report.owner_text(app.review, owner)
      else fail Failure { message: "nothing has been sent to {owner}" }
    print(text)
    return 0
  }

  if options.print {
    print(report.bridge_text(app.review))
    return 0
  }

  match run_on_screen(edit app) {
    :quit => {
      print(report.closing_text(app.review, app.matches_file(), app.has_file()))
      0
    }
    :interrupted => {
      // The screen has gone, and may never have shown this.
      if app.stop?.mishap is some(:not_saved(warning)) { print(warning) }
      130  // as a shell reports Ctrl-C
    }
  }
}

fn main() -> u8 {
  options = cli.read<Options>("explain-bill") catch e { return cli.report(e) }
  run(options) catch failure { io.report(1, "explain-bill: {failure.message}") }
}
