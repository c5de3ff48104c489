// explain-bill BEFORE AFTER
//
// Loads two months of cloud charges, and has an analyst explain the difference on a full screen.
import cli
import io
import screen_io { ScreenIo }
import system { unquoted_line }
import terminal
import extra/term_ui as ui
import ./app { App }
import ./bill { Bill }
import ./charge { Charge }
import ./review { Review }
import ./view

// Explains the difference between two monthly bills, which are the CSV files BEFORE and AFTER.
data Options { before: cli.File, after: cli.File }

Options is cli.Cli { before as "BEFORE", after as "AFTER" }

// How long the program has to finish after a signal such as SIGTERM.
const time_to_stop = 5s

type Failure { message: LogLine }

fn read_bill(path: Path) -> Bill {
  text = io.read_text(path) catch e { fail Failure { message: "{e}" } }
  bill.parse(text) catch e {
    fail Failure { message: "{path.display()}, line {e.line}: {unquoted_line(e.reason)}" }
  }
}

fn read_charges(options: Options) -> List<Charge> {
  before = read_bill(options.before.path())
  after = read_bill(options.after.path())
  charge.compare(before, after) catch e { fail Failure { message: "{e}" } }
}

// Takes over the terminal, runs the view until it ends, and then puts the terminal back.
fn run_on_screen(edit app: App) -> ui.Ending {
  (ending, received) = terminal.full_screen(time_to_stop, screen => with ScreenIo = screen.io() {
    ui.run_without_undo(ui.Options {}, (edit provider) => with ui.View = edit provider {
      view.show(edit app)
    })
  }) catch e {
    fail Failure { message: "can't use the terminal: {e}" }
  }

  // If a signal stopped the program, it exits by that signal once main has returned.
  if received is some(signal) { Signals.exit_with_signal(signal) }
  ending
}

fn run(options: Options) -> u8 {
  var app = App(Review(read_charges(options)))
  match run_on_screen(edit app) {
    :quit => 0
    :interrupted => 130  // as a shell reports Ctrl-C
  }
}

fn main() -> u8 {
  options = cli.read<Options>("explain-bill") catch e { return cli.report(e) }
  run(options) catch failure { io.report(1, "explain-bill: {failure.message}") }
}
