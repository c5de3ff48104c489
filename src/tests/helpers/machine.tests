// Runs the whole program on a simulated machine, and types at it. A test that uses these says
// `with scenarios`, and calls them inside main.tests' `with_bills`.
import tasks
import extra/tui
import server/scenarios {
  HostProcess, becomes_true, main_host, read_file, run_command, start_command,
}
import ../../helpers { sample_totals }

pub const files = "before.csv after.csv review.json"
pub const stopped = "Press Esc to go on"

pub fn screen_of(process: HostProcess) -> Text {
  var pane = tui.Pane.new(80, 24, 0)
  _ = pane.push(process.terminal_output().bytes)
  pane.frame(0).text()
}

// Types the keys, and waits for the screen to show the text.
pub fn press(process: HostProcess, keys: Str, expected: Str) {
  process.type_text(keys)
  expect becomes_true(5s, () => screen_of(process).contains(expected))
}

// Types each piece in one write, once the one before it has had its effect. Returns the screen.
pub fn type_each(session: HostProcess, pieces: [Str]) -> Text {
  for keys in pieces {
    session.type_text(keys)
    _ = tasks.sleep(1s)
  }

  screen_of(session)
}

// Starts the program on a terminal, and waits for the screen to show the text.
pub fn start(expected: Str) -> HostProcess {
  process = start_command(files, has_terminal: true)
  press(process, "", expected)
  process
}

pub const sample_groups: List<(Text, Text, Text)> = [
  ("Rise in region us-east", "+31,510.00", "Expected: one"),
  ("Fall in team analytics, service storage", "-16,380.00", "Expected: two"),
  ("Rise in service compute", "+11,679.30", "Expected: three"),
  ("Hidden rise in analytics / warehouse / us-west", "+150.00", "Expected: four"),
]

// Starts a review of the sample bills, and settles the first few of those groups.
pub fn start_with_groups(count: Size) -> HostProcess {
  session = start(sample_totals)
  for note in ["one", "two", "three", "four"][..count] {
    press(session, "en{note}\r", "Noted: {note}")
  }

  session
}

// Starts a review of the sample bills, and settles its three largest causes.
pub fn start_with_three_causes() -> HostProcess {
  session = start(sample_totals)
  press(session, "c", "╭ Usage rise in team search, service compute")
  press(session, "e", "Expected +22,001.40")
  press(session, "oKim\r", "With owners -16,380.00")
  press(session, "enleak\r", "Noted: leak")
  session
}

// Runs a command that has to fail, and returns what it says.
pub fn refusal(arguments: Str) -> Text {
  outcome = run_command(arguments)
  expect outcome.exit_code == 1 and outcome.stdout == ""
  outcome.stderr
}

// Returns what a command prints, with each run of spaces shortened to one.
pub fn printed_lines(option: Str) -> List<Text> {
  run_command("{files} {option}").stdout.lines().map(line => line.words().list().join(" "))
}

// Returns each step's group, change and decision, as --print gives them.
pub fn saved_steps() -> List<(Text, Text, Text)> {
  if read_file("review.json") is none { return [] }
  lines = run_command("{files} --print").stdout.lines()
  lines[2..lines.size - 4].map(line => {
    cells = line.split_text("  ").filter(cell => cell != "").map(cell => Text(cell.trim()))
    (cells[0], cells[2], cells[6])
  })
}

pub fn fill_disk() {
  main_host().edit_disk(disk => { disk.free_bytes = 0 })
}

pub fn remove_review() {
  main_host().edit_disk(disk => { _ = disk.files.swap_remove("review.json") })
}
