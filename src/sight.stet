// The record of what a frame shows, so that a key or a click can be held to what was drawn.
import ./app { App, Seen }
import ./charge { Totals }
import ./group { Group }
import ./queue { Proposal }
import ./review { Verdict }

// Where a frame has the rows of its list. Lines count from 0 at the top, and each row takes one.
pub data Layout {
  // The rows that are in view, and the line that has the first of them.
  first_row: Size = 0,
  end_row: Size = 0,
  first_line: Size = 0,
  // The lines that a question is drawn over.
  first_covered: Int = 0,
  end_covered: Int = 0,
}

fn Layout.row_on(self, line: Int) -> Size? {
  if line < @first_line or @first_covered <= line < @end_covered { return none }
  if line - @first_line < @end_row - @first_row { @first_row + (line - @first_line) } else { none }
}

// What's in the list that's shown. The bridge's doesn't have the notes.
pub type Rows = queue(Frozen<List<Proposal>>) | bridge(List<(Group, Verdict, Totals)>)

fn rows_of(app: App) -> Rows {
  if app.page is :queue { return :queue(app.listing.proposals) }
  :bridge(app.review.steps.map(step => (step.decision.group, step.decision.verdict, step.totals)))
}

// A key is held to `seen`, and a click to the rows and their layout. The default is a blank screen.
pub data Sight { seen: Seen = Seen {}, rows: Rows? = none, layout: Layout = Layout {} }

// What the view keeps from one pass to the next.
pub type Screen {
  // This is from the latest pass.
  pub layout: Layout = Layout {},
  // What was drawn when the key or the click that's being handled was made.
  drawn: Sight = Sight {},
  // If the list moved the selection in the latest pass, the row that it was on before.
  pub moved_from: Size? = none,
}

pub fn Screen.new() -> Screen { Screen {} }

// Returns what the latest pass shows.
pub fn Screen.sight(self, app: App) -> Sight {
  Sight { seen: app.on_show(), rows: rows_of(app), layout: @layout }
}

// Says what was drawn when the keys and clicks that come next were made.
pub fn Screen.expect_input(edit self, edit app: App, take drawn: Sight) {
  app.expect_keys(drawn.seen)
  @drawn = drawn
}

// True if a click on this line reaches the row that was drawn there, or no row then or now.
pub fn Screen.is_as_drawn(self, app: App, line: Int) -> Bool {
  row = @layout.row_on(line)
  row == @drawn.layout.row_on(line) and (row is none or @drawn.rows == rows_of(app))
}
