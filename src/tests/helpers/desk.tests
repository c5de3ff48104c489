// Types into the view with no terminal, and reads the screen. A test that uses these says
// `with journal`, for the review's file.
import extra/term_ui as ui
import extra/tui { Frame }
import ../../app { App }
import ../../charge { Charge }
import ../../group { Trend }
import ../../helpers { Bills, charge_of, no_rows, sample }
import ../../journal { Journal }
import ../../money { Cents }
import ../../review { Decision }
import ../../sight { Screen }
import ../../view { show }
import ./keys { down }

pub type Desk { pub app: App, screen: Screen, pub session: ui.Session }

pub fn Desk.new(take charges: List<Charge>) -> Desk {
  journal = Journal.open("review.json", no_rows.compared())
  Desk { app: App(charges, journal), screen: Screen(), session: ui.Session.new((80, 24)) }
}

pub fn Desk.of(bills: Bills) -> Desk { Desk(bills.compared().charges) }

// Returns the screen after these keys, each of which is pressed once the one before it is drawn.
pub fn Desk.press(edit self, keys: Str) -> Text {
  @session.send_keys(keys)
  text_of(@session.render((edit provider) => with ui.View = edit provider {
    @screen.expect_input(edit @app, @screen.sight(@app))
    show(edit @app, edit @screen)
  }))
}

// The same, for keys that are all pressed before the screen changes.
pub fn Desk.press_at_once(edit self, keys: Str) -> Text {
  @screen.expect_input(edit @app, @screen.sight(@app))
  text_of(@press_unseen(keys))
}

// Returns the frame after more keys that were pressed along with the last ones.
pub fn Desk.press_unseen(edit self, keys: Str) -> Frame {
  @session.send_keys(keys)
  @session.render((edit provider) => with ui.View = edit provider { show(edit @app, edit @screen) })
}

// Each run of spaces is shortened to one.
fn text_of(frame: Frame) -> Text {
  frame.text().lines().map(line => line.words().list().join(" ")).join("\n")
}

pub fn Desk.queued(self) -> List<(Trend, Cents)> {
  @app.listing.proposals.map(proposal => (proposal.group.trend, proposal.weight))
}

// Returns each row's title, amount and number of charges.
pub fn Desk.rows(self) -> List<Text> {
  @app.listing.proposals.map(row => {
    amount = money.signed(if row.group.trend.is_fall { -row.weight } else { row.weight })
    "{row.group.title()}: {amount} in {row.count}"
  })
}

// Moves down to the row that has this title, and returns the screen.
pub fn Desk.go_to(edit self, title: Str) -> Text {
  row = @app.listing.proposals.find_where(proposal => proposal.group.title() == title)
    else panic("it isn't listed")
  @press(down.repeat(row - @app.listing.selected))
}

pub fn Desk.decisions(self) -> List<Decision> { @app.review.steps.map(step => step.decision) }

pub fn Desk.titles(self) -> List<Text> { @decisions().map(decision => decision.group.title()) }

pub fn four_charges() -> Desk {
  Desk([
    charge_of("web/compute/us/gpu", 400_00, 100_00),
    charge_of("ads/compute/us/gpu", 400_00),
    charge_of("web/storage/eu/disk", 250_00, 70_00, -20_00),
    charge_of("web/compute/eu/cpu", -600_00),
  ])
}

pub fn one_large_team() -> Desk {
  Desk([
    charge_of("web/compute/us/gpu", 500_00),
    charge_of("web/compute/us/cpu", 100_00),
    charge_of("web/storage/us/disk", 200_00),
    charge_of("web/storage/eu/disk", 50_00),
    charge_of("ads/dns/asia/queries", 1_00),
  ])
}

pub const compute = "Usage rise in team search, service compute"
pub const storage = "Usage fall in team analytics, service storage"
pub const logging = "Usage rise in analytics / logging / us-east"

pub fn three_causes() -> Desk {
  var desk = Desk.of(sample)
  _ = desk.press("ceoKim\renleak\r")
  expect desk.titles() == [compute, storage, logging]
  desk
}
