// Undoing a decision from the queue, and reopening any step from the bridge.
import ../bridge
import ../helpers { Bills, Sketch, charges_of, sample }
import ../journal
import ../money { Cents }
import ./helpers/desk { Desk, compute, four_charges, logging, storage, three_causes }
import ./helpers/keys { QueueKey, down, escape, up }

with journal

test "u reopens the last group and selects it" {
  var desk = four_charges()
  expect desk.press("u").contains("There's nothing to undo.")
  expect desk.press(down + "eu").contains("Unexplained +600.00 Expected 0.00")
  expect desk.app.proposal()?.group.title() == "Rise in team web"
}

test "u stays among the causes, and selects the one that it reopens" {
  var desk = Desk.of(sample)
  expect desk.press("ecu").contains("Queue: 17 causes")
  expect desk.press(down + "eu").contains("╭ Usage fall in team analytics, service storage")
}

// Returns the running total after each step.
fn Desk.levels(self) -> List<Cents> {
  bridge.spans(@app.review)[..@app.review.steps.size].map(span => span.to)
}

test "a step that's reopened in the bridge is queued again, and is last if it's settled again" {
  var desk = three_causes()
  screen = desk.press("v" + up + "uv")
  expect screen.contains("Queue: 15 causes") and desk.rows()[0] == "{storage}: -16,380.00 in 2"
  _ = desk.press("oLee\r")
  expect desk.levels() == [154_682_40, 167_182_40, 150_802_40]
  expect desk.decisions().map(decision => decision.summary())
    == ["Expected", "Expected: leak", "Sent to Lee"]
}

test "u in the bridge selects the step that followed, and in the queue takes the latest one left" {
  var desk = three_causes()
  screen = desk.press("v" + up + up + "u")
  expect screen.contains("╭ {storage} ") and screen.contains("Unexplained +36,353.58")
  expect desk.titles() == [storage, logging] and desk.levels() == [116_301_00, 128_801_00]

  expect desk.press("vu").contains("Reopened: {logging}")
  expect desk.decisions().map(decision => decision.summary()) == ["Sent to Kim"]
}

test "u again and again works back from the latest step" {
  var desk = three_causes()
  _ = desk.press("v")
  for (reopened, selected) in [(logging, storage), (storage, compute), (compute, "Earlier bill")] {
    screen = desk.press("u")
    expect screen.contains("Reopened: {reopened}") and screen.contains("╭ {selected} ")
  }

  expect desk.press("").contains("Unexplained +32,473.58")
  for keys in ["u", down + "u", down + "u"] {
    expect desk.press(keys).contains("There's nothing to undo.")
  }
}

test "on a row that isn't a step, u says to select one" {
  (keys, row) = each((down, "Unexplained"), (down + down, "Later bill"), (up + up + up, "Earlier"))
  var desk = three_causes()
  saved = copy Fs.files["review.json"]
  screen = desk.press("v" + keys + "u")
  expect screen.contains("╭ {row}") and screen.contains("To undo, select a step.")
  expect screen.contains("Unexplained +14,352.18") and Fs.files["review.json"] == saved
}

test "a group is reopened in the bridge like a cause" {
  bills = Bills.with_items(
    "a,c,us,cpu,100,100,USD,1 b,d,eu,disk,100,100,USD,1 t,n,jp,gb,200,200,USD,1",
    "a,c,us,cpu,400,400,USD,1 b,d,eu,disk,300,300,USD,1 t,n,jp,gb,100,100,USD,1",
  )
  var desk = Desk.of(bills)
  screen = desk.press("eeev" + up + up + "u")
  expect screen.contains("Reopened: Rise in a / c / us") and screen.contains("Unexplained +300.00")
  expect desk.levels() == [600_00, 500_00] and desk.rows() == ["Rise in a / c / us: +300.00 in 1"]
}

test "a part that's reopened isn't taken over by the rest of its cause, even on resuming" {
  var desk = Desk.of(sample)
  _ = desk.press("cb" + down + down + "e" + escape)
  screen = desk.press("ev" + up + "u")
  expect screen.contains("Reopened: Usage rise in search / compute / eu-west")
  for one in [desk, Desk.of(sample)] {
    expect one.titles() == [compute] and one.app.review.expected_change() == 21_726_00
  }

  expect desk.rows().has("Usage rise in search / compute / eu-west: +275.40 in 1")
}

test "whichever steps are reopened, each is the one on the screen, and the others resume unchanged" (
  sketches: List<Sketch>,
  rounds: [([QueueKey; 3], u8); 4],
) {
  var desk = Desk(charges_of(sketches))
  for (presses, choice) in rounds {
    for press in presses {
      if desk.app.proposal() is not none { _ = desk.press("e") }
      if desk.app.proposal() is not none { _ = desk.press(press.text) }
    }

    var steps = copy desk.app.review.steps
    if steps.is_empty() { continue }
    (at, unexplained) = (Int(choice) % steps.size, desk.app.review.remainder.change())
    shown = desk.press("v" + up.repeat(steps.size - 1 - at))
    reopened = steps.remove(at)
    title = reopened.decision.group.title()
    expect shown.contains("╭ {title} ") and desk.press("u").contains("Reopened: {title}")
    for review in [desk.app.review, Desk(charges_of(sketches)).app.review] {
      expect review.steps == steps
      expect review.remainder.change() == unexplained + reopened.totals.change()
    }

    _ = desk.press("v")
  }
}
