// Sending a group to an owner, and writing a note.
import server/scenarios
import ../helpers { sample, sample_totals }
import ../journal
import ../main { with_bills }
import ./helpers/desk { Desk, four_charges }
import ./helpers/keys { backspace, down, escape, up }
import ./helpers/machine {
  press, printed_lines, saved_steps, start, start_with_groups, stopped, type_each,
}

test "o sends a group to the owner that's typed, and those letters aren't commands" with journal {
  var desk = four_charges()
  expect desk.press("o").contains("Send to which owner?")
  screen = desk.press(" Quique Lobue \r")
  expect screen.contains("Sent to Quique Lobue: Rise in service compute, region us.")
  expect screen.contains("Unexplained -300.00 Expected 0.00 With owners +900.00")
  expect not desk.session.has_quit()
}

test "the owner is the group's team unless another is named" with journal {
  var desk = four_charges()
  expect desk.press(down + "o\r").contains("Sent to web: Rise in team web.")
}

test "a group of several teams isn't sent until it has an owner" with journal {
  var desk = four_charges()
  expect desk.press("o \r").contains("Send to which owner?")
  expect not desk.press("Ann" + escape).contains("Send to which owner?")
  expect desk.app.review.steps.is_empty()
}

test "an Enter with no owner leaves the question open, and --owner ignores case beyond A to Z"
    with scenarios {
  with_bills(sample, () => {
    session = start(sample_totals)
    shown = type_each(session, ["o", "\r"])
    expect shown.contains("Send to which owner?") and not shown.contains(stopped)

    press(session, "Strauß\r", "Sent to Strauß: Rise in region us-east.")
    lines = printed_lines("--owner STRAUSS")
    expect lines[0] == "Rise in region us-east. Sent to Strauß" and lines.size == 8
    expect lines[3..7].all(line => line.contains(" / us-east / "))
    expect lines[7].starts_with("Total 17,570.00 49,080.00 +31,510.00 ")
  })
}

test "a cause goes to its team unless it has several, and takes a note" with journal {
  var desk = Desk.of(sample)
  expect desk.press("co\r").contains("Sent to search: Usage rise in team search, service compute.")
  _ = desk.go_to("Price rise in service database")
  expect desk.press("o\r").contains("Send to which owner?")
  _ = desk.press("Kim\rnA new contract?\r")
  expect desk.decisions().map(decision => decision.summary())
    == ["Sent to search", "Sent to Kim: A new contract?"]
}

test "n writes and edits a note on the latest decision" with journal {
  var desk = four_charges()
  expect desk.press("n").contains("settle a group first")
  _ = desk.press("eenNew model\rn launch\r")
  expect desk.app.review.steps.map(step => step.decision.note) == ["", "New model launch"]
}

test "in the bridge, n goes on the selected decision, and e settles nothing" with journal {
  var desk = four_charges()
  expect desk.press("eev" + up + "enLaunch\r").contains("Expected: Launch")
  expect desk.app.review.steps.map(step => step.decision.note) == ["Launch", ""]
  expect desk.press(up + "n").contains("A note goes on a decision")
}

test "a question names the group that its answer will go to" with journal {
  var desk = four_charges()
  _ = desk.press("eeev" + up)
  expect desk.press("n").contains("│ Fall in web / compute / eu")
}

test "a note that's rubbed out, or is only a space, leaves its step with none" with scenarios {
  with_bills(sample, () => {
    session = start_with_groups(1)
    press(session, "n" + backspace.repeat(3) + " \r", "The note is blank.")
    expect saved_steps() == [("Rise in region us-east", "+31,510.00", "Expected")]
  })
}
