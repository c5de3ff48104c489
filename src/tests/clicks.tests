// A click selects the row that was drawn under the pointer, or else nothing.
import extra/term_ui as ui
import extra/tui { Frame }
import server/scenarios
import ../helpers { sample }
import ../journal
import ../main { with_bills }
import ./helpers/desk { Desk }
import ./helpers/keys { click, down, escape, home, page_down, paste, up, wheel }
import ./helpers/machine { sample_groups, saved_steps, start_with_groups, stopped, type_each }

test "a click counts behind keys that leave its row where it was drawn" with journal {
  (earlier, ahead) = each(("", down), ("", "nwhy\r"), ("nwhy", "\r"), ("", "vv"), ("", "bcc"))
  var desk = Desk.of(sample)
  _ = desk.press("e" + earlier)
  screen = desk.press_at_once(ahead + click(8))
  expect desk.app.listing.selected == 2 and not screen.contains("ignored")
}

test "a click is ignored if the list has changed or scrolled, or a question was over its row"
    with journal {
  (earlier, ahead, line) = each(
    ("", "c", 8),
    ("", "v", 7),
    ("", "u", 6),
    ("", down.repeat(8), 8),
    ("v", "v", 12),
    ("n", "\r", 11),
    ("ev", "u", 7),
  )
  var desk = Desk.of(sample)
  _ = desk.press("e" + earlier)
  expect desk.press_at_once(ahead + click(line)).contains("A click was ignored")
}

test "a click on a step that has since moved doesn't reopen another" with scenarios {
  with_bills(sample, () => {
    session = start_with_groups(4)
    expect type_each(session, ["v", up, up, up]).lines()[7].contains("-16,380.00")
    shown = type_each(session, ["u" + click(8) + "u"])
    expect saved_steps() == sample_groups[1..]
    expect shown.contains(stopped) and shown.contains("Unexplained +37,024.28")

    expect type_each(session, [escape, click(7), "u"]).contains("Unexplained +20,644.28")
    expect saved_steps() == sample_groups[2..]
  })
}

test "a click that's behind an open question does nothing, and doesn't stop the program"
    with scenarios {
  with_bills(sample, () => {
    session = start_with_groups(3)
    expect type_each(session, ["v"]).lines()[6].contains("+31,510.00")
    expect not type_each(session, ["n" + click(7)]).contains(stopped)
    shown = type_each(session, ["!", "\r"])
    expect not shown.contains(stopped) and shown.contains("╭ Rise in service compute ─")
    expect saved_steps().map(step => step.2)
      == ["Expected: one", "Expected: two", "Expected: three!"]
  })
}

// Returns the list's row on each line of a frame, or "" where there's none or a question is over
// it.
fn rows_by_line(frame: Frame) -> List<Text> {
  lines = frame.text().lines()
  top = lines.find_where(line => line.starts_with("╭")) else panic("there's a panel")
  bottom = lines.find_where(line => line.starts_with("╰")) else panic("there's a panel")
  List.filled_by(frame.rows, at => {
    is_clear = top + 2 <= at < bottom and lines[at].count("│") == 2 and not lines[at].contains("─")
    if is_clear { row_words(lines[at]) } else { "" }
  })
}

// Leaves out the borders, the scrollbar and the spacing.
fn row_words(line: Str) -> Text {
  line.replace("│", "").replace("┃", "").words().list().join(" ")
}

test "whatever is ahead of a click, it selects the row that was drawn there, or the program stops"
    with journal {
  set_time_limit(120s)
  earlier = each("", "c" + page_down, "b", "v", "v" + up + up, "n", "vn")
  ahead = each("", up, down, page_down, home, "e", "u", "b", "c", "v", "nwhy\r", wheel().repeat(9))
  var desk = Desk.of(sample)
  desk.session.resize(each((80, 24), (48, 29)))  // At the second size, the figures take more lines.
  _ = desk.press("ceeeeeeeeen" + paste("A long reply. ".repeat(30)) + "\reec" + earlier)
  _ = desk.press_at_once("")
  drawn = rows_by_line(desk.press_unseen(""))
  moved = desk.press_unseen(if desk.app.question is none { ahead } else { "\r" + ahead })
  expect desk.app.stop is none

  for at, row in drawn {
    var clicker = copy desk
    clicked = clicker.press_unseen(click(at + 1))
    selected = row_words(ui.highlighted_text(clicked))
    if clicker.app.stop is not none {
      expect rows_by_line(moved) != drawn and (row != "" or rows_by_line(moved)[at] != "")
      expect selected == row_words(ui.highlighted_text(moved))
    } else {
      expect selected == if row == "" { row_words(ui.highlighted_text(moved)) } else { row }
    }
  }
}
