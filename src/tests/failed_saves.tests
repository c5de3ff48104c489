// A full or failing disk, or another session, keeps something from being saved.
import server/scenarios { HostProcess, becomes_true, main_host, read_file }
import ../helpers { sample, sample_totals, two_team_totals, two_teams }
import ../journal
import ../main { with_bills }
import ./helpers/desk { Desk, compute, four_charges, logging, storage, three_causes }
import ./helpers/keys { ctrl_c, down, escape, up }
import ./helpers/machine {
  fill_disk, press, remove_review, sample_groups, saved_steps, screen_of, start, start_with_groups,
  start_with_three_causes, stopped, type_each,
}

test "a decision, a note or an undo that can't be saved isn't made" with journal {
  var desk = four_charges()
  _ = desk.press("e")
  Fs.free_bytes = 0
  screen = desk.press(each("e", "o\r", "nLaunch\r", "u"))
  expect screen.contains("Not done, since it can't be saved")
  expect screen.contains("Unexplained -300.00 Expected +900.00 With owners 0.00")
  expect desk.app.review.steps[0].decision.note == ""
}

test "a step that can't be reopened stays in the bridge, selected" with journal {
  var desk = three_causes()
  Fs.free_bytes = 0
  screen = desk.press("v" + up + "u")
  expect screen.contains("Not done, since it can't be saved") and screen.contains("╭ {storage} ")
  expect desk.titles() == [compute, storage, logging] and Desk.of(sample).titles() == desk.titles()
}

test "an undo that reached the file before the disk failed isn't reported as not done"
    with journal {
  var desk = four_charges()
  _ = desk.press("e")
  Fs.syncs_before_failure = 1  // The new file is synced and renamed, and its folder's sync fails.
  screen = desk.press("u")
  expect four_charges().app.review.steps.is_empty()
  expect screen.contains("That may or may not have been saved") and not screen.contains("Not done")
}

test "whichever call to the disk fails, the screen says truly what's in the review file"
    with journal {
  (earlier, keys) =
    each(("", "e"), ("e", "e"), ("e", "oAnn\r"), ("e", "nLaunch\r"), ("e", "u"), ("eev" + up, "u"))
  var unharmed = four_charges()
  _ = unharmed.press(earlier + keys)
  Fs.files.clear()

  var desk = four_charges()
  _ = desk.press(earlier)
  (was, wanted) = (desk.decisions(), unharmed.decisions())
  passing = each(0..=40)
  Fs.failing_calls = [passing]
  screen = desk.press(keys)
  if passing == 40 { expect not Fs.failing_calls.is_empty() }  // So every call has had its turn.
  Fs.failing_calls = []

  said = (screen.contains("Not done"), screen.contains("may or may not have been saved"))
  resumed = four_charges().decisions()
  if desk.decisions() == wanted {
    expect said == (false, false) and resumed == wanted
  } else {
    expect desk.decisions() == was
    expect (said, resumed) == ((true, false), was) or (said, resumed) == ((false, true), wanted)
  }
}

test "whatever fails, a decision that was shown as accepted is kept" with scenarios {
  with_bills(two_teams, () => {
    session = start(two_team_totals)
    press(session, "e", "Expected +300.00")
    simulate(() => {
      session.type_text("e")
      _ = becomes_true(5s, () => screen_of(session).contains("Nothing is left"))
    })

    was_accepted = screen_of(session).contains("Nothing is left")
    session.signal(:kill)
    resumed = screen_of(start(two_team_totals))
    expect resumed.contains("Expected +190.00")
      or (not was_accepted and resumed.contains("Expected +300.00"))
  })
}

test "whatever fails, a step that was shown as reopened is gone, and the next one is as it was"
    with scenarios {
  with_bills(sample, () => {
    session = start(sample_totals)
    press(session, "e", "Expected +31,510.00")
    press(session, down + down, "╭ Rise in service compute ─")
    press(session, "ev" + up, "╭ Rise in region us-east")
    steps = saved_steps()
    simulate(() => {
      session.type_text("u")
      _ = becomes_true(5s, () => screen_of(session).contains("Reopened"))
    })

    was_reopened = screen_of(session).contains("Reopened")
    session.signal(:kill)
    resumed = saved_steps()
    expect resumed == [steps[1]] or (not was_reopened and resumed == steps)
  })
}

fn has_answered(session: HostProcess) -> Bool {
  screen_of(session).contains("Press n") or screen_of(session).contains("Not done")
}

test "two sessions can't overwrite each other's decisions" with scenarios {
  with_bills(two_teams, () => {
    sessions = [start(two_team_totals), start(two_team_totals)]
    sessions[0].type_text("e")
    sessions[1].type_text("o\r")
    expect becomes_true(5s, () => sessions.all(session => has_answered(session)))

    accepted = sessions.map(session => screen_of(session).contains("Unexplained -110.00"))
    expect accepted[0] != accepted[1]
    expect screen_of(sessions[if accepted[0] { 1 } else { 0 }])
      .contains("the review file has changed")
    press(
      start(two_team_totals),
      "",
      if accepted[0] { "Expected +300.00" } else { "With owners +300.00" },
    )
  })
}

test "a step isn't reopened once another session has changed the review" with scenarios {
  with_bills(sample, () => {
    first = start_with_three_causes()
    press(start(sample_totals), "n found\r", "Noted: leak found")
    saved = read_file("review.json")
    press(first, "v" + up + "u", "the review file has changed")
    expect screen_of(first).lines().count(line => line.starts_with("│Usage: ")) == 3
    expect read_file("review.json") == saved
  })
}

test "a q behind a note that can't be saved doesn't hide the warning" with scenarios {
  with_bills(sample, () => {
    session = start_with_groups(3)
    fill_disk()
    shown = type_each(session, ["n", " more", "\rq"])
    expect session.exit_code() is none
    expect shown.contains("can't be saved") and shown.contains(stopped)

    expect type_each(session, [escape, "q"]).contains("3 decisions saved")
    expect session.exit_code() == 0 and saved_steps() == sample_groups[..3]
  })
}

test "a v behind an undo that's refused doesn't hide the warning" with scenarios {
  with_bills(sample, () => {
    first = start_with_groups(3)
    press(start(sample_totals), "n more\r", "Noted: three more")
    shown = type_each(first, ["v", up, "uv"])
    expect shown.contains("the review file has changed") and shown.contains(stopped)
    expect shown.contains("╭ Bridge")
    for (_, change, _) in sample_groups[..3] { expect shown.contains(" {change} ") }
  })
}

test "Ctrl-C prints the warning of a failed save, whether or not it has been drawn" with scenarios {
  (behind, later) = each(("q", ctrl_c), (ctrl_c, ""))
  with_bills(sample, () => {
    session = start_with_groups(3)
    fill_disk()
    left = type_each(session, ["n", " more", "\r" + behind, later])
    expect session.exit_code() == 130
    expect left.starts_with("Not done, since it can't be saved: \"review.json\"")
  })
}

test "a signal that ends the program prints the warning of a failed save" with scenarios {
  with_bills(sample, () => {
    first = start_with_groups(3)
    press(start(sample_totals), "n more\r", "Noted: three more")
    press(first, "u", stopped)
    first.signal(:term)
    expect first.wait_for_exit(5s) == 128 + 15  // as a shell reports SIGTERM
    expect screen_of(first).trim()
      == "Not done: the review file has changed. Start the program again to load it."
    expect saved_steps().map(step => step.2)
      == ["Expected: one", "Expected: two", "Expected: three more"]
  })
}

test "a session doesn't end by saying that decisions are saved if the file has gone"
    with scenarios {
  with_bills(two_teams, () => {
    session = start(two_team_totals)
    press(session, "e", "Expected +300.00")
    remove_review()
    session.type_text("q")
    expect session.wait_for_exit(5s) == 0
    expect read_file("review.json") is none and not screen_of(session).contains("1 decision saved")
  })
}

// What becomes of the review's file before the session ends.
type Fate = nothing | removed | undone_elsewhere | full_disk | failed_sync | unreadable

test "a session ends by saying what's saved just if the file still has its decisions"
    with scenarios {
  fate = each(Fate.all)
  with_bills(two_teams, () => {
    session = start(two_team_totals)
    press(session, "e", "Expected +300.00")
    saved = read_file("review.json")
    if fate is :undone_elsewhere { press(start(two_team_totals), "u", "Reopened") }
    main_host().edit_disk(disk => match fate {
      :removed => _ = disk.files.swap_remove("review.json")
      :full_disk => disk.free_bytes = 0
      :failed_sync => disk.syncs_before_failure = 1
      :unreadable => disk.denied = ["review.json"]
      :nothing | :undone_elsewhere => {}
    })

    if fate is :full_disk | :failed_sync { _ = type_each(session, ["u", escape]) }
    session.type_text("q")
    expect session.wait_for_exit(5s) == 0
    is_kept = fate is not :unreadable and read_file("review.json") == saved
    expect is_kept == (fate is :nothing | :full_disk)
    expect screen_of(session).contains("1 decision saved") == is_kept
    expect screen_of(session).contains("may not have this session's decisions") == not is_kept
  })
}
