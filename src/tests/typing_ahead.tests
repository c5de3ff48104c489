// Keys that are pressed before the screen has caught up, and what they may settle.
import tasks
import server/scenarios { HostProcess, becomes_true, main_host, read_file, start_command }
import ../helpers { Bills, charge_of, sample, sample_totals, two_team_totals, two_teams }
import ../journal
import ../main { with_bills }
import ./helpers/desk { Desk, four_charges, logging, one_large_team, three_causes }
import ./helpers/keys { Key, down, escape, typed, up }
import ./helpers/machine { files, press, saved_steps, screen_of, start, stopped, type_each }

test "a word that's typed while the bills load settles nothing" with scenarios {
  with_bills(two_teams, () => {
    session = start_command(files, has_terminal: true)
    session.type_text("tree\r")
    press(session, "", two_team_totals)
    press(session, "v", "Bridge")
    expect read_file("review.json") is none
  })
}

test "whatever is typed before the screen is up, the review opens just as it was left" (
  strays: List<(Key, u8)>,
) with scenarios {
  with_bills(two_teams, () => {
    press(start(two_team_totals), "e", "Expected +300.00")
    (saved, opening) = (read_file("review.json"), screen_of(start(two_team_totals)))

    main_host().edit_disk(disk => { expect disk.stall("after.csv") })
    session = start_command(files, has_terminal: true)
    for (key, times) in strays {
      session.type_text(key.text.repeat(Int(times) + 1))
      _ = tasks.sleep(100ms)
    }

    main_host().edit_disk(disk => { _ = disk.stall(none) })
    expect becomes_true(60s, () => screen_of(session).contains(two_team_totals))
    _ = tasks.sleep(1s)  // By now, any key that was kept would have had its effect.
    expect screen_of(session) == opening and read_file("review.json") == saved
    press(session, "e", "Nothing is left")
  })
}

test "a note or an owner's name can be typed ahead" with scenarios {
  (keys, decision) = each(("enqueue fee\r", "Expected: queue fee"), ("oKim\r", "Sent to Kim"))
  with_bills(sample, () => {
    session = start(sample_totals)
    press(session, keys, "Unexplained +963.58")
    expect saved_steps() == [("Rise in region us-east", "+31,510.00", decision)]
    expect not screen_of(session).contains("ignored")
  })
}

test "a key counts if those ahead of it come back to the group on the screen" with journal {
  var desk = four_charges()
  screen = desk.press_at_once(each(down + up + "e", "vve", "eue"))
  expect screen.contains("Expected +900.00") and not screen.contains("ignored")
}

test "keys that are typed ahead reopen the step that they select" with journal {
  var desk = three_causes()
  _ = desk.press_at_once("v" + up + up + "uu")
  expect desk.titles() == [logging]
}

test "a second e settles nothing until the next group has been drawn" with scenarios {
  with_bills(sample, () => {
    session = start(sample_totals)
    press(session, "ee", "Expected +")
    expect saved_steps() == [("Rise in region us-east", "+31,510.00", "Expected")]
    expect screen_of(session).contains("A key was ignored")

    press(session, escape, "q quit")
    press(session, "e", "Expected: Fall in team analytics, service storage.")
    expect saved_steps()[1] == ("Fall in team analytics, service storage", "-16,380.00", "Expected")
    expect not screen_of(session).contains("ignored")
  })
}

test "an e behind c settles nothing, though the cause has the drawn group's charge and amount"
    with scenarios {
  bills = Bills.with_items("s,c,us,cpu,1,1,USD,1", "s,c,us,cpu,2,2,USD,1")
  with_bills(bills, () => {
    session = start("1.00 → 2.00")
    press(session, "ce", "Queue: 1 cause")
    expect screen_of(session).contains("A key was ignored") and saved_steps().is_empty()

    press(session, escape, "q quit")
    press(session, "e", "Nothing is left")
    expect saved_steps() == [("Usage rise in s / c / us", "+1.00", "Expected")]
  })
}

test "an Enter that's pressed before its group is drawn leaves the question open" with scenarios {
  with_bills(sample, () => {
    session = start(sample_totals)
    press(session, "eoKim\r", "Expected +31,510.00")
    expect saved_steps().size == 1
    for text in ["Send to which owner?", "│ Fall in team analytics, service storage", "│ Kim"] {
      expect screen_of(session).contains(text)
    }

    expect screen_of(session).contains("A key was ignored")
    press(session, escape, "Type a name")
    press(session, "\r", "With owners -16,380.00")
    expect saved_steps()[1]
      == ("Fall in team analytics, service storage", "-16,380.00", "Sent to Kim")
  })
}

test "an e that's pressed while a decision is being saved settles nothing" with scenarios {
  with_bills(sample, () => {
    session = start(sample_totals)
    press(session, "e", "Expected +31,510.00")
    main_host().edit_disk(disk => { expect disk.stall("review.json") })
    for _ in 0..2 {
      session.type_text("e")
      _ = tasks.sleep(200ms)
    }

    expect screen_of(session).contains("Expected +31,510.00")
    main_host().edit_disk(disk => { _ = disk.stall(none) })
    _ = tasks.sleep(5s)
    expect saved_steps().size == 2 and screen_of(session).contains("A key was ignored")
  })
}

test "keys behind a u in the bridge settle nothing, and the next step moves up as it was"
    with scenarios {
  with_bills(sample, () => {
    session = start(sample_totals)
    for shown in ["+31,510.00", "+15,130.00", "+26,809.30"] {
      press(session, "e", "Expected {shown}")
    }

    steps = saved_steps()
    press(session, "v" + up, "╭ Fall in team analytics, service storage")
    type_unseen(session, [:undo, :regroup, :expected, :expected], false)
    expect saved_steps() == [steps[0], steps[2]]
  })
}

test "a key that would settle another group than the one on the screen is ignored" with journal {
  var desk = four_charges()
  screen = desk.press_at_once(each(down + "e", "be", down + "o\r"))
  expect desk.app.review.steps.is_empty() and screen.contains("A key was ignored")
}

test "no group is selected on the bridge" with journal {
  var desk = four_charges()
  _ = desk.press("v")
  expect desk.press_at_once("ve").contains("A key was ignored") and desk.app.review.steps.is_empty()
}

test "a group that an undo has made larger isn't the one that was on the screen" with journal {
  var desk = one_large_team()
  expect desk.press("bbbe" + escape).contains("Expected +500.00")
  for _ in 0..2 { _ = desk.press(escape) }
  shown = copy desk.app.listing.proposals[desk.app.listing.selected]
  screen = desk.press_at_once("u" + up.repeat(9) + "e")
  expect desk.app.proposal()?.group == shown.group and desk.app.proposal()?.count != shown.count
  expect desk.app.review.steps.is_empty() and screen.contains("A key was ignored")
}

test "a hidden rise whose change an undo has moved isn't the one that was on the screen"
    with journal {
  var desk = Desk([charge_of("web/db/us", 100_00, -80_00, -10_00)])
  shown = desk.press("c" + down + down + "ec")
  expect shown.contains("+100.00 Hidden rise web db us 1") and shown.contains("Change +20.00")
  screen = desk.press_at_once("ue")
  expect screen.contains("+100.00 Hidden rise web db us 1") and screen.contains("A key was ignored")
  expect desk.app.review.steps.is_empty()
}

test "a group in which undos have swapped one charge for its double isn't the one on the screen"
    with journal {
  var desk = Desk([charge_of("web/db/us/a", 5_00, -5_00), charge_of("web/db/us/b", 5_00, -5_00)])
  _ = desk.press("c" + down + "b" + down + "e" + escape)  // This settles b's price,
  _ = desk.press(up + "b" + down + "e" + escape)          // then b's usage,
  _ = desk.go_to("Price fall in web / db / us")
  shown = desk.press("ec")  // and then a's price.
  screen = desk.press_at_once("uu" + up + "e")
  for (text, item) in [(shown, "a"), (screen, "b")] {
    expect text.contains("╭ Rise in web / db / us")
    expect text.contains("Largest +5.00 web / db / us / {item}")
  }

  expect desk.app.review.steps.size == 1 and screen.contains("A key was ignored")
}

// There's no Esc, since it would join the key behind it.
type Hurried = Key
  where it is :expected | :send_to_ann | :undo | :finer | :regroup | :causes | :bridge | :up | :down

// Types the keys while the screen can't change: in one piece, or one by one during a slow save.
fn type_unseen(session: HostProcess, keys: [Key], is_during_save: Bool) {
  if is_during_save {
    main_host().edit_disk(disk => { expect disk.stall("review.json") })
    session.type_text("n\r")
    for key in keys {
      _ = tasks.sleep(10ms)
      session.type_text(key.text)
    }

    main_host().edit_disk(disk => { _ = disk.stall(none) })
  } else {
    session.type_text(typed(keys))
  }

  _ = tasks.sleep(2s)
}

test "whatever is typed ahead, only the group that was on the screen is settled, as it was shown" (
  bursts: [([Hurried; 4], Bool); 4],
) with scenarios {
  with_bills(sample, () => {
    session = start(sample_totals)
    press(session, "e", "Expected +31,510.00")
    for (keys, is_slow) in bursts {
      (shown, earlier) = (screen_of(session), saved_steps())
      can_note = not earlier.is_empty() and shown.contains("v bridge")
      type_unseen(session, keys, is_slow and can_note)
      undos = keys.count(key => key is :undo)
      var gone = 0
      for at, (title, change, decision) in saved_steps() {
        // An earlier step may have a new note, which follows the colon. It may also have moved up,
        // by at most one place for each u.
        candidates = earlier[min(at + gone, earlier.size)..].first_items(undos - gone + 1)
        skipped = candidates.find_where(step => {
          (step.0, step.1, step.2.cut(':').0) == (title, change, decision.cut(':').0)
        })

        if skipped is some(count) {
          gone += count
          continue
        }

        expect shown.contains("╭ {title} ─") and shown.contains("Change {change} ")
      }

      if screen_of(session).contains(stopped) { _ = type_each(session, [escape]) }
      if screen_of(session).contains("which owner?") { press(session, escape, "q quit") }
    }
  })
}
