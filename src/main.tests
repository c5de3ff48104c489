// These tests run the real main on a simulated machine.
import tasks
import server/scenarios { HostProcess, becomes_true, main_host, read_file, run_command, write_file }
import ./helpers {
  Bills, header, sample, sample_totals, split_currency, two_team_totals, two_teams,
}
import ./tests/helpers/keys {
  Key, backspace, click, ctrl_c, ctrl_z, down, escape, page_down, paste, press_button, typed, up,
}
import ./tests/helpers/machine {
  files, fill_disk, press, printed_lines, refusal, remove_review, sample_groups, saved_steps,
  screen_of, start, start_with_groups, start_with_three_causes, stopped, type_each,
}

// Runs the scene on a machine that has these bills. Other files' tests call this too, since only
// this one can name `main`.
pub fn with_bills(bills: Bills, scene: fn()) {
  scenarios.run(
    main,
    autostart: false,
    files: [("before.csv", bills.before), ("after.csv", bills.after)],
    scene,
  )
}

test "q is a success, and Ctrl-C isn't" with scenarios {
  (key, exit_code) = each(("q", 0), (ctrl_c, 130))
  with_bills(two_teams, () => {
    process = start(two_team_totals)
    process.type_text(key)
    expect process.wait_for_exit(5s) == exit_code
  })
}

test "it says which bill can't be read, and why" with scenarios {
  bills = Bills { ..two_teams, after: two_teams.after + "web,dns,us,1,free,USD,1\n" }
  with_bills(bills, () => {
    expect refusal(files)
      == "explain-bill: \"after.csv\", line 4: cost should be a number such as 1234.56\n"
    expect refusal(files.replace("before", "april"))
      == "explain-bill: \"april.csv\": no such file or folder\n"
  })
}

test "it says so if either bill alone has items" with scenarios {
  with_bills(two_teams, () => {
    write_file(each("before.csv", "after.csv"), "item," + header)
    expect refusal(files) == "explain-bill: only one of the bills has an item column\n"
  })
}

test "it says so if there's no terminal" with scenarios {
  with_bills(two_teams, () => expect refusal(files).contains("can't use the terminal"))
}

test "a review carries on after the program is killed" with scenarios {
  with_bills(two_teams, () => {
    first = start(two_team_totals)
    press(first, "enLaunch\r", "Noted: Launch")
    first.signal(:kill)

    second = start(two_team_totals)
    press(second, "v", "Expected: Launch")
    press(second, "u", "Unexplained +190.00")
    second.signal(:kill)
    press(start(two_team_totals), "", "Unexplained +190.00")
  })
}

test "two sessions can't overwrite each other's decisions" with scenarios {
  with_bills(two_teams, () => {
    sessions = [start(two_team_totals), start(two_team_totals)]
    sessions[0].type_text("e")
    sessions[1].type_text("o\r")
    expect becomes_true(5s, () => sessions.all(session => has_answered(session)))

    accepted = sessions.map(session => screen_of(session).contains("Unexplained -110.00"))
    expect accepted[0] != accepted[1]
    expect screen_of(sessions[if accepted[0] { 1 } else { 0 }])
      .contains("the review file has changed")
    press(
      start(two_team_totals),
      "",
      if accepted[0] { "Expected +300.00" } else { "With owners +300.00" },
    )
  })
}

fn has_answered(session: HostProcess) -> Bool {
  screen_of(session).contains("Press n") or screen_of(session).contains("Not done")
}

test "whatever fails, a decision that was shown as accepted is kept" with scenarios {
  with_bills(two_teams, () => {
    session = start(two_team_totals)
    press(session, "e", "Expected +300.00")
    simulate(() => {
      session.type_text("e")
      _ = becomes_true(5s, () => screen_of(session).contains("Nothing is left"))
    })

    was_accepted = screen_of(session).contains("Nothing is left")
    session.signal(:kill)
    resumed = screen_of(start(two_team_totals))
    expect resumed.contains("Expected +190.00")
      or (not was_accepted and resumed.contains("Expected +300.00"))
  })
}

test "a review isn't applied to other bills" with scenarios {
  with_bills(two_teams, () => {
    press(start(two_team_totals), "e", "Expected +300.00")
    message =
      "explain-bill: \"review.json\" is a review of other bills, so name a new file for these\n"
    expect refusal("after.csv before.csv review.json") == message
    write_file("after.csv", two_teams.after + "web,dns,us,1,5000,USD,1\n")
    expect refusal(files) == message
  })
}

test "a review that can't be read isn't taken for a new one" with scenarios {
  with_bills(two_teams, () => {
    write_file("review.json/inside", "")
    expect refusal("{files} --print").starts_with("explain-bill: \"review.json\": ")
  })
}

test "--print and --owner refuse a mistyped review name" with scenarios {
  option = each("--print", "--owner analytics")
  with_bills(sample, () => {
    expect refusal("before.csv after.csv nope.json {option}")
      == "explain-bill: \"nope.json\": no such file or folder\n"
    expect read_file("nope.json") is none
  })
}

fn file_names() -> List<Text> {
  var names = List<Text>()
  main_host().edit_disk(disk => { names = disk.files.keys() })
  names
}

// What has been done on the screen under the review's name.
type History = never_opened | only_looked | decided | undone | removed

test "a report is given just if the review's file is there, and never makes one" with scenarios {
  (history, option) = (each(History.all), each("--print", "--owner web"))
  with_bills(two_teams, () => {
    if history is not :never_opened {
      session = start(two_team_totals)
      if history is not :only_looked { press(session, "o\r", "Sent to web") }
      if history is :undone { press(session, "u", "Reopened") }
      session.type_text("q")
      expect session.wait_for_exit(5s) == 0
      expect screen_of(session).contains("--print") == (read_file("review.json") is not none)
    }

    if history is :removed { remove_review() }

    names = file_names()
    outcome = run_command("{files} {option}")
    expect file_names() == names
    if history is :decided or (history is :undone and option == "--print") {
      expect outcome.exit_code == 0 and outcome.stdout != "" and outcome.stderr == ""
    } else {
      expect outcome.exit_code == 1 and outcome.stdout == ""
      expect outcome.stderr.contains(
        if history is :undone { "nothing has been" } else { "review.json" }
      )
    }
  })
}

test "a file that isn't a review is left alone" with scenarios {
  with_bills(two_teams, () => {
    expect refusal("before.csv after.csv after.csv").contains("isn't a review")
    expect read_file("after.csv") == two_teams.after
  })
}

test "a review that reopens a step that it doesn't have is refused" with scenarios {
  with_bills(two_teams, () => {
    press(start(two_team_totals), "eu", "Reopened")
    saved = read_file("review.json") else panic("it was saved")
    write_file("review.json", saved.replace(`"decisions": []`, `"entries": [{"reopened": 0}]`))
    expect refusal("{files} --print")
      == "explain-bill: \"review.json\" isn't a review: it reopens a step that it doesn't have\n"
  })
}

test "a session ends with a summary, and --print gives the bridge" with scenarios {
  with_bills(two_teams, () => {
    session = start(two_team_totals)
    press(session, "enLaunch\r", "Noted: Launch")
    session.type_text("q")
    expect session.wait_for_exit(5s) == 0
    expect screen_of(session).contains("1 decision saved. Rises and falls left to review: 110.00")
    expect run_command("{files} --print").stdout == """
                                   Total   Change    Usage    Price  Exchange rate  Decision
      Earlier bill                650.00
      Rise in web / compute / us  950.00  +300.00  +300.00     0.00           0.00  Expected: Launch
      Unexplained                 840.00  -110.00     0.00  -110.00           0.00
      Later bill                  840.00  +190.00  +300.00  -110.00           0.00

      Rises and falls left to review: 110.00

      """
  })
}

test "a session doesn't end by saying that decisions are saved if the file has gone"
    with scenarios {
  with_bills(two_teams, () => {
    session = start(two_team_totals)
    press(session, "e", "Expected +300.00")
    remove_review()
    session.type_text("q")
    expect session.wait_for_exit(5s) == 0
    expect read_file("review.json") is none and not screen_of(session).contains("1 decision saved")
  })
}

type Mishap = nothing | removed | undone_elsewhere | full_disk | failed_sync | unreadable

test "a session ends by saying what's saved just if the file still has its decisions"
    with scenarios {
  mishap = each(Mishap.all)
  with_bills(two_teams, () => {
    session = start(two_team_totals)
    press(session, "e", "Expected +300.00")
    saved = read_file("review.json")
    if mishap is :undone_elsewhere { press(start(two_team_totals), "u", "Reopened") }
    main_host().edit_disk(disk => match mishap {
      :removed => _ = disk.files.swap_remove("review.json")
      :full_disk => disk.free_bytes = 0
      :failed_sync => disk.syncs_before_failure = 1
      :unreadable => disk.denied = ["review.json"]
      :nothing | :undone_elsewhere => {}
    })

    if mishap is :full_disk | :failed_sync { _ = type_each(session, ["u", escape]) }
    session.type_text("q")
    expect session.wait_for_exit(5s) == 0
    is_kept = mishap is not :unreadable and read_file("review.json") == saved
    expect is_kept == (mishap is :nothing | :full_disk)
    expect screen_of(session).contains("1 decision saved") == is_kept
    expect screen_of(session).contains("may not have this session's decisions") == not is_kept
  })
}

test "--owner prints what was sent to that owner, and nobody else's charges" with scenarios {
  with_bills(two_teams, () => {
    session = start(two_team_totals)
    press(session, "o\r", "Sent to web")
    press(session, "oAnn\rnA new contract?\r", "Noted: A new contract?")
    expect run_command("{files} --owner ann").stdout == """
      Fall in data / storage / eu. Sent to Ann: A new contract?

      Charge               Before   After   Change  Usage    Price  Exchange rate
      data / storage / eu  550.00  440.00  -110.00   0.00  -110.00           0.00
      Total                550.00  440.00  -110.00   0.00  -110.00           0.00

      """
    expect refusal("{files} --owner Bob") == "explain-bill: nothing has been sent to Bob\n"
    expect run_command("{files} --owner Ann --print").exit_code == 2
  })
}

test "--owner prints each group that was sent to that name, and none for a name like it"
    with scenarios {
  bills = Bills { ..two_teams, after: two_teams.after + "ops,dns,asia,1,50,USD,1\n" }
  with_bills(bills, () => {
    session = start("650.00 → 890.00")
    for name in ["Ann", "Anna", "ANN"] { press(session, "o{name}\r", "Sent to {name}:") }
    expect screen_of(session).contains("Nothing is left")
    headings =
      run_command("{files} --owner ann").stdout.lines().filter(line => line.contains("Sent"))
    expect headings.join("; ")
      == "Rise in web / compute / us. Sent to Ann; Rise in ops / dns / asia. Sent to ANN"
  })
}

test "--owner tells a flat charge from the metered one beside it" with scenarios {
  bills = Bills.of_numbers("100,100,EUR,1.10 ,1000,EUR,1.10", "200,220,EUR,1.20 0,1000,EUR,1.20")
  with_bills(bills, () => {
    press(start("1,210.00 → 1,464.00"), "o\r", "Sent to web")
    expect run_command("{files} --owner web").stdout == """
      Rise in web / compute / us. Sent to web

      Charge                       Before     After   Change    Usage   Price  Exchange rate
      web / compute / us           110.00    264.00  +154.00  +110.00  +22.00         +22.00
      web / compute / us (flat)  1,100.00  1,200.00  +100.00     0.00    0.00        +100.00
      Total                      1,210.00  1,464.00  +254.00  +110.00  +22.00        +122.00

      """
  })
}

test "--owner tells apart two charges that differ only in currency" with scenarios {
  bills = Bills.with_items(
    "s,c,eu,cpu,10,100,USD,1 s,c,eu,cpu,10,100,eur,1.1 s,d,eu,x,1,1,USD,1",
    "s,c,eu,cpu,20,200,USD,1 s,c,eu,cpu,30,300,eur,1.1 s,d,eu,x,2,2,USD,1",
  )
  with_bills(bills, () => {
    press(start("Largest +220.00 s / c / eu / cpu / EUR"), "o\r", "Sent to s")
    expect run_command("{files} --owner s").stdout == """
      Rise in team s, region eu. Sent to s

      Charge                  Before   After   Change    Usage  Price  Exchange rate
      s / c / eu / cpu / EUR  110.00  330.00  +220.00  +220.00   0.00           0.00
      s / c / eu / cpu / USD  100.00  200.00  +100.00  +100.00   0.00           0.00
      s / d / eu / x            1.00    2.00    +1.00    +1.00   0.00           0.00
      Total                   211.00  532.00  +321.00  +321.00   0.00           0.00

      """
  })
}

test "a charge that's too large is named with its currency if another differs only in that"
    with scenarios {
  bills =
    Bills.with_items("s,c,eu,fee,,1e-12,eur,1e12", "s,c,eu,fee,,1e12,eur,1 s,c,eu,fee,,1,USD,1")
  with_bills(bills, () => {
    expect refusal(files)
      == "explain-bill: the effects are too large for s / c / eu / fee / EUR (flat)\n"
  })
}

test "a charge that's too large is named, and marked if it's flat" with scenarios {
  (usage, mark) = each(("1", ""), ("", " (flat)"))
  with_bills(Bills.of_numbers("{usage},1e-12,USD,1e12", "{usage},1e12,USD,1"), () => {
    expect refusal(files)
      == "explain-bill: the effects are too large for web / compute / us{mark}\n"
  })
}

test "a label can't send escape codes to the terminal" with scenarios {
  bills = Bills { ..two_teams, after: two_teams.after.replace("web", "\x1b]0;web") }
  with_bills(bills, () => {
    session = start(two_team_totals)
    press(session, "oAnn\r", "Sent to Ann")
    expect not session.terminal_output().contains("\x1b]0;")
    for option in ["--print", "--owner Ann"] {
      printed = run_command("{files} {option}").stdout
      expect printed.contains("]0;web") and not printed.contains("\x1b")
    }
  })
}

test "causes and a group make one bridge, which is the same when it's resumed" with scenarios {
  with_bills(sample, () => {
    first = start(sample_totals)
    opening = screen_of(first).lines()[..22].join("\n")
    press(first, "c" + down.repeat(5), "╭ Price rise in service database")
    press(first, "oKim\r", "Sent to Kim")
    expect printed_lines("--owner Kim") == [
      "Price rise in service database. Sent to Kim",
      "",
      "Charge Before After Change Usage Price Exchange rate Elsewhere",
      "checkout / database / eu-west / instance-hours 14,774.40 18,748.80 "
        + "+2,812.32 0.00 +2,812.32 0.00 +1,162.08",
      "analytics / database / us-west / instance-hours 4,320.00 5,267.52 "
        + "+803.52 0.00 +803.52 0.00 +144.00",
      "checkout / database / tokyo / instance-hours 2,894.40 3,433.56 "
        + "+548.33 0.00 +548.33 0.00 -9.17",
      "Total 21,988.80 27,449.88 +4,164.17 0.00 +4,164.17 0.00 +1,296.91",
    ]

    press(first, down.repeat(7), "╭ Exchange rate rise in region eu-west, currency EUR")
    press(first, "e", "Unexplained +26,357.61")
    press(first, "c", "Queue: 34 groups")
    expect screen_of(first).contains("Rises and falls left 69,442.26")
    press(first, down.repeat(33), "╭ Hidden rise in checkout / database / tokyo")
    expect screen_of(first).contains("+96.48 Hidden rise")
    press(first, "cc" + down, "╭ Rise in service compute ─")
    expect screen_of(first).contains("Change +28,965.90   Elsewhere +1,125.40")
    press(first, "e", "Unexplained -2,608.29")
    closing = screen_of(first).lines()[..3].join("\n")
    first.type_text("q")
    expect first.wait_for_exit(5s) == 0

    expect printed_lines("--print")[2..6] == [
      "Price rise in service database 136,845.17 +4,164.17 0.00 +4,164.17 0.00 Sent to Kim",
      "Exchange rate rise in region eu-west, currency EUR 138,796.97 "
        + "+1,951.80 0.00 0.00 +1,951.80 Expected",
      "Rise in service compute 167,762.87 +28,965.90 +26,465.90 +2,500.00 0.00 Expected",
      "Unexplained 165,154.58 -2,608.29 +5,134.36 -7,475.00 -267.65",
    ]

    second = start(closing)
    expect screen_of(second).contains("groups, which may overlap")
    press(second, "uuu", opening)
  })
}

test "--owner gives what a cause took from a group's charge as elsewhere" with scenarios {
  bills = Bills.with_items("s,c,us,cpu,100,100,USD,1", "s,c,us,cpu,200,160,USD,1")
  with_bills(bills, () => {
    session = start("100.00 → 160.00")
    press(session, "c" + down, "╭ Price fall in s / c / us")
    press(session, "ec", "╭ Rise in s / c / us")
    press(session, "o\r", "Nothing is left")
    expect run_command("{files} --owner s").stdout == """
      Rise in s / c / us. Sent to s

      Charge            Before   After   Change    Usage  Price  Exchange rate  Elsewhere
      s / c / us / cpu  100.00  160.00  +100.00  +100.00   0.00           0.00     -40.00
      Total             100.00  160.00  +100.00  +100.00   0.00           0.00     -40.00

      """
  })
}

test "a step's table has an Elsewhere column just if one of its charges needs it" with scenarios {
  bills = Bills(
    "s,c,us,10,10,USD,1 s,c,eu,10,10,USD,1 s,d,us,1,1,USD,1",
    "s,c,us,20,21,USD,1 s,c,eu,20,19,USD,1 s,d,us,9,9,USD,1",
  )
  with_bills(bills, () => {
    session = start("21.00 → 49.00")
    press(session, "c", "╭ Usage rise in team s, service c")
    press(session, "o\r", "With owners +20.00")
    press(session, "o\r", "With owners +28.00")
    lines = printed_lines("--owner s")
    expect lines[2].ends_with("Elsewhere")
      and lines[5] == "Total 20.00 40.00 +20.00 +20.00 0.00 0.00 0.00"
    expect lines[9].ends_with("Exchange rate")
      and lines[11] == "Total 1.00 9.00 +8.00 +8.00 0.00 0.00"
  })
}

test "a step that's reopened in the bridge is gone from the reports, and on resuming"
    with scenarios {
  with_bills(sample, () => {
    first = start_with_three_causes()
    press(first, "v" + up + "u", "Reopened: Usage fall in team analytics, service storage")
    shown = screen_of(first)
    first.type_text("q")
    expect first.wait_for_exit(5s) == 0

    expect printed_lines("--print")[2..5] == [
      "Usage rise in team search, service compute 154,682.40 "
        + "+22,001.40 +22,001.40 0.00 0.00 Expected",
      "Usage rise in analytics / logging / us-east 167,182.40 "
        + "+12,500.00 +12,500.00 0.00 0.00 Expected: leak",
      "Unexplained 165,154.58 -2,027.82 -2,901.14 -810.83 +1,684.15",
    ]
    expect refusal("{files} --owner Kim") == "explain-bill: nothing has been sent to Kim\n"

    second = start(sample_totals)
    press(second, "v", "Bridge")
    for text in [shown, screen_of(second)] {
      expect text.contains("╭ Usage rise in analytics / logging")
        and text.contains("Expected: leak")
      expect text.contains("Unexplained -2,027.82   Expected +34,501.40   With owners 0.00")
      expect text.contains("Rises and falls left 40,951.18")
    }
  })
}

test "a step isn't reopened once another session has changed the review" with scenarios {
  with_bills(sample, () => {
    first = start_with_three_causes()
    press(start(sample_totals), "n found\r", "Noted: leak found")
    saved = read_file("review.json")
    press(first, "v" + up + "u", "the review file has changed")
    expect screen_of(first).lines().count(line => line.starts_with("│Usage: ")) == 3
    expect read_file("review.json") == saved
  })
}

test "whatever fails, a step that was shown as reopened is gone, and the next one is as it was"
    with scenarios {
  with_bills(sample, () => {
    session = start(sample_totals)
    press(session, "e", "Expected +31,510.00")
    press(session, down + down, "╭ Rise in service compute ─")
    press(session, "ev" + up, "╭ Rise in region us-east")
    steps = saved_steps()
    simulate(() => {
      session.type_text("u")
      _ = becomes_true(5s, () => screen_of(session).contains("Reopened"))
    })

    was_reopened = screen_of(session).contains("Reopened")
    session.signal(:kill)
    resumed = saved_steps()
    expect resumed == [steps[1]] or (not was_reopened and resumed == steps)
  })
}

test "the keys behind an ignored e leave the earlier step as it was" with scenarios {
  (behind, later) = each(("u", ""), ("nwhy\r", ""), (escape, "u"))
  with_bills(sample, () => {
    session = start_with_groups(1)
    shown = type_each(session, [down + "e" + behind, later])
    expect saved_steps() == sample_groups[..1] and shown.contains(stopped)

    expect type_each(session, [escape, "e"]).contains("Unexplained +16,083.58")
    expect saved_steps()[1] == ("Fall in analytics / storage / us-east", "-15,120.00", "Expected")
  })
}

test "the keys behind an ignored Enter don't go into the owner's name" with scenarios {
  with_bills(sample, () => {
    session = start(sample_totals)
    shown = type_each(session, [down + "oKim\rnwhy?", "\r"])
    expect saved_steps().is_empty() and shown.contains(stopped)

    _ = type_each(session, [escape, "\r"])
    expect saved_steps() == [("Rise in service compute", "+30,091.30", "Sent to Kim")]
  })
}

// The ways to make the program stop, with keys that are typed together on a review of two steps.
table Slip           | keys: Text                  | is_disk_full: Bool {
  unseen_group       | down + "e"                  | false
  unseen_cause       | "ce"                        | false
  last_row           | page_down + page_down + "e" | false
  unseen_owner       | down + "oKim\r"             | false
  joined_escape      | escape + "n"                | false
  joined_in_question | "oKim" + escape + "n"       | false
  moved_row          | "c" + press_button(9)       | false
  unsaved_group      | "e"                         | true
  unsaved_owner      | "oKim\r"                    | true
  unsaved_note       | "n more\r"                  | true
  unsaved_undo       | "u"                         | true
  unsaved_reopening  | "v" + up + "u"              | true
}

// Returns the screen at the warning, after Esc and after Enter, and what's saved at each.
fn after_slip(slip: Slip, behind: Str, later: Str) -> List<(Text, Text?)> {
  remove_review()
  session = start_with_groups(2)
  if slip.is_disk_full { fill_disk() }
  _ = type_each(session, [slip.keys + behind])
  main_host().edit_disk(disk => { disk.free_bytes = Int.max_value() })
  outcomes =
    [later, escape, "\r"].map(keys => (type_each(session, [keys]), read_file("review.json")))

  session.signal(:kill)
  outcomes
}

test "once it has stopped, nothing does anything until she presses Esc with the warning in sight" (
  slip: Slip,
  behind: [Key; 5],
  later: [Key; 5],
) with scenarios {
  with_bills(sample, () => {
    outcomes = after_slip(slip, typed(behind), typed(later.filter(key => key is not :escape)))
    expect outcomes == after_slip(slip, "", "")
    expect outcomes[0].0.contains(stopped) and not outcomes[1].0.contains(stopped)
  })
}

test "the wheel doesn't move a list while it's stopped" with scenarios {
  with_bills(sample, () => {
    expect after_slip(:last_row, Key.wheel.text, Key.wheel.text) == after_slip(:last_row, "", "")
  })
}

test "an Esc that was pressed at one warning doesn't clear the next" with scenarios {
  with_bills(sample, () => {
    session = start_with_groups(1)
    shown = type_each(session, [down + "e", escape + paste("text") + "ce" + escape, "u"])
    expect shown.contains("causes") and shown.contains(stopped)
    expect saved_steps() == sample_groups[..1]
  })
}

test "an Esc that's typed ahead doesn't clear the warning when a click comes just behind it"
    with scenarios {
  with_bills(sample, () => {
    session = start_with_groups(1)
    session.type_text(down + "e" + escape)
    _ = tasks.sleep(20ms)
    expect screen_of(session).contains(stopped)
    expect type_each(session, [click(9), "u"]).contains(stopped)
    expect saved_steps() == sample_groups[..1]
  })
}

test "Ctrl-C and Ctrl-Z work while it's stopped" with scenarios {
  with_bills(sample, () => {
    session = start(sample_totals)
    press(session, down + "e", stopped)
    written = session.terminal_output().size
    _ = type_each(session, [ctrl_z])
    expect session.terminal_output().size > written
    session.type_text(ctrl_c)
    expect session.wait_for_exit(5s) == 130
  })
}

test "a q behind a note that can't be saved doesn't hide the warning" with scenarios {
  with_bills(sample, () => {
    session = start_with_groups(3)
    fill_disk()
    shown = type_each(session, ["n", " more", "\rq"])
    expect session.exit_code() is none
    expect shown.contains("can't be saved") and shown.contains(stopped)

    expect type_each(session, [escape, "q"]).contains("3 decisions saved")
    expect session.exit_code() == 0 and saved_steps() == sample_groups[..3]
  })
}

test "Ctrl-C prints the warning of a failed save, whether or not it has been drawn" with scenarios {
  (behind, later) = each(("q", ctrl_c), (ctrl_c, ""))
  with_bills(sample, () => {
    session = start_with_groups(3)
    fill_disk()
    left = type_each(session, ["n", " more", "\r" + behind, later])
    expect session.exit_code() == 130
    expect left.starts_with("Not done, since it can't be saved: \"review.json\"")
  })
}

test "a v behind an undo that's refused doesn't hide the warning" with scenarios {
  with_bills(sample, () => {
    first = start_with_groups(3)
    press(start(sample_totals), "n more\r", "Noted: three more")
    shown = type_each(first, ["v", up, "uv"])
    expect shown.contains("the review file has changed") and shown.contains(stopped)
    expect shown.contains("╭ Bridge")
    for (_, change, _) in sample_groups[..3] { expect shown.contains(" {change} ") }
  })
}

test "an Esc that's joined to the next key doesn't let a note's letters empty the bridge"
    with scenarios {
  with_bills(sample, () => {
    session = start_with_groups(3)
    shown = type_each(session, ["v", up, up, "u" + escape + "n", "usual", "\r"])
    expect saved_steps() == sample_groups[1..3]
    expect shown.contains(stopped) and shown.contains("Unexplained +37,174.28")

    cleared = type_each(session, [escape])
    expect cleared.contains("╭ Bridge") and not cleared.contains(stopped)
    _ = type_each(session, [escape, "n", " usual", "\r"])
    expect saved_steps().map(step => step.2) == ["Expected: two", "Expected: three usual"]
  })
}

test "an Esc that's joined to the next key doesn't turn a note into an owner" with scenarios {
  with_bills(sample, () => {
    session = start(sample_totals)
    shown = type_each(session, ["eo" + escape + "n", "launch", "\r"])
    expect saved_steps() == [("Rise in region us-east", "+31,510.00", "Expected")]
    expect shown.contains(stopped) and shown.contains("Expected +31,510.00   With owners 0.00")

    expect type_each(session, [escape]).contains("which owner?")
    expect not type_each(session, [escape]).contains("which owner?")
    noted = type_each(session, ["n", "one two", escape + "b", "X", "\r"])
    expect saved_steps()[0].2 == "Expected: one Xtwo" and not noted.contains(stopped)
  })
}

test "a price rise is one cause, though the later bill has its currency in capitals"
    with scenarios {
  with_bills(split_currency, () => {
    shown = type_each(start("25.00 → 50.00"), ["c"])
    for text in ["Queue: 1 cause ", "+25.00 Price rise", "1 charge 25.00 → 50.00"] {
      expect shown.contains(text)
    }
  })
}

test "a warning can be cleared when it looks just like the one before it" with scenarios {
  with_bills(sample, () => {
    session = start_with_groups(1)
    first = type_each(session, [escape + "n"])
    expect type_each(session, [escape + escape + "n"]) == first and first.contains(stopped)
    expect not type_each(session, [escape]).contains(stopped)
  })
}

test "the warning is in sight on a screen that's too small for the rest" with scenarios {
  with_bills(sample, () => {
    session = start(sample_totals)
    session.resize(80, 8)
    _ = type_each(session, [""])
    shown = type_each(session, [each(down + "e", down + "o\r" + escape + "n")])
    expect shown.contains("A key was ignored") and shown.contains(stopped)
  })
}

test "a note that's rubbed out, or is only a space, leaves its step with none" with scenarios {
  with_bills(sample, () => {
    session = start_with_groups(1)
    press(session, "n" + backspace.repeat(3) + " \r", "The note is blank.")
    expect saved_steps() == [("Rise in region us-east", "+31,510.00", "Expected")]
  })
}

test "an Enter with no owner leaves the question open, and --owner ignores case beyond A to Z"
    with scenarios {
  with_bills(sample, () => {
    session = start(sample_totals)
    shown = type_each(session, ["o", "\r"])
    expect shown.contains("Send to which owner?") and not shown.contains(stopped)

    press(session, "Strauß\r", "Sent to Strauß: Rise in region us-east.")
    lines = printed_lines("--owner STRAUSS")
    expect lines[0] == "Rise in region us-east. Sent to Strauß" and lines.size == 8
    expect lines[3..7].all(line => line.contains(" / us-east / "))
    expect lines[7].starts_with("Total 17,570.00 49,080.00 +31,510.00 ")
  })
}

test "a signal that ends the program prints the warning of a failed save" with scenarios {
  with_bills(sample, () => {
    first = start_with_groups(3)
    press(start(sample_totals), "n more\r", "Noted: three more")
    press(first, "u", stopped)
    first.signal(:term)
    expect first.wait_for_exit(5s) == 128 + 15  // as a shell reports SIGTERM
    expect screen_of(first).trim()
      == "Not done: the review file has changed. Start the program again to load it."
    expect saved_steps().map(step => step.2)
      == ["Expected: one", "Expected: two", "Expected: three more"]
  })
}

test "Ctrl-C prints no warning for a key that was ignored" with scenarios {
  with_bills(sample, () => {
    session = start(sample_totals)
    press(session, down + "e", stopped)
    session.type_text(ctrl_c)
    expect session.wait_for_exit(5s) == 130
    expect screen_of(session).is_blank() and read_file("review.json") is none
  })
}

test "a spreadsheet's total row counts as a charge" with scenarios {
  bills =
    Bills.with_items("t,s,eu,cpu,100,100,USD,1", "t,s,eu,cpu,100,100,USD,1 Total,,,,,100,USD,1")
  with_bills(bills, () => {
    shown = type_each(start("100.00 → 200.00"), ["c"])
    expect shown.contains("Queue: 1 cause ") and shown.contains("+100.00 Price rise")
    expect shown.contains("╭ Price rise in Total / (no service) / (no region) ─")
  })
}

test "a huge rise from a tiny usage is refused, and is named without its item" with scenarios {
  bills = Bills.with_items("t,s,eu,cpu,1e-12,10,USD,1", "t,s,eu,cpu,1000,1000,USD,1")
  with_bills(bills, () => {
    expect refusal(files) == "explain-bill: the effects are too large for t / s / eu\n"
  })
}
