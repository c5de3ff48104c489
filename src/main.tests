// These tests run the real main on a simulated machine.
import server/scenarios { main_host, read_file, run_command, write_file }
import ./helpers {
  Bills, header, sample, sample_totals, split_currency, two_team_totals, two_teams,
}
import ./tests/helpers/keys { backspace, ctrl_c, down, up }
import ./tests/helpers/machine {
  files, press, printed_lines, refusal, remove_review, saved_steps, screen_of, start,
  start_with_groups, start_with_three_causes, stopped, type_each,
}

// Runs the scene on a machine that has these bills. Other files' tests call this too, since only
// this one can name `main`.
pub fn with_bills(bills: Bills, scene: fn()) {
  scenarios.run(
    main,
    autostart: false,
    files: [("before.csv", bills.before), ("after.csv", bills.after)],
    scene,
  )
}

test "q is a success, and Ctrl-C isn't" with scenarios {
  (key, exit_code) = each(("q", 0), (ctrl_c, 130))
  with_bills(two_teams, () => {
    process = start(two_team_totals)
    process.type_text(key)
    expect process.wait_for_exit(5s) == exit_code
  })
}

test "it says which bill can't be read, and why" with scenarios {
  bills = Bills { ..two_teams, after: two_teams.after + "web,dns,us,1,free,USD,1\n" }
  with_bills(bills, () => {
    expect refusal(files)
      == "explain-bill: \"after.csv\", line 4: cost should be a number such as 1234.56\n"
    expect refusal(files.replace("before", "april"))
      == "explain-bill: \"april.csv\": no such file or folder\n"
  })
}

test "it says so if either bill alone has items" with scenarios {
  with_bills(two_teams, () => {
    write_file(each("before.csv", "after.csv"), "item," + header)
    expect refusal(files) == "explain-bill: only one of the bills has an item column\n"
  })
}

test "it says so if there's no terminal" with scenarios {
  with_bills(two_teams, () => expect refusal(files).contains("can't use the terminal"))
}

test "a review carries on after the program is killed" with scenarios {
  with_bills(two_teams, () => {
    first = start(two_team_totals)
    press(first, "enLaunch\r", "Noted: Launch")
    first.signal(:kill)

    second = start(two_team_totals)
    press(second, "v", "Expected: Launch")
    press(second, "u", "Unexplained +190.00")
    second.signal(:kill)
    press(start(two_team_totals), "", "Unexplained +190.00")
  })
}

test "a review isn't applied to other bills" with scenarios {
  with_bills(two_teams, () => {
    press(start(two_team_totals), "e", "Expected +300.00")
    message =
      "explain-bill: \"review.json\" is a review of other bills, so name a new file for these\n"
    expect refusal("after.csv before.csv review.json") == message
    write_file("after.csv", two_teams.after + "web,dns,us,1,5000,USD,1\n")
    expect refusal(files) == message
  })
}

test "a review that can't be read isn't taken for a new one" with scenarios {
  with_bills(two_teams, () => {
    write_file("review.json/inside", "")
    expect refusal("{files} --print").starts_with("explain-bill: \"review.json\": ")
  })
}

test "--print and --owner refuse a mistyped review name" with scenarios {
  option = each("--print", "--owner analytics")
  with_bills(sample, () => {
    expect refusal("before.csv after.csv nope.json {option}")
      == "explain-bill: \"nope.json\": no such file or folder\n"
    expect read_file("nope.json") is none
  })
}

fn file_names() -> List<Text> {
  var names = List<Text>()
  main_host().edit_disk(disk => { names = disk.files.keys() })
  names
}

// What has been done on the screen under the review's name.
type History = never_opened | only_looked | decided | undone | removed

test "a report is given just if the review's file is there, and never makes one" with scenarios {
  (history, option) = (each(History.all), each("--print", "--owner web"))
  with_bills(two_teams, () => {
    if history is not :never_opened {
      session = start(two_team_totals)
      if history is not :only_looked { press(session, "o\r", "Sent to web") }
      if history is :undone { press(session, "u", "Reopened") }
      session.type_text("q")
      expect session.wait_for_exit(5s) == 0
      expect screen_of(session).contains("--print") == (read_file("review.json") is not none)
    }

    if history is :removed { remove_review() }

    names = file_names()
    outcome = run_command("{files} {option}")
    expect file_names() == names
    if history is :decided or (history is :undone and option == "--print") {
      expect outcome.exit_code == 0 and outcome.stdout != "" and outcome.stderr == ""
    } else {
      expect outcome.exit_code == 1 and outcome.stdout == ""
      expect outcome.stderr.contains(
        if history is :undone { "nothing has been" } else { "review.json" }
      )
    }
  })
}

test "a file that isn't a review is left alone" with scenarios {
  with_bills(two_teams, () => {
    expect refusal("before.csv after.csv after.csv").contains("isn't a review")
    expect read_file("after.csv") == two_teams.after
  })
}

test "a review that reopens a step that it doesn't have is refused" with scenarios {
  with_bills(two_teams, () => {
    press(start(two_team_totals), "eu", "Reopened")
    saved = read_file("review.json") else panic("it was saved")
    write_file("review.json", saved.replace(`"decisions": []`, `"entries": [{"reopened": 0}]`))
    expect refusal("{files} --print")
      == "explain-bill: \"review.json\" isn't a review: it reopens a step that it doesn't have\n"
  })
}

test "a session ends with a summary, and --print gives the bridge" with scenarios {
  with_bills(two_teams, () => {
    session = start(two_team_totals)
    press(session, "enLaunch\r", "Noted: Launch")
    session.type_text("q")
    expect session.wait_for_exit(5s) == 0
    expect screen_of(session).contains("1 decision saved. Rises and falls left to review: 110.00")
    expect run_command("{files} --print").stdout == """
                                   Total   Change    Usage    Price  Exchange rate  Decision
      Earlier bill                650.00
      Rise in web / compute / us  950.00  +300.00  +300.00     0.00           0.00  Expected: Launch
      Unexplained                 840.00  -110.00     0.00  -110.00           0.00
      Later bill                  840.00  +190.00  +300.00  -110.00           0.00

      Rises and falls left to review: 110.00

      """
  })
}

test "--owner prints what was sent to that owner, and nobody else's charges" with scenarios {
  with_bills(two_teams, () => {
    session = start(two_team_totals)
    press(session, "o\r", "Sent to web")
    press(session, "oAnn\rnA new contract?\r", "Noted: A new contract?")
    expect run_command("{files} --owner ann").stdout == """
      Fall in data / storage / eu. Sent to Ann: A new contract?

      Charge               Before   After   Change  Usage    Price  Exchange rate
      data / storage / eu  550.00  440.00  -110.00   0.00  -110.00           0.00
      Total                550.00  440.00  -110.00   0.00  -110.00           0.00

      """
    expect refusal("{files} --owner Bob") == "explain-bill: nothing has been sent to Bob\n"
    expect run_command("{files} --owner Ann --print").exit_code == 2
  })
}

test "--owner prints each group that was sent to that name, and none for a name like it"
    with scenarios {
  bills = Bills { ..two_teams, after: two_teams.after + "ops,dns,asia,1,50,USD,1\n" }
  with_bills(bills, () => {
    session = start("650.00 → 890.00")
    for name in ["Ann", "Anna", "ANN"] { press(session, "o{name}\r", "Sent to {name}:") }
    expect screen_of(session).contains("Nothing is left")
    headings =
      run_command("{files} --owner ann").stdout.lines().filter(line => line.contains("Sent"))
    expect headings.join("; ")
      == "Rise in web / compute / us. Sent to Ann; Rise in ops / dns / asia. Sent to ANN"
  })
}

test "--owner tells a flat charge from the metered one beside it" with scenarios {
  bills = Bills.of_numbers("100,100,EUR,1.10 ,1000,EUR,1.10", "200,220,EUR,1.20 0,1000,EUR,1.20")
  with_bills(bills, () => {
    press(start("1,210.00 → 1,464.00"), "o\r", "Sent to web")
    expect run_command("{files} --owner web").stdout == """
      Rise in web / compute / us. Sent to web

      Charge                       Before     After   Change    Usage   Price  Exchange rate
      web / compute / us           110.00    264.00  +154.00  +110.00  +22.00         +22.00
      web / compute / us (flat)  1,100.00  1,200.00  +100.00     0.00    0.00        +100.00
      Total                      1,210.00  1,464.00  +254.00  +110.00  +22.00        +122.00

      """
  })
}

test "--owner tells apart two charges that differ only in currency" with scenarios {
  bills = Bills.with_items(
    "s,c,eu,cpu,10,100,USD,1 s,c,eu,cpu,10,100,eur,1.1 s,d,eu,x,1,1,USD,1",
    "s,c,eu,cpu,20,200,USD,1 s,c,eu,cpu,30,300,eur,1.1 s,d,eu,x,2,2,USD,1",
  )
  with_bills(bills, () => {
    press(start("Largest +220.00 s / c / eu / cpu / EUR"), "o\r", "Sent to s")
    expect run_command("{files} --owner s").stdout == """
      Rise in team s, region eu. Sent to s

      Charge                  Before   After   Change    Usage  Price  Exchange rate
      s / c / eu / cpu / EUR  110.00  330.00  +220.00  +220.00   0.00           0.00
      s / c / eu / cpu / USD  100.00  200.00  +100.00  +100.00   0.00           0.00
      s / d / eu / x            1.00    2.00    +1.00    +1.00   0.00           0.00
      Total                   211.00  532.00  +321.00  +321.00   0.00           0.00

      """
  })
}

test "a charge that's too large is named with its currency if another differs only in that"
    with scenarios {
  bills =
    Bills.with_items("s,c,eu,fee,,1e-12,eur,1e12", "s,c,eu,fee,,1e12,eur,1 s,c,eu,fee,,1,USD,1")
  with_bills(bills, () => {
    expect refusal(files)
      == "explain-bill: the effects are too large for s / c / eu / fee / EUR (flat)\n"
  })
}

test "a charge that's too large is named, and marked if it's flat" with scenarios {
  (usage, mark) = each(("1", ""), ("", " (flat)"))
  with_bills(Bills.of_numbers("{usage},1e-12,USD,1e12", "{usage},1e12,USD,1"), () => {
    expect refusal(files)
      == "explain-bill: the effects are too large for web / compute / us{mark}\n"
  })
}

test "a label can't send escape codes to the terminal" with scenarios {
  bills = Bills { ..two_teams, after: two_teams.after.replace("web", "\x1b]0;web") }
  with_bills(bills, () => {
    session = start(two_team_totals)
    press(session, "oAnn\r", "Sent to Ann")
    expect not session.terminal_output().contains("\x1b]0;")
    for option in ["--print", "--owner Ann"] {
      printed = run_command("{files} {option}").stdout
      expect printed.contains("]0;web") and not printed.contains("\x1b")
    }
  })
}

test "causes and a group make one bridge, which is the same when it's resumed" with scenarios {
  with_bills(sample, () => {
    first = start(sample_totals)
    opening = screen_of(first).lines()[..22].join("\n")
    press(first, "c" + down.repeat(5), "╭ Price rise in service database")
    press(first, "oKim\r", "Sent to Kim")
    expect printed_lines("--owner Kim") == [
      "Price rise in service database. Sent to Kim",
      "",
      "Charge Before After Change Usage Price Exchange rate Elsewhere",
      "checkout / database / eu-west / instance-hours 14,774.40 18,748.80 "
        + "+2,812.32 0.00 +2,812.32 0.00 +1,162.08",
      "analytics / database / us-west / instance-hours 4,320.00 5,267.52 "
        + "+803.52 0.00 +803.52 0.00 +144.00",
      "checkout / database / tokyo / instance-hours 2,894.40 3,433.56 "
        + "+548.33 0.00 +548.33 0.00 -9.17",
      "Total 21,988.80 27,449.88 +4,164.17 0.00 +4,164.17 0.00 +1,296.91",
    ]

    press(first, down.repeat(7), "╭ Exchange rate rise in region eu-west, currency EUR")
    press(first, "e", "Unexplained +26,357.61")
    press(first, "c", "Queue: 34 groups")
    expect screen_of(first).contains("Rises and falls left 69,442.26")
    press(first, down.repeat(33), "╭ Hidden rise in checkout / database / tokyo")
    expect screen_of(first).contains("+96.48 Hidden rise")
    press(first, "cc" + down, "╭ Rise in service compute ─")
    expect screen_of(first).contains("Change +28,965.90   Elsewhere +1,125.40")
    press(first, "e", "Unexplained -2,608.29")
    closing = screen_of(first).lines()[..3].join("\n")
    first.type_text("q")
    expect first.wait_for_exit(5s) == 0

    expect printed_lines("--print")[2..6] == [
      "Price rise in service database 136,845.17 +4,164.17 0.00 +4,164.17 0.00 Sent to Kim",
      "Exchange rate rise in region eu-west, currency EUR 138,796.97 "
        + "+1,951.80 0.00 0.00 +1,951.80 Expected",
      "Rise in service compute 167,762.87 +28,965.90 +26,465.90 +2,500.00 0.00 Expected",
      "Unexplained 165,154.58 -2,608.29 +5,134.36 -7,475.00 -267.65",
    ]

    second = start(closing)
    expect screen_of(second).contains("groups, which may overlap")
    press(second, "uuu", opening)
  })
}

test "--owner gives what a cause took from a group's charge as elsewhere" with scenarios {
  bills = Bills.with_items("s,c,us,cpu,100,100,USD,1", "s,c,us,cpu,200,160,USD,1")
  with_bills(bills, () => {
    session = start("100.00 → 160.00")
    press(session, "c" + down, "╭ Price fall in s / c / us")
    press(session, "ec", "╭ Rise in s / c / us")
    press(session, "o\r", "Nothing is left")
    expect run_command("{files} --owner s").stdout == """
      Rise in s / c / us. Sent to s

      Charge            Before   After   Change    Usage  Price  Exchange rate  Elsewhere
      s / c / us / cpu  100.00  160.00  +100.00  +100.00   0.00           0.00     -40.00
      Total             100.00  160.00  +100.00  +100.00   0.00           0.00     -40.00

      """
  })
}

test "a step's table has an Elsewhere column just if one of its charges needs it" with scenarios {
  bills = Bills(
    "s,c,us,10,10,USD,1 s,c,eu,10,10,USD,1 s,d,us,1,1,USD,1",
    "s,c,us,20,21,USD,1 s,c,eu,20,19,USD,1 s,d,us,9,9,USD,1",
  )
  with_bills(bills, () => {
    session = start("21.00 → 49.00")
    press(session, "c", "╭ Usage rise in team s, service c")
    press(session, "o\r", "With owners +20.00")
    press(session, "o\r", "With owners +28.00")
    lines = printed_lines("--owner s")
    expect lines[2].ends_with("Elsewhere")
      and lines[5] == "Total 20.00 40.00 +20.00 +20.00 0.00 0.00 0.00"
    expect lines[9].ends_with("Exchange rate")
      and lines[11] == "Total 1.00 9.00 +8.00 +8.00 0.00 0.00"
  })
}

test "a step that's reopened in the bridge is gone from the reports, and on resuming"
    with scenarios {
  with_bills(sample, () => {
    first = start_with_three_causes()
    press(first, "v" + up + "u", "Reopened: Usage fall in team analytics, service storage")
    shown = screen_of(first)
    first.type_text("q")
    expect first.wait_for_exit(5s) == 0

    expect printed_lines("--print")[2..5] == [
      "Usage rise in team search, service compute 154,682.40 "
        + "+22,001.40 +22,001.40 0.00 0.00 Expected",
      "Usage rise in analytics / logging / us-east 167,182.40 "
        + "+12,500.00 +12,500.00 0.00 0.00 Expected: leak",
      "Unexplained 165,154.58 -2,027.82 -2,901.14 -810.83 +1,684.15",
    ]
    expect refusal("{files} --owner Kim") == "explain-bill: nothing has been sent to Kim\n"

    second = start(sample_totals)
    press(second, "v", "Bridge")
    for text in [shown, screen_of(second)] {
      expect text.contains("╭ Usage rise in analytics / logging")
        and text.contains("Expected: leak")
      expect text.contains("Unexplained -2,027.82   Expected +34,501.40   With owners 0.00")
      expect text.contains("Rises and falls left 40,951.18")
    }
  })
}

test "a price rise is one cause, though the later bill has its currency in capitals"
    with scenarios {
  with_bills(split_currency, () => {
    shown = type_each(start("25.00 → 50.00"), ["c"])
    for text in ["Queue: 1 cause ", "+25.00 Price rise", "1 charge 25.00 → 50.00"] {
      expect shown.contains(text)
    }
  })
}

test "a note that's rubbed out, or is only a space, leaves its step with none" with scenarios {
  with_bills(sample, () => {
    session = start_with_groups(1)
    press(session, "n" + backspace.repeat(3) + " \r", "The note is blank.")
    expect saved_steps() == [("Rise in region us-east", "+31,510.00", "Expected")]
  })
}

test "an Enter with no owner leaves the question open, and --owner ignores case beyond A to Z"
    with scenarios {
  with_bills(sample, () => {
    session = start(sample_totals)
    shown = type_each(session, ["o", "\r"])
    expect shown.contains("Send to which owner?") and not shown.contains(stopped)

    press(session, "Strauß\r", "Sent to Strauß: Rise in region us-east.")
    lines = printed_lines("--owner STRAUSS")
    expect lines[0] == "Rise in region us-east. Sent to Strauß" and lines.size == 8
    expect lines[3..7].all(line => line.contains(" / us-east / "))
    expect lines[7].starts_with("Total 17,570.00 49,080.00 +31,510.00 ")
  })
}

test "a spreadsheet's total row counts as a charge" with scenarios {
  bills =
    Bills.with_items("t,s,eu,cpu,100,100,USD,1", "t,s,eu,cpu,100,100,USD,1 Total,,,,,100,USD,1")
  with_bills(bills, () => {
    shown = type_each(start("100.00 → 200.00"), ["c"])
    expect shown.contains("Queue: 1 cause ") and shown.contains("+100.00 Price rise")
    expect shown.contains("╭ Price rise in Total / (no service) / (no region) ─")
  })
}

test "a huge rise from a tiny usage is refused, and is named without its item" with scenarios {
  bills = Bills.with_items("t,s,eu,cpu,1e-12,10,USD,1", "t,s,eu,cpu,1000,1000,USD,1")
  with_bills(bills, () => {
    expect refusal(files) == "explain-bill: the effects are too large for t / s / eu\n"
  })
}
