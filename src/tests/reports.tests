// What --print and --owner print.
import server/scenarios { main_host, read_file, run_command }
import ../helpers { Bills, sample, two_team_totals, two_teams }
import ../main { with_bills }
import ./helpers/keys { down }
import ./helpers/machine {
  files, press, printed_lines, refusal, remove_review, screen_of, start, type_each,
}

test "a session ends with a summary, and --print gives the bridge" with scenarios {
  with_bills(two_teams, () => {
    session = start(two_team_totals)
    press(session, "enLaunch\r", "Noted: Launch")
    session.type_text("q")
    expect session.wait_for_exit(5s) == 0
    expect screen_of(session).contains("1 decision saved. Rises and falls left to review: 110.00")
    expect run_command("{files} --print").stdout == """
                                   Total   Change    Usage    Price  Exchange rate  Decision
      Earlier bill                650.00
      Rise in web / compute / us  950.00  +300.00  +300.00     0.00           0.00  Expected: Launch
      Unexplained                 840.00  -110.00     0.00  -110.00           0.00
      Later bill                  840.00  +190.00  +300.00  -110.00           0.00

      Rises and falls left to review: 110.00

      """
  })
}

test "--print and --owner refuse a mistyped review name" with scenarios {
  option = each("--print", "--owner analytics")
  with_bills(sample, () => {
    expect refusal("before.csv after.csv nope.json {option}")
      == "explain-bill: \"nope.json\": no such file or folder\n"
    expect read_file("nope.json") is none
  })
}

fn file_names() -> List<Text> {
  var names = List<Text>()
  main_host().edit_disk(disk => { names = disk.files.keys() })
  names
}

// What has been done on the screen under the review's name.
type History = never_opened | only_looked | decided | undone | removed

test "a report is given just if the review's file is there, and never makes one" with scenarios {
  (history, option) = (each(History.all), each("--print", "--owner web"))
  with_bills(two_teams, () => {
    if history is not :never_opened {
      session = start(two_team_totals)
      if history is not :only_looked { press(session, "o\r", "Sent to web") }
      if history is :undone { press(session, "u", "Reopened") }
      session.type_text("q")
      expect session.wait_for_exit(5s) == 0
      expect screen_of(session).contains("--print") == (read_file("review.json") is not none)
    }

    if history is :removed { remove_review() }

    names = file_names()
    outcome = run_command("{files} {option}")
    expect file_names() == names
    if history is :decided or (history is :undone and option == "--print") {
      expect outcome.exit_code == 0 and outcome.stdout != "" and outcome.stderr == ""
    } else {
      expect outcome.exit_code == 1 and outcome.stdout == ""
      expect outcome.stderr.contains(
        if history is :undone { "nothing has been" } else { "review.json" }
      )
    }
  })
}

test "--owner prints what was sent to that owner, and nobody else's charges" with scenarios {
  with_bills(two_teams, () => {
    session = start(two_team_totals)
    press(session, "o\r", "Sent to web")
    press(session, "oAnn\rnA new contract?\r", "Noted: A new contract?")
    expect run_command("{files} --owner ann").stdout == """
      Fall in data / storage / eu. Sent to Ann: A new contract?

      Charge               Before   After   Change  Usage    Price  Exchange rate
      data / storage / eu  550.00  440.00  -110.00   0.00  -110.00           0.00
      Total                550.00  440.00  -110.00   0.00  -110.00           0.00

      """
    expect refusal("{files} --owner Bob") == "explain-bill: nothing has been sent to Bob\n"
    expect run_command("{files} --owner Ann --print").exit_code == 2
  })
}

test "--owner prints each group that was sent to that name, and none for a name like it"
    with scenarios {
  bills = Bills { ..two_teams, after: two_teams.after + "ops,dns,asia,1,50,USD,1\n" }
  with_bills(bills, () => {
    session = start("650.00 → 890.00")
    for name in ["Ann", "Anna", "ANN"] { press(session, "o{name}\r", "Sent to {name}:") }
    expect screen_of(session).contains("Nothing is left")
    headings =
      run_command("{files} --owner ann").stdout.lines().filter(line => line.contains("Sent"))
    expect headings.join("; ")
      == "Rise in web / compute / us. Sent to Ann; Rise in ops / dns / asia. Sent to ANN"
  })
}

test "--owner tells a flat charge from the metered one beside it" with scenarios {
  bills = Bills.of_numbers("100,100,EUR,1.10 ,1000,EUR,1.10", "200,220,EUR,1.20 0,1000,EUR,1.20")
  with_bills(bills, () => {
    press(start("1,210.00 → 1,464.00"), "o\r", "Sent to web")
    expect run_command("{files} --owner web").stdout == """
      Rise in web / compute / us. Sent to web

      Charge                       Before     After   Change    Usage   Price  Exchange rate
      web / compute / us           110.00    264.00  +154.00  +110.00  +22.00         +22.00
      web / compute / us (flat)  1,100.00  1,200.00  +100.00     0.00    0.00        +100.00
      Total                      1,210.00  1,464.00  +254.00  +110.00  +22.00        +122.00

      """
  })
}

test "--owner tells apart two charges that differ only in currency" with scenarios {
  bills = Bills.with_items(
    "s,c,eu,cpu,10,100,USD,1 s,c,eu,cpu,10,100,eur,1.1 s,d,eu,x,1,1,USD,1",
    "s,c,eu,cpu,20,200,USD,1 s,c,eu,cpu,30,300,eur,1.1 s,d,eu,x,2,2,USD,1",
  )
  with_bills(bills, () => {
    press(start("Largest +220.00 s / c / eu / cpu / EUR"), "o\r", "Sent to s")
    expect run_command("{files} --owner s").stdout == """
      Rise in team s, region eu. Sent to s

      Charge                  Before   After   Change    Usage  Price  Exchange rate
      s / c / eu / cpu / EUR  110.00  330.00  +220.00  +220.00   0.00           0.00
      s / c / eu / cpu / USD  100.00  200.00  +100.00  +100.00   0.00           0.00
      s / d / eu / x            1.00    2.00    +1.00    +1.00   0.00           0.00
      Total                   211.00  532.00  +321.00  +321.00   0.00           0.00

      """
  })
}

test "--owner gives what a cause took from a group's charge as elsewhere" with scenarios {
  bills = Bills.with_items("s,c,us,cpu,100,100,USD,1", "s,c,us,cpu,200,160,USD,1")
  with_bills(bills, () => {
    session = start("100.00 → 160.00")
    press(session, "c" + down, "╭ Price fall in s / c / us")
    press(session, "ec", "╭ Rise in s / c / us")
    press(session, "o\r", "Nothing is left")
    expect run_command("{files} --owner s").stdout == """
      Rise in s / c / us. Sent to s

      Charge            Before   After   Change    Usage  Price  Exchange rate  Elsewhere
      s / c / us / cpu  100.00  160.00  +100.00  +100.00   0.00           0.00     -40.00
      Total             100.00  160.00  +100.00  +100.00   0.00           0.00     -40.00

      """
  })
}

test "a step's table has an Elsewhere column just if one of its charges needs it" with scenarios {
  bills = Bills(
    "s,c,us,10,10,USD,1 s,c,eu,10,10,USD,1 s,d,us,1,1,USD,1",
    "s,c,us,20,21,USD,1 s,c,eu,20,19,USD,1 s,d,us,9,9,USD,1",
  )
  with_bills(bills, () => {
    session = start("21.00 → 49.00")
    press(session, "c", "╭ Usage rise in team s, service c")
    press(session, "o\r", "With owners +20.00")
    press(session, "o\r", "With owners +28.00")
    lines = printed_lines("--owner s")
    expect lines[2].ends_with("Elsewhere")
      and lines[5] == "Total 20.00 40.00 +20.00 +20.00 0.00 0.00 0.00"
    expect lines[9].ends_with("Exchange rate")
      and lines[11] == "Total 1.00 9.00 +8.00 +8.00 0.00 0.00"
  })
}

test "a label can't send escape codes to the terminal" with scenarios {
  bills = Bills { ..two_teams, after: two_teams.after.replace("web", "\x1b]0;web") }
  with_bills(bills, () => {
    session = start(two_team_totals)
    press(session, "oAnn\r", "Sent to Ann")
    expect not session.terminal_output().contains("\x1b]0;")
    for option in ["--print", "--owner Ann"] {
      printed = run_command("{files} {option}").stdout
      expect printed.contains("]0;web") and not printed.contains("\x1b")
    }
  })
}

const readme: Str = embed "../../README.md"

test "README.md's first review runs as shown" with scenarios {
  with_bills(sample, () => {
    session = start("Unexplained +32,473.58")
    _ = type_each(session, ["e", "n", "New model", "\r", "o", "\r", "c", "e", "v", "q"])
    expect session.exit_code() == 0

    bridge = run_command("{files} --print").stdout
    expect readme.contains("```\n{bridge}```\n")
    expect printed_lines("--owner analytics").count(line => line.starts_with("analytics / ")) == 2
  })
}
