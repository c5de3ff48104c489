// These tests run the real main on a simulated machine.
import server/scenarios { write_file }
import ./helpers {
  Bills, header, sample, sample_totals, split_currency, two_team_totals, two_teams,
}
import ./tests/helpers/keys { backspace, ctrl_c }
import ./tests/helpers/machine {
  files, press, printed_lines, refusal, saved_steps, start, start_with_groups, stopped, type_each,
}

// Runs the scene on a machine that has these bills. Other files' tests call this too, since only
// this one can name `main`.
pub fn with_bills(bills: Bills, scene: fn()) {
  scenarios.run(
    main,
    autostart: false,
    files: [("before.csv", bills.before), ("after.csv", bills.after)],
    scene,
  )
}

test "q is a success, and Ctrl-C isn't" with scenarios {
  (key, exit_code) = each(("q", 0), (ctrl_c, 130))
  with_bills(two_teams, () => {
    process = start(two_team_totals)
    process.type_text(key)
    expect process.wait_for_exit(5s) == exit_code
  })
}

test "it says which bill can't be read, and why" with scenarios {
  bills = Bills { ..two_teams, after: two_teams.after + "web,dns,us,1,free,USD,1\n" }
  with_bills(bills, () => {
    expect refusal(files)
      == "explain-bill: \"after.csv\", line 4: cost should be a number such as 1234.56\n"
    expect refusal(files.replace("before", "april"))
      == "explain-bill: \"april.csv\": no such file or folder\n"
  })
}

test "it says so if either bill alone has items" with scenarios {
  with_bills(two_teams, () => {
    write_file(each("before.csv", "after.csv"), "item," + header)
    expect refusal(files) == "explain-bill: only one of the bills has an item column\n"
  })
}

test "it says so if there's no terminal" with scenarios {
  with_bills(two_teams, () => expect refusal(files).contains("can't use the terminal"))
}

test "a charge that's too large is named with its currency if another differs only in that"
    with scenarios {
  bills =
    Bills.with_items("s,c,eu,fee,,1e-12,eur,1e12", "s,c,eu,fee,,1e12,eur,1 s,c,eu,fee,,1,USD,1")
  with_bills(bills, () => {
    expect refusal(files)
      == "explain-bill: the effects are too large for s / c / eu / fee / EUR (flat)\n"
  })
}

test "a charge that's too large is named, and marked if it's flat" with scenarios {
  (usage, mark) = each(("1", ""), ("", " (flat)"))
  with_bills(Bills.of_numbers("{usage},1e-12,USD,1e12", "{usage},1e12,USD,1"), () => {
    expect refusal(files)
      == "explain-bill: the effects are too large for web / compute / us{mark}\n"
  })
}

test "a price rise is one cause, though the later bill has its currency in capitals"
    with scenarios {
  with_bills(split_currency, () => {
    shown = type_each(start("25.00 → 50.00"), ["c"])
    for text in ["Queue: 1 cause ", "+25.00 Price rise", "1 charge 25.00 → 50.00"] {
      expect shown.contains(text)
    }
  })
}

test "a note that's rubbed out, or is only a space, leaves its step with none" with scenarios {
  with_bills(sample, () => {
    session = start_with_groups(1)
    press(session, "n" + backspace.repeat(3) + " \r", "The note is blank.")
    expect saved_steps() == [("Rise in region us-east", "+31,510.00", "Expected")]
  })
}

test "an Enter with no owner leaves the question open, and --owner ignores case beyond A to Z"
    with scenarios {
  with_bills(sample, () => {
    session = start(sample_totals)
    shown = type_each(session, ["o", "\r"])
    expect shown.contains("Send to which owner?") and not shown.contains(stopped)

    press(session, "Strauß\r", "Sent to Strauß: Rise in region us-east.")
    lines = printed_lines("--owner STRAUSS")
    expect lines[0] == "Rise in region us-east. Sent to Strauß" and lines.size == 8
    expect lines[3..7].all(line => line.contains(" / us-east / "))
    expect lines[7].starts_with("Total 17,570.00 49,080.00 +31,510.00 ")
  })
}

test "a spreadsheet's total row counts as a charge" with scenarios {
  bills =
    Bills.with_items("t,s,eu,cpu,100,100,USD,1", "t,s,eu,cpu,100,100,USD,1 Total,,,,,100,USD,1")
  with_bills(bills, () => {
    shown = type_each(start("100.00 → 200.00"), ["c"])
    expect shown.contains("Queue: 1 cause ") and shown.contains("+100.00 Price rise")
    expect shown.contains("╭ Price rise in Total / (no service) / (no region) ─")
  })
}

test "a huge rise from a tiny usage is refused, and is named without its item" with scenarios {
  bills = Bills.with_items("t,s,eu,cpu,1e-12,10,USD,1", "t,s,eu,cpu,1000,1000,USD,1")
  with_bills(bills, () => {
    expect refusal(files) == "explain-bill: the effects are too large for t / s / eu\n"
  })
}
