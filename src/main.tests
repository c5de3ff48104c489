// The real main on a simulated machine: its exit codes, and the bills that it refuses. The tests
// that span several modules are in tests/, with a file for each subject.
import server/scenarios { write_file }
import ./helpers { Bills, header, two_team_totals, two_teams }
import ./tests/helpers/keys { ctrl_c }
import ./tests/helpers/machine { files, refusal, start }

// Runs the scene on a machine that has these bills. Other files' tests call this too, since only
// this one can name `main`.
pub fn with_bills(bills: Bills, scene: fn()) {
  scenarios.run(
    main,
    autostart: false,
    files: [("before.csv", bills.before), ("after.csv", bills.after)],
    scene,
  )
}

test "q is a success, and Ctrl-C isn't" with scenarios {
  (key, exit_code) = each(("q", 0), (ctrl_c, 130))
  with_bills(two_teams, () => {
    process = start(two_team_totals)
    process.type_text(key)
    expect process.wait_for_exit(5s) == exit_code
  })
}

test "it says which bill can't be read, and why" with scenarios {
  bills = Bills { ..two_teams, after: two_teams.after + "web,dns,us,1,free,USD,1\n" }
  with_bills(bills, () => {
    expect refusal(files)
      == "explain-bill: \"after.csv\", line 4: cost should be a number such as 1234.56\n"
    expect refusal(files.replace("before", "april"))
      == "explain-bill: \"april.csv\": no such file or folder\n"
  })
}

test "it says so if either bill alone has items" with scenarios {
  with_bills(two_teams, () => {
    write_file(each("before.csv", "after.csv"), "item," + header)
    expect refusal(files) == "explain-bill: only one of the bills has an item column\n"
  })
}

test "it says so if there's no terminal" with scenarios {
  with_bills(two_teams, () => expect refusal(files).contains("can't use the terminal"))
}

test "a charge that's too large is named with its currency if another differs only in that"
    with scenarios {
  bills =
    Bills.with_items("s,c,eu,fee,,1e-12,eur,1e12", "s,c,eu,fee,,1e12,eur,1 s,c,eu,fee,,1,USD,1")
  with_bills(bills, () => {
    expect refusal(files)
      == "explain-bill: the effects are too large for s / c / eu / fee / EUR (flat)\n"
  })
}

test "a charge that's too large is named, and marked if it's flat" with scenarios {
  (usage, mark) = each(("1", ""), ("", " (flat)"))
  with_bills(Bills.of_numbers("{usage},1e-12,USD,1e12", "{usage},1e12,USD,1"), () => {
    expect refusal(files)
      == "explain-bill: the effects are too large for web / compute / us{mark}\n"
  })
}

test "a huge rise from a tiny usage is refused, and is named without its item" with scenarios {
  bills = Bills.with_items("t,s,eu,cpu,1e-12,10,USD,1", "t,s,eu,cpu,1000,1000,USD,1")
  with_bills(bills, () => {
    expect refusal(files) == "explain-bill: the effects are too large for t / s / eu\n"
  })
}
