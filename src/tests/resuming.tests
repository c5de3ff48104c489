// Carrying on from a review's file, or refusing it. old_review.tests has earlier releases' files.
import server/scenarios { read_file, write_file }
import ../helpers { sample, sample_totals, two_team_totals, two_teams }
import ../main { with_bills }
import ./helpers/keys { down, up }
import ./helpers/machine {
  files, press, printed_lines, refusal, screen_of, start, start_with_three_causes,
}

test "a review carries on after the program is killed" with scenarios {
  with_bills(two_teams, () => {
    first = start(two_team_totals)
    press(first, "enLaunch\r", "Noted: Launch")
    first.signal(:kill)

    second = start(two_team_totals)
    press(second, "v", "Expected: Launch")
    press(second, "u", "Unexplained +190.00")
    second.signal(:kill)
    press(start(two_team_totals), "", "Unexplained +190.00")
  })
}

test "causes and a group make one bridge, which is the same when it's resumed" with scenarios {
  with_bills(sample, () => {
    first = start(sample_totals)
    opening = screen_of(first).lines()[..22].join("\n")
    press(first, "c" + down.repeat(5), "╭ Price rise in service database")
    press(first, "oKim\r", "Sent to Kim")
    expect printed_lines("--owner Kim") == [
      "Price rise in service database. Sent to Kim",
      "",
      "Charge Before After Change Usage Price Exchange rate Elsewhere",
      "checkout / database / eu-west / instance-hours 14,774.40 18,748.80 "
        + "+2,812.32 0.00 +2,812.32 0.00 +1,162.08",
      "analytics / database / us-west / instance-hours 4,320.00 5,267.52 "
        + "+803.52 0.00 +803.52 0.00 +144.00",
      "checkout / database / tokyo / instance-hours 2,894.40 3,433.56 "
        + "+548.33 0.00 +548.33 0.00 -9.17",
      "Total 21,988.80 27,449.88 +4,164.17 0.00 +4,164.17 0.00 +1,296.91",
    ]

    press(first, down.repeat(7), "╭ Exchange rate rise in region eu-west, currency EUR")
    press(first, "e", "Unexplained +26,357.61")
    press(first, "c", "Queue: 34 groups")
    expect screen_of(first).contains("Rises and falls left 69,442.26")
    press(first, down.repeat(33), "╭ Hidden rise in checkout / database / tokyo")
    expect screen_of(first).contains("+96.48 Hidden rise")
    press(first, "cc" + down, "╭ Rise in service compute ─")
    expect screen_of(first).contains("Change +28,965.90   Elsewhere +1,125.40")
    press(first, "e", "Unexplained -2,608.29")
    closing = screen_of(first).lines()[..3].join("\n")
    first.type_text("q")
    expect first.wait_for_exit(5s) == 0

    expect printed_lines("--print")[2..6] == [
      "Price rise in service database 136,845.17 +4,164.17 0.00 +4,164.17 0.00 Sent to Kim",
      "Exchange rate rise in region eu-west, currency EUR 138,796.97 "
        + "+1,951.80 0.00 0.00 +1,951.80 Expected",
      "Rise in service compute 167,762.87 +28,965.90 +26,465.90 +2,500.00 0.00 Expected",
      "Unexplained 165,154.58 -2,608.29 +5,134.36 -7,475.00 -267.65",
    ]

    second = start(closing)
    expect screen_of(second).contains("groups, which may overlap")
    press(second, "uuu", opening)
  })
}

test "a step that's reopened in the bridge is gone from the reports, and on resuming"
    with scenarios {
  with_bills(sample, () => {
    first = start_with_three_causes()
    press(first, "v" + up + "u", "Reopened: Usage fall in team analytics, service storage")
    shown = screen_of(first)
    first.type_text("q")
    expect first.wait_for_exit(5s) == 0

    expect printed_lines("--print")[2..5] == [
      "Usage rise in team search, service compute 154,682.40 "
        + "+22,001.40 +22,001.40 0.00 0.00 Expected",
      "Usage rise in analytics / logging / us-east 167,182.40 "
        + "+12,500.00 +12,500.00 0.00 0.00 Expected: leak",
      "Unexplained 165,154.58 -2,027.82 -2,901.14 -810.83 +1,684.15",
    ]
    expect refusal("{files} --owner Kim") == "explain-bill: nothing has been sent to Kim\n"

    second = start(sample_totals)
    press(second, "v", "Bridge")
    for text in [shown, screen_of(second)] {
      expect text.contains("╭ Usage rise in analytics / logging")
        and text.contains("Expected: leak")
      expect text.contains("Unexplained -2,027.82   Expected +34,501.40   With owners 0.00")
      expect text.contains("Rises and falls left 40,951.18")
    }
  })
}

test "a review isn't applied to other bills" with scenarios {
  with_bills(two_teams, () => {
    press(start(two_team_totals), "e", "Expected +300.00")
    message =
      "explain-bill: \"review.json\" is a review of other bills, so name a new file for these\n"
    expect refusal("after.csv before.csv review.json") == message
    write_file("after.csv", two_teams.after + "web,dns,us,1,5000,USD,1\n")
    expect refusal(files) == message
  })
}

test "a review that can't be read isn't taken for a new one" with scenarios {
  with_bills(two_teams, () => {
    write_file("review.json/inside", "")
    expect refusal("{files} --print").starts_with("explain-bill: \"review.json\": ")
  })
}

test "a file that isn't a review is left alone" with scenarios {
  with_bills(two_teams, () => {
    expect refusal("before.csv after.csv after.csv").contains("isn't a review")
    expect read_file("after.csv") == two_teams.after
  })
}

test "a review that reopens a step that it doesn't have is refused" with scenarios {
  with_bills(two_teams, () => {
    press(start(two_team_totals), "eu", "Reopened")
    saved = read_file("review.json") else panic("it was saved")
    write_file("review.json", saved.replace(`"decisions": []`, `"entries": [{"reopened": 0}]`))
    expect refusal("{files} --print")
      == "explain-bill: \"review.json\" isn't a review: it reopens a step that it doesn't have\n"
  })
}
