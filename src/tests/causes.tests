// The queue of causes, and how it and the groups bear on each other.
import ../helpers { Bills, charge_of, sample }
import ../journal
import ./helpers/desk { Desk }
import ./helpers/keys { down, escape }

with journal

test "c switches to the causes and back, and leaves the header as it is" {
  var desk = Desk.of(sample)
  groups = desk.press("")
  expect groups.contains("Queue: 39 groups") and groups.contains("c causes")

  causes = desk.press("c")
  expect causes.contains("Queue: 17 causes") and causes.contains("c groups")
  expect causes.lines()[..3] == groups.lines()[..3]
  expect causes.contains("+22,001.40 Usage rise search compute (several) 3")
  expect causes.contains("3 charges 27,846.00 → 50,265.60 Change +22,001.40 Elsewhere +418.20")
  rows = desk.rows()
  expect rows[..6] == [
    "Usage rise in team search, service compute: +22,001.40 in 3",
    "Usage fall in team analytics, service storage: -16,380.00 in 2",
    "Usage rise in analytics / logging / us-east: +12,500.00 in 1",
    "Usage rise in analytics / warehouse / us-west: +8,125.00 in 1",
    "Price fall in analytics / warehouse / us-west: -7,975.00 in 1",
    "Price rise in service database: +4,164.17 in 3",
  ]
  expect rows[8] == "Exchange rate rise in region eu-west, currency EUR: +1,951.80 in 5"
  expect rows[15] == "Exchange rate fall in team checkout, region tokyo, currency JPY: -267.65 in 2"
  expect desk.press(down.repeat(15)).contains("-267.65 Exchange rate fall JPY checkout")
  expect desk.press("c") == groups
}

test "c closes any breakdown and selects the first row, and does nothing in the bridge" {
  var desk = Desk.of(sample)
  (groups, causes) = (desk.press(""), desk.press("c"))
  expect desk.press("b" + down + "c") == groups and desk.press("bb" + down + "c") == causes
  expect desk.press("vcv") == causes
}

test "settling a fall in price turns a hidden rise into a rise, until it's undone" {
  var desk = Desk.of(sample)
  first_queue = desk.rows()
  _ = desk.press("c")
  _ = desk.go_to("Price fall in analytics / warehouse / us-west")
  expect desk.press("ec").contains("Unexplained +40,448.58")
  expect not desk.rows().any(row => row.starts_with("Hidden"))
  expect desk.rows().has("Rise in team analytics: +21,572.52 in 3")

  expect desk.press("u").contains("Queue: 39 groups") and desk.rows() == first_queue
  expect first_queue.has("Hidden rise in analytics / warehouse / us-west: +8,125.00 in 1")
}

test "a group that's settled takes its charges out of the causes" {
  var desk = Desk.of(sample)
  expect desk.press("ec").contains("Queue: 14 causes")
  expect not desk.rows().any(row => row.starts_with("Usage") and row.contains("logging"))
  expect desk.rows().has("Usage rise in team search, service compute: +6,089.40 in 2")
}

test "settling part of a cause leaves that charge's other effects in theirs" {
  var desk = Desk.of(sample)
  expect desk.press("cb").contains("by region: 3 causes")
  expect desk.queued() == [(:usage_rise, 15_912_00), (:usage_rise, 5_814_00), (:usage_rise, 275_40)]
  expect desk.press(down + down + "e")
    .contains("Expected: Usage rise in search / compute / eu-west.")
  _ = desk.press(escape)
  expect desk.rows()[0] == "Usage rise in team search, service compute: +21,726.00 in 2"
  expect desk.rows().has("Exchange rate rise in region eu-west, currency EUR: +1,951.80 in 5")
}

test "a cause's rise and fall are queued apart, and a fee's change is a cause in price" {
  bills = Bills.with_items(
    "s,c,us,cpu,600,600,USD,1 s,c,eu,cpu,100,100,USD,1 t,c,us,fee,,100,USD,1",
    "s,c,us,cpu,100,100,USD,1 s,c,eu,cpu,600,600,USD,1 t,c,us,fee,,600,USD,1",
  )
  var desk = Desk.of(bills)
  _ = desk.press("c")
  expect desk.rows() == [
    "Usage rise in s / c / eu: +500.00 in 1",
    "Usage fall in s / c / us: -500.00 in 1",
    "Price rise in t / c / us: +500.00 in 1",
  ]
}

test "what's queued separately from a cause is the same effect going the other way" {
  var desk = Desk([
    charge_of("web/db/us", 1_00, 700_00),
    charge_of("ads/db/eu", -9_00, 200_00),
    charge_of("ops/db/us", 300_00, -40_00),
    charge_of("ops/db/eu", -500_00),
    charge_of("ops/dns/eu", 0, -5_00),
  ])
  screen = desk.press("c")
  expect screen.contains("╭ Price rise in service db") and screen.contains("Largest +700.00 web")
  expect screen.contains("Queued separately: -40.00 from 1 charge")
}
