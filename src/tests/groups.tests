// Settling the groups in the queue, and breaking them down.
import ../helpers { Bills, charge_of }
import ../journal
import ./helpers/desk { Desk, four_charges, one_large_team }
import ./helpers/keys { down, escape, up }

with journal

test "e settles the selected group, and the groups that overlapped it shrink" {
  var desk = four_charges()
  screen = desk.press(down + "e")
  expect screen.contains("Expected: Rise in team web.")
  expect screen.contains("Unexplained -200.00 Expected +800.00")
  expect screen.contains("+400.00 Rise ads compute us 1") and not screen.contains("+900.00")
}

test "the queue ends when every rise and fall is settled" {
  var desk = four_charges()
  expect not desk.press("ee").contains("Nothing is left")
  screen = desk.press("ee")
  expect screen.contains("Nothing is left") and screen.contains("Unexplained 0.00 Expected +600.00")
  expect desk.app.review.steps.size == 3
}

test "equal bills still have a queue if a fall hides a rise" {
  var desk = Desk([charge_of("web/compute/us", 500_00), charge_of("/dns/eu", -500_00)])
  screen = desk.press("")
  expect screen.contains("Unexplained 0.00") and screen.contains("Rises and falls left 1,000.00")
  expect screen.contains("+500.00 Rise web") and screen.contains("-500.00 Fall (no team) dns")
}

test "a hidden rise is queued as a rise, even if the charge fell on the whole" {
  var desk = Desk([charge_of("web/compute/us", 500_00, -600_00)])
  screen = desk.press("")
  expect screen.contains("+500.00 Hidden rise web compute us 1")
  expect desk.press("e").contains("Unexplained 0.00 Expected -100.00")
}

test "Up goes back to the group above, and Esc to the group that was broken down" {
  var desk = four_charges()
  expect desk.press(down + down + up + "e").contains("Expected: Rise in team web.")
  expect desk.press("ub" + escape).contains("Queue: ")
  expect desk.press("e").contains("Expected: Rise in team web.")
}

test "b divides a group by the label that puts the most in one part, and g tries the others" {
  var desk = one_large_team()
  screen = desk.press("b")
  expect screen.contains("Rise in team web, by region: 2 groups") and not screen.contains("ads")
  expect screen.contains("+800.00 Rise web (several) us 3")
  expect desk.press("g").contains("+250.00 Rise web storage (several) disk 2")
  expect desk.press("g").contains("Rise in team web, by service: 2 groups")
  expect desk.press(escape).contains("Queue: ") and desk.app.review.steps.is_empty()
}

test "b starts with the label that has the most money in one part, and not the most charges" {
  var desk = Desk([
    charge_of("web/compute/us", 500_00),
    charge_of("web/compute/eu", 400_00),
    charge_of("web/dns/us/a", 1_00),
    charge_of("web/mail/us/b", 1_00),
    charge_of("web/logs/us/c", 1_00),
  ])
  expect desk.press("b").contains("Rise in team web, by service")
}

test "b goes down to a single charge, which can be settled alone" {
  var desk = one_large_team()
  expect desk.press("bbb").contains("Rise in web / compute / us, by item")
  expect desk.press("b").contains("there's no finer breakdown")
  expect desk.press("g").contains("don't differ in any other label")
  expect desk.press("e").contains("Unexplained +351.00 Expected +500.00")
}

test "a breakdown closes when its last part is settled" {
  var desk = one_large_team()
  expect desk.press("be").contains("Rise in team web, by region: 1 group")
  expect desk.press("e").contains("Queue: 1 group")
}

test "b divides a group into its metered and flat charges, and the flat one can be settled alone" {
  var desk =
    Desk.of(Bills.of_numbers("100,100,EUR,1.10 ,1000,EUR,1.10", "200,220,EUR,1.20 0,1000,EUR,1.20"))
  whole = desk.press("")
  expect whole.contains("Bill 1,210.00 → 1,464.00") and whole.contains("Queue: 1 group")
  expect whole.contains("+254.00 Rise web compute us 2")

  parts = desk.press("b" + down)
  expect desk.queued() == [(:rise, 154_00), (:rise, 100_00)]
  expect parts.contains("+154.00 Rise web compute us metered 1")
  expect parts.contains("+100.00 Rise web compute us flat 1")
  expect parts.contains("Largest +100.00 web / compute / us (flat)")

  settled = desk.press("e")
  expect settled.contains("Expected: Rise in web / compute / us / flat.")
  expect settled.contains("Unexplained +154.00 Expected +100.00")
}
