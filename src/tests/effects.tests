// How a change is shown as usage, price and exchange rate, from the bills' rows to the screen.
import server/scenarios
import ../helpers { Bills, charge_of, split_currency }
import ../journal
import ../main { with_bills }
import ./helpers/desk { Desk, four_charges }
import ./helpers/keys { down }
import ./helpers/machine { start, type_each }

test "the selected group is divided into effects" with journal {
  var desk = four_charges()
  screen = desk.press(down)
  expect screen.contains("Rise in team web") and screen.contains("2 charges 2,000.00 → 2,800.00")
  expect screen.contains("Usage +650.00 +650.00 0.00")
  expect screen.contains("Price +170.00 +170.00 0.00")
  expect screen.contains("Exchange rate -20.00 0.00 -20.00")
  expect screen.contains("Largest +500.00 web / compute / us / gpu")
  expect screen.contains("Queued separately: -600.00 from 1 charge with these labels")
}

test "an effect that cancels out across a group is shown on both sides" with journal {
  var desk = Desk([charge_of("web/dns/us", 900, 300), charge_of("web/dns/eu", 900, -300)])
  expect desk.press("").contains("Price 0.00 +3.00 -3.00")
}

test "usage that grows beside a steady fee is a rise in usage alone" with journal {
  var desk = Desk.of(Bills.of_numbers("100,100,USD,1 ,1000,USD,1", "200,200,USD,1 ,1000,USD,1"))
  screen = desk.press("")
  expect screen.contains("Bill 1,100.00 → 1,200.00") and screen.contains("Queue: 1 group")
  expect screen.contains("+100.00 Rise web compute us 1") and screen.contains("Usage +100.00")
  expect screen.contains("Price 0.00 0.00 0.00") and screen.contains("Exchange rate 0.00 0.00 0.00")
}

test "a launch after a tiny trial is a plain rise in usage" with journal {
  var desk = Desk.of(Bills.of_numbers("0.000001,0.01,USD,1", "1000,100.00,USD,1"))
  expect desk.queued() == [(:rise, 99_99)] and desk.press("").contains("Usage +99.99 +99.99 0.00")
}

test "when a tiny free trial ends, the allowance for rounding makes it usage" with journal {
  var desk = Desk.of(Bills.of_numbers("0.5,0,USD,1", "1000000,10000,USD,1"))
  expect desk.press("").contains("Usage +10,000.00 +10,000.00 0.00")
}

test "a fee that rises is queued apart from the usage that falls beside it" with journal {
  var desk = Desk.of(Bills.of_numbers("100,100,USD,1 ,1000,USD,1", "50,50,USD,1 ,1200,USD,1"))
  screen = desk.press("")
  expect screen.contains("Change +150.00") and screen.contains("Rises and falls left 250.00")
  expect desk.queued() == [(:rise, 200_00), (:fall, 50_00)]
}

test "a credit that grows beside a steady flat credit is a fall in usage alone" with journal {
  var desk = Desk.of(Bills.of_numbers("100,-100,USD,1 ,-1000,USD,1", "200,-200,USD,1 ,-1000,USD,1"))
  expect desk.queued() == [(:fall, 100_00)] and desk.press("").contains("Usage -100.00")
}

test "a fee that replaces usage is a rise in price and a fall in usage" with journal {
  var desk = Desk.of(Bills.of_numbers("100,100,USD,1", ",150,USD,1"))
  expect desk.queued() == [(:rise, 150_00), (:fall, 100_00)]
  expect desk.press("").contains("Price +150.00") and desk.press(down).contains("Usage -100.00")
}

test "a price rise is one cause, though the later bill has its currency in capitals"
    with scenarios {
  with_bills(split_currency, () => {
    shown = type_each(start("25.00 → 50.00"), ["c"])
    for text in ["Queue: 1 cause ", "+25.00 Price rise", "1 charge 25.00 → 50.00"] {
      expect shown.contains(text)
    }
  })
}

test "a spreadsheet's total row counts as a charge" with scenarios {
  bills =
    Bills.with_items("t,s,eu,cpu,100,100,USD,1", "t,s,eu,cpu,100,100,USD,1 Total,,,,,100,USD,1")
  with_bills(bills, () => {
    shown = type_each(start("100.00 → 200.00"), ["c"])
    expect shown.contains("Queue: 1 cause ") and shown.contains("+100.00 Price rise")
    expect shown.contains("╭ Price rise in Total / (no service) / (no region) ─")
  })
}
