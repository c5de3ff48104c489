// How the screen is drawn: the figures at the top, the bridge, small screens and long text. What
// the keys do is tested in tests/, with a file for each subject.
import ./helpers { Bills, charge_of }
import ./journal
import ./tests/helpers/desk { Desk, four_charges }
import ./tests/helpers/keys { down, paste, up }

with journal

test "the screen starts with both bills and the whole change unexplained" {
  var desk = four_charges()
  screen = desk.press("")
  expect screen.contains("Bill 4,000.00 → 4,600.00 Change +600.00")
  expect screen.contains("Unexplained +600.00 Expected 0.00 With owners 0.00")
  expect screen.contains("+900.00 Rise (several) compute us 2")
  expect screen.contains("-600.00 Fall web compute eu 1")
}

test "the progress bar starts empty, and is full once nothing is left" {
  var desk = four_charges()
  expect thousandths_settled(desk.app) == 0
  _ = desk.press("e")
  expect thousandths_settled(desk.app) == 500
  _ = desk.press("ee")
  expect thousandths_settled(desk.app) == 1000
}

test "what's left can grow, and its bar is then empty" {
  var desk = Desk.of(Bills.with_items("s,c,us,cpu,100,100,USD,1", "s,c,us,cpu,200,160,USD,1"))
  expect desk.press("c").contains("Rises and falls left 60.00")
  _ = desk.go_to("Price fall in s / c / us")
  screen = desk.press("ec")
  expect screen.contains("Unexplained +100.00 Expected -40.00")
  expect screen.contains("Rises and falls left 100.00 ░") and thousandths_settled(desk.app) == 0
  expect desk.rows() == ["Rise in s / c / us: +100.00 in 1"]
  expect desk.press("o\r").contains("Nothing is left")
    and desk.press("c").contains("Nothing is left")
}

test "v shows the decisions as a bridge from one bill to the other" {
  var desk = four_charges()
  screen = desk.press("eoAnn\rv")
  rows = screen.lines().filter(line => line.starts_with("│")).map(line => line.trim_prefix("│"))
  expect rows[1].starts_with("Earlier bill 4,000.00")
  expect rows[2].starts_with("service compute, region us Expected +900.00")
  expect rows[3].starts_with("web / compute / eu Sent to Ann -600.00")
  expect rows[4].starts_with("Unexplained +300.00")
  expect rows[5].starts_with("Later bill 4,600.00")
  expect screen.contains("Usage -600.00 Price 0.00 Exchange rate 0.00")
  expect desk.press("v").contains("Queue: 1 group")
}

test "the bridge tells a cause from the group with the same labels" {
  var desk = Desk([charge_of("web/db/us", 200_00, 500_00)])
  screen = desk.press("cecev" + up)
  expect screen.contains("│Price: web / db / us Expected +500.00")
  expect screen.contains("│web / db / us Expected +200.00")
  expect screen.contains("1 charge 1,000.00 → 1,700.00 Change +500.00 Elsewhere +200.00")
  expect screen.contains("Usage 0.00 Price +500.00 Exchange rate 0.00")
}

test "bills with no charges have an empty queue and a flat bridge" {
  var desk = Desk([])
  expect desk.press("eobgunceobgun").contains("Nothing is left")
  expect desk.press("v").contains("Later bill 0.00")
}

test "the screen can be drawn at any size" {
  var desk = four_charges()
  desk.session.resize((each(1, 30, 52, 200), each(1, 5, 60)))
  for keys in [down + "e", "ce", "v", "n"] { _ = desk.press(keys) }
  expect desk.app.review.steps.size == 2
}

test "a screen that's too small cuts each of the figures' lines, and not just the last ones" {
  var desk = four_charges()
  desk.session.resize((80, 8))
  expect desk.press("").contains("Rises and falls left 1,800.00")
}

test "a long note doesn't push the bridge off the screen" {
  var desk = four_charges()
  screen = desk.press("en{"A long reply. ".repeat(80)}\rv")
  expect screen.contains("service compute, region us Expected +900.00")
}

test "however long a label, an owner or a note is, the lists, figures and prompts stay in sight" (
  lengths: [u8; 6],
) {
  words = lengths.map(length => "lengthy ".repeat(Int(length)) + "name")
  var desk = Desk([
    charge_of(words[..4].join("/"), 500_00),
    charge_of("ads/dns/eu", -200_00),
    charge_of("ops/mail/asia", 100_00),
  ])
  queue = desk.press("")
  for row in ["+500.00 Rise", "-200.00 Fall", "+100.00 Rise", "Usage +500.00", "Largest +500.00"] {
    expect queue.contains(row)
  }

  expect desk.press("o").contains("Type a name and press Enter")
  expect desk.press(paste(words[4]) + "\rn").contains("Type the reason and press Enter")
  bridge = desk.press(paste(words[5]) + "\rv")
  for row in ["Earlier bill", "+500.00 █", "Later bill", "Usage +500.00", "q quit"] {
    expect bridge.contains(row)
  }
}

test "beside long labels and a large amount, a cause's rows give its effect and currency" {
  (currency, shown) = each(("EUR", "EUR"), ("", "(no currency)"))
  name = "lengthy ".repeat(9)
  var one = charge_of("{name}/{name}/{name}", 0, 0, 999_999_999_00)
  one.labels.currency = currency
  var desk = Desk([one])
  expect desk.press("c").contains("+999,999,999.00 Exchange rate rise {shown} ")
  expect desk.press("o{name}\rv").contains("│Exchange rate {shown}")
}

test "however large the amounts, a line never ends between Elsewhere and its figure" {
  size = 10.pow(each(2..14))
  var desk = Desk([charge_of("web/db/us", 2 * size, size)])
  for keys in ["c", "ev"] {
    expect desk.press(keys).contains("Elsewhere {money.signed(size)} ")
  }
}
