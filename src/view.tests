// These tests type into the view with no terminal, and read the screen.
import ./charge { Charge, Effects }
import ./group { weight }
import ./helpers { Bills, Sketch, charge_of, charges_of, sample }
import ./journal
import ./tests/helpers/desk { Desk, four_charges, one_large_team }
import ./tests/helpers/keys { QueueKey, down, escape, paste, up }

with journal

test "the screen starts with both bills and the whole change unexplained" {
  var desk = four_charges()
  screen = desk.press("")
  expect screen.contains("Bill 4,000.00 → 4,600.00 Change +600.00")
  expect screen.contains("Unexplained +600.00 Expected 0.00 With owners 0.00")
  expect screen.contains("+900.00 Rise (several) compute us 2")
  expect screen.contains("-600.00 Fall web compute eu 1")
}

test "e settles the selected group, and the groups that overlapped it shrink" {
  var desk = four_charges()
  screen = desk.press(down + "e")
  expect screen.contains("Expected: Rise in team web.")
  expect screen.contains("Unexplained -200.00 Expected +800.00")
  expect screen.contains("+400.00 Rise ads compute us 1") and not screen.contains("+900.00")
}

test "the queue ends when every rise and fall is settled" {
  var desk = four_charges()
  expect not desk.press("ee").contains("Nothing is left")
  screen = desk.press("ee")
  expect screen.contains("Nothing is left") and screen.contains("Unexplained 0.00 Expected +600.00")
  expect desk.app.review.steps.size == 3
}

test "equal bills still have a queue if a fall hides a rise" {
  var desk = Desk([charge_of("web/compute/us", 500_00), charge_of("/dns/eu", -500_00)])
  screen = desk.press("")
  expect screen.contains("Unexplained 0.00") and screen.contains("Rises and falls left 1,000.00")
  expect screen.contains("+500.00 Rise web") and screen.contains("-500.00 Fall (no team) dns")
}

test "the selected group is divided into effects" {
  var desk = four_charges()
  screen = desk.press(down)
  expect screen.contains("Rise in team web") and screen.contains("2 charges 2,000.00 → 2,800.00")
  expect screen.contains("Usage +650.00 +650.00 0.00")
  expect screen.contains("Price +170.00 +170.00 0.00")
  expect screen.contains("Exchange rate -20.00 0.00 -20.00")
  expect screen.contains("Largest +500.00 web / compute / us / gpu")
  expect screen.contains("Queued separately: -600.00 from 1 charge with these labels")
}

test "an effect that cancels out across a group is shown on both sides" {
  var desk = Desk([charge_of("web/dns/us", 900, 300), charge_of("web/dns/eu", 900, -300)])
  expect desk.press("").contains("Price 0.00 +3.00 -3.00")
}

test "the screen can be drawn at any size" {
  var desk = four_charges()
  desk.session.resize((each(1, 30, 52, 200), each(1, 5, 60)))
  for keys in [down + "e", "ce", "v", "n"] { _ = desk.press(keys) }
  expect desk.app.review.steps.size == 2
}

test "a long note doesn't push the bridge off the screen" {
  var desk = four_charges()
  screen = desk.press("en{"A long reply. ".repeat(80)}\rv")
  expect screen.contains("service compute, region us Expected +900.00")
}

test "however long a label, an owner or a note is, the lists, figures and prompts stay in sight" (
  lengths: [u8; 6],
) {
  words = lengths.map(length => "lengthy ".repeat(Int(length)) + "name")
  var desk = Desk([
    charge_of(words[..4].join("/"), 500_00),
    charge_of("ads/dns/eu", -200_00),
    charge_of("ops/mail/asia", 100_00),
  ])
  queue = desk.press("")
  for row in ["+500.00 Rise", "-200.00 Fall", "+100.00 Rise", "Usage +500.00", "Largest +500.00"] {
    expect queue.contains(row)
  }

  expect desk.press("o").contains("Type a name and press Enter")
  expect desk.press(paste(words[4]) + "\rn").contains("Type the reason and press Enter")
  bridge = desk.press(paste(words[5]) + "\rv")
  for row in ["Earlier bill", "+500.00 █", "Later bill", "Usage +500.00", "q quit"] {
    expect bridge.contains(row)
  }
}

test "b divides a group by the label that puts the most in one part, and g tries the others" {
  var desk = one_large_team()
  screen = desk.press("b")
  expect screen.contains("Rise in team web, by region: 2 groups") and not screen.contains("ads")
  expect screen.contains("+800.00 Rise web (several) us 3")
  expect desk.press("g").contains("+250.00 Rise web storage (several) disk 2")
  expect desk.press("g").contains("Rise in team web, by service: 2 groups")
  expect desk.press(escape).contains("Queue: ") and desk.app.review.steps.is_empty()
}

test "b goes down to a single charge, which can be settled alone" {
  var desk = one_large_team()
  expect desk.press("bbb").contains("Rise in web / compute / us, by item")
  expect desk.press("b").contains("there's no finer breakdown")
  expect desk.press("g").contains("don't differ in any other label")
  expect desk.press("e").contains("Unexplained +351.00 Expected +500.00")
}

test "a breakdown closes when its last part is settled" {
  var desk = one_large_team()
  expect desk.press("be").contains("Rise in team web, by region: 1 group")
  expect desk.press("e").contains("Queue: 1 group")
}

test "usage that grows beside a steady fee is a rise in usage alone" {
  var desk = Desk.of(Bills.of_numbers("100,100,USD,1 ,1000,USD,1", "200,200,USD,1 ,1000,USD,1"))
  screen = desk.press("")
  expect screen.contains("Bill 1,100.00 → 1,200.00") and screen.contains("Queue: 1 group")
  expect screen.contains("+100.00 Rise web compute us 1") and screen.contains("Usage +100.00")
  expect screen.contains("Price 0.00 0.00 0.00") and screen.contains("Exchange rate 0.00 0.00 0.00")
}

test "a launch after a tiny trial is a plain rise in usage" {
  var desk = Desk.of(Bills.of_numbers("0.000001,0.01,USD,1", "1000,100.00,USD,1"))
  expect desk.queued() == [(:rise, 99_99)] and desk.press("").contains("Usage +99.99 +99.99 0.00")
}

test "when a tiny free trial ends, the allowance for rounding makes it usage" {
  var desk = Desk.of(Bills.of_numbers("0.5,0,USD,1", "1000000,10000,USD,1"))
  expect desk.press("").contains("Usage +10,000.00 +10,000.00 0.00")
}

test "a fee that rises is queued apart from the usage that falls beside it" {
  var desk = Desk.of(Bills.of_numbers("100,100,USD,1 ,1000,USD,1", "50,50,USD,1 ,1200,USD,1"))
  screen = desk.press("")
  expect screen.contains("Change +150.00") and screen.contains("Rises and falls left 250.00")
  expect desk.queued() == [(:rise, 200_00), (:fall, 50_00)]
}

test "a credit that grows beside a steady flat credit is a fall in usage alone" {
  var desk = Desk.of(Bills.of_numbers("100,-100,USD,1 ,-1000,USD,1", "200,-200,USD,1 ,-1000,USD,1"))
  expect desk.queued() == [(:fall, 100_00)] and desk.press("").contains("Usage -100.00")
}

test "a fee that replaces usage is a rise in price and a fall in usage" {
  var desk = Desk.of(Bills.of_numbers("100,100,USD,1", ",150,USD,1"))
  expect desk.queued() == [(:rise, 150_00), (:fall, 100_00)]
  expect desk.press("").contains("Price +150.00") and desk.press(down).contains("Usage -100.00")
}

test "b divides a group into its metered and flat charges, and the flat one can be settled alone" {
  var desk =
    Desk.of(Bills.of_numbers("100,100,EUR,1.10 ,1000,EUR,1.10", "200,220,EUR,1.20 0,1000,EUR,1.20"))
  whole = desk.press("")
  expect whole.contains("Bill 1,210.00 → 1,464.00") and whole.contains("Queue: 1 group")
  expect whole.contains("+254.00 Rise web compute us 2")

  parts = desk.press("b" + down)
  expect desk.queued() == [(:rise, 154_00), (:rise, 100_00)]
  expect parts.contains("+154.00 Rise web compute us metered 1")
  expect parts.contains("+100.00 Rise web compute us flat 1")
  expect parts.contains("Largest +100.00 web / compute / us (flat)")

  settled = desk.press("e")
  expect settled.contains("Expected: Rise in web / compute / us / flat.")
  expect settled.contains("Unexplained +154.00 Expected +100.00")
}

test "v shows the decisions as a bridge from one bill to the other" {
  var desk = four_charges()
  screen = desk.press("eoAnn\rv")
  rows = screen.lines().filter(line => line.starts_with("│")).map(line => line.trim_prefix("│"))
  expect rows[1].starts_with("Earlier bill 4,000.00")
  expect rows[2].starts_with("service compute, region us Expected +900.00")
  expect rows[3].starts_with("web / compute / eu Sent to Ann -600.00")
  expect rows[4].starts_with("Unexplained +300.00")
  expect rows[5].starts_with("Later bill 4,600.00")
  expect screen.contains("Usage -600.00 Price 0.00 Exchange rate 0.00")
  expect desk.press("v").contains("Queue: 1 group")
}

test "bills with no charges have an empty queue and a flat bridge" {
  var desk = Desk([])
  expect desk.press("eobgunceobgun").contains("Nothing is left")
  expect desk.press("v").contains("Later bill 0.00")
}

test "whatever is pressed, she settles what she was shown and the books balance" (
  sketches: List<Sketch>,
  choices: List<u8>,
) {
  var desk = Desk(charges_of(sketches))
  _ = desk.press("")
  for choice in choices.first_items(30) {
    (shown, step_count) = (copy desk.app.listing.detail, desk.app.review.steps.size)
    events = desk.session.active_events().filter(event => event is not :key(:char('q'), _))
    desk.session.send_event(events[Int(choice) % events.size])
    _ = desk.press("")

    review = desk.app.review
    if review.steps.size > step_count { expect review.steps.last()?.totals == shown?.totals }
    expect review.expected_change() + review.change_with_owners() + review.remainder.change()
      == sketches.sum(sketch => sketch.effects.sum(effect => Int(effect)))
    expect desk.app.listing.proposals.is_empty() == (desk.app.listing.open_weight == 0)
  }

  resumed = Desk(charges_of(sketches))
  expect resumed.app.review.steps.map(step => (step.decision, step.totals))
    == desk.app.review.steps.map(step => (step.decision, step.totals))
}

// These work out what the screen has to say about some charges, without the program's totals.
fn span_text(charges: [Charge]) -> Text {
  (before, after) = (charges.sum(one => one.before), charges.sum(one => one.after))
  "{charges.size.with_noun("charge", "charges")} {money.plain(before)} → {money.plain(after)}"
}

fn counted_change(charges: [Charge]) -> Cents {
  charges.sum(one => Effect.all.sum(effect => one.effect(effect)))
}

fn change_text(charges: [Charge]) -> Text { money.signed(counted_change(charges)) }

// This is empty if the charges' change is all of the difference between their bills.
fn elsewhere_text(charges: [Charge]) -> Text {
  rest = charges.sum(one => one.after - one.before) - counted_change(charges)
  if rest == 0 { "" } else { "Elsewhere {money.signed(rest)} " }
}

// Returns what's in view of a charge: all that's left of it, or a cause's one effect.
fn in_view(one: Charge, chosen: Group) -> Charge {
  effect = chosen.trend.effect else return one
  Charge { ..one, counted: if one.effect(effect) == 0 { no_effects } else { Effects.only(effect) } }
}

const no_effects = Effects { usage: false, price: false, exchange: false }

fn expect_details(screen: Str, chosen: Group, open: [Charge]) {
  covered = open.filter(one => chosen.covers(one)).map(one => in_view(one, chosen))
  size = covered.sum(one => weight(one))
  amount = money.signed(if chosen.trend.is_fall { -size } else { size })
  expect screen.contains("{amount} {chosen.trend.title} ") and screen.contains(chosen.title())
  expect screen.contains(
    "{span_text(covered)} Change {change_text(covered)} {elsewhere_text(covered)}│"
  )
  for effect in Effect.all {
    amounts = covered.map(one => one.effect(effect))
    columns = [amounts, amounts.filter(each => each > 0), amounts.filter(each => each < 0)]
    expect screen.contains(
      "{effect.title} {columns.map(column => money.signed(column.sum())).join(" ")} "
    )
  }

  expect covered.any(one => {
    covered.all(other => weight(other) <= weight(one))
      and screen.contains("Largest {change_text([one])} {charge_title(one)} ")
  })

  others = open
    .map(one => in_view(one, chosen))
    .filter(one => chosen.has_labels_of(one) and weight(one) > 0 and not covered.has(one))
  if others.is_empty() {
    expect not screen.contains("Queued separately")
  } else {
    expect screen.contains("Queued separately: {change_text(others)} from {others.size} charge")
  }
}

test "the screen has the figures of the group that she moved to, and the bridge has them later" (
  sketches: List<Sketch>,
  presses: List<QueueKey>,
) {
  var desk = Desk(charges_of(sketches))
  var open = charges_of(sketches), settled = List<List<Charge>>()
  var earlier = List<List<Charge>>()
  for press in presses.first_items(12) {
    (row, rows) = (desk.app.listing.selected, desk.app.listing.proposals.size)
    if rows == 0 { break }
    chosen = desk.app.listing.proposals[row].group
    expect_details(desk.press(""), chosen, open)
    covered = open.filter(one => chosen.covers(one)).map(one => in_view(one, chosen))

    screen = desk.press(press.text)
    match press {
      :down => expect desk.app.listing.selected == min(row + 1, rows - 1)
      :up => expect desk.app.listing.selected == max(row - 1, 0)
      :expected | :send_to_ann => {
        earlier.push(open)
        settled.push(covered)
        open = open.filter_map(one => {
          if not chosen.covers(one) { return one }
          rest = Charge { ..one, counted: one.counted.without(in_view(one, chosen).counted) }
          if weight(rest) > 0 { rest } else { none }
        })
      }
      :undo => if settled.pop() is not none { open = earlier.pop() else never }
      else => {}
    }

    expect screen.contains("Unexplained {change_text(open)} ")
    expect screen.contains("Rises and falls left {money.plain(open.sum(one => weight(one)))} ")
  }

  _ = desk.press("v" + up.repeat(settled.size))
  for charges in settled + [open] {
    screen = desk.press(down)
    effects = Effect.all.map(
      effect => "{effect.title} {money.signed(charges.sum(one => one.effect(effect)))}"
    )
    rest = elsewhere_text(charges)
    balance = if rest.is_empty() { "" } else { "Change {change_text(charges)} {rest}" }
    expect screen.contains("{span_text(charges)} {balance}│") and screen.contains(effects.join(" "))
  }
}

test "Up goes back to the group above, and Esc to the group that was broken down" {
  var desk = four_charges()
  expect desk.press(down + down + up + "e").contains("Expected: Rise in team web.")
  expect desk.press("ub" + escape).contains("Queue: ")
  expect desk.press("e").contains("Expected: Rise in team web.")
}

test "a hidden rise is queued as a rise, even if the charge fell on the whole" {
  var desk = Desk([charge_of("web/compute/us", 500_00, -600_00)])
  screen = desk.press("")
  expect screen.contains("+500.00 Hidden rise web compute us 1")
  expect desk.press("e").contains("Unexplained 0.00 Expected -100.00")
}

test "b starts with the label that has the most money in one part, and not the most charges" {
  var desk = Desk([
    charge_of("web/compute/us", 500_00),
    charge_of("web/compute/eu", 400_00),
    charge_of("web/dns/us/a", 1_00),
    charge_of("web/mail/us/b", 1_00),
    charge_of("web/logs/us/c", 1_00),
  ])
  expect desk.press("b").contains("Rise in team web, by service")
}

test "the progress bar starts empty, and is full once nothing is left" {
  var desk = four_charges()
  expect thousandths_settled(desk.app) == 0
  _ = desk.press("e")
  expect thousandths_settled(desk.app) == 500
  _ = desk.press("ee")
  expect thousandths_settled(desk.app) == 1000
}

test "c switches to the causes and back, and leaves the header as it is" {
  var desk = Desk.of(sample)
  groups = desk.press("")
  expect groups.contains("Queue: 39 groups") and groups.contains("c causes")

  causes = desk.press("c")
  expect causes.contains("Queue: 17 causes") and causes.contains("c groups")
  expect causes.lines()[..3] == groups.lines()[..3]
  expect causes.contains("+22,001.40 Usage rise search compute (several) 3")
  expect causes.contains("3 charges 27,846.00 → 50,265.60 Change +22,001.40 Elsewhere +418.20")
  rows = desk.rows()
  expect rows[..6] == [
    "Usage rise in team search, service compute: +22,001.40 in 3",
    "Usage fall in team analytics, service storage: -16,380.00 in 2",
    "Usage rise in analytics / logging / us-east: +12,500.00 in 1",
    "Usage rise in analytics / warehouse / us-west: +8,125.00 in 1",
    "Price fall in analytics / warehouse / us-west: -7,975.00 in 1",
    "Price rise in service database: +4,164.17 in 3",
  ]
  expect rows[8] == "Exchange rate rise in region eu-west, currency EUR: +1,951.80 in 5"
  expect rows[15] == "Exchange rate fall in team checkout, region tokyo, currency JPY: -267.65 in 2"
  expect desk.press(down.repeat(15)).contains("-267.65 Exchange rate fall JPY checkout")
  expect desk.press("c") == groups
}

test "c closes any breakdown and selects the first row, and does nothing in the bridge" {
  var desk = Desk.of(sample)
  (groups, causes) = (desk.press(""), desk.press("c"))
  expect desk.press("b" + down + "c") == groups and desk.press("bb" + down + "c") == causes
  expect desk.press("vcv") == causes
}

test "settling a fall in price turns a hidden rise into a rise, until it's undone" {
  var desk = Desk.of(sample)
  first_queue = desk.rows()
  _ = desk.press("c")
  _ = desk.go_to("Price fall in analytics / warehouse / us-west")
  expect desk.press("ec").contains("Unexplained +40,448.58")
  expect not desk.rows().any(row => row.starts_with("Hidden"))
  expect desk.rows().has("Rise in team analytics: +21,572.52 in 3")

  expect desk.press("u").contains("Queue: 39 groups") and desk.rows() == first_queue
  expect first_queue.has("Hidden rise in analytics / warehouse / us-west: +8,125.00 in 1")
}

test "a group that's settled takes its charges out of the causes" {
  var desk = Desk.of(sample)
  expect desk.press("ec").contains("Queue: 14 causes")
  expect not desk.rows().any(row => row.starts_with("Usage") and row.contains("logging"))
  expect desk.rows().has("Usage rise in team search, service compute: +6,089.40 in 2")
}

test "settling part of a cause leaves that charge's other effects in theirs" {
  var desk = Desk.of(sample)
  expect desk.press("cb").contains("by region: 3 causes")
  expect desk.queued() == [(:usage_rise, 15_912_00), (:usage_rise, 5_814_00), (:usage_rise, 275_40)]
  expect desk.press(down + down + "e")
    .contains("Expected: Usage rise in search / compute / eu-west.")
  _ = desk.press(escape)
  expect desk.rows()[0] == "Usage rise in team search, service compute: +21,726.00 in 2"
  expect desk.rows().has("Exchange rate rise in region eu-west, currency EUR: +1,951.80 in 5")
}

test "a cause's rise and fall are queued apart, and a fee's change is a cause in price" {
  bills = Bills.with_items(
    "s,c,us,cpu,600,600,USD,1 s,c,eu,cpu,100,100,USD,1 t,c,us,fee,,100,USD,1",
    "s,c,us,cpu,100,100,USD,1 s,c,eu,cpu,600,600,USD,1 t,c,us,fee,,600,USD,1",
  )
  var desk = Desk.of(bills)
  _ = desk.press("c")
  expect desk.rows() == [
    "Usage rise in s / c / eu: +500.00 in 1",
    "Usage fall in s / c / us: -500.00 in 1",
    "Price rise in t / c / us: +500.00 in 1",
  ]
}

test "what's queued separately from a cause is the same effect going the other way" {
  var desk = Desk([
    charge_of("web/db/us", 1_00, 700_00),
    charge_of("ads/db/eu", -9_00, 200_00),
    charge_of("ops/db/us", 300_00, -40_00),
    charge_of("ops/db/eu", -500_00),
    charge_of("ops/dns/eu", 0, -5_00),
  ])
  screen = desk.press("c")
  expect screen.contains("╭ Price rise in service db") and screen.contains("Largest +700.00 web")
  expect screen.contains("Queued separately: -40.00 from 1 charge")
}

test "what's left can grow, and its bar is then empty" {
  var desk = Desk.of(Bills.with_items("s,c,us,cpu,100,100,USD,1", "s,c,us,cpu,200,160,USD,1"))
  expect desk.press("c").contains("Rises and falls left 60.00")
  _ = desk.go_to("Price fall in s / c / us")
  screen = desk.press("ec")
  expect screen.contains("Unexplained +100.00 Expected -40.00")
  expect screen.contains("Rises and falls left 100.00 ░") and thousandths_settled(desk.app) == 0
  expect desk.rows() == ["Rise in s / c / us: +100.00 in 1"]
  expect desk.press("o\r").contains("Nothing is left")
    and desk.press("c").contains("Nothing is left")
}

test "beside long labels and a large amount, a cause's rows give its effect and currency" {
  (currency, shown) = each(("EUR", "EUR"), ("", "(no currency)"))
  name = "lengthy ".repeat(9)
  var one = charge_of("{name}/{name}/{name}", 0, 0, 999_999_999_00)
  one.labels.currency = currency
  var desk = Desk([one])
  expect desk.press("c").contains("+999,999,999.00 Exchange rate rise {shown} ")
  expect desk.press("o{name}\rv").contains("│Exchange rate {shown}")
}

test "the bridge tells a cause from the group with the same labels" {
  var desk = Desk([charge_of("web/db/us", 200_00, 500_00)])
  screen = desk.press("cecev" + up)
  expect screen.contains("│Price: web / db / us Expected +500.00")
  expect screen.contains("│web / db / us Expected +200.00")
  expect screen.contains("1 charge 1,000.00 → 1,700.00 Change +500.00 Elsewhere +200.00")
  expect screen.contains("Usage 0.00 Price +500.00 Exchange rate 0.00")
}

test "however large the amounts, a line never ends between Elsewhere and its figure" {
  size = 10.pow(each(2..14))
  var desk = Desk([charge_of("web/db/us", 2 * size, size)])
  for keys in ["c", "ev"] {
    expect desk.press(keys).contains("Elsewhere {money.signed(size)} ")
  }
}

test "a screen that's too small cuts each of the figures' lines, and not just the last ones" {
  var desk = four_charges()
  desk.session.resize((80, 8))
  expect desk.press("").contains("Rises and falls left 1,800.00")
}
