import ./bill
import ./helpers { Bills, bill_of, charge_of, header, item_header, total }
import ./old_review

fn effects(before: Str, after: Str) -> List<Cents> {
  all = totals(compare(bill_of(before), bill_of(after)))
  Effect.all.map(effect => all.effect(effect))
}

test "each effect alone" {
  expect effects("100,200,EUR,1.1", "150,300,EUR,1.1") == [110_00, 0, 0]
  expect effects("100,200,EUR,1.1", "100,250,EUR,1.1") == [0, 55_00, 0]
  expect effects("100,200,EUR,1.1", "100,200,EUR,1.0") == [0, 0, -20_00]
}

test "usage is valued at the old price, and price at the old rate" {
  // 50 more units at 2.00 × 1.1, then 150 units at 1.00 more × 1.1, then 450.00 at 0.1 more.
  expect effects("100,200,EUR,1.1", "150,450,EUR,1.2") == [110_00, 165_00, 45_00]
}

test "a charge that starts or stops is usage" {
  expect effects("", "10,30,EUR,1.2") == [36_00, 0, 0]
  expect effects("10,30,EUR,1.2", "") == [-36_00, 0, 0]
}

test "a flat fee, a flat credit and the end of a free offer are price" {
  expect effects(",100,EUR,1", ",150,EUR,1.1") == [0, 50_00, 15_00]
  expect effects("", ",100,USD,1") == [0, 100_00, 0]
  expect effects(",-500,USD,1", "") == [0, 500_00, 0]
  expect effects("10,0,EUR,1", "20,40,EUR,1.1") == [0, 44_00, 0]
}

test "a flat fee beside metered usage isn't a price cut" {
  expect effects("100,100,USD,1 ,1000,USD,1", "200,200,USD,1 ,1000,USD,1") == [100_00, 0, 0]
}

test "a flat charge and the metered one beside it each have their own effects" {
  expect effects("100,100,USD,1 ,1000,USD,1", "50,50,USD,1 ,1200,USD,1") == [-50_00, 200_00, 0]
  expect effects("100,100,EUR,1.10 ,1000,EUR,1.10", "200,220,EUR,1.20 0,1000,EUR,1.20")
    == [110_00, 22_00, 122_00]
}

test "a credit that grows with usage is a fall in usage" {
  expect effects("-10,-10,EUR,1.1", "30,-30,EUR,1.2") == [-22_00, 0, -3_00]
}

test "a launch after a trial whose cost was rounded to the cent is usage" {
  expect effects("0.25,0.01,USD,1", "1000000,23000.00,USD,1") == [22_999_99, 0, 0]
  expect effects("0.1,0.00,USD,1", "1000000,23000.00,USD,1") == [23_000_00, 0, 0]
  expect effects("0.25,0.01,EUR,1.08", "1000000,23000.00,EUR,1.12") == [24_839_99, 0, 920_00]
  expect effects("0.25,-0.01,USD,1", "1000000,-23000.00,USD,1") == [-22_999_99, 0, 0]
}

test "a whole cent's difference in the earlier bill is still price" {
  expect effects("1,0.03,USD,1", "1000000,20000.00,USD,1") == [29_999_97, -10_000_00, 0]
  expect effects("1,0.01,USD,1", "1000000,20000.00,USD,1") == [9_999_99, 10_000_00, 0]
  expect effects("750,0.00,USD,1", "1000000,23000.00,USD,1") == [0, 23_000_00, 0]
}

test "a gap that's under a cent by less than the twelfth place is still rounding" {
  expect effects("1,0.03,USD,1", "1000000,20000.000000000001,USD,1") == [19_999_97, 0, 0]
  expect effects("1,0.01,USD,1", "1000000,19999.999999999999,USD,1") == [19_999_99, 0, 0]
}

test "the cent is in the charge's own currency, and usage that shrinks gets no allowance" {
  expect effects("1,1,JPY,0.001", "1000000,1400000,JPY,0.001") == [1_000_00, 400_00, 0]
  expect effects("2,0.010,BTC,90000", "1,0.001,BTC,90000") == [-450_00, -360_00, 0]
}

test "a launch isn't refused for the size of a price effect that it doesn't have" {
  expect effects("1e-9,0.01,USD,1", "1e9,100,USD,1") == [99_99, 0, 0]
}

test "bills that can't be compared are refused" {
  with_items = bill.parse("item," + header)
  expect compare(bill_of(""), with_items) fails :items_in_one_bill
  expect effects("1e-12,1e12,USD,1", "1e12,1,USD,1") fails :too_large(_, _)
}

fn effects_by_item(before: Str, after: Str) -> List<List<Cents>> {
  bills = [before, after].map(rows => {
    bill.parse(item_header + rows.words().map(row => "web,compute,us,{row},USD,1\n").join(""))
  })

  compare(bills[0], bills[1]).map(one => Effect.all.map(effect => one.effect(effect)))
}

test "a free tier, or two opposite fees, are one charge unless each row has its own item" {
  expect effects_by_item("a,750,0 a,250,250", "a,750,0 a,9250,9250") == [[2_250_00, 6_750_00, 0]]
  expect effects_by_item("a,750,0 b,250,250", "a,750,0 b,9250,9250")
    == [[0, 0, 0], [9_000_00, 0, 0]]
  expect effects_by_item("a,,1000 a,,90000", "a,,90000 a,,1000") == [[0, 0, 0]]
  expect effects_by_item("a,,1000 b,,90000", "a,,90000 b,,1000")
    == [[0, 89_000_00, 0], [0, -89_000_00, 0]]
}

type Units = Int where 1 <= it <= 1000
data Month { usage: Units, price_in_cents: Units, rate_in_percent: Units }

fn Month.row(self) -> Text {
  "{@usage},{@usage * @price_in_cents}e-2,EUR,{@rate_in_percent}e-2"
}

test "the effects are within a cent of the textbook's" (was: Month, now: Month) {
  in_hundredths_of_cents = [
    (now.usage - was.usage) * was.price_in_cents * was.rate_in_percent,
    now.usage * (now.price_in_cents - was.price_in_cents) * was.rate_in_percent,
    now.usage * now.price_in_cents * (now.rate_in_percent - was.rate_in_percent),
  ]
  for at, cents in effects(was.row(), now.row()) {
    expect (cents * 100 - in_hundredths_of_cents[at]).abs() < 100
  }
}

type Places = Int where 0 <= it <= 9

// Returns a row whose cost was rounded to the cent. The usage is in billionths of a unit.
fn billed_row(usage: i128, price_in_thousandths: Units, sign: Str, rate: Units) -> Text {
  cents = (usage * price_in_thousandths + 5_000_000_000) / 10_000_000_000
  "{usage}e-9,{sign}{cents}e-2,EUR,{rate}e-2"
}

test "however much usage grows at one price, rounding the bills to the cent isn't blamed on price" (
  price_in_thousandths: Units,
  trial: (Units, Places),
  growth: (Units, Places),
  rates: (Units, Units),
) {
  sign = each("", "-")
  was = i128(trial.0) * 10.pow(trial.1)
  now = was + i128(growth.0) * 10.pow(2 * growth.1)
  rows = [(was, rates.0), (now, rates.1)].map(((usage, rate)) => {
    billed_row(usage, price_in_thousandths, sign, rate)
  })

  expect effects(rows[0], rows[1])[1] == 0
}

// Fees and a unit price that are the same in both months, and each month's rows of usage.
data Contract {
  fees: List<(NoUsage, Units)>,
  unit_price: Units,
  was: List<Units>,
  now: List<Units>,
}

table NoUsage | cell: Str {
  blank       | ""
  zero        | "0"
  zero_places | "-0.00"
}

fn Contract.rows(self, sign: Str, usages: [Units], rate_in_percent: Units) -> List<Text> {
  fees = @fees.map(((usage, fee)) => "{usage.cell},{sign}{fee}")
  metered = usages.map(usage => "{usage},{sign}{usage * @unit_price}")
  (fees + metered).map(row => "{row},EUR,{rate_in_percent}e-2")
}

// Usage that's new has only the later rate to be valued at.
fn Contract.usage_in_cents(self, old_rate: Units, new_rate: Units) -> Int {
  (@now.sum() - @was.sum()) * @unit_price * (if @was.is_empty() { new_rate } else { old_rate })
}

test "if no fee and no unit price moved, price gets no blame, and usage gets just its own" (
  charged: Contract,
  credited: Contract,
  old_rate: Units,
  new_rate: Units,
) {
  was = charged.rows("", charged.was, old_rate) + credited.rows("-", credited.was, old_rate)
  now = charged.rows("", charged.now, new_rate) + credited.rows("-", credited.now, new_rate)
  charges = compare(bill_of(was.join(" ")), bill_of(now.reversed().join(" ")))
  expect charges.all(charge => charge.effect(:price) == 0)
  expect totals(charges).effect(:usage)
    == charged.usage_in_cents(old_rate, new_rate) - credited.usage_in_cents(old_rate, new_rate)
}

type Team = web | ads | ops

fn bill_of_teams(rows: [(Team, Bool, Month)]) -> Bill {
  lines = rows.map(((team, is_credit, month)) => {
    numbers = if is_credit { ",-{month.usage},USD,1" } else { month.row() }
    "{team.name},compute,eu,{numbers}"
  })

  bill.parse(header + lines.join("\n"))
}

test "pairing loses and repeats nothing" (
  was: List<(Team, Bool, Month)>,
  now: List<(Team, Bool, Month)>,
) {
  (before, after) = (bill_of_teams(was), bill_of_teams(now))
  charges = compare(before, after)
  expect totals(charges).before == total(before) and totals(charges).after == total(after)
  expect Set.of(charges.map(charge => charge.labels)).size == charges.size
}

// A slow model of the rules in README.md and NOTES.md, which shares no code with the program.

// With so few labels, most charges have several rows, and are in both months.
type Currency = eur | usd
type Sign = charged | credited | credited_with_negative_usage
type Hours = Int where 1 <= it <= 20

data Row {
  currency: Currency,
  sign: Sign,
  hours: Hours?,  // none for a flat row
  no_usage: NoUsage,
  cents: Units?,  // none for a row that's free
  rate_in_percent: Units,
}

fn Row.usage(self) -> Int {
  (@hours else 0) * (if @sign is :credited_with_negative_usage { -1 } else { 1 })
}

fn Row.cost(self) -> Int {
  (@cents else 0) * (if @sign is :charged { 1 } else { -1 })
}

fn Row.text(self) -> Text {
  usage = if @hours is none { Text(@no_usage.cell) } else { "{@usage()}" }
  "{usage},{@cost()}e-2,{@currency.name},{@rate_in_percent}e-2"
}

data ChargeKey { currency: Text, is_credit: Bool, is_flat: Bool }

fn Row.key(self) -> ChargeKey {
  ChargeKey {
    currency: @currency.name.upper_ascii(),
    is_credit: @cost() < 0 or @usage() < 0,
    is_flat: @hours is none,
  }
}

data Fraction { top: Int, bottom: Int = 1 }

fn Fraction.times(self, other: Fraction) -> Fraction {
  Fraction { top: @top * other.top, bottom: @bottom * other.bottom }
}

fn Fraction.minus(self, other: Fraction) -> Fraction {
  Fraction { top: @top * other.bottom - other.top * @bottom, bottom: @bottom * other.bottom }
}

// A half goes away from zero.
fn Fraction.rounded(self) -> Int {
  @top.sign() * @bottom.sign() * ((2 * @top.abs() + @bottom.abs()) / (2 * @bottom.abs()))
}

// A month of one charge as the textbook has it, where the amount is usage × price × rate.
data Factors { usage: Fraction, price: Fraction, rate: Fraction? }

// A flat charge is one unit at its fee, even in a month when it has no rows. The price and the rate
// are averages. Returns none if nothing was used.
fn factors(rows: [Row], is_flat: Bool) -> Factors? {
  usage = if is_flat { 1 } else { rows.sum(row => row.usage().abs()) }
  if usage == 0 { return none }
  cost = rows.sum(row => row.cost())
  converted = rows.sum(row => row.cost() * row.rate_in_percent)
  Factors {
    usage: Fraction { top: usage },
    price: Fraction { top: cost, bottom: usage },
    rate: if cost == 0 { none } else { Fraction { top: converted, bottom: 100 * cost } },
  }
}

// What cost nothing has no rate, and needs none.
fn amount(usage: Fraction, price: Fraction, rate: Fraction?) -> Int {
  if price.top == 0 {
    0
  } else {
    usage.times(price).times(rate else panic("no rate")).rounded()
  }
}

// True if usage grew, and the earlier usage at the later price is under a cent from what it cost.
fn counts_as_unmoved(was: Factors, now: Factors) -> Bool {
  gap = was.usage.times(now.price).minus(was.usage.times(was.price))
  now.usage.minus(was.usage).top > 0 and gap.top.abs() < gap.bottom.abs()
}

// Returns the amount in cents at first, and after each of usage, price and rate has changed.
fn textbook_amounts(earlier: Factors?, later: Factors?, allows_for_rounding: Bool) -> List<Int> {
  unused = Fraction { top: 0 }
  was = earlier else Factors { ..later else panic("it's in one month"), usage: unused }
  now = later else Factors { ..was, usage: unused }
  at_new_price = amount(now.usage, now.price, was.rate else now.rate)
  is_unmoved = allows_for_rounding and counts_as_unmoved(was, now)
  [
    amount(was.usage, was.price, was.rate),
    if is_unmoved { at_new_price } else { amount(now.usage, was.price, was.rate) },
    at_new_price,
    amount(now.usage, now.price, now.rate),
  ]
}

fn Charge.amounts(self) -> List<Int> { [@before, @at_new_usage, @at_new_price, @after] }

fn expect_textbook_amounts(was: [Row], now: [Row]) {
  var expected = Map<ChargeKey, (List<Int>, List<Int>)>()
  for key in (was + now).map(row => row.key()) {
    earlier = factors(was.filter(row => row.key() == key), key.is_flat)
    later = factors(now.filter(row => row.key() == key), key.is_flat)
    expected[key] =
      (textbook_amounts(earlier, later, true), textbook_amounts(earlier, later, false))
  }

  texts =
    Bills.of_numbers(was.map(row => row.text()).join(" "), now.map(row => row.text()).join(" "))
  bills = texts.compared()
  expect bills.charges.size == expected.size
  for one in bills.charges {
    labels = one.labels
    key = ChargeKey {
      currency: labels.currency,
      is_credit: labels.is_credit,
      is_flat: labels.is_flat,
    }

    in_old_review = old_review.at_exact_price(one, bills) else one
    expect expected.get(key) == (one.amounts(), in_old_review.amounts())
  }
}

test "any rows of usage, fees and credits, free or at any rates, have the textbook's amounts" (
  was: List<Row>,
  now: List<Row>,
) {
  expect_textbook_amounts(was, now)
}

// Returns a month with no rows, one with each kind of row alone or at two rates, and one with all.
fn variations(hours: Hours, cents: Units, rate_in_percent: Units) -> List<List<Row>> {
  var rows = List<Row>()
  for sign in Sign.all {
    row = Row { currency: :eur, sign, hours, no_usage: :blank, cents, rate_in_percent }
    free = Row { ..row, cents: none }
    rows.extend([row, free, Row { ..row, hours: none }, Row { ..free, hours: none }])
  }

  var months: List<List<Row>> = [[]]
  for row in rows {
    months.push([row])
    months.push([row, Row { ..row, rate_in_percent: 97 }])
  }

  months + [rows]
}

test "every kind of month after every other has the textbook's amounts" {
  for was in variations(3, 250, 110) {
    for now in variations(7, 999, 125) { expect_textbook_amounts(was, now) }
  }
}

test "every few cents for a few hours has the textbook's amounts, on each side of a cent's gap" {
  (sign, hours) = (each(Sign.charged, Sign.credited), each(1..=4))
  row = Row { currency: :eur, sign, hours, no_usage: :blank, cents: none, rate_in_percent: 900 }
  for was in 0..=4 {
    for now in 0..=12 {
      expect_textbook_amounts(
        [Row { ..row, cents: Units.of(was) }],
        [Row { ..row, hours: 3, cents: Units.of(now), rate_in_percent: 1000 }],
      )
    }
  }
}

test "a charge's rate is the average of its rows' rates, weighted by their cost" {
  // The rate goes from (100 × 1 + 300 × 2) / 400 = 1.75 to 2, and the unit price from 20 to 25.
  expect effects("10,100,EUR,1 10,300,EUR,2", "40,1000,EUR,2") == [700_00, 350_00, 250_00]
}

test "an effect that isn't counted is elsewhere, and the bills' amounts stay as they are" {
  var one = charge_of("web/compute/us", 500, -80, 3)
  expect totals([one]).change() == 423 and totals([one]).elsewhere() == 0

  one.counted = all_effects.without(Effects.only(:price))
  total = totals([one, one])
  expect Effect.all.map(effect => total.effect(effect)) == [1000, 0, 6]
  expect (total.before, total.change(), total.elsewhere(), total.after)
    == (2000_00, 1006, -160, 2008_46)
}
