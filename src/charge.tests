import ./bill
import ./helpers { bill_of, header, total }

fn effects(before: Str, after: Str) -> List<Cents> {
  all = totals(compare(bill_of(before), bill_of(after)))
  Effect.all.map(effect => all.effect(effect))
}

test "each cause alone" {
  expect effects("100,200,EUR,1.1", "150,300,EUR,1.1") == [110_00, 0, 0]
  expect effects("100,200,EUR,1.1", "100,250,EUR,1.1") == [0, 55_00, 0]
  expect effects("100,200,EUR,1.1", "100,200,EUR,1.0") == [0, 0, -20_00]
}

test "usage is valued at the old price, and price at the old rate" {
  // 50 more units at 2.00 × 1.1, then 150 units at 1.00 more × 1.1, then 450.00 at 0.1 more.
  expect effects("100,200,EUR,1.1", "150,450,EUR,1.2") == [110_00, 165_00, 45_00]
}

test "a charge that starts or stops is usage" {
  expect effects("", "10,30,EUR,1.2") == [36_00, 0, 0]
  expect effects("10,30,EUR,1.2", "") == [-36_00, 0, 0]
}

test "a flat fee, a flat credit and the end of a free offer are price" {
  expect effects(",100,EUR,1", ",150,EUR,1.1") == [0, 50_00, 15_00]
  expect effects("", ",100,USD,1") == [0, 100_00, 0]
  expect effects(",-500,USD,1", "") == [0, 500_00, 0]
  expect effects("10,0,EUR,1", "20,40,EUR,1.1") == [0, 44_00, 0]
}

test "a flat fee beside metered usage isn't a price cut" {
  expect effects("100,100,USD,1 ,1000,USD,1", "200,200,USD,1 ,1000,USD,1") == [100_00, 0, 0]
}

test "a flat charge and the metered one beside it each have their own effects" {
  expect effects("100,100,USD,1 ,1000,USD,1", "50,50,USD,1 ,1200,USD,1") == [-50_00, 200_00, 0]
  expect effects("100,100,EUR,1.10 ,1000,EUR,1.10", "200,220,EUR,1.20 0,1000,EUR,1.20")
    == [110_00, 22_00, 122_00]
}

test "a credit that grows with usage is a fall in usage" {
  expect effects("-10,-10,EUR,1.1", "30,-30,EUR,1.2") == [-22_00, 0, -3_00]
}

test "bills that can't be compared are refused" {
  with_items = bill.parse("item," + header)
  expect compare(bill_of(""), with_items) fails :items_in_one_bill
  expect effects("1e-12,1e12,USD,1", "1e12,1,USD,1") fails :too_large(_)
}

type Units = Int where 1 <= it <= 1000
data Month { usage: Units, price_in_cents: Units, rate_in_percent: Units }

fn Month.row(self) -> Text {
  "{@usage},{@usage * @price_in_cents}e-2,EUR,{@rate_in_percent}e-2"
}

test "the effects are within a cent of the textbook's" (was: Month, now: Month) {
  in_hundredths_of_cents = [
    (now.usage - was.usage) * was.price_in_cents * was.rate_in_percent,
    now.usage * (now.price_in_cents - was.price_in_cents) * was.rate_in_percent,
    now.usage * now.price_in_cents * (now.rate_in_percent - was.rate_in_percent),
  ]
  for at, cents in effects(was.row(), now.row()) {
    expect (cents * 100 - in_hundredths_of_cents[at]).abs() < 100
  }
}

// Fees and a unit price that are the same in both months, and each month's rows of usage.
data Contract {
  fees: List<(NoUsage, Units)>,
  unit_price: Units,
  was: List<Units>,
  now: List<Units>,
}

table NoUsage | cell: Str {
  blank       | ""
  zero        | "0"
  zero_places | "-0.00"
}

fn Contract.rows(self, sign: Str, usages: [Units], rate_in_percent: Units) -> List<Text> {
  fees = @fees.map(((usage, fee)) => "{usage.cell},{sign}{fee}")
  metered = usages.map(usage => "{usage},{sign}{usage * @unit_price}")
  (fees + metered).map(row => "{row},EUR,{rate_in_percent}e-2")
}

// Usage that's new has only the later rate to be valued at.
fn Contract.usage_in_cents(self, old_rate: Units, new_rate: Units) -> Int {
  (@now.sum() - @was.sum()) * @unit_price * (if @was.is_empty() { new_rate } else { old_rate })
}

test "if no fee and no unit price moved, price gets no blame, and usage gets just its own" (
  charged: Contract,
  credited: Contract,
  old_rate: Units,
  new_rate: Units,
) {
  was = charged.rows("", charged.was, old_rate) + credited.rows("-", credited.was, old_rate)
  now = charged.rows("", charged.now, new_rate) + credited.rows("-", credited.now, new_rate)
  charges = compare(bill_of(was.join(" ")), bill_of(now.reversed().join(" ")))
  expect charges.all(charge => charge.effect(:price) == 0)
  expect totals(charges).effect(:usage)
    == charged.usage_in_cents(old_rate, new_rate) - credited.usage_in_cents(old_rate, new_rate)
}

type Team = web | ads | ops

fn bill_of_teams(rows: [(Team, Bool, Month)]) -> Bill {
  lines = rows.map(((team, is_credit, month)) => {
    numbers = if is_credit { ",-{month.usage},USD,1" } else { month.row() }
    "{team.name},compute,eu,{numbers}"
  })

  bill.parse(header + lines.join("\n"))
}

test "pairing loses and repeats nothing" (
  was: List<(Team, Bool, Month)>,
  now: List<(Team, Bool, Month)>,
) {
  (before, after) = (bill_of_teams(was), bill_of_teams(now))
  charges = compare(before, after)
  expect totals(charges).before == total(before) and totals(charges).after == total(after)
  expect Set.of(charges.map(charge => charge.labels)).size == charges.size
}
