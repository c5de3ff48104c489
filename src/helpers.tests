// What the tests of several modules share.
import ./bill { Bill, Labels }
import ./charge { Charge }
import ./comparison { Comparison, Month }
import ./group { Dimension, Group, Label, Trend }
import ./money { Cents }

pub const header = "team,service,region,usage,cost,currency,exchange_rate\n"
pub const item_header = "team,service,region,item,usage,cost,currency,exchange_rate\n"

// The text of the two bills' files. Where these take rows, each word is one.
pub data Bills { before: Text, after: Text }

pub fn Bills.new(before: Str, after: Str) -> Bills {
  Bills { before: header + lines_of(before), after: header + lines_of(after) }
}

pub fn Bills.with_items(before: Str, after: Str) -> Bills {
  Bills { before: item_header + lines_of(before), after: item_header + lines_of(after) }
}

// Each row has only its usage, cost, currency and rate, and is for web / compute / us.
pub fn Bills.of_numbers(before: Str, after: Str) -> Bills {
  Bills { before: csv_of(before), after: csv_of(after) }
}

fn lines_of(rows: Str, labels: Str = "") -> Text {
  rows.words().map(row => "{labels}{row}\n").join("")
}

fn csv_of(numbers: Str) -> Text { header + lines_of(numbers, "web,compute,us,") }

pub fn bill_of(numbers: Str) -> Bill { bill.parse(csv_of(numbers)) }

pub fn Bills.compared(self) -> Comparison {
  Comparison(
    Month { text: @before, bill: bill.parse(@before) },
    Month { text: @after, bill: bill.parse(@after) },
  )
}

const november: Str = embed "../sample/november.csv"
const december: Str = embed "../sample/december.csv"

pub const sample = Bills { before: november, after: december }
pub const sample_totals = "132,681.00 → 165,154.58"

// Web's usage rises by 300.00, and data's price falls by 110.00.
pub const two_teams = Bills(
  "web,compute,us,100,100,USD,1 data,storage,eu,50,500,EUR,1.1",
  "web,compute,us,400,400,USD,1 data,storage,eu,50,400,EUR,1.1",
)

pub const two_team_totals = "650.00 → 840.00"

// The price doubles, and the later bill has its currency in capitals.
pub const split_currency =
  Bills.with_items("t,s,eu,cpu,100,100,zł,0.25", "t,s,eu,cpu,100,200,ZŁ,0.25")

pub const no_rows = Bills("", "")

// For charges that a test makes up, and that no bills are behind.
pub fn made_up(take charges: List<Charge>) -> Comparison {
  Comparison { ..no_rows.compared(), charges }
}

pub fn total(bill: Bill) -> Cents {
  bill.tallies.values().sum(tally => i128(money.to_cents(tally.converted)))
}

// Makes a charge from a name such as "web/compute/us" or "web/compute/us/gpu", and its effects in
// cents.
pub fn charge_of(name: Str, usage: Int, price: Int = 0, exchange: Int = 0) -> Charge {
  parts = name.split('/').list()
  Charge {
    labels: Labels {
      team: parts[0],
      service: parts[1],
      region: parts[2],
      item: parts.get(3) else "",
      currency: "USD",
      is_credit: false,
      is_flat: false,
    },
    before: 1000_00,
    at_new_usage: 1000_00 + usage,
    at_new_price: 1000_00 + usage + price,
    after: 1000_00 + usage + price + exchange,
  }
}

// Makes a group from a pattern such as "web/*/us".
pub fn group_of(trend: Trend, pattern: Str) -> Group {
  var labels = List<Label>()
  for at, name in pattern.split('/').list() {
    if name != "*" { labels.push(Label { dimension: Dimension.all[at], name }) }
  }

  Group { trend, labels }
}

// With only three names, generated charges often share a label.
pub type Name = a | b | c
pub type Small = Int where -9 <= it <= 9
pub data Sketch { team: Name, service: Name, region: Name, effects: [Small; 3] }

// Each gets an item of its own, since no two charges have all the same labels.
pub fn charges_of(sketches: [Sketch]) -> List<Charge> {
  List.filled_by(sketches.size, at => {
    sketch = sketches[at]
    name = "{sketch.team.name}/{sketch.service.name}/{sketch.region.name}/{at}"
    charge_of(name, sketch.effects[0], sketch.effects[1], sketch.effects[2])
  })
}
