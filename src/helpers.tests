// What the tests of several modules share.
import ./bill { Bill, Labels }
import ./charge { Charge }
import ./comparison { Comparison, Month }
import ./group { Dimension, Group, Label, Trend }
import ./money { Cents }

pub const header = "team,service,region,usage,cost,currency,exchange_rate\n"
pub const item_header = "team,service,region,item,usage,cost,currency,exchange_rate\n"

pub const november: Str = embed "../sample/november.csv"
pub const december: Str = embed "../sample/december.csv"

// Each word is a row's usage, cost, currency and rate.
pub fn csv_of(rows: Str) -> Text {
  header + rows.words().map(numbers => "web,compute,us,{numbers}\n").join("")
}

pub fn bill_of(rows: Str) -> Bill { bill.parse(csv_of(rows)) }

pub fn comparison_of(before: Str, after: Str) -> Comparison {
  Comparison(
    Month { text: before, bill: bill.parse(before) },
    Month { text: after, bill: bill.parse(after) },
  )
}

// For charges that a test makes up, and that no bills are behind.
pub fn made_up(take charges: List<Charge>) -> Comparison {
  Comparison { ..comparison_of(header, header), charges }
}

pub fn total(bill: Bill) -> Cents {
  bill.tallies.values().sum(tally => i128(money.to_cents(tally.converted)))
}

// Makes a charge from a name such as "web/compute/us" or "web/compute/us/gpu", and its effects in
// cents.
pub fn charge_of(name: Str, usage: Int, price: Int = 0, exchange: Int = 0) -> Charge {
  parts = name.split('/').list()
  Charge {
    labels: Labels {
      team: parts[0],
      service: parts[1],
      region: parts[2],
      item: parts.get(3) else "",
      currency: "USD",
      is_credit: false,
      is_flat: false,
    },
    before: 1000_00,
    at_new_usage: 1000_00 + usage,
    at_new_price: 1000_00 + usage + price,
    after: 1000_00 + usage + price + exchange,
  }
}

// Makes a group from a pattern such as "web/*/us".
pub fn group_of(trend: Trend, pattern: Str) -> Group {
  var labels = List<Label>()
  for at, name in pattern.split('/').list() {
    if name != "*" { labels.push(Label { dimension: Dimension.all[at], name }) }
  }

  Group { trend, labels }
}

// With only three names, generated charges often share a label.
pub type Name = a | b | c
pub type Small = Int where -9 <= it <= 9
pub data Sketch { team: Name, service: Name, region: Name, effects: [Small; 3] }

// Each gets an item of its own, since no two charges have all the same labels.
pub fn charges_of(sketches: [Sketch]) -> List<Charge> {
  List.filled_by(sketches.size, at => {
    sketch = sketches[at]
    name = "{sketch.team.name}/{sketch.service.name}/{sketch.region.name}/{at}"
    charge_of(name, sketch.effects[0], sketch.effects[1], sketch.effects[2])
  })
}
