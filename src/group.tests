import ./bill { Bill }
import ./helpers { charge_of, group_of, item_header }

fn ranking(usage: Int, price: Int, exchange: Int) -> (Trend?, Cents) {
  charge = charge_of("web/compute/us", usage, price, exchange)
  (trend(charge), weight(charge))
}

test "a plain rise or fall weighs as much as its change" {
  expect ranking(500, 0, -20) == (:rise, 480)
  expect ranking(-500, 100, 0) == (:fall, 400)
  expect ranking(0, 0, 0) == (none, 0)
}

test "a rise is hidden when more cancels out than is left" {
  expect ranking(500, -500, 0) == (:hidden_rise, 500)
  expect ranking(500, -250, 0) == (:rise, 250)
  expect ranking(500, -251, 0) == (:hidden_rise, 500)
  expect ranking(300, 200, -1000) == (:fall, 500)
  expect ranking(300, 200, -999) == (:hidden_rise, 500)
}

test "a group covers the charges that have its trend and all of its labels" {
  group = group_of(:rise, "web/*/us")
  expect group.covers(charge_of("web/compute/us", 1)) and group.covers(charge_of("web/dns/us", 1))
  expect not group.covers(charge_of("web/compute/us", each(0, -1)))
  expect not group.covers(charge_of(each("web/compute/eu", "ads/compute/us", "us/compute/web"), 1))
}

test "a charge's trend and weight go by the effects that it still counts" {
  var one = charge_of("web/compute/us", 500, -450, 20)
  expect (trend(one), weight(one)) == (:hidden_rise, 520)
  one.counted.price = false
  expect (trend(one), weight(one)) == (:rise, 520)
  one.counted = Effects.only(:price)
  expect (trend(one), weight(one)) == (:fall, 450)
}

test "a cause covers the charges whose effect goes its way, and has just that effect of them" {
  cause = group_of(:price_rise, "*/database/*")
  var falling = charge_of("web/database/us", -900, 30, 4)
  expect cause.covers(falling) and cause.share_of(falling).change() == 30
  expect not cause.covers(charge_of("web/database/us", 900, each(0, -30)))
  expect not cause.covers(charge_of("web/dns/us", 0, 30))

  falling.counted.price = false
  expect not cause.covers(falling)
}

test "a cause's title gives its effect, and an exchange rate's ends with its currency" {
  expect group_of(:price_rise, "*/database/*").title() == "Price rise in service database"
  expect group_of(:usage_fall, "web/dns/us").title() == "Usage fall in web / dns / us"

  var euro = group_of(:exchange_rise, "*/*/eu/*/EUR")
  expect euro.title() == "Exchange rate rise in region eu, currency EUR"
  euro.labels.push(Label { dimension: :billing, name: "flat" })
  expect euro.title() == "Exchange rate rise in region eu, flat, currency EUR"
  expect Group { ..euro, trend: :rise }.title() == "Rise in region eu, currency EUR, flat"
}

test "a title tells a team from a service of the same name" {
  expect group_of(:rise, "search/*/us").title() == "Rise in team search, region us"
  expect group_of(:rise, "*/search/us").title() == "Rise in service search, region us"
  expect group_of(:fall, "/*/*").title() == "Fall in (no team)"
  expect group_of(:hidden_rise, "web/search/us").title() == "Hidden rise in web / search / us"
}

table Currency | cell: Str | shown: Str {
  euro         | "eur"     | "EUR"
  dollar       | "USD"     | "USD"
  blank        | ""        | "(no currency)"
}

table Billing | numbers: Str | suffix: Str {
  metered     | "1,1"        | ""
  credit      | "1,-1"       | " (credit)"
  flat        | ",1"         | " (flat)"
  flat_credit | ",-1"        | " (flat credit)"
}

// Rows have the same labels but for one, so that many differ in just one thing.
type Place = usual | other_team | other_service | other_region | other_item | no_item

table labels_at(place: Place) -> Str {
  :usual         => "s,c,eu,cpu"
  :other_team    => "t,c,eu,cpu"
  :other_service => "s,d,eu,cpu"
  :other_region  => "s,c,us,cpu"
  :other_item    => "s,c,eu,gpu"
  :no_item       => "s,c,eu,"
}

data Row { place: Place, billing: Billing, currency: Currency }

fn bill_with(rows: [Row]) -> Bill {
  lines = rows.map(row => "{labels_at(row.place)},{row.billing.numbers},{row.currency.cell},1\n")
  bill.parse(item_header + lines.join(""))
}

test "each charge has a name of its own, with its currency just if that's needed to tell it apart" (
  was: List<Row>,
  now: List<Row>,
) {
  rows = Set.of(was + now)
  expected = rows.map(row => {
    name = labels_at(row.place).trim_suffix(",").replace(",", " / ")
    is_alone = rows.count(other => other.place == row.place and other.billing == row.billing) == 1
    name + (if is_alone { "" } else { " / {row.currency.shown}" }) + row.billing.suffix
  })

  titles = charge.compare(bill_with(was), bill_with(now)).map(one => charge_title(one))
  expect Set.of(titles).size == rows.size
  expect titles.sorted() == expected.sorted()
}
