import ./helpers { charge_of, group_of }

fn ranking(usage: Int, price: Int, exchange: Int) -> (Trend?, Cents) {
  charge = charge_of("web/compute/us", usage, price, exchange)
  (trend(charge), weight(charge))
}

test "a plain rise or fall weighs as much as its change" {
  expect ranking(500, 0, -20) == (:rise, 480)
  expect ranking(-500, 100, 0) == (:fall, 400)
  expect ranking(0, 0, 0) == (none, 0)
}

test "a rise is hidden when more cancels out than is left" {
  expect ranking(500, -500, 0) == (:hidden_rise, 500)
  expect ranking(500, -250, 0) == (:rise, 250)
  expect ranking(500, -251, 0) == (:hidden_rise, 500)
  expect ranking(300, 200, -1000) == (:fall, 500)
  expect ranking(300, 200, -999) == (:hidden_rise, 500)
}

test "a group covers the charges that have its trend and all of its labels" {
  group = group_of(:rise, "web/*/us")
  expect group.covers(charge_of("web/compute/us", 1)) and group.covers(charge_of("web/dns/us", 1))
  expect not group.covers(charge_of("web/compute/us", each(0, -1)))
  expect not group.covers(charge_of(each("web/compute/eu", "ads/compute/us", "us/compute/web"), 1))
}

test "a title tells a team from a service of the same name" {
  expect group_of(:rise, "search/*/us").title() == "Rise in team search, region us"
  expect group_of(:rise, "*/search/us").title() == "Rise in service search, region us"
  expect group_of(:fall, "/*/*").title() == "Fall in (no team)"
  expect group_of(:hidden_rise, "web/search/us").title() == "Hidden rise in web / search / us"
}
