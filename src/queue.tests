import ./charge { Effects }
import ./group { charge_title }
import ./helpers { Name, Sketch, charge_of, charges_of, group_of }

fn summary(proposals: [Proposal]) -> List<Text> {
  proposals.map(proposal => {
    names = proposal.group.labels.map(label => label.name).join("/")
    "{proposal.group.trend.name} {names} {proposal.weight}"
  })
}

test "overlapping groups are ranked, and each is named by all that its charges share" {
  charges = [
    charge_of("web/compute/us", 50),
    charge_of("ads/compute/us", 40),
    charge_of("web/storage/eu", 30),
    charge_of("web/dns/eu", 0),
  ]
  expect summary(rank(charges)) == [
    "rise compute/us 90",
    "rise web 80",
    "rise web/compute/us 50",
    "rise ads/compute/us 40",
    "rise web/storage/eu 30",
  ]
}

test "a rise is presented when falls with the same labels cancel it" {
  charges = [
    charge_of("web/compute/us/gpu", 900),
    charge_of("web/compute/us/small", -450),
    charge_of("web/compute/us/large", -450),
    charge_of("ads/storage/eu", 700, -700),
    charge_of("ops/dns/asia", 5),
  ]
  expect summary(rank(charges)) == [
    "rise web/compute/us 900",
    "fall web/compute/us 900",
    "hidden_rise ads/storage/eu 700",
    "rise ops/dns/asia 5",
  ]
}

test "nothing is proposed when nothing has changed" {
  expect rank([]).is_empty() and rank([charge_of("web/compute/us", 0)]).is_empty()
}

// Tries every pattern, and returns each different set of charges that one of them picks out.
fn all_groupings(charges: [Charge]) -> Set<List<Text>> {
  var found = Set<List<Text>>()
  names = ["a", "b", "c", "*"]
  for direction in [Trend.rise, :hidden_rise, :fall] {
    for at in 0..63 {
      pattern = "{names[at / 16]}/{names[at / 4 % 4]}/{names[at % 4]}"
      items = items_in(charges, group_of(direction, pattern))
      if not items.is_empty() { found.add(items) }
    }
  }

  found
}

fn items_in(charges: [Charge], group: Group) -> List<Text> {
  charges.filter(charge => group.covers(charge)).map(charge => charge.labels.item)
}

test "the queue has each possible grouping once, with its true size, largest first" (
  sketches: List<Sketch>,
) {
  charges = charges_of(sketches)
  proposals = rank(charges)
  expected = all_groupings(charges)
  expect proposals.size == expected.size
  expect Set.of(proposals.map(proposal => items_in(charges, proposal.group))) == expected

  for proposal in proposals {
    covered = charges.filter(charge => proposal.group.covers(charge))
    expect proposal.count == covered.size and proposal.weight == covered.sum(each => weight(each))
  }

  expect proposals.map(proposal => -proposal.weight).is_sorted()
  expect rank(charges.reversed()) == proposals
}

test "whatever else falls, each rise is in a group that's ranked at least as high" (
  sketches: List<Sketch>,
) {
  charges = charges_of(sketches)
  proposals = rank(charges)
  for charge in charges {
    rise = charge.after - charge.before
    if rise <= 0 { continue }
    holders = proposals.filter(proposal => proposal.group.covers(charge))
    expect not holders.is_empty()
    expect holders.all(holder => holder.group.trend != :fall and holder.weight >= rise)
  }
}

test "a breakdown's parts have each of the group's charges once, and no others" (
  sketches: List<Sketch>,
  choices: List<(u8, Dimension)>,
) {
  charges = charges_of(sketches)
  var proposals = rank(charges)
  if proposals.is_empty() { return }
  for (row, by) in choices {
    whole = copy proposals[Int(row) % proposals.size]
    proposals = split(charges, whole.group, by)
    items = proposals.flat_map(part => items_in(charges, part.group))
    expect items.sorted() == items_in(charges, whole.group).sorted()
    expect proposals.sum(part => part.weight) == whole.weight
    expect proposals.map(part => -part.weight).is_sorted()
    expect (best_split(charges, whole.group) is none) == (whole.count == 1)
  }
}

test "a credit can be split from the charge that it's set against" {
  plain = charge_of("web/compute/us/gpu", 50)
  var credit = charge_of("web/compute/us/gpu", 20)
  credit.labels.is_credit = true
  whole = group_of(:rise, "web/compute/us")
  expect best_split([plain, credit], whole) == :kind
  expect summary(split([plain, credit], whole, :kind))
    == ["rise web/compute/us/not credits 50", "rise web/compute/us/credits 20"]
}

test "flat and metered charges and credits each have their own name, and can be reached alone" {
  var charges = List<Charge>()
  for at in 0..4 {
    var one = charge_of("web/compute/us", 0, 40 - at)
    one.labels.is_credit = at >= 2
    one.labels.is_flat = at % 2 == 1
    charges.push(one)
  }

  expect charges.map(one => charge_title(one).trim_prefix("web / compute / us").text())
    == ["", " (flat)", " (credit)", " (flat credit)"]

  kinds = split(charges, group_of(:rise, "web/compute/us"), :kind)
  expect kinds.all(kind => best_split(charges, kind.group) == :billing)
  expect summary(kinds.flat_map(kind => split(charges, kind.group, :billing))) == [
    "rise web/compute/us/not credits/metered 40",
    "rise web/compute/us/not credits/flat 39",
    "rise web/compute/us/credits/metered 38",
    "rise web/compute/us/credits/flat 37",
  ]
}

fn cause_titles(charges: [Charge]) -> List<Text> {
  causes(charges).map(cause => "{cause.group.title()}: {cause.weight} in {cause.count}")
}

test "a cause is one effect going one way, and is named by all that its charges share" {
  var charges = [
    charge_of("web/db/eu", 100, 40, 2),
    charge_of("web/db/us", 50, -9),
    charge_of("ads/db/eu", -500, 30, 3),
  ]
  for at in [0, 2] { charges[at].labels.currency = "EUR" }
  expect cause_titles(charges) == [
    "Usage fall in ads / db / eu: 500 in 1",
    "Usage rise in team web, service db: 150 in 2",
    "Price rise in service db, region eu: 70 in 2",
    "Price fall in web / db / us: 9 in 1",
    "Exchange rate rise in service db, region eu, currency EUR: 5 in 2",
  ]
}

test "causes of one size go by their count, then their effect, then their direction and name" {
  charges = [
    charge_of("a/a/us", 3),
    charge_of("a/a/eu", 2),
    charge_of("b/b/us", -5, 0, 5),
    charge_of("d/d/us", 5, -5),
    charge_of("c/c/us", 5, 5),
  ]
  expect cause_titles(charges) == [
    "Usage rise in c / c / us: 5 in 1",
    "Usage rise in d / d / us: 5 in 1",
    "Usage fall in b / b / us: 5 in 1",
    "Price rise in c / c / us: 5 in 1",
    "Price fall in d / d / us: 5 in 1",
    "Exchange rate rise in b / b / us / USD: 5 in 1",
    "Usage rise in team a, service a: 5 in 2",
  ]
}

// Each has a currency, and some of its effects already settled.
fn partly_settled(sketches: [(Sketch, Name, Effects)]) -> List<Charge> {
  var charges = charges_of(sketches.map(sketch => sketch.0))
  for at, (_, currency, counted) in sketches {
    charges[at].labels.currency = currency.name
    charges[at].counted = counted
  }

  charges
}

// Returns each cause's charges and size, found by sorting every open effect into a pile.
fn model_causes(charges: [Charge]) -> Set<(Effect, List<Text>, Cents)> {
  var piles = Map<(Effect, Bool, Text), List<Charge>>()
  for one in charges {
    labels = ["{one.labels.team}/{one.labels.service}", one.labels.service, one.labels.currency]
    for at, effect in Effect.all {
      amount = one.effect(effect)
      if amount != 0 {
        piles.get_or_insert((effect, amount > 0, labels[at]), []).push(one)
      }
    }
  }

  Set.of(piles.map((key, pile) => {
    (key.0, pile.map(one => one.labels.item), pile.sum(one => one.effect(key.0)))
  }))
}

test "each open effect that isn't zero is in just one cause, with all that share its labels" (
  sketches: List<(Sketch, Name, Effects)>,
) {
  charges = partly_settled(sketches)
  found = causes(charges)
  expected = model_causes(charges)
  expect found.size == expected.size and found.map(cause => -cause.weight).is_sorted()
  expect causes(charges.reversed()) == found
  for cause in found {
    effect = cause.group.effect() else panic("a cause has an effect")
    amount = if cause.group.trend.is_fall { -cause.weight } else { cause.weight }
    expect expected.has((effect, items_in(charges, cause.group), amount))

    covered = charges.filter(one => cause.group.covers(one))
    shared = main_dimensions.filter(dimension => {
      covered.all(one => label_in(one, dimension) == label_in(covered[0], dimension))
    })

    named = if effect is :exchange { shared + [:currency] } else { shared }
    expect cause.group.labels.map(label => label.dimension) == named and cause.count == covered.size
  }
}

test "a cause's parts keep its effect and direction, and have each of its charges once" (
  sketches: List<(Sketch, Name, Effects)>,
  choices: List<(u8, Dimension)>,
) {
  charges = partly_settled(sketches)
  var proposals = causes(charges)
  if proposals.is_empty() { return }
  for (row, by) in choices {
    whole = copy proposals[Int(row) % proposals.size]
    proposals = split(charges, whole.group, by)
    expect proposals.all(part => part.group.trend == whole.group.trend)
    items = proposals.flat_map(part => items_in(charges, part.group))
    expect items.sorted() == items_in(charges, whole.group).sorted()
    expect proposals.sum(part => part.weight) == whole.weight
    expect (best_split(charges, whole.group) is none) == (whole.count == 1)
  }
}
