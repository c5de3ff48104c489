// Pairs up two months of a charge, and divides its change into usage, price and exchange effects.
part proofs/charge

import ./bill { Bill, Labels, Magnitude, Tally }
import ./money { Cents, Converted, fixed_per_cent, nearest_cent }

pub table Effect | title: Str {
  usage          | "Usage"
  price          | "Price"
  exchange       | "Exchange rate"
}

// A choice of none, some or all of the three effects.
pub data Effects { usage: Bool, price: Bool, exchange: Bool }

pub const all_effects = Effects { usage: true, price: true, exchange: true }

pub fn Effects.only(effect: Effect) -> Effects {
  Effects { usage: effect is :usage, price: effect is :price, exchange: effect is :exchange }
}

pub fn Effects.has(self, effect: Effect) -> Bool {
  match effect {
    :usage => @usage
    :price => @price
    :exchange => @exchange
  }
}

pub fn Effects.union(self, other: Effects) -> Effects {
  Effects {
    usage: @usage or other.usage,
    price: @price or other.price,
    exchange: @exchange or other.exchange,
  }
}

pub fn Effects.without(self, other: Effects) -> Effects {
  Effects {
    usage: @usage and not other.usage,
    price: @price and not other.price,
    exchange: @exchange and not other.exchange,
  }
}

pub fn Effects.intersection(self, other: Effects) -> Effects { @without(@without(other)) }

// The amounts are in cents. They lead from one month to the next by changing one thing at a time:
// first the usage, then the price and then the exchange rate. Each effect is the gap between two of
// them, so rounding can't make the effects miss the change.
pub data Charge {
  labels: Labels,
  before: Int,
  at_new_usage: Int,
  at_new_price: Int,
  after: Int,
  // True if another charge differs from this one only in its currency.
  has_twin: Bool = false,
  // A step, a cause or the remainder may have only some of a charge's effects. The others then
  // count as zero there, while `before` and `after` stay as they are in the bills.
  counted: Effects = all_effects,
}

pub fn Charge.change(self) -> Cents {
  claim result == @effect(:usage) + @effect(:price) + @effect(:exchange)
  claim if @counted == all_effects { result == @after - @before }

  @effect(:usage) + @effect(:price) + @effect(:exchange)
}

pub fn Charge.effect(self, effect: Effect) -> Cents {
  if not @counted.has(effect) { return 0 }
  match effect {
    :usage => i128(@at_new_usage) - @before
    :price => i128(@at_new_price) - @at_new_usage
    :exchange => i128(@after) - @at_new_price
  }
}

// True if some of its effects are elsewhere, and those that are left are all zero.
pub fn Charge.is_used_up(self) -> Bool {
  @counted != all_effects
    and @effect(:usage) == 0
    and @effect(:price) == 0
    and @effect(:exchange) == 0
}

// True if this is some or all of `whole`, and has this effect of it.
pub spec fn Charge.has_effect_of(self, whole: Charge, effect: Effect) -> Bool {
  Charge { ..self, counted: all_effects } == whole and @counted.has(effect)
}

pub type Incomparable = items_in_one_bill | too_large(Labels, has_twin: Bool)

// Returns one charge for each set of labels that's in either bill.
pub fn compare(before: Bill, after: Bill) -> List<Charge> {
  // Whatever is in either bill is listed once, with its own two amounts, and nothing else is.
  claim if succeeds {
    every labels: Labels {
      result.count(charge => charge.labels == labels)
        == if before.tallies.has(labels) or after.tallies.has(labels) { 1 } else { 0 }
    }
  }

  claim if succeeds {
    every charge in result {
      charge.before == nearest_cent(before.tally(charge.labels).converted)
        and charge.after == nearest_cent(after.tally(charge.labels).converted)
    }
  }

  // So the charges add up to the two bills, and all of their effects count.
  claim if succeeds {
    every charge in result { charge.counted == all_effects }
  }

  claim if succeeds { result.sum(charge => charge.before) == before.total() }
  claim if succeeds { result.sum(charge => charge.after) == after.total() }

  // What didn't move between the two bills gets no blame.
  claim if succeeds {
    every charge in result {
      blames_fairly(charge, before.tally(charge.labels), after.tally(charge.labels))
    }
  }

  // A flat charge never has a usage effect.
  claim if succeeds {
    every charge in result {
      if charge.labels.is_flat { charge.effect(:usage) == 0 }
    }
  }

  // Otherwise no charge would find its other month, and every change would look like usage.
  if before.has_items != after.has_items { fail Incomparable.items_in_one_bill }

  twins = currency_twins(before, after)
  var charges = List<Charge>()
  for labels, tally in before.tallies {
    invariant every one: Labels {
      charges.count(charge => charge.labels == one)
        == if before.tallies.has(one) and not _rest.has(one) { 1 } else { 0 }
    }

    later = after.tallies.get(labels) else Tally {}
    charges.push(pair(labels, tally, later, twins.has(without_currency(labels))))
  }

  for labels, tally in after.tallies {
    invariant every one: Labels {
      charges.count(charge => charge.labels == one)
        == if before.tallies.has(one) or (after.tallies.has(one) and not _rest.has(one)) {
          1
        } else {
          0
        }
    }

    if not before.tallies.has(labels) {
      charges.push(pair(labels, Tally {}, tally, twins.has(without_currency(labels))))
    }
  }

  proof adds_up_to_bill(charges, before, charge => charge.before)
  proof adds_up_to_bill(charges, after, charge => charge.after)
  charges
}

// A charge's labels other than its currency. They're borrowed, since large bills have many.
data OtherLabels { names: [Str; 4], is_credit: Bool, is_flat: Bool }

fn without_currency(labels: Labels) -> OtherLabels {
  OtherLabels {
    names: [labels.team, labels.service, labels.region, labels.item],
    is_credit: labels.is_credit,
    is_flat: labels.is_flat,
  }
}

// Returns the labels that are billed in more than one currency, in either bill or across the two.
fn currency_twins(before: Bill, after: Bill) -> Set<OtherLabels> {
  var first_currency = Map<OtherLabels, Str>(), twins = Set<OtherLabels>()
  bills: [read Bill; 2] = [before, after]
  for bill in bills {
    for labels, _ in bill.tallies {
      key = without_currency(labels)
      if first_currency.get_or_insert(key, labels.currency) != labels.currency { twins.add(key) }
    }
  }

  twins
}

fn pair(labels: Labels, before: Tally, after: Tally, has_twin: Bool) -> Charge {
  proved require before.cost > 0 or before.converted == 0
  proved require after.cost > 0 or after.converted == 0
  claim if succeeds {
    result.labels == labels
      and result.counted == all_effects
      and result.before == nearest_cent(before.converted)
      and result.after == nearest_cent(after.converted)
  }

  claim if succeeds { blames_fairly(result, before, after) }

  // No other change of price is passed off as usage, which is valued at the earlier price and rate.
  claim if succeeds and before.usage > 0 and not is_within_rounding(before, after) {
    result.at_new_usage == nearest_cent(scaled(before.converted, after.usage, before.usage))
  }

  // A charge that cost nothing had no exchange rate to compare with.
  at_new_price = if before.cost == 0 {
    after.converted
  } else {
    scale(before.converted, after.cost, before.cost)
      else fail Incomparable.too_large(labels, has_twin)
  }

  // A flat fee has no usage, so its change is all price. Usage that's new has no earlier price.
  at_new_usage = if after.usage == before.usage {
    before.converted
  } else if before.usage == 0 or could_be_rounding(before, after) {
    at_new_price
  } else {
    scale(before.converted, after.usage, before.usage)
      else fail Incomparable.too_large(labels, has_twin)
  }

  prove if has_same_price(before, after) { at_new_price == at_new_usage } by {
    if before.usage > 0 and before.cost > 0 {
      same_ratio_scales_alike(before.converted, after.cost, before.cost, after.usage, before.usage)
    }
  }

  prove if has_same_rate(before, after) { after.converted == at_new_price }

  Charge {
    labels,
    before: money.to_cents(before.converted),
    at_new_usage: money.to_cents(at_new_usage),
    at_new_price: money.to_cents(at_new_price),
    after: money.to_cents(after.converted),
    has_twin,
  }
}

// A small cost that was rounded to the cent gives a false unit price, which growth would multiply.
// Returns true if usage grew, and the later unit price accounts for the earlier cost that closely.
fn could_be_rounding(before: Tally, after: Tally) -> Bool {
  claim result == is_within_rounding(before, after)

  if after.usage <= before.usage { return false }

  // The earlier usage at the later price is between these, so the comparisons are exact.
  low = after.cost.mul_div(before.usage, after.usage, :floor) else never
  high = after.cost.mul_div(before.usage, after.usage, :ceiling) else never
  spec exact = after.cost * before.usage
  proof floor_compares_exactly(exact, after.usage, low, before.cost + fixed_per_cent)
  proof floor_compares_exactly(-exact, after.usage, -high, fixed_per_cent - before.cost)
  low - before.cost < fixed_per_cent and before.cost - high < fixed_per_cent
}

fn scale(amount: Converted, to: Magnitude, from: Magnitude) -> Converted? {
  require from > 0
  claim if result is some(value) { value == scaled(amount, to, from) }

  amount.mul_div(to, from, :floor)
}

// What didn't move gets no blame, not even a cent from rounding.
spec fn blames_fairly(charge: Charge, before: Tally, after: Tally) -> Bool {
  (if after.usage == before.usage { charge.at_new_usage == charge.before })
    and (if has_same_price(before, after) { charge.at_new_price == charge.at_new_usage })
    and (if is_within_rounding(before, after) { charge.at_new_price == charge.at_new_usage })
    and (if has_same_rate(before, after) { charge.after == charge.at_new_price })
}

// Usage grew, and at the later unit price the earlier usage comes to less than 0.01 from what it
// cost. This is multiplied through by the later usage, so nothing is divided.
spec fn is_within_rounding(before: Tally, after: Tally) -> Bool {
  cent = 10.power(12 - 2)
  gap = before.usage * after.cost - before.cost * after.usage
  after.usage > before.usage and -cent * after.usage < gap < cent * after.usage
}

// Compares the fees, or else cost / usage without dividing. Usage that starts or stops has no other
// price to differ from.
spec fn has_same_price(before: Tally, after: Tally) -> Bool {
  if before.usage == 0 and after.usage == 0 {
    after.cost == before.cost
  } else {
    after.cost * before.usage == before.cost * after.usage
  }
}

// Compares converted / cost in the same way.
spec fn has_same_rate(before: Tally, after: Tally) -> Bool {
  after.converted * before.cost == before.converted * after.cost
}

// What some charges come to: their amounts in the two bills, and the effects that they count.
pub data Totals {
  count: Size = 0,
  before: Cents = 0,
  after: Cents = 0,
  usage: Cents = 0,
  price: Cents = 0,
  exchange: Cents = 0,
}

pub fn Totals.change(self) -> Cents {
  claim result == @effect(:usage) + @effect(:price) + @effect(:exchange)

  @usage + @price + @exchange
}

// The part of the difference between the two bills' amounts that isn't counted here.
pub fn Totals.elsewhere(self) -> Cents {
  claim @before + @change() + result == @after

  @after - @before - @change()
}

pub fn Totals.effect(self, effect: Effect) -> Cents {
  match effect {
    :usage => @usage
    :price => @price
    :exchange => @exchange
  }
}

pub fn Totals.add(edit self, charge: Charge) {
  @count += 1
  @before += charge.before
  @after += charge.after
  @usage += charge.effect(:usage)
  @price += charge.effect(:price)
  @exchange += charge.effect(:exchange)
}

pub spec fn is_total_of(total: Totals, charges: [Charge]) -> Bool {
  total.count == charges.size
    and total.before == charges.sum(charge => charge.before)
    and total.after == charges.sum(charge => charge.after)
    and total.usage == charges.sum(charge => charge.effect(:usage))
    and total.price == charges.sum(charge => charge.effect(:price))
    and total.exchange == charges.sum(charge => charge.effect(:exchange))
}

// Each effect that's shown for a step or a bill is the sum of that effect in its charges.
pub proof fn effects_are_their_charges(total: Totals, charges: [Charge], effect: Effect) {
  require is_total_of(total, charges)
  claim total.effect(effect) == charges.sum(charge => charge.effect(effect))
}

pub fn totals(charges: [Charge]) -> Totals {
  claim is_total_of(result, charges)

  var total = Totals {}
  for charge in charges { total.add(charge) }
  total
}
