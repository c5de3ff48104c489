// A group names some charges by their labels and by which way they moved. A cause is a group that
// has just one effect of its charges.
import ./bill { Labels }
import ./charge { Charge, Effect, Effects, all_effects }
import ./money { Cents }

// Charges that moved different ways are never in one group, so a fall can't hide a rise. A hidden
// rise is the same problem inside one charge, as when its usage doubles while its price halves.
//
// A cause's trend is that of one effect. These are cases, and not a field of Group, so that an
// older release refuses a saved cause, where it would skip a field and settle whole charges.
pub table Trend | title: Str           | effect: Effect? | is_fall: Bool {
  rise          | "Rise"               | none            | false
  hidden_rise   | "Hidden rise"        | none            | false
  fall          | "Fall"               | none            | true
  usage_rise    | "Usage rise"         | :usage          | false
  usage_fall    | "Usage fall"         | :usage          | true
  price_rise    | "Price rise"         | :price          | false
  price_fall    | "Price fall"         | :price          | true
  exchange_rise | "Exchange rate rise" | :exchange       | false
  exchange_fall | "Exchange rate fall" | :exchange       | true
}

table effect_trend(effect: Effect, is_fall: Bool) -> Trend {
  :usage    | false => :usage_rise
  :usage    | true  => :usage_fall
  :price    | false => :price_rise
  :price    | true  => :price_fall
  :exchange | false => :exchange_rise
  :exchange | true  => :exchange_fall
}

// The trend of all that the charge counts, or of `only` one effect. Returns none if there's nothing
// to explain.
pub fn trend(charge: Charge, only: Effect? = none) -> Trend? {
  claim result == trend_of(charge, only)
  claim if only is some(effect) {
    (result is none) == (charge.effect(effect) == 0)
      and if result is some(its) {
        its.effect == effect and its.is_fall == (charge.effect(effect) < 0)
      }
  } else {
    (result is none) == Effect.all.all(effect => charge.effect(effect) == 0)
  }

  claim if result == :rise { charge.change() > 0 }
  claim if result == :fall { charge.change() < 0 }

  if only is some(effect) {
    amount = charge.effect(effect)
    return if amount == 0 { none } else { effect_trend(effect, amount < 0) }
  }

  change = charge.change()
  rises = rising_effects(charge)
  canceled = min(rises, rises - change)
  if canceled > change.abs() { return :hidden_rise }
  if change > 0 { :rise } else if change < 0 { :fall } else { none }
}

// How much of the charge needs explaining, which is what the queue is ranked by.
pub fn weight(charge: Charge, only: Effect? = none) -> Cents {
  claim result == weight_of(charge, only)

  // A charge can't be ranked below its own change, or far below a rise that's inside it.
  claim if only is none { result >= charge.change() and result >= -charge.change() }
  claim every effect: Effect { only is not none or 2 * result >= charge.effect(effect) }
  claim (result > 0) == (trend(charge, only) is not none)

  if only is some(effect) { return charge.effect(effect).abs() }
  if trend(charge) == :hidden_rise { rising_effects(charge) } else { charge.change().abs() }
}

fn rising_effects(charge: Charge) -> Cents {
  max(charge.effect(:usage), 0) + max(charge.effect(:price), 0) + max(charge.effect(:exchange), 0)
}

// The rules for a trend and a weight, in terms of what went up and what went down.
pub spec fn trend_of(charge: Charge, only: Effect?) -> Trend? {
  opaque

  claim if result is some(its) { its.effect == only }

  if only is some(effect) {
    amount = charge.effect(effect)
    return Trend.all.first_where(its => {
      its.effect == effect and if its.is_fall { amount < 0 } else { amount > 0 }
    })
  }

  (up, down) = ups_and_downs(charge)
  if up == 0 and down == 0 { return none }
  if up >= 2 * down { :rise } else if down >= 2 * up { :fall } else { :hidden_rise }
}

pub spec fn weight_of(charge: Charge, only: Effect?) -> Int {
  opaque

  claim if trend_of(charge, only) is none { result == 0 } else { result > 0 }

  if only is some(effect) { return max(charge.effect(effect), -charge.effect(effect)) }
  (up, down) = ups_and_downs(charge)
  match trend_of(charge, none) {
    some(:rise) => up - down
    some(:hidden_rise) => up
    else => down - up
  }
}

spec fn ups_and_downs(charge: Charge) -> (Int, Int) {
  (usage, price, exchange) =
    (charge.effect(:usage), charge.effect(:price), charge.effect(:exchange))
  up = max(usage, 0) + max(price, 0) + max(exchange, 0)
  (up, up - (usage + price + exchange))
}

// `kind` is whether a charge is a credit. These names are on the screen and in saved reviews.
pub type Dimension = team | service | region | item | currency | kind | billing

pub const main_dimensions: List<Dimension> = [:team, :service, :region]

// The labels that tell one cause of an effect from another.
pub table cause_dimensions(effect: Effect) -> List<Dimension> {
  :usage    => [:team, :service]
  :price    => [:service]
  :exchange => [:currency]
}

fn name_in(charge: Charge, dimension: Dimension) -> Str {
  match dimension {
    :team => charge.labels.team
    :service => charge.labels.service
    :region => charge.labels.region
    :item => charge.labels.item
    :currency => charge.labels.currency
    :kind => if charge.labels.is_credit { "credits" } else { "not credits" }
    :billing => if charge.labels.is_flat { "flat" } else { "metered" }
  }
}

pub data Label { dimension: Dimension, name: Text }

// What it means for a charge to have a label. A saved review names these words, so they can't
// change.
pub spec fn has_label(charge: Charge, label: Label) -> Bool {
  opaque

  its = charge.labels
  match label.dimension {
    :team => label.name == its.team
    :service => label.name == its.service
    :region => label.name == its.region
    :item => label.name == its.item
    :currency => label.name == its.currency
    :kind => (label.name == "credits" and its.is_credit)
      or (label.name == "not credits" and not its.is_credit)
    :billing =>
      (label.name == "flat" and its.is_flat) or (label.name == "metered" and not its.is_flat)
  }
}

// Any two charges differ in some dimension, so a breakdown can always reach one alone.
pub proof fn dimensions_tell_charges_apart(a: Charge, b: Charge) {
  require a.labels != b.labels
  claim any dimension: Dimension { not has_label(b, label_in(a, dimension)) }
}

pub fn label_in(charge: Charge, dimension: Dimension) -> Label {
  // A charge has just one label in each dimension.
  claim every label: Label {
    (label == result) == (label.dimension == dimension and has_label(charge, label))
  }

  Label { dimension, name: name_in(charge, dimension) }
}

// The charges that have this trend and all of these labels.
pub data Group { trend: Trend, labels: List<Label> }

// This is none unless the group is a cause.
pub fn Group.effect(self) -> Effect? { @trend.effect }

pub spec fn Group.holds(self, charge: Charge) -> Bool {
  trend_of(charge, @effect()) == @trend and every label in @labels { has_label(charge, label) }
}

pub fn Group.covers(self, charge: Charge) -> Bool {
  claim result == @holds(charge)

  trend(charge, @effect()) == @trend and @has_labels_of(charge)
}

// The effects that it settles in the charges that it covers.
pub fn Group.settled_effects(self) -> Effects {
  if @effect() is some(effect) { Effects.only(effect) } else { all_effects }
}

// Returns the charge with only the effects that this group would settle.
pub fn Group.share_of(self, charge: Charge) -> Charge {
  // A group takes all that's left of the charge, and a cause takes just its own effect.
  claim every effect: Effect {
    result.effect(effect)
      == if @effect() is none or @effect() == effect { charge.effect(effect) } else { 0 }
  }

  // Its labels and its amounts in the two bills are the real ones.
  claim Charge { ..result, counted: charge.counted } == charge

  Charge { ..charge, counted: charge.counted.intersection(@settled_effects()) }
}

// What settling the group takes from some charges, and what it leaves of one.
pub spec fn Group.takes(self, open: [Charge]) -> [Charge] {
  open.filter(charge => @holds(charge)).map(charge => @share_of(charge))
}

pub spec fn Group.leaves(self, charge: Charge) -> Charge {
  if @holds(charge) {
    Charge { ..charge, counted: charge.counted.without(@settled_effects()) }
  } else {
    charge
  }
}

pub fn Group.has_labels_of(self, charge: Charge) -> Bool {
  claim result == every label in @labels { has_label(charge, label) }

  @labels.all(label => name_in(charge, label.dimension) == label.name)
}

// Returns the wider group that has only the labels in these dimensions.
pub fn Group.keeping(self, dimensions: [Dimension]) -> Group {
  Group { trend: @trend, labels: @labels.filter(label => dimensions.has(label.dimension)) }
}

pub fn Group.sort_key(self) -> (Int, List<(Int, Str)>) {
  (Int(@trend), @labels.map(label => (Int(label.dimension), label.name[..])))
}

pub fn Group.label(self, dimension: Dimension) -> read Label? {
  @labels.first_where(label => label.dimension == dimension)
}

// An untagged charge has an empty label, which would otherwise look like a mistake.
pub fn Label.title(self) -> Text {
  if @name.is_empty() { "(no {@dimension.name})" } else { @name }
}

pub fn Group.title(self) -> Text { "{@trend.title} in {@names()}" }

// Returns text such as "web / compute / us". A team can have the same name as a service, so unless
// all three are there, it says which is which, as in "team web, region us".
pub fn Group.names(self) -> Text {
  // An exchange rate's name ends with its currency, however finely it's broken down.
  labels = @labels.sorted_by(label => @effect() == :exchange and label.dimension is :currency)
  if main_dimensions.all(dimension => @label(dimension) is not none) {
    labels.map(label => label.title()).join(" / ")
  } else {
    labels.map(label => label.full_title()).join(", ")
  }
}

fn Label.full_title(self) -> Text {
  if @name.is_empty() or @dimension is :kind | :billing {
    @title()
  } else {
    "{@dimension.name} {@name}"
  }
}

pub fn charge_title(charge: Charge) -> Text { labels_title(charge.labels, charge.has_twin) }

// Returns a title such as "web / compute / us-east / gpu (credit)", or "web / dns / eu / EUR".
pub fn labels_title(labels: Labels, shows_currency: Bool) -> Text {
  var shown: List<Label> = [
    Label { dimension: :team, name: labels.team },
    Label { dimension: :service, name: labels.service },
    Label { dimension: :region, name: labels.region },
  ]
  if not labels.item.is_empty() { shown.push(Label { dimension: :item, name: labels.item }) }
  if shows_currency {
    shown.push(Label { dimension: :currency, name: labels.currency })
  }

  shown.map(label => label.title()).join(" / ") + mark(labels.is_flat, labels.is_credit)
}

table mark(is_flat: Bool, is_credit: Bool) -> Str {
  false | false => ""
  false | true  => " (credit)"
  true  | false => " (flat)"
  true  | true  => " (flat credit)"
}
