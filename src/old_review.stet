// Checks a review that an earlier release saved. A new review needs nothing in this file.
//
// A decision names a group and not its amount, so when the rules for making charges change, an old
// one could settle something that nobody was shown. They have changed three times.
import ./bill { Labels, currency_name }
import ./charge { Charge, all_effects }
import ./comparison { Comparison, Month }
import ./group { Group, Label, charge_title, trend }
import ./money
import ./review { Decision, Entry, Review, Step, decisions_in }

// Which of those changes had been made when a review was saved, oldest first.
pub data Rules {
  // Before this, flat and metered rows with the same labels were one charge.
  keeps_flat_apart: Bool = false,
  // Before this, a cent of rounding could be blamed on price.
  allows_for_rounding: Bool = false,
  // Before this, a currency's case was ignored only in A to Z.
  ignores_all_case: Bool = false,
}

// Why an old review can't be resumed.
pub type Outdated = divided(Charge) | regrouped(Charge) | merged(Group)

pub fn Outdated.reason(self) -> LogLine {
  match self {
    :divided(charge) =>
      "the flat and metered rows of {charge_title(charge)} were one charge when it was saved"
    :regrouped(charge) =>
      "{charge_title(charge)} had another trend when it was saved, from rounding taken for price"
    :merged(group) => "{group.title()} was settled while a currency's case could split a charge"
  }
}

// Returns the entries to resume from. A review gets one check for each change that came after it,
// and each check brings it up to the release that the next one starts from.
pub fn upgrade(take entries: List<Entry>, rules: Rules, bills: Comparison) -> List<Entry> {
  claim if succeeds {
    result == entries or (not rules.ignores_all_case and result == with_new_currency_names(entries))
  }

  former = if rules.ignores_all_case { none } else { under_former_currency_names(bills) }
  as_saved: read Comparison = former else bills
  if not rules.keeps_flat_apart { check_none_divided(decisions_in(entries), as_saved.charges) }
  if not rules.allows_for_rounding { check_none_regrouped(decisions_in(entries), as_saved) }
  if former is none { return entries }

  renamed = with_new_currency_names(entries)
  check_none_merged(replay(entries, as_saved.charges), replay(renamed, bills.charges))
  renamed
}

// From before flat rows were kept apart

// No decision may have been made on a charge that still had flat rows in it. Only the labels are
// compared, since dividing a charge can change its trend.
fn check_none_divided(decisions: [Decision], charges: [Charge]) {
  for charge in metered_beside_flat(charges) {
    if decisions.any(decision => decision.group.has_labels_of(charge)) {
      fail Outdated.divided(charge)
    }
  }
}

// Returns the metered charges that have a flat one with the same labels.
fn metered_beside_flat(charges: [Charge]) -> List<Charge> {
  flat = charges.filter(charge => charge.labels.is_flat)
  wanted = Set.of(flat.map(charge => Labels { ..charge.labels, is_flat: false }))
  charges.filter(charge => wanted.has(charge.labels))
}

// From before rounding was allowed for

// No charge may join or leave a step because it has another trend now.
fn check_none_regrouped(decisions: [Decision], bills: Comparison) {
  for charge in bills.charges {
    former = at_exact_price(charge, bills) else continue
    if trend(former) != trend(charge)
        and first_to_cover(former, decisions) != first_to_cover(charge, decisions) {
      fail Outdated.regrouped(charge)
    }
  }
}

// Returns the charge as it was divided when its earlier cost was taken as exact, or none if that's
// as it is now. The allowance needs usage that grew, and leaves no price effect.
pub fn at_exact_price(charge: Charge, bills: Comparison) -> Charge? {
  if charge.effect(:price) != 0 { return none }
  before = try bills.before.bill.tallies.get(charge.labels)
  after = try bills.after.bill.tallies.get(charge.labels)
  if not (0 < before.usage < after.usage) { return none }

  // Bills for which this is too large used to be refused, so they have no old review.
  at_old_price = try before.converted.mul_div(after.usage, before.usage, :floor)
  at_new_usage = money.to_cents(at_old_price)
  if at_new_usage == charge.at_new_usage { none } else { Charge { ..charge, at_new_usage } }
}

fn first_to_cover(charge: Charge, decisions: [Decision]) -> Size? {
  decisions.find_where(decision => decision.group.covers(charge))
}

// From before case was ignored in all of a currency's letters

fn former_currency_name(spelling: Str) -> Text { spelling.upper_ascii() }

// Returns none if no currency had another name. It does the same if the bills would have been
// refused, since they then have no old review.
fn under_former_currency_names(bills: Comparison) -> Comparison? {
  if not has_renamed_currency(bills.before) and not has_renamed_currency(bills.after) {
    return none
  }

  Comparison(as_formerly_read(bills.before), as_formerly_read(bills.after)) catch _ { none }
}

fn has_renamed_currency(month: Month) -> Bool {
  month.bill.spellings.any((spelling, name) => name != former_currency_name(spelling))
}

fn as_formerly_read(month: Month) -> Month {
  Month { text: month.text, bill: bill.read_rows(month.text, former_currency_name) }
}

pub fn with_new_currency_names(entries: [Entry]) -> List<Entry> {
  entries.map(entry => {
    :decided(decision) = entry else return entry
    labels = decision.group.labels.map(label => {
      if label.dimension is :currency {
        Label { ..label, name: currency_name(label.name) }
      } else {
        label
      }
    })

    Entry.decided(Decision { ..decision, group: Group { ..decision.group, labels } })
  })
}

fn replay(entries: [Entry], charges: [Charge]) -> List<Step> {
  require charges.all(charge => charge.counted == all_effects)

  Review.resume(charges, entries).steps
}

// Each step has to keep its change, and gain no charge. An equal change isn't enough, since a step
// could gain a hidden rise that nets to nothing.
fn check_none_merged(shown: [Step], resumed: [Step]) {
  for at, step in resumed {
    had = Set.of(shown[at].charges.map(charge => {
      Labels { ..charge.labels, currency: currency_name(charge.labels.currency) }
    }))

    if step.totals.change() != shown[at].totals.change()
        or step.charges.any(charge => not had.has(charge.labels)) {
      fail Outdated.merged(shown[at].decision.group)
    }
  }
}
