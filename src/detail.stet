// What the analyst sees of a group or a cause before she decides on it.
import ./charge { Charge, Effect, Totals, is_total_of, totals }
import ./group { Group, trend, weight }
import ./money { Cents }

// An effect can go up on some charges and down on others, so both sides are kept.
pub data Swing { effect: Effect, up: Cents, down: Cents }

pub data Detail {
  // What a decision would settle. It's shared, since each frame's record keeps it too.
  charges: Frozen<List<Charge>>,
  totals: Totals,
  swings: List<Swing>,
  largest: Charge,
  // The open charges that have the group's labels but another trend, and so aren't part of it.
  left_out: Totals,
}

pub spec fn Detail.describes(self, chosen: Group, leftovers: [Charge]) -> Bool {
  covered = chosen.takes(leftovers)
  @charges.value == covered
    and is_total_of(@totals, covered)
    and @swings.size == 3
    and @swings[0].is_part(:usage, @totals.usage, covered)
    and @swings[1].is_part(:price, @totals.price, covered)
    and @swings[2].is_part(:exchange, @totals.exchange, covered)
}

spec fn Swing.is_part(self, effect: Effect, net: Int, charges: [Charge]) -> Bool {
  @effect == effect
    and @up + @down == net
    and @up
      == charges.sum(charge => if charge.effect(effect) > 0 { charge.effect(effect) } else { 0 })
}

// Returns none if the group covers no open charge.
pub fn describe(chosen: Group, leftovers: [Charge]) -> Detail? {
  claim (result is none) == every charge in leftovers { not chosen.holds(charge) }
  claim if result is some(detail) { detail.describes(chosen, leftovers) }

  covered = shares(chosen, leftovers, charge => chosen.covers(charge))
  left_out = shares(chosen, leftovers, charge => {
    trend(charge, chosen.effect()) is some(other)
      and other != chosen.trend
      and chosen.has_labels_of(charge)
  })

  Detail {
    totals: totals(covered),
    swings: Effect.all.map(effect => swing(effect, covered)),
    largest: try covered.max_by(charge => weight(charge)),
    left_out: totals(left_out),
    charges: Frozen.of(covered),
  }
}

// Returns the wanted charges, counting only the effects that the group is about.
fn shares(chosen: Group, leftovers: [Charge], is_wanted: fn(Charge) -> Bool) -> List<Charge> {
  leftovers.filter_map(charge => if is_wanted(charge) { chosen.share_of(charge) } else { none })
}

fn swing(effect: Effect, charges: [Charge]) -> Swing {
  claim result.is_part(effect, charges.sum(charge => charge.effect(effect)), charges)

  Swing {
    effect,
    up: charges.sum(charge => max(charge.effect(effect), 0)),
    down: charges.sum(charge => min(charge.effect(effect), 0)),
  }
}
