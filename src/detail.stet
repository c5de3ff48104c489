// What the analyst sees of a group before she decides on it.
import ./charge { Charge, Effect, Totals, totals }
import ./group { Group, trend, weight }
import ./money { Cents }

// An effect can go up on some charges and down on others, so both sides are kept.
pub data Swing { effect: Effect, up: Cents, down: Cents }

pub data Detail {
  totals: Totals,
  swings: List<Swing>,
  largest: Charge,
  // The open charges that have the group's labels but another trend, and so aren't part of it.
  left_out: Totals,
}

// Returns none if the group covers no open charge.
pub fn describe(chosen: Group, open: [Charge]) -> Detail? {
  covered = open.filter(charge => chosen.covers(charge))
  left_out = open.filter(charge => {
    chosen.has_labels_of(charge) and trend(charge) is some(other) and other != chosen.trend
  })

  Detail {
    totals: totals(covered),
    swings: Effect.all.map(effect => swing(effect, covered)),
    largest: try covered.max_by(charge => weight(charge)),
    left_out: totals(left_out),
  }
}

fn swing(effect: Effect, charges: [Charge]) -> Swing {
  Swing {
    effect,
    up: charges.sum(charge => max(charge.effect(effect), 0)),
    down: charges.sum(charge => min(charge.effect(effect), 0)),
  }
}
