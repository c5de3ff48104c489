// The terms and lemmas behind review.stet's claims.
part of review

// True if `places` has the position in `open` of each of the group's shares, and leaves none out.
spec fn are_places(places: [Size], shares: [Charge], group: Group, open: [Charge]) -> Bool {
  places.size == shares.size
    and (every at, place in places {
      place < open.size and group.holds(open[place]) and shares[at] == group.share_of(open[place])
    })
    and every place in 0..open.size {
      not group.holds(open[place]) or any each in places { each == place }
    }
}

// Each effect of each charge is either taken or left.
proof fn nothing_is_lost(group: Group, open: [Charge]) {
  claim every one: Charge {
    every effect: Effect {
      times_counted(group.takes(open), one, effect)
          + times_counted(open.map(charge => group.leaves(charge)), one, effect)
        == times_counted(open, one, effect)
    }
  }

  claim every effect: Effect {
    group.takes(open).sum(share => share.effect(effect))
        + open
          .map(charge => group.leaves(charge))
          .filter(charge => not charge.is_used_up())
          .sum(charge => charge.effect(effect))
      == open.filter(charge => not charge.is_used_up()).sum(charge => charge.effect(effect))
  }
}

proof fn same_history(a: Review, b: Review, last: Int) {
  require a.loaded == b.loaded and a.steps.size == b.steps.size and 0 <= last <= a.steps.size
  require every at, step in a.steps { step.decision.group == b.steps[at].decision.group }
  claim every at in 0..=last { a.history[at] == b.history[at] }

  if last > 0 { same_history(a, b, last - 1) }
}
