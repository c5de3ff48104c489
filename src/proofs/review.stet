// The terms and lemmas behind review.stet's claims.
part of review

// True if `places` has the position in `leftovers` of each of the group's shares, and leaves none
// out.
spec fn are_places(places: [Size], shares: [Charge], group: Group, leftovers: [Charge]) -> Bool {
  places.size == shares.size
    and (every at, place in places {
      place < leftovers.size
        and group.holds(leftovers[place])
        and shares[at] == group.share_of(leftovers[place])
    })
    and every place in 0..leftovers.size {
      not group.holds(leftovers[place]) or any each in places { each == place }
    }
}

// Each effect of each charge is either taken or left.
proof fn nothing_is_lost(group: Group, leftovers: [Charge]) {
  claim every one: Charge {
    every effect: Effect {
      times_counted(group.takes(leftovers), one, effect)
          + times_counted(leftovers.map(charge => group.leaves(charge)), one, effect)
        == times_counted(leftovers, one, effect)
    }
  }

  claim every effect: Effect {
    group.takes(leftovers).sum(share => share.effect(effect))
        + leftovers
          .map(charge => group.leaves(charge))
          .filter(charge => not charge.is_used_up())
          .sum(charge => charge.effect(effect))
      == leftovers.filter(charge => not charge.is_used_up()).sum(charge => charge.effect(effect))
  }
}

spec fn are_apart(a: Effects, b: Effects) -> Bool { a.without(b) == a }

// True if the step was taken from these charges, and none of its effects is open in them.
spec fn Holding.is_out_of(self, leftovers: [Charge]) -> Bool {
  @from.size == leftovers.size and every place, charge in leftovers {
    Charge { ..@from[place], counted: charge.counted } == charge
      and are_apart(@effects(place), charge.counted)
  }
}

spec fn Stage.is_sound(self) -> Bool {
  (every holding in @holdings { holding.is_out_of(@leftovers) }) and every a in 0..@holdings.size {
    every b in 0..@holdings.size {
      a == b or every place in 0..@leftovers.size {
        are_apart(@holdings[a].effects(place), @holdings[b].effects(place))
      }
    }
  }
}

proof fn effects_are_in_one_place(loaded: [Charge], entries: [Entry]) {
  claim replayed(loaded, entries).is_sound()

  if entries.last() is some(entry) {
    earlier = entries[..entries.size - 1]
    effects_are_in_one_place(loaded, earlier)
    match entry {
      :decided(decision) =>
        settling_is_sound(replayed(loaded, earlier), earlier.size, decision.group)
      :reopened(at) => reopening_is_sound(replayed(loaded, earlier), at)
    }
  }
}

proof fn settling_is_sound(stage: Stage, entry: Int, group: Group) {
  require stage.is_sound()
  claim stage.with_step(entry, group).is_sound()
}

proof fn reopening_is_sound(stage: Stage, at: Int) {
  require stage.is_sound()
  claim stage.without_step(at).is_sound()
}

// What's open gains each effect that the step took, and no other.
proof fn all_comes_back(holding: Holding, leftovers: [Charge]) {
  require holding.is_out_of(leftovers)
  claim every one: Charge {
    every effect: Effect {
      times_counted(holding.returned_to(leftovers), one, effect)
        == times_counted(leftovers, one, effect)
          + times_counted(holding.group.takes(holding.from), one, effect)
    }
  }

  claim every effect: Effect {
    holding.returned_to(leftovers)
        .filter(charge => not charge.is_used_up())
        .sum(charge => charge.effect(effect))
      == leftovers.filter(charge => not charge.is_used_up()).sum(charge => charge.effect(effect))
        + holding.group.takes(holding.from).sum(share => share.effect(effect))
  }

  if not leftovers.is_empty() {
    last = leftovers.size - 1
    shorter = Holding { ..holding, from: holding.from[..last] }
    all_comes_back(shorter, leftovers[..last])
    prove holding.returned_to(leftovers)[..last] == shorter.returned_to(leftovers[..last])
  }
}

proof fn reopening_the_last_erases_it(review: Review, at: Int) {
  require 0 <= at < review.steps.size and review.steps[at].entry == review.entries.size - 1
  claim replayed(review.loaded, review.entries).without_step(at)
    == replayed(review.loaded, review.entries[..review.entries.size - 1])

  prove at == review.steps.size - 1
}
