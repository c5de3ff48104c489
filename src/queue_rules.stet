// What a queue has to be, and what that means for the analyst. Only claims use these.
part of queue

// The number and the total weight of the charges that a group covers.
pub spec fn count_in(group: Group, charges: [Charge]) -> Int {
  charges.sum(charge => if group.holds(charge) { 1 } else { 0 })
}

pub spec fn weight_in(group: Group, charges: [Charge]) -> Int {
  charges.sum(charge => if group.holds(charge) { weight_of(charge, group.effect()) } else { 0 })
}

pub spec fn Proposal.is_true_of(self, leftovers: [Charge]) -> Bool {
  @count > 0 and @count == count_in(@group, leftovers) and @weight == weight_in(@group, leftovers)
}

pub spec fn is_ranked(proposals: [Proposal]) -> Bool {
  every later in 0..proposals.size {
    every earlier in 0..later {
      (a, b) = (proposals[earlier], proposals[later])
      a.weight > b.weight or (a.weight == b.weight and a.count <= b.count)
    }
  }
}

// True if one of the proposals covers just the open charges that this group does.
pub spec fn is_listed(group: Group, proposals: [Proposal], leftovers: [Charge]) -> Bool {
  any proposal in proposals {
    every charge in leftovers { proposal.group.holds(charge) == group.holds(charge) }
  }
}

// True if the group names a team, a service, a region or several of those, and has an open charge.
pub spec fn is_grouping(group: Group, leftovers: [Charge]) -> Bool {
  group.effect() is none
    and not group.labels.is_empty()
    and (every label in group.labels { label.dimension is :team | :service | :region })
    and any charge in leftovers { group.holds(charge) }
}

pub spec fn is_queue_of(proposals: [Proposal], leftovers: [Charge]) -> Bool {
  is_ranked(proposals)
    and (every proposal in proposals {
      proposal.is_true_of(leftovers) and proposal.group.effect() is none
    })
    and every group: Group {
      if is_grouping(group, leftovers) { is_listed(group, proposals, leftovers) }
    }
}

// Each of the group's open charges is in one part, and no other charge is in any. A part has the
// group's trend, and all of the group's charges that share its labels in these dimensions.
pub spec fn divides(parts: [Proposal], leftovers: [Charge], whole: Group, by: [Dimension]) -> Bool {
  (every part in parts { part.is_part(leftovers, whole, by) }) and every charge in leftovers {
    parts.count(part => part.group.holds(charge)) == if whole.holds(charge) { 1 } else { 0 }
  }
}

pub spec fn Proposal.is_part(self, leftovers: [Charge], whole: Group, by: [Dimension]) -> Bool {
  @is_true_of(leftovers)
    and @group.trend == whole.trend
    and (every dimension in by {
      any label in @group.labels { label.dimension == dimension }
    })
    and every charge in leftovers {
      @group.holds(charge)
        == (whole.holds(charge) and every label in @group.labels {
          not by.has(label.dimension) or has_label(charge, label)
        })
    }
}

pub spec fn is_breakdown_of(
  parts: [Proposal],
  leftovers: [Charge],
  whole: Group,
  by: Dimension,
) -> Bool {
  is_ranked(parts) and divides(parts, leftovers, whole, [by])
}

// A cause has each charge whose effect goes its way, for one team and service if that's usage, one
// service if it's price, and one currency if it's the exchange rate.
pub spec fn Proposal.is_cause_in(self, leftovers: [Charge]) -> Bool {
  whole = Group { trend: @group.trend, labels: [] }
  match @group.effect() {
    some(:usage) => @is_part(leftovers, whole, [:team, :service])
    some(:price) => @is_part(leftovers, whole, [:service])
    some(:exchange) => @is_part(leftovers, whole, [:currency])
    none => false
  }
}

pub spec fn causes_with(causes: [Proposal], charge: Charge, effect: Effect) -> Int {
  causes.count(cause => cause.group.effect() == effect and cause.group.holds(charge))
}

// Every unsettled effect that isn't zero is in just one cause, and no other is in any.
pub spec fn is_causes_of(causes: [Proposal], leftovers: [Charge]) -> Bool {
  is_ranked(causes)
    and (every cause in causes { cause.is_cause_in(leftovers) })
    and every charge in leftovers {
      every effect: Effect {
        causes_with(causes, charge, effect) == if charge.effect(effect) != 0 { 1 } else { 0 }
      }
    }
}

// Whatever else falls, a rise is in the queue. Every group that has it is ranked at least as high
// as the rise alone would be, and isn't shown as a fall.
pub proof fn a_rise_is_presented(proposals: [Proposal], leftovers: [Charge], rise: Charge) {
  require is_queue_of(proposals, leftovers) and leftovers.has(rise) and rise.change() > 0
  claim any proposal in proposals { proposal.group.holds(rise) }
  claim every proposal in proposals {
    if proposal.group.holds(rise) {
      proposal.group.trend != :fall and proposal.weight >= rise.change()
    }
  }

  no_change_is_left_out(proposals, leftovers, rise)
}

// The same goes for any charge with an effect, even if its own other effects cancel that one.
pub proof fn no_change_is_left_out(proposals: [Proposal], leftovers: [Charge], charge: Charge) {
  require is_queue_of(proposals, leftovers)
    and leftovers.has(charge)
    and trend_of(charge, none) is not none
  claim any proposal in proposals { proposal.group.holds(charge) }
  claim every proposal in proposals {
    if proposal.group.holds(charge) { proposal.weight >= weight_of(charge, none) }
  }

  if trend_of(charge, none) is some(its_trend) {
    its_team = Group { trend: its_trend, labels: [label_in(charge, :team)] }
    prove its_team.holds(charge) and is_grouping(its_team, leftovers)
    prove is_listed(its_team, proposals, leftovers)
  }
}

// No group with a team, a service or a region outweighs the first, whatever other labels it has.
pub proof fn the_first_is_largest(proposals: [Proposal], leftovers: [Charge], other: Group) {
  require is_queue_of(proposals, leftovers) and other.effect() is none
  require any label in other.labels { label.dimension is :team | :service | :region }
  claim weight_in(other, leftovers) <= (proposals.first()?.weight else 0)

  if other.labels.first_where(label => label.dimension is :team | :service | :region)
      is some(label) {
    wider = Group { trend: other.trend, labels: [label] }
    prove weight_in(other, leftovers) <= weight_in(wider, leftovers)
  }
}

// Settling a group or a cause takes just its count and its weight out of the open charges.
pub proof fn settling_takes_its_size(settled: Group, leftovers: [Charge]) {
  claim settled.takes(leftovers).size == count_in(settled, leftovers)
  claim settled.takes(leftovers).sum(share => weight_of(share, none))
    == weight_in(settled, leftovers)
  claim if settled.effect() is none {
    leftovers.map(charge => settled.leaves(charge)).sum(charge => weight_of(charge, none))
      == leftovers.sum(charge => weight_of(charge, none)) - weight_in(settled, leftovers)
  }
}
