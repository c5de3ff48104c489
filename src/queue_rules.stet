// What a queue has to be, and what that means for the analyst. Only claims use these.
part of queue

// The number and the total weight of the charges that a group covers.
pub spec fn count_in(group: Group, charges: [Charge]) -> Int {
  charges.sum(charge => if group.holds(charge) { 1 } else { 0 })
}

pub spec fn weight_in(group: Group, charges: [Charge]) -> Int {
  charges.sum(charge => if group.holds(charge) { weight_of(charge, none) } else { 0 })
}

pub spec fn Proposal.is_true_of(self, open: [Charge]) -> Bool {
  @count > 0 and @count == count_in(@group, open) and @weight == weight_in(@group, open)
}

pub spec fn is_ranked(proposals: [Proposal]) -> Bool {
  every later in 0..proposals.size {
    every earlier in 0..later {
      (a, b) = (proposals[earlier], proposals[later])
      a.weight > b.weight or (a.weight == b.weight and a.count <= b.count)
    }
  }
}

// True if one of the proposals covers just the open charges that this group does.
pub spec fn is_listed(group: Group, proposals: [Proposal], open: [Charge]) -> Bool {
  any proposal in proposals {
    every charge in open { proposal.group.holds(charge) == group.holds(charge) }
  }
}

// True if the group names a team, a service, a region or several of those, and has an open charge.
pub spec fn is_grouping(group: Group, open: [Charge]) -> Bool {
  not group.labels.is_empty()
    and (every label in group.labels { label.dimension is :team | :service | :region })
    and any charge in open { group.holds(charge) }
}

pub spec fn is_queue_of(proposals: [Proposal], open: [Charge]) -> Bool {
  is_ranked(proposals)
    and (every proposal in proposals { proposal.is_true_of(open) })
    and every group: Group {
      if is_grouping(group, open) { is_listed(group, proposals, open) }
    }
}

// Each of the group's open charges is in one part, and no other charge is in any.
pub spec fn is_breakdown_of(
  parts: [Proposal],
  open: [Charge],
  whole: Group,
  by: Dimension,
) -> Bool {
  is_ranked(parts)
    and (every part in parts {
      part.is_true_of(open) and any label in part.group.labels { label.dimension == by }
    })
    and every charge in open {
      parts.count(part => part.group.holds(charge)) == if whole.holds(charge) { 1 } else { 0 }
    }
}

// Whatever else falls, a rise is in the queue. Every group that has it is ranked at least as high
// as the rise alone would be, and isn't shown as a fall.
pub proof fn a_rise_is_presented(proposals: [Proposal], open: [Charge], rise: Charge) {
  require is_queue_of(proposals, open) and open.has(rise) and rise.change() > 0
  claim any proposal in proposals { proposal.group.holds(rise) }
  claim every proposal in proposals {
    if proposal.group.holds(rise) {
      proposal.group.trend != :fall and proposal.weight >= rise.change()
    }
  }

  no_change_is_left_out(proposals, open, rise)
}

// The same goes for any charge with an effect, even if its own other effects cancel that one.
pub proof fn no_change_is_left_out(proposals: [Proposal], open: [Charge], charge: Charge) {
  require is_queue_of(proposals, open) and open.has(charge) and trend_of(charge, none) is not none
  claim any proposal in proposals { proposal.group.holds(charge) }
  claim every proposal in proposals {
    if proposal.group.holds(charge) { proposal.weight >= weight_of(charge, none) }
  }

  if trend_of(charge, none) is some(its_trend) {
    its_team = Group { trend: its_trend, labels: [label_in(charge, :team)] }
    prove its_team.holds(charge) and is_grouping(its_team, open)
    prove is_listed(its_team, proposals, open)
  }
}

// No group with a team, a service or a region outweighs the first, whatever other labels it has.
pub proof fn the_first_is_largest(proposals: [Proposal], open: [Charge], other: Group) {
  require is_queue_of(proposals, open)
  require any label in other.labels { label.dimension is :team | :service | :region }
  claim weight_in(other, open) <= (proposals.first()?.weight else 0)

  if other.labels.first_where(label => label.dimension is :team | :service | :region)
      is some(label) {
    wider = Group { trend: other.trend, labels: [label] }
    prove weight_in(other, open) <= weight_in(wider, open)
  }
}

// Settling a group takes just its count and its weight out of the open charges.
pub proof fn settling_takes_its_size(settled: Group, open: [Charge]) {
  claim open.filter(charge => settled.holds(charge)).size == count_in(settled, open)
  claim open.filter(charge => not settled.holds(charge)).sum(charge => weight_of(charge, none))
    == open.sum(charge => weight_of(charge, none)) - weight_in(settled, open)
}
