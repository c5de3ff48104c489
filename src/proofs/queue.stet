// The terms and lemmas behind queue.stet's claims.
//
// The code works on parts, each of which stands for the charges that have all the same labels. A
// group includes a part just if it holds those charges, so a sum over parts is a sum over charges.
// The parts go by the trend of all that a charge counts, or by that of `only` one effect.
part of queue

spec fn has_dimensions(group: Group, dimensions: [Dimension]) -> Bool {
  group.labels.size == dimensions.size
    and every at, label in group.labels { label.dimension == dimensions[at] }
}

// True if `part` has the trend and all the labels of `whole`.
spec fn includes(whole: Group, part: Group) -> Bool {
  whole.trend == part.trend and every label in whole.labels { part.labels.has(label) }
}

spec fn is_within(group: Group, dimensions: [Dimension]) -> Bool {
  every label in group.labels { dimensions.has(label.dimension) }
}

spec fn parts_count(group: Group, parts: [Proposal]) -> Int {
  parts.sum(part => if includes(group, part.group) { part.count } else { 0 })
}

spec fn parts_weight(group: Group, parts: [Proposal]) -> Int {
  parts.sum(part => if includes(group, part.group) { part.weight } else { 0 })
}

spec fn is_part_of(part: Proposal, charges: [Charge], named: [Dimension], only: Effect?) -> Bool {
  part.count > 0
    and part.group.effect() == only
    and has_dimensions(part.group, named)
    and any charge in charges { part.group.holds(charge) }
}

// True if the parts can be used in place of the charges, by a group that only names these
// dimensions.
spec fn stands_for(
  parts: [Proposal],
  charges: [Charge],
  named: [Dimension],
  only: Effect?,
) -> Bool {
  (every part in parts { is_part_of(part, charges, named, only) })
    and (every charge in charges {
      trend_of(charge, only) is none or any part in parts { part.group.holds(charge) }
    })
    and every group: Group {
      if is_within(group, named) and group.effect() == only {
        parts_count(group, parts) == count_in(group, charges)
          and parts_weight(group, parts) == weight_in(group, charges)
      }
    }
}

proof fn includes_just_if_holds(group: Group, part: Group, charge: Charge, named: [Dimension]) {
  require part.holds(charge) and has_dimensions(part, named) and is_within(group, named)
  require group.effect() == part.effect()
  claim includes(group, part) == group.holds(charge)
}

spec fn is_key_of(key: Group, part: Group, dimensions: [Dimension]) -> Bool {
  key.trend == part.trend
    and key.labels == part.labels.filter(label => dimensions.has(label.dimension))
}

// True if `whole` adds up the parts that have this key, and has just the labels that they all have.
spec fn is_merger(whole: Proposal, key: Group, parts: [Proposal], dimensions: [Dimension]) -> Bool {
  whole.group.trend == key.trend
    and (any part in parts { is_key_of(key, part.group, dimensions) })
    and whole.count
      == parts.sum(part => if is_key_of(key, part.group, dimensions) { part.count } else { 0 })
    and whole.weight
      == parts.sum(part => if is_key_of(key, part.group, dimensions) { part.weight } else { 0 })
    and every label: Label {
      whole.group.labels.has(label) == every part in parts {
        not is_key_of(key, part.group, dimensions) or part.group.labels.has(label)
      }
    }
}

spec fn is_combined(
  merged: Map<Group, Proposal>,
  parts: [Proposal],
  dimensions: [Dimension],
) -> Bool {
  (every key, whole in merged { is_merger(whole, key, parts, dimensions) })
    and every part in parts {
      any key, _ in merged { is_key_of(key, part.group, dimensions) }
    }
}

proof fn merger_grows(
  was: Proposal?,
  now: Proposal,
  key: Group,
  earlier: [Proposal],
  part: Proposal,
  dimensions: [Dimension],
) {
  require match was {
    some(whole) => is_merger(whole, key, earlier, dimensions)
    none => every done in earlier { not is_key_of(key, done.group, dimensions) }
  }

  require if not is_key_of(key, part.group, dimensions) {
    was == now
  } else if was is some(whole) {
    now.count == whole.count + part.count
      and now.weight == whole.weight + part.weight
      and now.group.trend == whole.group.trend
      and now.group.labels == whole.group.labels.filter(label => part.group.labels.has(label))
  } else {
    now == part
  }

  claim is_merger(now, key, earlier + [part], dimensions)
}

// Two groups that name the same dimensions have the same key just if they agree in its dimensions.
proof fn filters_agree(a: [Label], b: [Label], dimensions: [Dimension]) {
  require a.size == b.size and every at in 0..a.size { a[at].dimension == b[at].dimension }
  require every at in 0..a.size { not dimensions.has(a[at].dimension) or a[at] == b[at] }
  claim a.filter(label => dimensions.has(label.dimension))
    == b.filter(label => dimensions.has(label.dimension))
}

proof fn key_is_shared(
  key: Group,
  a: Group,
  b: Group,
  dimensions: [Dimension],
  named: [Dimension],
  charge: Charge,
) {
  require has_dimensions(a, named) and has_dimensions(b, named) and is_key_of(key, a, dimensions)
  require b.holds(charge)
  claim is_key_of(key, b, dimensions) == includes(key, b)

  if includes(key, b) { filters_agree(a.labels, b.labels, dimensions) }
}

// A merged proposal covers the same charges as its key, and has their true size.
proof fn merger_is_true(
  whole: Proposal,
  key: Group,
  parts: [Proposal],
  dimensions: [Dimension],
  charges: [Charge],
  named: [Dimension],
  only: Effect?,
) {
  require stands_for(parts, charges, named, only) and is_merger(whole, key, parts, dimensions)
  claim is_within(whole.group, named) and whole.group.effect() == only
  claim every part in parts {
    includes(whole.group, part.group) == is_key_of(key, part.group, dimensions)
  }

  claim every part in parts {
    includes(key, part.group) == is_key_of(key, part.group, dimensions)
  }

  claim whole.is_true_of(charges)

  if parts.first_where(part => is_key_of(key, part.group, dimensions)) is some(first) {
    prove every label in whole.group.labels { first.group.labels.has(label) }
    prove every part in parts {
      includes(key, part.group) == is_key_of(key, part.group, dimensions)
    } by {
      if charges.first_where(charge => part.group.holds(charge)) is some(charge) {
        key_is_shared(key, first.group, part.group, dimensions, named, charge)
      }
    }
  }
}

// True if the group's parts all have the same label in this dimension.
spec fn shares(group: Group, dimension: Dimension, parts: [Proposal]) -> Bool {
  opaque

  any label: Label {
    label.dimension == dimension and every part in parts {
      not includes(group, part.group) or part.group.labels.has(label)
    }
  }
}

// True if the group has parts, and these are just the main dimensions in which they all agree.
spec fn shares_just(group: Group, dimensions: [Dimension], parts: [Proposal]) -> Bool {
  is_within(group, main_dimensions)
    and (any part in parts { includes(group, part.group) })
    and every dimension in main_dimensions {
      dimensions.has(dimension) == shares(group, dimension, parts)
    }
}

spec fn lists_all_by(
  dimensions: [Dimension],
  proposals: [Proposal],
  parts: [Proposal],
  leftovers: [Charge],
) -> Bool {
  opaque

  every group: Group {
    if shares_just(group, dimensions, parts) { is_listed(group, proposals, leftovers) }
  }
}

// If a group's parts agree in just these dimensions, their merger is kept, and covers what it does.
proof fn merger_is_group(
  whole: Proposal,
  key: Group,
  group: Group,
  first: Proposal,
  parts: [Proposal],
  dimensions: [Dimension],
  leftovers: [Charge],
) {
  require stands_for(parts, leftovers, main_dimensions, none)
    and is_merger(whole, key, parts, dimensions)
  require shares_just(group, dimensions, parts)
  require parts.has(first)
    and includes(group, first.group)
    and is_key_of(key, first.group, dimensions)
  claim is_within(whole.group, dimensions)
  claim every charge in leftovers { whole.group.holds(charge) == group.holds(charge) }

  merger_is_true(whole, key, parts, dimensions, leftovers, main_dimensions, none)
  prove every label in first.group.labels {
    dimensions.has(label.dimension) == every part in parts {
      not includes(group, part.group) or part.group.labels.has(label)
    }
  } by {
    shares_label(group, label, first, parts)
  }

  prove every part in parts { includes(key, part.group) == includes(group, part.group) }
  prove every charge in leftovers { whole.group.holds(charge) == group.holds(charge) } by {
    if parts.first_where(part => part.group.holds(charge)) is some(part) {
      includes_just_if_holds(group, part.group, charge, main_dimensions)
    }
  }
}

proof fn shares_label(group: Group, label: Label, first: Proposal, parts: [Proposal]) {
  require parts.has(first) and includes(group, first.group) and first.group.labels.has(label)
  require has_dimensions(first.group, main_dimensions)
  claim shares(group, label.dimension, parts) == every part in parts {
    not includes(group, part.group) or part.group.labels.has(label)
  }
}

// Whichever dimensions a group's parts agree in, they're one of the groupings.
proof fn some_grouping_lists(
  group: Group,
  proposals: [Proposal],
  parts: [Proposal],
  leftovers: [Charge],
) {
  require stands_for(parts, leftovers, main_dimensions, none) and is_grouping(group, leftovers)
  require every at in 0..groupings.size { lists_all_by(groupings[at], proposals, parts, leftovers) }
  claim is_listed(group, proposals, leftovers)

  prove shares(group, group.labels[0].dimension, parts)
}

proof fn every_grouping_is_listed(proposals: [Proposal], parts: [Proposal], leftovers: [Charge]) {
  require stands_for(parts, leftovers, main_dimensions, none)
  require every at in 0..groupings.size { lists_all_by(groupings[at], proposals, parts, leftovers) }
  claim every group: Group {
    if is_grouping(group, leftovers) { is_listed(group, proposals, leftovers) }
  } by {
    some_grouping_lists(group, proposals, parts, leftovers)
  }
}

proof fn one_more_single(
  singles: [Proposal],
  charges: [Charge],
  single: Proposal,
  charge: Charge,
  named: [Dimension],
  only: Effect?,
) {
  require single.group.effect() == only
  require stands_for(singles, charges, named, only) and has_dimensions(single.group, named)
  require single.count == 1
    and single.weight == weight_of(charge, only)
    and single.group.holds(charge)
  claim stands_for(singles + [single], charges + [charge], named, only)

  prove every other: Group {
    if is_within(other, named) and other.effect() == only {
      includes(other, single.group) == other.holds(charge)
    }
  }
}

proof fn parts_divide(
  parts: Map<Group, Proposal>,
  singles: [Proposal],
  leftovers: [Charge],
  whole: Group,
  by: [Dimension],
  named: [Dimension],
) {
  require is_combined(parts, singles, by) and is_within(whole, named)
  require every dimension in by { named.has(dimension) }
  require stands_for(
    singles,
    leftovers.filter(charge => whole.holds(charge)),
    named,
    whole.effect(),
  )
  claim every part in parts.values() { part.is_part(leftovers, whole, by) }

  claim every charge in leftovers {
    parts.values().count(part => part.group.holds(charge))
      == if whole.holds(charge) { 1 } else { 0 }
  }

  covered = leftovers.filter(charge => whole.holds(charge))
  prove every single in singles { includes(whole, single.group) } by {
    if covered.first_where(charge => single.group.holds(charge)) is some(charge) {
      includes_just_if_holds(whole, single.group, charge, named)
    }
  }

  prove every key, part in parts {
    includes(whole, part.group) and part.is_part(leftovers, whole, by)
  } by {
    merger_is_true(part, key, singles, by, covered, named, whole.effect())
    prove includes(whole, part.group)
    prove count_in(part.group, covered) == count_in(part.group, leftovers)
    prove weight_in(part.group, covered) == weight_in(part.group, leftovers)
    if singles.first_where(single => is_key_of(key, single.group, by)) is some(first) {
      merger_has_key(part, key, first, singles, by, named)
      prove every charge in leftovers {
        if whole.holds(charge) and key.holds(charge) { part.group.holds(charge) }
      } by {
        prove covered.has(charge)
        if singles.first_where(single => single.group.holds(charge)) is some(single) {
          includes_just_if_holds(key, single.group, charge, named)
          includes_just_if_holds(part.group, single.group, charge, named)
        }
      }
    }
  }

  prove every charge in leftovers {
    parts.values().count(part => part.group.holds(charge))
      == if whole.holds(charge) { 1 } else { 0 }
  } by {
    if whole.holds(charge) {
      prove covered.has(charge)
      if singles.first_where(single => single.group.holds(charge)) is some(single) {
        prove every key, part in parts {
          part.group.holds(charge) == is_key_of(key, single.group, by)
        } by {
          merger_is_true(part, key, singles, by, covered, named, whole.effect())
          includes_just_if_holds(part.group, single.group, charge, named)
        }

        just_one_key(parts.entry_list(), single.group, charge, by)
      }
    } else {
      prove every part in parts.values() { not part.group.holds(charge) }
    }
  }
}

// A merger keeps its key's labels, and so has one in each dimension that it was merged by.
proof fn merger_has_key(
  whole: Proposal,
  key: Group,
  first: Proposal,
  parts: [Proposal],
  by: [Dimension],
  named: [Dimension],
) {
  require is_merger(whole, key, parts, by) and parts.has(first) and is_key_of(key, first.group, by)
  require has_dimensions(first.group, named) and every dimension in by { named.has(dimension) }
  claim includes(key, whole.group) and is_within(key, by) and is_within(key, named)
  claim every dimension in by {
    any label in whole.group.labels { label.dimension == dimension }
  }
}

proof fn just_one_key(
  entries: [MapEntry<Group, Proposal>],
  single: Group,
  charge: Charge,
  by: [Dimension],
) {
  require every i in 0..entries.size {
    every j in 0..i { entries[i].key != entries[j].key }
  }

  require every entry in entries {
    entry.value.group.holds(charge) == is_key_of(entry.key, single, by)
  }

  claim entries.count(entry => entry.value.group.holds(charge))
    == if entries.any(entry => is_key_of(entry.key, single, by)) { 1 } else { 0 }
}

proof fn parts_are_causes(parts: [Proposal], leftovers: [Charge], going: Trend, effect: Effect) {
  require going.effect == effect
  require divides(parts, leftovers, Group { trend: going, labels: [] }, cause_dimensions(effect))
  claim every part in parts { part.is_cause_in(leftovers) }
  claim every charge in leftovers {
    every other: Effect {
      causes_with(parts, charge, other) == if trend_of(charge, other) == going { 1 } else { 0 }
    }
  }
}
