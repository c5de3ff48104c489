// The terms and lemmas behind queue.stet's claims.
part of queue

spec fn has_dimensions(group: Group, dimensions: [Dimension]) -> Bool {
  group.labels.size == dimensions.size
    and every at, label in group.labels { label.dimension == dimensions[at] }
}

// True if `part` has the trend and all the labels of `whole`.
spec fn includes(whole: Group, part: Group) -> Bool {
  whole.trend == part.trend and every label in whole.labels { part.labels.has(label) }
}

spec fn is_within(group: Group, dimensions: [Dimension]) -> Bool {
  every label in group.labels { dimensions.has(label.dimension) }
}

spec fn parts_count(group: Group, parts: [Proposal]) -> Int {
  parts.sum(part => if includes(group, part.group) { part.count } else { 0 })
}

spec fn parts_weight(group: Group, parts: [Proposal]) -> Int {
  parts.sum(part => if includes(group, part.group) { part.weight } else { 0 })
}

spec fn is_part_of(part: Proposal, charges: [Charge], named: [Dimension]) -> Bool {
  part.count > 0
    and has_dimensions(part.group, named)
    and any charge in charges { part.group.holds(charge) }
}

// True if the parts can be used in place of the charges, by a group that only names these
// dimensions.
spec fn stands_for(parts: [Proposal], charges: [Charge], named: [Dimension]) -> Bool {
  (every part in parts { is_part_of(part, charges, named) })
    and (every charge in charges {
      trend_of(charge) is none or any part in parts { part.group.holds(charge) }
    })
    and every group: Group {
      if is_within(group, named) {
        parts_count(group, parts) == count_in(group, charges)
          and parts_weight(group, parts) == weight_in(group, charges)
      }
    }
}

proof fn includes_just_if_holds(group: Group, part: Group, charge: Charge, named: [Dimension]) {
  require part.holds(charge) and has_dimensions(part, named) and is_within(group, named)
  claim includes(group, part) == group.holds(charge)

  prove every label in group.labels {
    if has_label(charge, label) { part.labels.has(label) }
  } by {
    if named.find(label.dimension) is some(at) { prove part.labels[at] == label }
  }
}

spec fn is_key_of(key: Group, part: Group, dimensions: [Dimension]) -> Bool {
  key.trend == part.trend
    and key.labels == part.labels.filter(label => dimensions.has(label.dimension))
}

spec fn is_merger(whole: Proposal, key: Group, parts: [Proposal], dimensions: [Dimension]) -> Bool {
  whole.group.trend == key.trend
    and (any part in parts { is_key_of(key, part.group, dimensions) })
    and whole.count
      == parts.sum(part => if is_key_of(key, part.group, dimensions) { part.count } else { 0 })
    and whole.weight
      == parts.sum(part => if is_key_of(key, part.group, dimensions) { part.weight } else { 0 })
    and every label: Label {
      whole.group.labels.has(label) == every part in parts {
        not is_key_of(key, part.group, dimensions) or part.group.labels.has(label)
      }
    }
}

// Two groups that name the same dimensions have the same key just if they agree in its dimensions.
proof fn filters_agree(a: [Label], b: [Label], dimensions: [Dimension]) {
  require a.size == b.size and every at in 0..a.size { a[at].dimension == b[at].dimension }
  require every at in 0..a.size { not dimensions.has(a[at].dimension) or a[at] == b[at] }
  claim a.filter(label => dimensions.has(label.dimension))
    == b.filter(label => dimensions.has(label.dimension))
}

proof fn key_is_shared(
  key: Group,
  a: Group,
  b: Group,
  dimensions: [Dimension],
  named: [Dimension],
  charge: Charge,
) {
  require has_dimensions(a, named) and has_dimensions(b, named) and is_key_of(key, a, dimensions)
  require b.holds(charge)
  claim is_key_of(key, b, dimensions) == includes(key, b)

  if includes(key, b) {
    prove every at in 0..named.size {
      if dimensions.has(named[at]) { a.labels[at] == b.labels[at] }
    } by {
      prove key.labels.has(a.labels[at])
      prove has_label(charge, a.labels[at]) and has_label(charge, b.labels[at])
    }

    filters_agree(a.labels, b.labels, dimensions)
  }
}

// A merged proposal covers the same charges as its key, and has their true size.
proof fn merger_is_true(
  whole: Proposal,
  key: Group,
  parts: [Proposal],
  dimensions: [Dimension],
  charges: [Charge],
  named: [Dimension],
) {
  require stands_for(parts, charges, named) and is_merger(whole, key, parts, dimensions)
  claim is_within(whole.group, named)
  claim every part in parts {
    includes(whole.group, part.group) == is_key_of(key, part.group, dimensions)
  }

  claim every part in parts {
    includes(key, part.group) == is_key_of(key, part.group, dimensions)
  }

  claim whole.is_true_of(charges)

  if parts.first_where(part => is_key_of(key, part.group, dimensions)) is some(first) {
    prove every label in whole.group.labels { first.group.labels.has(label) }
    prove is_within(whole.group, named)
    prove every part in parts {
      includes(key, part.group) == is_key_of(key, part.group, dimensions)
    } by {
      if charges.first_where(charge => part.group.holds(charge)) is some(charge) {
        key_is_shared(key, first.group, part.group, dimensions, named, charge)
      }
    }

    prove every label in key.labels { whole.group.labels.has(label) }
    prove every part in parts {
      includes(whole.group, part.group) == is_key_of(key, part.group, dimensions)
    }

    prove whole.count == parts_count(whole.group, parts)
    prove whole.weight == parts_weight(whole.group, parts)
    prove whole.count > 0
  }
}
