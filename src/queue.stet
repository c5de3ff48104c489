// Proposes groups or causes of the open charges, with the largest first.
part queue_rules, proofs/queue

import ./charge { Charge, Effect }
import ./group {
  Dimension, Group, Label, Trend, cause_dimensions, has_label, label_in, main_dimensions, trend,
  trend_of, weight, weight_of,
}
import ./money { Cents }

// A group, with the number and the total weight of the open charges that it covers.
pub data Proposal { group: Group, count: Size, weight: Cents }

const groupings: List<List<Dimension>> = [
  [:team],
  [:service],
  [:region],
  [:team, :service],
  [:team, :region],
  [:service, :region],
  [:team, :service, :region],
]

// Returns every group of open charges that share a team, a service, a region or several of those.
// Each is listed once, under all the labels that its charges share.
pub fn rank(leftovers: [Charge]) -> List<Proposal> {
  claim is_queue_of(result, leftovers)

  finest = finest_groups(leftovers)
  var proposals = List<Proposal>()
  for at, dimensions in groupings {
    invariant every proposal in proposals {
      proposal.is_true_of(leftovers) and proposal.group.effect() is none
    }

    // Each grouping that's done has all of its groups listed.
    invariant every done in 0..at { lists_all_by(groupings[done], proposals, finest, leftovers) }

    found = groups_by(finest, dimensions, proof_only(leftovers))
    proposals.append(found)
  }

  proof every_grouping_is_listed(proposals, finest, leftovers)
  largest_first(proposals)
}

// Returns a proposal for each trend, team, service and region that an open charge has.
fn finest_groups(leftovers: [Charge]) -> List<Proposal> {
  claim stands_for(result, leftovers, main_dimensions, none)

  var finest = Map<Group, Proposal>()
  for at, charge in leftovers {
    invariant every key, part in finest {
      part.group == key and is_part_of(part, leftovers, main_dimensions, none)
    }

    invariant every group: Group {
      if is_within(group, main_dimensions) and group.effect() is none {
        parts_count(group, finest.values()) == count_in(group, leftovers[..at])
      }
    }

    invariant every group: Group {
      if is_within(group, main_dimensions) and group.effect() is none {
        parts_weight(group, finest.values()) == weight_in(group, leftovers[..at])
      }
    }

    invariant every done in leftovers[..at] {
      trend_of(done, none) is none or any key, _ in finest { key.holds(done) }
    }

    single = proposal_for(charge, main_dimensions, none) else continue
    prove every group: Group {
      if is_within(group, main_dimensions) and group.effect() is none {
        includes(group, single.group) == group.holds(charge)
      }
    } by {
      includes_just_if_holds(group, single.group, charge, main_dimensions)
    }

    merge(edit finest, single.group, single)
  }

  finest.values()
}

// Returns the groups whose charges share a label in each of these dimensions, and in no other. If
// they do share a further label, a finer grouping lists the same charges.
fn groups_by(
  finest: [Proposal],
  dimensions: [Dimension],
  leftovers: ProofOnly<[Charge]>,
) -> List<Proposal> {
  proved require stands_for(finest, leftovers, main_dimensions, none)
  claim every proposal in result {
    proposal.is_true_of(leftovers) and proposal.group.effect() is none
  }

  claim lists_all_by(dimensions, result, finest, leftovers)

  merged = combine(finest, dimensions)
  prove every key, whole in merged {
    whole.is_true_of(leftovers) and whole.group.effect() is none
  } by {
    merger_is_true(whole, key, finest, dimensions, leftovers, main_dimensions, none)
  }

  found = merged.filter_map((_, whole) => {
    if whole.group.labels.all(label => dimensions.has(label.dimension)) { whole } else { none }
  })

  prove every group: Group {
    if shares_just(group, dimensions, finest) { is_listed(group, found, leftovers) }
  } by {
    if finest.first_where(part => includes(group, part.group)) is some(first) {
      if merged.entry_list().first_where(entry => is_key_of(entry.key, first.group, dimensions))
          is some(entry) {
        merger_is_group(entry.value, entry.key, group, first, finest, dimensions, leftovers)
      }
    }
  }

  found
}

// Merges the parts that have the same trend and the same labels in these dimensions.
fn combine(parts: [Proposal], dimensions: [Dimension]) -> Map<Group, Proposal> {
  claim is_combined(result, parts, dimensions)

  var merged = Map<Group, Proposal>()
  for at, part in parts {
    merge_by(edit merged, dimensions, part, proof_only(parts[..at]))
  }

  merged
}

fn merge_by(
  edit merged: Map<Group, Proposal>,
  dimensions: [Dimension],
  part: Proposal,
  earlier: ProofOnly<[Proposal]>,
) {
  proved require is_combined(merged, earlier, dimensions)
  claim is_combined(merged, earlier + [part], dimensions)

  key = part.group.keeping(dimensions)
  spec before = merged
  merge(edit merged, key, part)
  prove every other, whole in merged { is_merger(whole, other, earlier + [part], dimensions) } by {
    merger_grows(before.get(other), whole, other, earlier, part, dimensions)
  }
}

// Returns every cause among the open charges, under all the main labels that its charges share.
pub fn causes(leftovers: [Charge]) -> List<Proposal> {
  claim is_causes_of(result, leftovers)

  var proposals = List<Proposal>()
  for at, its_trend in Trend.all {
    invariant every cause in proposals { cause.is_cause_in(leftovers) }
    invariant every charge in leftovers {
      every effect: Effect {
        causes_with(proposals, charge, effect)
          == if trend_of(charge, effect) is some(its) and Int(its) < at { 1 } else { 0 }
      }
    }

    effect = its_trend.effect else continue
    found = divide(leftovers, Group { trend: its_trend, labels: [] }, cause_dimensions(effect))
    proof parts_are_causes(found, leftovers, its_trend, effect)
    proposals.append(found)
  }

  largest_first(proposals)
}

// Divides a group's open charges by one dimension. Each of them is in exactly one part.
pub fn split(leftovers: [Charge], whole: Group, by: Dimension) -> List<Proposal> {
  claim is_breakdown_of(result, leftovers, whole, by)

  largest_first(divide(leftovers, whole, [by]))
}

fn divide(leftovers: [Charge], whole: Group, by: [Dimension]) -> List<Proposal> {
  claim divides(result, leftovers, whole, by)

  named = Dimension.all.filter(dimension => {
    by.has(dimension) or main_dimensions.has(dimension) or whole.label(dimension) is not none
  })

  only = whole.effect()
  var parts = Map<Group, Proposal>()
  spec var singles: [Proposal] = []
  for at, charge in leftovers {
    // `singles` has a proposal for each of the group's charges so far, and `parts` merges them.
    invariant is_combined(parts, singles, by)

    // So between them, the singles have just the count and the weight of those charges.
    invariant stands_for(singles, leftovers[..at].filter(done => whole.holds(done)), named, only)

    if not whole.covers(charge) { continue }
    single = proposal_for(charge, named, only) else panic("a charge in a group has a trend")
    proof one_more_single(
      singles,
      leftovers[..at].filter(done => whole.holds(done)),
      single,
      charge,
      named,
      only,
    )
    merge_by(edit parts, by, single, proof_only(singles))
    spec singles = singles + [single]
  }

  prove is_within(whole, named) and every dimension in by { named.has(dimension) }
  proof parts_divide(parts, singles, leftovers, whole, by, named)
  parts.values()
}

// Returns the dimensions in which a group's open charges differ.
pub fn ways_to_split(leftovers: [Charge], whole: Group) -> List<Dimension> {
  covered = leftovers.filter(charge => whole.covers(charge))
  first = covered.first() else return []
  Dimension.all.filter(dimension => {
    covered.any(charge => label_in(charge, dimension) != label_in(first, dimension))
  })
}

// Chooses the main dimension that puts the most in one part, since that points best at a cause.
// Returns none if the group is down to one charge.
pub fn best_split(leftovers: [Charge], whole: Group) -> Dimension? {
  ways = ways_to_split(leftovers, whole)
  main_ways = ways.filter(way => main_dimensions.has(way))
  if main_ways.is_empty() { return ways.first() }
  main_ways.min_by(way => -split(leftovers, whole, way)[0].weight)
}

// Returns none if the charge has nothing to explain.
fn proposal_for(charge: Charge, dimensions: [Dimension], only: Effect?) -> Proposal? {
  claim (result is none) == (trend_of(charge, only) is none)
  claim if result is some(single) {
    single.count == 1
      and single.weight == weight_of(charge, only)
      and single.group.effect() == only
      and single.group.holds(charge)
      and has_dimensions(single.group, dimensions)
  }

  group = Group {
    trend: try trend(charge, only),
    labels: dimensions.map(dimension => label_in(charge, dimension)),
  }

  Proposal { group, count: 1, weight: weight(charge, only) }
}

// Adds `part` to the proposal at `key`, which keeps only the labels that all of its parts have.
fn merge(edit proposals: Map<Group, Proposal>, key: Group, part: Proposal) {
  edit whole = proposals.get_or_insert_by(key, () => Proposal { ..part, count: 0, weight: 0 })
  whole.group.labels.retain(label => part.group.labels.has(label))
  whole.count += part.count
  whole.weight += part.weight
}

// Ties go to the group with fewer charges, and then by trend and name, so that the order doesn't
// depend on the order of the rows or on what has been undone.
fn largest_first(take proposals: List<Proposal>) -> List<Proposal> {
  claim is_ranked(result) and is_permutation(result, old proposals)

  proposals.sort_with((a, b) => {
    if a.weight != b.weight { return a.weight > b.weight }
    if a.count != b.count { return a.count < b.count }
    a.group.sort_key() < b.group.sort_key()
  })

  proposals
}
