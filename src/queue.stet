// Proposes groups of the open charges, with the largest first.
import ./charge { Charge }
import ./group { Dimension, Group, label_in, main_dimensions, trend, weight }
import ./money { Cents }

// A group, with the number and the total weight of the open charges that it covers.
pub data Proposal { group: Group, count: Size, weight: Cents }

const groupings: List<List<Dimension>> = [
  [:team],
  [:service],
  [:region],
  [:team, :service],
  [:team, :region],
  [:service, :region],
  [:team, :service, :region],
]

// Returns every group of open charges that share a team, a service, a region or several of those.
// Each is listed once, under all the labels that its charges share.
pub fn rank(open: [Charge]) -> List<Proposal> {
  var finest = Map<Group, Proposal>()
  for charge in open {
    single = proposal_for(charge, main_dimensions) else continue
    merge(edit finest, single.group, single)
  }

  var proposals = List<Proposal>()
  for dimensions in groupings {
    var merged = Map<Group, Proposal>()
    for key, part in finest { merge(edit merged, key.keeping(dimensions), part) }

    // If a group's charges share a further label, a finer grouping lists the same charges.
    for key, proposal in merged {
      if proposal.group == key { proposals.push(proposal) }
    }
  }

  largest_first(proposals)
}

// Divides a group's open charges by one dimension. Each of them is in exactly one part.
pub fn split(open: [Charge], whole: Group, by: Dimension) -> List<Proposal> {
  named = Dimension.all.filter(dimension => {
    dimension == by or main_dimensions.has(dimension) or whole.label(dimension) is not none
  })

  var parts = Map<Group, Proposal>()
  for charge in open {
    if not whole.covers(charge) { continue }
    single = proposal_for(charge, named) else panic("a charge in a group has a trend")
    merge(edit parts, single.group.keeping([by]), single)
  }

  largest_first(parts.values())
}

// Returns the dimensions in which a group's open charges differ.
pub fn ways_to_split(open: [Charge], whole: Group) -> List<Dimension> {
  covered = open.filter(charge => whole.covers(charge))
  first = covered.first() else return []
  Dimension.all.filter(dimension => {
    covered.any(charge => label_in(charge, dimension) != label_in(first, dimension))
  })
}

// Chooses the main dimension that puts the most in one part, since that points best at a cause.
// Returns none if the group is down to one charge.
pub fn best_split(open: [Charge], whole: Group) -> Dimension? {
  ways = ways_to_split(open, whole)
  main_ways = ways.filter(way => main_dimensions.has(way))
  if main_ways.is_empty() { return ways.first() }
  main_ways.min_by(way => -split(open, whole, way)[0].weight)
}

// Returns none if the charge has nothing to explain.
fn proposal_for(charge: Charge, dimensions: [Dimension]) -> Proposal? {
  group = Group {
    trend: try trend(charge),
    labels: dimensions.map(dimension => label_in(charge, dimension)),
  }

  Proposal { group, count: 1, weight: weight(charge) }
}

// Adds `part` to the proposal at `key`, which keeps only the labels that all of its parts have.
fn merge(edit proposals: Map<Group, Proposal>, key: Group, part: Proposal) {
  edit whole = proposals.get_or_insert_by(key, () => Proposal { ..part, count: 0, weight: 0 })
  whole.group.labels.retain(label => part.group.labels.has(label))
  whole.count += part.count
  whole.weight += part.weight
}

// Ties go to the group with fewer charges, and then by name, so that the order doesn't depend on
// the order of the rows or on what has been undone.
fn largest_first(take proposals: List<Proposal>) -> List<Proposal> {
  proposals.sort_with((a, b) => {
    if a.weight != b.weight { return a.weight > b.weight }
    if a.count != b.count { return a.count < b.count }
    a.group.sort_key() < b.group.sort_key()
  })

  proposals
}
