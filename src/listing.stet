// The groups or causes that are on offer, and the one that's selected.
import ./charge { Charge }
import ./detail { Detail, describe }
import ./group { Dimension, Group, weight, weight_of }
import ./money { Cents }
import ./queue { Proposal, is_breakdown_of, is_causes_of, is_queue_of }

// Which of the two lists the queue shows.
pub table Mode | singular: Str | other: Mode {
  groups       | "group"       | :causes
  causes       | "cause"       | :groups
}

pub data Breakdown { whole: Group, by: Dimension }

pub type Listing {
  pub readonly mode: Mode,
  // Each of these is inside the one before it. If there are any, the proposals are the last one's
  // parts.
  pub readonly breakdowns: List<Breakdown>,
  // They're shared, since each frame's record keeps them too.
  pub readonly proposals: Frozen<List<Proposal>>,
  pub readonly selected: Size = 0,
  // This describes the selected proposal. It's kept because it takes a pass over the charges.
  pub readonly detail: Detail? = none,
  // The weight of all the open charges.
  pub readonly open_weight: Cents,
}

// True if nothing in the listing is out of date.
pub spec fn Listing.is_of(self, leftovers: [Charge]) -> Bool {
  @lists(leftovers)
    and if @proposals.get(@selected) is some(proposal) {
      @detail is some(detail) and detail.describes(proposal.group, leftovers)
    }
}

pub spec fn Listing.lists(self, leftovers: [Charge]) -> Bool {
  @open_weight == leftovers.sum(charge => weight_of(charge, none)) and match @breakdowns.last() {
    some(breakdown) => not @proposals.is_empty()
      and is_breakdown_of(@proposals, leftovers, breakdown.whole, breakdown.by)
    none => if @mode is :causes {
      is_causes_of(@proposals, leftovers)
    } else {
      is_queue_of(@proposals, leftovers)
    }
  }
}

// Ranks the open charges, and selects the largest group or cause.
pub fn Listing.new(leftovers: [Charge], mode: Mode, breakdowns: [Breakdown]) -> Listing {
  claim result.is_of(leftovers) and result.mode == mode and result.selected == 0
  claim result.breakdowns
    == breakdowns.filter(breakdown => leftovers.any(charge => breakdown.whole.holds(charge)))

  // A breakdown closes once all of its parts are settled.
  unfinished =
    breakdowns.filter(breakdown => leftovers.any(charge => breakdown.whole.covers(charge)))
  proposals = match unfinished.last() {
    some(breakdown) => queue.split(leftovers, breakdown.whole, breakdown.by)
    none => if mode is :causes { queue.causes(leftovers) } else { queue.rank(leftovers) }
  }

  var listing = Listing {
    mode: mode,
    breakdowns: unfinished,
    proposals: Frozen.of(proposals),
    open_weight: leftovers.sum(charge => weight(charge)),
  }

  listing.select(0, leftovers)
  listing
}

// This is none once everything is settled.
pub fn Listing.proposal(self) -> read Proposal? { @proposals.get(@selected) }

pub fn Listing.select(edit self, row: Size, leftovers: [Charge]) {
  proved require @lists(leftovers)
  claim @is_of(leftovers) and @selected == row
  claim @proposals == old @proposals and @breakdowns == old @breakdowns and @mode == old @mode

  @selected = row
  @detail = if @proposal() is some(proposal) { describe(proposal.group, leftovers) } else { none }
}

pub fn Listing.select_if_listed(edit self, wanted: Group, leftovers: [Charge]) {
  proved require @is_of(leftovers)
  claim @is_of(leftovers) and @breakdowns == old @breakdowns and @mode == old @mode

  if @proposals.find_where(proposal => proposal.group == wanted) is some(row) {
    @select(row, leftovers)
  }
}
