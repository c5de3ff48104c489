// The state of the interface, and what the analyst can do to it. It knows nothing about the screen.
import ./detail { Detail, describe }
import ./group { weight }
import ./money { Cents }
import ./queue { Proposal }
import ./review { Decision, Review, Verdict }

pub type App {
  pub readonly review: Review,
  pub readonly proposals: List<Proposal> = [],
  pub readonly selected: Size = 0,
  // This describes the selected proposal. It's kept because it takes a pass over the charges.
  pub readonly detail: Detail? = none,
  // The weight of all the charges, and of those that are still open.
  pub readonly full_weight: Cents,
  pub readonly open_weight: Cents = 0,
  // Says what the last key did.
  pub readonly notice: Text = "",
}

pub fn App.new(take review: Review) -> App {
  settled_weight = review.steps.sum(step => step.charges.sum(charge => weight(charge)))
  full_weight = settled_weight + review.open.sum(charge => weight(charge))
  var app = App { review, full_weight }
  app.refresh()
  app
}

// Ranks the open charges again, and selects the largest group.
fn App.refresh(edit self) {
  @open_weight = @review.open.sum(charge => weight(charge))
  @proposals = queue.rank(@review.open)
  @select(0)
}

// This is none once everything is settled.
pub fn App.proposal(self) -> read Proposal? { @proposals.get(@selected) }

pub fn App.select(edit self, row: Size) {
  @selected = row
  @detail = if @proposal() is some(proposal) {
    describe(proposal.group, @review.open)
  } else {
    none
  }
}

pub fn App.settle(edit self, verdict: Verdict) {
  proposal = @proposal() else return
  decision = Decision { group: proposal.group, verdict }
  @review.settle(decision)
  @notice = "{verdict.title()}: {decision.group.title()}"
  @refresh()
}

pub fn App.undo(edit self) {
  reopened = @review.steps.last()?.decision.group else {
    @notice = "There's nothing to undo."
    return
  }

  @review.undo()
  @notice = "Reopened: {reopened.title()}"
  @refresh()
  if @proposals.find_where(proposal => proposal.group == reopened) is some(row) { @select(row) }
}
