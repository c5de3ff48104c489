// The state of the interface, and what the analyst can do to it. It knows nothing about the screen.
import io
import unicode
import ./charge { Charge }
import ./detail { Detail, describe }
import ./group { Dimension, Group, weight }
import ./journal { Journal }
import ./money { Cents }
import ./queue { Proposal }
import ./review { Decision, Review, Verdict }

pub data Breakdown { whole: Group, by: Dimension }

// What the analyst is being asked to type.
pub type Question = owner | note(step: Size)

pub type Notice = done(Text) | warning(Text)

pub type App {
  journal: Journal,
  pub readonly review: Review,
  // Each of these is inside the one before it. If there are any, the queue has the last one's
  // parts.
  pub readonly breakdowns: List<Breakdown> = [],
  pub readonly proposals: List<Proposal> = [],
  pub readonly selected: Size = 0,
  // This describes the selected proposal. It's kept because it takes a pass over the charges.
  pub readonly detail: Detail? = none,
  // The weight of all the charges, and of those that are still open.
  pub readonly full_weight: Cents,
  pub readonly open_weight: Cents = 0,
  // The selected row while the bridge is shown. Row 0 is the earlier bill, and the steps follow it.
  pub readonly bridge_row: Size? = none,
  pub readonly question: Question? = none,
  pub answer: Text = "",
  // Says what the last key did.
  pub readonly notice: Notice? = none,
}
  // The decisions on the screen are always the ones that were last saved.
  claim @review.has_decisions(@journal.decisions)

pub fn App.new(take charges: List<Charge>, take journal: Journal) -> App {
  full_weight = charges.sum(charge => weight(charge))
  review = Review.resume(charges, journal.decisions)
  var app = App { journal, review, full_weight }
  app.refresh()
  app
}

// Ranks the open charges again, and selects the largest group.
fn App.refresh(edit self) {
  @open_weight = @review.open.sum(charge => weight(charge))

  // A breakdown closes once all of its parts are settled.
  @breakdowns.retain(breakdown => @review.open.any(charge => breakdown.whole.covers(charge)))
  @proposals = match @breakdowns.last() {
    some(breakdown) => queue.split(@review.open, breakdown.whole, breakdown.by)
    none => queue.rank(@review.open)
  }

  @select(0)
}

fn App.select_if_listed(edit self, wanted: Group) {
  if @proposals.find_where(proposal => proposal.group == wanted) is some(row) { @select(row) }
}

// This is none once everything is settled.
pub fn App.proposal(self) -> read Proposal? { @proposals.get(@selected) }

pub fn App.select(edit self, row: Size) {
  @selected = row
  @detail = if @proposal() is some(proposal) {
    describe(proposal.group, @review.open)
  } else {
    none
  }
}

pub fn App.settle(edit self, verdict: Verdict) {
  proposal = @proposal() else return
  decision = Decision { group: proposal.group, verdict }
  @journal.save(@journal.decisions + [decision]) catch e { return @refuse(e) }
  @review.settle(decision)
  @notice = :done("{verdict.title()}: {decision.group.title()}. Press n to add a note.")
  @refresh()
}

fn App.refuse(edit self, error: io.Error) {
  @notice = :warning(
    if error.reason is :changed {
      "Not done: the review file has changed. Start the program again to load it."
    } else {
      "Not done, since it can't be saved: {error}"
    }
  )
}

pub fn App.undo(edit self) {
  reopened = @review.steps.last()?.decision.group else {
    @notice = :warning("There's nothing to undo.")
    return
  }

  @journal.save(copy @journal.decisions[..@review.steps.size - 1]) catch e { return @refuse(e) }
  @review.undo()
  @notice = :done("Reopened: {reopened.title()}")
  @refresh()
  @select_if_listed(reopened)
}

pub fn App.break_down(edit self) {
  whole = @proposal()?.group else return
  by = queue.best_split(@review.open, whole) else {
    @notice = :warning("That's a single charge, so there's no finer breakdown.")
    return
  }

  @breakdowns.push(Breakdown { whole, by })
  @notice = none
  @refresh()
}

// Divides the same group by the next dimension in which its charges differ.
pub fn App.regroup(edit self) {
  edit breakdown = @breakdowns.last() else return
  others = queue.ways_to_split(@review.open, breakdown.whole).filter(way => way != breakdown.by)
  if others.is_empty() {
    @notice = :warning("These charges don't differ in any other label.")
    return
  }

  breakdown.by = others.first_where(way => Int(way) > Int(breakdown.by)) else others[0]
  @notice = none
  @refresh()
}

pub fn App.close_breakdown(edit self) {
  closed = @breakdowns.pop() else return
  @notice = none
  @refresh()
  @select_if_listed(closed.whole)
}

pub fn App.ask_owner(edit self) {
  @question = :owner
  @answer.clear()
}

// The selected group goes to its team, if it has just one, unless she names someone else.
pub fn App.suggested_owner(self) -> Text {
  proposal = @proposal() else return ""
  proposal.group.label(:team)?.name else ""
}

// Asks for a note on the bridge's selected decision, or from the queue, on the latest one.
pub fn App.ask_note(edit self) {
  step = (@bridge_row else @review.steps.size) - 1
  if step < 0 or step >= @review.steps.size {
    @notice = :warning("A note goes on a decision, so settle a group first, or select one.")
    return
  }

  @question = :note(step)
  @answer = @review.steps[step].decision.note
}

pub fn App.cancel_question(edit self) { @question = none }

pub fn App.submit_answer(edit self) {
  typed = Text(unicode.trim(@answer))
  question = @question else return
  match question {
    :owner => {
      owner = if typed.is_empty() { @suggested_owner() } else { typed }
      if owner.is_empty() { return }
      @settle(:sent_to(owner))
    }
    :note(step) => @set_note(step, typed)
  }

  @question = none
}

fn App.set_note(edit self, step: Size, note: Str) {
  var decisions = @journal.decisions
  decisions[step].note = note
  @journal.save(decisions) catch e { return @refuse(e) }
  @review.set_note(step, note)
  @notice = :done(if note.is_empty() { "The note is blank." } else { "Noted: {note}" })
}

// The bridge opens on the latest decision.
pub fn App.show_bridge(edit self) {
  @bridge_row = @review.steps.size
  @notice = none
}

pub fn App.select_bridge_row(edit self, row: Size) { @bridge_row = row }

pub fn App.show_queue(edit self) {
  @bridge_row = none
  @notice = none
}
