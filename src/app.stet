// The state of a session, and what the analyst can do to it. It knows nothing about keys, lines or
// frames, and is only told which group and which warning she had seen.
import io
import unicode
import ./bridge
import ./charge { Charge, all_effects }
import ./group { Label, weight, weight_of }
import ./journal { Journal }
import ./listing { Breakdown, Listing }
import ./money { Cents }
import ./queue { Proposal }
import ./review { Decision, Review, Verdict }
import ./stop { Mishap, Stop }

// Which screen is up. The queue keeps its selection in the listing, even while it's out of sight.
pub type Page = queue | bridge(selected: Size)

// What the analyst is being asked to type.
pub type Question = owner | note(step: Size)

pub type Notice = done(Text) | warning(Text)

// A group or a cause, and just what it would settle. Its count and its weight wouldn't tell, since
// undoing a cause can change a group's effects, or swap its charges, and leave both as they were.
pub data Selection { proposal: Proposal, charges: Frozen<List<Charge>> }

// What she had in front of her when she pressed a key.
pub data Seen { selected: Selection? = none, stop: Stop? = none }

pub type App {
  journal: Journal,
  pub readonly review: Review,
  pub readonly listing: Listing,
  // The weight of all the charges, whether or not they're settled.
  pub readonly full_weight: Cents,
  pub readonly page: Page = :queue,
  pub readonly question: Question? = none,
  pub answer: Text = "",
  // Says what the last key did.
  pub readonly notice: Notice? = none,
  // This is for the key that's being handled.
  pub readonly seen: Seen = Seen {},
  pub readonly stop: Stop? = none,
  stop_count: Size = 0,
}
  // The decisions on the screen are always the ones that were last saved.
  claim @review.entries == @journal.entries

  // The groups and the figures on offer are always those of the charges that are open now.
  claim @listing.is_of(@review.leftovers)

  // The charges are always those that were loaded, and looking around decides nothing.
  claim every method { @review.loaded == old @review.loaded }
  claim every method except [settle, undo, set_note, submit_answer] { @review == old @review }

  // Whatever settles a group, it was the selected one on the screen when the key was pressed.
  claim every method except [expect_keys] { @seen == old @seen }
  claim every method {
    if @review.steps.size > (old @review.steps).size {
      @seen.selected is some(shown)
        and @review.steps.last() is some(step)
        and step.decision.group == shown.proposal.group
        and step.charges == shown.charges.value
        and step.charges.size == shown.proposal.count
        and step.charges.sum(share => weight_of(share, none)) == shown.proposal.weight
        and if shown.proposal.group.effect() is none {
          @listing.open_weight == old @listing.open_weight - shown.proposal.weight
        }
    }
  }

  // Once it has stopped, nothing changes her review, and the warning stays until she clears it.
  claim every method {
    if old @stop is not none { @review == old @review }
  }
  claim every method except [go_on] {
    if old @stop is not none { @stop == old @stop }
  }

  // Whatever fails to save, it stops, and that's the reason that it gives.
  claim every method {
    if Journal.save failed _ { @stop?.mishap is some(:not_saved(_)) }
  }

  // No two stops have the same number.
  claim every method {
    @stop_count >= old @stop_count
      and if @stop is some(stop) and @stop != old @stop {
        old @stop_count < stop.number <= @stop_count
      }
  }

  // The queue only gives way to a breakdown that she asks for.
  claim every method except [break_down] {
    @listing.breakdowns.size <= (old @listing.breakdowns).size
  }

  // She stays in the list that she chose, whatever she settles or undoes.
  claim every method except [switch_list] { @listing.mode == old @listing.mode }

// True if there's one more step than `earlier` had, and it's the group that was selected there,
// with the figures that described it.
spec fn App.has_settled(self, earlier: App) -> Bool {
  earlier.listing.proposals.get(earlier.listing.selected) is some(proposal)
    and earlier.listing.detail is some(detail)
    and @review.steps.last() is some(step)
    and @review.steps == earlier.review.steps + [step]
    and step.decision.group == proposal.group
    and step.decision.note == ""
    and step.totals == detail.totals
    and step.charges.size == proposal.count
    and step.charges.sum(share => weight_of(share, none)) == proposal.weight
    and if proposal.group.effect() is none {
      @listing.open_weight == earlier.listing.open_weight - proposal.weight
    }
}

pub fn App.new(take charges: List<Charge>, take journal: Journal) -> App {
  proved require every charge in charges { charge.counted == all_effects }
  claim result.review.loaded == charges and result.review.entries == journal.entries
  claim result.listing.mode is :groups
  claim result.listing.breakdowns.is_empty() and result.listing.selected == 0
  claim result.seen.selected is none

  full_weight = charges.sum(charge => weight(charge))
  review = Review.resume(charges, journal.entries)
  App { journal, listing: Listing(review.leftovers, :groups, []), review, full_weight }
}

// This is none once everything is settled.
pub fn App.proposal(self) -> read Proposal? { @listing.proposal() }

// This is in whichever list is shown.
pub fn App.selected_row(self) -> Size {
  match @page {
    :queue => @listing.selected
    :bridge(selected) => selected
  }
}

pub fn App.select(edit self, row: Size) {
  claim @listing.proposals == old @listing.proposals
  claim if old @page is :queue { @listing.selected == row } else { @page == :bridge(row) }

  match @page {
    :queue => @listing.select(row, @review.leftovers)
    :bridge(_) => @page = :bridge(row)
  }
}

// Goes from the groups to the causes, or back.
pub fn App.switch_list(edit self) {
  claim @listing.mode != old @listing.mode
  claim @listing.breakdowns.is_empty() and @listing.selected == 0

  @notice = none
  @listing = Listing(@review.leftovers, @listing.mode.other, [])
}

fn App.selection(self) -> Selection? {
  Selection { proposal: try @proposal(), charges: try @listing.detail?.charges }
}

// Returns what she would see if it were drawn now.
pub fn App.on_show(self) -> Seen {
  Seen { selected: if @page is :queue { @selection() } else { none }, stop: @stop }
}

// Says what was on the screen when the keys that come next were pressed.
pub fn App.expect_keys(edit self, take seen: Seen) {
  claim @seen == seen

  @seen = seen
}

pub fn App.stop_for(edit self, take mishap: Mishap) {
  claim if old @stop is none { @stop?.mishap == mishap }

  if @stop is not none { return }
  @stop_count += 1
  @stop = Stop { number: @stop_count, mishap }
}

pub fn App.go_on(edit self) {
  // The warning is cleared just if it was on the screen when the key was pressed.
  claim @stop == if @seen.stop == old @stop { none } else { old @stop }
  claim identical(self, App { ..old self, stop: @stop })

  if @seen.stop == @stop { @stop = none }
}

// True if a group is selected, and it was on the screen that way when the key was pressed.
spec fn App.was_shown(self) -> Bool {
  @seen.selected is some(shown)
    and @listing.proposals.get(@listing.selected) == shown.proposal
    and shown.charges.value == shown.proposal.group.takes(@review.leftovers)
}

pub fn App.settle(edit self, verdict: Verdict) {
  // The selected group is settled if she had seen it, unless that can't be saved.
  claim if old @stop is none and (old @listing).proposal() is not none {
    if (old self).was_shown() {
      Journal.save called
    } else {
      Journal.save never called and @stop?.mishap == :unseen_group
    }
  }

  claim if Journal.save returned _ {
    @has_settled(old self) and @review.steps.last()?.decision.verdict == verdict
  } else {
    @review == old @review
  }

  if @stop is not none { return }
  proposal = @proposal() else return
  has_seen_it = @selection() is some(selection) and @seen.selected == selection
  if not has_seen_it { return @stop_for(:unseen_group) }
  decision = Decision { group: proposal.group, verdict }
  @journal.save(@review.entries + [:decided(decision)]) catch e { return @stop_for_failed_save(e) }
  proof queue.settling_takes_its_size(decision.group, @review.leftovers)
  @review.settle(decision)
  @notice = :done("{verdict.title()}: {decision.group.title()}. Press n to add a note.")
  @listing = Listing(@review.leftovers, @listing.mode, @listing.breakdowns)
}

fn App.stop_for_failed_save(edit self, error: io.Error) {
  @notice = none
  @stop_for(
    :not_saved(
      if error.reason is :changed {
        "Not done: the review file has changed. Start the program again to load it."
      } else if @matches_file() {
        "Not done, since it can't be saved: {error}"
      } else {
        // Putting the old file back could fail too, or erase the same decision by another session.
        "That may or may not have been saved, so start the program again to see: {error}"
      }
    )
  )
}

pub fn App.has_file(self) -> Bool { @journal.has_file() }

pub fn App.matches_file(self) -> Bool { @journal.matches_file() }

// Returns the bridge's selected step, or from the queue, the latest one.
fn App.chosen_step(self) -> Size? {
  step_count = @review.steps.size
  row = if @page is :bridge(selected) { selected } else { bridge.latest_row(step_count) }
  if bridge.place_of(row, step_count) is :step(step) { step } else { none }
}

spec fn App.has_chosen(self, step: Int) -> Bool {
  0 <= step < @review.steps.size
    and (@page == :bridge(step + 1) or (@page is :queue and step == @review.steps.size - 1))
}

pub fn App.undo(edit self) {
  // Just the chosen step is taken back, unless that can't be saved.
  claim (Journal.save called)
    == (old @stop is none and any at in 0..(old @review.steps).size { (old self).has_chosen(at) })
  claim if Journal.save returned _ {
    every at in 0..(old @review.steps).size {
      if (old self).has_chosen(at) { @review.has_reopened(old @review, at) }
    }
  } else {
    @review == old @review
      and @page == old @page
      and (@stop is not none or @notice is some(:warning(_)))
  }

  // The bridge then selects the step that followed it, or else the row above.
  claim if Journal.save returned _ {
    match old @page {
      :bridge(row) => @page == :bridge(if row < (old @review.steps).size { row } else { row - 1 })
      :queue => @page is :queue
    }
  }

  if @stop is not none { return }
  step = @chosen_step() else {
    @notice = :warning(
      if @review.steps.is_empty() { "There's nothing to undo." } else { "To undo, select a step." }
    )
    return
  }

  reopened = @review.steps[step].decision.group
  @journal.save(@review.entries_after_reopening(step)) catch e { return @stop_for_failed_save(e) }
  @review.reopen(step)
  if @page is :bridge(row) {
    @page = :bridge(min(row, bridge.latest_row(@review.steps.size)))
  }

  @notice = :done("Reopened: {reopened.title()}")
  @listing = Listing(@review.leftovers, @listing.mode, @listing.breakdowns)
  @listing.select_if_listed(reopened, @review.leftovers)
}

pub fn App.break_down(edit self) {
  // What's broken down is the selected group.
  claim @listing == old @listing
    or (@listing.breakdowns.last() is some(opened)
      and (old @listing).proposal()?.group == opened.whole)

  whole = @proposal()?.group else return
  by = queue.best_split(@review.leftovers, whole) else {
    @notice = :warning("That's a single charge, so there's no finer breakdown.")
    return
  }

  @notice = none
  @listing =
    Listing(@review.leftovers, @listing.mode, @listing.breakdowns + [Breakdown { whole, by }])
}

// Divides the same group by the next dimension in which its charges differ.
pub fn App.regroup(edit self) {
  claim @listing.breakdowns.last()?.whole == (old @listing.breakdowns).last()?.whole

  var breakdowns = copy @listing.breakdowns
  edit breakdown = breakdowns.last() else return
  others =
    queue.ways_to_split(@review.leftovers, breakdown.whole).filter(way => way != breakdown.by)
  if others.is_empty() {
    @notice = :warning("These charges don't differ in any other label.")
    return
  }

  breakdown.by = others.first_where(way => Int(way) > Int(breakdown.by)) else others[0]
  @notice = none
  @listing = Listing(@review.leftovers, @listing.mode, breakdowns)
}

pub fn App.close_breakdown(edit self) {
  // So she can always get back to the whole queue.
  claim @listing.breakdowns.size <= max((old @listing.breakdowns).size - 1, 0)

  var breakdowns = copy @listing.breakdowns
  closed = breakdowns.pop() else return
  @notice = none
  @listing = Listing(@review.leftovers, @listing.mode, breakdowns)
  @listing.select_if_listed(closed.whole, @review.leftovers)
}

pub fn App.ask_owner(edit self) {
  @question = :owner
  @answer.clear()
}

// The selected group goes to its team, if it has just one, unless she names someone else.
pub fn App.suggested_owner(self) -> Text {
  proposal = @proposal() else return ""
  proposal.group.label(:team)?.name else ""
}

// Asks for a note on the bridge's selected decision, or from the queue, on the latest one.
pub fn App.ask_note(edit self) {
  claim every at in 0..@review.steps.size {
    if @has_chosen(at) {
      @question is some(:note(asked)) and asked == at and @answer == @review.steps[at].decision.note
    }
  }

  step = @chosen_step() else {
    @notice = :warning("A note goes on a decision, so settle a group first, or select one.")
    return
  }

  @question = :note(step)
  @answer = @review.steps[step].decision.note
}

pub fn App.cancel_question(edit self) { @question = none }

// True if a group is selected, and she has typed a name or it has a team.
spec fn App.has_owner_to_send_to(self) -> Bool {
  @listing.proposals.get(@listing.selected) is some(proposal)
    and (not unicode.trim(@answer).is_empty()
      or (proposal.group.label(:team) is some(team) and not team.name.is_empty()))
}

pub fn App.submit_answer(edit self) {
  // What she typed goes to the step or the group that she was asked about.
  claim if old @stop is none and old @question is some(:note(_)) { Journal.save called }
  claim if old @stop is none
      and old @question is some(:owner)
      and (old self).has_owner_to_send_to() {
    if (old self).was_shown() {
      Journal.save called
    } else {
      Journal.save never called
        and @stop?.mishap == :unseen_group
        and @question == :owner
        and @answer == old @answer
    }
  }

  claim if Journal.save returned _ {
    match old @question {
      some(:note(step)) => @review.has_note_added(old @review, step, unicode.trim(old @answer))
      some(:owner) => @has_settled(old self)
        and @review.steps.last() is some(step)
        and step.decision.verdict is :sent_to(owner)
        and not owner.is_empty()
        and if unicode.trim(old @answer).is_empty() {
          step.decision.group.labels.has(Label { dimension: :team, name: owner })
        } else {
          owner == unicode.trim(old @answer)
        }
      none => false
    }
  } else {
    @review == old @review
  }

  if @stop is not none { return }
  typed = Text(unicode.trim(@answer))
  question = @question else return
  match question {
    :owner => {
      owner = if typed.is_empty() { @suggested_owner() } else { typed }
      if owner.is_empty() { return }
      @settle(:sent_to(owner))

      // An Enter that's ignored leaves the question open, unlike one that can't be saved.
      if @stop?.mishap == :unseen_group { return }
    }
    :note(step) => @set_note(step, typed)
  }

  @question = none
}

fn App.set_note(edit self, step: Size, note: Str) {
  proved require @stop is none
  claim Journal.save called
  claim if Journal.save returned _ {
    @review.has_note_added(old @review, step, note)
  } else {
    @review == old @review
  }

  @journal.save(@review.entries_with_note(step, note)) catch e { return @stop_for_failed_save(e) }
  @review.set_note(step, note)
  @notice = :done(if note.is_empty() { "The note is blank." } else { "Noted: {note}" })
}

// The bridge opens on the latest decision.
pub fn App.show_bridge(edit self) {
  @page = :bridge(bridge.latest_row(@review.steps.size))
  @notice = none
}

pub fn App.show_queue(edit self) {
  @page = :queue
  @notice = none
}
