// The state of a review: which effects have been settled by which decision, and what remains.
//
// Settling moves a charge's effects out of `leftovers` and into a step. So a group or a cause that
// overlaps an earlier one can only find the effects that the earlier one left. Reopening a step
// moves its effects back, and leaves the other steps as they are.
part proofs/review

import json { Json }
import ./charge { Charge, Effect, Effects, Totals, all_effects, is_total_of, totals }
import ./group { Group }
import ./money { Cents }

pub type Verdict = expected | sent_to(Text)

pub fn Verdict.title(self) -> Text {
  match self {
    :expected => "Expected"
    :sent_to(owner) => "Sent to {owner}"
  }
}

// `note` has the reason for the change, or the question for its owner.
pub data Decision { group: Group, verdict: Verdict, note: Text = "" }

pub Decision is Json

pub fn Decision.summary(self) -> Text {
  if @note.is_empty() { @verdict.title() } else { "{@verdict.title()}: {@note}" }
}

// Something that was done in a review. The decisions that stand aren't enough to resume one, since
// without a step that was reopened, a later one could settle more than it did, or less.
pub type Entry = decided(Decision) | reopened(step: Size)

pub Entry is Json

pub fn decisions_in(entries: [Entry]) -> List<Decision> {
  entries.filter_map(entry => if entry is :decided(decision) { decision } else { none })
}

// True if each reopening names a step that was in the bridge at the time.
pub fn can_resume(entries: [Entry]) -> Bool {
  var steps = 0
  for entry in entries {
    match entry {
      :decided(_) => steps += 1
      :reopened(step) => if step < steps { steps -= 1 } else { return false }
    }
  }

  true
}

// One step of the bridge from the earlier bill to the later one.
pub data Step {
  decision: Decision,
  // Where that is in the review's `entries`.
  entry: Size,
  // Each of these counts just the effects that this step settled.
  charges: List<Charge>,
  // Where each of them is in the review's `leftovers`, so that an undo can restore its effects.
  places: List<Size>,
  totals: Totals,
}

pub type Review {
  // Every charge in the two bills, and what they come to.
  pub readonly loaded: ProofOnly<List<Charge>>,
  pub readonly bills: Totals,
  // What has been done, in order, and the steps that it has left in the bridge.
  pub readonly entries: List<Entry>,
  pub readonly steps: List<Step>,
  // What's left of every charge, which is the effects that aren't settled. A charge stays here when
  // nothing is left of it, but is only called *open* while something is.
  pub readonly leftovers: List<Charge>,
  // What those come to, without the charges that are used up.
  pub readonly remainder: Totals,
}
  // No effect of a charge is explained twice, and none goes missing.
  claim every one: Charge {
    every effect: Effect {
      times_counted(@leftovers, one, effect)
          + @steps.sum(step => times_counted(step.charges, one, effect))
        == times_counted(@loaded, one, effect)
    }
  }

  // The settled changes plus the remainder are the difference between the bills, effect by effect.
  claim every effect: Effect {
    @steps.sum(step => step.totals.effect(effect)) + @remainder.effect(effect)
      == @bills.effect(effect)
  }
  claim @bills.usage + @bills.price + @bills.exchange == @bills.after - @bills.before

  // Every figure comes from the charges behind it, so none is a plug that forces the balance.
  claim is_total_of(@bills, @loaded)
  claim is_total_of(@remainder, @leftovers.filter(charge => not charge.is_used_up()))
  claim every step in @steps { is_total_of(step.totals, step.charges) }

  // The steps and what's open are those that the entries lead to, and each step has its own entry.
  claim @is_at(replayed(@loaded, @entries))
  claim every step in @steps {
    @entries.get(step.entry) is some(:decided(decision)) and decision == step.decision
  }
  claim every at, step in @steps {
    every earlier in 0..at { @steps[earlier].entry < step.entry }
  }

spec fn times_counted(charges: [Charge], whole: Charge, effect: Effect) -> Int {
  charges.count(charge => charge.has_effect_of(whole, effect))
}

// A step, as its group and what was open when it was decided.
spec data Holding { entry: Int, group: Group, from: List<Charge> }

spec data Stage { holdings: List<Holding>, leftovers: List<Charge> }

// What the entries mean. A decision takes what its group covers out of what's open then, and a
// reopening puts back just what that step took.
spec fn replayed(loaded: [Charge], entries: [Entry]) -> Stage {
  entry = entries.last() else return Stage { holdings: [], leftovers: loaded }
  stage = replayed(loaded, entries[..entries.size - 1])
  match entry {
    :decided(decision) => stage.with_step(entries.size - 1, decision.group)
    :reopened(at) => stage.without_step(at)
  }
}

spec fn Stage.with_step(self, entry: Int, group: Group) -> Stage {
  Stage {
    holdings: @holdings + [Holding { entry, group, from: @leftovers }],
    leftovers: @leftovers.map(charge => group.leaves(charge)),
  }
}

spec fn Stage.without_step(self, at: Int) -> Stage {
  holding = @holdings.get(at) else return self
  Stage {
    holdings: @holdings[..at] + @holdings[at + 1..],
    leftovers: holding.returned_to(@leftovers),
  }
}

spec fn Holding.effects(self, place: Int) -> Effects {
  if @from.get(place) is some(charge) and @group.holds(charge) {
    @group.share_of(charge).counted
  } else {
    Effects { usage: false, price: false, exchange: false }
  }
}

spec fn Holding.returned_to(self, leftovers: [Charge]) -> [Charge] {
  range_list(0, leftovers.size).map(place => {
    Charge { ..leftovers[place], counted: leftovers[place].counted.union(@effects(place)) }
  })
}

spec fn Review.is_at(self, stage: Stage) -> Bool {
  @leftovers == stage.leftovers
    and @steps.size == stage.holdings.size
    and every at, step in @steps { step.has(stage.holdings[at]) }
}

spec fn Step.has(self, holding: Holding) -> Bool {
  @entry == holding.entry
    and @decision.group == holding.group
    and @charges == holding.group.takes(holding.from)
    and are_places(@places, @charges, holding.group, holding.from)
}

// So a review that's resumed has the steps that it had when it was saved, with the same amounts,
// and none that was reopened.
pub proof fn same_entries_settle_the_same(a: Review, b: Review) {
  require a.loaded == b.loaded and a.entries == b.entries
  claim a.steps.size == b.steps.size and a.leftovers == b.leftovers
  claim every at, step in a.steps {
    step.decision == b.steps[at].decision
      and step.charges == b.steps[at].charges
      and step.totals == b.steps[at].totals
  }
}

pub fn Review.new(take charges: List<Charge>) -> Review {
  proved require every charge in charges { charge.counted == all_effects }
  claim result.loaded == charges and result.leftovers == charges
  claim result.entries.is_empty() and result.steps.is_empty()

  bills = totals(charges)
  Review {
    loaded: proof_only(charges),
    bills,
    entries: [],
    steps: [],
    leftovers: charges,
    remainder: bills,
  }
}

// Does again what was done in an earlier session.
pub fn Review.resume(take charges: List<Charge>, entries: [Entry]) -> Review {
  proved require every charge in charges { charge.counted == all_effects }
  claim result.loaded == charges and result.entries == entries

  var review = Review(charges)
  for entry in entries {
    match entry {
      :decided(decision) => review.settle(decision)
      :reopened(step) => review.reopen_with_entry(step)
    }
  }

  review
}

pub fn Review.settle(edit self, take decision: Decision) {
  // It adds one step, with exactly the open effects that the group covers.
  claim @loaded == old @loaded and @entries == old @entries + [:decided(decision)]
  claim @steps.size == (old @steps).size + 1 and @steps[..@steps.size - 1] == old @steps
  claim @steps.last() is some(step)
    and step.decision == decision
    and step.charges == decision.group.takes(old @leftovers)
  claim @leftovers == (old @leftovers).map(charge => decision.group.leaves(charge))

  // Dismissing a fall never takes a rise out of the queue with it.
  claim every at, charge in old @leftovers {
    if decision.group.trend is :fall and charge.change() > 0 { @leftovers[at] == charge }
  }

  // Settling a cause never settles another effect, or the same one going the other way.
  claim every at, charge in old @leftovers {
    every effect: Effect {
      if decision.group.effect() is some(settled)
          and (effect != settled or decision.group.trend.is_fall == (charge.effect(effect) > 0)) {
        @leftovers[at].effect(effect) == charge.effect(effect)
      }
    }
  }

  proof nothing_is_lost(decision.group, @leftovers)
  (charges, places, left) = take_out(edit @leftovers, decision.group)
  @remainder = left
  @steps.push(Step { decision, entry: @entries.size, totals: totals(charges), charges, places })
  @entries.push(:decided(decision))
}

// Takes the group's effects out of the open charges. Returns them, where they came from, and the
// total that's left. That's all done in one pass, since resuming makes one for every decision.
fn take_out(edit leftovers: List<Charge>, group: Group) -> (List<Charge>, List<Size>, Totals) {
  claim result.0 == group.takes(old leftovers)
    and are_places(result.1, result.0, group, old leftovers)
  claim leftovers == (old leftovers).map(charge => group.leaves(charge))
  claim is_total_of(result.2, leftovers.filter(charge => not charge.is_used_up()))

  spec was = leftovers
  var shares = List<Charge>(), places = List<Size>(), left = Totals {}
  for at, edit charge in leftovers {
    invariant leftovers.size == was.size
    invariant every done in 0..at { leftovers[done] == group.leaves(was[done]) }
    invariant every later in at..leftovers.size { leftovers[later] == was[later] }
    invariant shares == group.takes(was[..at]) and are_places(places, shares, group, was[..at])
    invariant is_total_of(
      left,
      was[..at].map(done => group.leaves(done)).filter(done => not done.is_used_up()),
    )

    if charge.is_used_up() { continue }
    if group.covers(charge) {
      shares.push(group.share_of(charge))
      places.push(at)
      charge.counted = charge.counted.without(group.settled_effects())
    }

    if not charge.is_used_up() { left.add(charge) }
  }

  (shares, places, left)
}

fn total_left(leftovers: [Charge]) -> Totals {
  claim is_total_of(result, leftovers.filter(charge => not charge.is_used_up()))

  var total = Totals {}
  for charge in leftovers {
    if not charge.is_used_up() { total.add(charge) }
  }

  total
}

// Returns what `entries` will be once a step is reopened, so that they can be saved first. That
// erases its decision if nothing was done since, and otherwise adds an entry.
pub fn Review.entries_after_reopening(self, at: Size) -> List<Entry> {
  if @was_done_last(at) { copy @entries[..@entries.size - 1] } else { @entries + [:reopened(at)] }
}

fn Review.was_done_last(self, at: Size) -> Bool { @steps[at].entry == @entries.size - 1 }

// True if this is `earlier` with one step's effects open again, and every other step as it was.
pub spec fn Review.has_reopened(self, earlier: Review, at: Int) -> Bool {
  0 <= at < earlier.steps.size
    and @steps == earlier.steps[..at] + earlier.steps[at + 1..]
    and every one: Charge {
      every effect: Effect {
        times_counted(@leftovers, one, effect)
          == times_counted(earlier.leftovers, one, effect)
            + times_counted(earlier.steps[at].charges, one, effect)
      }
    }
}

// Reopens one step, as an undo does. The others keep what they have, even if their groups cover
// what it gives back.
pub fn Review.reopen(edit self, at: Size) {
  require at < @steps.size
  claim @loaded == old @loaded and @entries == (old self).entries_after_reopening(at)
  claim @has_reopened(old self, at)

  // If nothing has been done since its decision, what's open is just what was open before that.
  claim if (old self).was_done_last(at) {
    @leftovers == replayed(@loaded, (old @entries)[..(old @entries).size - 1]).leftovers
  }

  entries = @entries_after_reopening(at)
  proof if @was_done_last(at) { reopening_the_last_erases_it(self, at) }
  @reopen_with_entry(at)
  @entries = entries
}

// The same, but it always adds an entry, as resuming has to for each one in the file.
fn Review.reopen_with_entry(edit self, at: Size) {
  require at < @steps.size
  claim @loaded == old @loaded and @entries == old @entries + [:reopened(at)]
  claim @has_reopened(old self, at)

  spec holding = replayed(@loaded, @entries).holdings[at]
  proof effects_are_in_one_place(@loaded, @entries)
  proof all_comes_back(holding, @leftovers)
  restore_effects(edit @leftovers, @steps.remove(at), proof_only(holding))
  @remainder = total_left(@leftovers)
  @entries.push(:reopened(at))
}

// Counts a step's effects in their charges again. This is the opposite of `take_out`.
fn restore_effects(edit leftovers: List<Charge>, step: Step, holding: ProofOnly<Holding>) {
  proved require step.has(holding) and holding.from.size == leftovers.size
  claim leftovers == holding.returned_to(old leftovers)

  spec was = leftovers
  spec wanted = holding.returned_to(leftovers)
  for at, place in step.places {
    invariant every each in 0..leftovers.size {
      leftovers[each] == wanted[each]
        or (leftovers[each] == was[each] and every done in 0..at { step.places[done] != each })
    }

    leftovers[place].counted = leftovers[place].counted.union(step.charges[at].counted)
  }
}

// True if this is `earlier` with a new note on one step, and no other change.
pub spec fn Review.has_note_added(self, earlier: Review, at: Int, note: Str) -> Bool {
  0 <= at < @steps.size
    and @steps.size == earlier.steps.size
    and @steps[at]
      == Step { ..earlier.steps[at], decision: Decision { ..earlier.steps[at].decision, note } }
    and (every other, step in @steps { other == at or step == earlier.steps[other] })
    and @leftovers == earlier.leftovers
}

// Returns what `entries` will be once a step has this note.
pub fn Review.entries_with_note(self, step: Size, note: Str) -> List<Entry> {
  var entries = @entries
  entries[@steps[step].entry] = :decided(Decision { ..@steps[step].decision, note })
  entries
}

pub fn Review.set_note(edit self, step: Size, note: Str) {
  require step < @steps.size
  claim @loaded == old @loaded and @entries == (old self).entries_with_note(step, note)
  claim @has_note_added(old self, step, note)

  @entries = @entries_with_note(step, note)
  @steps[step].decision.note = note
}

pub fn Review.expected_change(self) -> Cents {
  @steps.sum(step => if step.decision.verdict is :expected { step.totals.change() } else { 0 })
}

pub fn Review.change_with_owners(self) -> Cents {
  @steps.sum(step => if step.decision.verdict is :sent_to(_) { step.totals.change() } else { 0 })
}

// The steps' changes and the remainder's come to the difference between the bills.
pub proof fn the_changes_balance(review: Review) {
  claim review.steps.sum(step => step.totals.usage + step.totals.price + step.totals.exchange)
      + (review.remainder.usage + review.remainder.price + review.remainder.exchange)
    == review.bills.after - review.bills.before
}

// The three figures at the top of the screen are the difference between the bills.
pub proof fn the_figures_balance(review: Review) {
  claim review.expected_change() + review.change_with_owners() + review.remainder.change()
    == review.bills.after - review.bills.before

  the_changes_balance(review)
}
