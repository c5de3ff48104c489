// After generated keys, the figures on the screen are compared with sums of their charges.
import ../charge { Charge, Effect, Effects }
import ../group { Group, charge_title, weight }
import ../helpers { Sketch, charges_of }
import ../journal
import ../money { Cents }
import ./helpers/desk { Desk }
import ./helpers/keys { QueueKey, down, up }

with journal

test "whatever is pressed, she settles what she was shown and the books balance" (
  sketches: List<Sketch>,
  choices: List<u8>,
) {
  var desk = Desk(charges_of(sketches))
  _ = desk.press("")
  for choice in choices.first_items(30) {
    (shown, step_count) = (copy desk.app.listing.detail, desk.app.review.steps.size)
    events = desk.session.active_events().filter(event => event is not :key(:char('q'), _))
    desk.session.send_event(events[Int(choice) % events.size])
    _ = desk.press("")

    review = desk.app.review
    if review.steps.size > step_count { expect review.steps.last()?.totals == shown?.totals }
    expect review.expected_change() + review.change_with_owners() + review.remainder.change()
      == sketches.sum(sketch => sketch.effects.sum(effect => Int(effect)))
    expect desk.app.listing.proposals.is_empty() == (desk.app.listing.open_weight == 0)
  }

  resumed = Desk(charges_of(sketches))
  expect resumed.app.review.steps.map(step => (step.decision, step.totals))
    == desk.app.review.steps.map(step => (step.decision, step.totals))
}

// These work out what the screen has to say about some charges, without the program's totals.
fn span_text(charges: [Charge]) -> Text {
  (before, after) = (charges.sum(one => one.before), charges.sum(one => one.after))
  "{charges.size.with_noun("charge", "charges")} {money.plain(before)} → {money.plain(after)}"
}

fn counted_change(charges: [Charge]) -> Cents {
  charges.sum(one => Effect.all.sum(effect => one.effect(effect)))
}

fn change_text(charges: [Charge]) -> Text { money.signed(counted_change(charges)) }

// This is empty if the charges' change is all of the difference between their bills.
fn elsewhere_text(charges: [Charge]) -> Text {
  rest = charges.sum(one => one.after - one.before) - counted_change(charges)
  if rest == 0 { "" } else { "Elsewhere {money.signed(rest)} " }
}

// Returns what's in view of a charge: all that's left of it, or a cause's one effect.
fn in_view(one: Charge, chosen: Group) -> Charge {
  effect = chosen.trend.effect else return one
  Charge { ..one, counted: if one.effect(effect) == 0 { no_effects } else { Effects.only(effect) } }
}

const no_effects = Effects { usage: false, price: false, exchange: false }

fn expect_details(screen: Str, chosen: Group, open: [Charge]) {
  covered = open.filter(one => chosen.covers(one)).map(one => in_view(one, chosen))
  size = covered.sum(one => weight(one))
  amount = money.signed(if chosen.trend.is_fall { -size } else { size })
  expect screen.contains("{amount} {chosen.trend.title} ") and screen.contains(chosen.title())
  expect screen.contains(
    "{span_text(covered)} Change {change_text(covered)} {elsewhere_text(covered)}│"
  )
  for effect in Effect.all {
    amounts = covered.map(one => one.effect(effect))
    columns = [amounts, amounts.filter(each => each > 0), amounts.filter(each => each < 0)]
    expect screen.contains(
      "{effect.title} {columns.map(column => money.signed(column.sum())).join(" ")} "
    )
  }

  expect covered.any(one => {
    covered.all(other => weight(other) <= weight(one))
      and screen.contains("Largest {change_text([one])} {charge_title(one)} ")
  })

  others = open
    .map(one => in_view(one, chosen))
    .filter(one => chosen.has_labels_of(one) and weight(one) > 0 and not covered.has(one))
  if others.is_empty() {
    expect not screen.contains("Queued separately")
  } else {
    expect screen.contains("Queued separately: {change_text(others)} from {others.size} charge")
  }
}

test "the screen has the figures of the group that she moved to, and the bridge has them later" (
  sketches: List<Sketch>,
  presses: List<QueueKey>,
) {
  var desk = Desk(charges_of(sketches))
  var open = charges_of(sketches), settled = List<List<Charge>>()
  var earlier = List<List<Charge>>()
  for press in presses.first_items(12) {
    (row, rows) = (desk.app.listing.selected, desk.app.listing.proposals.size)
    if rows == 0 { break }
    chosen = desk.app.listing.proposals[row].group
    expect_details(desk.press(""), chosen, open)
    covered = open.filter(one => chosen.covers(one)).map(one => in_view(one, chosen))

    screen = desk.press(press.text)
    match press {
      :down => expect desk.app.listing.selected == min(row + 1, rows - 1)
      :up => expect desk.app.listing.selected == max(row - 1, 0)
      :expected | :send_to_ann => {
        earlier.push(open)
        settled.push(covered)
        open = open.filter_map(one => {
          if not chosen.covers(one) { return one }
          rest = Charge { ..one, counted: one.counted.without(in_view(one, chosen).counted) }
          if weight(rest) > 0 { rest } else { none }
        })
      }
      :undo => if settled.pop() is not none { open = earlier.pop() else never }
      else => {}
    }

    expect screen.contains("Unexplained {change_text(open)} ")
    expect screen.contains("Rises and falls left {money.plain(open.sum(one => weight(one)))} ")
  }

  _ = desk.press("v" + up.repeat(settled.size))
  for charges in settled + [open] {
    screen = desk.press(down)
    effects = Effect.all.map(
      effect => "{effect.title} {money.signed(charges.sum(one => one.effect(effect)))}"
    )
    rest = elsewhere_text(charges)
    balance = if rest.is_empty() { "" } else { "Change {change_text(charges)} {rest}" }
    expect screen.contains("{span_text(charges)} {balance}│") and screen.contains(effects.join(" "))
  }
}
