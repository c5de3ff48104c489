// Plain text to pass on: the bridge, and what an owner has been asked to look at.
import printf
import unicode
import ./bridge
import ./charge { Effect, Totals, totals }
import ./group { charge_title, weight }
import ./money
import ./review { Review, Step }

pub fn bridge_text(review: Review) -> Text {
  var rows: List<List<Text>> = [["", "Total"] + change_headings() + ["Decision"]]
  for row in bridge.rows(review) { rows.push(bridge_cells(row, review)) }
  table = unicode.format_table(rows, [:left, :right, :right, :right, :right, :right, :left])
  "{table}\n{work_left(review)}\n"
}

// The whole bridge is too wide for most terminals, so this is what's left on one after a session.
pub fn closing_text(review: Review, matches_file: Bool, has_file: Bool) -> Text {
  if not matches_file {
    return "The review file may not have this session's decisions. Run this again to see.\n"
  }

  decisions = review.steps.size.with_noun("decision", "decisions")
  summary = "{decisions} saved. {work_left(review)}\n"
  if has_file {
    summary + "To print the bridge, run this again with --print.\n"
  } else {
    summary
  }
}

// A remainder near zero mustn't pass for a finished review.
fn work_left(review: Review) -> Text {
  "Rises and falls left to review: {money.plain(review.leftovers.sum(charge => weight(charge)))}"
}

fn bridge_cells(row: bridge.Row, review: Review) -> List<Text> {
  var cells: List<Text> = [row.title, money.plain(row.span.to)]
  if row.place is not :earlier_bill { cells.append(change_cells(row.totals)) }
  if row.decision(review) is some(decision) { cells.push(decision.summary()) }
  cells
}

fn change_headings() -> List<Text> { ["Change"] + Effect.all.map(effect => Text(effect.title)) }

fn change_cells(amounts: Totals) -> List<Text> {
  [money.signed(amounts.change())] + Effect.all.map(effect => money.signed(amounts.effect(effect)))
}

// Lists the charges in each group that was sent to this owner. Returns none if there weren't any.
pub fn owner_text(review: Review, owner: Str) -> Text? {
  sections = review.steps.filter_map(step => {
    is_theirs =
      step.decision.verdict is :sent_to(name) and unicode.name_key(name) == unicode.name_key(owner)
    if is_theirs { step_text(step) } else { none }
  })

  if sections.is_empty() { none } else { sections.join("\n") }
}

fn step_text(step: Step) -> Text {
  has_elsewhere = step.charges.any(each => totals([each]).elsewhere() != 0)
  var headings: List<Text> = ["Charge", "Before", "After"] + change_headings()
  if has_elsewhere { headings.push("Elsewhere") }

  var rows: List<List<Text>> = [headings]
  for each in step.charges.sorted_by(each => -weight(each)) {
    rows.push(charge_row(charge_title(each), totals([each]), has_elsewhere))
  }

  rows.push(charge_row("Total", step.totals, has_elsewhere))
  heading = printf.replace_control_chars("{step.decision.group.title()}. {step.decision.summary()}")
  table =
    unicode.format_table(rows, [:left, :right, :right, :right, :right, :right, :right, :right])
  "{heading}\n\n{table}"
}

fn charge_row(title: Str, amounts: Totals, has_elsewhere: Bool) -> List<Text> {
  var cells: List<Text> =
    [Text(title), money.plain(amounts.before), money.plain(amounts.after)] + change_cells(amounts)
  if has_elsewhere { cells.push(money.signed(amounts.elsewhere())) }
  cells
}
