// What the screen shows, and what each key does.
import extra/term_ui as ui
import extra/tui { Frame, Run, Style }
import ./app { App, Question }
import ./charge { Totals }
import ./detail { Detail, Swing }
import ./group { Dimension, Group, Trend, charge_title, main_dimensions }
import ./money { Cents }
import ./queue { Proposal }

const muted = Style { dim: true }
const strong = Style { bold: true }

table trend_style(trend: Trend) -> Style {
  :rise        => Style { color: :red }
  :hidden_rise => Style { color: :yellow }
  :fall        => Style { color: :green }
}

// This runs again after every key, so change the state only inside a handler.
pub fn show(edit app: App) {
  balance(app)
  queue_screen(edit app)
  if ui.is_pressed(:char('n')) { app.ask_note() }
  if ui.is_pressed(:char('u'), help: "undo") { app.undo() }
  if ui.is_pressed(:char('q'), help: "quit") { ui.quit() }
  ui.label(app.notice, style: Style { color: :cyan })
  ui.key_help()
  if app.question is some(question) { question_dialog(edit app, question) }
}

fn question_dialog(edit app: App, question: Question) {
  (title, subject) = match question {
    :owner => ("Send to which owner?", app.proposal()?.group else panic("a group is selected"))
    :note(step) => ("Note", app.review.steps[step].decision.group)
  }

  placeholder = if question is :owner { app.suggested_owner() } else { "" }
  ui.dialog("question", title, width: :percent(80), () => {
    ui.text(subject.title(), style: strong)
    if ui.text_input("answer", edit app.answer, placeholder: placeholder) { app.submit_answer() }
    if ui.is_pressed(:escape) { app.cancel_question() }
    ui.label("Enter accepts, and Esc cancels.", style: muted)
  })
}

fn balance(app: App) {
  bills = app.review.bills
  figures([("Bill", from_and_to(bills)), ("Change", money.signed(bills.change()))])
  figures([
    ("Unexplained", money.signed(app.review.remainder.change())),
    ("Expected", money.signed(app.review.expected_change())),
    ("With owners", money.signed(app.review.change_with_owners())),
  ])

  // The remainder is a net figure, so it can be zero while much is left to review.
  ui.row(gap: 2, () => {
    figures([("Rises and falls left", money.plain(app.open_weight))])
    ui.progress_bar(thousandths_settled(app), 1000, style: Style { color: :cyan })
  })
}

fn thousandths_settled(app: App) -> Size {
  if app.full_weight == 0 { return 1000 }
  Int((app.full_weight - app.open_weight) * 1000 / app.full_weight)
}

// Shows a row of named amounts.
fn figures(named: [(Str, Text)]) {
  var runs = List<Run>()
  for (name, amount) in named {
    runs.push(Run { text: if runs.is_empty() { "{name} " } else { "   {name} " }, style: muted })
    runs.push(Run { text: amount, style: strong })
  }

  ui.styled_text(runs)
}

fn queue_screen(edit app: App) {
  if app.proposals.is_empty() {
    return ui.panel("Queue", height: :fill, () => ui.text("Nothing is left to explain."))
  }

  ui.panel(queue_title(app), () => queue_table(edit app))
  if app.proposal() is some(proposal) and app.detail is some(detail) {
    detail_panel(proposal.group, detail)
  }

  if ui.is_pressed(:char('e'), help: "expected") { app.settle(:expected) }
  if ui.is_pressed(:char('o'), help: "to owner") { app.ask_owner() }
  if ui.is_pressed(:char('b'), help: "finer") { app.break_down() }
  if not app.breakdowns.is_empty() {
    if ui.is_pressed(:char('g'), help: "regroup") { app.regroup() }
    if ui.is_pressed(:escape, help: "back") { app.close_breakdown() }
  }
}

fn queue_title(app: App) -> Text {
  groups = app.proposals.size.with_noun("group", "groups")
  match app.breakdowns.last() {
    some(breakdown) => "{breakdown.whole.title()}, by {breakdown.by.name}: {groups}"
    none => "Queue: {groups}, which may overlap"
  }
}

type Column = amount | trend | label(Dimension) | count

fn queue_table(edit app: App) {
  var columns: List<Column> = [:amount, :trend]
  for dimension in main_dimensions { columns.push(:label(dimension)) }
  if app.breakdowns.last() is some(breakdown) { columns.push_unique(:label(breakdown.by)) }
  columns.push(:count)

  headings = columns.map(column => heading(column))
  selected = ui.table_list("queue", headings, app.proposals.size, app.selected, (row, column) => {
    queue_cell(app.proposals[row], columns[column])
  })

  if selected != app.selected { app.select(selected) }
}

fn heading(column: Column) -> ui.TableColumn {
  match column {
    :amount => ui.TableColumn { title: "amount", width: :fit, align: :right }
    :trend => ui.TableColumn { title: "trend", width: :fit }
    :label(dimension) => ui.TableColumn { title: dimension.name }
    :count => ui.TableColumn { title: "charges", width: :fit, align: :right }
  }
}

fn queue_cell(proposal: Proposal, column: Column) {
  trend = proposal.group.trend
  match column {
    :amount => {
      amount: Cents = if trend is :fall { -proposal.weight } else { proposal.weight }
      ui.label(money.signed(amount), style: trend_style(trend), align: :right)
    }
    :trend => ui.label(trend.title, style: trend_style(trend))
    :label(dimension) => match proposal.group.label(dimension) {
      some(label) => ui.label(label.title())
      none => ui.label("(several)", style: muted)
    }
    :count => ui.label(proposal.count.with_commas(), align: :right)
  }
}

fn detail_panel(chosen: Group, detail: Detail) {
  totals = detail.totals
  ui.panel(chosen.title(), () => {
    figures([
      (totals.count.with_noun("charge", "charges"), from_and_to(totals)),
      ("Change", money.signed(totals.change())),
    ])
    effects_table(detail.swings)
    figures([("Largest", "{money.signed(detail.largest.change())} {charge_title(detail.largest)}")])
    left_out_line(detail.left_out)
  })
}

fn from_and_to(totals: Totals) -> Text {
  "{money.plain(totals.before)} → {money.plain(totals.after)}"
}

// The row is drawn even when it's empty, so that the queue doesn't change height as she scrolls.
fn left_out_line(left_out: Totals) {
  if left_out.count == 0 { return ui.label("") }
  charges = left_out.count.with_noun("charge", "charges")
  ui.label(
    "Queued separately: {money.signed(left_out.change())} from {charges} with these labels",
    style: muted,
  )
}

fn effects_table(swings: [Swing]) {
  longest = swings.map(swing => max(swing.up, -swing.down)).max() else panic("there are effects")
  ui.row(gap: 2, () => {
    ui.column(() => {
      ui.label("effect", style: muted)
      for swing in swings { ui.label(swing.effect.title) }
    })

    amount_column("net", swings.map(swing => swing.up + swing.down), strong)
    amount_column("up", swings.map(swing => swing.up), Style {})
    amount_column("down", swings.map(swing => swing.down), Style {})
    ui.canvas(height: :fixed(swings.size + 1), (edit frame) => {
      for row, swing in swings { draw_swing(edit frame, row + 1, swing, longest) }
    })
  })
}

fn amount_column(title: Str, amounts: [Cents], style: Style) {
  ui.column(() => {
    ui.label(title, style: muted, align: :right)
    for amount in amounts { ui.label(money.signed(amount), style: style, align: :right) }
  })
}

// Draws what went down to the left of an axis, and what went up to its right.
fn draw_swing(edit frame: Frame, row: Size, swing: Swing, longest: Cents) {
  axis = (frame.columns - 1) / 2
  (down, up) = (cells(-swing.down, longest, axis), cells(swing.up, longest, axis))
  frame.put(axis - down, row, "█".repeat(down), trend_style(:fall))
  frame.put(axis, row, "│", muted)
  frame.put(axis + 1, row, "█".repeat(up), trend_style(:rise))
}

// Scales an amount so that `full` takes `width` cells.
fn cells(amount: Cents, full: Cents, width: Size) -> Size {
  require 0 <= amount <= full

  if full == 0 { 0 } else { Int((amount * width + full / 2) / full) }
}
