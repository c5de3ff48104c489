// What the screen shows, and what each key does.
import extra/term_ui as ui
import extra/tui { Run, Style }
import ./app { App }
import ./group { Dimension, Trend, main_dimensions }
import ./money { Cents }
import ./queue { Proposal }

const muted = Style { dim: true }
const strong = Style { bold: true }

table trend_style(trend: Trend) -> Style {
  :rise        => Style { color: :red }
  :hidden_rise => Style { color: :yellow }
  :fall        => Style { color: :green }
}

// This runs again after every key, so change the state only inside a handler.
pub fn show(edit app: App) {
  balance(app)
  queue_screen(edit app)
  if ui.is_pressed(:char('u'), help: "undo") { app.undo() }
  if ui.is_pressed(:char('q'), help: "quit") { ui.quit() }
  ui.label(app.notice, style: Style { color: :cyan })
  ui.key_help()
}

fn balance(app: App) {
  bills = app.review.bills
  figures([
    ("Bill", "{money.plain(bills.before)} → {money.plain(bills.after)}"),
    ("Change", money.signed(bills.change())),
  ])
  figures([
    ("Unexplained", money.signed(app.review.remainder.change())),
    ("Expected", money.signed(app.review.expected_change())),
    ("With owners", money.signed(app.review.change_with_owners())),
  ])

  // The remainder is a net figure, so it can be zero while much is left to review.
  ui.row(gap: 2, () => {
    figures([("Rises and falls left", money.plain(app.open_weight))])
    ui.progress_bar(thousandths_settled(app), 1000, style: Style { color: :cyan })
  })
}

fn thousandths_settled(app: App) -> Size {
  if app.full_weight == 0 { return 1000 }
  Int((app.full_weight - app.open_weight) * 1000 / app.full_weight)
}

// Shows a row of named amounts.
fn figures(named: [(Str, Text)]) {
  var runs = List<Run>()
  for (name, amount) in named {
    runs.push(Run { text: if runs.is_empty() { "{name} " } else { "   {name} " }, style: muted })
    runs.push(Run { text: amount, style: strong })
  }

  ui.styled_text(runs)
}

fn queue_screen(edit app: App) {
  if app.proposals.is_empty() {
    return ui.panel("Queue", height: :fill, () => ui.text("Nothing is left to explain."))
  }

  ui.panel("Queue: {app.proposals.size.with_noun("group", "groups")}", () => queue_table(edit app))
  if ui.is_pressed(:char('e'), help: "expected") { app.settle(:expected) }
}

type Column = amount | trend | label(Dimension) | count

fn queue_table(edit app: App) {
  var columns: List<Column> = [:amount, :trend]
  for dimension in main_dimensions { columns.push(:label(dimension)) }
  columns.push(:count)

  headings = columns.map(column => heading(column))
  selected = ui.table_list("queue", headings, app.proposals.size, app.selected, (row, column) => {
    queue_cell(app.proposals[row], columns[column])
  })

  app.select(selected)
}

fn heading(column: Column) -> ui.TableColumn {
  match column {
    :amount => ui.TableColumn { title: "amount", width: :fit, align: :right }
    :trend => ui.TableColumn { title: "trend", width: :fit }
    :label(dimension) => ui.TableColumn { title: dimension.name }
    :count => ui.TableColumn { title: "charges", width: :fit, align: :right }
  }
}

fn queue_cell(proposal: Proposal, column: Column) {
  trend = proposal.group.trend
  match column {
    :amount => {
      amount: Cents = if trend is :fall { -proposal.weight } else { proposal.weight }
      ui.label(money.signed(amount), style: trend_style(trend), align: :right)
    }
    :trend => ui.label(trend.title, style: trend_style(trend))
    :label(dimension) => match proposal.group.label(dimension) {
      some(label) => ui.label(label.title())
      none => ui.label("(several)", style: muted)
    }
    :count => ui.label(proposal.count.with_commas(), align: :right)
  }
}
