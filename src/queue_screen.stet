// The queue of proposed groups or causes, and the details of the selected one.
part of view

fn queue_screen(edit app: App, edit screen: Screen) {
  if app.listing.proposals.is_empty() {
    ui.panel(
      "Queue",
      height: :fill,
      () => ui.text("Nothing is left to explain. Press v to see the bridge."),
    )
  } else {
    open_queue(edit app, edit screen)
  }

  input.queue_keys(edit app)
}

fn open_queue(edit app: App, edit screen: Screen) {
  ui.panel(queue_title(app), () => queue_table(edit app, edit screen))
  if app.proposal() is some(proposal) and app.listing.detail is some(detail) {
    detail_panel(proposal.group, detail)
  }

  input.group_keys(edit app)
}

fn queue_title(app: App) -> Text {
  mode = app.listing.mode
  count = app.listing.proposals.size.with_noun(mode.singular, mode.name)
  match app.listing.breakdowns.last() {
    some(breakdown) => "{breakdown.whole.title()}, by {breakdown.by.name}: {count}"
    none => if mode is :causes { "Queue: {count}" } else { "Queue: {count}, which may overlap" }
  }
}

type Column = amount | trend | cause | label(Dimension) | count

fn queue_table(edit app: App, edit screen: Screen) {
  var columns: List<Column> = [:amount, if app.listing.mode is :causes { :cause } else { :trend }]
  for dimension in main_dimensions { columns.push(:label(dimension)) }
  if app.listing.breakdowns.last() is some(breakdown) { columns.push_unique(:label(breakdown.by)) }
  columns.push(:count)

  headings = columns.map(column => heading(column))
  selected = ui.table_list(
    app.listing.mode.name,
    headings,
    app.listing.proposals.size,
    app.listing.selected,
    (row, column) => { queue_cell(app.listing.proposals[row], columns[column]) },
  )

  note_rows_in_view(edit screen.layout, app.listing.mode.name)
  input.follow_list(edit app, edit screen, selected)
}

// A currency can have any name, so it's cut off before it crowds out the other columns.
const cause_width = "Exchange rate rise (no currency)".size

fn heading(column: Column) -> ui.TableColumn {
  match column {
    :amount => ui.TableColumn { title: "amount", width: :fit, align: :right }
    :trend => ui.TableColumn { title: "trend", width: :fit }
    :cause => ui.TableColumn { title: "cause", width: :at_most(cause_width) }
    :label(dimension) => ui.TableColumn { title: dimension.name }
    :count => ui.TableColumn { title: "charges", width: :fit, align: :right }
  }
}

fn queue_cell(proposal: Proposal, column: Column) {
  trend = proposal.group.trend
  match column {
    :amount => {
      amount: Cents = if trend.is_fall { -proposal.weight } else { proposal.weight }
      ui.label(money.signed(amount), style: trend_style(trend), align: :right)
    }
    :trend => ui.label(trend.title, style: trend_style(trend))
    :cause => ui.label(with_currency(trend.title, proposal.group), style: trend_style(trend))
    :label(dimension) => match proposal.group.label(dimension) {
      some(label) => ui.label(label.title())
      none => ui.label("(several)", style: muted)
    }
    :count => ui.label(proposal.count.with_commas(), align: :right)
  }
}

fn detail_panel(chosen: Group, detail: Detail) {
  ui.panel(chosen.title(), () => {
    reconciliation(detail.totals)
    effects_table(detail.swings)
    largest = "{money.signed(detail.largest.change())} {charge_title(detail.largest)}"
    clipped(() => figures([("Largest", largest)]))
    left_out_line(detail.left_out)
  })
}

// The row is drawn even when it's empty, so that the queue doesn't change height as she scrolls.
fn left_out_line(left_out: Totals) {
  if left_out.count == 0 { return ui.label("") }
  charges = left_out.count.with_noun("charge", "charges")
  ui.label(
    "Queued separately: {money.signed(left_out.change())} from {charges} with these labels",
    style: muted,
  )
}

fn effects_table(swings: [Swing]) {
  longest = swings.map(swing => max(swing.up, -swing.down)).max() else panic("there are effects")
  ui.row(gap: 2, () => {
    ui.column(() => {
      ui.label("effect", style: muted)
      for swing in swings { ui.label(swing.effect.title) }
    })

    amount_column("net", swings.map(swing => swing.up + swing.down), strong)
    amount_column("up", swings.map(swing => swing.up), Style {})
    amount_column("down", swings.map(swing => swing.down), Style {})
    ui.canvas(height: :fixed(swings.size + 1), (edit frame) => {
      for row, swing in swings { draw_swing(edit frame, row + 1, swing, longest) }
    })
  })
}

fn amount_column(title: Str, amounts: [Cents], style: Style) {
  ui.column(() => {
    ui.label(title, style: muted, align: :right)
    for amount in amounts { ui.label(money.signed(amount), style: style, align: :right) }
  })
}

// Draws what went down to the left of an axis, and what went up to its right.
fn draw_swing(edit frame: Frame, row: Size, swing: Swing, longest: Cents) {
  axis = (frame.columns - 1) / 2
  (down, up) = (cells(-swing.down, longest, axis), cells(swing.up, longest, axis))
  frame.put(axis - down, row, "█".repeat(down), trend_style(:fall))
  frame.put(axis, row, "│", muted)
  frame.put(axis + 1, row, "█".repeat(up), trend_style(:rise))
}
