// The bridge as a waterfall chart, and the details of the selected row.
part of view

type BridgeColumn = name | decision | amount | chart

fn bridge_screen(edit app: App, edit screen: Screen, selected: Size) {
  rows = bridge.rows(app.review)

  // The chart covers only the range that the running total passes through, since on a scale from
  // zero most changes would be too small to see.
  levels = rows.map(row => row.span.to).sorted()
  scale = Span { from: levels[0], to: levels[levels.size - 1] }

  has_cause = app.review.steps.any(step => step.decision.group.effect() is not none)
  headings = BridgeColumn.all.map(column => bridge_heading(column, has_cause))
  var chosen = selected
  ui.panel("Bridge", () => {
    chosen = ui.table_list("bridge", headings, rows.size, selected, (row, column) => {
      bridge_cell(rows[row], BridgeColumn.all[column], app.review, scale)
    })
  })

  note_rows_in_view(edit screen.layout, "bridge")
  input.follow_list(edit app, edit screen, chosen)
  bridge_detail(rows[chosen], app.review)
  input.bridge_keys(edit app)
}

// A cause's name is longer than a group's, so it gets some of the chart's room.
fn bridge_heading(column: BridgeColumn, has_cause: Bool) -> ui.TableColumn {
  match column {
    :name => ui.TableColumn { title: "", width: :weighted(if has_cause { 3 } else { 2 }) }
    :decision => ui.TableColumn { title: "decision", width: :at_most(18) }
    :amount => ui.TableColumn { title: "amount", width: :fit, align: :right }
    :chart => ui.TableColumn { title: "", width: :fill }
  }
}

fn bridge_cell(row: Row, column: BridgeColumn, review: Review, scale: Span) {
  decision = row.decision(review)
  style = if decision is none { strong } else { Style {} }
  match column {
    :name => ui.label(decision.map(it => short_title(it.group)) else row.title, style: style)
    :decision => ui.label(decision?.verdict.title() else "")
    :amount => ui.label(bridge_amount(row), style: style, align: :right)
    :chart => ui.canvas(height: :fixed(1), (edit frame) => draw_span(edit frame, row, scale))
  }
}

fn bridge_amount(row: Row) -> Text {
  match row.place {
    :earlier_bill | :later_bill => money.plain(row.span.to)
    :step(_) | :unexplained => money.signed(row.totals.change())
  }
}

// This leaves out the trend, which the sign and the color give. A cause's effect and currency come
// first, since the end is cut off on a narrow screen.
fn short_title(settled: Group) -> Text {
  effect = settled.effect() else return settled.names()
  others = settled.keeping(Dimension.all.filter(dimension => dimension is not :currency))
  name = with_currency(effect.title, settled)
  if others.labels.is_empty() { name } else { "{name}: {others.names()}" }
}

// What's unexplained is shaded, and a level or a change that's too small for a cell is a line.
fn draw_span(edit frame: Frame, row: Row, scale: Span) {
  if frame.columns == 0 { return }
  (span, range) = (row.span, scale.to - scale.from)
  left = cells(min(span.from, span.to) - scale.from, range, frame.columns - 1)
  right = cells(max(span.from, span.to) - scale.from, range, frame.columns - 1)
  block = if row.place is :step(_) { "█" } else { "░" }
  bar = if left == right { "▏" } else { block.repeat(right - left) }
  style = if span.to == span.from {
    strong
  } else {
    trend_style(if span.to > span.from { :rise } else { :fall })
  }

  frame.put(left, 0, bar, style)
}

fn bridge_detail(row: Row, review: Review) {
  ui.panel(row.title, () => {
    reconciliation(row.totals, always_shows_change: false)
    figures(Effect.all.map(effect => (effect.title, money.signed(row.totals.effect(effect)))))
    clipped(() => ui.text(row.decision(review)?.summary() else ""))
  })
}
