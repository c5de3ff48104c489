// The bridge as a waterfall chart, and the details of the selected row.
part of view

data BridgeRow {
  title: Text,
  // This is for the chart, where the sign and the color already give the trend.
  short_title: Text? = none,
  status: Text = "",
  amount: Text,
  span: Span,
  totals: Totals,
  summary: Text = "",
}

// A cause's name is longer than a group's, so it gets some of the chart's room.
fn bridge_headings(review: Review) -> List<ui.TableColumn> {
  has_cause = review.steps.any(step => step.decision.group.effect() is not none)
  [
    ui.TableColumn { title: "", width: :weighted(if has_cause { 3 } else { 2 }) },
    ui.TableColumn { title: "decision", width: :at_most(18) },
    ui.TableColumn { title: "amount", width: :fit, align: :right },
    ui.TableColumn { title: "", width: :fill },
  ]
}

fn bridge_rows(review: Review) -> List<BridgeRow> {
  spans = bridge.spans(review)
  var rows = List<BridgeRow>()
  rows.push(bill_row("Earlier bill", review.bills.before, review.bills))
  for at, step in review.steps {
    rows.push(BridgeRow {
      title: step.decision.group.title(),
      short_title: short_title(step.decision.group),
      status: step.decision.verdict.title(),
      amount: money.signed(step.totals.change()),
      span: spans[at],
      totals: step.totals,
      summary: step.decision.summary(),
    })
  }

  rows.push(BridgeRow {
    title: "Unexplained",
    amount: money.signed(review.remainder.change()),
    span: spans[review.steps.size],
    totals: review.remainder,
  })

  rows.push(bill_row("Later bill", review.bills.after, review.bills))
  rows
}

// A cause's effect and currency come first, since the end is cut off on a narrow screen.
fn short_title(settled: Group) -> Text {
  effect = settled.effect() else return settled.names()
  others = settled.keeping(Dimension.all.filter(dimension => dimension is not :currency))
  name = with_currency(effect.title, settled)
  if others.labels.is_empty() { name } else { "{name}: {others.names()}" }
}

fn bill_row(title: Str, total: Cents, bills: Totals) -> BridgeRow {
  BridgeRow {
    title,
    amount: money.plain(total),
    span: Span { from: total, to: total },
    totals: bills,
  }
}

fn bridge_screen(edit app: App, edit screen: Screen, selected: Size) {
  rows = bridge_rows(app.review)

  // The chart covers only the range that the running total passes through, since on a scale from
  // zero most changes would be too small to see.
  levels = rows.map(row => row.span.to).sorted()
  scale = Span { from: levels[0], to: levels[levels.size - 1] }

  headings = bridge_headings(app.review)
  var chosen = selected
  ui.panel("Bridge", () => {
    chosen = ui.table_list("bridge", headings, rows.size, selected, (row, column) => {
      bridge_cell(rows[row], column, scale)
    })
  })

  note_rows_in_view(edit screen.layout, "bridge")
  input.follow_list(edit app, edit screen, chosen)
  bridge_detail(rows[chosen])
  input.bridge_keys(edit app)
}

fn bridge_cell(row: BridgeRow, column: Size, scale: Span) {
  style = Style { bold: row.status.is_empty() }
  match column {
    0 => ui.label(row.short_title else row.title, style: style)
    1 => ui.label(row.status)
    2 => ui.label(row.amount, style: style, align: :right)
    else => ui.canvas(height: :fixed(1), (edit frame) => draw_span(edit frame, row, scale))
  }
}

// What's unexplained is shaded, and a level or a change that's too small for a cell is a line.
fn draw_span(edit frame: Frame, row: BridgeRow, scale: Span) {
  if frame.columns == 0 { return }
  (span, range) = (row.span, scale.to - scale.from)
  left = cells(min(span.from, span.to) - scale.from, range, frame.columns - 1)
  right = cells(max(span.from, span.to) - scale.from, range, frame.columns - 1)
  block = if row.status.is_empty() { "░" } else { "█" }
  bar = if left == right { "▏" } else { block.repeat(right - left) }
  style = if span.to == span.from {
    strong
  } else {
    trend_style(if span.to > span.from { :rise } else { :fall })
  }

  frame.put(left, 0, bar, style)
}

fn bridge_detail(row: BridgeRow) {
  ui.panel(row.title, () => {
    if row.totals.elsewhere() == 0 {
      figures([(row.totals.count.with_noun("charge", "charges"), from_and_to(row.totals))])
    } else {
      reconciliation(row.totals)
    }

    figures(Effect.all.map(effect => (effect.title, money.signed(row.totals.effect(effect)))))
    clipped(() => ui.text(row.summary))
  })
}
