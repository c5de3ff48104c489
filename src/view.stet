// What the screen shows. It also notes where the list's rows are drawn, for input.stet to check a
// click against.
part queue_screen, bridge_screen

import extra/term_ui as ui
import extra/tui { Frame, Run, Style }
import ./app { App, Question }
import ./bridge { Row, Span }
import ./charge { Effect, Totals }
import ./detail { Detail, Swing }
import ./group { Dimension, Group, Trend, charge_title, main_dimensions }
import ./input
import ./money { Cents }
import ./queue { Proposal }
import ./review { Review }
import ./sight { Layout, Screen }
import ./stop { Stop }

const muted = Style { dim: true }
const strong = Style { bold: true }
const warning = Style { color: :yellow, bold: true }

fn trend_style(trend: Trend) -> Style {
  if trend is :hidden_rise { return Style { color: :yellow } }
  Style { color: if trend.is_fall { :green } else { :red } }
}

// This runs several times after every key, so change the app only inside a handler.
pub fn show(edit app: App, edit screen: Screen) {
  input.catch_slips(edit app, edit screen)
  ui.with_size((_, lines) => whole_screen(edit app, edit screen, lines))
}

fn whole_screen(edit app: App, edit screen: Screen, screen_lines: Size) {
  // The figures are measured apart, or a small screen would cut them as one.
  figure_lines = lines_of(() => bill_figures(app.review))
    + lines_of(() => decision_figures(app.review))
    + lines_of(() => progress(app))

  // The list's rows come after those, its panel's border and its headings.
  screen.layout = Layout { first_line: figure_lines + 2 }
  match app.page {
    :queue => queue_screen(edit app, edit screen)
    :bridge(selected) => bridge_screen(edit app, edit screen, selected)
  }

  input.common_keys(edit app)
  notice_line(app)
  ui.key_help()
  if app.question is some(question) {
    question_dialog(edit app, edit screen.layout, question, screen_lines)
  }

  if app.stop is some(stop) { stop_warning(app, stop) }

  // A frame that looks like the last one isn't written, so its warning would never count as drawn.
  if ui.has_changed("stop", "{app.stop?.number else 0}") and app.stop is not none { ui.repaint() }
}

fn notice_line(app: App) {
  match app.notice {
    some(:done(text)) => ui.label(text, style: Style { color: :cyan })
    some(:warning(text)) => ui.text(text, style: warning)
    none => ui.label("")
  }
}

// This floats over the last lines, so that it moves no row, and is in sight on a small screen.
fn stop_warning(app: App, stop: Stop) {
  ui.overlay(:bottom_left, width: :fill, () => {
    if app.notice is not none { notice_line(app) }
    clipped(() => ui.text(stop.mishap.warning(), style: warning))
    ui.label("Press Esc to go on. Until then, other keys do nothing.", style: warning)
  })
}

// Draws the children, and returns how many lines they take.
fn lines_of(children: fn()) -> Size {
  var taken: Size = 0
  ui.with_size(height: :fit, (_, lines) => {
    taken = lines
    children()
  })

  taken
}

fn note_rows_in_view(edit layout: Layout, list_name: Str) {
  (layout.first_row, layout.end_row) = ui.visible_items(list_name)
}

fn question_dialog(edit app: App, edit layout: Layout, question: Question, screen_lines: Size) {
  (title, subject) = match question {
    :owner => ("Send to which owner?", app.proposal()?.group else panic("a group is selected"))
    :note(step) => ("Note", app.review.steps[step].decision.group)
  }

  placeholder = if question is :owner { app.suggested_owner() } else { "" }
  wanted = if question is :owner { "a name" } else { "the reason" }
  ui.dialog("question", title, width: :percent(80), () => {
    // It's centered, and besides the subject it has two borders, the answer and the hint.
    height = lines_of(() => clipped(() => ui.text(subject.title(), style: strong))) + 4
    layout.first_covered = (screen_lines - height) / 2
    layout.end_covered = layout.first_covered + height

    if ui.text_input("answer", edit app.answer, placeholder: placeholder) { app.submit_answer() }
    input.question_keys(edit app)
    hint = "Type {wanted} and press Enter, or press Esc to cancel."
    ui.label(if app.stop is none { hint } else { "" }, style: muted)
  })
}

fn bill_figures(review: Review) {
  figures([("Bill", from_and_to(review.bills)), ("Change", money.signed(review.bills.change()))])
}

fn decision_figures(review: Review) {
  figures([
    ("Unexplained", money.signed(review.remainder.change())),
    ("Expected", money.signed(review.expected_change())),
    ("With owners", money.signed(review.change_with_owners())),
  ])
}

// The remainder is a net figure, so it can be zero while much is left to review.
fn progress(app: App) {
  ui.row(gap: 2, () => {
    figures([("Rises and falls left", money.plain(app.listing.open_weight))])
    ui.progress_bar(thousandths_settled(app), 1000, style: Style { color: :cyan })
  })
}

fn thousandths_settled(app: App) -> Size {
  if app.full_weight == 0 { return 1000 }

  // Settling a fall that offset a rise can leave more than there was at the start.
  Int(max(app.full_weight - app.listing.open_weight, 0) * 1000 / app.full_weight)
}

// Labels and notes can be of any length, so text that has them is cut off before it crowds out the
// lists and the figures.
fn clipped(text: fn()) { ui.column(height: :at_most(4), text) }

const figure_gap = "   "

// Shows a row of named amounts.
fn figures(named: [(Str, Text)]) {
  var runs = List<Run>()
  for (name, amount) in named {
    runs.push(Run {
      text: if runs.is_empty() { "{name} " } else { "{figure_gap}{name} " },
      style: muted,
    })

    runs.push(Run { text: amount, style: strong })
  }

  ui.styled_text(runs)
}

fn with_currency(text: Str, cause: Group) -> Text {
  if cause.label(:currency) is some(currency) { "{text} {currency.title()}" } else { text }
}

fn from_and_to(totals: Totals) -> Text {
  "{money.plain(totals.before)} → {money.plain(totals.after)}"
}

// Shows some charges' amounts in the two bills, and how one comes to the other. If nothing is
// elsewhere, their change is just the difference, so a caller may leave it out.
fn reconciliation(totals: Totals, always_shows_change: Bool = true) {
  amounts: List<(Str, Text)> = [(totals.count.with_noun("charge", "charges"), from_and_to(totals))]
  named = amounts + [("Change", money.signed(totals.change()))]
  if totals.elsewhere() == 0 {
    return figures(if always_shows_change { named } else { amounts })
  }

  // Wrapping could part the last figure from its name, so if it doesn't fit, it gets its own row.
  elsewhere: List<(Str, Text)> = [("Elsewhere", money.signed(totals.elsewhere()))]
  all = named + elsewhere
  width = all.map(((name, amount)) => "{name} {amount}").join(figure_gap).char_count()
  ui.with_size(height: :fit, (columns, _) => {
    if width <= columns { return figures(all) }
    figures(named)
    figures(elsewhere)
  })
}

// Scales an amount so that `full` takes `width` cells.
fn cells(amount: Cents, full: Cents, width: Size) -> Size {
  require 0 <= amount <= full

  if full == 0 { 0 } else { Int((amount * width + full / 2) / full) }
}
