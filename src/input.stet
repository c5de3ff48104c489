// What each key and click does, and which of them stop the program. This draws nothing. The view
// calls it along the way, since a handler belongs to the element that it's called in.
import extra/term_ui as ui
import ./app { App }
import ./sight { Screen }

// These work in the queue and in the bridge.
pub fn common_keys(edit app: App) {
  if ui.is_pressed(:char('u'), help: "undo") { app.undo() }
  if ui.is_pressed(:char('q'), help: "quit") { ui.quit() }
}

// These work even once the queue is empty.
pub fn queue_keys(edit app: App) {
  if ui.is_pressed(:char('c'), help: app.listing.mode.other.name) { app.switch_list() }
  if ui.is_pressed(:char('n')) { app.ask_note() }
  if ui.is_pressed(:char('v'), help: "bridge") { app.show_bridge() }
}

// These need a group or a cause to be selected.
pub fn group_keys(edit app: App) {
  if ui.is_pressed(:char('e'), help: "expected") { app.settle(:expected) }
  if ui.is_pressed(:char('o'), help: "owner") { app.ask_owner() }
  if ui.is_pressed(:char('b'), help: "finer") { app.break_down() }
  if not app.listing.breakdowns.is_empty() {
    if ui.is_pressed(:char('g'), help: "regroup") { app.regroup() }
    if ui.is_pressed(:escape, help: "back") { app.close_breakdown() }
  }
}

pub fn bridge_keys(edit app: App) {
  if ui.is_pressed(:char('n'), help: "note") { app.ask_note() }
  if ui.is_pressed(:char('v'), help: "queue") or ui.is_pressed(:escape) { app.show_queue() }
}

// A dialog gets only the handlers that are inside it.
pub fn question_keys(edit app: App) {
  if ui.is_pressed(:escape) { app.cancel_question() }
  catch_joined_escape(edit app)
}

// Selects the row that a list has moved to. Clicks and the wheel reach a list even while the
// program is stopped, since only keys and pastes can be held back, so this is where they end.
pub fn follow_list(edit app: App, edit screen: Screen, row: Size) {
  if app.stop is not none or row == app.selected_row() { return }
  screen.moved_from = app.selected_row()
  app.select(row)
}

// Stops the program at a key or a click that can't be trusted, and holds back those behind it. This
// has to come first in each pass.
pub fn catch_slips(edit app: App, edit screen: Screen) {
  catch_stale_click(edit app, edit screen)
  hold_keys_while_stopped(edit app)
  catch_joined_escape(edit app)
}

// No handler can get a click before a list does, so a stale one has to be taken back in the next
// pass, while `screen` is still as it was when the list got it.
fn catch_stale_click(edit app: App, edit screen: Screen) {
  moved_from = screen.moved_from.take()
  ui.on_event(event => {
    :mouse(mouse) = event else return false
    if mouse.act is :press(:left) and not screen.is_as_drawn(app, mouse.row) {
      if moved_from is some(row) { app.select(row) }
      app.stop_for(:moved_row)
    }

    false
  })
}

fn hold_keys_while_stopped(edit app: App) {
  ui.intercept_keys(event => {
    if app.stop is none or event is :key(:char('c' | 'z'), :ctrl) { return false }
    if event is :key(:escape, :plain) { app.go_on() }
    true
  })
}

// Esc and a key right behind it arrive as Alt with that key, or if it's one such as O or [, as an
// unknown sequence. This only gets what the focused control leaves, so a question keeps its Alt
// keys.
fn catch_joined_escape(edit app: App) {
  ui.on_event(event => {
    is_joined = match event {
      :key(_, mods) => mods.has_alt
      :unknown(bytes) => bytes.starts_with("\x1b")
      else => false
    }

    if is_joined { app.stop_for(:joined_escape) }
    is_joined
  })
}
