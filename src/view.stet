// What the screen shows, and what each key does.
import extra/term_ui as ui
import ./money { Cents }

pub fn show(before: Cents, after: Cents) {
  ui.label("{money.plain(before)} → {money.plain(after)}  {money.signed(after - before)}")
  if ui.is_pressed(:char('q'), help: "quit") { ui.quit() }
  ui.key_help()
}
