// What the screen shows, and what each key does.
import extra/term_ui as ui
import ./charge { Effect, Totals }
import ./money

pub fn show(totals: Totals) {
  ui.label("{money.plain(totals.before)} → {money.plain(totals.after)}")
  for effect in Effect.all {
    ui.label("{effect.title} {money.signed(totals.effect(effect))}")
  }

  if ui.is_pressed(:char('q'), help: "quit") { ui.quit() }
  ui.key_help()
}
