// What the screen shows, and what each key does.
import extra/term_ui as ui
import ./app { App }

// This runs again after every key, so the state changes only inside a handler.
pub fn show(edit app: App) {
  for station in app.plan.stations { ui.label(station.name) }
  if ui.is_pressed(:char('q'), help: "quit") { ui.quit() }
  ui.key_help()
}
