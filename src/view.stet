// What the screen shows, and what each key does.
import extra/term_ui as ui
import ./app { App }
import ./chart

// This runs again after every key, so the state changes only inside a handler.
pub fn show(edit app: App) {
  ui.canvas((edit frame) => chart.draw(edit frame, app.day.value, app.focus))
  if ui.is_pressed(:char('q'), help: "quit") { ui.quit() }
  ui.key_help()
}
