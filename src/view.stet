// What the screen shows, and what each key does.
import extra/term_ui as ui
import ./app { App }
import ./calendar { day_text }

// This runs again after every key or timer, so the state changes only inside a handler.
pub fn show(edit app: App) {
  handle_keys(edit app)
  if app.is_running and ui.every("days", app.pace.beat) { app.beat() }

  pace = if app.is_running { app.pace.name } else { "paused" }
  ui.label("Year {app.date.year}  {day_text(app.date.day)}  {pace}")
}

fn handle_keys(edit app: App) {
  if ui.is_pressed(:char(' ')) { app.is_running = not app.is_running }
  if ui.is_pressed(:char('+')) or ui.is_pressed(:char('=')) { app.change_pace(1) }
  if ui.is_pressed(:char('-')) { app.change_pace(-1) }
  if ui.is_pressed(:char('q')) { ui.quit() }
}
