// What the screen shows, and what each key does.
import extra/term_ui as ui
import ./app { App }
import ./orbit

pub fn show(edit app: App) {
  ui.label("Day {app.town.hour / 24 + 1} {(app.town.hour % 24).zero_pad(2)}:00")
  ui.label("Dawn moves at {orbit.dawn_speed(app.town.hour).to_fixed(1)} km/h")
  if ui.is_pressed(:char('.'), help: "wait an hour") { app.pass_hour() }
  if ui.is_pressed(:char('q'), help: "quit") { ui.quit() }
  ui.key_help()
}
