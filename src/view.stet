// How the screen is laid out, and what each key does.
import extra/term_ui as ui
import ./app { App, Pace }
import ./dashboard { muted }
import ./scene
import ./strip
import ./town { top_speed }

const min_columns = 80
const min_rows = 24

const key_line = "←→ speed  c crew  ↑↓ lode  m stop  +- hours  Space pause  123 pace  ? help"

// This runs again after every key or timer, so it changes the state only inside a handler.
pub fn show(edit app: App) {
  ui.with_size((columns, rows) => {
    if columns < min_columns or rows < min_rows {
      ui.text("The town is waiting for a terminal of at least {min_columns} by {min_rows}.")
    } else {
      bridge(app, columns, rows)
      take_orders(edit app)
    }
  })

  if ui.is_pressed(:char('q')) { ui.quit() }
}

// The main screen.
fn bridge(app: App, columns: Size, rows: Size) {
  dashboard.header(app)
  scene.show(app.town)
  dashboard.gauges(app.town)
  strip.show(app, columns)
  ui.row(() => {
    ui.column(width: :fixed(46), () => dashboard.stops(app))
    ui.column(() => dashboard.crews(app.town))
  })

  log_rows = 3 + (rows - min_rows) / 2
  ui.column(height: :fixed(log_rows), () => {
    for entry in app.log.last_items(log_rows) { dashboard.log_line(entry) }
  })

  ui.label(key_line, style: muted)
}

fn take_orders(edit app: App) {
  if ui.is_pressed(:left) { app.change_speed(-1) }
  if ui.is_pressed(:right) { app.change_speed(1) }
  if ui.is_pressed(:char('s')) { app.change_speed(-top_speed) }
  if ui.is_pressed(:char('r')) { app.run_for_it() }
  if ui.is_pressed(:char('c')) { app.send_crew() }
  if ui.is_pressed(:up) { app.select(-1) }
  if ui.is_pressed(:down) { app.select(1) }
  if ui.is_pressed(:char('m')) { app.toggle_stop() }
  for key in "+=".chars {
    if ui.is_pressed(:char(key)) { app.lengthen_stop(1) }
  }

  if ui.is_pressed(:char('-')) { app.lengthen_stop(-1) }

  if ui.is_pressed(:char(' ')) { app.is_paused = not app.is_paused }
  for pace in Pace.all {
    if ui.is_pressed(:char(pace_key(pace))) { (app.pace, app.is_paused) = (pace, false) }
  }

  if ui.is_pressed(:char('.')) { app.pass_hour() }
  if not app.is_paused and ui.every("hour", app.pace.hour) { app.pass_hour() }
}

table pace_key(pace: Pace) -> Char {
  :slow  => '1'
  :brisk => '2'
  :fast  => '3'
}
