// How the screen is laid out, and what each key does.
import extra/term_ui as ui
import ./app { App, Pace }
import ./dashboard
import ./job_board
import ./scene
import ./strip
import ./styles { gold, line, muted, notice, run }
import ./town { Outcome, top_speed }
import ./workshop { Job, JobRefusal }

const min_columns = 80
const min_rows = 24

const help: Str = embed "help.txt"
const leaving_question = "Leave the town?"

const bridge_keys = [
  ("←→", "speed"),
  ("c/C", "crew"),
  ("↑↓", "lode"),
  ("m", "stop"),
  ("+-", "hours"),
  ("w", "workshop"),
  ("Space", "pause"),
  ("123", "pace"),
  ("?", "help"),
]

// This runs again after every key or timer, so it changes the state only inside a handler.
pub fn show(edit app: App) {
  ui.with_size((columns, rows) => {
    if columns < min_columns or rows < min_rows {
      too_small_notice(edit app)
    } else {
      current_page(edit app, columns, rows)
    }

    if ui.is_pressed(:char('q')) {
      is_under_way = app.town.hour > 0 and app.town.outcome() is none
      if is_under_way { app.is_leaving = true } else { ui.quit() }
    }
  })
}

// A dialog's border would take what little room there is.
fn too_small_notice(edit app: App) {
  if app.is_leaving {
    ui.text(leaving_question)
    leaving_choices(edit app)
  } else {
    ui.text("The town is waiting for a terminal of at least {min_columns} by {min_rows}.")
  }
}

// Time passes only on the bridge.
fn current_page(edit app: App, columns: Size, rows: Size) {
  match app.page {
    :help => help_page(edit app)
    :log => log_page(edit app)
    :workshop(refusal) => workshop_page(edit app, refusal)
    :bridge => {
      bridge(app, columns, rows)
      if app.town.outcome() is some(outcome) {
        ending_dialog(edit app, outcome)
      } else if not app.is_leaving {
        take_orders(edit app)
      }
    }
  }

  if app.is_leaving {
    ui.dialog("leaving", leaving_question, () => leaving_choices(edit app))
  }
}

fn is_dismissed() -> Bool {
  ui.is_pressed(:enter) or ui.is_pressed(:escape) or ui.is_pressed(:char(' '))
}

fn help_page(edit app: App) {
  ui.label("Town of the Double Sunrise", style: gold)
  for row in help.lines() { ui.label(row) }
  ui.spacer()
  ui.label("Enter takes you to the bridge", style: notice)
  if is_dismissed() or ui.is_pressed(:char('?')) { app.page = :bridge }
}

fn log_page(edit app: App) {
  ui.label("The town's log", style: gold)
  ui.scroll_list("log", app.log.size, follows_end: true, at => dashboard.log_line(app.log[at]))
  ui.label("↑↓ scroll  Enter back to the bridge", style: muted)
  if is_dismissed() or ui.is_pressed(:char('l')) { app.page = :bridge }
}

fn workshop_page(edit app: App, refusal: JobRefusal?) {
  job_board.show(app.town, refusal)
  ui.spacer()
  ui.label("1-{Job.all.size} order a job  x cancel it  Enter back to the bridge", style: muted)
  for job in Job.all {
    if ui.is_pressed(:char(job.key)) {
      app.page = :workshop(none)
      app.order(job) catch reason { app.page = :workshop(reason) }
    }
  }

  if ui.is_pressed(:char('x')) {
    app.page = :workshop(none)
    app.cancel_job()
  }

  if is_dismissed() or ui.is_pressed(:char('w')) { app.page = :bridge }
}

fn leaving_choices(edit app: App) {
  ui.text("The game isn't saved.")
  if ui.is_pressed(:char('q'), help: "quit") { ui.quit() }
  if ui.is_pressed(:escape, help: "stay") or is_dismissed() { app.is_leaving = false }
  ui.key_help()
}

fn ending_dialog(edit app: App, outcome: Outcome) {
  title = match outcome {
    :circled => "You have circled Mercury!"
    :wrecked => "The town is lost"
  }

  ui.dialog("ending", title, () => {
    ui.label("{app.town.km().with_commas()} km in {(app.town.hour / 24).with_noun("day", "days")}")
    ui.label("{app.town.railway.mined.with_commas()} t of ore dug")
    ui.label(app.town.double_sunrises.with_noun("double sunrise", "double sunrises"), style: gold)
    homes = app.town.workshop.homes().with_noun("home", "homes")
    ui.label("Score {app.town.score.with_commas()}, with {homes}", style: gold)
    if ui.is_pressed(:char('a'), help: "this map again") { app = App.new(app.seed) }
    if ui.is_pressed(:char('l'), help: "log") { app.page = :log }
    if ui.is_pressed(:char('q'), help: "quit") { ui.quit() }
    ui.key_help()
  })
}

// The main screen.
fn bridge(app: App, columns: Size, rows: Size) {
  dashboard.header(app)
  scene.show(app.town, app.is_celebrating())
  dashboard.gauges(app.town)
  dashboard.growth(app.town)
  if app.town.outcome() is none { strip.show(app, columns) }
  ui.row(() => {
    ui.column(width: :fixed(46), () => dashboard.stops(app))
    ui.column(() => dashboard.crews(app.town))
  })

  log_rows = 3 + (rows - min_rows) / 2
  ui.column(height: :fixed(log_rows), () => {
    for entry in app.log.last_items(log_rows) { dashboard.log_line(entry) }
  })

  // The keys fill the narrowest screen, so there's no room for a space at either end.
  keys = bridge_keys.flat_map(((key, action)) => [run(" "), run(key), run(" {action}", muted)])
  line(keys[1..])
}

fn take_orders(edit app: App) {
  if ui.is_pressed(:left) { app.change_speed(-1) }
  if ui.is_pressed(:right) { app.change_speed(1) }
  if ui.is_pressed(:char('s')) { app.change_speed(-top_speed) }
  if ui.is_pressed(:char('r')) { app.run_for_it() }
  if ui.is_pressed(:char('c')) { app.send_crew() }
  if ui.is_pressed(:char('C')) { app.toggle_auto_crews() }
  if ui.is_pressed(:up) { app.select(-1) }
  if ui.is_pressed(:down) { app.select(1) }
  if ui.is_pressed(:char('m')) { app.toggle_stop() }
  for key in "+=".chars {
    if ui.is_pressed(:char(key)) { app.lengthen_stop(1) }
  }

  if ui.is_pressed(:char('-')) { app.lengthen_stop(-1) }

  if ui.is_pressed(:char('?')) { app.page = :help }
  if ui.is_pressed(:char('l')) { app.page = :log }
  if ui.is_pressed(:char('w')) { app.page = :workshop(none) }
  if ui.is_pressed(:char(' ')) { app.toggle_pause() }
  for pace in Pace.all {
    if ui.is_pressed(:char(pace_key(pace))) { app.play_at(pace) }
  }

  if ui.is_pressed(:char('.')) { app.pass_hour() }
  if not app.is_paused and ui.every("hour", app.pace.hour) { app.pass_hour() }
}

table pace_key(pace: Pace) -> Char {
  :slow  => '1'
  :brisk => '2'
  :fast  => '3'
}
