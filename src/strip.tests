// These tests read the strip as a player would, and compare it with what then happens to the town.
import ./playing { app_at_lookout, app_with_every_stop, is_harmed, play_hour }
import ./reading { Cell, cells_of, is_dark, is_legible, is_red, is_sunny }
import ./town { Town }
import ./workshop { Job }

// The rows have no titles, so each character is a cell.
data Strip {
  width: Int,
  linger: Text,
  is_linger_red: Bool,
  plan: Text,
  is_plan_red: Bool,
  if_stay: Text,
  on_plan: Text,
  power: Text,
  heat: Text,
  axis: Text,
  // The four rows of cells again, with their colors.
  painted: List<List<Cell>>,
}

fn Strip.of(app: App, columns: Size = 80) -> Strip {
  var session = ui.Session.new((columns, 6))
  screen = session.render((edit provider) => with ui.View = edit provider { show(app, columns) })
  text = screen.text()
  [advice, if_stay, on_plan, power, heat, axis] = text.lines() else panic("not six rows: {text}")
  (linger, some(plan)) = advice.cut_text("Plan: ") else panic("there's no plan in {advice}")
  Strip {
    width: columns - 8,
    linger: linger.trim(),
    is_linger_red: is_red(screen, linger.trim()),
    plan,
    is_plan_red: is_red(screen, "Plan: {plan.trim()}"),
    if_stay: cells_after("If stay ", if_stay),
    on_plan: cells_after("On plan ", on_plan),
    power: cells_after("  power ", power),
    heat: cells_after("   heat ", heat),
    axis: cells_after("        ", axis),
    painted: cells_of(screen)[1..5].map(row => row[8..].filter(cell => cell.char != ' ')),
  }
}

fn cells_after(title: Str, row: Str) -> Text {
  (row.strip_prefix(title) else panic("{row} isn't the {title} row")).trim_end()
}

// Goes by the labels on the axis, which all have to agree.
fn Strip.hours_per_cell(self) -> Int {
  var cell = 0, scales = Set<Int>()
  for mark in @axis.split_text("└") {
    if mark.is_empty() { continue }
    if cell == 0 {
      expect mark.starts_with("now")
    } else {
      days = mark.cut('d').0.to_int() else panic("{mark} isn't a number of days")
      expect days * 24 % cell == 0
      scales.add(days * 24 / cell)
    }

    cell += 1 + mark.char_count()
  }

  [scale] = scales.keys() else panic("{@axis} doesn't have one scale")
  scale
}

// An hour that was really played, and the town at its end.
data Hour { town: Town, is_harmful: Bool, is_double_sunrise: Bool }

fn play_out(take town: Town, days: Int = 16) -> List<Hour> {
  var hours = List<Hour>()
  while hours.size < days * 24 and town.outcome() is none {
    before = copy town
    _ = town.pass_hour()
    hours.push(Hour {
      town,
      is_harmful: is_harmed(before, town),
      is_double_sunrise: town.double_sunrises > before.double_sunrises,
    })
  }

  hours
}

// The help's legend, with what matters most to the player first.
fn mark_for(hours: [Hour]) -> Str {
  if hours.any(hour => hour.is_double_sunrise) { return "★" }
  if hours.any(hour => hour.is_harmful) { return "!" }
  if hours.any(hour => hour.town.activity is :out_of_track) { return "x" }

  thirds_of_sun = 3.0 * hours.sum(hour => hour.town.sky().visible()) / F64(hours.size)
  if 0.0 < thirds_of_sun < 1.0 { return "░" }
  if 1.0 <= thirds_of_sun < 2.0 { return "▒" }
  if 2.0 <= thirds_of_sun < 3.0 { return "▓" }
  if hours.any(hour => hour.town.activity is :mining) { return "◆" }
  if thirds_of_sun > 0.0 { return "█" }
  if hours.all(hour => hour.town.sky().is_night()) { "·" } else { "^" }
}

fn bar_for(level: Int) -> Text {
  "{"▁▂▃▄▅▆▇".char_list()[(F64(6 * level) / 10_000.0).round().to_int_clamped(0, 6)]}"
}

fn is_overheating(hour: Hour) -> Bool { hour.is_harmful and hour.town.vitals.heat == 10_000 }

fn is_blackout(hour: Hour) -> Bool { hour.is_harmful and hour.town.vitals.power == 0 }

fn Strip.row_for(self, hours: [Hour], cell: fn([Hour]) -> Text) -> Text {
  scale = @hours_per_cell()
  hours.first_items(@width * scale).chunks(scale).map(part => cell(part)).join("")
}

// Every mark can be read, and shows by its colors whether the sun is up.
fn Strip.check_colors(self, cells: [Cell], hours: [Hour]) {
  parts = hours.chunks(@hours_per_cell()).list()
  for at, cell in cells {
    (ink, background) = (cell.style.color, cell.style.background)
    is_lit = parts[at].any(hour => hour.town.sky().is_sun_up())
    expect cell.style.reverse == (cell.char == 'r')
    expect (ink is :red) == (cell.char is 'r' | '!')
    expect match cell.char {
      'r' => background is :usual
      '█' => is_sunny(ink)
      '★' => is_sunny(ink) and is_legible(cell.style)
      '░' | '▒' | '▓' => is_sunny(ink) and is_dark(background)
      else => is_legible(cell.style)
        and if is_lit { is_sunny(background) } else { is_dark(background) }
    }
  }
}

fn check_bar_colors(cells: [Cell], color: Color) {
  for cell in cells {
    expect cell.style.color == if cell.char == '!' { :red } else { color }
    expect cell.style.background is :usual
  }
}

fn Strip.check_plan(self, town: Town) {
  hours = play_out(town)
  expect @on_plan == @row_for(hours, part => mark_for(part))
  expect @power == @row_for(hours, part => {
    if part.any(is_blackout) { "!" } else { bar_for(part[0].town.vitals.power) }
  })

  expect @heat == @row_for(hours, part => {
    if part.any(is_overheating) { "!" } else { bar_for(part[0].town.vitals.heat) }
  })

  @check_colors(@painted[1], hours)
  check_bar_colors(@painted[2], :green)
  check_bar_colors(@painted[3], :red)
  expect @plan == plan_for(hours)
  expect @is_plan_red == hours.first_items(36).any(hour => hour.is_harmful)
}

fn plan_for(hours: [Hour]) -> Text {
  harm = hours.find_where(hour => hour.is_harmful)
  if hours.find_where(hour => hour.is_double_sunrise) is some(sunrise)
      and not hours.first_items(max(sunrise + 1, 36)).any(hour => hour.is_harmful) {
    return "★ double sunrise in {span(sunrise + 1)}"
  }

  safe = harm else return "all clear"
  kind = if is_overheating(hours[safe]) { "overheating" } else { "blackout" }
  is_stuck = safe > 0 and hours[safe - 1].town.activity is :out_of_track
  "{if is_stuck { "track ends, " } else { "" }}{kind} in {span(safe)}"
}

// The hour of the last chance to run is taken from `linger`, which forecast.tests plays out.
fn Strip.check_stay(self, take town: Town, linger: Linger) {
  town.speed = 0
  hours = play_out(town)
  expect @if_stay == @row_for(hours, part => {
    begins = part[0].town.hour - 1 - town.hour
    is_last_chance = linger is :then_run(wait) and begins <= wait < begins + part.size
    if is_last_chance { "r" } else { mark_for(part) }
  })

  @check_colors(@painted[0], hours)
  expect @linger == linger_for(town, linger)
  expect @is_linger_red
    == (linger is :then_run(0..=5) | :until_blackout(0..=5) | :until_overheating(_))
}

fn linger_for(standing: Town, linger: Linger) -> Text {
  hours = play_out(standing, days: 30)
  safe = hours.find_where(hour => hour.is_harmful) else panic("no twilight lasts for a month")
  if is_blackout(hours[safe]) { return "Linger {span(safe)}, then blackout" }
  :then_run(wait) = linger else return "Overheats in {span(safe)}, no clean escape"
  if wait == 0 { "Run for the dark now! Press r" } else { "Linger {span(wait)}, then run" }
}

fn check_strip(app: App, columns: Size = 80) -> Strip {
  strip = Strip.of(app, columns)
  strip.check_plan(app.town)
  strip.check_stay(app.town, app.forecast.linger)
  strip
}

test "the strip comes true all through a lap, at both of its scales" {
  set_time_limit(120s)
  var app = app_with_every_stop(1), scales = Set<Int>(), marks = Set<Char>()
  while app.town.outcome() is none {
    if app.town.hour % 17 == 0 {
      strip = check_strip(app, 80 + app.town.hour % 150)
      scales.add(strip.hours_per_cell())
      marks.extend((strip.if_stay + strip.on_plan).char_list())
    }

    play_hour(edit app)
  }

  expect scales == Set.of([2, 6]) and marks == Set.of("█▓▒░·^★◆xr!".char_list())
}

test "the strip comes true in every hour of a game that's being lost" {
  var app = App.new(7)
  app.change_speed(each(-4, 0, 6))
  for _ in 0..each(0, 3) { app.send_crew() }
  if each(false, true) { app.toggle_auto_crews() }
  while app.town.outcome() is none {
    _ = check_strip(app)
    app.pass_hour()
  }
}

test "the strip comes true with each job in hand" {
  job = each(Job.all)
  var app = App.new(20)
  app.run_for_it()
  while job is :patch and app.town.harm is none { app.pass_hour() }
  app.order(job)
  while app.town.outcome() is none {
    _ = check_strip(app)
    app.pass_hour()
  }

  expect app.town.workshop.finished == [job]
}

fn pass_hours(edit app: App, hours: Int) {
  for _ in 0..hours { app.pass_hour() }
}

fn hours_until_harm(take app: App) -> Int {
  start = app.town.hour
  while app.town.vitals.hull == 10_000 { app.pass_hour() }
  app.town.hour - 1 - start
}

test "deep in the night, the strip counts the hours to each blackout" {
  var app = App.new(7)
  for _ in 0..3 { app.send_crew() }
  app.run_for_it()
  pass_hours(edit app, 30)
  strip = Strip.of(app)
  expect strip.plan == "blackout in 8h" and hours_until_harm(app) == 8
  app.change_speed(-10)
  expect strip.linger == "Linger 31h, then blackout" and hours_until_harm(app) == 31
}

test "the time until a blackout turns red under 6 hours" {
  (hours, is_danger) = each((6, false), (5, true), (0, true))
  var app = App.new(7)
  for _ in 0..3 { app.send_crew() }
  app.run_for_it()
  pass_hours(edit app, 30)
  app.change_speed(-10)
  pass_hours(edit app, 31 - hours)
  strip = Strip.of(app)
  expect strip.linger == "Linger {hours}h, then blackout" and strip.is_linger_red == is_danger
}

test "with 8 km of track left, the strip offers no escape" {
  var app = App.new(7)
  pass_hours(edit app, 73)
  app.run_for_it()
  strip = Strip.of(app)
  expect strip.linger == "Overheats in 12h, no clean escape"
  expect strip.plan == "track ends, overheating in 14h" and hours_until_harm(app) == 14
}

test "the strip counts down to the second sunrise, and not to the sunset before it" {
  var app = app_at_lookout(1)
  is_up = play_out(app.town).map(hour => hour.town.sky().is_sun_up())
  [lit, dark, _] = is_up.chunks_by(up => up).map(part => part.size) else panic("no night")
  second = lit + dark
  expect Strip.of(app).on_plan.count("★") == 1
  expect check_strip(app).plan == "★ double sunrise in {span(second + 1)}"
  pass_hours(edit app, second)
  expect check_strip(app).plan == "★ double sunrise in 1h"
  app.pass_hour()
  expect app.is_celebrating() and not check_strip(app).plan.contains("★")
}

test "a double sunrise doesn't hide a blackout that comes before it, or soon after it" {
  var app = app_at_lookout(1), warnings = 0
  while app.town.sky().is_sun_up() { app.pass_hour() }
  if each(true, false) {
    // The crews take the power that would have seen the town through the night.
    for _ in 0..3 { app.send_crew() }
  } else {
    // The town will dash into the dark at the first gleam, with little left in its battery.
    sunrise = play_out(app.town).find_where(hour => hour.is_double_sunrise) else panic("no sunrise")
    app.lengthen_stop(sunrise + 1 - app.town.mines[app.selected].stop_hours)
    app.change_speed(10)
  }

  while app.town.double_sunrises == 0 and app.town.outcome() is none {
    strip = check_strip(app)
    if strip.on_plan.contains("★") and strip.plan.starts_with("blackout") { warnings += 1 }
    app.pass_hour()
  }

  expect warnings > 0
}

test "at the start of map 2, each mark stands out, and full sun is in the color of sunlight" {
  strip = check_strip(App.new(2))
  cells = strip.painted[0] + strip.painted[1]
  for mark in "^x!░".chars {
    marked = cells.filter(cell => cell.char == mark)
    expect not marked.is_empty() and marked.all(cell => is_legible(cell.style))
  }

  full_sun = strip.painted[0].filter(cell => cell.char == '█')
  expect not full_sun.is_empty() and full_sun.all(cell => cell.style.color == sunlight)
}

test "a rim's shadow looks unlike the night" {
  var running = App.new(2)
  running.run_for_it()
  cells = Strip.of(App.new(2)).painted[1] + Strip.of(running).painted[1]
  [shaded, dark] = "^·".char_list().filter_map(mark => cells.first_where(cell => cell.char == mark))
    else panic("the plans have both")
  expect shaded.style.background != dark.style.background
}
