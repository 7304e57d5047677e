// The forecast strip: the days to come from left to right, if the town stays and as it's planned.
import extra/term_ui as ui
import extra/tui { Color, Run, Style }
import ./app { App }
import ./forecast { Forecast, Linger, Prediction, first_harm, horizon_hours }
import ./orbit
import ./styles { alarm, gold, line, muted, run }
import ./vitals { Harm, Level, full }
import ./words { span }

const title_width = 8

pub fn show(app: App, columns: Size) {
  forecast = app.forecast
  ui.row(gap: 1, () => {
    line([linger_advice(forecast.linger)])
    ui.spacer()
    line([plan_advice(forecast)])
  })

  scale = Scale.new(columns - title_width, app.town.hour)
  scale.row("If stay", forecast.if_staying, hours => {
    is_last_chance = forecast.linger is :then_run(wait)
      and hours.any(prediction => prediction.hour == app.town.hour + wait + 1)
    if is_last_chance { run("r", Style { ..alarm, reverse: true }) } else { sun_cell(hours) }
  })

  scale.row("On plan", forecast.as_planned, hours => sun_cell(hours))
  scale.row("  power", forecast.as_planned, hours => {
    level_cell(hours[0].vitals.power, :green, has_harm(hours, :blackout))
  })

  scale.row("   heat", forecast.as_planned, hours => {
    level_cell(hours[0].vitals.heat, :red, has_harm(hours, :overheating))
  })

  scale.axis()
}

type Scale { hours: Size, hours_per_cell: Size }

// The strip looks further ahead while the sun is slow.
fn Scale.new(cells: Size, now: Size) -> Scale {
  hours_per_cell = if orbit.dawn_speed(now) < 2.5 { 6 } else { 2 }
  Scale { hours_per_cell, hours: min(cells * hours_per_cell, horizon_hours) }
}

fn Scale.row(self, title: Str, predictions: [Prediction], cell: fn([Prediction]) -> Run) {
  var runs: List<Run> = [run(title.pad_end(title_width), muted)]
  for hours in predictions.first_items(@hours).chunks(@hours_per_cell) { runs.push(cell(hours)) }
  line(runs)
}

fn Scale.axis(self) {
  cells = @hours / @hours_per_cell
  cells_per_mark = 12
  var marks = " ".repeat(title_width)
  for cell in 0..cells by cells_per_mark {
    mark = if cell == 0 { "└now" } else { "└{cell * @hours_per_cell / 24}d" }
    room = min(cells_per_mark, cells - cell)
    if mark.char_count() <= room { marks.add(mark + "─".repeat(room - mark.char_count())) }
  }

  ui.label(marks, style: muted)
}

fn has_harm(hours: [Prediction], harm: Harm) -> Bool { hours.any(hour => hour.harm == harm) }

const night = Color.rgb(22, 26, 60)
const shadow = Color.rgb(62, 56, 78)
const sunlight = Color.rgb(250, 200, 70)

fn sun_cell(hours: [Prediction]) -> Run {
  if hours.any(hour => hour.is_double_sunrise) {
    return run("★", Style { ..gold, background: :magenta })
  }

  visible = hours.sum(hour => hour.sky.visible()) / F64(hours.size)
  is_shaded = hours.any(hour => hour.sky.is_in_shadow())
  background = if is_shaded { shadow } else { night }
  lettering = if visible > 0.0 {
    Style { color: :black, background: sunlight }
  } else {
    Style { color: :white, background }
  }

  if hours.any(hour => hour.harm is not none) {
    return run("!", Style { ..alarm, background: lettering.background })
  }

  if hours.any(hour => hour.activity is :out_of_track) { return run("x", lettering) }
  if 0.0 < visible < 1.0 {
    return run(["░", "▒", "▓"][(visible * 3.0).to_int_clamped(0, 2)], Style {
      color: sunlight,
      background,
    })
  }

  if hours.any(hour => hour.activity is :mining) { return run("◆", lettering) }
  if visible > 0.0 {
    return run("█", Style { color: sunlight, background: sunlight })
  }

  run(if is_shaded { "^" } else { "·" }, lettering)
}

fn level_cell(level: Level, color: Color, is_harmful: Bool) -> Run {
  if is_harmful { return run("!", alarm) }
  run(["▁", "▂", "▃", "▄", "▅", "▆", "▇"][(level * 6 + full / 2) / full], Style { color })
}

fn countdown_style(hours: Size) -> Style {
  if hours < 6 { alarm } else { Style { bold: true } }
}

fn linger_advice(linger: Linger) -> Run {
  match linger {
    :game_over => panic("the strip isn't shown once the game has ended")
    :then_run(0) => run("Run for the dark now! Press r", alarm)
    :then_run(hours) => run("Linger {span(hours)}, then run", countdown_style(hours))
    :until_blackout(hours) => run("Linger {span(hours)}, then blackout", countdown_style(hours))
    :until_overheating(hours) => run("Overheats in {span(hours)}, no clean escape", alarm)
  }
}

fn plan_advice(forecast: Forecast) -> Run {
  plan = forecast.as_planned
  harm = first_harm(plan)
  unharmed = plan[..harm?.1 else plan.size]
  if unharmed.find_where(hour => hour.is_double_sunrise) is some(hours)
      and not forecast.is_harm_near() {
    return run("Plan: ★ double sunrise in {span(hours + 1)}", gold)
  }

  (kind, hours) = harm else return run("Plan: all clear", Style { color: :green })
  cause = if unharmed.last()?.activity is some(:out_of_track) { "track ends, " } else { "" }
  run(
    "Plan: {cause}{kind.name} in {span(hours)}",
    if forecast.is_harm_near() { alarm } else { Style {} },
  )
}
