// The parts of the screen that are text: the gauges, the stops, the crews and the log's lines.
import extra/term_ui as ui
import extra/tui { Color, Run, Style }
import ./app { App }
import ./crew { Crew }
import ./logbook { Entry, Tone }
import ./orbit { equator_km }
import ./styles { alarm, gold, line, muted, notice, run }
import ./town { Activity, Town, crew_count }
import ./vitals { Level, full }
import ./words { clock, crew_names, span }

pub fn header(app: App) {
  town = app.town
  pace = if app.is_paused { "PAUSED" } else { ">".repeat(Int(app.pace) + 1) }
  ui.row(gap: 2, () => {
    ui.label("Town of the Double Sunrise {"★".repeat(town.double_sunrises)}", style: gold)
    ui.spacer()
    ui.label("{town.km().with_commas()} of {equator_km.with_commas()} km")
    ui.label(clock(town.hour))
    ui.label(pace.pad_end(6), style: Style { bold: true, reverse: app.is_paused })
  })
}

const gauge_width = 14

fn gauge(title: Str, level: Level, color: Color, is_critical: Bool) -> List<Run> {
  filled = (level * gauge_width).ceil_div(full)
  [
    run("{title} "),
    run("█".repeat(filled), Style { color }),
    run("░".repeat(gauge_width - filled), muted),
    run(" {level * 100 / full}%".pad_end(7), if is_critical { alarm } else { Style {} }),
  ]
}

table activity_label(activity: Activity) -> (Str, Style) {
  :standing     => ("standing", muted)
  :rolling      => ("rolling", muted)
  :mining       => ("mining", notice)
  :out_of_track => ("NO TRACK", alarm)
  :out_of_power => ("NO POWER", alarm)
}

pub fn gauges(town: Town) {
  levels = town.vitals
  power = gauge("Power", levels.power, :green, levels.power < full / 5)
  heat = gauge("Heat", levels.heat, :red, levels.heat > full * 4 / 5)
  hull = gauge("Hull", levels.hull, :blue, town.harm is not none)
  line(power + heat + hull)

  (doing, style) = activity_label(town.activity)
  railway = town.railway
  price = if railway.next_section() is some(ground) { ", section {ground.price} t" } else { "" }
  is_short = railway.next_section() is not none and not railway.can_pay()
  line([
    run("Speed {town.speed} km/h".pad_end(14)),
    run(doing.pad_end(13), style),
    run("Ore  {railway.ore} t{price}".pad_end(26), if is_short { alarm } else { Style {} }),
    run("Track ahead {railway.km_ahead()} km"),
  ])
}

pub fn ore_to_spare(town: Town) -> Run {
  spare = town.spare_ore()
  if spare < 0 { run("{-spare} t short", alarm) } else { run("{spare} t spare") }
}

pub fn job_in_hand(town: Town) -> Run {
  work = town.workshop.in_hand else return run("no job", muted)
  run("{work.job.title}, {work.hours_left}h left", notice)
}

// The row below the gauges, whose columns it shares.
pub fn growth(town: Town) {
  spare = ore_to_spare(town)
  line([
    run("Score {town.score.with_commas()}".pad_end(14)),
    run(town.workshop.homes().with_noun("home", "homes").pad_end(13)),
    run(spare.text.pad_end(26), spare.style),
    job_in_hand(town),
  ])
}

// The stops sit beside the crews, and have as many rows.
pub fn stops(app: App) {
  town = app.town
  ui.label("  Lode            Away    Ore  Rate  Stop", style: muted)
  first = max(town.next_mine(), app.selected - crew_count + 1)
  for offset, mine in town.mines[first..].first_items(crew_count) {
    is_selected = first + offset == app.selected
    lode = mine.lode
    name =
      "{if is_selected { ">" } else { " " }} {lode.name}{if lode.is_lookout { "★" } else { "" }}"
    line([
      run(name.pad_end(14), if lode.is_lookout { gold } else { Style { bold: is_selected } }),
      run("{lode.km - town.km()} km".pad_start(8)),
      run("{mine.tonnes_left} t".pad_start(7) + "{mine.rate}/h".pad_start(6) + "  "),
      if mine.stop_hours > 0 { run(span(mine.stop_hours), notice) } else { run("pass", muted) },
    ])
  }
}

fn crew_status(crew: Crew, town: Town) -> Run {
  safe = "safe {crew.safe_hours(town.railway, town.land.value, town.hour)}h"
  away = "{max(crew.km - town.km(), 0)} km".pad_start(8)
  match crew.duty {
    :home if town.railway.next_section() is none => run("home, all done", muted)
    :home => run("home, c sends", notice)
    :outbound => run("outbound {away}  {safe}")
    :working => run("laying   {away}  {safe}")
    :waiting_for_ore => run("no ore   {away}  {safe}", Style { color: :yellow })
    :returning => run("returning{away}")
  }
}

pub fn crews(town: Town) {
  ui.label(if town.has_auto_crews { "Crew (auto)" } else { "Crew" }, style: muted)
  for number, crew in town.crews {
    line([run(crew_names[number].pad_end(5)), crew_status(crew, town)])
  }
}

table tone_style(tone: Tone) -> Style {
  :routine     => Style {}
  :notable     => notice
  :warning     => alarm
  :celebration => Style { ..gold, reverse: true }
}

pub fn log_line(entry: Entry) {
  line([run(clock(entry.hour).pad_end(14), muted), run(entry.text, tone_style(entry.tone))])
}
