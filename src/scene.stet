// The picture: a window on the sun, beside a side view of the town with the west to its right.
import extra/term_ui as ui
import extra/tui { Color, Frame, Style }
import ./land { Land, section_count, section_km }
import ./orbit
import ./sky { Sky }
import ./town { Town }
import ./vitals
import ./words { crew_names }

pub fn show(town: Town, is_celebrating: Bool) {
  ui.row(height: :fill, gap: 1, () => {
    ui.canvas(width: :percent(27), (edit frame) => draw_window(edit frame, town.sky(), town.hour))
    ui.canvas((edit frame) => {
      draw_side_view(edit frame, town)
      if is_celebrating { draw_fireworks(edit frame, town.hour) }
    })
  })
}

type Rgb = (u8, u8, u8)

const space: Rgb = (6, 8, 22)
const corona: Rgb = (150, 80, 40)
const sun: Rgb = (255, 240, 170)
const dark_rock: Rgb = (44, 46, 70)
const lit_rock: Rgb = (205, 165, 105)
const steel: Rgb = (190, 205, 225)
const ore: Rgb = (90, 230, 220)
const ember: Rgb = (255, 80, 50)

fn color(rgb: Rgb) -> Color { :rgb(rgb.0, rgb.1, rgb.2) }

fn mix(from: u8, to: u8, amount: F64) -> u8 {
  u8((F64(from) + (F64(to) - F64(from)) * amount.clamp(0.0, 1.0)).to_int_clamped(0, 255))
}

fn blend(from: Rgb, to: Rgb, amount: F64) -> Color {
  :rgb(mix(from.0, to.0, amount), mix(from.1, to.1, amount), mix(from.2, to.2, amount))
}

fn star(column: Int, row: Int) -> Str {
  match ((column * 7919 + row * 104_729).pow(2) / 97) % 47 {
    0 => "·"
    1 => "."
    else => " "
  }
}

// A cell is two pixels high, and the skyline is the top of the ground.
fn draw_window(edit frame: Frame, sky: Sky, hour: Size) {
  sky_rows = frame.rows - 2
  height = sky.altitude - sky.skyline

  // The view widens to keep a high sun in the window.
  pixels_per_degree = F64(min(2 * sky_rows, frame.columns)) / max(1.7, height + sky.radius + 0.2)

  // However wide the view is, the disc has to cover a pixel.
  radius = max(sky.radius, 0.75 / pixels_per_degree)
  for row in 0..sky_rows {
    for column in 0..frame.columns {
      across = (F64(column) + 0.5 - F64(frame.columns) / 2.0) / pixels_per_degree
      up = F64(2 * (sky_rows - row) - 1) / pixels_per_degree - height
      is_top_lit = across.hypot(up + 0.5 / pixels_per_degree) < radius
      is_bottom_lit = across.hypot(up - 0.5 / pixels_per_degree) < radius
      glow = (sky.radius / max(across.hypot(up), sky.radius)).powi(2)
      glyph = half_block(is_top_lit, is_bottom_lit)
        else if glow < 0.15 { star(column, row) } else { " " }
      frame.put(column, row, glyph, Style {
        color: color(sun),
        background: blend(space, corona, glow),
      })
    }
  }

  // The first gleam is thinner than a pixel.
  if sky.is_sun_up() and (height + sky.radius) * pixels_per_degree < 0.6 {
    gleam = Style { color: color(sun), background: blend(space, corona, 0.7) }
    frame.put(frame.columns / 2 - 1, sky_rows - 1, "▁".repeat(2 + frame.columns % 2), gleam)
  }

  ground = Style {
    color: blend(dark_rock, lit_rock, 0.15 + sky.visible()),
    background: color(dark_rock),
  }

  frame.put(0, sky_rows, "▒".repeat(frame.columns), ground)
  if sky.is_in_shadow() { center(edit frame, sky_rows, " behind a rim ") }
  center(edit frame, sky_rows + 1, " ".repeat(frame.columns))
  speed = "{orbit.dawn_speed(hour).abs().to_fixed(1)} km/h"
  center(
    edit frame,
    sky_rows + 1,
    if orbit.is_backing_up(hour) { "BACKING UP {speed}" } else { "dawn moves {speed}" },
  )
}

table half_block(top: Bool, bottom: Bool) -> Str? {
  true  | true  => "█"
  true  | false => "▀"
  false | true  => "▄"
  false | false => none
}

fn center(edit frame: Frame, row: Int, text: Str) {
  style = Style { color: color(steel), background: color(dark_rock) }
  frame.put((frame.columns - text.char_count()) / 2, row, text, style)
}

// In the side view, each column is a section of track. The town's front is in this one.
const town_column = 13

// The rows are from the top down. The town grows upward, and keeps clear of the crews at its front.
table town_sprite(homes: Size) -> [Str; 3] {
  0..=1 => ["        ", "▖  ▟▙ ▗ ", "▙▟████▙▄"]
  2..=3 => ["        ", "▟▙ ██▗▙ ", "███████▄"]
  4..=7 => ["▗▖ ▟▙   ", "██▄██▟█ ", "███████▄"]
  else  => ["▟█▗██▗█ ", "███████ ", "███████▙"]
}

// The colors behind one column, which whatever is drawn there has to keep.
data Backdrop { sky: Color, ground: Color }

// Level 0 is the track's row, and the two rows of ground are below it.
fn paint(edit frame: Frame, backdrops: [Backdrop], column: Int, level: Int, text: Str, ink: Color) {
  for offset, char in text.char_list() {
    backdrop = backdrops.get(column + offset) else continue
    background = if level >= 0 {
      backdrop.sky
    } else if level == -1 {
      backdrop.ground
    } else {
      color(dark_rock)
    }

    frame.put(column + offset, frame.rows - 3 - level, "{char}", Style { color: ink, background })
  }
}

fn draw_side_view(edit frame: Frame, town: Town) {
  first_section = town.km() / section_km - town_column
  skies = List.filled_by(frame.columns, column => {
    Sky.at(town.land.value, town.km() + (column - town_column) * section_km, town.hour)
  })

  backdrops = skies.map(sky => Backdrop {
    sky: blend(space, corona, (sky.altitude + 2.0) / 12.0),
    ground: blend(dark_rock, lit_rock, 0.08 + sky.visible()),
  })

  // Past the last section lie the first ones again, and before the first lie the last.
  for column, sky in skies {
    section = (first_section + column).floor_mod(section_count)
    draw_section(edit frame, backdrops, column, section, sky, town)
  }

  for lap in -1..=(first_section + frame.columns) / section_count {
    draw_mines(edit frame, backdrops, first_section - lap * section_count, town)
  }

  for number, crew in town.crews {
    if crew.duty is :home { continue }
    initial = crew_names[number].first_bytes(1)
    marker = if crew.duty is :returning { "<{initial}" } else { "{initial}>" }
    column = min(crew.km / section_km - first_section, frame.columns - 2)
    paint(edit frame, backdrops, column, 1 + number, marker, color(sun))
  }

  draw_town(edit frame, backdrops, town)
}

// How high the rims stand behind a section, in meters.
fn ridge_height(land: Land, section: Int) -> Int {
  var meters = 0
  for rim in land.rims {
    distance = (rim.km / section_km - section).abs()
    if distance <= 2 { meters = max(meters, rim.meters * [10, 6, 2][distance] / 10) }
  }

  meters
}

const eighths = [" ", "▁", "▂", "▃", "▄", "▅", "▆", "▇", "█"]

fn draw_section(
  edit frame: Frame,
  backdrops: [Backdrop],
  column: Int,
  section: Size,
  sky: Sky,
  town: Town,
) {
  // The peaks catch the light before the plain does.
  rock = blend(dark_rock, lit_rock, 0.15 + (sky.altitude + 2.5).clamp(0.0, 2.5) / 4.0)
  ridge = ridge_height(town.land.value, section) * min(frame.rows, 12) / 500
  for level in 1..frame.rows - 2 {
    filled = (ridge - 8 * (level - 1)).clamp(0, 8)
    if filled > 0 {
      paint(edit frame, backdrops, column, level, eighths[filled], rock)
    } else {
      paint(
        edit frame,
        backdrops,
        column,
        level,
        star(column + town.km() / 80, level),
        color(steel),
      )
    }
  }

  is_finished = section < town.railway.finished
  background = if ridge > 0 { rock } else { backdrops[column].sky }
  frame.put(column, frame.rows - 3, if is_finished { "═" } else { " " }, Style {
    color: color(steel),
    background,
  })

  is_floor = town.land.sections[section] is :floor
  paint(edit frame, backdrops, column, -1, if is_floor { "░" } else { " " }, color(space))
  paint(edit frame, backdrops, column, -2, " ", color(space))
}

fn draw_mines(edit frame: Frame, backdrops: [Backdrop], first_section: Int, town: Town) {
  for number, mine in town.mines {
    column = mine.lode.km / section_km - first_section
    ink = color(if mine.lode.is_lookout { sun } else { ore })
    glyph = if mine.lode.is_lookout { "★" } else if mine.tonnes_left > 0 { "◆" } else { "◇" }
    label = "{glyph} {mine.lode.name}"
    label_end_km = mine.lode.km + (label.char_count() + 1) * section_km
    is_crowded = town.mines.get(number + 1) is some(next) and next.lode.km < label_end_km
    paint(edit frame, backdrops, column, -2, if is_crowded { glyph } else { label }, ink)
    if mine.stop_hours > 0 { paint(edit frame, backdrops, column, -1, "┃", ink) }
  }
}

// The town glows red as it heats up.
fn draw_town(edit frame: Frame, backdrops: [Backdrop], town: Town) {
  rear = town_column - 7
  hull = blend(steel, ember, (F64(town.vitals.heat) / F64(vitals.full)).powi(2))
  sprite = town_sprite(town.workshop.homes())
  for row, text in sprite {
    for offset, char in text.char_list() {
      if char != ' ' {
        paint(edit frame, backdrops, rear + offset, sprite.size - row, "{char}", hull)
      }
    }
  }

  is_turned = town.activity is :rolling and town.hour % 2 == 1
  paint(edit frame, backdrops, rear, 0, if is_turned { "oOoOoOoO" } else { "OoOoOoOo" }, hull)
}

const firework_stages = [
  ["", "   *", "   |"],
  [`  \|/`, " --*--", `  /|\`],
  [" * ' *", "*     *", " * . *"],
]

fn draw_fireworks(edit frame: Frame, hour: Size) {
  for number, ink in [sun, ember, ore] {
    style = Style { color: color(ink), background: color(space), bold: true }
    for row, text in firework_stages[(hour + number) % firework_stages.size] {
      for offset, char in text.char_list() {
        if char != ' ' {
          frame.put(town_column + 8 + 11 * number + offset, row, "{char}", style)
        }
      }
    }
  }
}
