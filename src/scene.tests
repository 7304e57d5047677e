import ./land { Lode, Rim }
import ./reading { Cell, cells_of, is_dark, is_legible, is_sunny, text_of }
import ./town { parked, pass_sheltered_hour }

fn sun_pixels(altitude: F64, skyline: F64) -> Int {
  var frame = Frame.new((21, 7))
  draw_window(edit frame, Sky { altitude, skyline, radius: 0.68, strength: 1.0 }, 0)
  text = frame.text()
  2 * text.count("█") + text.count("▀") + text.count("▄")
}

test "the window shows as much of the sun as clears the skyline" {
  // The radius is four whole pixels, so both discs fall on the grid in the same way.
  whole = sun_pixels(0.68, 0.0)
  expect whole > 40 and sun_pixels(0.0, 0.0) == whole / 2
  expect sun_pixels(-0.7, 0.0) == 0 and sun_pixels(2.0, 3.0) == 0
  expect sun_pixels(6.0, 0.0) > 0
}

test "the side view shows just the finished track" {
  var frame = Frame.new((58, 7))
  var town = Town.new(Land.flat())
  draw_side_view(edit frame, town)

  // The town's front stands on the first of the 30 sections.
  expect frame.text().lines()[4].trim() == "OoOoOoOo" + "═".repeat(29)

  while town.km() < 200 { _ = town.pass_hour() }
  draw_side_view(edit frame, town)
  expect frame.text().lines()[4].trim() == "══════OoOoOoOo" + "═".repeat(9)
}

test "something of the sun shows just when it's up" {
  var frame = Frame.new((each(21, 32), each(6, 7, 15)))
  sky = Sky { altitude: F64(each(-100..100)) / 100.0, skyline: 0.0, radius: 0.865, strength: 1.0 }
  draw_window(edit frame, sky, 0)
  expect frame.text().chars.any(char => char is '▁' | '▄' | '█') == sky.is_sun_up()
}

test "the smallest window keeps a high sun in sight" {
  var frame = Frame.new((each(21, 22), 6))
  draw_window(
    edit frame,
    Sky { altitude: F64(each(1..=90)), skyline: 0.0, radius: 0.57, strength: 1.0 },
    0,
  )
  expect frame.text().chars.any(char => char is '▀' | '▄' | '█')
}

// A terminal of 80 by 24 leaves the side view 58 by 6.
test "the smallest side view has room for every crew, and for the tallest rim" {
  var frame = Frame.new((58, 6))
  var town = Town.new(Land { ..Land.flat(), rims: [Rim { km: 155, meters: 2000 }] })
  for _ in 0..3 { _ = town.send_crew() }
  _ = town.pass_hour()
  draw_side_view(edit frame, town)
  for marker in ["A>", "B>", "C>"] { expect frame.text().contains(marker) }
  expect text_of(cells_of(frame)[0]).count("█") == 1
}

// A terminal of 80 by 25 leaves it 58 by 7.
fn side_view_cells(town: Town, columns: Size = 58) -> List<List<Cell>> {
  var frame = Frame.new((columns, 7))
  draw_side_view(edit frame, town)
  cells_of(frame)
}

test "the side view puts a lode, a rim, a crew and the light where they are" {
  var town = Town.new(Land {
    ..Land.flat(),
    rims: [Rim { km: 155, meters: 2000 }],
    lodes: [Lode { name: "Goya", km: 230, tonnes: 45, rate: 10 }],
  })

  for _ in 0..each(0, 20, 65) { _ = town.pass_hour() }
  _ = town.send_crew()
  _ = town.pass_hour()

  // The town's front wheel is in column 13, and a column is 10 km.
  rows = side_view_cells(town)
  for (row, char, km) in [(6, '◆', 230), (1, '█', 155), (3, 'A', town.crews[0].km)] {
    expect rows[row].find_where(cell => cell.char == char) == 13 + km / 10 - town.km() / 10
  }

  for column, cell in rows[5] {
    sky = Sky.at(town.land.value, town.km() + 10 * (column - 13), town.hour)
    expect cell.style.background == blend(dark_rock, lit_rock, 0.08 + sky.visible())
  }
}

// The columns in which a rim peaks, ahead of the town.
fn peaks(rows: [List<Cell>]) -> List<Int> {
  heights = List.filled_by(rows[0].size, column => {
    rows[..4].sum(row => eighths.find("{row[column].char}") else 0)
  })

  var columns = List<Int>()
  for column in 15..heights.size - 1 {
    if heights[column] > max(heights[column - 1], heights[column + 1]) { columns.push(column) }
  }

  columns
}

test "near the finish, the side view shows the first crater's rims and the first lode" {
  rows = side_view_cells(parked(Land.from_seed(2), 15_291, 4200))

  // The starting point is in column 17, four sections ahead of the town.
  expect peaks(rows) == [17 + 175 / 10, 17 + 285 / 10]
  expect text_of(rows[5][17 + 17..=17 + 28]) == " " + "░".repeat(10) + " "
  expect text_of(rows[6][17 + 126 / 10..]).starts_with("◆ Chopin")
}

// The sky at a place that may be beyond either end of the lap, found one rim at a time.
fn sky_on_globe(land: Land, km: Int, hour: Int) -> Sky {
  var skyline = 0.0
  for rim in land.rims {
    alone = Land { sections: [], rims: [Rim { ..rim, km: 0 }], lodes: [] }
    skyline = max(skyline, Sky.at(alone, (km - rim.km).floor_mod(15_330), hour).skyline)
  }

  Sky { ..Sky.at(land, km, hour), skyline }
}

// Shadows only show near the dawn, so the clock is set to when that reaches `dawn_km`.
fn check_side_view(land: Land, town_km: Size, dawn_km: Int, columns: Size) {
  var hour = 0
  while orbit.sun_at(hour).dawn * orbit.km_per_degree < F64(dawn_km) { hour += 1 }
  rows = side_view_cells(parked(land, town_km, hour), columns)
  for column in 0..columns {
    km = town_km + 10 * (column - 13)
    section = km.floor_mod(15_330) / 10
    is_ridge = any near in section - 2..=section + 2 { land.sections[near.floor_mod(1533)] is :rim }
    is_behind_town = 6 <= column <= 13
    if not is_behind_town { expect (rows[3][column].char is '▁'..='█') == is_ridge }
    expect (rows[5][column].char == '░') == (land.sections[section] is :floor)
    expect (rows[6][column].char is '◆' | '★') == land.lodes.any(lode => lode.km / 10 == section)
    expect rows[5][column].style.background
      == blend(dark_rock, lit_rock, 0.08 + sky_on_globe(land, km, hour).visible())
  }
}

type KmOfLap = Int where 0 <= it <= 15_330

test "the side view shows the ground that's there, from anywhere on any map" (
  seed: u32,
  km: KmOfLap,
  dawn_ahead: u8,
  more_columns: u8,
) {
  check_side_view(Land.from_seed(seed), km, km + 2 * Int(dawn_ahead), 58 + Int(more_columns))
}

test "the side view shows the ground beyond both ends of the lap, even if it's wider than Mercury" {
  land = Land.from_seed(u32(each(0..40)))
  check_side_view(land, 0, 0, 58)
  check_side_view(land, 15_329, 15_330 + land.rims[0].km + 60, 58)
  check_side_view(land, 15_000, 15_000, 2000)
}

test "in the side view, lit ground looks unlike dark, and the town, track and lodes stand out" {
  lodes: List<Lode> = [Lode { name: "Goya", km: 230, tonnes: 45, rate: 10 }]
  var town = Town.new(Land { ..Land.flat(), lodes })
  _ = town.send_crew()
  rows = side_view_cells(town)
  expect is_sunny(rows[5][0].style.background) and is_dark(rows[5][57].style.background)
  for row in rows {
    expect row.all(cell => cell.char == ' ' or is_legible(cell.style))
  }
}

test "in the window, the sun is bright and the sky far from it is dark" {
  var frame = Frame.new((21, 7))
  draw_window(edit frame, Sky { altitude: 0.68, skyline: 0.0, radius: 0.68, strength: 1.0 }, 0)
  rows = cells_of(frame)
  expect rows[3][10].char == '█' and is_sunny(rows[3][10].style.color)
  expect is_dark(rows[0][0].style.background)
}

// How many quarters of a cell a block fills.
table quarters(char: Char) -> Int {
  '▖' or '▗' => 1
  '▄'        => 2
  '▟' or '▙' => 3
  '█'        => 4
  else       => 0
}

// On flat land, the town's are the only blocks in the side view.
fn town_area(town: Town) -> Int {
  var frame = Frame.new((58, 6))
  draw_side_view(edit frame, town)
  frame.text().char_list().sum(quarters)
}

test "the town in the picture grows at 2, 4 and 8 homes" {
  var town = parked(Land.flat(), 0, track_km: 300, ore: 10_000)
  for homes in 2..=17 {
    before = town_area(town)
    town.order(:home)
    for _ in 0..24 { _ = pass_sheltered_hour(edit town) }
    expect town.workshop.homes() == homes
    expect (town_area(town) - before).sign() == if homes is 2 | 4 | 8 { 1 } else { 0 }
  }
}
