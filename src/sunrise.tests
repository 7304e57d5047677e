// What the log says of the sun, to a town that moves while the sun backs up.
import ./land { Land, lookout_km }
import ./logbook { Entry }
import ./orbit
import ./sky { Sky }
import ./town { Speed, Town, parked, pass_sheltered_hour, top_speed }

const sunrise = "Sunrise. The panels wake."
const outrun = "We have outrun the sun."
const wait_for_it = "The sun has set where it rose! Wait for it..."
const bells = "★ DOUBLE SUNRISE! Bells, and breakfast twice over. ★"

// The town stands, but for a drive at top speed to `km` that starts at `hour`. Returns what the log
// says of each sunrise and sunset until hour 800, and when.
fn sightings(edit town: Town, hour: Size, km: Size) -> List<(Size, Text)> {
  var lines = List<(Size, Text)>()
  while town.hour < 800 {
    town.speed = if town.hour < hour { 0 } else { min(km - town.km(), top_speed) }
    for event in pass_sheltered_hour(edit town) {
      if event is :saw(_) { lines.push((town.hour, Entry.of(event, town).text)) }
    }
  }

  expect town.km() == km
  lines
}

fn at_ninety_east() -> Town { parked(Land.from_seed(20), 969, 400, track_km: 40) }

test "a town that never moves is told to wait, and celebrates" {
  var town = at_ninety_east()
  expect sightings(edit town, 400, 969) == [(549, wait_for_it), (691, bells)]
  expect town.double_sunrises == 1
}

test "a town can't have a second double sunrise by driving back into the dark" {
  var town = at_ninety_east()
  expect sightings(edit town, 691, 972)
    == [(549, wait_for_it), (691, bells), (692, outrun), (696, sunrise)]
  expect town.double_sunrises == 1
}

test "a town that creeps 1 km around the backward sunset still has its double sunrise" {
  (hour, sunset) = each((544, 546), (545, 546), (546, 547), (547, 548), (548, 549), (549, 549))
  var town = at_ninety_east()
  expect sightings(edit town, hour, 970) == [(sunset, wait_for_it), (693, bells)]
  expect town.double_sunrises == 1
}

test "a town that drives on in the dark celebrates only where the sun had already risen" {
  (km, last, count) = each((999, (730, bells), 1), (1000, (731, sunrise), 0))
  var town = at_ninety_east()
  expect sightings(edit town, 550, km) == [(549, wait_for_it), last]
  expect town.double_sunrises == count
}

test "driving out of a rim's shadow, into a sun that never set there, is a plain sunrise" {
  (km, last, count) = each((900, (700, bells), 1), (930, (633, sunrise), 0))
  var town = parked(Land.from_seed(93), 900, 450, track_km: 30)
  expect sightings(edit town, 630, km) == [(534, wait_for_it), last]
  expect town.double_sunrises == count
}

fn is_lit(town: Town, hour: Int) -> Bool { Sky.at(town.land.value, town.km(), hour).light() > 0.0 }

// The hour at which the sun last began to back up, or 0 if it has yet to.
fn latest_reversal(now: Size) -> Int {
  var hour = now
  while hour > 0 and not (orbit.is_backing_up(hour) and not orbit.is_backing_up(hour - 1)) {
    hour -= 1
  }

  hour
}

// What the rule has the log say of the sun, for a town before and after an hour. `celebrated` has
// the hours of its earlier double sunrises.
pub fn sighting_by_rule(before: Town, after: Town, celebrated: [Size]) -> Text? {
  is_up = is_lit(after, after.hour)
  if is_up == is_lit(before, before.hour) { return none }

  var had_been_up = false
  for ago in 1..=16 * 24 { had_been_up = had_been_up or is_lit(after, after.hour - ago) }
  is_due = had_been_up and celebrated.all(hour => hour < latest_reversal(after.hour))
  if not is_up {
    if is_due { return wait_for_it }
    return if after.sky().is_night() { outrun } else { "A crater rim hides the sun." }
  }

  if not is_due or is_lit(after, before.hour) { return sunrise }
  if celebrated.is_empty() { return bells }
  "★ DOUBLE SUNRISE! Again! We dance until third breakfast. ★"
}

fn celebrates_by_standing(take town: Town) -> Bool {
  town.speed = 0
  count = town.double_sunrises
  while not is_lit(town, town.hour) { _ = pass_sheltered_hour(edit town) }
  town.double_sunrises == count + 1
}

data Leg { hours_standing: u8, speed: Speed, hours_driving: DrivingHours }
type DrivingHours = Int where 1 <= it <= 4

// Starts `km_short` of a lookout before the first sunrise there, and goes on until after the last.
fn check_journey(land: Land, year: Size, km_short: Size, legs: [Leg]) {
  start = orbit.first_perihelion + year * orbit.year_hours - 200
  speeds = legs.flat_map(leg => {
    List.filled(Size(leg.hours_standing), 0) + List.filled(leg.hours_driving, leg.speed)
  })

  var town = parked(land, lookout_km(year) - km_short, start, track_km: km_short + 60)
  var celebrated = List<Size>()
  for hours in 0..450 {
    town.speed = speeds.get(hours) else 0
    before = copy town
    sighted = pass_sheltered_hour(edit town).first_where(event => event is :saw(_))
    said = sighted.map(event => Entry.of(event, town).text)
    expect said == sighting_by_rule(before, town, celebrated)
    if said == wait_for_it { expect celebrates_by_standing(town) }
    if said == bells { celebrated.push(town.hour) }
    expect town.double_sunrises == celebrated.size <= 1
  }
}

test "on any journey, the log goes by what the sun does on the spot where the town is" (
  seed: u32,
  is_second: Bool,
  km_short: u8,
  legs: List<Leg>,
) {
  check_journey(Land.from_seed(seed), if is_second { 1 } else { 0 }, Size(km_short), legs)
}

test "the log goes by the sun on the town's spot, whenever one drive begins, in the open or not" {
  land = Land.from_seed(93)
  km_short = each(0, 10, 69, 85)
  (speed, hours_driving) = each((1, 1), (3, 1), (10, 3))
  for hours in 0..=220 {
    half = Leg { hours_standing: u8(hours), speed: 0, hours_driving: 1 }
    check_journey(land, 0, km_short, [half, Leg { ..half, speed, hours_driving }])
  }
}
