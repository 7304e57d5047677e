// What the log says of the sun, to a town that moves while the sun backs up.
import ./land { Land }
import ./logbook { Entry }
import ./town { Town, parked, pass_sheltered_hour, top_speed }

const sunrise = "Sunrise. The panels wake."
const outrun = "We have outrun the sun."
const wait_for_it = "The sun has set where it rose! Wait for it..."
const bells = "★ DOUBLE SUNRISE! Bells, and breakfast twice over. ★"

// The town stands, but for a drive at top speed to `km` that starts at `hour`. Returns what the log
// says of each sunrise and sunset until hour 800, and when.
fn sightings(edit town: Town, hour: Size, km: Size) -> List<(Size, Text)> {
  var lines = List<(Size, Text)>()
  while town.hour < 800 {
    town.speed = if town.hour < hour { 0 } else { min(km - town.km(), top_speed) }
    for event in pass_sheltered_hour(edit town) {
      if event is :saw(_) { lines.push((town.hour, Entry.of(event, town).text)) }
    }
  }

  expect town.km() == km
  lines
}

fn at_ninety_east() -> Town { parked(Land.from_seed(20), 969, 400, track_km: 40) }

test "a town that never moves is told to wait, and celebrates" {
  var town = at_ninety_east()
  expect sightings(edit town, 400, 969) == [(549, wait_for_it), (691, bells)]
  expect town.double_sunrises == 1
}

test "a town can't have a second double sunrise by driving back into the dark" {
  var town = at_ninety_east()
  expect sightings(edit town, 691, 972)
    == [(549, wait_for_it), (691, bells), (692, outrun), (696, sunrise)]
  expect town.double_sunrises == 1
}

test "a town that creeps 1 km around the backward sunset still has its double sunrise" {
  (hour, sunset) = each((544, 546), (545, 546), (546, 547), (547, 548), (548, 549), (549, 549))
  var town = at_ninety_east()
  expect sightings(edit town, hour, 970) == [(sunset, wait_for_it), (693, bells)]
  expect town.double_sunrises == 1
}

test "a town that drives on in the dark celebrates only where the sun had already risen" {
  (km, last, count) = each((999, (730, bells), 1), (1000, (731, sunrise), 0))
  var town = at_ninety_east()
  expect sightings(edit town, 550, km) == [(549, wait_for_it), last]
  expect town.double_sunrises == count
}

test "driving out of a rim's shadow, into a sun that never set there, is a plain sunrise" {
  (km, last, count) = each((900, (700, bells), 1), (930, (633, sunrise), 0))
  var town = parked(Land.from_seed(93), 900, 450, track_km: 30)
  expect sightings(edit town, 630, km) == [(534, wait_for_it), last]
  expect town.double_sunrises == count
}
