// A town that waits at a ★ lode, or near one, while the sun backs up.
import ./forecast { Forecast }
import ./land { Land, Rim, lookout_km }
import ./orbit
import ./town { parked, pass_hours, pass_sheltered_hour, top_speed }

test "a town that waits at a lookout sees the sun rise twice, unharmed" (
  seed: u32,
  is_second: Bool,
) {
  land = Land.from_seed(seed)
  year = if is_second { 1 } else { 0 }
  var town = parked(land, lookout_km(year), orbit.first_perihelion + year * orbit.year_hours - 200)
  expect pass_hours(edit town, 380)
    == [:saw(:sunrise), :sun_reversed, :saw(:backward_sunset), :sun_resumed, :saw(:double_sunrise)]
  expect town.double_sunrises == 1
}

test "wherever the town stands, it celebrates just if the sun rose there twice" {
  cratered = Land { ..Land.flat(), rims: [Rim { km: lookout_km(0) - 110, meters: 900 }] }
  var doubles = 0
  for km in lookout_km(0) - 200..lookout_km(0) + 100 {
    var town = parked(cratered, km, 0), rises = 0, celebrations = 0
    for _ in 0..1000 {
      was_dark = town.sky().light() == 0.0
      celebrations += pass_sheltered_hour(edit town).count(event => event is :saw(:double_sunrise))
      if was_dark and town.sky().light() > 0.0 { rises += 1 }
    }

    expect celebrations == rises - 1
    doubles += celebrations
  }

  expect 40 <= doubles <= 100
}

test "a town that's held at the railhead sees a double sunrise, whatever speed is set" {
  var town = parked(Land.flat(), lookout_km(0).round_up(10), orbit.first_perihelion - 200)
  town.speed = top_speed
  _ = pass_hours(edit town, 380)
  expect town.activity is :out_of_track and town.double_sunrises == 1
}

test "a town that creeps through the hour of the backward sunset still sees a double sunrise" {
  var town = parked(Land.flat(), lookout_km(0), orbit.first_perihelion), ahead = copy town
  while not ahead.pass_hour().has(:saw(:backward_sunset)) { _ = town.pass_hour() }
  town.speed = 1
  expect town.pass_hour() == [:saw(:backward_sunset)]
  town.speed = 0
  expect pass_hours(edit town, 170) == [:sun_resumed, :saw(:double_sunrise)]
    and town.double_sunrises == 1
}

test "a town with no track isn't told to run for a night that comes to it by itself" {
  town = parked(Land.flat(), lookout_km(0).round_up(10), orbit.first_perihelion - 50)
  expect town.sky().is_sun_up() and Forecast.of(town).linger is :until_overheating(_)
}

test "a town with a little track isn't told to run, which would only spoil its double sunrise" {
  var town = parked(Land.flat(), lookout_km(0), orbit.first_perihelion - 50)
  advice = Forecast.of(town).linger
  expect town.railway.km_ahead() == 1
  _ = pass_hours(edit town, 290)
  expect town.double_sunrises == 1 and town.vitals.hull == 10_000
  expect advice == :until_overheating(290)
}

test "a double sunrise scores 1,000 for every home, but not for one that's finished in its hour" {
  (hours_early, score) = each((0, 1000), (1, 2000))
  var town = parked(Land.from_seed(20), lookout_km(0), orbit.first_perihelion - 200, ore: 1000)
  sunrise = Forecast.of(town).if_staying.find_where(hour => hour.is_double_sunrise)
    else panic("it's at a lookout")
  _ = pass_hours(edit town, sunrise + 1 - 24 - hours_early)
  town.order(:home)
  for _ in 0..30 { _ = pass_sheltered_hour(edit town) }
  expect town.workshop.homes() == 2 and town.score == score
}
