import ./land { Rim }

// Sends a crew out from a town that stays where it is. Returns it, and its hours of work.
fn round_trip(edit railway: Railway, land: Land, start: Size) -> (Crew, Int) {
  var crew = Crew.setting_out(railway.town_km, has_tanks: false), now = start, worked = 0
  while crew.duty is not :home {
    crew.pass_hour(edit railway, land, now)
    now += 1
    if crew.duty is :working | :waiting_for_ore { worked += 1 }
  }

  (crew, worked)
}

test "a crew lays track in the dark, and comes home with its reserve" {
  var railway = Railway.new(Land.flat().sections)
  (crew, worked) = round_trip(edit railway, Land.flat(), 0)

  // It drives for 7 hours, lays 400 km in 120, starts one more section, and is 18 hours from home.
  expect worked == 121 and railway.railhead_km() == 700 and crew.air == 4
}

test "sunlight cuts a shift short" {
  var railway = Railway.new(Land.flat().sections)
  (crew, worked) = round_trip(edit railway, Land.flat(), 400)
  expect worked == 42 and crew.air >= 4
}

test "a crew in a rim's shadow uses no more air than at night" {
  // With no ore, the railhead stays at 800 km, where the sun is well up by hour 270.
  (rim_km, air_per_hour) = each((785, 1), (815, 3))
  land = Land { ..Land.flat(), rims: [Rim { km: rim_km, meters: 2000 }] }
  var railway = Railway.new(land.sections), crew = Crew.setting_out(800, has_tanks: false)
  while railway.can_pay() { railway.work() }
  railway.roll(800)
  expect Sky.at(land, 800, 270).is_in_shadow() == (rim_km < 800)
  expect crew.safe_hours(railway, land, 270) == 145 / air_per_hour
  for now in 270..280 { crew.pass_hour(edit railway, land, now) }
  expect crew.air == 150 - 10 * air_per_hour
}

test "a crew turns home at the very hour that was predicted, as dawn reaches it" {
  land = Land.flat()

  // With no ore, the railhead stays at 800 km, which dawn reaches at about hour 230.
  var railway = Railway.new(land.sections)
  var crew = Crew.setting_out(0, has_tanks: false)
  var now = each(0, 150, 180, 300)
  while railway.can_pay() { railway.work() }
  while crew.duty is :outbound {
    crew.pass_hour(edit railway, land, now)
    now += 1
  }

  predicted = crew.safe_hours(railway, land, now)
  expect predicted > 30
  for hours in 0..=predicted {
    expect crew.duty is :waiting_for_ore
    crew.pass_hour(edit railway, land, now + hours)
  }

  expect crew.duty is :returning
}

test "a crew that works right beside the town still comes home with its reserve" {
  var railway = Railway.new(Land.flat().sections)
  while railway.can_pay() { railway.work() }
  railway.roll(800)
  (crew, worked) = round_trip(edit railway, Land.flat(), 0)
  expect worked == 145 and crew.air == 4
}

test "a crew turns back from a railhead that's too far away" {
  var railway = Railway.new(Land.flat().sections)
  railway.add_ore(2000)
  while railway.can_pay() { railway.work() }
  (crew, worked) = round_trip(edit railway, Land.flat(), 0)
  expect worked == 0 and crew.air >= 4
}

test "a crew comes home when the track is complete" {
  var railway = Railway.new(copy Land.flat().sections[..32])
  (crew, _) = round_trip(edit railway, Land.flat(), 0)
  expect railway.next_section() is none and crew.air == 150 - 7 - 6 - 8
}
