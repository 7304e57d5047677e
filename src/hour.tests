// What an hour does: rolling, harm, digging and auto crews. lookout.tests has the double sunrise.
import ./land { Ground }

test "the town rolls at its set speed until the track ends" {
  var town = Town.new(Land.flat())
  town.speed = 7
  expect pass_hours(edit town, 42) == [:saw(:sunset)] and town.km() == 294
  expect pass_hours(edit town, 5) == [:out_of_track] and town.km() == 300
}

test "a town that stays put is cooked, and then nothing more happens" {
  var town = Town.new(Land.flat())
  town.speed = 0
  expect pass_hours(edit town, 200) == [:harmed(:overheating), :ended(:wrecked)]
  expect town.hour < 100
}

test "a town that's wrecked as it reaches the finish has lost" {
  (hull, outcome) = each((200, Outcome.wrecked), (201, Outcome.circled))
  var town = parked(Land.flat(), equator_km - 1, 2 * orbit.year_hours + 24, track_km: 1)
  (town.speed, town.vitals) = (1, Vitals { heat: full, hull })
  expect town.pass_hour() == [:harmed(:overheating), :ended(outcome)]
  expect town.km() == equator_km and town.outcome() == outcome
}

test "a town in the dark slows down as its battery dies, and the dawn revives it" {
  var town = Town.new(Land.flat())
  town.speed = 10
  _ = pass_hours(edit town, 10)
  town.vitals.power = 100
  expect pass_hours(edit town, 2) == [:harmed(:blackout)]
  expect town.km() == 106 and town.activity is :out_of_power
  _ = pass_hours(edit town, 20)
  expect town.km() > 106
}

test "the town halts right on a scheduled lode, digs for its hours and goes on" {
  var town = with_lodes_at([5, 9, 10])
  town.schedule_stop(1, 2)
  town.schedule_stop(2, 1)
  expect pass_hours(edit town, 3) == [:arrived(1)] and town.km() == 9 and town.railway.ore == 200
  expect pass_hours(edit town, 2) == [:stop_ended(1)] and town.km() == 9 and town.railway.ore == 220
  expect pass_hours(edit town, 3) == [:arrived(2), :stop_ended(2)] and town.km() == 14
  expect town.mines.map(mine => mine.tonnes_left) == [45, 25, 35]
}

test "a stop ends when the ore does" {
  var town = with_lodes_at([4])
  town.schedule_stop(0, 99)
  expect pass_hours(edit town, 7) == [:arrived(0), :stop_ended(0)]
  expect town.km() == 8 and town.railway.ore == 245
}

test "a stop can be cut short, or drawn out by standing still" {
  (speed, ore) = each((4, 210), (0, 240))
  var town = with_lodes_at([4])
  town.schedule_stop(0, 2)
  _ = pass_hours(edit town, 2)
  town.schedule_stop(0, 0)
  town.speed = speed
  _ = pass_hours(edit town, 3)
  expect town.railway.ore == ore and town.km() == 4 + 3 * speed
}

test "the drills need power" {
  var town = with_lodes_at([0])
  town.schedule_stop(0, 1)
  town.vitals.power = 59
  expect town.pass_hour() == [:stop_ended(0)] and town.railway.ore == 200
  expect town.activity is :out_of_power
}

test "digging takes power that standing doesn't" {
  var digging = with_lodes_at([0]), idle = with_lodes_at([])
  (digging.speed, idle.speed) = (0, 0)
  expect pass_hours(edit digging, 2).is_empty() and pass_hours(edit idle, 2).is_empty()
  expect idle.vitals.power - digging.vitals.power == 2 * 15
}

// Passes an hour with auto crews on, and returns whether the first crew set out in it.
fn Town.sends_by_itself(edit self) -> Bool {
  @has_auto_crews = true
  has_set_out = @pass_hour().last() == :crew_set_out(0)
  expect @crews.map(crew => crew.duty is not :home) == [has_set_out, false, false]
  has_set_out
}

test "a crew sets out by itself if the hour ends with 899 km of track ahead, and not with 900" {
  (speed, km_ahead, is_sent) = each((0, 901, false), (1, 900, false), (2, 899, true))
  var town = parked(Land.from_seed(20), 9, track_km: 901, ore: 200)
  town.speed = speed
  expect town.sends_by_itself() == is_sent and town.railway.km_ahead() == km_ahead
}

test "a crew sets out by itself if the hour ends with 30% of the battery, and not with less" {
  (power, left, is_sent) = each((3000, 2400, true), (2999, 2999, false))
  var town = parked(Land.flat(), 300, ore: 200)
  town.vitals.power = power + 45
  expect town.sends_by_itself() == is_sent and town.vitals.power == left
}

test "a crew sets out by itself only if the hold has the next section's price" {
  (ground, price) = each((Ground.plain, 4), (Ground.floor, 5), (Ground.rim, 14))
  shortfall = each(0, 1)
  var map = Land.flat()
  map.sections[80] = ground
  var town = parked(map, 0, track_km: 800, ore: price - shortfall)
  expect town.sends_by_itself() == (shortfall == 0)
}

test "once the track is complete, auto crews send nobody and report nothing" {
  var town = parked(Land.from_seed(20), 15_000, track_km: 330, ore: 200)
  town.has_auto_crews = true
  expect pass_hours(edit town, 2).is_empty() and town.crews.all(crew => crew.duty is :home)
}
