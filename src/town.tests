import ./forecast { Forecast }
import ./land { Ground, Lode, Rim, lookout_km }

// A town that's standing at `km` when the clock reads `hour`, with at least `track_km` of track
// ahead, and just `ore` in its hold.
pub fn parked(
  take land: Land,
  km: Size,
  hour: Size = 0,
  track_km: Size = 0,
  ore: Size = 200,
) -> Town {
  var town = Town.new(land)
  while town.railway.railhead_km() < km + track_km {
    if town.railway.can_pay() { town.railway.work() } else { town.railway.add_ore(1) }
  }

  town.railway.add_ore(ore - town.railway.ore)
  town.railway.roll(km)
  town.speed = 0
  town.hour = hour
  town.sunwatch.is_sun_up = town.sky().is_sun_up()
  town
}

fn with_lodes_at(places: [Int]) -> Town {
  lodes = places.map(km => Lode { name: "Goya", km, tonnes: 45, rate: 10 })
  Town.new(Land { ..Land.flat(), lodes })
}

pub fn with_vitals(vitals: Vitals) -> Town { Town { ..Town.new(Land.flat()), vitals } }

pub fn set_vitals(edit town: Town, vitals: Vitals) { town.vitals = vitals }

pub fn add_home(edit town: Town) {
  town.railway.add_ore(Job.home.price)
  town.railway.pay_for_job(Job.home.price)
  town.workshop.start(:home)
  while town.workshop.finish() is none { _ = town.workshop.work(full) }
}

pub fn pass_hours(edit town: Town, hours: Int) -> List<Event> {
  var events = List<Event>()
  for _ in 0..hours { events.append(town.pass_hour()) }
  events
}

// Passes an hour with the gauges reset, so that the town outlives any weather.
pub fn pass_sheltered_hour(edit town: Town) -> List<Event> {
  town.vitals = Vitals {}
  town.pass_hour()
}

test "the town rolls at its set speed until the track ends" {
  var town = Town.new(Land.flat())
  town.speed = 7
  expect pass_hours(edit town, 42) == [:saw(:sunset)] and town.km() == 294
  expect pass_hours(edit town, 5) == [:out_of_track] and town.km() == 300
}

test "a town that stays put is cooked, and then nothing more happens" {
  var town = Town.new(Land.flat())
  town.speed = 0
  expect pass_hours(edit town, 200) == [:harmed(:overheating), :ended(:wrecked)]
  expect town.hour < 100
}

test "a town that's wrecked as it reaches the finish has lost" {
  (hull, outcome) = each((200, Outcome.wrecked), (201, Outcome.circled))
  var town = parked(Land.flat(), equator_km - 1, 2 * orbit.year_hours + 24, track_km: 1)
  (town.speed, town.vitals) = (1, Vitals { heat: full, hull })
  expect town.pass_hour() == [:harmed(:overheating), :ended(outcome)]
  expect town.km() == equator_km and town.outcome() == outcome
}

test "a town in the dark slows down as its battery dies, and the dawn revives it" {
  var town = Town.new(Land.flat())
  town.speed = 10
  _ = pass_hours(edit town, 10)
  town.vitals.power = 100
  expect pass_hours(edit town, 2) == [:harmed(:blackout)]
  expect town.km() == 106 and town.activity is :out_of_power
  _ = pass_hours(edit town, 20)
  expect town.km() > 106
}

test "the town halts right on a scheduled lode, digs for its hours and goes on" {
  var town = with_lodes_at([5, 9, 10])
  town.schedule_stop(1, 2)
  town.schedule_stop(2, 1)
  expect pass_hours(edit town, 3) == [:arrived(1)] and town.km() == 9 and town.railway.ore == 200
  expect pass_hours(edit town, 2) == [:stop_ended(1)] and town.km() == 9 and town.railway.ore == 220
  expect pass_hours(edit town, 3) == [:arrived(2), :stop_ended(2)] and town.km() == 14
  expect town.mines.map(mine => mine.tonnes_left) == [45, 25, 35]
}

test "a stop ends when the ore does" {
  var town = with_lodes_at([4])
  town.schedule_stop(0, 99)
  expect pass_hours(edit town, 7) == [:arrived(0), :stop_ended(0)]
  expect town.km() == 8 and town.railway.ore == 245
}

test "a stop can be cut short, or drawn out by standing still" {
  (speed, ore) = each((4, 210), (0, 240))
  var town = with_lodes_at([4])
  town.schedule_stop(0, 2)
  _ = pass_hours(edit town, 2)
  town.schedule_stop(0, 0)
  town.speed = speed
  _ = pass_hours(edit town, 3)
  expect town.railway.ore == ore and town.km() == 4 + 3 * speed
}

test "the drills need power" {
  var town = with_lodes_at([0])
  town.schedule_stop(0, 1)
  town.vitals.power = 59
  expect town.pass_hour() == [:stop_ended(0)] and town.railway.ore == 200
  expect town.activity is :out_of_power
}

test "digging takes power that standing doesn't" {
  var digging = with_lodes_at([0]), idle = with_lodes_at([])
  (digging.speed, idle.speed) = (0, 0)
  expect pass_hours(edit digging, 2).is_empty() and pass_hours(edit idle, 2).is_empty()
  expect idle.vitals.power - digging.vitals.power == 2 * 15
}

test "a town that waits at a lookout sees the sun rise twice, unharmed" (
  seed: u32,
  is_second: Bool,
) {
  land = Land.from_seed(seed)
  year = if is_second { 1 } else { 0 }
  var town = parked(land, lookout_km(year), orbit.first_perihelion + year * orbit.year_hours - 200)
  expect pass_hours(edit town, 380)
    == [:saw(:sunrise), :sun_reversed, :saw(:backward_sunset), :sun_resumed, :saw(:double_sunrise)]
  expect town.double_sunrises == 1
}

test "wherever the town stands, it celebrates just if the sun rose there twice" {
  cratered = Land { ..Land.flat(), rims: [Rim { km: lookout_km(0) - 110, meters: 900 }] }
  var doubles = 0
  for km in lookout_km(0) - 200..lookout_km(0) + 100 {
    var town = parked(cratered, km, 0), rises = 0, celebrations = 0
    for _ in 0..1000 {
      was_dark = town.sky().light() == 0.0
      celebrations += pass_sheltered_hour(edit town).count(event => event is :saw(:double_sunrise))
      if was_dark and town.sky().light() > 0.0 { rises += 1 }
    }

    expect celebrations == rises - 1
    doubles += celebrations
  }

  expect 40 <= doubles <= 100
}

test "a town that's held at the railhead sees a double sunrise, whatever speed is set" {
  var town = parked(Land.flat(), lookout_km(0).round_up(10), orbit.first_perihelion - 200)
  town.speed = top_speed
  _ = pass_hours(edit town, 380)
  expect town.activity is :out_of_track and town.double_sunrises == 1
}

test "a town with no track isn't told to run for a night that comes to it by itself" {
  town = parked(Land.flat(), lookout_km(0).round_up(10), orbit.first_perihelion - 50)
  expect town.sky().is_sun_up() and Forecast.of(town).linger is :until_overheating(_)
}

test "a town with a little track isn't told to run, which would only spoil its double sunrise" {
  var town = parked(Land.flat(), lookout_km(0), orbit.first_perihelion - 50)
  advice = Forecast.of(town).linger
  expect town.railway.km_ahead() == 1
  _ = pass_hours(edit town, 290)
  expect town.double_sunrises == 1 and town.vitals.hull == 10_000
  expect advice == :until_overheating(290)
}

test "a town that creeps through the hour of the backward sunset still sees a double sunrise" {
  var town = parked(Land.flat(), lookout_km(0), orbit.first_perihelion), ahead = copy town
  while not ahead.pass_hour().has(:saw(:backward_sunset)) { _ = town.pass_hour() }
  town.speed = 1
  expect town.pass_hour() == [:saw(:backward_sunset)]
  town.speed = 0
  expect pass_hours(edit town, 170) == [:sun_resumed, :saw(:double_sunrise)]
    and town.double_sunrises == 1
}

test "a double sunrise scores 1,000 for every home, but not for one that's finished in its hour" {
  (hours_early, score) = each((0, 1000), (1, 2000))
  var town = parked(Land.from_seed(20), lookout_km(0), orbit.first_perihelion - 200, ore: 1000)
  sunrise = Forecast.of(town).if_staying.find_where(hour => hour.is_double_sunrise)
    else panic("it's at a lookout")
  _ = pass_hours(edit town, sunrise + 1 - 24 - hours_early)
  town.order(:home)
  for _ in 0..30 { _ = pass_sheltered_hour(edit town) }
  expect town.workshop.homes() == 2 and town.score == score
}

// Passes an hour with auto crews on, and returns whether the first crew set out in it.
fn Town.sends_by_itself(edit self) -> Bool {
  @has_auto_crews = true
  has_set_out = @pass_hour().last() == :crew_set_out(0)
  expect @crews.map(crew => crew.duty is not :home) == [has_set_out, false, false]
  has_set_out
}

test "a crew sets out by itself if the hour ends with 899 km of track ahead, and not with 900" {
  (speed, km_ahead, is_sent) = each((0, 901, false), (1, 900, false), (2, 899, true))
  var town = parked(Land.from_seed(20), 9, track_km: 901, ore: 200)
  town.speed = speed
  expect town.sends_by_itself() == is_sent and town.railway.km_ahead() == km_ahead
}

test "a crew sets out by itself if the hour ends with 30% of the battery, and not with less" {
  (power, left, is_sent) = each((3000, 2400, true), (2999, 2999, false))
  var town = parked(Land.flat(), 300, ore: 200)
  town.vitals.power = power + 45
  expect town.sends_by_itself() == is_sent and town.vitals.power == left
}

test "a crew sets out by itself only if the hold has the next section's price" {
  (ground, price) = each((Ground.plain, 4), (Ground.floor, 5), (Ground.rim, 14))
  shortfall = each(0, 1)
  var map = Land.flat()
  map.sections[80] = ground
  var town = parked(map, 0, track_km: 800, ore: price - shortfall)
  expect town.sends_by_itself() == (shortfall == 0)
}

test "once the track is complete, auto crews send nobody and report nothing" {
  var town = parked(Land.from_seed(20), 15_000, track_km: 330, ore: 200)
  town.has_auto_crews = true
  expect pass_hours(edit town, 2).is_empty() and town.crews.all(crew => crew.duty is :home)
}
