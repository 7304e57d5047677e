// The workshop's jobs, as a town orders them and lives with them.
import ./land { Land, Lode }
import ./town { Town, parked, pass_hours, set_vitals }
import ./vitals { Vitals }

// A town with a battered hull, which stands at 200 km with some 40 hours of night ahead of it. Its
// track already reaches a lode at 300 km, so all of its ore is spare.
fn in_the_night(ore: Size = 1000, power: Int = 8000, is_on_lode: Bool = false) -> Town {
  places: List<Int> = if is_on_lode { [200, 300] } else { [300] }
  lodes = places.map(km => Lode { name: "Goya", km, tonnes: 995, rate: 10 })
  var town = parked(Land { ..Land.flat(), lodes }, 200, track_km: 100, ore: ore)
  set_vitals(edit town, Vitals { power, hull: 5000 })
  town
}

fn hours_left(town: Town) -> Size? { town.workshop.in_hand?.hours_left }

test "a patch costs 40 t, and after 8 hours adds 10 points to the hull, up to 100%" {
  (hull, mended) = each((100, 1100), (9000, 10_000), (9900, 10_000))
  var town = in_the_night()
  set_vitals(edit town, Vitals { hull })
  town.order(:patch)
  expect pass_hours(edit town, 7).is_empty() and town.vitals.hull == hull
  expect town.pass_hour() == [:finished(:patch)] and town.vitals.hull == mended
  expect pass_hours(edit town, 20).is_empty() and town.vitals.hull == mended
  expect town.railway.ore == 960
}

test "cancelling a job returns the whole price, once, and loses the hours" {
  var town = in_the_night()
  town.order(:patch)
  _ = pass_hours(edit town, 7)
  expect town.cancel_job() == :patch and town.railway.ore == 1000
  expect town.cancel_job() is none and town.railway.ore == 1000
  town.order(:patch)
  expect hours_left(town) == 8 and town.vitals.hull == 5000
}

test "an order may take the last spare tonne, and no more" {
  // The track from 300 km to the finish costs 6,012 t.
  var town = parked(Land.flat(), 0, track_km: 300, ore: 6012 + 39)
  set_vitals(edit town, Vitals { hull: 5000 })
  before = copy town
  expect town.order(:patch) fails :not_enough_ore
  expect town == before

  town = parked(Land.flat(), 0, track_km: 300, ore: 6012 + 40)
  set_vitals(edit town, Vitals { hull: 5000 })
  town.order(:patch)
  expect town.spare_ore() == 0
}

test "a job takes 0.5% of the battery, and waits for that much beyond life support and digging" {
  (is_on_lode, needed) = each((false, 45), (true, 45 + 15))
  (beyond, left, hours) = each((49, 49, 8), (50, 0, 7))
  var town = in_the_night(power: needed + beyond, is_on_lode: is_on_lode)
  town.order(:patch)
  _ = town.pass_hour()
  expect hours_left(town) == hours and town.vitals.power == left and town.harm is none
  expect (town.activity is :mining) == is_on_lode
}

test "a job waits while the town runs, and goes on when it's held at the railhead" {
  var town = in_the_night(), idle = in_the_night()
  town.order(:patch)
  town.run_for_it()
  idle.run_for_it()
  expect pass_hours(edit town, 10) == pass_hours(edit idle, 10)
  expect town.km() == 300 and town.vitals == idle.vitals and hours_left(town) == 8
  expect pass_hours(edit town, 8) == [:out_of_track, :finished(:patch)]
}

// Orders a job, and stands until it's finished.
fn build(edit town: Town, job: Job) {
  town.order(job)
  expect pass_hours(edit town, job.hours).last() == :finished(job)
}

test "a crew with tanks can show more safe time than a crew without them has air" {
  lodes: List<Lode> = [Lode { name: "Goya", km: 2010, tonnes: 45, rate: 10 }]
  var town = parked(Land { ..Land.flat(), lodes }, 2000, track_km: 10, ore: 100)
  build(edit town, :tanks)
  _ = town.send_crew()
  crew = town.crews[0]

  // It keeps 4 hours in reserve, and 1 for the drive home.
  expect crew.air == 225 and crew.safe_hours(town.railway, town.land.value, town.hour) == 220
}

test "a refused job gets the first reason that applies" {
  var town = in_the_night(ore: 200)
  build(edit town, :tanks)
  build(edit town, :patch)
  town.order(:patch)
  set_vitals(edit town, Vitals {})
  for job in Job.all { expect town.order(job) fails :busy }

  _ = pass_hours(edit town, 8)
  expect town.spare_ore() == 20
  expect town.order(:tanks) fails :already_fitted
  expect town.order(:patch) fails :hull_whole
}

test "drills double every lode's rate, and shorten only the stops that would outlast their ore" {
  var town = parked(Land.from_seed(20), 0, track_km: 300, ore: 200)
  for mine, hours in [1000, 3, 9, 1000] { town.schedule_stop(mine, hours) }
  build(edit town, :drills)
  expect town.mines.all(mine => mine.rate == 2 * mine.lode.rate)

  // These hold 258, 302, 211 and 800 t, at 30, 40, 46 and 4 t an hour.
  expect town.mines[..5].map(mine => mine.stop_hours) == [9, 3, 5, 200, 0]
}

test "drills dig twice as much for the same power" {
  var town = in_the_night(is_on_lode: true)
  build(edit town, :drills)
  expect town.railway.ore == 850 + 24 * 10
  power = town.vitals.power
  _ = town.pass_hour()
  expect town.railway.ore == 850 + 24 * 10 + 20 and power - town.vitals.power == 45 + 15
}

fn with_two_homes(power: Int, is_on_lode: Bool = false) -> Town {
  var town = in_the_night(is_on_lode: is_on_lode)
  build(edit town, :home)
  set_vitals(edit town, Vitals { power })
  town
}

test "a second home takes another 0.05% of the battery each hour" {
  power = each(49, 50)
  var town = with_two_homes(power)
  _ = town.pass_hour()
  expect town.vitals.power == 0 and (town.harm == :blackout) == (power == 49)
}

test "a second home's life support comes before the motors, the drills, a job and a crew" {
  shortfall = each(0, 1)
  var town = with_two_homes(50 + 4 - shortfall)
  town.speed = 1
  _ = town.pass_hour()
  expect town.km() == 201 - shortfall

  town = with_two_homes(50 + 15 - shortfall, is_on_lode: true)
  _ = town.pass_hour()
  expect (town.activity is :mining) == (shortfall == 0)

  town = with_two_homes(50 + 50 - shortfall)
  town.order(:home)
  _ = town.pass_hour()
  expect hours_left(town) == 23 + shortfall

  town = with_two_homes(50 + 600 - shortfall)
  _ = town.send_crew() catch _ {}
  expect town.crews[0].is_on_shift() == (shortfall == 0)
}
