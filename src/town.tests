// Ways to set up a town and pass its hours, for the tests of every module. They're here because
// they reach its private fields. The town's own tests are in hour.tests and orders.tests.
import ./land { Lode }

// A town that's standing at `km` when the clock reads `hour`, with at least `track_km` of track
// ahead, and just `ore` in its hold.
pub fn parked(
  take land: Land,
  km: Size,
  hour: Size = 0,
  track_km: Size = 0,
  ore: Size = 200,
) -> Town {
  var town = Town.new(land)
  while town.railway.railhead_km() < km + track_km {
    if town.railway.can_pay() { town.railway.work() } else { town.railway.add_ore(1) }
  }

  town.railway.add_ore(ore - town.railway.ore)
  town.railway.roll(km)
  town.speed = 0
  town.hour = hour
  town.sunwatch.is_sun_up = town.sky().is_sun_up()
  town
}

fn with_lodes_at(places: [Int]) -> Town {
  lodes = places.map(km => Lode { name: "Goya", km, tonnes: 45, rate: 10 })
  Town.new(Land { ..Land.flat(), lodes })
}

pub fn with_vitals(vitals: Vitals) -> Town { Town { ..Town.new(Land.flat()), vitals } }

pub fn set_vitals(edit town: Town, vitals: Vitals) { town.vitals = vitals }

pub fn add_home(edit town: Town) {
  town.railway.add_ore(Job.home.price)
  town.railway.pay_for_job(Job.home.price)
  town.workshop.start(:home)
  while town.workshop.finish() is none { _ = town.workshop.work(full) }
}

pub fn pass_hours(edit town: Town, hours: Int) -> List<Event> {
  var events = List<Event>()
  for _ in 0..hours { events.append(town.pass_hour()) }
  events
}

// Passes an hour with the gauges reset, so that the town outlives any weather.
pub fn pass_sheltered_hour(edit town: Town) -> List<Event> {
  town.vitals = Vitals {}
  town.pass_hour()
}
