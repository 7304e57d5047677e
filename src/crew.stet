// A track crew, which drives out to the railhead, works there and drives home.
import ./land { Land, section_km }
import ./railway { Railway }
import ./sky { Sky }

// A crew uses one unit of air in an hour, in its rover or in the dark. Working in the sun takes
// more, since the suits vent it to keep cool.
const standard_air = 150
const air_with_tanks = 225
const air_in_sun = 3

// A crew plans to reach home with this much.
const reserve_air = 4
const rover_speed = 40

// A crew keeps up with the railhead on foot while others add to it.
const walking_km = 2 * section_km

pub type Duty = home | outbound | working | waiting_for_ore | returning

pub type Crew {
  pub readonly duty: Duty = :home,
  // Where the crew is, unless it's home.
  pub readonly km: Size = 0,
  pub readonly air: Int = standard_air,
}
  // No crew ever runs out of air, or even touches its reserve.
  claim 0 < reserve_air <= @air <= air_with_tanks

pub fn Crew.new() -> Crew { Crew {} }

pub fn Crew.is_on_shift(self) -> Bool { @duty is :outbound | :working | :waiting_for_ore }

// The town only ever moves toward its crews, so the drive can't take longer than this. Coming
// in takes an hour even from right beside it.
fn hours_to_town(km: Size, town_km: Size) -> Int { max(km - town_km, 1).ceil_div(rover_speed) }

pub spec fn Crew.can_get_home(self, town_km: Int) -> Bool {
  @duty is :home or (@air > reserve_air and (@air - reserve_air) * rover_speed >= @km - town_km)
}

pub fn Crew.setting_out(town_km: Size, has_tanks: Bool) -> Crew {
  claim result.can_get_home(town_km)

  Crew { duty: :outbound, km: town_km, air: if has_tanks { air_with_tanks } else { standard_air } }
}

fn air_for_work(land: Land, km: Int, hour: Int) -> Int {
  claim 1 <= result <= air_in_sun

  if Sky.at(land, km, hour).is_sun_up() { air_in_sun } else { 1 }
}

// This is for claims, to which it's none if the call would panic.
fn is_railhead_sunlit(railway: Railway, land: Land, hour: Int) -> Bool? {
  Sky.at(land, railway.railhead_km(), hour).is_sun_up()
}

// The air that it takes to work at the railhead for this many hours.
spec fn air_for_shift(railway: Railway, land: Land, start: Size, hours: Int) -> Int {
  if hours <= 0 { return 0 }
  last = start + hours - 1
  is_sunlit = last <= Int.max_value() and is_railhead_sunlit(railway, land, last) == true
  air_for_shift(railway, land, start, hours - 1) + if is_sunlit { 3 } else { 1 }
}

// The air that the crew wouldn't need for the drive home from the railhead.
fn Crew.spare_air(self, railway: Railway) -> Int {
  @air - reserve_air - hours_to_town(railway.railhead_km(), railway.town_km)
}

// Predicts how many hours after `now` the crew could work at the railhead and still get home,
// from the sun and the shadows that are coming there. It counts no further than `at_most`.
pub fn Crew.safe_hours(
  self,
  railway: Railway,
  land: Land,
  now: Size,
  at_most: Size = air_with_tanks,
) -> Size {
  claim (result > 0)
    == (at_most > 0 and air_for_work(land, railway.railhead_km(), now) <= @spare_air(railway))

  // The spare air covers that many hours of work, and not one more.
  claim result <= at_most
  claim if result > 0 {
    air_for_shift(railway, land, now, result) <= @spare_air(railway)
  }

  claim if result < at_most {
    air_for_shift(railway, land, now, result + 1) > @spare_air(railway)
  }

  site = railway.railhead_km()
  var spare = @spare_air(railway)
  for hours in 0..at_most {
    invariant spare == @spare_air(railway) - air_for_shift(railway, land, now, hours)
    invariant hours == 0 or spare >= 0

    spare -= air_for_work(land, site, now + hours)
    if spare < 0 { return hours }
  }

  at_most
}

// The rules look just one hour ahead, and the screen shows the whole count. They agree.
pub proof fn one_hour_is_enough(crew: Crew, railway: Railway, land: Land, now: Size) {
  claim (crew.safe_hours(railway, land, now, 1) == 0) == (crew.safe_hours(railway, land, now) == 0)
}

// Turns the crew for home if it's on a shift with no safe time left. Returns whether it turned.
pub fn Crew.heed_safe_time(edit self, railway: Railway, land: Land, now: Size) -> Bool {
  claim result == ((old self).is_on_shift() and (old self).safe_hours(railway, land, now, 1) == 0)
  claim self == if result { Crew { ..old self, duty: :returning } } else { old self }

  if not @is_on_shift() or @safe_hours(railway, land, now, at_most: 1) > 0 { return false }
  @duty = :returning
  true
}

pub fn Crew.pass_hour(edit self, edit railway: Railway, land: Land, now: Size) {
  proved require @can_get_home(railway.town_km)
  claim @can_get_home(railway.town_km)
  claim railway.town_km == old railway.town_km

  // A crew with no safe time left turns home, and a crew that has turned doesn't turn back.
  claim if (old self).safe_hours(old railway, land, now, 1) == 0 or old @duty is :returning {
    @duty is :home or (@duty is :returning and @km == old @km - rover_speed)
  }

  // Nothing else ends a shift while there's track to lay.
  claim if (old self).is_on_shift() and (old self).safe_hours(old railway, land, now, 1) > 0 {
    @is_on_shift() or railway.next_section() is none
  }

  // An hour at the railhead takes just the air that the safe time allowed for it.
  claim if @duty is :working | :waiting_for_ore {
    @air == old @air - air_for_shift(old railway, land, now, 1)
  }

  if @duty is :home { return }

  // Another crew may have moved the railhead since the hour began.
  if @duty is :returning or @heed_safe_time(railway, land, now) {
    @drive_home(railway.town_km)
    return
  }

  is_on_site = railway.railhead_km() - @km <= walking_km
  @km = min(@km + rover_speed, railway.railhead_km())
  if is_on_site {
    @duty = if railway.can_pay() { :working } else { :waiting_for_ore }
    @air -= air_for_work(land, @km, now)
    railway.work()
  } else {
    @duty = :outbound
    @air -= 1
  }

  if railway.next_section() is none { @duty = :returning }
}

fn Crew.drive_home(edit self, town_km: Size) {
  proved require @duty is not :home and @can_get_home(town_km)

  @air -= 1
  @km = max(@km - rover_speed, town_km)
  @duty = if @km == town_km { :home } else { :returning }
}
