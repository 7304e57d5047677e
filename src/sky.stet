// The eastern sky from a place on the track: how much of the sun clears the crater rims.
import math { pi }
import ./land { Land, Rim, longest_shadow_km }
import ./orbit { equator_km, km_per_degree }

// The angles are in degrees. `altitude`, of the sun's center, and `skyline` are above level.
pub data Sky { altitude: F64, skyline: F64, radius: F64, strength: F64 }

// A rim is a ridge and not a wall, so it looks no steeper from closer than this.
const rim_slope_km = 18

pub fn Sky.at(land: Land, km: Int, hour: Int) -> Sky { Sky.over(skyline(land.rims, km), km, hour) }

fn Sky.over(rims_angle: F64, km: Int, hour: Int) -> Sky {
  sun = orbit.sun_at(hour)
  altitude = sun.dawn - F64(km) / km_per_degree
  Sky { altitude, skyline: rims_angle, radius: sun.radius, strength: sun.strength }
}

// This is for claims, to which it's none if the call would panic.
pub fn is_sun_up_at(land: Land, km: Int, hour: Int) -> Bool? { Sky.at(land, km, hour).is_sun_up() }

// Whether the sun was up at `km` in any of this many hours before `now`. The forecast asks this at
// every sunrise and sunset of every run that it tries, so the skyline is worked out just once.
pub fn was_sun_up_within(hours: Size, land: Land, km: Size, now: Size) -> Bool {
  claim if result {
    any hour in now - hours..now { is_sun_up_at(land, km, hour) == true }
  }

  claim if not result {
    every hour in now - hours..now { is_sun_up_at(land, km, hour) == false }
  }

  rims_angle = skyline(land.rims, km)
  for hour in now - hours..now {
    if Sky.over(rims_angle, km, hour).is_sun_up() { return true }
  }

  false
}

// The place may be beyond either end of the lap, where the same ground comes around again.
fn skyline(rims: [Rim], place_km: Int) -> F64 {
  km = place_km.floor_mod(equator_km)
  var highest = 0.0
  for rim in reverse rims[..rims.partition_point(each => each.km < km)] {
    distance = km - rim.km
    if distance > longest_shadow_km { break }
    angle = (F64(rim.meters) / 1000.0).atan2(F64(max(distance, rim_slope_km))).to_degrees()
    lost_to_curvature = F64(distance) / km_per_degree / 2.0
    highest = max(highest, angle - lost_to_curvature)
  }

  highest
}

// As on Earth, the sun is up as soon as its top edge shows.
pub fn Sky.is_sun_up(self) -> Bool { @altitude + @radius > @skyline }

// Whether the sun would be down even with no rims.
pub fn Sky.is_night(self) -> Bool { @altitude + @radius <= 0.0 }

// Whether the sun would be up, but for a rim.
pub fn Sky.is_in_shadow(self) -> Bool { not @is_night() and not @is_sun_up() }

// The part of the disc that's above the skyline, from 0 to 1.
pub fn Sky.visible(self) -> F64 {
  cut = (@skyline - @altitude) / @radius
  if cut >= 1.0 { return 0.0 }
  if cut <= -1.0 { return 1.0 }
  (cut.acos() - cut * (1.0 - cut * cut).sqrt()) / pi
}

// Sunlight, where 1 is the whole disc at Mercury's mean distance.
pub fn Sky.light(self) -> F64 { @visible() * @strength }
