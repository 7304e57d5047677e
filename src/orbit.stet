// Mercury's spin and orbit. This is the only source of the sun's position, for the town, its crews,
// the forecast and the picture alike.
import math { tau }

pub const equator_km = 15_330
pub const km_per_degree = F64(equator_km) / 360.0

// The real orbit takes 87.97 days. It's rounded to 88 so that each year has the same hours.
pub const year_hours = 88 * 24

// The game begins this many hours before Mercury is closest to the sun.
pub const first_perihelion = 22 * 24

const spins_per_year = 1.5
const eccentricity = 0.20563

// In degrees, from Mercury's mean distance.
const mean_sun_radius = 0.688

pub data Sun {
  // How many degrees west of the town's starting point the sun's center is on the horizon, at dawn.
  dawn: F64,
  // The disc's apparent radius in degrees.
  radius: F64,
  // The strength of its light, which is 1 at Mercury's mean distance.
  strength: F64,
}

// Solves Kepler's equation by Newton's method.
fn eccentric_anomaly(mean_anomaly: F64) -> F64 {
  var angle = mean_anomaly
  for _ in 0..6 {
    angle -= (angle - eccentricity * angle.sin() - mean_anomaly)
      / (1.0 - eccentricity * angle.cos())
  }

  angle
}

// Here `dawn` is measured from where it is at perihelion.
fn sun_after_perihelion(hours: Int) -> Sun {
  mean_anomaly = tau * F64(hours) / F64(year_hours)
  anomaly = eccentric_anomaly(mean_anomaly)
  across = (1.0 + eccentricity).sqrt() * (anomaly / 2.0).sin()
  along = (1.0 - eccentricity).sqrt() * (anomaly / 2.0).cos()
  orbited = 2.0 * across.atan2(along)
  spun = spins_per_year * mean_anomaly
  distance = 1.0 - eccentricity * anomaly.cos()

  // The spin carries dawn west and the orbit drags it east. Near perihelion the orbit wins.
  Sun {
    dawn: (spun - orbited).to_degrees(),
    radius: mean_sun_radius / distance,
    strength: 1.0 / (distance * distance),
  }
}

const almanac: List<Sun> = List.filled_by(year_hours, hours => sun_after_perihelion(hours))
const dawn_degrees_per_year = 360.0 * (spins_per_year - 1.0)
const dawn_at_start = almanac[year_hours - first_perihelion].dawn - dawn_degrees_per_year

// `hour` counts from the start of the game.
pub fn sun_at(hour: Int) -> Sun {
  since = hour - first_perihelion
  sun = almanac[since.floor_mod(year_hours)]
  years = F64(since.floor_div(year_hours))
  Sun { ..sun, dawn: sun.dawn + years * dawn_degrees_per_year - dawn_at_start }
}

// How many km dawn moved west in the hour before `hour`. It's negative when the sun backs up.
pub fn dawn_speed(hour: Int) -> F64 { (sun_at(hour).dawn - sun_at(hour - 1).dawn) * km_per_degree }

pub fn is_backing_up(hour: Int) -> Bool { dawn_speed(hour) < 0.0 }

// The sun backs up once around each perihelion. The game's first is number 0.
pub fn nearest_perihelion(hour: Size) -> Int {
  claim -year_hours / 2 <= hour - (first_perihelion + result * year_hours) < year_hours / 2

  (hour - first_perihelion + year_hours / 2).floor_div(year_hours)
}
