// Tells sunrises, sunsets and double sunrises apart. It goes by what the sun has done on the spot
// where the town ends each hour, however the town got there.
import ./land { Land }
import ./orbit
import ./sky { was_sun_up_within }

pub type Sighting = sunrise | sunset | backward_sunset | double_sunrise

// This is longer than any night between two sunrises, so a town that waits is never let down.
const memory_hours = 16 * 24

pub data Sunwatch {
  // Whether it was up on the town at the end of its latest hour.
  is_sun_up: Bool = true,
  // The number of the perihelion that gave the town its latest double sunrise.
  celebrated: Int? = none,
}

// `is_sun_up` is for the town, which is at `km` when the clock reads `hour`.
pub fn Sunwatch.observe(edit self, is_sun_up: Bool, land: Land, km: Size, hour: Size) -> Sighting? {
  if is_sun_up == @is_sun_up { return none }
  @is_sun_up = is_sun_up

  perihelion = orbit.nearest_perihelion(hour)
  is_second_due = @celebrated != perihelion and was_sun_up_within(memory_hours, land, km, hour)
  if not is_sun_up {
    return if is_second_due { :backward_sunset } else { :sunset }
  }

  if not is_second_due or was_sun_up_within(1, land, km, hour) { return :sunrise }
  @celebrated = perihelion
  :double_sunrise
}
