// Tells sunrises, sunsets and double sunrises apart, from what the town sees each hour.

pub type Sighting = sunrise | sunset | backward_sunset | double_sunrise

pub type Sunwatch =
  | sun_up
  | sun_down
  | sun_backed_down  // It set by its own motion, and not because the town drove into the dark.

pub data Observation { is_sun_up: Bool, is_sun_backing_up: Bool, has_town_moved: Bool }

pub fn Sunwatch.observe(edit self, seen: Observation) -> Sighting? {
  if seen.is_sun_up == (self is :sun_up) { return none }

  if seen.is_sun_up {
    // While the sun is still backing up, it can only reappear because the town left a shadow.
    is_double = self is :sun_backed_down and not seen.is_sun_backing_up
    self = :sun_up
    if is_double { :double_sunrise } else { :sunrise }
  } else if seen.has_town_moved {
    self = :sun_down
    :sunset
  } else {
    self = :sun_backed_down
    :backward_sunset
  }
}
