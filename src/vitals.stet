// What keeps the town alive: sunlight charges its battery, and darkness takes away its heat.
import ./sky { Sky }

pub const full = 10_000
pub type Level = Int where 0 <= it <= full

// These are all for one hour.
const first_home_power = 45
const added_home_power = 5
const solar_power = 650.0
const solar_power_with_panels = 1.5 * solar_power
const solar_heat = 280.0
const radiated_heat = 280.0

// With the sun this many degrees up, the baking ground doubles the heat.
const hot_ground_degrees = 8.0

pub table Harm | damage: Size {
  overheating  | 200
  blackout     | 100
}

pub data Vitals { power: Level = 8000, heat: Level = 2000, hull: Level = full }

fn life_support_power(homes: Size) -> Int { first_home_power + (homes - 1) * added_home_power }

// The power that's left for motors, drills, jobs and crews after another hour of life support.
pub fn Vitals.spare_power(self, homes: Size) -> Size { max(@power - life_support_power(homes), 0) }

pub fn Vitals.patch(edit self) { @hull = min(@hull + full / 10, full) }

fn rounded(amount: F64) -> Int {
  amount.round().to_int(-full, full) else panic("the sun is too strong")
}

// The radiators work only as far as the sun is hidden from them.
fn heat_change(sky: Sky) -> Int {
  ground = 1.0 + max(sky.altitude, 0.0) / hot_ground_degrees
  rounded(solar_heat * sky.light() * ground - radiated_heat * (1.0 - sky.visible()))
}

// `used` is the power that went into work. Returns what harmed the town, if anything did.
pub fn Vitals.pass_hour(edit self, sky: Sky, used: Size, homes: Size, has_panels: Bool) -> Harm? {
  // The hull suffers only with the battery flat or the heat at its limit.
  claim if @power > 0 and @heat < full { result is none }
  claim if result is none { @hull == old @hull }

  // An hour of overheating costs 2% of it, and an hour of blackout 1%.
  claim if result == :overheating { @hull == max(old @hull - 2 * full / 100, 0) }
  claim if result == :blackout { @hull == max(old @hull - full / 100, 0) }

  power_in_sun = if has_panels { solar_power_with_panels } else { solar_power }
  power = @power + rounded(power_in_sun * sky.light()) - life_support_power(homes) - used
  heat = @heat + heat_change(sky)
  harm: Harm? = if heat > full { :overheating } else if power < 0 { :blackout } else { none }
  @power = power.clamp(0, full)
  @heat = heat.clamp(0, full)
  if harm is some(kind) { @hull = max(@hull - kind.damage, 0) }
  harm
}
