// A lode as the game goes on: what's left in it, and the stop that's scheduled there.
import ./land { Lode, Rate }

pub const drill_power = 15

pub type Mine {
  pub readonly lode: Frozen<Lode>,
  pub readonly tonnes_left: Size,
  // The tonnes that the town's present drills dig here in an hour.
  pub readonly rate: Rate,
  // The hours that the town has yet to stand here. It's 0 if there's no stop.
  pub readonly stop_hours: Size = 0,
}
  claim @tonnes_left <= @lode.tonnes
  // Even the last hour of a stop has ore to dig.
  claim (@stop_hours - 1) * @rate < @tonnes_left

pub fn Mine.new(take lode: Lode) -> Mine {
  Mine { tonnes_left: lode.tonnes, rate: lode.rate, lode: Frozen.of(lode) }
}

pub fn Mine.hours_to_empty(self) -> Size { @tonnes_left.ceil_div(@rate) }

// A stop lasts no longer than the ore does.
pub fn Mine.schedule(edit self, hours: Size) { @stop_hours = min(hours, @hours_to_empty()) }

// Doubles the rate, and shortens a stop that would now outlast the ore.
pub fn Mine.fit_drills(edit self) {
  @rate = 2 * @lode.rate
  @stop_hours = min(@stop_hours, @tonnes_left.ceil_div(@rate))
}

// The town stands here for an hour. Returns the tonnes that it digs. The hour counts toward the
// stop even with no power for the drills, so that the town leaves when it was told to.
pub fn Mine.pass_hour(edit self, has_power: Bool) -> Size {
  claim result + @tonnes_left == old @tonnes_left

  tonnes = if has_power { min(@rate, @tonnes_left) } else { 0 }
  @tonnes_left -= tonnes
  if @stop_hours > 0 { @stop_hours -= 1 }
  tonnes
}
