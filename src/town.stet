// The whole game, an hour at a time. Nothing in it is random, so a copy of a Town can be run ahead
// to see its future. This file has the town itself, which only an order or an hour changes.
part hour, orders, town_promises

import ./crew { Crew }
import ./land { Land }
import ./mine { Mine, drill_power }
import ./orbit { equator_km }
import ./railway { Railway }
import ./sky { Sky, is_sun_up_at }
import ./sunwatch { Sighting, Sunwatch }
import ./vitals { Harm, Vitals, full }
import ./workshop { Job, JobRefusal, Work, Workshop }

// In km/h. Dawn's own top speed is 6.
pub const top_speed = 10
pub type Speed = Int where 0 <= it <= top_speed

pub const crew_count = 3

// What the town did in its latest hour.
pub type Activity = standing | rolling | mining | out_of_track | out_of_power

pub type Outcome = circled | wrecked

pub type Event =
  | saw(Sighting)
  | sun_reversed
  | sun_resumed
  | crew_set_out(crew: Size)
  | crew_turned(crew: Size)
  | crew_home(crew: Size)
  | arrived(mine: Size)
  | stop_ended(mine: Size)
  | out_of_track
  | out_of_ore
  | harmed(Harm)
  | finished(Job)
  | ended(Outcome)

pub type Town {
  pub readonly land: Frozen<Land>,
  pub readonly railway: Railway,
  pub readonly crews: List<Crew>,
  // In order from east to west.
  pub readonly mines: List<Mine>,
  pub readonly workshop: Workshop = Workshop.new(),
  pub readonly hour: Size = 0,
  pub readonly vitals: Vitals = Vitals {},
  pub readonly activity: Activity = :standing,
  // What harmed the town in its latest hour.
  pub readonly harm: Harm? = none,
  sunwatch: Sunwatch = Sunwatch {},
  pub readonly double_sunrises: Size = 0,
  pub readonly score: Size = 0,
  pub speed: Speed = 4,
  pub has_auto_crews: Bool = false,
}
  // Every crew that's out has the air to drive home.
  claim every crew in @crews { crew.can_get_home(@railway.town_km) }
  // The hold has received just the ore that's gone from the lodes.
  claim @railway.mined == @mines.sum(mine => mine.lode.tonnes - mine.tonnes_left)
  // The railway charges for the ground that's on the map.
  claim @railway.sections.value == @land.sections
  // Each finished job and the one in hand have cost exactly their price, and no other job anything.
  claim @railway.spent_on_jobs == @workshop.cost()
  // The lodes' rates double when Drills is finished, and at no other time.
  claim every mine in @mines {
    mine.rate == mine.lode.rate * if @workshop.count(:drills) > 0 { 2 } else { 1 }
  }

pub fn Town.new(take land: Land) -> Town {
  railway = Railway.new(land.sections)
  mines = land.lodes.map(lode => Mine.new(lode))
  Town { land: Frozen.of(land), railway, mines, crews: List.filled(crew_count, Crew.new()) }
}

pub fn Town.km(self) -> Size { @railway.town_km }

pub fn Town.sky(self) -> Sky { Sky.at(@land.value, @km(), @hour) }

pub fn Town.outcome(self) -> Outcome? {
  if @vitals.hull == 0 { :wrecked } else if @km() >= equator_km { :circled } else { none }
}

// The number of the first mine that the town hasn't passed, or one past the last.
pub fn Town.next_mine(self) -> Size { @mines.partition_point(mine => mine.lode.km < @km()) }

fn Town.spare_power(self) -> Size { @vitals.spare_power(@workshop.homes()) }
