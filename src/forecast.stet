// The forecast has no model of its own. It runs a copy of the town ahead, by the game's own rules.
import ./sky { Sky }
import ./town { Activity, Town }
import ./vitals { Harm, Vitals, heat_change }

// This is long enough to take in the whole of a double sunrise.
pub const horizon_hours = 16 * 24

// A run has to keep the town in the night for this long, which sheds two thirds of a full heat
// gauge, and gives a crew time to reach the railhead.
const respite_hours = 24

// The town at the end of a coming hour.
pub data Prediction {
  hour: Size,
  km: Size,
  sky: Sky,
  vitals: Vitals,
  activity: Activity,
  harm: Harm?,
  is_double_sunrise: Bool,
}

// How long the town can stand where it is. Every count is of hours that do no harm.
pub type Linger =
  | past_horizon
  | until_blackout(hours: Size)
  | then_run(hours: Size)  // After that, top speed with no stops still gets it a day of night.
  | until_overheating(hours: Size)  // No run gets it a day of night unharmed.

pub data Forecast { if_staying: List<Prediction>, as_planned: List<Prediction>, linger: Linger }

// This is for claims, to which it's none if the call would panic.
fn an_hour_later(town: Town) -> Town? {
  var later = copy town
  _ = later.pass_hour()
  later
}

// The town as the game will have it after this many hours with no orders.
spec fn town_after(town: Town, hours: Int) -> Town? {
  if hours <= 0 { return town }
  an_hour_later(try town_after(town, hours - 1))
}

// Whether this is what happens to the town in the hour that begins `ahead` hours from now.
spec fn Prediction.comes_true(self, town: Town, ahead: Int) -> Bool {
  before = town_after(town, ahead) else return false
  after = town_after(town, ahead + 1) else return false
  @hour == after.hour
    and @km == after.km()
    and @vitals == after.vitals
    and @activity == after.activity
    and @harm == after.harm
    and @is_double_sunrise == (after.double_sunrises > before.double_sunrises)
}

// There's a true prediction for each hour, up to the horizon or the end of the game.
spec fn all_come_true(predictions: [Prediction], town: Town) -> Bool {
  town_after(town, predictions.size) is some(last)
    and (predictions.size == horizon_hours or last.outcome() is not none)
    and every ahead, prediction in predictions { prediction.comes_true(town, ahead) }
}

fn halted(take town: Town) -> Town {
  town.speed = 0
  town
}

pub fn Forecast.of(town: Town) -> Forecast {
  claim all_come_true(result.as_planned, town) and all_come_true(result.if_staying, halted(town))

  standing = halted(town)
  Forecast {
    if_staying: run_ahead(standing),
    as_planned: run_ahead(town),
    linger: linger(standing),
  }
}

// The list is cut short if the game would end.
fn run_ahead(town: Town) -> List<Prediction> {
  claim all_come_true(result, town)

  // Each predicted sun is the one that the spin and the orbit give for that hour and place.
  claim every ahead, prediction in result {
    identical(prediction.sky, Sky.at(town.land.value, prediction.km, town.hour + ahead + 1))
  }

  var future = copy town, predictions = List<Prediction>()
  while predictions.size < horizon_hours and future.outcome() is none {
    invariant future.hour == town.hour + predictions.size and identical(future.land, town.land)
    invariant identical(town_after(town, predictions.size), some(future))
    invariant predictions.size <= horizon_hours
    invariant every ahead, prediction in predictions { prediction.comes_true(town, ahead) }

    spec before = future
    events = future.pass_hour()
    prove identical(an_hour_later(before), some(future))
    predictions.push(Prediction {
      hour: future.hour,
      km: future.km(),
      sky: future.sky(),
      vitals: future.vitals,
      activity: future.activity,
      harm: future.harm,
      is_double_sunrise: events.has(:saw(:double_sunrise)),
    })
  }

  predictions
}

fn linger(take standing: Town) -> Linger {
  var unharmed = List<Town>()
  while unharmed.size < horizon_hours and standing.outcome() is none {
    hours = unharmed.size
    unharmed.push(standing)
    _ = standing.pass_hour()
    harm = standing.harm else continue
    if harm is :blackout { return :until_blackout(hours) }
    last_chance =
      unharmed.find_last_where(town => can_escape(town)) else return :until_overheating(hours)
    return :then_run(last_chance)
  }

  :past_horizon
}

// Whether a run takes the town back into the night, or to the finish, with no more orders.
// A crater's shadow doesn't count as an escape, since the sun goes on climbing behind the rim.
// Nor does being stuck where the night hasn't ended, or where the sun backs down by itself.
fn can_escape(town: Town) -> Bool {
  if town.sky().is_night() { return false }

  var running = copy town
  running.run_for_it()
  for _ in 0..horizon_hours {
    _ = running.pass_hour()
    if running.harm is not none { return false }
    if is_out_of_danger(running) { return running.km() > town.km() and gets_respite(running) }
  }

  false
}

fn is_out_of_danger(town: Town) -> Bool {
  town.harm is none and (town.outcome() is some(:circled) or town.sky().is_night())
}

fn gets_respite(take town: Town) -> Bool {
  for _ in 0..respite_hours {
    _ = town.pass_hour()
    if not is_out_of_danger(town) { return false }
  }

  true
}

// The first harm in these predictions, and how many unharmed hours come before it.
pub fn first_harm(predictions: [Prediction]) -> (Harm, Size)? {
  for hours, prediction in predictions {
    if prediction.harm is some(harm) { return (harm, hours) }
  }

  none
}
