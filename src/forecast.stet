// The forecast has no model of its own. It runs a copy of the town ahead, by the game's own rules.
import ./sky { Sky }
import ./town { Activity, Town }
import ./vitals { Harm, Vitals, heat_change }

// This is long enough to take in the whole of a double sunrise.
pub const horizon_hours = 16 * 24

// The town at the end of a coming hour.
pub data Prediction {
  hour: Size,
  km: Size,
  sky: Sky,
  vitals: Vitals,
  activity: Activity,
  harm: Harm?,
  is_double_sunrise: Bool,
}

// How long the town can stand where it is. Every count is of hours that do no harm.
pub type Linger =
  | past_horizon
  | until_blackout(hours: Size)
  | then_run(hours: Size)  // After that, top speed with no stops still gets it back to twilight.
  | until_overheating(hours: Size)  // It can't get back to twilight unharmed by running.

pub data Forecast { if_staying: List<Prediction>, as_planned: List<Prediction>, linger: Linger }

pub fn Forecast.of(town: Town) -> Forecast {
  var standing = copy town
  standing.speed = 0
  Forecast {
    if_staying: run_ahead(standing),
    as_planned: run_ahead(town),
    linger: linger(standing),
  }
}

// The list is cut short if the game would end.
fn run_ahead(town: Town) -> List<Prediction> {
  // Each predicted sun is the one that the spin and the orbit give for that hour and place.
  claim every ahead, prediction in result {
    identical(prediction.sky, Sky.at(town.land.value, prediction.km, town.hour + ahead + 1))
  }

  var future = copy town, predictions = List<Prediction>()
  while predictions.size < horizon_hours and future.outcome() is none {
    invariant future.hour == town.hour + predictions.size and identical(future.land, town.land)

    events = future.pass_hour()
    predictions.push(Prediction {
      hour: future.hour,
      km: future.km(),
      sky: future.sky(),
      vitals: future.vitals,
      activity: future.activity,
      harm: future.harm,
      is_double_sunrise: events.has(:saw(:double_sunrise)),
    })
  }

  predictions
}

fn linger(take standing: Town) -> Linger {
  var unharmed = List<Town>()
  while unharmed.size < horizon_hours and standing.outcome() is none {
    hours = unharmed.size
    unharmed.push(standing)
    _ = standing.pass_hour()
    harm = standing.harm else continue
    if harm is :blackout { return :until_blackout(hours) }
    last_chance =
      unharmed.find_last_where(town => can_escape(town)) else return :until_overheating(hours)
    return :then_run(last_chance)
  }

  :past_horizon
}

// A crater's shadow doesn't count as an escape, since the sun goes on climbing behind the rim.
// Nor does being stuck in the last of the night.
fn can_escape(take town: Town) -> Bool {
  town.run_for_it()
  for _ in 0..horizon_hours {
    _ = town.pass_hour()
    if town.harm is not none { return false }
    if town.outcome() is some(:circled) { return true }
    sky = town.sky()
    if town.activity is :rolling and sky.altitude <= 0.0 and heat_change(sky) < 0 { return true }
  }

  false
}

// The first harm in these predictions, and how many unharmed hours come before it.
pub fn first_harm(predictions: [Prediction]) -> (Harm, Size)? {
  for hours, prediction in predictions {
    if prediction.harm is some(harm) { return (harm, hours) }
  }

  none
}
