// The forecast has no model of its own. It runs a copy of the town ahead, by the game's own rules.
part forecast_promises

import ./sky { Sky }
import ./town { Activity, Town }
import ./vitals { Harm, Vitals }

// This is long enough to take in the whole of a double sunrise.
pub const horizon_hours = 16 * 24

// A run has to keep the town in the night for this long, which sheds two thirds of a full heat
// gauge, and gives a crew time to reach the railhead.
const respite_hours = 24

// Harm is near if it's fewer than this many hours away.
const warning_hours = 36

// The town at the end of a coming hour.
pub data Prediction {
  hour: Size,
  km: Size,
  sky: Sky,
  vitals: Vitals,
  activity: Activity,
  harm: Harm?,
  is_double_sunrise: Bool,
}

// How long the town can stand where it is. Every count is of hours that do no harm.
pub type Linger =
  | until_blackout(hours: Size)
  | then_run(hours: Size)  // After that, top speed with no stops still gets it a day of night.
  | until_overheating(hours: Size)  // No run gets it a day of night unharmed.
  | game_over

pub data Forecast { if_staying: List<Prediction>, as_planned: List<Prediction>, linger: Linger }

fn running_for_it(take town: Town) -> Town {
  town.run_for_it()
  town
}

pub fn Forecast.of(town: Town) -> Forecast {
  claim all_come_true(result.as_planned, town) and all_come_true(result.if_staying, town.halted())
  claim result.linger.comes_true(town.halted())

  standing = town.halted()
  Forecast {
    if_staying: run_ahead(standing),
    as_planned: run_ahead(town),
    linger: linger(standing),
  }
}

// The list is cut short if the game would end.
fn run_ahead(town: Town) -> List<Prediction> {
  claim all_come_true(result, town)

  // Each predicted sun is the one that the spin and the orbit give for that hour and place.
  claim every ahead, prediction in result {
    identical(prediction.sky, Sky.at(town.land.value, prediction.km, town.hour + ahead + 1))
  }

  var future = copy town, predictions = List<Prediction>()
  while predictions.size < horizon_hours and future.outcome() is none {
    invariant future.hour == town.hour + predictions.size and identical(future.land, town.land)
    invariant identical(town_after(town, predictions.size), some(future))
    invariant every ahead, prediction in predictions { prediction.comes_true(town, ahead) }

    spec before = future
    events = future.pass_hour()
    prove identical(an_hour_later(before), some(future))
    predictions.push(Prediction {
      hour: future.hour,
      km: future.km(),
      sky: future.sky(),
      vitals: future.vitals,
      activity: future.activity,
      harm: future.harm,
      is_double_sunrise: events.has(:saw(:double_sunrise)),
    })
  }

  predictions
}

// This looks past the horizon, since harm that's just beyond it can have a last chance within it.
// No twilight lasts, so a standing town always comes to harm.
fn linger(take standing: Town) -> Linger {
  proved require standing.speed == 0
  claim result.comes_true(old standing)

  if standing.outcome() is not none { return :game_over }

  var unharmed = List<Town>()
  loop {
    invariant identical(town_after(old standing, unharmed.size), some(standing))
    invariant is_unharmed_for(old standing, unharmed.size)
    invariant every hour, town in unharmed { identical(town_after(old standing, hour), some(town)) }

    hours = unharmed.size
    unharmed.push(standing)
    _ = standing.pass_hour()
    harm = standing.harm else continue
    if harm is :blackout { return :until_blackout(hours) }
    prove is_first_harm(old standing, :overheating, hours)
    wait = last_chance_to_run(unharmed) else return :until_overheating(hours)
    return :then_run(wait)
  }
}

// `waiting` is a standing town at each hour until it overheats. Only its last spell of daylight
// counts, since there's no need to run for a night that's coming anyway.
fn last_chance_to_run(waiting: [Town]) -> Size? {
  proved require every town in waiting { town.outcome() is none }
  claim if result is some(wait) {
    wait < waiting.size
      and reaches_day_of_night(running_for_it(waiting[wait]))
      and every hour in wait..waiting.size { not waiting[hour].sky().is_night() }
  }

  claim every wait in (result else -1) + 1..waiting.size {
    if reaches_day_of_night(running_for_it(waiting[wait])) {
      any hour in wait..waiting.size { waiting[hour].sky().is_night() }
    }
  }

  for wait, town in reverse waiting {
    invariant every hour in wait..waiting.size {
      not reaches_day_of_night(running_for_it(waiting[hour]))
    }

    invariant every hour in wait..waiting.size { not waiting[hour].sky().is_night() }

    if town.sky().is_night() { return none }
    if can_escape(town) { return wait }
  }

  none
}

// Whether a run takes the town back into the night, or to the finish, with no more orders.
// A crater's shadow doesn't count as an escape, since the sun goes on climbing behind the rim.
fn can_escape(town: Town) -> Bool {
  proved require town.outcome() is none
  claim result == reaches_day_of_night(running_for_it(town))

  var running = running_for_it(town)
  spec start = running
  for hours in 0..horizon_hours {
    invariant identical(town_after(start, hours), some(running)) and is_unharmed_for(start, hours)
    invariant hours == 0 or running.harm is none
    invariant every hour in 1..=hours {
      town_after(start, hour) is some(later) and not has_day_of_night(later)
    }

    _ = running.pass_hour()
    prove identical(town_after(start, hours + 1), some(running))
    if running.harm is not none { return false }
    if is_sheltered(running) and gets_respite(copy running) { return true }

    // A day of night would include this very hour, so none begins in the sun.
    prove identical(town_after(running, 0), some(running))
  }

  false
}

fn is_sheltered(town: Town) -> Bool { town.outcome() is some(:circled) or town.sky().is_night() }

fn gets_respite(take town: Town) -> Bool {
  proved require is_sheltered(town) and town.harm is none and town.vitals.hull > 0
  claim result == has_day_of_night(old town)

  for hours in 0..respite_hours {
    invariant identical(town_after(old town, hours), some(town))
      and is_unharmed_for(old town, hours)
    invariant town.harm is none

    // The night has been unbroken so far.
    invariant every hour in 0..=hours {
      town_after(old town, hour) is some(later) and is_sheltered(later)
    }

    _ = town.pass_hour()
    prove identical(town_after(old town, hours + 1), some(town))
    if town.harm is not none or not is_sheltered(town) { return false }
  }

  true
}

// The first harm in these predictions, and how many unharmed hours come before it.
pub fn first_harm(predictions: [Prediction]) -> (Harm, Size)? {
  for hours, prediction in predictions {
    if prediction.harm is some(harm) { return (harm, hours) }
  }

  none
}

pub fn Forecast.is_harm_near(self) -> Bool {
  claim result == shows_harm_soon(self)

  first_harm(@as_planned) is some((_, hours)) and hours < warning_hours
}
