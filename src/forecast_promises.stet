// What it means for a forecast to come true, or to warn of harm. Only claims use these.
part of forecast

// To a claim, this is none if the call would panic.
fn an_hour_later(town: Town) -> Town? {
  var later = copy town
  _ = later.pass_hour()
  later
}

// The town as the game will have it after this many hours with no orders.
spec fn town_after(town: Town, hours: Int) -> Town? {
  if hours <= 0 { return town }
  an_hour_later(try town_after(town, hours - 1))
}

// Whether this is what happens to the town in the hour that begins `ahead` hours from now.
spec fn Prediction.comes_true(self, town: Town, ahead: Int) -> Bool {
  before = town_after(town, ahead) else return false
  after = town_after(town, ahead + 1) else return false
  @hour == after.hour
    and @km == after.km()
    and identical(@sky, after.sky())
    and @vitals == after.vitals
    and @activity == after.activity
    and @harm == after.harm
    and @is_double_sunrise == (after.double_sunrises > before.double_sunrises)
}

// There's a true prediction for each hour, up to the horizon or the end of the game.
spec fn all_come_true(predictions: [Prediction], town: Town) -> Bool {
  town_after(town, predictions.size) is some(last)
    and (predictions.size == horizon_hours or last.outcome() is not none)
    and every ahead, prediction in predictions { prediction.comes_true(town, ahead) }
}

// The hull alone wouldn't tell, since a patch can make up for an hour's harm.
spec fn is_unharmed_for(town: Town, hours: Int) -> Bool {
  every hour in 0..=hours {
    town_after(town, hour) is some(later)
      and later.vitals.hull >= town.vitals.hull
      and (hour == 0 or later.harm is none)
  }
}

spec fn has_day_of_night(town: Town) -> Bool {
  is_unharmed_for(town, 24) and every hour in 0..=24 {
    town_after(town, hour) is some(later) and is_sheltered(later)
  }
}

spec fn reaches_day_of_night(town: Town) -> Bool {
  any hours in 1..=horizon_hours {
    is_unharmed_for(town, hours)
      and town_after(town, hours) is some(later)
      and has_day_of_night(later)
  }
}

// For a town that would overheat after standing for `hours`, whether a run after `wait` of them
// gets it a night that isn't coming to it anyway.
spec fn is_chance_to_run(standing: Town, wait: Int, hours: Int) -> Bool {
  ready = town_after(standing, wait) else return false
  wait <= hours and reaches_day_of_night(running_for_it(ready)) and every hour in wait..=hours {
    town_after(standing, hour) is some(later) and not later.sky().is_night()
  }
}

// What each piece of advice promises a town that stands still.
spec fn Linger.comes_true(self, standing: Town) -> Bool {
  match self {
    :game_over => standing.outcome() is not none
    :until_blackout(hours) => is_first_harm(standing, :blackout, hours)
    :until_overheating(hours) => is_first_harm(standing, :overheating, hours)
      and every wait in 0..=hours { not is_chance_to_run(standing, wait, hours) }
    :then_run(wait) => any hours: Int {
      is_first_harm(standing, :overheating, hours)
        and is_chance_to_run(standing, wait, hours)
        and every longer in wait + 1..=hours { not is_chance_to_run(standing, longer, hours) }
    }
  }
}

spec fn is_first_harm(town: Town, harm: Harm, hours: Int) -> Bool {
  is_unharmed_for(town, hours) and town_after(town, hours + 1) is some(later) and later.harm == harm
}

// When harm counts as near. It has its own figure on purpose.
pub spec fn shows_harm_soon(forecast: Forecast) -> Bool {
  any ahead, prediction in forecast.as_planned { ahead < 36 and prediction.harm is not none }
}
