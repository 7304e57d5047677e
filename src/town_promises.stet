// What the town's claims mean. Only claims use these. Some look like the code that they check, and
// have their own figures on purpose, so that one slip can't change both.
part of town

pub spec fn Event.is_feat(self) -> Bool { self is :saw(:double_sunrise) | :ended(:circled) }

pub spec fn feats_in(events: [Event]) -> Int { events.count(event => event.is_feat()) }

// How many things the town has had to celebrate.
pub spec fn Town.feats(self) -> Int {
  @double_sunrises + if @outcome() is some(:circled) { 1 } else { 0 }
}

// Whether the hold would pay for track to an ordinary lode beyond the town, or to the finish.
spec fn Town.can_reach_more_ore(self) -> Bool {
  @railway.can_afford_track_to(equator_km) or any lode in @land.lodes {
    lode.km > @km() and not lode.is_lookout and @railway.can_afford_track_to(lode.km)
  }
}

// Whether the sun had been up in the last 16 days on the spot where the town is.
spec fn has_had_sun(town: Town) -> Bool {
  any hour in town.hour - 16 * 24..town.hour {
    is_sun_up_at(town.land.value, town.km(), hour) == true
  }
}

// Whether the sun has just come up for a second time on the spot where the town is.
spec fn is_at_second_sunrise(town: Town) -> Bool {
  is_sun_up_at(town.land.value, town.km(), town.hour) == true
    and is_sun_up_at(town.land.value, town.km(), town.hour - 1) == false
    and has_had_sun(town)
}

// What makes a double sunrise, and the sunset that promises one, for a town before and after an
// hour.
spec fn has_watched_sun(before: Town, after: Town, events: [Event]) -> Bool {
  (was_up, is_up) = (before.sunwatch.is_sun_up, after.sky().is_sun_up())
  perihelion = orbit.nearest_perihelion(after.hour)
  has_celebrated = before.sunwatch.celebrated == perihelion
  is_double = not was_up and is_at_second_sunrise(after) and not has_celebrated
  is_promised = was_up and not is_up and has_had_sun(after) and not has_celebrated
  after.double_sunrises - before.double_sunrises == (if is_double { 1 } else { 0 })
    and events.has(:saw(:backward_sunset)) == is_promised
    and after.sunwatch.is_sun_up == is_up
    and after.sunwatch.celebrated
      == if is_double { some(perihelion) } else { before.sunwatch.celebrated }
}

spec fn has_no_sighting(events: [Event]) -> Bool {
  every event in events { event is not :saw(_) }
}

spec fn reports_turns(before: [Crew], after: [Crew], events: [Event]) -> Bool {
  before.size == after.size and every number, crew in before {
    if crew.is_on_shift() and not after[number].is_on_shift() {
      any event in events { event is :crew_turned(turned) and turned == number }
    }
  }
}

// What an hour does to the job in hand, for a town before and after it.
spec fn has_worked_on_job(before: Town, after: Town) -> Bool {
  (was, now) = (before.workshop, after.workshop)
  work = was.in_hand else return now == was
  life_support = 45 + 5 * was.count(:home)
  digging = if after.activity is :mining { 15 } else { 0 }
  has_advanced = after.km() == before.km() and before.vitals.power >= life_support + digging + 50
  hours_left = work.hours_left - if has_advanced { 1 } else { 0 }
  if hours_left == 0 and after.vitals.hull > 0 {
    now.in_hand is none and now.finished == was.finished + [work.job]
  } else {
    now.in_hand is some(rest)
      and rest.job == work.job
      and rest.hours_left == hours_left
      and now.finished == was.finished
  }
}

// When auto crews send someone. As with `c`, the battery also has to cover life support.
spec fn is_ready_for_crew(town: Town) -> Bool {
  ground = town.land.sections.get(town.railway.finished) else return false
  town.outcome() is none
    and town.vitals.power * 100 >= 30 * full
    and town.vitals.power >= 600 + 45 + 5 * town.workshop.count(:home)
    and town.railway.ore >= ground.price
    and town.railway.finished * 10 - town.km() < 900
    and any crew in town.crews { crew.duty is :home }
}

// These two are for claims, which can't edit a town. Each is none if its call would fail or panic.
fn after_hour_without_auto_crews(town: Town) -> (Town, List<Event>)? {
  var after = copy town
  events = after.pass_hour_without_auto_crews()
  (after, events)
}

fn after_pressing_c(town: Town) -> (Town, Size)? {
  var after = copy town
  crew = after.send_crew() catch _ { return none }
  (after, crew)
}
