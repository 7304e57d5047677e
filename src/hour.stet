// The passing of an hour: the town rolls or digs, its people work, and the sun moves.
part of town

// An auto crew needs at least this much power, and less than this much track ahead.
const auto_crew_power = full * 30 / 100
const auto_crew_track_km = 900

// What a double sunrise scores for each home. A km scores 1.
const double_sunrise_points = 1000

// Returns what's worth telling the player. Once the game has ended, time stands still.
pub fn Town.pass_hour(edit self) -> List<Event> {
  // Auto crews add one press of `c` when the town is ready for it, and otherwise nothing at all.
  claim after_hour_without_auto_crews(old self) is some((unsent, earlier_events))
    and if old @has_auto_crews and is_ready_for_crew(unsent) {
      after_pressing_c(unsent) is some((pressed, sent))
        and identical(self, pressed)
        and result == earlier_events + [Event.crew_set_out(sent)]
    } else {
      identical(self, unsent) and result == earlier_events
    }

  claim @has_auto_crews == old @has_auto_crews
  claim feats_in(result) == @feats() - (old self).feats()

  // An auto crew never leaves the battery in the red, and never takes over a crew that's out.
  claim after_hour_without_auto_crews(old self) is some((unsent, _))
    and (@vitals.power == unsent.vitals.power or @vitals.power >= full / 5)
    and every number, out in unsent.crews { out.duty is :home or @crews[number] == out }

  var events = @pass_hour_without_auto_crews()
  if @has_auto_crews and @is_crew_due() {
    crew = @send_crew() catch _ { return events }  // Nobody asked, so a refusal isn't reported.
    events.push(:crew_set_out(crew))
  }

  events
}

fn Town.is_crew_due(self) -> Bool {
  @outcome() is none
    and @vitals.power >= auto_crew_power
    and @railway.can_pay()
    and @railway.km_ahead() < auto_crew_track_km
}

// All of an hour, up to the moment when a crew may set out by itself.
fn Town.pass_hour_without_auto_crews(edit self) -> List<Event> {
  claim if (old self).outcome() is none { @hour == old @hour + 1 }
  claim identical(@land, old @land)
  claim if (old self).outcome() is not none { identical(self, old self) }

  // Harm does one hour's damage to the hull, and then a finished patch adds 10 points.
  claim if (old self).outcome() is none {
    damaged = max(old @vitals.hull - (@harm?.damage else 0), 0)
    patches = @workshop.count(:patch) - (old @workshop).count(:patch)
    @vitals.hull == min(damaged + patches * 10 * full / 100, full)
  }

  // A job is finished once, and only after all its hours.
  claim if (old self).outcome() is none { has_worked_on_job(old self, self) }

  // The hour scores for the homes that the town began it with.
  claim @score - old @score
    == (1 + (old @workshop).count(:home))
      * (@km() - old @km() + 1000 * (@double_sunrises - old @double_sunrises))

  // The town never backs up or exceeds its set speed, and it's rolling just if it moved.
  claim old @km() <= @km() <= old @km() + @speed
  claim if (old self).outcome() is none { (@activity is :rolling) == (@km() != old @km()) }

  // Each double sunrise is counted and reported once, and so is the end of the lap.
  claim if (old self).outcome() is none { has_watched_sun(old self, self, result) }
  claim feats_in(result) == @feats() - (old self).feats()
  claim result.has(:saw(:double_sunrise)) == (@double_sunrises > old @double_sunrises)

  // However the town got there, it celebrates only where the sun really rises twice.
  claim if @double_sunrises != old @double_sunrises { is_at_second_sunrise(self) }

  // A crew that shows no safe time turns home, however the town and the railhead then move.
  claim if (old self).outcome() is none {
    every number, crew in old @crews {
      if crew.safe_hours(old @railway, @land.value, old @hour, 1) == 0 or not crew.is_on_shift() {
        not @crews[number].is_on_shift()
      }
    }
  }

  // No shift ends without a report.
  claim reports_turns(old @crews, @crews, result)

  var events = List<Event>()
  if @outcome() is not none { return events }

  (km_before, double_sunrises_before) = (@km(), @double_sunrises)
  @recall_crews(edit events)
  var used = if @mine_to_work() is some(mine) {
    @dig(mine, edit events)
  } else {
    @roll(edit events)
  }

  if @activity is not :rolling { used += @workshop.work(@spare_power() - used) }
  @run_crews(edit events)
  @hour += 1

  sky = @sky()
  @watch_sun(sky, edit events)
  @add_to_score(@km() - km_before, @double_sunrises - double_sunrises_before)
  harm = @vitals.pass_hour(sky, used, @workshop.homes(), @workshop.has_fitted(:panels))
  if harm is some(kind) and harm != @harm { events.push(:harmed(kind)) }
  @harm = harm
  if @vitals.hull > 0 { @finish_job(edit events) }

  if @outcome() is some(outcome) { events.push(:ended(outcome)) }
  events
}

// This comes before anything moves, so that each crew goes by the safe time that the player saw.
fn Town.recall_crews(edit self, edit events: List<Event>) {
  claim feats_in(events) == feats_in(old events)
  claim if has_no_sighting(old events) { has_no_sighting(events) }
  claim identical(self, Town { ..old self, crews: @crews }) and @crews.size == old @crews.size
  claim reports_turns(old @crews, @crews, events)
  claim every number, crew in old @crews {
    if crew.safe_hours(@railway, @land.value, @hour, 1) == 0 or not crew.is_on_shift() {
      not @crews[number].is_on_shift()
    }
  }

  for number in 0..@crews.size {
    has_turned = @crews[number].heed_safe_time(@railway, @land.value, @hour)
    if has_turned { events.push(:crew_turned(number)) }
  }
}

// The town digs whenever it's standing on ore, whether by the schedule or at a speed of 0.
fn Town.mine_to_work(self) -> Size? {
  number = @next_mine()
  mine = try @mines.get(number)
  is_stopped = mine.stop_hours > 0 or @speed == 0
  if mine.lode.km == @km() and mine.tonnes_left > 0 and is_stopped { number } else { none }
}

// Returns the power used.
fn Town.dig(edit self, mine: Size, edit events: List<Event>) -> Size {
  claim feats_in(events) == feats_in(old events)

  has_power = @spare_power() >= drill_power
  if @mines[mine].stop_hours == 1 { events.push(:stop_ended(mine)) }
  @railway.add_ore(@mines[mine].pass_hour(has_power))
  @activity = if has_power { :mining } else { :out_of_power }
  if has_power { drill_power } else { 0 }
}

// The first mine with a scheduled stop in the next `km` of track.
fn Town.stop_within(self, km: Int) -> Size? {
  @mines.find_where(mine => mine.stop_hours > 0 and @km() < mine.lode.km <= @km() + km)
}

fn motor_power(km: Size) -> Size { km * (km + 3) }

// Goes as near to the set speed as the track, the battery and the stops allow.
// Returns the power used.
fn Town.roll(edit self, edit events: List<Event>) -> Size {
  claim feats_in(events) == feats_in(old events)

  var km = min(@speed, @railway.km_ahead())
  while motor_power(km) > @spare_power() { km -= 1 }
  if @stop_within(km) is some(mine) {
    km = @mines[mine].lode.km - @km()
    events.push(:arrived(mine))
  }

  activity: Activity = if km > 0 {
    :rolling
  } else if @speed == 0 {
    :standing
  } else if @railway.km_ahead() == 0 {
    :out_of_track
  } else {
    :out_of_power
  }

  if activity is :out_of_track and @activity is not :out_of_track { events.push(:out_of_track) }
  @activity = activity
  @railway.roll(km)
  motor_power(km)
}

fn Town.run_crews(edit self, edit events: List<Event>) {
  claim feats_in(events) == feats_in(old events)
  claim if has_no_sighting(old events) { has_no_sighting(events) }
  claim @crews.size == old @crews.size
  claim every number, crew in old @crews {
    if not crew.is_on_shift() { not @crews[number].is_on_shift() }
  }

  claim reports_turns(old @crews, @crews, events)
    and every event in old events { events.has(event) }

  could_pay = @railway.can_pay()
  for number in 0..@crews.size {
    before = @crews[number]
    @crews[number].pass_hour(edit @railway, @land.value, @hour)
    after = @crews[number]
    if before.is_on_shift() and not after.is_on_shift() { events.push(:crew_turned(number)) }
    if before.duty is not :home and after.duty is :home { events.push(:crew_home(number)) }
  }

  if could_pay and not @railway.can_pay() and @railway.next_section() is not none {
    events.push(:out_of_ore)
  }
}

// Reports what the sun has just done, and counts a double sunrise.
fn Town.watch_sun(edit self, sky: Sky, edit events: List<Event>) {
  proved require identical(sky, @sky()) and has_no_sighting(events)
  claim has_watched_sun(old self, self, events)
  claim identical(self, Town { ..old self, sunwatch: @sunwatch, double_sunrises: @double_sunrises })
  claim feats_in(events) - feats_in(old events) == @double_sunrises - old @double_sunrises
  claim events.has(:saw(:double_sunrise)) == (@double_sunrises > old @double_sunrises)

  is_sun_backing_up = orbit.is_backing_up(@hour)
  if is_sun_backing_up != orbit.is_backing_up(@hour - 1) {
    events.push(if is_sun_backing_up { :sun_reversed } else { :sun_resumed })
  }

  sighting = @sunwatch.observe(sky.is_sun_up(), @land.value, @km(), @hour) else return
  if sighting is :double_sunrise { @double_sunrises += 1 }
  events.push(:saw(sighting))
}

fn Town.add_to_score(edit self, km: Size, double_sunrises: Size) {
  @score += @workshop.homes() * (km + double_sunrise_points * double_sunrises)
}

fn Town.finish_job(edit self, edit events: List<Event>) {
  claim feats_in(events) == feats_in(old events)
  claim identical(self, Town { ..old self, workshop: @workshop, mines: @mines, vitals: @vitals })
  claim if old @workshop.in_hand is some(work) and work.hours_left == 0 {
    @workshop.in_hand is none
      and @workshop.finished == old @workshop.finished + [work.job]
      and events == old events + [Event.finished(work.job)]
      and @vitals.hull
        == min(old @vitals.hull + if work.job is :patch { full / 10 } else { 0 }, full)
  } else {
    identical(self, old self) and events == old events
  }

  job = @workshop.finish() else return
  match job {
    :patch => @vitals.patch()
    :drills => for edit mine in @mines { mine.fit_drills() }
    :tanks | :panels | :home => {}  // The rules ask the workshop about these.
  }

  events.push(:finished(job))
}
