// These tests work out what the log should say from how the town changed, and not from its events.
import ./app { App }
import ./orbit
import ./playing { app_with_every_stop, give_orders, has_set_out, is_harmed }
import ./sunrise { sighting_by_rule }
import ./workshop { Job }

type Line = (Tone, Text)

fn crew_lines(before: Town, after: Town) -> List<Line> {
  var lines = List<Line>()
  for number, name in ["Ada", "Bepi", "Cleo"] {
    (was, crew) = (before.crews[number], after.crews[number])
    is_sent = before.has_auto_crews and has_set_out(was, crew)
    if is_sent { lines.push((:routine, "{name}'s crew sets out.")) }
    if was.is_on_shift() and (is_sent or not crew.is_on_shift()) {
      lines.push((:routine, "{name}'s crew turns for home."))
    }

    if was.duty is not :home and (is_sent or crew.duty is :home) {
      lines.push((:notable, "{name}'s crew is home, and ready to go again."))
    }
  }

  // The hour's ore reaches the hold before the crews spend any.
  ore = before.railway.ore + after.railway.mined - before.railway.mined
  could_pay = before.railway.next_section() is some(ground) and ground.price <= ore
  if could_pay and after.railway.next_section() is some(next) and next.price > after.railway.ore {
    lines.push((:warning, "There isn't enough ore for the next section."))
  }

  lines
}

fn stop_lines(before: Town, after: Town) -> List<Line> {
  var lines = List<Line>()
  for number, mine in after.mines {
    if before.mines[number].stop_hours == 0 or mine.lode.km != after.km() { continue }
    name = mine.lode.name
    left = before.mines[number].tonnes_left - (after.railway.mined - before.railway.mined)
    if after.km() > before.km() { lines.push((:routine, "Drills down at {name}.")) }
    if mine.stop_hours == 0 {
      lines.push((:routine, "The stop at {name} ends, with {left} t left in the lode."))
    }
  }

  if after.activity is :out_of_track and before.activity is not :out_of_track {
    lines.push((:warning, "Brakes on! This is the end of the finished track."))
  }

  lines
}

fn sun_lines(before: Town, after: Town, celebrated: [Size]) -> List<Line> {
  var lines = List<Line>()
  match (orbit.is_backing_up(before.hour), orbit.is_backing_up(after.hour)) {
    (false, true) => lines.push((:notable, "The sun halts in the sky, and starts to back up."))
    (true, false) => lines.push((:notable, "The sun halts again, and turns forward."))
    else => {}
  }

  text = sighting_by_rule(before, after, celebrated) else return lines
  plain: Tone = if text.contains("Wait for it") { :notable } else { :routine }
  lines.push((if text.contains("★") { :celebration } else { plain }, text))
  lines
}

fn job_lines(before: Town, after: Town) -> List<Line> {
  work = before.workshop.in_hand else return []
  if after.workshop.in_hand is not none { return [] }
  [(:notable, "Finished: {work.job.title}.")]
}

fn fate_lines(before: Town, after: Town) -> List<Line> {
  var lines = List<Line>()
  if is_harmed(before, after) and after.harm != before.harm {
    lines.push(
      if after.vitals.heat == 10_000 {
        (:warning, "Overheating! The hull is warping. Get into the dark.")
      } else {
        (:warning, "Blackout! The hull is freezing. We need the sun.")
      }
    )
  }

  if after.vitals.hull == 0 {
    lines.push((:warning, "The hull has failed. Everyone takes to the rovers."))
  } else if after.km() == 15_330 {
    lines.push((:celebration, "★ Our own first rails! We have circled Mercury. ★"))
  }

  lines
}

// Passes an hour. The order of its lines isn't checked.
fn pass_checked_hour(edit app: App) {
  (before, logged) = (copy app.town, app.log.size)
  celebrated = app.log.filter(entry => entry.tone is :celebration).map(entry => entry.hour)
  app.pass_hour()
  after = app.town
  expected = crew_lines(before, after)
    + stop_lines(before, after)
    + sun_lines(before, after, celebrated)
    + job_lines(before, after)
    + fate_lines(before, after)
  expect app.log[logged..].sorted_by(entry => entry.text[..])
    == expected
      .map(((tone, text)) => Entry { hour: after.hour, tone, text })
      .sorted_by(entry => entry.text[..])
}

fn has_said(app: App, words: Str) -> Bool { app.log.any(entry => entry.text.contains(words)) }

test "the log says what happened, and to whom, in every hour of a winning lap" {
  set_time_limit(120s)
  var app = app_with_every_stop(1)
  while app.town.outcome() is none {
    give_orders(edit app)
    pass_checked_hour(edit app)
  }

  for words in [
    "Cleo's crew turns", "rim hides", "Wait for it", "Again!", "enough ore", "circled",
  ] {
    expect has_said(app, words)
  }

  app.send_crew()
  expect last_line(app) == (:warning, "The track is complete. The crews can rest.")
}

test "the log says what happened in every hour of a game that's being lost" {
  var app = if each(false, true) { app_with_every_stop(20) } else { App.new(20) }
  app.change_speed(each(-4, 0, 6))
  for _ in 0..each(0, 2, 3) { app.send_crew() }
  if each(false, true) { app.toggle_auto_crews() }
  while app.town.outcome() is none { pass_checked_hour(edit app) }
  expect has_said(app, "The hull has failed")
}

data Stop { hours: u8, hours_after: u8 }
type Stops = List<Stop> where it.size <= 8

test "the log follows a town that stops at a lode again and again, and digs between stops" (
  seed: u32,
  has_drills: Bool,
  stops: Stops,
) {
  var app = App.new(seed)
  app.run_for_it()
  app.lengthen_stop(1)
  if has_drills { app.order(:drills) }
  while app.town.km() < app.town.mines[0].lode.km { pass_checked_hour(edit app) }
  app.change_speed(-10)
  for stop in stops {
    app.lengthen_stop(stop.hours % 4)
    for _ in 0..stop.hours % 4 + stop.hours_after % 4 { pass_checked_hour(edit app) }
  }
}

fn last_line(app: App) -> Line {
  entry = app.log.last() else panic("the log is never empty")
  expect entry.hour == app.town.hour
  (entry.tone, entry.text)
}

test "the log names the map, each crew that sets out, and why one can't" {
  var app = App.new(20)
  expect last_line(app) == (:notable, "Map 20. We head west, with the dawn at our backs.")
  app.pass_hour()
  for name in ["Ada", "Bepi", "Cleo"] {
    app.send_crew()
    expect last_line(app) == (:routine, "{name}'s crew sets out.")
  }

  app.send_crew()
  expect last_line(app) == (:warning, "Every crew is already out.")

  app = App.new(20)
  app.send_crew()
  app.run_for_it()
  while app.town.vitals.power > 600 { app.pass_hour() }
  app.send_crew()
  expect last_line(app) == (:warning, "There isn't enough power to charge a rover.")
}

test "the log follows each job from its order, in a game that's being lost" {
  job = each(Job.all)
  var app = App.new(20)
  app.change_speed(-4)
  for _ in 0..30 { pass_checked_hour(edit app) }
  app.order(job)
  expect last_line(app) == (:routine, "Ordered: {job.title}, for {job.price} t.")
  app.cancel_job()
  expect last_line(app) == (:routine, "Cancelled: {job.title}, {job.price} t back.")
  app.order(job)
  while app.town.outcome() is none { pass_checked_hour(edit app) }
  expect has_said(app, "Finished: {job.title}.")
}

test "the log follows each C, and a crew that comes home and goes straight back out" {
  var app = app_with_every_stop(20)
  app.change_speed(2)
  app.toggle_auto_crews()
  expect last_line(app) == (:routine, "Auto crews on.")
  for _ in 0..144 { pass_checked_hour(edit app) }
  expect last_line(app) == (:routine, "Ada's crew sets out.")
  app.toggle_auto_crews()
  expect last_line(app) == (:routine, "Auto crews off.")
}
