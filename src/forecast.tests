import ./land { Land, Rim }
import ./playing {
  Move, job_wanted, make_move, pilot_speed, pilot_speed_and_crews, town_with_every_stop,
}
import ./town { set_vitals }

fn played(seed: u32, moves: [Move]) -> Town {
  var town = Town.new(Land.from_seed(seed))
  for move in moves { make_move(edit town, move) }
  town
}

fn piloted(seed: u32, hours: Int) -> Town {
  var town = town_with_every_stop(seed)
  while town.hour < hours and town.outcome() is none {
    pilot_speed_and_crews(edit town)
    _ = town.pass_hour()
  }

  town
}

// Passes these hours at one speed, and returns whether the town came through unharmed. A patch can
// hide an hour's damage to the hull.
fn hold_speed(edit town: Town, speed: Int, hours: Int) -> Bool {
  var is_unharmed = true
  town.speed = speed
  for _ in 0..hours {
    hull = town.vitals.hull
    _ = town.pass_hour()
    if town.vitals.hull < hull or town.harm is not none { is_unharmed = false }
  }

  is_unharmed
}

test "the forecast comes true, both for staying and for the plan" (
  seed: u32,
  moves: List<Move>,
  stays: Bool,
) {
  var town = played(seed, moves)
  forecast = Forecast.of(town)
  if stays { town.speed = 0 }
  predictions = if stays { forecast.if_staying } else { forecast.as_planned }
  for prediction in predictions {
    _ = town.pass_hour()
    expect prediction.sky == town.sky() and prediction.km == town.km()
    expect prediction.vitals == town.vitals and prediction.harm == town.harm
  }

  expect predictions.size == 16 * 24 or town.outcome() is not none
}

// Not a gleam would show even with no rims about.
fn is_in_night(town: Town) -> Bool { Sky { ..town.sky(), skyline: 0.0 }.light() == 0.0 }

// Presses r and gives no more orders. Returns whether that does what NOTES.md says of "then run".
fn gets_away(take town: Town) -> Bool {
  if town.outcome() is not none { return false }
  for mine in 0..town.mines.size { town.schedule_stop(mine, 0) }
  var hours_of_night = 0
  while hours_of_night <= 24 {
    if not hold_speed(edit town, 10, 1) { return false }
    if town.outcome() is some(:circled) { return true }
    hours_of_night = if is_in_night(town) { hours_of_night + 1 } else { 0 }
  }

  true
}

// The time to linger, found by standing until the hull suffers and trying a run at every hour.
fn linger_by_trial(take town: Town) -> Linger {
  if town.outcome() is not none { return :game_over }
  start = town.hour
  var last_chance: Size? = none
  loop {
    hours = town.hour - start
    if is_in_night(town) { last_chance = none } else if gets_away(town) { last_chance = hours }
    if hold_speed(edit town, 0, 1) { continue }
    if town.vitals.heat < 10_000 { return :until_blackout(hours) }
    return if last_chance is some(wait) { :then_run(wait) } else { :until_overheating(hours) }
  }
}

test "the town can linger for just as long as it's told" (seed: u32, moves: List<Move>) {
  town = played(seed, moves)
  expect Forecast.of(town).linger == linger_by_trial(town)
}

test "the time to linger is right all the way around the planet" {
  var town = town_with_every_stop(u32(each(1, 7)))
  while town.outcome() is none {
    pilot_speed_and_crews(edit town)
    if town.hour % 23 == 0 { expect Forecast.of(town).linger == linger_by_trial(town) }
    _ = town.pass_hour()
  }
}

fn hours_to_linger(town: Town) -> Int {
  match linger(town.halted()) {
    :game_over => panic("the game is under way")
    :until_blackout(hours) | :then_run(hours) | :until_overheating(hours) => hours
  }
}

test "a town that has stood for part of its time is never told that it has less than the rest" {
  set_time_limit(120s)
  var town = town_with_every_stop(u32(each(0..3)))
  while town.outcome() is none {
    pilot_speed_and_crews(edit town)
    promised = hours_to_linger(town)
    var waiting = copy town
    expect hold_speed(edit waiting, 0, promised / 2)
    expect hours_to_linger(waiting) >= promised - promised / 2
    _ = town.pass_hour()
  }
}

// Careless play alone seldom lives to see the sun slow down.
type HourOfLap = Int where 0 <= it <= 176 * 24

test "the time to linger is right when a careful pilot turns careless" (
  seed: u32,
  careful_hours: HourOfLap,
  moves: List<Move>,
) {
  set_time_limit(120s)
  var town = piloted(seed, careful_hours)
  for move in moves {
    make_move(edit town, move)
    expect Forecast.of(town).linger == linger_by_trial(town)
  }
}

test "a town isn't told to run when its track ends short of the night" {
  var town = Town.new(Land.from_seed(7))
  for _ in 0..73 {
    expect Forecast.of(town).linger == linger_by_trial(town)
    _ = town.pass_hour()
  }

  expect town.railway.km_ahead() == 8 and Forecast.of(town).linger is :until_overheating(_)
}

test "a town in the night isn't told to run for the last few km of its track" {
  var town = Town.new(Land.flat())
  expect hold_speed(edit town, 10, each(26..=30)) and is_in_night(town)
  expect Forecast.of(town).linger is :until_overheating(_)
}

test "a rim's shadow at the end of the track is no escape" {
  var town = Town.new(Land { ..Land.flat(), rims: [Rim { km: 285, meters: 2000 }] })
  _ = hold_speed(edit town, 4, 70)
  expect Forecast.of(town).linger is :until_overheating(_)
  expect hold_speed(edit town, 10, 40) and town.sky().is_in_shadow()
}

test "an hour past the last chance to run is too late" {
  var town = Town.new(Land.flat())
  :then_run(hours) = Forecast.of(town).linger else panic("there's time to run")
  late = each(0, 1)
  expect hours > 12 and hold_speed(edit town, 0, hours + late)
  expect hold_speed(edit town, 10, 30) == (late == 0)
}

test "there's no running from the end of the track, unless crews are laying more" {
  var town = Town.new(Land.flat())
  _ = hold_speed(edit town, 5, 60)
  expect Forecast.of(town).linger is :until_overheating(_)
  for _ in 0..3 { _ = town.send_crew() }
  expect Forecast.of(town).linger is :then_run(_)
}

test "a run still gets away if the dawn catches up with it while it waits for track" {
  var town = Town.new(Land.from_seed(7))
  expect hold_speed(edit town, 4, 76)
  for _ in 0..2 { _ = town.send_crew() }
  advice = Forecast.of(town).linger
  expect hold_speed(edit town, 0, 8) and gets_away(town)
  expect advice == :then_run(8)
}

test "the last chance to run is named even if the harm is 16 days away" {
  var town = piloted(1, 375)
  advice = Forecast.of(town).linger
  expect hold_speed(edit town, 0, 381) and gets_away(town)
  expect hold_speed(edit town, 0, 3) and not gets_away(town)
  expect advice == :then_run(381)
}

test "deep in the night, the battery sets the limit" {
  var town = Town.new(Land.flat())
  for _ in 0..3 { _ = town.send_crew() }
  _ = hold_speed(edit town, 10, 40)
  expect Forecast.of(town).linger == :until_blackout(town.vitals.power / 45)
}

test "the time to linger is right all through a game of building" {
  var town = town_with_every_stop(20)
  while town.outcome() is none {
    pilot_speed_and_crews(edit town)
    make_move(edit town, :order(job_wanted(town)))
    if town.hour % 23 == 0 { expect Forecast.of(town).linger == linger_by_trial(town) }
    _ = town.pass_hour()
  }
}

test "the time to linger is right all through a lap with auto crews" {
  var town = town_with_every_stop(20)
  town.has_auto_crews = true
  while town.outcome() is none {
    pilot_speed(edit town)
    if town.hour % 23 == 0 { expect Forecast.of(town).linger == linger_by_trial(town) }
    _ = town.pass_hour()
  }
}

test "the time to linger counts the track that auto crews will lay" {
  var town = Town.new(Land.flat())
  _ = hold_speed(edit town, 5, 60)
  expect Forecast.of(town).linger is :until_overheating(_)
  town.has_auto_crews = true
  advice = Forecast.of(town).linger
  expect advice is :then_run(_) and advice == linger_by_trial(town)
}

test "the time to linger counts the power that auto crews will take" {
  var town = Town.new(Land.from_seed(20))
  town.order(:home)
  _ = hold_speed(edit town, 10, 30)
  town.has_auto_crews = true
  set_vitals(edit town, Vitals { power: 3095 })

  // One crew sets out. The town takes 95 an hour while the home is built, and then 50.
  expect Forecast.of(town).linger == :until_blackout(24 + (3095 - 600 - 24 * 95) / 50)
}

test "the forecast warns of an hour's harm, even if a patch will make up for it" {
  var town = Town.new(Land.from_seed(20))
  expect hold_speed(edit town, 0, 20)
  set_vitals(edit town, Vitals { ..town.vitals, hull: 5000 })
  town.order(:patch)
  forecast = Forecast.of(town)
  expect forecast.linger == :until_overheating(7)
  expect forecast.if_staying[7].harm == :overheating and forecast.if_staying[7].vitals.hull == 5800
}
