// Crews in whole games, where the town and the railhead move under them.
import ./crew { Crew }
import ./land { Land }
import ./playing {
  Move, has_set_out, job_wanted, make_move, pilot_speed, pilot_speed_and_crews,
  town_with_every_stop,
}
import ./sky { Sky }
import ./town { Town, parked, set_vitals }
import ./vitals { Vitals }

fn air_to_work(town: Town, km: Int, hour: Int) -> Int {
  if Sky.at(town.land.value, km, hour).light() > 0.0 { 3 } else { 1 }
}

// Counts the hours of work that would leave 4 units of air after driving home at 40 km/h.
fn safe_hours_by_trial(town: Town, crew: Crew) -> Int {
  site = town.railway.railhead_km()
  var air = crew.air - 1, hours = 0
  for _ in town.km() + 40..site by 40 { air -= 1 }
  loop {
    air -= air_to_work(town, site, town.hour + hours)
    if air < 4 { return hours }
    hours += 1
  }
}

// With auto crews, a shift can end and the crew's next one begin in the same hour.
fn is_on_same_shift(was: Crew, crew: Crew) -> Bool {
  crew.is_on_shift() and not has_set_out(was, crew)
}

// Passes an hour, and returns how many crews turned home in it.
fn pass_checked_hour(edit town: Town) -> Int {
  if town.outcome() is not none { return 0 }
  before = copy town
  events = town.pass_hour()
  for number, was in before.crews {
    if was.duty is :home { continue }
    crew = town.crews[number]
    has_turned = was.is_on_shift() and not is_on_same_shift(was, crew)
    expect events.count(event => event == :crew_turned(number)) == if has_turned { 1 } else { 0 }
    expect crew.air >= 4
    if was.is_on_shift() and town.railway.next_section() is not none {
      check_hour_of_shift(before, town, number)
    }
  }

  events.count(event => event is :crew_turned(_))
}

fn check_hour_of_shift(before: Town, after: Town, number: Size) {
  (was, crew) = (before.crews[number], after.crews[number])
  safe = was.safe_hours(before.railway, before.land.value, before.hour)
  expect safe == safe_hours_by_trial(before, was)

  // Another crew's new section can add an hour to the drive, and move the work into the sun.
  may_turn_early = safe <= 3 and after.railway.finished > before.railway.finished
  if safe == 0 or not may_turn_early { expect is_on_same_shift(was, crew) == (safe > 0) }

  if has_set_out(was, crew) {
    // It had to get home first, with its reserve.
    expect before.has_auto_crews and was.km - 40 <= after.km() and was.air - 1 >= 4
    return
  }

  if crew.duty is :waiting_for_ore { expect not after.railway.can_pay() }
  is_outside = crew.duty is :working | :waiting_for_ore
  expect was.air - crew.air
    == if is_outside { air_to_work(before, crew.km, before.hour) } else { 1 }
}

test "all through a lap, each crew turns home as its safe time runs out" {
  var town = town_with_every_stop(u32(each(0..3))), shifts = 0
  while town.outcome() is none {
    pilot_speed_and_crews(edit town)
    shifts += pass_checked_hour(edit town)
  }

  expect shifts > 40
}

test "crews keep to their safe time in a game of building, with the larger tanks" {
  var town = town_with_every_stop(20), most_air = 0
  while town.outcome() is none {
    pilot_speed_and_crews(edit town)
    make_move(edit town, :order(job_wanted(town)))
    most_air = max(most_air, town.crews[0].air)
    _ = pass_checked_hour(edit town)
  }

  expect most_air == 225
}

test "crews keep to their safe time in a lap with auto crews" {
  var town = town_with_every_stop(20), shifts = 0
  town.has_auto_crews = true
  while town.outcome() is none {
    pilot_speed(edit town)
    shifts += pass_checked_hour(edit town)
  }

  expect shifts > 40
}

test "beside the railhead, an auto crew turns, gets home and sets out again in one hour" {
  var town = parked(Land.flat(), 300, ore: 2000)
  (town.speed, town.has_auto_crews) = (10, true)
  _ = town.send_crew()
  while pass_checked_hour(edit town) == 0 { set_vitals(edit town, Vitals {}) }
  expect town.crews[0] == Crew.setting_out(town.km(), has_tanks: false)
}

fn check_careless_play(seed: u32, moves: [Move]) {
  var town = Town.new(Land.from_seed(seed))
  _ = town.send_crew()
  for move in moves {
    if move is :wait(hours) {
      for _ in 0..hours % 48 { _ = pass_checked_hour(edit town) }
    } else {
      make_move(edit town, move)
    }
  }
}

test "crews keep to their safe time in careless play" (seed: u32, moves: List<Move>) {
  check_careless_play(seed, moves)
}

test "a crew that another's new section sends home is reported, even if it's there in the hour" {
  moves: List<Move> = [
    :wait(27),
    :send_crew,
    :wait(27),
    :schedule(10),
    :wait(7),
    :send_crew,
    :wait(37),
    :set_speed(2),
    :wait(34),
    :set_speed(8),
    :wait(2),
    :set_speed(10),
    :wait(32),
    :send_crew,
    :wait(40),
  ]

  check_careless_play(1, moves)
}
