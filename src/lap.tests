// Whole games, played well and badly.
import ./land { Land }
import ./playing { Move, job_wanted, make_move, pilot_speed_and_crews, town_with_every_stop }
import ./town { Town, set_vitals }
import ./vitals { Vitals }

// These are worked out from the map and the README's prices, and not from the railway's accounts.
fn check_rules(town: Town) {
  laid = town.land.sections[30..town.railway.finished]
  cost = 4 * laid.size
    + laid.count(ground => ground is :floor)
    + 10 * laid.count(ground => ground is :rim)
  dug = town.mines.sum(mine => mine.lode.tonnes - mine.tonnes_left)
  jobs = town.workshop.finished.sum(job => job.price) + (town.workshop.in_hand?.job.price else 0)
  expect town.railway.ore == 200 + dug - cost - jobs
  expect town.km() <= 10 * town.railway.finished
  expect town.crews.all(crew => crew.air > 0)
}

test "a careful pilot circles the planet, and the rules hold all the way" {
  var town = town_with_every_stop(u32(each(0..12)))
  while town.outcome() is none {
    pilot_speed_and_crews(edit town)
    _ = town.pass_hour()
    check_rules(town)
  }

  expect town.outcome() == :circled
}

test "the rules of ore, track and air hold in careless play" (seed: u32, moves: List<Move>) {
  var town = Town.new(Land.from_seed(seed))
  for move in moves {
    make_move(edit town, move)
    check_rules(town)
  }
}

// The gauges are reset each hour, so only ore can stop this town, and it can always buy a patch.
fn check_spendthrift_lap(seed: u32) {
  var town = Town.new(Land.from_seed(seed))
  town.has_auto_crews = true
  for number in 0..town.mines.size {
    if not town.mines[number].lode.is_lookout { town.schedule_stop(number, 1000) }
  }

  while town.outcome() is none {
    set_vitals(edit town, Vitals { hull: 5000 })
    make_move(edit town, :order(:patch))
    town.speed = if town.workshop.in_hand is none { 10 } else { 0 }
    _ = town.pass_hour()
    is_held_up = town.activity is :out_of_track and town.railway.km_ahead() == 0
    expect town.railway.can_pay() or not is_held_up
  }

  expect town.outcome() == :circled and town.railway.ore < 40
}

test "a town that empties each ordinary lode can spend all its spare ore, and finish" (seed: u32) {
  check_spendthrift_lap(seed)
}

test "a town that spends all its spare ore finishes, even where a lookout has taken a lode's place" {
  check_spendthrift_lap(each(72, 98, 282, 522))
}

test "one fixed speed doesn't win, even with every crew out and every lode mined" {
  var town = town_with_every_stop(1)
  town.speed = each(0..=10)
  while town.outcome() is none {
    _ = town.send_crew() catch _ {}
    _ = town.pass_hour()
  }

  expect town.outcome() == :wrecked
}

// Recorded figures catch a change to any rule, so they should change only when a rule is meant to.
test "the pilot's lap of map 20 with no jobs matches its recorded figures" {
  var town = town_with_every_stop(20), total_power = 0, total_heat = 0
  while town.outcome() is none {
    pilot_speed_and_crews(edit town)
    _ = town.pass_hour()
    total_power += town.vitals.power
    total_heat += town.vitals.heat
  }

  expect town.hour == 4221 and town.railway.ore == 3532
  expect total_power == 36_164_793 and total_heat == 6_484_768
}

test "the pilot's lap of map 20 with jobs, and no auto crews, matches its recorded figures" {
  var town = town_with_every_stop(20), events = 0, total_power = 0, total_air = 0
  while town.outcome() is none {
    pilot_speed_and_crews(edit town)
    make_move(edit town, :order(job_wanted(town)))
    events += town.pass_hour().size
    total_power += town.vitals.power
    total_air += town.crews.sum(crew => crew.air)
  }

  expect town.hour == 4221 and town.score == 149_804 and events == 441
  expect total_power == 34_881_901 and total_air == 1_065_977
}
