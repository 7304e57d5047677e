// Whole games, played by a simple pilot who knows only what the screen shows.
import ./forecast { Forecast }
import ./land { Land }
import ./orbit
import ./playing { Move, make_move }
import ./town { Town }

fn steer(edit town: Town) {
  if town.vitals.power > 3000 and town.railway.km_ahead() < 900 and town.railway.can_pay() {
    _ = town.send_crew() catch _ {}
  }

  sky = town.sky()
  wants_sun = town.vitals.power + town.vitals.heat < 9000
  town.speed = if wants_sun and sky.altitude < 0.3 {
    1
  } else if sky.altitude < -0.7 {
    1
  } else {
    10
  }

  if sky.altitude < 0.0 and orbit.dawn_speed(town.hour) < 1.0 { town.speed = 0 }

  if town.activity is :mining and Forecast.of(town).linger is :then_run(0..=2) {
    town.schedule_stop(town.next_mine(), 0)
    town.speed = 10
  }
}

// These are worked out from the map and the README's prices, and not from the railway's accounts.
fn check_rules(town: Town) {
  laid = town.land.sections[30..town.railway.finished]
  cost = 4 * laid.size
    + laid.count(ground => ground is :floor)
    + 10 * laid.count(ground => ground is :rim)
  dug = town.mines.sum(mine => mine.lode.tonnes - mine.tonnes_left)
  expect town.railway.ore == 200 + dug - cost
  expect town.km() <= 10 * town.railway.finished
  expect town.crews.all(crew => crew.air > 0)
}

test "a careful pilot circles the planet, and the rules hold all the way" {
  var town = Town.new(Land.from_seed(u32(each(0..12))))
  for mine in 0..town.mines.size { town.schedule_stop(mine, 1000) }
  while town.outcome() is none {
    steer(edit town)
    _ = town.pass_hour()
    check_rules(town)
  }

  expect town.outcome() == :circled
}

test "the rules hold in careless play" (seed: u32, moves: List<Move>) {
  var town = Town.new(Land.from_seed(seed))
  for move in moves {
    make_move(edit town, move)
    check_rules(town)
  }
}

test "one fixed speed doesn't win, even with every crew out and every lode mined" {
  var town = Town.new(Land.from_seed(1))
  town.speed = each(0..=10)
  for mine in 0..town.mines.size { town.schedule_stop(mine, 1000) }
  while town.outcome() is none {
    _ = town.send_crew() catch _ {}
    _ = town.pass_hour()
  }

  expect town.outcome() == :wrecked
}
