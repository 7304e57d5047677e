import ./land { Land }
import ./playing { Move, make_move }

fn played(seed: u32, moves: [Move]) -> Town {
  var town = Town.new(Land.from_seed(seed))
  for move in moves { make_move(edit town, move) }
  town
}

// Returns whether the hull came through.
fn drive(edit town: Town, speed: Int, hours: Int) -> Bool {
  hull = town.vitals.hull
  town.speed = speed
  for _ in 0..hours { _ = town.pass_hour() }
  town.vitals.hull == hull
}

test "both forecasts come true" (seed: u32, moves: List<Move>, stays: Bool) {
  var town = played(seed, moves)
  forecast = Forecast.of(town)
  if stays { town.speed = 0 }
  predictions = if stays { forecast.if_staying } else { forecast.as_planned }
  for prediction in predictions {
    _ = town.pass_hour()
    expect prediction.sky == town.sky() and prediction.km == town.km()
    expect prediction.vitals == town.vitals and prediction.harm == town.harm
  }

  expect predictions.size == 16 * 24 or town.outcome() is not none
}

test "the town can linger for as long as it's told" (seed: u32, moves: List<Move>) {
  var town = played(seed, moves)
  match Forecast.of(town).linger {
    :past_horizon => expect drive(edit town, 0, 16 * 24)
    :until_blackout(hours) | :until_overheating(hours) => {
      expect drive(edit town, 0, hours)
      expect not drive(edit town, 0, 1)
    }
    :then_run(hours) => {
      expect drive(edit town, 0, hours)
      for mine in 0..town.mines.size { town.schedule_stop(mine, 0) }
      while town.sky().altitude > 0.0 { expect drive(edit town, 10, 1) }
    }
  }
}

test "an hour past the last chance to run is too late" {
  var town = Town.new(Land.flat())
  :then_run(hours) = Forecast.of(town).linger else panic("there's time to run")
  late = each(0, 1)
  expect hours > 12 and drive(edit town, 0, hours + late)
  expect drive(edit town, 10, 30) == (late == 0)
}

test "there's no running from the end of the track, unless crews are laying more" {
  var town = Town.new(Land.flat())
  _ = drive(edit town, 5, 60)
  expect Forecast.of(town).linger is :until_overheating(_)
  for _ in 0..3 { _ = town.send_crew() }
  expect Forecast.of(town).linger is :then_run(_)
}

test "deep in the night, the battery sets the limit" {
  var town = Town.new(Land.flat())
  for _ in 0..3 { _ = town.send_crew() }
  _ = drive(edit town, 10, 40)
  expect Forecast.of(town).linger == :until_blackout(town.vitals.power / 45)
}
