fn ending_in(ahead: List<Ground>) -> Railway {
  Railway.new(List.filled(starting_sections, Ground.plain) + ahead)
}

test "the town stops at the railhead, even if the next section is nearly done" {
  var railway = ending_in([:plain])
  for _ in 0..2 { railway.work() }
  railway.roll(1000)
  expect railway.town_km == 300
  railway.work()
  railway.roll(4)
  expect railway.town_km == 304 and railway.km_ahead() == 6
}

test "each kind of ground has its price and its hours" {
  (ground, price, hours) = each((Ground.plain, 4, 3), (Ground.floor, 5, 3), (Ground.rim, 14, 8))
  var railway = ending_in([ground])
  for _ in 1..hours { railway.work() }
  expect railway.ore == 200 and railway.finished == 30
  railway.work()
  expect railway.ore == 200 - price and railway.finished == 31

  // The track is complete, so more work costs nothing.
  for _ in 0..20 { railway.work() }
  expect railway.ore == 200 - price and railway.finished == 31
}

test "work waits for the last tonne of the price" {
  var railway = ending_in(List.filled(20, Ground.rim))
  railway.add_ore(9)
  for _ in 0..500 { railway.work() }
  expect railway.finished == 44 and railway.ore == 13 and not railway.can_pay()
  railway.add_ore(1)

  // None of the rim's 8 hours were done during the wait.
  for _ in 0..7 { railway.work() }
  expect railway.finished == 44
  railway.work()
  expect railway.finished == 45 and railway.ore == 0
}
