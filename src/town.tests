fn Town.pass_hours(edit self, hours: Int) -> List<Event> {
  var events = List<Event>()
  for _ in 0..hours { events.append(@pass_hour()) }
  events
}

test "the town rolls at its set speed until the track ends" {
  var town = Town.new(Land.flat())
  town.speed = 7
  expect town.pass_hours(42).is_empty() and town.km() == 294
  expect town.pass_hours(5) == [:out_of_track] and town.km() == 300
}

test "a town that stays put is cooked, and then nothing more happens" {
  var town = Town.new(Land.flat())
  town.speed = 0
  expect town.pass_hours(200) == [:harmed(:overheating), :ended(:wrecked)]
  expect town.hour < 100
}

test "a town in the dark slows down as its battery dies, and the dawn revives it" {
  var town = Town.new(Land.flat())
  town.speed = 10
  _ = town.pass_hours(10)
  town.vitals.power = 100
  expect town.pass_hours(2) == [:harmed(:blackout)]
  expect town.km() == 106 and town.activity is :out_of_power
  _ = town.pass_hours(20)
  expect town.km() > 106
}

test "three crews share the railhead, and each comes home" {
  var town = Town.new(Land.flat())
  for number in 0..3 { expect town.send_crew() == number }
  expect town.send_crew() fails :no_crew_home
  expect town.vitals.power == 8000 - 3 * 600

  events = town.pass_hours(150)
  expect events.count(event => event is :out_of_ore) == 1
  expect town.railway.railhead_km() == 800 and town.railway.ore == 0
  for number in 0..3 {
    expect events.has(:crew_turned(number)) and events.has(:crew_home(number))
  }
}

test "a crew isn't sent on the last of the battery" {
  var town = Town.new(Land.flat())
  town.vitals.power = 644
  expect town.send_crew() fails :not_enough_power
  expect town.vitals.power == 644 and town.crews.all(crew => crew.duty is :home)
}
