// Sending crews, and the ore that can be spared. workshop.tests has the orders for jobs.

test "three crews share the railhead, and each comes home" {
  var town = Town.new(Land.flat())
  for number in 0..3 { expect town.send_crew() == number }
  expect town.send_crew() fails :no_crew_home
  expect town.vitals.power == 8000 - 3 * 600

  events = pass_hours(edit town, 150)
  expect events.count(event => event is :out_of_ore) == 1
  expect town.railway.railhead_km() == 800 and town.railway.ore == 0
  for number in 0..3 {
    expect events.has(:crew_turned(number)) and events.has(:crew_home(number))
  }
}

test "a crew isn't sent on the last of the battery" {
  var town = Town.new(Land.flat())
  town.vitals.power = 644
  expect town.send_crew() fails :not_enough_power
  expect town.vitals.power == 644 and town.crews.all(crew => crew.duty is :home)
}

test "no crew is sent once the track is complete" {
  var town = Town.new(Land { ..Land.flat(), sections: copy Land.flat().sections[..30] })
  expect town.send_crew() fails :track_complete
}

test "spare ore leaves out the track past a lookout, to the lode beyond it" {
  land = Land.from_seed(20)
  expect land.lodes[2..5].map(lode => lode.is_lookout) == [false, true, false]
  expect land.lodes[2].km == 925 and land.lodes[4].km == 1274
  expect parked(land, 925, track_km: 5, ore: 200).spare_ore() == 60
}

test "a lode needs the section that it's in, and not one that begins at it" {
  (km, spare) = each((120, 200), (300, 200), (301, 196), (310, 196), (311, 192), (801, -4))
  expect with_lodes_at([0, km, 2000]).spare_ore() == spare
}

test "past the last lode, spare ore leaves out the track to the finish" {
  (km, railhead_km, spare) =
    each((15_000, 15_300, 88), (15_000, 15_330, 100), (15_330, 15_330, 100))
  expect parked(Land.flat(), km, track_km: railhead_km - km, ore: 100).spare_ore() == spare
}
