import ./sky { Sky }

// Each place is a km and an hour. The sun backs up from hour 432 to 625.
fn sightings(land: Land, places: [(Size, Size)]) -> List<Sighting> {
  var watch = Sunwatch {}
  var seen = List<Sighting>()
  for (km, hour) in places {
    is_sun_up = Sky.at(land, km, hour).is_sun_up()
    if watch.observe(is_sun_up, land, km, hour) is some(sighting) { seen.push(sighting) }
  }

  seen
}

test "driving into the dark and waiting for dawn isn't a double sunrise" {
  expect sightings(Land.flat(), [(1010, each(400, 500)), (1010, 750)]) == [:sunset, :sunrise]
}

test "the town may move between the backward sunset and the second sunrise" {
  expect sightings(Land.flat(), [(969, 549), (970, 550), (970, 693), (970, 694)])
    == [:backward_sunset, :double_sunrise]
}

test "leaving a shadow for a sun that's already up isn't a double sunrise" {
  cratered = Land.from_seed(93)
  expect sightings(cratered, [(900, 534), (930, each(550, 640))]) == [:backward_sunset, :sunrise]
}

test "each backing up of the sun gives one double sunrise" {
  places: List<(Size, Size)> = [(969, 549), (969, 691), (972, 692), (972, 696)]
  next_year = places.map(((km, hour)) => (Size(km + 7665), Size(hour + 2112)))
  once: List<Sighting> = [:backward_sunset, :double_sunrise, :sunset, :sunrise]
  expect sightings(Land.flat(), places + next_year) == once + once
}
