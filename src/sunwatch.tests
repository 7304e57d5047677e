fn sightings(hours: [(Bool, Bool, Bool)]) -> List<Sighting> {
  var watch = Sunwatch.sun_up, seen = List<Sighting>()
  for (is_sun_up, is_sun_backing_up, has_town_moved) in hours {
    observation = Observation { is_sun_up, is_sun_backing_up, has_town_moved }
    if watch.observe(observation) is some(sighting) { seen.push(sighting) }
  }

  seen
}

test "driving into the dark and waiting for dawn isn't a double sunrise" {
  expect sightings([(false, each(true, false), true), (true, false, false)]) == [:sunset, :sunrise]
}

test "the town may move between the backward sunset and the second sunrise" {
  hours = [(false, true, false), (false, true, true), (true, false, true), (true, false, false)]
  expect sightings(hours) == [:backward_sunset, :double_sunrise]
}

test "leaving a shadow while the sun still backs up isn't a double sunrise" {
  expect sightings([(false, true, false), (true, true, true)]) == [:backward_sunset, :sunrise]
}
