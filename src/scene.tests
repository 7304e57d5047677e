fn sun_pixels(altitude: F64, skyline: F64) -> Int {
  var frame = Frame.new((21, 7))
  draw_window(edit frame, Sky { altitude, skyline, radius: 0.68, strength: 1.0 }, 0)
  text = frame.text()
  2 * text.count("█") + text.count("▀") + text.count("▄")
}

test "the window shows as much of the sun as clears the skyline" {
  // The radius is four whole pixels, so both discs fall on the grid in the same way.
  whole = sun_pixels(0.68, 0.0)
  expect whole > 40 and sun_pixels(0.0, 0.0) == whole / 2
  expect sun_pixels(-0.7, 0.0) == 0 and sun_pixels(2.0, 3.0) == 0
  expect sun_pixels(6.0, 0.0) > 0
}

test "the side view shows just the finished track" {
  var frame = Frame.new((58, 7))
  var town = Town.new(Land.flat())
  draw_side_view(edit frame, town)

  // The town's front stands on the first of the 30 sections.
  expect frame.text().lines()[4].trim() == "OoOoOoOo" + "═".repeat(29)

  while town.km() < 200 { _ = town.pass_hour() }
  draw_side_view(edit frame, town)
  expect frame.text().lines()[4].trim() == "══════OoOoOoOo" + "═".repeat(9)
}

test "something of the sun shows just when it's up" {
  var frame = Frame.new((each(21, 32), each(7, 15)))
  sky = Sky { altitude: F64(each(-100..100)) / 100.0, skyline: 0.0, radius: 0.865, strength: 1.0 }
  draw_window(edit frame, sky, 0)
  expect frame.text().chars.any(char => char is '▁' | '▄' | '█') == sky.is_sun_up()
}
