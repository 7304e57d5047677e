fn with_rim(km: Int, meters: Int) -> Land { Land { ..Land.flat(), rims: [Rim { km, meters }] } }

test "it's day to the east of dawn, night to the west and half lit between" {
  flat = Land.flat()
  expect Sky.at(flat, -40, 0).visible() == 1.0
  expect Sky.at(flat, 0, 0).visible().to_fixed(3) == "0.500"
  expect Sky.at(flat, 40, 0).visible() == 0.0
}

test "a rim shades the ground to its west, until the sun climbs over it" {
  cratered = with_rim(5, 2000)
  expect Sky.at(cratered, 0, 24).visible() == 1.0
  expect not Sky.at(cratered, 25, 24).is_sun_up() and Sky.at(Land.flat(), 25, 24).visible() == 1.0
  expect Sky.at(cratered, 80, 24).is_sun_up()
  expect Sky.at(cratered, 25, 96).visible() == 1.0
}

test "the tallest rim sinks below the horizon before it's forgotten" {
  rims = with_rim(0, 2000).rims
  expect skyline(rims, 95) > 0.0 and skyline(rims, longest_shadow_km) == 0.0
}

test "a rim stands as high as a line of sight on a globe puts it, and no steeper than from 18 km" {
  meters = each(500, 1200, 2000)
  radius = 15_330.0 / (2.0 * pi)
  peak = radius + F64(meters) / 1000.0
  for km in 1..150 {
    turn = F64(max(km, 18)) / radius
    angle = (peak * turn.cos() - radius).atan2(peak * turn.sin()).to_degrees()

    // On its slope, less of the rim is lost to the curve of the ground.
    regained = F64(max(18 - km, 0)) / radius / 2.0
    expected = max(angle + regained.to_degrees(), 0.0)
    expect (skyline([Rim { km: 0, meters }], km) - expected).abs() < 0.005
  }
}

test "a tall rim shows over a nearer low one" {
  far = Rim { km: 0, meters: 2000 }
  expect skyline([far, Rim { km: 20, meters: 500 }], 45) == skyline([far], 45)
}

test "there's light exactly when the sun is up" {
  cratered = with_rim(50, 1200)
  for hour in 0..100 {
    for km in 0..300 {
      sky = Sky.at(cratered, km, hour)
      expect sky.is_sun_up() == (sky.light() > 0.0) and sky.visible() <= 1.0
    }
  }
}

test "for a whole lap, the sun is level just where the orbit puts the dawn" {
  flat = Land.flat()
  for hour in 0..180 * 24 {
    sun = orbit.sun_at(hour)
    km = (sun.dawn / 360.0 * 15_330.0).round().to_int() else panic("dawn is finite")
    sky = Sky.at(flat, km, hour)

    // Half a km is 0.0117 degrees.
    expect sky.altitude.abs() < 0.012 and sky.radius == sun.radius and sky.strength == sun.strength
  }
}
