fn sky_with_sun_at(altitude: F64) -> Sky {
  Sky { altitude, skyline: 0.0, radius: 0.7, strength: 1.0 }
}

fn Vitals.pass_hour_as_new_town(edit self, sky: Sky, used: Size) -> Harm? {
  @pass_hour(sky, used, homes: 1, has_panels: false)
}

test "sunlight charges and heats, and darkness drains and cools" {
  var vitals = Vitals { power: 5000, heat: 5000 }
  expect vitals.pass_hour_as_new_town(sky_with_sun_at(8.0), 100) is none
  expect vitals == Vitals { power: 5505, heat: 5560 }
  expect vitals.pass_hour_as_new_town(sky_with_sun_at(-1.0), 0) is none
  expect vitals == Vitals { power: 5460, heat: 5280 }
}

test "half a sun gives power without heat" {
  var vitals = Vitals { power: 5000, heat: 5000 }
  _ = vitals.pass_hour_as_new_town(sky_with_sun_at(0.0), 0)
  expect vitals == Vitals { power: 5280, heat: 5000 }
}

test "too much heat damages the hull" {
  var vitals = Vitals { heat: 9900 }
  expect vitals.pass_hour_as_new_town(sky_with_sun_at(2.0), 0) == :overheating
    and vitals.hull == 9800
}

test "the last of the battery is safe to use, and then the hull suffers" {
  var vitals = Vitals { power: 45, hull: 50 }
  expect vitals.spare_power(1) == 0
    and vitals.pass_hour_as_new_town(sky_with_sun_at(-2.0), 0) is none
  expect vitals.pass_hour_as_new_town(sky_with_sun_at(-2.0), 0) == :blackout and vitals.hull == 0
}

test "a full heat gauge does no harm until it overflows" {
  var vitals = Vitals { heat: 10_000 }
  expect vitals.pass_hour_as_new_town(sky_with_sun_at(0.0), 0) is none and vitals.hull == 10_000
}

test "an hour of blackout costs 1% of the hull" {
  var vitals = Vitals { power: 44 }
  expect vitals.pass_hour_as_new_town(sky_with_sun_at(-2.0), 0) == :blackout and vitals.hull == 9900
}

test "a nearer sun gives more power and more heat" {
  var vitals = Vitals { power: 5000, heat: 5000 }
  _ = vitals.pass_hour_as_new_town(Sky { ..sky_with_sun_at(8.0), strength: 1.5 }, 0)
  expect vitals == Vitals { power: 5930, heat: 5840 }
}

test "panels give 50% more power before it's rounded, and no more heat" {
  // The faint sun gives 0.65, which would round to 1 and then grow to 2.
  (strength, gained) = each((1.0, 975), (0.001, 1))
  sky = Sky { ..sky_with_sun_at(8.0), strength }
  var plain = Vitals { power: 5000, heat: 5000 }, fitted = copy plain
  _ = plain.pass_hour_as_new_town(sky, 0)
  _ = fitted.pass_hour(sky, 0, homes: 1, has_panels: true)
  expect fitted == Vitals { ..plain, power: 5000 + gained - 45 }
}
