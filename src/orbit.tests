test "dawn starts at the town, and circles the planet in 176 days" {
  expect sun_at(0).dawn.abs() < 1e-9
  expect (sun_at(176 * 24).dawn - 360.0).abs() < 1e-9
}

test "the sun backs up for four days on each side of perihelion, and at no other time" {
  for hour in 0..2 * year_hours {
    days_off = F64(min((hour - 22 * 24).abs(), (hour - 110 * 24).abs())) / 24.0
    if days_off < 3.9 { expect is_backing_up(hour) }
    if days_off > 4.2 { expect not is_backing_up(hour) }
  }
}

test "the sun has its published size at perihelion and at aphelion" {
  near = sun_at(first_perihelion)
  far = sun_at(first_perihelion + year_hours / 2)
  expect (2.0 * near.radius).to_fixed(2) == "1.73" and (2.0 * far.radius).to_fixed(2) == "1.14"
  expect (near.strength / far.strength).to_fixed(1) == "2.3"
}

// This model knows nothing of Kepler's equation. It drops a planet at perihelion and follows
// gravity in small steps, in units where the mean distance is 1 and a year lasts tau.
test "the sun is where Newton's gravity and a steady spin put it" {
  steps_per_hour = 20
  step = tau / F64(88 * 24 * steps_per_hour)
  var x = 1.0 - 0.20563, y = 0.0, speed_x = 0.0, speed_y = (1.20563 / x).sqrt(), orbited = 0.0
  for hour in 1..=176 * 24 {
    (from_x, from_y) = (x, y)
    for _ in 0..steps_per_hour {
      (x, y) = (x + speed_x * step / 2.0, y + speed_y * step / 2.0)
      pull = step / x.hypot(y).powi(3)
      (speed_x, speed_y) = (speed_x - x * pull, speed_y - y * pull)
      (x, y) = (x + speed_x * step / 2.0, y + speed_y * step / 2.0)
    }

    orbited += (from_x * y - from_y * x).atan2(from_x * x + from_y * y).to_degrees()
    spun = 360.0 * F64(hour) / 1408.0
    sun = sun_at(first_perihelion + hour)
    expect (sun.dawn - sun_at(first_perihelion).dawn - (spun - orbited)).abs() < 0.001
    expect (sun.strength - 1.0 / (x * x + y * y)).abs() < 0.001
  }
}
