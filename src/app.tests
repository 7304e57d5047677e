import ./forecast { first_harm }
import ./playing { app_at_lookout, app_with_every_stop, play_hour }

test "an order changes the forecast at once" {
  var app = App.new(1)
  expect app.forecast.as_planned[0].km == 4
  app.change_speed(99)
  expect app.forecast.as_planned[0].km == 10
  app.change_speed(-99)
  expect app.forecast.as_planned[0].km == 0
}

test "a stop can be scheduled, shortened and canceled" {
  var app = App.new(1)
  app.select(-1)
  app.select(1)
  app.toggle_stop()
  app.lengthen_stop(-2)
  expect app.town.mines[1].stop_hours == app.town.mines[1].hours_to_empty() - 2
  app.toggle_stop()
  expect app.town.mines.all(mine => mine.stop_hours == 0)
}

test "the selection moves on when the town passes its mine" {
  var app = App.new(1)
  while app.town.km() <= app.town.mines[0].lode.km { app.pass_hour() }
  expect app.selected == 1
}

test "a refusal to send a crew is logged once, however long the key is held" {
  var app = App.new(1)
  for _ in 0..9 { app.send_crew() }
  expect app.log[3..].map(entry => entry.text)
    == ["Cleo's crew sets out.", "Every crew is already out."]
}

test "the log tells what a stop left, and how the sun went down" {
  var app = App.new(1)
  app.change_speed(6)
  app.lengthen_stop(2)
  for _ in 0..20 { app.pass_hour() }
  lode = app.town.land.lodes[0]
  expect app.log[1..].map(entry => entry.text) == [
    "We have outrun the sun.",
    "Drills down at {lode.name}.",
    "The stop at {lode.name} ends, with {lode.tonnes - 2 * lode.rate} t left in the lode.",
  ]
}

test "the game slows down once, when harm comes near" {
  var app = App.new(1)
  app.pace = :fast
  while app.pace is :fast { app.pass_hour() }
  expect first_harm(app.forecast.as_planned) is some((_, 35))
  app.pace = :fast
  app.pass_hour()
  expect app.pace is :fast
}

test "a scheduled stop at a lookout earns its double sunrise, and the game slows down for it" {
  var app = app_at_lookout(1), sunsets = 0
  expect app.town.speed > 0
  app.pace = :fast
  while sunsets == 0 or not app.town.sky().is_sun_up() {
    expect app.pace is :fast and not app.is_celebrating()
    was_up = app.town.sky().is_sun_up()
    app.pass_hour()
    expect app.town.activity is :mining
    if was_up and not app.town.sky().is_sun_up() { sunsets += 1 }
  }

  expect app.pace is :slow and app.is_celebrating() and app.town.double_sunrises == 1
  [entry] = app.log.filter(each => each.tone is :celebration) else panic("not just one")
  expect entry.hour == app.town.hour and entry.text.contains("DOUBLE SUNRISE")
}

test "the log of a whole lap celebrates both double sunrises, and the finish" {
  set_time_limit(120s)
  var app = app_with_every_stop(1), hours_of_fireworks = 0
  while app.town.outcome() is none {
    play_hour(edit app)
    if app.is_celebrating() { hours_of_fireworks += 1 }
  }

  [first, second, finish] =
    app.log.filter(entry => entry.tone is :celebration) else panic("not three")
  expect first.text.contains("DOUBLE SUNRISE") and second.text.contains("DOUBLE SUNRISE")
  expect finish.text.contains("circled Mercury") and hours_of_fireworks == 2 * 24 + 1
}

test "past the last lode, orders about stops do nothing" {
  set_time_limit(120s)
  var app = app_with_every_stop(0)
  while app.town.next_mine() < app.town.mines.size {
    play_hour(edit app)
    expect app.town.outcome() is none
  }

  before = copy app.town
  for change in [-1, 1] {
    app.select(change)
    app.toggle_stop()
    app.lengthen_stop(change)
    expect app.town == before
  }
}
