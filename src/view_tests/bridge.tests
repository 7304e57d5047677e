// The main screen: its keys, its lodes, its strip, and then all that it shows in a whole lap.
import ../app { App }
import ../orbit
import ../playing { app_with_every_stop, pilot_speed, play_hour }
import ../reading { is_red, row_of, words_of }
import ../town { Town }
import ./player { Player, down, left, on_map_20, right, up }

test "the bridge has room for all of its keys" {
  var player = on_map_20()
  expect row_of(player.press(""), "←→").trim()
    == "←→ speed c/C crew ↑↓ lode m stop +- hours w workshop Space pause 123 pace ? help"
}

test "the keys set the speed, send a crew and schedule a stop" {
  var player = Player.new()
  expect player.press(right).contains("Speed 5 km/h")

  // Its 137 spare units of air cover 66 hours until dawn at the railhead, and 23 in the sun.
  expect player.press("c.").contains("Ada  outbound    35 km  safe 89h")
  expect player.press("{down}+++-").contains("/h  2h") and player.app.town.mines[1].stop_hours == 2
  expect player.press("s").contains("Speed 0 km/h")
  expect player.press("r").contains("Speed 10 km/h") and player.app.town.mines[1].stop_hours == 0
  expect player.press(left).contains("Speed 9 km/h")
}

test "the chosen lode stays in sight, and is the one that m schedules" {
  var player = Player.new()
  expect player.press(down.repeat(6) + up + "m").contains("> {player.app.town.mines[5].lode.name}")
  expect player.app.town.mines.find_where(mine => mine.stop_hours > 0) == 5
}

test "the list scrolls down to a ★ lode, where m schedules a stop for all of its ore" {
  var player = on_map_20()
  rows = player.press(down.repeat(3) + "m").lines().map(row => words_of(row))
  heading = rows.find_where(row => row.starts_with("Lode")) else panic("the list has a heading")
  expect rows[heading + 1].starts_with("Zola ") and rows[heading + 2].starts_with("Sor Juana ")
  expect rows[heading + 3].starts_with("> Ninety East★ 969 km 800 t 2/h 16d 16h ")
}

test "= lengthens a stop as + does, and - shortens it to nothing and no further" {
  key = each("=", "+")
  var player = on_map_20()
  expect row_of(player.press(key.repeat(2)), "> Munch").contains("/h  2h ")
  expect row_of(player.press("---"), "> Munch").contains("/h  pass ")
  expect row_of(player.press(key), "> Munch").contains("/h  1h ")
}

test "the spare ore falls as the town reaches a lode, since the track then has to reach the next" {
  var player = on_map_20()
  expect player.press("rm" + ".".repeat(12)).contains(" 200 t spare")
  expect player.press(".").contains(" 103 t spare") and player.app.town.km() == 122
  expect not is_red(player.screen(), "103 t spare")
}

// Passes an hour at the speed that the pilot would choose.
fn pass_piloted_hour(edit player: Player) {
  var wanted = copy player.app.town
  pilot_speed(edit wanted)
  player.app.change_speed(wanted.speed - player.app.town.speed)
  player.app.pass_hour()
  expect player.app.town.outcome() is none
}

test "on map 72, a town that buys two homes has the ore to get from Mozart to Tolstoj" {
  var player = Player.new(72)
  expect player.app.town.mines[..4].map(mine => mine.lode.name)
    == ["Munch", "Mozart", "Ninety East", "Tolstoj"]
  _ = player.press("w5ws" + ".".repeat(12) + "rm{down}m")
  while player.app.town.workshop.in_hand is not none or player.app.town.spare_ore() < 150 {
    _ = player.pass_to(player.app.town.hour + 1)
  }

  expect player.app.town.km() == player.app.town.mines[0].lode.km
  expect player.press("w5wC").contains("Home, 24h left")
  while player.app.town.mines[1].tonnes_left > 0 { pass_piloted_hour(edit player) }
  expect player.app.town.mines[0].tonnes_left == 0
  expect row_of(player.press(""), "Score").contains(" t spare")
  while player.app.town.railway.railhead_km() < 1368 { pass_piloted_hour(edit player) }
  expect player.app.town.mines[2].tonnes_left == 800
}

test "the strip counts down the time to linger, and r then gets the town away" {
  var player = Player.new()
  :then_run(hours) = player.app.forecast.linger else panic("there's time to run")
  expect player.press("s").contains("Linger {hours}h, then run")
  expect player.press(".".repeat(hours)).contains("Run for the dark now!")
  _ = player.press("r" + ".".repeat(30))
  expect player.app.town.vitals.hull == 10_000 and not player.app.town.sky().is_sun_up()
}

test "the strip marks harm, stops and the end of the track" {
  var player = Player.new()
  screen = player.press("rm")
  for mark in ["█r█", "█!"] { expect row_of(screen, "If stay").contains(mark) }
  for mark in ["·", "◆", "x"] { expect row_of(screen, "On plan").contains(mark) }
  expect screen.contains("Plan: track ends, ")
}

test "the time to linger and the heat turn red as the danger nears" {
  (hour, text, is_danger) = each(
    (12, "Linger 6h, then run", false),
    (13, "Linger 5h, then run", true),
    (18, "Run for the dark now! Press r", true),
    (19, "Overheats in 8h, no clean escape", true),
    (22, "79%", false),
    (23, "83%", true),
  )

  var player = on_map_20()
  _ = player.press("s" + ".".repeat(hour))
  expect is_red(player.screen(), text) == is_danger
}

fn check_gauges(words: Str, town: Town) {
  (levels, railway) = (town.vitals, town.railway)
  stars = if town.double_sunrises > 0 { "★".repeat(town.double_sunrises) + " " } else { "" }
  expect words.contains("Sunrise {stars}{town.km().with_commas()} of 15,330 km")
  expect words.contains("Power {levels.power / 100}% Heat {levels.heat / 100}%")
  expect words.contains("Hull {levels.hull / 100}% Speed {town.speed} km/h")
  price = if railway.next_section() is some(ground) { ", section {ground.price} t" } else { "" }
  expect words.contains("Ore {railway.ore} t{price} Track ahead {railway.km_ahead()} km")
  expect words.contains("Score {town.score.with_commas()} {town.workshop.homes()} home")
  for mine in town.mines.filter(each => each.lode.km >= town.km()).first_items(3) {
    expect words.contains(" {mine.lode.km - town.km()} km {mine.tonnes_left} t {mine.lode.rate}/h")
  }
}

fn check_crews(words: Str, town: Town) {
  for number, name in ["Ada", "Bepi", "Cleo"] {
    crew = town.crews[number]
    away = "{max(crew.km - town.km(), 0)} km"
    safe = "safe {crew.safe_hours(town.railway, town.land.value, town.hour)}h"
    expect words.contains(match crew.duty {
      :home => "{name} home,"
      :outbound => "{name} outbound {away} {safe}"
      :working => "{name} laying {away} {safe}"
      :waiting_for_ore => "{name} no ore {away} {safe}"
      :returning => "{name} returning {away}"
    })
  }
}

// At 80 columns, the window on the sun takes the first 21 of the rows above the gauges.
fn check_picture(screen: Str, app: App) {
  rows = screen.cut_text("\nPower").0.lines()
  shows_sun = rows.any(row => row.char_list().first_items(21).any(char => char is '▁' | '▄' | '█'))
  expect shows_sun == app.town.sky().is_sun_up()
  expect screen.contains("behind a rim") == app.town.sky().is_in_shadow()
  expect screen.contains("BACKING UP") == orbit.is_backing_up(app.town.hour)
  expect rows.any(row => row.has('*')) == app.is_celebrating()
}

test "the screen shows the town as it is, all through a winning lap" {
  set_time_limit(120s)
  var player = Player.of(app_with_every_stop(1))
  while player.app.town.outcome() is none {
    if player.app.town.hour % 11 == 0 {
      screen = player.press("")
      check_gauges(words_of(screen), player.app.town)
      check_crews(words_of(screen), player.app.town)
      check_picture(screen, player.app)
    }

    play_hour(edit player.app)
  }

  ending = player.press("")
  expect ending.contains("You have circled Mercury!") and ending.contains("2 double sunrises")
  expect ending.contains("Score 17,330, with 1 home ")
}

test "once the track is complete and the crews are back, they're all done, and no price is shown" {
  set_time_limit(120s)
  var app = app_with_every_stop(20)
  while app.town.railway.railhead_km() < 15_330 or app.town.crews.any(crew => crew.duty != :home) {
    play_hour(edit app)
    expect app.town.outcome() is none
  }

  var player = Player.of(app)
  words = words_of(player.press(""))
  for name in ["Ada", "Bepi", "Cleo"] { expect words.contains("{name} home, all done") }
  expect words.contains("Ore {player.app.town.railway.ore} t Track ahead")
}
