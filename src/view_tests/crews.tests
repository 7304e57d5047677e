// Turning auto crews on and off, and when they then set out.
import ../reading { row_of, words_of }
import ./player { down, left, on_map_20, right, up }

// Each line of the log that's about crews, or refuses to send one, has one of these.
const crew_words = ["crew", "a rover"]

fn crews_heading(screen: Str) -> Text {
  (row_of(screen, "  Lode").cut_text("Stop").1 else panic("the stops come first")).trim()
}

fn shows_safe_time(screen: Str, name: Str, hours: Int) -> Bool {
  screen.lines().any(row => row.contains(name) and row.ends_with("safe {hours}h"))
}

test "C sends nobody at once, and then one crew an hour until all are out" {
  var player = on_map_20()
  screen = player.press("rC")
  expect screen.contains("Auto crews on.") and crews_heading(screen) == "Crew (auto)"
  expect screen.count("home, c sends") == 3 and player.app.town.vitals.power == 8000
  predicted = player.app.forecast.as_planned.map(prediction => prediction.vitals.power)
  for (hour, power) in [(1, 7449), (2, 6825), (3, 6134)] {
    _ = player.pass_to(hour)
    expect player.app.town.vitals.power == power and predicted[hour - 1] == power
  }

  _ = player.pass_to(4)
  expect player.log_about(crew_words) == [
    "0 Auto crews on.",
    "1 Ada's crew sets out.",
    "2 Bepi's crew sets out.",
    "3 Cleo's crew sets out.",
  ]
}

test "a second C leaves the sending to c, and recalls nobody" {
  var player = on_map_20()
  screen = player.press("C.C")
  expect screen.contains("Auto crews off.") and crews_heading(screen) == "Crew"
  _ = player.pass_to(5)
  expect player.app.town.crews.map(crew => crew.duty) == [:outbound, :home, :home]
  expect player.app.town.vitals.power == 8605
  expect player.press("c").contains("Bepi's crew sets out.")
  expect player.app.town.vitals.power == 8005
}

test "no other key turns auto crews on or off, and nor does C away from the bridge" {
  is_on = each(false, true)
  var player = on_map_20()
  if is_on { _ = player.press("C") }
  for keys in "{left} {right} {down} {up} s r c m + - 1 2 3 . w2Cxw ?C? lCl qC\r".split(' ') {
    _ = player.press(keys)
    expect player.app.town.has_auto_crews == is_on
    expect player.app.page is :bridge and not player.app.is_leaving
  }
}

test "auto crews wait for 30% of the battery, and c doesn't" {
  var player = on_map_20()
  _ = player.press("r" + ".".repeat(36) + "sC")
  expect player.app.town.vitals.power == 2969
  _ = player.pass_to(77)
  expect player.app.town.vitals.power == 2404
  _ = player.pass_to(79)
  expect player.log_about(crew_words) == [
    "36 Auto crews on.",
    "76 Ada's crew sets out.",
    "77 Bepi's crew sets out.",
    "79 Cleo's crew sets out.",
  ]

  player = on_map_20()
  _ = player.press("r" + ".".repeat(36) + "sC.c")
  expect player.log_about(crew_words) == ["36 Auto crews on.", "37 Ada's crew sets out."]
}

test "auto crews wait in silence for ore" {
  var player = on_map_20()
  expect player.press("rmw4wC").contains("Ore  0 t")
  expect player.pass_to(14).contains("Ore  15 t")
  _ = player.pass_to(15)
  expect player.log_about(crew_words)
    == ["0 Auto crews on.", "14 Ada's crew sets out.", "15 Bepi's crew sets out."]
}

test "a crew that sets out by itself carries the tanks that were finished in that hour" {
  var player = on_map_20()
  screen = player.press("sw2w" + ".".repeat(22) + "C..")
  expect words_of(screen).contains(words_of("""
    Day 1 23:00 Ada's crew sets out.
    Day 2 00:00 Finished: Tanks.
    Day 2 00:00 Bepi's crew sets out.
    """))

  expect shows_safe_time(screen, "Ada", 74) and shows_safe_time(screen, "Bepi", 99)
}

test "a crew can set out again in the hour that it comes home" {
  var player = on_map_20()
  expect player.press("m{down}mC{right}{right}").contains("Speed 6 km/h")
  screen = player.pass_to(144)
  expect player.log_about(crew_words).last_items(2)
    == ["144 Ada's crew is home, and ready to go again.", "144 Ada's crew sets out."]
  expect shows_safe_time(screen, "Ada", 127) and player.app.town.vitals.power == 2628
  later = player.pass_to(170)
  expect later.contains("Bepi home") and later.contains("Cleo home")
}

test "nobody sets out from a town that's just been lost, and the next game has auto crews off" {
  var player = on_map_20()
  _ = player.press("s" + ".".repeat(76) + "C")
  expect player.pass_to(77).contains("The town is lost")
  expect player.log_about(crew_words) == ["76 Auto crews on."]
  expect player.app.town.crews.all(crew => crew.duty is :home)
  expect crews_heading(player.press("a\r.")) == "Crew" and player.log_about(crew_words).is_empty()
}
