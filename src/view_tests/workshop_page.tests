// The workshop's page and its keys, and then each job as a player sees it done.
import ../reading { is_red, row_of, words_of }
import ../vitals { Vitals }
import ./player { on_map_20, right }

test "the workshop shows its whole table" {
  var player = on_map_20()
  expect words_of(player.press("w")).contains(words_of("""
    Key Job Ore Hours Effect
    1 Patch 40 t 8 Adds 10 points to the hull, up to 100%.
    2 Tanks 100 t 24 Crews sent afterward carry air for 225 hours.
    3 Drills 150 t 24 Every lode's rate doubles, for the same power.
      Scheduled stops that would outlast their ore are shortened.
    4 Panels 200 t 36 Sunlight gives 50% more power, before rounding, and no more heat.
    5 Home 150 t 24 Adds a home. Life support takes another 0.05% of the battery each hour.
    Fitted nothing
    In hand no job
    Ore 200 t spare
    """))
}

test "digits and x leave the workshop open and the game paused, and four keys close it" {
  var player = on_map_20()
  _ = player.press("s" + ".".repeat(28))
  expect player.press("w1").contains("In hand  Patch, 8h left")
  expect player.press("").contains("160 t spare")
  expect player.press("1").contains("The workshop is busy.")
  screen = player.press("xx")
  expect screen.contains("In hand  no job") and screen.contains("200 t spare")
  expect not screen.contains("busy")

  words = words_of(player.press(each("w", "\r", "\x1b", " ")))
  expect player.app.page is :bridge and words.contains("PAUSED")
  expect words.contains(
    "04:00 Ordered: Patch, for 40 t. Day 2 04:00 Cancelled: Patch, 40 t back. ←→"
  )
}

test "a refused order changes nothing, and its reason goes when the workshop closes" {
  var player = on_map_20()
  before = copy player.app
  expect player.press("w1").contains("The hull is whole.")
  _ = player.press("w")
  expect player.app == before and not player.press("w").contains("The hull is whole.")
}

test "a home is refused until the spare ore covers it" {
  var player = on_map_20()
  var screen = player.press("rm" + ".".repeat(16) + "w5")
  expect screen.contains("Not enough spare ore.")
  expect screen.contains("Ore  245 t") and screen.contains(" 148 t spare")
  screen = player.press("w.w5")
  expect screen.contains("Home, 24h left")
  expect screen.contains("Ore  110 t") and screen.contains(" 13 t spare")
}

test "a patch is put on after the harm of its last hour" {
  var player = on_map_20()
  expect player.press("s" + ".".repeat(28) + "w1w").contains("Patch, 8h left")
  expect player.app.town.harm == :overheating and player.app.town.vitals.hull == 9800
  expect words_of(player.pass_to(35)).contains("Hull 84%")
  words = words_of(player.pass_to(36))
  expect words.contains("Hull 92%") and words.contains("Day 2 12:00 Finished: Patch.")
}

test "a patch can save the town with an hour to spare, but not in the hour that wrecks it" {
  var player = on_map_20()
  _ = player.press("s" + ".".repeat(68) + "w1w")
  expect words_of(player.pass_to(76)).contains("Hull 12%")

  player = on_map_20()
  _ = player.press("s" + ".".repeat(69) + "w1w")
  expect player.pass_to(77).contains("The town is lost")
  expect not player.press("l").contains("Finished: Patch.")
}

test "only a crew that's sent after the tanks are finished carries them" {
  var player = on_map_20()
  _ = player.press("rw2w" + ".".repeat(20) + "s")
  expect player.pass_to(43).contains("Tanks, 1h left")
  screen = player.press("c.c")
  expect words_of(screen).contains("Day 2 20:00 Finished: Tanks.")
  for (name, safe) in [("Ada  outbound", "safe 62h"), ("Bepi outbound", "safe 88h")] {
    expect screen.lines().any(row => row.contains(name) and row.ends_with(safe))
  }

  expect row_of(player.press("w"), "Fitted") == "Fitted   Tanks"
}

test "drills that are finished during a stop shorten it" {
  var player = on_map_20()
  _ = player.press("smw3w" + ".".repeat(12) + right.repeat(10))
  var words = words_of(player.pass_to(36))
  expect words.contains("Drills, 1h left") and words.contains("Munch 0 km 93 t 15/h 7h")
  words = words_of(player.pass_to(37))
  expect words.contains("Finished: Drills.") and words.contains("Munch 0 km 78 t 30/h 3h")
  words = words_of(player.pass_to(40))
  expect words.contains("Munch 0 km 0 t 30/h pass") and words.contains("Ore 308 t")
  expect player.pass_to(41).contains(" 132 of 15,330 km")
  expect player.press("w3").contains("That's already fitted.")
}

test "the forecast counts the panels in hand, which wait out a blackout" {
  var player = on_map_20()
  expect player.press("rw4w").contains(" 0 t spare") and not is_red(player.screen(), "0 t spare")
  expect player.press(".".repeat(30) + "s").contains("Linger 34h, then blackout")
  predicted = player.app.forecast.if_staying[80 - 31].vitals
  _ = player.pass_to(58)
  expect not is_red(player.screen(), "Linger 6h, then blackout")
  _ = player.pass_to(59)
  expect is_red(player.screen(), "Linger 5h, then blackout")
  for hour in 64..=70 {
    screen = player.pass_to(hour)
    expect screen.contains("Panels, 2h left") and screen.contains("Blackout!") == (hour >= 65)
  }

  expect words_of(player.pass_to(72)).contains("Day 4 00:00 Finished: Panels.")
  expect player.app.town.vitals.power == 290
  _ = player.pass_to(80)
  expect player.app.town.vitals == Vitals { power: 5282, heat: 924, hull: 9600 }
  expect player.app.town.vitals == predicted
}

test "a home is paid for at once, waits while the town rolls, and starts again if it's cancelled" {
  var player = on_map_20()
  screen = player.press("w1")
  expect screen.contains("The hull is whole.") and screen.contains("Ore  200 t")
  expect player.press("5").contains("Ore  50 t") and not player.press("").contains("is whole")
  expect player.press("w").contains("PAUSED")
  words = words_of(player.pass_to(10))
  expect words.contains(" 40 of 15,330 km") and words.contains("Score 40 ")
  expect words.contains("Home, 24h left")
  expect player.press("w2").contains("The workshop is busy.")
  _ = player.press("ws")
  expect player.pass_to(15).contains("Home, 19h left")
  expect player.press("wx").contains("Ore  200 t")
  expect player.press("5").contains("Home, 24h left")
  expect player.app.log.filter(entry => entry.text.contains("Home")).map(entry => entry.text)
    == ["Ordered: Home, for 150 t.", "Cancelled: Home, 150 t back.", "Ordered: Home, for 150 t."]
}

test "a home draws on the battery while it's built, and from the hour after it's finished" {
  var player = on_map_20()
  _ = player.press("rw5w" + ".".repeat(30) + "s")
  expect is_red(player.screen(), "47 t short") and player.app.town.vitals.power == 3239
  expect player.pass_to(53).contains(" 1 home ")
  words = words_of(player.pass_to(54))
  expect words.contains("Day 3 06:00 Finished: Home.") and words.contains(" 2 homes ")
  expect player.app.town.vitals.power == 959
  _ = player.pass_to(63)
  expect player.app.town.vitals.power == 509
}
