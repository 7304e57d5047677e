// What a player reads in the log about crews, harm and stops. logbook.tests checks all of its lines
// in whole games.
import ../reading { is_red, words_of }
import ./player { on_map_20 }

test "the log names each of two crews as it turns, and as it gets home" {
  var player = on_map_20()
  words = words_of(player.press("cc" + ".".repeat(6 * 24 + 1) + "l"))
  for name in ["Ada", "Bepi"] {
    expect words.contains("Day 6 23:00 {name}'s crew turns for home.")
    expect words.contains("Day 7 01:00 {name}'s crew is home, and ready to go again.")
  }
}

test "the log names the harm that has come, in red" {
  (order, hour, time, warning) = each(
    ("s", 28, "Day 2 04:00", "Overheating! The hull is warping. Get into the dark."),
    ("r", 43, "Day 2 19:00", "Blackout! The hull is freezing. We need the sun."),
  )

  var player = on_map_20()
  expect words_of(player.press(order + "cc" + ".".repeat(hour))).contains("{time} {warning}")
  expect is_red(player.screen(), warning)
  expect player.press("l").contains("The town's log") and is_red(player.screen(), warning)
}

test "each of two stops at a lode ends with what's then left in it" {
  var player = on_map_20()
  _ = player.press("r+" + ".".repeat(13) + "s.+.")
  expect player.log_about(["The stop at"]) == [
    "14 The stop at Munch ends, with 243 t left in the lode.",
    "15 The stop at Munch ends, with 228 t left in the lode.",
  ]
}

test "a stop that empties its lode ends with nothing left" {
  var player = on_map_20()
  _ = player.press("rm" + ".".repeat(31))
  expect player.log_about(["The stop at"])
    == ["31 The stop at Munch ends, with 0 t left in the lode."]
}

test "a stop that passes in a blackout ends with everything left" {
  var player = on_map_20()
  for (hour, key) in [(14, "r"), (56, "c"), (67, "C"), (72, "m")] {
    _ = player.pass_to(hour)
    _ = player.press(key)
  }

  expect player.pass_to(103).contains("302 t left in the lode.")
  expect player.app.town.harm == :blackout
  expect player.log_about(["The stop at"])
    == ["103 The stop at Zola ends, with 302 t left in the lode."]
}
