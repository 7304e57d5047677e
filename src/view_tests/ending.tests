// The end of a lost game. bridge.tests reads a won game's, at the end of its lap.
import ../app { App }
import ../reading { words_of }
import ./player { Player, on_map_20 }

test "the ending sums up a lost game, and playing again opens on the help" {
  var player = on_map_20()
  _ = player.press("rm" + ".".repeat(31) + "s")
  expect not player.pass_to(110).contains("The town is lost")
  ending = player.pass_to(111)
  for words in [
    "The town is lost",
    "122 km in 4 days",
    "258 t of ore dug",
    "0 double sunrises",
    "Score 122, with 1 home",
  ] {
    expect ending.contains(" {words} ")
  }

  expect player.press("a").contains("To begin:") and player.app == App.new(20)
}

test "a lost game can be read about, and played again" {
  var player = Player.new()
  expect player.press("s" + ".".repeat(100)).contains("The town is lost")
  expect not player.press("").contains("Linger")
  expect player.press("l").contains("The hull has failed")
  _ = player.press("\ra")
  expect player.app.town.hour == 0 and player.app.town.vitals.hull == 10_000
  expect player.app.town == App.new(1).town
}

test "each km scores for every home, and a lost game shows its score" {
  var player = on_map_20()
  _ = player.press("sw5w")
  expect words_of(player.pass_to(24)).contains("Day 2 00:00 Finished: Home.")
  words = words_of(player.press("r.."))
  expect words.contains(" 20 of 15,330 km") and words.contains("Score 40 2 homes")
  ending = player.press("s" + ".".repeat(100))
  expect ending.contains("The town is lost") and ending.contains("Score 40, with 2 homes")
}
