// When q asks before it quits, and what declining leaves.
import ./player { Player, Turns, on_map_20, order_keys, up }

test "q quits at once before the first hour, and after the last" {
  var player = Player.new()
  _ = player.press("s" + ".".repeat(each(0, 100)))
  player.session.resize(each((80, 24), (40, 10)))
  _ = player.press("")
  _ = player.press("q")
  expect player.session.has_quit()
}

test "one q never ends a game that's under way, on any page or size of screen" {
  var player = Player.new()
  _ = player.press("." + each("", "?", "l", "w"))
  player.session.resize(each((80, 24), (79, 24), (80, 23), (20, 5)))
  _ = player.press("")
  expect player.press("q").contains("Leave the town?") and not player.session.has_quit()

  // Once the player has chosen to stay, it has to ask again.
  expect not player.press(each("\r", "\x1b", " ")).contains("Leave the town?")
  expect player.press("q").contains("Leave the town?") and not player.session.has_quit()
  _ = player.press("q")
  expect player.session.has_quit()
}

test "the question about leaving stays up as the terminal shrinks and grows" {
  var player = Player.new()
  _ = player.press(".q")
  for size in [(40, 10), (80, 24)] {
    player.session.resize(size)
    expect player.press("").contains("Leave the town?") and not player.session.has_quit()
  }
}

test "declining to quit goes back to the workshop, which still says why it refused" {
  var player = on_map_20()
  screen = player.press(".3w1q\x1b")
  expect screen.starts_with("The workshop") and screen.contains("The hull is whole.")
  expect player.wait(5s) == screen and player.app.town.hour == 1
}

test "declining to quit goes back to the help or the log, by any of three keys" {
  (key, shown) = each(("?", "To begin:"), ("l", "The town's log"))
  var player = on_map_20()
  screen = player.press(".3{key}q" + each("\x1b", "\r", " "))
  expect screen.contains(shown) and not screen.contains("Leave the town?")
  expect player.wait(5s) == screen and player.app.town.hour == 1
}

test "declining to quit keeps the page if the terminal shrinks or grows while the question is up" {
  (asked_at, answered_at) = each(((80, 24), (40, 10)), ((40, 10), (80, 24)))
  var player = on_map_20()
  screen = player.press(".3" + each("", "?", "l", "w1"))
  for (size, keys) in [(asked_at, "q"), (answered_at, each("\x1b", "\r", " ")), ((80, 24), "")] {
    player.session.resize(size)
    _ = player.press("")
    _ = player.press(keys)
  }

  expect player.press("") == screen
}

// Asks to quit, and declines after some time and some keys that don't answer the question.
fn check_declining(edit player: Player, size: (Int, Int), answer: Str) {
  (app, screen) = (copy player.app, player.press(""))
  player.session.resize(size)
  _ = player.press("")
  expect player.press("q").contains("Leave the town?")
  _ = player.wait(5s)
  expect player.press(order_keys.replace(" ", "") + ".?l").contains("Leave the town?")
  expect not player.press(answer).contains("Leave the town?")
  player.session.resize((80, 24))
  expect player.press("") == screen and player.app == app and not player.session.has_quit()
}

test "declining to quit leaves any game as it was, on every page and size of screen" (
  seed: u32,
  turns: Turns,
) {
  var player = Player.new(seed)
  _ = player.press(".3" + turns.flat_map(turn => turn.keys()).join(""))
  if player.app.town.outcome() is not none { return }
  for keys in ["", " ", " ?", "?l", "lw", "1"] {
    _ = player.press(keys)
    for size in [(80, 24), (120, 40), (79, 24), (20, 5)] {
      for answer in ["\x1b", "\r", " "] { check_declining(edit player, size, answer) }
    }
  }
}

test "declining to quit leaves the log where it was scrolled to" {
  var player = on_map_20()
  expect not player.press("." + "C".repeat(40) + "l").contains("Map 20.")
  expect player.press(up.repeat(40)).contains("Map 20.")
  check_declining(edit player, (80, 24), "\x1b")
}
