// When time passes, how fast, and what slows it.
import ../reading { row_of }
import ../town { Town }
import ./player { Player, Turns, on_map_20, right }

test "time passes at the chosen pace, and not in a pause" {
  var player = Player.new()
  expect player.wait(5s).contains("Day 1 00:00  PAUSED")
  _ = player.press(" ")
  expect player.wait(400ms).contains("Day 1 01:00  >")
  _ = player.press("3")
  expect player.wait(40ms).contains("Day 1 02:00  >>>")
  _ = player.press(" ")
  expect player.wait(5s).contains("Day 1 02:00  PAUSED")
  _ = player.press("2")
  expect player.wait(139ms).contains("Day 1 02:00  >>")
  expect player.wait(1ms).contains("Day 1 03:00  >>")
}

test "the game waits while the terminal is too small" {
  var player = Player.new()
  _ = player.press(" ")
  player.session.resize(each((79, 24), (80, 23)))
  expect player.press("").contains("80 by 24")
  _ = player.wait(5s)
  expect player.app.town.hour == 0
}

test "time stands still for the help, the log, the workshop and the question about leaving" {
  (key, shown) =
    each(("?", "To begin:"), ("l", "Map 1."), ("w", "The workshop"), ("q", "Leave the town?"))
  var player = Player.new()
  screen = player.press(". {key}")
  expect screen.contains(shown) and not screen.contains("…")
  _ = player.wait(5s)
  expect player.app.town.hour == 1 and not player.session.has_quit()
  _ = player.press("\r")
  expect player.wait(400ms).contains("Day 1 02:00  >")
}

fn pause_at_fast_pace(edit player: Player) {
  expect player.press("3 ").contains("PAUSED") and player.app.pace is :fast
}

// The last word of the top row, after these keys.
fn pace_after(edit player: Player, keys: Str) -> Text {
  row_of(player.press(keys), "Town of").words().last() else panic("the row has a title")
}

test "an order that brings harm near slows a paused game, and leaves it paused" {
  (opening, hour, earlier, order, plan) = each(
    ("", 10, "", "s", "Plan: overheating in 26h"),
    ("rw5w", 30, "s", "C", "Plan: blackout in 31h"),
    ("r", 30, "sc", "w2w", "Plan: blackout in 31h"),
  )

  var player = on_map_20()
  _ = player.press(opening + ".".repeat(hour) + earlier)
  pause_at_fast_pace(edit player)
  expect player.press(order).contains(plan) and pace_after(edit player, "") == "PAUSED"
  expect pace_after(edit player, " ") == ">"
  _ = player.wait(399ms)
  expect player.app.town.hour == hour
}

test "an order that brings harm near slows a running game, and a later choice of pace stands" {
  var player = on_map_20()
  expect pace_after(edit player, ".".repeat(10) + "3") == ">>>"
  expect pace_after(edit player, "s") == ">"
  expect pace_after(edit player, "3c") == ">>>" and player.app.forecast.is_harm_near()
}

test "an order that leaves harm far off keeps the pace" {
  var player = on_map_20()
  _ = player.pass_to(10)
  pause_at_fast_pace(edit player)
  expect player.press(right).contains("Plan: track ends, overheating in 4d 0h")
  expect pace_after(edit player, " ") == ">>>"
}

// This goes by what would happen to the town, and not by the forecast.
fn is_harmed_within_36_hours(take town: Town) -> Bool {
  for _ in 0..36 {
    if town.outcome() is not none { return false }
    _ = town.pass_hour()
    if town.harm is not none { return true }
  }

  false
}

test "in any game, the pace drops just when an hour or an order brings harm near" (
  seed: u32,
  turns: Turns,
) {
  var player = Player.new(seed)
  for keys in turns.flat_map(turn => turn.keys()) {
    was_near = is_harmed_within_36_hours(player.app.town)
    _ = player.press("3 {keys}")
    if player.app.town.outcome() is not none { return }
    has_come_near = is_harmed_within_36_hours(player.app.town) and not was_near
    expect pace_after(edit player, " ") == if has_come_near { ">" } else { ">>>" }
  }
}
