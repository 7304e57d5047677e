// What the help says, and whether its advice is safe.
import ../land { Land, lookout_km }
import ../reading { words_of }
import ../town { add_home, parked, set_vitals }
import ../vitals { Vitals }
import ./player { on_map_20 }

const help: Str = embed "../help.txt"

test "the help explains the workshop and the score, and all of it fits on the smallest screen" {
  var player = on_map_20()
  screen = player.press("?")
  expect screen.contains(help) and screen.ends_with("Enter takes you to the bridge")
  for words in ["w   the workshop", "spare ore", "Each km scores 1"] { expect help.contains(words) }
}

test "the help explains auto crews" {
  var player = on_map_20()
  screen = player.press("?")
  for words in ["C   auto crews on or off", "30% power", "ore for the next section", "900 km"] {
    expect screen.contains(words)
  }
}

test "the help warns a town that has grown, as it tells it to wait at a ★ lode" {
  var player = on_map_20()
  expect words_of(player.press("?")).contains(words_of("""
    Near days 23 and 111 the sun slows, stops and backs up. Reach the ★ lode a
    week before, with a full battery, and wait there to see it rise twice.
    But a town with more than one home may black out between the two sunrises.
    """))
}

test "a town that waits as the help says comes to no harm that the help doesn't warn of" (
  seed: u32,
  is_second: Bool,
  added_homes: u8,
) {
  land = Land.from_seed(seed)
  (year, day) = if is_second { (1, 111) } else { (0, 23) }
  var town = parked(land, lookout_km(year), (day - 1 - 7) * 24), has_sun_risen = false
  for _ in 0..added_homes % 16 { add_home(edit town) }
  set_vitals(edit town, Vitals { power: 10_000 })
  while town.double_sunrises == 0 and town.outcome() is none {
    _ = town.pass_hour()
    has_sun_risen = has_sun_risen or town.sky().is_sun_up()
    if town.harm is none { continue }
    expect town.workshop.homes() > 1 and words_of(help).contains("more than one home")
    expect town.harm == :blackout and words_of(help).contains("may black out")
    expect has_sun_risen and words_of(help).contains("between the two sunrises")
  }
}
