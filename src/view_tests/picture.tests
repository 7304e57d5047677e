// The side view and the window on the sun, as a game goes on. scene.tests draws each by itself.
import ../playing { app_with_every_stop, play_hour }
import ./player { Player, on_map_20 }

// The rows between the title and the gauges.
fn picture_of(screen: Str) -> Text { screen.cut_text("\nPower").0.lines()[1..].join("\n") }

// What's just above the start of `text`.
fn char_above(picture: Str, text: Str) -> Char {
  rows = picture.lines()
  row = rows.find_where(each => each.contains(text)) else panic("{text} isn't in {picture}")
  rows[row - 1].char_list()[rows[row].cut_text(text).0.char_count()]
}

test "the side view marks a lode's stop until it's over, and then shows the lode as empty" {
  var player = on_map_20()
  _ = player.press("rm")
  for hour in [0, 30] {
    expect char_above(picture_of(player.pass_to(hour)), "◆ Munch") == '┃'
  }

  picture = picture_of(player.pass_to(31))
  expect picture.contains("◇ Munch") and not picture.contains("┃")
}

test "the side view points each crew the way that it's going, until it's home" {
  var player = on_map_20()
  _ = player.press("cc")
  for (hour, shown) in [(142, "A> B>"), (143, "<A <B"), (145, "")] {
    picture = picture_of(player.pass_to(hour))
    markers = ["A>", "B>", "C>", "<A", "<B", "<C"].filter(marker => picture.contains(marker))
    expect markers.join(" ") == shown
  }
}

test "the window on the sun gives the speed of the dawn, and says when it's backing up" {
  var player = Player.of(app_with_every_stop(20))
  for (hour, caption) in [
    (0, "dawn moves 4.3 km/h"),
    (31, "dawn moves 4.1 km/h"),
    (528, "BACKING UP 0.4 km/h"),
  ] {
    for _ in player.app.town.hour..hour { play_hour(edit player.app) }
    expect player.app.town.hour == hour and picture_of(player.press("")).contains(caption)
  }
}
