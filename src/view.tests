// What holds on every page. Each page or topic has its own tests in view_tests/.
import ./view_tests/player { Player }

test "any keys can be pressed on a screen of any size" (columns: u8, rows: u8, choices: List<u8>) {
  var player = Player.new()
  _ = player.press("")
  for choice in choices {
    events = player.session.active_events()
    player.session.send_event(events[choice % events.size])
    _ = player.wait(400ms)
  }

  player.session.resize((Int(columns), Int(rows)))
  _ = player.press("")
}
