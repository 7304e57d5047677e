// A player at the keys of an 80 by 24 screen. A Session runs the view with no terminal.
import extra/term_ui as ui
import extra/tui { Frame }
import ../app { App }
import ../view

pub const up = "\x1b[A"
pub const down = "\x1b[B"
pub const right = "\x1b[C"
pub const left = "\x1b[D"

pub data Player { app: App, session: ui.Session }

// Starts on the bridge, past the opening help.
pub fn Player.of(take app: App) -> Player {
  var player = Player { app, session: ui.Session.new((80, 24)) }
  _ = player.press("\r")
  player
}

pub fn Player.new(seed: u32 = 1) -> Player { Player.of(App.new(seed)) }

pub fn on_map_20() -> Player { Player.new(20) }

// Returns the text on the screen after these keys.
pub fn Player.press(edit self, keys: Str) -> Text {
  @session.send_keys(keys)
  @screen().text()
}

pub fn Player.wait(edit self, time: Duration) -> Text {
  @session.advance(time)
  @press("")
}

// Returns the screen at that hour.
pub fn Player.pass_to(edit self, hour: Size) -> Text {
  screen = @press(".".repeat(hour - @app.town.hour))
  expect @app.town.hour == hour
  screen
}

pub fn Player.screen(edit self) -> Frame {
  @session.render((edit provider) => with ui.View = edit provider { view.show(edit @app) })
}

// The hour and the words of each line of the log that has any of these phrases.
pub fn Player.log_about(self, phrases: [Str]) -> List<Text> {
  @app.log
    .filter(entry => phrases.any(phrase => entry.text.contains(phrase)))
    .map(entry => "{entry.hour} {entry.text}")
}

// Each word is the keys for one order, which begin and end on the bridge.
pub const order_keys = "{left} {right} {down} {up} s r c C m + - w1w w2w w3w w4w w5w wxw"

// A step of a generated game.
pub data Turn { hours: u8, order: u8 }
pub type Turns = List<Turn> where it.size <= 16

// The keys that pass its hours one by one, and then give its order.
pub fn Turn.keys(self) -> List<Text> {
  orders = order_keys.words().list()
  List.filled(Size(@hours % 16), Text(".")) + [Text(orders[@order % orders.size])]
}
