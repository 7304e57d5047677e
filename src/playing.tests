// Generated play, for the tests of several modules.
import ./town { Speed, Town }

pub type Move = set_speed(Speed) | send_crew | schedule(hours: u8) | wait(hours: u8)

pub fn make_move(edit town: Town, move: Move) {
  match move {
    :set_speed(speed) => town.speed = speed
    :send_crew => _ = town.send_crew() catch _ {}
    :schedule(hours) => town.schedule_stop(town.next_mine(), Size(hours))
    :wait(hours) => for _ in 0..hours % 48 { _ = town.pass_hour() }
  }
}
