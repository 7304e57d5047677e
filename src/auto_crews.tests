// Whole games with auto crews, each beside a twin in which the player presses `c` instead.
import ./playing { Move, job_wanted, make_move, pilot_speed, town_with_every_stop }
import ./town { Event, Town }

// `by_hand` never has auto crews on.
type Twins { town: Town, by_hand: Town, is_on: Bool = false }

// Both have a stop at every lode, and the player has pressed `C`.
fn Twins.new(seed: u32) -> Twins {
  var town = town_with_every_stop(seed)
  var twins = Twins { town, by_hand: town }
  twins.make_move(:toggle_auto_crews)
  twins
}

fn would_press_c(town: Town) -> Bool {
  ground = town.land.sections.get(town.railway.finished) else return false
  town.vitals.hull > 0
    and town.vitals.power >= 3000
    and town.railway.ore >= ground.price
    and 10 * town.railway.finished - town.km() <= 899
    and town.crews.any(crew => crew.duty is :home)
}

// Returns whether a crew set out.
fn Twins.pass_hour(edit self) -> Bool {
  var expected = @by_hand.pass_hour()
  is_pressed = @is_on and would_press_c(@by_hand)
  if is_pressed { expected.push(Event.crew_set_out(@by_hand.send_crew())) }
  expect @town.pass_hour() == expected
  @check()
  is_pressed
}

fn Twins.check(self) {
  var expected = copy @by_hand
  expected.has_auto_crews = @is_on
  expect @town == expected
}

fn Twins.make_move(edit self, move: Move) {
  match move {
    :wait(hours) => for _ in 0..hours % 48 { _ = @pass_hour() }
    else => {
      make_move(edit @town, move)
      if move is :toggle_auto_crews { @is_on = not @is_on } else { make_move(edit @by_hand, move) }
    }
  }

  @check()
}

fn Twins.pass_piloted_hour(edit self) -> Bool {
  pilot_speed(edit @town)
  pilot_speed(edit @by_hand)
  @pass_hour()
}

test "auto crews do what c would, all through a lap that's won without it" {
  var twins = Twins.new(u32(each(1, 7, 20))), sent = 0
  while twins.town.outcome() is none {
    if twins.pass_piloted_hour() { sent += 1 }
  }

  expect twins.town.outcome() == :circled and sent > 40
}

test "auto crews do what c would in a game of building" {
  var twins = Twins.new(20)
  while twins.town.outcome() is none {
    twins.make_move(:order(job_wanted(twins.town)))
    _ = twins.pass_piloted_hour()
  }

  expect twins.town.workshop.has_fitted(:tanks) and twins.town.workshop.homes() > 1
}

test "auto crews do what c would in careless play" (
  seed: u32,
  careful_days: u8,
  moves: List<Move>,
) {
  var twins = Twins.new(seed)
  for _ in 0..Int(careful_days % 60) * 24 { _ = twins.pass_piloted_hour() }
  for move in moves { twins.make_move(move) }
}
