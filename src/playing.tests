// Ways to play, for the tests of several modules.
import ./app { App }
import ./crew { Crew }
import ./forecast { Forecast }
import ./land { Land, lookout_km }
import ./orbit
import ./town { Speed, Town }
import ./workshop { Job }

pub type Move =
  | set_speed(Speed)
  | send_crew
  | toggle_auto_crews
  | schedule(hours: u8)
  | order(Job)
  | cancel_job
  | wait(hours: u8)

pub fn make_move(edit town: Town, move: Move) {
  match move {
    :set_speed(speed) => town.speed = speed
    :send_crew => _ = town.send_crew() catch _ {}
    :toggle_auto_crews => town.has_auto_crews = not town.has_auto_crews
    :schedule(hours) => if town.next_mine() < town.mines.size {
      town.schedule_stop(town.next_mine(), Size(hours))
    }
    :order(job) => town.order(job) catch _ {}
    :cancel_job => _ = town.cancel_job()
    :wait(hours) => for _ in 0..hours % 48 { _ = town.pass_hour() }
  }
}

// Whether an hour cost the hull anything. In the hour of a patch, the hull alone can't tell.
pub fn is_harmed(before: Town, after: Town) -> Bool {
  is_patched = after.workshop.count(:patch) > before.workshop.count(:patch)
  if is_patched { after.harm is not none } else { after.vitals.hull < before.vitals.hull }
}

// Whether a crew set out as an hour ended. Any other that's out has used some air in that hour.
pub fn has_set_out(before: Crew, after: Crew) -> Bool {
  after.duty is :outbound and after.air >= before.air
}

// Gives one hour's orders, as a simple pilot who knows only what the screen shows.
pub fn pilot_speed_and_crews(edit town: Town) {
  if town.vitals.power > 3000 and town.railway.km_ahead() < 900 and town.railway.can_pay() {
    _ = town.send_crew() catch _ {}
  }

  pilot_speed(edit town)
}

// The same pilot's orders, apart from sending crews. It cuts a stop short if it has to run.
pub fn pilot_speed(edit town: Town) {
  sky = town.sky()
  wants_sun = town.vitals.power + town.vitals.heat < 9000
  town.speed = if wants_sun and sky.altitude < 0.3 {
    1
  } else if sky.altitude < -0.7 {
    1
  } else {
    10
  }

  if sky.altitude < 0.0 and orbit.dawn_speed(town.hour) < 1.0 { town.speed = 0 }

  if town.activity is :mining and Forecast.of(town).linger is :then_run(0..=2) {
    town.schedule_stop(town.next_mine(), 0)
    town.speed = 10
  }
}

// What that pilot would order next: a patch if it's needed, then each fitting, and then homes.
pub fn job_wanted(town: Town) -> Job {
  if town.vitals.hull < 10_000 { return :patch }
  [Job.panels, Job.drills, Job.tanks].first_where(job => not town.workshop.has_fitted(job))
    else :home
}

// A new town with a stop at every lode, as that pilot likes it.
pub fn town_with_every_stop(seed: u32) -> Town {
  var town = Town.new(Land.from_seed(seed))
  for mine in 0..town.mines.size { town.schedule_stop(mine, 1000) }
  town
}

// A new game with those stops, scheduled as a player would.
pub fn app_with_every_stop(seed: u32) -> App {
  var app = App.new(seed)
  for _ in 0..app.town.mines.size {
    app.toggle_stop()
    app.select(1)
  }

  app.select(-app.selected)
  app
}

// Gives the same pilot's orders as a player would.
pub fn give_orders(edit app: App) {
  var wanted = copy app.town
  pilot_speed_and_crews(edit wanted)
  if wanted.crews != app.town.crews { app.send_crew() }
  if wanted.speed != app.town.speed { app.change_speed(wanted.speed - app.town.speed) }
  if wanted.mines != app.town.mines { app.toggle_stop() }
}

pub fn play_hour(edit app: App) {
  give_orders(edit app)
  app.pass_hour()
}

// A game in which the town has just begun its stop at the first lookout, with its speed still set.
pub fn app_at_lookout(seed: u32) -> App {
  var app = app_with_every_stop(seed)
  while app.town.km() < lookout_km(0) {
    play_hour(edit app)
    expect app.town.outcome() is none
  }

  app
}
