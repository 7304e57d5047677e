// A game in progress: the town, its forecast, its log and the player's orders. This module knows
// nothing about the screen.
import ./forecast { Forecast, shows_harm_soon }
import ./land { Land }
import ./logbook { Entry }
import ./town { Town, top_speed }
import ./workshop { Job, JobRefusal }

// How long an hour on Mercury takes for the player.
pub table Pace | hour: Duration {
  slow         | 400ms
  brisk        | 140ms
  fast         | 40ms
}

pub type Page = help | bridge | log | workshop(refusal: JobRefusal?)

pub type App {
  pub readonly seed: u32,
  pub readonly town: Town,
  pub readonly forecast: Forecast,
  pub readonly log: List<Entry>,
  // The number of the mine whose stop the player is scheduling.
  pub readonly selected: Size = 0,
  pub page: Page = :help,
  // Whether the question about quitting is up, in front of the page.
  pub is_leaving: Bool = false,
  pub readonly pace: Pace = :slow,
  pub readonly is_paused: Bool = true,
}
  // The forecast is never out of date.
  claim identical(@forecast, Forecast.of(@town))
  // The log celebrates each double sunrise once, and otherwise only the finish.
  claim @log.count(entry => entry.tone is :celebration) == @town.feats()
  // Harm never comes near without the game slowing, whatever brought it.
  claim every method {
    if shows_harm_soon(@forecast) and not shows_harm_soon(old @forecast) { @pace is :slow }
  }
  // Nothing else but a double sunrise overrules the player's pace.
  claim every method except [play_at] {
    @pace == old @pace
      or (shows_harm_soon(@forecast) and not shows_harm_soon(old @forecast))
      or @town.double_sunrises > old @town.double_sunrises
  }
  // Only the player pauses the game, or resumes it.
  claim every method except [play_at, toggle_pause] { @is_paused == old @is_paused }

pub fn App.new(seed: u32) -> App {
  town = Town.new(Land.from_seed(seed))
  App { seed, forecast: Forecast.of(town), log: [Entry.of_action(:began(seed), town)], town }
}

// Every change to the town is followed by this, or App's claims can't be proved. It takes fields
// and not the App, because an App can't be passed on while its forecast is out of date.
fn reforecast_and_slow_for_harm(town: Town, edit forecast: Forecast, edit pace: Pace) {
  was_near = forecast.is_harm_near()
  forecast = Forecast.of(town)
  if forecast.is_harm_near() and not was_near { pace = :slow }
}

// A celebration lasts for a day.
pub fn App.is_celebrating(self) -> Bool {
  @log.last_where(each => each.tone is :celebration) is some(entry) and @town.hour < entry.hour + 24
}

pub fn App.play_at(edit self, pace: Pace) { (@pace, @is_paused) = (pace, false) }

pub fn App.toggle_pause(edit self) { @is_paused = not @is_paused }

pub fn App.pass_hour(edit self) {
  events = @town.pass_hour()
  reforecast_and_slow_for_harm(@town, edit @forecast, edit @pace)
  @log.append(events.map(event => Entry.of(event, @town)))
  @selected = max(@selected, @town.next_mine())
  if events.has(:saw(:double_sunrise)) { @pace = :slow }
}

pub fn App.change_speed(edit self, change: Int) {
  @town.speed = (@town.speed + change).clamp(0, top_speed)
  reforecast_and_slow_for_harm(@town, edit @forecast, edit @pace)
}

pub fn App.run_for_it(edit self) {
  @town.run_for_it()
  reforecast_and_slow_for_harm(@town, edit @forecast, edit @pace)
}

pub fn App.send_crew(edit self) {
  crew = @town.send_crew() catch refusal {
    entry = Entry.of_action(:crew_refused(refusal), @town)
    if @log.last()?.text != entry.text { @log.push(entry) }
    return
  }

  reforecast_and_slow_for_harm(@town, edit @forecast, edit @pace)
  @log.push(Entry.of(:crew_set_out(crew), @town))
}

pub fn App.toggle_auto_crews(edit self) {
  @town.has_auto_crews = not @town.has_auto_crews
  reforecast_and_slow_for_harm(@town, edit @forecast, edit @pace)
  @log.push(Entry.of_action(:set_auto_crews(@town.has_auto_crews), @town))
}

pub fn App.order(edit self, job: Job) {
  @town.order(job)
  reforecast_and_slow_for_harm(@town, edit @forecast, edit @pace)
  @log.push(Entry.of_action(:ordered(job), @town))
}

pub fn App.cancel_job(edit self) {
  job = @town.cancel_job() else return
  reforecast_and_slow_for_harm(@town, edit @forecast, edit @pace)
  @log.push(Entry.of_action(:cancelled(job), @town))
}

// Moves the selection among the mines that the town hasn't passed.
pub fn App.select(edit self, change: Int) {
  if @town.next_mine() <= @selected + change < @town.mines.size { @selected += change }
}

// Cancels the stop at the selected mine, or schedules one that's long enough to empty it.
pub fn App.toggle_stop(edit self) {
  mine = @town.mines.get(@selected) else return
  @lengthen_stop(if mine.stop_hours > 0 { -mine.stop_hours } else { mine.hours_to_empty() })
}

pub fn App.lengthen_stop(edit self, hours: Int) {
  mine = @town.mines.get(@selected) else return
  @town.schedule_stop(@selected, max(mine.stop_hours + hours, 0))
  reforecast_and_slow_for_harm(@town, edit @forecast, edit @pace)
}
