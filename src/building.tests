// Whole games with jobs, checked against accounts that are kept apart from the town's own.
import ./playing {
  Move, has_set_out, job_wanted, make_move, pilot_speed_and_crews, town_with_every_stop,
}
import ./town { Event, Town }
import ./workshop { Job, JobRefusal }

table price_and_hours(job: Job) -> (Int, Int) {
  :patch  => (40, 8)
  :tanks  => (100, 24)
  :drills => (150, 24)
  :panels => (200, 36)
  :home   => (150, 24)
}

// Walks to the next lode a km at a time, and pays for each unfinished section as it enters it.
fn spare_ore_by_walking(town: Town) -> Int {
  var ore: Int = town.railway.ore
  for km in town.km()..15_330 {
    if km % 10 == 0 and km >= town.railway.railhead_km() {
      ore -= town.land.sections[km / 10].price
    }

    if town.land.lodes.any(lode => lode.km == km + 1 and not lode.is_lookout) { break }
  }

  ore
}

type Accounts { job: Job? = none, hours_worked: Int = 0, finished: List<Job> = [], score: Int = 0 }

fn Accounts.refusal(self, town: Town, job: Job) -> JobRefusal? {
  if @job is not none { return :busy }
  if job is :tanks | :drills | :panels and @finished.has(job) { return :already_fitted }
  if job is :patch and town.vitals.hull == 10_000 { return :hull_whole }
  if spare_ore_by_walking(town) < price_and_hours(job).0 { :not_enough_ore } else { none }
}

fn Accounts.order(edit self, edit town: Town, job: Job) {
  (before, expected) = (copy town, @refusal(town, job))
  town.order(job) catch reason {
    expect expected == reason and town == before
    return
  }

  expect expected is none
  (@job, @hours_worked) = (job, 0)
}

fn Accounts.pass_hour(edit self, edit town: Town) {
  if town.outcome() is not none { return }
  before = copy town
  events = town.pass_hour()
  homes = 1 + @finished.count(job => job is :home)
  km = town.km() - before.km()
  @score += homes * (km + 1000 * (town.double_sunrises - before.double_sunrises))

  var drain = 45 + 5 * (homes - 1) + km * (km + 3)
  for number, mine in before.mines {
    dug = mine.tonnes_left - town.mines[number].tonnes_left
    if dug == 0 { continue }
    rate = mine.lode.rate * if @finished.has(:drills) { 2 } else { 1 }
    expect dug == min(rate, mine.tonnes_left)
    drain += 15
  }

  if @job is not none and km == 0 and before.vitals.power >= drain + 50 {
    drain += 50
    @hours_worked += 1
  }

  sunlight = 650.0 * town.sky().light() * if @finished.has(:panels) { 1.5 } else { 1.0 }
  power = before.vitals.power + sunlight.round().to_int_clamped(0, 10_000) - drain
  has_sent = before.has_auto_crews
    and any at in 0..3 { has_set_out(before.crews[at], town.crews[at]) }
  expect town.vitals.power == power.clamp(0, 10_000) - if has_sent { 600 } else { 0 }

  var hull = before.vitals.hull
    - if town.harm == :overheating { 200 } else if power < 0 { 100 } else { 0 }
  var reports = List<Event>()
  if @job is some(job) and @hours_worked == price_and_hours(job).1 and hull > 0 {
    if job is :patch { hull += 1000 }
    reports.push(:finished(job))
    @finished.push(job)
    @job = none
  }

  expect town.vitals.hull == hull.clamp(0, 10_000)
  expect events.filter(event => event is :finished(_)) == reports
  @check(town)
}

fn Accounts.check(self, town: Town) {
  expect town.score == @score and town.workshop.finished == @finished
  expect town.workshop.in_hand?.hours_left
    == @job.map(job => price_and_hours(job).1 - @hours_worked)
  expect town.spare_ore() == spare_ore_by_walking(town)

  dug = town.mines.sum(mine => mine.lode.tonnes - mine.tonnes_left)
  track = town.land.sections[30..town.railway.finished].sum(ground => ground.price)
  jobs =
    @finished.sum(job => price_and_hours(job).0) + (@job.map(job => price_and_hours(job).0) else 0)
  expect town.railway.ore == 200 + dug - track - jobs
  expect town.crews.all(crew => crew.air >= 4)
}

// The pilot orders all that it can, but stops at this many homes until its second double sunrise.
fn play_lap(seed: u32, early_homes: Int) -> Town {
  var town = town_with_every_stop(seed), accounts = Accounts {}
  while town.outcome() is none {
    pilot_speed_and_crews(edit town)
    if town.workshop.homes() < early_homes or town.double_sunrises == 2 {
      accounts.order(edit town, job_wanted(town))
    }

    accounts.pass_hour(edit town)
  }

  town
}

test "the accounts agree in every hour of a lap that's won while building" {
  town = play_lap(u32(each(1, 20)), early_homes: 4)
  expect town.outcome() == :circled and town.workshop.homes() >= 8
}

test "the accounts agree when the town grows too large to last the night at the second lookout" {
  town = play_lap(1, early_homes: 99)
  expect town.outcome() == :wrecked and town.harm == :blackout
  expect town.mines[town.next_mine()].lode.name == "Ninety West"
  expect Job.all.all(job => town.workshop.count(job) > 0)
}

test "the accounts agree in careless play" (seed: u32, careful_days: u8, moves: List<Move>) {
  var town = town_with_every_stop(seed), accounts = Accounts {}

  // A careful start fills the hold, so that there's ore for more than one job.
  for _ in 0..Int(careful_days % 60) * 24 {
    pilot_speed_and_crews(edit town)
    _ = town.pass_hour()
  }

  accounts.score = town.km() + 1000 * town.double_sunrises
  for move in moves {
    match move {
      :order(job) => accounts.order(edit town, job)
      :wait(hours) => for _ in 0..hours % 48 { accounts.pass_hour(edit town) }
      :cancel_job => expect town.cancel_job() == accounts.job.take()
      else => make_move(edit town, move)
    }

    accounts.check(town)
  }
}
