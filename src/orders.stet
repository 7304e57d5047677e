// The player's orders, and why the town may refuse one. None of them takes any time.
part of town

// What it takes from the battery to charge a rover and fill its air tanks.
pub const dispatch_power = 600

pub type CrewRefusal = no_crew_home | not_enough_power | track_complete

pub fn Town.schedule_stop(edit self, mine: Size, hours: Size) {
  require mine < @mines.size
  claim identical(self, Town { ..old self, mines: @mines })

  @mines[mine].schedule(hours)
}

pub fn Town.halted(self) -> Town {
  claim identical(result, Town { ..self, speed: 0 })

  Town { ..self, speed: 0 }
}

// Cancels every stop, and goes to top speed.
pub fn Town.run_for_it(edit self) {
  claim identical(self, Town { ..old self, speed: top_speed, mines: @mines })
  claim every mine in @mines { mine.stop_hours == 0 }

  @speed = top_speed
  for edit mine in @mines { mine.schedule(0) }
}

// Sends out the first crew that's home, and returns its number.
pub fn Town.send_crew(edit self) -> Size {
  claim if fails { identical(self, old self) }

  // It takes 6% of the battery and a crew that was home, and changes nothing else.
  claim if succeeds {
    identical(self, Town {
      ..old self,
      crews: @crews,
      vitals: Vitals { ..old @vitals, power: @vitals.power },
    }) and (old @vitals.power - @vitals.power) * 100 == 6 * full
  }

  claim if succeeds {
    @crews.size == old @crews.size and every number, crew in old @crews {
      if number == result { crew.duty is :home } else { @crews[number] == crew }
    }
  }

  claim if succeeds {
    @crews[result].air == if @workshop.count(:tanks) > 0 { 225 } else { 150 }
  }

  claim if succeeds {
    every number in 0..result { (old @crews)[number].duty is not :home }
  }

  if @railway.next_section() is none { fail CrewRefusal.track_complete }
  number = @crews.find_where(crew => crew.duty is :home) else fail CrewRefusal.no_crew_home
  if @spare_power() < dispatch_power { fail CrewRefusal.not_enough_power }
  @vitals.power -= dispatch_power
  @crews[number] = Crew.setting_out(@km(), @workshop.has_fitted(:tanks))
  number
}

// The ore that the track doesn't need in order to reach the next ordinary lode, or else the finish.
// It's negative if the hold falls short.
pub fn Town.spare_ore(self) -> Int {
  @railway.ore - @railway.price_to(@land.value.next_ordinary_km(@km()))
}

// The first reason why the workshop wouldn't take this job.
fn Town.job_refusal(self, job: Job) -> JobRefusal? {
  if @workshop.in_hand is not none { return :busy }
  if @workshop.has_fitted(job) { return :already_fitted }
  if job is :patch and @vitals.hull == full { return :hull_whole }
  if job.price > @spare_ore() { return :not_enough_ore }
  none
}

pub fn Town.order(edit self, job: Job) {
  claim if fails { identical(self, old self) }

  // It's refused just when the workshop is busy, the job is pointless or the ore can't be spared.
  claim fails
    == (old @workshop.in_hand is not none
      or (old @workshop).has_fitted(job)
      or (job is :patch and old @vitals.hull == full)
      or (old self).spare_ore() < job.price)

  // It takes the job's price, and leaves all of its hours to do.
  claim if succeeds {
    identical(self, Town { ..old self, railway: @railway, workshop: @workshop })
      and @railway.ore == old @railway.ore - job.price
      and @workshop.in_hand == Work { job, hours_left: job.hours }
      and @workshop.finished == old @workshop.finished
  }

  // An order never strands the town.
  claim if succeeds { @can_reach_more_ore() }

  if @job_refusal(job) is some(reason) { fail reason }
  @railway.pay_for_job(job.price)
  @workshop.start(job)
}

// Returns the job that was in hand.
pub fn Town.cancel_job(edit self) -> Job? {
  claim identical(self, Town { ..old self, railway: @railway, workshop: @workshop })
  claim @workshop.in_hand is none and @workshop.finished == old @workshop.finished
  claim result == (old @workshop).in_hand?.job
  claim @railway.ore == old @railway.ore + (result?.price else 0)

  job = try @workshop.cancel()
  @railway.refund_job(job.price)
  job
}
