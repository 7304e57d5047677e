// The workshop: the job in hand, and the jobs that it has finished.

// The price is in tonnes of ore.
pub table Job | key: Char | title: Str | price: Size | hours: Size {
  patch       | '1'       | "Patch"    | 40          | 8
  tanks       | '2'       | "Tanks"    | 100         | 24
  drills      | '3'       | "Drills"   | 150         | 24
  panels      | '4'       | "Panels"   | 200         | 36
  home        | '5'       | "Home"     | 150         | 24
}

// What an hour's work takes from the battery.
pub const job_power = 50

pub type JobRefusal = busy | already_fitted | hull_whole | not_enough_ore

pub data Work { job: Job, hours_left: Size }

pub type Workshop { pub readonly in_hand: Work? = none, pub readonly finished: List<Job> = [] }
  // No part is fitted twice, or paid for again.
  claim @count(:tanks) <= 1 and @count(:drills) <= 1 and @count(:panels) <= 1
  claim if @in_hand is some(work) { not @has_fitted(work.job) }

pub fn Workshop.new() -> Workshop { Workshop {} }

// How many times this job has been finished.
pub fn Workshop.count(self, job: Job) -> Size { @finished.count(each => each == job) }

// Whether this is a job that's done only once, and has been.
pub fn Workshop.has_fitted(self, job: Job) -> Bool {
  job is :tanks | :drills | :panels and @count(job) > 0
}

// The town begins with one.
pub fn Workshop.homes(self) -> Size { 1 + @count(:home) }

// The price of the finished jobs and the one in hand.
pub spec fn Workshop.cost(self) -> Int {
  @finished.sum(job => job.price) + if @in_hand is some(work) { work.job.price } else { 0 }
}

pub fn Workshop.start(edit self, job: Job) {
  proved require @in_hand is none and not @has_fitted(job)

  @in_hand = Work { job, hours_left: job.hours }
}

// Returns the job that was in hand.
pub fn Workshop.cancel(edit self) -> Job? { @in_hand.take()?.job }

// Does an hour's work, if there's a job and the power for it. Returns the power used.
pub fn Workshop.work(edit self, spare_power: Int) -> Size {
  work = @in_hand else return 0
  if spare_power < job_power { return 0 }
  @in_hand = Work { ..work, hours_left: work.hours_left - 1 }
  job_power
}

// Finishes the job in hand and returns it, if it has had all its hours.
pub fn Workshop.finish(edit self) -> Job? {
  work = try @in_hand
  if work.hours_left > 0 { return none }
  @in_hand = none
  @finished.push(work.job)
  work.job
}
