// The track, the town's place on it and the ore that pays for it. Only this module can change them.
import ./land { Ground, section_km }

// The town begins with these, and doesn't pay for the sections.
pub const starting_sections = 30
pub const starting_ore = 200

pub type Railway {
  pub readonly sections: Frozen<List<Ground>>,
  // The track is finished from the starting point to the end of this many sections.
  pub readonly finished: Size = starting_sections,
  // The crew hours that have gone into the next section.
  work_done: Size = 0,
  pub readonly town_km: Size = 0,
  pub readonly ore: Size = starting_ore,
  pub readonly mined: Size = 0,
  pub readonly spent_on_jobs: Size = 0,
}
  claim starting_sections <= @finished <= @sections.value.size
  // The town is never on unfinished track.
  claim @town_km <= @finished * section_km
  // Every tonne is in the hold, or has paid for a job or a finished section, at that section's
  // price.
  claim @ore + @spent_on_jobs + price_of(@sections.value[starting_sections..@finished])
    == starting_ore + @mined

spec fn price_of(sections: [Ground]) -> Int { sections.sum(ground => ground.price) }

pub fn Railway.new(take sections: List<Ground>) -> Railway {
  require sections.size >= starting_sections

  Railway { sections: Frozen.of(sections) }
}

// Where the finished track ends.
pub fn Railway.railhead_km(self) -> Int { @finished * section_km }

pub fn Railway.km_ahead(self) -> Int { @railhead_km() - @town_km }

// Returns none once the track circles the planet.
pub fn Railway.next_section(self) -> Ground? { @sections.value.get(@finished) }

pub fn Railway.can_pay(self) -> Bool { @next_section() is some(ground) and ground.price <= @ore }

// Whether the hold would pay for track that reaches `km`.
pub spec fn Railway.can_afford_track_to(self, km: Int) -> Bool {
  any end in @finished..=@sections.value.size {
    end * section_km >= km and price_of(@sections.value[@finished..end]) <= @ore
  }
}

// The price of the unfinished sections that the town needs in order to reach `km`.
pub fn Railway.price_to(self, km: Int) -> Int {
  claim result >= 0
  claim if result <= @ore { @can_afford_track_to(km) }

  needed = max(km.ceil_div(section_km), @finished)
  @sections.value[@finished..needed].sum(ground => ground.price)
}

// Moves the town this far west, or to the end of the track if that's nearer.
pub fn Railway.roll(edit self, km: Size) {
  claim @town_km == min(old @town_km + km, @finished * section_km)

  @town_km = min(@town_km + km, @railhead_km())
}

pub fn Railway.add_ore(edit self, tonnes: Size) {
  claim @ore == old @ore + tonnes

  @ore += tonnes
  @mined += tonnes
}

pub fn Railway.pay_for_job(edit self, tonnes: Size) {
  proved require tonnes <= @ore

  @ore -= tonnes
  @spent_on_jobs += tonnes
}

pub fn Railway.refund_job(edit self, tonnes: Size) {
  proved require tonnes <= @spent_on_jobs

  @ore += tonnes
  @spent_on_jobs -= tonnes
}

// Does an hour of one crew's work, if there's ore for it. A section is paid for as it's finished.
pub fn Railway.work(edit self) {
  claim never panics
  claim if @finished == old @finished {
    @ore == old @ore
  } else {
    @finished == old @finished + 1 and @ore == old @ore - @sections.value[old @finished].price
  }

  ground = @next_section() else return
  if not @can_pay() { return }
  if @work_done + 1 < ground.work_hours {
    @work_done += 1
    return
  }

  @ore -= ground.price
  @finished += 1
  @work_done = 0
}
