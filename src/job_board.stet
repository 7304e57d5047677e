// What the workshop's page shows: the jobs on offer, how things stand and why an order was refused.
import extra/term_ui as ui
import extra/tui { Run }
import ./dashboard
import ./styles { alarm, gold, line, muted, run }
import ./town { Town }
import ./workshop { Job, JobRefusal }

pub fn show(town: Town, refusal: JobRefusal?) {
  ui.label("The workshop", style: gold)
  ui.column(gap: 1, () => {
    ui.column(() => dashboard.gauges(town))
    ui.column(() => jobs())
    ui.column(() => {
      line([run("Fitted   ", muted), fitted(town)])
      line([run("In hand  ", muted), dashboard.job_in_hand(town)])
      line([run("Ore      ", muted), dashboard.ore_to_spare(town)])
    })

    if refusal is some(reason) { ui.label(refusal_text(reason), style: alarm) }
  })
}

fn jobs() {
  ui.label("Key  Job       Ore  Hours  Effect", style: muted)
  for job in Job.all {
    cost = "{job.price} t".pad_start(7) + "{job.hours}".pad_start(7)
    ui.row(() => {
      ui.label("{job.key}    {job.title.pad_end(6)}{cost}", width: :fixed(27))
      ui.text(effect(job), width: :fill)
    })
  }
}

fn fitted(town: Town) -> Run {
  titles = Job.all.filter(job => town.workshop.has_fitted(job)).map(job => job.title)
  if titles.is_empty() { run("nothing", muted) } else { run(titles.join(", ")) }
}

table effect(job: Job) -> Str {
  :patch  => "Adds 10 points to the hull, up to 100%."
  :tanks  => "Crews sent afterward carry air for 225 hours."
  :drills => "Every lode's rate doubles, for the same power. Scheduled stops that would outlast their ore are shortened."
  :panels => "Sunlight gives 50% more power, before rounding, and no more heat."
  :home   => "Adds a home. Life support takes another 0.05% of the battery each hour."
}

table refusal_text(refusal: JobRefusal) -> Str {
  :busy           => "The workshop is busy."
  :already_fitted => "That's already fitted."
  :hull_whole     => "The hull is whole."
  :not_enough_ore => "Not enough spare ore."
}
