// What the workshop's page shows: the jobs on offer, the one in hand and why an order was refused.
import extra/term_ui as ui
import ./dashboard { alarm, gold, line, muted, run }
import ./town { Town }
import ./workshop { Job, JobRefusal }

pub fn show(town: Town, refusal: JobRefusal?) {
  ui.label("The workshop", style: gold)
  ui.column(gap: 1, () => {
    ui.column(() => dashboard.gauges(town))
    ui.column(() => jobs())
    ui.column(() => {
      line([run("In hand  ", muted), dashboard.job_in_hand(town)])
      line([run("Ore      ", muted), dashboard.ore_to_spare(town)])
    })

    if refusal is some(reason) { ui.label(refusal_text(reason), style: alarm) }
  })
}

fn jobs() {
  ui.label("Key  Job       Ore  Hours  Effect", style: muted)
  for job in Job.all {
    cost = "{job.price} t".pad_start(7) + "{job.hours}".pad_start(7)
    ui.row(() => {
      ui.label("{job.key}    {job.title.pad_end(6)}{cost}", width: :fixed(27))
      ui.text(effect(job), width: :fill)
    })
  }
}

table effect(job: Job) -> Str { :patch => "Adds 10 points to the hull, up to 100%." }

table refusal_text(refusal: JobRefusal) -> Str {
  :busy           => "The workshop is busy."
  :hull_whole     => "The hull is whole."
  :not_enough_ore => "Not enough spare ore."
}
