// How fast each pass of a finished schedule cools.
import ./job { Job }
import ./search
import ./step { Step, temperature }

const ticks_per_second = 100

// The seconds that the middle of this pass takes to cool from 800 to 500 °C, with the heat of all
// the steps, even later ones. It's none if the middle doesn't pass through that range.
pub fn t85(job: Job, steps: [Step], step: Step) -> F64? {
  finish = (try steps.last()).end()
  last_tick = (finish - step.start.time + job.longest_delay()) * ticks_per_second
  peak = try search.first_tick(0, last_tick, tick => {
    at_middle(job, steps, step, tick + 1) <= at_middle(job, steps, step, tick)
  })

  if at_middle(job, steps, step, peak) < 800.0 { return none }

  at_800 =
    try search.first_tick(peak, last_tick, tick => at_middle(job, steps, step, tick) <= 800.0)
  at_500 =
    try search.first_tick(at_800, last_tick, tick => at_middle(job, steps, step, tick) <= 500.0)
  F64(at_500 - at_800) / F64(ticks_per_second)
}

// The temperature in the middle of this pass, `tick` ticks after the arc was there.
fn at_middle(job: Job, steps: [Step], step: Step, tick: Int) -> F64 {
  time = F64(step.start.time) + step.pass.seconds / 2.0 + F64(tick) / F64(ticks_per_second)
  temperature(job, steps, step.pass.line.middle(), time)
}

// The seconds from the end of the last of these steps until its starting point is no hotter than
// the top of its window, if nothing more is welded. It's none if that never happens.
pub fn seconds_to_window(job: Job, steps: [Step]) -> Int? {
  require not steps.is_empty()

  step = steps[steps.size - 1]
  search.first_tick(0, job.longest_delay(), seconds => {
    temperature(job, steps, step.pass.line.from, F64(step.end() + seconds)) <= step.pass.window.max
  })
}
