// How fast each pass of a finished schedule cools.
import ./geometry { Point }
import ./job { Job }
import ./search { Skip }
import ./step { Reading, Step, reading, seconds_not_above, survey }

// A point's temperature under these steps, in ticks from `origin`, which is a time in seconds.
data Curve { job: read Job, steps: [Step], point: Point, origin: F64, ticks_per_second: Int }

fn Curve.time_of(self, tick: Int) -> F64 { @origin + F64(tick) / F64(@ticks_per_second) }

fn Curve.at(self, tick: Int) -> Reading { reading(@job, @steps, @point, @time_of(tick)) }

// The first tick that's no hotter than `limit`, even if other heat arrives just after it.
fn Curve.first_down_to(self, limit: F64, from: Int, last: Int) -> Int? {
  search.first_found(from, last, tick => {
    now = @at(tick)
    if now.celsius <= limit { return :found }
    :skip(Skip { ticks: now.ticks_above(limit, @ticks_per_second) })
  }).tick
}

// The tick from which it stays no hotter than `limit` until `last`, or `from` if it always is. This
// works back from `last`, and skips only the time in which it can't have been hotter.
fn Curve.last_down_to(self, limit: F64, from: Int, last: Int) -> Int {
  ticks_back = search.first_found(0, last - from, back => {
    seconds =
      seconds_not_above(@job, @steps, @point, @time_of(last - back), limit) else return :found
    :skip(Skip { ticks: (seconds * F64(@ticks_per_second)).ceil().to_int_clamped(1) })
  }).tick else return from

  last - ticks_back + 1
}

// The middle of this pass, from when the arc is there.
fn middle_of(job: Job, steps: [Step], step: Step) -> Curve {
  origin = F64(step.start.time) + step.pass.seconds / 2.0
  Curve { job, steps, point: step.pass.line.middle(), origin, ticks_per_second: 100 }
}

// The seconds that the middle of this pass takes to cool from 800 to 500 °C, with the heat of all
// the steps, even later ones. They end at its first fall to 500 °C, and begin at its last fall to
// 800 °C before that. It's none if the pass doesn't itself bring the middle to 800 °C.
pub fn t85(job: Job, steps: [Step], step: Step) -> F64? {
  middle = middle_of(job, steps, step)
  finish = (try steps.last()).end()
  last_tick = (finish - step.start.time + job.longest_delay()) * middle.ticks_per_second

  // The pass has to get there without later heat. `hot` is when it does, or else its own peak.
  so_far = steps.partition_point(other => other.start.time <= step.start.time)
  own = middle_of(job, steps[..so_far], step)
  hot = try search.first_tick(0, last_tick, tick => {
    celsius = own.at(tick).celsius
    celsius >= 800.0 or own.at(tick + 1).celsius <= celsius
  })

  if own.at(hot).celsius < 800.0 { return none }

  at_500 = try middle.first_down_to(500.0, hot, last_tick)
  at_800 = middle.last_down_to(800.0, hot, at_500)
  F64(at_500 - at_800) / F64(middle.ticks_per_second)
}

// The seconds from the end of the last of these steps until none of its check points is above
// the top of its window, if nothing more is welded. It's none if that never happens.
pub fn seconds_to_window(job: Job, steps: [Step]) -> Int? {
  require not steps.is_empty()

  step = steps[steps.size - 1]
  limit = step.pass.window.max
  search.first_found(0, job.longest_delay(), seconds => {
    now = survey(job, steps, step.pass, F64(step.end() + seconds))
    if now.all(spot => spot.celsius <= limit) { return :found }

    ticks = search.longest_stride(now.map(spot => spot.ticks_above(limit, ticks_per_second: 1)))
    :skip(Skip { ticks })
  }).tick
}
