// A pass that has been given its time, and the temperatures that such steps leave in the plate.
// Times are whole seconds from the start of the job.
import ./geometry { Point }
import ./heat { Effect, Source }
import ./job { Job, Pass }

// The torch is played this many millimetres past both ends of a seam. If it stopped at them, the
// middle would be heated twice as much as the starting point.
const torch_overrun = 75.0

pub type Percent = F64 where 0.0 <= it <= 100.0

// Heating with the torch, at a percentage of its full flame, until just before the arc is struck.
pub data Reheat { seconds: Int, percent: Percent = 100.0 }

fn Reheat.source(self, job: Job, pass: Pass, end: Int) -> Source {
  Source {
    tool: :torch,
    line: pass.line.extended(torch_overrun),
    start: F64(end - @seconds),
    duration: F64(@seconds),
    watts: job.torch_watts * @percent / 100.0,
  }
}

// How much this has raised a point by the time that it ends.
pub fn Reheat.lift(self, job: Job, pass: Pass, point: Point) -> F64 {
  job.plate.rise(@source(job, pass, 0), point, 0.0)
}

// A point's lift, as a share of what it would be if the heated band had no ends. Heat drains from
// the ends as time goes on, so on the pass's line this only falls as the reheat gets longer.
pub fn Reheat.coverage(self, job: Job, pass: Pass, point: Point) -> F64 {
  band = @source(job, pass, 0)
  line = band.line.extended(1e9)
  endless = Source { ..band, line, watts: band.watts * line.length() / band.line.length() }
  @lift(job, pass, point) / job.plate.rise(endless, point, 0.0)
}

// When the arc is struck, and the temperature of the starting point just then.
pub data Start { time: Int, reheat: Reheat?, celsius: F64 }

pub data Step {
  seam: Size,    // The seam's position in the job.
  number: Size,  // The pass's position in its seam.
  pass: Pass,
  ready: Int,  // When the welder is ready for this pass.
  start: Start,
}

// The seconds for which the welder waits or reheats.
pub fn Step.delay(self) -> Int { @start.time - @ready }

pub fn Step.reheat_seconds(self) -> Int { @start.reheat?.seconds else 0 }

pub fn Step.wait(self) -> Int { @delay() - @reheat_seconds() }

pub fn Step.arc_seconds(self) -> Int {
  @pass.seconds.ceil().to_int(0) else panic("a pass takes a finite time")
}

pub fn Step.end(self) -> Int {
  // The arc is out by then, and the rounding costs less than a second.
  claim F64(result - @start.time) == @pass.seconds.ceil()

  @start.time + @arc_seconds()
}

fn Step.effect(self, job: Job, point: Point, time: F64) -> Effect {
  arc = Source {
    tool: :arc,
    line: @pass.line,
    start: F64(@start.time),
    duration: @pass.seconds,
    watts: @pass.watts,
  }

  of_arc = job.plate.effect(arc, point, time)
  reheat = @start.reheat else return of_arc
  of_torch = job.plate.effect(reheat.source(job, @pass, @start.time), point, time)
  Effect {
    rise: of_arc.rise + of_torch.rise,
    fastest_fall: of_arc.fastest_fall + of_torch.fastest_fall,
    slices: of_arc.slices + of_torch.slices,
  }
}

// A point's temperature in °C, and the most K/s by which it can fall, whatever is welded next.
// `slices` is what it cost to work out.
pub data Reading { point: Point, celsius: F64, fastest_fall: F64, slices: Int }

// The temperature can't be down to `limit` in fewer ticks than this.
pub fn Reading.ticks_above(self, limit: F64, ticks_per_second: Int) -> Int {
  (F64(ticks_per_second) * (@celsius - limit) / @fastest_fall).ceil().to_int_clamped(1)
}

// The lowest that this can read within so many seconds.
pub fn Reading.coldest_in(self, seconds: Int) -> Reading {
  Reading { ..self, celsius: @celsius - F64(seconds) * @fastest_fall }
}

// The top face's temperature, with the heat of all these steps.
pub fn reading(job: Job, steps: [Step], point: Point, time: F64) -> Reading {
  claim identical(result.point, point)

  var total = Reading { point, celsius: job.plate.ambient, fastest_fall: 0.0, slices: 0 }
  for step in steps {
    effect = step.effect(job, point, time)
    total.celsius += effect.rise
    total.fastest_fall += effect.fastest_fall
    total.slices += effect.slices
  }

  total
}

// A reading at each of the pass's check points. The first is of its starting point.
pub fn survey(job: Job, steps: [Step], pass: Pass, time: F64) -> List<Reading> {
  claim result.size == pass.check_points().size
  claim every at, point in pass.check_points() {
    identical(result[at].point, point)
      and identical(result[at].celsius, temperature(job, steps, point, time))
  }

  pass.check_points().map(point => reading(job, steps, point, time))
}

pub fn temperature(job: Job, steps: [Step], point: Point, time: F64) -> F64 {
  reading(job, steps, point, time).celsius
}

// A number of seconds before `time` for which the point is sure not to have been above `limit`.
// It's none if the point is above that at `time`.
pub fn seconds_not_above(job: Job, steps: [Step], point: Point, time: F64, limit: F64) -> F64? {
  var celsius = job.plate.ambient, falls = List<(F64, F64)>()
  for step in steps {
    effect = step.effect(job, point, time)
    celsius += effect.rise
    if effect.fastest_fall > 0.0 { falls.push((effect.fastest_fall, time - F64(step.end()))) }
  }

  if celsius > limit { return none }

  // Heat fell faster when it was younger, so the time at its present rates is too long.
  var seconds = min((limit - celsius) / falls.sum(((fall, _)) => fall), time)
  while celsius + falls.sum(((fall, age)) => job.plate.most_lost(fall, age, seconds)) > limit {
    seconds *= 0.7
  }

  seconds
}

// A temperature that the point doesn't exceed between two times, which are after the last step. If
// it were any hotter, it couldn't cool to what it is at `to`.
pub fn temperature_ceiling(job: Job, steps: [Step], point: Point, from: Int, to: Int) -> F64 {
  var total = job.plate.ambient
  for step in steps {
    rise = step.effect(job, point, F64(to)).rise
    if rise > 0.0 {
      total += rise * job.plate.most_shrinkage(F64(from - step.end()), F64(to - from))
    }
  }

  total
}

// A point's temperature as the arc is struck: the heat of every earlier step, and of the pass's own
// reheat.
pub fn Start.temperature_at(self, job: Job, earlier: [Step], pass: Pass, point: Point) -> F64 {
  unaided = temperature(job, earlier, point, F64(@time))
  if @reheat is some(reheat) { unaided + reheat.lift(job, pass, point) } else { unaided }
}

// The start records the starting point's true temperature. That's inside the pass's window, and so
// is every check point's.
pub spec fn is_in_window(job: Job, earlier: [Step], pass: Pass, start: Start) -> Bool {
  opaque

  identical(start.celsius, start.temperature_at(job, earlier, pass, pass.line.from))
    and pass.window.min <= start.celsius <= pass.window.max
    and every point in pass.check_points() {
      pass.window.min <= start.temperature_at(job, earlier, pass, point) <= pass.window.max
    }
}

// The torch can be set to this flame.
pub spec fn is_settable(job: Job, reheat: Reheat) -> Bool {
  opaque

  job.flame_step == 0
    or reheat.percent == 100.0
    or any notch in 1..100 { notch % job.flame_step == 0 and reheat.percent == F64(notch) }
}

pub spec fn has_settable_flame(job: Job, start: Start) -> Bool {
  if start.reheat is some(reheat) { is_settable(job, reheat) }
}

// Neither the torch nor the arc is lit before `ready`.
pub spec fn is_after(start: Start, ready: Int) -> Bool {
  if start.reheat is some(reheat) {
    ready <= start.time - reheat.seconds < start.time
  } else {
    ready <= start.time
  }
}
