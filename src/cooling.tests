import math { pi, tau }
import ./fixtures { is_within, job_of, level_line, plan_of, short_pass, steel }
import ./geometry { Line }
import ./heat { Plate }
import ./job { Pass }
import ./plain_planner
import ./sketches { Cell, Drawing, Few }
import ./step { Start, temperature }

fn steps_of(job: Job) -> List<Step> { plan_of(job, trials: 0).schedule.steps }

fn first_t85(job: Job) -> F64 {
  steps = steps_of(job)
  t85(job, steps, steps[0]) else panic("the pass melts steel")
}

// Rosenthal's formulas describe a long, fast pass on a plate that loses next to nothing to the air.
fn long_pass_on(thickness: F64) -> Job {
  plate = Plate { ..steel(thickness), surface_loss: 1e-9 }
  Job { ..job_of(["a,0,0,1000,0,1,900,2,0,250"]), plate }
}

test "t8/5 agrees with Rosenthal's formulas for thick and thin plates" {
  thick = 2000.0 / (tau * 0.041) * (1.0 / 480.0 - 1.0 / 780.0)
  expect is_within(0.01, first_t85(long_pass_on(100.0)), thick)

  thin = (2000.0 / 6.0).powi(2) / (4.0 * pi * 0.041 * 0.0045) * (480.0.powi(-2) - 780.0.powi(-2))
  expect is_within(0.02, first_t85(long_pass_on(6.0)), thin)
}

test "a later pass nearby slows the cooling" {
  first = "a,0,0,100,0,1,300,3,0,1000"
  expect first_t85(job_of([first, "b,40,25,140,25,1,300,3,0,1000"]))
    > 1.2 * first_t85(job_of([first]))
}

test "a pass that never reaches 800 °C has no t8/5" {
  job = job_of(["a,0,0,100,0,1,600,0.05,0,250"])
  steps = steps_of(job)
  expect t85(job, steps, steps[0]) is none
}

test "the time to cool is what a second pass would have to wait" {
  job = Job { ..job_of(["a,0,0,100,0,2,240,1.5,0,100"]), changeover: 0 }
  steps = steps_of(job)
  expect steps[1].wait() > 0 and seconds_to_window(job, steps[..1]) == steps[1].wait()
}

test "a seam never cools all the way to the air's temperature" {
  job = job_of(["a,0,0,100,0,1,240,1.5,0,20"])
  expect seconds_to_window(job, steps_of(job)) is none
}

test "t8/5 ends at the first fall to 500 °C, even if the next pass comes by just afterwards" {
  // Alone it takes 15.07 s, and the second pass's heat is only beginning to arrive by then.
  job = job_of(["a,110,40,160,40,1,240,2,0,260", "b,100,20,200,20,1,240,1,0,275"])
  expect first_t85(job) == 15.26
}

test "the search finds every dip in a pass's cooling" (drawing: Drawing, position: u8) {
  job = drawing.job()
  steps = steps_of(job)
  if steps.is_empty() { return }

  middle = middle_of(job, steps, steps[Int(position) % steps.size])
  samples = List.filled_by(400, at => middle.at(50 * at).celsius)
  for at in 2..samples.size - 1 {
    if samples[at - 1] > samples[at] and (samples[at] < samples[at + 1] or at % 100 == 0) {
      limit = samples[at]
      tick = middle.first_down_to(limit, 50, 1_000_000) else panic("it gets down to the limit")
      expect middle.at(tick).celsius <= limit
      expect samples[1..tick.ceil_div(50)].all(celsius => celsius > limit)
    }
  }
}

test "the search back finds every hump in a pass's cooling" (drawing: Drawing, position: u8) {
  job = drawing.job()
  steps = steps_of(job)
  if steps.is_empty() { return }

  middle = middle_of(job, steps, steps[Int(position) % steps.size])
  samples = List.filled_by(400, at => middle.at(50 * at).celsius)
  for at in 1..samples.size - 1 {
    limit = samples[at] - 1e-6
    if samples[at + 1] <= limit and (samples[at - 1] < samples[at] or at % 100 == 0) {
      last = samples.find_last_where(celsius => celsius <= limit) else panic("the next one is")
      tick = middle.last_down_to(limit, 0, 50 * last)
      expect middle.at(tick - 1).celsius > limit and middle.at(tick).celsius <= limit
      expect samples[tick.ceil_div(50)..last + 1].all(celsius => celsius <= limit)
    }
  }
}

// The middle of the first pass, so many hundredths of a second after its arc was there.
fn first_middle(job: Job, steps: [Step], tick: Int) -> F64 {
  pass = steps[0].pass
  temperature(job, steps, pass.line.middle(), pass.seconds / 2.0 + F64(tick) / 100.0)
}

// The first pass's t8/5 as README.md words it, from a look at every hundredth of a second.
fn plain_t85(job: Job, steps: [Step]) -> F64? {
  var tick = 0
  while first_middle(job, steps[..1], tick + 1) > first_middle(job, steps[..1], tick) { tick += 1 }
  if first_middle(job, steps[..1], tick) < 800.0 { return none }

  var ticks_counted = 0
  loop {
    celsius = first_middle(job, steps, tick)
    if celsius <= 500.0 { return F64(ticks_counted) / 100.0 }
    ticks_counted = if celsius > 800.0 { 0 } else { ticks_counted + 1 }
    tick += 1
  }
}

fn bare_plate(thickness: F64) -> Job {
  Job { plate: steel(thickness), seams: [], changeover: 0, torch_watts: 0.0 }
}

fn step_at(time: Int, line: Line, seconds: F64, watts: F64) -> Step {
  pass = Pass { ..short_pass(0.0, 0.0, 1500.0), line, seconds, watts }
  Step { seam: 0, number: 0, pass, ready: time, start: Start { time, reheat: none, celsius: 20.0 } }
}

// A drawn heat input would seldom just graze 800 °C, so it's chosen to lift the middle this far.
table Lift    | celsius: F64 {
  just_over   | 800.001
  just_under  | 799.999
  well_over   | 1500.0
  little_over | 803.0
  well_under  | 780.0
}

// A short pass towards the first one's middle, which is at the origin.
data Visit { cooled: Cell, seconds: Few, short_by: Cell, lift: Lift }

type Visits = List<Visit> where 1 <= it.size <= 3

fn Visit.step(self, job: Job, earlier: [Step]) -> Step {
  middle = earlier[0].pass.line.middle()
  var time = earlier[earlier.size - 1].end() + 3
  while temperature(job, earlier, middle, F64(time)) > [750.0, 650.0, 560.0, 505.0][@cooled] {
    time += 1
  }

  to = Point { x: 0.0, y: 2.0 * F64(@short_by) }
  line = Line { from: Point { x: 0.0, y: to.y + 12.0 }, to }
  with_one_watt = step_at(time, line, F64(@seconds), 1.0)
  watts_by_moment = List.filled_by(60, tenth => {
    moment = F64(time) + F64(tenth + 1) / 10.0
    (@lift.celsius - temperature(job, earlier, middle, moment))
      / (temperature(job, [with_one_watt], middle, moment) - job.plate.ambient)
  })

  step_at(time, line, F64(@seconds), watts_by_moment.min() else panic("there are 60"))
}

test "t8/5 agrees with a look at every tick, however often and little the middle is lifted" (
  visits: Visits,
  thickness: Few,
  length: Few,
) {
  job = bare_plate([4.0, 6.0, 9.0][thickness - 1])
  half = 10.0 * F64(length)
  line = Line { from: Point { x: -half, y: 0.0 }, to: Point { x: half, y: 0.0 } }
  var steps: List<Step> = [step_at(0, line, 2.0 * F64(length), 2200.0 * job.plate.thickness)]
  for visit in visits { steps.push(visit.step(job, steps)) }

  expect t85(job, steps, steps[0]) == plain_t85(job, steps)
}

test "a later pass never decides whether an earlier one has a t8/5" (
  length: Few,
  seconds: Few,
  power: Cell,
  gap: Cell,
  changeover: Cell,
) {
  job = bare_plate(6.0)
  watts = [10.0, 200.0, 600.0, 3000.0][power]
  tack = step_at(0, level_line(0.0, F64(length)), F64(seconds), watts)
  steps = [tack, step_at(seconds + changeover, level_line(2.0 * F64(gap), 20.0), 4.0, 10_000.0)]
  expect (t85(job, steps, tack) is none) == (t85(job, [tack], tack) is none)
  expect t85(job, steps, tack) == plain_t85(job, steps)
}

test "a checked pass has cooled at the first second when all its points have, together" (
  drawing: Drawing,
) {
  job = drawing.job()
  var steps = steps_of(job)
  if steps.is_empty() { return }

  last = steps.size - 1
  steps[last].pass.spacing = 45.0
  points = plain_planner.check_points(steps[last].pass)
  hottest = List.filled_by(300, seconds => {
    time = F64(steps[last].end() + seconds)
    points.map(point => temperature(job, steps, point, time)).max() else panic("it has points")
  })

  for seconds in [0, 3, 40, 299] {
    limit = hottest[seconds] + 1e-6
    steps[last].pass.window.max = limit
    expect seconds_to_window(job, steps) == hottest.find_where(celsius => celsius <= limit)
  }
}
