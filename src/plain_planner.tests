// A slow, plain version of the two simple orders. It tries every second and every flame, and shares
// only the temperatures with the real one.
import ./geometry { Line, Point }
import ./job { FlameStep, Job, Pass, Window }
import ./step { Reheat, Start, Step, temperature }

pub fn check_points(pass: Pass) -> List<Point> {
  Line { from, to } = pass.line
  if pass.spacing == 0.0 { return [from] }

  var parts = 1
  while pass.line.length() / F64(parts) > pass.spacing + 0.001 { parts += 1 }
  List.filled_by(parts + 1, cut => {
    done = F64(cut) / F64(parts)
    Point { x: (1.0 - done) * from.x + done * to.x, y: (1.0 - done) * from.y + done * to.y }
  })
}

// What so many seconds of full flame add to each check point.
pub fn full_lifts(job: Job, pass: Pass, seconds: Int) -> List<F64> {
  check_points(pass).map(point => Reheat { seconds }.lift(job, pass, point))
}

// The coldest and the hottest of these temperatures, with a percentage of their lifts added.
pub fn extremes(unaided: [F64], lifts: [F64], percent: F64) -> (F64, F64) {
  var coldest = F64.infinity(), hottest = -F64.infinity()
  for at, celsius in unaided {
    coldest = min(coldest, celsius + lifts[at] * (percent / 100.0))
    hottest = max(hottest, celsius + lifts[at] * (percent / 100.0))
  }

  (coldest, hottest)
}

// The step's multiples below 100, and the full flame.
pub fn notches(flame_step: FlameStep) -> List<F64> {
  var percents = List<F64>()
  for percent in 1..=100 {
    if percent % flame_step == 0 or percent == 100 { percents.push(F64(percent)) }
  }

  percents
}

// The flames that may be used, best first: a full one, and then the lowest that's enough with no
// decimals, one, two and three. With a flame step, they're a full one and the lowest notch that's
// enough.
pub fn flames(unaided: [F64], lifts: [F64], low: F64, flame_step: FlameStep) -> List<F64> {
  if flame_step > 0 {
    lowest = notches(flame_step).first_where(notch => extremes(unaided, lifts, notch).0 >= low)
    return [100.0, lowest else panic("the full flame is enough")]
  }

  var thousandths = 100_000, percents: List<F64> = [100.0]
  for notch in [1000, 100, 10, 1] {
    while thousandths > notch
        and extremes(unaided, lifts, F64(thousandths - notch) / 1000.0).0 >= low {
      thousandths -= notch
    }

    percents.push(F64(thousandths) / 1000.0)
  }

  percents
}

// The reheat that puts all these temperatures in the window, if there is one. It lasts the fewest
// seconds that are enough, which may be 0. `lifts` has a row for each number that there's time for.
pub fn reheat_for(
  unaided: [F64],
  lifts: [List<F64>],
  window: Window,
  flame_step: FlameStep,
) -> Reheat? {
  if unaided.any(celsius => celsius > window.max) { return none }

  seconds = try lifts.find_where(row => extremes(unaided, row, 100.0).0 >= window.min)
  percents = flames(unaided, lifts[seconds], window.min, flame_step)
  percent =
    try percents.first_where(flame => extremes(unaided, lifts[seconds], flame).1 <= window.max)
  Reheat { seconds, percent }
}

fn start_at(job: Job, steps: [Step], pass: Pass, time: Int, lifts: [List<F64>]) -> Start? {
  unaided = check_points(pass).map(point => temperature(job, steps, point, F64(time)))
  reheat = try reheat_for(unaided, lifts, pass.window, job.flame_step)
  if reheat.seconds == 0 { return Start { time, reheat: none, celsius: unaided[0] } }

  Start { time, reheat, celsius: unaided[0] + reheat.lift(job, pass, pass.line.from) }
}

// The steps so far, for a welder who gives up on a pass after `patience` seconds.
pub data Attempt { job: Job, patience: Int, steps: List<Step> = [] }

// The seams that have passes left, each with the position of the next one.
pub fn Attempt.unfinished(self) -> List<(Size, Size)> {
  var left = List<(Size, Size)>()
  for at, seam in @job.seams {
    welded = @steps.count(step => step.seam == at)
    if welded < seam.passes.size { left.push((at, welded)) }
  }

  left
}

fn Attempt.ready(self) -> Int {
  @steps.last().map(last => last.end() + @job.changeover) else 0
}

// Whether this pass could start when the welder gives up on it, if the torch had no notches.
pub fn Attempt.lacks_only_a_notch(self, seam: Size, number: Size) -> Bool {
  (job, pass) = (Job { ..@job, flame_step: 0 }, @job.seams[seam].passes[number])
  lifts = List.filled_by(@patience + 1, seconds => full_lifts(job, pass, seconds))
  start_at(job, @steps, pass, @ready() + @patience, lifts) is not none
}

fn Attempt.next_step(self, seam: Size, number: Size) -> Step? {
  pass = @job.seams[seam].passes[number]
  ready = @ready()
  var lifts = List<List<F64>>()
  for delay in 0..=@patience {
    lifts.push(full_lifts(@job, pass, delay))
    start = start_at(@job, @steps, pass, ready + delay, lifts) else continue
    return Step { seam, number, pass, ready, start }
  }

  none
}

// Welds the seams as listed, and stops at a pass that can't start.
pub fn as_listed(job: Job, patience: Int) -> Attempt {
  var attempt = Attempt { job, patience }
  while attempt.unfinished().first() is some((seam, number)) {
    attempt.steps.push(attempt.next_step(seam, number) else break)
  }

  attempt
}

// Keeps taking the seam that can start soonest, or in a tie, the one with the most passes left.
pub fn next_ready(job: Job, patience: Int) -> Attempt {
  var attempt = Attempt { job, patience }
  loop {
    offers = attempt.unfinished().filter_map(((seam, number)) => attempt.next_step(seam, number))
    step = offers.min_by(offer => {
      (offer.start.time, offer.number - job.seams[offer.seam].passes.size)
    }) else return attempt

    attempt.steps.push(step)
  }
}
