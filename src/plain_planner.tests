// A slow, plain version of the two simple orders. It tries every second and every flame, and shares
// only the temperatures with the real one.
import ./job { Job, Pass }
import ./step { Reheat, Start, Step, temperature }

// The torch is only used on a seam that's too cold, for the fewest seconds that are enough. Its
// flame is full unless that overshoots, and is then the lowest that's enough.
fn start_at(job: Job, steps: [Step], pass: Pass, time: Int, full_lifts: [F64]) -> Start? {
  (low, high) = (pass.window.min, pass.window.max)
  unaided = temperature(job, steps, pass.line.from, F64(time))
  if unaided > high { return none }
  if unaided >= low { return Start { time, reheat: none, celsius: unaided } }

  seconds = try full_lifts.find_where(lift => unaided + lift >= low)
  lowest = if unaided + full_lifts[seconds] <= high { 100 } else { 1 }
  for percent in lowest..=100 {
    reheat = Reheat { seconds, percent: F64(percent) }
    celsius = unaided + reheat.lift(job, pass)
    if low <= celsius <= high { return Start { time, reheat, celsius } }
  }

  none
}

// The steps so far, for a welder who gives up on a pass after `patience` seconds.
pub data Attempt { job: Job, patience: Int, steps: List<Step> = [] }

// The seams that have passes left, each with the position of the next one.
pub fn Attempt.unfinished(self) -> List<(Size, Size)> {
  var left = List<(Size, Size)>()
  for at, seam in @job.seams {
    welded = @steps.count(step => step.seam == at)
    if welded < seam.passes.size { left.push((at, welded)) }
  }

  left
}

fn Attempt.next_step(self, seam: Size, number: Size) -> Step? {
  pass = @job.seams[seam].passes[number]
  ready = @steps.last().map(last => last.end() + @job.changeover) else 0
  var full_lifts = List<F64>()
  for delay in 0..=@patience {
    full_lifts.push(Reheat { seconds: delay }.lift(@job, pass))
    start = start_at(@job, @steps, pass, ready + delay, full_lifts) else continue
    return Step { seam, number, pass, ready, start }
  }

  none
}

// Welds the seams as listed, and stops at a pass that can't start.
pub fn as_listed(job: Job, patience: Int) -> Attempt {
  var attempt = Attempt { job, patience }
  while attempt.unfinished().first() is some((seam, number)) {
    attempt.steps.push(attempt.next_step(seam, number) else break)
  }

  attempt
}

// Keeps taking the seam that can start soonest, or in a tie, the one with the most passes left.
pub fn next_ready(job: Job, patience: Int) -> Attempt {
  var attempt = Attempt { job, patience }
  loop {
    offers = attempt.unfinished().filter_map(((seam, number)) => attempt.next_step(seam, number))
    step = offers.min_by(offer => {
      (offer.start.time, offer.number - job.seams[offer.seam].passes.size)
    }) else return attempt

    attempt.steps.push(step)
  }
}
