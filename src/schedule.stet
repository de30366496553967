// A job's steps so far. Only this module can add one, so the rules hold whoever picks the order.
import ./job { Job }
import ./readiness { Obstacle }
import ./step { Step }

pub type Schedule {
  pub readonly job: Job,
  pub readonly steps: List<Step>,
  pub readonly welded: List<Size>,  // How many of each seam's passes are in `steps`.
}

pub type Offer = step(Step) | blocked(Obstacle)

pub fn Schedule.new(job: Job) -> Schedule {
  Schedule { job: copy job, steps: [], welded: List.filled(job.seams.size, 0) }
}

pub fn Schedule.passes_left(self, seam: Size) -> Int {
  @job.seams[seam].passes.size - @welded[seam]
}

// When the welder is ready for another pass.
pub fn Schedule.ready(self) -> Int {
  if @steps.last() is some(last) { last.end() + @job.changeover } else { 0 }
}

// Returns the earliest step for this seam's next pass, if it can start within `max_delay` seconds.
pub fn Schedule.offer(self, seam: Size, max_delay: Int) -> Offer {
  require seam < @job.seams.size and @passes_left(seam) > 0

  number = @welded[seam]
  pass = @job.seams[seam].passes[number]
  ready = @ready()
  match readiness.earliest(@job, @steps, pass, ready, max_delay) {
    :ready(start) => :step(Step { seam, number, pass, ready, start })
    :blocked(obstacle) => :blocked(obstacle)
  }
}

// The step has to be one that `offer` gave for the schedule as it is now.
pub fn Schedule.add(edit self, step: Step) {
  @steps.push(step)
  @welded[step.seam] += 1
}

// The schedule as it was when it had `count` steps.
pub fn Schedule.first_steps(self, count: Size) -> Schedule {
  var earlier = Schedule.new(@job)
  for step in @steps[..count] { earlier.add(step) }
  earlier
}

// The seconds that the welder spends on anything but passes and changeovers.
pub fn Schedule.idle_seconds(self) -> Int { @steps.sum(step => step.delay()) }
