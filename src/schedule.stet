// A job's steps so far. Only this module can add one, so the rules hold whoever picks the order.
import ./budget { Budget }
import ./job { Job }
import ./look { Candidate }
import ./obstacle { Obstacle, is_blocked, is_prompt, is_unready }
import ./readiness
import ./step { Step, has_settable_flame, is_after, is_in_window }

pub type Schedule {
  pub readonly job: Job,
  pub readonly steps: List<Step>,
  pub readonly welded: List<Size>,  // How many of each seam's passes are in `steps`.
}
  claim @welded.size == @job.seams.size
  claim every seam, count in @welded {
    count == turns(@steps, seam) and count <= @job.seams[seam].passes.size
  }
  claim every at, step in @steps { can_follow(@job, @steps[..at], step) }

// How many of these steps are on this seam.
pub spec fn turns(steps: [Step], seam: Int) -> Int { steps.count(step => step.seam == seam) }

// The rules for one step, given those before it.
pub spec fn can_follow(job: Job, earlier: [Step], step: Step) -> Bool {
  is_next_pass(job, earlier, step)
    and is_in_window(job, earlier, step.pass, step.start)
    and has_settable_flame(job, step.start)
    and is_after(step.start, step.ready)
    and is_prompt(job, earlier, step.pass, step.ready, step.start)
    and step.ready == if earlier.last() is some(last) { last.end() + job.changeover } else { 0 }
}

spec fn is_next_pass(job: Job, earlier: [Step], step: Step) -> Bool {
  step.seam < job.seams.size
    and step.number == turns(earlier, step.seam)
    and step.number < job.seams[step.seam].passes.size
    and identical(step.pass, job.seams[step.seam].passes[step.number])
}

// Each seam has as many steps as it has passes.
pub spec fn Schedule.completes(self, job: Job) -> Bool {
  identical(@job, job) and every at, seam in job.seams { turns(@steps, at) == seam.passes.size }
}

// Each seam is finished before the next one in the job is begun.
pub spec fn Schedule.is_as_listed(self) -> Bool {
  every at, step in @steps { has_finished_before(@job, @steps[..at], step.seam) }
}

// These steps have all the passes of the seams that are listed before this one.
pub spec fn has_finished_before(job: Job, steps: [Step], seam: Int) -> Bool {
  every at, other in job.seams {
    if at < seam { turns(steps, at) == other.passes.size }
  }
}

// This seam's next pass can't start when the welder is ready, and the obstacle is in its way
// `delay` seconds later.
pub spec fn Schedule.is_held_up(self, seam: Size, delay: Int, obstacle: Obstacle) -> Bool {
  opaque

  if seam >= @job.seams.size or @welded[seam] >= @job.seams[seam].passes.size { return false }

  pass = @job.seams[seam].passes[@welded[seam]]
  is_unready(@job, @steps, pass, @ready(), 0)
    and is_blocked(@job, @steps, pass, @ready(), delay, obstacle)
}

pub type Offer = step(Step) | blocked(Obstacle)

pub fn Schedule.new(job: Job) -> Schedule {
  claim identical(result.job, job) and result.steps.is_empty()

  Schedule { job: copy job, steps: [], welded: List.filled(job.seams.size, 0) }
}

pub fn Schedule.passes_left(self, seam: Size) -> Int {
  @job.seams[seam].passes.size - @welded[seam]
}

// The seam of each step.
pub fn Schedule.order(self) -> List<Size> { @steps.map(step => step.seam) }

// When the welder is ready for another pass.
pub fn Schedule.ready(self) -> Int {
  if @steps.last() is some(last) { last.end() + @job.changeover } else { 0 }
}

// This seam's next pass, as one to follow the steps so far.
pub fn Schedule.candidate(self, seam: Size) -> Candidate {
  pass = @job.seams[seam].passes[@welded[seam]]
  Candidate { job: @job, earlier: @steps, pass, ready: @ready() }
}

// Returns the earliest step for this seam's next pass, if it can start within `max_delay` seconds.
pub fn Schedule.offer(self, seam: Size, max_delay: Int, edit budget: Budget) -> Offer {
  require seam < @job.seams.size and @passes_left(seam) > 0

  claim if result is :step(step) { step.seam == seam and can_follow(@job, @steps, step) }
  claim if result is :blocked(obstacle) { @is_held_up(seam, max_delay, obstacle) }

  candidate = @candidate(seam)
  Candidate { pass, ready, .. } = candidate
  match readiness.earliest(candidate, max_delay, edit budget) {
    :ready(start) => :step(Step { seam, number: @welded[seam], pass, ready, start })
    :blocked(obstacle) => :blocked(obstacle)
  }
}

pub fn Schedule.add(edit self, step: Step) {
  proved require can_follow(@job, @steps, step)

  claim identical(@job, old @job) and identical(@steps, old @steps + [step])

  @steps.push(step)
  @welded[step.seam] += 1
}

// The schedule as it was when it had `count` steps.
pub fn Schedule.first_steps(self, count: Size) -> Schedule {
  require count <= @steps.size

  claim identical(result.job, @job) and identical(result.steps, @steps[..count])

  var earlier = Schedule.new(@job)
  for step in @steps[..count] { earlier.add(step) }
  earlier
}

// The seconds that the welder spends on anything but passes and changeovers.
pub fn Schedule.idle_seconds(self) -> Int { @steps.sum(step => step.delay()) }

// The next two state the harm directly: no pass is welded twice or out of turn, and none is missed.
pub proof fn later_steps_have_later_passes(schedule: Schedule, first: Size, second: Size) {
  require first < second < schedule.steps.size
  require schedule.steps[first].seam == schedule.steps[second].seam

  claim schedule.steps[first].number < schedule.steps[second].number

  prove schedule.steps[second].number == turns(schedule.steps[..second], schedule.steps[first].seam)
}

pub proof fn no_pass_is_missed(schedule: Schedule, job: Job, seam: Size, number: Size) {
  require schedule.completes(job)
  require seam < job.seams.size and number < job.seams[seam].passes.size

  claim any step in schedule.steps { step.seam == seam and step.number == number }

  is_among_first(schedule, schedule.steps.size, seam, number)
}

proof fn is_among_first(schedule: Schedule, count: Size, seam: Size, number: Size) {
  require count <= schedule.steps.size and number < turns(schedule.steps[..count], seam)

  claim any step in schedule.steps { step.seam == seam and step.number == number }

  if number < turns(schedule.steps[..count - 1], seam) {
    is_among_first(schedule, count - 1, seam, number)
  }
}
