// Chooses the order of the passes.
import ./improver
import ./job { Job }
import ./readiness { Obstacle }
import ./schedule { Schedule, can_follow }
import ./step { Step }

// A seam whose next pass can't be brought into its window, however long the welder waits.
pub data Stuck { seam: Size, number: Size, obstacle: Obstacle }

pub data Unreachable { seams: List<Stuck> }

// `as_listed` is there to compare with, and is none if that order misses a window.
pub data Plan { schedule: Schedule, as_listed: Schedule? }

// The seams that have passes left. Those with the most come first, so that the job doesn't end with
// one seam and nothing to do while it cools.
fn unfinished_seams(schedule: Schedule) -> List<Size> {
  claim if result.is_empty() { schedule.completes(schedule.job) }

  var seams = List<Size>()
  for seam in 0..schedule.job.seams.size {
    if schedule.passes_left(seam) > 0 { seams.push(seam) }
  }

  seams.sorted_by(seam => -schedule.passes_left(seam))
}

// Returns the step that starts soonest, and in a tie, that of the first of these seams. It fails if
// none can start within `horizon` seconds.
fn soonest_step(schedule: Schedule, seams: [Size], horizon: Int) -> Step {
  claim if succeeds { can_follow(schedule.job, schedule.steps, result) }

  var best: Step? = none, stuck = List<Stuck>(), max_delay = horizon
  for seam in seams {
    match schedule.offer(seam, max_delay) {
      :step(step) => {
        if step.delay() == 0 { return step }
        max_delay = step.delay() - 1
        best = step
      }
      :blocked(obstacle) => stuck.push(Stuck { seam, number: schedule.welded[seam], obstacle })
    }
  }

  best else fail Unreachable { seams: stuck.sorted_by(each => each.seam) }
}

// Among many seams, one is usually ready at once or soon. Looking a short way ahead first saves
// working out how long all the hot ones would take.
fn next_step(schedule: Schedule, seams: [Size]) -> Step {
  claim if succeeds { can_follow(schedule.job, schedule.steps, result) }

  longest = schedule.job.longest_delay()
  for horizon in [0, 4, 32] {
    return soonest_step(schedule, seams, min(horizon, longest)) catch Unreachable(_) { continue }
  }

  soonest_step(schedule, seams, longest)
}

fn soonest_first(job: Job) -> Schedule {
  claim if succeeds { result.completes(job) }

  var schedule = Schedule.new(job)
  loop {
    seams = unfinished_seams(schedule)
    if seams.is_empty() { return schedule }
    schedule.add(next_step(schedule, seams))
  }
}

// Returns the better of two simple orders. It fails only if neither reaches every window.
fn first_schedule(job: Job, as_listed: Schedule?) -> Schedule {
  proved require if as_listed is some(listed) { listed.completes(job) }

  claim if succeeds { result.completes(job) }
  claim if as_listed is some(listed) { succeeds and result.idle_seconds() <= listed.idle_seconds() }

  listed = as_listed else return soonest_first(job)
  soonest = soonest_first(job) catch Unreachable(_) { return listed }
  if listed.idle_seconds() < soonest.idle_seconds() { listed } else { soonest }
}

// `trials` is how many changes to the order are tried.
pub fn plan(job: Job, trials: Size) -> Plan {
  claim if succeeds { result.schedule.completes(job) }
  claim if succeeds and result.as_listed is some(listed) {
    listed.completes(job)
      and listed.is_as_listed()
      and result.schedule.idle_seconds() <= listed.idle_seconds()
  }

  claim if fails or result.as_listed is none { improver.listed_order_gets_stuck(job) }

  as_listed = improver.as_listed(job)
  Plan { schedule: improver.improve(first_schedule(job, as_listed), trials), as_listed }
}
