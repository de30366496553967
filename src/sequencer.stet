// Chooses the order of the passes.
import ./improver
import ./job { Job }
import ./obstacle { Obstacle }
import ./schedule { Schedule, can_follow, turns }
import ./step { Step }

// A seam whose next pass can't be brought into its window, however long the welder waits.
pub data Stuck { seam: Size, number: Size, obstacle: Obstacle }

pub data Unreachable { seams: List<Stuck> }

// `as_listed` is there to compare with, and is none if that order misses a window.
pub data Plan { schedule: Schedule, as_listed: Schedule? }

// Some steps that keep the rules lead to a dead end, at which these are the seams that are left.
pub spec fn is_dead_end(job: Job, named: [Stuck]) -> Bool {
  any schedule: Schedule {
    identical(schedule.job, job) and names_what_is_left(schedule, named)
  }
}

// Each seam with passes left is named once, and no other is. None can start, even once the plate
// has settled.
spec fn names_what_is_left(schedule: Schedule, named: [Stuck]) -> Bool {
  not named.is_empty()
    and all_are_held_up(schedule, named, schedule.job.longest_delay())
    and every seam in 0..schedule.job.seams.size {
      named.count(stuck => stuck.seam == seam) == times_to_name(schedule, seam)
    }
}

spec fn times_to_name(schedule: Schedule, seam: Size) -> Int {
  if seam < schedule.job.seams.size
      and turns(schedule.steps, seam) < schedule.job.seams[seam].passes.size {
    1
  } else {
    0
  }
}

spec fn all_are_held_up(schedule: Schedule, named: [Stuck], delay: Int) -> Bool {
  every stuck in named {
    stuck.number == turns(schedule.steps, stuck.seam)
      and schedule.is_held_up(stuck.seam, delay, stuck.obstacle)
  }
}

spec fn names_each(named: [Stuck], seams: [Size]) -> Bool {
  named.size == seams.size and every seam: Size {
    named.count(stuck => stuck.seam == seam) == seams.count_of(seam)
  }
}

// The seams that have passes left. Those with the most come first, so that the job doesn't end with
// one seam and nothing to do while it cools.
fn unfinished_seams(schedule: Schedule) -> List<Size> {
  claim if result.is_empty() { schedule.completes(schedule.job) }
  claim every seam: Size { result.count_of(seam) == times_to_name(schedule, seam) }

  var seams = List<Size>()
  for seam in 0..schedule.job.seams.size {
    invariant every other: Size {
      seams.count_of(other) == if other < seam { times_to_name(schedule, other) } else { 0 }
    }

    if schedule.passes_left(seam) > 0 { seams.push(seam) }
  }

  seams.sorted_by(seam => -schedule.passes_left(seam))
}

// Returns the step that starts soonest, and in a tie, that of the first of these seams. It fails if
// none can start within `horizon` seconds.
fn soonest_step(schedule: Schedule, seams: [Size], horizon: Int) -> Step {
  claim if succeeds { can_follow(schedule.job, schedule.steps, result) }
  claim if fails Unreachable { seams: named } {
    all_are_held_up(schedule, named, horizon) and names_each(named, seams)
  }

  var best: Step? = none, stuck = List<Stuck>(), max_delay = horizon
  for at, seam in seams {
    invariant if best is none {
      max_delay == horizon
        and all_are_held_up(schedule, stuck, horizon)
        and names_each(stuck, seams[..at])
    }

    match schedule.offer(seam, max_delay) {
      :step(step) => {
        if step.delay() == 0 { return step }
        max_delay = step.delay() - 1
        best = step
      }
      :blocked(obstacle) => stuck.push(Stuck { seam, number: schedule.welded[seam], obstacle })
    }
  }

  best else fail Unreachable { seams: stuck.sorted_by(each => each.seam) }
}

// Among many seams, one is usually ready at once or soon. Looking a short way ahead first saves
// working out how long all the hot ones would take.
fn next_step(schedule: Schedule, seams: [Size]) -> Step {
  claim if succeeds { can_follow(schedule.job, schedule.steps, result) }
  claim if fails Unreachable { seams: named } {
    all_are_held_up(schedule, named, schedule.job.longest_delay()) and names_each(named, seams)
  }

  longest = schedule.job.longest_delay()
  for horizon in [0, 4, 32] {
    return soonest_step(schedule, seams, min(horizon, longest)) catch Unreachable(_) { continue }
  }

  soonest_step(schedule, seams, longest)
}

fn soonest_first(job: Job) -> Schedule {
  claim if succeeds { result.completes(job) }
  claim if fails Unreachable { seams: named } { is_dead_end(job, named) }

  var schedule = Schedule.new(job)
  loop {
    seams = unfinished_seams(schedule)
    if seams.is_empty() { return schedule }
    schedule.add(next_step(schedule, seams))
  }
}

// Returns the better of two simple orders. It fails only if neither reaches every window.
fn first_schedule(job: Job, as_listed: Schedule?) -> Schedule {
  proved require if as_listed is some(listed) { listed.completes(job) }

  claim if succeeds { result.completes(job) }
  claim if fails Unreachable { seams: named } { is_dead_end(job, named) }
  claim if as_listed is some(listed) { succeeds and result.idle_seconds() <= listed.idle_seconds() }

  listed = as_listed else return soonest_first(job)
  soonest = soonest_first(job) catch Unreachable(_) { return listed }
  if listed.idle_seconds() < soonest.idle_seconds() { listed } else { soonest }
}

// `trials` is how many changes to the order are tried.
pub fn plan(job: Job, trials: Size) -> Plan {
  claim if succeeds { result.schedule.completes(job) }
  claim if succeeds and result.as_listed is some(listed) {
    listed.completes(job)
      and listed.is_as_listed()
      and result.schedule.idle_seconds() <= listed.idle_seconds()
  }

  claim if fails Unreachable { seams: named } { is_dead_end(job, named) }
  claim if fails or result.as_listed is none { improver.listed_order_gets_stuck(job) }

  as_listed = improver.as_listed(job)
  Plan { schedule: improver.improve(first_schedule(job, as_listed), trials), as_listed }
}
