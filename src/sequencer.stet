// Chooses the order of the passes.
import ./budget { Budget }
import ./effort { Effort }
import ./improver
import ./job { Job }
import ./listed_order
import ./obstacle { Obstacle }
import ./readiness
import ./schedule { Schedule, can_follow, turns }
import ./step { Step }

// A seam whose next pass can't be brought into its window, however long the welder waits.
pub data Stuck { seam: Size, number: Size, obstacle: Obstacle }

// If there are untried orders, one of them might get further.
pub data Unreachable { seams: List<Stuck>, has_untried_orders: Bool }

// An order that can go no further, and the seams that it's left with.
data DeadEnd { schedule: Schedule, seams: List<Stuck> }

// None of these seams can start in the time that was allowed.
data HeldUp { seams: List<Stuck> }

// `as_listed` is there to compare with, and is none if that order misses a window.
pub data Plan { schedule: Schedule, as_listed: Schedule? }

// Some steps that keep the rules lead to a dead end, at which these are the seams that are left.
pub spec fn is_dead_end(job: Job, named: [Stuck]) -> Bool {
  any schedule: Schedule {
    identical(schedule.job, job) and names_what_is_left(schedule, named)
  }
}

// Each seam with passes left is named once, and no other is. None can start, even once the plate
// has settled.
spec fn names_what_is_left(schedule: Schedule, named: [Stuck]) -> Bool {
  not named.is_empty()
    and all_are_held_up(schedule, named, schedule.job.longest_delay())
    and every seam in 0..schedule.job.seams.size {
      named.count(stuck => stuck.seam == seam) == times_to_name(schedule, seam)
    }
}

spec fn times_to_name(schedule: Schedule, seam: Size) -> Int {
  if seam < schedule.job.seams.size
      and turns(schedule.steps, seam) < schedule.job.seams[seam].passes.size {
    1
  } else {
    0
  }
}

spec fn all_are_held_up(schedule: Schedule, named: [Stuck], delay: Int) -> Bool {
  every stuck in named {
    stuck.number == turns(schedule.steps, stuck.seam)
      and schedule.is_held_up(stuck.seam, delay, stuck.obstacle)
  }
}

spec fn names_each(named: [Stuck], seams: [Size]) -> Bool {
  named.size == seams.size and every seam: Size {
    named.count(stuck => stuck.seam == seam) == seams.count_of(seam)
  }
}

// The seams that have passes left. Those with the most come first, so that the job doesn't end with
// one seam and nothing to do while it cools.
fn unfinished_seams(schedule: Schedule) -> List<Size> {
  claim if result.is_empty() { schedule.completes(schedule.job) }
  claim every seam: Size { result.count_of(seam) == times_to_name(schedule, seam) }

  var seams = List<Size>()
  for seam in 0..schedule.job.seams.size {
    invariant every other: Size {
      seams.count_of(other) == if other < seam { times_to_name(schedule, other) } else { 0 }
    }

    if schedule.passes_left(seam) > 0 { seams.push(seam) }
  }

  seams.sorted_by(seam => -schedule.passes_left(seam))
}

// Returns the step that starts soonest, and in a tie, that of the first of these seams. It fails if
// none can start within `horizon` seconds.
fn soonest_step(schedule: Schedule, seams: [Size], horizon: Int, edit budget: Budget) -> Step {
  claim if succeeds { can_follow(schedule.job, schedule.steps, result) }
  claim if fails HeldUp { seams: named } {
    all_are_held_up(schedule, named, horizon) and names_each(named, seams)
  }

  var best: Step? = none, stuck = List<Stuck>(), max_delay = horizon
  for at, seam in seams {
    invariant if best is none {
      max_delay == horizon
        and all_are_held_up(schedule, stuck, horizon)
        and names_each(stuck, seams[..at])
    }

    match schedule.offer(seam, max_delay, edit budget) {
      :step(step) => {
        if step.delay() == 0 { return step }
        max_delay = step.delay() - 1
        best = step
      }
      :blocked(obstacle) => stuck.push(Stuck { seam, number: schedule.welded[seam], obstacle })
    }
  }

  prove if best is none { all_are_held_up(schedule, stuck, horizon) }
  prove if best is none {
    all_are_held_up(schedule, stuck.sorted_by(each => each.seam), horizon)
  }

  best else fail HeldUp { seams: stuck.sorted_by(each => each.seam) }
}

// Finds the same step as `soonest_step`, with far fewer looks at the seams that come later.
fn raced_step(schedule: Schedule, seams: [Size], edit budget: Budget) -> Step? {
  claim if result is some(step) { can_follow(schedule.job, schedule.steps, step) }

  candidates = seams.map(seam => schedule.candidate(seam))

  // A race tries other seconds of a window that's only hit by luck, and so could change the answer
  // for a job with no checked pass.
  if not candidates.any(candidate => candidate.pass.is_checked()) { return none }

  (at, delay) = try readiness.race(candidates, schedule.job.longest_delay(), edit budget)
  :step(step) = schedule.offer(seams[at], delay, edit budget) else panic("the winner can start")
  step
}

// Among many seams, one is usually ready at once or soon. Looking a short way ahead first saves
// working out how long all the hot ones would take.
fn next_step(schedule: Schedule, seams: [Size], edit budget: Budget) -> Step {
  claim if succeeds { can_follow(schedule.job, schedule.steps, result) }
  claim if fails HeldUp { seams: named } {
    all_are_held_up(schedule, named, schedule.job.longest_delay()) and names_each(named, seams)
  }

  if raced_step(schedule, seams, edit budget) is some(step) { return step }

  longest = schedule.job.longest_delay()
  for horizon in [0, 4, 32] {
    return soonest_step(schedule, seams, min(horizon, longest), edit budget) catch HeldUp(_) {
      continue
    }
  }

  soonest_step(schedule, seams, longest, edit budget)
}

// Carries on from these steps, and always takes the seam that can start soonest.
fn soonest_first(take schedule: Schedule, edit budget: Budget) -> Schedule {
  claim if succeeds { result.completes(old schedule.job) }
  claim if fails DeadEnd(dead_end) { dead_end.is_in(old schedule.job) }

  loop {
    seams = unfinished_seams(schedule)
    if seams.is_empty() { return schedule }

    step = next_step(schedule, seams, edit budget) catch held_up {
      fail DeadEnd { schedule, seams: held_up.seams }
    }

    schedule.add(step)
  }
}

spec fn DeadEnd.is_in(self, job: Job) -> Bool {
  identical(@schedule.job, job) and names_what_is_left(@schedule, @seams)
}

// No order gets further if all that's left are windows below the air's temperature.
fn DeadEnd.is_hopeless(self) -> Bool {
  job = @schedule.job
  @seams.all(stuck => job.seams[stuck.seam].passes[stuck.number].window.max < job.plate.ambient)
}

// A way to leave an order: keep this many of its steps, and then take another seam.
data Fork { kept: Size, seam: Size }

// The ways to leave this order that keep at least `min_kept` steps. The likeliest come last: those
// that give a stuck seam an earlier turn, and then those that keep the most.
fn DeadEnd.forks(self, min_kept: Size) -> List<Fork> {
  var forks = List<Fork>(), left = @schedule.job.seams.map(seam => seam.passes.size)
  for kept, step in @schedule.steps {
    for seam, passes in left {
      if kept >= min_kept and passes > 0 and seam != step.seam { forks.push(Fork { kept, seam }) }
    }

    left[step.seam] -= 1
  }

  forks.sorted_by(fork => @schedule.passes_left(fork.seam) > 0)
}

// A dead end, and the ways to leave it that haven't been tried.
data Lead { dead_end: DeadEnd, forks: List<Fork> }

// Looks for an order that reaches every window, by backing out of the dead ends that got furthest.
// No order is tried twice, so with enough trials none is missed.
fn way_around(first: DeadEnd, trials: Size, edit budget: Budget) -> Schedule {
  proved require first.is_in(first.schedule.job)

  claim if succeeds { result.completes(first.schedule.job) }
  claim if fails Unreachable { seams: named, .. } { is_dead_end(first.schedule.job, named) }

  job = first.schedule.job
  var furthest = first, leads: List<Lead> = [Lead { dead_end: first, forks: first.forks(0) }]
  for _ in 0..trials {
    if furthest.is_hopeless() or budget.is_spent() { break }

    leads.retain(lead => not lead.forks.is_empty())
    at = leads.find_min_by(lead => -lead.dead_end.schedule.steps.size) else break
    fork = leads[at].forks.pop() else panic("the lead has a fork")
    var schedule = leads[at].dead_end.schedule.first_steps(fork.kept)
    :step(step) = schedule.offer(fork.seam, job.longest_delay(), edit budget) else continue
    schedule.add(step)
    return soonest_first(schedule, edit budget) catch dead_end {
      if dead_end.schedule.steps.size > furthest.schedule.steps.size { furthest = dead_end }
      leads.push(Lead { dead_end, forks: dead_end.forks(fork.kept + 1) })
      continue
    }
  }

  has_untried_orders = not furthest.is_hopeless() and leads.any(lead => not lead.forks.is_empty())
  fail Unreachable { seams: furthest.seams, has_untried_orders }
}

// Returns the better of two simple orders, and only looks for another if both get stuck.
fn first_schedule(job: Job, as_listed: Schedule?, trials: Size, edit budget: Budget) -> Schedule {
  proved require if as_listed is some(listed) { listed.completes(job) }

  claim if succeeds { result.completes(job) }
  claim if fails Unreachable { seams: named, .. } { is_dead_end(job, named) }
  claim if as_listed is some(listed) { succeeds and result.idle_seconds() <= listed.idle_seconds() }

  var unlimited = Budget.unlimited()
  soonest = soonest_first(Schedule.new(job), edit unlimited) catch dead_end {
    return as_listed else way_around(dead_end, trials, edit budget)
  }

  listed = as_listed else return soonest
  if listed.idle_seconds() < soonest.idle_seconds() { listed } else { soonest }
}

pub fn plan(job: Job, effort: Effort) -> Plan {
  claim if succeeds { result.schedule.completes(job) }
  claim if succeeds and result.as_listed is some(listed) {
    listed.completes(job)
      and listed.is_as_listed()
      and result.schedule.idle_seconds() <= listed.idle_seconds()
  }

  claim if fails Unreachable { seams: named, .. } { is_dead_end(job, named) }
  claim if fails or result.as_listed is none { listed_order.gets_stuck(job) }

  var budget = copy effort.budget
  as_listed = listed_order.follow(job)
  first = first_schedule(job, as_listed, effort.trials, edit budget)
  Plan { schedule: improver.improve(first, effort.trials, edit budget), as_listed }
}
