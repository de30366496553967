// Finds the earliest second at which a pass can start inside its window, with a reheat if need be.
import ./budget { Budget }
import ./cost { look_cost }
import ./flame
import ./look { Candidate }
import ./obstacle { Obstacle, has_least_reheat, is_blocked, is_prompt, is_unready }
import ./search { Probe, Skip }
import ./step { Start, has_settable_flame, is_after, is_in_window, reading }
import ./stride

pub type Readiness = ready(Start) | blocked(Obstacle)

fn readiness_at(candidate: Candidate, delay: Int, edit budget: Budget) -> Readiness {
  require delay >= 0

  claim if result is :ready(start) {
    is_in_window(candidate.job, candidate.earlier, candidate.pass, start)
      and has_settable_flame(candidate.job, start)
      and is_after(start, candidate.ready)
      and start.time == candidate.ready + delay
      and has_least_reheat(candidate.job, candidate.earlier, candidate.pass, start)
  }

  claim if result is :blocked(obstacle) {
    is_blocked(candidate.job, candidate.earlier, candidate.pass, candidate.ready, delay, obstacle)
  }

  look = candidate.look(delay)
  budget.spend(look_cost(look.unaided, look.verdict))
  match look.verdict {
    :ready(start) => :ready(start)
    :too_hot => :blocked(:too_hot)
    :too_cold => :blocked(:too_cold)
    :misfit(chosen) => :blocked(chosen.misfit(candidate.job, candidate.pass, look.unaided))
  }
}

fn probe(candidate: Candidate, delay: Int) -> Probe {
  require delay >= 0

  claim if result is :skip(_) {
    is_unready(candidate.job, candidate.earlier, candidate.pass, candidate.ready, delay)
  }

  look = candidate.look(delay)
  if look.verdict is :ready(_) { return :found }

  :skip(Skip {
    ticks: stride.after(candidate, look),
    slices: look_cost(look.unaided, look.verdict),
  })
}

// Looks for a start up to `max_delay` seconds after the welder is ready. If there's none, returns
// what still stands in the way at the end.
pub fn earliest(candidate: Candidate, max_delay: Int, edit budget: Budget) -> Readiness {
  require max_delay >= 0

  claim if result is :ready(start) {
    is_in_window(candidate.job, candidate.earlier, candidate.pass, start)
      and has_settable_flame(candidate.job, start)
      and is_after(start, candidate.ready)
      and is_prompt(candidate.job, candidate.earlier, candidate.pass, candidate.ready, start)
  }

  claim if result is :blocked(obstacle) {
    is_blocked(
      candidate.job, candidate.earlier, candidate.pass, candidate.ready, max_delay, obstacle,
    ) and is_unready(candidate.job, candidate.earlier, candidate.pass, candidate.ready, 0)
  }

  at_once = readiness_at(candidate, 0, edit budget)
  if at_once is :ready(_) or max_delay == 0 { return at_once }

  outcome = search.first_found(1, max_delay, tried => probe(candidate, tried))
  budget.spend(outcome.slices)
  delay = outcome.tick else return readiness_at(candidate, max_delay, edit budget)

  :ready(start) = readiness_at(candidate, delay, edit budget) else panic("the probe found it")
  :ready(start)
}

// Most of the passes in a race need the torch, and their starting point alone shows that.
fn quick_probe(candidate: Candidate, delay: Int) -> Probe {
  Candidate { job, earlier, pass, ready } = candidate
  start = reading(job, earlier, pass.line.from, F64(ready + delay))
  if flame.is_enough(job, pass, start, delay) { return probe(candidate, delay) }

  :skip(Skip {
    ticks: 1 + stride.seconds_too_cold(candidate, start, delay),
    slices: look_cost([start], :too_cold),
  })
}

// Returns the position of the candidate that can start soonest, or in a tie the first, and its
// delay. This always looks at the one that's been ruled out for the least time, so it follows none
// past the winner's start.
pub fn race(candidates: [Candidate], max_delay: Int, edit budget: Budget) -> (Size, Int)? {
  var delays = List.filled(candidates.size, 0)
  while delays.find_min_by(delay => delay) is some(at) and delays[at] <= max_delay {
    :skip(skip) = quick_probe(candidates[at], delays[at]) else return (at, delays[at])
    budget.spend(skip.slices)
    delays[at] += min(skip.ticks, max_delay + 1)
  }

  none
}
