import random
import ./effort { Effort }
import ./fixtures { crowded_joint, job_of, plan_of, steel }
import ./job { Job }
import ./sequencer
import ./sketches { Checks, Drawing, with_checks }

// Follows every move that's drawn, even one that changes nothing or has lost before.
fn plainly_improved(first: Schedule, trials: Size) -> Schedule {
  var best = first, current = first, rng = random.new(1), budget = Budget.unlimited()
  for _ in 0..trials {
    if best.idle_seconds() == 0 { break }

    (from, to) = (rng.below(current.steps.size), rng.below(current.steps.size))
    current = with_turn_moved(current, Move { from, to }, edit budget) else continue
    if current.idle_seconds() < best.idle_seconds() { best = current }
  }

  best
}

test "skipping the orders that were followed before changes no plan" (
  drawing: Drawing,
  checks: Checks,
) {
  job = with_checks(drawing.job(max_seams: 3), checks)
  first = plan_of(job, trials: 0).schedule
  expect plan_of(job, trials: 60).schedule.steps == plainly_improved(first, 60).steps
}

test "an order is still followed again if that may hit a window by luck" {
  rows = ["b,72,-26,133,44,1,260,0.3,150,150.0001", "b,39,28,208,23,2,600,1.6,100,100.00002"]
  job = Job { ..job_of(rows), plate: steel(8.0), changeover: 0, torch_watts: 20_000.0 }
  expect plan_of(job, trials: 0).schedule.steps[2].start.time == 613
  expect plan_of(job, trials: 2000).schedule.steps[2].start.time == 606
}

test "the search ends once every move has lost, however many trials are left" {
  job = crowded_joint()
  expect plan_of(job, trials: 1_000_000_000_000).schedule.steps
    == plainly_improved(plan_of(job, trials: 0).schedule, 500).steps
}

test "a budget stops the same search sooner, and changes nothing if it's enough" {
  job = crowded_joint()
  by_trials = List.filled_by(101, trials => plan_of(job, trials).schedule.steps)
  by_budget = [0, 50_000, 50_000_000].map(slices => {
    sequencer.plan(job, Effort { trials: 100, budget: Budget.new(slices) }).schedule.steps
  })

  expect by_budget[0] == by_trials[0] and by_budget[2] == by_trials[100]
  expect by_trials.has(by_budget[1])
  expect by_budget[1] != by_budget[0] and by_budget[1] != by_budget[2]
}
