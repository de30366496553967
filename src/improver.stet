// Looks for an order with less idle time, by moving one pass at a time. Taking the seam that's
// ready soonest can leave all the work in one hot corner for the end, and this often halves the
// cost.
import random
import ./budget { Budget }
import ./job { Job }
import ./schedule { Schedule, turns }
import ./stride

spec fn turns_in(order: [Size], seam: Int) -> Int { order.count(each => each == seam) }

// Gives the seams their turns in this order, each as early as it can be. Returns none if a window
// can't be reached, or as soon as the welder has been idle for more than `max_idle` seconds.
fn follow(take schedule: Schedule, order: [Size], max_idle: Int, edit budget: Budget) -> Schedule? {
  claim if result is some(longer) {
    identical(longer.job, old schedule.job) and every seam: Int {
      turns(longer.steps, seam) == turns(old schedule.steps, seam) + turns_in(order, seam)
    }
  }

  var spare = max_idle - schedule.idle_seconds()
  for seam in order {
    :step(step) =
      schedule.offer(seam, min(spare, schedule.job.longest_delay()), edit budget) else return none
    spare -= step.delay()
    schedule.add(step)
  }

  schedule
}

// Moves one turn to another place in the order, unless that adds idle time.
fn with_turn_moved(schedule: Schedule, from: Size, to: Size, edit budget: Budget) -> Schedule? {
  claim if schedule.completes(schedule.job) and result is some(moved) {
    moved.completes(schedule.job)
  }

  unchanged = min(from, to)
  var rest = schedule.steps[unchanged..].map(step => step.seam)
  seam = rest.remove(from - unchanged)
  rest.insert(to - unchanged, seam)
  follow(schedule.first_steps(unchanged), rest, schedule.idle_seconds(), edit budget)
}

// The order of the seams' turns once one is moved.
fn order_after(schedule: Schedule, from: Size, to: Size) -> List<Size> {
  var order = schedule.order()
  seam = order.remove(from)
  order.insert(to, seam)
  order
}

// Whether following an order again is sure to give the same steps.
fn is_repeatable(job: Job) -> Bool {
  not job.seams.any(seam => seam.passes.any(pass => stride.is_only_hit_by_luck(job, pass)))
}

pub fn improve(take first: Schedule, trials: Size, edit budget: Budget) -> Schedule {
  proved require first.completes(first.job)

  claim result.completes(old first.job)
  claim result.idle_seconds() <= (old first).idle_seconds()

  skips_repeats = is_repeatable(first.job)
  if skips_repeats and first.job.seams.size == 1 { return first }

  // Ties are followed, since they may lead to a gain, but they don't reshuffle the answer.
  var best = first, current = best
  var rng = random.new(1)  // The seed is fixed, so that a job always gets the same plan.

  // A small job has far fewer moves than trials, and each is costly if it has many check points.
  // Many moves lead to the same order, too, and one that has lost can't win later.
  var tried = Set<(Int, Int)>(), lost = Set<List<Size>>()
  for _ in 0..trials {
    invariant best.completes(old first.job) and current.completes(old first.job)

    if best.idle_seconds() == 0 or budget.is_spent() { break }

    (from, to) = (rng.below(current.steps.size), rng.below(current.steps.size))
    if tried.has((from, to)) { continue }

    tried.add((from, to))
    order = order_after(current, from, to)
    if skips_repeats and (order == current.order() or lost.has(order)) { continue }

    moved = with_turn_moved(current, from, to, edit budget) else {
      lost.add(order)
      continue
    }

    if moved.steps != current.steps { tried.clear() }
    current = moved
    if current.idle_seconds() < best.idle_seconds() { best = current }
  }

  best
}
