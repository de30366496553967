// Looks for an order with less idle time, by moving one pass at a time. Taking the seam that's
// ready soonest can leave all the work in one hot corner for the end, and this often halves the
// cost.
import ./budget { Budget }
import ./moves { Move, Moves }
import ./schedule { Schedule, turns }

spec fn turns_in(order: [Size], seam: Int) -> Int { order.count(each => each == seam) }

// Gives the seams their turns in this order, each as early as it can be. Returns none if a window
// can't be reached, or as soon as the welder has been idle for more than `max_idle` seconds.
fn follow(take schedule: Schedule, order: [Size], max_idle: Int, edit budget: Budget) -> Schedule? {
  claim if result is some(longer) {
    identical(longer.job, old schedule.job) and every seam: Int {
      turns(longer.steps, seam) == turns(old schedule.steps, seam) + turns_in(order, seam)
    }
  }

  var spare = max_idle - schedule.idle_seconds()
  for seam in order {
    :step(step) =
      schedule.offer(seam, min(spare, schedule.job.longest_delay()), edit budget) else return none
    spare -= step.delay()
    schedule.add(step)
  }

  schedule
}

// Moves one turn to another place in the order, unless that adds idle time.
fn with_turn_moved(schedule: Schedule, move: Move, edit budget: Budget) -> Schedule? {
  claim if schedule.completes(schedule.job) and result is some(moved) {
    moved.completes(schedule.job)
  }

  order = move.new_order(schedule)
  unchanged = move.unchanged()

  // The kept steps have the turns at the start of the new order, and `follow` adds the rest.
  prove every seam: Int {
    turns_in(order[..unchanged], seam) == turns(schedule.steps[..unchanged], seam)
  }

  prove every seam: Int {
    turns_in(order, seam) == turns_in(order[..unchanged], seam) + turns_in(order[unchanged..], seam)
  }

  follow(schedule.first_steps(unchanged), order[unchanged..], schedule.idle_seconds(), edit budget)
}

pub fn improve(take first: Schedule, trials: Size, edit budget: Budget) -> Schedule {
  proved require first.completes(first.job)

  claim result.completes(old first.job)
  claim result.idle_seconds() <= (old first).idle_seconds()

  // Ties are followed, since they may lead to a gain, but they don't reshuffle the answer.
  var moves = Moves.new(first.job, trials), best = first, current = best
  while best.idle_seconds() > 0 and not budget.is_spent() {
    invariant best.completes(old first.job) and current.completes(old first.job)

    move = moves.draw(current) else break
    moved = with_turn_moved(current, move, edit budget)
    moves.record(current, move, moved)
    current = moved else continue
    if current.idle_seconds() < best.idle_seconds() { best = current }
  }

  best
}
