// Draws the moves that the improver tries, and leaves out those that could show nothing new.
import random
import ./job { Job }
import ./schedule { Schedule }
import ./stride

// Takes the turn at one position in an order, and puts it at another.
pub data Move { from: Size, to: Size }

// How many turns at the start of the order stay where they are.
pub fn Move.unchanged(self) -> Size { min(@from, @to) }

// The seam of each turn, once this move is made.
pub fn Move.new_order(self, schedule: Schedule) -> List<Size> {
  var order = schedule.order()
  seam = order.remove(@from)
  order.insert(@to, seam)
  order
}

// What isn't worth following again. A small job has far fewer moves than trials, and each is costly
// if it has many check points.
type Futile =
  // An order nearly always gives the same steps, whichever move leads to it. So it's no use to
  // follow the current one, or one of these that have lost.
  | orders(Set<List<Size>>)
  // With a window that's only hit by luck, it may not. Then only these moves are ruled out, which
  // have been tried on the current steps.
  | moves(Set<Move>)

fn Futile.for_job(job: Job) -> Futile {
  takes_luck = job.seams.any(seam => seam.passes.any(pass => stride.is_only_hit_by_luck(job, pass)))
  if takes_luck { :moves(Set()) } else { :orders(Set()) }
}

fn Futile.has(self, current: Schedule, move: Move) -> Bool {
  match self {
    :orders(lost) => {
      order = move.new_order(current)
      order == current.order() or lost.has(order)
    }
    :moves(tried) => tried.has(move)
  }
}

fn Futile.has_every_move(self, current: Schedule) -> Bool {
  for from, moved in current.steps {
    for to, displaced in current.steps {
      // A move onto a turn of the same seam gives the same order as a shorter move, or as none.
      if self is :orders(_) and moved.seam == displaced.seam { continue }
      if not @has(current, Move { from, to }) { return false }
    }
  }

  true
}

pub type Moves { rng: random.Rng, trials_left: Size, futile: Futile }

pub fn Moves.new(job: Job, trials: Size) -> Moves {
  // The seed is fixed, so that a job always gets the same plan.
  Moves { rng: random.new(1), trials_left: trials, futile: Futile.for_job(job) }
}

// Returns the next move that's worth trying, if there's one before the trials run out. Each draw
// uses up a trial, even if it's left out.
pub fn Moves.draw(edit self, current: Schedule) -> Move? {
  if @trials_left == 0 or @futile.has_every_move(current) { return none }

  while @trials_left > 0 {
    @trials_left -= 1
    move = Move { from: @rng.below(current.steps.size), to: @rng.below(current.steps.size) }
    if not @futile.has(current, move) { return move }
  }

  none
}

// Notes what came of a move from `current`. `moved` is none if it lost.
pub fn Moves.record(edit self, current: Schedule, move: Move, moved: Schedule?) {
  match edit @futile {
    :orders(lost) => if moved is none { lost.add(move.new_order(current)) }
    :moves(tried) => {
      has_new_steps = moved is some(next) and next.steps != current.steps
      if has_new_steps { tried.clear() } else { tried.add(move) }
    }
  }
}
