// Finds when a changing temperature first meets a test.
import ./budget { Budget }

// What a look at one tick shows: it's the one, or the next worth trying is so many ticks later.
pub type Probe = found | skip(Int)

// Returns the first tick from `from` to `last` that `probe` finds. It misses none unless `probe`
// skips over it.
pub fn first_found(from: Int, last: Int, probe: fn(Int) -> Probe) -> Int? {
  claim if result is some(tick) {
    from <= tick <= last and probe(tick) is :found and (tick == from or probe(tick - 1) is :skip(_))
  }

  claim if result is none { last < from or probe(last) is :skip(_) }

  var budget = Budget.unlimited()
  first_hit(from, last, edit budget, tick => {
    if probe(tick) is :skip(ticks) { Miss { ticks, slices: 0 } } else { none }
  })
}

// A look that didn't find its tick: how much later the next worth trying is, and what it cost.
pub data Miss { ticks: Int, slices: Int }

// The same search, for the first tick that isn't a miss. Each miss is paid for from the budget.
pub fn first_hit(from: Int, last: Int, edit budget: Budget, look: fn(Int) -> Miss?) -> Int? {
  claim if result is some(tick) {
    from <= tick <= last and look(tick) is none and (tick == from or look(tick - 1) is not none)
  }

  claim if result is none { last < from or look(last) is not none }

  var before = from - 1, stride = 1
  while before < last {
    invariant before == from - 1 or look(before) is not none

    var after = before + min(stride, last - before)
    miss = look(after) else {
      while after - before > 1 {
        invariant look(after) is none and (before == from - 1 or look(before) is not none)

        middle = before + (after - before) / 2
        if look(middle) is some(earlier_miss) {
          budget.spend(earlier_miss.slices)
          before = middle
        } else {
          after = middle
        }
      }

      return after
    }

    budget.spend(miss.slices)
    before = after
    stride = max(miss.ticks, 1)
  }

  none
}

// Heat changes more slowly as it ages, so this looks ahead by an eighth of the time so far. It can
// step over a spell that's shorter than that.
pub fn rough_stride(tick: Int) -> Int { 1 + tick / 8 }

// Several things have to be right at once, and each of them takes at least so many ticks.
pub fn longest_stride(ticks: [Int]) -> Int { ticks.max() else panic("there's at least one") }

// Returns the first tick from `from` to `last` at which `holds` becomes true, if it then stays so.
pub fn first_tick(from: Int, last: Int, holds: fn(Int) -> Bool) -> Int? {
  claim if result is some(tick) {
    from <= tick <= last and holds(tick) and (tick == from or not holds(tick - 1))
  }

  claim if result is none { last < from or not holds(last) }

  first_found(from, last, tick => if holds(tick) { :found } else { :skip(rough_stride(tick)) })
}

test "finds the exact tick of a lasting change" (from: u8, last: u16, change: u16) {
  first = max(Int(from), Int(change))
  expect first_tick(from, last, tick => tick >= change) == if first <= last { first } else { none }
}
