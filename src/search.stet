// Finds when a changing temperature first meets a test.

// What a look at one tick shows.
pub type Probe = found | skip(Skip)

// The next tick worth trying is so many `ticks` later. `slices` is what the look cost, if the
// caller counts that.
pub data Skip { ticks: Int, slices: Int = 0 }

// The tick that a search found, if any, and what all its skips cost.
pub data Outcome { tick: Int?, slices: Int }

// Looks for the first tick from `from` to `last` that `probe` finds. It misses none unless `probe`
// skips over it.
pub fn first_found(from: Int, last: Int, probe: fn(Int) -> Probe) -> Outcome {
  claim if result.tick is some(tick) {
    from <= tick <= last and probe(tick) is :found and (tick == from or probe(tick - 1) is :skip(_))
  }

  claim if result.tick is none { last < from or probe(last) is :skip(_) }

  var before = from - 1, stride = 1, slices = 0
  while before < last {
    invariant before == from - 1 or probe(before) is :skip(_)

    var after = before + min(stride, last - before)
    :skip(skip) = probe(after) else {
      while after - before > 1 {
        invariant probe(after) is :found and (before == from - 1 or probe(before) is :skip(_))

        middle = before + (after - before) / 2
        match probe(middle) {
          :found => after = middle
          :skip(earlier) => {
            slices += earlier.slices
            before = middle
          }
        }
      }

      return Outcome { tick: after, slices }
    }

    slices += skip.slices
    before = after
    stride = max(skip.ticks, 1)
  }

  Outcome { tick: none, slices }
}

// Heat changes more slowly as it ages, so this looks ahead by an eighth of the time so far. It can
// step over a spell that's shorter than that.
pub fn rough_stride(tick: Int) -> Int { 1 + tick / 8 }

// Several things have to be right at once, and each of them takes at least so many ticks.
pub fn longest_stride(ticks: [Int]) -> Int { ticks.max() else panic("there's at least one") }

// Returns the first tick from `from` to `last` at which `holds` becomes true, if it then stays so.
pub fn first_tick(from: Int, last: Int, holds: fn(Int) -> Bool) -> Int? {
  claim if result is some(tick) {
    from <= tick <= last and holds(tick) and (tick == from or not holds(tick - 1))
  }

  claim if result is none { last < from or not holds(last) }

  first_found(from, last, tick => {
    if holds(tick) { :found } else { :skip(Skip { ticks: rough_stride(tick) }) }
  }).tick
}

test "finds the exact tick of a lasting change" (from: u8, last: u16, change: u16) {
  first = max(Int(from), Int(change))
  expect first_tick(from, last, tick => tick >= change) == if first <= last { first } else { none }
}
