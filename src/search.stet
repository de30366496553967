// Finds when a slowly changing temperature first meets a test.

// Returns the first tick from `from` to `last` at which `holds` becomes true. Tick 0 is when the
// newest heat went in. Heat changes more slowly as it ages, so this looks ahead by an eighth of the
// time so far, and then bisects. It can miss a spell that's shorter than that.
pub fn first_tick(from: Int, last: Int, holds: fn(Int) -> Bool) -> Int? {
  require from >= 0

  claim if result is some(tick) { from <= tick <= last }

  var before = from - 1
  while before < last {
    var after = min(before + 1 + before / 8, last)
    if holds(after) {
      while after - before > 1 {
        middle = before + (after - before) / 2
        if holds(middle) { after = middle } else { before = middle }
      }

      return after
    }

    before = after
  }

  none
}

test "finds the exact tick of a lasting change" (from: u8, last: u16, change: u16) {
  first = max(Int(from), Int(change))
  expect first_tick(from, last, tick => tick >= change) == if first <= last { first } else { none }
}
