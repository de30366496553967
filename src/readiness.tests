import ./fixtures { short_pass, steel }

const plate = steel(10.0)

// One pass along y = 0, which ends at 25 s.
const earlier = [
  Step {
    seam: 0,
    number: 0,
    pass: short_pass(0.0, 0.0, 250.0),
    ready: 0,
    start: Start { time: 0, celsius: 20.0 },
  },
]

fn after_one_pass(pass: Pass, max_delay: Int = 50_000) -> Readiness {
  earliest(plate, earlier, pass, 25, max_delay)
}

test "a cold plate is ready at once, even at either end of the window" {
  pass = each(short_pass(0.0, 20.0, 100.0), short_pass(0.0, 0.0, 20.0))
  expect earliest(plate, [], pass, 0, 0) == :ready(Start { time: 0, celsius: 20.0 })
}

test "a pass waits for the very first second that's inside its window" {
  pass = each(
    short_pass(0.0, 0.0, 100.0),    // It has to cool.
    short_pass(0.0, 40.0, 40.1),    // It's in the window for only a few seconds.
    short_pass(40.0, 60.0, 250.0),  // It's warmed by its neighbour.
  )
  :ready(start) = after_one_pass(pass) else panic("the window can be reached")
  expect start.time > 25 and pass.window.min <= start.celsius <= pass.window.max
  for time in 25..start.time {
    celsius = temperature(plate, earlier, pass.line.from, F64(time))
    expect celsius < pass.window.min or celsius > pass.window.max
  }
}

test "what stands in the way is told" {
  expect after_one_pass(short_pass(0.0, 0.0, 100.0), max_delay: 5) == :blocked(:too_hot)
  expect after_one_pass(short_pass(0.0, 0.0, 19.0)) == :blocked(:too_hot)
  expect after_one_pass(short_pass(500.0, 100.0, 250.0)) == :blocked(:too_cold)
}
