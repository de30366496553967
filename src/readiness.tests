import ./fixtures { short_pass, steel }

const no_torch = Job { plate: steel(10.0), seams: [], changeover: 0, torch_watts: 0.0 }
const with_torch = Job { ..no_torch, torch_watts: 3000.0 }

// One pass along y = 0, which ends at 25 s.
const earlier = [
  Step {
    seam: 0,
    number: 0,
    pass: short_pass(0.0, 0.0, 250.0),
    ready: 0,
    start: Start { time: 0, reheat: none, celsius: 20.0 },
  },
]

fn after_one_pass(pass: Pass, max_delay: Int = 50_000) -> Readiness {
  earliest(no_torch, earlier, pass, 25, max_delay)
}

test "a cold plate is ready at once, even at either end of the window" {
  pass = each(short_pass(0.0, 20.0, 100.0), short_pass(0.0, 0.0, 20.0))
  expect earliest(no_torch, [], pass, 0, 0)
    == :ready(Start { time: 0, reheat: none, celsius: 20.0 })
}

test "a pass waits for the very first second that's inside its window" {
  pass = each(
    short_pass(0.0, 0.0, 100.0),    // It has to cool.
    short_pass(0.0, 40.0, 40.1),    // It's in the window for only a few seconds.
    short_pass(40.0, 60.0, 250.0),  // It's warmed by its neighbour.
  )
  :ready(start) = after_one_pass(pass) else panic("the window can be reached")
  expect start.time > 25 and pass.window.min <= start.celsius <= pass.window.max
  for time in 25..start.time {
    celsius = temperature(no_torch, earlier, pass.line.from, F64(time))
    expect celsius < pass.window.min or celsius > pass.window.max
  }
}

test "what stands in the way is told" {
  expect after_one_pass(short_pass(0.0, 0.0, 100.0), max_delay: 5) == :blocked(:too_hot)
  expect after_one_pass(short_pass(0.0, 0.0, 19.0)) == :blocked(:too_hot)
  expect after_one_pass(short_pass(500.0, 100.0, 250.0)) == :blocked(:too_cold)
}

test "a cold seam gets the shortest reheat that's enough, with no wait" {
  pass = short_pass(0.0, 100.0, 250.0)
  :ready(start) = earliest(with_torch, [], pass, 60, 50_000) else panic("the torch is enough")
  seconds = start.time - 60
  expect start.reheat == Reheat { seconds }
  expect 100.0 <= start.celsius < 105.0
  expect 20.0 + Reheat { seconds: seconds - 1 }.lift(with_torch, pass) < 100.0
}

test "a seam that only has to cool isn't reheated" {
  pass = short_pass(0.0, 80.0, 100.0)
  expect earliest(with_torch, earlier, pass, 25, 50_000) == after_one_pass(pass)
}

test "the flame is turned down if one second of it would jump over the window" {
  // A second of full flame gives 3000 / (0.0045 × 250 × 63) = 42 K, and 5 K are needed.
  thin = Job { ..with_torch, plate: steel(1.0) }
  expect earliest(thin, [], short_pass(0.0, 25.0, 30.0), 0, 5000)
    is :ready(Start { time: 1, reheat: some(Reheat { seconds: 1, percent: 12 }), .. })
  expect earliest(thin, [], short_pass(0.0, 25.0, 25.0), 0, 5000) == :blocked(:too_narrow)
}

test "a torch can't heat past the point where the plate loses as much as it gains" {
  weak = Job { ..with_torch, torch_watts: 100.0 }
  expect earliest(weak, [], short_pass(0.0, 100.0, 250.0), 0, 50_000) == :blocked(:too_cold)
}
