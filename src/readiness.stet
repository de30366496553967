// Finds the earliest second at which a pass can start inside its window, with a reheat if need be.
import ./job { Job, Pass }
import ./search
import ./step { Reheat, Start, Step, is_after, is_in_window, temperature }

// A window is too narrow if the smallest change of the torch's flame jumps over it.
pub type Obstacle = too_hot | too_cold | too_narrow

pub type Readiness = ready(Start) | blocked(Obstacle)

// Returns the shortest reheat that lifts the starting point from `celsius` to the bottom of the
// window. The flame is turned down only if a full one would overshoot the top.
fn shortest_reheat(job: Job, pass: Pass, celsius: F64, max_seconds: Int) -> Reheat? {
  claim if result is some(reheat) { 1 <= reheat.seconds <= max_seconds }

  needed = pass.window.min - celsius
  if Reheat { seconds: max_seconds }.lift(job, pass) < needed { return none }

  seconds = try search.first_tick(1, max_seconds, tried => {
    Reheat { seconds: tried }.lift(job, pass) >= needed
  })

  full_lift = Reheat { seconds }.lift(job, pass)
  if celsius + full_lift <= pass.window.max { return Reheat { seconds } }

  percent =
    (100.0 * (needed / full_lift)).ceil().to_int(0, 100) else panic("a full flame is enough")
  Reheat { seconds, percent }
}

// Whether the pass can start `delay` seconds after `ready`, if the torch may use all of that time.
fn readiness_at(job: Job, earlier: [Step], pass: Pass, ready: Int, delay: Int) -> Readiness {
  require delay >= 0

  claim if result is :ready(start) {
    is_in_window(job, earlier, pass, start)
      and is_after(start, ready)
      and start.time == ready + delay
  }

  time = ready + delay
  unaided = temperature(job, earlier, pass.line.from, F64(time))
  if pass.window.has(unaided) {
    return :ready(Start { time, reheat: none, celsius: unaided })
  }

  if unaided > pass.window.max { return :blocked(:too_hot) }

  reheat = shortest_reheat(job, pass, unaided, delay) else return :blocked(:too_cold)
  celsius = unaided + reheat.lift(job, pass)
  if not pass.window.has(celsius) { return :blocked(:too_narrow) }
  :ready(Start { time, reheat, celsius })
}

// Looks for a start from `ready` to `max_delay` seconds after it. If there's none, returns what
// still stands in the way at the end.
pub fn earliest(job: Job, earlier: [Step], pass: Pass, ready: Int, max_delay: Int) -> Readiness {
  claim if result is :ready(start) {
    is_in_window(job, earlier, pass, start) and is_after(start, ready)
  }

  var delay = 0
  loop {
    found = readiness_at(job, earlier, pass, ready, delay)
    if found is :ready(_) { return found }

    // Stop at every change, since a narrow window may lie between too hot and too cold.
    delay = search.first_tick(delay + 1, max_delay, later => {
      readiness_at(job, earlier, pass, ready, later) != found
    }) else return found
  }
}
