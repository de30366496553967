// Finds the earliest second at which a pass can start inside its window.
import ./heat { Plate }
import ./job { Pass }
import ./search
import ./step { Start, Step, temperature }

pub type Obstacle = too_hot | too_cold

pub type Readiness = ready(Start) | blocked(Obstacle)

fn readiness_at(plate: Plate, earlier: [Step], pass: Pass, time: Int) -> Readiness {
  celsius = temperature(plate, earlier, pass.line.from, F64(time))
  if pass.window.min <= celsius <= pass.window.max { return :ready(Start { time, celsius }) }
  :blocked(if celsius > pass.window.max { :too_hot } else { :too_cold })
}

// Looks for a start from `ready` to `max_delay` seconds after it. If there's none, returns what
// still stands in the way at the end.
pub fn earliest(
  plate: Plate,
  earlier: [Step],
  pass: Pass,
  ready: Int,
  max_delay: Int,
) -> Readiness {
  var delay = 0
  loop {
    found = readiness_at(plate, earlier, pass, ready + delay)
    if found is :ready(_) { return found }

    // Stop at every change, since a narrow window may lie between too hot and too cold.
    delay = search.first_tick(delay + 1, max_delay, later => {
      readiness_at(plate, earlier, pass, ready + later) != found
    }) else return found
  }
}
