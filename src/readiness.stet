// Finds the earliest second at which a pass can start inside its window, with a reheat if need be.
import ./job { Job, Pass }
import ./obstacle {
  Obstacle, has_least_reheat, is_blocked, is_in_the_way, is_just_enough, is_prompt, is_unready,
  misses, would_reach,
}
import ./search { Probe }
import ./step {
  Reheat, Start, Step, is_after, is_in_window, reading, temperature, temperature_ceiling,
}

pub type Readiness = ready(Start) | blocked(Obstacle)

// Whether so many seconds of full flame lift the starting point from `celsius` to the window.
fn is_enough(job: Job, pass: Pass, celsius: F64, seconds: Int) -> Bool {
  Reheat { seconds }.lift(job, pass) >= pass.window.min - celsius
}

// Rounds the percentage `least` up, with as few decimals as keep it within `most`, and at most
// three.
fn flame_setting(least: F64, most: F64) -> F64 {
  settings = [1.0, 10.0, 100.0, 1000.0].map(scale => (least * scale).ceil() / scale)
  settings.first_where(percent => percent <= most) else settings[3]
}

expect flame_setting(98.2, 99.5) == 99.0 and flame_setting(98.21, 98.9) == 98.3
expect flame_setting(0.0123, 0.0135) == 0.013 and flame_setting(50.0001, 50.0001) == 50.001

// Returns the shortest reheat that lifts the starting point from `celsius` to the bottom of the
// window. The flame is turned down only if a full one would overshoot the top.
fn shortest_reheat(job: Job, pass: Pass, celsius: F64, max_seconds: Int) -> Reheat? {
  claim if result is some(reheat) {
    reheat.seconds <= max_seconds and is_just_enough(job, pass, celsius, reheat.seconds)
  }

  claim if result is none {
    max_seconds < 1 or not would_reach(job, pass, celsius, max_seconds)
  }

  if not is_enough(job, pass, celsius, max_seconds) { return none }

  seconds = try search.first_tick(1, max_seconds, tried => is_enough(job, pass, celsius, tried))
  full_lift = Reheat { seconds }.lift(job, pass)
  if celsius + full_lift <= pass.window.max { return Reheat { seconds } }

  least = 100.0 * ((pass.window.min - celsius) / full_lift)
  most = 100.0 * ((pass.window.max - celsius) / full_lift)
  Reheat { seconds, percent: flame_setting(least, most) }
}

// Whether the pass can start `delay` seconds after `ready`, if the torch may use all of that time.
// Without the torch, its starting point would then be at `unaided` °C.
fn readiness_from(job: Job, pass: Pass, unaided: F64, ready: Int, delay: Int) -> Readiness {
  claim if result is :blocked(obstacle) { is_in_the_way(job, pass, unaided, delay, obstacle) }

  time = ready + delay
  if pass.window.has(unaided) {
    return :ready(Start { time, reheat: none, celsius: unaided })
  }

  if unaided > pass.window.max { return :blocked(:too_hot) }

  reheat = shortest_reheat(job, pass, unaided, delay) else return :blocked(:too_cold)
  celsius = unaided + reheat.lift(job, pass)
  if not pass.window.has(celsius) {
    prove misses(job, pass, unaided, reheat.seconds)
    return :blocked(:too_narrow)
  }

  :ready(Start { time, reheat, celsius })
}

fn readiness_at(job: Job, earlier: [Step], pass: Pass, ready: Int, delay: Int) -> Readiness {
  require delay >= 0

  claim if result is :ready(start) {
    is_in_window(job, earlier, pass, start)
      and is_after(start, ready)
      and start.time == ready + delay
      and has_least_reheat(job, earlier, pass, start)
  }

  claim if result is :blocked(obstacle) { is_blocked(job, earlier, pass, ready, delay, obstacle) }

  unaided = temperature(job, earlier, pass.line.from, F64(ready + delay))
  readiness_from(job, pass, unaided, ready, delay)
}

// For how many more seconds a pass that's too cold after `delay` is sure to stay so, even with the
// torch on it. Its temperature now, `unaided`, only serves to drop hopeless spans cheaply.
fn seconds_too_cold(
  job: Job,
  earlier: [Step],
  pass: Pass,
  unaided: F64,
  ready: Int,
  delay: Int,
) -> Int {
  var span = 4 + 2 * delay
  while span > 0 {
    enough = pass.window.min - Reheat { seconds: delay + span }.lift(job, pass)
    (from, to) = (ready + delay + 1, ready + delay + span)
    if unaided < enough and temperature_ceiling(job, earlier, pass.line.from, from, to) < enough {
      break
    }

    span /= 2
  }

  span
}

// A neighbour's heat can take a seam in and out of its window within seconds, so this skips only
// the time in which it's sure to stay too hot or too cold.
fn probe(job: Job, earlier: [Step], pass: Pass, ready: Int, delay: Int) -> Probe {
  require delay >= 0

  claim if result is :skip(_) { is_unready(job, earlier, pass, ready, delay) }

  now = reading(job, earlier, pass.line.from, F64(ready + delay))
  match readiness_from(job, pass, now.celsius, ready, delay) {
    :ready(_) => :found
    :blocked(:too_hot) => :skip(now.ticks_above(pass.window.max, ticks_per_second: 1))
    :blocked(:too_cold) =>
      :skip(1 + seconds_too_cold(job, earlier, pass, now.celsius, ready, delay))
    // A window with next to no width is only hit by luck, and there may be days' worth of seconds
    // to try.
    :blocked(:too_narrow) => search.rough_skip(delay)
  }
}

// Looks for a start from `ready` to `max_delay` seconds after it. If there's none, returns what
// still stands in the way at the end. The earlier steps must have ended by `ready`.
pub fn earliest(job: Job, earlier: [Step], pass: Pass, ready: Int, max_delay: Int) -> Readiness {
  require max_delay >= 0

  claim if result is :ready(start) {
    is_in_window(job, earlier, pass, start)
      and is_after(start, ready)
      and is_prompt(job, earlier, pass, ready, start)
  }

  claim if result is :blocked(obstacle) {
    is_blocked(job, earlier, pass, ready, max_delay, obstacle)
      and is_unready(job, earlier, pass, ready, 0)
  }

  at_once = readiness_at(job, earlier, pass, ready, 0)
  if at_once is :ready(_) or max_delay == 0 { return at_once }

  delay = search.first_found(1, max_delay, tried => probe(job, earlier, pass, ready, tried))
    else return readiness_at(job, earlier, pass, ready, max_delay)

  :ready(start) = readiness_at(job, earlier, pass, ready, delay) else panic("the probe found it")
  :ready(start)
}
