// Finds the earliest second at which a pass can start inside its window, with a reheat if need be.
import ./budget { Budget }
import ./flame {
  celsius_after, coldest_first, fits, flame_seconds, is_enough, notch_below, reheated,
  shortest_flame,
}
import ./job { Job, Pass }
import ./obstacle {
  Obstacle, are_inside, has_least_reheat, is_blocked, is_in_the_way, is_just_enough, is_prompt,
  is_unready,
}
import ./search { Probe, Skip }
import ./step {
  Reading, Reheat, Start, Step, has_settable_flame, is_after, is_in_window, reading, survey,
  temperature, temperature_ceiling,
}

pub type Readiness = ready(Start) | blocked(Obstacle)

// This start has all the points in the window, by the least reheat, and records the first one's
// temperature.
spec fn suits(job: Job, pass: Pass, unaided: [Reading], start: Start) -> Bool {
  not unaided.is_empty()
    and if start.reheat is some(reheat) {
      not are_inside(pass, unaided)
        and is_just_enough(job, pass, unaided, reheat.seconds)
        and identical(start.celsius, celsius_after(job, pass, unaided[0], reheat))
        and every spot in unaided { pass.window.has(celsius_after(job, pass, spot, reheat)) }
    } else {
      are_inside(pass, unaided) and identical(start.celsius, unaided[0].celsius)
    }
}

// Whether the pass can start `delay` seconds after `ready`, if the torch may use all of that time.
// `unaided` is how its check points would be then without the torch.
fn readiness_from(job: Job, pass: Pass, unaided: [Reading], ready: Int, delay: Int) -> Readiness {
  require delay >= 0

  claim if result is :ready(start) {
    start.time == ready + delay
      and is_after(start, ready)
      and suits(job, pass, unaided, start)
      and has_settable_flame(job, start)
  }

  claim if result is :blocked(obstacle) { is_in_the_way(job, pass, unaided, delay, obstacle) }

  time = ready + delay
  if unaided.all(spot => pass.window.has(spot.celsius)) {
    return :ready(Start { time, reheat: none, celsius: unaided[0].celsius })
  }

  if unaided.any(spot => spot.celsius > pass.window.max) { return :blocked(:too_hot) }

  chosen = shortest_flame(job, pass, unaided, delay) else return :blocked(:too_cold)
  reheat = chosen.reheat
  if not fits(job, pass, unaided, reheat) { return :blocked(chosen.misfit(job, pass, unaided)) }

  :ready(Start { time, reheat, celsius: celsius_after(job, pass, unaided[0], reheat) })
}

// What it costs to take these readings and find how long their obstacle lasts. The torch's lifts
// and the ceilings aren't counted one by one, and the factors for them are fitted to timings.
fn look_cost(now: [Reading], readiness: Readiness) -> Int {
  readings = now.sum(spot => spot.slices)
  if readiness is :ready(Start { reheat: none, .. }) | :blocked(:too_hot) { return readings }

  readings + 40 * (now.size + 2) + 8 * now[0].slices
}

fn readiness_at(
  job: Job,
  earlier: [Step],
  pass: Pass,
  ready: Int,
  delay: Int,
  edit budget: Budget,
) -> Readiness {
  require delay >= 0

  claim if result is :ready(start) {
    is_in_window(job, earlier, pass, start)
      and has_settable_flame(job, start)
      and is_after(start, ready)
      and start.time == ready + delay
      and has_least_reheat(job, earlier, pass, start)
  }

  claim if result is :blocked(obstacle) { is_blocked(job, earlier, pass, ready, delay, obstacle) }

  now = survey(job, earlier, pass, F64(ready + delay))
  readiness = readiness_from(job, pass, now, ready, delay)
  budget.spend(look_cost(now, readiness))
  readiness
}

// For how many more seconds a point that's too cold after `delay` is sure to stay so, even with the
// torch on it. Its temperature now, `unaided`, only serves to drop hopeless spans cheaply.
fn seconds_too_cold(
  job: Job,
  earlier: [Step],
  pass: Pass,
  unaided: Reading,
  ready: Int,
  delay: Int,
) -> Int {
  var span = 4 + 2 * delay
  while span > 0 {
    enough = pass.window.min - Reheat { seconds: delay + span }.lift(job, pass, unaided.point)
    (from, to) = (ready + delay + 1, ready + delay + span)
    if unaided.celsius < enough
        and temperature_ceiling(job, earlier, unaided.point, from, to) < enough {
      break
    }

    span /= 2
  }

  span
}

// Two points that no flame suits: one that's enough for `cold` takes `hot` past the window.
data Clash { cold: Reading, hot: Reading }

// Whether the clash is sure to last for `span` seconds after `time`, when the pass's points read
// `now`. By then there's time for `max_seconds` of flame.
fn Clash.lasts(
  self,
  job: Job,
  earlier: [Step],
  pass: Pass,
  now: [Reading],
  time: Int,
  span: Int,
  max_seconds: Int,
) -> Bool {
  ceiling = temperature_ceiling(job, earlier, @cold.point, time + 1, time + span)
  shortest =
    flame_seconds(job, pass, [Reading { ..@cold, celsius: ceiling }], max_seconds) else return true
  longest =
    flame_seconds(job, pass, now.map(spot => spot.coldest_in(span)), max_seconds) else max_seconds

  // For each kelvin that any of those flames gives the cold point, the hot one gets at least this.
  ratio = Reheat { seconds: longest }.coverage(job, pass, @hot.point)
    / Reheat { seconds: shortest }.coverage(job, pass, @cold.point)

  // The cold point stays under a straight line from its ceiling to its last temperature, and the
  // hot one stays above another. So if those clash at both ends of the span, they do throughout.
  last = temperature(job, earlier, @cold.point, F64(time + span))
  [(1, ceiling), (span, last)].all(((seconds, cold)) => {
    @hot.coldest_in(seconds).celsius + ratio * (pass.window.min - cold) > pass.window.max
  })
}

// For how many more seconds no flame can suit a pass whose points are too uneven `now`, after
// `delay`.
fn seconds_too_uneven(
  job: Job,
  earlier: [Step],
  pass: Pass,
  now: [Reading],
  ready: Int,
  delay: Int,
) -> Int {
  reheat = shortest_flame(job, pass, now, delay)?.reheat else panic("the pass isn't too cold")
  rising = coldest_first(job, pass, now, reheat)
  clash = Clash { cold: rising[0], hot: rising[rising.size - 1] }

  // The first guess goes by how soon the hot point could lose its excess.
  overheated = Reading { ..clash.hot, celsius: celsius_after(job, pass, clash.hot, reheat) }
  var span = 2 * min(overheated.ticks_above(pass.window.max, ticks_per_second: 1) - 1, 2 + delay)
  while span > 0 and not clash.lasts(job, earlier, pass, now, ready + delay, span, delay + span) {
    span /= 2
  }

  span
}

// For how many more seconds no notch can suit a pass that the lowest one that's enough takes past
// its window `now`, after `delay`.
fn seconds_between_notches(
  job: Job,
  earlier: [Step],
  pass: Pass,
  now: [Reading],
  ready: Int,
  delay: Int,
) -> Int {
  reheat = shortest_flame(job, pass, now, delay)?.reheat else panic("the pass isn't too cold")
  seconds = reheat.seconds

  // Cooling can only help once the overshoot is gone, or a longer reheat is needed.
  with_notch = reheated(job, pass, now, reheat)
  with_full = reheated(job, pass, now, Reheat { seconds })
  overshoots = with_notch.map(spot => spot.ticks_above(pass.window.max, ticks_per_second: 1))
  surpluses = with_full.map(spot => spot.ticks_above(pass.window.min, ticks_per_second: 1))
  var span = min(overshoots.max() else panic("a pass has a point"), 4 + 2 * delay) - 1
  for ticks in surpluses { span = min(span, ticks - 1) }

  // Warming can only help once a shorter reheat is enough, or the notch below.
  below = notch_below(reheat.percent, job.flame_step)
  time = ready + delay
  for lesser in [Reheat { seconds: seconds - 1 }, Reheat { seconds, percent: F64(below) }] {
    cold = coldest_first(job, pass, now, lesser)[0].point
    enough = pass.window.min - lesser.lift(job, pass, cold)
    while span > 0 and temperature_ceiling(job, earlier, cold, time + 1, time + span) >= enough {
      span /= 2
    }
  }

  span
}

// If no flame suits this pass, it's not for want of an even seam or a finer notch.
fn needs_luck(job: Job, pass: Pass) -> Bool {
  pass.window.min == pass.window.max or (not pass.is_checked() and job.flame_step == 0)
}

// Whether the finest setting of the flame may jump over this pass's window. If so, the start that's
// found depends on how far ahead the search looks. If not, it's always the first there is.
pub fn may_need_luck(job: Job, pass: Pass) -> Bool {
  shortfall = pass.window.min - job.plate.ambient
  most_lift = shortfall + Reheat { seconds: 1 }.lift(job, pass, pass.line.from)
  needs_luck(job, pass)
    and shortfall > 0.0
    and pass.window.max - pass.window.min <= most_lift / flame.setting_count
}

// A neighbour's heat can take a seam in and out of its window within seconds, so this skips only
// the time in which it's sure to stay too hot, too cold, too uneven or between two notches.
fn probe(job: Job, earlier: [Step], pass: Pass, ready: Int, delay: Int) -> Probe {
  require delay >= 0

  claim if result is :skip(_) { is_unready(job, earlier, pass, ready, delay) }

  now = survey(job, earlier, pass, F64(ready + delay))
  readiness = readiness_from(job, pass, now, ready, delay)
  ticks = match readiness {
    :ready(_) => return :found
    :blocked(:too_hot) =>
      search.longest_stride(now.map(spot => spot.ticks_above(pass.window.max, ticks_per_second: 1)))
    :blocked(:too_cold) => {
      coldest = coldest_first(job, pass, now, Reheat { seconds: delay })[0]
      1 + seconds_too_cold(job, earlier, pass, coldest, ready, delay)
    }
    // A window with next to no width is only hit by luck, and there may be days' worth of seconds
    // to try. On an untouched plate, they're all alike.
    :blocked(:too_narrow | :between_notches) if needs_luck(job, pass) or earlier.is_empty() =>
      search.rough_stride(delay)
    :blocked(:too_narrow | :between_notches) => {
      var seconds = 0
      if pass.is_checked() {
        seconds = seconds_too_uneven(job, earlier, pass, now, ready, delay)
      }

      if job.flame_step > 0 {
        seconds = max(seconds, seconds_between_notches(job, earlier, pass, now, ready, delay))
      }

      1 + seconds
    }
  }

  :skip(Skip { ticks, slices: look_cost(now, readiness) })
}

// Looks for a start from `ready` to `max_delay` seconds after it. If there's none, returns what
// still stands in the way at the end. The earlier steps must have ended by `ready`.
pub fn earliest(
  job: Job,
  earlier: [Step],
  pass: Pass,
  ready: Int,
  max_delay: Int,
  edit budget: Budget,
) -> Readiness {
  require max_delay >= 0

  claim if result is :ready(start) {
    is_in_window(job, earlier, pass, start)
      and has_settable_flame(job, start)
      and is_after(start, ready)
      and is_prompt(job, earlier, pass, ready, start)
  }

  claim if result is :blocked(obstacle) {
    is_blocked(job, earlier, pass, ready, max_delay, obstacle)
      and is_unready(job, earlier, pass, ready, 0)
  }

  at_once = readiness_at(job, earlier, pass, ready, 0, edit budget)
  if at_once is :ready(_) or max_delay == 0 { return at_once }

  outcome = search.first_found(1, max_delay, tried => probe(job, earlier, pass, ready, tried))
  budget.spend(outcome.slices)
  delay = outcome.tick else return readiness_at(job, earlier, pass, ready, max_delay, edit budget)

  :ready(start) =
    readiness_at(job, earlier, pass, ready, delay, edit budget) else panic("the probe found it")
  :ready(start)
}

// Most of the passes in a race need the torch, and their starting point alone shows that.
fn quick_probe(job: Job, earlier: [Step], pass: Pass, ready: Int, delay: Int) -> Probe {
  start = reading(job, earlier, pass.line.from, F64(ready + delay))
  if is_enough(job, pass, start, delay) { return probe(job, earlier, pass, ready, delay) }

  :skip(Skip {
    ticks: 1 + seconds_too_cold(job, earlier, pass, start, ready, delay),
    slices: look_cost([start], :blocked(:too_cold)),
  })
}

// Returns the position of the pass that can start soonest, or in a tie the first, and its delay.
// This always looks at the pass that's been ruled out for the least time, so it follows none past
// the winner's start.
pub fn race(
  job: Job,
  earlier: [Step],
  passes: [Pass],
  ready: Int,
  edit budget: Budget,
) -> (Size, Int)? {
  longest = job.longest_delay()
  var delays = List.filled(passes.size, 0)
  while delays.find_min_by(delay => delay) is some(at) and delays[at] <= longest {
    :skip(skip) =
      quick_probe(job, earlier, passes[at], ready, delays[at]) else return (at, delays[at])
    budget.spend(skip.slices)
    delays[at] += min(skip.ticks, longest + 1)
  }

  none
}
