// Works out how many seconds the search for a start can skip. A neighbour's heat can take a seam in
// and out of its window within seconds, so it skips only the time in which the seam is sure to stay
// too hot, too cold, too uneven or between two notches.
import ./flame { celsius_after, coldest_first, flame_seconds, notch_below, reheated }
import ./job { Job, Pass }
import ./look { Candidate, Look }
import ./search
import ./step { Reading, Reheat, temperature, temperature_ceiling }

// The seconds from a look at which the pass can't start to the next one that's worth taking.
pub fn after(candidate: Candidate, look: Look) -> Int {
  Candidate { job, earlier, pass, .. } = candidate
  match look.verdict {
    :ready(_) => panic("the search has ended")
    :too_hot => search.longest_stride(
      look.unaided.map(spot => spot.ticks_above(pass.window.max, ticks_per_second: 1))
    )
    :too_cold => {
      coldest = coldest_first(job, pass, look.unaided, Reheat { seconds: look.delay })[0]
      1 + seconds_too_cold(candidate, coldest, look.delay)
    }
    // On an untouched plate, all the seconds are alike.
    :misfit(_) if is_searched_roughly(job, pass) or earlier.is_empty() =>
      search.rough_stride(look.delay)
    :misfit(chosen) => {
      var seconds = 0
      if pass.is_checked() { seconds = seconds_too_uneven(candidate, look, chosen.reheat) }
      if job.flame_step > 0 {
        seconds = max(seconds, seconds_between_notches(candidate, look, chosen.reheat))
      }

      1 + seconds
    }
  }
}

// If no flame suits this pass, it's not for want of an even seam or a finer notch, but because its
// window has next to no width. Any second might then suit it, and there may be days' worth to try.
fn is_searched_roughly(job: Job, pass: Pass) -> Bool {
  pass.window.min == pass.window.max or (not pass.is_checked() and job.flame_step == 0)
}

// The pass is searched roughly, and the finest setting of the flame may also jump over its window.
// So the start that's found depends on how far ahead the search looks. For any other pass, it's
// always the first there is.
pub fn is_only_hit_by_luck(job: Job, pass: Pass) -> Bool {
  shortfall = pass.window.min - job.plate.ambient
  most_lift = shortfall + Reheat { seconds: 1 }.lift(job, pass, pass.line.from)
  is_searched_roughly(job, pass)
    and shortfall > 0.0
    and pass.window.max - pass.window.min <= most_lift / flame.setting_count
}

// For how many more seconds a point that's too cold after `delay` is sure to stay so, even with the
// torch on it. Its temperature now, `unaided`, only serves to drop hopeless spans cheaply.
pub fn seconds_too_cold(candidate: Candidate, unaided: Reading, delay: Int) -> Int {
  Candidate { job, earlier, pass, ready } = candidate
  var span = 4 + 2 * delay
  while span > 0 {
    enough = pass.window.min - Reheat { seconds: delay + span }.lift(job, pass, unaided.point)
    (from, to) = (ready + delay + 1, ready + delay + span)
    if unaided.celsius < enough
        and temperature_ceiling(job, earlier, unaided.point, from, to) < enough {
      break
    }

    span /= 2
  }

  span
}

// Two points that no flame suits: one that's enough for `cold` takes `hot` past the window.
data Clash { cold: Reading, hot: Reading }

// Whether the clash is sure to last for `span` seconds after the look that showed it.
fn Clash.lasts(self, candidate: Candidate, look: Look, span: Int) -> Bool {
  Candidate { job, earlier, pass, ready } = candidate
  (time, max_seconds) = (ready + look.delay, look.delay + span)
  ceiling = temperature_ceiling(job, earlier, @cold.point, time + 1, time + span)
  shortest =
    flame_seconds(job, pass, [Reading { ..@cold, celsius: ceiling }], max_seconds) else return true
  floors = look.unaided.map(spot => spot.coldest_in(span))
  longest = flame_seconds(job, pass, floors, max_seconds) else max_seconds

  // For each kelvin that any of those flames gives the cold point, the hot one gets at least this.
  ratio = Reheat { seconds: longest }.coverage(job, pass, @hot.point)
    / Reheat { seconds: shortest }.coverage(job, pass, @cold.point)

  // The cold point stays under a straight line from its ceiling to its last temperature, and the
  // hot one stays above another. So if those clash at both ends of the span, they do throughout.
  last = temperature(job, earlier, @cold.point, F64(time + span))
  [(1, ceiling), (span, last)].all(((seconds, cold)) => {
    @hot.coldest_in(seconds).celsius + ratio * (pass.window.min - cold) > pass.window.max
  })
}

// For how many more seconds no flame can suit a pass whose points are too uneven for `reheat`.
fn seconds_too_uneven(candidate: Candidate, look: Look, reheat: Reheat) -> Int {
  Candidate { job, pass, .. } = candidate
  rising = coldest_first(job, pass, look.unaided, reheat)
  clash = Clash { cold: rising[0], hot: rising[rising.size - 1] }

  // The first guess goes by how soon the hot point could lose its excess.
  overheated = Reading { ..clash.hot, celsius: celsius_after(job, pass, clash.hot, reheat) }
  seconds_too_hot = overheated.ticks_above(pass.window.max, ticks_per_second: 1) - 1
  var span = 2 * min(seconds_too_hot, 2 + look.delay)
  while span > 0 and not clash.lasts(candidate, look, span) { span /= 2 }
  span
}

// For how many more seconds no notch can suit a pass that `reheat`, on the lowest one that's
// enough, takes past its window.
fn seconds_between_notches(candidate: Candidate, look: Look, reheat: Reheat) -> Int {
  Candidate { job, earlier, pass, ready } = candidate
  (time, seconds) = (ready + look.delay, reheat.seconds)

  // Cooling can help once the overshoot is gone.
  with_notch = reheated(job, pass, look.unaided, reheat)
  overshoots = with_notch.map(spot => spot.ticks_above(pass.window.max, ticks_per_second: 1))
  var span = min(search.longest_stride(overshoots), 4 + 2 * look.delay) - 1

  // It can only help sooner if a point comes to need a longer reheat. That does less for the seam's
  // ends than for its middle, so a lower notch of it may fit while an end is still as hot.
  with_full = reheated(job, pass, look.unaided, Reheat { seconds })
  surpluses = with_full.map(spot => spot.ticks_above(pass.window.min, ticks_per_second: 1))
  for ticks in surpluses { span = min(span, ticks - 1) }

  // Warming can only help once a shorter reheat is enough, or the notch below.
  below = F64(notch_below(reheat.percent, job.flame_step))
  for lesser in [Reheat { seconds: seconds - 1 }, Reheat { seconds, percent: below }] {
    cold = coldest_first(job, pass, look.unaided, lesser)[0].point
    enough = pass.window.min - lesser.lift(job, pass, cold)
    while span > 0 and temperature_ceiling(job, earlier, cold, time + 1, time + span) >= enough {
      span /= 2
    }
  }

  span
}
