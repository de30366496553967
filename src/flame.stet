// Chooses how long to play the torch on a pass's points, and how far to turn it down.
import ./job { FlameStep, Job, Pass }
import ./obstacle { Obstacle, is_just_enough, would_reach }
import ./step { Reading, Reheat, is_settable }

// Whether this point is up to the window after so many seconds of full flame.
pub fn is_enough(job: Job, pass: Pass, spot: Reading, seconds: Int) -> Bool {
  spot.celsius >= pass.window.min
    or Reheat { seconds }.lift(job, pass, spot.point) >= pass.window.min - spot.celsius
}

// The fewest seconds of full flame that lift this point to the window, if `short` are too few.
fn seconds_to_lift(job: Job, pass: Pass, spot: Reading, short: Int, max_seconds: Int) -> Int? {
  claim if result is some(seconds) {
    short < seconds <= max_seconds
      and (seconds - 1 == short or not is_enough(job, pass, spot, seconds - 1))
  }

  claim if result is none {
    max_seconds <= short or not is_enough(job, pass, spot, max_seconds)
  }

  if max_seconds <= short or not is_enough(job, pass, spot, max_seconds) { return none }

  var too_few = short, enough = max_seconds
  while enough - too_few > 1 {
    middle = too_few + (enough - too_few) / 2
    if is_enough(job, pass, spot, middle) { enough = middle } else { too_few = middle }
  }

  enough
}

// The fewest seconds of full flame that lift all these points to the window.
pub fn flame_seconds(job: Job, pass: Pass, unaided: [Reading], max_seconds: Int) -> Int? {
  claim if result is some(seconds) {
    seconds <= max_seconds and is_just_enough(job, pass, unaided, seconds)
  }

  claim if result is none {
    max_seconds < 1 or not would_reach(job, pass, unaided, max_seconds)
  }

  // The coldest point usually takes longest, and then the others need only one look each.
  var seconds = 0, cold = unaided.find_min_by(spot => spot.celsius) else panic("a pass has a point")
  loop {
    invariant seconds == 0
      or (0 < seconds <= max_seconds and not is_enough(job, pass, unaided[cold], seconds))

    seconds = try seconds_to_lift(job, pass, unaided[cold], seconds, max_seconds)
    cold = unaided.find_where(spot => not is_enough(job, pass, spot, seconds)) else return seconds
  }
}

// A flame's percentage has at most three decimals.
const finest_scale = 1000.0

// So without notches, a flame can be set in this many equal steps up to full.
pub const setting_count = 100.0 * finest_scale

// Rounds the percentage `least` up, with as few decimals as keep it within `most`.
fn flame_setting(least: F64, most: F64) -> F64 {
  settings = [1.0, 10.0, 100.0, finest_scale].map(scale => (least * scale).ceil() / scale)
  settings.first_where(percent => percent <= most) else settings[settings.size - 1]
}

expect flame_setting(98.2, 99.5) == 99.0 and flame_setting(98.21, 98.9) == 98.3
expect flame_setting(0.0123, 0.0135) == 0.013 and flame_setting(50.0001, 50.0001) == 50.001

// Rounds the percentage `least` up to a notch.
fn notch_for(least: F64, flame_step: FlameStep) -> Int {
  require flame_step > 0

  claim 1 <= result <= 100 and (result % flame_step == 0 or result == 100)

  // It's enough, and no lower notch is.
  claim if least <= 100.0 { least <= F64(result) }
  claim every lower in 1..result {
    if lower % flame_step == 0 { F64(lower) < least }
  }

  var notch: Int = flame_step
  while notch < 100 and F64(notch) < least { notch += flame_step }
  min(notch, 100)
}

test notch_for {
  80.9, 10    => 90
  60.0, 10    => 60
  60.0001, 10 => 70
  0.0, 10     => 10
  90.0, 30    => 90
  90.1, 30    => 100
  98.561, 1   => 99
  0.5, 100    => 100
}

// The highest notch that's less than this percentage, or 0 if there's none.
pub fn notch_below(percent: F64, flame_step: FlameStep) -> Int {
  (notch_for(percent, flame_step) - 1) / flame_step * flame_step
}

test notch_below {
  90.0, 10  => 80
  100.0, 30 => 90
  30.0, 30  => 0
}

// The least percentage of so many seconds of flame that lifts all these points to the window, and
// the most that lifts none above it.
fn flame_limits(job: Job, pass: Pass, unaided: [Reading], seconds: Int) -> (F64, F64) {
  var least = 0.0, most = 100.0
  for spot in unaided {
    full_lift = Reheat { seconds }.lift(job, pass, spot.point)
    least = max(least, 100.0 * ((pass.window.min - spot.celsius) / full_lift))
    most = min(most, 100.0 * ((pass.window.max - spot.celsius) / full_lift))
  }

  (least, most)
}

pub fn celsius_after(job: Job, pass: Pass, spot: Reading, reheat: Reheat) -> F64 {
  spot.celsius + reheat.lift(job, pass, spot.point)
}

pub fn reheated(job: Job, pass: Pass, unaided: [Reading], reheat: Reheat) -> List<Reading> {
  unaided.map(spot => Reading { ..spot, celsius: celsius_after(job, pass, spot, reheat) })
}

// These readings, in the order of the temperatures that the reheat would bring them to.
pub fn coldest_first(job: Job, pass: Pass, unaided: [Reading], reheat: Reheat) -> List<Reading> {
  // A sort works out its key at every comparison, and a lift is costly.
  unaided
    .map(spot => (celsius_after(job, pass, spot, reheat), spot))
    .sorted_by(((celsius, _)) => celsius)
    .map(((_, spot)) => spot)
}

// A reheat, and the one that a torch without notches would give in its place.
pub data Flame { reheat: Reheat, unnotched: Reheat }

// Returns the shortest reheat that lifts all these points to the bottom of the window. The flame is
// turned down only if a full one would take one of them past the top.
pub fn shortest_flame(job: Job, pass: Pass, unaided: [Reading], max_seconds: Int) -> Flame? {
  claim if result is some(Flame { reheat, .. }) {
    reheat.seconds <= max_seconds
      and is_just_enough(job, pass, unaided, reheat.seconds)
      and is_settable(job, reheat)
  }

  claim if result is none {
    max_seconds < 1 or not would_reach(job, pass, unaided, max_seconds)
  }

  seconds = try flame_seconds(job, pass, unaided, max_seconds)
  full = Reheat { seconds }
  if unaided.all(spot => celsius_after(job, pass, spot, full) <= pass.window.max) {
    return Flame { reheat: full, unnotched: full }
  }

  (least, most) = flame_limits(job, pass, unaided, seconds)
  unnotched = Reheat { seconds, percent: flame_setting(least, most) }
  if job.flame_step == 0 { return Flame { reheat: unnotched, unnotched } }

  Flame { reheat: Reheat { seconds, percent: F64(notch_for(least, job.flame_step)) }, unnotched }
}

pub fn fits(job: Job, pass: Pass, unaided: [Reading], reheat: Reheat) -> Bool {
  unaided.all(spot => pass.window.has(celsius_after(job, pass, spot, reheat)))
}

// What's to blame if this flame doesn't fit the points that it was chosen for.
pub fn Flame.misfit(self, job: Job, pass: Pass, unaided: [Reading]) -> Obstacle {
  claim result is :too_narrow | :between_notches

  if job.flame_step > 0 and fits(job, pass, unaided, @unnotched) {
    :between_notches
  } else {
    :too_narrow
  }
}
