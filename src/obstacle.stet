// What can hold a pass up, in the terms that claims use. These rules are kept apart from the search
// in readiness.stet, and share only its temperatures, so that one slip can't change both.
import ./job { Job, Pass }
import ./step { Reading, Reheat, Start, Step, survey }

// A window is too narrow if no setting of the torch's flame puts all the check points inside it:
// they differ too much, or the smallest change of the flame jumps over it. It's between notches if
// there's such a setting, but the torch's valve doesn't have it.
pub type Obstacle = too_hot | too_cold | too_narrow | between_notches

spec fn is_inside(pass: Pass, celsius: F64) -> Bool {
  pass.window.min <= celsius <= pass.window.max
}

pub spec fn are_inside(pass: Pass, unaided: [Reading]) -> Bool {
  every spot in unaided { is_inside(pass, spot.celsius) }
}

// So many seconds of full flame lift every point that's below the window up to it.
pub spec fn would_reach(job: Job, pass: Pass, unaided: [Reading], seconds: Int) -> Bool {
  opaque

  every spot in unaided {
    spot.celsius >= pass.window.min
      or Reheat { seconds }.lift(job, pass, spot.point) >= pass.window.min - spot.celsius
  }
}

// That many seconds are enough, and one fewer isn't.
pub spec fn is_just_enough(job: Job, pass: Pass, unaided: [Reading], seconds: Int) -> Bool {
  seconds >= 1
    and would_reach(job, pass, unaided, seconds)
    and (seconds == 1 or not would_reach(job, pass, unaided, seconds - 1))
}

// The obstacle is a true reason why the `unaided` points aren't all in the window, even with up to
// `seconds` of the torch. The window is too narrow, or between notches, only if the shortest full
// flame misses it.
pub spec fn is_in_the_way(
  job: Job,
  pass: Pass,
  unaided: [Reading],
  seconds: Int,
  obstacle: Obstacle,
) -> Bool {
  opaque

  is_hot = any spot in unaided { spot.celsius > pass.window.max }
  not are_inside(pass, unaided) and match obstacle {
    :too_hot => is_hot
    :too_cold => not is_hot and (seconds < 1 or not would_reach(job, pass, unaided, seconds))
    :too_narrow | :between_notches => not is_hot
      and any shortest in 1..=seconds { misses(job, pass, unaided, shortest) }
  }
}

// The shortest full flame that's enough is this long, and it leaves a point outside the window.
pub spec fn misses(job: Job, pass: Pass, unaided: [Reading], seconds: Int) -> Bool {
  is_just_enough(job, pass, unaided, seconds) and any spot in unaided {
    not is_inside(pass, spot.celsius + Reheat { seconds }.lift(job, pass, spot.point))
  }
}

// The obstacle really is in the way of a start that's `delay` seconds after `ready`.
pub spec fn is_blocked(
  job: Job,
  earlier: [Step],
  pass: Pass,
  ready: Int,
  delay: Int,
  obstacle: Obstacle,
) -> Bool {
  opaque

  0 <= delay <= Int.max_value()
    and is_in_the_way(job, pass, survey(job, earlier, pass, F64(ready + delay)), delay, obstacle)
}

// Any reheat is needed, and couldn't be a second shorter.
pub spec fn has_least_reheat(job: Job, earlier: [Step], pass: Pass, start: Start) -> Bool {
  unaided = survey(job, earlier, pass, F64(start.time))
  if start.reheat is some(reheat) {
    not are_inside(pass, unaided) and is_just_enough(job, pass, unaided, reheat.seconds)
  }
}

// Something is in the way of a start that's `delay` seconds after `ready`.
pub spec fn is_unready(job: Job, earlier: [Step], pass: Pass, ready: Int, delay: Int) -> Bool {
  is_blocked(job, earlier, pass, ready, delay, :too_hot)
    or is_blocked(job, earlier, pass, ready, delay, :too_cold)
    or is_blocked(job, earlier, pass, ready, delay, :too_narrow)
    or is_blocked(job, earlier, pass, ready, delay, :between_notches)
}

// No time is wasted: the pass starts at once, or it couldn't have started a second sooner.
pub spec fn is_prompt(job: Job, earlier: [Step], pass: Pass, ready: Int, start: Start) -> Bool {
  opaque

  has_least_reheat(job, earlier, pass, start)
    and (start.time == ready or is_unready(job, earlier, pass, ready, start.time - ready - 1))
}
