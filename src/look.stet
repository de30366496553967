// Looks at one second, to see whether a pass could start then.
import ./flame { Flame, celsius_after, fits, shortest_flame }
import ./job { Job, Pass }
import ./obstacle { are_inside, is_in_the_way, is_just_enough }
import ./step { Reading, Start, Step, has_settable_flame, is_after, is_in_window, survey }

// A pass that could come next. The welder is ready for it at `ready`, and the earlier steps must
// have ended by then.
pub data Candidate { job: read Job, earlier: [Step], pass: Pass, ready: Int }

// A misfit is a flame that's enough for the cold points, but leaves some point outside the window.
pub type Verdict = ready(Start) | too_hot | too_cold | misfit(Flame)

// The candidate `delay` seconds after the welder is ready, if the torch may use all of that time.
// `unaided` is how its check points would be then without the torch.
pub data Look { delay: Int, unaided: List<Reading>, verdict: Verdict }

pub fn Candidate.look(self, delay: Int) -> Look {
  require delay >= 0

  claim if result.verdict is :ready(start) { is_in_window(@job, @earlier, @pass, start) }

  unaided = survey(@job, @earlier, @pass, F64(@ready + delay))
  verdict = @judge(unaided, delay)
  if verdict is :ready(start) {
    proof suited_start_is_in_window(@job, @earlier, @pass, start)
  }

  Look { delay, unaided, verdict }
}

fn Candidate.judge(self, unaided: [Reading], delay: Int) -> Verdict {
  require delay >= 0

  claim if result is :ready(start) {
    start.time == @ready + delay
      and is_after(start, @ready)
      and suits(@job, @pass, unaided, start)
      and has_settable_flame(@job, start)
  }

  claim if result is :too_hot { is_in_the_way(@job, @pass, unaided, delay, :too_hot) }
  claim if result is :too_cold { is_in_the_way(@job, @pass, unaided, delay, :too_cold) }
  claim if result is :misfit(_) {
    is_in_the_way(@job, @pass, unaided, delay, :too_narrow)
      and is_in_the_way(@job, @pass, unaided, delay, :between_notches)
  }

  time = @ready + delay
  if unaided.all(spot => @pass.window.has(spot.celsius)) {
    return :ready(Start { time, reheat: none, celsius: unaided[0].celsius })
  }

  if unaided.any(spot => spot.celsius > @pass.window.max) { return :too_hot }

  chosen = shortest_flame(@job, @pass, unaided, delay) else return :too_cold
  reheat = chosen.reheat
  if not fits(@job, @pass, unaided, reheat) { return :misfit(chosen) }

  :ready(Start { time, reheat, celsius: celsius_after(@job, @pass, unaided[0], reheat) })
}

// This start has all the points in the window, by the least reheat, and records the first one's
// temperature.
spec fn suits(job: Job, pass: Pass, unaided: [Reading], start: Start) -> Bool {
  not unaided.is_empty()
    and if start.reheat is some(reheat) {
      not are_inside(pass, unaided)
        and is_just_enough(job, pass, unaided, reheat.seconds)
        and identical(start.celsius, celsius_after(job, pass, unaided[0], reheat))
        and every spot in unaided { pass.window.has(celsius_after(job, pass, spot, reheat)) }
    } else {
      are_inside(pass, unaided) and identical(start.celsius, unaided[0].celsius)
    }
}

proof fn suited_start_is_in_window(job: Job, earlier: [Step], pass: Pass, start: Start) {
  require suits(job, pass, survey(job, earlier, pass, F64(start.time)), start)

  claim is_in_window(job, earlier, pass, start)
}
