import ./fixtures { level_line, plan_of, short_pass, steel }
import ./geometry { Line, Point }
import ./heat { Plate }
import ./job { FlameStep, Job, Pass, Spacing, Window }
import ./plain_planner { extremes }
import ./sketches { Cell, Drawing, Few, NotchedStep }
import ./step { Reheat, Step, temperature }

const no_torch = Job { plate: steel(10.0), seams: [], changeover: 0, torch_watts: 0.0 }
const with_torch = Job { ..no_torch, torch_watts: 3000.0 }

// One pass along y = 0, which ends at 25 s.
const earlier = [
  Step {
    seam: 0,
    number: 0,
    pass: short_pass(0.0, 0.0, 250.0),
    ready: 0,
    start: Start { time: 0, reheat: none, celsius: 20.0 },
  },
]

fn first_start(job: Job, steps: [Step], pass: Pass, ready: Int, max_delay: Int) -> Readiness {
  var budget = Budget.unlimited()
  earliest(Candidate { job, earlier: steps, pass, ready }, max_delay, edit budget)
}

fn after_one_pass(pass: Pass, max_delay: Int = 50_000) -> Readiness {
  first_start(no_torch, earlier, pass, 25, max_delay)
}

test "a cold plate is ready at once, even at either end of the window" {
  pass = each(short_pass(0.0, 20.0, 100.0), short_pass(0.0, 0.0, 20.0))
  expect first_start(no_torch, [], pass, 0, 0)
    == :ready(Start { time: 0, reheat: none, celsius: 20.0 })
}

test "a pass waits for the very first second that's inside its window" {
  pass = each(
    short_pass(0.0, 0.0, 100.0),    // It has to cool.
    short_pass(0.0, 40.0, 40.1),    // It's in the window for only a few seconds.
    short_pass(40.0, 60.0, 250.0),  // It's warmed by its neighbour.
    short_pass(61.0, 74.0, 250.0),  // Its neighbour only just warms it enough.
  )
  :ready(start) = after_one_pass(pass) else panic("the window can be reached")
  expect start.time > 25 and pass.window.min <= start.celsius <= pass.window.max
  for time in 25..start.time {
    celsius = temperature(no_torch, earlier, pass.line.from, F64(time))
    expect celsius < pass.window.min or celsius > pass.window.max
  }
}

test "a pass that can't start is told whether it's too hot or too cold" {
  expect after_one_pass(short_pass(0.0, 0.0, 100.0), max_delay: 5) == :blocked(:too_hot)
  expect after_one_pass(short_pass(0.0, 0.0, 19.0)) == :blocked(:too_hot)
  expect after_one_pass(short_pass(500.0, 100.0, 250.0)) == :blocked(:too_cold)
}

test "a cold seam gets the shortest reheat that's enough, with no wait" {
  pass = short_pass(0.0, 100.0, 250.0)
  :ready(start) = first_start(with_torch, [], pass, 60, 50_000) else panic("the torch is enough")
  seconds = start.time - 60
  expect start.reheat == Reheat { seconds }
  expect 100.0 <= start.celsius < 105.0
  expect 20.0 + Reheat { seconds: seconds - 1 }.lift(with_torch, pass, pass.line.from) < 100.0
}

test "a seam that only has to cool isn't reheated" {
  pass = short_pass(0.0, 80.0, 100.0)
  expect first_start(with_torch, earlier, pass, 25, 50_000) == after_one_pass(pass)
}

test "the flame is turned down if one second of it would jump over the window" {
  // A second of full flame gives 3000 / (0.0045 × 250 × 63) = 42 K, and 5 K are needed.
  thin = Job { ..with_torch, plate: steel(1.0) }
  expect first_start(thin, [], short_pass(0.0, 25.0, 30.0), 0, 5000)
      is :ready(Start { time: 1, reheat, .. })
    and reheat == Reheat { seconds: 1, percent: 12.0 }
  expect first_start(thin, [], short_pass(0.0, 25.0, 25.0), 0, 5000) == :blocked(:too_narrow)
}

test "a torch can't heat past the point where the plate loses as much as it gains" {
  weak = Job { ..with_torch, torch_watts: 100.0 }
  expect first_start(weak, [], short_pass(0.0, 100.0, 250.0), 0, 50_000) == :blocked(:too_cold)
}

type Hundredths = Int where 2 <= it <= 500

test "a window that the torch can reach is met as soon as if it had no top" (
  rise: u8,
  width: Hundredths,
  thickness: Few,
  torch: Few,
) {
  job = Job {
    ..no_torch,
    plate: steel(F64(thickness * thickness)),
    torch_watts: [3000.0, 10_000.0, 30_000.0][torch - 1],
  }

  min = 21.0 + F64(rise)
  :ready(open) = first_start(job, [], short_pass(0.0, min, 1e6), 0, 5000) else panic("it's enough")
  found = first_start(job, [], short_pass(0.0, min, min + F64(width) / 100.0), 0, 5000)
  expect found is :ready(start) and start.time == open.time
}

const horizon = 300

// The first second that's inside the window, with the fewest seconds of full flame that it needs.
// `unaided` has the temperature for each second of delay, and `lifts` what each reheat adds to it.
fn plain_start(unaided: [F64], lifts: [F64], window: Window) -> (Int, Int)? {
  for delay, celsius in unaided {
    if celsius <= window.max and celsius + lifts[delay] >= window.min {
      return (delay, try lifts.find_where(lift => celsius + lift >= window.min))
    }
  }

  none
}

// The values at which a curve peaks or dips, with its ends and one from the middle.
fn turning_values(curve: [F64]) -> List<F64> {
  var values: List<F64> = [curve[0], curve[curve.size / 5], curve[curve.size - 1]]
  for at in 1..curve.size - 1 {
    if (curve[at] - curve[at - 1]) * (curve[at + 1] - curve[at]) < 0.0 { values.push(curve[at]) }
  }

  values
}

// A drawn window would seldom be met for just a moment, so these are put at the peaks and dips.
test "no wait or reheat is longer than needed, even if the window is only grazed" (
  drawing: Drawing,
  place: (Cell, Cell),
  torch: Cell,
) {
  welded = plan_of(drawing.job(), trials: 0).schedule
  job = Job { ..welded.job, torch_watts: [0.0, 30.0, 300.0, 5000.0][torch] }
  from = Point { x: 45.0 * F64(place.0), y: 45.0 * F64(place.1) - 30.0 }
  pass = Pass { ..short_pass(0.0, 0.0, 0.0), line: Line { from, to: Point { x: 200.0, y: 0.0 } } }

  ready = welded.ready()
  unaided =
    List.filled_by(horizon + 1, delay => temperature(job, welded.steps, from, F64(ready + delay)))
  lifts = List.filled_by(horizon + 1, seconds => Reheat { seconds }.lift(job, pass, from))
  aided = List.filled_by(horizon + 1, delay => unaided[delay] + lifts[delay])
  for edge in turning_values(unaided) + turning_values(aided) {
    for window in [
      Window { min: -100.0, max: edge + 1e-6 },
      Window { min: edge - 20.0, max: edge + 1e-6 },
      Window { min: edge - 1e-6, max: edge + 20.0 },
    ] {
      found = match first_start(job, welded.steps, Pass { ..pass, window }, ready, horizon) {
        :ready(start) => some((start.time - ready, start.reheat?.seconds else 0))
        :blocked(_) => none
      }

      expect found == plain_start(unaided, lifts, window)
    }
  }
}

test "a point that's too hot is told before one that's too cold, wherever it is on the line" {
  // Just after the earlier pass, its end is molten, and the steel 500 mm away is cold.
  (hot, cold) = (Point { x: 100.0, y: 0.0 }, Point { x: 100.0, y: 500.0 })
  line = each(Line { from: hot, to: cold }, Line { from: cold, to: hot })
  pass = Pass { ..short_pass(0.0, 75.0, 200.0), line, spacing: 100.0 }
  expect after_one_pass(pass, max_delay: 5) == :blocked(:too_hot)
  expect after_one_pass(pass) == :blocked(:too_cold)
}

test "a seam is stuck if the torch overheats its middle before its ends are warm" {
  thick = Job { ..with_torch, plate: steel(30.0) }
  ends_only = Pass { ..short_pass(0.0, 150.0, 175.0), line: level_line(0.0, 1000.0), spacing: 1e3 }
  expect first_start(thick, [], ends_only, 0, 50_000) is :ready(_)
  expect first_start(thick, [], Pass { ..ends_only, spacing: 500.0 }, 0, 50_000)
    == :blocked(:too_narrow)
}

test "an uneven seam is given up on in time, even if the plate takes years to settle" {
  slab = Job { ..with_torch, plate: Plate { ..steel(1000.0), surface_loss: 1e-6 } }
  pass = Pass { ..short_pass(0.0, 30.0, 30.1), line: level_line(0.0, 1000.0), spacing: 500.0 }
  expect first_start(slab, earlier, pass, 25, slab.longest_delay()) == :blocked(:too_narrow)
}

// The search skips an uneven seam's seconds on the strength of this.
test "a longer reheat never covers a point of its line better" (
  thickness: u8,
  length: u16,
  place: Cell,
  seconds: (u16, u8),
) {
  job = Job { ..with_torch, plate: steel(1.0 + F64(thickness)) }
  pass = Pass { ..short_pass(0.0, 75.0, 200.0), line: level_line(0.0, 1.0 + F64(length)) }
  point = pass.line.point_at([0.0, 0.1, 0.5, 0.8][place])
  shorter = Reheat { seconds: 1 + Int(seconds.0) }
  longer = Reheat { seconds: shorter.seconds + 1 + Int(seconds.1) }
  expect 0.0 < longer.coverage(job, pass, point) <= shorter.coverage(job, pass, point) + 1e-12
  expect shorter.coverage(job, pass, point) <= 1.0 + 1e-12
}

// The lowest top that a window with this bottom can have, if these temperatures are to fit in it.
fn lowest_top(unaided: [F64], lifts: [List<F64>], bottom: F64, flame_step: FlameStep) -> F64? {
  row = try lifts.first_where(each => extremes(unaided, each, 100.0).0 >= bottom)
  extremes(unaided, row, try plain_planner.flames(unaided, row, bottom, flame_step).last()).1
}

// Some drawn seams, and a pass that runs across them once they're welded.
data Crossing { drawing: Drawing, place: (Cell, Cell), run: Few, torch: Cell }

// Each window's bottom is only just reached, or needs the torch. Its top only just fits at times.
fn Crossing.expect_first_second(self, spacing: Spacing, flame_step: FlameStep, choice: u8) {
  welded = plan_of(@drawing.job(), trials: 0).schedule
  job = Job { ..welded.job, torch_watts: [5000.0, 40_000.0, 300.0, 0.0][@torch], flame_step }
  from = Point { x: 45.0 * F64(@place.0), y: 45.0 * F64(@place.1) - 30.0 }
  line = Line { from, to: Point { x: 70.0 * F64(@run), y: 0.0 } }
  pass = Pass { ..short_pass(0.0, 0.0, 0.0), line, spacing }

  (ready, points) = (welded.ready(), plain_planner.check_points(pass))
  lifts = List.filled_by(horizon + 1, seconds => plain_planner.full_lifts(job, pass, seconds))
  unaided = List.filled_by(horizon + 1, delay => {
    points.map(point => temperature(job, welded.steps, point, F64(ready + delay)))
  })

  bottoms = [100.0, 30.0, 0.0].flat_map(percent => {
    turning_values(List.filled_by(horizon + 1, at => extremes(unaided[at], lifts[at], percent).0))
  })

  bottom = bottoms[Int(choice) % bottoms.size] - 1e-6
  tops = List.filled_by(
    horizon + 1,
    delay => lowest_top(unaided[delay], lifts[..delay + 1], bottom, flame_step),
  )
  for top in record_lows(tops.filter_map(each => each)) {
    for window in [
      Window { min: bottom, max: top + 1e-7 },
      Window { min: bottom, max: top - 1e-7 },
    ] {
      found = match first_start(job, welded.steps, Pass { ..pass, window }, ready, horizon) {
        :ready(start) => some((start.time - ready, start.reheat else Reheat { seconds: 0 }))
        :blocked(_) => none
      }

      expect found == plain_checked_start(unaided, lifts, window, flame_step)
    }
  }
}

test "a checked pass starts at the first second that suits all its points, however short the spell" (
  crossing: Crossing,
  choice: u8,
) {
  crossing.expect_first_second(60.0, 0, choice)
}

test "any pass starts at the first second at which a notch suits it, however short the spell" (
  crossing: Crossing,
  is_checked: Bool,
  flame_step: NotchedStep,
  choice: u8,
) {
  crossing.expect_first_second(if is_checked { 60.0 } else { 0.0 }, flame_step, choice)
}

// Some of the values that are lower than all before them, among them the lowest.
fn record_lows(curve: [F64]) -> List<F64> {
  var lows = List<F64>()
  for value in curve {
    if value < (lows.last() else F64.infinity()) { lows.push(value) }
  }

  lows.reversed().chunks(1 + lows.size / 4).map(chunk => chunk[0])
}

fn plain_checked_start(
  unaided: [List<F64>],
  lifts: [List<F64>],
  window: Window,
  flame_step: FlameStep,
) -> (Int, Reheat)? {
  for delay, row in unaided {
    return (
      delay,
      plain_planner.reheat_for(row, lifts[..delay + 1], window, flame_step) else continue,
    )
  }

  none
}

// The search backs up from a skip that lands in a long spell, so the tests above seldom notice one
// that goes too far. This looks at the skip from every second.
fn expect_safe_skips(job: Job, pass: Pass) {
  points = plain_planner.check_points(pass)
  lifts = List.filled_by(horizon + 1, seconds => plain_planner.full_lifts(job, pass, seconds))
  var next_start = Int.max_value()
  for delay in reverse 0..horizon + 1 {
    unaided = points.map(point => temperature(job, earlier, point, F64(25 + delay)))
    look = quick_probe(Candidate { job, earlier, pass, ready: 25 }, delay)
    if plain_planner.reheat_for(unaided, lifts[..delay + 1], pass.window, job.flame_step) is none {
      expect look is :skip(skip) and skip.ticks <= next_start - delay
    } else {
      expect look is :found
      next_start = delay
    }
  }
}

test "no skip passes over a second that suits a checked pass" {
  (x1, y1, x2, y2) = each(
    (0.0, 0.0, 100.0, 0.0),       // It all cools together.
    (100.0, 0.0, 100.0, 60.0),    // Its far end is being warmed.
    (100.0, 0.0, 100.0, 600.0),   // Its far end stays cold.
    (90.0, -200.0, 90.0, 200.0),  // The torch does most for its hot middle.
  )
  line = Line { from: Point { x: x1, y: y1 }, to: Point { x: x2, y: y2 } }
  job = Job { ..no_torch, plate: steel(each(6.0, 20.0, 100.0)), torch_watts: 30_000.0 }
  (min, width) = (each(25.0, 120.0), each(3.0, 12.0, 80.0))
  expect_safe_skips(job, Pass { ..short_pass(0.0, min, min + width), line, spacing: 200.0 })
}

test "no skip passes over a second at which a notch suits a pass" {
  (y1, x2, y2, spacing) = each(
    (0.0, 0.0, 0.0, 0.0),          // It cools.
    (60.0, 0.0, 60.0, 0.0),        // It's being warmed.
    (30.0, 100.0, 70.0, 200.0),    // Its ends do both.
    (-200.0, 90.0, 200.0, 200.0),  // The torch does most for its hot middle.
  )
  line = Line { from: Point { x: 90.0, y: y1 }, to: Point { x: x2, y: y2 } }
  (plate, flame_step) = (steel(each(6.0, 40.0)), each(3, 30, 100))
  job = Job { ..no_torch, plate, torch_watts: 30_000.0, flame_step }
  (min, width) = (each(60.0, 150.0), each(0.5, 12.0))
  expect_safe_skips(job, Pass { ..short_pass(0.0, min, min + width), line, spacing })
}

test "a window between two notches is given up on in time, even if the plate takes years to settle" {
  plate = Plate { ..steel(1000.0), surface_loss: 1e-6 }
  slab = Job { ..no_torch, plate, torch_watts: 1e6, flame_step: 50 }
  pass = Pass { ..short_pass(500.0, 30.0, 30.5), spacing: each(0.0, 50.0) }
  expect first_start(Job { ..slab, flame_step: 0 }, earlier, pass, 25, 5) is :ready(_)
  expect first_start(slab, earlier, pass, 25, slab.longest_delay()) == :blocked(:between_notches)
}
