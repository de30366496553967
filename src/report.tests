import ./fixtures { job_of, plan_of }
import ./plain_planner
import ./sketches { Checks, Few, NotchedStep, Shop, Sketch, with_checks }
import ./step { temperature }
import ./welder

type Thousandths = Int where -100_000 <= it <= 400_000
type Margin = Int where 0 <= it <= 100

// The first pass starts at the air's temperature, so that can be put as near a limit as need be.
test "a printed temperature is inside the printed window, and near the true one" (
  air: Thousandths,
  below: Margin,
  above: Margin,
) {
  (min, max) = (F64(air - below) / 1000.0, F64(air + above) / 1000.0)
  var job = job_of(["a,0,0,100,0,1,240,1.5,{min},{max}"])
  job.plate.ambient = F64(air) / 1000.0
  steps = plan_of(job, trials: 0).schedule.steps

  printed = cell(job, steps, 0, :celsius).to_float() else panic("a number")
  expect cell(job, steps, 0, :window) == "{min} to {max}"
  expect min <= printed <= max and printed.is_near(job.plate.ambient, 0.0501)
}

// The plain heat model is too coarse to judge windows this narrow, so this uses the program's own,
// and allows no margin.
test "the printed flame brings the starting point into its window, however narrow" (
  rise: u8,
  width: Few,
  torch: Few,
) {
  min = 21.0 + F64(rise)
  for scale in [0.003, 0.03, 0.3, 3.0] {
    max = min + scale * F64(width)
    var job = job_of(["a,0,0,100,0,1,240,1.5,{min},{max}", "b,0,150,100,150,1,240,1.5,{min},{max}"])
    job.torch_watts = [3000.0, 10_000.0, 30_000.0][torch - 1]
    steps = plan_of(job, trials: 0).schedule.steps
    for at, step in steps {
      (seconds, percent) = welder.reheat_in(cell(job, steps, at, :reheat))
      unaided = temperature(job, steps[..at], step.pass.line.from, F64(step.start.time))
      expect min
        <= unaided + Reheat { seconds, percent }.lift(job, step.pass, step.pass.line.from)
        <= max
    }
  }
}

test "the printed reheat brings every check point into its window, with no margin" (
  rise: u8,
  width: Few,
  torch: Few,
) {
  min = 21.0 + F64(rise)
  for scale in [0.02, 0.1] {
    max = min + scale * F64(width) * (min - 20.0)
    var job = job_of(["a,0,0,100,0,2,240,1.5,{min},{max}", "b,0,50,0,150,1,240,1.5,{min},{max}"])
    job = Job {
      ..with_checks(job, [:close, :ends_only, :wide]),
      torch_watts: 20_000.0 * F64(torch),
    }

    steps = plan_of(job, trials: 0).schedule.steps
    for at, step in steps {
      (seconds, percent) = welder.reheat_in(cell(job, steps, at, :reheat))
      for point in plain_planner.check_points(step.pass) {
        unaided = temperature(job, steps[..at], point, F64(step.start.time))
        expect min <= unaided + Reheat { seconds, percent }.lift(job, step.pass, point) <= max
      }

      for printed in cell(job, steps, at, :extremes).split_text(" to ") {
        expect printed.to_float() is some(celsius) and min <= celsius <= max
      }
    }
  }
}

test "a welder who measures at every check point finds the printed plan true" (
  sketches: (Sketch, Sketch),
  shop: Shop,
  checks: Checks,
) {
  var job = with_checks(shop.job([sketches.0, sketches.1]), checks)
  job.seams[1].name = "other"
  _ = welder.follow_plan(job, plan_text(plan_of(job, trials: 5)))
}

test "a welder whose torch has notches can set each printed flame, and finds the plan true" (
  flame_step: NotchedStep,
  checks: Checks,
) {
  // The first pass takes any flame. The others wait until its heat lets a notch fit.
  rows = [
    "a,0,0,100,0,1,240,1.5,60,250",
    "a,0,0,100,0,1,240,1.5,100,115",
    "b,0,120,60,120,1,240,1.5,90,105",
    "c,0,-150,60,-150,1,240,1.5,90,105",
  ]
  job = Job { ..with_checks(job_of(rows), checks), torch_watts: 20_000.0, flame_step }
  _ = welder.follow_plan(job, plan_text(plan_of(job, trials: 5)))
}

fn printed_arc(row: Str) -> Text {
  job = job_of([row])
  cell(job, plan_of(job, trials: 0).schedule.steps, 0, :arc)
}

type Micrometres = Int where -900_000_000 <= it <= 900_000_000

test "an arc of whole seconds is printed as that, wherever its seam is" (
  from: (Micrometres, Micrometres),
  duration: u8,
  speed: u8,
) {
  (seconds, tenths_per_second) = (1 + Int(duration), 1 + Int(speed))
  (run, rise) = each((100, 0), (0, -100), (60, 80), (-96, 28))  // Each is a tenth of a millimetre.
  tenths = seconds * tenths_per_second
  ends = [from.0, from.1, from.0 + tenths * run, from.1 + tenths * rise]
  line = ends.map(micrometres => "{F64(micrometres) / 1000.0}").join(",")
  expect printed_arc("a,{line},1,{6 * tenths_per_second},1,0,200") == clock(seconds)
}

test "an arc is rounded up, unless it's within a millionth of a whole second from 1 up" {
  (seconds, printed) = each(
    ("29.999999", "0:30"),
    ("30.000001", "0:30"),
    ("30.000001001", "0:31"),
    ("30.4", "0:31"),
    ("1.000001", "0:01"),
    ("0.0000005", "0:01"),
  )
  expect printed_arc("a,0,0,{seconds},0,1,60,1,0,200") == printed
}

fn refusal_of(job: Job) -> Text? {
  _ = plan_of(job, trials: 0) catch unreachable { return stuck_text(job, unreachable.seams[0]) }
  none
}

test "a lone pass's refusal blames the notches, or else is the one that it gets without them" {
  window = each("0,15", "100,100", "100,100.01", "100,105", "1400,1500")
  var job = job_of(["a,0,0,{each(50, 900)},0,1,260,1.5,{window}"])
  job.seams[0].passes[0].spacing = each(0.0, 100.0)
  job.torch_watts = each(3000.0, 20_000.0)
  flame_step = each(7, 100)
  refusal = refusal_of(Job { ..job, flame_step }) else return
  if refusal_of(job) is some(without_notches) {
    expect refusal == without_notches
  } else {
    expect refusal.contains(": no notch of --flame-step {flame_step} suits it with a ")
  }
}
