import ./fixtures { job_of }
import ./sequencer
import ./sketches { Few }
import ./step { temperature }
import ./welder

type Thousandths = Int where -100_000 <= it <= 400_000
type Margin = Int where 0 <= it <= 100

// The first pass starts at the air's temperature, so that can be put as near a limit as need be.
test "a printed temperature is inside the printed window, and near the true one" (
  air: Thousandths,
  below: Margin,
  above: Margin,
) {
  (min, max) = (F64(air - below) / 1000.0, F64(air + above) / 1000.0)
  var job = job_of(["a,0,0,100,0,1,240,1.5,{min},{max}"])
  job.plate.ambient = F64(air) / 1000.0
  steps = sequencer.plan(job, 0).schedule.steps

  printed = cell(job, steps, 0, :celsius).to_float() else panic("a number")
  expect cell(job, steps, 0, :window) == "{min} to {max}"
  expect min <= printed <= max and printed.is_near(job.plate.ambient, 0.0501)
}

// The plain heat model is too coarse to judge windows this narrow, so this uses the program's own,
// and allows no margin.
test "the printed flame brings the starting point into its window, however narrow" (
  rise: u8,
  width: Few,
  torch: Few,
) {
  min = 21.0 + F64(rise)
  for scale in [0.003, 0.03, 0.3, 3.0] {
    max = min + scale * F64(width)
    var job = job_of(["a,0,0,100,0,1,240,1.5,{min},{max}", "b,0,150,100,150,1,240,1.5,{min},{max}"])
    job.torch_watts = [3000.0, 10_000.0, 30_000.0][torch - 1]
    steps = sequencer.plan(job, 0).schedule.steps
    for at, step in steps {
      (seconds, percent) = welder.reheat_in(cell(job, steps, at, :reheat))
      unaided = temperature(job, steps[..at], step.pass.line.from, F64(step.start.time))
      expect min
        <= unaided + Reheat { seconds, percent }.lift(job, step.pass, step.pass.line.from)
        <= max
    }
  }
}
