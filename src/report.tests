import ./fixtures { job_of }
import ./sequencer

type Thousandths = Int where -100_000 <= it <= 400_000
type Margin = Int where 0 <= it <= 100

// The first pass starts at the air's temperature, so that can be put as near a limit as need be.
test "a printed temperature is inside the printed window, and near the true one" (
  air: Thousandths,
  below: Margin,
  above: Margin,
) {
  (min, max) = (F64(air - below) / 1000.0, F64(air + above) / 1000.0)
  var job = job_of(["a,0,0,100,0,1,240,1.5,{min},{max}"])
  job.plate.ambient = F64(air) / 1000.0
  steps = sequencer.plan(job, 0).schedule.steps

  printed = cell(job, steps, 0, :celsius).to_float() else panic("a number")
  expect cell(job, steps, 0, :window) == "{min} to {max}"
  expect min <= printed <= max and printed.is_near(job.plate.ambient, 0.0501)
}
