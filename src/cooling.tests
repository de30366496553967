import math { pi, tau }
import ./fixtures { is_within, job_of, steel }
import ./heat { Plate }
import ./sequencer
import ./sketches { Cell, Few, Sketches, sketched_job }

fn steps_of(job: Job) -> List<Step> { sequencer.plan(job, 0).schedule.steps }

fn first_t85(job: Job) -> F64 {
  steps = steps_of(job)
  t85(job, steps, steps[0]) else panic("the pass melts steel")
}

// Rosenthal's formulas describe a long, fast pass on a plate that loses next to nothing to the air.
fn long_pass_on(thickness: F64) -> Job {
  plate = Plate { ..steel(thickness), surface_loss: 1e-9 }
  Job { ..job_of(["a,0,0,1000,0,1,900,2,0,250"]), plate }
}

test "t8/5 agrees with Rosenthal's formulas for thick and thin plates" {
  thick = 2000.0 / (tau * 0.041) * (1.0 / 480.0 - 1.0 / 780.0)
  expect is_within(0.01, first_t85(long_pass_on(100.0)), thick)

  thin = (2000.0 / 6.0).powi(2) / (4.0 * pi * 0.041 * 0.0045) * (480.0.powi(-2) - 780.0.powi(-2))
  expect is_within(0.02, first_t85(long_pass_on(6.0)), thin)
}

test "a later pass nearby slows the cooling" {
  first = "a,0,0,100,0,1,300,3,0,1000"
  expect first_t85(job_of([first, "b,40,25,140,25,1,300,3,0,1000"]))
    > 1.2 * first_t85(job_of([first]))
}

test "a pass that never reaches 800 °C has no t8/5" {
  job = job_of(["a,0,0,100,0,1,600,0.05,0,250"])
  steps = steps_of(job)
  expect t85(job, steps, steps[0]) is none
}

test "the time to cool is what a second pass would have to wait" {
  job = Job { ..job_of(["a,0,0,100,0,2,240,1.5,0,100"]), changeover: 0 }
  steps = steps_of(job)
  expect steps[1].wait() > 0 and seconds_to_window(job, steps[..1]) == steps[1].wait()
}

test "a seam never cools all the way to the air's temperature" {
  job = job_of(["a,0,0,100,0,1,240,1.5,0,20"])
  expect seconds_to_window(job, steps_of(job)) is none
}

test "t8/5 ends at the first fall to 500 °C, even if the next pass comes by just afterwards" {
  // Alone it takes 15.07 s, and the second pass's heat is only beginning to arrive by then.
  job = job_of(["a,110,40,160,40,1,240,2,0,260", "b,100,20,200,20,1,240,1,0,275"])
  expect first_t85(job) == 15.26
}

test "the search finds every dip in a pass's cooling" (
  sketches: Sketches,
  thickness: Few,
  changeover: Cell,
  position: u8,
) {
  job = sketched_job(sketches, thickness, changeover)
  steps = steps_of(job)
  if steps.is_empty() { return }

  middle = middle_of(job, steps, steps[Int(position) % steps.size])
  samples = List.filled_by(400, at => middle.at(50 * at).celsius)
  for at in 2..samples.size - 1 {
    if samples[at - 1] > samples[at] and (samples[at] < samples[at + 1] or at % 100 == 0) {
      limit = samples[at]
      tick = middle.first_down_to(limit, 50, 1_000_000) else panic("it gets down to the limit")
      expect middle.at(tick).celsius <= limit
      expect samples[1..tick.ceil_div(50)].all(celsius => celsius > limit)
    }
  }
}
