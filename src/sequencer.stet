// Chooses the order of the passes.
import ./job { Job }
import ./readiness { Obstacle }
import ./schedule { Schedule }
import ./step { Step }

// A seam whose next pass can't be brought into its window, however long the welder waits.
pub data Stuck { seam: Size, number: Size, obstacle: Obstacle }

pub data Unreachable { seams: List<Stuck> }

// The seams that have passes left. Those with the most come first, so that the job doesn't end with
// one seam and nothing to do while it cools.
fn unfinished_seams(schedule: Schedule) -> List<Size> {
  var seams = List<Size>()
  for seam in 0..schedule.job.seams.size {
    if schedule.passes_left(seam) > 0 { seams.push(seam) }
  }

  seams.sorted_by(seam => -schedule.passes_left(seam))
}

// Returns the step that starts soonest, and in a tie, that of the first of these seams.
fn next_step(schedule: Schedule, seams: [Size]) -> Step {
  var best: Step? = none, stuck = List<Stuck>()
  var max_delay = schedule.job.plate.settling_time().to_int(0) else panic("a plate loses heat")
  for seam in seams {
    match schedule.offer(seam, max_delay) {
      :step(step) => {
        if step.delay() == 0 { return step }
        max_delay = step.delay() - 1
        best = step
      }
      :blocked(obstacle) => stuck.push(Stuck { seam, number: schedule.welded[seam], obstacle })
    }
  }

  best else fail Unreachable { seams: stuck.sorted_by(each => each.seam) }
}

pub fn plan(job: Job) -> Schedule {
  var schedule = Schedule.new(job)
  loop {
    seams = unfinished_seams(schedule)
    if seams.is_empty() { return schedule }
    schedule.add(next_step(schedule, seams))
  }
}
