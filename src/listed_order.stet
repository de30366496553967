// The order that a plan is compared with: the seams one by one, as they're listed.
import ./budget { Budget }
import ./job { Job }
import ./obstacle { Obstacle }
import ./schedule { Schedule, has_finished_before }

// Welding the seams as listed leads to a pass that's still held up when the plate has settled.
pub spec fn gets_stuck(job: Job) -> Bool {
  any schedule: Schedule, seam: Size, obstacle: Obstacle {
    is_stuck_as_listed(job, schedule, seam, obstacle)
  }
}

spec fn is_stuck_as_listed(job: Job, schedule: Schedule, seam: Size, obstacle: Obstacle) -> Bool {
  identical(schedule.job, job)
    and schedule.is_as_listed()
    and has_finished_before(job, schedule.steps, seam)
    and schedule.is_held_up(seam, job.longest_delay(), obstacle)
}

// Finishes each seam before it begins the next, as a welder with no plan would.
pub fn follow(job: Job) -> Schedule? {
  claim if result is some(listed) { listed.completes(job) and listed.is_as_listed() }
  claim if result is none { gets_stuck(job) }

  var schedule = Schedule.new(job), budget = Budget.unlimited()
  for seam in 0..job.seams.size {
    while schedule.passes_left(seam) > 0 {
      invariant identical(schedule.job, job) and schedule.is_as_listed()
      invariant has_finished_before(job, schedule.steps, seam)

      match schedule.offer(seam, job.longest_delay(), edit budget) {
        :step(step) => schedule.add(step)
        :blocked(obstacle) => {
          prove is_stuck_as_listed(job, schedule, seam, obstacle)
          return none
        }
      }
    }
  }

  schedule
}
