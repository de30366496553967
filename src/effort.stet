// How hard to look for a better order.
import ./budget { Budget }
import ./job { Job }

// `trials` is how many other orders are tried to cut the idle time, and as many to get past a dead
// end. No more are begun once they've spent the budget between them.
pub data Effort { trials: Size, budget: Budget = Budget.unlimited() }

// Trials that the user has asked for have no limit on their work.
pub fn Effort.for_job(job: Job, asked_trials: Size?) -> Effort {
  if asked_trials is some(trials) { return Effort { trials } }

  Effort { trials: default_trials(job), budget: default_budget(job) }
}

// A trial's cost grows with the square of the passes, so this keeps an unchecked job to seconds.
fn default_trials(job: Job) -> Size {
  passes = max(job.seams.sum(seam => seam.passes.size), 1)
  min(2000, 2_000_000 / passes / passes)
}

// A checked job's trials may cost a hundred times those of another job of its size, so their work
// is limited too. This much takes up to about half a minute.
fn default_budget(job: Job) -> Budget {
  is_checked = job.seams.any(seam => seam.passes.any(pass => pass.is_checked()))
  if is_checked { Budget.new(200_000_000) } else { Budget.unlimited() }
}
