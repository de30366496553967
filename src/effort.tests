import ./fixtures { crowded_joint }

fn with_one_check(take job: Job) -> Job {
  job.seams[2].passes[1].spacing = 500.0
  job
}

test "only a job with a checked pass has a budget by default" {
  expect Effort.for_job(crowded_joint(), none).budget == Budget.unlimited()
  expect Effort.for_job(with_one_check(crowded_joint()), none).budget != Budget.unlimited()
}

test "trials that are asked for have no budget, even if they're as many as the default" {
  trials = each(0, 200, 2000)
  expect Effort.for_job(with_one_check(crowded_joint()), trials)
    == Effort { trials, budget: Budget.unlimited() }
}
