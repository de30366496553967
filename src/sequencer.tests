import ./fixtures { job_of, steel }
import ./heat { Source }
import ./plain_heat
import ./seam_table
import ./sketches { Cell, Few, Sketches, sketched_job }

fn order(schedule: Schedule) -> Text {
  schedule.steps.map(step => "{schedule.job.seams[step.seam].name}{step.number + 1}").join(" ")
}

test "a seam cools while another is welded" {
  schedule =
    soonest_first(job_of(["a,0,0,100,0,2,240,1.5,0,200", "b,0,500,100,500,2,240,1.5,0,200"]))
  expect order(schedule) == "a1 b1 a2 b2"
  expect schedule.steps.map(step => step.start.time) == [0, 45, 90, 135]
}

test "the seam with the most passes left goes first" {
  schedule =
    soonest_first(job_of(["a,0,0,100,0,1,240,1.5,0,200", "b,0,500,100,500,2,240,1.5,0,200"]))
  expect order(schedule) == "b1 a1 b2"
  expect schedule.idle_seconds() == 0
}

test "a seam that a neighbour has heated is passed over" {
  schedule = soonest_first(job_of([
    "a,0,0,100,0,1,240,1.5,0,100",
    "near,90,5,190,5,1,240,1.5,0,100",
    "far,0,500,100,500,1,240,1.5,0,100",
  ]))
  expect order(schedule) == "a1 far1 near1"
}

test "every seam that's stuck is reported, and no other" {
  job = job_of([
    "hot,0,0,100,0,1,240,1.5,0,15",
    "fine,0,500,100,500,2,240,1.5,0,250",
    "later,0,900,100,900,1,240,1.5,0,250",
    "later,0,900,100,900,2,240,1.5,1400,1500",
  ])
  expect plan(job, 10) fails Unreachable {
    seams: [
      Stuck { seam: 0, number: 0, obstacle: :too_hot },
      Stuck { seam: 2, number: 1, obstacle: :too_cold },
    ],
  }
}

test "the listed order is used if only it reaches every window" {
  // Nothing may warm the first seam's starting point before it's welded.
  job = job_of(["cold,0,0,100,0,1,240,1.5,0,20", "b,0,50,100,50,2,240,1.5,0,250"])
  expect soonest_first(job) fails Unreachable { .. }
  expect order(plan(job, 100).schedule) == "cold1 b1 b2"
}

test "a window that the listed order misses is reached with a neighbour's heat" {
  rows = ["warm,50,20,150,20,1,240,1.5,100,250", "b,0,0,100,0,1,240,1.5,0,250"]
  found = plan(Job { ..job_of(rows), torch_watts: 0.0 }, 100)
  expect order(found.schedule) == "b1 warm1" and found.as_listed is none
}

// Tries every order.
fn least_idle_seconds(schedule: Schedule) -> Int {
  idle_by_seam = unfinished_seams(schedule).map(seam => {
    :step(step) = schedule.offer(seam, 100_000) else panic("every window can be reached")
    var longer = copy schedule
    longer.add(step)
    least_idle_seconds(longer)
  })

  idle_by_seam.min() else schedule.idle_seconds()
}

test "a crowded joint comes close to the best of all orders" {
  job = job_of([
    "chord,-200,0,200,0,2,260,1.6,75,200",
    "post,0,30,0,220,2,260,1.6,75,200",
    "left,-50,40,-180,170,2,260,1.6,75,200",
    "right,50,40,180,170,1,260,1.6,75,200",
  ])

  // No single move leads from the order that's found to the best one.
  expect least_idle_seconds(Schedule.new(job)) == 226
  expect plan(job, improver.default_trials(job)).schedule.idle_seconds() == 235
  expect plan(job, 0).schedule.idle_seconds() > 400
}

// Welds the steps again in the plain heat model, and holds them to the rules in NOTES.md.
fn expect_rules_hold(job: Job, steps: [Step]) {
  for at, seam in job.seams {
    expect steps.filter(step => step.seam == at).map(step => step.pass) == seam.passes
  }

  var sources = List<Source>(), free_at = 0.0
  for step in steps {
    (pass, start) = (step.pass, F64(step.start.time))
    expect start >= free_at
    if step.start.reheat is some(reheat) {
      seconds = F64(reheat.seconds)
      expect start - seconds >= free_at and 0 < reheat.percent <= 100
      watts = job.torch_watts * F64(reheat.percent) / 100.0
      line = pass.line.extended(75.0)
      sources.push(Source { tool: :torch, line, start: start - seconds, duration: seconds, watts })
    }

    celsius = job.plate.ambient + sources.sum(source => {
      bursts = if source.tool is :arc { 500 } else { 50 }
      plain_heat.rise(job.plate, source, pass.line.from, start, bursts)
    })

    expect step.start.celsius.is_near(celsius, 0.1)
    expect pass.window.min <= step.start.celsius <= pass.window.max

    sources.push(Source {
      tool: :arc,
      line: pass.line,
      start,
      duration: pass.seconds,
      watts: pass.watts,
    })

    free_at = start + pass.seconds + F64(job.changeover)
  }
}

test "any job whose windows can be reached gets a plan that keeps the rules" (
  sketches: Sketches,
  thickness: Few,
  changeover: Cell,
) {
  job = sketched_job(sketches, thickness, changeover)
  Plan { schedule, as_listed } = plan(job, 20)
  expect_rules_hold(job, schedule.steps)

  listed = as_listed else panic("every window can be reached in any order")
  expect listed.steps.map(step => step.seam).is_sorted()
  expect schedule.idle_seconds() <= listed.idle_seconds()
}

const gusset: Str = embed "../examples/gusset.csv"

test "the example's plan keeps the rules" {
  job = Job {
    plate: steel(12.0),
    seams: seam_table.parse(gusset),
    changeover: 20,
    torch_watts: 3000.0,
  }

  expect_rules_hold(job, plan(job, 200).schedule.steps)
}
