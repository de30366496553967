import ./fixtures { crowded_joint, job_of, plan_of, steel }
import ./heat { Plate, Source }
import ./job { Spacing, Window }
import ./plain_heat
import ./plain_planner
import ./report
import ./seam_table
import ./sketches { Cell, Checks, Drawing, Few, NotchedStep, Shop, Sketch, with_checks }

fn order(schedule: Schedule) -> Text {
  schedule.steps.map(step => "{schedule.job.seams[step.seam].name}{step.number + 1}").join(" ")
}

fn next_ready_for(job: Job) -> Schedule {
  var budget = Budget.unlimited()
  soonest_first(Schedule.new(job), edit budget)
}

test "a seam cools while another is welded" {
  schedule =
    next_ready_for(job_of(["a,0,0,100,0,2,240,1.5,0,200", "b,0,500,100,500,2,240,1.5,0,200"]))
  expect order(schedule) == "a1 b1 a2 b2"
  expect schedule.steps.map(step => step.start.time) == [0, 45, 90, 135]
}

test "the seam with the most passes left goes first" {
  schedule =
    next_ready_for(job_of(["a,0,0,100,0,1,240,1.5,0,200", "b,0,500,100,500,2,240,1.5,0,200"]))
  expect order(schedule) == "b1 a1 b2"
  expect schedule.idle_seconds() == 0
}

test "a seam that a neighbour has heated is passed over" {
  schedule = next_ready_for(job_of([
    "a,0,0,100,0,1,240,1.5,0,100",
    "near,90,5,190,5,1,240,1.5,0,100",
    "far,0,500,100,500,1,240,1.5,0,100",
  ]))
  expect order(schedule) == "a1 far1 near1"
}

test "every seam that's stuck is reported, and no other" {
  job = job_of([
    "hot,0,0,100,0,1,240,1.5,0,15",
    "fine,0,500,100,500,2,240,1.5,0,250",
    "later,0,900,100,900,1,240,1.5,0,250",
    "later,0,900,100,900,2,240,1.5,1400,1500",
  ])
  expect plan_of(job, trials: 10) fails Unreachable {
    seams: [
      Stuck { seam: 0, number: 0, obstacle: :too_hot },
      Stuck { seam: 2, number: 1, obstacle: :too_cold },
    ],
    ..,
  }
}

test "the listed order is used if only it reaches every window" {
  // Nothing may warm the first seam's starting point before it's welded.
  job = job_of(["cold,0,0,100,0,1,240,1.5,0,20", "b,0,50,100,50,2,240,1.5,0,250"])
  expect next_ready_for(job) fails DeadEnd { .. }
  expect order(plan_of(job, trials: 100).schedule) == "cold1 b1 b2"
}

test "a window that the listed order misses is reached with a neighbour's heat" {
  rows = ["warm,50,20,150,20,1,240,1.5,100,250", "b,0,0,100,0,1,240,1.5,0,250"]
  found = plan_of(Job { ..job_of(rows), torch_watts: 0.0 }, trials: 100)
  expect order(found.schedule) == "b1 warm1" and found.as_listed is none
}

test "a job that both simple orders get stuck on is welded in another" {
  // The torch alone can't get the long seam to 150 °C, so it needs the short ones' heat.
  rows = [
    "long,-20,-60,-20,-1260,3,260,1.6,150,200",
    "a,100,-60,100,40,2,260,1.6,150,200",
    "b,20,0,-80,0,3,260,1.6,150,200",
    "c,-40,-80,31,-9,1,260,1.6,150,200",
  ]
  job = Job { ..job_of(rows), plate: steel(30.0) }
  found = plan_of(job, trials: 100)
  expect found.as_listed is none
  expect_rules_hold(job, found.schedule.steps)
}

// These have far more orders than trials, so it matters which dead end is backed out of first.
test "a job with too many orders to try still gets its plan" {
  rows: List<Str> = each(
    [
      "long,0,0,1200,0,3,260,1.6,150,200",
      "a,-160,0,-60,0,3,260,1.6,150,200",
      "b,-200,260,-200,360,1,260,1.6,150,200",
      "c,60,260,160,260,3,260,1.6,150,200",
      "d,-80,180,-80,280,3,260,1.6,150,200",
      "e,0,40,100,40,1,260,1.6,150,200",
    ],
    [
      "long,0,0,1500,0,2,260,1.6,150,200",
      "a,-140,-80,-140,20,1,260,1.6,150,200",
      "b,-100,120,0,120,3,260,1.6,150,200",
      "c,-100,120,0,120,3,260,1.6,150,200",
      "d,0,80,-100,80,2,260,1.6,150,200",
      "e,-120,-180,-120,-80,3,260,1.6,150,200",
    ],
  )
  job = Job { ..job_of(rows), plate: steel(30.0) }
  expect plan_of(job, trials: 0) fails Unreachable { has_untried_orders: true, .. }
  expect plan(job, Effort { trials: 2000, budget: Budget.new(1) }) fails Unreachable {
    has_untried_orders: true,
    ..,
  }

  expect_rules_hold(job, plan(job, Effort.for_job(job, none)).schedule.steps)
}

// Tries every order.
fn least_idle_seconds(schedule: Schedule) -> Int {
  var budget = Budget.unlimited()
  idle_by_seam = unfinished_seams(schedule).map(seam => {
    :step(step) =
      schedule.offer(seam, 100_000, edit budget) else panic("every window can be reached")
    var longer = copy schedule
    longer.add(step)
    least_idle_seconds(longer)
  })

  idle_by_seam.min() else schedule.idle_seconds()
}

test "a crowded joint comes close to the best of all orders" {
  job = crowded_joint()

  // No single move leads from the order that's found to the best one.
  expect least_idle_seconds(Schedule.new(job)) == 226
  expect plan(job, Effort.for_job(job, none)).schedule.idle_seconds() == 235
  expect plan_of(job, trials: 0).schedule.idle_seconds() > 400
}

// Welds the steps again in the plain heat model, and holds them to the rules in NOTES.md.
fn expect_rules_hold(job: Job, steps: [Step]) {
  for at, seam in job.seams {
    expect steps.filter(step => step.seam == at).map(step => step.pass) == seam.passes
  }

  var sources = List<Source>(), free_at = 0.0
  for step in steps {
    (pass, start) = (step.pass, F64(step.start.time))
    expect start >= free_at
    if step.start.reheat is some(reheat) {
      seconds = F64(reheat.seconds)
      expect start - seconds >= free_at and 0.0 < reheat.percent <= 100.0
      watts = job.torch_watts * reheat.percent / 100.0
      line = pass.line.extended(75.0)
      sources.push(Source { tool: :torch, line, start: start - seconds, duration: seconds, watts })
    }

    measured = plain_planner.check_points(pass).map(point => {
      job.plate.ambient + sources.sum(source => {
        plain_heat.rise(job.plate, source, point, start, if source.tool is :arc { 500 } else { 50 })
      })
    })

    expect measured.all(celsius => pass.window.min - 0.1 <= celsius <= pass.window.max + 0.1)
    expect step.start.celsius.is_near(measured[0], 0.1)
    expect pass.window.min <= step.start.celsius <= pass.window.max

    sources.push(Source {
      tool: :arc,
      line: pass.line,
      start,
      duration: pass.seconds,
      watts: pass.watts,
    })

    free_at = start + pass.seconds + F64(job.changeover)
  }
}

test "any job whose windows can be reached gets a plan that keeps the rules" (drawing: Drawing) {
  job = drawing.job()
  Plan { schedule, as_listed } = plan_of(job, trials: 20)
  expect_rules_hold(job, schedule.steps)

  listed = as_listed else panic("every window can be reached in any order")
  expect listed.steps.map(step => step.seam).is_sorted()
  expect schedule.idle_seconds() <= listed.idle_seconds()
}

// Without a torch, or with a weak one, the order decides which windows can be reached.
fn expect_plain_planner_agrees(sketched: Job, torch: Cell) {
  // The air takes a fortieth of the heat each second, so that the plate has settled after 600.
  plate = Plate { ..sketched.plate, surface_loss: 0.0045 * sketched.plate.thickness / 80.0 }
  job = Job { ..sketched, plate, torch_watts: [0.0, 1000.0, 8000.0, 40_000.0][torch] }

  listed = plain_planner.as_listed(job, 600)
  next_ready = plain_planner.next_ready(job, 600)
  finished = [next_ready, listed].filter(attempt => attempt.unfinished().is_empty())
  found = plan_of(job, trials: 0) catch unreachable {
    expect finished.is_empty()
    expect unreachable.seams.map(stuck => (stuck.seam, stuck.number)) == next_ready.unfinished()
    for stuck in unreachable.seams {
      expect report.stuck_text(job, stuck).contains("no notch of --flame-step {job.flame_step} ")
        == next_ready.lacks_only_a_notch(stuck.seam, stuck.number)
    }

    return
  }

  best = finished.min_by(attempt => attempt.steps.last()?.end() else 0)
  expect found.schedule.steps == best?.steps
  expect found.as_listed?.steps == if listed.unfinished().is_empty() { listed.steps } else { none }
}

test "the two simple orders, and the seams that are named, agree with the plain planner" (
  drawing: Drawing,
  torch: Cell,
) {
  expect_plain_planner_agrees(drawing.job(), torch)
}

test "checked passes get the same simple orders and refusals as from the plain planner" (
  drawing: Drawing,
  torch: Cell,
  checks: Checks,
) {
  job = with_checks(drawing.job(max_seams: 3), checks)
  expect_plain_planner_agrees(job, torch)
}

test "a torch with notches gets the same simple orders and refusals as from the plain planner" (
  drawing: Drawing,
  torch: Few,
  checks: Checks?,
  flame_step: NotchedStep,
) {
  var job = Job { ..drawing.job(max_seams: 3), flame_step }
  if checks is some(chosen) { job = with_checks(job, chosen) }
  expect_plain_planner_agrees(job, torch)
}

test "a plan holds every check point to its window, whatever order it takes" (
  drawing: Drawing,
  checks: Checks,
) {
  job = with_checks(drawing.job(max_seams: 3), checks)
  Plan { schedule, as_listed } = plan_of(job, trials: 10)
  expect_rules_hold(job, schedule.steps)
  expect_rules_hold(job, as_listed?.steps else panic("every window can be reached in any order"))
}

test "a race gives the step that a search of each seam would, ties included" (
  drawing: Drawing,
  checks: Checks,
) {
  job = with_checks(drawing.job(), checks)
  var schedule = Schedule.new(job), budget = Budget.unlimited()
  while not unfinished_seams(schedule).is_empty() {
    step = soonest_step(schedule, unfinished_seams(schedule), job.longest_delay(), edit budget)
    expect next_step(schedule, unfinished_seams(schedule), edit budget) == step
    schedule.add(step)
  }
}

// What every order is left with when it can go no further: each unfinished seam, with the position
// of its next pass. Each comes with the number of passes that were welded.
fn endings(schedule: Schedule) -> List<(Size, List<(Size, Size)>)> {
  var budget = Budget.unlimited()
  var found = List<(Size, List<(Size, Size)>)>(), left = List<(Size, Size)>()
  for at, seam in schedule.job.seams {
    if schedule.welded[at] == seam.passes.size { continue }

    left.push((at, schedule.welded[at]))
    :step(step) = schedule.offer(at, schedule.job.longest_delay(), edit budget) else continue
    var longer = copy schedule
    longer.add(step)
    found.append(endings(longer))
  }

  if found.is_empty() { [(schedule.steps.size, left)] } else { found }
}

// There's no torch, and a pass needs warm steel, or untouched steel, or will take any.
test "a job is only refused if no order welds it, and by an order that gets furthest" (
  sketches: (Sketch, Sketch, Sketch),
  needs: [Cell; 6],
  shop: Shop,
) {
  var job = shop.job([sketches.0, sketches.1, sketches.2])
  job.torch_watts = 0.0
  for at, edit seam in job.seams {
    seam.passes.truncate(2)
    for number, edit pass in seam.passes {
      (min, max) = [(0.0, 250.0), (30.0, 250.0), (0.0, 20.0), (70.0, 250.0)][needs[2 * at + number]]
      pass.window = Window { min, max }
    }
  }

  all_endings = endings(Schedule.new(job))
  (most_welded, least_left) = all_endings.max_by(ending => ending.0) else panic("an order ends")
  found = plan_of(job, trials: 90) catch unreachable {  // Three seams of two passes have 90 orders.
    expect not least_left.is_empty() and not unreachable.has_untried_orders
    named = unreachable.seams.map(stuck => (stuck.seam, stuck.number))
    expect all_endings.has((most_welded, named))
    return
  }

  expect_rules_hold(job, found.schedule.steps)
}

// No order reaches the first three. The last takes hours of cooling, but is always reached.
table Spoiler  | min: F64 | max: F64 | obstacle: Obstacle? {
  below_air    | 0.0      | 19.0     | :too_hot
  beyond_torch | 1e6      | 2e6      | :too_cold
  hairline     | 20.123   | 20.123   | :too_narrow
  barely_warm  | 0.0      | 20.01    | none
}

test "a seam is named if and only if it has a hopeless window, and at the first of them" (
  drawing: Drawing,
  spoilers: List<(u8, u8, Spoiler)>,
) {
  var job = drawing.job()
  if job.seams.is_empty() { return }

  var spoiled = Map<(Size, Size), Spoiler>()
  for (seam_draw, pass_draw, spoiler) in spoilers.first_items(4) {
    seam = Int(seam_draw) % job.seams.size
    number = Int(pass_draw) % job.seams[seam].passes.size
    job.seams[seam].passes[number].window = Window { min: spoiler.min, max: spoiler.max }
    spoiled[(seam, number)] = spoiler
  }

  var hopeless = List<Stuck>()
  for (seam, number) in spoiled.keys().sorted() {
    obstacle = spoiled[(seam, number)].obstacle else continue
    if hopeless.last()?.seam != seam { hopeless.push(Stuck { seam, number, obstacle }) }
  }

  if hopeless.is_empty() {
    expect plan_of(job, trials: 5) succeeds
  } else {
    expect plan_of(job, trials: 5) fails Unreachable { seams: hopeless, .. }
  }
}

test "a seam that another order gets past isn't named beside one that's hopeless" {
  // The next-ready order starts with b, and that spoils the first seam.
  job = job_of([
    "cold,0,0,100,0,1,240,1.5,0,20",
    "b,0,50,100,50,2,240,1.5,0,250",
    "never,0,900,100,900,1,240,1.5,0,15",
  ])
  expect plan_of(job, trials: 10) fails Unreachable {
    seams: [Stuck { seam: 2, number: 0, obstacle: :too_hot }],
    has_untried_orders: false,
  }
}

const gusset: Str = embed "../examples/gusset.csv"

fn example_job(spacing: Spacing = 0.0) -> Job {
  seams = seam_table.parse(gusset, spacing).seams
  Job { plate: steel(12.0), seams, changeover: 20, torch_watts: 3000.0 }
}

test "the example's plan keeps the rules" {
  job = example_job()
  expect_rules_hold(job, plan_of(job, trials: 200).schedule.steps)
}

test "the example's plan keeps the rules at every check point" {
  job = example_job(spacing: 50.0)
  expect_rules_hold(job, plan_of(job, trials: 20).schedule.steps)
}

fn start_times(job: Job, trials: Size) -> List<Int> {
  plan_of(job, trials).schedule.steps.map(step => step.start.time)
}

test "the unchecked example has exactly these start times" {
  expect start_times(example_job(), 2000) == [25, 89, 152, 216, 480, 546, 851, 915, 1055, 1250]
}

test "an unchecked job with a window that's only hit by luck has exactly these start times" {
  var job = job_of([
    "c,-47,22,38.9,73.2,1,260,1.6,20,170",
    "c,16,-76,337.1,162.5,1,150,0.3,20,70",
    "b,-32,66,-379.7,-131.8,2,150,0.3,20,20.05",
    "b,-67,47,27.1,-129.5,1,260,2.5,20,45",
    "c,-52,-12,131.6,67.3,2,600,1,100,100.0005",
  ])
  job.changeover = 0
  job.plate.surface_loss = 200e-6
  expect start_times(job, 0) == [0, 24, 216, 299, 1104, 1759, 1920]
}
