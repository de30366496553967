// Words a plan, or the reason that there's none, for the person who asked.
import unicode
import ./cooling
import ./job { Job, Window }
import ./schedule { Schedule }
import ./sequencer { Plan, Stuck }
import ./step { Reheat, Step }

// As m:ss, or h:mm:ss from an hour on.
fn clock(seconds: Int) -> Text {
  (hours, minutes, rest) = (seconds / 3600, seconds / 60 % 60, (seconds % 60).zero_pad(2))
  if hours == 0 { "{minutes}:{rest}" } else { "{hours}:{minutes.zero_pad(2)}:{rest}" }
}

expect [0, 59, 60, 3599, 3605].map(clock) == ["0:00", "0:59", "1:00", "59:59", "1:00:05"]

fn range_text(window: Window) -> Text { "{window.min} to {window.max}" }

// To one decimal, or to more if that would round it out of its window.
fn celsius_text(celsius: F64, window: Window) -> Text {
  for places in 1..=6 {
    rounded = celsius.round_to(places)
    if window.has(rounded) { return rounded.to_fixed(places) }
  }

  "{celsius}"
}

// The coldest and the hottest of the pass's check points, as its arc is struck.
fn extremes_text(job: Job, earlier: [Step], step: Step) -> Text {
  pass = step.pass
  if not pass.is_checked() { return "-" }

  rising =
    pass.check_points().map(point => step.start.temperature_at(job, earlier, pass, point)).sorted()
  "{celsius_text(rising[0], pass.window)} to {celsius_text(rising[rising.size - 1], pass.window)}"
}

fn reheat_text(reheat: Reheat?) -> Text {
  Reheat { seconds, percent } = reheat else return "-"
  if percent == 100.0 { clock(seconds) } else { "{clock(seconds)} at {percent}%" }
}

fn torch_text(job: Job) -> Text {
  if job.torch_watts == 0.0 {
    "no torch"
  } else {
    "a {(job.torch_watts / 1e3).round_to(6)} kW torch"
  }
}

table Column | heading: Str | align: unicode.Align {
  position   | "step"       | :right
  seam       | "seam"       | :left
  pass       | "pass"       | :right
  wait       | "wait"       | :right
  reheat     | "reheat"     | :right
  start      | "start"      | :right
  celsius    | "at °C"      | :right
  extremes   | "seam °C"    | :right
  window     | "window °C"  | :right
  arc        | "arc"        | :right
  t85        | "t8/5 s"     | :right
  cooling    | "cools in"   | :right
}

fn cell(job: Job, steps: [Step], position: Size, column: Column) -> Text {
  step = steps[position]
  seam = job.seams[step.seam]
  match column {
    :position => "{position + 1}"
    :seam => seam.name
    :pass => "{step.number + 1}/{seam.passes.size}"
    :wait => if step.wait() == 0 { "-" } else { clock(step.wait()) }
    :reheat => reheat_text(step.start.reheat)
    :start => clock(step.start.time)
    :celsius => celsius_text(step.start.celsius, step.pass.window)
    :extremes => extremes_text(job, steps[..position], step)
    :window => range_text(step.pass.window)
    :arc => clock(step.arc_seconds())
    :t85 => cooling.t85(job, steps, step)?.to_fixed(1) else "-"
    :cooling => cooling.seconds_to_window(job, steps[..position + 1]).map(clock) else "never"
  }
}

fn sequence_table(schedule: Schedule) -> Text {
  has_checks = schedule.steps.any(step => step.pass.is_checked())
  columns = Column.all.filter(column => has_checks or column != :extremes)
  var rows: List<List<Text>> = [columns.map(column => "{column.heading}")]
  for position in 0..schedule.steps.size {
    rows.push(columns.map(column => cell(schedule.job, schedule.steps, position, column)))
  }

  unicode.format_table(rows, columns.map(column => column.align))
}

fn total_seconds(schedule: Schedule) -> Int {
  (schedule.steps.last() else panic("a table of seams has a pass")).end()
}

fn totals_table(schedule: Schedule) -> Text {
  steps = schedule.steps
  totals = [
    ("Welding", steps.sum(step => step.arc_seconds())),
    ("Changeovers", (steps.size - 1) * schedule.job.changeover),
    ("Waiting", steps.sum(step => step.wait())),
    ("Reheating", steps.sum(step => step.reheat_seconds())),
    ("Total", total_seconds(schedule)),
  ]
  unicode.format_table(totals.map(((name, seconds)) => ["{name}", clock(seconds)]), [:left, :right])
}

fn comparison(as_listed: Schedule?) -> Text {
  listed = as_listed else return "Seam by seam, as listed, a window can't be reached.\n"
  "Seam by seam, as listed, the total would be {clock(total_seconds(listed))}.\n"
}

pub fn plan_text(plan: Plan) -> Text {
  proved require plan.schedule.completes(plan.schedule.job)

  schedule = plan.schedule
  plate = schedule.job.plate
  heading = "{schedule.steps.size.with_noun("pass", "passes")} on a {plate.thickness} mm plate, "
    + "in air at {plate.ambient} °C, with {torch_text(schedule.job)}\n"
  [heading, sequence_table(schedule), totals_table(schedule), comparison(plan.as_listed)].join("\n")
}

pub fn stuck_text(job: Job, stuck: Stuck) -> Text {
  claim result.starts_with("seam \"{job.seams[stuck.seam].name}\", pass {stuck.number + 1},")

  seam = job.seams[stuck.seam]
  pass = seam.passes[stuck.number]
  window = range_text(pass.window)
  reason = match stuck.obstacle {
    :too_hot => "it can't cool that far in air at {job.plate.ambient} °C"
    :too_cold => "it stays too cold with {torch_text(job)}"
    :too_narrow if pass.is_checked() => "it can't be warmed evenly enough with {torch_text(job)}"
    :too_narrow => "the window is too narrow to hit with {torch_text(job)}"
    :between_notches => "no notch of --flame-step {job.flame_step} suits it with {torch_text(job)}"
  }

  "seam \"{seam.name}\", pass {stuck.number + 1}, can't reach {window} °C: {reason}"
}
