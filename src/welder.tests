// Follows a printed plan as a welder would, with nothing but its text and the job. Every number
// on it is checked against the plain heat model.
import ./geometry { Point }
import ./heat { Plate, Source }
import ./job { Job, Pass }
import ./plain_heat
import ./plain_planner { check_points }

// The printed seconds in m:ss or h:mm:ss. A dash is no time.
fn seconds_in(clock: Str) -> Int {
  var seconds = 0
  if clock == "-" { return 0 }
  for part in clock.split(':') {
    seconds = 60 * seconds + (part.to_int() else panic("a time"))
  }

  seconds
}

fn number_in(cell: Str) -> F64 { cell.to_float() else panic("a number") }

fn cells_in(line: Str) -> List<Text> {
  line.split_text("  ").filter(cell => not cell.is_blank()).map(cell => "{cell.trim()}")
}

// The cells of each step. A plan with no column for the whole seam is read as if it had dashes.
fn rows_in(sequence: Str) -> List<List<Text>> {
  var rows = sequence.lines()[1..].map(cells_in)
  if not sequence.contains("seam °C") {
    for edit row in rows { row.insert(7, "-") }
  }

  rows
}

pub fn t85_column(printed: Str) -> List<Text> {
  rows_in(printed.split_text("\n\n").get(1) else panic("a sequence")).map(row => row[10])
}

// A point's temperature in the plain model, from the time `origin` on.
data Curve { plate: Plate, sources: [Source], point: Point, origin: F64 }

fn Curve.at(self, seconds: F64) -> F64 {
  plain_heat.temperature(@plate, @sources, @point, @origin + seconds)
}

// Steps on from `from`, by whole ticks, until it's down to `limit`. It slows down as it gets near.
fn Curve.first_down_to(self, limit: F64, from: F64, tick: F64) -> F64 {
  var seconds = from
  loop {
    celsius = @at(seconds)
    if celsius <= limit { return seconds }
    stride = min(seconds, 500.0) * (celsius - limit) / (celsius - @plate.ambient) / 4.0
    seconds += tick * max((stride / tick).floor(), 1.0)
  }
}

// The two models may differ by `margin` kelvin, so this gives the least and the most that it takes.
fn Curve.time_down_to(self, limit: F64, margin: F64, from: F64, tick: F64) -> (F64, F64) {
  soonest = @first_down_to(limit + margin, from, tick)
  (soonest, @first_down_to(limit - margin, soonest, tick))
}

// Whether it cools past `limit`, give or take `margin`, in the tick after `seconds`.
fn Curve.falls_through(self, limit: F64, margin: F64, seconds: F64, tick: F64) -> Bool {
  (before, after) = (@at(seconds), @at(seconds + tick))
  before > after and before >= limit - margin and after <= limit + margin
}

fn expect_t85(printed: Str, middle: Curve) {
  so_far = middle.sources.filter(source => source.start < middle.origin)
  own = Curve { ..middle, sources: so_far }
  var peak = 0.0
  while own.at(peak + 0.05) > own.at(peak) { peak += 0.05 }
  if own.at(peak).is_near(800.0, 5.0) { return }  // It's too close to call.
  if own.at(peak) < 800.0 {
    expect printed == "-"
    return
  }

  at_500 = middle.time_down_to(500.0, 0.5, peak, 0.01)

  // It's printed to a tenth of a second, from two searches that each have ticks of a hundredth.
  var at_800 = at_500.0 - number_in(printed) - 0.07
  while not middle.falls_through(800.0, 0.5, at_800, 0.01) {
    at_800 += 0.01
    expect at_800 <= at_500.1 - number_in(printed) + 0.07
  }

  for part in 1..40 {
    expect middle.at(at_800 + 0.01 + (at_500.0 - at_800) * F64(part) / 40.0) <= 800.5
  }
}

// The first whole second at which all these points are down to `limit` together.
fn all_down_to(points: [Curve], limit: F64, from: F64) -> F64 {
  var seconds = from
  while points.first_where(point => point.at(seconds) > limit) is some(hot) {
    seconds = hot.first_down_to(limit, seconds, 1.0)
  }

  seconds
}

fn expect_cooling(printed: Str, points: [Curve], pass: Pass) {
  soonest = all_down_to(points, pass.window.max + 0.1, 0.0)
  expect soonest <= F64(seconds_in(printed)) <= all_down_to(points, pass.window.max - 0.1, soonest)
}

fn expect_celsius(printed: Str, measured: F64, pass: Pass) {
  expect pass.window.min - 0.1 <= measured <= pass.window.max + 0.1
  expect pass.window.min <= number_in(printed) <= pass.window.max
  expect number_in(printed).is_near(measured, 0.15)
}

// What has been done so far. Times are in seconds.
data Welder {
  sources: List<Source> = [],
  welded: List<Int>,  // How many passes each seam has had.
  clock: Int = 0,
  waiting: Int = 0,
  reheating: Int = 0,
  welding: Int = 0,
}

// The seconds and the percentage in a printed reheat.
pub fn reheat_in(printed: Str) -> (Int, F64) {
  (clock, flame) = printed.cut_text(" at ")
  (seconds_in(clock), number_in((flame else "100%").strip_suffix("%") else panic("a percentage")))
}

fn Welder.reheat(edit self, job: Job, pass: Pass, printed: Str) {
  (seconds, percent) = reheat_in(printed)
  if seconds == 0 { return }

  expect 0.0 < percent <= 100.0
  expect job.flame_step == 0 or plain_planner.notches(job.flame_step).has(percent)
  @sources.push(Source {
    tool: :torch,
    line: pass.line.extended(75.0),
    start: F64(@clock),
    duration: F64(seconds),
    watts: job.torch_watts * percent / 100.0,
  })

  @clock += seconds
  @reheating += seconds
}

// Does what one row of the plan says.
fn Welder.follow(edit self, job: Job, row: [Text]) -> Pass {
  [_, name, number, wait, reheat, start, celsius, extremes, window, arc, _, _] =
    row else panic("12 columns")
  seam = job.seams.find_where(each => each.name == name) else panic("the seam is in the job")
  pass = job.seams[seam].passes[@welded[seam]]
  @welded[seam] += 1
  expect number == "{@welded[seam]}/{job.seams[seam].passes.size}"
  expect window == "{pass.window.min} to {pass.window.max}"

  @clock += seconds_in(wait)
  @waiting += seconds_in(wait)
  @reheat(job, pass, reheat)
  expect seconds_in(start) == @clock

  measured =
    check_points(pass).map(point => plain_heat.temperature(job.plate, @sources, point, F64(@clock)))
  expect_celsius(celsius, measured[0], pass)
  if pass.spacing == 0.0 {
    expect extremes == "-"
  } else {
    (coldest, some(hottest)) = extremes.cut_text(" to ") else panic("a range")
    expect_celsius(coldest, measured.sorted()[0], pass)
    expect_celsius(hottest, measured.sorted()[measured.size - 1], pass)
  }

  expect F64(seconds_in(arc)) == pass.seconds.ceil()
  @sources.push(Source {
    tool: :arc,
    line: pass.line,
    start: F64(@clock),
    duration: pass.seconds,
    watts: pass.watts,
  })

  @clock += seconds_in(arc)
  @welding += seconds_in(arc)
  pass
}

// Checks the sequence and its totals, and returns the total that's given for the listed order.
pub fn follow_plan(job: Job, printed: Str) -> Int {
  [heading, sequence, totals, comparison] = printed.split_text("\n\n").list() else panic("4 parts")
  rows = rows_in(sequence)
  has_checks = job.seams.any(seam => seam.passes.any(pass => pass.spacing != 0.0))
  expect sequence.contains("seam °C") == has_checks
  expect heading.starts_with("{rows.size} pass")

  var welder = Welder { welded: List.filled(job.seams.size, 0) }
  for at, row in rows {
    expect row[0] == "{at + 1}"
    if at > 0 { welder.clock += job.changeover }
    pass = welder.follow(job, row)
    origin = F64(welder.clock)
    points = check_points(pass)
      .map(point => Curve { plate: job.plate, sources: welder.sources, point, origin })
    expect_cooling(row[11], points, pass)
  }

  expect welder.welded == job.seams.map(seam => seam.passes.size)
  for at, arc in welder.sources.filter(source => source.tool is :arc) {
    (point, origin) = (arc.line.middle(), arc.start + arc.duration / 2.0)
    expect_t85(rows[at][10], Curve { plate: job.plate, sources: welder.sources, point, origin })
  }

  expect totals.lines().map(cells_in).map(cells => (cells[0], seconds_in(cells[1]))) == [
    ("Welding", welder.welding),
    ("Changeovers", (rows.size - 1) * job.changeover),
    ("Waiting", welder.waiting),
    ("Reheating", welder.reheating),
    ("Total", welder.clock),
  ]

  listed_total = comparison.strip_prefix("Seam by seam, as listed, the total would be ")
  listed_seconds = seconds_in(listed_total?.strip_suffix(".\n") else panic("a comparison"))
  expect welder.clock <= listed_seconds
  listed_seconds
}
