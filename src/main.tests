// These tests run the real main on a simulated machine.
import server/scenarios { CommandResult, run_command, start_command, write_file }
import ./fixtures { checked_table_of, job_of, steel, table_of, wider_table_of }
import ./geometry { Line, Point }
import ./job { Pass, Window }
import ./sketches { Cell, Few }
import ./welder

const two_seams = table_of(["a,0,0,100,0,3,240,1.5,0,200", "b,0,500,100,500,1,240,1.5,75,200"])

fn with_tool(scene: fn()) {
  scenarios.run(main, autostart: false, files: [("seams.csv", two_seams)], scene)
}

// Runs one command on a machine of its own.
fn run(arguments: Str, input: Str = "") -> CommandResult {
  var outcome: CommandResult? = none
  with_tool(() => { outcome = run_command(arguments, input) })
  outcome else panic("the command has run")
}

// The command prints exactly this plan, warns of nothing and exits with 0.
fn expect_plan(arguments: Str, table: Str, plan: Str) {
  expect run(arguments, table) == CommandResult { stdout: plan }
}

fn refusal(exit_code: u8, message: Str) -> CommandResult {
  CommandResult { exit_code, stderr: "weldseq: {message}\n" }
}

test "prints the plan for a file or for standard input" with scenarios {
  plan = """
    4 passes on a 10 mm plate, in air at 20 °C, with a 3 kW torch

    step  seam  pass  wait  reheat  start  at °C  window °C   arc  t8/5 s  cools in
       1  a      1/3     -       -   0:00   20.0   0 to 200  0:25    20.8      0:44
       2  a      2/3  0:24       -   1:09  199.1   0 to 200  0:25    38.0      2:24
       3  b      1/1     -    0:15   2:09   77.6  75 to 200  0:25    23.8      1:08
       4  a      3/3  1:04       -   3:58  199.4   0 to 200  0:25    40.3      2:59

    Welding      1:40
    Changeovers  1:00
    Waiting      1:28
    Reheating    0:15
    Total        4:23

    Seam by seam, as listed, the total would be 5:23.

    """
  expect run("seams.csv -t 10") == CommandResult { stdout: plan }
  expect run("-t 10", two_seams) == CommandResult { stdout: plan }
  expect run("- -t 10", two_seams) == CommandResult { stdout: plan }
}

test "each option reaches the job in the model's units" {
  options = Options {
    file: none,
    thickness: 8.0,
    ambient: -5.0,
    changeover: 7,
    torch: 2.5,
    efficiency: 0.5,
    conductivity: 50.0,
    heat_capacity: 4.0,
    surface_loss: 10.0,
    trials: none,
  }

  job = options.job(seam_table.parse(two_seams).seams)
  expect job.plate == Plate {
    thickness: 8.0,
    conductivity: 0.05,
    heat_capacity: 0.004,
    surface_loss: 1e-5,
    ambient: -5.0,
  }

  expect job.changeover == 7 and job.torch_watts == 2500.0
  expect job.seams.all(seam => seam.passes.all(pass => pass.watts == 3000.0))
}

test "each window that can't be reached is reported by name, with no plan" with scenarios {
  rows = [
    "fine,0,900,100,900,1,240,1.5,0,200",
    "top flange,0,0,100,0,1,240,1.5,0,15",
    "web,0,500,100,500,2,240,1.5,0,20",
  ]
  reason = "it can't cool that far in air at 20 °C"
  expect run("-t 10", table_of(rows)) == CommandResult {
    exit_code: 1,
    stderr: "weldseq: seam \"top flange\", pass 1, can't reach 0 to 15 °C: {reason}\n"
      + "weldseq: seam \"web\", pass 2, can't reach 0 to 20 °C: {reason}\n",
  }
}

test "a window that the torch can't reach is reported with the reason" with scenarios {
  (option, window, reason) = each(
    ("--torch 0", (75, 200), "it stays too cold with no torch"),
    ("--torch 0.05", (75, 200), "it stays too cold with a 0.05 kW torch"),
    ("--torch 3", (75, 75), "the window is too narrow to hit with a 3 kW torch"),
  )
  (min, max) = window
  expect run("-t 10 {option}", table_of(["web,0,0,100,0,1,240,1.5,{min},{max}"]))
    == refusal(1, "seam \"web\", pass 1, can't reach {min} to {max} °C: {reason}")
}

test "a refusal says so if there are orders that weren't tried" with scenarios {
  // The second pass of a needs the heat of b, and its first needs untouched steel.
  table = table_of([
    "b,0,0,100,0,3,240,1.5,0,250",
    "a,50,20,60,20,1,240,0.1,0,20",
    "a,50,20,60,20,1,240,0.1,100,250",
  ])
  stderr = """
    weldseq: seam "a", pass 1, can't reach 0 to 20 °C: it can't cool that far in air at 20 °C
    weldseq: not every order was tried, so more --trials may find a plan

    """
  expect run("-t 10 --torch 0 --trials 0", table) == CommandResult { exit_code: 1, stderr }
  expect run("-t 10 --torch 0", table).exit_code == 0
}

test "the default trials are enough to back up to a plan for seven seams" with scenarios {
  table = table_of([
    "long,0,0,1500,0,3,260,1.6,150,200",
    "a,-140,130,-40,130,2,260,1.6,150,200",
    "b,60,270,60,370,1,260,1.6,150,200",
    "c,-40,-40,60,-40,1,260,1.6,150,200",
    "d,-220,-100,-220,-200,3,260,1.6,150,200",
    "e,-20,-40,-20,60,1,260,1.6,150,200",
    "f,-100,100,-200,100,2,260,1.6,150,200",
  ])
  plan = """
    13 passes on a 30 mm plate, in air at 20 °C, with a 3 kW torch

    step  seam  pass  wait  reheat  start  at °C   window °C   arc  t8/5 s  cools in
       1  d      1/3     -    2:47   2:47  150.2  150 to 200  0:24     7.6      0:25
       2  d      2/3  0:05       -   3:36  199.5  150 to 200  0:24    11.3      0:58
       3  a      1/2     -    2:45   7:05  150.4  150 to 200  0:24     7.6      0:26
       4  d      3/3     -    0:29   8:18  150.6  150 to 200  0:24     8.1      0:34
       5  f      1/2     -       -   9:02  156.5  150 to 200  0:24     7.0      0:39
       6  c      1/1     -    2:11  11:57  150.2  150 to 200  0:24     7.4      0:30
       7  long   1/3     -       -  12:41  156.2  150 to 200  5:47     5.0      0:00
       8  a      2/2     -    1:10  19:58  150.7  150 to 200  0:24     7.8      0:33
       9  e      1/1     -    0:38  21:20  150.7  150 to 200  0:24     8.0      0:39
      10  f      2/2     -       -  22:04  180.9  150 to 200  0:24     7.7      1:39
      11  long   2/3  0:24       -  23:12  199.7  150 to 200  5:47     5.7      0:00
      12  long   3/3     -    0:07  29:26  150.0  150 to 200  5:47     6.7      0:00
      13  b      1/1     -    1:57  37:30  150.3  150 to 200  0:24     7.3      0:29

    Welding      21:21
    Changeovers   4:00
    Waiting       0:29
    Reheating    12:04
    Total        37:54

    Seam by seam, as listed, a window can't be reached.

    """
  expect_plan("-t 30", table, plan)
}

test "a mistake in the input or the options exits with 2" with scenarios {
  expect run("x -t 10") == refusal(2, `"x": no such file or folder`)
  expect run("-t 10") == refusal(2, "the table has no seams")
  expect run("-t 10", table_of(["a,0,0,1,0,1,0,1,0,250"]))
    == refusal(2, "speed_mm_min: must be from 1 to 100000, on line 2")
  expect run("seams.csv").exit_code == 2
  expect run("seams.csv -t 0").exit_code == 2
  expect run("seams.csv -t nan").exit_code == 2
}

test "a damaged table gives a plan or a message, and never a crash" (position: u8, new_byte: u8?)
    with scenarios {
  var input = copy two_seams.bytes
  at = Int(position) % input.size
  if new_byte is some(byte) { input[at] = byte } else { input.truncate(at) }
  with_tool(() => {
    write_file("damaged.csv", input)
    outcome = run_command("damaged.csv -t 10 --trials 2")
    if outcome.exit_code == 0 {
      expect outcome.stdout.contains("Total") and outcome.stderr.is_empty()
    } else {
      expect outcome.exit_code is 1 | 2 and outcome.stdout.is_empty()
      expect outcome.stderr.starts_with("weldseq: ")
    }
  })
}

test "a plan that can't be delivered exits with 3" with scenarios {
  with_tool(() => {
    process = start_command("seams.csv -t 10")
    process.close_output()
    expect process.wait_for_exit(1m) == 3
  })
}

fn expect_welder_can_follow(job: Job, options: Str, table: Str) -> Text {
  outcome = run(options, table)
  expect outcome.exit_code == 0 and outcome.stderr.is_empty()

  listed = improver.as_listed(job) else panic("the listed order reaches every window")
  expect welder.follow_plan(job, outcome.stdout) == listed.steps.last()?.end()
  outcome.stdout
}

test "a printed flame that's turned down brings the seam into its window" with scenarios {
  rows = ["a,0,0,100,0,1,240,1.5,40,45", "b,0,200,100,200,1,240,1.5,150,160"]
  job = Job { ..job_of(rows), torch_watts: 30_000.0 }
  printed = expect_welder_can_follow(job, "-t 10 --torch 30", table_of(rows))
  expect printed.count("%") == 2
}

test "a window that lies between two whole percents of the flame is reached" with scenarios {
  rows = ["a,0,0,100,0,1,240,1.5,150,150.5"]
  _ = expect_welder_can_follow(job_of(rows), "-t 10", table_of(rows))
}

test "a flame is printed with all the decimals that its window needs" with scenarios {
  plan = """
    1 pass on a 10 mm plate, in air at 20 °C, with a 3 kW torch

    step  seam  pass  wait          reheat  start  at °C      window °C   arc  t8/5 s  cools in
       1  a      1/1     -  0:39 at 98.44%   0:39  150.0  150 to 150.02  0:25    28.6      3:04

    Welding      0:25
    Changeovers  0:00
    Waiting      0:00
    Reheating    0:39
    Total        1:04

    Seam by seam, as listed, the total would be 1:04.

    """
  expect_plan("-t 10", table_of(["a,0,0,100,0,1,240,1.5,150,150.02"]), plan)
}

test "a temperature isn't rounded to outside its window" with scenarios {
  rows = ["a,0,0,100,0,3,240,1.5,93.33,93.99"]
  _ = expect_welder_can_follow(job_of(rows), "-t 10", table_of(rows))
}

test "the printed t8/5 counts the heat of later passes" with scenarios {
  rows: List<Str> = each(
    ["a,0,0,100,0,1,300,3,0,1000", "b,40,25,140,25,1,300,3,0,1000"],     // It slows the cooling.
    ["a,110,40,160,40,1,240,2,0,260", "b,100,20,200,20,1,240,1,0,275"],  // It comes after 500 °C.
    ["a,90,0,190,0,2,240,2,0,260", "b,50,0,150,0,1,240,2,40,240"],       // It comes after 800 °C.
  )
  _ = expect_welder_can_follow(job_of(rows), "-t 10", table_of(rows))
}

const chord: Str = "chord,-100,0,100,0,1,300,2.0,0,200"
const post: Str = "post,0,100,0,0,1,300,2.0,0,200"

test "t8/5 is counted afresh when a post melts the chord's middle again" with scenarios {
  plan = """
    2 passes on a 6 mm plate, in air at 20 °C, with a 3 kW torch

    step  seam   pass  wait  reheat  start  at °C  window °C   arc  t8/5 s  cools in
       1  chord   1/1     -       -   0:00   20.0   0 to 200  0:40    79.2      2:07
       2  post    1/1     -       -   1:00   21.2   0 to 200  0:20    73.1      4:18

    Welding      1:00
    Changeovers  0:20
    Waiting      0:00
    Reheating    0:00
    Total        1:20

    Seam by seam, as listed, the total would be 1:20.

    """
  expect_plan("-t 6 --efficiency 0.8", table_of([chord, post]), plan)
}

fn printed_t85(options: Str, rows: [Str]) -> Text {
  welder.t85_column(run(options, table_of(rows)).stdout).join(" ")
}

test "t8/5 runs from the last fall to 800 °C before the first to 500 °C" with scenarios {
  options = "-t 6 --efficiency 0.8"

  // The chord's middle is melted again twice.
  expect printed_t85(options, [chord, post, "tie,0,-230,0,0,1,300,2.0,0,200"]) == "101.3 99.7 76.5"

  // A post that stops short lifts it a little above 800 °C, and a shorter one doesn't.
  expect printed_t85(options, [chord, "post,0,100,0,20,1,300,2.0,0,200"]) == "92.1 59.3"
  expect printed_t85(options, [chord, "post,0,100,0,25,1,300,2.0,0,200"]) == "112.1 54.8"

  // It's down to 500 °C before the post comes.
  expect printed_t85("{options} --changeover 90", [chord, post]) == "56.3 63.5"

  // Only the post brings it to 800 °C.
  expect printed_t85("-t 6", ["chord,-100,0,100,0,1,600,0.05,0,200", post]) == "- 44.0"
}

test "a tack gets no t8/5 from a pass that follows it without a break" with scenarios {
  rows = ["tack,0,0,2,0,1,120,0.1,0,200", "seam,5,0,100,0,1,300,2,0,250"]
  expect printed_t85("-t 6", rows[..1]) == "-"
  expect printed_t85("-t 6 --changeover 0", rows) == "- 41.2"
}

test "t8/5 is printed as soon as a pass's middle reaches 800 °C" with scenarios {
  rows = List.filled_by(12, at => "s{at},0,{at}000,100,{at}000,1,240,0.{10 + at},0,200").join("\n")
  printed = expect_welder_can_follow(job_of([rows]), "-t 10", table_of([rows]))
  expect 0 < printed.count("0:25       -") < 12
}

// A row of the table. With few names and a small grid, rows often share a seam or cross.
data DrawnRow {
  name: Few,
  from: (Cell, Cell),
  run: Few,
  rise: Cell,
  is_doubled: Bool,
  speed: Few,
  heat: Cell,
  min: Cell,
  width: Few,
}

type DrawnRows = List<DrawnRow> where 1 <= it.size <= 4

data DrawnOptions { thickness: Few, ambient: Cell, changeover: Cell, torch: Few, is_lossy: Bool }

fn DrawnRow.seam_name(self) -> Text { "seam {@name}" }

fn DrawnRow.passes(self) -> Size {
  if @is_doubled { 2 } else { 1 }
}

fn DrawnRow.line(self) -> Line {
  from = Point { x: 40.0 * F64(@from.0), y: 40.0 * F64(@from.1) }
  Line { from, to: Point { x: from.x + 30.0 * F64(@run), y: from.y - 30.0 * F64(@rise) } }
}

fn DrawnRow.mm_per_second(self) -> F64 { 3.0 * F64(@speed) }

// The weakest doesn't reach 800 °C.
fn DrawnRow.kj_per_mm(self) -> F64 { [1.5, 0.75, 2.5, 0.03][@heat] }

fn DrawnRow.window(self) -> Window {
  Window { min: 40.0 * F64(@min), max: 40.0 * F64(@min) + 25.0 * F64(@width * @width) }
}

fn DrawnRow.text(self, window: Window) -> Text {
  Line { from, to } = @line()
  "{@seam_name()},{from.x},{from.y},{to.x},{to.y},{@passes()},{60.0 * @mm_per_second()},"
    + "{@kj_per_mm()},{window.min},{window.max}"
}

// The job and the command line that asks for it. The job doesn't come from the program's reader.
fn drawn_job(rows: [DrawnRow], options: DrawnOptions) -> (Job, Text) {
  efficiency = if options.is_lossy { 0.8 } else { 1.0 }
  var seams = Map<Text, Seam>()
  for row in rows {
    pass = Pass {
      line: row.line(),
      seconds: row.line().length() / row.mm_per_second(),
      watts: 1000.0 * efficiency * row.kj_per_mm() * row.mm_per_second(),
      window: row.window(),
    }

    edit seam = seams.get_or_insert(row.seam_name(), Seam { name: row.seam_name(), passes: [] })
    seam.passes.grow_by(row.passes(), pass)
  }

  (thickness, ambient) = (3 + 3 * options.thickness * options.thickness, 20 - 10 * options.ambient)
  (changeover, torch) = (10 * options.changeover, [60, 20, 8][options.torch - 1])
  job = Job {
    plate: Plate { ..steel(F64(thickness)), ambient: F64(ambient) },
    seams: seams.values(),
    changeover,
    torch_watts: 1000.0 * F64(torch),
  }

  arguments = "-t {thickness} --ambient {ambient} --changeover {changeover} --torch {torch} "
    + "--efficiency {efficiency} --trials 10"
  (job, arguments)
}

test "a welder who follows the printed plan finds every number on it true" (
  rows: DrawnRows,
  options: DrawnOptions,
) with scenarios {
  (job, arguments) = drawn_job(rows, options)
  table = table_of([rows.map(row => row.text(row.window())).join("\n")])
  _ = expect_welder_can_follow(job, arguments, table)
}

test "the message names each seam with a window below the air's, and no plan is printed" (
  rows: DrawnRows,
  options: DrawnOptions,
  spoiled: (Cell, Cell),
) with scenarios {
  (job, arguments) = drawn_job(rows, options)
  var lines = List<Text>(), passes_before = Map<Text, Int>(), stuck_at = Map<Text, Int>()
  for at, row in rows {
    is_spoiled = at == spoiled.0 % rows.size or at == spoiled.1
    lines.push(row.text(if is_spoiled { Window { min: -50.0, max: -40.0 } } else { row.window() }))
    edit before = passes_before.get_or_insert(row.seam_name(), 0)
    if is_spoiled { _ = stuck_at.get_or_insert(row.seam_name(), before + 1) }
    before += row.passes()
  }

  var stderr = ""
  for seam in job.seams {
    number = stuck_at.get(seam.name) else continue
    stderr.add("weldseq: seam \"{seam.name}\", pass {number}, can't reach -50 to -40 °C: ")
    stderr.add("it can't cool that far in air at {job.plate.ambient} °C\n")
  }

  table = table_of([lines.join("\n")])
  expect run(arguments, table) == CommandResult { exit_code: 1, stderr }
}

test "the plan says so if a seam never cools, or the listed order misses a window" with scenarios {
  rows = ["warm,50,20,150,20,1,240,1.5,100,250", "b,0,0,100,0,1,240,1.5,0,20"]
  lines = run("-t 10 --torch 0", table_of(rows)).stdout.lines().map(line => "{line}")
  expect lines[0] == "2 passes on a 10 mm plate, in air at 20 °C, with no torch"
  expect lines[3].ends_with("  never")
  expect lines.last() == "Seam by seam, as listed, a window can't be reached."
}

test "a checked pass waits until its far end has cooled" with scenarios {
  table = table_of(["butt,0,0,600,0,3,260,1.6,50,200"])
  plan = """
    3 passes on a 15 mm plate, in air at 20 °C, with a 3 kW torch

    step  seam  pass  wait  reheat  start  at °C        seam °C  window °C   arc  t8/5 s  cools in
       1  butt   1/3     -    0:40   0:40   50.1   50.1 to 50.4  50 to 200  2:19     7.6      1:17
       2  butt   2/3  0:57       -   4:16   85.4  85.4 to 199.9  50 to 200  2:19    14.3      3:05
       3  butt   3/3  2:45       -   9:40   98.5  98.5 to 199.9  50 to 200  2:19    18.1      4:34

    Welding       6:57
    Changeovers   0:40
    Waiting       3:42
    Reheating     0:40
    Total        11:59

    Seam by seam, as listed, the total would be 11:59.

    """
  expect_plan("--thickness 15 --efficiency 0.8 --check-every 100", table, plan)
}

test "checked seams are ordered, and compared with the listed order, by all their points"
    with scenarios {
  table = table_of([
    "chord,-200,0,200,0,1,200,1.0,75,230",
    "chord,-200,0,200,0,1,260,1.6,75,230",
    "post,0,30,0,230,2,260,1.6,75,230",
    "brace,-50,40,-180,170,1,260,1.6,75,230",
  ])
  plan = """
    5 passes on a 12 mm plate, in air at 20 °C, with a 3 kW torch

    step  seam   pass  wait  reheat  start  at °C         seam °C  window °C   arc  t8/5 s  cools in
       1  brace   1/1     -    0:25   0:25   76.7    76.7 to 77.0  75 to 230  0:43    23.3      2:14
       2  post    1/2     -    0:26   1:54  125.8   76.0 to 125.8  75 to 230  0:47    27.3      3:12
       3  chord   1/2     -    0:44   3:45   88.8   75.4 to 196.3  75 to 230  2:00    17.0      2:25
       4  chord   2/2  2:05       -   8:10  113.2  105.7 to 229.9  75 to 230  1:33    51.0      5:55
       5  post    2/2  5:35       -  15:38  229.7   78.5 to 229.7  75 to 230  0:47    38.3      4:55

    Welding       5:50
    Changeovers   1:20
    Waiting       7:40
    Reheating     1:35
    Total        16:25

    Seam by seam, as listed, the total would be 20:06.

    """
  expect_plan("--thickness 12 --check-every 50 --trials 0", table, plan)
}

test "each row may have its own spacing, or none" with scenarios {
  table = checked_table_of([
    "lug,28.3,0,128.3,0,2,260,1.6,0,185,50",
    "lug,128.3,0,28.3,0,1,260,1.6,0,185,",
    "lug,28.3,0,128.3,0,1,260,1.6,0,185,0",
    "lug,28.3,0,128.3,0,1,260,1.6,0,185,49",
  ])
  plan = """
    5 passes on a 10 mm plate, in air at 20 °C, with a 3 kW torch

    step  seam  pass  wait  reheat  start  at °C         seam °C  window °C   arc  t8/5 s  cools in
       1  lug    1/5     -       -   0:00   20.0    20.0 to 20.0   0 to 185  0:24    22.6      2:15
       2  lug    2/5  1:55       -   2:39  133.7  133.7 to 185.0   0 to 185  0:24    33.9      3:36
       3  lug    3/5  2:22       -   5:45  184.8  178.7 to 184.8   0 to 185  0:24    39.6      3:31
       4  lug    4/5  3:11       -   9:40  184.7               -   0 to 185  0:24    40.4      3:47
       5  lug    5/5  4:18       -  14:42  163.5  163.5 to 184.8   0 to 185  0:24    38.1      4:31

    Welding       2:00
    Changeovers   1:20
    Waiting      11:46
    Reheating     0:00
    Total        15:06

    Seam by seam, as listed, the total would be 15:06.

    """
  expect_plan("--thickness 10 --check-every 500", table, plan)
}

test "a checked pass waits for its seam to even out, and then gets a lowered flame" with scenarios {
  table = checked_table_of([
    "flange,0,0,940,0,1,260,1.6,100,150,",
    "flange,0,0,940,0,1,260,1.6,100,150,100",
  ])
  plan = """
    2 passes on a 12 mm plate, in air at 20 °C, with a 20 kW torch

    step  seam    pass  wait         reheat  start  at °C         seam °C   window °C   arc  t8/5 s  cools in
       1  flange   1/2     -           0:17   0:17  102.2               -  100 to 150  3:37    23.5      0:00
       2  flange   2/2  8:35  0:08 at 91.9%  12:57  100.0  100.0 to 150.0  100 to 150  3:37    31.4      8:31

    Welding       7:14
    Changeovers   0:20
    Waiting       8:35
    Reheating     0:25
    Total        16:34

    Seam by seam, as listed, the total would be 16:34.

    """
  expect_plan("--thickness 12 --torch 20", table, plan)
}

test "there's no column for the whole seam if no pass is checked" with scenarios {
  table = checked_table_of(["lug,0,0,160,0,2,260,1.6,75,200,0"])
  plan = """
    2 passes on a 10 mm plate, in air at 20 °C, with a 3 kW torch

    step  seam  pass  wait  reheat  start  at °C  window °C   arc  t8/5 s  cools in
       1  lug    1/2     -    0:19   0:19   77.5  75 to 200  0:37    31.0      1:07
       2  lug    2/2  0:47       -   2:03  199.4  75 to 200  0:37    61.8      3:09

    Welding      1:14
    Changeovers  0:20
    Waiting      0:47
    Reheating    0:19
    Total        2:40

    Seam by seam, as listed, the total would be 2:40.

    """
  expect_plan("--thickness 10 --check-every 50", table, plan)
}

test "a seam that can't be warmed evenly is reported" with scenarios {
  option = each("", "--flame-step 10")
  table = table_of(["girder,0,0,1000,0,1,260,1.6,150,175"])
  stuck = `seam "girder", pass 1, can't reach 150 to 175 °C`
  expect run("--thickness 30 --check-every 100 {option}", table)
    == refusal(1, "{stuck}: it can't be warmed evenly enough with a 3 kW torch")
}

test "a checked pass is stuck if its far end stays cold" with scenarios {
  table = table_of([
    "lug,0,0,100,0,1,260,1.6,0,200",
    "lug,100,0,100,600,1,260,1.6,75,200",
  ])
  stuck = `seam "lug", pass 2, can't reach 75 to 200 °C`
  expect run("--thickness 12 --torch 0 --check-every 100", table)
    == refusal(1, "{stuck}: it stays too cold with no torch")
}

test "a spacing that's out of range exits with 2, and is named" with scenarios {
  spacing = each("5", "9.999", "10000.1", "-50", "nan", "inf", "wide")
  table = checked_table_of([
    "lug,0,0,100,0,1,260,1.6,0,200,50",
    "post,0,50,0,200,1,260,1.6,0,200,{spacing}",
  ])
  expect run("--thickness 12", table) is CommandResult { exit_code: 2, stdout: "", stderr }
    and stderr.contains("check_mm")
    and stderr.contains("line 3")
  expect run("seams.csv -t 12 --check-every {spacing}")
      is CommandResult { exit_code: 2, stdout: "", stderr }
    and stderr.contains("--check-every")
}

test "the help gives the option and the column for check points" with scenarios {
  help = run("--help").stdout
  expect help.contains("--check-every MM") and help.contains("check_mm")
}

test "a lowered flame is rounded up to a notch, and the plan goes by that flame" with scenarios {
  table = table_of(["lug,0,0,60,0,2,260,1.2,100,115"])
  plan = """
    2 passes on a 10 mm plate, in air at 20 °C, with a 20 kW torch

    step  seam  pass  wait       reheat  start  at °C   window °C   arc  t8/5 s  cools in
       1  lug    1/2     -  0:03 at 90%   0:03  109.0  100 to 115  0:14    13.8      2:31
       2  lug    2/2  2:11            -   2:48  114.8  100 to 115  0:14    15.2      3:13

    Welding      0:28
    Changeovers  0:20
    Waiting      2:11
    Reheating    0:03
    Total        3:02

    Seam by seam, as listed, the total would be 3:02.

    """
  expect_plan("--thickness 10 --torch 20 --flame-step 10", table, plan)
}

test "a flame step of 0 allows any flame, as no step does" with scenarios {
  option = each("--flame-step 0", "")
  table = table_of(["lug,0,0,60,0,2,260,1.2,100,115"])
  plan = """
    2 passes on a 10 mm plate, in air at 20 °C, with a 20 kW torch

    step  seam  pass  wait       reheat  start  at °C   window °C   arc  t8/5 s  cools in
       1  lug    1/2     -  0:03 at 81%   0:03  100.1  100 to 115  0:14    13.5      2:25
       2  lug    2/2  2:05            -   2:42  114.8  100 to 115  0:14    15.2      3:11

    Welding      0:28
    Changeovers  0:20
    Waiting      2:05
    Reheating    0:03
    Total        2:56

    Seam by seam, as listed, the total would be 2:56.

    """
  expect_plan("--thickness 10 --torch 20 {option}", table, plan)
}

test "a flame step needn't divide 100" with scenarios {
  table = table_of(["lug,0,0,80,0,2,260,1.2,100,115"])
  plan = """
    2 passes on a 6 mm plate, in air at 20 °C, with a 20 kW torch

    step  seam  pass  wait       reheat  start  at °C   window °C   arc  t8/5 s  cools in
       1  lug    1/2     -  0:02 at 90%   0:02  111.0  100 to 115  0:19    26.5      4:01
       2  lug    2/2  3:41            -   4:22  114.7  100 to 115  0:19    29.7      4:55

    Welding      0:38
    Changeovers  0:20
    Waiting      3:41
    Reheating    0:02
    Total        4:41

    Seam by seam, as listed, the total would be 4:41.

    """
  expect_plan("--thickness 6 --torch 20 --flame-step 30", table, plan)
}

test "a flame that's on a notch stays there" with scenarios {
  table = table_of(["lug,0,0,100,0,2,260,1.0,75,100"])
  plan = """
    2 passes on a 6 mm plate, in air at 20 °C, with a 20 kW torch

    step  seam  pass  wait       reheat  start  at °C  window °C   arc  t8/5 s  cools in
       1  lug    1/2     -  0:02 at 60%   0:02   75.8  75 to 100  0:24    25.5      4:06
       2  lug    2/2  3:46            -   4:32   99.8  75 to 100  0:24    29.9      5:22

    Welding      0:48
    Changeovers  0:20
    Waiting      3:46
    Reheating    0:02
    Total        4:56

    Seam by seam, as listed, the total would be 4:56.

    """
  expect_plan("--thickness 6 --torch 20 --flame-step 20", table, plan)
}

test "a checked pass's flame is on a notch too" with scenarios {
  table = table_of(["lug,0,0,60,0,2,260,1.2,50,75"])
  plan = """
    2 passes on a 12 mm plate, in air at 20 °C, with a 20 kW torch

    step  seam  pass  wait       reheat  start  at °C       seam °C  window °C   arc  t8/5 s  cools in
       1  lug    1/2     -  0:02 at 75%   0:02   61.5  61.5 to 61.6   50 to 75  0:14     9.7      3:41
       2  lug    2/2  3:21            -   3:57   70.0  70.0 to 74.8   50 to 75  0:14    10.5      4:43

    Welding      0:28
    Changeovers  0:20
    Waiting      3:21
    Reheating    0:02
    Total        4:11

    Seam by seam, as listed, the total would be 4:11.

    """
  expect_plan("--thickness 12 --torch 20 --check-every 50 --flame-step 25", table, plan)
}

test "the listed order has the same notches as the plan" with scenarios {
  table = table_of(["chord,-100,0,100,0,1,260,1.0,50,75", "post,0,200,0,350,2,260,1.0,50,75"])
  plan = """
    3 passes on a 6 mm plate, in air at 20 °C, with a 15 kW torch

    step  seam   pass  wait       reheat  start  at °C       seam °C  window °C   arc  t8/5 s  cools in
       1  post    1/2     -  0:02 at 60%   0:02   54.9  54.9 to 54.9   50 to 75  0:35    29.1      8:01
       2  chord   1/1     -         0:02   0:59   69.8  69.8 to 69.9   50 to 75  0:47    31.1      9:43
       3  post    2/2  6:37            -   8:43   69.1  63.2 to 75.0   50 to 75  0:35    32.8      9:36

    Welding      1:57
    Changeovers  0:40
    Waiting      6:37
    Reheating    0:04
    Total        9:18

    Seam by seam, as listed, the total would be 10:32.

    """
  expect_plan("--thickness 6 --torch 15 --check-every 100 --trials 0 --flame-step 10", table, plan)
}

test "a flame step of 100 gives the full flame alone" with scenarios {
  table = table_of(["butt,0,0,600,0,2,260,1.6,50,200"])
  plan = """
    2 passes on a 15 mm plate, in air at 20 °C, with a 3 kW torch

    step  seam  pass  wait  reheat  start  at °C        seam °C  window °C   arc  t8/5 s  cools in
       1  butt   1/2     -    0:40   0:40   50.1   50.1 to 50.4  50 to 200  2:19     7.6      1:17
       2  butt   2/2  0:57       -   4:16   85.4  85.4 to 199.9  50 to 200  2:19    14.3      3:05

    Welding      4:38
    Changeovers  0:20
    Waiting      0:57
    Reheating    0:40
    Total        6:35

    Seam by seam, as listed, the total would be 6:35.

    """
  expect_plan("--thickness 15 --efficiency 0.8 --check-every 100 --flame-step 100", table, plan)
}

test "a window that lies between two notches is reported, and not overshot" with scenarios {
  // Three seconds give 109 °C at 90%, and 99 °C at 80%.
  table = table_of(["lug,0,0,60,0,1,260,1.2,100,105"])
  option = each("", "--check-every 50")
  stuck = `seam "lug", pass 1, can't reach 100 to 105 °C`
  expect run("-t 10 --torch 20 --flame-step 10 {option}", table)
    == refusal(1, "{stuck}: no notch of --flame-step 10 suits it with a 20 kW torch")
}

test "a flame step that isn't a whole number from 0 to 100 exits with 2, and is named"
    with scenarios {
  flame_step = each("2.5", "101", "-1", "10%", "nan", "fine", "99999999999999999999", "")
  table = table_of(["lug,0,0,60,0,2,260,1.2,100,115"])
  expect run("--thickness 10 --flame-step {flame_step}", table)
      is CommandResult { exit_code: 2, stdout: "", stderr }
    and stderr.contains("--flame-step")
}

test "the help gives the option for notches" with scenarios {
  expect run("--help").stdout.contains("--flame-step PERCENT")
}

test "ditto marks on two rows in turn are refused, and don't swallow a seam" with scenarios {
  table = wider_table_of("remarks", [
    "a,0,0,100,0,1,260,1.6,0,200,6 mm fillet",
    `b,0,300,100,300,1,260,1.6,0,200,"`,
    `c,0,600,100,600,1,260,1.6,0,200,"`,
  ])
  expect run("-t 12", table) == refusal(2, "line 3: a cell has a line break")
}

test "a misspelled column is named, and the plan is printed as without it" with scenarios {
  table = wider_table_of("check mm", ["a,0,0,130,0,1,260,1.3,0,200,50"])
  plan = """
    1 pass on a 12 mm plate, in air at 20 °C, with a 3 kW torch

    step  seam  pass  wait  reheat  start  at °C  window °C   arc  t8/5 s  cools in
       1  a      1/1     -       -   0:00   20.0   0 to 200  0:30    12.6      0:08

    Welding      0:30
    Changeovers  0:00
    Waiting      0:00
    Reheating    0:00
    Total        0:30

    Seam by seam, as listed, the total would be 0:30.

    """
  expect run("-t 12", table)
    == CommandResult { stdout: plan, stderr: "weldseq: ignoring column \"check mm\"\n" }
}

test "each column with a name is either used or warned of, and a warning changes nothing else"
    with scenarios {
  headings = [
    each("check_mm", " Check_MM ", "check-mm", "checkmm", "Check mm", "", " "),
    each("", " Weld No. ", "max_c2", "Prüfer"),
  ]
  row = each("a,0,0,130,0,1,260,1.3,0,200", "a,0,0,130,0,1,260,1.3,0,15")
  is_checked = headings[0].trim().equals_no_case_ascii("check_mm")
  ignored = headings[if is_checked { 1 } else { 0 }..].filter(name => not name.is_blank())
  warnings = ignored.map(name => "weldseq: ignoring column \"{name.trim()}\"\n").join("")
  spacing = if is_checked { 50 } else { 0 }
  plain = run("-t 12 --check-every {spacing}", table_of([row]))
  expect run("-t 12", wider_table_of(headings.join(","), ["{row},50,50"]))
    == CommandResult { ..plain, stderr: warnings + plain.stderr }
}

test "a warning shows a heading's quotes and backslashes as they are" with scenarios {
  table = wider_table_of(`"leg\size ("")"`, ["a,0,0,9,0,1,260,1,0,200,0.25"])
  expect run("-t 12", table).stderr.lines() == [`weldseq: ignoring column "leg\size (")"`]
}

test "a table with a mistake gets no warnings" with scenarios {
  table = wider_table_of("remarks", ["a,0,0,9,0,1,260,1,0,200,root", ",0,9,9,9,1,260,1,0,200,cap"])
  expect run("-t 12", table) == refusal(2, "line 3: the seam has no name")
}

test "a missing column is reported at the header's line" with scenarios {
  table = "\n\nseam,x1_mm,y1_mm,x2_mm,y2_mm,passes,speed_mm_min,heat_kj_mm,min_c\n"
    + "\na,0,0,100,0,1,260,1.6,0\n"
  expect run("-t 12", table) == refusal(2, "max_c: there's no column with this name, on line 3")
}

test "decimal coordinates don't add a second to an arc" with scenarios {
  table = table_of([
    "a,126.1,0,256.1,0,1,260,1.3,0,200",
    "b,28.3,500,128.3,500,1,300,1.3,0,200",
    "c,0,1000,130.01,1000,1,260,1.3,0,200",
  ])
  plan = """
    3 passes on a 12 mm plate, in air at 20 °C, with a 3 kW torch

    step  seam  pass  wait  reheat  start  at °C  window °C   arc  t8/5 s  cools in
       1  a      1/1     -       -   0:00   20.0   0 to 200  0:30    12.6      0:08
       2  b      1/1     -       -   0:50   20.0   0 to 200  0:20    12.2      0:18
       3  c      1/1     -       -   1:30   20.0   0 to 200  0:31    12.6      0:07

    Welding      1:21
    Changeovers  0:40
    Waiting      0:00
    Reheating    0:00
    Total        2:01

    Seam by seam, as listed, the total would be 2:01.

    """
  expect_plan("-t 12", table, plan)
}

test "a refusal names the notches if they're all that's in the way" with scenarios {
  option = each("", "--check-every 50")
  table = table_of(["a,0,0,50,0,1,260,1.5,100,105"])
  stuck = `seam "a", pass 1, can't reach 100 to 105 °C`
  expect run("-t 10 --torch 20 --flame-step 30 {option}", table)
    == refusal(1, "{stuck}: no notch of --flame-step 30 suits it with a 20 kW torch")
}

test "each stuck pass has its own reason, which goes by the settled plate" with scenarios {
  table = table_of([
    "a,0,0,50,0,1,260,1.5,0,200",
    "a,0,900,50,900,1,260,1.5,100,105",
    "b,0,-900,50,-900,1,260,1.5,100,100",
  ])
  expect run("-t 10 --torch 20 --flame-step 30", table) == CommandResult {
    exit_code: 1,
    stderr: "weldseq: seam \"a\", pass 2, can't reach 100 to 105 °C: "
      + "no notch of --flame-step 30 suits it with a 20 kW torch\n"
      + "weldseq: seam \"b\", pass 1, can't reach 100 to 100 °C: "
      + "the window is too narrow to hit with a 20 kW torch\n",
  }
}

test "the recommended spacing has a chord wait for the spot where a post ended" with scenarios {
  table = table_of(["post,25,100,25,0,1,260,1.6,0,200", "chord,-200,0,200,0,1,260,1.6,0,200"])
  expect run("-t 12 --check-every 10", table).stdout.lines()[4]
    == "   2  chord   1/1  0:32       -   1:16   20.0  20.0 to 200.0   0 to 200  1:33    30.9      4:07"
}
