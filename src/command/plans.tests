// The plans that the command prints for unchecked passes and a torch without notches.
import server/scenarios
import ../fixtures { job_of, table_of }
import ../job { Job }
import ../listed_order
import ../main { expect_plan, run }
import ../welder
import ./drawn_tables { DrawnOptions, DrawnRows, drawn_job }

pub fn expect_welder_can_follow(job: Job, options: Str, table: Str) -> Text {
  outcome = run(options, table)
  expect outcome.exit_code == 0 and outcome.stderr.is_empty()

  listed = listed_order.follow(job) else panic("the listed order reaches every window")
  expect welder.follow_plan(job, outcome.stdout) == listed.steps.last()?.end()
  outcome.stdout
}

test "a welder who follows the printed plan finds every number on it true" (
  rows: DrawnRows,
  options: DrawnOptions,
) with scenarios {
  (job, arguments) = drawn_job(rows, options)
  table = table_of([rows.map(row => row.text(row.window())).join("\n")])
  _ = expect_welder_can_follow(job, arguments, table)
}

test "a printed flame that's turned down brings the seam into its window" with scenarios {
  rows = ["a,0,0,100,0,1,240,1.5,40,45", "b,0,200,100,200,1,240,1.5,150,160"]
  job = Job { ..job_of(rows), torch_watts: 30_000.0 }
  printed = expect_welder_can_follow(job, "-t 10 --torch 30", table_of(rows))
  expect printed.count("%") == 2
}

test "a window that lies between two whole percents of the flame is reached" with scenarios {
  rows = ["a,0,0,100,0,1,240,1.5,150,150.5"]
  _ = expect_welder_can_follow(job_of(rows), "-t 10", table_of(rows))
}

test "a flame is printed with all the decimals that its window needs" with scenarios {
  plan = """
    1 pass on a 10 mm plate, in air at 20 °C, with a 3 kW torch

    step  seam  pass  wait          reheat  start  at °C      window °C   arc  t8/5 s  cools in
       1  a      1/1     -  0:39 at 98.44%   0:39  150.0  150 to 150.02  0:25    28.6      3:04

    Welding      0:25
    Changeovers  0:00
    Waiting      0:00
    Reheating    0:39
    Total        1:04

    Seam by seam, as listed, the total would be 1:04.

    """
  expect_plan("-t 10", table_of(["a,0,0,100,0,1,240,1.5,150,150.02"]), plan)
}

test "a temperature isn't rounded to outside its window" with scenarios {
  rows = ["a,0,0,100,0,3,240,1.5,93.33,93.99"]
  _ = expect_welder_can_follow(job_of(rows), "-t 10", table_of(rows))
}

test "a temperature gets a second decimal if one would put it below its window" with scenarios {
  table = table_of(["tab,0,0,100,0,1,240,1.2,20.03,200"])
  plan = """
    1 pass on a 10 mm plate, in air at 20.04 °C, with a 3 kW torch

    step  seam  pass  wait  reheat  start  at °C     window °C   arc  t8/5 s  cools in
       1  tab    1/1     -       -   0:00  20.04  20.03 to 200  0:25    14.7      0:20

    Welding      0:25
    Changeovers  0:00
    Waiting      0:00
    Reheating    0:00
    Total        0:25

    Seam by seam, as listed, the total would be 0:25.

    """
  expect_plan("-t 10 --ambient 20.04", table, plan)
}

test "decimal coordinates don't add a second to an arc" with scenarios {
  table = table_of([
    "a,126.1,0,256.1,0,1,260,1.3,0,200",
    "b,28.3,500,128.3,500,1,300,1.3,0,200",
    "c,0,1000,130.01,1000,1,260,1.3,0,200",
  ])
  plan = """
    3 passes on a 12 mm plate, in air at 20 °C, with a 3 kW torch

    step  seam  pass  wait  reheat  start  at °C  window °C   arc  t8/5 s  cools in
       1  a      1/1     -       -   0:00   20.0   0 to 200  0:30    12.6      0:08
       2  b      1/1     -       -   0:50   20.0   0 to 200  0:20    12.2      0:18
       3  c      1/1     -       -   1:30   20.0   0 to 200  0:31    12.6      0:07

    Welding      1:21
    Changeovers  0:40
    Waiting      0:00
    Reheating    0:00
    Total        2:01

    Seam by seam, as listed, the total would be 2:01.

    """
  expect_plan("-t 12", table, plan)
}

test "with no torch, a seam starts on the heat of one that's listed after it" with scenarios {
  table = table_of(["lug,50,27,150,27,1,240,1.5,100,250", "chord,0,0,100,0,1,240,1.5,0,250"])
  plan = """
    2 passes on a 10 mm plate, in air at 20 °C, with no torch

    step  seam   pass  wait  reheat  start  at °C   window °C   arc  t8/5 s  cools in
       1  chord   1/1     -       -   0:00   20.0    0 to 250  0:25    20.8      0:19
       2  lug     1/1  0:34       -   1:19  248.8  100 to 250  0:25    31.3      1:44

    Welding      0:50
    Changeovers  0:20
    Waiting      0:34
    Reheating    0:00
    Total        1:44

    Seam by seam, as listed, a window can't be reached.

    """
  expect_plan("- -t 10 --torch 0", table, plan)
}

test "the plan says so if a seam never cools, or the listed order misses a window" with scenarios {
  rows = ["warm,50,20,150,20,1,240,1.5,100,250", "b,0,0,100,0,1,240,1.5,0,20"]
  lines = run("-t 10 --torch 0", table_of(rows)).stdout.lines().map(line => "{line}")
  expect lines[0] == "2 passes on a 10 mm plate, in air at 20 °C, with no torch"
  expect lines[3].ends_with("  never")
  expect lines.last() == "Seam by seam, as listed, a window can't be reached."
}

test "the default trials are enough to back up to a plan for seven seams" with scenarios {
  table = table_of([
    "long,0,0,1500,0,3,260,1.6,150,200",
    "a,-140,130,-40,130,2,260,1.6,150,200",
    "b,60,270,60,370,1,260,1.6,150,200",
    "c,-40,-40,60,-40,1,260,1.6,150,200",
    "d,-220,-100,-220,-200,3,260,1.6,150,200",
    "e,-20,-40,-20,60,1,260,1.6,150,200",
    "f,-100,100,-200,100,2,260,1.6,150,200",
  ])
  plan = """
    13 passes on a 30 mm plate, in air at 20 °C, with a 3 kW torch

    step  seam  pass  wait  reheat  start  at °C   window °C   arc  t8/5 s  cools in
       1  d      1/3     -    2:47   2:47  150.2  150 to 200  0:24     7.6      0:25
       2  d      2/3  0:05       -   3:36  199.5  150 to 200  0:24    11.3      0:58
       3  a      1/2     -    2:45   7:05  150.4  150 to 200  0:24     7.6      0:26
       4  d      3/3     -    0:29   8:18  150.6  150 to 200  0:24     8.1      0:34
       5  f      1/2     -       -   9:02  156.5  150 to 200  0:24     7.0      0:39
       6  c      1/1     -    2:11  11:57  150.2  150 to 200  0:24     7.4      0:30
       7  long   1/3     -       -  12:41  156.2  150 to 200  5:47     5.0      0:00
       8  a      2/2     -    1:10  19:58  150.7  150 to 200  0:24     7.8      0:33
       9  e      1/1     -    0:38  21:20  150.7  150 to 200  0:24     8.0      0:39
      10  f      2/2     -       -  22:04  180.9  150 to 200  0:24     7.7      1:39
      11  long   2/3  0:24       -  23:12  199.7  150 to 200  5:47     5.7      0:00
      12  long   3/3     -    0:07  29:26  150.0  150 to 200  5:47     6.7      0:00
      13  b      1/1     -    1:57  37:30  150.3  150 to 200  0:24     7.3      0:29

    Welding      21:21
    Changeovers   4:00
    Waiting       0:29
    Reheating    12:04
    Total        37:54

    Seam by seam, as listed, a window can't be reached.

    """
  expect_plan("-t 30", table, plan)
}
