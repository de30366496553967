// The plans that the command prints with --check-every or check_mm.
import server/scenarios
import ../fixtures { checked_table_of, table_of }
import ../main { expect_plan, run }

test "a checked pass waits until its far end has cooled" with scenarios {
  table = table_of(["butt,0,0,600,0,3,260,1.6,50,200"])
  plan = """
    3 passes on a 15 mm plate, in air at 20 °C, with a 3 kW torch

    step  seam  pass  wait  reheat  start  at °C        seam °C  window °C   arc  t8/5 s  cools in
       1  butt   1/3     -    0:40   0:40   50.1   50.1 to 50.4  50 to 200  2:19     7.6      1:17
       2  butt   2/3  0:57       -   4:16   85.4  85.4 to 199.9  50 to 200  2:19    14.3      3:05
       3  butt   3/3  2:45       -   9:40   98.5  98.5 to 199.9  50 to 200  2:19    18.1      4:34

    Welding       6:57
    Changeovers   0:40
    Waiting       3:42
    Reheating     0:40
    Total        11:59

    Seam by seam, as listed, the total would be 11:59.

    """
  expect_plan("--thickness 15 --efficiency 0.8 --check-every 100", table, plan)
}

test "a checked pass waits for its seam to even out, and then gets a lowered flame" with scenarios {
  table = checked_table_of([
    "flange,0,0,940,0,1,260,1.6,100,150,",
    "flange,0,0,940,0,1,260,1.6,100,150,100",
  ])
  plan = """
    2 passes on a 12 mm plate, in air at 20 °C, with a 20 kW torch

    step  seam    pass  wait         reheat  start  at °C         seam °C   window °C   arc  t8/5 s  cools in
       1  flange   1/2     -           0:17   0:17  102.2               -  100 to 150  3:37    23.5      0:00
       2  flange   2/2  8:35  0:08 at 91.9%  12:57  100.0  100.0 to 150.0  100 to 150  3:37    31.4      8:31

    Welding       7:14
    Changeovers   0:20
    Waiting       8:35
    Reheating     0:25
    Total        16:34

    Seam by seam, as listed, the total would be 16:34.

    """
  expect_plan("--thickness 12 --torch 20", table, plan)
}

test "checked seams are ordered, and compared with the listed order, by all their points"
    with scenarios {
  table = table_of([
    "chord,-200,0,200,0,1,200,1.0,75,230",
    "chord,-200,0,200,0,1,260,1.6,75,230",
    "post,0,30,0,230,2,260,1.6,75,230",
    "brace,-50,40,-180,170,1,260,1.6,75,230",
  ])
  plan = """
    5 passes on a 12 mm plate, in air at 20 °C, with a 3 kW torch

    step  seam   pass  wait  reheat  start  at °C         seam °C  window °C   arc  t8/5 s  cools in
       1  brace   1/1     -    0:25   0:25   76.7    76.7 to 77.0  75 to 230  0:43    23.3      2:14
       2  post    1/2     -    0:26   1:54  125.8   76.0 to 125.8  75 to 230  0:47    27.3      3:12
       3  chord   1/2     -    0:44   3:45   88.8   75.4 to 196.3  75 to 230  2:00    17.0      2:25
       4  chord   2/2  2:05       -   8:10  113.2  105.7 to 229.9  75 to 230  1:33    51.0      5:55
       5  post    2/2  5:35       -  15:38  229.7   78.5 to 229.7  75 to 230  0:47    38.3      4:55

    Welding       5:50
    Changeovers   1:20
    Waiting       7:40
    Reheating     1:35
    Total        16:25

    Seam by seam, as listed, the total would be 20:06.

    """
  expect_plan("--thickness 12 --check-every 50 --trials 0", table, plan)
}

test "the recommended spacing has a chord wait for the spot where a post ended" with scenarios {
  table = table_of(["post,25,100,25,0,1,260,1.6,0,200", "chord,-200,0,200,0,1,260,1.6,0,200"])
  expect run("-t 12 --check-every 10", table).stdout.lines()[4]
    == "   2  chord   1/1  0:32       -   1:16   20.0  20.0 to 200.0   0 to 200  1:33    30.9      4:07"
}

test "each row may have its own spacing, or none" with scenarios {
  table = checked_table_of([
    "lug,28.3,0,128.3,0,2,260,1.6,0,185,50",
    "lug,128.3,0,28.3,0,1,260,1.6,0,185,",
    "lug,28.3,0,128.3,0,1,260,1.6,0,185,0",
    "lug,28.3,0,128.3,0,1,260,1.6,0,185,49",
  ])
  plan = """
    5 passes on a 10 mm plate, in air at 20 °C, with a 3 kW torch

    step  seam  pass  wait  reheat  start  at °C         seam °C  window °C   arc  t8/5 s  cools in
       1  lug    1/5     -       -   0:00   20.0    20.0 to 20.0   0 to 185  0:24    22.6      2:15
       2  lug    2/5  1:55       -   2:39  133.7  133.7 to 185.0   0 to 185  0:24    33.9      3:36
       3  lug    3/5  2:22       -   5:45  184.8  178.7 to 184.8   0 to 185  0:24    39.6      3:31
       4  lug    4/5  3:11       -   9:40  184.7               -   0 to 185  0:24    40.4      3:47
       5  lug    5/5  4:18       -  14:42  163.5  163.5 to 184.8   0 to 185  0:24    38.1      4:31

    Welding       2:00
    Changeovers   1:20
    Waiting      11:46
    Reheating     0:00
    Total        15:06

    Seam by seam, as listed, the total would be 15:06.

    """
  expect_plan("--thickness 10 --check-every 500", table, plan)
}

test "there's no column for the whole seam if no pass is checked" with scenarios {
  table = checked_table_of(["lug,0,0,160,0,2,260,1.6,75,200,0"])
  plan = """
    2 passes on a 10 mm plate, in air at 20 °C, with a 3 kW torch

    step  seam  pass  wait  reheat  start  at °C  window °C   arc  t8/5 s  cools in
       1  lug    1/2     -    0:19   0:19   77.5  75 to 200  0:37    31.0      1:07
       2  lug    2/2  0:47       -   2:03  199.4  75 to 200  0:37    61.8      3:09

    Welding      1:14
    Changeovers  0:20
    Waiting      0:47
    Reheating    0:19
    Total        2:40

    Seam by seam, as listed, the total would be 2:40.

    """
  expect_plan("--thickness 10 --check-every 50", table, plan)
}
