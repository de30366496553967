// The plans that the command prints with --flame-step.
import server/scenarios
import ../fixtures { checked_table_of, table_of }
import ../main { expect_plan }

test "a lowered flame is rounded up to a notch, and the plan goes by that flame" with scenarios {
  table = table_of(["lug,0,0,60,0,2,260,1.2,100,115"])
  plan = """
    2 passes on a 10 mm plate, in air at 20 °C, with a 20 kW torch

    step  seam  pass  wait       reheat  start  at °C   window °C   arc  t8/5 s  cools in
       1  lug    1/2     -  0:03 at 90%   0:03  109.0  100 to 115  0:14    13.8      2:31
       2  lug    2/2  2:11            -   2:48  114.8  100 to 115  0:14    15.2      3:13

    Welding      0:28
    Changeovers  0:20
    Waiting      2:11
    Reheating    0:03
    Total        3:02

    Seam by seam, as listed, the total would be 3:02.

    """
  expect_plan("--thickness 10 --torch 20 --flame-step 10", table, plan)
}

test "a flame that's on a notch stays there" with scenarios {
  table = table_of(["lug,0,0,100,0,2,260,1.0,75,100"])
  plan = """
    2 passes on a 6 mm plate, in air at 20 °C, with a 20 kW torch

    step  seam  pass  wait       reheat  start  at °C  window °C   arc  t8/5 s  cools in
       1  lug    1/2     -  0:02 at 60%   0:02   75.8  75 to 100  0:24    25.5      4:06
       2  lug    2/2  3:46            -   4:32   99.8  75 to 100  0:24    29.9      5:22

    Welding      0:48
    Changeovers  0:20
    Waiting      3:46
    Reheating    0:02
    Total        4:56

    Seam by seam, as listed, the total would be 4:56.

    """
  expect_plan("--thickness 6 --torch 20 --flame-step 20", table, plan)
}

test "a flame step of 0 allows any flame, as no step does" with scenarios {
  option = each("--flame-step 0", "")
  table = table_of(["lug,0,0,60,0,2,260,1.2,100,115"])
  plan = """
    2 passes on a 10 mm plate, in air at 20 °C, with a 20 kW torch

    step  seam  pass  wait       reheat  start  at °C   window °C   arc  t8/5 s  cools in
       1  lug    1/2     -  0:03 at 81%   0:03  100.1  100 to 115  0:14    13.5      2:25
       2  lug    2/2  2:05            -   2:42  114.8  100 to 115  0:14    15.2      3:11

    Welding      0:28
    Changeovers  0:20
    Waiting      2:05
    Reheating    0:03
    Total        2:56

    Seam by seam, as listed, the total would be 2:56.

    """
  expect_plan("--thickness 10 --torch 20 {option}", table, plan)
}

test "a flame step needn't divide 100" with scenarios {
  table = table_of(["lug,0,0,80,0,2,260,1.2,100,115"])
  plan = """
    2 passes on a 6 mm plate, in air at 20 °C, with a 20 kW torch

    step  seam  pass  wait       reheat  start  at °C   window °C   arc  t8/5 s  cools in
       1  lug    1/2     -  0:02 at 90%   0:02  111.0  100 to 115  0:19    26.5      4:01
       2  lug    2/2  3:41            -   4:22  114.7  100 to 115  0:19    29.7      4:55

    Welding      0:38
    Changeovers  0:20
    Waiting      3:41
    Reheating    0:02
    Total        4:41

    Seam by seam, as listed, the total would be 4:41.

    """
  expect_plan("--thickness 6 --torch 20 --flame-step 30", table, plan)
}

test "a flame step of 100 gives the full flame alone" with scenarios {
  table = table_of(["butt,0,0,600,0,2,260,1.6,50,200"])
  plan = """
    2 passes on a 15 mm plate, in air at 20 °C, with a 3 kW torch

    step  seam  pass  wait  reheat  start  at °C        seam °C  window °C   arc  t8/5 s  cools in
       1  butt   1/2     -    0:40   0:40   50.1   50.1 to 50.4  50 to 200  2:19     7.6      1:17
       2  butt   2/2  0:57       -   4:16   85.4  85.4 to 199.9  50 to 200  2:19    14.3      3:05

    Welding      4:38
    Changeovers  0:20
    Waiting      0:57
    Reheating    0:40
    Total        6:35

    Seam by seam, as listed, the total would be 6:35.

    """
  expect_plan("--thickness 15 --efficiency 0.8 --check-every 100 --flame-step 100", table, plan)
}

test "a checked pass's flame is on a notch" with scenarios {
  table = table_of(["lug,0,0,60,0,2,260,1.2,50,75"])
  plan = """
    2 passes on a 12 mm plate, in air at 20 °C, with a 20 kW torch

    step  seam  pass  wait       reheat  start  at °C       seam °C  window °C   arc  t8/5 s  cools in
       1  lug    1/2     -  0:02 at 75%   0:02   61.5  61.5 to 61.6   50 to 75  0:14     9.7      3:41
       2  lug    2/2  3:21            -   3:57   70.0  70.0 to 74.8   50 to 75  0:14    10.5      4:43

    Welding      0:28
    Changeovers  0:20
    Waiting      3:21
    Reheating    0:02
    Total        4:11

    Seam by seam, as listed, the total would be 4:11.

    """
  expect_plan("--thickness 12 --torch 20 --check-every 50 --flame-step 25", table, plan)
}

test "the listed order has the same notches as the plan" with scenarios {
  table = table_of(["chord,-100,0,100,0,1,260,1.0,50,75", "post,0,200,0,350,2,260,1.0,50,75"])
  plan = """
    3 passes on a 6 mm plate, in air at 20 °C, with a 15 kW torch

    step  seam   pass  wait       reheat  start  at °C       seam °C  window °C   arc  t8/5 s  cools in
       1  post    1/2     -  0:02 at 60%   0:02   54.9  54.9 to 54.9   50 to 75  0:35    29.1      8:01
       2  chord   1/1     -         0:02   0:59   69.8  69.8 to 69.9   50 to 75  0:47    31.1      9:43
       3  post    2/2  6:37            -   8:43   69.1  63.2 to 75.0   50 to 75  0:35    32.8      9:36

    Welding      1:57
    Changeovers  0:40
    Waiting      6:37
    Reheating    0:04
    Total        9:18

    Seam by seam, as listed, the total would be 10:32.

    """
  expect_plan("--thickness 6 --torch 15 --check-every 100 --trials 0 --flame-step 10", table, plan)
}

// Forty seconds of full flame are only just enough for the last pass's middle, and overheat its far
// end. A second later the middle has cooled enough to need 41, and since a longer reheat does less
// for the ends, that fits. The search has to stop there, though the end's overshoot hasn't faded.
test "a pass starts as soon as cooling calls for a longer reheat whose notch fits" with scenarios {
  table = checked_table_of([
    "a,0,-50,0,50,1,240,2,0,200,0",
    "a,400,-50,400,50,1,240,1,0,200,0",
    "a,0,0,400,0,1,240,1.5,131.602,144.805,200",
  ])
  plan = """
    3 passes on a 6 mm plate, in air at 20 °C, with a 3 kW torch

    step  seam  pass  wait       reheat  start  at °C           seam °C           window °C   arc  t8/5 s  cools in
       1  a      1/3     -            -   0:00   20.0                 -            0 to 200  0:25    43.1      2:59
       2  a      2/3     -            -  10:25   20.0                 -            0 to 200  0:25    23.0      0:54
       3  a      3/3     -  0:41 at 98%  21:31  133.3  131.603 to 144.8  131.602 to 144.805  1:40    66.2      8:55

    Welding       2:30
    Changeovers  20:00
    Waiting       0:00
    Reheating     0:41
    Total        23:11

    Seam by seam, as listed, the total would be 23:11.

    """
  expect_plan("-t 6 --changeover 600 --flame-step 1", table, plan)
}
