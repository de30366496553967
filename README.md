# Weld Pass Sequencer

`weldseq` works out a welding order for a steel plate with many seams, each of several passes. You give
it the seams' positions, and the travel speed, heat input and temperature window from your own welding
procedure. It orders the passes so that each starts inside its window and the welder waits little, and
it prints that sequence with its waits, torch reheats and cooling times.

The temperatures are estimates from an ideal plate. They're for planning, and the welder still has
to measure before each pass.

## Planning a job
Build the program with `stet build`, which writes tmp/main. It reads a CSV table of seams, from a file
or from standard input. This example plans a 12 mm gusset plate with a chord, a post and two braces:

```
$ cat examples/gusset.csv
seam,x1_mm,y1_mm,x2_mm,y2_mm,passes,speed_mm_min,heat_kj_mm,min_c,max_c
chord,-200,0,200,0,1,200,1.0,75,200
chord,-200,0,200,0,2,260,1.6,75,200
post,0,30,0,220,3,260,1.6,75,200
left-brace,-50,40,-180,170,2,260,1.6,75,200
right-brace,50,40,180,170,2,260,1.6,75,200
$ tmp/main examples/gusset.csv --thickness 12 --check-every 10
10 passes on a 12 mm plate, in air at 20 °C, with a 3 kW torch

step  seam         pass  wait  reheat  start  at °C         seam °C  window °C   arc  t8/5 s  cools in
   1  post          1/3     -    0:25   0:25   75.7    75.7 to 75.9  75 to 200  0:44    23.3      2:52
   2  left-brace    1/2     -    0:25   1:54  167.3   76.7 to 167.3  75 to 200  0:43    25.7      4:02
   3  right-brace   1/2     -    0:24   3:21  170.1   75.6 to 170.1  75 to 200  0:43    27.6      4:10
   4  left-brace    2/2  2:22       -   6:46  182.5  118.2 to 199.9  75 to 200  0:43    43.1      5:40
   5  right-brace   2/2  0:25       -   8:14  179.8  120.2 to 199.9  75 to 200  0:43    43.1      5:50
   6  chord         1/3     -    0:16   9:33   83.2   75.5 to 198.8  75 to 200  2:00    19.4      5:44
   7  post          2/3  6:27       -  18:20  196.9  109.1 to 199.9  75 to 200  0:44    43.3      6:31
   8  chord         2/3  2:22       -  21:46   88.1   88.1 to 200.0  75 to 200  1:33    47.9      7:55
   9  post          3/3  7:53       -  31:32  200.0  107.6 to 200.0  75 to 200  0:44    40.8      6:16
  10  chord         3/3  2:53       -  35:29   91.3   91.3 to 199.9  75 to 200  1:33    47.9      7:56

Welding      10:10
Changeovers   3:00
Waiting      22:22
Reheating     1:30
Total        37:02

Seam by seam, as listed, the total would be 50:43.
```

**Use `--check-every`, with 10 mm where seams meet,** so that points all along each seam are held to
its window. Without it, only a pass's starting point is held, and the rest of the seam may be far hotter
or colder. Unchecked, this gusset takes 22:23, but the chord's last pass starts while part of it is at
460 °C.

Only `--thickness` is required. `--help` lists the other options, whose defaults are carbon steel in
still air at 20 °C, 20 s between passes and a torch that puts in 3 kW. All of `heat_kj_mm` is taken
to enter the plate, so if your procedure gives arc energy, add `--efficiency 0.8` or your own factor.

The program exits with 0 for a plan, 1 if a window can't be reached, 2 for a mistake in the input or
the options, and 3 if the plan couldn't be written. The same input always gives the same plan.

## Writing the table
The first row names the columns, which may come in any order. Each other row is a run of equal passes,
welded in a straight line.

| Column | What to enter |
|-|-|
| `seam` | Give the seam a name. A later row with the same name adds passes to that seam, with their own line, speed, heat input and window. A seam's passes are welded in the order of its rows. |
| `x1_mm`, `y1_mm` | Give the point where the arc is struck, in millimetres. Measure all the seams from one origin, which may be anywhere. |
| `x2_mm`, `y2_mm` | Give the point where the pass ends. |
| `passes` | Say how many such passes there are, from 1 to 1,000. |
| `speed_mm_min` | Give the travel speed, in millimetres a minute. |
| `heat_kj_mm` | Give each pass's heat input, in kilojoules a millimetre. |
| `min_c`, `max_c` | Give the window in which a pass may start, in °C. These are usually the preheat and the highest interpass temperature. Both count as inside. No margin is added, so narrow the window if you want one. |
| `check_mm` | You may leave this column out. A number here overrides `--check-every` for the row's passes, and a blank cell doesn't. |

There's no limit on rows. Each number has a wide range, which the error message gives if you leave it.

No cell may have a line break, even in the header or an extra column, since two ditto marks (`"`)
would otherwise join their rows into one. Such a table is refused, with the line where the row begins.

Extra columns are ignored. Once the table has been read, each that has a name gets a line on standard
error, such as `weldseq: ignoring column "check mm"`. That changes neither the plan nor the exit code.

## Reading the plan
Each step is one pass. Times are in minutes and seconds, with hours in front if there are any.

| Column | Meaning |
|-|-|
| seam, pass | These name the pass. `2/3` is the second of its seam's three. |
| wait, reheat | After the changeover from the last pass, the welder waits, and then plays the torch over the seam. Preheat counts as a reheat. `0:04 at 60%` means a flame that's turned down. |
| start, at °C | These give the time at which the arc is struck, and the starting point's temperature just then. It includes the heat of all the earlier steps. |
| seam °C | This gives the coldest and hottest check points just then, or `-` for an unchecked pass. It's left out if no pass is checked. |
| window °C, arc | These give the pass's window, and how long its arc burns. |
| t8/5 s | This is how long the middle of the pass takes to cool from 800 to 500 °C. |
| cools in | This is how long after the pass its starting point is down to `max_c`, if nothing else is welded. For a checked pass, all its check points have to be. |

t8/5 ends at the middle's first fall to 500 °C after the pass's own peak. It begins at the **last**
fall to 800 °C before that, even if later heat lifted the middle only a little above 800 °C, or more
than once. Later heat that slows the cooling, or lifts the middle without passing 800 °C, counts in
the time. Heat that comes after the fall to 500 °C changes nothing. A pass that doesn't itself bring
its middle to 800 °C prints `-`.

## Choosing the check points
`--check-every MM` is 0 by default, or from 10 to 10000, and `check_mm` has the same range. A pass whose
spacing isn't 0 is *checked*. Its line is cut into the fewest equal parts that are at most 0.001 mm longer
than the spacing, and both ends and every cut are its check points. It starts at the first second at
which they're all inside its window. Temperatures aren't held while the arc travels. The torch heats the
hot points as well as the cold ones, so if no setting of the flame suits them all, the welder waits for
the seam to even out.

Steel between check points may still be outside the window, and a wide spacing can miss the hot spot
where another seam has just ended. At 50 mm, one chord showed `20.0 to 168.5`, but was at 315 °C where
a post had ended. In 300 such joints, the worst excess over `max_c` was 177 °C at a spacing of 50 mm,
19 °C at 20 mm and 5 °C at 10 mm.

## Setting the torch
A reheat lasts the fewest seconds that are enough at full flame. If that would overshoot the window,
the flame is turned down to the least that reaches `min_c`.

If the torch's valve has notches, `--flame-step PERCENT` says how far apart they are. It's a whole
number from 1 to 100, or 0 by default, which allows any flame. The notches are its multiples below 100,
and the full flame, so a step of 30 gives 30, 60, 90 and 100%. A lowered flame is rounded up to a notch.
This lug would get a flame of 81%, but with a step of 10 it gets 90%:

```
$ tmp/main examples/lug.csv --thickness 10 --torch 20 --check-every 10 --flame-step 10
2 passes on a 10 mm plate, in air at 20 °C, with a 20 kW torch

step  seam  pass  wait       reheat  start  at °C         seam °C   window °C   arc  t8/5 s  cools in
   1  lug    1/2     -  0:03 at 90%   0:03  109.0  109.0 to 109.2  100 to 115  0:14    13.8      2:52
   2  lug    2/2  2:32            -   3:09  105.3  105.3 to 114.7  100 to 115  0:14    14.8      3:28

Welding      0:28
Changeovers  0:20
Waiting      2:32
Reheating    0:03
Total        3:23

Seam by seam, as listed, the total would be 3:23.
```

If the notch overshoots too, the pass waits until earlier heat has spread or faded enough for one to
fit. If none ever does, as may happen on a cold plate, the job is refused.

## When a job is refused
If a window can't be reached, the program prints no plan. It names each seam that's stuck, and says why:

```
$ tmp/main examples/gusset.csv --thickness 12 --check-every 10 --torch 0
weldseq: seam "chord", pass 1, can't reach 75 to 200 °C: it stays too cold with no torch
weldseq: seam "post", pass 1, can't reach 75 to 200 °C: it stays too cold with no torch
weldseq: seam "left-brace", pass 1, can't reach 75 to 200 °C: it stays too cold with no torch
weldseq: seam "right-brace", pass 1, can't reach 75 to 200 °C: it stays too cold with no torch
```

If a stuck pass could start on the settled plate with a flame step of 0, the reason is
`no notch of --flame-step 30 suits it with a 20 kW torch`, with the job's own numbers. A smaller step
or a wider window may then give a plan.

A seam may need a neighbour's heat, or an untouched plate, so some jobs only work in some orders. If the
refusal ends with "not every order was tried", the job may still have a plan. More `--trials` may find
it. It may also help to list the seams that give heat before those that need it.

## How it works
Each pass is a heat source that moves over one flat plate with no edges, whose faces lose heat to the
air. A temperature is the sum of all the passes and reheats so far. The steel's properties are
constant, and melting is left out. So a real joint runs hotter near a free edge, and cooler where
other members draw heat away.

The program begins with two orders. One keeps taking the seam that can start soonest, and the other
finishes the seams one by one, as they're listed. If both get stuck, it backs up and tries others. It
then takes the best order that it has, and tries moving single passes to cut the idle time further.
`--trials N` says how many other orders to try. The result is good, but not always the best possible.

## How long planning takes
Closer check points take longer to plan, up to about five times as long at 10 mm as at 50. To save time,
give 10 mm to the rows that meet other seams, by `check_mm`, and a wider spacing to the rest.

| Spacing | The gusset | 100 seams of five passes |
|-|-|-|
| 50 mm | 0.4 s | 9 s |
| 20 mm | 1.4 s | 14 s |
| 10 mm | 1.6 s | 28 s |

Unchecked, those hundred seams take a few seconds. The time grows quickly with the number of seams that
need the torch, and 500 of those, with a pass each, take about 40 s.

The plate and the window matter too. A hundred 200 mm seams of five passes, checked every 50 mm, usually
take 3 to 45 s, and took 85 s with a window only 10 °C wide on 30 mm plate. At 10 mm they take about
three times as long. A flame step adds little to these times, unless it leaves a seam stuck, so that
other orders are searched.

A checked joint of about 30 passes takes under a minute at any spacing, because by default it stops
trying other orders after about half a minute's work. The work is counted and not timed, so the same
input always gives the same plan. `--trials N` lifts that limit, and may then take minutes. The first
orders are always finished, so seams that are several metres long can take longer: two of 6 m, checked
every 10 mm, took 98 s. A job with one seam has no other order, so `--trials` adds nothing to its time,
unless it has a window with next to no width.

## What's proved, and what's tested
In short, it's proved that a plan has every pass once and in order, and starts each inside its window by
the program's own heat model. That model, the reading of the table and the printed text are only tested.
`stet prove --thorough` checks the proofs, and `stet test --thorough --scripts` runs the tests.

### Proved
Every proof takes the heat model's temperatures as given, and covers runs that finish. The proofs
start from the job once it has been read, and stop at the plan before it's put into words.

These rules are proved for every plan:
- Every pass of the job is in it exactly once, and each seam's passes are in order.
- Each pass starts with its starting point and all its check points inside its window, by the heat
  model's sum of all earlier steps and its own reheat. A checked pass's points include both its ends.
- With a flame step above 0, every flame is on a notch.
- Neither torch nor arc is lit until the previous arc is out and the changeover has passed.
- Each pass starts as soon as the welder is ready, or it was *held up* a second before it starts.
- Only a seam with a point outside its window is reheated, and one second less of full flame wouldn't do.
- Its waits and reheats take no longer in all than those of the order that it's compared with. That
  order finishes the seams one by one, as listed, and keeps all the rules above. It's left out only if
  it gets *stuck*.
- The exit code is only 0 if writing the plan succeeded.

These are proved for every job that gets no plan:
- The listed order gets stuck, and some order that keeps the rules ends with every unfinished seam
  stuck. The list of stuck seams has exactly those, once each, and each gets a message with its name
  and the number of its next pass.
- No plan is printed, and the exit code is 1.

A pass is *held up* if one of its points is too hot, or is too cold even with the torch on for the
whole wait, or if the shortest full flame that's enough would overshoot. It's *stuck* if it's held up
both when the welder is ready and once the plate has settled.

So it isn't proved that a wait or a refusal is needed. The proofs look only at those moments, and
count a pass as held up even if a lowered flame or a notch would suit it. That the program finds such
a flame, and the first second that will do, is only tested.

On every search, the program checks that the pass really can start at the second that was found.

### Only tested
- The heat model is compared with Rosenthal's formulas, an energy balance and a slow, plain version. It
  hasn't been compared with measured welds.
- Tests check where the points between a line's ends are, and how many there are.
- The search for a start should overlook no earlier one, whether the pass then starts later or is called
  stuck. It skips time by limits on how fast the plate can cool, and on how evenly the torch heats. The
  limits are tested, and the search is compared with one that tries every second and every notch. A start
  may be missed if `min_c` equals `max_c`. For an unchecked pass with no flame step, so may one in a window
  with next to no width, usually under 0.002 °C.
- Tests check that skipping the orders that were already tried changes no plan, that the limit on work
  only cuts the same search short, and that `--trials` lifts it. Planning times are held by the scripts in
  test/, and by slow/minute.sh, which is run by hand.
- A refusal should overlook no order unless it says so, and should name the seams left by an order that
  gets furthest. Small drawn jobs are compared with a search of all their orders. A few larger ones have
  to get their plan within the default `--trials`.
- Tests check that the time allowed for the plate to settle is long enough.
- Tests check that a flame is turned down only if a full one would overshoot, and then to the lowest
  setting or notch that's enough.
- Tests check that the first order takes the seam that's ready soonest, and that moving passes helps.
- A test reads the printed plan for drawn jobs, does what it says in the plain heat model, and checks every
  column and total, including both cooling times. Another holds the printed flame to narrow windows at
  every check point, in the program's own model, with no margin.
- t8/5 should take in no time above 800 °C. Its search skips time by a tested limit too, and is compared
  with a look at every hundredth of a second, for passes that lift the middle only just past 800 °C.
- Tests check that every row of the table that isn't empty is in the job, and that moving a seam adds no
  second to an arc of whole seconds.
- Tests also cover the rest of reading the table and the options, each pass's duration, the reason that a
  refusal gives, including whether the notches are to blame, and writing out the messages and warnings.
