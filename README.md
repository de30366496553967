# Weld Pass Sequencer

`weldseq` orders the passes of a plate's seams so that each starts inside its temperature window and
the welder waits little. It prints the sequence with its waits, torch reheats and cooling times.

The temperatures are estimates from an ideal plate. They're for planning, and the welder still has
to measure before each pass.

**Use `--check-every`, with 10 mm where seams meet,** so that points all along each seam are held to
its window. Without it, only a pass's starting point is held, and the rest of the seam may be far hotter
or colder. Unchecked, the gusset below takes 22:23, but the chord's last pass starts while part of it
is at 460 °C.

Steel between check points may still be outside the window, and a wide spacing can miss the hot spot
where another seam has just ended. At 50 mm, one chord showed `20.0 to 168.5`, but was at 315 °C where
a post had ended. Closer points take longer to plan, up to five times as long at 10 mm as at 50:

| Spacing | Worst excess over `max_c` in 300 such joints | Planning the gusset | Planning 100 seams of five passes |
|-|-|-|-|
| 50 mm | 177 °C | 0.4 s | 9 s |
| 20 mm | 19 °C | 1.4 s | 14 s |
| 10 mm | 5 °C | 1.6 s | 28 s |

To save time, give 10 mm to the rows that meet other seams, by `check_mm`, and a wider spacing to the rest.

## Running it
Build it with `stet build`, which writes tmp/main. The input is CSV, from a file or standard input:

```
$ cat examples/gusset.csv
seam,x1_mm,y1_mm,x2_mm,y2_mm,passes,speed_mm_min,heat_kj_mm,min_c,max_c
chord,-200,0,200,0,1,200,1.0,75,200
chord,-200,0,200,0,2,260,1.6,75,200
post,0,30,0,220,3,260,1.6,75,200
left-brace,-50,40,-180,170,2,260,1.6,75,200
right-brace,50,40,180,170,2,260,1.6,75,200
$ tmp/main examples/gusset.csv --thickness 12 --check-every 50
10 passes on a 12 mm plate, in air at 20 °C, with a 3 kW torch

step  seam         pass  wait           reheat  start  at °C         seam °C  window °C   arc  t8/5 s  cools in
   1  post          1/3     -             0:25   0:25   75.7    75.7 to 75.9  75 to 200  0:44    23.3      2:51
   2  left-brace    1/2     -             0:25   1:54  167.3   76.7 to 167.3  75 to 200  0:43    25.7      3:54
   3  right-brace   1/2     -             0:24   3:21  170.1   75.6 to 170.1  75 to 200  0:43    27.6      4:06
   4  chord         1/3  0:24  0:39 at 98.561%   5:27   86.1   75.0 to 200.0  75 to 200  2:00    18.6      4:35
   5  chord         2/3  4:15                -  12:02  100.2  100.2 to 199.8  75 to 200  1:33    46.5      7:25
   6  post          2/3  7:07                -  21:02  199.9   82.4 to 199.9  75 to 200  0:44    36.9      5:50
   7  post          3/3  5:30                -  27:36  184.1  131.3 to 199.7  75 to 200  0:44    45.2      6:08
   8  left-brace    2/2  3:02      0:01 at 79%  31:43  200.0   75.0 to 200.0  75 to 200  0:43    36.7      5:48
   9  right-brace   2/2     -                -  32:46  185.3   75.1 to 185.3  75 to 200  0:43    35.9      5:58
  10  chord         3/3     -             0:01  33:50   75.8   75.3 to 199.1  75 to 200  1:33    52.8      9:19

Welding      10:10
Changeovers   3:00
Waiting      20:18
Reheating     1:55
Total        35:23

Seam by seam, as listed, the total would be 50:28.
```

A row is a run of equal passes, welded in a straight line from (x1, y1) to (x2, y2). A later row with
the same name adds passes to that seam, with their own line, speed, heat input and window.

No cell may have a line break, even in the header or an extra column, since two ditto marks (`"`)
would otherwise join their rows into one. Such a table is refused, with the line where the row begins.

Extra columns are ignored. Once the table has been read, each that has a name gets a line on standard
error, such as `weldseq: ignoring column "check mm"`. That changes neither the plan nor the exit code.

`--check-every MM` is 0 by default, or from 10 to 10000. An optional column `check_mm` overrides it
for that row's passes, unless the cell is blank. A pass whose spacing isn't 0 is *checked*: its line
is cut into the fewest equal parts that are at most 0.001 mm longer than the spacing, and both ends
and every cut are its check points. It starts at the first second at which they're all inside its
window. Temperatures aren't held while the arc travels. The torch heats the hot points as well as the
cold ones, so if no setting of the flame suits them all, the welder waits for the seam to even out.

| Column | Meaning |
|-|-|
| wait, reheat | After the changeover from the last pass, the welder waits, and then plays the torch over the seam. `0:04 at 60%` means a flame that's turned down. |
| start, at °C | When the arc is struck, and the temperature of the starting point just then. |
| seam °C | The coldest and hottest check points just then, or `-` for an unchecked pass. It's left out if no pass is checked. |
| t8/5 s | How long the middle of the pass takes to cool from 800 to 500 °C, as set out below. |
| cools in | How long after the pass its starting point is down to `max_c`, if nothing else is welded. For a checked pass, all its check points have to be. |

t8/5 ends at the middle's first fall to 500 °C after the pass's own peak. It begins at the **last**
fall to 800 °C before that, even if later heat lifted the middle only a little above 800 °C, or more
than once. Later heat that slows the cooling, or lifts the middle without passing 800 °C, counts in
the time. Heat that comes after the fall to 500 °C changes nothing. A pass that doesn't itself bring
its middle to 800 °C prints `-`.

If the torch's valve has notches, `--flame-step PERCENT` says how far apart they are. It's a whole
number from 1 to 100, or 0 by default, which allows any flame. The notches are its multiples below 100,
and the full flame, so a step of 30 gives 30, 60, 90 and 100%. With a step of 10, the gusset no longer
asks for 98.561% or 79%:

```
$ tmp/main examples/gusset.csv --thickness 12 --check-every 50 --flame-step 10
10 passes on a 12 mm plate, in air at 20 °C, with a 3 kW torch

step  seam         pass  wait       reheat  start  at °C         seam °C  window °C   arc  t8/5 s  cools in
   1  post          1/3     -         0:25   0:25   75.7    75.7 to 75.9  75 to 200  0:44    23.3      2:51
   2  left-brace    1/2     -         0:25   1:54  167.3   76.7 to 167.3  75 to 200  0:43    25.7      3:54
   3  right-brace   1/2     -         0:24   3:21  170.1   75.6 to 170.1  75 to 200  0:43    27.6      4:06
   4  chord         1/3  0:28         0:38   5:30   86.1   75.0 to 199.4  75 to 200  2:00    18.6      4:33
   5  chord         2/3  4:13            -  12:03  100.2  100.2 to 199.9  75 to 200  1:33    46.5      7:25
   6  post          2/3  7:07            -  21:03  199.9   82.3 to 199.9  75 to 200  0:44    36.9      5:49
   7  post          3/3  5:29            -  27:36  184.3  131.4 to 200.0  75 to 200  0:44    45.3      6:09
   8  left-brace    2/2  3:03  0:01 at 80%  31:44  199.9   75.0 to 199.9  75 to 200  0:43    36.7      5:48
   9  right-brace   2/2     -            -  32:47  185.1   75.1 to 185.1  75 to 200  0:43    35.9      5:57
  10  chord         3/3     -         0:01  33:51   75.8   75.3 to 199.0  75 to 200  1:33    52.8      9:19

Welding      10:10
Changeovers   3:00
Waiting      20:20
Reheating     1:54
Total        35:24

Seam by seam, as listed, the total would be 50:35.
```

A reheat lasts the fewest seconds that are enough at full flame. If that would overshoot, the least
flame that reaches `min_c` is rounded up to a notch. If the notch overshoots too, the pass waits until
earlier heat has spread or faded enough for one to fit. If none ever does, as may happen on a cold
plate, the pass is stuck. If it could start on the settled plate with a step of 0, the reason is
`no notch of --flame-step 30 suits it with a 20 kW torch`, with the job's own numbers. A smaller step
or a wider window may then give a plan.

Only `--thickness` is required. `--help` lists the other options, whose defaults are carbon steel in
still air at 20 °C, 20 s between passes and a torch that puts in 3 kW. All of `heat_kj_mm` is taken
to enter the plate, so if your procedure gives arc energy, add `--efficiency 0.8` or your own factor.

It exits with 0 for a plan, 1 if a window can't be reached, 2 for a mistake in the input or the
options, and 3 if the plan couldn't be written.

```
$ tmp/main examples/gusset.csv --thickness 12 --torch 0
weldseq: seam "chord", pass 1, can't reach 75 to 200 °C: it stays too cold with no torch
weldseq: seam "post", pass 1, can't reach 75 to 200 °C: it stays too cold with no torch
weldseq: seam "left-brace", pass 1, can't reach 75 to 200 °C: it stays too cold with no torch
weldseq: seam "right-brace", pass 1, can't reach 75 to 200 °C: it stays too cold with no torch
```

## How it works
Each pass is a heat source that moves over one flat plate with no edges, whose faces lose heat to the
air. A temperature is the sum of all the passes and reheats so far. The steel's properties are
constant, and melting is left out. So a real joint runs hotter near a free edge, and cooler where
other members draw heat away.

The program keeps taking the seam that can start soonest, and then tries moving single passes to cut
the idle time further. The order is good, but not always the best possible. A hundred seams of five
passes take a few seconds. The time grows quickly with the number of seams that need the torch, and
500 of those, with a pass each, take about 40 s.

Checking takes longer. A hundred 200 mm seams of five passes, checked every 50 mm, usually take 3 to
45 s, and took 85 s with a window only 10 °C wide on 30 mm plate. At 10 mm they take about three times
as long. A flame step adds little to these times, unless it leaves a seam stuck, so that other orders
are searched.

A checked joint of about 30 passes takes under a minute at any spacing, because by default it stops
trying other orders after about half a minute's work. The work is counted and not timed, so the same
input always gives the same plan. `--trials N` lifts that limit, and may then take minutes. The first
orders are always finished, so seams that are several metres long can take longer: two of 6 m, checked
every 10 mm, took 98 s. A job with one seam has no other order, so `--trials` adds nothing to its time,
unless it has a window with next to no width.

A seam may need a neighbour's heat to reach its window. So if that first order gets stuck, and the
listed one does too, the program backs up and tries others. If the trials run out before the orders
do, a last message says so. The job may then still have a plan.

## What's proved, and what's tested
Every proof takes the heat model's temperatures as given, and covers runs that finish. The proofs
start from the job once it has been read, and stop at the plan before it's put into words.

Proved, for every plan:
- Every pass of the job is in it exactly once, and each seam's passes are in order.
- Each pass starts with its starting point and all its check points inside its window, by the heat
  model's sum of all earlier steps and its own reheat. A checked pass's points include both its ends.
- With a flame step above 0, every flame is on a notch.
- Neither torch nor arc is lit until the previous arc is out and the changeover has passed.
- Each pass starts as soon as the welder is ready, or it was *held up* a second before it starts.
- Only a seam with a point outside its window is reheated, and one second less of full flame wouldn't do.
- Its waits and reheats take no longer in all than those of the order that it's compared with. That
  order finishes the seams one by one, as listed, and keeps all the rules above. It's left out only if
  it gets *stuck*.
- The exit code is only 0 if writing the plan succeeded.

Proved, for every job that gets no plan:
- The listed order gets stuck, and some order that keeps the rules ends with every unfinished seam
  stuck. The list of stuck seams has exactly those, once each, and each gets a message with its name
  and the number of its next pass.
- No plan is printed, and the exit code is 1.

A pass is *held up* if one of its points is too hot, or is too cold even with the torch on for the
whole wait, or if the shortest full flame that's enough would overshoot. It's *stuck* if it's held up
both when the welder is ready and once the plate has settled.

So it isn't proved that a wait or a refusal is needed. The proofs look only at those moments, and
count a pass as held up even if a lowered flame or a notch would suit it. That the program finds such
a flame, and the first second that will do, is only tested.

Checked at run time: that a pass really can start at the second that the search found.

Only tested:
- The heat model, against Rosenthal's formulas, an energy balance and a slow, plain version. It
  hasn't been compared with measured welds.
- Where the check points between a line's ends are, and how many.
- That no earlier start is overlooked, whether the pass then starts later or is called stuck. The search
  skips time by limits on how fast the plate can cool, and on how evenly the torch heats. The limits are
  tested, and the search is compared with one that tries every second and every notch. A start may be missed
  if `min_c` equals `max_c`. For an unchecked pass with no flame step, so may one in a window with next
  to no width, usually under 0.002 °C.
- That a job with no flame step gets the answer that it did before flames had notches, and if it has no
  checked pass, before passes could be checked. NOTES.md lists the exceptions.
- That skipping the orders that were tried before changes no plan, and that the limit on work only cuts
  the same search short. Planning times are held by the scripts in test/, and by slow/minute.sh, which
  is run by hand.
- That no order is overlooked unless the message says so, and that the seams are named by an order
  that gets furthest. Small drawn jobs are compared with a search of all their orders. A few larger
  ones have to get their plan within the default `--trials`.
- That the time allowed for the plate to settle is long enough.
- That a flame is turned down only if a full one would overshoot, and then to the lowest setting or
  notch that's enough.
- That the first order tried takes the seam that's ready soonest, and that moving passes helps.
- The printed plan, and both cooling times. A test reads the text for drawn jobs, does what it says in
  the plain heat model, and checks every column and total. Another holds the printed flame to narrow
  windows at every check point, in the program's own model, with no margin.
- That t8/5 takes in no time above 800 °C. Its search skips time by a tested limit too, and is compared
  with a look at every hundredth of a second, for passes that lift the middle only just past 800 °C.
- That every row of the table that isn't empty is in the job, and that moving a seam adds no second to
  an arc of whole seconds.
- The rest of reading the table and the options, each pass's duration, the reason that a refusal gives,
  including whether the notches are to blame, and writing out the messages and warnings.
