# Notes

## Rules that must always hold
1. Every pass is scheduled exactly once, and the passes of a seam keep their order.
2. No pass starts while its starting point, or any of its check points, is outside its temperature
   window, counting all earlier heat and its own reheat as printed.
3. The welder does one thing at a time.
4. A window that can't be reached is reported with the seam's name, and no plan is printed.
5. Waits and reheats never take longer in all than if the seams were welded as listed.
6. A printed t8/5 is the whole time from the middle's last fall to 800 °C until its first fall to 500 °C,
   so it never takes in time above 800 °C.
7. With a flame step above 0, every flame in the plan is on a notch: a multiple of the step that's
   below 100%, or the full flame.
8. No row of the table is silently left out of the plan, unless it's empty.
9. Moving a seam never adds a second to an arc that lasts whole seconds.

## Other rules
These are the ones that neither SPEC.md nor README.md gives.

### The table
- Names that differ only in case or outer spaces are one seam, or one column. No two columns may have the
  same name, even extra ones.
- Empty rows are ignored, with one limit. A row of quoted empty cells (`"",""`) above the header is taken
  for the header, so that table is refused. Below the header, such a row needs a cell for each column.
- An ignored column is named as it's headed, less its outer spaces. The warnings come in the header's
  order, before any refusal of the job.
- A line break is an LF or a CR. Of several mistakes in a table, the earliest row's is reported. A quote
  that's never closed is reported as that, and not as a line break.
- A missing column is reported at the header's line. A table with no rows is only told it has no seams.

### Times and temperatures
- Passes start on whole seconds, and an arc's time is rounded up to one. But a time that's within a
  millionth of a second of a whole second, from 1 up, is that second.
- A changeover comes between every two passes, even on one seam, and doesn't count as waiting.
- A starting temperature is printed to one decimal, or to more if that would put it outside its window.
- t8/5 goes by the middle's temperature at each hundredth of a second. A pass's own peak counts the
  heat that was already in the plate, and none from later passes.

### The torch
- The torch is played evenly over the whole seam and 75 mm past each end, in a band about 100 mm wide.
  Its heat counts as soaked through the thickness, and the arc is struck as it comes off.
- With no flame step, a flame is turned down to a whole percent, or with up to three decimals if the window
  needs them. So a window that's narrower than a 100,000th of that reheat's rise is only hit by luck.
  `min_c` equal to `max_c` is such a one, with a step or without.
- A reheat is never made longer and gentler, to suit either a lower notch or an uneven seam.

### The order
- No pass is put off, or heated more than it needs, to help another reach its window. A job that only
  works that way is refused.
- A ready seam may be passed over if that means less waiting in all. `--trials 0` turns that search
  off, and gives the better of the next-ready order and the listed one.
- Getting past a dead end and cutting the waits may each try `--trials` orders. They share the default
  limit on work, which the next-ready order and the listed one don't count against.
- A job with one seam tries no other order. The exception is a window that's only hit by luck, where
  following the same order again may find an earlier start.

### Refusals
- A window can't be reached if no wait or reheat gets there before the plate has settled. A warmed plate
  never quite returns to the air's temperature, so it can't reach a `max_c` equal to it.
- Each stuck seam is reported once, at its first such pass. The seams that are named are those left by
  whichever got furthest of the next-ready order and the others that were tried after it got stuck.
- A stuck pass's reason goes by the settled plate. Unless the notches are to blame, a point is too hot, or
  else one stays too cold, or else the window is too narrow to hit. For that last, a checked pass can't be
  warmed evenly enough, even if its window has no width.
