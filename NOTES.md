# Notes

## Open questions
- Should a row of quoted empty cells (`"",""`) above the header be skipped, as other empty rows are? It's
  taken for the header, so the table is refused. That's left as it was, by rule 15.

## Rules that must always hold
1. Every pass is scheduled exactly once.
2. The passes of a seam keep their order.
3. No pass starts while its starting point is outside its temperature window, counting the heat of
   everything that came before it.
4. The welder does one thing at a time.
5. A window that can't be reached is reported with the seam's name, and no plan is printed.
6. Waits and reheats never take longer in all than if the seams were welded as listed.
7. A printed t8/5 never takes in time during which the middle of the pass is above 800 °C.
8. If the middle isn't lifted back above 800 °C before it falls to 500 °C, t8/5 is the whole time
   from its first fall to 800 °C.
9. No checked pass starts while any of its check points is outside its window, counting all earlier
   heat and its own reheat as printed.
10. A job with no checked pass and no flame step gets the same answer, to the byte, as before passes
    could be checked, except as rule 15 allows.
11. With a flame step above 0, every flame in the plan is on a notch: a multiple of the step that's
    below 100%, or the full flame.
12. With no flame step, or one of 0, a job gets the same answer as before flames had notches,
    except as rule 15 allows.
13. No row of the table is silently left out of the plan, unless it's empty.
14. Moving a seam never adds a second to an arc that lasts whole seconds.
15. Older answers give way to these rules, and to no others: a line break in a cell is refused, ignored
    columns are named, a missing column is reported at the header, an arc within a millionth of a whole
    second is that second, a refusal may blame the notches, and a slow checked job tries fewer orders.

## Other rules
- Passes start on whole seconds, and an arc's time is rounded up to one. But a time that's within a
  millionth of a second of a whole second, from 1 up, is that second.
- Both ends of a window are inside it. No margin is added, so narrow the window to get one.
- A starting temperature is printed to one decimal, or to more if that would put it outside its window.
- A window can't be reached if no wait or reheat gets there before the plate has settled. Each stuck
  seam is reported once, at its first such pass.
- A window that needs a neighbour's heat, or an untouched plate, may be reachable only in some orders.
  If the next-ready order and the listed one both get stuck, up to `--trials` others are tried, each
  with every pass as early as it can be. The seams that are named are those that the furthest of the
  next-ready order and these others is left with.
- A pass starts at the first second that's inside its window, with the shortest reheat that's enough.
  The flame is turned down only if a full one would overshoot.
- With no flame step, it's turned down to a whole percent, or with up to three decimals if the window
  needs them. So a window that's narrower than a 100,000th of that reheat's rise, usually under
  0.002 °C, is only hit by luck. `min_c` equal to `max_c` is such a one, with a step or without.
- With a step, the least flame that's enough is rounded up to a notch, in every order that's tried. If
  that notch overshoots, the pass waits for the first second at which one fits, and is stuck if none
  comes. The reheat isn't made longer to suit a lower notch.
- For a checked pass, that goes for all its check points together, however short the spell. If no
  setting of the shortest full flame fits them all, the welder waits. Longer, gentler ones aren't tried.
- A stuck pass's reason goes by the settled plate. If it could start there with a step of 0, no notch
  suits it. Otherwise a point is too hot, or else one stays too cold, or else the window is too narrow
  to hit. For that last, a checked pass can't be warmed evenly enough, even if its window has no width.
- A spacing of check points is 0, or from 10 to 10,000 mm. A part of the line may be 0.001 mm longer
  than the spacing. A checked pass that's shorter than its spacing is checked at both ends.
- No pass is put off, or heated more than it needs, to help another reach its window. A job that only
  works that way is refused.
- A ready seam may be passed over if that means less waiting in all. `--trials 0` turns that search
  off, and gives the better of the next-ready order and the listed one.
- Without `--trials`, a job with a checked pass begins no more orders once those that it has tried have
  used up a fixed amount of work. Getting past a dead end and cutting the waits share that amount. The
  next-ready order and the listed one don't count, and are always finished. `--trials` lifts the limit.
- A job with one seam tries no other order. The exception is a window that's only hit by luck, where
  following the same order again may find an earlier start.
- A warmed plate never quite returns to the air's temperature, so it can't reach a `max_c` equal to it.
- A reheat is heating with the torch, including the preheat before a seam's first pass. The heat that
  passes put into each other is in every temperature, but has no column.
- The torch is played evenly over the whole seam and 75 mm past each end, in a band about 100 mm wide.
  Its heat counts as soaked through the thickness, and the arc is struck as it comes off.
- A changeover comes between every two passes, even on one seam, and doesn't count as waiting.
- t8/5 goes by the middle's temperature at each hundredth of a second. A pass's own peak counts the
  heat that was already in the plate, and none from later passes.
- Names that differ only in case or outer spaces are one seam. Columns may come in any order, and
  extra columns and empty rows are ignored. No two columns may have the same name, even extra ones.
- An ignored column is named as it's headed, less its outer spaces. The warnings come in the header's
  order, before any refusal of the job.
- A line break is an LF or a CR. Of several mistakes in a table, the earliest row's is reported. A quote
  that's never closed is reported as that, and not as a line break.
- A missing column is reported at the header's line. A table with no rows is only told it has no seams.
- Numbers have wide ranges, which an error message gives. A row holds up to 1,000 passes, and there's
  no limit on rows.
- The same input always gives the same plan.
