# Notes

## Open questions
- **What is a "reheat"?** It's taken to be torch heating of a seam that's below its window, including
  the preheat before its first pass. It could also mean the heat that later passes put into earlier
  ones. That heat is in every temperature, but has no column.
- **Which "cooling times"?** Both usual ones are printed: t8/5, and the time until the starting point
  is back down to the top of its window.
- **Is the starting point enough?** The spec holds only that point to the window, and so does the
  program. The far end of a seam was welded later, and may be hotter.

## Rules that must always hold
1. Every pass is scheduled exactly once.
2. The passes of a seam keep their order.
3. No pass starts while its starting point is outside its temperature window, counting the heat of
   everything that came before it.
4. The welder does one thing at a time.
5. A window that can't be reached is reported with the seam's name, and no plan is printed.
6. The welder never waits longer in all than if the seams were welded as listed.
