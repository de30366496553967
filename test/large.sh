#!/bin/sh
# Plans 100 seams of 5 passes each with the built program, unchecked, checked and with notches,
# and reads the printed plans.
set -eu

awk 'BEGIN {
  print "seam,x1_mm,y1_mm,x2_mm,y2_mm,passes,speed_mm_min,heat_kj_mm,min_c,max_c"
  for (i = 0; i < 100; i++) {
    x = i % 10 * 220; y = int(i / 10) * 80
    printf "s%d,%d,%d,%d,%d,5,260,1.5,75,200\n", i, x, y, x + 200, y
  }
}' > seams.csv

"$PROGRAM" seams.csv --thickness 15 > plan

awk '$2 ~ /^s[0-9]+$/ {
  steps++
  if ($3 != ++welded[$2] "/5") { print "out of order: " $0; failed = 1 }
  if ($7 < 75 || $7 > 200) { print "outside the window: " $0; failed = 1 }
}
END {
  if (steps != 500) { print steps " steps"; failed = 1 }
  exit failed
}' plan

timeout 60 "$PROGRAM" seams.csv --thickness 15 --check-every 50 > checked

awk '$2 ~ /^s[0-9]+$/ {
  steps++
  if ($3 != ++welded[$2] "/5") { print "out of order: " $0; failed = 1 }
  sub(/ at [0-9.]+%/, "")  # A lowered flame would shift the fields.
  if (!(75 <= $8 && $8 <= $7 && $7 <= $10 && $10 <= 200 && $12 == "to")) {
    print "outside the window: " $0; failed = 1
  }
}
END {
  if (steps != 500) { print steps " checked steps"; failed = 1 }
  exit failed
}' checked

# A second of this torch can jump over these windows, so it's often turned down.
sed 's/75,200$/100,115/' seams.csv > narrow.csv
timeout 60 "$PROGRAM" narrow.csv --thickness 10 --torch 20 --flame-step 10 > notched

awk '$2 ~ /^s[0-9]+$/ {
  steps++
  if (sub(/ at [1-9]0%/, "")) { lowered++ }
  if (/%/) { print "off a notch: " $0; failed = 1 }
  if ($7 < 100 || $7 > 115) { print "outside the window: " $0; failed = 1 }
}
END {
  if (steps != 500 || !lowered) { print steps " steps, " lowered + 0 " lowered"; failed = 1 }
  exit failed
}' notched

# One long seam has few orders to try, but many check points.
{ head -n 1 seams.csv; echo girder,0,0,6000,0,4,260,1.6,75,200; } > girder.csv
timeout 60 "$PROGRAM" girder.csv --thickness 15 --torch 30 --check-every 20 > girder
grep -q 'girder   4/4' girder
