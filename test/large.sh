#!/bin/sh
# Plans 100 seams of 5 passes each with the built program, unchecked, checked and with notches,
# and reads the printed plans.
set -eu

awk 'BEGIN {
  print "seam,x1_mm,y1_mm,x2_mm,y2_mm,passes,speed_mm_min,heat_kj_mm,min_c,max_c"
  for (i = 0; i < 100; i++) {
    x = i % 10 * 220; y = int(i / 10) * 80
    printf "s%d,%d,%d,%d,%d,5,260,1.5,75,200\n", i, x, y, x + 200, y
  }
}' > seams.csv

# expect_plan FILE MIN MAX KIND
# The plan has all 500 passes, each seam's in order, and they start from MIN to MAX °C. If KIND is
# checked, so do their check points. If it's notched, some flames are lowered, each to a multiple of
# 10%, and if it's plain, none is.
expect_plan() {
  awk -v min="$2" -v max="$3" -v kind="$4" '
    function complain(message) { print FILENAME ": " message; failed = 1 }

    $2 ~ /^s[0-9]+$/ {
      steps++
      if ($3 != ++welded[$2] "/5") complain("out of order: " $0)
      if (kind == "notched" && /%/ && !/ at [1-9]0%/) complain("off a notch: " $0)

      lowered += sub(/ at [0-9.]+%/, "")  # A lowered flame would shift the fields.
      if ($7 < min || $7 > max) complain("outside the window: " $0)
      if (kind == "checked" && !(min <= $8 && $8 <= $7 && $7 <= $10 && $10 <= max && $12 == "to")) {
        complain("a check point is outside the window: " $0)
      }
    }

    END {
      if (steps != 500) complain(steps + 0 " steps")
      if (kind == "notched" && !lowered) complain("no flame is lowered")
      if (kind == "plain" && lowered) complain("a flame is lowered")
      exit failed
    }
  ' "$1"
}

"$PROGRAM" seams.csv --thickness 15 > plain.txt
expect_plan plain.txt 75 200 plain

timeout 60 "$PROGRAM" seams.csv --thickness 15 --check-every 50 > checked.txt
expect_plan checked.txt 75 200 checked

# A second of this torch can jump over these windows, so it's often turned down.
sed 's/75,200$/100,115/' seams.csv > narrow.csv
timeout 60 "$PROGRAM" narrow.csv --thickness 10 --torch 20 --flame-step 10 > notched.txt
expect_plan notched.txt 100 115 notched

# One long seam has few orders to try, but many check points.
{ head -n 1 seams.csv; echo girder,0,0,6000,0,4,260,1.6,75,200; } > girder.csv
timeout 60 "$PROGRAM" girder.csv --thickness 15 --torch 30 --check-every 20 > girder
grep -q 'girder   4/4' girder
