#!/bin/sh
# Plans small checked jobs whose orders are costly to try, with the built program and a time limit.
set -eu

header=seam,x1_mm,y1_mm,x2_mm,y2_mm,passes,speed_mm_min,heat_kj_mm,min_c,max_c

# This is the main example in README.md.
"$PROGRAM" "$(dirname "$0")/../examples/gusset.csv" --thickness 12 --check-every 10 > plan
grep -q '^Total  *37:02$' plan

# One seam has only one order, so trials cost it nothing.
printf '%s\n' $header butt,0,0,500,0,36,260,1.6,150,200 > butt.csv
for trials in '' '--trials 1000000000000'; do
  timeout 15 "$PROGRAM" butt.csv -t 40 --torch 10 --check-every 50 $trials > plan
  grep -q '^Total  *6:00:58$' plan
done

# The limit leaves room for a busy machine. slow/minute.sh holds this job to a minute.
timeout 100 "$PROGRAM" "$(dirname "$0")/tripled_gusset.csv" -t 30 --check-every 50 > plan
awk '$1 == "Total" && length($2) == 7 && $2 <= "3:40:53" { is_short = 1 } END { exit !is_short }' plan
