#!/bin/sh
# Holds checked jobs of 30 passes to a minute each, whether they get a plan or a refusal. It takes
# about ten minutes. Run it after `stet build`, as `slow/minute.sh tmp/main`.
set -eu

program=$1

# The README's gusset with its passes tripled, given half the chord's length and the window.
joint() {
  cat <<END
seam,x1_mm,y1_mm,x2_mm,y2_mm,passes,speed_mm_min,heat_kj_mm,min_c,max_c
chord,-$1,0,$1,0,3,200,1.0,$2
chord,-$1,0,$1,0,6,260,1.6,$2
post,0,30,0,220,9,260,1.6,$2
left-brace,-50,40,-180,170,6,260,1.6,$2
right-brace,50,40,180,170,6,260,1.6,$2
END
}

while read -r expected half window options; do
  for spacing in 10 20 50 200; do
    began=$(date +%s)
    code=0
    joint "$half" "$window" | timeout 60 "$program" $options --check-every $spacing \
      > /dev/null 2>&1 || code=$?
    echo "exit $code after $(($(date +%s) - began)) s: $half $window $options --check-every $spacing"
    [ "$code" = "$expected" ]
  done
done <<END
0 200 200,250 -t 30
1 400 200,250 -t 50 --torch 6
0 750 0,150 -t 12
0 200 200,210 -t 20 --torch 20 --flame-step 10
0 200 200,201 -t 12 --torch 20
END
