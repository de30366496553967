#!/bin/sh
# Plans a job that reaches the default limit on work, with and without --trials. Reaching it takes
# about half a minute, so the two run side by side.
set -eu

expect_total() {
  expected=$1
  shift
  plan=$("$PROGRAM" "$(dirname "$0")/tripled_gusset.csv" -t 30 --check-every 10 "$@")
  echo "$plan" | grep -q "^Total  *$expected\$" || { echo "expected $expected: $plan"; exit 1; }
}

trap wait EXIT

# The limit stops the default 2,000 trials before the 200th, so asking for 200 gives a shorter plan.
expect_total 3:41:45 &
expect_total 3:36:20 --trials 200
wait $!
