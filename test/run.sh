#!/bin/sh
# Tests the output and exit codes of the built program, $PROGRAM. It runs in an empty folder.
set -eu

# Runs a command, saves what it prints in the files out and err, and checks its exit code.
expect_exit() {
  expected_code=$1
  shift
  code=0
  "$@" > out 2> err || code=$?
  if [ "$code" != "$expected_code" ]; then
    echo "$*: expected exit code $expected_code, but got $code: $(cat err)"
    exit 1
  fi
}

expect_text() {
  grep -qF -- "$2" "$1" || { echo "expected '$2' in $1, but got: $(cat "$1")"; exit 1; }
}

cat > seams.csv <<END
seam,x1_mm,y1_mm,x2_mm,y2_mm,passes,speed_mm_min,heat_kj_mm,min_c,max_c
web,0,0,100,0,3,240,1.5,0,200
END

expect_exit 0 "$PROGRAM" seams.csv --thickness 10
expect_text out '3 passes on a 10 mm plate'

expect_exit 1 "$PROGRAM" seams.csv --thickness 10 --ambient 210
expect_text err 'seam "web", pass 1'

expect_exit 2 "$PROGRAM" missing --thickness 10
expect_text err 'no such file or folder'

expect_exit 0 "$PROGRAM" --help
expect_text out usage
