#!/bin/sh
# Tests the output and exit codes of the built program, $PROGRAM. It runs in an empty folder.
set -eu

# Runs a command, saves what it prints in the files out and err, and checks its exit code.
expect_exit() {
  expected_code=$1
  shift
  code=0
  "$@" > out 2> err || code=$?
  if [ "$code" != "$expected_code" ]; then
    echo "$*: expected exit code $expected_code, but got $code: $(cat err)"
    exit 1
  fi
}

expect_text() {
  grep -qF -- "$2" "$1" || { echo "expected '$2' in $1, but got: $(cat "$1")"; exit 1; }
}

echo '{"floor_cm2": 1000}' > tank.json
cat > species.csv <<'END'
name,temp_min,temp_max,ph_min,ph_max,hardness_min,hardness_max,min_shoal,territory_cm2,adult_cm,largest_prey_cm
Neon tetra,21,27,5,7.5,1,12,6,0,3.5,0
END
printf 'species,count\nNeon tetra,6\n' > enough.csv
printf 'species,count\nNeon tetra,5\n' > few.csv

expect_exit 0 "$PROGRAM" tank.json species.csv enough.csv
expect_text out 'temperature: 21 to 27 °C'

expect_exit 1 "$PROGRAM" tank.json species.csv few.csv
expect_text out 'FAIL: shoal size'

expect_exit 2 "$PROGRAM" tank.json species.csv missing
expect_text err 'no such file or folder'

# A verdict that couldn't be written isn't reported as a pass.
if [ -w /dev/full ]; then
  expect_exit 3 sh -c '"$PROGRAM" tank.json species.csv enough.csv > /dev/full'
fi
