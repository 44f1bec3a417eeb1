#!/bin/sh
# Tests the output and exit codes of the built program, $PROGRAM. It runs in an empty folder.
set -eu

# Runs a command, saves what it prints in the files out and err, and checks its exit code.
expect_exit() {
  expected_code=$1
  shift
  code=0
  "$@" > out 2> err || code=$?
  if [ "$code" != "$expected_code" ]; then
    echo "$*: expected exit code $expected_code, but got $code: $(cat err)"
    exit 1
  fi
}

expect_text() {
  grep -qF -- "$2" "$1" || { echo "expected '$2' in $1, but got: $(cat "$1")"; exit 1; }
}

printf 'time,speed,heading,lean,wind_angle,wind_speed\n0,3,270,0,53.13,5\n' > log.csv
expect_exit 0 "$PROGRAM" samples log.csv --mast 6
expect_text out '0.000,4.00,90.00,0.00'

examples=$(dirname "$0")/../examples
expect_exit 0 "$PROGRAM" report "$examples"/*day.csv --targets "$examples/targets.csv" --mast 6
expect_text out 'bucket and joystick      98.0%'
expect_text out 'bench and tiller         90.4%'

expect_exit 0 "$PROGRAM" report "$examples"/*day.csv --targets "$examples/targets.csv" --mast 6 --made-good
expect_text out 'bucket and joystick    95.4%  94.2%      96.5%      1.9%      2.8%'
expect_text out 'bench and tiller       87.2%  84.0%      90.4%      9.3%      3.5%'

ln -s log.csv latest.csv
expect_exit 2 "$PROGRAM" report log.csv latest.csv --targets "$examples/targets.csv" --mast 6
expect_text err "latest.csv: it's the same file as log.csv"

expect_exit 2 "$PROGRAM" samples missing --mast 6
expect_text err 'no such file or folder'

expect_exit 0 "$PROGRAM" --help
expect_text out usage
