#!/bin/sh
# Tests the output and exit codes of the built program, $PROGRAM. It runs in an empty folder.
set -eu
examples=$(dirname "$0")/../examples

# Runs a command, saves what it prints in the files out and err, and checks its exit code.
expect_exit() {
  expected_code=$1
  shift
  code=0
  "$@" > out 2> err || code=$?
  if [ "$code" != "$expected_code" ]; then
    echo "$*: expected exit code $expected_code, but got $code: $(cat err)"
    exit 1
  fi
}

expect_text() {
  grep -qF -- "$2" "$1" || { echo "expected '$2' in $1, but got: $(cat "$1")"; exit 1; }
}

expect_exit 0 "$PROGRAM" "$examples/pump_yard.json"
diff "$examples/pump_yard.txt" out

# README.md shows each of these files in full.
readme=$(sed 's/^    //' "$examples/../README.md")
for name in pump_yard.json pump_yard.txt tank_farm.txt tank_farm_rose.txt; do
  case $readme in
    *"$(cat "$examples/$name")"*) ;;
    *) echo "README.md doesn't show examples/$name"; exit 1 ;;
  esac
done

expect_exit 1 "$PROGRAM" "$examples/tank_farm.json"
diff "$examples/tank_farm.txt" out

# The runs are shared among the cores, and their number mustn't change the plan.
expect_exit 1 env STET_CORES=1 "$PROGRAM" "$examples/tank_farm.json"
diff "$examples/tank_farm.txt" out

expect_exit 1 "$PROGRAM" "$examples/tank_farm_rose.json"
diff "$examples/tank_farm_rose.txt" out

# No machine has room for this many runs.
expect_exit 102 "$PROGRAM" "$examples/tank_farm.json" --runs 9223372036854775807
expect_text err 'ran out of memory'
[ ! -s out ]

expect_exit 2 "$PROGRAM" missing
expect_text err 'no such file or folder'

expect_exit 0 "$PROGRAM" --help
expect_text out usage
