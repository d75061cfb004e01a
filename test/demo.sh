#!/bin/sh
# Runs the README's examples.
set -eu
demo=$(dirname "$0")/../demo/hinge.py

# Takes the exit code and the words that the report should have, and then giveup's command.
expect() {
  expected_code=$1 words=$2
  shift 2
  code=0
  "$PROGRAM" -r force=1e-4 -r move=1e-4 "$@" > output 2> report || code=$?
  if [ "$code" != "$expected_code" ] || ! grep -qF "$words" report; then
    echo "$*: exit code $code: $(cat report)"
    exit 1
  fi
}

expect 0 'Last load step that settled: 5' run "$demo"
expect 1 'step 4, at iteration 18: force is stuck on a plateau' run "$demo" 5
expect 1 'force is no longer a finite number' run "$demo" 1
expect 1 'at iteration 4: force rose above its ceiling of 1.000e+06' --ceiling force=1e6 run "$demo" 1
expect 1 'at iteration 18: force is falling too slowly' run "$demo" 40
grep -q 'Pretending to save' output
mv output log
expect 1 'at iteration 18: force is falling too slowly' replay log

set -- --table --iteration-label iter --column 'CPU time'
expect 0 'Last load step that settled: 5' "$@" run "$demo" --table
expect 1 'at iteration 18: force is falling too slowly' "$@" run "$demo" --table 40
