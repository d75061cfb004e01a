#!/bin/sh
# Replays a log of a million iterations through the built program.
set -eu

awk 'BEGIN {
  for (step = 1; step <= 50000; step++) {
    print "Load step", step
    for (i = 1; i <= 20; i++) printf "iteration %d: force = %.3E, gap = %.3E\n", i, 1e3 / 2^i, 1 / 3^i
  }
}' > log
"$PROGRAM" -r force=1e-3 -r gap=1e-6 replay log 2> report
grep -qx 'Last load step that settled: 50000' report
