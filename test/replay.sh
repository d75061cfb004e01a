#!/bin/sh
# Replays the largest logs and the longest lines through the built program, labeled and as tables.
set -eu

# A million iterations.
awk 'BEGIN {
  for (step = 1; step <= 50000; step++) {
    print "Load step", step
    for (i = 1; i <= 20; i++) printf "iteration %d: force = %.3E, gap = %.3E\n", i, 1e3 / 2^i, 1 / 3^i
  }
}' > log
"$PROGRAM" -r force=1e-3 -r gap=1e-6 replay log 2> report
grep -qx 'Last load step that settled: 50000' report

# Each step starts above its ceilings and falls. The last then jumps, and rises after that opening.
printf 'iteration %d: force = %d\n' 21 3 22 4 23 5 24 6 >> log
code=0
"$PROGRAM" -r force=1e-3 -r gap=1e-6 --ceiling force=1 --ceiling gap=1e-5 replay log 2> report || code=$?
[ "$code" = 1 ]
grep -q 'step 50000, at iteration 24: force rose above its ceiling of 1.000e+00' report

# The solver goes back over 200,000 steps, and unsettles all but the first.
awk 'BEGIN {
  for (step = 1; step <= 200000; step++) print "step", step, "iteration 1 force 0"
  for (step = 200000; step > 1; step--) print "step", step, "iteration 2 force 5"
}' > log
code=0
timeout 20 "$PROGRAM" -r force=1e-3 replay log 2> report || code=$?
[ "$code" = 4 ]
grep -qx 'Last load step that settled: 1' report
grep -qx 'Earlier steps that never settled: 199998' report

# The longest line that's read, with a label every few bytes and no spaces.
awk 'BEGIN { for (i = 0; i < 131072; i++) printf "---step1"; print "\niteration 1 force 0" }' > log
timeout 20 "$PROGRAM" -r force=1e-3 replay log 2> report

# The same, with a banner every few bytes.
awk 'BEGIN { for (i = 0; i < 149796; i++) printf "* step "; print "\niteration 1 force 0" }' > log
timeout 20 "$PROGRAM" -r force=1e-3 replay log 2> report

# The same million iterations as a table.
awk 'BEGIN {
  for (step = 1; step <= 50000; step++) {
    print "Load step", step
    print "Iteration   Force (N)   Gap[mm]   CPU time"
    for (i = 1; i <= 20; i++) printf "%5d   %.3E   %.3E   0.41\n", i, 1e3 / 2^i, 1 / 3^i
  }
}' > log
"$PROGRAM" -r force=1e-3 -r gap=1e-6 --table --column 'CPU time' replay log 2> report
grep -qx 'Last load step that settled: 50000' report

# The longest lines, full of brackets that never close, nested ones, bars and cells.
awk 'function repeat(text, count) { while (count-- > 0) printf "%s", text }
BEGIN {
  repeat("a ( ", 262144); print ""
  repeat("(", 524288); repeat(")", 524288); print ""
  repeat("|a", 524288); print ""
  repeat("force ", 174760); print "iteration"
  repeat("0 ", 174760); print "1"
}' > log
timeout 20 "$PROGRAM" -r force=1e-3 --table replay log 2> report
