# Reviews

## 2027-01-08, at c5376d0

I read all the code, and ran the built program. Below, ` / ` separates lines, and each command has
`-r force=1e-4`.

These showed nothing wrong:

- 3,000 random logs with ceilings, labeled and as tables, against a model written from README.md, and
  the edges of `--ceiling`'s usage errors.
- About 4,700 runs that settle in time by a smooth, noisy, stepped, rippling or sparse fall.
- Extreme exponents, rows that start with NaN, and 30 MB of random bytes. A million iterations took
  10 s at the widest window.
- A solver under `setsid` or `timeout`, or left in the background; `nohup`; closed or full output;
  100 MB of output; and a save file that's behind a link, or that the solver removes.

### Bugs, worst first

**1. A line that ends one step and announces the next begins no step.** The report then names the
wrong step to restart from, with no warning.

- Input: replay `Step 1 / iteration 1 force=5 / Step 1 failed, going on to step 2 /
  iteration 1 force=1e-9`.
- Right: the last step that settled is 2. NOTES.md says that any line with the step label and a
  different whole number begins a step, and step 1 never met its target.
- Got: exit code 0, and `Last load step that settled: 1`.
- Likewise, `Step 1 / iteration 1 force=1e-9 / Step 1 converged, starting step 2 /
  iteration 1 force=5` gives `none`, and should give 1. With that line between two good steps of 0.7 s
  each, `--step-time 1s` stopped the run.
- A test has only a line's first step number count, for `step 2 iteration 5 (best was step 1 ...)`.
  Neither README.md nor NOTES.md gives that rule.

**2. Its own report makes a settled step unsettled.** That affects any log that has both streams, as
`nohup.out` or a scheduler's log does, if the last step was long enough to have a trend.

- Input: with `-r move=1e-4` too, `giveup ... run demo/hinge.py 8 > log 2>&1`, and then
  `giveup ... replay log`.
- Right: what the run said, which is exit code 0 and `Last load step that settled: 5`. The solver's
  figures are the same, and README.md tells me to check my setup by replaying good logs.
- Got: exit code 4, `Last load step that settled: 4`, and iteration 21 shown as unreadable. One giveup
  run under another does the same. It follows the written rules for a repeated iteration number and
  for `force: ok`, but the answer is wrong, and Limits doesn't warn of it.

**3. Ctrl-C during the wait for a save can replace the reason for the stop.**

- Input: `--ceiling force=1e6 --optional gap=1 run` a solver that prints `step 1 /
  iteration 1 force=9 / iteration 2 force=8 / iteration 3 force=7 / iteration 4 force=2e6`, with no
  `gap`, and is slow to save. Send giveup SIGINT about 1.5 s after the request, as its notice on a
  terminal suggests.
- Right: `at iteration 4: force rose above its ceiling of 1.000e+06.`, as it says without the Ctrl-C,
  or without `--optional`. It had already given up, and NOTES.md says that's final.
- Got: `Gave up in load step 1, at iteration 4: interrupted by SIGINT.` The ceiling isn't mentioned.
  `-n 4` in place of the ceiling loses its reason too.

**4. Only the letters A to Z match in any case.**

- Input: `--iteration-label itération`, and a replay of `step 1 / ITÉRATION 1 force=1e1 / ... /
  ITÉRATION 98 force=1e98`.
- Right: it gives up. NOTES.md says that names and labels match whatever their case.
- Got: exit code 4, `before any iteration`. Also, `--step-label étape` misses `Étape 2`, and
  `-r résidu=1e-4 --ceiling RÉSIDU=1e6` is a usage error, though the ticket says "in any case".

**5. `--save-signal hup` kills a helper that the request should spare.**

- Input: `--save-signal hup run sh -c 'setsid sh -c "sleep 1.5; echo HELPER" & exec solver'`, where
  the solver diverges within a second, and saves on SIGHUP or SIGUSR1.
- Right: `HELPER` is printed, as it is with the default signal. README.md says that outside the
  command's group, the request goes to the processes that handle it.
- Got: the helper died at the request, with no grace, and its output never came.

### For the owner to decide

I reproduced each of these. They follow rules or limits that are written down, unless I say otherwise.

A blow-up that a ceiling of 1e6 doesn't stop:

- `1, 1e3, 1e30, 1e30, 1e30, 1e30`, since its rise is in the opening. Retries of `1, 1e10, 1e30` run
  for 250 iterations. This is the first open question in NOTES.md.
- `0, 10, 0, 100, ... 0, 1e99`, since each jump from the target begins an opening. Nothing else
  stops it either.
- `1, 1e3, 1e5, ****, ****, ****`, where the figure has outgrown its field.

A good run that's stopped:

- By that ceiling, while falling: `9e9, 9e8, 9e7, 1.2346e7`, and then the rounded summary
  `end of iteration 4: force=1.235e7`. The report shows 1.235e+07 twice.
- By that ceiling, while falling, with `--table`: `iteration force / 1 9 / 2 8 / 3 7 / 4 6 / Retrying /
  1 9e9 / 2 3e9 / 3 9e8 / 4 3e8 / iteration force / 5 9e6`. The retry's first rows are ignored, so 9e6
  is compared with 6. This and the case above both go against rule 10.
- By a swing: force = 10^(-2 - i/25 + cos(2πi/14)) settles at iteration 34, but is stopped at 14 as
  "growing". README.md warns only of periods over about 25.
- By a plateau: a run that sat just above its target, and would have settled at iteration 41, was
  stopped at 19.
- By `--step-time 1s`, when the solver spends 2 s meshing before step 1. That isn't written down.
- By `--step-time`, in a settled step that goes on with `Converged at iteration 1 /
  Reaction force = 1200`. The report says that no step settled.

A step that's wrongly called settled, with exit code 0:

- `iteration 1 / contact force = 0 / force = 500`.
- `step 1 / iteration 1 force=5 / Step (2/3) / iteration 1 force=0` credits step 1.
- With `--line-per-iteration`: `force = 500 / tolerance force = 1e-4`.
- With `--table`: `iteration force / 1 0 / Retrying / 1 5 / 2 NaN`. The ignored rows are counted.
- With `--table`: `iteration force / step 1 / 1 0 / step 2 / Initial gaps / Node Gap / 1 0` settles
  step 2, with no hint in the report.
- A warning on standard error that lands inside `force=0.5E+03`, giving `force=0 warning / .5E+03`,
  is read as zero. That isn't written down.

Others:

- `iteration 1 force=nan`, 500 times over, is never stopped.
- A table drawn with `│` has its heading found and no row read, and the report gives no hint.
- SIGABRT, SIGSYS, SIGTRAP or SIGSTKFLT sent to giveup kills the solver unsaved, with no report.

## 2027-01-08, a second review, at ddc10d3

The code is the same, so the findings above stand and aren't repeated. I read all the code, and looked
mainly at what the solver inherits, how it's signaled, real terminals, and what the report says. As
above, ` / ` separates lines, and each command has `-r force=1e-4`.

These showed nothing wrong:

- The solver's limits and signal mask, and its arguments, even `--`, `--help` and ones that aren't UTF-8.
- Ctrl-C, Ctrl-\ and a hang-up on a real terminal; signals that also reach the process that tracks the
  solver; starting with signals blocked or ignored; and a save of 70 s after `--save-signal term`.
- A report of 1,000 rows to a slow terminal or a non-blocking pipe, and limits on file size and memory.
  No output was lost in 300 quick exits, and memory stayed at 3 MB over 200,000 steps.
- A save file whose folder is replaced or becomes a link during the run, and huge allowances.

### Bugs, worst first

**1. A solver that waits for the request in `sigwait` is never asked to save, if it's outside the
command's group.** Its work is lost, and the report says that it was asked.

- Input: `--save-grace 1s run sh -c 'timeout 60 python3 solver.py; true'`, with this solver.py:

      import signal
      signal.pthread_sigmask(signal.SIG_BLOCK, {signal.SIGUSR1})
      for i in range(1, 12): print(f"iteration {i} force=1e{i}")
      signal.sigwait({signal.SIGUSR1})
      print("SAVED")

- Right: `SAVED`, as without `timeout`. Rule 6 says that it's asked before anything harsher, and
  README.md says that every process of the run that handles the signal gets it.
- Got: no `SAVED` in ten runs of ten. The report has `Asked the solver to save and stop, by SIGUSR1.`
  and `It was still running 1.0 s later, so it was sent SIGTERM.`
- The same happens under `setsid`, and to a solver whose main thread waits while another computes. A
  scheduler's SIGUSR1 isn't passed on to it either. It does save if the waiting thread isn't the main one.

**2. A banner with anything after its closing stars gets a good run stopped.**

- Input: `step 1`, and then 28 iterations of force = 10^(-i/7), each followed by the line
  `| *** end of iteration *** |`, or by `*** end of iteration *** 12:00:01`.
- Right: it settles at iteration 28, as it does with the bare banner. NOTES.md says that stars that close
  a banner aren't a number, and neither of its two exceptions applies. Rule 4 is broken too.
- Got: exit code 1, and `it didn't settle in its allowance of 50 iterations`.
- Likewise, `step 1 / iteration 1 force=0 / === *** end of step *** ===` exits with 4, and should with 0.

**3. After a solver goes back a step, the report is wrong about which steps settled.**

- Input: `step 1 / iteration 1 force=0 / step 2 / iteration 1 force=0 / step 3 / iteration 1 force=5 /
  step 2 / iteration 1 force=1e1 / ... / iteration 11 force=1e11`.
- Right: the last step that settled is 1, as it says without step 3's two lines. README.md says that a
  step has settled if its latest iteration meets the targets, and step 2's latest is 1e11.
- Got: `Gave up in load step 2`, and then `Last load step that settled: 2`.
- Also, `step 1 / iteration 1 force=0 / step 2 / iteration 1 force=5 / step 1 / iteration 1 force=0 /
  step 2 / iteration 1 force=0` gives `Earlier steps that never settled: 1`, though both steps settled.

**4. A step's number isn't read if a quotation mark follows it, or dots or a dash and then a word.**

- Input: `Solving "Step 1" / iteration 1 force=0 / Solving "Step 2" / iteration 1 force=5`, or the same
  with `'Step 1'` or `Step 1...solving`.
- Right: the last step that settled is 1. NOTES.md says that punctuation may follow the number. Limits
  warns of forms that aren't read, but doesn't name these.
- Got: `an unnumbered load step`, and `Last load step that settled: none`.
- `Step 1 / iteration 1 force=5 / Step 2—loading / iteration 1 force=0` calls step 1 settled.

**5. A blow-up that dips a little on the way is reported as a small swing, or is missed.**

- Input: a force that's multiplied by 100 and by 0.85 in turn: `1, 100, 85, 8500, 7225, ...`.
- Right: `force is growing` at iteration 11, as it says with 0.9 for 0.85. SPEC.md asks it to recognize
  growth, and this grows 85-fold in every two iterations.
- Got: `force keeps swinging` at iteration 18, where it's 2.7e17. Its trend is `swinging by a factor of
  1.1765, and repeating every 2 readings`, with no word of growth.
- As `--optional gap=1`, beside force = 10^(-i/12), it reaches 2e46 unstopped, and the exit code is 0.
  With 0.9 that run is stopped at iteration 11.

**6. The report can speak well of the very residual that stopped the run.**

- Input: with `-r move=1e-4` too, 11 iterations of `force=1e-9 move=5`, and 39 of `force=**** move=0`.
- Right: no trend for force, as after a NaN, or one that says that it's old. Force has been unreadable
  for 39 iterations, and is all that kept the step from settling.
- Got: `Trend of force: has lately met its target`.
- It says that too when `--ceiling force=1e6` stops a twelfth iteration of `force=1e30 move=5`.

### For the owner to decide

I reproduced each of these. They follow rules or limits that are written down, unless I say otherwise.

Work that's lost:

- The request kills a solver's own workers, such as a Python `multiprocessing.Pool`, if only their parent
  handles it. The parent then waited for them, and got SIGTERM unsaved. No option signals just the parent.
- A solver that asks for a password on the terminal is suspended before its prompt shows. giveup waits
  without a word, and what I type is echoed. That isn't written down.
- If the solver puts a file of its own in the save file's place, that file is removed.

A blow-up that's never stopped:

- With `--table`, a column `step` that holds a line search's length, such as 0.5 with a 1 in every fifth
  row. Each change begins a load step, so force reached 1e299.

A good run that's stopped:

- A fall by equal amounts, force = 1 - i/30, settles at iteration 30, but is stopped at 18 as too slow.
  A damped solver could do that, and I'd call it steadily on course, as in rule 4.
- Two contacts in one window, `1, 1, 1, 1, 0.9, 50, 45, 40, 36, 2000, 1800`, count as growth.
- By `--step-time`, in a settled step, if a progress display starts each line with a carriage return and
  the solver writes its results before it ends the last line. That isn't written down.

A step that's wrongly called settled, with exit code 0:

- `force = 0.0, 512.0, 3.0`, where only a vector's first part is read, and `force #0 = 500`, where the
  index is. Neither is written down.
- A log of only `max iteration = 50, force = 1e-4 / Error: no mesh`.
- With `--table`: `iteration force / 1 0 / 2 5 not converged`, with no hint in the report.

A settled step that isn't called so, with exit code 4:

- With `-r move=1e-4` too: `iteration 1 force=1.2345e-5 move=1e-5 / Converged at iteration 1,
  force=1.2e-5`.
- A solver that exits with 0 after `iteration 1 force=1e-9`, with no newline.
- With `--table`, a log that starts with a byte order mark and then `iteration force / 1 0`. That isn't
  written down.
