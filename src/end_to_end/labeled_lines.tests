// Runs whose figures, counters and banners are damaged, repeated or oddly printed.
import server/scenarios { CommandResult }
import ../main { headline, replay_log, summary, with_tool }

with scenarios

// Replays a step that's on course until its counter overflows at 100. `force` gives the rest.
fn replay_overflowed(force: fn(Int) -> Text) -> CommandResult {
  var log = "step 1\n"
  for n in 1..100 { log += "iteration {n} force {0.95.powi(n)}\n" }
  for n in 1..=300 { log += "iteration ** force {force(n)}\n" }
  replay_log("-r force=1e-3 -n 200", log)
}

test "a log that ends without a good figure didn't settle" {
  with_tool(() => {
    for ending in [
      "", "force = \n", "force = ****\n", "force = 0,5\n", "force = 0.", "froce = 0\n",
    ] {
      result = replay_log("-r force=1e-3", "step 1\niteration 1\n{ending}")
      expect result.exit_code == 4 and result.stderr.contains("settled: none")
    }

    expect headline(replay_log("-r force=1e-3", ""))
      == "The run ended unsettled in an unnumbered load step, before any iteration."
  })
}

test "a last line with no ending is read, up to its last word" {
  with_tool(() => {
    expect replay_log("-r force=1e-3", "iteration 1 force 0 converged").exit_code == 0
  })
}

test "a figure that its own line contradicts settles nothing" {
  with_tool(() => {
    result = replay_log("-r force=1e-3", "step 1\niteration 1 contact force = 0, force = 500\n")
    expect result.exit_code == 4 and result.stderr.contains("unreadable")
  })
}

test "figures that agree, or that have names of their own, still settle a step" {
  log = """
    step 1
    iteration 1 contact force = 500, force = 1e-9 (force = -1.0E-09)
    iteration 1 move=2e-9
    Converged at iteration 1: force = 1.0e-9

    """
  with_tool(() => {
    result = replay_log("-r force=1e-3 -r move=1e-4 --optional 'contact force=1'", log)
    expect result.exit_code == 0 and result.stderr.contains("Last load step that settled: 1\n")
  })
}

test "figures under a repeated iteration number replace those that had settled" {
  with_tool(() => {
    expect replay_log(
      "-r force=1e-3",
      "step 1\niteration 1 force=1e-9\niteration 1 force=5\n",
    ).exit_code == 4

    log = "step 1\niteration 1 force=1e-9 move=1e-9\niteration 1\nforce=5\nmove=7\n"
    result = replay_log("-r force=1e-3 -r move=1e-4", log)
    expect result.exit_code == 4 and result.stderr.contains("7.000e+00")
  })
}

test "a run is still watched when its counter sticks" {
  var log = "step 1\n"
  for n in 0..12 { log += "iteration 99 force={2.pow(n)}\n" }
  with_tool(() => {
    result = replay_log("-r force=1e-3", log)
    expect result.exit_code == 1
    expect headline(result) == "Gave up in load step 1, at iteration 99: force is growing."
  })
}

test "targets that are met on either side of an unreadable counter settle nothing" {
  log = "step 1\niteration 1 force=1e-9\niteration ** force=5 move=1e-9\n"
  report = """
    The run ended unsettled in load step 1, at an iteration whose number is unreadable.
    Last load step that settled: none

    iteration   force      move
    1           1.000e-09  missing
    unreadable  5.000e+00  1.000e-09
    target      1.000e-03  1.000e-04

    """
  with_tool(() => {
    expect replay_log("-r force=1e-3 -r move=1e-4", log)
      == CommandResult { exit_code: 4, stderr: report }
  })
}

test "a step is still watched after its iteration counter overflows" {
  with_tool(() => {
    expect headline(replay_overflowed(n => "{1.5.powi(n)}")).ends_with("force is growing.")
    expect replay_overflowed(n => if n < 101 { "***" } else { "0" }).exit_code == 0
    expect headline(replay_overflowed(n => if n < 102 { "***" } else { "0" }))
      .ends_with("allowance of 200 iterations.")
  })
}

test "a step isn't credited with the figures of one whose number is unreadable" {
  log = "step 99\niteration 1 force 1\nstep **\niteration 1 force 0\n"
  with_tool(() => {
    expect summary(replay_log("-r force=1e-3", log)) == [
      "The run ended settled in a load step whose number is unreadable, at iteration 1.",
      "Last load step that settled: one whose number is unreadable",
      "Earlier steps that never settled: 1",
    ]
  })
}

test "a run is watched when its counters end in dots" {
  var log = "Starting step 1...\niteration 1... force 0\nStarting step 2...\n"
  for n in 1..=11 { log += "iteration {n}... force 1e{n}\n" }
  with_tool(() => {
    expect summary(replay_log("-r force=1e-3", log)) == [
      "Gave up in load step 2, at iteration 11: force is growing.",
      "Last load step that settled: 1",
      "Trend of force: growing by a factor of 10 each iteration",
    ]
  })
}

test "the last settled step is right when steps' labels are crowded or decorated" {
  log = """
    step 99
    iteration 1 force=1e-9
    step100
    sub-step 2
    Reading step1.inp
    iteration 1 force=1e-9
    Step [101/102]
    iteration 1 force=5
    ---Step 102
    iteration 1 force=6

    """
  with_tool(() => {
    result = replay_log("-r force=1e-3", log)
    expect result.exit_code == 4
    expect summary(result) == [
      "The run ended unsettled in load step 102, at iteration 1.",
      "Last load step that settled: 100",
      "Earlier steps that never settled: 1",
    ]
  })
}

test "a line that ends one step and announces the next begins it" {
  log = """
    Step 1
    iteration 1 force=5
    Step 1 failed, going on to step 2
    iteration 1 force=1e-9
    Step 2 converged, starting step 3
    Step 3: loads scaled from step 2
    step 3 iteration 1 force=5 (next output at step 4)

    """
  with_tool(() => {
    result = replay_log("-r force=1e-3", log)
    expect result.exit_code == 4
    expect summary(result) == [
      "The run ended unsettled in load step 3, at iteration 1.",
      "Last load step that settled: 2",
      "Earlier steps that never settled: 1",
    ]
  })
}

test "a banner with a time stamp doesn't use up the allowance" {
  var log = "step 1\n"
  for n in 1..=30 {
    log += "[12:00:01] iteration {n} force 1e{27 - n}\n[12:00:01] *** end of iteration ***\n"
  }

  with_tool(() => {
    expect headline(replay_log("-r force=1e-3", log))
      == "The run ended settled in load step 1, at iteration 30."
  })
}

test "a banner with a frame or a time stamp after it is no iteration or step" {
  log = """
    step 1
    iteration 1 force=5
    | *** end of iteration *** |
    iteration 2 force=0.5
    *** end of iteration *** 12:00:01
    iteration 3 force=0.05
    | *** end of iteration *** |
    iteration 4 force=5e-3
    *** end of iteration *** 12:00:01
    iteration 5 force=5e-5
    | *** end of iteration *** |
    === *** end of step *** ===

    """
  with_tool(() => {
    result = replay_log("-r force=1e-3 -n 6", log)
    expect result.exit_code == 0
    expect summary(result)
      == ["The run ended settled in load step 1, at iteration 5.", "Last load step that settled: 1"]
  })
}
