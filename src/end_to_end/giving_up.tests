// The allowances of iterations, and when a stop waits for a missing figure.
import server/scenarios
import ../main {
  diverging, fake_deaf_solver, fake_solver, headline, replay_log, run_solver, start_solver,
  with_tool,
}

with scenarios

const failed_attempt =
  "iteration 1 force=5\niteration 2 force=6\niteration 3 force=7\niteration 4 force=8\n"

const overflowing = "iteration 4 force nan\niteration 5 force nan\niteration 6 force nan\n"

test "a run isn't stopped by the line that settles it" {
  log = "iteration 1 force 2\niteration 2 force 2\niteration 3 force 2\niteration 4 force 2\n"
  with_tool(() => {
    expect replay_log(
      "-r force=1e-3 -n 5 --optional absent=1",
      "{log}iteration 5 force 0\n",
    ).exit_code == 0

    // Here that line comes too late, as it would if no figure were missing.
    expect replay_log(
      "-r force=1e-3 -n 4 --optional absent=1",
      "{log}iteration 5 force 0\n",
    ).exit_code == 1
  })
}

test "the window grows with the allowance" {
  with_tool(() => {
    expect headline(replay_log("-r force=1e-3 -n 200 --line-per-iteration", "force 1\n".repeat(50)))
      .ends_with("at iteration 42: force is stuck on a plateau.")
  })
}

test "a step that keeps retrying is given up on" {
  with_tool(() => {
    result = replay_log("-r force=1e-3 -n 6", "step 1\n{failed_attempt.repeat(8)}")
    expect result.exit_code == 1
    expect headline(result)
      == "Gave up in load step 1, at iteration 2: it didn't settle in its overall allowance of 30 iterations."
  })
}

test "the overall allowance starts over at a settled iteration or a new step" {
  recovery =
    "iteration 1 force=5\niteration 2 force=1\niteration 3 force=1e-2\niteration 4 force=1e-9\n"
  options = "-r force=1e-3 -n 6 --step-iterations 8"
  with_tool(() => {
    result = replay_log(options, "step 1\n{"{failed_attempt}{recovery}".repeat(2)}")
    expect result.exit_code == 0 and result.stderr.contains("Last load step that settled: 1\n")
    expect replay_log(options, "step 1\n{failed_attempt}step 2\n{failed_attempt}").exit_code == 4
    expect replay_log(options, "step 1\n{failed_attempt}step 1\n{failed_attempt}").exit_code == 1
  })
}

test "another reason is reported in place of the overall allowance" {
  with_tool(() => {
    expect headline(replay_log("-r force=1e-3 -n 4 --step-iterations 4", failed_attempt))
      .ends_with("at iteration 4: it didn't settle in its allowance of 4 iterations.")
    log = "{failed_attempt}iteration 3\n{overflowing}"
    expect headline(replay_log("-r force=1e-3 -n 6 --opening 1 --step-iterations 8", log))
      .ends_with("at iteration 6: force is no longer a finite number.")
  })
}

test "a missing figure doesn't lose a stop, whatever comes next" {
  next = each(
    "",
    "step 2\niteration 1 force=0 move=0\n",
    "iteration 1 force=0 move=0\n",
    "iteration 5 force=0 move=0\n",
  )

  start = "step 1\niteration 1 force=1 move=1\n"
  overflows = "iteration 2 force=nan\niteration 3 force=nan\niteration 4 force=nan\n"
  with_tool(() => {
    spent = replay_log(
      "-r force=1e-3 -r move=1e-4 --opening 1 -n 2",
      "{start}iteration 2 force=1\n{next}",
    )
    expect spent.exit_code == 1
    expect headline(spent)
      == "Gave up in load step 1, at iteration 2: it didn't settle in its allowance of 2 iterations."
    expect headline(
      replay_log("-r force=1e-3 -r move=1e-4 --opening 1", "{start}{overflows}{next}")
    ) == "Gave up in load step 1, at iteration 4: force is no longer a finite number."
  })
}

test "a stop doesn't wait for a missing figure, but the report has it if it comes" {
  (options, output, reason) = each(
    ("-n 2 --opening 1", "iteration 1 force 1\niteration 2 force 1\n", "allowance of 2 iterations"),
    ("", "iteration 1\niteration 2\niteration 3\n{overflowing}", "no longer a finite number"),
    ("", diverging(), "force is growing"),
  )

  with_tool(() => {
    fake_deaf_solver([:stdout(output), :sleep(30s), :stdout("move 7\n")])
    tool = start_solver("-r move=1e-3 --step-time 10s {options}")
    expect tool.wait_for_exit(1s) is none and Exec.signals == [:usr1, :cont]
    expect tool.wait_for_exit(1m) == 1
    expect tool.stderr().contains(reason) and tool.stderr().contains("7.000e+00")
  })
}

test "a stop waits for a figure that may still settle the step" {
  with_tool(() => {
    fake_solver([:stdout("iteration 1\niteration 2 force 0\n"), :sleep(1h), :stdout("move 0\n")])
    expect run_solver("-r move=1e-3 -n 2 --opening 1").exit_code == 0 and Exec.signals.is_empty()
  })
}

test "the overall allowance waits only for a figure that may settle the step" {
  may_settle = each(true, false)
  output = "{failed_attempt}iteration 1 force={if may_settle { 0 } else { 5 }}\n"
  with_tool(() => {
    fake_deaf_solver([:stdout(output), :sleep(30s), :stdout("move=0\n")])
    tool = start_solver("-r move=1e-3 -n 5 --step-iterations 5")
    expect tool.wait_for_exit(1s) is none
    expect if may_settle { Exec.signals.is_empty() } else { Exec.signals == [:usr1, :cont] }
    expect tool.wait_for_exit(1m) == if may_settle { 0 } else { 1 }
    expect may_settle or tool.stderr().contains("overall allowance of 5 iterations")
  })
}
