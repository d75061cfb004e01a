// Giving up on a residual that rises above its --ceiling.
import server/scenarios { CommandResult }
import ../main {
  fake_deaf_solver, fake_solver, headline, replay_log, run_solver, start_solver, summary, with_tool,
}

with scenarios

// Returns a step whose iterations have these figures, numbered from 1.
fn step_with(figures: [Str]) -> Text {
  var log = "step 1\n"
  for at, line in figures { log += "iteration {at + 1} {line}\n" }
  log
}

const ceilings = "-r move=1e-3 --optional gap=1 --ceiling force=10 --ceiling gap=10"

fn opening_and(last: Str) -> Text {
  opening = "force=5 move=5 gap=5"
  step_with([opening, opening, opening, last])
}

test "a residual that rises above its ceiling is given up on" {
  log = step_with([
    "force=100", "force=50", "force=20", "force=30", "force=900", "force=2e6", "force=1e-9",
  ])

  report = """
    Gave up in load step 1, at iteration 6: force rose above its ceiling of 1.000e+06.
    Last load step that settled: none
    Last that settled by the end of the output: 1

    iteration  force
    1          1.000e+02
    2          5.000e+01
    3          2.000e+01
    4          3.000e+01
    5          9.000e+02
    6          2.000e+06
    target     1.000e-04

    """
  with_tool(() => {
    expect replay_log("-r force=1e-4 --ceiling force=1e6", log)
      == CommandResult { exit_code: 1, stderr: report }
  })
}

test "a figure at its ceiling, an infinity or a settled iteration stops nothing" {
  log = step_with([
    "force=100 gap=1", "force=50 gap=1", "force=20 gap=1", "force=30 gap=1", "force=1e6 gap=2",
    "force=Inf gap=3", "force=5 gap=4", "force=1e-9 gap=50",
  ])

  options = "-r force=1e-4 --optional gap=1e-3 --ceiling force=1e6 --ceiling gap=10"
  with_tool(() => {
    result = replay_log(options, log)
    expect result.exit_code == 0
    expect headline(result) == "The run ended settled in load step 1, at iteration 8."
  })
}

test "a new load may rise above its ceiling in the opening, stay level and then settle" {
  log = """
    step 1
    iteration 1 force=5
    iteration 2 force=1e-9
    step 2
    iteration 1 force=1e7
    iteration 2 force=1e8
    iteration 3 force=1e9
    iteration 4 force=1e9
    iteration 5 force=1e7
    iteration 6 force=1e-9

    """
  with_tool(() => {
    result = replay_log("-r force=1e-4 --ceiling force=1e6", log)
    expect result.exit_code == 0
    expect summary(result)
      == ["The run ended settled in load step 2, at iteration 6.", "Last load step that settled: 2"]
  })
}

test "an optional residual may have a ceiling, which ignores its sign" {
  log = step_with([
    "force=100 gap=1", "force=50 gap=1", "force=20 gap=1", "force=10 gap=2", "force=5 gap=*****",
    "force=2 gap=-20", "force=1e-9 gap=1",
  ])

  with_tool(() => {
    result = replay_log("-r force=1e-4 --optional gap=1e-3 --ceiling GAP=10", log)
    expect result.exit_code == 1
    expect headline(result).ends_with("at iteration 6: gap rose above its ceiling of 1.000e+01.")
  })
}

test "of several reasons, the ceiling that's leftmost in the report is given" {
  log = step_with([
    "force=100 move=5", "force=50 move=4", "force=20 move=3", "force=30 move=2", "force=40 move=1",
    "force=501 move=9e9",
  ])

  residuals = each("-r force=1e-4 -r move=1e-4", "--optional move=1e-4 -r force=1e-4")
  with_tool(() => {
    result = replay_log("{residuals} -n 6 --ceiling move=10 --ceiling force=500", log)
    expect result.exit_code == 1
    expect headline(result).ends_with("at iteration 6: force rose above its ceiling of 5.000e+02.")
  })
}

test "a ceiling's name may have any case and spacing" {
  log = "{"force 1 contact force 1\n".repeat(3)}force 1 contact force 20\n"
  options = "--optional 'Contact force=1' --ceiling ' contact \t FORCE =10' --line-per-iteration"
  with_tool(() => {
    expect headline(replay_log("-r force=1e-3 {options}", log))
      .ends_with("at iteration 4: Contact force rose above its ceiling of 1.000e+01.")
  })
}

test "the report of a ceiling goes back to the previous number" {
  var log = "step 1\niteration 1 force 9\niteration 2 force 7\n"
  for n in 3..20 { log += "iteration {n}\n" }
  with_tool(() => {
    report = replay_log("-r force=1e-3 --ceiling force=10", "{log}iteration 20 force 11\n").stderr
    expect report.contains("force\n2          7.000e+00\n") and report.contains("1.100e+01")
  })
}

test "a ceiling's stop doesn't wait for a missing figure, and goes as any other" {
  (last, name) = each(("force=20", "force"), ("force=5 gap=20", "gap"))
  with_tool(() => {
    fake_deaf_solver([:stdout(opening_and(last)), :sleep(30s), :stdout("move=7\n"), :sleep(1h)])
    tool = start_solver("{ceilings}")
    expect tool.wait_for_exit(1s) is none and Exec.signals == [:usr1, :cont]
    expect tool.wait_for_exit(70s) == 1 and Exec.signals == [:usr1, :cont, :term, :kill]
    expect tool.stderr().contains("at iteration 4: {name} rose above its ceiling of 1.000e+01.")
    expect tool.stderr().contains("7.000e+00")
  })
}

test "a ceiling's stop waits for a figure that may still settle the step" {
  with_tool(() => {
    fake_solver([:stdout(opening_and("force=0 gap=20")), :sleep(1h), :stdout("move=0\n")])
    expect run_solver(ceilings).exit_code == 0 and Exec.signals.is_empty()
  })
}

test "a ceiling is reported if time runs out while its stop waits for a figure" {
  (gap, reason) = each(
    (20, "gap rose above its ceiling of 1.000e+01"),
    (10, "it didn't settle in its allowance of 600s"),
  )

  with_tool(() => {
    fake_solver([:stdout(opening_and("gap={gap}")), :sleep(1h)])
    tool = start_solver("{ceilings} --step-time 10m")
    expect tool.wait_for_exit(10m - 1s) is none and Exec.signals.is_empty()
    expect tool.wait_for_exit(2s) == 1 and tool.stderr().contains("at iteration 4: {reason}.")
  })
}
