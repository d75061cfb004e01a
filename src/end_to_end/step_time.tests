// A step's allowance of time, which --step-time gives.
import exec { ScriptStep }
import server/scenarios
import ../main { fake_solver, run_solver, settling, start_solver, summary, with_tool }

with scenarios

test "a step that goes silent or keeps retrying is stopped when its time is up" {
  retry: List<ScriptStep> = [:stdout("iteration 1 force 1\niteration 2 force 1\n"), :sleep(4m)]
  then: List<ScriptStep> = if each(true, false) { [:sleep(1h)] } else { retry + retry + retry }
  with_tool(() => {
    steps: List<ScriptStep> = [:stdout(settling), :sleep(5m), :stdout("step 2\n")]
    fake_solver(steps + then)
    tool = start_solver("--step-time 10m")
    expect tool.wait_for_exit(15m - 1s) is none and Exec.signals.is_empty()
    expect tool.wait_for_exit(2s) == 1
    expect tool.stderr().contains("allowance of 600s.\nLast load step that settled: 1\n")
  })
}

test "a step that has settled may outlast its allowance of time" {
  with_tool(() => {
    fake_solver([:stdout(settling), :sleep(1h)])
    expect run_solver("--step-time 10m {each("", "--optional absent=1")}").exit_code == 0
  })
}

test "a jump isn't stopped for the time that the step spent settled" {
  with_tool(() => {
    fake_solver([
      :stdout(settling),
      :sleep(1h),
      :stdout("iteration 1 force 5\n"),
      :sleep(1s),
      :stdout("iteration 2 force 0\n"),
    ])

    expect run_solver("--step-time 10m").exit_code == 0
  })
}

test "each step has its own time, even after the step counter overflows" {
  step: List<ScriptStep> = [
    :stdout("step **\niteration 1 force 1\n"),
    :sleep(9m),
    :stdout("iteration 2 force 0\n"),
  ]
  with_tool(() => {
    fake_solver(step + step + step)
    expect run_solver("--step-time 10m").exit_code == 0
  })
}

test "a step has its own time if the line that ends the last one announces it" {
  with_tool(() => {
    fake_solver([
      :stdout("Step 1\n"),
      :sleep(9m),
      :stdout("iteration 1 force 0\nStep 1 converged, starting step 2\niteration 1 force 5\n"),
      :sleep(9m),
      :stdout("iteration 2 force 0\n"),
    ])

    expect run_solver("--step-time 10m").exit_code == 0
  })
}

test "a time-out's report has the iteration that still lacks a figure" {
  with_tool(() => {
    output = "step 1\niteration 1 force 0\niteration 2 force 500\n"
    fake_solver([:stdout(output), :sleep(1h)])
    result = run_solver("--step-time 10m --optional absent=1")
    expect summary(result) == [
      "Gave up in load step 1, at iteration 2: it didn't settle in its allowance of 600s.",
      "Last load step that settled: none",
      "Asked the solver to save and stop, by SIGUSR1.",
      "The command was ended by SIGUSR1.",
    ]
    expect result.stderr.contains("5.000e+02")
  })
}

type Move = new_step | retry | label_only | miss | settle
type Minutes = Int where 1 <= it <= 12
type Moves = List<(Move, Minutes)> where it.size <= 8

test "a step is stopped exactly when it has been unsettled for its allowance of time" (
  moves: Moves,
) {
  allowance = 570s
  var steps = List<ScriptStep>(), now = 0s, left = allowance
  var due: Duration? = none
  for n, (move, minutes) in moves {
    line = match move {
      :new_step => "step {n}\n"
      :retry => "iteration {n + 1} force 1\niteration 0 force 1\n"
      :label_only => "iteration {n + 1}\n"
      :miss => "iteration {n + 1} force 1\n"
      :settle => "iteration {n + 1} force 0\n"
    }

    pause = 1m * minutes
    steps += [:stdout(line), :sleep(pause)]
    if move is :new_step { left = allowance }
    if move is not :settle {
      if pause > left { due = due else (now + left) }
      left -= pause
    }

    now += pause
  }

  with_tool(() => {
    fake_solver(steps)
    tool = start_solver("--step-time {allowance}")
    expect tool.wait_for_exit(max((due else now) - 1s, 0s)) != 1 and Exec.signals.is_empty()
    expect tool.wait_for_exit(2s) is some(code) and (code == 1) == (due is not none)
  })
}
