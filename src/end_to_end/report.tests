// What the report says of the figures, their trends and the steps that settled.
import server/scenarios { CommandResult }
import ../main { headline, last_settled_line, replay_log, summary, with_tool }

with scenarios

// Returns why a step is given up on, if `force` gives its figure in each iteration.
fn reason_for(force: fn(Int) -> Text) -> Text {
  var log = "step 1\n"
  for n in 1..=50 { log += "iteration {n} force {force(n)}\n" }
  headline(replay_log("-r force=1e-3", log)).trim_prefix("Gave up in load step 1, ")
}

test "reports a run that settled" {
  log = """
    Load step 1
    iteration 1: force = 5.0E+01, energy = *****
    iteration 2: force = 2.5E-04

    """
  report = """
    The run ended settled in load step 1, at iteration 2.
    Last load step that settled: 1

    iteration  force      energy (optional)
    1          5.000e+01  unreadable
    2          2.500e-04  missing
    target     1.000e-03  1.000e+00

    """
  with_tool(() => {
    expect replay_log("-r force=1e-3 --optional energy=1", log) == CommandResult { stderr: report }
  })
}

test "reports the figures as they were at the decision" {
  log = "step 1\nforce 0\nstep 2\nforce 1\nstep 3\n{"force 2\n".repeat(4)}force 0\n"
  report = """
    Gave up in load step 3, at iteration 4: it didn't settle in its allowance of 4 iterations.
    Last load step that settled: 1
    Earlier steps that never settled: 1
    Last that settled by the end of the output: 3

    iteration  force
    1          2.000e+00
    2          2.000e+00
    3          2.000e+00
    4          2.000e+00
    target     1.000e-03

    """
  with_tool(() => {
    expect replay_log("-r force=1e-3 -n 4 --line-per-iteration", log)
      == CommandResult { exit_code: 1, stderr: report }
  })
}

test "the report shows the trends, and the figures that decided" {
  var log = "step 1\niteration 1 force 0 gap 0\nstep 2\n"
  for n in 1..=20 { log += "iteration {n} force {2.pow(n)} gap {0.1.powi(n)}\n" }
  report = """
    Gave up in load step 2, at iteration 9: force is growing.
    Last load step that settled: 1
    Trend of force: growing by a factor of 2 each iteration
    Trend of gap: falling by a factor of 10 each iteration, which would take 3 more to reach its target

    iteration  force      gap
    4          1.600e+01  1.000e-04
    5          3.200e+01  1.000e-05
    6          6.400e+01  1.000e-06
    7          1.280e+02  1.000e-07
    8          2.560e+02  1.000e-08
    9          5.120e+02  1.000e-09
    target     1.000e-03  2.000e-12

    """
  with_tool(() => {
    expect replay_log("-r force=1e-3 -r gap=2e-12 --window 6", log)
      == CommandResult { exit_code: 1, stderr: report }
  })
}

test "the report names each kind of trouble" {
  with_tool(() => {
    expect reason_for(_ => "NaN") == "at iteration 6: force is no longer a finite number."
    expect reason_for(n => "{1 + n % 3}") == "at iteration 19: force keeps swinging."
    expect reason_for(_ => "0.5") == "at iteration 18: force is stuck on a plateau."
    expect reason_for(n => "{0.95.powi(n)}")
      == "at iteration 18: force is falling too slowly, with 32 iterations left."
    expect reason_for(_ => "****")
      == "at iteration 50: it didn't settle in its allowance of 50 iterations."
  })
}

test "the report of a slow fall says how many more iterations it would take" {
  var log = "step 1\niteration 1 force=1e-9\nstep 2\n"
  for n in 1..=20 { log += "iteration {n} force={1000.0 / 1.1.powi(n)}\n" }
  with_tool(() => {
    result = replay_log("-r force=1e-4", log)
    expect result.exit_code == 1
    expect summary(result) == [
      "Gave up in load step 2, at iteration 18: force is falling too slowly, with 32 iterations left.",
      "Last load step that settled: 1",
      "Trend of force: falling by a factor of 1.1 each iteration, which would take 152 more to reach its target",
    ]
  })
}

test "the report of a swing gives its size and its period" {
  log = "Increment 6\nforce=1e-9\nIncrement 7\n{"force=1\nforce=10\n".repeat(10)}"
  with_tool(() => {
    result = replay_log("-r force=1e-4 --step-label increment --line-per-iteration", log)
    expect result.exit_code == 1
    expect summary(result) == [
      "Gave up in load step 7, at iteration 18: force keeps swinging.",
      "Last load step that settled: 6",
      "Trend of force: swinging by a factor of 10, and repeating every 2 readings",
    ]
  })
}

test "no pace is given for a residual that has reached its target" {
  with_tool(() => {
    expect replay_log("-r force=1e-3 --line-per-iteration", "force 1e-9\n".repeat(11)).stderr
      .contains("Trend of force: has lately met its target\n")
  })
}

test "the report of an overflow shows all that decided it, and no forecast" {
  // The residual is printed once in each `gap`, and falls until it overflows.
  (readings, gap) = (each(3, 8, 12), each(1..=6))
  var log = "step 1\n"
  for n in 1..=(readings + 3) * gap {
    log += "iteration {n}\n"
    if n % gap == 0 {
      log += if n <= readings * gap { "force 1e{99 - n}\n" } else { "force nan\n" }
    }
  }

  with_tool(() => {
    report = replay_log("-r force=1e-3 -n 200 --window 8", log).stderr
    expect report.contains("no longer a finite number") and report.count("not finite") == 3
    expect not report.contains("to reach its target")
  })
}

test "a step that blows up on a second visit isn't the last that settled" {
  var log =
    "step 1\niteration 1 force=0\nstep 2\niteration 1 force=0\nstep 3\niteration 1 force=5\n"
  log += "step 2\n"
  for n in 1..=11 { log += "iteration {n} force=1e{n}\n" }
  with_tool(() => {
    result = replay_log("-r force=1e-3", log)
    expect result.exit_code == 1
    expect summary(result) == [
      "Gave up in load step 2, at iteration 11: force is growing.",
      "Last load step that settled: 1",
      "Earlier steps that never settled: 1",
      "Trend of force: growing by a factor of 10 each iteration",
    ]
  })
}

test "a step that settles on a second visit isn't counted as never settled" {
  start = "step 1\niteration 1 force=0\nstep 2\niteration 1"
  with_tool(() => {
    result = replay_log("-r force=1e-3", "{start} force=5\n{start} force=0\n")
    expect result.exit_code == 0
    expect summary(result)
      == ["The run ended settled in load step 2, at iteration 1.", "Last load step that settled: 2"]
  })
}

test "a step that's unsettled after the decision changes only the line about the output's end" {
  log = """
    step 1
    iteration 1 force=5
    iteration 2 force=1e-9
    step 2
    iteration 1 force=5
    iteration 2 force=4
    iteration 3 force=3
    iteration 4 force=2
    step 1
    iteration 1 force=5

    """
  with_tool(() => {
    result = replay_log("-r force=1e-4 -n 4", log)
    expect result.exit_code == 1
    expect summary(result) == [
      "Gave up in load step 2, at iteration 4: it didn't settle in its allowance of 4 iterations.",
      "Last load step that settled: 1",
      "Last that settled by the end of the output: none",
    ]
  })
}

type StepNumber = Int where 1 <= it <= 4

// A step that's none is printed as stars. Each iteration meets its target or misses it.
data Visit { step: StepNumber?, iterations: List<Bool> }

test "the report judges each step by its latest iteration, however the solver goes among them" (
  unnumbered: List<Bool>,
  visits: List<Visit>,
) {
  // Each visit's line, its step's name in the report, what tells it from others, and its
  // iterations.
  var printed: List<(Text, Text, Int, List<Bool>)> = [("", "the unnumbered one", 0, unnumbered)]
  for at, visit in visits {
    printed.push(
      if visit.step is some(number) {
        ("step {number}\n", "{number}", number, visit.iterations)
      } else {
        ("step 9\nstep **\n", "one whose number is unreadable", 10 + at, visit.iterations)
      }
    )
  }

  // It lists only each step's latest iteration, in the order that they came.
  var log = "", latest = List<(Int, Text, Bool)>(), current = 0
  for (line, name, id, iterations) in printed {
    log += line
    current = id
    for at, is_met in iterations {
      log += "iteration {at + 1} force {if is_met { "0" } else { "***" }}\n"
      latest.retain(entry => entry.0 != id)
      latest.push((id, name, is_met))
    }
  }

  last = latest.last_where(entry => entry.2)?.1 else "none"
  others = latest.count(entry => not entry.2 and entry.0 != current)
  with_tool(() => {
    result = replay_log("-r force=1e-3 -n 100000", log)
    expect last_settled_line(result) == "Last load step that settled: {last}"
    expect summary(result).first_where(line => line.starts_with("Earlier"))
      == if others > 0 { some("Earlier steps that never settled: {others}") } else { none }
  })
}
