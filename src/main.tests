// Helpers for the tests in end_to_end/, which run the real main on a simulated machine.
import exec { Script, ScriptStep }
import server/scenarios { CommandResult, run_command, start_command }

with scenarios

pub fn with_tool(scene: fn()) { scenarios.run(main, autostart: false, scene) }

pub fn replay_log(options: Str, log: Str) -> CommandResult {
  run_command("{options} replay -", input: log)
}

// Installs the program that `run_solver` and `start_solver` have giveup run.
pub fn fake_solver(steps: List<ScriptStep>, code: Int = 0) {
  Exec.register("solver", Script { steps, code })
}

// Only SIGKILL ends this one early.
pub fn fake_deaf_solver(steps: List<ScriptStep>) {
  Exec.register("solver", Script { steps, ignores_signals: true })
}

pub fn run_solver(options: Str = "") -> CommandResult { run_command(command_line(options)) }

pub fn start_solver(options: Str = "") -> scenarios.HostProcess {
  start_command(command_line(options))
}

fn command_line(options: Str) -> Text { "-r force=1e-3 {options} run solver -n 2 --deck 'hinge 7'" }

pub const settling = "step 1\niteration 1 force 1\niteration 2 force 0\n"

pub fn diverging() -> Text {
  var output = "{settling}step 2\n"
  for n in 1..=11 { output += "iteration {n} force 1e{n}\n" }
  output
}

// Returns the report's lines above its table of figures.
pub fn summary(result: CommandResult) -> List<Str> { result.stderr.cut_text("\n\n").0.lines() }

pub fn headline(result: CommandResult) -> Text { summary(result)[0] }
pub fn last_settled_line(result: CommandResult) -> Text { summary(result)[1] }

// Returns the rest of the summary, after those two lines.
pub fn remarks(result: CommandResult) -> Text { summary(result)[2..].join("\n") }

test "reports a run that settled" {
  log = """
    Load step 1
    iteration 1: force = 5.0E+01, energy = *****
    iteration 2: force = 2.5E-04

    """
  report = """
    The run ended settled in load step 1, at iteration 2.
    Last load step that settled: 1

    iteration  force      energy (optional)
    1          5.000e+01  unreadable
    2          2.500e-04  missing
    target     1.000e-03  1.000e+00

    """
  with_tool(() => {
    expect replay_log("-r force=1e-3 --optional energy=1", log) == CommandResult { stderr: report }
  })
}

test "reports the figures as they were at the decision" {
  log = "step 1\nforce 0\nstep 2\nforce 1\nstep 3\n{"force 2\n".repeat(4)}force 0\n"
  report = """
    Gave up in load step 3, at iteration 4: it didn't settle in its allowance of 4 iterations.
    Last load step that settled: 1
    Earlier steps that never settled: 1
    Last that settled by the end of the output: 3

    iteration  force
    1          2.000e+00
    2          2.000e+00
    3          2.000e+00
    4          2.000e+00
    target     1.000e-03

    """
  with_tool(() => {
    expect replay_log("-r force=1e-3 -n 4 --line-per-iteration", log)
      == CommandResult { exit_code: 1, stderr: report }
  })
}

test "a run isn't stopped by the line that settles it" {
  log = "iteration 1 force 2\niteration 2 force 2\niteration 3 force 2\niteration 4 force 2\n"
  with_tool(() => {
    expect replay_log(
      "-r force=1e-3 -n 5 --optional absent=1",
      "{log}iteration 5 force 0\n",
    ).exit_code == 0

    // Here that line comes too late, as it would if no figure were missing.
    expect replay_log(
      "-r force=1e-3 -n 4 --optional absent=1",
      "{log}iteration 5 force 0\n",
    ).exit_code == 1
  })
}

test "a missing figure doesn't lose a stop, whatever comes next" {
  next = each(
    "",
    "step 2\niteration 1 force=0 move=0\n",
    "iteration 1 force=0 move=0\n",
    "iteration 5 force=0 move=0\n",
  )

  start = "step 1\niteration 1 force=1 move=1\n"
  overflows = "iteration 2 force=nan\niteration 3 force=nan\niteration 4 force=nan\n"
  with_tool(() => {
    spent = replay_log(
      "-r force=1e-3 -r move=1e-4 --opening 1 -n 2",
      "{start}iteration 2 force=1\n{next}",
    )
    expect spent.exit_code == 1
    expect headline(spent)
      == "Gave up in load step 1, at iteration 2: it didn't settle in its allowance of 2 iterations."
    expect headline(
      replay_log("-r force=1e-3 -r move=1e-4 --opening 1", "{start}{overflows}{next}")
    ) == "Gave up in load step 1, at iteration 4: force is no longer a finite number."
  })
}

test "the report shows the trends, and the figures that decided" {
  var log = "step 1\niteration 1 force 0 gap 0\nstep 2\n"
  for n in 1..=20 { log += "iteration {n} force {2.pow(n)} gap {0.1.powi(n)}\n" }
  report = """
    Gave up in load step 2, at iteration 9: force is growing.
    Last load step that settled: 1
    Trend of force: growing by a factor of 2 each iteration
    Trend of gap: falling by a factor of 10 each iteration, which would take 3 more to reach its target

    iteration  force      gap
    4          1.600e+01  1.000e-04
    5          3.200e+01  1.000e-05
    6          6.400e+01  1.000e-06
    7          1.280e+02  1.000e-07
    8          2.560e+02  1.000e-08
    9          5.120e+02  1.000e-09
    target     1.000e-03  2.000e-12

    """
  with_tool(() => {
    expect replay_log("-r force=1e-3 -r gap=2e-12 --window 6", log)
      == CommandResult { exit_code: 1, stderr: report }
  })
}

// Returns why a step is given up on, if `force` gives its figure in each iteration.
fn reason_for(force: fn(Int) -> Text) -> Text {
  var log = "step 1\n"
  for n in 1..=50 { log += "iteration {n} force {force(n)}\n" }
  headline(replay_log("-r force=1e-3", log)).trim_prefix("Gave up in load step 1, ")
}

test "the report names each kind of trouble" {
  with_tool(() => {
    expect reason_for(_ => "NaN") == "at iteration 6: force is no longer a finite number."
    expect reason_for(n => "{1 + n % 3}") == "at iteration 19: force keeps swinging."
    expect reason_for(_ => "0.5") == "at iteration 18: force is stuck on a plateau."
    expect reason_for(n => "{0.95.powi(n)}")
      == "at iteration 18: force is falling too slowly, with 32 iterations left."
    expect reason_for(_ => "****")
      == "at iteration 50: it didn't settle in its allowance of 50 iterations."
  })
}

test "no pace is given for a residual that has reached its target" {
  with_tool(() => {
    expect replay_log("-r force=1e-3 --line-per-iteration", "force 1e-9\n".repeat(11)).stderr
      .contains("Trend of force: has lately met its target\n")
  })
}

test "a stop doesn't wait for a missing figure, but the report has it if it comes" {
  (options, output, reason) = each(
    ("-n 2 --opening 1", "iteration 1 force 1\niteration 2 force 1\n", "allowance of 2 iterations"),
    ("", "iteration 1\niteration 2\niteration 3\n{overflowing}", "no longer a finite number"),
    ("", diverging(), "force is growing"),
  )

  with_tool(() => {
    fake_deaf_solver([:stdout(output), :sleep(30s), :stdout("move 7\n")])
    tool = start_solver("-r move=1e-3 --step-time 10s {options}")
    expect tool.wait_for_exit(1s) is none and Exec.signals == [:usr1, :cont]
    expect tool.wait_for_exit(1m) == 1
    expect tool.stderr().contains(reason) and tool.stderr().contains("7.000e+00")
  })
}

const overflowing = "iteration 4 force nan\niteration 5 force nan\niteration 6 force nan\n"

test "a stop waits for a figure that may still settle the step" {
  with_tool(() => {
    fake_solver([:stdout("iteration 1\niteration 2 force 0\n"), :sleep(1h), :stdout("move 0\n")])
    expect run_solver("-r move=1e-3 -n 2 --opening 1").exit_code == 0 and Exec.signals.is_empty()
  })
}

test "the window grows with the allowance" {
  with_tool(() => {
    expect headline(replay_log("-r force=1e-3 -n 200 --line-per-iteration", "force 1\n".repeat(50)))
      .ends_with("at iteration 42: force is stuck on a plateau.")
  })
}

test "the report of an overflow shows all that decided it, and no forecast" {
  // The residual is printed once in each `gap`, and falls until it overflows.
  (readings, gap) = (each(3, 8, 12), each(1..=6))
  var log = "step 1\n"
  for n in 1..=(readings + 3) * gap {
    log += "iteration {n}\n"
    if n % gap == 0 {
      log += if n <= readings * gap { "force 1e{99 - n}\n" } else { "force nan\n" }
    }
  }

  with_tool(() => {
    report = replay_log("-r force=1e-3 -n 200 --window 8", log).stderr
    expect report.contains("no longer a finite number") and report.count("not finite") == 3
    expect not report.contains("to reach its target")
  })
}

const failed_attempt =
  "iteration 1 force=5\niteration 2 force=6\niteration 3 force=7\niteration 4 force=8\n"

test "a step that keeps retrying is given up on" {
  with_tool(() => {
    result = replay_log("-r force=1e-3 -n 6", "step 1\n{failed_attempt.repeat(8)}")
    expect result.exit_code == 1
    expect headline(result)
      == "Gave up in load step 1, at iteration 2: it didn't settle in its overall allowance of 30 iterations."
  })
}

test "the overall allowance starts over at a settled iteration or a new step" {
  recovery =
    "iteration 1 force=5\niteration 2 force=1\niteration 3 force=1e-2\niteration 4 force=1e-9\n"
  options = "-r force=1e-3 -n 6 --step-iterations 8"
  with_tool(() => {
    result = replay_log(options, "step 1\n{"{failed_attempt}{recovery}".repeat(2)}")
    expect result.exit_code == 0 and result.stderr.contains("Last load step that settled: 1\n")
    expect replay_log(options, "step 1\n{failed_attempt}step 2\n{failed_attempt}").exit_code == 4
    expect replay_log(options, "step 1\n{failed_attempt}step 1\n{failed_attempt}").exit_code == 1
  })
}

test "another reason is reported in place of the overall allowance" {
  with_tool(() => {
    expect headline(replay_log("-r force=1e-3 -n 4 --step-iterations 4", failed_attempt))
      .ends_with("at iteration 4: it didn't settle in its allowance of 4 iterations.")
    log = "{failed_attempt}iteration 3\n{overflowing}"
    expect headline(replay_log("-r force=1e-3 -n 6 --opening 1 --step-iterations 8", log))
      .ends_with("at iteration 6: force is no longer a finite number.")
  })
}

test "the overall allowance waits only for a figure that may settle the step" {
  may_settle = each(true, false)
  output = "{failed_attempt}iteration 1 force={if may_settle { 0 } else { 5 }}\n"
  with_tool(() => {
    fake_deaf_solver([:stdout(output), :sleep(30s), :stdout("move=0\n")])
    tool = start_solver("-r move=1e-3 -n 5 --step-iterations 5")
    expect tool.wait_for_exit(1s) is none
    expect if may_settle { Exec.signals.is_empty() } else { Exec.signals == [:usr1, :cont] }
    expect tool.wait_for_exit(1m) == if may_settle { 0 } else { 1 }
    expect may_settle or tool.stderr().contains("overall allowance of 5 iterations")
  })
}

test "a step that blows up on a second visit isn't the last that settled" {
  var log =
    "step 1\niteration 1 force=0\nstep 2\niteration 1 force=0\nstep 3\niteration 1 force=5\n"
  log += "step 2\n"
  for n in 1..=11 { log += "iteration {n} force=1e{n}\n" }
  with_tool(() => {
    result = replay_log("-r force=1e-3", log)
    expect result.exit_code == 1
    expect summary(result) == [
      "Gave up in load step 2, at iteration 11: force is growing.",
      "Last load step that settled: 1",
      "Earlier steps that never settled: 1",
      "Trend of force: growing by a factor of 10 each iteration",
    ]
  })
}

test "a step that settles on a second visit isn't counted as never settled" {
  start = "step 1\niteration 1 force=0\nstep 2\niteration 1"
  with_tool(() => {
    result = replay_log("-r force=1e-3", "{start} force=5\n{start} force=0\n")
    expect result.exit_code == 0
    expect summary(result)
      == ["The run ended settled in load step 2, at iteration 1.", "Last load step that settled: 2"]
  })
}

type StepNumber = Int where 1 <= it <= 4

// A step that's none is printed as stars. Each iteration meets its target or misses it.
data Visit { step: StepNumber?, iterations: List<Bool> }

test "the report judges each step by its latest iteration, however the solver goes among them" (
  unnumbered: List<Bool>,
  visits: List<Visit>,
) {
  // Each visit's line, its step's name in the report, what tells it from others, and its
  // iterations.
  var printed: List<(Text, Text, Int, List<Bool>)> = [("", "the unnumbered one", 0, unnumbered)]
  for at, visit in visits {
    printed.push(
      if visit.step is some(number) {
        ("step {number}\n", "{number}", number, visit.iterations)
      } else {
        ("step 9\nstep **\n", "one whose number is unreadable", 10 + at, visit.iterations)
      }
    )
  }

  // It lists only each step's latest iteration, in the order that they came.
  var log = "", latest = List<(Int, Text, Bool)>(), current = 0
  for (line, name, id, iterations) in printed {
    log += line
    current = id
    for at, is_met in iterations {
      log += "iteration {at + 1} force {if is_met { "0" } else { "***" }}\n"
      latest.retain(entry => entry.0 != id)
      latest.push((id, name, is_met))
    }
  }

  last = latest.last_where(entry => entry.2)?.1 else "none"
  others = latest.count(entry => not entry.2 and entry.0 != current)
  with_tool(() => {
    result = replay_log("-r force=1e-3 -n 100000", log)
    expect last_settled_line(result) == "Last load step that settled: {last}"
    expect summary(result).first_where(line => line.starts_with("Earlier"))
      == if others > 0 { some("Earlier steps that never settled: {others}") } else { none }
  })
}
