// Runs whose figures come in a table, and what the report says of its rows.
import server/scenarios { CommandResult }
import ../main {
  fake_solver, headline, last_settled_line, remarks, replay_log, start_solver, summary, with_tool,
}

with scenarios

const table_options = "-r force=1e-4 -r move=1e-4 --iteration-label iter --table"

// Returns two good steps, each of which lists six loads before its table.
fn steps_with_loads() -> Text {
  var log = ""
  for step in 1..=2 {
    log += "Load step {step}\nApplied loads\nNode FX FY\n"
    for node in 1..=6 { log += "{node} {step}00.0 5.0\n" }
    log += "Iter Force Move\n1 10 1\n2 1e-9 1e-9\n"
  }

  log
}

test "rows mean nothing without --table" {
  with_tool(() => {
    expect replay_log("-r force=1e-3", "step 1\niteration force\n1 0\n")
      == replay_log("-r force=1e-3", "step 1\n")
  })
}

test "a table's steps may be in a column, and its empty cells are missing" {
  log = """
    | Step | Iter | Contact force | Force | Move |
    +------+------+---------------+-------+------+
    | 1 | 1 | 0 | 5 | 1 |
    |   | 2 | 900 | 1e-9 | 1e-9 |
    Converged
    | 2 | 1 | 0 | 5 | 1 |
    |   | 2 | 0 | 1e-9 |   |

    """
  report = """
    The run ended unsettled in load step 2, at iteration 2.
    Last load step that settled: 1

    iteration  force      move
    1          5.000e+00  1.000e+00
    2          1.000e-09  missing
    target     1.000e-04  1.000e-04

    """
  with_tool(() => {
    expect replay_log(table_options, log) == CommandResult { exit_code: 4, stderr: report }
  })
}

test "a table that blows up is stopped, though a warning interrupts it" {
  log = """
    Load step 1
     Iter   Force (N)   Move[mm]   CPU time
     ----   ---------   --------   --------
        1   4.100E+02   2.000E-01   0.41
        2   3.000E-05   1.000E-06   0.40
    Load step 2
     Iter   Force (N)   Move[mm]   CPU time
     ----   ---------   --------   --------
        1   2.000E+00   1.000E-02   0.41
        2   4.000E+00   1.000E-02   0.41
        3   8.000E+00   1.000E-02   0.41
        4   1.600E+01   1.000E-02   0.41
        5   3.200E+01   1.000E-02   0.41
    *** WARNING ***
    3 elements are distorted
        6   6.400E+01   1.000E-02   0.41
        7   1.280E+02   1.000E-02   0.41
        8   2.560E+02   1.000E-02   0.41
        9   5.120E+02   1.000E-02   0.41
       10   1.024E+03   1.000E-02   0.41
       11   2.048E+03   1.000E-02   0.41
       12   4.096E+03   1.000E-02   0.41

    """
  with_tool(() => {
    result = replay_log("{table_options} --column 'CPU time'", log)
    expect result.exit_code == 1
    expect summary(result) == [
      "Gave up in load step 2, at iteration 11: force is growing.",
      "Last load step that settled: 1",
      "Trend of force: growing by a factor of 2 each iteration",
      "Trend of move: level",
    ]
  })
}

test "a table is followed through new headings, results and banners" {
  log = """
    step 1
    Iter Force Move
    1 1e-9 0.5
    step 2
    Iter Move Force
         (mm) (N)
    1 0.5 1e-9
    Node Ux Uy
    1 7.0 7.0
    *** step 3 ***
    1 9.0 9.0
    ** 0.5 1.0D-09
    *** CONVERGED ***

    """
  options = "-r force=1e-4 -r move=1 --optional gap=1 --iteration-label iter --table"
  with_tool(() => {
    result = replay_log(options, log)
    expect result.exit_code == 0 and not result.stderr.contains("never settled")
    expect summary(result) == [
      "The run ended settled in load step 3, at an iteration whose number is unreadable.",
      "Last load step that settled: 3",
      "Rows ignored outside the table: 1",
    ]
  })
}

test "a solver that prints a table is stopped as it runs" {
  var output = "step 1\nIteration Force CPU time\n"
  for n in 1..=11 { output += "{n} 1e{n} 0.4\n" }
  with_tool(() => {
    fake_solver([:stdout(output), :sleep(1h)])
    tool = start_solver("--table --column 'CPU time'")
    expect tool.wait_for_exit(1s) == 1 and Exec.signals.first() == :usr1
    expect tool.stderr().contains("at iteration 11: force is growing.")
  })
}

test "a table's retries use up the overall allowance" {
  attempt = "Iteration Force Move\n1 5 1\n2 6 1\n3 7 1\n"
  log = "step 1\n{attempt}Cutting back\n{attempt}Cutting back\n{attempt}"
  with_tool(() => {
    result = replay_log("-r force=1e-3 -r move=1e-4 -n 6 --step-iterations 8 --table", log)
    expect result.exit_code == 1
    expect headline(result)
      == "Gave up in load step 1, at iteration 2: it didn't settle in its overall allowance of 8 iterations."
  })
}

test "a table is still watched when its first column overflows" {
  log = """
    Load step 1
    Force Move Iter
    10 1 1
    5 0.5 2
    2 0.2 3
    NaN 0.1 4
    Inf 0.05 5
    -Inf 0.02 6

    """
  with_tool(() => {
    result = replay_log(table_options, log)
    expect result.exit_code == 1
    expect headline(result).ends_with("at iteration 6: force is no longer a finite number.")
  })
}

test "a ceiling stops a table, unless text between a step's line and its rows hides them" {
  log = """
    Iter Force Move
    Load step 1
    1 10 1
    2 1e-9 1e-9
    Load step 2
    Applying load
    1 10 1
    2 5 0.5
    3 2 0.2
    4 3 0.3
    5 40 4
    6 9.0E+04 8.0E+03

    """
  with_tool(() => {
    hidden = replay_log("{table_options} --ceiling move=1e3", log)
    expect hidden.exit_code == 4
    expect summary(hidden) == [
      "The run ended unsettled in load step 2, before any iteration.",
      "Last load step that settled: 1",
      "Rows ignored outside the table: 6",
    ]

    result = replay_log("{table_options} --ceiling move=1e3", log.replace("Applying load\n", ""))
    expect result.exit_code == 1
    expect summary(result) == [
      "Gave up in load step 2, at iteration 6: move rose above its ceiling of 1.000e+03.",
      "Last load step that settled: 1",
    ]
  })
}

test "a list of loads doesn't settle a step that has no iteration" {
  log = """
    Load step 1
    Iter Force Move
    1 10 1
    2 1e-9 1e-9
    Load step 2
    Prescribed displacements
    Node UX UY
    1 0.0 0.0
    ERROR: singular matrix

    """
  with_tool(() => {
    result = replay_log(table_options, log)
    expect result.exit_code == 4
    expect summary(result) == [
      "The run ended unsettled in load step 2, before any iteration.",
      "Last load step that settled: 1",
      "Rows ignored outside the table: 1",
    ]
  })
}

test "after ignored rows, a repeat of the step's number doesn't resume the table" {
  log = "step 1\nIteration Force\n1 1e-9\nstep 2\nNode FX\n1 100.0\nResults of step 2\n1 0.0\n"
  with_tool(() => {
    result = replay_log("-r force=1e-4 --table", log)
    expect result.exit_code == 4
    expect summary(result) == [
      "The run ended unsettled in load step 2, before any iteration.",
      "Last load step that settled: 1",
      "Rows ignored outside the table: 2",
    ]
  })
}

test "a list of loads doesn't get a good run stopped" {
  with_tool(() => {
    result = replay_log("{table_options} -n 6", steps_with_loads())
    expect result.exit_code == 0
    expect summary(result) == [
      "The run ended settled in load step 2, at iteration 2.",
      "Last load step that settled: 2",
      "Rows ignored outside the table: 12",
    ]
  })
}

test "a remark that starts with Inf doesn't unsettle a step" {
  with_tool(() => {
    options = "{table_options} -n 6"
    result = replay_log(options, "{steps_with_loads()}Inf norm 1e-9\n")
    expect result.exit_code == 0 and result == replay_log(options, steps_with_loads())
  })
}

test "a row whose first two figures have run together unsettles a step" {
  row = each("NaN-1.0E-03 2", "5.0E+03-1.0E-03 2")
  with_tool(() => {
    result = replay_log(table_options, "Load step 1\nForce Move Iter\n1e-9 1e-9 1\n{row}\n")
    expect result.exit_code == 4
    expect last_settled_line(result) == "Last load step that settled: none"
    expect remarks(result) == "Rows that didn't fit their heading: 1"
  })
}

test "the report counts rows that didn't fit" {
  log = """
    step 1
    Iter  Force  Move  Time
    1     5.0    1.0   0.0
    2     1.0E-03-2.0E-05  0.0
    3            1e-9  0.0

    """
  report = """
    The run ended unsettled in load step 1, at an iteration whose number is unreadable.
    Last load step that settled: none
    Rows that didn't fit their heading: 2

    iteration   force       move
    1           5.000e+00   1.000e+00
    unreadable  unreadable  unreadable
    unreadable  unreadable  unreadable
    target      1.000e-04   1.000e-04

    """
  with_tool(() => {
    expect replay_log(table_options, log) == CommandResult { exit_code: 4, stderr: report }
  })
}

test "the report counts the rows of another table, which settle nothing" {
  log = """
    step 1
    Iter Force Move
    1 5.0 1.0
    2 4.0 0.9
    iter 3 tolerance force = 1e-4, move = 1e-4

    Node Ux Uy
    1 0.0 0.0
    2 0.0 0.0
    3 0.0 0.0

    """
  with_tool(() => {
    result = replay_log(table_options, log)
    expect result.exit_code == 4 and remarks(result) == "Rows ignored outside the table: 3"
  })
}

test "the report says if no heading was found" {
  with_tool(() => {
    result = replay_log(
      "-r forse=1e-4 --iteration-label iter --table",
      "step 1\nIter Force Move\n1 1e-9 1e-9\n",
    )

    expect result.exit_code == 4
    expect remarks(result) == "No table heading was found.\nRows ignored outside the table: 1"
    expect remarks(replay_log(table_options, "")) == "No table heading was found."
  })
}

test "rows are counted once, over the whole output, and change no exit code" {
  start = "Iter Force Move\n1 5 5\n2 5 5\n"
  rest = "3 5\n4 0 0\nNode Ux\n1 0\n2 0\n"
  with_tool(() => {
    for (options, exit_code) in [("", 0), ("-n 2 --opening 1", 1)] {
      result = replay_log("{table_options} {options}", "{start}{rest}")
      expect result.exit_code == exit_code
      expect remarks(result)
        .ends_with("Rows that didn't fit their heading: 1\nRows ignored outside the table: 2")
    }
  })
}
