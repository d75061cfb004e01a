// Starting a solver, passing its output on, and reporting how it ended.
import exec { Script }
import server/scenarios { CommandResult }
import ../main { fake_solver, run_solver, settling, start_solver, with_tool }

with scenarios

test "a good run gets its arguments, and its output is passed on" {
  with_tool(() => {
    fake_solver([:stdout(settling), :sleep(1h), :stderr("done")])
    result = run_solver()
    expect result.exit_code == 0 and result.stdout == "{settling}done"
    expect Exec.calls == [["solver", "-n", "2", "--deck", "hinge 7"]] and Exec.signals.is_empty()
  })
}

test "the exit code says whether the solver failed, or ended unsettled" {
  (output, code, expected) = each((settling, 7, 3), ("step 1\n", 7, 3), ("step 1\n", 0, 4))
  with_tool(() => {
    fake_solver([:stdout(output)], code)
    result = run_solver()
    expect result.exit_code == expected
    expect result.stderr.contains("The command exited with code {code}.")
  })
}

test "a solver that can't be started is reported" {
  with_tool(() => {
    Exec.register("solver", Script { runnable: false })
    expect run_solver()
      == CommandResult { exit_code: 2, stderr: "giveup: can't run solver: it isn't a program\n" }
  })
}

test "the solver goes on when nobody reads its output" {
  with_tool(() => {
    fake_solver([:sleep(1s), :stdout("hi\n"), :sleep(1s), :stdout(settling)])
    tool = start_solver()
    tool.close_output()
    expect tool.wait_for_exit(1m) == 5 and Exec.signals.is_empty()
    expect tool.stderr().contains("settled: 1") and tool.stderr().contains("output was lost")
  })
}
