// How a solver is asked and made to stop, and what comes of the signals that giveup is sent.
import exec { ScriptStep }
import unix
import server/scenarios { read_file, write_file }
import ../main {
  diverging, fake_deaf_solver, fake_solver, run_solver, settling, start_solver, with_tool,
}

with scenarios

test "a hopeless solver that stops when it's asked gets nothing harsher" {
  with_tool(() => {
    fake_deaf_solver([:stdout(diverging()), :sleep(59s), :stdout("saved\n")])
    result = run_solver("--save-signal usr2")
    expect result.exit_code == 1 and result.stdout.ends_with("saved\n")
    expect Exec.signals == [:usr2, :cont]
    expect result.stderr.contains("by SIGUSR2.\nThe command exited with code 0.\n")
  })
}

test "a solver that ignores the request is terminated and then killed, on time" {
  with_tool(() => {
    fake_deaf_solver([:stdout(diverging()), :sleep(1h)])
    tool = start_solver()
    expect tool.wait_for_exit(59s) is none and Exec.signals == [:usr1, :cont]
    expect tool.wait_for_exit(10s) is none and Exec.signals == [:usr1, :cont, :term]
    expect tool.wait_for_exit(2s) == 1 and Exec.signals == [:usr1, :cont, :term, :kill]
    expect tool.stderr()
      .contains("10.0 s later, so it was sent SIGKILL.\nThe command was ended by SIGKILL.")
  })
}

test "the solver is asked to save by the signal that was named" {
  name = each("usr1", "usr2", "int", "term", "hup", "quit", "xcpu")
  with_tool(() => {
    fake_deaf_solver([:stdout(diverging()), :sleep(1s)])
    expect run_solver("--save-signal {name}").exit_code == 1
    expect Exec.signals is [sent, :cont] and sent.name == name
  })
}

test "a save file takes the signal's place, and is removed afterward" {
  with_tool(() => {
    fake_solver([:sleep(10s), :stdout(diverging()), :sleep(10s)])
    tool = start_solver("--save-file STOP")
    expect tool.wait_for_exit(5s) is none and read_file("STOP") is none
    expect tool.wait_for_exit(10s) is none and read_file("STOP") == ""
    expect tool.wait_for_exit(10s) == 1 and read_file("STOP") is none and Exec.signals == [:cont]
  })
}

test "a save file that someone else makes during the run is left alone" {
  with_tool(() => {
    fake_solver([:sleep(10s), :stdout(diverging()), :sleep(1h)])
    tool = start_solver("--save-file STOP")
    expect tool.wait_for_exit(5s) is none
    write_file("STOP", "mine")
    expect tool.wait_for_exit(2m) == 1 and read_file("STOP") == "mine"
    expect tool.stderr().contains("couldn't be created") and Exec.signals == [:cont, :term]
  })
}

test "the solver isn't started if the save file can't be used" {
  with_tool(() => {
    write_file("STOP", "mine")
    for options in ["STOP", "absent/STOP", "other --save-signal int"] {
      expect run_solver("--save-file {options}").exit_code == 2
    }

    expect Exec.calls.is_empty() and read_file("STOP") == "mine"
  })
}

test "a signal to stop asks the solver to save first" {
  (signal, exit_code) =
    each((unix.SignalKind.int, 130), (unix.SignalKind.term, 143), (unix.SignalKind.hup, 129))
  with_tool(() => {
    fake_deaf_solver([:stdout(settling), :sleep(30s)])
    tool = start_solver()
    expect tool.wait_for_exit(1s) is none
    tool.signal(signal)
    expect tool.wait_for_exit(1m) == exit_code and Exec.signals == [:usr1, :cont]
    expect tool.stderr().contains("interrupted by SIG") and tool.stderr().contains("settled: 1")
  })
}

test "SIGXCPU asks the solver to save, escalates, and is reported" {
  with_tool(() => {
    fake_deaf_solver([:stdout(settling), :sleep(1h)])
    tool = start_solver()
    expect tool.wait_for_exit(1s) is none
    tool.signal(:xcpu)
    expect tool.wait_for_exit(59s) is none and Exec.signals == [:usr1, :cont]
    expect tool.wait_for_exit(12s) == 152 and Exec.signals == [:usr1, :cont, :term, :kill]
    expect tool.stderr().contains("interrupted by SIGXCPU.\nLast load step that settled: 1\n")
  })
}

test "only Ctrl-C cuts a save short" {
  with_tool(() => {
    fake_deaf_solver([:stdout(diverging()), :sleep(1h)])
    tool = start_solver()
    expect tool.wait_for_exit(2s) is none
    tool.signal(:term)
    expect tool.wait_for_exit(2s) is none and Exec.signals == [:usr1, :cont]
    tool.signal(:int)
    expect tool.wait_for_exit(2s) is none and Exec.signals == [:usr1, :cont, :term]
    tool.signal(:int)
    expect tool.wait_for_exit(1s) == 143 and Exec.signals == [:usr1, :cont, :term, :kill]
  })
}

type Tenths = Int where 0 <= it <= 400

table Interruption | kind: unix.SignalKind {
  int              | :int
  term             | :term
  hup              | :hup
  quit             | :quit
  xcpu             | :xcpu
}

type Interruptions = List<(Tenths, Interruption)> where it.size <= 4

test "whatever signals we get, a deaf solver has its time to save and is then killed" (
  interruptions: Interruptions,
) {
  with_tool(() => {
    // It goes on printing, and even settles, but the decision is final.
    var steps: List<ScriptStep> = [:stdout(diverging())]
    for _ in 0..10 { steps += [:sleep(50s), :stdout(settling)] }
    fake_deaf_solver(steps)
    tool = start_solver("--save-grace 200s --term-grace 100s")
    expect tool.wait_for_exit(10ms) is none
    var now = 10ms, term_due = 200s
    for (tenths, interruption) in interruptions {
      expect tool.wait_for_exit(100ms * tenths + 1ms) is none and Exec.signals == [:usr1, :cont]
      now += 100ms * tenths + 1ms
      tool.signal(interruption.kind)
      if interruption is :int and now >= 1s {
        term_due = now
        break
      }
    }

    if now < term_due {
      expect tool.wait_for_exit(term_due - now - 1s) is none and Exec.signals == [:usr1, :cont]
      now = term_due - 1s
    }

    expect tool.wait_for_exit(term_due + 99s - now) is none
      and Exec.signals == [:usr1, :cont, :term]
    expect tool.wait_for_exit(2s) is not none and Exec.signals == [:usr1, :cont, :term, :kill]
  })
}

test "a scheduler's warning is passed on" {
  warning = each(unix.SignalKind.usr1, unix.SignalKind.usr2)
  with_tool(() => {
    fake_deaf_solver([:stdout(settling), :sleep(30s)])
    tool = start_solver()
    expect tool.wait_for_exit(1s) is none
    tool.signal(warning)
    expect tool.wait_for_exit(1m) == 0 and Exec.signals == [warning]
  })
}

test "a signal that wouldn't end us doesn't stop the run" {
  harmless = each(unix.SignalKind.winch, unix.SignalKind.cont, unix.SignalKind.chld)
  with_tool(() => {
    fake_solver([:stdout(settling), :sleep(30s)])
    tool = start_solver()
    expect tool.wait_for_exit(1s) is none
    tool.signal(harmless)
    expect tool.wait_for_exit(1m) == 0 and Exec.signals.is_empty()
  })
}
