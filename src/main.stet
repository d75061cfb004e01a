// giveup --residual NAME=TARGET... run PROGRAM [ARGUMENT...]
// giveup --residual NAME=TARGET... replay LOG

// A crash would kill the solver unsaved.
must only panic explicitly

import cli
import io
import sockets { Signals }
import system
import ./monitor { Monitor }
import ./options { Options }
import ./report { ExitCode }
import ./solver { Solver }
import ./supervisor { Outcome, Plan }
import ./watcher { Watcher }

// So the claims on a Watcher hold after each event, and not only after each line or chunk.
claim never uses Monitor.apply except [Watcher.apply, Monitor.after]
claim never uses Monitor.after except [Watcher.decide]

// So the claims on the event loop cover every signal that we send.
claim never uses Exec.signal except [Solver.signal]
claim never uses ProcessControl except [Solver.signal]
claim never uses Solver.signal except [supervisor.Supervisor.watch]

fn run(program: Setting, arguments: [Text], plan: Plan, take watcher: Watcher) -> u8 {
  plan.request.rehearse() catch e {
    return io.report(ExitCode.cannot_start.number, "giveup: can't use the save file {e}")
  }

  (watched, outcome) = supervisor.run(program, arguments, plan, watcher) catch e {
    return io.report(ExitCode.cannot_start.number, "giveup: can't run {program}: {e.reason}")
  }

  // A shell only leaves its script or its loop if the program ends by the signal that it got.
  if outcome.interruption is some(signal) { Signals.exit_with_signal(signal) }
  conclude(watched, outcome)
}

fn replay(log: Path?, take watcher: Watcher) -> u8 {
  {
    var input = io.reader_or_stdin(log)
    while input.next() is some(chunk) { watcher.feed(chunk) }
  } catch e {
    return io.report(ExitCode.cannot_start.number, "giveup: {e}")
  }

  watcher.finish()
  conclude(watcher, none)
}

fn conclude(watcher: Watcher, outcome: Outcome?) -> u8 {
  io.print_error(report.text(watcher, outcome).trim_end())
  report.exit_code(watcher, outcome).number
}

fn main() -> u8 {
  options = cli.read<Options>("giveup") catch e { return cli.report(e) }
  watcher = options.watcher() catch e { return cli.report(e) }
  match options.command {
    :run(program, arguments) => run(program.setting(), arguments.texts(), options.plan(), watcher)
    :replay(log) => replay(log.path(), watcher)
  }
}
