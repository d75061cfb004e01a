// The event loop. It passes the solver's output to the watcher, and stops the solver when the
// watcher says so.
import io
import tasks
import unix
import ./escalation { Action, Escalation, Graces }
import ./solver { End, Solver }
import ./watcher { Watcher }

pub data Plan { save_signal: unix.SignalKind, graces: Graces }

// What was done to the solver, and how it ended. `problems` are failures of ours, for the report.
pub data Outcome { plan: Plan, latest_action: Action?, end: End, problems: List<Text> }

type Supervisor {
  plan: Plan,
  watcher: Watcher,
  escalation: Escalation,
  started: MonotonicTime,
  is_output_open: Bool = true,
  is_output_lost: Bool = false,
  problems: List<Text> = [],
}

pub fn supervise(solver: Solver, plan: Plan, take watcher: Watcher) -> (Watcher, Outcome) {
  var supervisor = Supervisor {
    plan,
    watcher,
    escalation: Escalation(plan.graces),
    started: Clock.monotonic(),
  }

  end = supervisor.watch(solver)
  supervisor.read_the_rest(solver)
  outcome = Outcome {
    plan,
    latest_action: supervisor.escalation.latest,
    end,
    problems: supervisor.problems,
  }

  (supervisor.watcher, outcome)
}

fn Supervisor.now(self) -> Duration { Clock.monotonic() - @started }

fn Supervisor.watch(edit self, solver: Solver) -> End {
  loop {
    is_reading = @is_output_open
    pause = @time_until_due()
    (output, end, _) = tasks.race(
      () => if is_reading { solver.read() } else { idle() },
      () => solver.wait(),
      () => tasks.sleep(pause),
    )
    @handle_output(output)
    if end is some(how) { return how }
    if @watcher.decision is not none and @escalation.next(@now()) is some(action) {
      if action is :abandon { return :stuck }
      @carry_out(action, solver)
    }
  }
}

fn idle() -> solver.Output {
  _ = tasks.sleep(forever)
  :nothing_yet
}

fn Supervisor.time_until_due(self) -> Duration {
  if @watcher.decision is none { forever } else { @escalation.time_left(@now()) }
}

fn Supervisor.handle_output(edit self, output: solver.Output) {
  match output {
    :chunk(bytes) => {
      @watcher.feed(bytes)
      @pass_on(bytes)
    }
    :nothing_yet => {}
    :closed => @is_output_open = false
  }
}

// Hours of solving aren't thrown away because the log's disk is full, or its reader has gone.
fn Supervisor.pass_on(edit self, bytes: [u8]) {
  if @is_output_lost { return }
  io.write_stdout(bytes) catch e {
    @is_output_lost = true
    @problems.push("Some of the solver's output was lost: {e.unquoted()}")
  }
}

fn Supervisor.carry_out(edit self, action: Action, solver: Solver) {
  match action {
    :ask_to_save => {
      @send(@plan.save_signal, solver)
      @send(:cont, solver)  // A suspended solver can't save.
    }
    :terminate => @send(:term, solver)
    :kill => @send(:kill, solver)
    :abandon => {}
  }
}

fn Supervisor.send(edit self, kind: unix.SignalKind, solver: Solver) {
  solver.signal(kind) catch e { @problems.push("{signal_name(kind)} couldn't be sent: {e}") }
}

pub fn signal_name(kind: unix.SignalKind) -> Text { "SIG{kind.name.upper_ascii()}" }

// The stream closes with the solver's last process, unless that was stuck or gave the stream away.
fn Supervisor.read_the_rest(edit self, solver: Solver) {
  while @is_output_open {
    output = tasks.limit_waits(1s, () => solver.read())
    if output is :nothing_yet { break }
    @handle_output(output)
  }

  @watcher.finish()
}
