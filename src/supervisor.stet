// The event loop. It passes the solver's output to the watcher, and stops the solver when the
// watcher says so.
import io
import sockets { SignalQueue }
import tasks
import unix
import ./escalation { Action, Escalation, Graces }
import ./relay { Relay }
import ./solver { End, Output, Solver }
import ./watcher { Watcher }

// How the solver expects to be asked to save and stop.
pub type SaveRequest = signal(unix.SignalKind) | file(Path)

pub data Plan { step_time: Duration?, request: SaveRequest, graces: Graces }

// `waited` is how long the action before it was given.
pub data Taken { action: Action, waited: Duration }

// What happened around the solver.
pub data Outcome {
  plan: Plan,
  taken: List<Taken> = [],
  end: End = :stuck,
  interruption: unix.SignalKind? = none,  // the first signal that told us to stop
  problems: List<Text> = [],              // failures of ours, for the report
}

// These would otherwise end this program, and so kill the solver unsaved.
const caught_signals: List<unix.SignalKind> = unix.SignalKind.all.filter(kind => {
  kind.can_be_received and kind is not :chld | :cont | :tstp | :winch
})

type Supervisor {
  plan: Plan,
  watcher: Watcher,
  escalation: Escalation,
  outcome: Outcome,
  started: MonotonicTime,
  // How much of its allowance the step had used when the loop last woke, and when that was.
  step_time_used: Duration = 0s,
  woke_at: Duration = 0s,
  is_output_open: Bool = true,
  created_file: Path? = none,
}

// Runs the solver to its end. It fails only if the solver can't be started.
pub fn run(
  program: Setting,
  arguments: [Text],
  plan: Plan,
  take watcher: Watcher,
) -> (Watcher, Outcome) {
  // An ordinary print blocks every task until it's read, and a frozen terminal never reads it.
  claim never uses Log
  claim never uses Stdout except [io.write_stdout]

  with Relay = relay.Backlog() {
    tasks.cancel_when(() => {
      sockets.receive_signals(caught_signals, signals => {
        supervise(Solver.start(program, arguments), signals, plan, watcher)
      })
    }, relay.deliver)
  }
}

fn supervise(
  solver: Solver,
  signals: SignalQueue,
  plan: Plan,
  take watcher: Watcher,
) -> (Watcher, Outcome) {
  var supervisor = Supervisor {
    plan,
    watcher,
    escalation: Escalation(plan.graces),
    outcome: Outcome { plan },
    started: Clock.monotonic(),
  }

  supervisor.outcome.end = supervisor.watch(solver, signals)
  supervisor.withdraw_request()
  supervisor.read_the_rest(solver)
  supervisor.wait_for_reader(signals)
  (supervisor.watcher, supervisor.outcome)
}

fn Supervisor.now(self) -> Duration { Clock.monotonic() - @started }
fn Supervisor.is_stopping(self) -> Bool { @escalation.latest is not none }

fn Supervisor.watch(edit self, solver: Solver, signals: SignalQueue) -> End {
  proved require @escalation.latest is none

  // The solver is asked to stop if the watcher says that it must, and only then.
  claim before Escalation.next(_, _, _) { Watcher.must_stop returned true }
  claim after Watcher.must_stop(_) returned true { Supervisor.ask_to_save called }

  // Apart from the request itself, nothing that ends a solver is sent until it's been asked to
  // save, and the escalation has found that its time is up.
  claim before Solver.signal(_, kind) {
    kind is :cont | :usr1 | :usr2
      or (last Escalation.next returned some(:ask_to_save)
        and (old @plan).request is :signal(chosen)
        and kind == chosen)
      or (Supervisor.ask_to_save called and match kind {
        :term => last Escalation.next returned some(:terminate)
        :kill => last Escalation.next returned some(:kill) and Solver.signal(kind: :term) called
        else => false
      })
  }

  // No grace is cut short unless Ctrl-C has been pressed.
  claim before Escalation.next(_, _, is_hurried) {
    if is_hurried { Supervisor.handle_signal(kind: :int) called }
  }

  // A solver that's still running is never left before SIGKILL has been tried.
  claim if result is :stuck { Solver.signal(kind: :kill) called }

  loop {
    // How far the escalation has got tells which calls have been made.
    invariant @is_stopping() == (Watcher.must_stop returned true)
    invariant if @is_stopping() { Supervisor.ask_to_save called }
    invariant if @escalation.latest == :terminate { Solver.signal(kind: :term) called }
    invariant if @escalation.latest is some(:kill | :abandon) { Solver.signal(kind: :kill) called }

    // A slow reader slows the solver, as it would without us, but never one that has to save.
    is_held_up = @is_output_open and not @is_stopping() and Relay.is_crowded()
    pause = if is_held_up { forever } else { @time_until_due() }
    (output, end, signal) = tasks.race(
      () => next_output(solver, @is_output_open, is_held_up),
      () => solver.wait(),
      () => signals.next(wait: pause),
    )

    @charge_time(is_held_up)
    @handle_output(output)
    if end is some(how) { return how }
    if signal is some(kind) { @handle_signal(kind, solver) }
    if @plan.step_time is some(allowance) and not @is_stopping() and @step_time_left() <= 0s {
      @watcher.decide(:out_of_time(allowance))
    }

    if @is_stopping() or @watcher.must_stop() { @escalate(solver, is_hurried: signal == :int) }
    if @escalation.latest == :abandon { return :stuck }
  }
}

fn Supervisor.handle_signal(edit self, kind: unix.SignalKind, solver: Solver) {
  if is_warning(kind) { return @send(kind, solver) }
  @outcome.interruption = @outcome.interruption else kind
  @watcher.decide(:interrupted(kind))
}

// A batch scheduler sends these to the job, as a warning that's meant for the solver.
fn is_warning(kind: unix.SignalKind) -> Bool { kind is :usr1 | :usr2 }

fn next_output(solver: Solver, is_open: Bool, is_held_up: Bool) -> Output {
  if is_held_up {
    relay.wait_for_room()
  } else if is_open {
    return solver.read()
  } else {
    _ = tasks.sleep(forever)
  }

  :nothing_yet
}

fn Supervisor.time_until_due(self) -> Duration {
  if @is_stopping() { @escalation.time_left(@now()) } else { @step_time_left() }
}

// A slow reader isn't the step's fault, and a step that has settled may take as long as it likes to
// write its results.
fn Supervisor.charge_time(edit self, was_held_up: Bool) {
  now = @now()
  if not was_held_up and not @watcher.is_settled() { @step_time_used += now - @woke_at }
  @woke_at = now
}

fn Supervisor.step_time_left(self) -> Duration {
  allowance = @plan.step_time else return forever
  if @watcher.is_settled() { forever } else { allowance - @step_time_used }
}

fn Supervisor.handle_output(edit self, output: Output) {
  match output {
    :chunk(bytes) => {
      steps_begun = @watcher.monitor.steps_begun
      @watcher.feed(bytes)
      if @watcher.monitor.steps_begun != steps_begun { @step_time_used = 0s }
      Relay.add(bytes)
    }
    :nothing_yet => {}
    :closed => @is_output_open = false
  }
}

fn Supervisor.escalate(edit self, solver: Solver, is_hurried: Bool) {
  now = @now()
  waited = now - @escalation.latest_at
  action = @escalation.next(now, is_hurried) else return
  @outcome.taken.push(Taken { action, waited })
  match action {
    :ask_to_save => {
      @ask_to_save(solver)
      @send(:cont, solver)  // A suspended solver can't save.
      tell_terminal("giveup: asked the solver to save and stop. Ctrl-C cuts the wait short.")
    }
    :terminate => @send(:term, solver)
    :kill => @send(:kill, solver)
    :abandon => {}
  }
}

// The notice is dropped if the terminal doesn't take it promptly.
fn tell_terminal(notice: Str) {
  if not Terminal.is_terminal(:error) { return }
  :ok(terminal) = Exec.standard_stream(:error) else return
  _ = tasks.limit_waits(100ms, () => Net.write(terminal, "{notice}\n"))
}

fn Supervisor.ask_to_save(edit self, solver: Solver) {
  claim match (old @plan).request {
    :signal(chosen) => Solver.signal(kind: chosen) called
    :file(_) => io.create_new called
  }

  match copy @plan.request {
    :signal(kind) => @send(kind, solver)
    :file(path) => {
      _ = io.create_new(path, none) catch e {
        return @outcome.problems.push("The save file couldn't be created: {e.unquoted()}")
      }

      @created_file = path
    }
  }
}

// A save file that's left behind would stop the next run at once.
fn Supervisor.withdraw_request(edit self) {
  path = @created_file.take() else return
  io.remove(path) catch e {
    @outcome.problems.push("The save file couldn't be removed: {e.unquoted()}")
  }
}

// Fails if the request's file is already there, or couldn't be created when it's needed.
pub fn SaveRequest.rehearse(self) {
  :file(path) = self else return
  _ = io.create_new(path, none)
  io.remove(path)
}

fn Supervisor.send(edit self, kind: unix.SignalKind, solver: Solver) {
  solver.signal(kind) catch e {
    @outcome.problems.push("{signal_name(kind)} couldn't be sent: {e}")
  }
}

pub fn signal_name(kind: unix.SignalKind) -> Text { "SIG{kind.name.upper_ascii()}" }

// The stream closes with the solver's last process, unless that was stuck or gave the stream away.
fn Supervisor.read_the_rest(edit self, solver: Solver) {
  while @is_output_open {
    output = tasks.limit_waits(1s, () => solver.read())
    if output is :nothing_yet { break }
    @handle_output(output)
  }

  @watcher.finish()
}

// The reader may take as long as it likes over the last of the output, unless we're told to stop.
fn Supervisor.wait_for_reader(edit self, signals: SignalQueue) {
  while @outcome.interruption is none and not Relay.is_drained() {
    (_, signal) = tasks.race(() => relay.drain(forever), () => signals.next())
    if signal is some(kind) and not is_warning(kind) { @outcome.interruption = kind }
  }

  if relay.drain(2s) is some(reason) {
    @outcome.problems.push("Some of the solver's output was lost: {reason}")
  }
}
