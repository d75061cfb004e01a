// The event loop. It passes the solver's output to the watcher, and stops the solver when the
// watcher says so.
import io
import sockets { SignalQueue }
import tasks
import unix
import ./escalation { Action, Escalation, Graces }
import ./solver { End, Solver }
import ./watcher { Watcher }

pub data Plan { step_time: Duration?, save_signal: unix.SignalKind, graces: Graces }

// `waited` is how long the action before it was given.
pub data Taken { action: Action, waited: Duration }

// What happened around the solver.
pub data Outcome {
  plan: Plan,
  taken: List<Taken> = [],
  end: End = :stuck,
  interruption: unix.SignalKind? = none,  // the first signal that told us to stop
  problems: List<Text> = [],              // failures of ours, for the report
}

// These would otherwise end this program, and so kill the solver unsaved.
pub const caught_signals: List<unix.SignalKind> = [:int, :term, :hup, :quit, :usr1, :usr2]

type Supervisor {
  plan: Plan,
  watcher: Watcher,
  escalation: Escalation,
  outcome: Outcome,
  started: MonotonicTime,
  step_started: Duration = 0s,
  is_output_open: Bool = true,
  is_output_lost: Bool = false,
}

pub fn supervise(
  solver: Solver,
  signals: SignalQueue,
  plan: Plan,
  take watcher: Watcher,
) -> (Watcher, Outcome) {
  var supervisor = Supervisor {
    plan,
    watcher,
    escalation: Escalation(plan.graces),
    outcome: Outcome { plan },
    started: Clock.monotonic(),
  }

  supervisor.outcome.end = supervisor.watch(solver, signals)
  supervisor.read_the_rest(solver)
  (supervisor.watcher, supervisor.outcome)
}

fn Supervisor.now(self) -> Duration { Clock.monotonic() - @started }

fn Supervisor.watch(edit self, solver: Solver, signals: SignalQueue) -> End {
  loop {
    is_reading = @is_output_open
    pause = @time_until_due()
    (output, end, signal) = tasks.race(
      () => if is_reading { solver.read() } else { idle() },
      () => solver.wait(),
      () => signals.next(wait: pause),
    )
    @handle_output(output)
    if end is some(how) { return how }
    if signal is some(kind) { @handle_signal(kind, solver) }
    if @plan.step_time is some(allowance) and @step_time_left() <= 0s {
      @watcher.decide(:out_of_time(allowance))
    }

    if @watcher.decision is not none { @escalate(solver, is_hurried: signal == :int) }
    if @escalation.latest == :abandon { return :stuck }
  }
}

fn Supervisor.handle_signal(edit self, kind: unix.SignalKind, solver: Solver) {
  // A batch scheduler sends these to the job, as a warning that's meant for the solver.
  if kind is :usr1 | :usr2 { return @send(kind, solver) }
  @outcome.interruption = @outcome.interruption else kind
  @watcher.decide(:interrupted(kind))
}

fn idle() -> solver.Output {
  _ = tasks.sleep(forever)
  :nothing_yet
}

fn Supervisor.time_until_due(self) -> Duration {
  if @watcher.decision is none { @step_time_left() } else { @escalation.time_left(@now()) }
}

// A step that has settled may take as long as it likes to write its results.
fn Supervisor.step_time_left(self) -> Duration {
  allowance = @plan.step_time else return forever
  if @watcher.is_settled() { forever } else { allowance - (@now() - @step_started) }
}

fn Supervisor.handle_output(edit self, output: solver.Output) {
  match output {
    :chunk(bytes) => {
      step = @watcher.monitor.step
      @watcher.feed(bytes)
      if @watcher.monitor.step != step { @step_started = @now() }
      @pass_on(bytes)
    }
    :nothing_yet => {}
    :closed => @is_output_open = false
  }
}

// Hours of solving aren't thrown away because the log's disk is full, or its reader has gone.
fn Supervisor.pass_on(edit self, bytes: [u8]) {
  if @is_output_lost { return }
  io.write_stdout(bytes) catch e {
    @is_output_lost = true
    @outcome.problems.push("Some of the solver's output was lost: {e.unquoted()}")
  }
}

fn Supervisor.escalate(edit self, solver: Solver, is_hurried: Bool) {
  now = @now()
  waited = now - @escalation.latest_at
  action = @escalation.next(now, is_hurried) else return
  @outcome.taken.push(Taken { action, waited })
  match action {
    :ask_to_save => {
      @send(@plan.save_signal, solver)
      @send(:cont, solver)  // A suspended solver can't save.

      // Anything but a terminal may have a stalled reader, and a print would then stall this loop.
      if Terminal.is_terminal(:error) { io.print_error(saving_notice) }
    }
    :terminate => @send(:term, solver)
    :kill => @send(:kill, solver)
    :abandon => {}
  }
}

const saving_notice = "giveup: asked the solver to save and stop. Ctrl-C cuts the wait short."

fn Supervisor.send(edit self, kind: unix.SignalKind, solver: Solver) {
  solver.signal(kind) catch e {
    @outcome.problems.push("{signal_name(kind)} couldn't be sent: {e}")
  }
}

pub fn signal_name(kind: unix.SignalKind) -> Text { "SIG{kind.name.upper_ascii()}" }

// The stream closes with the solver's last process, unless that was stuck or gave the stream away.
fn Supervisor.read_the_rest(edit self, solver: Solver) {
  while @is_output_open {
    output = tasks.limit_waits(1s, () => solver.read())
    if output is :nothing_yet { break }
    @handle_output(output)
  }

  @watcher.finish()
}
