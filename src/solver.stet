// The solver's processes, and the stream that they print to.
import exec
import net
import system
import tasks
import unix
import ./listeners
import ./processes { Status }

// Dropping it kills the solver, and all that the solver started.
pub type Solver { child: exec.Child, output: net.ConnId }

pub data CannotStart { reason: LogLine }

// `stuck` means that it was never seen to end.
pub type End = exited(Int) | killed(Int) | stuck

pub fn Solver.start(program: Setting, arguments: [Text]) -> Solver {
  terminal = open_terminal()
  options = exec.Start {
    // It runs outside the foreground group, where reading our terminal would suspend it.
    input: if Terminal.is_terminal(:input) { :discard } else { :inherit },
    output: if terminal is some((_, theirs)) { :conn(theirs) } else { :pipe },
    error: :same_as_output,
    // A launcher script dies of the save signal at once, while the solver below it is still saving.
    // So the run lasts until its last process has ended, and only our own actions cut that short.
    group: :tree(forever),
    passes_inherited_fds: true,
  }

  started = exec.start(exec.any_program(program, arguments), options)
  if terminal is some((_, theirs)) { Net.close(theirs) }
  match take started {
    :started(child) => {
      output = terminal?.0 else Exec.stream(child, :output) else panic("the output is a pipe")
      Solver { child, output }
    }
    :not_runnable => fail CannotStart { reason: "it isn't a program" }
    :failed(e) => fail CannotStart { reason: "{e}" }
  }
}

// Returns our end and the solver's end of a pseudo-terminal, or none if the system has none to
// give. On a pipe, most solvers hold their output back until they have several kilobytes of it.
//
// It isn't opened by `output: :terminal`, which would make it the solver's controlling terminal.
// The system would then send the solver SIGHUP when its launcher died, in the middle of a save.
fn open_terminal() -> (net.ConnId, net.ConnId)? {
  :ok(ours, theirs) = Exec.open_terminal(24, 80) else return none
  :ok(usual) = Exec.modes(theirs) else return none
  var modes = copy usual
  modes.set([:opost], false)  // This keeps the output's bytes as they are.
  :done = Exec.set_modes(theirs, modes) else return none
  (ours.into_id(), theirs.into_id())
}

pub type Output = chunk(List<u8>) | nothing_yet | closed

// Waits for some output. A cancel or a time limit loses none.
pub fn Solver.read(self) -> Output {
  var bytes = List<u8>()
  match Net.read(@output, edit bytes, 1 << 16) {
    :ok(_) => :chunk(bytes)
    :timed_out | :canceled => :nothing_yet
    :closed | :malformed => :closed
  }
}

// Waits until all of the solver's processes have ended, or returns none at a cancel or a time
// limit.
pub fn Solver.wait(self) -> End? {
  match exec.wait_for_end(@child) {
    :exited(code) => :exited(code)
    :killed(number) => :killed(number)
    :timed_out => none
    :gone => panic("the solver's end was already collected")
  }
}

// Signals the command's process group, and those of its processes that have left the group, as a
// solver under `timeout` has.
pub fn Solver.signal(self, kind: unix.SignalKind) {
  claim Exec.signal(group: true) called
  claim before Exec.signal(_, sent, _) { sent == kind }
  claim before ProcessControl.signal_exact(_, _, sent) { sent == kind }

  if Exec.signal(@child, kind, true) is :failed(e) { fail e }
  if not reaches_whole_tree(kind) { signal_strays(@strays(), kind) }
}

// `Exec.signal` sends these to every process of the run, whether or not it's listening.
fn reaches_whole_tree(kind: unix.SignalKind) -> Bool { kind is :int | :term | :hup | :quit | :kill }

// Returns the run's processes that have left the command's group.
fn Solver.strays(self) -> List<Status> {
  ours = processes.descendants(processes.list(), Process.pid())
  pid = Exec.pid(@child)
  command = ours.first_where(process => process.pid == pid) else return []

  // The command's parent is the process that tracks the tree, and that adopts its orphans.
  processes.descendants(ours, command.parent).filter(process => process.group != pid)
}

// A stray is spared a mere request that it would die of. No process dies of SIGCONT.
fn signal_strays(strays: [Status], kind: unix.SignalKind) {
  // After a failure, the others still have to get the signal.
  var failure: system.FsError? = none
  if kind is :cont {
    for stray in strays { failure = signal_one(stray, kind) else failure }
  } else {
    listeners.for_each(strays, kind, stray => { failure = signal_one(stray, kind) else failure })
  }

  if failure is some(e) { fail e }
}

// Returns why the signal couldn't be sent, unless that's only because the process has ended.
fn signal_one(process: Status, kind: unix.SignalKind) -> system.FsError? {
  :failed(e) = ProcessControl.signal_exact(process.pid, process.start_time, kind) else return none
  if e is :missing { none } else { e }
}
