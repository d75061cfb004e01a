// The solver's processes, and the stream that they print to.
import exec
import net
import system
import tasks
import unix
import ./listeners
import ./processes { Status }

// Dropping it kills the solver, and all that the solver started.
pub type Solver { child: exec.Child, output: net.ConnId }

pub data CannotStart { reason: LogLine }

// `stuck` means that it was never seen to end.
pub type End = exited(Int) | killed(Int) | stuck

pub fn Solver.start(program: Setting, arguments: [Text]) -> Solver {
  terminal = open_terminal()
  options = exec.Start {
    // It runs outside the foreground group, where reading our terminal would suspend it.
    input: if Terminal.is_terminal(:input) { :discard } else { :inherit },
    output: if terminal is some((_, theirs)) { :conn(theirs) } else { :pipe },
    error: :same_as_output,
    // A launcher script dies of the save signal at once, while the solver below it is still saving.
    // So the run lasts until its last process has ended, and only our own actions cut that short.
    group: :tree(forever),
    passes_inherited_fds: true,
  }

  started = exec.start(exec.any_program(program, arguments), options)
  if terminal is some((_, theirs)) { Net.close(theirs) }
  match take started {
    :started(child) => {
      output = terminal?.0 else Exec.stream(child, :output) else panic("the output is a pipe")
      Solver { child, output }
    }
    :not_runnable => fail CannotStart { reason: "it isn't a program" }
    :failed(e) => fail CannotStart { reason: "{e}" }
  }
}

// Returns our end and the solver's end of a pseudo-terminal, or none if the system has none to
// give. On a pipe, most solvers hold their output back until they have several kilobytes of it.
//
// It isn't opened by `output: :terminal`, which would make it the solver's controlling terminal.
// The system would then send the solver SIGHUP when its launcher died, in the middle of a save.
fn open_terminal() -> (net.ConnId, net.ConnId)? {
  :ok(ours, theirs) = Exec.open_terminal(24, 80) else return none
  :ok(usual) = Exec.modes(theirs) else return none
  var modes = copy usual
  modes.set([:opost], false)  // This keeps the output's bytes as they are.
  :done = Exec.set_modes(theirs, modes) else return none
  (ours.into_id(), theirs.into_id())
}

pub type Output = chunk(List<u8>) | nothing_yet | closed

// Waits for some output. A cancel or a time limit loses none.
pub fn Solver.read(self) -> Output {
  var bytes = List<u8>()
  match Net.read(@output, edit bytes, 1 << 16) {
    :ok(_) => :chunk(bytes)
    :timed_out | :canceled => :nothing_yet
    :closed | :malformed => :closed
  }
}

// Waits until all of the solver's processes have ended, or returns none at a cancel or a time
// limit.
pub fn Solver.wait(self) -> End? {
  match exec.wait_for_end(@child) {
    :exited(code) => :exited(code)
    :killed(number) => :killed(number)
    :timed_out => none
    :gone => panic("the solver's end was already collected")
  }
}

// Signals the command's process group, and those of its processes that have left the group, as a
// solver under `timeout` has. One that has left is spared a mere request that it would die of.
pub fn Solver.signal(self, kind: unix.SignalKind) {
  claim Exec.signal(group: true) called
  claim before Exec.signal(_, sent, _) { sent == kind }
  claim before ProcessControl.signal_exact(_, _, sent) { sent == kind }

  if Exec.signal(@child, kind, true) is :failed(e) { fail e }

  // These have reached the whole tree already.
  if kind is :int | :term | :hup | :quit | :kill { return }
  var unsignaled = @strays()
  var failure: system.FsError? = none
  for look in 0..looks {
    if unsignaled.is_empty() { break }
    if look > 0 { _ = tasks.sleep(time_between_looks) }
    for stray in replace(edit unsignaled, []) {
      if kind is not :cont and not listeners.is_listening(stray.pid, kind) {
        unsignaled.push(stray)
      } else if ProcessControl.signal_exact(stray.pid, stray.start_time, kind) is :failed(e)
          and e is not :missing {
        failure = e  // The others still have to get it.
      }
    }
  }

  if failure is some(e) { fail e }
}

// One look can miss a process that's just going into a wait, or coming out of one.
const looks = 10
const time_between_looks = 10ms

// The command's parent is the process that tracks the tree, and that adopts its orphans.
fn Solver.strays(self) -> List<Status> {
  statuses = processes.descendants(processes.list(), Process.pid())
  pid = Exec.pid(@child)
  command = statuses.first_where(status => status.pid == pid) else return []
  processes.descendants(statuses, command.parent).filter(status => status.group != pid)
}
