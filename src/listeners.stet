// Guesses whether a process is listening for a signal, or would only die of it. It reads /proc, and
// runs `dd` to read 8 bytes of the memory of a process that's in sigwait or the like.
import codec
import exec
import io
import tasks
import unix
import ./processes { Pid, SignalSet, Status, read_proc_file }

// Calls `handle` once for each candidate that's listening for the signal, as soon as that's seen.
pub fn for_each(candidates: [Status], kind: unix.SignalKind, handle: fn(Status)) {
  var unseen = copy candidates
  for look in 0..looks {
    if unseen.is_empty() { return }
    if look > 0 { _ = tasks.sleep(time_between_looks) }
    for process in replace(edit unseen, []) {
      if is_listening(process.pid, kind) { handle(process) } else { unseen.push(process) }
    }
  }
}

// One look can miss a process that's just going into a wait, or coming out of one.
const looks = 10
const time_between_looks = 10ms

// A process may block a signal in order to wait for it. But one that blocks even SIGSEGV is only
// holding them all off for a moment, as a shell does while it forks.
fn handles(status: Status, kind: unix.SignalKind) -> Bool {
  status.caught.has(kind) or (status.blocked.has(kind) and not status.blocked.has(:segv))
}

// Whether the process handles the signal or waits for it, as far as can be seen at this moment.
fn is_listening(pid: Pid, kind: unix.SignalKind) -> Bool {
  status = processes.find(pid) else return false
  if handles(status, kind) { return true }

  // A thread unblocks the signals that it's waiting for, and the status shows only the main one.
  if not status.blocked.has(kind) { return is_waiting(pid, kind) }
  numbers_in("/proc/{pid}/task").any(thread => is_waiting(thread, kind))
    or numbers_in("/proc/{pid}/fdinfo").any(fd => is_signalfd(pid, fd, kind))
}

// Whether the thread is in sigwait or the like, for this signal. If the system won't show which
// signals it's waiting for, any wait counts, since a lost save is worse than a lost helper.
fn is_waiting(thread: Int, kind: unix.SignalKind) -> Bool {
  call = read_proc_file(thread, "syscall")
    else return read_proc_file(thread, "wchan") is some(place) and place.contains("sigtimedwait")

  // The call's first argument is the address of those signals.
  [number, argument, ..] = call.words().list() else return false
  if number.to_int() != sigtimedwait_number() { return false }
  address = argument.strip_prefix("0x")?.parse_digits(16) else return false

  // The thread may leave its wait meanwhile, and put something else there.
  for _ in 0..2 {
    if read_awaited_signals(thread, address) is some(awaited) and not awaited.has(kind) {
      return false
    }
  }

  read_proc_file(thread, "syscall") == call
}

// 64-bit Arm has the number that all newer processors share.
fn sigtimedwait_number() -> Int {
  if Process.uname(:machine) is :ok("x86_64") { 128 } else { 137 }
}

// Reads the set at that address in the thread's memory. Stet can read a private file in /proc only
// from its start, so this takes another program.
fn read_awaited_signals(thread: Int, address: Int) -> SignalSet? {
  memory: Path = "/proc/{thread}/mem"
  command: Command = "dd if={exec.any_argument(memory)} bs=1 skip={address} count=8"
  :started(reader) = exec.start(command, exec.Start { output: :pipe }) else return none
  output = try Exec.stream(reader, :output)
  var bytes = List<u8>()
  tasks.limit_waits(1s, () => {
    while Net.read(output, edit bytes, 8) is :ok(_) {}
  })

  _ = take reader  // This kills it if it's stuck.
  SignalSet { bits: try bytes.le64(0) }
}

fn is_signalfd(pid: Pid, fd: Int, kind: unix.SignalKind) -> Bool {
  text = io.read("/proc/{pid}/fdinfo/{fd}") catch _ { return false }
  mask = text.cut_bytes("sigmask:").1?.words().first() else return false
  bits = codec.from_hex(mask)?.be64(0) else return false
  SignalSet { bits }.has(kind)
}

// Finds none for a process that has ended, or that the system hides.
fn numbers_in(folder: Path) -> List<Int> {
  names = io.list_names(folder) catch _ { return [] }
  names.filter_map(name => name.to_int())
}
