// Finds the processes that a program has started, and which signals they listen for, by reading
// /proc.
import codec
import exec
import io
import tasks
import unix

pub data Entry {
  pid: Pid,
  start_time: Int,  // tells it from a later process that has the same pid
  parent: Int,
  group: Int,
  blocked: SignalSet,
  caught: SignalSet,
}

// Process 1 is nobody's descendant.
pub type Pid = Int where it > 1

pub data SignalSet { bits: u64 = 0 }

fn SignalSet.has(self, kind: unix.SignalKind) -> Bool { (@bits >> (kind.number - 1)) & 1 == 1 }

// A process may block a signal in order to wait for it. But one that blocks even SIGSEGV is only
// holding them all off for a moment, as a shell does while it forks.
fn Entry.handles(self, kind: unix.SignalKind) -> Bool {
  @caught.has(kind) or (@blocked.has(kind) and not @blocked.has(:segv))
}

// Whether the process handles the signal or waits for it, as far as can be seen at this moment.
pub fn is_listening(pid: Pid, kind: unix.SignalKind) -> Bool {
  entry = find(pid) else return false
  if entry.handles(kind) { return true }

  // A thread unblocks the signals that it's waiting for, and the entry shows only the main one.
  if not entry.blocked.has(kind) { return is_waiting(pid, kind) }
  numbers_in("/proc/{pid}/task").any(thread => is_waiting(thread, kind))
    or numbers_in("/proc/{pid}/fdinfo").any(fd => is_signalfd(pid, fd, kind))
}

// Whether the thread is in sigwait or the like, for this signal. If the system won't show which
// signals it's waiting for, any wait counts, since a lost save is worse than a lost helper.
fn is_waiting(thread: Int, kind: unix.SignalKind) -> Bool {
  call = details(thread, "syscall")
    else return details(thread, "wchan") is some(place) and place.contains("sigtimedwait")

  // The call's first argument is the address of those signals.
  [number, argument, ..] = call.words().list() else return false
  if number.to_int() != sigtimedwait_number() { return false }
  address = argument.strip_prefix("0x")?.parse_digits(16) else return false

  // The thread may leave its wait meanwhile, and put something else there.
  for _ in 0..2 {
    if set_at(thread, address) is some(awaited) and not awaited.has(kind) { return false }
  }

  details(thread, "syscall") == call
}

// 64-bit Arm has the number that all newer processors share.
fn sigtimedwait_number() -> Int {
  if Process.uname(:machine) is :ok("x86_64") { 128 } else { 137 }
}

// Stet can read a private file in /proc only from its start, so this takes another program.
fn set_at(thread: Int, address: Int) -> SignalSet? {
  memory: Path = "/proc/{thread}/mem"
  command: Command = "dd if={exec.any_argument(memory)} bs=1 skip={address} count=8"
  :started(reader) = exec.start(command, exec.Start { output: :pipe }) else return none
  output = try Exec.stream(reader, :output)
  var bytes = List<u8>()
  tasks.limit_waits(1s, () => {
    while Net.read(output, edit bytes, 8) is :ok(_) {}
  })

  _ = take reader  // This kills it if it's stuck.
  SignalSet { bits: try bytes.le64(0) }
}

fn is_signalfd(pid: Pid, fd: Int, kind: unix.SignalKind) -> Bool {
  text = io.read("/proc/{pid}/fdinfo/{fd}") catch _ { return false }
  mask = text.cut_bytes("sigmask:").1?.words().first() else return false
  bits = codec.from_hex(mask)?.be64(0) else return false
  SignalSet { bits }.has(kind)
}

// These find nothing of a process that has ended, or that the system hides.
fn details(thread: Int, name: Str) -> List<u8>? {
  io.read("/proc/{thread}/{name}") catch _ { return none }
}

fn numbers_in(folder: Path) -> List<Int> {
  names = io.list_names(folder) catch _ { return [] }
  names.filter_map(name => name.to_int())
}

// Leaves out any process that ends meanwhile, or that the system hides, as a chroot may.
pub fn list() -> List<Entry> {
  if not io.exists("/proc") { return [] }
  var entries = List<Entry>()
  for name in io.list_names("/proc") {
    pid = Pid.of(name.to_int() else continue) else continue
    if find(pid) is some(entry) { entries.push(entry) }
  }

  entries
}

fn find(pid: Pid) -> Entry? { parse(pid, try details(pid, "stat")) }

// The fields are numbered as in proc(5). The second is a name in parentheses, which may hold
// anything.
fn parse(pid: Pid, stat: [u8]) -> Entry? {
  fields = (try stat.cut_last(')').1).words().list()
  if fields.size <= 34 - 3 { return none }
  Entry {
    pid,
    start_time: try fields[22 - 3].to_int(),
    parent: try fields[4 - 3].to_int(),
    group: try fields[5 - 3].to_int(),
    blocked: SignalSet { bits: try fields[32 - 3].to_u64() },
    caught: SignalSet { bits: try fields[34 - 3].to_u64() },
  }
}

pub fn descendants(entries: [Entry], ancestor: Int) -> List<Entry> {
  var children = entries.group_by(entry => entry.parent)
  var found = List<Entry>(), parents: List<Int> = [ancestor]
  while parents.pop() is some(parent) {
    for child in children.swap_remove(parent) else [] {
      parents.push(child.pid)
      found.push(child)
    }
  }

  found
}
