// Finds the processes that a program has started, by reading /proc.
import io
import unix

pub data Entry {
  pid: Pid,
  start_time: Int,  // tells it from a later process that has the same pid
  parent: Int,
  group: Int,
  blocked: SignalSet,
  caught: SignalSet,
}

// Process 1 is nobody's descendant.
pub type Pid = Int where it > 1

pub data SignalSet { bits: u64 = 0 }

fn SignalSet.has(self, kind: unix.SignalKind) -> Bool { (@bits >> (kind.number - 1)) & 1 == 1 }

// A process may block a signal in order to wait for it. But one that blocks even SIGSEGV is only
// holding them all off for a moment, as a shell does while it forks.
pub fn Entry.handles(self, kind: unix.SignalKind) -> Bool {
  @caught.has(kind) or (@blocked.has(kind) and not @blocked.has(:segv))
}

// Leaves out any process that ends meanwhile, or that the system hides, as a chroot may.
pub fn list() -> List<Entry> {
  if not io.exists("/proc") { return [] }
  var entries = List<Entry>()
  for name in io.list_names("/proc") {
    pid = Pid.of(name.to_int() else continue) else continue
    stat = io.read("/proc/{pid}/stat") catch _ { continue }
    if parse(pid, stat) is some(entry) { entries.push(entry) }
  }

  entries
}

// The fields are numbered as in proc(5). The second is a name in parentheses, which may hold
// anything.
fn parse(pid: Pid, stat: [u8]) -> Entry? {
  fields = (try stat.cut_last(')').1).words().list()
  if fields.size <= 34 - 3 { return none }
  Entry {
    pid,
    start_time: try fields[22 - 3].to_int(),
    parent: try fields[4 - 3].to_int(),
    group: try fields[5 - 3].to_int(),
    blocked: SignalSet { bits: try fields[32 - 3].to_u64() },
    caught: SignalSet { bits: try fields[34 - 3].to_u64() },
  }
}

pub fn descendants(entries: [Entry], ancestor: Int) -> List<Entry> {
  var children = entries.group_by(entry => entry.parent)
  var found = List<Entry>(), parents: List<Int> = [ancestor]
  while parents.pop() is some(parent) {
    for child in children.swap_remove(parent) else [] {
      parents.push(child.pid)
      found.push(child)
    }
  }

  found
}
