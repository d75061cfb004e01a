// Finds the processes that a program has started, by reading /proc.
import io
import unix

// What /proc/PID/stat says of a process.
pub data Status {
  pid: Pid,
  start_time: Int,  // tells it from a later process that has the same pid
  parent: Int,
  group: Int,
  blocked: SignalSet,
  caught: SignalSet,
}

// Process 1 is nobody's descendant.
pub type Pid = Int where it > 1

pub data SignalSet { bits: u64 = 0 }

pub fn SignalSet.has(self, kind: unix.SignalKind) -> Bool { (@bits >> (kind.number - 1)) & 1 == 1 }

// Reads a file in /proc for a process or a thread, unless that has ended or the system hides it.
pub fn read_proc_file(thread: Int, name: Str) -> List<u8>? {
  io.read("/proc/{thread}/{name}") catch _ { return none }
}

// Leaves out any process that ends meanwhile, or that the system hides, as a chroot may.
pub fn list() -> List<Status> {
  if not io.exists("/proc") { return [] }
  var statuses = List<Status>()
  for name in io.list_names("/proc") {
    pid = Pid.of(name.to_int() else continue) else continue
    if find(pid) is some(status) { statuses.push(status) }
  }

  statuses
}

pub fn find(pid: Pid) -> Status? { parse(pid, try read_proc_file(pid, "stat")) }

// The fields are numbered as in proc(5). The second is a name in parentheses, which may hold
// anything.
fn parse(pid: Pid, stat: [u8]) -> Status? {
  fields = (try stat.cut_last(')').1).words().list()
  if fields.size <= 34 - 3 { return none }
  Status {
    pid,
    start_time: try fields[22 - 3].to_int(),
    parent: try fields[4 - 3].to_int(),
    group: try fields[5 - 3].to_int(),
    blocked: SignalSet { bits: try fields[32 - 3].to_u64() },
    caught: SignalSet { bits: try fields[34 - 3].to_u64() },
  }
}

pub fn descendants(statuses: [Status], ancestor: Int) -> List<Status> {
  var children = statuses.group_by(status => status.parent)
  var found = List<Status>(), parents: List<Int> = [ancestor]
  while parents.pop() is some(parent) {
    for child in children.swap_remove(parent) else [] {
      parents.push(child.pid)
      found.push(child)
    }
  }

  found
}
