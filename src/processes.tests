import fake_net
import system { FakeDisk }

test "reads a process's entry, whatever its name" {
  name = each("python3", "a) S 1 (b", "")
  stat =
    "2494 ({name}) S 2493 2490 1451 0 -1 4194304 913 0 0 0 1 0 0 0 20 0 1 0 81234 14336000 2208 "
      + "18446744073709551615 4321280 7148169 140725 0 0 0 2048 16781312 514 1 0 0 17 3 0 0 0 0 0\n"
  entry = parse(2494, stat) else panic("it's well formed")
  expect (entry.start_time, entry.parent, entry.group) == (81234, 2493, 2490)
  expect unix.SignalKind.all.filter(kind => entry.handles(kind)) == [:int, :usr1, :usr2]
  expect parse(2494, stat[..60]) is none
}

fn plain(pid: Pid, parent: Int) -> Entry {
  Entry { pid, parent, start_time: 0, group: 0, blocked: SignalSet {}, caught: SignalSet {} }
}

test "a shell that's forking isn't waiting for a signal" {
  shell = Entry { ..plain(2, 1), blocked: SignalSet { bits: 0x7ffb_feff } }
  expect not shell.handles(:usr1)
}

test "finds descendants at any depth and in any order, and nobody else" {
  entries =
    [(3, 9), (5, 1), (6, 5), (7, 1), (8, 7), (9, 6)].map(((pid, parent)) => plain(pid, parent))
  expect descendants(entries, 5).map(entry => Int(entry.pid)) == [6, 9, 3]
}

with Fs, Disk, FileInfo, FileControl = FakeDisk.new()
with fake_net, Process = unix.FakeProcess.new(), Exec = exec.FakeExec.new()

test "if a thread's call is hidden, any wait for a signal counts" {
  (place, expected) = each(("do_sigtimedwait.isra.0", true), ("do_select", false), ("0", false))
  Fs.files["/proc/7/wchan"] = copy place.bytes
  expect is_waiting(7, :usr1) == expected
}

test "if the signals that a thread waits for can't be read, any wait for a signal counts" {
  (number, expected) = each((sigtimedwait_number(), true), (0, false))
  Fs.files["/proc/7/syscall"] = concat(["{number} 0x7ffecd8ee940 0x0 0x0 0x8\n"])
  Exec.register("dd", exec.Script { code: 1, runnable: each(true, false) })
  expect is_waiting(7, :usr1) == expected
}
