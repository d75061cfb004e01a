import fake_net
import system { FakeDisk }

with Fs, Disk, FileInfo, FileControl = FakeDisk.new()
with fake_net, Process = unix.FakeProcess.new(), Exec = exec.FakeExec.new()

fn status_with(blocked: SignalSet, caught: SignalSet = SignalSet {}) -> Status {
  Status { pid: 2, parent: 1, start_time: 0, group: 0, blocked, caught }
}

test "a process handles the signals that it catches or blocks" {
  status = status_with(blocked: SignalSet { bits: 2048 }, caught: SignalSet { bits: 514 })
  expect unix.SignalKind.all.filter(kind => handles(status, kind)) == [:int, :usr1, :usr2]
}

test "a shell that's forking isn't waiting for a signal" {
  expect not handles(status_with(blocked: SignalSet { bits: 0x7ffb_feff }), :usr1)
}

test "if a thread's call is hidden, any wait for a signal counts" {
  (place, expected) = each(("do_sigtimedwait.isra.0", true), ("do_select", false), ("0", false))
  Fs.files["/proc/7/wchan"] = copy place.bytes
  expect is_waiting(7, :usr1) == expected
}

test "if the signals that a thread waits for can't be read, any wait for a signal counts" {
  (number, expected) = each((sigtimedwait_number(), true), (0, false))
  Fs.files["/proc/7/syscall"] = concat(["{number} 0x7ffecd8ee940 0x0 0x0 0x8\n"])
  Exec.register("dd", exec.Script { code: 1, runnable: each(true, false) })
  expect is_waiting(7, :usr1) == expected
}
