test "reads a process's status, whatever its name" {
  name = each("python3", "a) S 1 (b", "")
  stat =
    "2494 ({name}) S 2493 2490 1451 0 -1 4194304 913 0 0 0 1 0 0 0 20 0 1 0 81234 14336000 2208 "
      + "18446744073709551615 4321280 7148169 140725 0 0 0 2048 16781312 514 1 0 0 17 3 0 0 0 0 0\n"
  status = parse(2494, stat) else panic("it's well formed")
  expect (status.start_time, status.parent, status.group) == (81234, 2493, 2490)
  expect unix.SignalKind.all.filter(kind => status.caught.has(kind)) == [:int, :usr1]
  expect unix.SignalKind.all.filter(kind => status.blocked.has(kind)) == [:usr2]
  expect parse(2494, stat[..60]) is none
}

fn plain(pid: Pid, parent: Int) -> Status {
  Status { pid, parent, start_time: 0, group: 0, blocked: SignalSet {}, caught: SignalSet {} }
}

test "finds descendants at any depth and in any order, and nobody else" {
  statuses =
    [(3, 9), (5, 1), (6, 5), (7, 1), (8, 7), (9, 6)].map(((pid, parent)) => plain(pid, parent))
  expect descendants(statuses, 5).map(status => Int(status.pid)) == [6, 9, 3]
}
