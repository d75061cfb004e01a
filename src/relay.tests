test "output is handed over in order, and isn't drained until it's written" {
  var backlog = Backlog()
  backlog.add("one ")
  backlog.add("two")
  expect backlog.next() == some(copy "one two".bytes) and backlog.next() is none
  expect backlog.loss() == "its reader stalled"
  backlog.finish_write(none)
  expect backlog.is_drained() and backlog.loss() is none
}

test "the backlog is bounded, and leaves no gap in what it does write" {
  var backlog = Backlog()
  backlog.add(List.filled(max_bytes - 1, u8(0)))
  expect backlog.is_crowded()
  backlog.add("too much")
  backlog.add("x")
  expect backlog.next()?.size == max_bytes - 1
    and backlog.loss() == "its reader fell too far behind"
}

test "after a failed write, the solver is never made to wait" {
  var backlog = Backlog()
  backlog.add(List.filled(crowded_bytes, u8(0)))
  backlog.finish_write("full")
  backlog.add(List.filled(crowded_bytes, u8(0)))
  expect backlog.is_drained() and backlog.loss() == "full"
}
