test "each action waits for the grace of the one before" {
  var escalation = Escalation(Graces { save: 60s, terminate: 5s })
  var taken = List<(Int, Action)>()
  for second in 100..180 {
    if escalation.next(Duration.from_seconds(second)) is some(action) {
      taken.push((second, action))
    }
  }

  expect taken == [(100, :ask_to_save), (160, :terminate), (165, :kill), (175, :abandon)]
}

test "a late look doesn't skip an action, or shorten the next grace" {
  var escalation = Escalation(Graces { save: 60s, terminate: 5s })
  expect escalation.next(0s) == :ask_to_save
  expect escalation.next(1h) == :terminate
  expect escalation.next(1h) is none and escalation.time_left(1h + 2s) == 3s
}

test "hurrying takes one action at a time, and never skips the save" {
  var escalation = Escalation(Graces { save: 60s, terminate: 5s })
  expect escalation.next(10s, is_hurried: true) == :ask_to_save
  expect escalation.next(10.9s, is_hurried: true) is none
  expect escalation.next(11s, is_hurried: true) == :terminate
  expect escalation.next(12s) is none
}
