// It follows two required residuals and an optional one, whose targets are all 1.
fn monitor_with(allowance: Size) -> Monitor {
  residuals: List<Residual> = [
    Residual { name: "a", target: 1.0 },
    Residual { name: "b", target: 1.0 },
    Residual { name: "optional", target: 1.0, is_required: false },
  ]

  Monitor(Rules { residuals, allowance })
}

fn Monitor.see(edit self, a: Figure, b: Figure, optional: Figure = :missing) {
  @apply(:iteration(Iteration { number: @attempt.used + 1, figures: [a, b, optional] }))
}

const met: Figure = :value(1.0)
const unmet: Figure = :value(1.001)

test "targets that are met in different iterations don't settle a step" {
  var monitor = monitor_with(allowance: 50)
  other = each(unmet, Figure.missing, Figure.unreadable, Figure.not_finite)
  monitor.see(met, other)
  monitor.see(other, met)
  expect monitor.last_settled() is none
  monitor.see(met, met, optional: other)
  expect monitor.last_settled() == :unnumbered
}

test "the last step that settled is remembered past those that didn't" {
  var monitor = monitor_with(allowance: 50)
  for (step, figure) in [(1, met), (2, unmet), (3, met), (4, unmet)] {
    monitor.apply(:new_step(step))
    monitor.see(figure, figure)
  }

  monitor.apply(:new_step(5))
  expect monitor.last_settled() == :numbered(3) and monitor.abandoned_steps == 2
}

test "a step that leaves its targets again, or is tried again, is no longer settled" {
  var monitor = monitor_with(allowance: 50)
  monitor.see(met, met)
  if each(true, false) { monitor.see(met, unmet) } else { monitor.apply(:new_attempt) }
  expect monitor.last_settled() is none
}

test "a step may settle in the last iteration of its allowance" {
  var monitor = monitor_with(allowance: 5)
  for _ in 0..4 { monitor.see(unmet, :missing) }
  expect monitor.verdict() is none
  settles = each(true, false)
  monitor.see(met, if settles { met } else { :missing })
  expect monitor.verdict() == if settles { none } else { some(Verdict.allowance_used) }
}

test "each step and each attempt has its own allowance" {
  var monitor = monitor_with(allowance: 5)
  for _ in 0..4 { monitor.see(unmet, unmet) }
  monitor.apply(each(Event.new_step(2), Event.new_attempt))
  for _ in 0..4 { monitor.see(unmet, unmet) }
  expect monitor.verdict() is none
}
