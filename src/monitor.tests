import math
import random

// It follows two required residuals and an optional one, whose targets are all 1.
fn monitor_with(allowance: Size, for_retries: Size = 20, ceiling: Magnitude? = none) -> Monitor {
  residuals: List<Residual> = [
    Residual { name: "a", target: 1.0, ceiling },
    Residual { name: "b", target: 1.0, ceiling },
    Residual { name: "optional", target: 1.0, is_required: false, ceiling },
  ]

  overall_allowance = allowance + for_retries
  Monitor(Rules { residuals, allowance, opening: 3, window: 8, overall_allowance })
}

fn Monitor.see(edit self, a: Figure, b: Figure, optional: Figure = :missing) {
  require @rules.residuals.size == 3

  @apply(:iteration(Iteration { number: @attempt.used + 1, figures: [a, b, optional] }))
}

const met: Figure = :value(1.0)
const unmet: Figure = :value(1.001)

test "targets that are met in different iterations don't settle a step" {
  var monitor = monitor_with(allowance: 50)
  other = each(unmet, Figure.missing, Figure.unreadable, Figure.not_finite)
  monitor.see(met, other)
  monitor.see(other, met)
  expect monitor.last_settled() is none
  monitor.see(met, met, optional: other)
  expect monitor.last_settled() == :unnumbered
}

test "the last step that settled is remembered past those that didn't" {
  var monitor = monitor_with(allowance: 50)
  for (step, figure) in [(1, met), (2, unmet), (3, met), (4, unmet)] {
    monitor.apply(:new_step(:number(step)))
    monitor.see(figure, figure)
  }

  monitor.apply(:new_step(:number(5)))
  expect monitor.last_settled() == :numbered(3) and monitor.other_unsettled_steps() == 2
}

test "a step that leaves its targets again, or is tried again, is no longer settled" {
  var monitor = monitor_with(allowance: 50)
  monitor.see(met, met)
  if each(true, false) { monitor.see(met, unmet) } else { monitor.apply(:new_attempt) }
  expect monitor.last_settled() is none
}

test "a step may settle in the last iteration of its allowance" {
  var monitor = monitor_with(allowance: 5)
  for _ in 0..4 { monitor.see(unmet, :missing) }
  expect monitor.verdict() is none
  settles = each(true, false)
  monitor.see(met, if settles { met } else { :missing })
  expect monitor.verdict() == if settles { none } else { some(Verdict.allowance_used) }
}

test "each step and each attempt has its own allowance" {
  var monitor = monitor_with(allowance: 5)
  for _ in 0..4 { monitor.see(unmet, unmet) }
  monitor.apply(each(Event.new_step(:number(2)), Event.new_attempt))
  for _ in 0..4 { monitor.see(unmet, unmet) }
  expect monitor.verdict() is none
}

test "the overall allowance stops even a retry that's on course" {
  var monitor = monitor_with(allowance: 50, for_retries: 200)
  for _ in 0..201 { monitor.see(:missing, :missing) }
  monitor.apply(:new_attempt)
  expect monitor.follow(n => 5.0 - 0.1 * n) == (49, :overall_allowance_used)
}

// Gives residual a the height, in decades above its target, that `height` returns for iterations 1,
// 2 and so on. Returns the first verdict and its iteration, or none if the step settles first.
fn Monitor.follow(edit self, height: fn(F64) -> F64) -> (Size, Verdict)? {
  require @rules.residuals.size == 3

  while not @attempt.is_settled {
    next = figure_at(height(F64(@attempt.used + 1)))
    is_doomed = @is_doomed_by([next, :missing, :missing])
    @see(next, met)
    expect is_doomed == (@verdict() is not none)
    if @verdict() is some(verdict) { return (@attempt.used, verdict) }
  }

  none
}

fn figure_at(height: F64) -> Figure {
  :value(figure.Magnitude.of(10.0.pow(height)) else return :not_finite)
}

fn stop_of(height: fn(F64) -> F64) -> (Size, trend.Shape)? {
  var monitor = monitor_with(allowance: 50)
  (at, verdict) = try monitor.follow(height)
  :residual("a", :trend(found)) = verdict else panic("a's trend was expected to decide")
  (at, found.shape)
}

test "a surge is stopped once the window is full, and the rest after a second window" {
  expect stop_of(n => 2.0 + 0.3 * n) == (11, :surging)
  expect stop_of(n => 2.0 + 0.02 * n) == (18, :growing)
  expect stop_of(_ => 2.0) == (18, :plateau)
  expect stop_of(n => 6.0 - 0.02 * n) == (18, :falling)
}

test "a plateau that breaks at the last moment is left alone" {
  expect stop_of(n => if n < 18.0 { 2.0 } else { 0.5 * (19.0 - n) }) is none
}

test "a third overflow in a row stops the run" {
  var monitor = monitor_with(allowance: 50)
  overflow_at = [1.0, 2.0, 3.0, 4.0, 5.0, 7.0, 8.0, 9.0]
  expect monitor.follow(n => if overflow_at.has(n) { 999.0 } else { 2.0 })
    == (9, :residual("a", :not_finite(7)))
}

test "only a surge counts against an optional residual" {
  var monitor = monitor_with(allowance: 50)
  stuck = each(unmet, Figure.not_finite)
  for _ in 0..30 { monitor.see(:missing, met, optional: stuck) }
  expect monitor.verdict() is none and not monitor.is_doomed_by([:unreadable, :missing, stuck])
  for height in 1..=8 { monitor.see(:missing, met, optional: figure_at(F64(height))) }
  expect monitor.verdict()
    is some(:residual("optional", :trend(trend.Trend { shape: :surging, .. })))
}

test "lost figures don't make a stuck residual look as if it's falling" {
  var monitor = monitor_with(allowance: 50)
  lost = each(Figure.missing, Figure.unreadable)
  for _ in 0..17 {
    monitor.see(figure_at(2.0), met)
    monitor.see(lost, met)
  }

  expect monitor.verdict() is some(:residual("a", :trend(trend.Trend { shape: :plateau, .. })))
}

test "nothing before the end of a step's opening counts against it" (
  earlier: List<Figure>,
  opening: [Figure; 3],
) {
  var monitor = monitor_with(allowance: 50, for_retries: earlier.size)
  for figure in earlier { monitor.see(figure, figure, figure) }
  monitor.apply(each(Event.new_step(:number(2)), Event.new_attempt))
  for figure in opening {
    monitor.see(figure, unmet, figure)
    expect monitor.verdict() is none
  }

  expect monitor.follow(n => 5.0 - 0.1 * n) is none
}

type Iterations = Int where 4 <= it <= 50
type Decades = Int where 1 <= it <= 30

test "a steady fall that arrives within the allowance is left alone" (
  needed: Iterations,
  start: Decades,
) {
  expect stop_of(n => F64(start) * (1.0 - n / F64(needed))) is none
}

test "a fall that jumps once on the way is left alone" (jump_at: Iterations, jump: Decades) {
  // After the jump it falls as fast as it has to.
  before = F64(jump_at)
  expect stop_of(n => if n < before {
    5.0 - 0.1 * n
  } else {
    (5.0 + F64(jump)) * (50.0 - n) / (51.0 - before)
  }) is none
}

test "a noisy fall that arrives within the allowance is left alone" (seed: u64) {
  var rng = random.new(seed)
  expect stop_of(n => 4.0 - 0.1 * n + 0.6 * (rng.float() - 0.5)) is none
}

test "Newton's method, which starts slowly and doubles its pace, is left alone" {
  delay = F64(each(1..=20))
  expect stop_of(n => 12.0 - 2.0.pow(n - delay)) is none
}

fn wave(n: F64, period: Int) -> F64 { (math.tau * n / F64(period) + 1.0).sin() }

test "a swing that goes nowhere is stopped" {
  period = each(2..=12)
  expect stop_of(n => 3.0 + 0.5 * wave(n, period)) is some((at, :swinging(swing)))
    and swing.period == period
    and at <= 3 + max(8, 3 * period) + 7
}

test "a swing that drifts down in time is left alone" {
  (period, size) = (each(2..=12), each(0.1, 0.5, 1.0))
  expect stop_of(n => 5.0 - 0.13 * n + size * wave(n, period)) is none
}

test "residuals that take turns at their targets run to the allowance, and never settle" {
  var monitor = monitor_with(allowance: 50)
  for n in 1..=50 {
    expect monitor.verdict() is none
    if n % 2 == 0 { monitor.see(met, figure_at(1.0)) } else { monitor.see(figure_at(1.0), met) }
  }

  expect monitor.verdict() == :allowance_used and monitor.last_settled() is none
}

test "a jump from the targets gets a new opening and allowance, even with no label" {
  var monitor = monitor_with(allowance: 50)
  for _ in 0..3 {
    expect monitor.follow(n => 4.0 - 0.1 * n) is none
    monitor.see(figure_at(9.0), met)
    expect monitor.attempt.used == 1 and monitor.verdict() is none
  }
}

const kinds: List<Figure> = [:missing, :unreadable, :not_finite, met, :value(1e11)]

// Whether every way to fill in the required figures that are missing would bring a verdict.
fn Monitor.is_sure_to_stop(self, a: Figure, b: Figure, optional: Figure = :missing) -> Bool {
  require @rules.residuals.size == 3

  for final_a in if a is :missing { kinds } else { [a] } {
    for final_b in if b is :missing { kinds } else { [b] } {
      var finished = copy self
      finished.see(final_a, final_b, optional)
      if finished.verdict() is none { return false }
    }
  }

  true
}

test "an unfinished iteration dooms a run exactly when any ending would bring a verdict" {
  var monitor = monitor_with(allowance: each(11, 50))
  for n in 1..=each(2, 9, 10) {
    monitor.see(figure_at(F64(n)), if n > 8 { :not_finite } else { :missing })
  }

  (a, b) = (each(kinds), each(kinds))
  expect monitor.is_doomed_by([a, b, :missing]) == monitor.is_sure_to_stop(a, b)
}

test "a ceiling dooms an unfinished iteration exactly when any ending would bring a verdict" {
  var monitor = monitor_with(allowance: 50, ceiling: 100.0)
  earlier = each(met, unmet, Figure.value(1e11))
  for _ in 0..each(2, 3) { monitor.see(earlier, earlier, earlier) }
  (a, b, optional) = (each(kinds), each(kinds), each(kinds))
  expect monitor.is_doomed_by([a, b, optional]) == monitor.is_sure_to_stop(a, b, optional)
}

test "a long attempt keeps its latest iterations for the report" {
  var monitor = monitor_with(allowance: 2 * kept_iterations)
  for _ in 0..=kept_iterations { monitor.see(:missing, :missing) }
  recent = monitor.recent
  expect recent.size == kept_iterations and recent.last()?.number == kept_iterations + 1
}

// Each residual's ceiling is 100. Its opening is over, and in it every figure was `unmet`.
fn past_opening(allowance: Size = 50, for_retries: Size = 20) -> Monitor {
  var monitor = monitor_with(allowance, for_retries, ceiling: 100.0)
  for _ in 0..3 { monitor.see(unmet, unmet, unmet) }
  monitor
}

const absurd: Figure = :value(1e9)

test "one rise above a ceiling is enough, and the leftmost is reported" {
  (a, b, name) = each((absurd, absurd, "a"), (unmet, absurd, "b"), (unmet, met, "optional"))
  var monitor = past_opening()
  monitor.see(a, b, optional: absurd)
  expect monitor.verdict() == :above_ceiling(name, Breach { ceiling: 100.0, since: 3 })
}

test "no single rise stops a residual that has no ceiling" {
  var monitor = monitor_with(allowance: 50)
  for _ in 0..3 { monitor.see(unmet, unmet) }
  monitor.see(:value(1e300), unmet)
  expect monitor.verdict() is none
}

test "a ceiling doesn't stop a settled step" {
  var monitor = past_opening()
  monitor.see(met, met, optional: absurd)
  expect monitor.verdict() is none and monitor.attempt.is_settled
}

test "a ceiling is reported in place of any other reason" {
  var monitor = past_opening(allowance: 6, for_retries: 0)
  for _ in 0..2 { monitor.see(:not_finite, unmet) }
  monitor.see(:not_finite, unmet, optional: absurd)
  expect monitor.verdict() is some(:above_ceiling("optional", _))
}

fn Monitor.start_over(edit self) {
  require @rules.residuals.size == 3

  match each("step", "retry", "settled") {
    "step" => @apply(:new_step(:number(2)))
    "retry" => @apply(:new_attempt)
    else => @see(met, met)
  }
}

test "a jump above a ceiling is left alone in an opening, and afterward until it rises again" {
  var monitor = past_opening()
  monitor.start_over()
  for height in [7.0, 8.0, 9.0, 9.0, 8.0] {
    monitor.see(figure_at(height), met)
    expect monitor.verdict() is none
  }

  monitor.see(absurd, met)
  expect monitor.verdict() == :above_ceiling("a", Breach { ceiling: 100.0, since: 5 })
}

test "a jump that's first printed after the opening isn't compared with earlier figures" {
  var monitor = past_opening()
  monitor.start_over()
  lost = each(Figure.missing, Figure.unreadable, Figure.not_finite)
  for _ in 0..3 { monitor.see(lost, met) }
  monitor.see(absurd, met)
  expect monitor.verdict() is none
}

type Move = new_step | retry | iteration([Figure; 3])

test "a ceiling changes nothing, except to be a reason to stop" (
  moves: List<Move>,
  limit: Magnitude,
) {
  var plain = monitor_with(allowance: 12), capped = monitor_with(allowance: 12, ceiling: limit)
  for move in moves {
    event: Event = match move {
      :new_step => :new_step(:unreadable)
      :retry => :new_attempt
      :iteration([a, b, optional]) => {
        for figures in [[a, b, optional], [a, :missing, optional]] {
          expect capped.is_doomed_by(figures) or not plain.is_doomed_by(figures)
        }

        :iteration(Iteration { number: none, figures: [a, b, optional] })
      }
    }

    plain.apply(event)
    capped.apply(event)
    expect capped.last_settled() == plain.last_settled()
    expect capped.attempt.is_settled == plain.attempt.is_settled
    expect capped.verdict() == plain.verdict() or capped.verdict() is some(:above_ceiling(_, _))
  }
}
