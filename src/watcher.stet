// Takes a solver's output as bytes, and remembers the first reason to stop the run.
import unix
import ./iterations { Collector, Event, Grouping }
import ./labels { Labels }
import ./lines { Line, Splitter }
import ./monitor { Monitor, Rules, Verdict }
import ./scanner
import ./tables { Table }

pub type Cause = hopeless(Verdict) | out_of_time(Duration) | interrupted(unix.SignalKind)

// `evidence` is how things stood at that moment. The solver may print more before it stops.
pub data Decision { cause: Cause, evidence: Monitor }

pub type Watcher {
  splitter: Splitter = Splitter(),
  labels: Labels,
  // If there's a table, iterations and figures come only from its rows.
  pub readonly table: Table?,
  collector: Collector,
  pub readonly monitor: Monitor,
  pub readonly decision: Decision? = none,
}
  claim @collector.residual_count == @monitor.rules.residuals.size

  // Every verdict becomes a decision, and no decision is ever taken back or replaced.
  claim if @monitor.verdict() is not none { @decision is not none }
  claim every method {
    if old @decision is not none { identical(@decision, old @decision) }
  }

  // No step is left to go on unsettled past its allowance.
  claim @decision is not none
    or @monitor.attempt.is_settled
    or @monitor.attempt.used < @monitor.rules.allowance

  // Nor past its overall allowance, however often it retries.
  claim @decision is not none
    or @monitor.attempt.unsettled_iterations < @monitor.rules.overall_allowance

  // No run is found hopeless while its step is settled. Only the overall allowance can stop it in
  // an opening, and that outlasts the opening at the start of a step.
  claim if @decision is some(Decision { cause: :hopeless(verdict), evidence }) {
    not evidence.attempt.is_settled
      and if verdict is :overall_allowance_used {
        evidence.attempt.unsettled_iterations == evidence.rules.overall_allowance
          and evidence.attempt.unsettled_iterations > evidence.rules.opening
      } else {
        evidence.attempt.used > evidence.rules.opening
      }
  }

pub fn Watcher.new(
  rules: Rules,
  labels: Labels,
  grouping: Grouping,
  table: Table? = none,
) -> Watcher {
  claim result.decision is none

  Watcher {
    labels,
    table,
    collector: Collector(rules.residuals.size, grouping),
    monitor: Monitor(rules),
  }
}

pub fn Watcher.feed(edit self, chunk: [u8]) {
  for line in @splitter.split(chunk) { @read(line) }
}

// Reads what was left unfinished when the output ended.
pub fn Watcher.finish(edit self) {
  @read(@splitter.finish())
  for event in @collector.finish() { @apply(event) }
}

fn Watcher.read(edit self, line: Line) {
  labeled = scanner.findings_in(line, @labels, @collector.step)
  findings = if edit @table is some(table) {
    table.read(line, labeled.step, @collector)
  } else {
    labeled
  }

  for event in @collector.add(findings) { @apply(event) }
}

// Each event is judged by itself, since one line can end a hopeless iteration and begin a new step.
fn Watcher.apply(edit self, event: Event) {
  proved require event.has_figures(@monitor.rules.residuals.size)

  @monitor.apply(event)
  if @decision is none and @monitor.verdict() is some(verdict) {
    @decision = Decision { cause: :hopeless(verdict), evidence: @monitor }
  }
}

// An iteration that only lacks an optional figure may stay open for long, so it counts too.
pub fn Watcher.is_settled(self) -> Bool {
  open = @collector.open() else return @monitor.attempt.is_settled
  @monitor.rules.are_met_by(open.figures)
}

// If it's the open iteration that dooms the run, the decision follows once that's closed, so that
// the report has all its figures.
pub fn Watcher.must_stop(self) -> Bool {
  claim if @decision is not none { result }
  claim if result and @decision is none {
    not @is_settled()
      and (@monitor.attempt.used >= @monitor.rules.opening
        or @monitor.attempt.unsettled_iterations + 1 == @monitor.rules.overall_allowance)
  }

  @decision is not none or (@collector.open() is some(open) and @monitor.is_doomed_by(open.figures))
}

pub fn Watcher.decide(edit self, cause: Cause) {
  proved require cause is not :hopeless(_)
  claim @decision is not none and identical(@monitor, old @monitor)

  // The report tells of the same step as the watcher does, and agrees on whether it has settled.
  claim if old @decision is none and @decision is some(made) {
    made.evidence.step == @monitor.step and made.evidence.attempt.is_settled == @is_settled()
  }

  if @decision is not none { return }
  evidence = if @collector.open() is some(open) { @monitor.after(open) } else { copy @monitor }

  // If time runs out at an iteration that has risen above a ceiling, the ceiling is the reason.
  if cause is :out_of_time(_) and evidence.verdict() is some(:above_ceiling(name, breach)) {
    @decision = Decision { cause: :hopeless(:above_ceiling(name, breach)), evidence }
  } else {
    @decision = Decision { cause, evidence }
  }
}
