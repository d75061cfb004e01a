// Words the report, and chooses the exit code.
import printf
import unicode
import unix
import ./figure { Figure }
import ./iterations { Iteration }
import ./ledger { Step }
import ./monitor { Monitor, Residual, Verdict }
import ./solver { End }
import ./supervisor { Outcome, Plan, Taken, signal_name }
import ./tables { Table }
import ./trend { Trend }
import ./watcher { Decision, Watcher }

pub table ExitCode | number: u8 {
  settled          | 0
  gave_up          | 1
  cannot_start     | 2
  solver_failed    | 3
  unsettled        | 4
  lost_output      | 5
}

// `outcome` is none for a replay.
pub fn exit_code(run: Watcher, outcome: Outcome?) -> ExitCode {
  claim (result is :settled)
    == (run.decision is none
      and run.monitor.attempt.is_settled
      and if outcome is some(ended) { ended.end == :exited(0) and ended.problems.is_empty() })

  if run.decision is not none { return :gave_up }
  if outcome is some(ended) and ended.end != :exited(0) { return :solver_failed }
  if not run.monitor.attempt.is_settled { return :unsettled }
  if outcome is some(ended) and not ended.problems.is_empty() { :lost_output } else { :settled }
}

pub fn text(run: Watcher, outcome: Outcome?) -> Text {
  evidence = run.decision?.evidence else run.monitor
  last_settled = step_number(evidence.last_settled())
  var lines: List<Text> = [
    if run.decision is some(decision) { why_stopped(decision) } else { how_it_ended(evidence) },
    "Last load step that settled: {last_settled}",
  ]

  unsettled = evidence.other_unsettled_steps()
  if unsettled > 0 { lines.push("Earlier steps that never settled: {unsettled}") }
  by_the_end = step_number(run.monitor.last_settled())
  if by_the_end != last_settled {
    lines.push("Last that settled by the end of the output: {by_the_end}")
  }

  for at, residual in evidence.rules.residuals {
    track = evidence.attempt.histories[at].track
    if track.trend is some(trend) and track.overflows == 0 {
      lines.push("Trend of {residual.name}: {outlook(trend)}")
    }
  }

  if run.table is some(table) { lines += setup_hints(table) }
  if outcome is some(ended) {
    lines += ended.taken.map(taken => what_was_done(taken, ended.plan))
      + [solver_end(ended.end)]
      + ended.problems
  }

  "{lines.join("\n")}\n\n{figures_table(evidence.rules.residuals, shown_iterations(run))}"
}

// These cover the whole output, and not only what came before a decision.
fn setup_hints(table: Table) -> List<Text> {
  var hints = List<Text>()
  if table.heading is none { hints.push("No table heading was found.") }
  if table.misfit_rows > 0 {
    hints.push("Rows that didn't fit their heading: {table.misfit_rows}")
  }

  if table.ignored_rows > 0 {
    hints.push("Rows ignored outside the table: {table.ignored_rows}")
  }

  hints
}

fn why_stopped(decision: Decision) -> Text {
  reason = match decision.cause {
    :hopeless(verdict) => why_hopeless(verdict, decision.evidence)
    :out_of_time(allowance) => "it didn't settle in its allowance of {allowance}"
    :interrupted(kind) => "interrupted by {signal_name(kind)}"
  }

  "Gave up {place(decision.evidence)}: {reason}."
}

fn why_hopeless(verdict: Verdict, evidence: Monitor) -> Text {
  match verdict {
    :allowance_used => "it didn't settle in its allowance of {evidence.rules.allowance} iterations"
    :overall_allowance_used =>
      "it didn't settle in its overall allowance of {evidence.rules.overall_allowance} iterations"
    :above_ceiling(name, breach) => "{name} rose above its ceiling of {scientific(breach.ceiling)}"
    :residual(name, trouble) => {
      :trend(trend) = trouble else return "{name} is no longer a finite number"
      left = evidence.rules.allowance - evidence.attempt.used
      match trend.shape {
        :surging | :growing => "{name} is growing"
        :swinging(_) => "{name} keeps swinging"
        :plateau => "{name} is stuck on a plateau"
        :falling =>
          "{name} is falling too slowly, with {left.with_noun("iteration", "iterations")} left"
      }
    }
  }
}

fn outlook(trend: Trend) -> Text {
  // A fit doesn't see below the target, so its pace would mislead.
  if trend.lowest_height == 0.0 and trend.shape is :plateau | :falling {
    return "has lately met its target"
  }

  pace = "by a factor of {significant(10.0.pow(trend.slope.abs()))} each iteration"
  match trend.shape {
    :surging | :growing => "growing {pace}"
    :plateau => "level"
    :swinging(swing) => "swinging by a factor of {significant(10.0.pow(swing.size))}, and repeating every {swing.period} readings"
    :falling => {
      needed = (trend.lowest_height / -trend.slope).ceil()
      "falling {pace}, which would take {needed.to_fixed(0)} more to reach its target"
    }
  }
}

fn what_was_done(taken: Taken, plan: Plan) -> Text {
  lingered = "It was still running {taken.waited.float_seconds().to_fixed(1)} s later"
  match taken.action {
    :ask_to_save => match plan.request {
      :signal(kind) => "Asked the solver to save and stop, by {signal_name(kind)}."
      :file(path) => "Asked the solver to save and stop, by creating {path.display()}."
    }
    :terminate => "{lingered}, so it was sent SIGTERM."
    :kill => "{lingered}, so it was sent SIGKILL."
    :abandon => "{lingered}, and nothing more can be done."
  }
}

fn solver_end(end: End) -> Text {
  match end {
    :exited(code) => "The command exited with code {code}."
    :killed(number) => {
      name = unix.SignalKind.of_number(number).map(kind => signal_name(kind)) else "signal {number}"
      "The command was ended by {name}."
    }
    :stuck => "The command still hasn't ended."
  }
}

fn how_it_ended(monitor: Monitor) -> Text {
  "The run ended {if monitor.attempt.is_settled { "settled" } else { "unsettled" }} {place(monitor)}."
}

fn place(monitor: Monitor) -> Text {
  step = match monitor.step {
    :numbered(number) => "in load step {number}"
    :unnumbered => "in an unnumbered load step"
    :unreadable(_) => "in a load step whose number is unreadable"
  }

  latest = monitor.recent.last() else return "{step}, before any iteration"
  number = latest.number else return "{step}, at an iteration whose number is unreadable"
  "{step}, at iteration {number}"
}

fn step_number(step: Step?) -> Text {
  match step {
    some(:numbered(number)) => "{number}"
    some(:unnumbered) => "the unnumbered one"
    some(:unreadable(_)) => "one whose number is unreadable"
    none => "none"
  }
}

// Returns the iterations to show, which are all that the decision rests on.
fn shown_iterations(run: Watcher) -> List<Iteration> {
  evidence = run.decision?.evidence else run.monitor
  attempt = evidence.attempt
  count = match run.decision?.cause {
    some(:hopeless(:residual(_, :trend(trend)))) =>
      Size.of(attempt.used - trend.since + 1) else panic("a trend lies within its attempt")
    some(:hopeless(:residual(_, :not_finite(since)))) => max(attempt.used - since + 1, usual_rows)
    some(:hopeless(:above_ceiling(_, breach))) => max(attempt.used - breach.since + 1, usual_rows)
    else => usual_rows
  }

  copy evidence.recent.into_list().last_items(count)
}

const usual_rows = 8

fn figures_table(residuals: [Residual], shown: [Iteration]) -> Text {
  var rows: List<List<Text>> = [row("iteration", residuals.map(heading))]
  for iteration in shown {
    label = if iteration.number is some(number) { "{number}" } else { "unreadable" }
    rows.push(row(label, iteration.figures.map(figure_text)))
  }

  rows.push(row("target", residuals.map(residual => scientific(residual.target))))
  unicode.format_table(rows, [])
}

fn row(first: Text, rest: [Text]) -> List<Text> {
  var cells: List<Text> = [first]
  cells.extend(rest)
  cells
}

fn heading(residual: Residual) -> Text {
  if residual.is_required { residual.name } else { "{residual.name} (optional)" }
}

fn figure_text(figure: Figure) -> Text {
  match figure {
    :value(size) => scientific(size)
    :not_finite => "not finite"
    :unreadable => "unreadable"
    :missing => "missing"
  }
}

fn scientific(number: F64) -> Text { formatted("%.3e", number) }
fn significant(number: F64) -> Text { formatted("%.5g", number) }

fn formatted(format: Str, number: F64) -> Text {
  printf.format(format, [:float(number)]) catch _ { panic("the format is valid") }
}
