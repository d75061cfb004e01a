// Words the report, and chooses the exit code.
import printf
import unicode
import ./figure { Figure }
import ./monitor { Monitor, Residual, Step, Verdict }
import ./watcher { Decision, Watcher }

pub table ExitCode | number: u8 {
  settled          | 0
  gave_up          | 1
  cannot_start     | 2
  unsettled        | 4
}

pub fn exit_code(run: Watcher) -> ExitCode {
  claim (result is :settled) == (run.decision is none and run.monitor.attempt.is_settled)

  if run.decision is not none { return :gave_up }
  if run.monitor.attempt.is_settled { :settled } else { :unsettled }
}

pub fn text(run: Watcher) -> Text {
  evidence = run.decision?.evidence else run.monitor
  var lines: List<Text> = [
    if run.decision is some(decision) { why_stopped(decision) } else { how_it_ended(evidence) },
    "Last load step that settled: {step_number(evidence.last_settled())}",
  ]

  if evidence.abandoned_steps > 0 {
    lines.push("Earlier steps that never settled: {evidence.abandoned_steps}")
  }

  if run.monitor.last_settled() != evidence.last_settled() {
    lines.push(
      "Last that settled by the end of the output: {step_number(run.monitor.last_settled())}"
    )
  }

  "{lines.join("\n")}\n\n{figures_table(evidence)}"
}

fn why_stopped(decision: Decision) -> Text {
  reason = match decision.cause {
    :hopeless(verdict) => why_hopeless(verdict, decision.evidence)
  }

  "Gave up {place(decision.evidence)}: {reason}."
}

fn why_hopeless(verdict: Verdict, evidence: Monitor) -> Text {
  match verdict {
    :allowance_used => "it didn't settle in its allowance of {evidence.rules.allowance} iterations"
  }
}

fn how_it_ended(monitor: Monitor) -> Text {
  "The run ended {if monitor.attempt.is_settled { "settled" } else { "unsettled" }} {place(monitor)}."
}

fn place(monitor: Monitor) -> Text {
  step = match monitor.step {
    :numbered(number) => "in load step {number}"
    :unnumbered => "in an unnumbered load step"
  }

  latest = monitor.attempt.recent.last() else return "{step}, before any iteration"
  "{step}, at iteration {latest.number}"
}

fn step_number(step: Step?) -> Text {
  match step {
    some(:numbered(number)) => "{number}"
    some(:unnumbered) => "the unnumbered one"
    none => "none"
  }
}

fn figures_table(evidence: Monitor) -> Text {
  residuals = evidence.rules.residuals
  var rows: List<List<Text>> = [row("iteration", residuals.map(heading))]
  for iteration in evidence.attempt.recent {
    rows.push(row("{iteration.number}", iteration.figures.map(figure_text)))
  }

  rows.push(row("target", residuals.map(residual => scientific(residual.target))))
  unicode.format_table(rows, [])
}

fn row(first: Text, rest: [Text]) -> List<Text> {
  var cells: List<Text> = [first]
  cells.extend(rest)
  cells
}

fn heading(residual: Residual) -> Text {
  if residual.is_required { residual.name } else { "{residual.name} (optional)" }
}

fn figure_text(figure: Figure) -> Text {
  match figure {
    :value(size) => scientific(size)
    :not_finite => "not finite"
    :unreadable => "unreadable"
    :missing => "missing"
  }
}

fn scientific(number: F64) -> Text {
  printf.format("%.3e", [:float(number)]) catch _ { panic("the format is valid") }
}
