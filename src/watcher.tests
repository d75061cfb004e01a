// These tests print a made-up run, and check what the watcher makes of the bytes.
import printf
import ./figure { Magnitude }
import ./headings { Names }
import ./helpers { Printed }
import ./ledger { Step }
import ./monitor { Residual }
import ./trend { Window }

// It requires a and b, but not c. Their targets are all 1.
fn watcher_with(
  allowance: Int,
  opening: Int,
  window: Window,
  for_retries: Int = 0,
  is_table: Bool = false,
  ceiling: Magnitude? = none,
) -> Watcher {
  names: List<Text> = ["a", "b", "c"]
  residuals = names.map(name => Residual { name, target: 1.0, is_required: name != "c", ceiling })
  labels = Labels("step", "iteration", names) catch _ { panic("the labels differ") }
  overall_allowance = allowance + for_retries
  rules = Rules { residuals, allowance, opening, window, overall_allowance }
  table = Table(Names { labels, is_required: [true, true, false] })
  Watcher(rules, labels, :by_number, if is_table { table } else { none })
}

fn Printed.number(self) -> Magnitude? {
  if @figure is :value(size) { size } else { none }
}

data Row { a: Printed, b: Printed, c: Printed }

// An attempt's counters after its `last_readable` iteration are printed as stars.
data Layout {
  is_line_per_figure: Bool,
  repeats_step: Bool,
  last_readable: Small,
  ends_steps: Bool = false,
}

type Small = Int where 1 <= it <= 9

fn Layout.step_line(self, step: Int) -> Text {
  ending = if @ends_steps and step > 0 { "Step {step - 1} is over. " } else { "" }
  "{ending}Load step {step}\n"
}

type Attempts = List<List<Row>>

fn printed(steps: [Attempts], layout: Layout) -> Text {
  var log = "targets: a = 1, b = 1\n"
  for step, attempts in steps {
    log += layout.step_line(step)
    for attempt, rows in attempts {
      // So the counter goes down at each retry, even after an attempt of one iteration.
      first = attempts.size - attempt
      for at, row in rows {
        if layout.repeats_step { log += "step {step}, " }
        log += if at < layout.last_readable { "iteration {first + at}" } else { "iteration **" }
        for (name, cell) in [("a", row.a), ("b", row.b), ("c", row.c)] {
          if cell is :absent { continue }
          log += "{if layout.is_line_per_figure { "\r\n" } else { ", " }}{name} = {cell.text}"
        }

        log += "\n*** end of iteration ***\n"
      }
    }
  }

  log
}

// The same run. If the layout repeats the step, that's in a column.
fn printed_as_table(steps: [Attempts], layout: Layout) -> Text {
  var log = "targets: a = 1, b = 1\n"
  for step, attempts in steps {
    log += layout.step_line(step)
    for attempt, rows in attempts {
      // A line is a row only if its numbers outnumber its dashes, of which it may have three.
      times = if rows.any(row => [row.a, row.b, row.c].has(:dash)) { 4 } else { 1 }
      log += "| Step | Iteration | c | b (mm) |{" Time |".repeat(times)} a |\r\n+---+\n"
      first = attempts.size - attempt
      for at, row in rows {
        log += if layout.repeats_step { "| {step} |" } else { "| |" }
        log += if at < layout.last_readable { "{first + at}" } else { "**" }
        log += "| {row.c.text} | {row.b.text} |{" 0.0 |".repeat(times)} {row.a.text} |\n"
        if at + 1 < layout.last_readable { log += "*** WARNING ***\n" }
      }

      log += "Node Ux Uy Uz Rx Ry\n|{" 0 |".repeat(5 + times)}\n".repeat(min(rows.size, 2))
    }
  }

  log
}

const short_allowance = 5

// `stop` has the step, and how many iterations its attempt had used. `risen` names the residual
// whose ceiling is the reason.
data Expected { stop: (Step, Int)? = none, risen: Text? = none, last_settled: Step? = none }

// The rules in README.md and NOTES.md, for an opening of 1 and an allowance too short for a trend.
fn modeled(steps: [Attempts], overall_allowance: Int, ceiling: Magnitude?) -> Expected {
  var expected = Expected {}
  for step, attempts in steps {
    var is_settled = false, unsettled = 0
    for rows in attempts {
      var start = 0
      for at, row in rows {
        was_settled = is_settled
        is_settled = row.a is :zero | :tiny | :one and row.b is :zero | :tiny | :one
        unsettled = if is_settled { 0 } else { unsettled + 1 }
        if is_settled { continue }
        if was_settled { start = at }
        (used, judged) = (at + 1 - start, rows[start + 1..at + 1])
        risen = if used > 1 { first_risen(rows[start..at + 1], ceiling) } else { none }
        if expected.stop is none { expected.risen = risen }
        if risen is not none
            or used >= short_allowance
            or unsettled >= overall_allowance
            or ends_in_nans(judged.map(it => it.a))
            or ends_in_nans(judged.map(it => it.b)) {
          expected.stop = expected.stop else (Step.numbered(step), used)
        }
      }
    }

    if is_settled { expected.last_settled = :numbered(step) }
  }

  expected
}

// Returns the first residual whose figure in the last row is above its ceiling and its last number.
fn first_risen(rows: [Row], ceiling: Magnitude?) -> Text? {
  limit = try ceiling
  for name, cells in Map.of_pairs([
    ("a", rows.map(it => it.a)),
    ("b", rows.map(it => it.b)),
    ("c", rows.map(it => it.c)),
  ]) {
    if cells.last()?.number() is none { continue }
    [previous, size] = cells.filter_map(cell => cell.number()).last_items(2) else continue
    if size > limit and size > previous { return name }
  }

  none
}

fn ends_in_nans(cells: [Printed]) -> Bool {
  readings = cells.map(cell => cell.figure).filter(figure => figure is not :unreadable | :missing)
  readings.last_items(3) is [:not_finite, :not_finite, :not_finite]
}

fn expect_as_modeled(
  steps: [Attempts],
  layout: Layout,
  chunk_size: Small,
  for_retries: Int = 20,
  is_table: Bool = false,
  ceiling: Magnitude? = none,
) {
  var watcher = watcher_with(short_allowance, opening: 1, window: 6, for_retries, is_table, ceiling)
  var was_stopped = false
  log = if is_table { printed_as_table(steps, layout) } else { printed(steps, layout) }
  for chunk in log.bytes.chunks(chunk_size) {
    watcher.feed(chunk)
    expect watcher.must_stop() or not was_stopped
    was_stopped = watcher.must_stop()
  }

  watcher.finish()
  expect watcher.decision is not none or not was_stopped
  stop =
    watcher.decision.map(decision => (decision.evidence.step, Int(decision.evidence.attempt.used)))
  risen: Text? = if watcher.decision?.cause is some(:hopeless(:above_ceiling(name, _))) {
    name
  } else {
    none
  }

  expect Expected { stop, risen, last_settled: watcher.monitor.last_settled() }
    == modeled(steps, short_allowance + for_retries, ceiling)
}

test "agrees with a plain model, however a run is printed and split up" (
  steps: List<List<Row>>,
  layout: Layout,
  chunk_size: Small,
) {
  expect_as_modeled(steps.map(rows => List.filled(1, rows)), layout, chunk_size)
}

test "agrees with a plain model, however often steps are retried" (
  steps: List<Attempts>,
  layout: Layout,
  chunk_size: Small,
) {
  expect_as_modeled(steps, layout, chunk_size, for_retries: each(0, 3))
}

test "agrees with a plain model when the run is a table, among warnings and tables of results" (
  steps: List<Attempts>,
  layout: Layout,
  chunk_size: Small,
) {
  expect_as_modeled(steps, layout, chunk_size, for_retries: each(0, 20), is_table: true)
}

test "agrees with a plain model when the residuals have ceilings" (
  steps: List<Attempts>,
  layout: Layout,
  chunk_size: Small,
  is_table: Bool,
) {
  ceiling: Magnitude = each(100.0, 500.0)
  expect_as_modeled(steps, layout, chunk_size, for_retries: 3, is_table, ceiling)
}

test "agrees with a plain model on any four kinds of figure in a row, under a ceiling" {
  kinds: List<Printed> = [:zero, :one, :high, :higher, :nan, :damaged, :absent]
  rows = List.filled_by(4, _ => Row { a: each(kinds), b: :zero, c: :absent })
  layout = Layout { is_line_per_figure: false, repeats_step: false, last_readable: 9 }
  expect_as_modeled([[rows]], layout, chunk_size: 9, ceiling: 100.0)
}

test "agrees with a plain model on every pair of figures, in a step that's near a limit" {
  earlier = Row { a: each(Printed.high, Printed.nan), b: :absent, c: :absent }
  last = Row { a: each(Printed.all), b: each(Printed.all), c: :absent }
  good = Row { a: :zero, b: :zero, c: :absent }
  layout = Layout { is_line_per_figure: true, repeats_step: false, last_readable: 3 }
  expect_as_modeled([[List.filled(each(3, 4), earlier) + [last]], [[good]]], layout, chunk_size: 1)
}

// Whether a is stopped as it falls steadily by that many decades, to meet its target in the last
// iteration of its allowance. It's printed to four digits, in one iteration out of each `gap`.
fn Watcher.stops_steady_fall(edit self, decades: F64, gap: Small) -> Bool {
  allowance = @monitor.rules.allowance
  if @table is not none { @feed("iteration | a | b\n") }
  for n in 1..=allowance {
    size = 10.0.pow(decades * F64(allowance - n) / F64(allowance))
    figure = if (allowance - n) % gap == 0 { printf.format("%.3E", [:float(size)]) } else { "" }
    labeled = "iteration {n} b = 0 {if figure.is_empty() { "" } else { "a = {figure}" }}\n"
    @feed(if @table is none { labeled } else { "{n} | {figure} | 0\n" })
    if @must_stop() { return true }
  }

  @finish()
  @must_stop()
}

type Allowance = Int where 10 <= it <= 300
type ShortWindow = Int where 6 <= it <= 40

test "a steady fall that arrives just in time is left alone, under any settings" (
  allowance: Allowance,
  opening: Small,
  window: ShortWindow,
  gap: Small,
) {
  // Most of these falls start far above the ceiling.
  ceiling: Magnitude? = each(none, some(1.1))
  var watcher =
    watcher_with(allowance, opening, window, is_table: each(false, true), ceiling: ceiling)
  expect not watcher.stops_steady_fall(each(0.1, 4.0, 200.0), gap)
  expect watcher.is_settled()
}

test "a jump at a new load is left alone, however its label is printed" {
  label = each("step 2", "step **", "stp 2")
  var watcher = watcher_with(allowance: 50, opening: 3, window: 8)

  // The step before is one iteration short of being stopped for a surge.
  watcher.feed("step 1\n")
  for n in 1..=10 { watcher.feed("iteration {n} a = 1e{n}\n") }
  watcher.feed("{label}\n")
  for n in 1..=3 { watcher.feed("iteration {n} a = 1e{10 + n}\n") }
  for n in 4..=16 { watcher.feed("iteration {n} a = 1e{16 - n} b = 0\n") }
  expect watcher.is_settled() and not watcher.must_stop()
}

test "a jump at a new load is left alone, even far above its ceiling" {
  label = each("step 2", "step **", "stp 2")
  var watcher = watcher_with(allowance: 50, opening: 3, window: 8, ceiling: 100.0)
  watcher.feed("step 1\n")
  last = each(0, 5)
  for n in 1..=5 { watcher.feed("iteration {n} a = {last} b = 0\n") }
  watcher.feed("{label}\n")
  for n in 1..=16 {
    watcher.feed("iteration {n} a = 1e{min(10 + n, 16 - n)} b = 0\n")
    expect not watcher.must_stop()
  }

  expect watcher.is_settled()
}

test "a jump in a table is left alone, whether a line or a column gives its step" {
  start = each("step 2\n", "step **\n", "Converged\n", "step iteration a b\n", "")
  step = if start == "step **\n" { "**" } else { "2" }
  var watcher = watcher_with(allowance: 50, opening: 3, window: 8, is_table: true)
  watcher.feed("step iteration a b\n")
  for n in 1..=10 { watcher.feed("1 {n} 1e{n} 0\n") }
  watcher.feed(start)
  for n in 1..=3 { watcher.feed("{step} {n} 1e{10 + n} 0\n") }
  for n in 4..=16 { watcher.feed("{step} {n} 1e{16 - n} 0\n") }
  expect watcher.is_settled() and not watcher.must_stop()
}

fn Row.text(self) -> Text {
  [("a", @a), ("b", @b), ("c", @c)]
    .filter(((_, cell)) => cell is not :absent)
    .map(((name, cell)) => "{name} = {cell.text}")
    .join(", ")
}

test "no step stays settled once its iteration's number comes again with a miss" (earlier: Row) {
  miss = each(Printed.high, Printed.nan, Printed.damaged)
  later = Row { a: each(Printed.zero, Printed.absent), b: miss, c: earlier.c }
  var watcher = watcher_with(allowance: 50, opening: 3, window: 8)
  watcher.feed("iteration 1 {earlier.text()}\niteration 1 a = 0, b = 0\n")
  expect watcher.is_settled()
  watcher.feed("iteration 1{each(" ", "\n", "\nsolving\n")}{later.text()}\n")
  expect not watcher.is_settled()
  watcher.finish()
  expect watcher.monitor.last_settled() is none
}

type StepNumber = Int where 1 <= it <= 4

test "a line's first step counts, unless it only goes on from the current step to the next" (
  current: StepNumber,
  first: StepNumber,
  later: List<StepNumber>,
) {
  var watcher = watcher_with(allowance: 50, opening: 3, window: 8, is_table: each(false, true))
  work = each("", "iteration 3", "iteration **", "a = 5", "c = ***")
  steps = "Step {first}{later.map(number => ", then step {number}").join("")}"
  watcher.feed("step {current}\n{each("{work} {steps}", "{steps} {work}")}\n")
  goes_on = first == current and later.any(number => number == current + 1) and work.is_empty()
  expect watcher.monitor.step == :numbered(if goes_on { current + 1 } else { first })
}
