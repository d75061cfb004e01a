import ./helpers { Printed, known_labels, labeled }
import ./iterations { Event }

// It requires a, but not b.
fn new_table() -> Table {
  Table(Names { labels: known_labels(), is_required: [true, false] })
}

fn Table.events_of(edit self, log: Str) -> List<Event> {
  helpers.events_of(log, :by_number, (line, findings, so_far) => @read(line, findings.step, so_far))
}

fn tabled(log: Str) -> List<Event> {
  var table = new_table()
  table.events_of(log)
}

const misfit = "iter ** a=? b=?"

test "a row counts as a labeled line, by the latest heading" {
  expect tabled("iter a b/1 5 6/b time iter a/7 0 2 8/iter a/3 9/")
    == labeled("iter 1 a=5 b=6/iter 2 a=8 b=7/iter 3 a=9/")
}

test "a heading begins no step or retry, but a row may" {
  expect tabled("step iter a/1 1 5/step iter a/1 2 6/1 1 7/2 1 8/")
    == labeled("step 1 iter 1 a=5/iter 2 a=6/iter 1 a=7/step 2 iter 1 a=8/")
}

test "a step's line is never a heading or a row, and gives nothing but its step" {
  expect tabled("iter a/{each("step 2 iter 1 a=0", "0 step2", "step2 iter b a")}/1 5/")
    == labeled("step 2/iter 1 a=5/")
}

test "labeled figures and rows before the first heading are ignored" {
  expect tabled("iter 1 a=0/1 0/step 1/1 0/iter a/iter 1 a=0/") == labeled("step 1/")
}

test "a residual's cell is missing if it's empty, and unreadable unless it's all one figure" {
  expect tabled("|iter|a|b|/|1||5|/") == labeled("iter 1 b=5/")
  expect tabled("|iter|a|b|/|1|{each("-", "***", "0,5", "0 N", "0 0")}|NaN|/")
    == labeled("iter 1 a=? b=nan/")
}

test "a counter's cell is unreadable unless it's a whole number, but a step's may be empty" {
  cell = each("**", "2.5", "-1", "+2", "1e1", "9".repeat(19))
  expect tabled("|step|iter|a|/|1|07|5|/||{cell}|6|/|||7|/|{cell}|1|8|/")
    == labeled("step 1 iter 7 a=5/iter ** a=6/iter ** a=7/step ** iter 1 a=8/")
}

test "a cell that's cut off is unreadable" {
  expect tabled("iter a b/1 5 0.5") == labeled("iter 1 a=5 b=?/")
  expect tabled("a iter/5 1") == labeled("iter ** a=5/")
}

test "a row that doesn't fit is an unreadable iteration of the current step" {
  row = each("2", "2 1 0", "2 1 0 0 0", "2 1 0.0-1.0e-09", "2-1.0 0 0")
  expect tabled("step iter a b/1 1 0 0/{row}/") == labeled("step 1 iter 1 a=0 b=0/{misfit}/")
}

test "a residual's two columns have to agree, and a counter's first one counts" {
  expect tabled("iter a a iter/1 0 5 7/2 6 6.0 8/") == labeled("iter 1 a=?/iter 2 a=6/")
}

test "blank lines and borders don't interrupt the table" {
  expect tabled("iter a/1 5/{each(" ", "\u{1b}[m", "-- --", "+==+", "| |")}/7 6/")
    == labeled("iter 1 a=5/iter 7 a=6/")
}

// A heading that lacks a required residual is only text, and so is the current step's number.
fn interruption() -> Str {
  each("warning", "*****", "iter b", "results of step 3", "one/--/two")
}

test "after other text, the table goes on at the next iteration or step" {
  (row, line) = each(("3 5 0", "iter 5"), ("4 9 0", "step 4 iter 9"))
  expect tabled("step iter a/3 8 5/3 4 5/3 ** 5/{interruption()}/{row}/7 7 7/")
    == labeled("step 3 iter 8 a=5/iter 4 a=5/iter ** a=5/{line} a=0/step 7 iter 7 a=7/")
}

test "after other text, a row out of sequence ends the table, and no later row resumes it" {
  row = each("3 4 0", "3 6 0", "3 1 0", "3 ** 0", "5 1 0", "** 1 0", "3 5", "4 5 0 0")
  expect tabled("step iter a/3 4 5/{interruption()}/{row}/3 5 0/{interruption()}/3 5 0/4 1 0/")
    == labeled("step 3 iter 4 a=5/")
}

test "the first row since a heading may be iteration 0 or 1" {
  (number, start) = (each(0, 1), "step 3/iter a/7 5/iter a/{interruption()}")
  expect tabled("{start}/{number} 6/") == labeled("step 3 iter 7 a=5/iter {number} a=6/")
  expect tabled("{start}/2 6/{number} 6/") == labeled("step 3 iter 7 a=5/")
}

test "after text that follows a step's line, no row goes on with the table" {
  (before, ignored) = (each("7 5/", ""), each("", "node ux/1 0/"))
  start = "step 2/iter a/7 5/{ignored}iter a/{before}step 3/{each("warning", "iter b")}"
  expect tabled("{start}/{each("0 6", "1 6", "2 6", "** 6", "1 6 6")}/1 6/")
    == labeled("step 2 iter 7 a=5/step 3/")
  expect tabled("step iter a/step 3/node ux uy/4 1 0/") == labeled("step 3/")
}

test "until its first row, a step's line again is a fresh one" {
  start = "iter a/step 3/{each("", "applying load/", "iter a/")}step 3"
  expect tabled("{start}/7 6/") == labeled("step 3/iter 7 a=6/")
  expect tabled("{start}/node ux/1 0/step 3/1 0/") == labeled("step 3/")
}

test "a line that repeats the step's number doesn't make the next row a first one" {
  expect tabled("step 3/iter a/7 5/step 3/{each("", "node ux/")}{each(0, 1)} 0/")
    == labeled("step 3 iter 7 a=5/")
}

test "an earlier step's iteration isn't continued after other text" {
  expect tabled("iter a/1 5/step 2/node ux/2 0/") == labeled("iter 1 a=5/step 2/")
}

test "a heading or a new step resumes the table" {
  (resumer, line) = each(("iter a", ""), ("step 9", "step 9"), ("step **", "step **"))
  expect tabled("step 3/iter a/1 5/node ux/{each("", "1 0/")}{resumer}/7 6/")
    == labeled("step 3 iter 1 a=5/{line}/iter 7 a=6/")
}

test "a second unreadable step is like any step's line" {
  start = "step **/iter a/1 5/2 5/{each("", "node ux/1 0/")}step **"
  before = "step ** iter 1 a=5/iter 2 a=5/step **"
  number = each(1, 3, 57)
  expect tabled("{start}/--/{number} 6/") == labeled("{before}/iter {number} a=6/")
  expect tabled("{start}/applying load/{number} 0/{each("", "1 0/")}") == labeled("{before}/")
}

fn Printed.is_numeric(self) -> Bool { self is not :stars | :dash | :absent }
fn Printed.starts_row(self) -> Bool { self is not :damaged | :dash | :absent }

type Number = Int where 0 <= it <= 3

// A step that's none is an empty cell, and an iteration that's none is stars.
data Row { step: Number?, iteration: Number?, a: Printed, b: Printed }

table Order | columns: Str {
  plain     | "iter a"
  full      | "step iter a b"
  mixed     | "time b iter a"
  backward  | "b a iter step"
}

data Layout { order: Order, has_bars: Bool }

// A `wide` row has more cells than any heading.
type Item = step(Number) | heading(Layout) | row(Row) | wide(Row) | border | warning

fn Layout.line(self, texts: [Text]) -> Text {
  if @has_bars { "| {texts.join(" | ")} |/" } else { "{texts.join("  ")}/" }
}

// Returns the cell's text, and a printed figure of the same kind.
fn Row.cell(self, column: Str) -> (Text, Printed) {
  match column {
    "step" => if @step is some(number) { ("{number}", :zero) } else { ("", :absent) }
    "iter" => if @iteration is some(number) { ("{number}", :zero) } else { ("**", :stars) }
    "a" => (@a.text, @a)
    "b" => (@b.text, @b)
    else => ("9.9", :zero)
  }
}

// The rules for tables in README.md and NOTES.md, on items and not on text. It writes the labeled
// log that means the same.
data Model {
  log: Text = "",
  labeled: Text = "",
  layout: Layout? = none,
  step: Number? = none,
  latest: Number? = none,
  has_text: Bool = false,
  is_ignoring: Bool = false,
  rows_since_heading: Int = 0,
  rows_since_step: Int? = none,
  has_heading_since_step: Bool = false,
  misfits: Int = 0,
  ignored: Int = 0,
}

fn Model.add(edit self, item: Item) {
  match item {
    :step(number) => {
      @log += "Load step {number}/"
      is_fresh = number != @step or @rows_since_step == 0
      @has_text = not is_fresh
      if is_fresh {
        @is_ignoring = false
        @rows_since_step = 0
        @has_heading_since_step = false
      }

      @enter_step(number)
    }
    :heading(layout) => {
      @log += layout.line(layout.order.columns.words().map(name => "{name} (N)"))
      @layout = layout
      @has_text = false
      @is_ignoring = false
      @rows_since_heading = 0
      @has_heading_since_step = true
    }
    :row(row) => @add_row(row, is_wide: false)
    :wide(row) => @add_row(row, is_wide: true)
    :border => @log += "+-- ==+/"
    :warning => {
      @log += "3 elements are distorted/"
      @note_text()
    }
  }
}

fn Model.note_text(edit self) {
  @has_text = true
  if @rows_since_step == 0 and not @has_heading_since_step { @is_ignoring = true }
}

fn Model.enter_step(edit self, number: Number) {
  @labeled += "step {number}/"
  if number != @step { @latest = none }
  @step = number
}

fn Model.add_row(edit self, row: Row, is_wide: Bool) {
  layout = @layout else Layout { order: :plain, has_bars: false }
  columns = layout.order.columns.words().list()
  var printed = columns.map(column => row.cell(column))
  if is_wide { printed.grow_by(4, ("1", :zero)) }
  @log += layout.line(printed.map(cell => cell.0))
  filled = printed.map(cell => cell.1).filter(it => it is not :absent)
  counted = filled.filter(it => it is not :stars)
  if not filled[0].starts_row() or 2 * counted.count(it => it.is_numeric()) <= counted.size {
    @note_text()
    return
  }

  fits = columns.size == if layout.has_bars { printed.size } else { filled.size }
  step = if columns.has("step") { row.step } else { none }
  goes_on = fits
    and ((step is some(next) and @step == next - 1)
      or (row.iteration is some(next) and @latest == next - 1)
      or (row.iteration is some(0 | 1) and @rows_since_heading == 0))

  if @has_text and not goes_on { @is_ignoring = true }
  @has_text = false
  @rows_since_heading += 1
  @rows_since_step = @rows_since_step.map(count => count + 1)
  if @layout is none or @is_ignoring {
    @ignored += 1
  } else if not fits {
    @misfits += 1
    @labeled += "{misfit}/"
  } else {
    if step is some(number) { @enter_step(number) }
    @latest = row.iteration else @latest
    @labeled += "iter {row.cell("iter").0}"
    for name in ["a", "b"] {
      text = row.cell(name).0
      if columns.has(name) and not text.is_empty() { @labeled += ", {name} = {text}" }
    }

    @labeled += "/"
  }
}

test "any output gives what a plain model of the rules says" (first: Layout?, items: List<Item>) {
  var model = Model {}, table = new_table()
  if first is some(layout) { model.add(:heading(layout)) }
  for item in items { model.add(item) }
  expect table.events_of(model.log) == labeled(model.labeled)
  expect table.misfit_rows == model.misfits and table.ignored_rows == model.ignored
  expect (table.heading is none) == (model.layout is none)
}

test "nothing that's listed under text after a step's line counts as an iteration" (
  earlier: List<Item>,
  loads: List<(Number, Number)>,
) {
  var model = Model {}, table = new_table(), without = new_table()
  for item in earlier { model.add(item) }
  (heading, step) = (each("", "iter a/", "step iter a/"), each("step 0/", "step **/"))
  start = "{model.log}step 9/{each("", "step **/iter a/1 5/")}{heading}{step}"
  third_cell = each("", " 0")
  listing = loads.map(((node, load)) => "{node} {load}{third_cell}/").join("")
  rest = each("", "iter a/1 5/", "step 8/1 5/", "step **/1 5/")
  expect table.events_of("{start}node fx/{listing}{rest}") == without.events_of("{start}{rest}")
  expect table.ignored_rows == without.ignored_rows + loads.size
}
