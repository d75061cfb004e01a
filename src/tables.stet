// Follows a table of residuals through a solver's output, and turns each of its rows into what one
// labeled line would say.
import ./cells { Cell }
import ./findings { Counter, Findings, Mention, is_next }
import ./headings { Heading, Names }
import ./iterations { Collector }
import ./lines { Line }
import ./plain_text

// Text that has interrupted the table may be a warning, or may head a table of results. Text right
// after a step's line may head a list of loads, whose numbers start at 1 just as iterations do.
type Place = after_step | inside | interrupted | outside

pub type Table {
  names: Names,
  pub readonly heading: Heading? = none,
  place: Place = :outside,
  // No row has come since the latest heading, or since the step's line. An ignored one counts.
  heading_awaits_row: Bool = false,
  step_awaits_row: Bool = false,
  pub readonly misfit_rows: Size = 0,
  pub readonly ignored_rows: Size = 0,
}
  claim if @heading is some(heading) { heading.columns.has(:iteration) }

pub fn Table.new(names: Names) -> Table { Table { names } }

// `step` is the number after a step's label, if the line has one. `so_far` has had every earlier
// line's findings.
pub fn Table.read(edit self, line: Line, step: Counter?, so_far: Collector) -> Findings {
  spec simple = plain_text.simplified(line.bytes)

  // A figure is only ever taken from its own column of the latest heading, in a row that fits.
  claim (every mention in result.mentions { mention.figure is :unreadable })
    or (old @heading is some(latest)
      and latest.accounts_for(result, cells.split(simple, line.is_cut)))

  // Each heading replaces the one before, and nothing else does.
  spec new_heading = if step is none and not cells.is_blank_or_border(simple) {
    (old @names).heading_in(simple)
  } else {
    none
  }

  claim @heading == (new_heading else old @heading)
  claim if step is not none or new_heading is not none { result == Findings { step } }

  // No row is lost unnoticed. It's an iteration, or else it's counted as ignored.
  claim if step is none
      and new_heading is none
      and not cells.is_blank_or_border(simple)
      and cells.is_row(cells.split(simple, line.is_cut)) {
    @ignored_rows == old @ignored_rows + if result.iteration is none { 1 } else { 0 }
  }

  text = plain_text.simplified(line.bytes)
  if step is none and cells.is_blank_or_border(text) { return Findings {} }
  row = cells.split(text, line.is_cut)
  var findings = Findings { step }
  if step is not none {
    // Once a step has a row, its number again is only text. But "step **" may be the next step.
    if step != so_far.step or step == :unreadable or @step_awaits_row {
      @place = :after_step
      @step_awaits_row = true
    } else {
      @interrupt()
    }
  } else if @names.heading_in(text) is some(heading) {
    @heading = heading
    @place = :inside
    @heading_awaits_row = true
  } else if cells.is_row(row) {
    findings = @read_row(row, so_far)
    @heading_awaits_row = false
    @step_awaits_row = false
  } else {
    @interrupt()
  }

  findings
}

fn Table.interrupt(edit self) {
  @place = match @place {
    :inside | :interrupted => :interrupted
    :after_step | :outside => :outside
  }
}

fn Table.read_row(edit self, row: [Cell], so_far: Collector) -> Findings {
  claim @ignored_rows == old @ignored_rows + if result.iteration is none { 1 } else { 0 }

  heading = @heading else return @ignore_row()
  fitted = heading.read(row)
  is_mine = match @place {
    :after_step | :inside => true
    :interrupted => fitted is some(findings) and @goes_on_at(findings, so_far)
    :outside => false
  }

  @place = if is_mine { :inside } else { :outside }
  if not is_mine { return @ignore_row() }
  if fitted is none { @misfit_rows += 1 }
  fitted else unreadable_iteration(@names.is_required.size)
}

fn Table.ignore_row(edit self) -> Findings {
  @ignored_rows += 1
  Findings {}
}

// Whether a row that fits is the table's own, though other text has come between.
fn Table.goes_on_at(self, row: Findings, so_far: Collector) -> Bool {
  is_next(row.step, so_far.step?.value())
    or is_next(row.iteration, so_far.latest_number)
    or (@heading_awaits_row and row.iteration is some(:number(0 | 1)))
}

fn unreadable_iteration(residual_count: Size) -> Findings {
  Findings {
    iteration: :unreadable,
    mentions: List.filled_by(residual_count, residual => Mention { residual, figure: :unreadable }),
  }
}
