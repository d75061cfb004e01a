// Follows a table of residuals through a solver's output, and turns each of its rows into what one
// labeled line would say.
import ./cells { Cell }
import ./findings { Counter, Findings, Mention, is_next }
import ./headings { Heading, Names }
import ./iterations { Collector }
import ./lines { Line }
import ./places { Numbering, Place }
import ./plain_text

pub type Table {
  names: Names,
  pub readonly heading: Heading? = none,
  place: Place = :outside,
  pub readonly misfit_rows: Size = 0,
  pub readonly ignored_rows: Size = 0,
}
  claim if @heading is some(heading) { heading.columns.has(:iteration) }

pub fn Table.new(names: Names) -> Table { Table { names } }

// `step` is the number after a step's label, if the line has one. `so_far` has had every earlier
// line's findings.
pub fn Table.read(edit self, line: Line, step: Counter?, so_far: Collector) -> Findings {
  spec simple = plain_text.simplified(line.bytes)

  // A figure is only ever taken from its own column of the latest heading, in a row that fits.
  claim (every mention in result.mentions { mention.figure is :unreadable })
    or (old @heading is some(latest)
      and latest.accounts_for(result, cells.split(simple, line.is_cut)))

  // Each heading replaces the one before, and nothing else does.
  spec new_heading = if step is none and not cells.is_blank_or_border(simple) {
    (old @names).heading_in(simple)
  } else {
    none
  }

  claim @heading == (new_heading else old @heading)
  claim if step is not none or new_heading is not none { result == Findings { step } }

  // No row is lost unnoticed. It's an iteration, or else it's counted as ignored.
  claim if step is none
      and new_heading is none
      and not cells.is_blank_or_border(simple)
      and cells.is_row(cells.split(simple, line.is_cut)) {
    @ignored_rows == old @ignored_rows + if result.iteration is none { 1 } else { 0 }
  }

  text = plain_text.simplified(line.bytes)
  match kind_of(text, line.is_cut, step, @names) {
    // A second "step **" may be the next step.
    :step => @place = @place.past_step(is_repeat: step == so_far.step and step != :unreadable)
    :border => {}
    :heading(heading) => {
      @heading = heading
      @place = @place.past_heading()
    }
    :row(row) => return @read_row(row, so_far)
    :text => @place = @place.past_text()
  }

  Findings { step }
}

type LineKind = step | border | heading(Heading) | row(List<Cell>) | text

fn kind_of(text: [u8], is_cut: Bool, step: Counter?, names: Names) -> LineKind {
  from text

  if step is not none { return :step }
  if cells.is_blank_or_border(text) { return :border }
  if names.heading_in(text) is some(heading) { return :heading(heading) }
  row = cells.split(text, is_cut)
  if cells.is_row(row) { :row(row) } else { :text }
}

fn Table.read_row(edit self, row: [Cell], so_far: Collector) -> Findings {
  claim @ignored_rows == old @ignored_rows + if result.iteration is none { 1 } else { 0 }

  fitted = @heading?.read(row)
  @place = if @heading is none { :outside } else { @place.past_row(numbering_of(fitted, so_far)) }
  if @place is :outside {
    @ignored_rows += 1
    return Findings {}
  }

  if fitted is none { @misfit_rows += 1 }
  fitted else unreadable_iteration(@names.is_required.size)
}

// `fitted` is none for a row that doesn't fit, whose numbers can't be read.
fn numbering_of(fitted: Findings?, so_far: Collector) -> Numbering {
  row = fitted else return :other
  if is_next(row.step, so_far.step?.value()) or is_next(row.iteration, so_far.latest_number) {
    return :next
  }

  if row.iteration is some(:number(0 | 1)) { :first } else { :other }
}

fn unreadable_iteration(residual_count: Size) -> Findings {
  Findings {
    iteration: :unreadable,
    mentions: List.filled_by(residual_count, residual => Mention { residual, figure: :unreadable }),
  }
}
