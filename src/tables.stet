// Follows a table of residuals through a solver's output, and turns each of its rows into what one
// labeled line would say.
import ./cells { Cell }
import ./headings { Heading, Names }
import ./labels { Counter, Findings, Mention }
import ./lines { Line }

pub type Table { names: Names, heading: Heading? = none }

pub fn Table.new(names: Names) -> Table { Table { names } }

// `step` is the number after a step's label, if the line has one.
pub fn Table.read(edit self, line: Line, step: Counter?) -> Findings {
  if step is not none { return Findings { step } }
  text = labels.simplified(line.bytes)
  if @names.heading_in(text) is some(heading) {
    @heading = heading
    return Findings {}
  }

  row = cells.split(text, line.is_cut)
  if cells.form_row(row) { @read_row(row) } else { Findings {} }
}

fn Table.read_row(self, row: [Cell]) -> Findings {
  heading = @heading else return Findings {}
  heading.read(row) else unreadable_iteration(@names.is_required.size)
}

fn unreadable_iteration(residual_count: Size) -> Findings {
  Findings {
    iteration: :unreadable,
    mentions: List.filled_by(residual_count, residual => Mention { residual, figure: :unreadable }),
  }
}
