// Where a solver's output stands in relation to its table, and how each kind of line changes that.

// Text that has interrupted the table may be a warning, or may head a table of results. Text right
// after a step's line may head a list of loads, whose numbers start at 1 just as iterations do.
pub type Place = outside | after_step | after_step_and_text | inside(Since) | interrupted(Since)

// The table's latest line. `step_and_heading` is a heading with no row since a step's line.
pub type Since = row | heading | step_and_heading

// Once a step has a row, its number again is only text.
pub fn Place.past_step(self, is_repeat: Bool) -> Place {
  if is_repeat and not @step_awaits_row() { @past_text() } else { :after_step }
}

pub fn Place.past_heading(self) -> Place {
  :inside(if @step_awaits_row() { :step_and_heading } else { :heading })
}

pub fn Place.past_text(self) -> Place {
  match self {
    :outside => :outside
    :after_step | :after_step_and_text => :after_step_and_text
    :inside(since) | :interrupted(since) => :interrupted(since)
  }
}

// How a row's numbers go on from those before. `first` is iteration 0 or 1, unless that's `next`.
pub type Numbering = next | first | other

// The row is the table's own unless this is `outside`.
pub fn Place.past_row(self, numbering: Numbering) -> Place {
  is_own = match self {
    :outside | :after_step_and_text => false
    :after_step | :inside(_) => true
    :interrupted(:row) => numbering is :next
    :interrupted(:heading | :step_and_heading) => numbering is :next | :first
  }

  if is_own { :inside(:row) } else { :outside }
}

// Whether no row has come since a step's line, not even an ignored one.
fn Place.step_awaits_row(self) -> Bool {
  match self {
    :outside => false
    :after_step | :after_step_and_text => true
    :inside(since) | :interrupted(since) => since is :step_and_heading
  }
}
