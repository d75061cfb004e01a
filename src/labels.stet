// The names that the user gave to steps, iterations, residuals and a table's other columns.
import ./plain_text

// What a label stands for. A residual is known by its position on the command line. Only a table's
// column can be `unwatched`.
pub type Meaning = step | iteration | residual(Size) | unwatched
pub data Label { words: List<u8>, meaning: Meaning }

// The longest comes first, so that "force ratio" isn't taken for "force".
pub type Labels { pub readonly all: List<Label> }

// A label is blank, or can't be told from another.
pub data BadLabel { label: Text }

pub fn Labels.new(step: Str, iteration: Str, residuals: [Text]) -> Labels {
  var labels = Labels { all: [] }
  labels.add(step, :step)
  labels.add(iteration, :iteration)
  for residual, name in residuals { labels.add(name, :residual(residual)) }
  labels.all.sort_by(label => -label.words.size)
  labels
}

pub fn Labels.with_unwatched(self, columns: [Text]) -> Labels {
  var labels = copy self
  for column in columns { labels.add(column, :unwatched) }
  labels.all.sort_by(label => -label.words.size)
  labels
}

fn Labels.add(edit self, label: Str, meaning: Meaning) {
  words = copy plain_text.simplified(label.bytes).trim()
  if words.is_empty() or @all.any(other => other.words == words) { fail BadLabel { label } }
  @all.push(Label { words, meaning })
}

// Looks up a whole name or label, whatever its case and spacing.
pub fn Labels.meaning_of(self, name: Str) -> Meaning? {
  simple = plain_text.simplified(name.bytes)
  @all.first_where(label => label.words == simple.trim())?.meaning
}
