// Recognizes a table's heading, and reads rows by its columns.
import ./cells { Cell }
import ./figure
import ./findings { Findings, Mention }
import ./labels { Labels, Meaning }

pub data Heading { columns: List<Meaning> }

// Whether the row fits, and the figures found are all those in the residuals' columns and no
// others.
pub spec fn Heading.accounts_for(self, found: Findings, row: [Cell]) -> Bool {
  row.size == @columns.size
    and (every mention in found.mentions {
      any at, cell in row {
        @columns[at] == :residual(mention.residual) and identical(mention.figure, cell.figure())
      }
    })
    and every at, cell in row {
      if @columns[at] is :residual(residual) and not cell.text.is_empty() {
        any mention in found.mentions {
          mention.residual == residual and identical(mention.figure, cell.figure())
        }
      }
    }
}

// Returns what the row would say if its cells were labeled, or none if it doesn't fit.
pub fn Heading.read(self, row: [Cell]) -> Findings? {
  claim (result is not none) == (row.size == @columns.size)
  claim if result is some(found) { @accounts_for(found, row) }
  claim if result is some(found) and @columns.has(:iteration) { found.iteration is not none }

  if row.size != @columns.size { return none }
  var findings = Findings {}
  for at, cell in row {
    match @columns[at] {
      :step | :residual(_) if cell.text.is_empty() => {}
      :step => findings.step = findings.step else cell.counter()
      :iteration => findings.iteration = findings.iteration else cell.counter()
      :residual(residual) => findings.mentions.push(Mention { residual, figure: cell.figure() })
      :unwatched => {}
    }
  }

  findings
}

// `is_required` has an entry for each residual.
pub data Names { labels: Labels, is_required: List<Bool> }

// Takes a line in lower case, with one space for each run of blanks.
pub fn Names.heading_in(self, line: [u8]) -> Heading? {
  claim if result is some(heading) {
    heading.columns.has(:iteration) and every residual, is_required in @is_required {
      if is_required { heading.columns.has(:residual(residual)) }
    }
  }

  columns = if line.has('|') {
    cells.split(line).map(cell => {
      if @columns_in(cell.text) is [only] { only } else { Column { name: cell.text } }
    })
  } else {
    @columns_in(line)
  }

  meanings = columns.map(column => column.meaning)
  if not meanings.has(:iteration) { return none }
  for residual, is_required in @is_required {
    if is_required and not meanings.has(:residual(residual)) { return none }
  }

  if columns.any(column => figure.is_numeral(column.name)) { return none }
  Heading { columns: meanings }
}

type Column { name: [u8], meaning: Meaning = :unwatched }

// Splits the text at blanks, except in a name that was given, and drops each name's unit.
fn Names.columns_in(self, text: [u8]) -> List<Column> {
  units = units_in(text)
  var columns = List<Column>(), at = 0, may_be_unit = false
  while at < text.size {
    if text[at] == ' ' {
      at += 1
      continue
    }

    label = @labels.all.first_where(label => {
      text[at..].starts_with(label.words) and ends_name(text, at + label.words.size, units)
    })

    if label is none and may_be_unit and units.get(at) is some(size) {
      at += size
      may_be_unit = false
      continue
    }

    var end = at + (label?.words.size else 1)
    while not ends_name(text, end, units) { end += 1 }
    columns.push(Column { name: text[at..end], meaning: label?.meaning else :unwatched })
    at = end
    may_be_unit = true
  }

  columns
}

fn ends_name(text: [u8], at: Int, units: Map<Int, Size>) -> Bool {
  ends_word(text, at) or units.has(at)
}

fn ends_word(text: [u8], at: Int) -> Bool { text.get(at) is none | some(' ') }

// Returns the size of each pair of brackets that ends a word, by where it starts. They're paired
// in one pass, since a search from each would take minutes on a long line that closes none.
fn units_in(text: [u8]) -> Map<Int, Size> {
  var units = Map<Int, Size>(), open = List<Size>()
  for at, byte in text {
    if byte is '(' | '[' { open.push(at) }
    if byte is ')' | ']' and open.pop() is some(start) and ends_word(text, at + 1) {
      units[start] = at + 1 - start
    }
  }

  units
}
