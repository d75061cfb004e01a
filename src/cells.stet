// Splits a line of a table into cells, and tells a row from other text. Lines come in lower case,
// with one space for each run of blanks.
import unicode
import ./figure { Figure }
import ./findings { Counter }

// `is_cut` says that the line was cut off in this cell, so that it may be only part of a number.
pub data Cell { text: [u8], is_cut: Bool = false }

pub fn split(line: [u8], is_cut: Bool = false) -> List<Cell> {
  var cells = if line.has('|') {
    without_frame(line.trim()).split('|').map(text => Cell { text: text.trim() })
  } else {
    line.words().map(text => Cell { text })
  }

  if is_cut and line.last() is not some(' ' | '|') and edit cells.last() is some(last) {
    last.is_cut = true
  }

  cells
}

// Any further bar closes an empty cell.
fn without_frame(line: [u8]) -> [u8] {
  rest = line.strip_prefix("|") else line
  rest.strip_suffix("|") else rest
}

pub fn Cell.figure(self) -> Figure {
  claim (result is :missing) == @text.is_empty()
  claim if result is :value(_) { figure.is_number(@text) and not @is_cut }

  if @text.is_empty() { :missing } else if @is_cut { :unreadable } else { figure.parse(@text) }
}

pub fn Cell.counter(self) -> Counter {
  if not @is_cut and @text.parse_digits(10) is some(number) { :number(number) } else { :unreadable }
}

pub fn is_blank_or_border(line: [u8]) -> Bool {
  line.all(byte => byte is ' ' | '-' | '=' | '+' | '|')
}

pub fn form_row(cells: [Cell]) -> Bool {
  start = cells.find_where(cell => not cell.text.is_empty()) else return false
  first = cells[start]
  is_figure = figure.parse(first.text) is :value(_) | :not_finite
  if not (is_figure or first.is_stars() or first.is_run_together() or first.has_two_figures()) {
    return false
  }

  // As in "inf norm 1e-9".
  if figure.is_nan_or_inf(first.text) and cells.get(start + 1) is some(next) and next.is_word() {
    return false
  }

  2 * cells.count(cell => cell.is_numeric())
    > cells.count(cell => not cell.text.is_empty() and not cell.is_stars())
}

fn Cell.is_stars(self) -> Bool { not @text.is_empty() and @text.all(byte => byte == '*') }

fn Cell.is_word(self) -> Bool {
  not @text.is_empty()
    and not figure.is_nan_or_inf(@text)
    and @text.utf8_lossy().chars.all(char => unicode.is_letter(char))
}

fn Cell.is_numeric(self) -> Bool {
  @text.any(byte => byte.is_digit()) or figure.parse(@text) is :not_finite
}

// Whether a counter has run into the next cell, as in "2-1.0e-03" and "2*****", but not in a date.
fn Cell.is_run_together(self) -> Bool {
  end = @text.skip(0, digits_or_stars)
  end > 0
    and has_only_number_bytes(@text)
    and (@text.has('*') or (@text[end..] is ['+' | '-', ..] and @text.has('.')))
}

// Whether a figure has run into a signed one, as in "nan-1.0e-03" and "5.0e+03-1.0e-03". With no
// point, two numbers may be a date or a range.
fn Cell.has_two_figures(self) -> Bool {
  for at in 1..@text.size {
    if @text[at] is not '+' | '-' or @text[at - 1] is 'e' | 'd' { continue }
    (first, rest) = (@text[..at], @text[at..])
    is_number = has_only_number_bytes(rest) and rest.any(byte => byte.is_digit())
    return (figure.is_nan_or_inf(first) or (figure.is_numeral(first) and @text.has('.')))
      and (figure.is_nan_or_inf(rest) or is_number)
  }

  false
}

fn has_only_number_bytes(text: [u8]) -> Bool {
  text.all(byte => digits_or_stars.has(byte) or byte is '.' | '+' | '-' | 'e' | 'd')
}

const digits_or_stars = ascii_set("0123456789*")
