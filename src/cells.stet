// Splits a line of a table into cells, and tells a row from other text. Lines come in lower case,
// with one space for each run of blanks.
import unicode
import ./figure { Figure }
import ./findings { Counter }

// `is_cut` says that the line was cut off in this cell, so that it may be only part of a number.
pub data Cell { text: [u8], is_cut: Bool = false }

pub fn split(line: [u8], is_cut: Bool = false) -> List<Cell> {
  var cells = if line.has('|') {
    without_frame(line.trim()).split('|').map(text => Cell { text: text.trim() })
  } else {
    line.words().map(text => Cell { text })
  }

  if is_cut and line.last() is not some(' ' | '|') and edit cells.last() is some(last) {
    last.is_cut = true
  }

  cells
}

// Any further bar closes an empty cell.
fn without_frame(line: [u8]) -> [u8] {
  rest = line.strip_prefix("|") else line
  rest.strip_suffix("|") else rest
}

pub fn Cell.figure(self) -> Figure {
  claim (result is :missing) == @text.is_empty()
  claim if result is :value(_) { figure.is_number(@text) and not @is_cut }

  if @text.is_empty() { :missing } else if @is_cut { :unreadable } else { figure.parse(@text) }
}

pub fn Cell.counter(self) -> Counter {
  if not @is_cut and @text.parse_digits(10) is some(number) { :number(number) } else { :unreadable }
}

pub fn is_blank_or_border(line: [u8]) -> Bool {
  line.all(byte => byte is ' ' | '-' | '=' | '+' | '|')
}

pub fn is_row(cells: [Cell]) -> Bool {
  start = cells.find_where(cell => not cell.text.is_empty()) else return false
  first = cells[start]
  is_figure = figure.parse(first.text) is :value(_) | :not_finite
  if not (is_figure or first.is_stars() or first.is_run_together()) { return false }

  // As in "inf norm 1e-9".
  if figure.spells_nan_or_inf(first.text)
      and cells.get(start + 1) is some(next)
      and next.is_word() {
    return false
  }

  2 * cells.count(cell => cell.is_numeric())
    > cells.count(cell => not cell.text.is_empty() and not cell.is_stars())
}

fn Cell.is_stars(self) -> Bool { not @text.is_empty() and @text.all(byte => byte == '*') }

fn Cell.is_word(self) -> Bool {
  not @text.is_empty()
    and not figure.spells_nan_or_inf(@text)
    and @text.utf8_lossy().chars.all(char => unicode.is_letter(char))
}

fn Cell.is_numeric(self) -> Bool { has_digit(@text) or figure.spells_nan_or_inf(@text) }

// Whether it's two cells with no blank between them, because the second has overflowed into stars,
// as in "2*****", or has a sign, as in "2-1.0e-03" and "nan-1.0e-03". The first may be stars too.
fn Cell.is_run_together(self) -> Bool {
  if @text is ['0'..='9' | '*', ..] and @text.has('*') and has_only_number_bytes(@text) {
    return true
  }

  (first, second) = cut_before_sign(@text) else return false

  // With no point, two numbers may be a date or a range.
  is_first_figure = figure.spells_nan_or_inf(first) or (figure.is_numeral(first) and @text.has('.'))

  // After a counter, even a figure that has lost its digits will do, as in "2-.".
  is_after_counter = first.all(byte => byte.is_digit())
  is_second_figure = figure.spells_nan_or_inf(second)
    or (has_only_number_bytes(second) and (has_digit(second) or is_after_counter))
  is_first_figure and is_second_figure
}

// Cuts at the first sign that's neither the text's own nor an exponent's.
fn cut_before_sign(text: [u8]) -> ([u8], [u8])? {
  for at in 1..text.size {
    if text[at] is '+' | '-' and text[at - 1] is not 'e' | 'd' { return (text[..at], text[at..]) }
  }

  none
}

fn has_digit(text: [u8]) -> Bool { text.any(byte => byte.is_digit()) }

fn has_only_number_bytes(text: [u8]) -> Bool {
  text.all(byte => byte is '0'..='9' | '*' | '.' | '+' | '-' | 'e' | 'd')
}
