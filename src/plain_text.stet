// Evens out a line's case, spacing and color, so that names and figures are read in just one form.

// Returns the text with A to Z in lower case, one space for each run of blanks, and no color codes.
pub fn simplified(text: [u8]) -> List<u8> {
  var simple = List<u8>(), at = 0
  while at < text.size {
    if code_size(text[at..]) is some(size) {
      at += size
      continue
    }

    byte = text[at]
    at += 1
    if not byte.is_space() {
      simple.push(byte.lower_ascii())
    } else if simple.last() != ' ' {
      simple.push(' ')
    }
  }

  simple
}

// Returns the size of the color code that the text starts with, if it starts with a whole one. A
// terminal's code for plain text may also choose the usual character set, in one of two ways.
fn code_size(text: [u8]) -> Size? {
  if text.starts_with("\u{f}") { return 1 }
  if text.starts_with("\u{1b}(B") { return 3 }
  if not text.starts_with("\u{1b}[") { return none }
  end = text.skip(2, code_parameters)
  if text.get(end) is some(last) and last.is_letter() { end + 1 } else { none }
}

const code_parameters = ascii_set("0123456789;:?")
