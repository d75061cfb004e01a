// Finds the word that follows a label, and reads it as a figure.
import ./figure { Figure }

// It's `is_announced` if there's a separator, such as "=", between the label and the word.
pub data Value { word: [u8], end: Size, is_announced: Bool, is_cut: Bool }

pub const separators = ascii_set(" =:#")

// Whether a whole number follows the separators, and not just a part of a word, as "0" is of "0,5".
pub spec fn starts_with_number(text: [u8], is_line_cut: Bool) -> Bool {
  start = text.find_where(byte => byte is not ' ' | '=' | ':' | '#') else text.size
  any end in start..=text.size {
    figure.is_number(text[start..end]) and is_after_word(text[end..], is_line_cut)
  }
}

spec fn is_after_word(rest: [u8], is_line_cut: Bool) -> Bool {
  match rest {
    [] | [','] => not is_line_cut
    [',', '0'..='9', ..] => false
    [' ' | ',' | ';' | ')' | ']' | '}' | '|', ..] => true
    else => false
  }
}

pub fn value_at_start(text: [u8], is_line_cut: Bool) -> Value {
  claim if figure.is_number(result.word) and not result.is_cut {
    starts_with_number(text, is_line_cut)
  }

  start = text.skip(0, separators)
  var end = start
  while end < text.size and not ends_word(text[end], text.get(end + 1)) { end += 1 }
  Value {
    word: text[start..end],
    end,
    is_announced: not text[..start].trim().is_empty(),
    is_cut: is_line_cut and text[end..] is [] | [','],
  }
}

// A comma before a digit stays in the word, or the decimal comma of "0,5" would leave a zero.
fn ends_word(byte: u8, next: u8?) -> Bool {
  byte is ' ' | ';' | ')' | ']' | '}' | '|' or (byte == ',' and next is not some('0'..='9'))
}

// Returns none if the label is only part of a sentence, as in "force converged".
pub fn Value.figure(self) -> Figure? {
  // What's left of a number that was cut short is never trusted, since "0.5e+03" starts with "0".
  claim if @is_cut { result is none or result is some(:unreadable) }
  claim if result is some(:value(_)) { figure.is_number(@word) }

  if @is_cut { return :unreadable }
  parsed = figure.parse(@word)
  is_meant_as_figure = @is_announced or @word.any(byte => byte.is_digit() or byte == '*')
  if parsed is :unreadable and not is_meant_as_figure { none } else { parsed }
}
