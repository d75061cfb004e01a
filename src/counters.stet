// Reads the number that follows a step's or an iteration's label, and tells it from a banner.
import unicode
import ./findings { Counter }
import ./values { Value, separators, value_at_start }

// One character past the digits and punctuation settles it. Reading to the end of the word would
// take minutes on a long line that has many labels and no spaces.
pub fn counter_at_start(text: [u8], is_line_cut: Bool = false) -> Counter? {
  end = text.skip(text.skip(0, separators), counter_or_punctuation)
  counter_in(value_at_start(text.first_items(end + "…".size), is_line_cut))
}

// Reads the number of a step or an iteration, as in "3", "3...", "3/10" or "**". Returns none if
// the word isn't meant as one, as in "step size" or "time per iteration 0.5".
fn counter_in(value: Value) -> Counter? {
  unsigned = value.word.strip_prefix("-") else value.word
  end = unsigned.skip(0, counter_bytes)
  if end == 0 or unsigned == "?" { return none }
  rest = unsigned[end..]
  is_whole = if rest.is_empty() { not value.is_cut } else { may_follow_counter(rest) }
  if not is_whole { return none }
  :number(value.word[..value.word.size - rest.size].parse_digits(10) else return :unreadable)
}

pub const counter_bytes = ascii_set("0123456789*?,")
const punctuation = ascii_set(".!=-#>~")

const counter_or_punctuation =
  ascii_set_where(byte => counter_bytes.has(byte) or punctuation.has(byte))

fn may_follow_counter(rest: [u8]) -> Bool {
  rest is [':' | '/' | '(' | '[', ..]
    or rest.starts_with("…")
    or rest.all(byte => punctuation.has(byte))
}

// Reads "[2]", "[2/3]" or "[2 of 3]", but not a time stamp or a remark, such as "[12 iterations]".
pub fn bracketed_counter(text: [u8]) -> Counter? {
  rest = try text[text.skip(0, separators)..].strip_prefix("[")
  end = rest.skip(0, bracketed_bytes)
  if rest.get(end) != ']' { return none }
  inside = rest[..end].replace(" of ", "/")
  (number, total) = inside.cut('/')
  if total is some(part) and not is_counter(part.trim()) { return none }
  if not is_counter(number.trim()) { return none }
  counter_at_start(number)
}

const bracketed_bytes = ascii_set("0123456789*?,/ of")

fn is_counter(word: [u8]) -> Bool { word.all(byte => counter_bytes.has(byte)) }

// Whether what's left from `at` only closes a banner, as in "*** end of iteration ***". The
// opening stars come before any word, and a frame or a time stamp may stand on either side.
pub fn is_banner_end(text: [u8], at: Int) -> Bool {
  require 0 <= at <= text.size

  start = text[..at].find_where(byte => byte == '*' or byte.is_letter()) else return false
  opening = text[start..text.skip(start, border_bytes)].trim()
  extra = text[at..].trim().strip_prefix(opening) else return false
  rest = extra[extra.skip(0, "*")..]

  // Stars are looked for first, or a long line of banners would be decoded once for each.
  not opening.is_empty()
    and not rest.has('*')
    and not rest.utf8_lossy().chars.any(char => unicode.is_letter(char))
}

const border_bytes = ascii_set("* ")
