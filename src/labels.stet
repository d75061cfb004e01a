// Finds the labeled numbers in a line, such as "Step 2, iteration 5: force = 1.2E-03".
import unicode
import ./figure { Figure }
import ./findings { Counter, Findings, Mention, is_next }
import ./lines { Line }
import ./plain_text

// What a label stands for. A residual is known by its position on the command line. Only a table's
// column can be `unwatched`.
pub type Meaning = step | iteration | residual(Size) | unwatched
pub data Label { words: List<u8>, meaning: Meaning }

// The longest comes first, so that "force ratio" isn't taken for "force".
pub type Labels { pub readonly all: List<Label> }

// A label is blank, or can't be told from another.
pub data BadLabel { label: Text }

pub fn Labels.new(step: Str, iteration: Str, residuals: [Text]) -> Labels {
  var labels = Labels { all: [] }
  labels.add(step, :step)
  labels.add(iteration, :iteration)
  for residual, name in residuals { labels.add(name, :residual(residual)) }
  labels.all.sort_by(label => -label.words.size)
  labels
}

pub fn Labels.with_unwatched(self, columns: [Text]) -> Labels {
  var labels = copy self
  for column in columns { labels.add(column, :unwatched) }
  labels.all.sort_by(label => -label.words.size)
  labels
}

fn Labels.add(edit self, label: Str, meaning: Meaning) {
  words = copy plain_text.simplified(label.bytes).trim()
  if words.is_empty() or @all.any(other => other.words == words) { fail BadLabel { label } }
  @all.push(Label { words, meaning })
}

// Looks up a whole name or label, whatever its case and spacing.
pub fn Labels.meaning_of(self, name: Str) -> Meaning? {
  simple = plain_text.simplified(name.bytes)
  @all.first_where(label => label.words == simple.trim())?.meaning
}

// A line's first step number counts, unless it only goes on from the current step to the next, as
// "Step 1 failed, going on to step 2" does.
pub fn Labels.read(self, line: Line, current_step: Int? = none) -> Findings {
  @find(plain_text.simplified(line.bytes), line.is_cut, current_step)
}

// Whether the text has the residual's name, with a whole number after it.
spec fn Labels.has_number_for(self, residual: Size, text: [u8], is_cut: Bool) -> Bool {
  any label in @all {
    label.meaning == :residual(residual) and any end in label.words.size..=text.size {
      appears_at(text, label.words, end - label.words.size)
        and starts_with_number(text[end..], is_cut)
    }
  }
}

fn Labels.find(self, text: [u8], is_cut: Bool, current_step: Int?) -> Findings {
  claim every mention in result.mentions {
    if mention.figure is :value(_) { @has_number_for(mention.residual, text, is_cut) }
  }

  var findings = Findings {}, at = 0
  var next_step: Counter? = none
  while at < text.size {
    invariant every mention in findings.mentions {
      if mention.figure is :value(_) { @has_number_for(mention.residual, text, is_cut) }
    }

    label = @all.first_where(label => label.stands_at(text, at)) else {
      at += 1
      continue
    }

    at += label.words.size
    rest = text[at..]
    match label.meaning {
      :step | :iteration if is_banner_end(text, at) => {}
      :step => {
        step = counter_at_start(rest, is_cut) else bracketed_counter(rest)
        findings.step = findings.step else step
        if is_next(step, current_step) { next_step = step }
      }
      :iteration => findings.iteration = findings.iteration else counter_at_start(rest, is_cut)
      :residual(residual) => {
        value = value_at_start(rest, is_cut)
        figure = value.figure() else continue
        findings.mentions.push(Mention { residual, figure })

        // Or the exponent of "1.e+00" would be a zero for a residual that's named "e".
        if figure is :value(_) | :not_finite { at += value.end }
      }
      :unwatched => {}
    }
  }

  has_work = findings.iteration is not none or not findings.mentions.is_empty()
  if next_step is not none and findings.step?.value() == current_step and not has_work {
    findings.step = next_step
  }

  findings
}

// Whether the label is there, and isn't part of a longer word, as "step" is of "sub-step".
fn Label.stands_at(self, text: [u8], at: Int) -> Bool {
  require 0 <= at <= text.size

  if not text[at..].starts_with(@words) { return false }
  (before, after) = (text[..at], text[at + @words.size..])
  is_joined = is_in_word(before.last()) and not (@meaning is :step and ends_in_dashes(before))
  if is_joined and is_in_word(@words.first()) { return false }

  // A counter touches its label once it fills its field, as in "iteration100".
  touches_counter = after is ['1'..='9', ..] and match @meaning {
    :step => not is_in_path(before, after)
    :iteration => true
    :residual(_) | :unwatched => false
  }

  touches_counter or not (is_in_word(after.first()) and is_in_word(@words.last()))
}

// A single one after a word is a hyphen, and doesn't count.
fn ends_in_dashes(text: [u8]) -> Bool {
  rest = text.strip_suffix("-") else return false
  rest.ends_with("-") or not is_in_word(rest.last())
}

// Whether a label and the digits after it are part of a file's name, as in "out/step1",
// "hinge.step1" and "step1/mesh", but not "step1/3".
fn is_in_path(before: [u8], after: [u8]) -> Bool {
  if before.ends_with("/") { return true }
  if before.strip_suffix(".") is some(stem) and is_in_word(stem.last()) { return true }
  below = after[after.skip(0, counter_bytes)..].strip_prefix("/") else return false
  counter_at_start(below) is none
}

fn is_in_word(byte: u8?) -> Bool {
  byte is some('a'..='z' | '0'..='9' | '_' | '-' | 0x80..=0xff)
}

// The word after a label. It's `is_announced` if there's a separator, such as "=", between the two.
type Value { word: [u8], end: Size, is_announced: Bool, is_cut: Bool }

const separators = ascii_set(" =:#")

// Whether a whole number follows the separators, and not just a part of a word, as "0" is of "0,5".
spec fn starts_with_number(text: [u8], is_line_cut: Bool) -> Bool {
  start = text.find_where(byte => byte is not ' ' | '=' | ':' | '#') else text.size
  any end in start..=text.size {
    figure.is_number(text[start..end]) and is_after_word(text[end..], is_line_cut)
  }
}

spec fn is_after_word(rest: [u8], is_line_cut: Bool) -> Bool {
  match rest {
    [] | [','] => not is_line_cut
    [',', '0'..='9', ..] => false
    [' ' | ',' | ';' | ')' | ']' | '}' | '|', ..] => true
    else => false
  }
}

fn value_at_start(text: [u8], is_line_cut: Bool) -> Value {
  claim if figure.is_number(result.word) and not result.is_cut {
    starts_with_number(text, is_line_cut)
  }

  start = text.skip(0, separators)
  var end = start
  while end < text.size and not ends_word(text[end], text.get(end + 1)) { end += 1 }
  Value {
    word: text[start..end],
    end,
    is_announced: not text[..start].trim().is_empty(),
    is_cut: is_line_cut and text[end..] is [] | [','],
  }
}

// A comma before a digit stays in the word, or the decimal comma of "0,5" would leave a zero.
fn ends_word(byte: u8, next: u8?) -> Bool {
  byte is ' ' | ';' | ')' | ']' | '}' | '|' or (byte == ',' and next is not some('0'..='9'))
}

// One character past the digits and punctuation settles it. Reading to the end of the word would
// take minutes on a long line that has many labels and no spaces.
fn counter_at_start(text: [u8], is_line_cut: Bool = false) -> Counter? {
  end = text.skip(text.skip(0, separators), counter_or_punctuation)
  value_at_start(text.first_items(end + "…".size), is_line_cut).counter()
}

// Reads the number of a step or an iteration, as in "3", "3...", "3/10" or "**". Returns none if
// the word isn't meant as one, as in "step size" or "time per iteration 0.5".
fn Value.counter(self) -> Counter? {
  unsigned = @word.strip_prefix("-") else @word
  end = unsigned.skip(0, counter_bytes)
  if end == 0 or unsigned == "?" { return none }
  rest = unsigned[end..]
  is_whole = if rest.is_empty() { not @is_cut } else { may_follow_counter(rest) }
  if not is_whole { return none }
  :number(@word[..@word.size - rest.size].parse_digits(10) else return :unreadable)
}

const counter_bytes = ascii_set("0123456789*?,")
const punctuation = ascii_set(".!=-#>~")

const counter_or_punctuation =
  ascii_set_where(byte => counter_bytes.has(byte) or punctuation.has(byte))

fn may_follow_counter(rest: [u8]) -> Bool {
  rest is [':' | '/' | '(' | '[', ..]
    or rest.starts_with("…")
    or rest.all(byte => punctuation.has(byte))
}

// Reads "[2]", "[2/3]" or "[2 of 3]", but not a time stamp or a remark, such as "[12 iterations]".
fn bracketed_counter(text: [u8]) -> Counter? {
  rest = try text[text.skip(0, separators)..].strip_prefix("[")
  end = rest.skip(0, bracketed_bytes)
  if rest.get(end) != ']' { return none }
  inside = rest[..end].replace(" of ", "/")
  (number, total) = inside.cut('/')
  if total is some(part) and not is_counter(part.trim()) { return none }
  if not is_counter(number.trim()) { return none }
  counter_at_start(number)
}

const bracketed_bytes = ascii_set("0123456789*?,/ of")

fn is_counter(word: [u8]) -> Bool { word.all(byte => counter_bytes.has(byte)) }

// Whether what's left from `at` only closes a banner, as in "*** end of iteration ***". The
// opening stars come before any word, and a frame or a time stamp may stand on either side.
fn is_banner_end(text: [u8], at: Int) -> Bool {
  require 0 <= at <= text.size

  start = text[..at].find_where(byte => byte == '*' or byte.is_letter()) else return false
  opening = text[start..text.skip(start, border_bytes)].trim()
  extra = text[at..].trim().strip_prefix(opening) else return false
  rest = extra[extra.skip(0, "*")..]

  // Stars are looked for first, or a long line of banners would be decoded once for each.
  not opening.is_empty()
    and not rest.has('*')
    and not rest.utf8_lossy().chars.any(char => unicode.is_letter(char))
}

const border_bytes = ascii_set("* ")

// Returns none if the label is only part of a sentence, as in "force converged".
fn Value.figure(self) -> Figure? {
  // What's left of a number that was cut short is never trusted, since "0.5e+03" starts with "0".
  claim if @is_cut { result is none or result is some(:unreadable) }
  claim if result is some(:value(_)) { figure.is_number(@word) }

  if @is_cut { return :unreadable }
  parsed = figure.parse(@word)
  is_meant_as_figure = @is_announced or @word.any(byte => byte.is_digit() or byte == '*')
  if parsed is :unreadable and not is_meant_as_figure { none } else { parsed }
}
