// Finds the labeled numbers in a line, such as "Step 2, iteration 5: force = 1.2E-03".
import ./counters { bracketed_counter, counter_at_start, counter_bytes, is_banner_end }
import ./findings { Counter, Findings, Mention, is_next }
import ./lines { Line }
import ./plain_text
import ./values { starts_with_number, value_at_start }

// What a label stands for. A residual is known by its position on the command line. Only a table's
// column can be `unwatched`.
pub type Meaning = step | iteration | residual(Size) | unwatched
pub data Label { words: List<u8>, meaning: Meaning }

// The longest comes first, so that "force ratio" isn't taken for "force".
pub type Labels { pub readonly all: List<Label> }

// A label is blank, or can't be told from another.
pub data BadLabel { label: Text }

pub fn Labels.new(step: Str, iteration: Str, residuals: [Text]) -> Labels {
  var labels = Labels { all: [] }
  labels.add(step, :step)
  labels.add(iteration, :iteration)
  for residual, name in residuals { labels.add(name, :residual(residual)) }
  labels.all.sort_by(label => -label.words.size)
  labels
}

pub fn Labels.with_unwatched(self, columns: [Text]) -> Labels {
  var labels = copy self
  for column in columns { labels.add(column, :unwatched) }
  labels.all.sort_by(label => -label.words.size)
  labels
}

fn Labels.add(edit self, label: Str, meaning: Meaning) {
  words = copy plain_text.simplified(label.bytes).trim()
  if words.is_empty() or @all.any(other => other.words == words) { fail BadLabel { label } }
  @all.push(Label { words, meaning })
}

// Looks up a whole name or label, whatever its case and spacing.
pub fn Labels.meaning_of(self, name: Str) -> Meaning? {
  simple = plain_text.simplified(name.bytes)
  @all.first_where(label => label.words == simple.trim())?.meaning
}

// A line's first step number counts, unless it only goes on from the current step to the next, as
// "Step 1 failed, going on to step 2" does.
pub fn Labels.read(self, line: Line, current_step: Int? = none) -> Findings {
  @find(plain_text.simplified(line.bytes), line.is_cut, current_step)
}

// Whether the text has the residual's name, with a whole number after it.
spec fn Labels.has_number_for(self, residual: Size, text: [u8], is_cut: Bool) -> Bool {
  any label in @all {
    label.meaning == :residual(residual) and any end in label.words.size..=text.size {
      appears_at(text, label.words, end - label.words.size)
        and starts_with_number(text[end..], is_cut)
    }
  }
}

fn Labels.find(self, text: [u8], is_cut: Bool, current_step: Int?) -> Findings {
  claim every mention in result.mentions {
    if mention.figure is :value(_) { @has_number_for(mention.residual, text, is_cut) }
  }

  var findings = Findings {}, at = 0
  var next_step: Counter? = none
  while at < text.size {
    invariant every mention in findings.mentions {
      if mention.figure is :value(_) { @has_number_for(mention.residual, text, is_cut) }
    }

    label = @all.first_where(label => label.stands_at(text, at)) else {
      at += 1
      continue
    }

    at += label.words.size
    rest = text[at..]
    match label.meaning {
      :step | :iteration if is_banner_end(text, at) => {}
      :step => {
        step = counter_at_start(rest, is_cut) else bracketed_counter(rest)
        findings.step = findings.step else step
        if is_next(step, current_step) { next_step = step }
      }
      :iteration => findings.iteration = findings.iteration else counter_at_start(rest, is_cut)
      :residual(residual) => {
        value = value_at_start(rest, is_cut)
        figure = value.figure() else continue
        findings.mentions.push(Mention { residual, figure })

        // Or the exponent of "1.e+00" would be a zero for a residual that's named "e".
        if figure is :value(_) | :not_finite { at += value.end }
      }
      :unwatched => {}
    }
  }

  has_work = findings.iteration is not none or not findings.mentions.is_empty()
  if next_step is not none and findings.step?.value() == current_step and not has_work {
    findings.step = next_step
  }

  findings
}

// Whether the label is there, and isn't part of a longer word, as "step" is of "sub-step".
fn Label.stands_at(self, text: [u8], at: Int) -> Bool {
  require 0 <= at <= text.size

  if not text[at..].starts_with(@words) { return false }
  (before, after) = (text[..at], text[at + @words.size..])
  is_joined = is_in_word(before.last()) and not (@meaning is :step and ends_in_dashes(before))
  if is_joined and is_in_word(@words.first()) { return false }

  // A counter touches its label once it fills its field, as in "iteration100".
  touches_counter = after is ['1'..='9', ..] and match @meaning {
    :step => not is_in_path(before, after)
    :iteration => true
    :residual(_) | :unwatched => false
  }

  touches_counter or not (is_in_word(after.first()) and is_in_word(@words.last()))
}

// A single one after a word is a hyphen, and doesn't count.
fn ends_in_dashes(text: [u8]) -> Bool {
  rest = text.strip_suffix("-") else return false
  rest.ends_with("-") or not is_in_word(rest.last())
}

// Whether a label and the digits after it are part of a file's name, as in "out/step1",
// "hinge.step1" and "step1/mesh", but not "step1/3".
fn is_in_path(before: [u8], after: [u8]) -> Bool {
  if before.ends_with("/") { return true }
  if before.strip_suffix(".") is some(stem) and is_in_word(stem.last()) { return true }
  below = after[after.skip(0, counter_bytes)..].strip_prefix("/") else return false
  counter_at_start(below) is none
}

fn is_in_word(byte: u8?) -> Bool {
  byte is some('a'..='z' | '0'..='9' | '_' | '-' | 0x80..=0xff)
}
