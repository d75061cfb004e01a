// Finds the labeled numbers in a line, such as "Step 2, iteration 5: force = 1.2E-03".
import ./counters { bracketed_counter, counter_at_start, counter_bytes, is_banner_end }
import ./findings { Counter, Findings, Mention, is_next }
import ./labels { Label, Labels }
import ./lines { Line }
import ./plain_text
import ./values { starts_with_number, value_at_start }

// `current_step` is the latest step's number, if there has been one.
pub fn findings_in(line: Line, labels: Labels, current_step: Counter?) -> Findings {
  spec text = plain_text.simplified(line.bytes)
  claim every mention in result.mentions {
    if mention.figure is :value(_) { has_number_for(labels, mention.residual, text, line.is_cut) }
  }

  var found = scan(plain_text.simplified(line.bytes), line.is_cut, labels)
  if found.next_step(current_step?.value()) is some(next) { found.findings.step = next }
  found.findings
}

// `findings` has the line's first step number, and `later_steps` has any others.
type Scan { findings: Findings, later_steps: List<Counter> }

// Returns the next step if the line only goes on to it from the current one, as "Step 1 failed,
// going on to step 2" does.
fn Scan.next_step(self, current: Int?) -> Counter? {
  if @findings.iteration is not none or not @findings.mentions.is_empty() { return none }
  if @findings.step?.value() != current { return none }
  @later_steps.first_where(step => is_next(step, current))
}

// Whether the text has the residual's name, with a whole number after it.
spec fn has_number_for(labels: Labels, residual: Size, text: [u8], is_cut: Bool) -> Bool {
  any label in labels.all {
    label.meaning == :residual(residual) and any end in label.words.size..=text.size {
      appears_at(text, label.words, end - label.words.size)
        and starts_with_number(text[end..], is_cut)
    }
  }
}

fn scan(text: [u8], is_cut: Bool, labels: Labels) -> Scan {
  var findings = Findings {}, later_steps = List<Counter>(), at = 0
  while at < text.size {
    label = labels.all.first_where(label => stands_at(label, text, at)) else {
      at += 1
      continue
    }

    at += label.words.size
    rest = text[at..]
    match label.meaning {
      :step | :iteration if is_banner_end(text, at) => {}
      :step => {
        step = counter_at_start(rest, is_cut) else bracketed_counter(rest) else continue
        if findings.step is none { findings.step = step } else { later_steps.push(step) }
      }
      :iteration => findings.iteration = findings.iteration else counter_at_start(rest, is_cut)
      :residual(residual) => {
        value = value_at_start(rest, is_cut)
        figure = value.figure() else continue
        findings.mentions.push(Mention { residual, figure })

        // Or the exponent of "1.e+00" would be a zero for a residual that's named "e".
        if figure is :value(_) | :not_finite { at += value.end }
      }
      :unwatched => {}
    }
  }

  Scan { findings, later_steps }
}

// Whether the label is there, and isn't part of a longer word, as "step" is of "sub-step".
fn stands_at(label: Label, text: [u8], at: Int) -> Bool {
  require 0 <= at <= text.size

  if not text[at..].starts_with(label.words) { return false }
  (before, after) = (text[..at], text[at + label.words.size..])
  is_joined = is_in_word(before.last()) and not (label.meaning is :step and ends_in_dashes(before))
  if is_joined and is_in_word(label.words.first()) { return false }

  // A counter touches its label once it fills its field, as in "iteration100".
  touches_counter = after is ['1'..='9', ..] and match label.meaning {
    :step => not is_in_path(before, after)
    :iteration => true
    :residual(_) | :unwatched => false
  }

  touches_counter or not (is_in_word(after.first()) and is_in_word(label.words.last()))
}

// A single one after a word is a hyphen, and doesn't count.
fn ends_in_dashes(text: [u8]) -> Bool {
  rest = text.strip_suffix("-") else return false
  rest.ends_with("-") or not is_in_word(rest.last())
}

// Whether a label and the digits after it are part of a file's name, as in "out/step1",
// "hinge.step1" and "step1/mesh", but not "step1/3".
fn is_in_path(before: [u8], after: [u8]) -> Bool {
  if before.ends_with("/") { return true }
  if before.strip_suffix(".") is some(stem) and is_in_word(stem.last()) { return true }
  below = after[after.skip(0, counter_bytes)..].strip_prefix("/") else return false
  counter_at_start(below) is none
}

fn is_in_word(byte: u8?) -> Bool {
  byte is some('a'..='z' | '0'..='9' | '_' | '-' | 0x80..=0xff)
}
