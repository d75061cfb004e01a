import ./figure { Figure }
import ./helpers { Present, Printed }

fn usual_labels() -> Labels {
  Labels("step", "iteration", ["force", "Contact  Force", "|du|"]) catch _ { panic("all differ") }
}

fn read(text: [u8], is_cut: Bool = false, known: Labels = usual_labels()) -> Findings {
  findings_in(Line { bytes: copy text, is_cut }, known, current_step: none)
}

fn read_cut(text: Str) -> Findings { read(text, is_cut: true) }

fn force_is(figure: Figure) -> Findings { Findings { mentions: [Mention { residual: 0, figure }] } }

test "finds each label, whatever its case and spacing" {
  expect read("STEP 2/10, Iteration #5:  contact\tforce=3,FORCE : 1.5D-03 (|du|0.25)") == Findings {
    step: :number(2),
    iteration: :number(5),
    mentions: [
      Mention { residual: 1, figure: :value(3.0) },
      Mention { residual: 0, figure: :value(0.0015) },
      Mention { residual: 2, figure: :value(0.25) },
    ],
  }
}

test "a label has to be a whole word, with a value" {
  text = each("substep 3", "sub-step 3", "steps 3", "step 0.01", "step 1e-3", "step size", "step")
  expect read(text) == Findings {}
  expect read(each("force2 = 1", "max_force = 1", "force converged", "force")) == Findings {}
}

test "a counter that has overflowed or is damaged is unreadable" {
  counter = each("*", "**", "***:", "**/200", "**.", "??", "1*", "1,000", "-32768", "9".repeat(19))
  expect read("iteration {counter}") == Findings { iteration: :unreadable }
  expect read("step {counter}") == Findings { step: :unreadable }
  expect read(each("iteration***", "*** iteration ** ***", "*** iteration **")).iteration
    == :unreadable
}

test "a counter is read whatever punctuation follows it" (number: u16) {
  ending =
    each(".", "!", "=", "-", "#", ">", "~", "…", ":", "/9", "(of 9)", "[9]").repeat(each(1, 3))
  expect read("step {number}{ending} iteration {number}{ending}")
    == Findings { step: :number(number), iteration: :number(number) }
}

test "no counter is read from the start of a longer word" (number: u16) {
  ending = each(".5", ".e-3", "e3", "-01-07", "..9", ".vtk", "ms", "%", "µs")
  expect read("step {number}{ending} iteration {number}{ending}...") == Findings {}
}

test "an iteration's number may fill its field" {
  expect read("iteration100") == Findings { iteration: :number(100) }
  expect read(each("iteration100.vtk", "iteration0100", "iterations100")) == Findings {}
}

test "a step's number may be unreadable in brackets, or follow a word and dashes" {
  expect read("Step [**/300]") == Findings { step: :unreadable }
  expect read(each("done---Step 2", "done...step2")) == Findings { step: :number(2) }
}

test "dashes and brackets don't make a figure, or an iteration's number" {
  expect read(each("--force 0", "force1", "--iteration 2", "iteration [2]")) == Findings {}
  expect read("force [0]") == force_is(:unreadable)
}

test "a banner or a measurement isn't a counter" {
  text = each(
    "*** end of iteration ***",
    " ** last iteration ******",
    "*** end of step ***",
    "-- iteration --",
    "per iteration: 0.5",
    "per iteration 12ms",
    "iteration:",
    "another iteration?",
    "last iteration 2027-01-07",
  )
  expect read(text) == Findings {}
}

test "a banner's stars are never a counter, and an overflowed figure's never open a banner" {
  stamp = each("", "  ", "[12:00:01] ", "0: ", "# ", "2027-01-07 12:00:01.5 | ")
  stars = "*".repeat(each(1..=4))
  border = each(stars, "* {stars} *")
  expect read("{stamp}{border} end of {each("step", "iteration")} {border}") == Findings {}
  expect read("{stamp}{each("substep", "force =")} {stars} iteration {stars}").iteration
    == :unreadable
}

type Trimming = List<u8> where it.size <= 12

test "whatever follows a banner's stars, only a letter or a star makes them a counter" (
  picks: Trimming,
) {
  marks = " |=-#:./[]()?,0159│—…".char_list()
  trimming = picks.map(pick => "{marks[pick % marks.size]}").join("")
  (label, stars) = (each("step", "iteration"), each("*", "***", "* * *"))
  expect read("{trimming}{stars} end of {label} {stars}{trimming}") == Findings {}

  unreadable = read("{label} **")
  for rest in ["force", "é", "*"] {
    expect read("{stars} {label} {stars} |{trimming}{rest}") == unreadable
  }

  expect read("solving {stars} {label} {stars} {trimming}") == unreadable
  expect read("***{stars} {label} {stars} {trimming}") == unreadable
}

test "color codes are skipped" {
  expect read("\u{1b}[1;31mforce\u{1b}[0m = \u{1b}[32m0.5\u{1b}[m") == force_is(:value(0.5))
}

test "the codes that terminfo gives for plain text are skipped" {
  plain = each("\u{1b}(B\u{1b}[m", "\u{1b}[m\u{f}")
  expect read("force = \u{1b}[32m0.5{plain}") == force_is(:value(0.5))
}

test "a broken color code doesn't turn a figure into zero" {
  expect read(each("force = \u{1b}[5.0", "force = 0\u{1b}[5")) == force_is(:unreadable)
}

table Code    | text: Str {
  reset       | "\u{1b}[m"
  true_color  | "\u{1b}[1;38:2:0:90:255m"
  erase_line  | "\u{1b}[K"
  hide_cursor | "\u{1b}[?25l"
  ascii       | "\u{1b}(B"
  shift_in    | "\u{f}"
}

test "a line reads the same with codes anywhere in it" (codes: List<(u8, Code)>) {
  text = "step 12 iteration 3 force = 1.5e-3"
  var colored: Text = ""
  for at in 0..=text.size {
    for (place, code) in codes {
      if place % (text.size + 1) == at { colored += code.text }
    }

    colored += text[at..].first_bytes(1)
  }

  expect read(colored) == read(text)
}

test "a code that's cut short never changes a figure" (code: Code, size: u16) {
  number = "{size}.25"
  at = each(0..=number.size)
  broken = code.text[..each(0..code.text.size)]
  figure = read("force = {number[..at]}{broken}{number[at..]}").figure(0)
  expect figure is :unreadable or figure == :value(F64(size) + 0.25)
}

test "a figure that's announced but damaged is unreadable" {
  expect read(each("force =", "force: n/a", "force ******", "force 0,5", "force = 0.0e"))
    == force_is(:unreadable)
}

test "a NaN needs no separator" { expect read("force NaN") == force_is(:not_finite) }

test "no part of a figure is trusted when the line is cut" {
  text = "force = 0.5E+03"
  expect read_cut(text[..each(5..=text.size)]) == force_is(:unreadable)
  expect read_cut("force = 0,") == force_is(:unreadable)
  expect read_cut("force = 0.5 and") == force_is(:value(0.5))
  expect read_cut(each("step 1", "step1", "step [1")) == Findings {}
}

test "any bytes after a label can be read" (bytes: List<u8>, is_cut: Bool) {
  _ = read(concat([each("force ", "step ", "\u{1b}["), bytes]), is_cut)
}

test "an exponent isn't taken for another residual's figure" {
  known = Labels("step", "iteration", ["force", "e", "d"])
  text = each("force = 1.E+00", "force 1.D+00")
  expect read(text, known: known) == force_is(:value(1.0))
}

test "only a line's first counter of each kind counts" {
  expect read("step 2 iteration 5 (best was step 1 iteration 3) step size 0.1")
    == Findings { step: :number(2), iteration: :number(5) }
}

test "a line has a figure for a residual only if all that it prints for it agree" (
  first: Present,
  others: List<(Present, u8)>,
) {
  var text = "force = {each(first.forms())}"
  for (other, pick) in others {
    forms = other.forms()
    text += ", contact force = 7, max force = {forms[pick % forms.size]}"
  }

  all_agree = others.all(((other, _)) => other.figure == first.figure)
  expect read(text).figure(0) == if all_agree { first.figure } else { :unreadable }
}

test "any two ways to print the same figure agree" {
  first = each(Printed.all.filter(it => it is not :absent))
  second = each(Printed.all.filter(it => it.figure == first.figure))
  expect read("force = {each(first.forms())}, force = {each(second.forms())}").figure(0)
    == first.figure
}

type StepNumber = Int where it >= 1

// Each of the ways to print a step's label and its number.
fn labeled_step(number: StepNumber) -> Text {
  label = each("Step", "Step ", "STEP: ")
  (before, after) = each(
    ("", ""),
    ("", "/300"),
    ("[", "]"),
    ("[", "/300]"),
    ("[  ", " / 300 ]"),
    ("[", " of 300]"),
    ("[", "/**]"),
  )
  "{label}{before}{number}{after}"
}

test "a step's number is read however it's spaced, bracketed or ruled" (number: StepNumber) {
  border = each("", "-", "---", "===", " *** ")
  expect read("{each("", "[12:00:01] ")}{border}{labeled_step(number)}{border}")
    == Findings { step: :number(number) }
}

test "no step is read from the end of a longer word" (number: StepNumber) {
  expect read("{each("sub", "sub-", "---sub-", "time_", "2-")}{labeled_step(number)}")
    == Findings {}
}

test "no step is read from a file's name" (number: StepNumber) {
  (before, after) =
    each(("", ".inp"), ("", "_a"), ("", "/mesh.inp"), ("", "/1.vtk"), ("out/", ""), ("hinge.", ""))
  expect read("Reading {before}step{number}{after}") == Findings {}
}

test "brackets after a step's label may hold something else" (number: StepNumber) {
  rest = each(":00:01]", " iterations]", ".5]", "/01/2027]", " s]", "")
  expect read("end of step [{number}{rest}") == Findings {}
}
