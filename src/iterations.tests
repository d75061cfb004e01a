import ./helpers { Present, labeled }

fn row(number: Int?, a: Figure, b: Figure) -> Event {
  :iteration(Iteration { number, figures: [a, b] })
}

test "an iteration's figures may be on one line or on several" {
  expected: List<Event> = [:new_step(:number(1)), row(1, :value(1.0), :value(2.0))]
  expect labeled("step 1 iter 1 a=1 b=2/") == expected
  expect labeled("step 1/iter 1/b=2/solving/a=1/") == expected
  expect labeled("step 1 iter 1 a=1/step 1 iter 1 b=2/") == expected
}

test "a figure isn't carried into the next iteration or step" {
  expect labeled("iter 1 a=1/iter 2 b=2/step 2/a=3/")
    == [row(1, :value(1.0), :missing), row(2, :missing, :value(2.0)), :new_step(:number(2))]
}

test "an iteration with no figures still counts" {
  expect labeled("iter 1/") == [row(1, :missing, :missing)]
}

test "only the first figure for each residual counts, even if it's unreadable" {
  expect labeled("a=0 b=0/iter 1 a=*** a=0/b=2/b=0/") == [row(1, :unreadable, :value(2.0))]
}

test "a lower iteration number begins a new attempt" {
  expect labeled("iter 7/iter 1/")
    == [row(7, :missing, :missing), :new_attempt, row(1, :missing, :missing)]
}

test "an iteration is reported as soon as it has all its figures" {
  var collector = Collector(1, :by_number)
  mentions = [findings.Mention { residual: 0, figure: :not_finite }]
  expect collector.add(Findings { iteration: :number(1), mentions: copy mentions[..] }).size == 1
}

test "by line, each line that has a figure is an iteration" {
  expect labeled("a=1/solving/b=2/step 2/a=3 b=4/", :by_line) == [
    row(1, :value(1.0), :missing),
    row(2, :missing, :value(2.0)),
    :new_step(:number(2)),
    row(1, :value(3.0), :value(4.0)),
  ]
}

test "each unreadable counter begins an iteration" {
  expect labeled("iter 99 a=1/iter **/b=2/iter **/iter ** a=3/") == [
    row(99, :value(1.0), :missing),
    row(none, :missing, :value(2.0)),
    row(none, :missing, :missing),
    row(none, :value(3.0), :missing),
  ]
}

test "a retry is still seen after an unreadable counter" {
  expect labeled("iter 99/iter **/iter 1/").has(:new_attempt)
  expect not labeled("iter 7/iter **/iter 9/").has(:new_attempt)
}

// Returns a letter for each event: S for a step, A for an attempt and i for an iteration.
fn outline(log: Str, grouping: Grouping = :by_number) -> Text {
  labeled("{log}/", grouping)
    .map(event => match event {
      :new_step(_) => "S"
      :new_attempt => "A"
      :iteration(_) => "i"
    })
    .join("")
}

test "a second unreadable step begins only where the iterations start over" {
  expect outline("step 99/iter 1/step **") == "SiS"
  expect outline("step **/iter 1/iter 2/step **/iter 1/step **/iter 1") == "SiiSiSi"
  expect outline("step ** iter 1/step ** iter 2/step ** iter 1") == "SiiSi"
  expect outline("step **/iter 0/step **/iter 1/step **/iter 2") == "Siii"
  expect outline("step **/iter 1/iter 2/step ** iter 2/step ** done") == "Sii"
  expect outline("step **/iter 1/step **/iter 2/iter 1") == "SiiAi"
}

test "by line, a second unreadable step begins after a label on a line of its own" {
  expect outline("step **/a=1/a=1/step ** done/step **/a=1/step ** done", :by_line) == "SiiSi"
  expect outline("step ** a=1/step ** a=1", :by_line) == "Sii"
}

test "a line that differs from an iteration's figures adds none to it" {
  label = each("iter 2x", "ite", "")
  expect labeled("iter 1 a=0/{label} a=5 b=0/") == [row(1, :value(0.0), :missing)]
  expect labeled("iter 1 a=5/{label} a=5 b=0/") == [row(1, :value(5.0), :value(0.0))]
  expect labeled("iter 1 a=5/{label} a=0/b=2/") == [row(1, :value(5.0), :value(2.0))]
}

test "a changed figure under the same number begins an iteration that takes nothing from the last" {
  expect labeled("iter 1 a=0/iter 1 a=5 b=0/")
    == [row(1, :value(0.0), :missing), row(1, :value(5.0), :value(0.0))]
  expect labeled("iter 1 a=5/iter 1 a=5 b=0/") == [row(1, :value(5.0), :value(0.0))]
  expect labeled("iter 1 a=5/iter 1 a=0/b=2/")
    == [row(1, :value(5.0), :missing), row(1, :value(0.0), :value(2.0))]
  expect labeled("iter 1 a=5 b=0/iter 1 a=0/")
    == [row(1, :value(5.0), :value(0.0)), row(1, :value(0.0), :missing)]
}

test "only the first line of figures after a repeated number can begin an iteration" {
  expect outline("iter 1 a=1 b=1/iter 1/iter 1/solving/b=2") == "ii"
  expect outline("iter 1 a=1 b=1/iter 1") == "i"
  expect outline("iter 1 a=1 b=1/iter 1/a=1/b=2") == "i"
  expect outline("iter 1 a=1/iter 1 b=1/a=2") == "i"
  expect outline("iter 1 a=1 b=1/iter 1/step 2/a=2") == "iS"
  expect outline("iter 1 a=1 b=1/iter 1/iter 2/a=2") == "ii"
}

type Number = Int where 1 <= it <= 3

test "every iteration whose figures change is handed on, however it's numbered and laid out" (
  printed: List<(Number, Present, Present)>,
) {
  after_label = each(" ", "/", "/solving/")
  (is_split, repeats_label) = (each(true, false), each(true, false))
  var log = "", expected = List<Event>(), previous: (Number, Figure)? = none
  for (number, a, b) in printed {
    // Nothing on its first line would tell this one from a summary of the one before.
    if previous == (number, a.figure) { continue }
    label = "iter {number}{after_label}"
    between = "{if is_split { "/" } else { " " }}{if repeats_label { label } else { "" }}"
    log += "{label}a={a.text}{between}b={b.text}/".repeat(2)
    if previous is some((before, _)) and number < before { expected.push(:new_attempt) }
    expected.push(row(number, a.figure, b.figure))
    previous = (number, a.figure)
  }

  expect labeled(log) == expected
}
