fn breach_after(figures: [Figure]) -> Breach? {
  var gauge = Gauge()
  for at, figure in figures { gauge.add(figure, at + 1, ceiling: 100.0) }
  gauge.breach
}

fn not_a_number() -> Figure { each(Figure.missing, Figure.unreadable, Figure.not_finite) }

test "a number has to be above both the ceiling and the number before" {
  expect breach_after([:value(each(0.0, 100.0, 100.5)), :value(101.0)])
    == Breach { ceiling: 100.0, since: 1 }
  expect breach_after([:value(5.0), :value(each(99.0, 100.0))]) is none
  expect breach_after([:value(5.0), :value(500.0), :value(each(499.0, 500.0))]) is none
}

test "a first number hasn't risen" {
  expect breach_after([:value(500.0)]) is none
  expect breach_after([not_a_number(), :value(500.0)]) is none
}

test "a figure that isn't a number is no rise, and is passed over" {
  other = not_a_number()
  expect breach_after([:value(5.0), :value(500.0), other]) is none
  expect breach_after([:value(500.0), other, :value(400.0)]) is none
  expect breach_after([:value(500.0), other, :value(600.0)]) == Breach { ceiling: 100.0, since: 1 }
}
