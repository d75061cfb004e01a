test "reads the forms that C and Fortran print" {
  expect parse(each("0.0015", "1.5e-3", "+1.5e-03", ".15e-2", "15.e-4", "0.15d-02"))
    == :value(0.0015)
  expect parse("1.5-100") == :value(1.5e-100)
  expect parse("0.2+101") == :value(2e100)
}

test "a figure's sign is dropped" { expect parse("-2.5") == :value(2.5) }

test "a printed zero is a zero" { expect parse(each("0", "-0.0", "0.000e+00")) == :value(0.0) }

test "a NaN or an overflow isn't finite" {
  expect parse(each("nan", "-nan", "nan(ind", "inf", "+infinity", "1e999")) == :not_finite
}

test "a damaged figure is unreadable, even if it starts like a zero" {
  word =
    each("", "*****", "-", ".", "0.0e", "0e-", "0,5", "0.0.1", "0x1p3", "--0", "0-1", "n/a", "e5")
  expect parse(word) == :unreadable
}

test "any float reads back as its magnitude" (number: F64) {
  expected: Figure = if number.is_finite() { :value(number.abs()) } else { :not_finite }
  expect parse("{number}".lower_ascii()) == expected
}

test "only a number can meet a target" (target: Target) {
  expect Figure.value(target).meets(target)
  expect not each(Figure.missing, Figure.unreadable, Figure.not_finite).meets(target)
}

type Power = Int where -290 <= it <= 290

test "every form of exponent gives the same number" (digits: u16, power: Power) {
  exponent = "{if power < 0 { "-" } else { "+" }}{power.abs().zero_pad(3)}"
  expected = F64(digits) * 10.0.powi(power)
  expect parse("{each("", "-", "+")}{digits}.0{each("e", "d", "")}{exponent}") is :value(size)
    and size.is_near(expected, expected * 1e-12)
}

test "a numeral is any number in digits, however large" {
  expect is_numeral(each("0", "-1.5e-3", "1e999"))
  expect not is_numeral(each("", "nan", "-inf", "***", "0,5"))
}
