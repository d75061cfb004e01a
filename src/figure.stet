// One error figure, as a solver prints it.

// The size of a residual. Its sign doesn't matter.
pub type Magnitude = F64 where 0.0 <= it <= F64.max_value()
pub type Target = F64 where 0.0 < it <= F64.max_value(), "needs a target above zero"

// `not_finite` is a NaN or an infinity, which is what a solver prints once its numbers overflow.
pub type Figure = missing | unreadable | not_finite | value(Magnitude)

pub fn Figure.meets(self, target: Target) -> Bool {
  claim result == (self is :value(size) and size <= target)

  match self {
    :value(magnitude) => magnitude <= target
    :missing | :unreadable | :not_finite => false
  }
}

// Reads one whole word, in lower case.
pub fn parse(word: [u8]) -> Figure {
  unsigned = word.strip_prefix("-") else word.strip_prefix("+") else word
  if is_not_finite(unsigned) { return :not_finite }
  number = with_plain_exponent(unsigned)
  if not is_decimal(number) { return :unreadable }

  // A well-formed number is only refused if it's too large for a float.
  value = number.to_float() else return :not_finite
  :value(Magnitude.of(value) else return :not_finite)
}

fn is_not_finite(word: [u8]) -> Bool {
  word == "nan" or word.starts_with("nan(") or word == "inf" or word == "infinity"
}

// Fortran writes 1.5d-3 for double precision, and drops the letter from a three-digit exponent, as
// in 1.5-100.
fn with_plain_exponent(word: [u8]) -> List<u8> {
  end = word.skip(0, mantissa_bytes)
  (mantissa, rest) = (word[..end], word[end..])
  match rest {
    ['d', ..] => concat([mantissa, "e", rest[1..]])
    ['+' | '-', _, _, _] if mantissa.has('.') => concat([mantissa, "e", rest])
    else => copy word
  }
}

const mantissa_bytes = ascii_set("0123456789.")

fn is_decimal(word: [u8]) -> Bool {
  (mantissa, exponent) = word.cut('e')
  (whole, fraction) = mantissa.cut('.')
  if not is_digits(concat([whole, fraction else ""])) { return false }
  power = exponent else return true
  is_digits(power.strip_prefix("-") else power.strip_prefix("+") else power)
}

fn is_digits(word: [u8]) -> Bool { not word.is_empty() and word.all(byte => byte.is_digit()) }
