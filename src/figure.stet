// One error figure, as a solver prints it.

// The size of a residual. Its sign doesn't matter.
pub type Magnitude = F64 where 0.0 <= it <= F64.max_value()
pub type Target = F64 where 0.0 < it <= F64.max_value(), "needs a target above zero"

// `not_finite` is a NaN or an infinity, which is what a solver prints once its numbers overflow, or
// a number in digits that's too large for a float, such as 1e999.
pub type Figure = missing | unreadable | not_finite | value(Magnitude)

pub fn Figure.meets(self, target: Target) -> Bool {
  claim result == (self is :value(size) and size <= target)

  match self {
    :value(magnitude) => magnitude <= target
    :missing | :unreadable | :not_finite => false
  }
}

// The only words that may be read as a number, such as "-1.5e-3", ".5d+02" and "1.5-100".
pub spec fn is_number(word: [u8]) -> Bool {
  bare = if word is ['+' | '-', ..] { word[1..] } else { word }
  end = bare.find_where(byte => byte is not '0'..='9' | '.') else bare.size
  (mantissa, exponent) = (bare[..end], bare[end..])
  points = mantissa.count(byte => byte == '.')
  points <= 1 and points < mantissa.size and match exponent {
    [] => true
    ['e' | 'd', '+' | '-', ..] => are_digits(exponent[2..])
    ['e' | 'd', ..] => are_digits(exponent[1..])
    ['+' | '-', _, _, _] => points == 1 and are_digits(exponent[1..])
    else => false
  }
}

spec fn are_digits(bytes: [u8]) -> Bool {
  bytes.size > 0 and every byte in bytes { byte is '0'..='9' }
}

// Reads one whole word, in lower case.
pub fn parse(word: [u8]) -> Figure {
  claim if result is :value(_) { is_number(word) }
  claim if is_number(word) { result is :value(_) | :not_finite }
  claim result is not :missing

  unsigned = without_sign(word)
  end = unsigned.skip(0, mantissa_bytes)
  if end == 0 and spells_nan_or_inf(word) { return :not_finite }
  mantissa = unsigned[..end]
  points = mantissa.count(byte => byte == '.')
  if points > 1 or points == mantissa.size { return :unreadable }
  power = power_in(unsigned[end..], has_point: points == 1) else return :unreadable

  // A well-formed number is only refused if it's too large for a float.
  value = concat([mantissa, "e", power]).to_float() else return :not_finite
  :value(Magnitude.of(value) else return :not_finite)
}

// Whether the word is a number in digits, even one that's too large for a float.
pub fn is_numeral(word: [u8]) -> Bool {
  parse(word) is not :unreadable and not spells_nan_or_inf(word)
}

// Whether the word is NaN or Inf in letters. "1e999" isn't, though it parses as `not_finite` too.
pub fn spells_nan_or_inf(word: [u8]) -> Bool {
  name = without_sign(word)
  name == "nan" or name.starts_with("nan(") or name == "inf" or name == "infinity"
}

const mantissa_bytes = ascii_set("0123456789.")

fn without_sign(word: [u8]) -> [u8] { word.strip_prefix("-") else word.strip_prefix("+") else word }

// Fortran writes 1.5d-3 for double precision, and drops the letter from a three-digit exponent, as
// in 1.5-100.
fn power_in(exponent: [u8], has_point: Bool) -> [u8]? {
  power = match exponent {
    [] => "0".bytes
    ['e' | 'd', ..] => exponent[1..]
    ['+' | '-', _, _, _] if has_point => exponent
    else => return none
  }

  digits = without_sign(power)
  if not digits.is_empty() and digits.all(byte => byte.is_digit()) { power } else { none }
}
