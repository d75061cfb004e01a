// Returns the line's cells with a slash after each, and a question mark on one that's cut.
fn shown(line: Str, is_cut: Bool = false) -> Text {
  split(line.bytes, is_cut)
    .map(cell => "{cell.text.utf8_lossy()}{if cell.is_cut { "?" } else { "" }}/")
    .join("")
}

fn reads_as_row(line: Str) -> Bool { is_row(split(line.bytes)) }

test "a line is split at its bars, or else at its blanks" {
  expect shown(" 1 4.1e+02 - ") == "1/4.1e+02/-/"
  expect shown("1 | cpu time||2") == "1/cpu time//2/"
}

test "a bar at either end is only a frame" {
  expect shown("{each("", "|", " | ")}1 | 2{each("", "|", " | ")}") == "1/2/"
  expect shown(each("| | 2 | |", "||2||")) == "/2//"
}

test "a cut spoils only a cell that it may have shortened" {
  expect shown(each("1 0.5", "| 1 | 0.5"), is_cut: true) == "1/0.5?/"
  expect shown(each("1 0.5 ", "| 1 | 0.5 ", "| 1 | 0.5|"), is_cut: true) == "1/0.5/"
  expect shown("", is_cut: true) == ""
}

test "a border has nothing but its own characters" {
  expect is_blank_or_border(each("", " ", " ---- ----", "+==+==+", "| | |"))
  expect not is_blank_or_border(each("****", "____", "-- 1 --", "- results -"))
}

test "a row starts with a number, NaN, Inf or stars" {
  expect reads_as_row("{each("1", "-2.5", ".5d+02", "1e999", "*", "***")} 5.0 1.0")
  expect reads_as_row("| | | 2 | 5.0 |")
  expect reads_as_row("{each("", "-", "+")}{each("nan", "nan(ind)", "inf", "infinity")} 5.0 1.0")
  expect not reads_as_row(
    "{each("n1", "-", "nano", "info", "3rd", "***error", "**end**")} 5.0 1.0 2.0"
  )
  expect not reads_as_row("{each("12:00:01", "2027-01-07", "07.01.2027")} 5.0 1.0")
}

test "a row's first cell may have run into the next" {
  expect reads_as_row(
    "{each("2-1.0e-03", "2-1.0e-03-2.0e-05", "2*****", "**1.0e-03", "**-.1d+01")} 1.0"
  )
}

test "a figure that has lost its digits may run into a counter, but not into another figure" {
  expect reads_as_row("2-. 1.0") and not reads_as_row("{each("2.0", "-2", "nan")}-. 1.0 1.0")
}

test "more than half of a row's cells are numeric, apart from empty ones and stars" {
  expect reads_as_row(each("1", "1 nan -inf", "1 5.0 -", "1 0,5 ok", "1 *** ***", "| 1 | | | |"))
  expect not reads_as_row(each("1 -", "1 5.0 - -", "3 elements are distorted", "| 1 | | ok |"))
  expect not reads_as_row("| |**| - | - | 0.0 | 0.0 |")
  expect not reads_as_row(each("", "| |", "*** warning ***", "*****", "** *** ***"))
  expect not reads_as_row(each("nan detected", "nan found in element 12", "inf norm = 1e-3"))
}

fn nan_or_inf() -> Text { "{each("", "-", "+")}{each("nan", "inf", "infinity")}" }

table Letter | text: Str {
  e          | "e"
  n          | "n"
  accented   | "é"
  greek      | "Δ"
}

test "a word after NaN or Inf makes its line text, and any other cell doesn't" (
  first: Letter,
  others: List<Letter>,
) {
  word = first.text + others.map(letter => letter.text).join("")
  (start, gap) = (nan_or_inf(), each(" ", " | "))
  expect not reads_as_row("{start}{gap}{word}{gap}1e-9{gap}2")
  expect reads_as_row("5{gap}{word}{gap}1e-9{gap}2") and reads_as_row("{start}{gap}2{gap}{word}")
  for cell in ["nan", "infinity", "-inf", "-", "—", "n/a", "***", "{word}2"] {
    expect reads_as_row("{start}{gap}{cell}{gap}2")
  }

  expect reads_as_row("| {start} | | {word} | 2 |")
}

test "a row is still one when a signed figure runs into its first" (whole: u16, fraction: u8) {
  forms: List<Text> = ["{whole}.{fraction}", ".{fraction}d+02", "{whole}.0e-03", "0.{fraction}-100"]
  for first in forms + ["{whole}", "-{whole}.5e+00", "nan", "-nan", "inf", "+infinity"] {
    for second in forms {
      for rest in ["-{second}", "+{second}", "-{second}-{second}", "-{second}****"] {
        expect reads_as_row("{first} {rest} 2") and reads_as_row("{first}{rest} 2")
      }
    }
  }

  expect reads_as_row("{each("nan", "-inf", "1.5")}{each("-{whole}", "+1e-9", "-inf")} 5.0 2")
}

test "a word with a hyphen in it doesn't start a row" {
  expect not reads_as_row("{nan_or_inf()}{each("-", "-norm", "-2norm", "-e", "o-1.0")} 1e-9 2")
  expect not reads_as_row("{each("1.5-fold", "3-4", "1.2.3-1", "2027-01-07")} 1e-9 2")
}
