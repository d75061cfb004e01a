// What the tests of several modules share.
import ./figure { Figure }
import ./findings { Findings }
import ./iterations { Collector, Event, Grouping }
import ./labels { Labels }
import ./lines { Line, Splitter }
import ./scanner

// What a solver may print in a figure's place, and what that stands for.
pub table Printed | text: Str | figure: Figure | other_forms: Str {
  zero            | "0.0"     | :value(0.0)    | "0 -0.0 0.0E+00"
  tiny            | "1e-9"    | :value(1e-9)   | "-0.1D-08 .000000001"
  one             | "0.1D+01" | :value(1.0)    | ""
  five            | "5D+00"   | :value(5.0)    | "5"
  high            | "0.5E+03" | :value(500.0)  | "500 +5.0E2 -0.5+003"
  higher          | "-900"    | :value(900.0)  | ""
  nan             | "NaN"     | :not_finite    | "-nan"
  inf             | "-Inf"    | :not_finite    | "Inf"
  stars           | "***"     | :unreadable    | ""
  damaged         | "0,5"     | :unreadable    | ""
  dash            | "-"       | :unreadable    | "n/a"
  absent          | ""        | :missing       | ""
}

pub type Present = Printed where it is not :absent

pub fn Printed.forms(self) -> List<Text> { "{@text} {@other_forms}".words().map(form => copy form) }

// The labels of the short logs below, whose residuals are a and b.
pub fn known_labels() -> Labels {
  Labels("step", "iter", ["a", "b"]) catch _ { panic("the labels differ") }
}

// Returns the events of a log of labeled lines.
pub fn labeled(log: Str, grouping: Grouping = :by_number) -> List<Event> {
  events_of(log, grouping, (_, findings, _) => findings)
}

// A slash ends each line of the log, and a last line without one is cut off. `interpret` is given
// what each line's labels say, and returns what's to be collected.
pub fn events_of(
  log: Str,
  grouping: Grouping,
  interpret: fn(Line, Findings, Collector) -> Findings,
) -> List<Event> {
  var splitter = Splitter(), collector = Collector(2, grouping), events = List<Event>()
  for line in splitter.split(log.replace("/", "\n")) + [splitter.finish()] {
    findings = scanner.findings_in(line, known_labels(), collector.step)
    events += collector.add(interpret(line, findings, collector))
  }

  events + collector.finish()
}
