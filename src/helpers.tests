// What the tests of several modules share.
import ./iterations { Collector, Event, Grouping }
import ./labels { Findings, Labels }
import ./lines { Line, Splitter }

// The labels of the short logs below, whose residuals are a and b.
pub fn known_labels() -> Labels {
  Labels("step", "iter", ["a", "b"]) catch _ { panic("the labels differ") }
}

// Returns the events of a log of labeled lines.
pub fn labeled(log: Str, grouping: Grouping = :by_number) -> List<Event> {
  events_of(log, grouping, (_, findings, _) => findings)
}

// A slash ends each line of the log, and a last line without one is cut off. `interpret` is given
// what each line's labels say, and returns what's to be collected.
pub fn events_of(
  log: Str,
  grouping: Grouping,
  interpret: fn(Line, Findings, Collector) -> Findings,
) -> List<Event> {
  var splitter = Splitter(), collector = Collector(2, grouping), events = List<Event>()
  for line in splitter.split(log.replace("/", "\n")) + [splitter.finish()] {
    findings = known_labels().read(line, collector.step?.value())
    events += collector.add(interpret(line, findings, collector))
  }

  events + collector.finish()
}
