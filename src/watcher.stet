// Takes a solver's output as bytes, and remembers the first reason to stop the run.
import unix
import ./iterations { Collector, Grouping }
import ./labels { Labels }
import ./lines { Line, Splitter }
import ./monitor { Monitor, Rules, Verdict }

pub type Cause = hopeless(Verdict) | out_of_time(Duration) | interrupted(unix.SignalKind)

// `evidence` is how things stood at that moment. The solver may print more before it stops.
pub data Decision { cause: Cause, evidence: Monitor }

pub type Watcher {
  splitter: Splitter = Splitter(),
  labels: Labels,
  collector: Collector,
  pub readonly monitor: Monitor,
  pub readonly decision: Decision? = none,
}
  claim @collector.residual_count == @monitor.rules.residuals.size

pub fn Watcher.new(rules: Rules, labels: Labels, grouping: Grouping) -> Watcher {
  Watcher { labels, collector: Collector(rules.residuals.size, grouping), monitor: Monitor(rules) }
}

pub fn Watcher.feed(edit self, chunk: [u8]) {
  for line in @splitter.split(chunk) {
    @read(line)
    if @monitor.verdict() is some(verdict) and not @is_settled() { @decide(:hopeless(verdict)) }
  }
}

// Reads what was left unfinished when the output ended. There's no run left to stop by then.
pub fn Watcher.finish(edit self) {
  @read(@splitter.finish())
  for event in @collector.finish() { @monitor.apply(event) }
}

fn Watcher.read(edit self, line: Line) {
  for event in @collector.add(@labels.read(line)) { @monitor.apply(event) }
}

// An iteration that only lacks an optional figure may stay open for long, so it counts too.
pub fn Watcher.is_settled(self) -> Bool {
  open = @collector.open else return @monitor.attempt.is_settled
  @monitor.rules.are_met_by(open.figures)
}

pub fn Watcher.decide(edit self, cause: Cause) {
  if @decision is none { @decision = Decision { cause, evidence: @monitor } }
}
