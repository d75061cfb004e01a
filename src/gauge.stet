// Compares each of a residual's numbers with the one before it, and with its ceiling.
import ./figure { Figure, Magnitude }

// `at` counts the attempt's iterations.
pub data Reading { at: Size, size: Magnitude }

// A rise to above the ceiling. `since` is the `at` of the number that it rose from.
pub data Breach { ceiling: Magnitude, since: Size }

// It lasts for one attempt, so a step's first number is never compared with the step before.
pub type Gauge {
  pub readonly latest: Reading? = none,
  pub readonly breach: Breach? = none,  // by the latest iteration's figure
}

pub fn Gauge.new() -> Gauge { Gauge {} }

// Adds the figure of an attempt's iteration number `at`.
pub fn Gauge.add(edit self, figure: Figure, at: Size, ceiling: Magnitude) {
  @breach = @breach_by(figure, ceiling)
  if figure is :value(size) { @latest = Reading { at, size } }
}

// Returns the breach that the figure would be, if it came next.
pub fn Gauge.breach_by(self, figure: Figure, ceiling: Magnitude) -> Breach? {
  :value(size) = figure else return none
  previous = try @latest
  if size > ceiling and size > previous.size {
    Breach { ceiling, since: previous.at }
  } else {
    none
  }
}
