// Compares each of a residual's numbers with the one before it, and with its ceiling.
import ./figure { Figure, Magnitude }

// `at` counts the attempt's iterations.
pub data Reading { at: Size, size: Magnitude }

// A rise to above the ceiling. `since` is the `at` of the number that it rose from.
pub data Breach { ceiling: Magnitude, since: Size }

// It lasts for one attempt, so a step's first number is never compared with the step before.
pub type Gauge {
  pub readonly latest: Reading? = none,
  // The number before, if the latest iteration's figure is a larger one.
  rose_from: Reading? = none,
}

pub fn Gauge.new() -> Gauge { Gauge {} }

// Adds the figure of an attempt's iteration number `at`.
pub fn Gauge.add(edit self, figure: Figure, at: Size) {
  @rose_from = none
  :value(size) = figure else return
  if @latest is some(previous) and size > previous.size { @rose_from = previous }
  @latest = Reading { at, size }
}

// Returns none unless the figure that was added last rose to above the ceiling.
pub fn Gauge.breach(self, ceiling: Magnitude?) -> Breach? {
  (limit, previous, now) = (try ceiling, try @rose_from, try @latest)
  if now.size > limit { Breach { ceiling: limit, since: previous.at } } else { none }
}
