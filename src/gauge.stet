// Compares each of a residual's numbers with the one before it, and with its ceiling.
import ./figure { Figure, Magnitude }

// `at` counts the attempt's iterations.
pub data Reading { at: Size, size: Magnitude }

// A rise to above the ceiling. `since` is the `at` of the number that it rose from.
pub data Breach { ceiling: Magnitude, since: Size }

// It lasts for one attempt, so a step's first number is never compared with the step before.
pub type Gauge {
  pub readonly latest: Reading? = none,
  pub readonly breach: Breach? = none,  // by the latest iteration's figure
}

pub fn Gauge.new() -> Gauge { Gauge {} }

// Whether the gauge is right for this figure, after that previous number. Only a number can rise,
// or become the previous one.
pub spec fn Gauge.follows(self, previous: Reading?, figure: Figure, ceiling: Magnitude) -> Bool {
  :value(size) = figure else return @breach is none and identical(@latest, previous)
  has_risen = previous is some(before) and size > before.size and size > ceiling
  @latest is some(now)
    and identical(now.size, size)
    and if @breach is some(breach) {
      has_risen and breach.ceiling == ceiling
    } else {
      not has_risen
    }
}

// Adds the figure of an attempt's iteration number `at`.
pub fn Gauge.add(edit self, figure: Figure, at: Size, ceiling: Magnitude) {
  claim @follows(old @latest, figure, ceiling)

  @breach = @breach_by(figure, ceiling)
  if figure is :value(size) { @latest = Reading { at, size } }
}

// Returns the breach that the figure would be, if it came next.
fn Gauge.breach_by(self, figure: Figure, ceiling: Magnitude) -> Breach? {
  :value(size) = figure else return none
  previous = try @latest
  if size > ceiling and size > previous.size {
    Breach { ceiling, since: previous.at }
  } else {
    none
  }
}
