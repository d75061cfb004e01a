// Fits a residual's recent readings on a logarithmic scale, and says where they're heading.
import ./figure { Magnitude, Target }

// `at` counts the attempt's iterations. `height` is in decades above the target.
pub data Point { at: Size, height: F64 }

// Anything that meets the target has a height of 0. So a zero needs no logarithm, and rounding
// noise far below the target doesn't look like growth.
pub fn Point.new(at: Size, size: Magnitude, target: Target) -> Point {
  Point { at, height: if size <= target { 0.0 } else { size.log10() - target.log10() } }
}

// How many readings a fit uses. Each half is fitted too, and that takes three.
pub type Window = Int where 6 <= it <= 1000

// `surging` is growth that's so steady and steep that there's no point in watching any longer.
pub type Shape = falling | plateau | growing | surging | swinging(Swing)

// `period` is in readings, and `size` is in decades.
pub data Swing { period: Int, size: F64 }

pub data Trend {
  shape: Shape,
  since: Size,  // the `at` of the first reading that it rests on
  slope: F64,   // in decades for each iteration
  // The kindest view that the readings allow. A forecast uses these, since stopping a good run
  // costs more than a few wasted iterations of a bad one.
  lowest_height: F64,
  fastest_fall: F64,
  // Its fall has doubled within the window, as under Newton's method, so no line can forecast it.
  is_speeding_up: Bool,
}

// A forecast has to miss the allowance by this factor, since convergence often speeds up.
const forecast_margin = 2.0

// In decades over a window: less than this is no change, and a surge is at least tenfold.
const flat_change = 0.05
const surge_change = 1.0

// A swing has to move at least this many decades, and come round this often.
const least_swing = 0.05
const least_cycles = 3
const longest_period = 12

// Returns how many of the latest readings `of` may look at.
pub fn readings_needed(window: Window) -> Size { max(window, least_cycles * longest_period) }

// Returns none until there's a full window of readings.
pub fn of(points: [Point], window: Window) -> Trend? {
  if points.size < window { return none }

  // A line through a swing mostly shows which part of it the window caught, so swings come first.
  for period in 2..=longest_period {
    length = max(window, least_cycles * period)
    if length > points.size { break }
    if swing_in(points[points.size - length..], period) is some(swing) { return swing }
  }

  recent = points[points.size - window..]
  whole = fit(recent)
  earlier = fit(recent[..window / 2])
  later = fit(recent[window / 2..])
  Trend {
    shape: shape_of(whole, earlier, later),
    since: recent[0].at,
    slope: whole.slope,
    lowest_height: lowest(recent),
    fastest_fall: max(whole.fastest_fall(), later.fastest_fall()),
    is_speeding_up: later.slowest_fall() > 2.0 * earlier.slope.abs(),
  }
}

pub fn Trend.is_hopeless(self, iterations_left: Int) -> Bool {
  if @is_speeding_up { return false }
  @lowest_height > max(@fastest_fall, 0.0) * F64(iterations_left) * forecast_margin
}

// Returns the trend of readings that go up and down, and follow the cycle before them apart from a
// steady drift.
fn swing_in(points: [Point], period: Int) -> Trend? {
  require 2 <= period <= longest_period and points.size >= least_cycles * period

  last_cycle = points[points.size - period - 1..]
  size = swing_size(last_cycle)
  if size < least_swing { return none }

  changes =
    List.filled_by(points.size - period, at => points[at + period].height - points[at].height)
  drift = changes.sum() / F64(changes.size)
  if changes.any(change => (change - drift).abs() > size / 4.0) { return none }

  // A damped swing's peaks fall faster than its troughs, and the forecast goes by the fastest.
  cycle_span = F64(last_cycle[period].at - last_cycle[0].at)
  Trend {
    shape: :swinging(Swing { period, size }),
    since: points[0].at,
    slope: drift / cycle_span,
    lowest_height: lowest(last_cycle),
    fastest_fall: -(changes.min() else panic("there are several cycles")) / cycle_span,
    is_speeding_up: false,
  }
}

// Returns how far the readings move both up and down.
fn swing_size(points: [Point]) -> F64 {
  var up = 0.0, down = 0.0
  for at in 1..points.size {
    change = points[at].height - points[at - 1].height
    if change > 0.0 { up += change } else { down -= change }
  }

  min(min(up, down), highest(points) - lowest(points))
}

fn shape_of(whole: Fit, earlier: Fit, later: Fit) -> Shape {
  // One jump, as when parts come into contact, lies in only one half.
  if whole.least_rise() >= surge_change
      and min(earlier.least_rise(), later.least_rise()) >= surge_change / 4.0 {
    return :surging
  }

  if whole.slope.abs() <= max(whole.doubt, flat_change / whole.span) { return :plateau }
  if whole.slope > 0.0 { :growing } else { :falling }
}

// A least-squares line. `doubt` is twice the standard error of its slope, and `span` is its length
// in iterations.
data Fit { slope: F64, doubt: F64, span: F64 }

fn Fit.fastest_fall(self) -> F64 { @doubt - @slope }
fn Fit.slowest_fall(self) -> F64 { -@slope - @doubt }
fn Fit.least_rise(self) -> F64 { (@slope - @doubt) * @span }

fn fit(points: [Point]) -> Fit {
  require points.size >= 3

  count = F64(points.size)
  mean_at = points.sum(point => F64(point.at)) / count
  mean_height = points.sum(point => point.height) / count
  var at_squares = 0.0, height_squares = 0.0, products = 0.0
  for point in points {
    (x, y) = (F64(point.at) - mean_at, point.height - mean_height)
    at_squares += x * x
    height_squares += y * y
    products += x * y
  }

  slope = products / at_squares

  // Rounding can take this below zero when the points lie exactly on the line.
  scatter = max(height_squares - slope * products, 0.0)
  Fit {
    slope,
    doubt: 2.0 * (scatter / (count - 2.0) / at_squares).sqrt(),
    span: F64(points[points.size - 1].at - points[0].at),
  }
}

fn lowest(points: [Point]) -> F64 {
  points.min_by(point => point.height)?.height else panic("a trend has readings")
}

fn highest(points: [Point]) -> F64 {
  points.max_by(point => point.height)?.height else panic("a trend has readings")
}
