// One residual's trend and overflows within an attempt at a step, and the case against it so far.
import ./figure { Figure, Target }
import ./trend { Point, Trend, Window }

// `since` is the `at` of the first reading that wasn't finite.
pub type Trouble = not_finite(since: Size) | trend(Trend)

pub type Track {
  points: List<Point> = [],
  pub readonly trend: Trend? = none,
  // How many of the latest readings in a row weren't finite, and how many looked hopeless.
  pub readonly overflows: Size = 0,
  strikes: Size = 0,
  first_overflow_at: Size = 0,
}

// A solver may recover from a NaN or two.
const max_overflows = 3

pub fn Track.new() -> Track {
  claim result.points.is_empty() and result.trend is none
  claim result.overflows == 0 and result.strikes == 0

  Track {}
}

// Adds the figure of an attempt's iteration number `at`.
pub fn Track.add(
  edit self,
  figure: Figure,
  at: Size,
  target: Target,
  window: Window,
  iterations_left: Int,
) {
  // A lost or damaged figure is no evidence, for the run or against it.
  claim if figure is :missing | :unreadable { identical(self, old self) }

  match figure {
    :missing | :unreadable => {}
    :not_finite => {
      if @overflows == 0 { @first_overflow_at = at }
      @overflows += 1
    }
    :value(size) => {
      @overflows = 0
      @points.push(Point(at, size, target))
      if @points.size > trend.readings_needed(window) { @points.remove(0) }
      @trend = trend.of(@points, window)
      if @trend is some(now) and now.is_hopeless(iterations_left) {
        @strikes += 1
      } else {
        @strikes = 0
      }
    }
  }
}

// An optional residual needn't reach its target, and may be a ratio of two zeros, so only a surge
// counts against it.
pub fn Track.trouble(self, is_required: Bool, window: Window) -> Trouble? {
  if is_required and @overflows >= max_overflows { return :not_finite(@first_overflow_at) }
  now = try @trend

  // A jump spoils a fit only while it's inside the window, so it can't earn this many strikes.
  if now.shape is :surging or (is_required and @strikes >= window) { :trend(now) } else { none }
}
