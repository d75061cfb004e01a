fn points_of(heights: [F64]) -> List<Point> {
  List.filled_by(heights.size, at => Point { at, height: heights[at] })
}

fn trend_of(heights: [F64]) -> Trend {
  of(points_of(heights), 8) else panic("there are enough readings")
}

fn line(start: F64, slope: F64) -> List<F64> { List.filled_by(8, at => start + slope * F64(at)) }

test "heights are decades above the target" {
  expect Point(0, 10.0, 1e-3).height.is_near(4.0, 1e-9)
  expect Point(0, each(0.0, 1e-9, 1e-3), 1e-3).height == 0.0
  expect Point(0, F64.max_value(), 5e-324).height.is_near(631.56, 0.01)
}

test "there's no trend until the window is full" {
  expect of(points_of(line(1.0, 1.0)[..7]), 8) is none
}

test "the fit matches one worked by hand" {
  fitted = fit(points_of([1.0, 3.0, 2.0, 5.0]))
  expect fitted.slope.is_near(1.1, 1e-9) and fitted.span == 3.0
  expect fitted.doubt.is_near(2.0 * 0.27.sqrt(), 1e-9)
}

test "the slope is for each iteration, even if readings are missing" {
  points = List.filled_by(8, at => Point { at: 2 * at, height: 9.0 - F64(at) })
  expect of(points, 8)?.slope == -0.5
}

test "tells the shapes apart" {
  expect trend_of(line(5.0, -0.1)).shape == :falling
  expect trend_of(line(5.0, each(-0.005, 0.0, 0.005))).shape == :plateau
  expect trend_of([5.0, 5.2, 4.9, 5.0, 5.3, 4.8, 5.1, 5.2]).shape == :plateau
  expect trend_of(line(5.0, 0.14)).shape == :growing
  expect trend_of(line(5.0, 0.15)).shape == :surging
}

test "one jump or one spike isn't a surge, however large" {
  jump_at = each(0..8)
  lasts = each(true, false)
  heights =
    List.filled_by(8, at => if at == jump_at or (lasts and at > jump_at) { 30.0 } else { 1.0 })
  expect trend_of(heights).shape != :surging
}

test "a fall is hopeless once it would take twice the iterations that are left" {
  trend = trend_of(line(4.7, -0.1))  // It has 4 decades to go, which takes 40 iterations.
  expect trend.is_hopeless(19) and not trend.is_hopeless(21)
}

test "a fall that has just sped up is judged by its new pace" {
  trend = trend_of([13.6, 13.0, 12.4, 11.8, 11.0, 10.0, 9.0, 8.0])
  expect trend.is_hopeless(3) and not trend.is_hopeless(4)
}

test "a fall that has doubled isn't hopeless, however slow it still is" {
  expect not trend_of([6.0, 5.999, 5.998, 5.997, 5.99, 5.98, 5.97, 5.96]).is_hopeless(2)
}

test "a residual that has lately met its target isn't hopeless" {
  expect not trend_of([0.0, 1.0, 1.0, 1.0, 1.0, 1.0, 1.0, 1.0]).is_hopeless(1)
}

fn repeated(cycle: [F64], drift: F64 = 0.0) -> List<F64> {
  List.filled_by(36, at => cycle[at % cycle.size] + drift * F64(at))
}

test "finds a swing's shortest period, and its size" {
  expect trend_of(repeated([2.0, 3.0])).shape == :swinging(Swing { period: 2, size: 1.0 })
  expect trend_of(repeated([2.0, 4.0, 2.0, 3.0])).shape == :swinging(Swing { period: 4, size: 2.0 })
  period = each(2..=12)
  sawtooth = List.filled_by(period, at => 1.0 + F64(at))
  expect trend_of(repeated(sawtooth, drift: 0.01)).shape is :swinging(swing)
    and swing.period == period
}

test "a swing has to come round three times, and be more than a ripple" {
  expect trend_of(repeated([2.0, 3.0, 4.0])[..8]).shape is not :swinging(_)
  expect trend_of(repeated([2.0, 3.0, 4.0])[..9]).shape is :swinging(_)
  expect trend_of(repeated([2.0, 2.01])).shape == :plateau
}

test "a fall by fits and starts isn't a swing" {
  expect trend_of(repeated([50.0, 50.9], drift: -1.0)).shape == :falling
}

test "a swing is judged by its drift" {
  trend = trend_of(repeated([7.4, 8.4], drift: -0.1))  // Its troughs have 4 decades to go.
  expect trend.is_hopeless(19) and not trend.is_hopeless(21)
}

test "a fall that has just paused is still judged by its whole window" {
  expect not trend_of([8.0, 7.0, 6.0, 5.0, 4.0, 4.0, 4.0, 4.0]).is_hopeless(10)
}

test "a damped swing is judged by its peaks" {
  trend = trend_of([2.0, 4.0, 2.0, 3.8, 2.0, 3.6, 2.0, 3.4])
  expect trend.shape is :swinging(_) and trend.is_hopeless(9) and not trend.is_hopeless(11)
}
