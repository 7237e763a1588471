// The least-squares line, reading = offset + slope × reference.
//
// It's worked out in whole numbers, and only the answers are rounded. With floats, points that lie
// exactly on a line would have residuals of rounding noise, in which Grubbs' test finds outliers.
import big { Integer }
import ./fractions { Fraction, Ratio, ratio, root_of_ratio }
import ./run_file { Point, units_in_one }

part fit_meaning, proofs/fit

// A value and its standard uncertainty.
pub data Estimate { value: F64, uncertainty: F64 }

// `scatter` is the standard deviation of the readings about the line.
pub data Fit { slope: Estimate, offset: Estimate, scatter: F64 }

// Below, x is a reference and y is a reading, both in `Value.units`.
pub type Line {
  count: Int,
  sum_xx: Integer,
  spread: Integer,   // nΣx² − (Σx)², which is above zero
  slope: Integer,    // times `spread`
  offset: Integer,   // times `spread`
  squares: Integer,  // the sum of the squared residuals, times `count` and `spread`
}

// Returns none unless there are three points and two different references.
pub fn line_through(points: [Point]) -> Line? {
  claim (result is not none) == has_line(points)
  claim if result is some(line) { line.fits(points) }

  count = points.size
  if count < 3 { return none }

  zero = Integer.from_int(0)
  var sum_x = copy zero, sum_y = copy zero
  var sum_xx = copy zero, sum_xy = copy zero, sum_yy = copy zero
  for at, point in points {
    invariant sum_x.value() == points[..at].sum(each => x_of(each))
    invariant sum_y.value() == points[..at].sum(each => y_of(each))
    invariant sum_xx.value() == points[..at].sum(each => x_of(each) * x_of(each))
    invariant sum_xy.value() == points[..at].sum(each => x_of(each) * y_of(each))
    invariant sum_yy.value() == points[..at].sum(each => y_of(each) * y_of(each))

    (x, y) = (point.reference.units, point.reading.units)
    sum_x = sum_x.add(x)
    sum_y = sum_y.add(y)
    sum_xx = sum_xx.add(x.mul(x))
    sum_xy = sum_xy.add(x.mul(y))
    sum_yy = sum_yy.add(y.mul(y))
  }

  spread = sum_xx.mul_int(count).sub(sum_x.pow(2))
  prove spread.value() == spread_of(points)
  proof spread_is_positive(points)
  if spread.is_zero() { return none }

  slope = sum_xy.mul_int(count).sub(sum_x.mul(sum_y))
  offset = sum_y.mul(sum_xx).sub(sum_x.mul(sum_xy))
  squares = sum_yy.mul_int(count).sub(sum_y.pow(2)).mul(spread).sub(slope.pow(2))
  prove big.power(sum_y.value(), 2) == sum_y.value() * sum_y.value()
  prove big.power(slope.value(), 2) == slope.value() * slope.value()
  proof solves_normal_equations(
    points,
    AnyLine { slope: slope.value(), offset: offset.value(), scale: spread.value() },
    squares.value(),
  )
  Line { count, sum_xx, spread, slope, offset, squares }
}

pub fn Line.fit(self) -> Fit {
  claim every points: List<Point> {
    if @fits(points) { @is_reported_by(points, result) }
  }

  unit = units_in_one()
  unit_squared = unit.mul(unit)

  // The readings' variance is `squares` over this, with n − 2 degrees of freedom.
  divisor = @spread.mul_int(@count).mul_int(@count - 2)
  slope = Estimate {
    value: ratio(@slope, @spread),
    uncertainty: root_of_ratio(@squares.mul_int(@count), divisor.mul(@spread)),
  }

  offset = Estimate {
    value: ratio(@offset, @spread.mul(unit)),
    uncertainty: root_of_ratio(@squares.mul(@sum_xx), divisor.mul(@spread).mul(unit_squared)),
  }

  fit = Fit { slope, offset, scatter: root_of_ratio(@squares, divisor.mul(unit_squared)) }
  prove unit.value() == one()
  prove every points: List<Point> {
    if @fits(points) { @is_reported_by(points, fit) }
  } by {
    variances_from_fields(self, points, divisor.value())
    spec variances = @exact().variances(points)
    prove variances.slope.has_root(slope.uncertainty)
    prove variances.offset.has_root(offset.uncertainty)
    prove variances.readings.has_root(fit.scatter)
  }

  fit
}

// The square of the scatter, exactly.
pub fn Line.variance(self) -> Ratio {
  claim every points: List<Point> {
    if @fits(points) { @has_variance(points, result.exact()) }
  }

  unit = units_in_one()
  divisor = @spread.mul_int(@count).mul_int(@count - 2)
  variance = Ratio.of(@squares, divisor.mul(unit.mul(unit)))
  prove every points: List<Point> {
    if @fits(points) { @has_variance(points, variance.exact()) }
  } by {
    variances_from_fields(self, points, divisor.value())
  }

  variance
}

// The point's residual, times `spread`.
fn Line.gap(self, point: Point) -> Integer {
  claim result.value() == @exact().miss(point)

  point.reading.units.mul(@spread).sub(point.reference.units.mul(@slope)).sub(@offset)
}

// How far the reading is above the line.
pub fn Line.residual(self, point: Point) -> F64 {
  claim every points: List<Point> {
    if @fits(points) { @has_residual(point, result) }
  }

  unit = units_in_one()
  ratio(@gap(point), @spread.mul(unit))
}

// The position of the point with the largest residual, up or down. In a tie, it's the first.
pub fn Line.furthest(self, points: [Point]) -> Size {
  claim if points.size > 0 { @has_furthest(points, result) }

  var furthest: Size = 0, largest = Integer.from_int(0)
  for at, point in points {
    invariant if at == 0 {
      furthest == 0 and largest.value() == 0
    } else {
      furthest < at and largest.value() == @distance(points[furthest])
    }

    invariant every i in 0..at { @distance(points[i]) <= largest.value() }
    invariant every i in 0..furthest { @distance(points[i]) < largest.value() }

    gap = @gap(point).abs()
    if gap.compare(largest) > 0 {
      furthest = at
      largest = gap
    }
  }

  furthest
}

// The size of the point's residual, in sample standard deviations of all the residuals, whose mean
// is zero. It's 0 if the line has no scatter.
pub fn Line.deviations(self, point: Point) -> F64 {
  claim every points: List<Point> {
    if @fits(points) { @has_statistic(points, point, result) }
  }

  if @squares.is_zero() { return 0.0 }
  gap = @gap(point)
  (top, bottom) = (gap.mul(gap).mul_int(@count).mul_int(@count - 1), @squares.mul(@spread))
  prove every points: List<Point> {
    if @fits(points) {
      @squared_statistic(points, point).equals(top.value(), bottom.value())
    }
  } by {
    squares_bound_each(points, @exact())
  }

  root_of_ratio(top, bottom)
}

// The highest reading less the lowest.
fn span_of(points: [Point]) -> Integer {
  require points.size > 0

  claim is_span(points, result.value())

  var lowest: Size = 0, highest: Size = 0
  for at, point in points {
    invariant every i in 0..at {
      y_of(points[lowest]) <= y_of(points[i]) <= y_of(points[highest])
    }

    if point.reading.units.compare(points[lowest].reading.units) < 0 { lowest = at }
    if point.reading.units.compare(points[highest].reading.units) > 0 { highest = at }
  }

  points[highest].reading.units.sub(points[lowest].reading.units)
}

// Whether the scatter of this line's own points is more than a twentieth of their readings' span.
pub fn Line.is_scatter_wide(self, points: [Point]) -> Bool {
  proved require @fits(points)

  claim @has_wide_scatter_just_if(points, result)

  span = span_of(points)
  proof scatter_from_fields(self, points, span.value())
  limit = span.mul(span).mul(@spread).mul_int(@count).mul_int(@count - 2)
  @squares.mul_int(20 * 20).compare(limit) > 0
}

// The position of the point without which the others' own line has the smallest sum of squared
// residuals. In a tie it's the first, and it's never one without which they have no line.
//
// Leaving a point out lowers that sum by gap² / (spread × the others' spread), so nothing has to
// be fitted again.
pub fn Line.likeliest_slip(self, points: [Point]) -> Size {
  var sum_x = Integer.from_int(0)
  for point in points { sum_x = sum_x.add(point.reference.units) }

  var found: Size? = none, best_top = Integer.from_int(0), best_bottom = Integer.from_int(1)
  for at, point in points {
    x = point.reference.units
    others_spread = @sum_xx.sub(x.mul(x)).mul_int(@count - 1).sub(sum_x.sub(x).pow(2))
    if others_spread.is_zero() { continue }

    top = @gap(point).pow(2)
    if found is none or top.mul(best_bottom).compare(best_top.mul(others_spread)) > 0 {
      found = at
      best_top = top
      best_bottom = others_spread
    }
  }

  found else panic("of three points with a line, at most one is needed for it")
}
