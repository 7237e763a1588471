// What the claims in fit.stet mean, in the textbook's terms. None of this is built.
part of fit

pub spec fn x_of(point: Point) -> Int { point.reference.units.value() }
pub spec fn y_of(point: Point) -> Int { point.reading.units.value() }

// Three points and two different references are the least that give a line an uncertainty.
pub spec fn has_line(points: [Point]) -> Bool {
  points.size >= 3 and any point in points { x_of(point) != x_of(points[0]) }
}

// Any line at all, as y = (offset + slope × x) / scale.
pub spec data AnyLine { slope: Int, offset: Int, scale: Int }

// The point's residual, times `scale`.
spec fn AnyLine.miss(self, point: Point) -> Int {
  y_of(point) * @scale - x_of(point) * @slope - @offset
}

// The sum of the squared residuals, times `scale` twice.
spec fn AnyLine.squared_misses(self, points: [Point]) -> Int {
  points.sum(point => @miss(point) * @miss(point))
}

spec fn Line.exact(self) -> AnyLine {
  AnyLine { slope: @slope.value(), offset: @offset.value(), scale: @spread.value() }
}

// Whether the residuals meet the normal equations, and the other fields are what they should be.
pub spec fn Line.fits(self, points: [Point]) -> Bool {
  opaque
  (line, sum_x) = (@exact(), points.sum(point => x_of(point)))
  points.sum(point => line.miss(point)) == 0
    and points.sum(point => line.miss(point) * x_of(point)) == 0
    and @count == points.size
    and @count >= 3
    and @sum_xx.value() == points.sum(point => x_of(point) * x_of(point))
    and line.scale == @count * @sum_xx.value() - sum_x * sum_x
    and line.scale > 0
    and @squares.value() * line.scale == @count * line.squared_misses(points)
}

// What least squares means: no other line has a smaller sum of squared residuals.
pub proof fn no_line_is_closer(fitted: Line, points: [Point], other: AnyLine) {
  require fitted.fits(points)

  spec line = fitted.exact()
  claim line.squared_misses(points) * other.scale * other.scale
    <= other.squared_misses(points) * line.scale * line.scale

  compare_lines(points, line, other)
}

// The squares of the scatter and of the two uncertainties, in the run's own unit.
spec data Variances { readings: Fraction, slope: Fraction, offset: Fraction }

pub spec fn one() -> Int { big.power(10, run_file.max_digits) }

// The textbook's s² = Σr² / (n − 2), u²(slope) = s² / Σ(x − mean)², u²(offset) = u²(slope) × Σx² /
// n.
spec fn AnyLine.variances(self, points: [Point]) -> Variances {
  (n, sum_x) = (points.size, points.sum(point => x_of(point)))
  sum_xx = points.sum(point => x_of(point) * x_of(point))
  readings = Fraction.of(@squared_misses(points), @scale * @scale * (n - 2))
  slope = readings.times(Fraction.of(n, n * sum_xx - sum_x * sum_x))
  offset = slope.times(Fraction.of(sum_xx, n))
  unit_squared = Fraction.of(1, one() * one())
  Variances { readings: readings.times(unit_squared), slope, offset: offset.times(unit_squared) }
}

// Whether `fit` has this line's slope and offset, and their uncertainties for these points.
pub spec fn Line.is_reported_by(self, points: [Point], fit: Fit) -> Bool {
  opaque
  line = @exact()
  variances = line.variances(points)
  Fraction.of(line.slope, line.scale).rounds_to(fit.slope.value)
    and Fraction.of(line.offset, line.scale * one()).rounds_to(fit.offset.value)
    and variances.slope.has_root(fit.slope.uncertainty)
    and variances.offset.has_root(fit.offset.uncertainty)
    and variances.readings.has_root(fit.scatter)
}

// Whether `variance` is the square of these points' scatter about this line.
pub spec fn Line.has_variance(self, points: [Point], variance: Fraction) -> Bool {
  opaque
  @exact().variances(points).readings.equals(variance.top, variance.bottom)
}

pub spec fn Line.has_residual(self, point: Point, residual: F64) -> Bool {
  Fraction.of(@exact().miss(point), @exact().scale * one()).rounds_to(residual)
}

spec fn Line.distance(self, point: Point) -> Int { @exact().miss(point).abs() }

// Whether no point is further from the line than the one at `at`, and no earlier one is as far.
pub spec fn Line.has_furthest(self, points: [Point], at: Int) -> Bool {
  0 <= at < points.size
    and every i in 0..points.size { @distance(points[i]) <= @distance(points[at]) }
    and every i in 0..at { @distance(points[i]) < @distance(points[at]) }
}

// Grubbs' G² = r² / (Σr² / (n − 1)).
spec fn Line.squared_statistic(self, points: [Point], point: Point) -> Fraction {
  line = @exact()
  Fraction.of(line.miss(point) * line.miss(point) * (points.size - 1), line.squared_misses(points))
}

pub spec fn Line.has_statistic(self, points: [Point], point: Point, statistic: F64) -> Bool {
  if @exact().squared_misses(points) == 0 { return statistic == 0.0 }
  @squared_statistic(points, point).has_root(statistic)
}

// A point that's alone at one of two references is exactly on the line. So it's the furthest only
// if they all are, and removing a point whose G isn't zero always leaves a line.
pub proof fn removal_leaves_line(line: Line, points: [Point], at: Int, statistic: F64) {
  require points.size > 3, line.fits(points), line.has_furthest(points, at)
  require line.has_statistic(points, points[at], statistic), statistic > 0.0

  claim has_line(points.without(at))

  squares_bound_each(points, line.exact())
  prove line.exact().miss(points[at]) != 0
  spread_is_positive(points)
  if not has_line(points.without(at)) { lone_point_is_on_line(points, line.exact(), at) }
}

// Whether `span` is the highest reading less the lowest.
spec fn is_span(points: [Point], span: Int) -> Bool {
  any low in 0..points.size, high in 0..points.size {
    span == y_of(points[high]) - y_of(points[low])
      and every point in points { y_of(points[low]) <= y_of(point) <= y_of(points[high]) }
  }
}

// Whether the scatter, √(Σr² / (n − 2)), is more than `top` / `bottom`. Both sides are squared.
spec fn Line.has_scatter_over(self, points: [Point], top: Int, bottom: Int) -> Bool {
  line = @exact()
  line.squared_misses(points) * bottom * bottom
    > top * top * line.scale * line.scale * (points.size - 2)
}

// The scatter is wide if it's more than a twentieth of the readings' span.
pub spec fn Line.has_wide_scatter_just_if(self, points: [Point], is_wide: Bool) -> Bool {
  opaque
  any span: Integer {
    is_span(points, span.value()) and is_wide == @has_scatter_over(points, span.value(), 20)
  }
}
