// The algebra behind the claims in fit.stet.
part of fit

spec data Sums { n: Int, x: Int, y: Int, xx: Int, xy: Int, yy: Int }

spec fn sums_of(points: [Point]) -> Sums {
  Sums {
    n: points.size,
    x: points.sum(point => x_of(point)),
    y: points.sum(point => y_of(point)),
    xx: points.sum(point => x_of(point) * x_of(point)),
    xy: points.sum(point => x_of(point) * y_of(point)),
    yy: points.sum(point => y_of(point) * y_of(point)),
  }
}

spec fn spread_of(points: [Point]) -> Int {
  sums = sums_of(points)
  sums.n * sums.xx - sums.x * sums.x
}

// Each sum over a line's residuals, multiplied out.
proof fn expand(points: [Point], line: AnyLine) {
  spec sums = sums_of(points)
  spec (a, b, c) = (line.scale, line.slope, line.offset)
  claim points.sum(point => line.miss(point)) == a * sums.y - b * sums.x - c * sums.n
  claim points.sum(point => line.miss(point) * x_of(point))
    == a * sums.xy - b * sums.xx - c * sums.x
  claim line.squared_misses(points)
    == a * a * sums.yy
      + b * b * sums.xx
      + c * c * sums.n
      - 2 * a * b * sums.xy
      - 2 * a * c * sums.y
      + 2 * b * c * sums.x

  if points.size > 0 { expand(points[..points.size - 1], line) }
}

proof fn squares_bound_each(points: [Point], line: AnyLine) {
  claim line.squared_misses(points) >= 0
  claim (line.squared_misses(points) == 0) == every point in points { line.miss(point) == 0 }

  if points.size > 0 { squares_bound_each(points[..points.size - 1], line) }
}

// n × spread is the sum of (nx − Σx)², so it's zero only if every x is the mean.
proof fn spread_is_positive(points: [Point]) {
  require points.size >= 3

  claim spread_of(points) >= 0
  claim (spread_of(points) > 0) == has_line(points)

  spec sums = sums_of(points)
  spec from_mean = AnyLine { slope: -sums.n, offset: sums.x, scale: 0 }
  expand(points, from_mean)
  squares_bound_each(points, from_mean)
  if not has_line(points) {
    sum_bounds(points, point => x_of(point), x_of(points[0]), x_of(points[0]))
  }
}

proof fn solves_normal_equations(points: [Point], line: AnyLine, squares: Int) {
  spec sums = sums_of(points)

  require line.scale == spread_of(points)
  require line.slope == sums.n * sums.xy - sums.x * sums.y
  require line.offset == sums.y * sums.xx - sums.x * sums.xy
  require squares == (sums.n * sums.yy - sums.y * sums.y) * line.scale - line.slope * line.slope

  claim points.sum(point => line.miss(point)) == 0
  claim points.sum(point => line.miss(point) * x_of(point)) == 0
  claim squares * line.scale == sums.n * line.squared_misses(points)

  expand(points, line)
}

// The other line's squares are this one's, plus those of the distance between the two lines.
proof fn compare_lines(points: [Point], line: AnyLine, other: AnyLine) {
  require points.sum(point => line.miss(point)) == 0
  require points.sum(point => line.miss(point) * x_of(point)) == 0

  claim line.squared_misses(points) * other.scale * other.scale
    <= other.squared_misses(points) * line.scale * line.scale

  spec between = AnyLine {
    slope: other.slope * line.scale - line.slope * other.scale,
    offset: other.offset * line.scale - line.offset * other.scale,
    scale: 0,
  }

  expand(points, line)
  expand(points, other)
  expand(points, between)
  squares_bound_each(points, between)
  prove other.squared_misses(points) * line.scale * line.scale
    == line.squared_misses(points) * other.scale * other.scale
      + between.squared_misses(points)
      - 2 * other.scale * between.slope * points.sum(point => line.miss(point) * x_of(point))
      - 2 * other.scale * between.offset * points.sum(point => line.miss(point))
}

proof fn scale_fraction(
  a: Fraction,
  top: Int,
  bottom: Int,
  b: Fraction,
  b_top: Int,
  b_bottom: Int,
) {
  require a.equals(top, bottom), b.equals(b_top, b_bottom)

  claim a.times(b).equals(top * b_top, bottom * b_bottom)
}

proof fn variances_from_fields(line: Line, points: [Point], divisor: Int) {
  require line.fits(points), divisor == line.spread.value() * line.count * (line.count - 2)

  spec (n, spread, sum_xx) = (line.count, line.spread.value(), line.sum_xx.value())
  spec (variances, squares) = (line.exact().variances(points), line.squares.value())
  claim variances.readings.equals(squares, divisor * (one() * one()))
  claim variances.slope.equals(squares * n, divisor * spread)
  claim variances.offset.equals(squares * sum_xx, divisor * spread * (one() * one()))

  spec readings = Fraction.of(line.exact().squared_misses(points), spread * spread * (n - 2))
  spec (per_spread, per_unit) = (Fraction.of(n, spread), Fraction.of(1, one() * one()))
  prove readings.equals(squares, divisor)
  scale_fraction(readings, squares, divisor, per_unit, 1, one() * one())
  scale_fraction(readings, squares, divisor, per_spread, n, spread)
  spec slope = readings.times(per_spread)
  spec offset = slope.times(Fraction.of(sum_xx, n))
  scale_fraction(slope, squares * n, divisor * spread, Fraction.of(sum_xx, n), sum_xx, n)
  cancel(offset, squares * sum_xx, divisor * spread, n)
  scale_fraction(offset, squares * sum_xx, divisor * spread, per_unit, 1, one() * one())
}

proof fn cancel(a: Fraction, top: Int, bottom: Int, factor: Int) {
  require factor > 0, a.equals(top * factor, bottom * factor)

  claim a.equals(top, bottom)
}

proof fn lone_point_is_on_line(points: [Point], line: AnyLine, at: Int) {
  require 0 <= at < points.size, points.size > 3, has_line(points), not has_line(points.without(at))
  require points.sum(point => line.miss(point)) == 0
  require points.sum(point => line.miss(point) * x_of(point)) == 0

  claim line.miss(points[at]) == 0

  spec others = points.without(at)
  spec shared_x = x_of(others[0])
  prove every i in 0..points.size { i == at or x_of(points[i]) == shared_x }

  prove x_of(points[at]) != shared_x
  sum_scaled(others, shared_x, point => line.miss(point), point => line.miss(point) * x_of(point))
  sum_without(points, at, point => line.miss(point) * x_of(point))

  // Taking shared_x times the first equation from the second leaves only this point's term.
  prove line.miss(points[at]) * (x_of(points[at]) - shared_x) == 0
}

proof fn scatter_from_fields(line: Line, points: [Point], span: Int) {
  require line.fits(points)

  spec (n, spread, squares) = (line.count, line.spread.value(), line.squares.value())
  claim line.has_scatter_over(points, span, 20)
    == (squares * 400 > span * span * spread * n * (n - 2))

  spec misses = line.exact().squared_misses(points)
  spec excess = misses * 400 - span * span * spread * spread * (n - 2)
  same_sign(excess, n, squares * 400 - span * span * spread * n * (n - 2), spread)
}

proof fn same_sign(a: Int, a_factor: Int, b: Int, b_factor: Int) {
  require a_factor > 0, b_factor > 0, a * a_factor == b * b_factor

  claim (a > 0) == (b > 0)
}
