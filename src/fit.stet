// The least-squares line, reading = offset + slope × reference.
//
// It's worked out in whole numbers, and only the answers are rounded. With floats, points that lie
// exactly on a line would have residuals of rounding noise, in which Grubbs' test finds outliers.
import big { Integer }
import ./run_file { Point, units_in_one }

part proofs/fit

// A value and its standard uncertainty.
pub data Estimate { value: F64, uncertainty: F64 }

// `scatter` is the standard deviation of the readings about the line.
pub data Fit { slope: Estimate, offset: Estimate, scatter: F64 }

// Below, x is a reference and y is a reading, both in `Value.units`.
pub type Line {
  count: Int,
  sum_xx: Integer,
  spread: Integer,   // nΣx² − (Σx)², which is above zero
  slope: Integer,    // times `spread`
  offset: Integer,   // times `spread`
  squares: Integer,  // the sum of the squared residuals, times `count` and `spread`
}

spec fn x_of(point: Point) -> Int { point.reference.units.value() }
spec fn y_of(point: Point) -> Int { point.reading.units.value() }

// Three points and two different references are the least that give a line an uncertainty.
pub spec fn has_line(points: [Point]) -> Bool {
  points.size >= 3 and any point in points { x_of(point) != x_of(points[0]) }
}

// Any line at all, as y = (offset + slope × x) / scale.
pub spec data AnyLine { slope: Int, offset: Int, scale: Int }

// The point's residual, times `scale`.
spec fn AnyLine.miss(self, point: Point) -> Int {
  y_of(point) * @scale - x_of(point) * @slope - @offset
}

// The sum of the squared residuals, times `scale` twice.
spec fn AnyLine.squared_misses(self, points: [Point]) -> Int {
  points.sum(point => @miss(point) * @miss(point))
}

spec fn Line.exact(self) -> AnyLine {
  AnyLine { slope: @slope.value(), offset: @offset.value(), scale: @spread.value() }
}

// Whether the residuals meet the normal equations, and the other fields are what they should be.
pub spec fn Line.fits(self, points: [Point]) -> Bool {
  (line, sum_x) = (@exact(), points.sum(point => x_of(point)))
  points.sum(point => line.miss(point)) == 0
    and points.sum(point => line.miss(point) * x_of(point)) == 0
    and @count == points.size
    and @sum_xx.value() == points.sum(point => x_of(point) * x_of(point))
    and line.scale == @count * @sum_xx.value() - sum_x * sum_x
    and line.scale > 0
    and @squares.value() * line.scale == @count * line.squared_misses(points)
}

// What least squares means: no other line has a smaller sum of squared residuals.
pub proof fn no_line_is_closer(fitted: Line, points: [Point], other: AnyLine) {
  require fitted.fits(points)

  spec line = fitted.exact()
  claim line.squared_misses(points) * other.scale * other.scale
    <= other.squared_misses(points) * line.scale * line.scale

  compare_lines(points, line, other)
}

pub fn line_through(points: [Point]) -> Line? {
  claim (result is not none) == has_line(points)
  claim if result is some(line) { line.fits(points) }

  count = points.size
  if count < 3 { return none }

  zero = Integer.from_int(0)
  var sum_x = copy zero, sum_y = copy zero
  var sum_xx = copy zero, sum_xy = copy zero, sum_yy = copy zero
  for at, point in points {
    invariant sum_x.value() == points[..at].sum(each => x_of(each))
    invariant sum_y.value() == points[..at].sum(each => y_of(each))
    invariant sum_xx.value() == points[..at].sum(each => x_of(each) * x_of(each))
    invariant sum_xy.value() == points[..at].sum(each => x_of(each) * y_of(each))
    invariant sum_yy.value() == points[..at].sum(each => y_of(each) * y_of(each))

    (x, y) = (point.reference.units, point.reading.units)
    sum_x = sum_x.add(x)
    sum_y = sum_y.add(y)
    sum_xx = sum_xx.add(x.mul(x))
    sum_xy = sum_xy.add(x.mul(y))
    sum_yy = sum_yy.add(y.mul(y))
  }

  spread = sum_xx.mul_int(count).sub(sum_x.pow(2))
  prove spread.value() == spread_of(points)
  proof spread_is_positive(points)
  if spread.is_zero() { return none }

  slope = sum_xy.mul_int(count).sub(sum_x.mul(sum_y))
  offset = sum_y.mul(sum_xx).sub(sum_x.mul(sum_xy))
  squares = sum_yy.mul_int(count).sub(sum_y.pow(2)).mul(spread).sub(slope.pow(2))
  prove big.power(sum_y.value(), 2) == sum_y.value() * sum_y.value()
  prove big.power(slope.value(), 2) == slope.value() * slope.value()
  proof solves_normal_equations(
    points,
    AnyLine { slope: slope.value(), offset: offset.value(), scale: spread.value() },
    squares.value(),
  )
  Line { count, sum_xx, spread, slope, offset, squares }
}

fn ratio(top: Integer, bottom: Integer) -> F64 {
  top.divide_to_float(bottom)
    else panic("values of 30 digits keep each ratio within a float's range")
}

pub fn Line.fit(self) -> Fit {
  unit = units_in_one()

  // The readings' variance is `squares` over this, with n − 2 degrees of freedom.
  divisor = @spread.mul_int(@count).mul_int(@count - 2)
  slope_variance = ratio(@squares.mul_int(@count), divisor.mul(@spread))
  offset_variance = ratio(@squares.mul(@sum_xx), divisor.mul(@spread).mul(unit.pow(2)))
  Fit {
    slope: Estimate { value: ratio(@slope, @spread), uncertainty: slope_variance.sqrt() },
    offset: Estimate {
      value: ratio(@offset, @spread.mul(unit)),
      uncertainty: offset_variance.sqrt(),
    },
    scatter: ratio(@squares, divisor.mul(unit.pow(2))).sqrt(),
  }
}

// The point's residual, times `spread`.
fn Line.gap(self, point: Point) -> Integer {
  point.reading.units.mul(@spread).sub(point.reference.units.mul(@slope)).sub(@offset)
}

// How far the reading is above the line.
pub fn Line.residual(self, point: Point) -> F64 { ratio(@gap(point), @spread.mul(units_in_one())) }

// The position of the point with the largest residual, up or down. In a tie, it's the first.
pub fn Line.furthest(self, points: [Point]) -> Size {
  var furthest: Size = 0, largest = Integer.from_int(0)
  for at, point in points {
    gap = @gap(point).abs()
    if gap.compare(largest) > 0 {
      furthest = at
      largest = gap
    }
  }

  furthest
}

// The size of the point's residual, in sample standard deviations of all the residuals, whose mean
// is zero. It's 0 if the line has no scatter.
pub fn Line.deviations(self, point: Point) -> F64 {
  if @squares.is_zero() { return 0.0 }
  ratio(@gap(point).pow(2).mul_int(@count).mul_int(@count - 1), @squares.mul(@spread)).sqrt()
}
