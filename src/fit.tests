import ./samples { norris, points_of }

fn fit_of(pairs: Str) -> Fit {
  line_through(points_of(pairs))?.fit() else panic("there's no line")
}

fn agrees(found: F64, certified: F64) -> Bool { (found / certified - 1.0).abs() < 1e-14 }

test "the fit matches NIST's certified values for the Norris data" {
  fit = fit_of(norris)
  expect agrees(fit.slope.value, 1.00211681802045)
  expect agrees(fit.slope.uncertainty, 0.429796848199937e-3)
  expect agrees(fit.offset.value, -0.262323073774029)
  expect agrees(fit.offset.uncertainty, 0.232818234301152)
  expect agrees(fit.scatter, 0.884796396144373)
}

test "points on a line have no scatter at all" {
  expect fit_of("0.1,0.33 0.2,0.36 0.3,0.39 0.7,0.51") == Fit {
    slope: Estimate { value: 0.3, uncertainty: 0.0 },
    offset: Estimate { value: 0.3, uncertainty: 0.0 },
    scatter: 0.0,
  }
}

test "a narrow range far from zero loses no digits" {
  far = "10000000000.000001,0.1 10000000000.000002,0.3 10000000000.000003,0.2"
  expect fit_of(far).slope == fit_of("0.000001,0.1 0.000002,0.3 0.000003,0.2").slope
}

test "a line needs three points and two references" {
  expect line_through(points_of(each("", "1,1 2,2", "5,1 5.0,2 5.00,3"))) is none
}

test "the largest and smallest values give finite answers" {
  (huge, tiny) = ("9".repeat(30), "1e-30")
  x = each(huge, tiny)
  y = each(huge, tiny)
  fit = fit_of(each("0,0 {x},{y} {x},-{y}", "{huge},0 {huge}.{"0".repeat(29)}1,{y} {huge},-{y}"))
  for size in [fit.slope.uncertainty, fit.offset.uncertainty, fit.scatter] {
    expect size.is_finite() and size > 0.0
  }
}

// These are the normal equations, which only the least-squares line meets.
test "the residuals balance exactly, and add up to the scatter" (pairs: List<(i8, i16)>) {
  points = points_of(pairs.map(((x, y)) => "{x},{y}e-2").join(" "))
  line = line_through(points) else {
    expect pairs.size < 3 or pairs.all(pair => pair.0 == pairs[0].0)
    return
  }

  var total = Integer.from_int(0), moment = Integer.from_int(0)
  for point in points {
    total = total.add(line.gap(point))
    moment = moment.add(line.gap(point).mul(point.reference.units))
  }

  expect total.is_zero() and moment.is_zero()
  variance = points.map(point => line.residual(point).powi(2)).sum() / F64(points.size - 2)
  expect (variance.sqrt() - line.fit().scatter).abs() <= 1e-12 * line.fit().scatter
}

// The sum of the squared residuals as a fraction, for the others' own line, if they have one.
fn squares_without(points: [Point], at: Size) -> (Integer, Integer)? {
  others = points[..at] + points[at + 1..]
  if others.all(point => point.reference.units == others[0].reference.units) { return none }

  // A line goes right through two points.
  line = line_through(others) else return (Integer.from_int(0), Integer.from_int(1))
  (line.squares, line.spread.mul_int(line.count))
}

// Small numbers give many ties, and references that only one point has.
test "the likeliest slip is the one that fitting the others again finds" (pairs: List<(i8, i8)>) {
  points =
    points_of(pairs.first_items(each(3, 4, 6, 20)).map(((x, y)) => "{x % 3},{y % 4}").join(" "))
  line = line_through(points) else return
  found = line.likeliest_slip(points)
  (top, bottom) = squares_without(points, found) else panic("the others have to have a line")
  for at in 0..points.size {
    (other_top, other_bottom) = squares_without(points, at) else continue
    order = top.mul(other_bottom).compare(other_top.mul(bottom))
    expect order < 0 or (order == 0 and found <= at)
  }
}

test "the likeliest slip is never a point that the line needs" {
  points = points_of("9,50 1,1 1,2")
  expect line_through(points)?.likeliest_slip(points) == some(1)
}
