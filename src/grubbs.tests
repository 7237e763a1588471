import ./samples { norris, points_of }

fn removed_lines(pairs: Str, minimum: MinPoints) -> List<Int> {
  screen(points_of(pairs), minimum).removals.map(removal => removal.point.line)
}

test "critical values match the published table" {
  published = [
    (3, 1.1543),
    (4, 1.4812),
    (5, 1.7150),
    (6, 1.8871),
    (7, 2.0200),
    (8, 2.1266),
    (9, 2.2150),
    (10, 2.2900),
    (20, 2.7082),
    (30, 2.9085),
    (50, 3.1282),
    (100, 3.3841),
  ]

  for (count, value) in published { expect critical_value(count).is_near(value, 0.0001) }
}

// The largest G that n points can have is (n − 1)/√n.
test "for every size of run, the critical value rises and can be exceeded" {
  set_time_limit(120s)
  var previous = 1.0
  for count in 3..=run_file.max_points {
    critical = critical_value(count)
    expect previous < critical < F64(count - 1) / F64(count).sqrt()
    previous = critical
  }
}

// Line 7 is far out, and hides line 10 until it's gone.
const two_outliers =
  "0,0.01 0,-0.01 1,1.01 1,0.99 2,2.01 2,7 2,1.99 3,3.01 3,2.5 3,2.99 4,4.01 4,3.99"

test "outliers go one at a time, worst first" {
  expect removed_lines(two_outliers, 5) == [7, 10]
  expect screen(points_of(two_outliers), 5).stop == :none_significant
}

test "testing stops at the minimum, even with an outlier left" {
  expect removed_lines(two_outliers, 11) == [7]
  expect removed_lines(two_outliers, 12) == []
  expect screen(points_of(two_outliers), each(10, 11, 12)).stop == :minimum_reached
}

test "good data loses nothing" {
  expect removed_lines(norris, 3) == []
  expect removed_lines(List.filled_by(50, i => "{i}e-1,{3 * i + 7}e-2").join(" "), 3) == []
}

test "of two points that are equally far out, the earlier goes first" {
  expect removed_lines("0,0 ".repeat(10) + "1,0 1,2 " + "2,2 ".repeat(10), 3) == [12, 13]
}

test "the only point at one of two references is kept, however wild" {
  expect removed_lines("0,0 0,0 0,0 0,0 0,0 0,0 0,1 10,99999", 3) == [8]
}

// The textbook's steps in floats: each point's G, from the line through the means.
fn plain_statistics(points: [Point]) -> List<F64> {
  xs = points.map(point => point.reference.text.to_float() else panic("it's a number"))
  ys = points.map(point => point.reading.text.to_float() else panic("it's a number"))
  n = F64(points.size)
  (dx, dy) = (xs.map(x => x - xs.sum() / n), ys.map(y => y - ys.sum() / n))
  slope = math.dot(dx, dy) / math.dot(dx, dx)
  residuals = List.filled_by(points.size, i => dy[i] - slope * dx[i])
  deviation = (math.dot(residuals, residuals) / (n - 1.0)).sqrt()
  residuals.map(residual => if deviation < 1e-9 { 0.0 } else { residual.abs() / deviation })
}

type Level = Int where 0 <= it <= 4

test "each round agrees with the textbook" (pairs: List<(Level, i8)>, wild: List<(Level, i16)>) {
  rows = pairs.map(((x, y)) => "{x},{y}") + wild.first_items(3).map(((x, y)) => "{x},{y}")
  points = points_of("0,0 0,1 2,1 4,0 4,-1 " + rows.join(" "))
  screening = screen(points, 4)
  var left = copy points
  for removal in screening.removals {
    statistics = plain_statistics(left)
    at = left.find(removal.point) else panic("it's removed only once")
    expect statistics[at].is_near(removal.statistic, 1e-9)
    expect statistics.all(other => other <= removal.statistic + 1e-9)
    _ = left.remove(at)
  }

  expect left == screening.kept
  expect left.size == 4 or plain_statistics(left).all(g => g <= critical_value(left.size) + 1e-9)
}
