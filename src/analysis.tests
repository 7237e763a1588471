import error
import ./samples { points_of }

test "the fit is through the points that were kept, and an outlier is measured from it" {
  good = "0,0.01 0,-0.01 1,1.01 1,0.99 2,2.01 2,1.99 3,3.01 3,2.99"
  analysis = analyze(points_of("{good} 2,7.0"), 5)
  expect analysis.fit == analyze(points_of(good), 5).fit and analysis.fit.slope.value == 1.0
  expect analysis.kept[1] == Reading { line: 3, reference: "0", reading: "-0.01", residual: -0.01 }
  expect analysis.removed.map(outlier => (outlier.point, outlier.among))
    == [(Reading { line: 10, reference: "2", reading: "7.0", residual: 5.0 }, 9)]
}

test "a run with too few points, or with one reference, is refused" {
  pairs = each("", "0,0 1,1 2,2 3,3", "1,1 1,2 1,3 1,4 1.0,5")
  expect analyze(points_of(pairs), 5) fails error.Error { status: 422, .. }
}

test "no run that can be read causes a panic" (pairs: List<(i8, i8, i8)>) {
  rows = pairs.map(((x, y, power)) => "{x % 3}e{power % 30},{y}e{power % 28}")
  _ = analyze(points_of(rows.join(" ")), 3) catch e {
    expect e.status == 422
    return
  }
}
