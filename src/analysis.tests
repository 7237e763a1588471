import error
import ./samples { points_of }

test "the fit is through the points that were kept, and an outlier is measured from it" {
  good = "0,0.01 0,-0.01 1,1.01 1,0.99 2,2.01 2,1.99 3,3.01 3,2.99"
  analysis = analyze(points_of("{good} 2,7.0"), 5)
  expect analysis.fit == analyze(points_of(good), 5).fit and analysis.fit.slope.value == 1.0
  expect analysis.kept[1] == Reading { line: 3, reference: "0", reading: "-0.01", residual: -0.01 }
  expect analysis.removed.map(outlier => (outlier.point, outlier.among))
    == [(Reading { line: 10, reference: "2", reading: "7.0", residual: 5.0 }, 9)]
}

test "a run with too few points, or with one reference, is refused" {
  pairs = each("", "0,0 1,1 2,2 3,3", "1,1 1,2 1,3 1,4 1.0,5")
  expect analyze(points_of(pairs), 5) fails error.Error { status: 422, .. }
}

test "no run that can be read causes a panic" (pairs: List<(i8, i8, i8)>) {
  rows = pairs.map(((x, y, power)) => "{x % 3}e{power % 30},{y}e{power % 28}")
  _ = analyze(points_of(rows.join(" ")), 3) catch e {
    expect e.status == 422
    return
  }
}

fn is_wide(pairs: Str) -> Bool { analyze(points_of(pairs), 5).is_scatter_wide() }

test "the scatter is wide only if it's over a twentieth of the span, however slightly" {
  expect not is_wide("0,0 0,1 0,2 18,18 18,19 18,20")
  expect is_wide("0,0 0,1 0,2 18,18 18,{each("19.1", "19.{"0".repeat(29)}1")} 18,20")
  expect not is_wide("0,3 1,3 2,3 3,3 4,3")

  // The span is that of the readings, in whatever order and direction.
  expect not is_wide("0,-1 0,0 0,-2 1,-20 1,-18 1,-19")
  expect is_wide("0,-1 0,0 0,-2 900,-20 900,-18 900,-19.1")
}

test "a removed point adds to neither the scatter nor the span" {
  expect not is_wide("0,0.01 0,-0.01 1,1.01 1,0.99 2,2.01 2,1.99 3,3.01 3,2.99 2,700")
  expect is_wide("0,1 0,-1 1,2 1,0 2,3 2,1 3,4 3,2 2,700")
}
