// What the claims in levels.stet mean, in the lab's terms. None of this is built.
part of levels

// Below, x is a reference in `Value.units`, and each Fraction is in the instrument's unit.
spec fn amount(units: Int) -> Fraction { Fraction.of(units, one()) }

// The mean of these readings, less the reference.
spec fn error_at(x: Int, used: [Point]) -> Fraction {
  amount(used.sum(point => y_of(point))).over(used.size).minus(amount(x))
}

// T = tolerance + percent / 100 × |reference|
spec fn Terms.tolerance_at(self, x: Int) -> Fraction {
  @tolerance.exact().plus(@percent.exact().over(100).times(amount(x).abs()))
}

// U² = 2² × (scatter² / n + resolution² / 12 + standard_uncertainty²)
spec fn Terms.uncertainty_squared(self, n: Int) -> Fraction {
  @variance.exact()
    .over(n)
    .plus(@resolution.exact().squared().over(12))
    .plus(@standard_uncertainty.exact().squared())
    .times(Fraction.of(4, 1))
}

// Whether the point's reading is no more than `limit` from the reference.
spec fn is_near(point: Point, reference: Fraction, limit: Fraction) -> Bool {
  opaque
  amount(y_of(point)).minus(reference).abs().is_at_most(limit)
}

spec fn lines_beyond(points: [Point], reference: Fraction, limit: Fraction) -> List<Int> {
  points.filter(point => not is_near(point, reference, limit)).map(point => point.line)
}

// Whether size + √square ≤ limit.
spec fn is_surely_within(size: Fraction, square: Fraction, limit: Fraction) -> Bool {
  opaque
  size.is_at_most(limit) and square.is_at_most(size.minus(limit).squared())
}

// Whether size − √square > limit.
spec fn is_surely_beyond(size: Fraction, square: Fraction, limit: Fraction) -> Bool {
  opaque
  not size.is_at_most(limit) and not size.minus(limit).squared().is_at_most(square)
}

spec fn is_first_written(reference: Text, points: [Point]) -> Bool {
  any first in points {
    first.reference.text == reference and every point in points { first.line <= point.line }
  }
}

// Whether this is the level for these points, which are those at the reference x.
spec fn Level.reports(self, x: Int, kept: [Point], removed: [Point], terms: Terms) -> Bool {
  opaque
  used = if kept.size == 0 { removed } else { kept }
  (error, square) = (error_at(x, used), terms.uncertainty_squared(used.size))
  limit = terms.tolerance_at(x)
  points = kept + removed
  @count == used.size
    and @count > 0
    and @from_removed == (kept.size == 0)
    and error.rounds_to(@error)
    and square.has_root(@uncertainty)
    and limit.rounds_to(@tolerance)
    and is_first_written(@reference, points)
    and @lines_outside.is_sorted()
    and is_permutation(@lines_outside, lines_beyond(points, amount(x), limit))
    and (@verdict is :pass)
      == (is_surely_within(error.abs(), square, limit) and @lines_outside.size == 0)
    and (@verdict is :fail) == is_surely_beyond(error.abs(), square, limit)
}

spec fn points_at(points: [Point], x: Int) -> List<Point> {
  points.filter(point => x_of(point) == x)
}

spec fn Level.is_at(self, x: Int, kept: [Point], removed: [Point], terms: Terms) -> Bool {
  @reports(x, points_at(kept, x), points_at(removed, x), terms)
}

spec fn rises(numbers: [Integer]) -> Bool {
  every j in 0..numbers.size {
    every i in 0..j { numbers[i].value() < numbers[j].value() }
  }
}

spec fn are_references(references: [Integer], points: [Point]) -> Bool {
  rises(references) and every point in points { references.has(point.reference.units) }
}

// Whether there's one level for each reference of these points, lowest first. A level has a
// reading, so there are no others.
spec fn are_levels(levels: [Level], kept: [Point], removed: [Point], terms: Terms) -> Bool {
  opaque
  any references: List<Integer> {
    are_references(references, kept + removed)
      and levels.size == references.size
      and every i in 0..levels.size { levels[i].is_at(references[i].value(), kept, removed, terms) }
  }
}

spec fn is_written_as(number: Ratio, text: Str) -> Bool {
  run_file.read_value(text) is some(value) and number.exact() == amount(value.units.value())
}

spec fn Terms.are_for(self, accuracy: Accuracy, kept: [Point]) -> Bool {
  is_written_as(@tolerance, accuracy.tolerance)
    and is_written_as(@percent, accuracy.tolerance_percent)
    and is_written_as(@resolution, accuracy.resolution)
    and is_written_as(@standard_uncertainty, accuracy.standard_uncertainty)
    and any line: Line {
      line.fits(kept) and line.has_variance(kept, @variance.exact())
    }
}

// Whether these are the levels of the points that `results` lists, under this accuracy.
spec fn are_levels_of(levels: [Level], results: Analysis, accuracy: Accuracy) -> Bool {
  opaque
  any kept: List<Point>, removed: List<Point>, terms: Terms {
    results.lists(kept)
      and results.lists_as_removed(removed)
      and terms.are_for(accuracy, kept)
      and are_levels(levels, kept, removed, terms)
  }
}

// Whether the point's reading is within tolerance. This is in whole numbers, so that it shares no
// arithmetic with the verdict.
spec fn Terms.allows_reading(self, point: Point) -> Bool {
  opaque
  (x, y) = (x_of(point), y_of(point))
  allowed = 100 * one() * @tolerance.exact().top + @percent.exact().top * x.abs()
  -allowed <= 100 * one() * (y - x) <= allowed
}

// Whether the error at x is still within tolerance when anything up to U is added to its size.
spec fn Terms.allows_error(self, x: Int, used: [Point]) -> Bool {
  opaque
  every added: Fraction {
    if added.bottom > 0 and added.squared().is_at_most(@uncertainty_squared(used.size)) {
      error_at(x, used).abs().plus(added).is_at_most(@tolerance_at(x))
    }
  }
}

spec fn Terms.allows(self, point: Point, kept: [Point], removed: [Point]) -> Bool {
  opaque
  x = x_of(point)
  used = if points_at(kept, x).size == 0 { points_at(removed, x) } else { points_at(kept, x) }
  @allows_reading(point) and @allows_error(x, used)
}

// What a customer takes a pass to mean: every reading is within tolerance, even a removed one, and
// so is the error at its reference, with the uncertainty added.
pub spec fn is_within_tolerance(results: Analysis, accuracy: Accuracy) -> Bool {
  opaque
  any kept: List<Point>, removed: List<Point>, terms: Terms {
    results.lists(kept)
      and results.lists_as_removed(removed)
      and terms.are_for(accuracy, kept)
      and every point in kept + removed { terms.allows(point, kept, removed) }
  }
}
