// Whether an instrument is within its tolerance, at each reference value and as a whole.
//
// Nothing is rounded before it's compared. U is a square root, so it's compared by its square.
import big { Integer }
import json { Json }
import ./accuracy { Accuracy }
import ./analysis { Analysis }
import ./fit { Line, one, x_of, y_of }
import ./fractions { Fraction, Ratio }
import ./run_file { Point, units_in_one }

part levels_meaning, proofs/levels

pub type Verdict = pass | inconclusive | fail
pub Verdict is Json

// The results at one reference value. `count` readings were used, `uncertainty` is U, at k = 2, and
// `tolerance` is T.
pub data Level {
  reference: Text,
  count: Int,
  from_removed: Bool,
  error: F64,
  uncertainty: F64,
  tolerance: F64,
  lines_outside: List<Int>,
  verdict: Verdict,
}

pub Level is Json

// What's the same at each level: the accuracy's numbers, and the square of the fit's scatter.
data Terms {
  tolerance: Ratio,
  percent: Ratio,
  resolution: Ratio,
  standard_uncertainty: Ratio,
  variance: Ratio,
}

// A run's levels, lowest reference first. Without an accuracy it has none.
pub fn levels_of(results: Analysis, stated: Accuracy?) -> List<Level> {
  claim (result.size == 0) == (stated is none)
  claim if stated is some(given) { are_levels_of(result, results, given) }
  claim if stated is some(given) and every level in result { level.verdict is :pass } {
    is_within_tolerance(results, given)
  }

  accuracy = stated else return []
  (kept, line) = results.exact()
  terms = Terms {
    tolerance: number_in(accuracy.tolerance),
    percent: number_in(accuracy.tolerance_percent),
    resolution: number_in(accuracy.resolution),
    standard_uncertainty: number_in(accuracy.standard_uncertainty),
    variance: line.variance(),
  }

  removed = results.removed.map(outlier => outlier.point.exact())
  levels = levels_among(kept, removed, terms)
  prove results.lists_as_removed(removed) and terms.are_for(accuracy, kept)
  prove every point in kept + removed {
    if every level in levels { level.verdict is :pass } { terms.allows(point, kept, removed) }
  } by {
    passed_levels_allow(levels, point, kept, removed, terms)
  }

  levels
}

fn levels_among(kept: [Point], removed: [Point], terms: Terms) -> List<Level> {
  claim are_levels(result, kept, removed, terms)
  claim (result.size == 0) == (kept.size + removed.size == 0)

  kept_at = kept.group_by(point => point.reference.units)
  removed_at = removed.group_by(point => point.reference.units)
  references = references_in(kept + removed)
  var levels = List<Level>()
  for at, x in references {
    invariant levels.size == at
    invariant every i in 0..at { levels[i].is_at(references[i].value(), kept, removed, terms) }

    (kept_here, removed_here): ([Point], [Point]) =
      (kept_at.get(x) else [], removed_at.get(x) else [])
    proof equal_points_at(kept, x)
    proof equal_points_at(removed, x)
    prove identical(kept_here, points_at(kept, x.value()))
    prove identical(removed_here, points_at(removed, x.value()))
    levels.push(level_at(x, kept_here, removed_here, terms))
  }

  levels
}

// Each different reference, lowest first.
fn references_in(points: [Point]) -> List<Integer> {
  claim are_references(result, points)

  var references = points.map(point => point.reference.units)
  references.sort_with((a, b) => a.compare(b) < 0)
  spec sorted = references
  references.dedup()
  proof deduped_rises(sorted)
  references
}

fn number_in(text: Str) -> Ratio {
  claim is_written_as(result, text)

  value = run_file.read_value(text) else panic("an accuracy's types allow only numbers")
  Ratio.of(value.units, units_in_one())
}

// `kept` and `removed` are all the points whose reference is `x`.
fn level_at(x: Integer, kept: [Point], removed: [Point], terms: Terms) -> Level {
  claim result.reports(x.value(), kept, removed, terms)

  (unit, points) = (units_in_one(), kept + removed)
  first = points.min_by(point => point.line) else panic("some point has this reference")
  reference = Ratio.of(x, unit)

  // If every reading here was an outlier, the gauge may stick at this reference.
  used = if kept.is_empty() { removed } else { kept }
  var total = Integer.from_int(0)
  for at, point in used {
    invariant total.value() == used[..at].sum(each => y_of(each))

    total = total.add(point.reading.units)
  }

  error = Ratio.of(total, unit).div_int(used.size).sub(reference)
  tolerance = terms.tolerance.add(terms.percent.div_int(100).mul(reference.abs()))
  uncertainty_squared = terms.variance.div_int(used.size)
    .add(terms.resolution.squared().div_int(12))
    .add(terms.standard_uncertainty.squared())
    .mul_int(4)
  outside = points.filter(point => is_outside(point, reference, tolerance)).map(point => point.line)

  prove reference.exact() == amount(x.value())
  prove error.exact() == error_at(x.value(), used)
  prove tolerance.exact() == terms.tolerance_at(x.value())
  prove uncertainty_squared.exact() == terms.uncertainty_squared(used.size)
  prove identical(outside, lines_beyond(points, amount(x.value()), terms.tolerance_at(x.value())))
  prove is_first_written(first.reference.text, points)
  Level {
    reference: first.reference.text,
    count: used.size,
    from_removed: kept.is_empty(),
    error: error.to_float(),
    uncertainty: uncertainty_squared.root(),
    tolerance: tolerance.to_float(),
    lines_outside: outside.sorted(),
    verdict: decide(error.abs(), uncertainty_squared, tolerance, not outside.is_empty()),
  }
}

fn is_outside(point: Point, reference: Ratio, tolerance: Ratio) -> Bool {
  claim result == not is_near(point, reference.exact(), tolerance.exact())

  Ratio.of(point.reading.units, units_in_one()).sub(reference).abs().is_over(tolerance)
}

fn decide(
  error_size: Ratio,
  uncertainty_squared: Ratio,
  tolerance: Ratio,
  any_outside: Bool,
) -> Verdict {
  spec size = error_size.exact()
  spec square = uncertainty_squared.exact()
  spec limit = tolerance.exact()
  claim (result is :pass) == (is_surely_within(size, square, limit) and not any_outside)
  claim (result is :fail) == is_surely_beyond(size, square, limit)

  gap_squared = error_size.sub(tolerance).squared()
  if error_size.is_over(tolerance) {
    if gap_squared.is_over(uncertainty_squared) { :fail } else { :inconclusive }
  } else if any_outside or uncertainty_squared.is_over(gap_squared) {
    :inconclusive
  } else {
    :pass
  }
}

// The verdict on a whole run, or none if it has no levels.
pub fn verdict_of(levels: [Level]) -> Verdict? {
  claim (result is none) == (levels.size == 0)
  claim (result is some(:fail)) == any level in levels { level.verdict is :fail }
  claim (result is some(:pass))
    == (levels.size > 0 and every level in levels { level.verdict is :pass })

  if levels.is_empty() { return none }
  if levels.any(level => level.verdict is :fail) { return :fail }
  if levels.all(level => level.verdict is :pass) { :pass } else { :inconclusive }
}
