// Grubbs' test, two-sided, on the residuals of the least-squares line.
import math { pi }
import ./fit { Line }
import ./run_file { Point }

pub const significance_percent = 5

pub type MinPoints = Int where 3 <= it <= run_file.max_points, "must be 3 to 2000"

// The chance that Student's t is further from zero than √freedom × tan(angle). For whole degrees of
// freedom that's a finite series (Abramowitz and Stegun, 26.7.3 and 26.7.4).
fn tail_chance(angle: F64, freedom: Int) -> F64 {
  (sine, cosine) = (angle.sin(), angle.cos())
  is_odd = freedom % 2 == 1
  var sum = 0.0, term = if is_odd { cosine } else { 1.0 }
  for power in freedom % 2..freedom by 2 {
    sum += term
    term *= cosine * cosine * F64(power + 1) / F64(power + 2)
  }

  1.0 - (if is_odd { (angle + sine * sum) * 2.0 / pi } else { sine * sum })
}

// The value that G has to exceed among `count` points: (n − 1)/√n × √(t²/(n − 2 + t²)), where t has
// n − 2 degrees of freedom and α/2n above it. The last factor is the sine of `tail_chance`'s angle.
pub fn critical_value(count: Int) -> F64 {
  require count >= 3

  chance = F64(significance_percent) / 100.0 / F64(count)
  var low = 0.0, high = pi / 2.0
  for _ in 0..60 {
    middle = (low + high) / 2.0
    if tail_chance(middle, count - 2) > chance { low = middle } else { high = middle }
  }

  F64(count - 1) / F64(count).sqrt() * high.sin()
}

// A point that was removed, and the round that removed it, which tested `among` points.
pub data Removal { point: Point, among: Int, statistic: F64, critical: F64 }

pub type Stop = none_significant | minimum_reached

pub data Screening { kept: List<Point>, removals: List<Removal>, stop: Stop }

// A point that's alone at one of two references is exactly on the line, so it's never removed.
pub fn line_of(points: [Point]) -> Line {
  fit.line_through(points) else panic("a run that has a line keeps one as its outliers go")
}

// The position of the point that's furthest from the line through them all, and its G.
fn suspect(points: [Point]) -> (Size, F64) {
  line = line_of(points)
  at = line.furthest(points)
  (at, line.deviations(points[at]))
}

// Removes outliers one at a time, from points that have a line.
pub fn screen(points: [Point], minimum: MinPoints) -> Screening {
  require points.size >= minimum

  // Every point is either kept or recorded as removed, and the minimum is always kept.
  claim is_permutation(result.kept + result.removals.map(removal => removal.point), points)
  claim result.kept.size >= minimum

  // Each round removes one point, which was significant among those that were left.
  claim every round, removal in result.removals {
    removal.among == points.size - round
      and removal.statistic > removal.critical
      and removal.critical == critical_value(removal.among)
  }

  // Testing doesn't stop early.
  claim (result.stop is :minimum_reached) == (result.kept.size == minimum)
  claim if result.stop is :none_significant {
    not (suspect(result.kept).1 > critical_value(result.kept.size))
  }

  var kept = copy points, removals = List<Removal>()
  while kept.size > minimum {
    (at, statistic) = suspect(kept)
    (among, critical) = (kept.size, critical_value(kept.size))
    if not (statistic > critical) { return Screening { kept, removals, stop: :none_significant } }
    removals.push(Removal { point: kept.remove(at), among, statistic, critical })
  }

  Screening { kept, removals, stop: :minimum_reached }
}
