// Grubbs' test, two-sided, on the residuals of the least-squares line.
import math { pi }
import ./fit { Line }
import ./run_file { Point }

pub const significance_percent = 5

pub type MinPoints = Int where 3 <= it <= run_file.max_points, "must be 3 to 2000"

// The chance that Student's t is further from zero than √freedom × tan(angle). For whole degrees of
// freedom that's a finite series (Abramowitz and Stegun, 26.7.3 and 26.7.4).
fn tail_chance(angle: F64, freedom: Int) -> F64 {
  (sine, cosine) = (angle.sin(), angle.cos())
  is_odd = freedom % 2 == 1
  var sum = 0.0, term = if is_odd { cosine } else { 1.0 }
  for power in freedom % 2..freedom by 2 {
    sum += term
    term *= cosine * cosine * F64(power + 1) / F64(power + 2)
  }

  1.0 - (if is_odd { (angle + sine * sum) * 2.0 / pi } else { sine * sum })
}

// The prover can't follow a sine, so this is checked on each call, and tested for every count.
pub type CriticalValue = F64 where it > 0.0

// The value that G has to exceed among `count` points: (n − 1)/√n × √(t²/(n − 2 + t²)), where t has
// n − 2 degrees of freedom and α/2n above it. The last factor is the sine of `tail_chance`'s angle.
pub fn critical_value(count: Int) -> CriticalValue {
  require count >= 3

  chance = F64(significance_percent) / 100.0 / F64(count)
  var low = 0.0, high = pi / 2.0
  for _ in 0..60 {
    middle = (low + high) / 2.0
    if tail_chance(middle, count - 2) > chance { low = middle } else { high = middle }
  }

  F64(count - 1) / F64(count).sqrt() * high.sin()
}

// A point that was removed, and the round that removed it, which tested `among` points.
pub data Removal { point: Point, among: Int, statistic: F64, critical: F64 }

pub type Stop = none_significant | minimum_reached

pub data Screening { kept: List<Point>, removals: List<Removal>, stop: Stop }

pub fn line_of(points: [Point]) -> Line {
  proved require fit.has_line(points)

  claim result.fits(points)

  fit.line_through(points) else panic("each caller has proved that there's a line")
}

// Whether the point at `at` is the furthest from the line through them all, and has this G.
spec fn is_suspect(points: [Point], at: Int, statistic: F64) -> Bool {
  opaque
  any line: Line {
    line.fits(points)
      and line.has_furthest(points, at)
      and line.has_statistic(points, points[at], statistic)
  }
}

// Whether a round that begins with `before` can make this removal, and leave `after`.
spec fn is_round(before: [Point], removal: Removal, after: [Point]) -> Bool {
  any at in 0..before.size {
    is_suspect(before, at, removal.statistic)
      and removal.point == before[at]
      and removal.among == before.size
      and after == before.without(at)
  }
}

// Whether these removals, each in a round of its own, lead from `points` to `left`.
spec fn are_rounds(points: [Point], removals: [Removal], left: [Point]) -> Bool {
  last = removals.last() else return left == points
  any before: List<Point> {
    is_round(before, last, left) and are_rounds(points, removals[..removals.size - 1], before)
  }
}

// The position of the point that's furthest from the line through them all, and its G.
fn suspect(points: [Point]) -> (Size, F64) {
  proved require fit.has_line(points)

  claim is_suspect(points, result.0, result.1)

  line = line_of(points)
  at = line.furthest(points)
  (at, line.deviations(points[at]))
}

// Removes outliers one at a time, from points that have a line.
pub fn screen(points: [Point], minimum: MinPoints) -> Screening {
  require points.size >= minimum
  proved require fit.has_line(points)

  // Every point is either kept or recorded as removed, and the minimum is always kept.
  claim is_permutation(result.kept + result.removals.map(removal => removal.point), points)
  claim result.kept.size >= minimum and fit.has_line(result.kept)

  // Each round removes the point that's furthest from the line through those that were left, and
  // records that point's G.
  claim are_rounds(points, result.removals, result.kept)

  // Each of those points was significant.
  claim every round, removal in result.removals {
    removal.among == points.size - round
      and removal.statistic > removal.critical
      and removal.critical == critical_value(removal.among)
  }

  // Testing doesn't stop early.
  claim (result.stop is :minimum_reached) == (result.kept.size == minimum)
  claim if result.stop is :none_significant {
    not (suspect(result.kept).1 > critical_value(result.kept.size))
  }

  var kept = copy points, removals = List<Removal>()
  while kept.size > minimum {
    invariant are_rounds(points, removals, kept)

    (at, statistic) = suspect(kept)
    (among, critical) = (kept.size, critical_value(kept.size))
    if not (statistic > critical) { return Screening { kept, removals, stop: :none_significant } }

    // This G is above zero, so there's still a line once its point has gone.
    prove every line: Line {
      if line.fits(kept)
          and line.has_furthest(kept, at)
          and line.has_statistic(kept, kept[at], statistic) {
        fit.has_line(kept.without(at))
      }
    } by {
      fit.removal_leaves_line(line, kept, at, statistic)
    }

    spec (before, earlier) = (kept, removals)
    removals.push(Removal { point: kept.remove(at), among, statistic, critical })
    prove identical(removals[..removals.size - 1], earlier)
  }

  Screening { kept, removals, stop: :minimum_reached }
}
