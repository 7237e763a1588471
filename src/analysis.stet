// From a run's file to the results that go on its certificate.
import json { Json }
import ./fit { Fit, Line }
import ./grubbs { MinPoints, Removal, Screening, Stop }
import ./run_file { Point, refusal }

// A point as it was written in the run's file, and its residual from the final line.
pub data Reading { line: Int, reference: Text, reading: Text, residual: F64 }

pub data Outlier { point: Reading, among: Int, statistic: F64, critical: F64 }

// `fit` is the line through `kept`. `removed` is in the order of the rounds.
pub data Analysis { fit: Fit, kept: List<Reading>, removed: List<Outlier>, stop: Stop }
pub Analysis is Json

spec fn Reading.reports(self, point: Point, line: Line) -> Bool {
  @line == point.line
    and @reference == point.reference.text
    and @reading == point.reading.text
    and line.has_residual(point, @residual)
}

spec fn Outlier.reports(self, removal: Removal, line: Line) -> Bool {
  @point.reports(removal.point, line)
    and @among == removal.among
    and identical(@statistic, removal.statistic)
    and identical(@critical, removal.critical)
}

// Whether this has all of a screening, in its order, and the least-squares line through what it
// kept.
spec fn Analysis.reports(self, screening: Screening) -> Bool {
  @stop == screening.stop
    and @kept.size == screening.kept.size
    and @removed.size == screening.removals.size
    and any line: Line {
      line.fits(screening.kept)
        and line.is_reported_by(screening.kept, @fit)
        and every i, point in screening.kept { @kept[i].reports(point, line) }
        and every i, removal in screening.removals { @removed[i].reports(removal, line) }
    }
}

fn reading_of(point: Point, line: Line) -> Reading {
  claim every points: List<Point> {
    if line.fits(points) { result.reports(point, line) }
  }

  Reading {
    line: point.line,
    reference: point.reference.text,
    reading: point.reading.text,
    residual: line.residual(point),
  }
}

pub fn analyze(points: [Point], minimum: MinPoints) -> Analysis {
  claim succeeds == (points.size >= minimum and fit.has_line(points))
  claim if succeeds {
    result.kept.size >= minimum and result.kept.size + result.removed.size == points.size
  }

  claim if points.size >= minimum and fit.has_line(points) {
    succeeds and result.reports(grubbs.screen(points, minimum))
  }

  if points.size < minimum {
    fail refusal("This instrument needs {minimum} points, and the run has {points.size}.")
  }

  if fit.line_through(points) is none {
    fail refusal("A run needs at least two different reference values.")
  }

  screening = grubbs.screen(points, minimum)
  line = grubbs.line_of(screening.kept)
  analysis = Analysis {
    fit: line.fit(),
    kept: screening.kept.map(point => reading_of(point, line)),
    removed: screening.removals.map(removal => Outlier {
      point: reading_of(removal.point, line),
      among: removal.among,
      statistic: removal.statistic,
      critical: removal.critical,
    }),
    stop: screening.stop,
  }

  prove line.is_reported_by(screening.kept, analysis.fit)
  prove every i, removal in screening.removals { analysis.removed[i].reports(removal, line) }
  analysis
}

// Whether the point has this line, and the values that are written here.
spec fn Reading.lists(self, point: Point) -> Bool {
  @line == point.line
    and run_file.read_value(@reference) == some(point.reference)
    and run_file.read_value(@reading) == some(point.reading)
}

// Whether these points are the ones in `kept`.
pub spec fn Analysis.lists(self, points: [Point]) -> Bool {
  points.size == @kept.size and every i, point in points { @kept[i].lists(point) }
}

pub spec fn Analysis.lists_as_removed(self, points: [Point]) -> Bool {
  points.size == @removed.size and every i, point in points { @removed[i].point.lists(point) }
}

// The point, with its exact values.
pub fn Reading.exact(self) -> Point {
  claim @lists(result)

  Point {
    line: @line,
    reference: run_file.read_value(@reference) else panic("it was read from the run's file"),
    reading: run_file.read_value(@reading) else panic("it was read from the run's file"),
  }
}

// The points that were kept, with their exact values, and the line through them.
pub fn Analysis.exact(self) -> (List<Point>, Line) {
  claim @lists(result.0) and result.1.fits(result.0)

  points = @kept.map(point => point.exact())
  line = fit.line_through(points) else panic("the kept points have a line")
  (points, line)
}

// Whether the kept points fit their line so badly that one of them may be mistyped.
pub fn Analysis.is_scatter_wide(self) -> Bool {
  claim any listed: List<Point>, fitted: Line {
    @lists(listed) and fitted.fits(listed) and fitted.has_wide_scatter_just_if(listed, result)
  }

  (points, line) = @exact()
  line.is_scatter_wide(points)
}

// The line of the run's file on which a slip would best explain the scatter.
pub fn Analysis.line_to_check(self) -> Int {
  (points, line) = @exact()
  points[line.likeliest_slip(points)].line
}

// Whether this is what `analyze` returns for the points that are read from the file.
pub spec fn Analysis.is_for(self, file: [u8], minimum: MinPoints) -> Bool {
  opaque
  run_file.read_points(file) returns points
    and analyze(points, minimum) returns results
    and identical(results, self)
}

pub fn analyze_file(file: [u8], minimum: MinPoints) -> Analysis {
  claim if succeeds { result.is_for(file, minimum) }

  analyze(run_file.read_points(file), minimum)
}
