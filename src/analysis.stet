// From a run's file to the results that go on its certificate.
import json { Json }
import ./fit { Fit, Line }
import ./grubbs { MinPoints, Stop }
import ./run_file { Point, refusal }

// A point as it was written in the run's file, and its residual from the final line.
pub data Reading { line: Int, reference: Text, reading: Text, residual: F64 }

pub data Outlier { point: Reading, among: Int, statistic: F64, critical: F64 }

// `fit` is the line through `kept`. `removed` is in the order of the rounds.
pub data Analysis { fit: Fit, kept: List<Reading>, removed: List<Outlier>, stop: Stop }
pub Analysis is Json

fn reading_of(point: Point, line: Line) -> Reading {
  Reading {
    line: point.line,
    reference: point.reference.text,
    reading: point.reading.text,
    residual: line.residual(point),
  }
}

pub fn analyze(points: [Point], minimum: MinPoints) -> Analysis {
  claim succeeds == (points.size >= minimum and fit.line_through(points) is not none)
  claim if succeeds {
    result.kept.size >= minimum and result.kept.size + result.removed.size == points.size
  }

  if points.size < minimum {
    fail refusal("This instrument needs {minimum} points, and the run has {points.size}.")
  }

  if fit.line_through(points) is none {
    fail refusal("A run needs at least two different reference values.")
  }

  screening = grubbs.screen(points, minimum)
  line = grubbs.line_of(screening.kept)
  Analysis {
    fit: line.fit(),
    kept: screening.kept.map(point => reading_of(point, line)),
    removed: screening.removals.map(removal => Outlier {
      point: reading_of(removal.point, line),
      among: removal.among,
      statistic: removal.statistic,
      critical: removal.critical,
    }),
    stop: screening.stop,
  }
}
