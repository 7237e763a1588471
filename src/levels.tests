import ./samples { accuracy_of, points_of, run_g, sticking }

fn judged(pairs: Str, accuracy: Accuracy = accuracy_of("0.1")) -> List<Level> {
  levels_of(analysis.analyze(points_of(pairs), 5), accuracy)
}

// Each level's verdict, and then the run's.
fn verdicts(levels: [Level]) -> Text {
  "{levels.map(level => level.verdict.name).join(" ")}: {verdict_of(levels)?.name else "none"}"
}

test "each reference is a level, with its error and its uncertainty" {
  levels = judged(run_g)
  expect levels.map(level => level.reference) == ["0", "2.5", "5", "7.5", "10"]
  expect levels.map(level => level.error) == [0.015, 0.025, 0.035, 0.045, 0.055]
  expect levels.all(level => level.count == 2 and level.uncertainty.to_fixed(6) == "0.013994")
  expect verdicts(levels) == "pass pass pass pass pass: pass"
  expect verdict_of([]) is none
}

test "a tighter tolerance makes a level inconclusive, and then fails it" {
  expect verdicts(judged(run_g, accuracy_of("0.06")))
    == "pass pass pass pass inconclusive: inconclusive"
  levels = judged(run_g, accuracy_of("0.04"))
  expect verdicts(levels) == "pass pass inconclusive inconclusive fail: fail"

  // Lines 7 and 9 are exactly at T.
  expect levels.map(level => level.lines_outside) == [[], [], [], [8], [10, 11]]
}

test "the tolerance grows by its percentage of the reference" {
  levels = judged(run_g, Accuracy { ..accuracy_of("0.04"), tolerance_percent: "0.4" })
  expect levels.map(level => level.tolerance) == [0.04, 0.05, 0.06, 0.07, 0.08]
  expect verdict_of(levels) == some(:pass)
}

test "a removed reading isn't in the error, but stops a pass if it's outside" {
  pairs = run_g.replace("5.04", "5.41")
  levels = judged(pairs)
  expect verdicts(levels) == "pass pass inconclusive pass pass: inconclusive"
  expect levels[2] is Level { count: 1, from_removed: false, lines_outside: [7], .. }
  expect levels[2].error == 0.03 and levels[2].uncertainty.to_fixed(6) == "0.016134"
  expect verdict_of(judged(pairs, accuracy_of("0.41"))) == some(:pass)
}

test "a level whose readings were all removed is judged on those" {
  levels = judged(sticking)
  expect verdicts(levels) == "pass pass pass pass fail pass pass pass pass: fail"
  expect levels.all(level => level.uncertainty.to_fixed(6) == "0.011547")
  expect levels.filter(level => level.from_removed).map(level => (level.count, level.error))
    == [(1, -0.4)]

  slight = judged(sticking.replace("3.6", "4.01"))
  expect slight[4].from_removed and verdict_of(slight) == some(:pass)
}

// U is exactly 0.04, and T is 0.1.
test "the limits are compared exactly" {
  (error, expected) = each(
    ("0.06", "pass"),
    ("-0.06", "pass"),
    ("0.060000000000000000000000000001", "inconclusive"),
    ("0.061", "inconclusive"),
    ("0.1", "inconclusive"),
    ("0.14", "inconclusive"),
    ("-0.14", "inconclusive"),
    ("-0.140000000000000000000000000001", "fail"),
    ("-0.141", "fail"),
  )
  units = (run_file.read_value(error) else panic("it's a number")).units
  pairs = List.filled_by(5, x => "{x},{units_in_one().mul_int(x).add(units)}e-30").join(" ")
  levels = judged(pairs, Accuracy {
    ..accuracy_of("0.1"),
    resolution: "0.06",
    standard_uncertainty: "0.01",
  })

  expect levels.size == 5 and verdict_of(levels)?.name == some(expected)
  expect levels.all(level => level.uncertainty == 0.04 and level.verdict.name == expected)
}

test "an uncertainty that's larger than the tolerance never passes" {
  expect verdict_of(judged("0,0 1,1 2,2 3,3 4,4", accuracy_of("0.01"))) == some(:inconclusive)
}

test "a reference is one level however it's written, and the lowest comes first" {
  accuracy = Accuracy { ..accuracy_of("0.05"), tolerance_percent: "1" }
  levels = judged("10,10.1 -10,-10.1 0,0 10.0,10.1 -1e1,-10.1", accuracy)
  expect levels.map(level => (level.reference, level.count, level.tolerance))
    == [("-10", 2, 0.15), ("0", 1, 0.05), ("10", 2, 0.15)]
  expect verdict_of(levels) == some(:pass)
  expect judged("-0,0 0.0,0 1,1 1,1 1,1").map(level => level.reference) == ["-0", "1"]
}

test "a level's name and its lines follow the file, whichever readings were removed" {
  levels = judged("5.00,5.9 {run_g} 5.0,9", accuracy_of("0.035"))
  expect levels[2] is Level { reference: "5.00", count: 2, lines_outside: [2, 8, 13], .. }
}
