// Sample runs, and a certificate for one.
import time { Date }
import ./accuracy { Accuracy }
import ./analysis
import ./levels
import ./run_file { Point }
import ./state { Certificate, Instrument }

// The file for rows such as "0,0.1 10,10.2". The first is on line 2.
pub fn file_of(rows: Str, header: Str = "reference,reading") -> Text {
  "{header}\n" + rows.replace(" ", "\n")
}

pub fn points_of(pairs: Str) -> List<Point> { run_file.read_points(file_of(pairs)) }

// The file for eight points whose line is reading = reference.
pub const good_run = file_of("0,0.01 0,-0.01 1,1.01 1,0.99 2,2.01 2,1.99 3,3.01 3,2.99\n")

// A file that fails under the usual accuracy, though its first 60 bytes pass.
pub const run_h =
  file_of("0,0.01 1,1.01 2,2.01 3,3.01 4,4.01 5,5.01 6,6.03 7,7.08 8,8.15 9,9.25 10,10.40\n")

// NIST's Norris data, from a calibration of ozone monitors.
pub const norris = """
  0.2,0.1 337.4,338.8 118.2,118.1 884.6,888.0 10.1,9.2 226.5,228.1 666.3,668.5 996.3,998.5
  448.6,449.1 777.0,778.9 558.2,559.2 0.4,0.3 0.6,0.1 775.5,778.1 666.9,668.8 338.0,339.3
  447.5,448.9 11.6,10.8 556.0,557.7 228.1,228.3 995.8,998.0 887.6,888.8 120.2,119.6 0.3,0.3
  0.3,0.6 556.8,557.6 339.1,339.3 887.2,888.0 999.0,998.5 779.0,778.9 11.1,10.2 118.3,117.6
  229.2,228.9 669.1,668.4 448.9,449.2 0.5,0.2
  """

// A gauge that reads a little high, and more so as the pressure rises.
pub const run_g =
  "0,0.02 0,0.01 2.5,2.53 2.5,2.52 5,5.03 5,5.04 7.5,7.55 7.5,7.54 10,10.05 10,10.06"

// A gauge that reads over 0.4 high.
pub const run_f = "0,0.42 2,2.43 5,5.44 7,7.45 10,10.46"

// A gauge that's exact, except that it sticks at 4.
pub const sticking = "0,0 1,1 2,2 3,3 4,3.6 5,5 6,6 7,7 8,8"

pub fn accuracy_of(tolerance: Str) -> Accuracy {
  Accuracy {
    tolerance,
    resolution: "0.01",
    standard: "Deadweight tester DW-2",
    standard_uncertainty: "0.005",
  }
}

pub fn certificate_for(pairs: Str) -> Certificate {
  Certificate {
    lab: "True Measure",
    technician: "tess@example.com",
    customer: "Ann & <Co>",
    instrument: Instrument { name: "Ozone monitor", serial: "7", unit: "ppb", interval_months: 12 },
    run: "job-1",
    run_sha256: "",
    issued: Date { year: 2027, month: 3, day: 1 },
    due: Date { year: 2028, month: 3, day: 1 },
    analysis: analysis.analyze(points_of(pairs), 5),
  }
}

pub fn certificate_under(accuracy: Accuracy, pairs: Str) -> Certificate {
  var certificate = certificate_for(pairs)
  certificate.instrument.accuracy = accuracy
  certificate.levels = levels.levels_of(certificate.analysis, accuracy)
  certificate.verdict = levels.verdict_of(certificate.levels)
  certificate
}
