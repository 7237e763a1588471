// What a certificate says. The stored document and the customer's page both show this.
import markup
import ./accuracy { Accuracy }
import ./analysis { Analysis, Reading }
import ./grubbs { significance_percent }
import ./layout
import ./levels { Level, Verdict }
import ./state { Certificate }

// Rounds `value` at the second significant digit of `uncertainty`, as is usual on a certificate,
// but not to the left of the point. If a float hasn't that many digits, it shows all that it has.
fn rounded(value: F64, uncertainty: F64) -> Text {
  if uncertainty < 1e-90 or uncertainty < value.abs() * 1e-14 { return value.without_exponent() }

  // From 9.95, the uncertainty rounds to 10, which has two digits already.
  var places = 0
  while uncertainty * F64(10).powi(places) < 9.95 { places += 1 }
  text = value.to_fixed(places)
  if text.to_float() == some(0.0) { text.trim_prefix("-") } else { text }
}

pub table meaning(verdict: Verdict) -> Str {
  :pass         => "The instrument passed: it was within its tolerance at every level."
  :inconclusive => "The readings didn't settle whether the instrument was within its tolerance."
  :fail         => "The instrument failed: it was outside its tolerance at one level or more."
}

// A verdict in a table's cell.
pub fn verdict_word(verdict: Verdict) -> Html {
  if verdict is :fail { "<strong class='alarm'>{verdict.name}</strong>" } else { "{verdict.name}" }
}

pub fn title(number: Int) -> Text { "Calibration certificate {number}" }

// The whole document, as it's stored when the certificate is issued.
pub fn render(number: Int, certificate: Certificate) -> Text {
  layout.framed(certificate.lab, title(number), contents(certificate)).text()
}

pub fn contents(certificate: Certificate) -> Html {
  (instrument, results) = (certificate.instrument, certificate.analysis)
  (slope, offset, scatter) = (results.fit.slope, results.fit.offset, results.fit.scatter)
  rows: List<Html> = results.kept.map(point => "<tr>{cells(point, scatter)}</tr>\n")
  warning: Html = if certificate.scatter_confirmed {
    "<p role='alert'>The scatter was wide, at over a twentieth of the span of the readings, and the technician confirmed the readings.</p>"
  } else {
    ""
  }

  (heading, assessment): (Html, Html) = if instrument.accuracy is some(accuracy)
      and certificate.verdict is some(verdict) {
    (banner(verdict), tolerance_section(accuracy, certificate.levels, instrument.unit))
  } else {
    ("", "")
  }

  whose = if certificate.verdict is none { "" } else { " of the slope and the offset" }
  unlike = if certificate.verdict is none { "They" } else { "Unlike each level's U, they" }
  """
    {heading}<table>
      <tr><th>Customer</th><td>{certificate.customer}</td></tr>
      <tr><th>Instrument</th><td>{instrument.name}</td></tr>
      <tr><th>Serial number</th><td>{instrument.serial}</td></tr>
      <tr><th>Issued</th><td>{certificate.issued}</td></tr>
      <tr><th>Issued by</th><td>{certificate.technician}, {certificate.lab}</td></tr>
      <tr><th>Interval</th><td>{instrument.interval_months.with_noun("month", "months")}</td></tr>
      <tr><th>Next calibration due</th><td><strong>{certificate.due}</strong></td></tr>
    </table>
    {assessment}<h2>Result</h2>{warning}
    <p>Reading = offset + slope × reference, by least squares through {results.kept.size} points.</p>
    <table class="numbers">
      <tr><td></td><th>Value</th><th>Standard uncertainty</th></tr>
      <tr><th>Slope</th><td>{rounded(slope.value, slope.uncertainty)}</td><td>{rounded(slope.uncertainty, slope.uncertainty)}</td></tr>
      <tr><th>Offset ({instrument.unit})</th><td>{rounded(offset.value, offset.uncertainty)}</td><td>{rounded(offset.uncertainty, offset.uncertainty)}</td></tr>
    </table>
    <p>The residual standard deviation is {rounded(scatter, scatter)} {instrument.unit}, with
    {(results.kept.size - 2).with_noun("degree", "degrees")} of freedom. The uncertainties{whose} (k = 1) come
    from that scatter alone. {unlike} don't include the instrument's resolution, or the uncertainty of the
    reference standard.</p>
    <h2>Outliers</h2>
    {outliers(results)}
    <h2>Points used ({instrument.unit})</h2>
    <table class="numbers">
      <tr><th>Line</th><th>Reference</th><th>Reading</th><th>Residual</th></tr>
      {rows}
    </table>
    <p><small>Lines are those of the run {certificate.run}, whose file has the SHA-256 {certificate.run_sha256}.</small></p>
    """
}

fn banner(verdict: Verdict) -> Html {
  class = if verdict is :fail { "outcome alarm" } else { "outcome" }
  "<p class='{class}'><strong>Verdict: {verdict.name}</strong><br>{meaning(verdict)}</p>\n"
}

fn tolerance_section(accuracy: Accuracy, judged: [Level], unit: Str) -> Html {
  """
    <h2>Accuracy</h2>
    <table>
      <tr><th>Tolerance</th><td>{accuracy.tolerance} {unit}, plus {accuracy.tolerance_percent}% of |reference|</td></tr>
      <tr><th>Resolution</th><td>{accuracy.resolution} {unit}</td></tr>
      <tr><th>Reference standard</th><td>{accuracy.standard}</td></tr>
      <tr><th>Its uncertainty (k = 1)</th><td>{accuracy.standard_uncertainty} {unit}</td></tr>
    </table>
    <h2>Levels ({unit})</h2>
    <table class="numbers">
      <tr><th>Reference</th><th>Readings used</th><th>Error</th><th>U (k = 2)</th><th>Tolerance</th><th>Lines outside</th><th>Verdict</th></tr>
      {judged.map(level_row)}
    </table>
    <p>A level's error is the mean of the readings used, less the reference. Readings that were removed
    as outliers are used only where there are no others. U is the error's expanded uncertainty (k = 2),
    from the scatter about the line, the resolution and the reference standard's uncertainty.</p>
    <p>A level passes if the size of its error, plus U, is within its tolerance, and none of its
    readings, kept or removed, is outside that tolerance. It fails if the size of its error, less U, is
    still over its tolerance. Otherwise it's inconclusive. The instrument fails if any level fails,
    passes if they all pass, and is otherwise inconclusive. Values are compared before they're rounded.</p>

    """
}

fn level_row(level: Level) -> Html {
  note = if level.from_removed { " (removed)" } else { "" }
  outside = level.lines_outside.map(line => "{line}").join(", ")
  """
    <tr><td>{level.reference}</td><td>{level.count}{note}</td><td>{rounded(level.error, level.uncertainty)}</td><td>{rounded(level.uncertainty, level.uncertainty)}</td><td>{level.tolerance.without_exponent()}</td><td>{outside}</td><td>{verdict_word(level.verdict)}</td></tr>

    """
}

fn cells(point: Reading, scatter: F64) -> Html {
  "<td>{point.line}</td><td>{point.reference}</td><td>{point.reading}</td><td>{rounded(point.residual, scatter)}</td>"
}

fn outliers(results: Analysis) -> Html {
  ending = match results.stop {
    :none_significant => "no point was significant"
    :minimum_reached =>
      "only the minimum number of points remained, so those may include an outlier"
  }

  summary: Html = """
    <p>Grubbs' test on the residuals (two-sided, at {significance_percent}%) removed
    {results.removed.size.with_noun("point", "points")}. Testing stopped because {ending}.</p>
    """

  if results.removed.is_empty() { return summary }

  var rows = List<Html>()
  for round, outlier in results.removed {
    rows.push("""
      <tr><td>{round + 1}</td>{cells(outlier.point, results.fit.scatter)}<td>{outlier.among}</td><td>{outlier.statistic.to_fixed(4)}</td><td>{outlier.critical.to_fixed(4)}</td></tr>
      """)
  }

  """
    {summary}
    <table class="numbers">
      <tr><th>Round</th><th>Line</th><th>Reference</th><th>Reading</th><th>Residual from the final line</th><th>Points tested</th><th>G</th><th>Critical G</th></tr>
      {rows}
    </table>
    """
}
