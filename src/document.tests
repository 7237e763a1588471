import ./samples { accuracy_of, certificate_for, certificate_under, norris, run_g, sticking }

test "a value is rounded at the second digit of its uncertainty" {
  expect rounded(1.00211681, 0.00042979) == "1.00212"
  expect rounded(0.00042979, 0.00042979) == "0.00043"
  expect rounded(0.0996, 0.0996) == "0.10" and rounded(0.0994, 0.0994) == "0.099"
  expect rounded(-0.001, 0.23) == "0.00"
  expect rounded(123456.7, 321.0) == "123457"
  expect rounded(0.3, each(0.0, 1e-20, 1e-120)) == "0.3"
}

test "rounding never moves a value by over a twentieth of its uncertainty" (
  a: i32,
  b: u16,
  power: i8,
) {
  (value, uncertainty) = (F64(a) / 7.0, F64(b) * F64(10).powi(power))
  shown = rounded(value, uncertainty).to_float() else panic("it's a number")
  expect (shown - value).abs() <= uncertainty * 0.06
}

test "the document has the number, the fit, the due date and each removal" {
  text = render(17, certificate_for("{norris} 500,520.0"))
  expect text.contains("<h1>Calibration certificate 17</h1>")
  expect text.contains("<th>Slope</th><td>1.00212</td><td>0.00043</td>")
  expect text.contains("<th>Offset (ppb)</th><td>-0.26</td><td>0.23</td>")
  expect text.contains("deviation is 0.88 ppb") and text.contains("through 36 points")
  expect text.contains("due</th><td><strong>2028-03-01")
  expect text.contains("<td>1</td><td>38</td><td>500</td><td>520.0</td><td>19.20</td><td>37</td>")
  expect text.contains("because no point was significant")
  expect text.contains("Ann &amp; &lt;Co&gt;")
}

test "the document has each round's G beside its critical value, and each kept point" {
  certificate = certificate_for("{norris} 500,520.0 100,94")
  (text, removed) = (render(1, certificate), certificate.analysis.removed)
  expect removed.map(outlier => outlier.point.line) == [38, 39]
  expect text.contains("<th>Points tested</th><th>G</th><th>Critical G</th>")
  expect text.contains("<td>38</td><td>{removed[0].statistic.to_fixed(4)}</td><td>3.0141</td></tr>")
  expect text.contains("<td>37</td><td>{removed[1].statistic.to_fixed(4)}</td><td>3.0026</td></tr>")
  expect text.contains("<tr><td>2</td><td>39</td><td>100</td><td>94</td><td>-5.95</td>")
  expect text.contains("<th>Issued</th><td>2027-03-01</td>")
  for at, pair in norris.words().list() {
    expect text.contains("<tr><td>{at + 2}</td><td>{pair.replace(",", "</td><td>")}</td>")
  }
}

test "the document warns when testing was cut short" {
  expect render(1, certificate_for("0,0 1,1 2,9 3,3 4,4")).contains("may include an outlier")
}

test "the document gives the verdict first, and then the accuracy, the levels and the rule" {
  accuracy = Accuracy { ..accuracy_of("0.04"), tolerance_percent: "0.4", standard: "DW-2 <b>" }
  text = render(1, certificate_under(accuracy, run_g))
  expect text.contains("</h1><p class='outcome'><strong>Verdict: pass</strong>")
  expect text.contains("<td>0.04 ppb, plus 0.4% of |reference|</td>")
  expect text.contains("<th>Resolution</th><td>0.01 ppb</td>")
  expect text.contains("<td>DW-2 &lt;b&gt;</td>")
    and text.contains("(k = 1)</th><td>0.005 ppb</td>")
  expect text.contains("<th>Error</th><th>U (k = 2)</th><th>Tolerance</th>")
  expect text.contains(
    "<tr><td>7.5</td><td>2</td><td>0.045</td><td>0.014</td><td>0.07</td><td></td><td>pass</td></tr>"
  )
  expect text.contains("A level passes if")
  expect text.contains(
    "uncertainties of the slope and the offset (k = 1) come\nfrom that scatter alone"
  )
}

test "a failure stands out, and its level shows the readings that were removed or outside" {
  text = render(1, certificate_under(accuracy_of("0.1"), sticking))
  expect text.contains("</h1><p class='outcome alarm'><strong>Verdict: fail</strong>")
  expect text.contains(
    "<td>4</td><td>1 (removed)</td><td>-0.400</td><td>0.012</td><td>0.1</td><td>6</td><td><strong class='alarm'>fail"
  )
  expect render(1, certificate_under(accuracy_of("0.04"), run_g)).contains("<td>10, 11</td>")
}

test "without an accuracy, the document suggests no verdict" {
  text = render(1, certificate_for(run_g)).lower_ascii()
  expect ["pass", "fail", "verdict", "tolerance"].all(word => not text.contains(word))
}
