fn units(text: Str) -> Text { read_value(text)?.units.decimal() else "none" }

fn complaint(file: [u8]) -> Text {
  _ = read_points(file) catch e { return "{e.status} {e.public_message()}" }
  "none"
}

test "a value is read exactly" {
  expect units("0.000") == "0" and units("-0") == "0"
  expect units("1e-30") == "1"
  expect units("-12.50") == "-125" + "0".repeat(29)
  expect units("+1.2E+03") == "12" + "0".repeat(32)
  expect units("9".repeat(30) + "." + "9".repeat(30)) == "9".repeat(60)
}

type Shift = Int where 0 <= it <= 50

test "a whole number keeps its worth under any exponent" (digits: i32, shift: Shift) {
  expected = Integer.from_int(digits).mul(Integer.from_int(10).pow(shift))
  expect units("{digits}e{shift - 30}") == expected.decimal()
}

test "what isn't a number in range is refused, and not rounded" {
  text = each("", "OL", "NaN", "inf", "1,5", "1 V", "1e30", "1e-31", "1e99999999999999999999")
  expect units(text) == "none"
}

test "a spreadsheet's file is read, with each point's line and spelling" {
  points = read_points("\u{feff}Note, Reading ,REFERENCE\r\nup,0.10,0\r\n,,\r\n\r\n, 9.9 ,10.0\r\n")
  expect points.map(point => "{point.line}: {point.reference.text} {point.reading.text}")
    == ["2: 0 0.10", "5: 10.0 9.9"]
}

test "a bad file is refused with its reason" {
  expect complaint("").starts_with("422 The first line")
  expect complaint("1,2\n3,4").starts_with("422 The first line")
  expect complaint("reference,reading,Reading\n1,2,3").starts_with("422 The first line")
  expect complaint("reference,reading,Reference\n1,2,3").starts_with("422 The first line")
  expect complaint("reference,reading\n1,2\n3,").starts_with("422 The reading on line 3")
  expect complaint("reference,reading\nx,2").starts_with("422 The reference on line 2")
  expect complaint("reference,reading\n1,2,5").starts_with("422 Line 2 isn't valid CSV")
  expect complaint("reference,note,reading\n1,2").starts_with("422 Line 2 isn't valid CSV")
  expect complaint([255]).contains("UTF-8")
}

test "a run has at most 2000 points" {
  expect read_points("reference,reading\n" + "1,2\n".repeat(2000)).size == 2000
  expect complaint("reference,reading\n" + "1,2\n".repeat(2001)).contains("at most 2000")
}

test "a run has at most 1000 columns" {
  others = ",".repeat(998)
  expect read_points("reference,reading{others}\n1,2{others}").size == 1
  expect complaint("reference,reading,{others}\n1,2,{others}").starts_with("422 Line 1")
}

test "any rows are read or refused" (rows: Text) {
  result = complaint("reference,reading\n{rows}")
  expect result == "none" or result.starts_with("422 ")
}

type Row = pair(i16, i16) | empty_line | only_commas

// The proofs begin with the points that were read, so they wouldn't notice a row that's lost here.
test "every row that has a reading becomes one point, in order, and repeats count" (
  rows: List<Row>,
) {
  var file = "reading,note,reference\n", expected = List<(Int, Text, Text)>()
  for at, row in rows + rows {
    match row {
      :pair(reference, reading) => {
        file.add("{reading},,{reference}\n")
        expected.push((at + 2, units("{reference}"), units("{reading}")))
      }
      :empty_line => file.add("\n")
      :only_commas => file.add(",,\n")
    }
  }

  points = read_points(file)
  expect points.map(it => (it.line, it.reference.units.decimal(), it.reading.units.decimal()))
    == expected
}

test "other columns may share a name" {
  expect read_points("reference,unit,reading,unit\n1,bar,1.02,bar\n").size == 1
}

test "a blank row is ignored, however wide it is, and above the header too" {
  blank = each(" ", ",", ",,,")
  expect read_points("reference,reading\n1,1.02\n{blank}\n").size == 1
  expect read_points("{blank}\nreference,reading\n1,1.02\n").size == 1
}

table Heading | text: Str {
  unit        | "unit"
  same_unit   | " Unit"
  empty       | ""
  space       | " "
  similar     | "reading 2"
}

table Note | text: Str {
  empty    | ""
  word     | "bar"
  number   | "20.5"
  quoted   | `"6"" dial, 2, rising"`
  two_line | "\"Tapped, then read.\nStuck at 5, briefly.\""
}

type Commas = Int where 0 <= it <= 9
data BlankRow { commas: Commas, has_spaces: Bool }

fn BlankRow.text(self) -> Text {
  cell = if @has_spaces { " \t" } else { "" }
  "{cell},".repeat(@commas) + "{cell}\n"
}

test "no other column or blank row changes the points, wherever it's put" (
  pairs: List<(i16, i16)>,
  columns: List<(u8, Heading, Note)>,
  blanks: List<(u8, BlankRow)>,
) {
  var rows: List<List<Text>> = [["reference", "reading"]]
  for (reference, reading) in pairs { rows.push(["{reference}", "{reading}"]) }
  for (place, heading, note) in columns {
    for at, edit row in rows {
      row.insert(Int(place) % (row.size + 1), if at == 0 { heading.text } else { note.text })
    }
  }

  var lines = rows.map(row => row.join(",") + "\n")
  for (place, blank) in blanks { lines.insert(Int(place) % (lines.size + 1), blank.text()) }
  expect read_points(lines.join("")).map(it => (it.reference.text, it.reading.text))
    == pairs.map(((reference, reading)) => ("{reference}", "{reading}"))
}

// CSV takes all that's between two of them for one cell.
test "ditto marks can't hide a reading, or pair it with another row's reference" {
  file = each(
    "reference,reading,note\n0,0.01,rising\n1,1.02,\"\n2,1.99,\"\n",
    "reference,note,reading\n0,rising,0.01\n1,\",1.02\n2,\",1.99\n",
  )

  expect complaint(file).starts_with("422 A quote on line 3")
}

table TypedNote | text: Str {
  empty         | ""
  word          | "rising"
  ditto         | `"`
  opening       | `"rising`
  closing       | `6"`
  quoted        | `"a, b"`
}

type Place = Int where 0 <= it <= 2
data TypedRow { pair: (i16, i16)?, note: TypedNote }
type TypedRows = List<TypedRow> where it.size <= 4

// A person who types a file means each line to be a row, whatever CSV makes of their quotes.
test "a typed file is refused, or has just the points that are on its lines" (
  heading: TypedNote,
  rows: TypedRows,
  note_at: Place,
) {
  var lines: List<List<Text>> = [["reference", "reading"]], expected = List<(Text, Text)>()
  lines[0].insert(note_at, heading.text)
  for row in rows {
    var cells: List<Text> = ["", ""]
    if row.pair is some((reference, reading)) {
      cells = ["{reference}", "{reading}"]
      expected.push((cells[0], cells[1]))
    }

    cells.insert(note_at, row.note.text)
    lines.push(cells)
  }

  points = read_points(lines.map(cells => cells.join(",")).join("\n")) catch e {
    expect e.status == 422
    return
  }

  expect points.map(it => (it.reference.text, it.reading.text)) == expected
}

test "only digits straight after a value suggest a decimal comma, and their first line is named" {
  header = each("reference,a,reading,b", "reading,a,reference,b")
  row = each("1,#,2,", "1,,2,#")
  for cell in ["5", "007", " 42 ", `"42"`, "9".repeat(100)] {
    rows = "{row}\n".replace("#", cell).repeat(2)
    expect complaint("{header}\n1e-1,,0,\n\n{rows}").starts_with("422 A value on line 4 ")
    for last in ["3.0,,3,", "3,,3.,"] { expect complaint("{header}\n{rows}{last}") == "none" }
    expect complaint("{header}\n{rows}3,2.5,3,2.5").starts_with("422 A value on line 2 ")
  }

  for cell in ["", " ", "-5", "+5", "20.5", "1e3", "4 2", "20C"] {
    expect complaint("{header}\n{row.replace("#", cell)}") == "none"
  }

  expect complaint("a,reference,reading,b,c\n1,2,3,,5") == "none"
}

fn with_decimals(whole: Int, decimals: u8?) -> Text {
  if decimals is some(digits) { "{whole}.{digits}" } else { "{whole}" }
}

// The second value has no sign, since one that's pushed into an ignored column can't be told from a
// note. README.md gives that limit.
data MeantRow { first: i16, first_decimals: u8?, second: u8, second_decimals: u8? }
type MeantRows = List<MeantRow> where it.size <= 4

test "a run is read as it was meant or, if it's typed with decimal commas, refused" (
  rows: MeantRows,
  spare_columns: (Place, Place, Place),
  is_reading_first: Bool,
  has_commas: Bool,
) {
  (left, middle, right) = spare_columns
  (start, gap, end) = (",".repeat(left), ",".repeat(middle + 1), ",".repeat(right))
  names = if is_reading_first { "reading{gap}reference" } else { "reference{gap}reading" }
  var file = "{start}{names}{end}\n", meant = List<(Text, Text)>()
  for row in rows {
    first = with_decimals(row.first, row.first_decimals)
    second = with_decimals(row.second, row.second_decimals)
    meant.push(if is_reading_first { (second, first) } else { (first, second) })

    // The row gets only as many empty cells at its end as make it fit the header.
    typed = "{start}{first}{gap}{second}".replace(".", if has_commas { "," } else { "." })
    file.add(typed + ",".repeat(max(left + middle + right + 1 - typed.count(","), 0)) + "\n")
  }

  points = read_points(file) catch e {
    expect e.status == 422 and has_commas and meant.any(pair => "{pair.0}{pair.1}".has('.'))
    return
  }

  expect points.map(it => (it.reference.text, it.reading.text)) == meant
}
