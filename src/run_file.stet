// Reads an uploaded run: a CSV file with the columns `reference` and `reading`.
import big { Integer }
import csv
import decimal
import error

pub const max_points = 2000

// A value may have this many digits before its point, and as many after it.
pub const max_digits = 30

// A number as the technician wrote it, and exactly what it's worth in units of 10^-max_digits.
pub data Value { text: Text, units: Integer }

pub data Point { line: Int, reference: Value, reading: Value }

pub fn units_in_one() -> Integer { Integer.from_int(10).pow(max_digits) }

pub fn read_value(text: Str) -> Value? {
  if text.size > 3 * max_digits { return none }
  number = try decimal.split(text)
  (digits, exponent) = number.significant()
  if digits.is_empty() { return Value { text, units: Integer.from_int(0) } }
  if exponent < -max_digits or digits.size + exponent > max_digits { return none }

  whole = Integer.parse_decimal(digits) else panic("these are digits")
  size = whole.mul(Integer.from_int(10).pow(max_digits + exponent))
  Value { text, units: if number.is_negative { size.neg() } else { size } }
}

pub fn refusal(take reason: error.Sentence) -> error.Error {
  error.new(422, reason, code: "bad_run")
}

// Fails with 422 and the line at fault. It never skips a row that has anything in it.
pub fn read_points(file: [u8]) -> List<Point> {
  text = file.utf8() else fail refusal("The run has to be a CSV file in UTF-8.")
  read_rows(text) catch csv.ParseError(e) {
    fail refusal("Line {e.line} isn't valid CSV: {e.kind}.")
  }
}

// `csv.named_reader` would refuse other columns that share a name, and blank rows of another width.
fn read_rows(text: Str) -> List<Point> {
  var rows = csv.reader(text, ','), points = List<Point>()
  rows.max_cells = 1000
  header: [Text] = if next_row(edit rows) { rows.row } else { [] }
  names = header.map(name => name.trim().lower_ascii())
  if names.count(name => name == "reference") != 1 or names.count(name => name == "reading") != 1 {
    fail refusal(
      "The first line has to name the columns reference and reading, once each, between commas."
    )
  }

  var first_split_line: Int? = none
  while next_row(edit rows) {
    if rows.row.size != names.size {
      fail csv.ParseError { line: rows.line, kind: :wrong_cell_count }
    }

    if points.size == max_points { fail refusal("A run may have at most {max_points} points.") }
    reference = value_in(rows, names, "reference")
    points.push(Point { line: rows.line, reference, reading: value_in(rows, names, "reading") })
    if first_split_line is none and may_have_decimal_comma(rows.row, names) {
      first_split_line = rows.line
    }
  }

  if first_split_line is some(line)
      and not points.any(it => it.reference.text.has('.') or it.reading.text.has('.')) {
    fail refusal(
      "A value on line {line} may have a decimal comma. Write values with a point, as in 10.0."
    )
  }

  points
}

// A decimal comma would push a value's decimals into the next cell, unnoticed if that's ignored.
fn may_have_decimal_comma(row: [Text], names: [Text]) -> Bool {
  for at in 1..row.size {
    if is_value_column(names[at - 1]) and not is_value_column(names[at]) {
      cell = row[at].trim()
      if not cell.is_empty() and cell.bytes.all(byte => byte.is_digit()) { return true }
    }
  }

  false
}

fn is_value_column(name: Str) -> Bool { name == "reference" or name == "reading" }

// Moves to the next row that has anything in it, and returns false if there's none.
fn next_row(edit rows: csv.Reader) -> Bool {
  while rows.next() {
    if rows.row.any(may_hide_row) {
      fail refusal(
        "A quote on line {rows.line} runs over a line's end and takes in numbers, so it may hide a reading."
      )
    }

    // A spreadsheet saves a blank row as a row of commas.
    if not rows.row.all(cell => cell.is_blank()) { return true }
  }

  false
}

// Two stray quotes, such as ditto marks, make one cell of all the rows between them. A real note
// may have several lines too, but seldom a comma and a number that stands alone.
fn may_hide_row(cell: Str) -> Bool {
  cell.has('\n')
    and cell.has(',')
    and cell.lines()
      .any(line => line.split(',').any(part => decimal.split(part.trim()) is not none))
}

fn value_in(rows: csv.Reader, names: [Text], column: Literal) -> Value {
  at = names.find_where(name => name == column) else panic("the header has this column")
  read_value(rows.row[at].trim()) else fail refusal(
    "The {column} on line {rows.line} isn't a number with up to {max_digits} digits on each side of its point."
  )
}
