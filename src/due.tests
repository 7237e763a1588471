fn due(issued: Str, months: Months) -> Text {
  date = due_date(Date.parse(issued) else panic("that's a date"), months) else return "none"
  "{date}"
}

test "a weekday stays, and a weekend moves to Monday" {
  expect due("2027-01-07", 12) == "2028-01-07"  // a Friday
  expect due("2027-01-08", 12) == "2028-01-10"
  expect due("2027-01-09", 12) == "2028-01-10"
  expect due("2027-01-10", 12) == "2028-01-10"
}

test "a short month moves the date back before a weekend moves it forward" {
  expect due("2027-03-31", 1) == "2027-04-30"
  expect due("2028-01-31", 1) == "2028-02-29"
  expect due("2028-02-29", 12) == "2029-02-28"
  expect due("2027-01-31", 1) == "2027-03-01"  // February 28 is a Sunday.
  expect due("2027-12-31", 12) == "2029-01-01"
  expect due("2000-02-29", 1200) == "2100-03-01"  // 2100 isn't a leap year.
}

test "the calendar ends with 9999" {
  expect due("9998-12-31", 12) == "9999-12-31"
  expect due("9999-12-01", 1) == "none"
}
