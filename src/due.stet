// When an instrument next has to be calibrated.
import time { Date }

pub type Months = Int where 1 <= it <= 1200, "must be 1 to 1200"

// Whether `date` is `months` after `issued`, moved back to the month's last day if needed.
spec fn is_anniversary(date: Date, issued: Date, months: Int) -> Bool {
  date.year * 12 + date.month == issued.year * 12 + issued.month + months
    and date.day == min(issued.day, time.month_length(date.year, date.month))
}

// Day 0, 1970-01-01, was a Thursday.
spec fn is_weekday(day: Int) -> Bool { (day + 3).floor_mod(7) < 5 }

// Returns none only if the date would be after the year 9999.
pub fn due_date(issued: Date, months: Months) -> Date? {
  claim (result is none) == (issued.year * 12 + issued.month + months > 120_000)

  // It's the first weekday on or after the anniversary.
  claim every anniversary: Date {
    if result is some(due) and is_anniversary(anniversary, issued, months) {
      (from, to) = (time.epoch_day(anniversary), time.epoch_day(due))
      from <= to and is_weekday(to) and every day in from..to { not is_weekday(day) }
    }
  }

  // No certificate is due as soon as it's issued, or too soon for a reminder.
  claim if result is some(due) { time.epoch_day(due) >= time.epoch_day(issued) + 28 }

  date = try issued.plus_months(months)
  prove time.epoch_day(date) >= time.epoch_day(issued) + 28 by {
    next = issued.plus_months(1) else date
    prove time.epoch_day(next) >= time.epoch_day(issued) + 28
  }

  match date.weekday() {
    6 => date.plus_days(2)
    7 => date.plus_days(1)
    else => date
  }
}
