// Dates as people type them, in a summary or in the calendar file.
import time
import zone
import ./calendar { Day }

// Reads 2026-10-05, 10/5/2026 or October 5, 2026.
pub fn parse(typed: Str) -> Day? {
  text = typed.trim()
  date = try (time.Date.parse(text) else parse_slashed(text) else parse_worded(text))
  date.day_number()
}

// The same, for a date that may be followed by "at" and a time, a remark in parentheses or a
// period.
pub fn parse_with_remark(typed: Str) -> Day? {
  parse(typed.cut('(').0.cut_text(" at ").0.trim().trim_suffix("."))
}

// The month comes first, as in the United States.
fn parse_slashed(text: Str) -> time.Date? {
  [month, day, year] = text.split('/').list() else return none
  full_year = match year.size {
    2 => "20{year}"
    4 => "{year}"
    else => return none
  }

  time.Date.of(try full_year.parse_digits(10), try month.parse_digits(10), try day.parse_digits(10))
}

fn parse_worded(text: Str) -> time.Date? {
  // The library would skip what's in parentheses, even the end of a break.
  if text.has('(') { return none }
  date = (try zone.parse_email_date(text)).local_time().date

  // The library would take the slip "October 5, 202" for the year 2102.
  if text.contains("{date.year}") { date } else { none }
}

pub fn show(day: Day) -> Text { time.Date.from_day_number(day).text() }
