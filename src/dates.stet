// Dates as people type them, in a summary or in the calendar file.
import time
import zone
import ./calendar { Day }

// Reads 2026-10-05, 10/5/2026 or October 5, 2026.
pub fn parse(typed: Str) -> Day? {
  text = typed.trim()
  date = try (time.Date.parse(text) else parse_slashed(text) else parse_worded(text))
  date.day_number()
}

// The same, for a date that may be followed by "at" and a time, a remark in parentheses or a
// period.
pub fn parse_with_remark(typed: Str) -> Day? { parse(before_remark(typed).trim().trim_suffix(".")) }

pub fn has_remark_in_parentheses(typed: Str) -> Bool { typed.has('(') }

// Whether the remark has a date of its own, as in "3/1/2027 (moved to 1/12)".
pub fn has_date_in_remark(typed: Str) -> Bool {
  is_mentioned(typed.trim_prefix(before_remark(typed)))
}

fn before_remark(typed: Str) -> Str { typed.cut('(').0.cut_text(" at ").0 }

// The month comes first, as in the United States.
fn parse_slashed(text: Str) -> time.Date? {
  [month, day, year] = text.split('/').list() else return none
  full_year = match year.size {
    2 => "20{year}"
    4 => "{year}"
    else => return none
  }

  time.Date.of(try full_year.parse_digits(10), try month.parse_digits(10), try day.parse_digits(10))
}

fn parse_worded(text: Str) -> time.Date? {
  // The library would skip what's in parentheses, even the end of a break.
  if text.has('(') { return none }
  date = (try zone.parse_email_date(text)).local_time().date

  // The library would take the slip "October 5, 202" for the year 2102.
  if text.contains("{date.year}") { date } else { none }
}

// Whether the text has anything that a person might mean as a date, such as 10/5 or Oct 5th.
pub fn is_mentioned(text: Str) -> Bool {
  if not text.bytes.any(byte => byte.is_digit()) { return false }  // This settles most prose.
  if parse_with_remark(text) is not none { return true }
  lower = text.lower_ascii()
  words = lower.split_in(word_breaks)
    .map(word => word.trim_chars(ascii_set(".-")))
    .filter(word => not word.is_empty() and word != "of")
  for at, word in words {
    if is_numeric_date(word) { return true }
    if at == 0 { continue }
    previous = words[at - 1]
    if is_month(previous) and is_day(word) or is_day(previous) and is_month(word) { return true }
  }

  false
}

const word_breaks = ascii_set(" ,;:()[]?!")

// With just two numbers, only a slash makes a date, since 8-4 may be hours and 3.5 a score.
fn is_numeric_date(word: Str) -> Bool {
  parts = word.split_in(ascii_set("/-."))
  (parts.size == 3 or parts.size == 2 and word.has('/'))
    and parts.all(part => part.size <= 4 and (part.parse_digits(10) is not none or is_month(part)))
    and parts.any(is_day)
}

fn is_day(word: Str) -> Bool {
  word.trim_chars(ascii_set("stndrh")).parse_digits(10) is some(day) and 1 <= day <= 31
}

const months: List<Text> = [
  "january", "february", "march", "april", "may", "june", "july", "august", "september", "october",
  "november", "december",
]

fn is_month(word: Str) -> Bool {
  word.size >= 3 and months.any(month => month.starts_with(word))
}

// February 29's is February 28. There's none after the year 9999.
pub fn anniversary(day: Day) -> Day? {
  spec date = time.Date.from_day_number(day)
  spec day_of_month = if date.month == 2 and date.day == 29 { 28 } else { date.day }
  claim result == time.Date.of(date.year + 1, date.month, day_of_month)?.day_number()

  time.Date.from_day_number(day).plus_months(12)?.day_number()
}

pub fn show(day: Day) -> Text { time.Date.from_day_number(day).text() }
