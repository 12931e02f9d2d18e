// Reads the district's calendar. A line that's misread would move deadlines, so any line that isn't
// understood is an error.
//
//   covers 2026-08-24 to 2027-06-11
//   2026-12-21 to 2027-01-01  # Winter break
//   2027-01-18                # Martin Luther King Jr. Day
import ./calendar { Calendar, Span }
import ./dates

pub table Mistake | message: Str {
  bad_dates       | "expected DATE, DATE to DATE, or covers DATE to DATE, with any name after a #"
  backward        | "the last date is before the first"
  covered_twice   | "there's already a `covers` line"
  not_covered     | "this is outside the dates on the `covers` line"
}

pub type Error = at_line(Int, Mistake) | no_covers_line

pub fn Error.message(self) -> Text {
  match self {
    :at_line(number, mistake) => "line {number}: {mistake.message}"
    :no_covers_line => "it needs a line such as `covers 2026-08-24 to 2027-06-11`"
  }
}

fn parse_span(text: Str, line_number: Int) -> Span {
  (first_text, last_text) = text.cut_text(" to ")
  first = dates.parse(first_text) else fail Error.at_line(line_number, :bad_dates)
  last = dates.parse(last_text else first_text) else fail Error.at_line(line_number, :bad_dates)
  if last < first { fail Error.at_line(line_number, :backward) }
  Span { first, last }
}

pub fn parse(file: Str) -> Calendar {
  var covers: Span? = none, closed = List<(Int, Span)>()
  for index, line in file.trim_prefix("\u{feff}").lines() {
    line_number = index + 1
    text = line.cut('#').0.lower_ascii().words().list().join(" ")
    if text.is_empty() { continue }
    if text.strip_prefix("covers ") is some(rest) {
      if covers is not none { fail Error.at_line(line_number, :covered_twice) }
      covers = parse_span(rest, line_number)
    } else {
      closed.push((line_number, parse_span(text, line_number)))
    }
  }

  covered = covers else fail Error.no_covers_line

  // This is most likely a January closure that was typed with the old year.
  for (line_number, span) in closed {
    if span.last < covered.first or span.first > covered.last {
      fail Error.at_line(line_number, :not_covered)
    }
  }

  Calendar { covered, closed: closed.map(((_, span)) => span) }
}
