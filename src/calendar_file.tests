import ./samples { school_year, span }

const covers_line = "covers 2026-08-24 to 2027-06-11\n"

test "reads breaks and closures, in any form of date" {
  file = """
    # Riverside Unified
    11/25/2026 to 11/27/2026   # Thanksgiving

    Covers 2026-08-24 to 2027-06-11
    December 21, 2026  to  January 1, 2027
    2027-01-18# Martin Luther King Jr. Day
    """
  expect parse(file) == school_year()
  expect parse("\u{feff}" + file.replace("\n", "\r\n")) == school_year()
}

test "a break may run past the end of the calendar" {
  expect parse(covers_line + "2027-06-07 to 2027-08-20").closed
    == [span("2027-06-07", "2027-08-20")]
}

test "or start before it" {
  expect parse(covers_line + "2026-06-15 to 2026-08-24").closed
    == [span("2026-06-15", "2026-08-24")]
}

test "a break is never taken for its first day alone" {
  line = each(
    "2026-12-21 - 2027-01-01",
    "2026-12-21 2027-01-01",
    "2026-12-21 to",
    "2026-12-21 (Mon) through 2027-01-01",
    "December 21, 2026 - January 1, 2027",
    "December 21, 2026 through January 1, 2027",
    "December 21-31, 2026",
    "December 21, 2026 -2027",
    "December 21, 2026 (until January 1)",
  )
  expect parse(covers_line + line) fails Error.at_line(2, :bad_dates)
}

test "other mistakes" {
  expect parse("") fails Error.no_covers_line
  expect parse("2027-01-18") fails Error.no_covers_line
  expect parse(covers_line + covers_line) fails Error.at_line(2, :covered_twice)
  expect parse(covers_line + "2026-12-21 to 2026-01-01") fails Error.at_line(2, :backward)
  expect parse(covers_line + "\n2026-01-18") fails Error.at_line(3, :not_covered)
  expect parse(covers_line + "2027-06-12") fails Error.at_line(2, :not_covered)
  expect parse(covers_line + "2026-12-21 to January") fails Error.at_line(2, :bad_dates)
}
