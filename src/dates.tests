import ./samples { on }

test "each way to type a date" {
  typed = each(
    "2026-10-05",
    "10/5/2026",
    "10/05/26",
    "October 5, 2026",
    "Monday, Oct. 5th, 2026",
    "5 October 2026",
  )
  expect parse(typed) == on("2026-10-05")
}

test "a date with a remark" {
  typed = each("10/5/2026 at 3 PM", "2026-10-05 (scan attached)", " October 5, 2026. ")
  expect parse_with_remark(typed) == on("2026-10-05")
}

test "what isn't surely a date is refused" {
  typed = each(
    "",
    "soon",
    "October 5",
    "October 5, 202",
    "10/5",
    "10/5/202",
    "25/12/2026",
    "2027-02-29",
    "2026-10-05 or 2026-10-06",
    "99999999999999999999/1/2026",
  )
  expect parse(typed) is none
}

test "what a person might mean as a date" {
  typed =
    each("10/5", "10-5-26", "5.10.2026", "2026-10-5", "5-Oct-26", "Oct. 5th", "5th of OCTOBER")
  expect is_mentioned(each("{typed}", "on {typed}.", "Monday ({typed}), by mail"))
}

test "and what they wouldn't" {
  expect not is_mentioned(
    each(
      "",
      "555-123-4567",
      "8-4",
      "3.5",
      "3:30 PM",
      "and/or",
      "Room 12",
      "May Lee",
      "a.example/1/2",
    )
  )
}

test "a date that's shown reads back" (day: Day) { expect parse(show(day)) == day }
