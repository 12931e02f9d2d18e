import ./samples { on }

test "each way to type a date" {
  typed = each(
    "2026-10-05",
    "10/5/2026",
    "10/05/26",
    "October 5, 2026",
    "Monday, Oct. 5th, 2026",
    "5 October 2026",
  )
  expect parse(typed) == on("2026-10-05")
}

test "a date with a remark" {
  typed = each("10/5/2026 at 3 PM", "2026-10-05 (scan attached)", " October 5, 2026. ")
  expect parse_with_remark(typed) == on("2026-10-05")
}

test "what isn't surely a date is refused" {
  typed = each(
    "",
    "soon",
    "October 5",
    "October 5, 202",
    "10/5",
    "10/5/202",
    "25/12/2026",
    "2027-02-29",
    "2026-10-05 or 2026-10-06",
    "99999999999999999999/1/2026",
  )
  expect parse(typed) is none
}

test "a date that's shown reads back" (day: Day) { expect parse(show(day)) == day }
