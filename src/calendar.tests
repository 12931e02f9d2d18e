import ./samples { on, school_year, span }

test "a count forward skips weekends, breaks and closures" {
  year = school_year()
  expect year.deadline_after(on("2026-10-05"), 1) == on("2026-10-06")
  expect year.deadline_after(on("2026-10-09"), 1) == on("2026-10-12")
  expect year.deadline_after(on("2026-12-18"), 1) == on("2027-01-04")
  expect year.deadline_after(on("2027-01-15"), 1) == on("2027-01-19")
  expect year.deadline_after(on("2026-10-05"), 45) == on("2026-12-10")
}

test "a count may start on a day with no school" {
  expect school_year().deadline_after(on("2026-12-25"), 1) == on("2027-01-04")
  expect school_year().deadline_before(on("2026-12-25"), 1) == on("2026-12-18")
}

test "a count backward skips them too" {
  expect school_year().deadline_before(on("2027-01-20"), 10) == on("2027-01-05")
  expect school_year().deadline_before(on("2027-01-08"), 10) == on("2026-12-11")
}

test "a count goes to the edge of the calendar, and no further" {
  year = school_year()
  expect year.deadline_after(on("2026-08-23"), 1) == on("2026-08-24")
  expect year.deadline_after(on("2026-08-22"), 1) is none
  expect year.deadline_after(on("2027-06-10"), 1) == on("2027-06-11")
  expect year.deadline_after(on("2027-06-10"), 2) is none
  expect year.deadline_before(on("2027-06-12"), 1) == on("2027-06-11")
  expect year.deadline_before(on("2027-06-13"), 1) is none
  expect year.deadline_before(on("2026-08-25"), 2) is none
  expect year.deadline_after(on("2026-10-05"), Int.max_value()) is none
}

test "the first and last dates that there are" {
  forever = Calendar { covered: span("0000-01-01", "9999-12-31"), closed: [] }
  expect forever.deadline_after(on("9999-12-31"), 1) is none
  expect forever.deadline_before(on("0000-01-01"), 1) is none
}

type Offset = Int where 0 <= it < 40
type Few = Int where 1 <= it <= 12

test "matches a list of school days, with breaks that overlap and aren't sorted" (
  breaks: List<(Offset, Few)>,
  offset: Offset,
  count: Few,
) {
  first = on("2026-09-01")
  closed = breaks.map(((at, days)) => Span { first: first + at, last: first + at + days - 1 })
  year = Calendar { covered: Span { first, last: first + 39 }, closed }
  var open = List<Day>()
  for day in first..first + 40 {
    is_weekday = time.Date.from_day_number(day).weekday() <= 5
    if is_weekday and closed.all(off => day < off.first or day > off.last) { open.push(day) }
  }

  start = first + offset
  expect year.deadline_after(start, count) == open.filter(day => day > start).get(count - 1)
  expect year.deadline_before(start, count)
    == open.filter(day => day < start).reversed().get(count - 1)
  expect year.school_days_between(first, start) == open.count(day => first < day <= start)
}
