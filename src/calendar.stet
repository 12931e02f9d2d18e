// The district's calendar, and counting in school days.
import time

// Days are numbered from Thursday, January 1, 1970.
pub type Day = time.DayNumber

// The length of a legal time limit. It can't be 0, since the start may not be a school day.
pub type SchoolDays = Int where it >= 1

// A run of days that includes both of its ends.
pub data Span { first: Day, last: Day } where first <= last

pub fn Span.has(self, day: Day) -> Bool { @first <= day <= @last }

// Nothing is known about the days outside `covered`, so no count may cross one of them.
pub data Calendar { covered: Span, closed: List<Span> }

// What the claims mean by a school day. Days 2 and 3 were a Saturday and a Sunday.
pub spec fn is_in_session(calendar: Calendar, day: Int) -> Bool {
  calendar.covered.first <= day <= calendar.covered.last
    and day.floor_mod(7) != 2
    and day.floor_mod(7) != 3
    and every span in calendar.closed { day < span.first or day > span.last }
}

// The number of school days after `start`, up to and including `end`.
pub spec fn sessions(calendar: Calendar, start: Int, end: Int) -> Int {
  decreases end - start
  claim result >= 0

  if end <= start { return 0 }
  sessions(calendar, start, end - 1) + Int(is_in_session(calendar, end))
}

// The spec's own words for a deadline `count` school days after `start`.
pub spec fn is_deadline_after(calendar: Calendar, start: Int, count: Int, deadline: Int) -> Bool {
  is_in_session(calendar, deadline) and sessions(calendar, start, deadline) == count
}

// The same backward: the deadline is counted, and `end` isn't.
pub spec fn is_deadline_before(calendar: Calendar, end: Int, count: Int, deadline: Int) -> Bool {
  is_in_session(calendar, deadline) and sessions(calendar, deadline - 1, end - 1) == count
}

// Whether the calendar covers every day that a count forward from `start` would cross.
pub spec fn can_count_after(calendar: Calendar, start: Int, count: Int) -> Bool {
  start + 1 >= calendar.covered.first and sessions(calendar, start, calendar.covered.last) >= count
}

pub spec fn can_count_before(calendar: Calendar, end: Int, count: Int) -> Bool {
  end - 1 <= calendar.covered.last
    and sessions(calendar, calendar.covered.first - 1, end - 1) >= count
}

pub fn Calendar.is_school_day(self, day: Day) -> Bool {
  claim result == is_in_session(self, day)

  days_since_monday = (day + 3).floor_mod(7)
  @covered.has(day) and days_since_monday < 5 and not @closed.any(span => span.has(day))
}

// Counts the school days after `start`, up to and including `end`.
pub fn Calendar.school_days_between(self, start: Day, end: Day) -> Int {
  claim result == sessions(self, start, end)

  var count = 0
  for day in start..end {
    if @is_school_day(day + 1) { count += 1 }
  }

  count
}

// Returns the day that's `count` school days after `start`, or none if the count leaves the
// calendar.
pub fn Calendar.deadline_after(self, start: Day, count: SchoolDays) -> Day? {
  claim (result is not none) == can_count_after(self, start, count)
  claim if result is some(deadline) {
    deadline > start and is_deadline_after(self, start, count, deadline)
  }

  if start + 1 < @covered.first { return none }
  var day = start, counted = 0
  while day < @covered.last {
    day += 1
    if @is_school_day(day) { counted += 1 }
    if counted == count { return day }
  }

  none
}

// Returns the day that's `count` school days before `end`, or none if the count leaves the
// calendar.
pub fn Calendar.deadline_before(self, end: Day, count: SchoolDays) -> Day? {
  claim (result is not none) == can_count_before(self, end, count)
  claim if result is some(deadline) {
    deadline < end and is_deadline_before(self, end, count, deadline)
  }

  if end - 1 > @covered.last { return none }
  var day = end, counted = 0
  while day > @covered.first {
    invariant day <= end and counted == sessions(self, day - 1, end - 1) and counted < count

    day -= 1
    if @is_school_day(day) { counted += 1 }
    if counted == count { return day }
  }

  none
}

// Returns the last school day on or before `day`, or none if the calendar has none by then.
pub fn Calendar.last_school_day_by(self, day: Day) -> Day? {
  proved require day <= @covered.last

  claim (result is not none) == can_count_before(self, day + 1, 1)
  claim if result is some(found) { found <= day and is_deadline_before(self, day + 1, 1, found) }

  if @is_school_day(day) { day } else { @deadline_before(day, 1) }
}

// Nobody is told to do something on a Saturday or a Sunday, as the date library knows them.
pub proof fn no_school_on_a_weekend(calendar: Calendar, date: time.Date) {
  claim if date.weekday() >= 6 { not calendar.is_school_day(date.day_number()) }
}
