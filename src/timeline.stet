// Dates a student's unmet obligations, and picks the next one or lists them all.
import ./calendar { Calendar, Day, SchoolDays }
import ./dates
import ./duties { Duty }

pub data District {
  calendar: Calendar,
  evaluation_days: SchoolDays,
  eligibility_days: SchoolDays,
  iep_days: SchoolDays,
  notice_days: SchoolDays,
}

pub data Obligation { duty: Duty, due: Day }

spec fn District.is_deadline(self, duty: Duty, due: Int) -> Bool {
  match duty.cause.kind {
    :consent_signed => calendar.is_deadline_after(@calendar, duty.start, @evaluation_days, due)
    :evaluation_completed =>
      calendar.is_deadline_after(@calendar, duty.start, @eligibility_days, due)
    :found_eligible => calendar.is_deadline_after(@calendar, duty.start, @iep_days, due)
    :iep_completed => dates.anniversary(duty.start) is some(day)
      and if day > @calendar.covered.last {
        due == day
      } else {
        due <= day and calendar.is_deadline_before(@calendar, day + 1, 1, due)
      }
    else => calendar.is_deadline_before(@calendar, duty.start, @notice_days, due)
  }
}

// Returns none if the count leaves the calendar.
pub fn District.deadline(self, duty: Duty) -> Day? {
  claim (result is not none) == match duty.cause.kind {
    :consent_signed => calendar.can_count_after(@calendar, duty.start, @evaluation_days)
    :evaluation_completed => calendar.can_count_after(@calendar, duty.start, @eligibility_days)
    :found_eligible => calendar.can_count_after(@calendar, duty.start, @iep_days)
    :iep_completed => dates.anniversary(duty.start) is some(day)
      and (day > @calendar.covered.last or calendar.can_count_before(@calendar, day + 1, 1))
    else => calendar.can_count_before(@calendar, duty.start, @notice_days)
  }

  claim if result is some(due) { @is_deadline(duty, due) }

  match duty.cause.kind {
    :consent_signed => @calendar.deadline_after(duty.start, @evaluation_days)
    :evaluation_completed => @calendar.deadline_after(duty.start, @eligibility_days)
    :found_eligible => @calendar.deadline_after(duty.start, @iep_days)
    :iep_completed => @review_deadline(duty.start)
    else => @calendar.deadline_before(duty.start, @notice_days)
  }
}

// Most reviews fall in the next school year, so until the calendar has it, the anniversary stands
// in.
fn District.review_deadline(self, iep_day: Day) -> Day? {
  anniversary = try dates.anniversary(iep_day)
  if anniversary > @calendar.covered.last { return anniversary }
  @calendar.last_school_day_by(anniversary)
}

// Returns the earliest of those whose deadline can be counted. `undated` has the others.
pub fn District.next_obligation(self, unmet: [Duty]) -> Obligation? {
  claim if result is some(next) { unmet.has(next.duty) }
  claim if result is some(next) { @is_deadline(next.duty, next.due) }
  claim if result is some(next) { @deadline(next.duty) == next.due }
  claim every duty in unmet {
    if @deadline(duty) is some(due) { result is some(next) and next.due <= due }
  }

  @dated(unmet).first()
}

// Returns all whose deadline can be counted, the next one first. Of those that share a row, it
// keeps only the first.
pub fn District.dated(self, unmet: [Duty]) -> List<Obligation> {
  claim every one in result { unmet.has(one.duty) and @deadline(one.duty) == one.due }
  claim every duty in unmet {
    if @deadline(duty) is some(due) {
      any one in result { one.due == due and duties.share_a_row(one.duty, duty) }
    }
  }

  claim every one in result { result[0].due <= one.due }

  var dated = unmet.filter_map(duty => @deadline(duty).map(due => Obligation { duty, due }))
  dated.sort_by(one => (one.due, one.duty.tie_breaker()))
  dated.dedup_by(one => one.duty.row_key())
  dated
}

// Returns those that the calendar is too short to date.
pub fn District.undated(self, unmet: [Duty]) -> List<Duty> {
  claim every duty in result { unmet.has(duty) }
  claim every duty in unmet { result.has(duty) == (@deadline(duty) is none) }

  unmet.filter(duty => @deadline(duty) is none)
}

pub proof fn order_is_ignored(district: District, a: [Duty], b: [Duty]) {
  require duties.are_same(a, b)

  claim district.next_obligation(a)?.due == district.next_obligation(b)?.due
  claim duties.are_same(district.undated(a), district.undated(b))
}

// Each number is in school days. On the weekend after a Friday deadline, it's overdue by 0.
pub type Status = overdue(Int) | due_today | due_soon(Int) | due_later(Int) | after_calendar

pub fn status(year: Calendar, due: Day, today: Day, soon_days: Int) -> Status {
  claim match result {
    :overdue(late) => today > due and late == calendar.sessions(year, due, today)
    :due_today => today == due
    :due_soon(left) =>
      today < due and left == calendar.sessions(year, today, due) and left <= soon_days
    :due_later(left) =>
      today < due and left == calendar.sessions(year, today, due) and left > soon_days
    :after_calendar => today < due
  }

  claim if today < due { (result is :after_calendar) == (due > year.covered.last) }

  if today > due { return :overdue(year.school_days_between(due, today)) }
  if today == due { return :due_today }
  if due > year.covered.last { return :after_calendar }
  left = year.school_days_between(today, due)
  if left <= soon_days { :due_soon(left) } else { :due_later(left) }
}
