// Dates a student's unmet obligations, and picks the next one.
import ./calendar { Calendar, Day, SchoolDays }
import ./dates
import ./events { Event, have_other_types, have_same_events }
import ./obligations { has_exit_since, is_unmet }

pub data District {
  calendar: Calendar,
  evaluation_days: SchoolDays,
  iep_days: SchoolDays,
  notice_days: SchoolDays,
}

// `cause` is the event that started it.
pub data Obligation { cause: Event, due: Day }

spec fn District.is_deadline(self, cause: Event, due: Int) -> Bool {
  match cause.kind {
    :consent_signed => calendar.is_deadline_after(@calendar, cause.day, @evaluation_days, due)
    :found_eligible => calendar.is_deadline_after(@calendar, cause.day, @iep_days, due)
    :iep_completed => dates.anniversary(cause.day) is some(day)
      and if day > @calendar.covered.last {
        due == day
      } else {
        due <= day and calendar.is_deadline_before(@calendar, day + 1, 1, due)
      }
    else => calendar.is_deadline_before(@calendar, cause.day, @notice_days, due)
  }
}

// Returns none if the count leaves the calendar.
pub fn District.deadline(self, cause: Event) -> Day? {
  claim (result is not none) == match cause.kind {
    :consent_signed => calendar.can_count_after(@calendar, cause.day, @evaluation_days)
    :found_eligible => calendar.can_count_after(@calendar, cause.day, @iep_days)
    :iep_completed => dates.anniversary(cause.day) is some(day)
      and (day > @calendar.covered.last or calendar.can_count_before(@calendar, day + 1, 1))
    else => calendar.can_count_before(@calendar, cause.day, @notice_days)
  }

  claim if result is some(due) { @is_deadline(cause, due) }

  match cause.kind {
    :consent_signed => @calendar.deadline_after(cause.day, @evaluation_days)
    :found_eligible => @calendar.deadline_after(cause.day, @iep_days)
    :iep_completed => @review_deadline(cause.day)
    else => @calendar.deadline_before(cause.day, @notice_days)
  }
}

// Most reviews fall in the next school year, so until the calendar has it, the anniversary stands
// in.
fn District.review_deadline(self, iep_day: Day) -> Day? {
  anniversary = try dates.anniversary(iep_day)
  if anniversary > @calendar.covered.last { return anniversary }
  @calendar.last_school_day_by(anniversary)
}

// Returns the earliest unmet obligation whose deadline can be counted. `undated` has the others.
pub fn District.next_obligation(self, history: [Event]) -> Obligation? {
  claim if result is some(next) { history.has(next.cause) and is_unmet(next.cause, history) }
  claim if result is some(next) { @is_deadline(next.cause, next.due) }
  claim if result is some(next) { @deadline(next.cause) == next.due }
  claim every cause in history {
    if is_unmet(cause, history) and @deadline(cause) is some(due) {
      result is some(next) and next.due <= due
    }
  }

  var earliest: Obligation? = none
  for cause in history {
    if not is_unmet(cause, history) { continue }
    due = @deadline(cause) else continue
    obligation = Obligation { cause, due }
    if earliest is some(other) and not obligation.comes_before(other) { continue }
    earliest = obligation
  }

  earliest
}

// Ties are broken by the events themselves, so that their order in the mailbox doesn't matter.
fn Obligation.comes_before(self, other: Obligation) -> Bool {
  (@due, Int(@cause.kind), @cause.evaluation.key[..], @cause.day, @cause.sent)
    < (
      other.due,
      Int(other.cause.kind),
      other.cause.evaluation.key[..],
      other.cause.day,
      other.cause.sent,
    )
}

// Returns the causes of the unmet obligations that the calendar is too short to date.
pub fn District.undated(self, history: [Event]) -> List<Event> {
  claim every cause in result { history.has(cause) and is_unmet(cause, history) }
  claim every cause in history {
    if is_unmet(cause, history) { result.has(cause) == (@deadline(cause) is none) }
  }

  history.filter(cause => is_unmet(cause, history) and @deadline(cause) is none)
}

// A family that withdrew its consent is never chased for the evaluation.
pub proof fn withdrawn_consent_is_never_reported(district: District, history: [Event], at: Size) {
  require at < history.size, history[at].kind is :consent_withdrawn

  claim if district.next_obligation(history) is some(next) and next.cause.kind is :consent_signed {
    next.cause.day >= history[at].day or have_other_types(next.cause, history[at])
  }
}

// No other mail, about meetings or other types, can hide that a child is waiting to be evaluated.
pub proof fn waiting_child_is_never_missed(district: District, history: [Event], at: Size) {
  require at < history.size, history[at].kind is :consent_signed
  require not has_exit_since(history[at].day, history)
  require every event in history {
    if event.day >= history[at].day and event.kind is :consent_withdrawn | :evaluation_completed {
      have_other_types(event, history[at])
    }
  }

  claim match district.calendar.deadline_after(history[at].day, district.evaluation_days) {
    some(due) => district.next_obligation(history) is some(next) and next.due <= due
    none => district.undated(history).has(history[at])
  }
}

pub proof fn order_is_ignored(district: District, a: [Event], b: [Event]) {
  require have_same_events(a, b)

  claim district.next_obligation(a)?.due == district.next_obligation(b)?.due
  claim have_same_events(district.undated(a), district.undated(b))

  prove every cause in a { is_unmet(cause, a) == is_unmet(cause, b) }
}

// Each number is in school days. On the weekend after a Friday deadline, it's overdue by 0.
pub type Status = overdue(Int) | due_today | due_soon(Int) | due_later(Int) | after_calendar

pub fn status(year: Calendar, due: Day, today: Day, soon_days: Int) -> Status {
  claim match result {
    :overdue(late) => today > due and late == calendar.sessions(year, due, today)
    :due_today => today == due
    :due_soon(left) =>
      today < due and left == calendar.sessions(year, today, due) and left <= soon_days
    :due_later(left) =>
      today < due and left == calendar.sessions(year, today, due) and left > soon_days
    :after_calendar => today < due
  }

  claim if today < due { (result is :after_calendar) == (due > year.covered.last) }

  if today > due { return :overdue(year.school_days_between(due, today)) }
  if today == due { return :due_today }
  if due > year.covered.last { return :after_calendar }
  left = year.school_days_between(today, due)
  if left <= soon_days { :due_soon(left) } else { :due_later(left) }
}
