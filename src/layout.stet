// The wording that the whole report and one child's page share. A family reads all of it, so none
// of it may come from the mail, apart from a row's own student and the type that `show_type`
// allows.
import unicode
import ./calendar { Calendar }
import ./caseload { Caseload }
import ./dates
import ./duties { Duty }
import ./excerpt
import ./findings { Row, Verdict }
import ./timeline { District, Status }

pub data Report { text: Text, verdict: Verdict }

pub fn heading(district: District, load: Caseload) -> Text {
  var text = "IEP deadlines as of {dates.show(load.today)}\n"
  text += "Evaluations are due {school_days(district.evaluation_days)} after consent, "
  text += "and notices {school_days(district.notice_days)} before a meeting.\n"
  text += "Eligibility decisions are due {school_days(district.eligibility_days)} after evaluation, "
  text += "and IEPs {school_days(district.iep_days)} after eligibility.\n"
  if load.later_messages > 0 {
    text += "Left out: {load.later_messages.with_noun("message", "messages")} with a later date.\n"
  }

  text + "\n"
}

pub fn format_table(top: [Text], rows: [Row], cells_of: fn(Row) -> List<Text>) -> Text {
  var lines: List<List<Text>> = [top]
  for row in rows { lines.push(cells_of(row).map(cell => excerpt.of(cell))) }
  unicode.format_table(lines, [])
}

// One for each of a row's `cells`.
pub const titles: List<Text> = ["Student", "Status", "Due", "Obligation"]

// `show_type` returns what to print for an evaluation type.
pub fn cells(row: Row, show_type: fn(Str) -> Text) -> List<Text> {
  match row.finding {
    :dated(obligation, status) => [
      row.student,
      describe_status(status),
      dates.show(obligation.due),
      describe_obligation(obligation.duty, show_type),
    ]
    :undated(duty) => [row.student, "NO DATE", "", describe_obligation(duty, show_type)]
    :nothing_due(latest) => [row.student, "nothing due", "", "(last heard: {latest.kind.shown()})"]
  }
}

// It's empty unless a row has no date.
pub fn no_date_note(calendar: Calendar, rows: [Row]) -> Text {
  if not rows.any(row => row.finding is :undated(_)) { return "" }
  span = "{dates.show(calendar.covered.first)} to {dates.show(calendar.covered.last)}"
  "\nNO DATE: the count leaves the calendar, which covers {span}. Extend it, or correct the date.\n"
}

fn school_days(count: Int) -> Text { count.with_noun("school day", "school days") }

fn describe_status(status: Status) -> Text {
  match status {
    :overdue(0) => "OVERDUE"
    :overdue(late) => "OVERDUE by {school_days(late)}"
    :due_today => "DUE TODAY"
    :due_soon(left) => "SOON, in {school_days(left)}"
    :due_later(left) => "in {school_days(left)}"
    :after_calendar => "after the calendar ends"
  }
}

fn describe_obligation(duty: Duty, show_type: fn(Str) -> Text) -> Text {
  cause = duty.cause
  date = dates.show(duty.start)
  which = if cause.evaluation.is_given() { " ({show_type(cause.evaluation.shown)})" } else { "" }

  match cause.kind {
    :consent_signed => "evaluation{which}, for consent of {date}"
    :evaluation_completed => "eligibility decision{which}, counted from {date}"
    :found_eligible => "IEP{which}, for eligibility of {date}"
    :iep_completed => "annual review, for IEP of {date}"
    else => "notice of {cause.kind.label} on {date}"
  }
}
