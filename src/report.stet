// Writes the report: a table of students, most urgent first, and then the mail to check by hand.
import printf
import unicode
import ./calendar { Day }
import ./caseload { Caseload, Doubt, Student }
import ./dates
import ./events { Event }
import ./repeats
import ./timeline { District, Status }

// `unsure` means that nothing is known to be overdue, but a message or a deadline needs a look.
pub type Verdict = clear | overdue | unsure

pub data Report { text: Text, verdict: Verdict }

// The table has these in order.
type Group = overdue | undated | upcoming | nothing_due

data Row { group: Group, due: Day? = none, student: Text, status: Text, what: Text, sender: Text }

pub fn write(district: District, load: Caseload, soon_days: Int) -> Report {
  var rows = List<Row>()
  for _, student in load.students { rows += rows_for(student, district, load.today, soon_days) }
  rows.sort_by(row => (Int(row.group), row.due else 0, unicode.name_key(row.student)))

  var text = "IEP deadlines as of {dates.show(load.today)}\n"
  text += "Evaluations are due {school_days(district.evaluation_days)} after consent, "
  text += "and notices {school_days(district.notice_days)} before a meeting.\n"
  if load.later_messages > 0 {
    text += "Left out: {load.later_messages.with_noun("message", "messages")} with a later date.\n"
  }

  text += "\n" + format_rows(rows)
  has_undated = rows.any(row => row.group is :undated)
  if has_undated {
    text += "\nNO DATE: the count leaves the calendar, which covers "
    text += "{dates.show(district.calendar.covered.first)} to "
    text += "{dates.show(district.calendar.covered.last)}. Extend it, or correct the date.\n"
  }

  if not load.doubts.is_empty() { text += "\nCheck these messages by hand:\n" }
  for doubt in load.doubts { text += format_doubt(doubt) }

  if rows.any(row => row.group is :overdue) { return Report { text, verdict: :overdue } }
  Report { text, verdict: if has_undated or not load.doubts.is_empty() { :unsure } else { :clear } }
}

// An undated obligation gets a row of its own, since it may be earlier than the dated one.
fn rows_for(student: Student, district: District, today: Day, soon_days: Int) -> List<Row> {
  history = repeats.leave_out(student.history)
  var rows = List<Row>()
  if district.next_obligation(history) is some(next) {
    status = timeline.status(district.calendar, next.due, today, soon_days)
    rows.push(Row {
      group: if status is :overdue(_) { :overdue } else { :upcoming },
      due: next.due,
      student: student.name,
      status: describe_status(status),
      what: describe_obligation(next.cause),
      sender: next.cause.sender,
    })
  }

  var undated = district.undated(history)
  undated.sort_by(cause => (cause.day, Int(cause.kind), cause.sent))
  undated.dedup_by(cause => (cause.day, cause.kind))
  for cause in undated {
    what = describe_obligation(cause)
    rows.push(Row {
      group: :undated,
      student: student.name,
      status: "NO DATE",
      what,
      sender: cause.sender,
    })
  }

  if rows.is_empty() { [nothing_due(student.name, history)] } else { rows }
}

fn nothing_due(student: Str, history: [Event]) -> Row {
  latest = history.max_by(event => (event.sent, Int(event.kind)))
    else panic("a student is only added with an event")
  Row {
    group: :nothing_due,
    student,
    status: "nothing due",
    what: "(last heard: {latest.kind.label})",
    sender: latest.sender,
  }
}

fn school_days(count: Int) -> Text { count.with_noun("school day", "school days") }

fn describe_status(status: Status) -> Text {
  match status {
    :overdue(0) => "OVERDUE"
    :overdue(late) => "OVERDUE by {school_days(late)}"
    :due_today => "DUE TODAY"
    :due_soon(left) => "SOON, in {school_days(left)}"
    :due_later(left) => "in {school_days(left)}"
  }
}

fn describe_obligation(cause: Event) -> Text {
  if cause.kind is :consent_signed { return "evaluation, for consent of {dates.show(cause.day)}" }
  "notice of {cause.kind.label} on {dates.show(cause.day)}"
}

fn format_rows(rows: [Row]) -> Text {
  if rows.is_empty() { return "No students were found.\n" }
  var cells: List<List<Text>> = [["Student", "Status", "Due", "Obligation", "Reported by"]]
  for row in rows {
    cells.push([row.student, row.status, row.due.map(dates.show) else "", row.what, row.sender])
  }

  unicode.format_table(cells, [])
}

fn format_doubt(doubt: Doubt) -> Text {
  date = doubt.day.map(day => " on {dates.show(day)}") else ""
  heading = "  Message {doubt.number}, \"{doubt.subject}\", from {doubt.sender}{date}"
  lines = [heading] + doubt.problems.map(problem => "    {problem}")
  lines.map(line => printf.replace_control_chars(line) + "\n").join("")
}
