// Writes the report: a table of students, most urgent first, and then the mail to check by hand.
import printf
import unicode
import ./caseload { Caseload, Doubt, Student }
import ./dates
import ./duties { Duty }
import ./excerpt
import ./findings { Finding, Findings, Row, Verdict }
import ./other_names { OtherNames }
import ./timeline { District, Status }

pub data Report { text: Text, verdict: Verdict }

// With `only`, it's that student's page, which their family reads.
pub fn write(
  district: District,
  load: Caseload,
  soon_days: Int,
  only: read Student? = none,
) -> Report {
  claim result.verdict == match only {
    some(student) => findings.assess_one(district, load, student, soon_days).verdict
    none => findings.assess(district, load, soon_days).verdict
  }

  // A page quotes no listed message or sender, and its table has just that student's rows.
  claim if only is not none { format_doubt never called and sender_of never called }
  claim before format_rows(shown, _) {
    match only {
      some(student) => shown == findings.assess_one(district, load, student, soon_days).rows
        and every row in shown { row.student == student.name }
      none => shown == findings.assess(district, load, soon_days).rows
    }
  }

  Findings { rows, verdict } = match only {
    some(student) => findings.assess_one(district, load, student, soon_days)
    none => findings.assess(district, load, soon_days)
  }

  var text = "IEP deadlines as of {dates.show(load.today)}\n"
  text += "Evaluations are due {school_days(district.evaluation_days)} after consent, "
  text += "and notices {school_days(district.notice_days)} before a meeting.\n"
  text += "Eligibility decisions are due {school_days(district.eligibility_days)} after evaluation, "
  text += "and IEPs {school_days(district.iep_days)} after eligibility.\n"
  if load.later_messages > 0 {
    text += "Left out: {load.later_messages.with_noun("message", "messages")} with a later date.\n"
  }

  text += "\n" + format_rows(rows, only.map(student => OtherNames(load, student)))
  if rows.any(row => row.finding is :undated(_)) {
    text += "\nNO DATE: the count leaves the calendar, which covers "
    text += "{dates.show(district.calendar.covered.first)} to "
    text += "{dates.show(district.calendar.covered.last)}. Extend it, or correct the date.\n"
  }

  if only is some(student) {
    if messages_to_check(load) is some(advice) {
      text += "\nThis page may be incomplete: {advice}\n"
    }

    if load.has_look_alike(student) {
      text += "\nThis page may be incomplete: some of this child's mail may be under another name. "
      text += "{see_whole_report}\n"
    }
  } else if not load.doubts.is_empty() {
    text += "\nCheck these messages by hand:\n"
    for doubt in load.doubts { text += format_doubt(doubt) }
  }

  Report { text, verdict }
}

const see_whole_report = "See the report without --student."

// They're only counted, since a subject, a sender or a line may be about any child.
fn messages_to_check(load: Caseload) -> Text? {
  if load.doubts.is_empty() { return none }
  count = load.doubts.size.with_noun("message", "messages")
  "{count} in the mailbox must be checked by hand. {see_whole_report}"
}

// Says why there's no page. The child's mail may all be among the messages to check.
pub fn no_such_student(load: Caseload, name: Str) -> Text {
  advice = messages_to_check(load).map(words => ". {words}") else ""
  "no student named \"{name}\"{advice}"
}

fn school_days(count: Int) -> Text { count.with_noun("school day", "school days") }

fn describe_status(status: Status) -> Text {
  match status {
    :overdue(0) => "OVERDUE"
    :overdue(late) => "OVERDUE by {school_days(late)}"
    :due_today => "DUE TODAY"
    :due_soon(left) => "SOON, in {school_days(left)}"
    :due_later(left) => "in {school_days(left)}"
    :after_calendar => "after the calendar ends"
  }
}

fn describe_obligation(duty: Duty, others: OtherNames?) -> Text {
  cause = duty.cause
  date = dates.show(duty.start)
  which = if cause.evaluation.is_given() {
    " ({others?.screen(cause.evaluation.shown) else cause.evaluation.shown})"
  } else {
    ""
  }

  match cause.kind {
    :consent_signed => "evaluation{which}, for consent of {date}"
    :evaluation_completed => "eligibility decision{which}, counted from {date}"
    :found_eligible => "IEP{which}, for eligibility of {date}"
    :iep_completed => "annual review, for IEP of {date}"
    else => "notice of {cause.kind.label} on {date}"
  }
}

// Only a page has `others`. It leaves out the senders, since any address may be another family's.
fn format_rows(rows: [Row], others: OtherNames?) -> Text {
  if rows.is_empty() { return "No students were found.\n" }
  var lines: List<List<Text>> = [["Student", "Status", "Due", "Obligation"]]
  if others is none { lines[0].push("Reported by") }
  for row in rows {
    var cells = format_row(row, others)
    if others is none { cells.push(sender_of(row.finding)) }
    lines.push(cells.map(cell => excerpt.of(cell)))
  }

  unicode.format_table(lines, [])
}

fn format_row(row: Row, others: OtherNames?) -> List<Text> {
  match row.finding {
    :dated(obligation, status) => [
      row.student,
      describe_status(status),
      dates.show(obligation.due),
      describe_obligation(obligation.duty, others),
    ]
    :undated(duty) => [row.student, "NO DATE", "", describe_obligation(duty, others)]
    :nothing_due(latest) => [row.student, "nothing due", "", "(last heard: {latest.kind.shown()})"]
  }
}

fn sender_of(finding: Finding) -> Text {
  match finding {
    :dated(obligation, _) => obligation.duty.cause.sender
    :undated(duty) => duty.cause.sender
    :nothing_due(latest) => latest.sender
  }
}

fn format_doubt(doubt: Doubt) -> Text {
  date = doubt.day.map(day => " on {dates.show(day)}") else ""
  heading = "  Message {doubt.number}, \"{doubt.subject}\", from {doubt.sender}{date}"
  lines = [heading] + doubt.problems.map(problem => "    {problem}")
  lines.map(line => printf.replace_control_chars(line) + "\n").join("")
}
