// Writes the whole report: a table of students, most urgent first, and then the mail to check by
// hand. It's for the coordinator alone. page.stet writes what a family may read.
import printf
import ./caseload { Caseload, Doubt }
import ./dates
import ./findings { Finding, Findings, Row }
import ./layout { Report }
import ./timeline { District }

pub fn write(district: District, load: Caseload, soon_days: Int) -> Report {
  spec found = findings.assess(district, load, soon_days)
  claim result.verdict == found.verdict
  claim before format_rows(shown) { shown == found.rows }

  Findings { rows, verdict } = findings.assess(district, load, soon_days)
  var text = layout.heading(district, load) + format_rows(rows)
  text += layout.no_date_note(district.calendar, rows)
  if not load.doubts.is_empty() {
    text += "\nCheck these messages by hand:\n"
    for doubt in load.doubts { text += format_doubt(doubt) }
  }

  Report { text, verdict }
}

fn format_rows(rows: [Row]) -> Text {
  if rows.is_empty() { return "No students were found.\n" }
  layout.format_table(layout.titles + ["Reported by"], rows, row => {
    layout.cells(row, typed => typed) + [sender_of(row.finding)]
  })
}

fn sender_of(finding: Finding) -> Text {
  match finding {
    :dated(obligation, _) => obligation.duty.cause.sender
    :undated(duty) => duty.cause.sender
    :nothing_due(latest) => latest.sender
  }
}

fn format_doubt(doubt: Doubt) -> Text {
  date = doubt.day.map(day => " on {dates.show(day)}") else ""
  heading = "  Message {doubt.number}, \"{doubt.subject}\", from {doubt.sender}{date}"
  lines = [heading] + doubt.problems.map(problem => "    {problem}")
  lines.map(line => printf.replace_control_chars(line) + "\n").join("")
}
