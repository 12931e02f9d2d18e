// Writes one child's page. Their family reads it, so unlike the whole report it:
// - has only that child's rows
// - shows no sender, since any address may be another family's
// - withholds a type that may name another student
// - only counts the messages to check, since a subject or a line may be about any child
import ./caseload { Caseload, Student }
import ./findings { PageFindings, Row }
import ./layout { Report }
import ./other_names { OtherNames }
import ./report
import ./timeline { District }

pub fn write(district: District, load: Caseload, child: Student, soon_days: Int) -> Report {
  spec found = findings.assess_page(district, load, child, soon_days)
  claim result.verdict == found.verdict

  // It quotes no listed message or sender, and its table has just that student's rows.
  claim report.format_doubt never called and report.sender_of never called
  claim before format_rows(shown, _) {
    shown == found.rows and every row in shown { row.student == child.name.shown }
  }

  PageFindings { rows, verdict, has_look_alike } =
    findings.assess_page(district, load, child, soon_days)
  var text = layout.heading(district, load) + format_rows(rows, OtherNames(load, child))
  text += layout.no_date_note(district.calendar, rows)
  if messages_to_check(load) is some(reason) { text += warning(reason) }
  if has_look_alike {
    text += warning("some of this child's mail may be under another name")
  }

  Report { text, verdict }
}

// Says why there's no page. The child's mail may all be among the messages to check.
pub fn no_such_student(load: Caseload, name: Str) -> Text {
  advice = messages_to_check(load).map(reason => ". {reason}. {see_whole_report}") else ""
  "no student named \"{name}\"{advice}"
}

fn format_rows(rows: [Row], others: OtherNames) -> Text {
  layout.format_table(layout.titles, rows, row => layout.cells(row, typed => others.screen(typed)))
}

const see_whole_report = "See the report without --student."

fn warning(reason: Str) -> Text {
  "\nThis page may be incomplete: {reason}. {see_whole_report}\n"
}

fn messages_to_check(load: Caseload) -> Text? {
  if load.doubts.is_empty() { return none }
  "{load.doubts.size.with_noun("message", "messages")} in the mailbox must be checked by hand"
}
