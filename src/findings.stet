// Decides what the report says: each student's rows, their order, and the verdict.
import unicode
import ./calendar { Day }
import ./caseload { Caseload }
import ./events { Event }
import ./repeats
import ./timeline { District, Obligation, Status }

pub type Finding =
  | next(Obligation, Status)
  | undated(Event)      // the consent or the meeting whose count leaves the calendar
  | nothing_due(Event)  // the last that was heard of the student

pub data Row { student: Text, finding: Finding }

// `unsure` means that nothing is known to be overdue, but a message or a deadline needs a look.
pub type Verdict = clear | overdue | unsure

pub fn verdict(rows: [Row], has_doubts: Bool) -> Verdict {
  if rows.any(row => row.finding is :next(_, :overdue(_))) { return :overdue }
  if has_doubts or rows.any(row => row.finding is :undated(_)) { :unsure } else { :clear }
}

// Returns every student's rows, most urgent first.
pub fn rows(district: District, load: Caseload, soon_days: Int) -> List<Row> {
  var all = List<Row>()
  for _, student in load.students {
    for finding in for_student(
      district,
      repeats.leave_out(student.history),
      load.today,
      soon_days,
    ) {
      all.push(Row { student: student.name, finding })
    }
  }

  all.sort_by(row => unicode.name_key(row.student))
  all.sort_by(row => urgency(row.finding))
  all
}

fn urgency(finding: Finding) -> (Int, Int) {
  match finding {
    :next(next, :overdue(_)) => (0, next.due)
    :undated(_) => (1, 0)
    :next(next, _) => (2, next.due)
    :nothing_due(_) => (3, 0)
  }
}

// An undated obligation gets a row of its own, since it may be earlier than the dated one.
fn for_student(district: District, history: [Event], today: Day, soon_days: Int) -> List<Finding> {
  var causes = district.undated(history)
  causes.sort_by(cause => (cause.day, Int(cause.kind), cause.sent))
  causes.dedup_by(cause => (cause.day, cause.kind))
  var found = causes.map(cause => Finding.undated(cause))
  if district.next_obligation(history) is some(next) {
    found.push(:next(next, timeline.status(district.calendar, next.due, today, soon_days)))
  }

  if not found.is_empty() { return found }
  latest = history.max_by(event => (event.sent, Int(event.kind)))
    else panic("a student is only added with an event, and its first report is no repeat")
  [:nothing_due(latest)]
}
