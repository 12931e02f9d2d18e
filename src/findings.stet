// Decides what the report says: each student's rows, their order, and the verdict.
import unicode
import ./calendar { Day }
import ./caseload { Caseload, Student }
import ./duties { Duty, owed, share_a_row }
import ./events { Event }
import ./obligations { is_unmet }
import ./repeats
import ./timeline { District, Obligation, Status }

pub type Finding =
  | dated(Obligation, Status)
  | undated(Duty)       // its count leaves the calendar
  | nothing_due(Event)  // the last that was heard of the student

pub data Row { student: Text, finding: Finding }

// `unsure` means that nothing is known to be overdue, but a message, a deadline or a name needs a
// look.
pub type Verdict = clear | overdue | unsure

pub data Findings { rows: List<Row>, verdict: Verdict }

pub fn assess(district: District, load: Caseload, soon_days: Int) -> Findings {
  // The table has each student's rows and no others, most urgent first.
  claim every _, student in load.students {
    every row in rows_for(district, student, load.today, soon_days) { result.rows.has(row) }
  }

  claim every row in result.rows {
    any _, student in load.students { rows_for(district, student, load.today, soon_days).has(row) }
  }

  claim every at in 1..result.rows.size {
    may_precede(result.rows[at - 1].finding, result.rows[at].finding)
  }

  // The verdict is stated by the students' obligations, so that it doesn't rest on the rows.
  claim (result.verdict is :overdue) == any _, student in load.students {
    has_overdue(district, owed(repeats.leave_out(student.history)), load.today)
  }

  claim if result.verdict is not :overdue {
    (result.verdict is :unsure)
      == (not load.doubts.is_empty() or any _, student in load.students {
        has_undated(district, owed(repeats.leave_out(student.history)))
      })
  }

  conclude(all_rows(district, load, soon_days), not load.doubts.is_empty())
}

pub data PageFindings { rows: List<Row>, verdict: Verdict, has_look_alike: Bool }

// One student's page. Any listed message makes it unsure, since what wasn't read may be theirs, and
// so does a student who looks like them.
pub fn assess_page(
  district: District,
  load: Caseload,
  student: Student,
  soon_days: Int,
) -> PageFindings {
  // It has the student's own rows and no others, most urgent first.
  claim is_permutation(result.rows, page_rows(district, student, load.today, soon_days))
  claim every row in result.rows { row.student == student.name.shown }
  claim every at in 1..result.rows.size {
    may_precede(result.rows[at - 1].finding, result.rows[at].finding)
  }

  // It has every row that the whole report gives the student.
  claim every row in rows_for(district, student, load.today, soon_days) { result.rows.has(row) }

  // No other student's deadlines come into the verdict.
  spec unmet = owed(repeats.leave_out(student.history))
  claim (result.verdict is :overdue) == has_overdue(district, unmet, load.today)
  claim if result.verdict is not :overdue {
    (result.verdict is :unsure)
      == (not load.doubts.is_empty()
        or load.has_look_alike(student)
        or has_undated(district, unmet))
  }

  // It's never an all-clear while any other student looks like this one.
  claim every _, other in load.students {
    if other != student and student.name.likeness().looks_like(other.name.likeness()) {
      result.verdict is not :clear
    }
  }

  claim result.has_look_alike == load.has_look_alike(student)

  has_look_alike = load.has_look_alike(student)
  may_lack_mail = not load.doubts.is_empty() or has_look_alike
  Findings { rows, verdict } =
    conclude(page_rows(district, student, load.today, soon_days), may_lack_mail)
  PageFindings { rows, verdict, has_look_alike }
}

fn conclude(take unsorted: List<Row>, may_lack_mail: Bool) -> Findings {
  rows = most_urgent_first(unsorted)
  if rows.any(row => row.finding is :dated(_, :overdue(_))) {
    return Findings { rows, verdict: :overdue }
  }

  needs_a_look = may_lack_mail or rows.any(row => row.finding is :undated(_))
  Findings { rows, verdict: if needs_a_look { :unsure } else { :clear } }
}

pub spec fn has_overdue(district: District, unmet: [Duty], today: Int) -> Bool {
  any duty in unmet { district.deadline(duty) is some(due) and due < today }
}

pub spec fn has_undated(district: District, unmet: [Duty]) -> Bool {
  any duty in unmet { district.deadline(duty) is none }
}

fn all_rows(district: District, load: Caseload, soon_days: Int) -> List<Row> {
  claim every _, student in load.students {
    every row in rows_for(district, student, load.today, soon_days) { result.has(row) }
  }

  claim every row in result {
    any _, student in load.students { rows_for(district, student, load.today, soon_days).has(row) }
  }

  claim result.any(row => row.finding is :undated(_)) == any _, student in load.students {
    has_undated(district, owed(repeats.leave_out(student.history)))
  }

  var rows = List<Row>()
  for _, student in load.students { rows += rows_for(district, student, load.today, soon_days) }
  rows
}

// A student's rows in the whole report. An undated obligation gets a row of its own, since it may
// be earlier than the dated one.
pub fn rows_for(district: District, student: Student, today: Day, soon_days: Int) -> List<Row> {
  spec news = repeats.leave_out(student.history)

  // Each row is true.
  claim every row in result {
    row.student == student.name.shown and match row.finding {
      :dated(next, status) => district.next_obligation(owed(news)) == next
        and status == timeline.status(district.calendar, next.due, today, soon_days)
      :undated(duty) => owed(news).has(duty) and district.deadline(duty) is none
      :nothing_due(_) => every cause in news { not is_unmet(cause, news) }
    }
  }

  // None is left out.
  claim not result.is_empty()
  claim result.any(row => row.finding is :dated(_, _))
    == (district.next_obligation(owed(news)) is not none)
  claim every duty in owed(news) {
    if district.deadline(duty) is none { has_undated_row(result, duty) }
  }

  claim result.any(row => row.finding is :dated(_, :overdue(_)))
    == has_overdue(district, owed(news), today)
  claim result.any(row => row.finding is :undated(_)) == has_undated(district, owed(news))

  make_rows(district, student, today, soon_days, :next_deadline)
}

// On a page each obligation gets a row, so that an old miss doesn't hide what can still be done on
// time.
fn page_rows(district: District, student: Student, today: Day, soon_days: Int) -> List<Row> {
  spec news = repeats.leave_out(student.history)

  // Each row is true, and comes from this student's own mail.
  claim every row in result {
    row.student == student.name.shown and match row.finding {
      :dated(one, status) => owed(news).has(one.duty)
        and district.deadline(one.duty) == one.due
        and status == timeline.status(district.calendar, one.due, today, soon_days)
      :undated(duty) => owed(news).has(duty) and district.deadline(duty) is none
      :nothing_due(latest) => news.has(latest) and every cause in news { not is_unmet(cause, news) }
    }
  }

  // None is left out.
  claim every duty in owed(news) {
    match district.deadline(duty) {
      some(due) => has_dated_row(result, duty, due)
      none => has_undated_row(result, duty)
    }
  }

  claim every row in rows_for(district, student, today, soon_days) { result.has(row) }

  make_rows(district, student, today, soon_days, :every_deadline)
}

// Which of a student's dated obligations get rows.
type Extent = next_deadline | every_deadline

fn make_rows(
  district: District,
  student: Student,
  today: Day,
  soon_days: Int,
  extent: Extent,
) -> List<Row> {
  history = repeats.leave_out(student.history)
  unmet = owed(history)
  if unmet.is_empty() { return [nothing_due_row(student.name.shown, history)] }

  dated: List<Obligation> = match extent {
    :next_deadline => if district.next_obligation(unmet) is some(next) { [next] } else { [] }
    :every_deadline => district.dated(unmet)
  }

  undated_rows(student.name.shown, district.undated(unmet)) + dated.map(obligation => {
    status = timeline.status(district.calendar, obligation.due, today, soon_days)
    Row { student: student.name.shown, finding: :dated(obligation, status) }
  })
}

fn nothing_due_row(student: Str, history: [Event]) -> Row {
  latest = history.max_by(event => (event.sent, Int(event.kind)))
    else panic("a student is only added with an event, and its first report is no repeat")
  Row { student, finding: :nothing_due(latest) }
}

// What was reported twice gets one row.
fn undated_rows(student: Str, take undated: List<Duty>) -> List<Row> {
  claim every row in result {
    row.student == student and row.finding is :undated(duty) and (old undated).has(duty)
  }

  claim every duty in old undated { has_undated_row(result, duty) }

  undated.sort_by(duty => (duty.start, duty.tie_breaker()))
  undated.dedup_by(duty => duty.row_key())
  undated.map(duty => Row { student, finding: :undated(duty) })
}

spec fn has_undated_row(rows: [Row], duty: Duty) -> Bool {
  any row in rows { row.finding is :undated(shown) and share_a_row(shown, duty) }
}

spec fn has_dated_row(rows: [Row], duty: Duty, due: Int) -> Bool {
  any row in rows {
    row.finding is :dated(shown, _) and shown.due == due and share_a_row(shown.duty, duty)
  }
}

fn most_urgent_first(take rows: List<Row>) -> List<Row> {
  claim is_permutation(result, old rows)
  claim every at in 1..result.size { may_precede(result[at - 1].finding, result[at].finding) }

  rows.sort_by(row => unicode.name_key(row.student))
  rows.sort_by(row => urgency(row.finding))
  rows
}

// What's overdue comes first, then what has no date, what's to come, and nothing due.
spec fn may_precede(above: Finding, below: Finding) -> Bool {
  match (above, below) {
    (:dated(a, :overdue(_)), :dated(b, :overdue(_))) => a.due <= b.due
    (:dated(_, :overdue(_)), _) => true
    (_, :dated(_, :overdue(_))) => false
    (:dated(a, _), :dated(b, _)) => a.due <= b.due
    (:undated(_), _) | (_, :nothing_due(_)) => true
    else => false
  }
}

fn urgency(finding: Finding) -> (Int, Int) {
  match finding {
    :dated(obligation, :overdue(_)) => (0, obligation.due)
    :undated(_) => (1, 0)
    :dated(obligation, _) => (2, obligation.due)
    :nothing_due(_) => (3, 0)
  }
}
