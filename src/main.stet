// iep-timeline MAILBOX --calendar FILE
//
// Reads the calendar and the mailbox, and prints each student's next obligation, or all of one
// student's.
import cli
import io
import system
import time
import zone { Zone }
import extra/mbox
import ./calendar { Calendar, Day, SchoolDays }
import ./calendar_file
import ./caseload { Caseload }
import ./dates
import ./findings { Verdict }
import ./layout { Report }
import ./page
import ./report
import ./timeline { District }
import ./typed_line { Details }

// Reports each student's next special-education deadline, from a mailbox of consents and notices.
data Options {
  mailbox: cli.File,                  // the exported mail, in mbox format
  calendar: cli.File,                 // the district's breaks and closures
  today: time.Date?,                  // report as of this date, such as 2027-01-07
  evaluation_days: SchoolDays = 45,   // school days from a consent to its evaluation
  eligibility_days: SchoolDays = 15,  // school days from an evaluation to its decision
  iep_days: SchoolDays = 20,          // school days from eligibility to its IEP
  notice_days: SchoolDays = 10,       // school days from a notice to its meeting
  soon_days: SchoolDays = 10,         // mark what's due within this many school days
  detail: List<Text>,                 // a harmless label on your own forms
  student: Text?,                     // print only this student, with every deadline
}

Options is cli.Cli {
  mailbox as "MAILBOX",
  today as "--today DATE",
  detail as "--detail LABEL",
  student as "--student NAME"
}

// Why there's no report.
type Failure { message: Text }

fn read_calendar(file: cli.File) -> Calendar {
  text = io.read_text(file.path()) catch e { fail Failure { message: e.unquoted() } }
  calendar_file.parse(text) catch e { fail Failure { message: "{file.text()}: {e.message()}" } }
}

// Only one message is in memory at a time, since scans make a mailbox large.
fn read_mailbox(
  path: Path,
  today: Day,
  real_today: Day,
  local: Zone,
  details: Details,
) -> Caseload {
  claim if succeeds { result.today == today }

  var load = Caseload.new(today, real_today, local, details)
  var input = io.reader(path)
  var messages = mbox.Reader.new()
  messages.max_message_bytes = system.no_limit
  while messages.next(() => input.next()) is some(message) { load.add(message) }
  load
}

fn write_report(district: District, load: Caseload, soon_days: Int, name: Text?) -> Report {
  // It's a page exactly when one was asked for, and then for the student who was found.
  claim if succeeds {
    match name {
      some(typed) =>
        load.find(typed) is some(child) and result == page.write(district, load, child, soon_days)
      none => result == report.write(district, load, soon_days)
    }
  }

  typed = name else return report.write(district, load, soon_days)
  child = load.find(typed) else fail Failure { message: page.no_such_student(load, typed) }
  page.write(district, load, child, soon_days)
}

fn run(options: Options) -> Verdict {
  // The report goes by the user's own numbers, and what's printed and returned is that report.
  claim before write_report(district, load, soon_days, name) {
    district.evaluation_days == options.evaluation_days
      and district.eligibility_days == options.eligibility_days
      and district.iep_days == options.iep_days
      and district.notice_days == options.notice_days
      and soon_days == options.soon_days
      and name == options.student
      and (last read_calendar returned year and district.calendar == year)
      and district.calendar.covered.has(load.today)
      and if options.today is some(date) { load.today == date.day_number() }
  }

  claim if succeeds {
    last write_report returned written
      and result == written.verdict
      and io.printed() == written.text.bytes
  }

  details = Details(options.detail) catch e {
    fail Failure { message: "--detail \"{e.label}\": {e.reason}" }
  }

  local = zone.local(system.time_zone()) catch e { fail Failure { message: "{e}" } }
  real_today = local.to_local(Clock.now()).date.day_number()
  today = options.today?.day_number() else real_today
  year = read_calendar(options.calendar)
  if not year.covered.has(today) {
    fail Failure { message: "{options.calendar.text()}: it doesn't cover {dates.show(today)}" }
  }

  load = read_mailbox(options.mailbox.path(), today, real_today, local, details) catch e {
    fail Failure {
      message: match e {
        io.Error(reason) => reason.unquoted()
        else => "{options.mailbox.text()}: {e}"
      },
    }
  }

  district = District {
    calendar: year,
    evaluation_days: options.evaluation_days,
    eligibility_days: options.eligibility_days,
    iep_days: options.iep_days,
    notice_days: options.notice_days,
  }

  written = write_report(district, load, options.soon_days, options.student)
  io.write_stdout(written.text) catch e {
    fail Failure { message: "the report is incomplete: {e.text()}" }
  }

  written.verdict
}

fn main() -> u8 {
  claim every run(_) returned verdict {
    (result == 0) == (verdict is :clear)
      and (result == 1) == (verdict is :overdue)
      and (result == 3) == (verdict is :unsure)
  }

  claim if run failed _ { result == 2 }

  options = cli.read<Options>("iep-timeline") catch e { return cli.report(e) }
  verdict = run(options) catch failure {
    return io.report(2, "iep-timeline: {system.unquoted_line(failure.message)}")
  }

  match verdict {
    :clear => 0
    :overdue => 1
    :unsure => 3
  }
}
