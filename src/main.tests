// Runs the real main on a simulated machine. The tests here are about the command's input and
// output, and those in end_to_end/ use the same helpers for each group of rules.
import server/scenarios { CommandResult, run_command, start_command, write_file }
import ./model { Outcome }
import ./sample_mail { email, mbox_file }

const example_mail: [u8] = embed "../examples/notices.mbox"
const example_calendar: [u8] = embed "../examples/calendar.txt"
const example_report: [u8] = embed "../examples/report.txt"

pub fn with_tool(scene: fn()) {
  files: List<(Str, [u8])> = [("mail", example_mail), ("year", example_calendar)]
  scenarios.run(main, autostart: false, files: files, scene)
}

pub fn write_mail(messages: [Text]) { write_file("mail", mbox_file(messages)) }

// Runs the tool on the files `mail` and `year`. With no `today`, it goes by the clock.
pub fn check(options: Str = "", today: Str? = "2027-01-07") -> CommandResult {
  as_of = today.map(date => "--today {date}") else ""
  run_command("mail --calendar year {as_of} {options}")
}

// The whole report on these messages.
pub fn outcome_of(messages: [Text]) -> Outcome {
  write_mail(messages)
  result = check()
  model.outcome(result.stdout, result.exit_code)
}

// A report with the heading that `check()` gives.
pub fn printed(exit_code: u8, below_heading: Str) -> CommandResult {
  heading = example_report.utf8_lossy().lines()[..3].join("\n")
  CommandResult { exit_code, stdout: "{heading}\n\n{below_heading}\n" }
}

pub fn refusal(message: Str) -> CommandResult {
  CommandResult { exit_code: 2, stderr: "iep-timeline: {message}\n" }
}

// How the row for `maya_consents` starts.
pub const maya_is_overdue = "Maya Chen  OVERDUE by 9 school days  2026-12-11  evaluation"

test "the example" with scenarios {
  with_tool(() => {
    expect check() == CommandResult { exit_code: 1, stdout: example_report.utf8_lossy() }
  })
}

test "an earlier date leaves out later mail, and says so" with scenarios {
  with_tool(() => {
    result = check("--evaluation-days 20 --soon-days 4", today: "2026-11-02")
    expect result.exit_code == 0
    expect result.stdout.lines().map(line => line.words().list().join(" ")) == [
      "IEP deadlines as of 2026-11-02",
      "Evaluations are due 20 school days after consent, and notices 10 school days before a meeting.",
      "Eligibility decisions are due 15 school days after evaluation, and IEPs 20 school days after eligibility.",
      "Left out: 3 messages with a later date.",
      "",
      "Student Status Due Obligation Reported by",
      "Maya Chen DUE TODAY 2026-11-02 evaluation, for consent of 2026-10-05 li@home.example",
      "Ben Okafor SOON, in 4 school days 2026-11-06 evaluation, for consent of 2026-10-09 office@school.example",
      "Ana Ruiz in 5 school days 2026-11-09 evaluation, for consent of 2026-10-12 office@school.example",
    ]
  })
}

test "a withdrawal that's mailed after the report's day is left out, whatever its own date"
    with scenarios {
  with_tool(() => {
    write_mail([
      email("5 Oct 2026", "Student: Maya Chen\nConsent signed: 10/5/2026"),
      email(
        "12 Oct 2026",
        """
          Student: Ana Ruiz
          Consent signed: 10/12/2026

          Student: Ben Okafor
          Meeting: 11/12/2026
          """,
      ),
      email("9 Nov 2026", "Student: Maya Chen\nConsent withdrawn: 10/30/2026"),
    ])
    stdout = """
      IEP deadlines as of 2026-11-02
      Evaluations are due 20 school days after consent, and notices 3 school days before a meeting.
      Eligibility decisions are due 15 school days after evaluation, and IEPs 20 school days after eligibility.
      Left out: 1 message with a later date.

      Student     Status                  Due         Obligation                             Reported by
      Maya Chen   DUE TODAY               2026-11-02  evaluation, for consent of 2026-10-05  office@school.example
      Ben Okafor  SOON, in 4 school days  2026-11-06  notice of meeting on 2026-11-12        office@school.example
      Ana Ruiz    in 5 school days        2026-11-09  evaluation, for consent of 2026-10-12  office@school.example

      """
    expect check("--evaluation-days 20 --notice-days 3 --soon-days 4", today: "2026-11-02")
      == CommandResult { exit_code: 0, stdout }
  })
}

// The simulated clock starts at 09:00 UTC on March 1.
test "today goes by this computer's time zone" with scenarios {
  (setting, today) = each(("TZ=AAA6", "2027-03-01"), ("TZ=AAA10", "2027-02-28"))
  files: List<(Str, [u8])> = [("mail", example_mail), ("year", example_calendar)]
  scenarios.run(main, autostart: false, settings: [setting], files: files, () => {
    expect check(today: none).stdout.starts_with("IEP deadlines as of {today}\n")
  })
}

test "an empty mailbox" with scenarios {
  with_tool(() => {
    write_file("mail", "")
    result = check(today: "2026-10-06")
    expect result.exit_code == 0 and result.stdout.ends_with("No students were found.\n")
  })
}

test "there's no report from bad input" with scenarios {
  with_tool(() => {
    expect check(today: "2027-09-01") == refusal("year: it doesn't cover 2027-09-01")
    for option in ["--notice-days", "--eligibility-days", "--iep-days"] {
      expect check("{option} 0").exit_code == 2
    }

    expect run_command("x --calendar year --today 2027-01-07")
      == refusal("x: no such file or folder")
    expect run_command("mail --calendar x") == refusal("x: no such file or folder")

    write_file("mail", "Hello\n")
    result = check()
    expect result.exit_code == 2 and result.stderr.contains("mail: the file isn't an mbox")

    write_file("year", "2027-01-18")
    expect check(today: none)
      == refusal("year: it needs a line such as `covers 2026-08-24 to 2027-06-11`")

    write_file("year", "2027-01-02 to 2027-01-01")
    expect check(today: none) == refusal("year: line 1: the last date is before the first")
  })
}

test "a report that nobody received is an error" with scenarios {
  with_tool(() => {
    process = start_command("mail --calendar year --today 2027-01-07")
    process.close_output()
    expect process.wait_for_exit(1m) == 2
  })
}
