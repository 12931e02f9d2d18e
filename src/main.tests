// These tests run the real main on a simulated machine.
import server/scenarios { CommandResult, run_command, start_command, write_file }
import ./events { Kind }
import ./model { Outcome, Plan }
import ./notebook
import ./sample_mail { email, html, maya_consents, mbox_file, typed_form, utf8 }

const example_mail: [u8] = embed "../examples/notices.mbox"
const example_calendar: [u8] = embed "../examples/calendar.txt"
const example_report: [u8] = embed "../examples/report.txt"

fn with_tool(scene: fn()) {
  files: List<(Str, [u8])> = [("mail", example_mail), ("year", example_calendar)]
  scenarios.run(main, autostart: false, files: files, scene)
}

fn write_mail(messages: [Text]) { write_file("mail", mbox_file(messages)) }

// Runs the tool on the files `mail` and `year`. With no `today`, it goes by the clock.
fn check(options: Str = "", today: Str? = "2027-01-07") -> CommandResult {
  as_of = today.map(date => "--today {date}") else ""
  run_command("mail --calendar year {as_of} {options}")
}

// The whole report on these messages.
fn outcome_of(messages: [Text]) -> Outcome {
  write_mail(messages)
  result = check()
  model.outcome(result.stdout, result.exit_code)
}

// A report with the heading that `check()` gives.
fn printed(exit_code: u8, below_heading: Str) -> CommandResult {
  heading = example_report.utf8_lossy().lines()[..3].join("\n")
  CommandResult { exit_code, stdout: "{heading}\n\n{below_heading}\n" }
}

fn refusal(message: Str) -> CommandResult {
  CommandResult { exit_code: 2, stderr: "iep-timeline: {message}\n" }
}

test "the example" with scenarios {
  with_tool(() => {
    expect check() == CommandResult { exit_code: 1, stdout: example_report.utf8_lossy() }
  })
}

test "an earlier date leaves out later mail, and says so" with scenarios {
  with_tool(() => {
    result = check("--evaluation-days 20 --soon-days 4", today: "2026-11-02")
    expect result.exit_code == 0
    expect result.stdout.lines().map(line => line.words().list().join(" ")) == [
      "IEP deadlines as of 2026-11-02",
      "Evaluations are due 20 school days after consent, and notices 10 school days before a meeting.",
      "Eligibility decisions are due 15 school days after evaluation, and IEPs 20 school days after eligibility.",
      "Left out: 3 messages with a later date.",
      "",
      "Student Status Due Obligation Reported by",
      "Maya Chen DUE TODAY 2026-11-02 evaluation, for consent of 2026-10-05 li@home.example",
      "Ben Okafor SOON, in 4 school days 2026-11-06 evaluation, for consent of 2026-10-09 office@school.example",
      "Ana Ruiz in 5 school days 2026-11-09 evaluation, for consent of 2026-10-12 office@school.example",
    ]
  })
}

test "a deadline that can't be counted is never an all-clear" with scenarios {
  with_tool(() => {
    line = each("Consent signed: 5/4/26", "Meeting: 9/1/27")
    write_mail([email("5 Oct 2026", "Student: Al\n{line}")])
    result = check(today: "2026-10-06")
    expect result.exit_code == 3
    expect result.stdout.contains("Al       NO DATE")
    expect result.stdout.contains("covers 2026-08-24 to 2027-06-11")
  })
}

test "nor is a message that can't be read, and its text can't steer the terminal" with scenarios {
  with_tool(() => {
    body = "Student: \u{1b}[2J\nMeeting: 1/20/27\nNotice sent: \u{1b}"
    write_mail([email("5 Oct 2026", body, subject: "=?utf-8?Q?a=0A=1B[2J?=")])
    result = check(today: "2026-10-06")
    expect result.exit_code == 3 and not result.stdout.has('\u{1b}')
    expect result.stdout.contains("Message 1, \"a\u{fffd}\u{fffd}[2J\", from office@school.example")
  })
}

const maya_is_overdue = "Maya Chen  OVERDUE by 9 school days  2026-12-11  evaluation"

test "another child's evaluation doesn't meet Maya's" with scenarios {
  with_tool(() => {
    start = each(
      "Student: Maya Chen\nMeeting: 3/1/2027\n\nChild: Ben Okafor\n",
      "Student: Maya Chen\nMeeting: 3/1/2027\n\nStudnet: Ben Okafor\n",
      "Student: Maya Chen\nMeeting: 3/1/2027\n\n> Student: Ben Okafor\n",
      "<p>Student: Maya Chen<p>Meeting: 3/1/2027<blockquote>Student: Ben Okafor</blockquote>",
    )
    header = if start.starts_with("<") { html } else { "" }
    write_mail([
      email("5 Oct 2026", maya_consents),
      email("9 Nov 2026", "{start}Evaluation completed: 11/9/2026", header: header),
    ])
    result = check()
    expect result.exit_code == 1 and result.stdout.contains(maya_is_overdue)
    expect result.stdout.contains("\"Evaluation completed: 11/9/2026\" wasn't counted")
  })
}

test "a mistyped line beside one that counts is never an all-clear" with scenarios {
  with_tool(() => {
    body = "Student: Maya Chen\nMeeting: 3/1/2027\nConsent received: 10/5"
    write_mail([email("9 Nov 2026", body)])
    result = check()
    expect result.exit_code == 3 and result.stdout.contains("notice of meeting on 2027-03-01")
    expect result.stdout.contains("\"Consent received: 10/5\" wasn't counted")
  })
}

const maya_withdraws = "Student: Maya Chen\nConsent withdrawn: 10/5/2026"

test "mailing an old form again changes nothing" with scenarios {
  with_tool(() => {
    (first, second, exit_code) = each(
      (maya_consents, maya_withdraws, 0),
      ("{maya_consents}\nEligibility meeting: 12/15/2026", maya_withdraws, 0),
      (maya_withdraws, maya_consents, 1),
      ("Student: Maya Chen\nEvaluation completed: 10/5/2026", maya_consents, 1),
    )
    messages: List<Text> = [email("5 Oct 2026", first), email("5 Oct 2026", second, time: "15:00")]
    write_mail(messages)
    before = check()
    expect before.exit_code == exit_code

    write_mail(messages + [email("8 Oct 2026", first)])
    expect check() == before
  })
}

test "the rows are overdue, NO DATE, upcoming and nothing due, by date and then by name"
    with scenarios {
  with_tool(() => {
    write_mail([
      email(
        "9 Nov 2026",
        """
          Student: Al
          Evaluation completed: 11/9/2026
          Found not eligible: 11/9/2026
          Student: Abe
          IEP completed: 11/9/2026
          Student: Bo
          Meeting: 3/1/2027
          Student: Di
          Meeting: 12/15/2026
          Student: cy
          Meeting: 12/15/2026
          Student: Ed
          Meeting: 11/20/2026
          Eligibility meeting: 9/1/2027
          Consent signed: 5/4/2026
          Student: Flo
          Meeting: 1/13/2027
          Student: Ed
          Eligibility meeting: 9/1/2027
          """,
      ),
    ])
    result = check("--notice-days 3")
    expect result.exit_code == 1 and result.stdout.contains("notices 3 school days before")
    expect model.table_rows(result.stdout) == [
      "Ed OVERDUE by 24 school days 2026-11-17 notice of meeting on 2026-11-20 office@school.example",
      "cy OVERDUE by 10 school days 2026-12-10 notice of meeting on 2026-12-15 office@school.example",
      "Di OVERDUE by 10 school days 2026-12-10 notice of meeting on 2026-12-15 office@school.example",
      "Ed NO DATE evaluation, for consent of 2026-05-04 office@school.example",
      "Ed NO DATE notice of eligibility meeting on 2027-09-01 office@school.example",
      "Flo SOON, in 1 school day 2027-01-08 notice of meeting on 2027-01-13 office@school.example",
      "Bo in 32 school days 2027-02-24 notice of meeting on 2027-03-01 office@school.example",
      "Abe after the calendar ends 2027-11-09 annual review, for IEP of 2026-11-09 office@school.example",
      "Al nothing due (last heard: found not eligible) office@school.example",
    ]
  })
}

// Writes the case's files, and returns the options to run it with.
fn set_up(plan: Plan, case: model.Case) -> Text {
  write_file("year", case.calendar)
  write_mail(case.messages)
  var options = "--soon-days {plan.soon_days}"
  options += " --evaluation-days {plan.evaluation_days} --notice-days {plan.notice_days}"
  options + " --eligibility-days {plan.eligibility_days} --iep-days {plan.iep_days}"
}

test "the whole command matches the model" (plan: Plan) with scenarios {
  case = plan.case()
  with_tool(() => {
    result = check(set_up(plan, case), notebook.iso(case.today))
    expect model.outcome(result.stdout, result.exit_code) == case.expected
  })
}

test "a page matches the model, has the whole report's rows, and names nobody else" (plan: Plan)
    with scenarios {
  case = plan.case(:al)
  with_tool(() => {
    options = set_up(plan, case)
    today = notebook.iso(case.today)
    page = check("{options} --student AL", today)
    expect model.page_outcome(page.stdout, page.stderr, page.exit_code) == case.expected
    expect page.stdout.split_in(ascii_set(" \n\",")).all(word => word is not "bo" | "cy")
    for row in model.table_rows(check(options, today).stdout) {
      expect model.table_rows(page.stdout).has(row.trim_suffix(" a@b.example"))
        == row.starts_with("al ")
    }
  })
}

test "a consent that's signed again on the day of its withdrawal is still owed" with scenarios {
  with_tool(() => {
    write_mail([
      email("5 Oct 2026", maya_consents, time: "09:00"),
      email("5 Oct 2026", maya_withdraws, time: "10:00"),
      email("5 Oct 2026", maya_consents, time: "23:30"),
    ])
    expect check().stdout.contains(maya_is_overdue)
  })
}

test "a meeting that's moved to another hour still needs its notice" with scenarios {
  with_tool(() => {
    label = each("Meeting", "Eligibility meeting")
    moved = "Student: Maya Chen\nMeeting canceled: 1/12/2027\n{label}: 1/12/2027 at 3 PM"
    write_mail([
      email("5 Oct 2026", "Student: Maya Chen\n{label}: 1/12/2027 at 9 AM"),
      email("9 Nov 2026", moved),
    ])
    result = check()
    expect result.exit_code == 1 and result.stdout.contains("OVERDUE by 7 school days  2026-12-15")
    expect not result.stdout.contains("by hand")
  })
}

test "a withdrawal counts though a mail program curled the apostrophe in its name" with scenarios {
  with_tool(() => {
    write_mail([
      email("5 Oct 2026", "Student: Maya O'Neil\nConsent signed: 10/5/2026"),
      email("9 Nov 2026", "Student: Maya O’Neil\nConsent withdrawn: 11/9/2026"),
    ])
    result = check()
    expect result.exit_code == 0
    expect model.table_rows(result.stdout)
      == ["Maya O'Neil nothing due (last heard: consent withdrawn) office@school.example"]
  })
}

test "ending one evaluation doesn't hide another" with scenarios {
  with_tool(() => {
    ending = each("Evaluation completed", "Consent withdrawn")
    expect outcome_of([
      email(
        "5 Oct 2026",
        typed_form("Maya Chen", "Psychoeducational", "Consent signed: 10/5/2026"),
      ),
      email(
        "12 Oct 2026",
        "Student: Maya Chen\nConsent signed: 10/12/2026\nEvaluation type: Speech",
      ),
      email("9 Nov 2026", typed_form("Maya Chen", "speech", "{ending}: 11/9/2026")),
    ])
      == Outcome {
        rows: [
          "Maya Chen OVERDUE by 9 school days 2026-12-11 evaluation (Psychoeducational), for consent of 2026-10-05 office@school.example",
        ],
        listed: 0,
        exit_code: 1,
      }
  })
}

fn typed_forms(students: [Str], evaluation_type: Str, line: Str) -> Text {
  students.map(student => typed_form(student, evaluation_type, line)).join("")
}

test "an eligibility meeting keeps its notice until each type is withdrawn" with scenarios {
  with_tool(() => {
    both: List<Str> = ["Maya Chen", "Ben Okafor"]
    meeting = "Eligibility meeting: 1/26/2027"
    expect outcome_of([
      email("2 Nov 2026", typed_forms(both, "Speech", "Consent signed: 11/2/2026")),
      email("9 Nov 2026", typed_forms(both, "OT", "Consent signed: 11/9/2026")),
      email("16 Nov 2026", "Student: Maya Chen\n{meeting}\nStudent: Ben Okafor\n{meeting}"),
      email("1 Dec 2026", typed_forms(both, "OT", "Consent withdrawn: 12/1/2026")),
      email("8 Dec 2026", typed_form("Ben Okafor", "Speech", "Consent withdrawn: 12/8/2026")),
    ])
      == Outcome {
        rows: [
          "Maya Chen SOON, in 2 school days 2027-01-11 notice of eligibility meeting on 2027-01-26 office@school.example",
          "Ben Okafor nothing due (last heard: consent withdrawn) office@school.example",
        ],
        listed: 0,
        exit_code: 0,
      }
  })
}

test "a consent of another type is no copy, and a form with no type goes with any" with scenarios {
  with_tool(() => {
    three: List<Str> = ["Maya Chen", "Ben Okafor", "Ana Ruiz"]
    signed = "Consent signed: 10/12/2026"
    done = "Evaluation completed: 11/9/2026"
    expect outcome_of([
      email("13 Oct 2026", typed_forms(three, "Speech", signed) + "Student: Sam Patel\n{signed}"),
      email("14 Oct 2026", typed_forms(three, "OT", signed)),
      email(
        "9 Nov 2026",
        typed_forms(["Maya Chen", "Sam Patel"], "Speech", done) + "Student: Ben Okafor\n{done}",
      ),
    ])
      == Outcome {
        rows: [
          "Ben Okafor OVERDUE by 14 school days 2026-12-04 eligibility decision, counted from 2026-11-09 office@school.example",
          "Sam Patel OVERDUE by 14 school days 2026-12-04 eligibility decision (Speech), counted from 2026-11-09 office@school.example",
          "Ana Ruiz OVERDUE by 4 school days 2026-12-18 evaluation (OT), for consent of 2026-10-12 office@school.example",
          "Maya Chen OVERDUE by 4 school days 2026-12-18 evaluation (OT), for consent of 2026-10-12 office@school.example",
        ],
        listed: 0,
        exit_code: 1,
      }
  })
}

test "each type gets one NO DATE row, and none can steer the terminal" with scenarios {
  with_tool(() => {
    types: List<Str> = ["Speech", "motor\u{1b}", "", "SPEECH"]
    forms = types.map(name => typed_form("Al", name, "Consent signed: 5/4/2026"))
    expect outcome_of([email("5 Oct 2026", forms.join(""))]).rows == [
      "Al NO DATE evaluation, for consent of 2026-05-04 office@school.example",
      "Al NO DATE evaluation (motor\u{fffd}), for consent of 2026-05-04 office@school.example",
      "Al NO DATE evaluation (Speech), for consent of 2026-05-04 office@school.example",
    ]
  })
}

test "part of an evaluation doesn't pass for all of it" with scenarios {
  with_tool(() => {
    ben_consents = "Student: Ben Okafor\nConsent signed: 10/5/2026"
    write_mail([
      email("5 Oct 2026", "{maya_consents} (scan attached)\n\n{ben_consents}"),
      email("9 Nov 2026", "Student: Maya Chen\nEvaluation completed: 11/9/2026 (speech only)"),
      email("10 Nov 2026", "Student: Ben Okafor\nConsent withdrawn: 11/9/2026 (by phone)"),
    ])
    result = check()
    expect result.exit_code == 1
    expect model.table_rows(result.stdout) == [
      "Maya Chen OVERDUE by 9 school days 2026-12-11 evaluation, for consent of 2026-10-05 office@school.example",
      "Ben Okafor nothing due (last heard: consent withdrawn) office@school.example",
    ]
    expect result.stdout.lines().last_items(5) == [
      "Check these messages by hand:",
      `  Message 2, "Update", from office@school.example on 2026-11-09`,
      `    "Evaluation completed: 11/9/2026 (speech only)" wasn't counted: its remark may change its meaning`,
      `  Message 3, "Update", from office@school.example on 2026-11-10`,
      `    "Consent withdrawn: 11/9/2026 (by phone)" was counted, but its remark may change its meaning`,
    ]
  })
}

test "a name that's printed last name first is the same student's" with scenarios {
  with_tool(() => {
    signed = "Consent signed: 10/5/2026"
    anas = ["7", "8"].map(id => "Student: Ruiz, Ana\nStudent ID: {id}\n{signed}").join("\n\n")
    withdrawal = "Student: CHEN,MAYA\nConsent withdrawn: 11/9/2026"
    completion = "Student: Ana Ruiz\nStudent ID: 7\nEvaluation completed: 11/9/2026"
    expect outcome_of([
      email("5 Oct 2026", "{maya_consents}\n\n{anas}"),
      email("9 Nov 2026", "{withdrawal}\n\n{completion}"),
    ])
      == Outcome {
        rows: [
          "Ruiz, Ana (7) OVERDUE by 14 school days 2026-12-04 eligibility decision, counted from 2026-11-09 office@school.example",
          "Ruiz, Ana (8) OVERDUE by 9 school days 2026-12-11 evaluation, for consent of 2026-10-05 office@school.example",
          "Maya Chen nothing due (last heard: consent withdrawn) office@school.example",
        ],
        listed: 0,
        exit_code: 1,
      }
  })
}

test "a withdrawn family isn't chased over a Meeting whose type is Eligibility" with scenarios {
  with_tool(() => {
    meetings = """
      Student: Maya Chen
      Meeting: 1/12/2027
      Meeting type: Eligibility

      Student: Ben Okafor
      Meeting: 1/12/2027
      Meeting type: Annual review and eligibility

      Student: Ana Ruiz
      Meeting type: ELIGIBILITY MEETING
      Meeting: 1/26/2027
      """
    withdrawn = "Consent withdrawn: 11/9/2026"
    expect outcome_of([
      email("5 Oct 2026", "{maya_consents}\n\nStudent: Ben Okafor\nConsent signed: 10/5/2026"),
      email("6 Oct 2026", meetings),
      email("9 Nov 2026", "Student: Maya Chen\n{withdrawn}\n\nStudent: Ben Okafor\n{withdrawn}"),
    ])
      == Outcome {
        rows: [
          "Ben Okafor OVERDUE by 7 school days 2026-12-15 notice of meeting on 2027-01-12 office@school.example",
          "Ana Ruiz SOON, in 2 school days 2027-01-11 notice of eligibility meeting on 2027-01-26 office@school.example",
          "Maya Chen nothing due (last heard: consent withdrawn) office@school.example",
        ],
        listed: 0,
        exit_code: 1,
      }
  })
}

test "each child is followed from evaluation to annual review" with scenarios {
  with_tool(() => {
    write_mail([
      email(
        "14 Sep 2026",
        """
          Student: Maya Chen
          Consent signed: 9/14/2026
          Student: Ben Okafor
          Consent signed: 9/14/2026
          Student: Ana Ruiz
          Consent signed: 9/14/2026
          Student: Sam Patel
          Consent signed: 9/14/2026
          Student: Lee Wong
          Consent signed: 9/14/2026
          """,
      ),
      email(
        "9 Nov 2026",
        """
          Student: Maya Chen
          Evaluation completed: 11/9/2026
          Student: Ben Okafor
          Evaluation completed: 11/9/2026
          Student: Ana Ruiz
          Evaluation completed: 11/9/2026
          Student: Sam Patel
          Evaluation completed: 11/9/2026
          Student: Lee Wong
          Evaluation completed: 11/9/2026
          """,
      ),
      email(
        "1 Dec 2026",
        """
          Student: Ben Okafor
          Found eligible: 12/1/2026
          Student: Sam Patel
          Found eligible: 12/1/2026
          Student: Ana Ruiz
          Found not eligible: 12/1/2026
          """,
      ),
      email(
        "8 Dec 2026",
        """
          Student: Sam Patel
          IEP completed: 12/8/2026
          Student: Lee Wong
          IEP completed: 12/8/2026
          """,
      ),
    ])
    expect check() == printed(1, """
      Student     Status                     Due         Obligation                                     Reported by
      Lee Wong    OVERDUE by 14 school days  2026-12-04  eligibility decision, counted from 2026-11-09  office@school.example
      Maya Chen   OVERDUE by 14 school days  2026-12-04  eligibility decision, counted from 2026-11-09  office@school.example
      Ben Okafor  SOON, in 3 school days     2027-01-12  IEP, for eligibility of 2026-12-01             office@school.example
      Sam Patel   after the calendar ends    2027-12-08  annual review, for IEP of 2026-12-08           office@school.example
      Ana Ruiz    nothing due                            (last heard: found not eligible)               office@school.example
      """)
  })
}

test "a decision waits for the evaluations that were consented to before it" with scenarios {
  with_tool(() => {
    write_mail([
      email(
        "14 Sep 2026",
        """
          Student: Maya Chen
          Evaluation type: Speech
          Consent signed: 9/14/2026
          Student: Ben Okafor
          Evaluation type: Speech
          Consent signed: 9/14/2026
          Student: Ana Ruiz
          Evaluation type: Speech
          Consent signed: 9/14/2026
          Student: Sam Patel
          Evaluation type: Speech
          Consent signed: 9/14/2026
          """,
      ),
      email(
        "2 Nov 2026",
        """
          Student: Maya Chen
          Evaluation type: OT
          Consent signed: 11/2/2026
          Student: Ben Okafor
          Evaluation type: OT
          Consent signed: 11/2/2026
          Student: Ana Ruiz
          Evaluation type: OT
          Consent signed: 11/2/2026
          """,
      ),
      email(
        "9 Nov 2026",
        """
          Student: Maya Chen
          Evaluation type: Speech
          Evaluation completed: 11/9/2026
          Student: Ben Okafor
          Evaluation type: Speech
          Evaluation completed: 11/9/2026
          Student: Ana Ruiz
          Evaluation type: Speech
          Evaluation completed: 11/9/2026
          Student: Sam Patel
          Evaluation type: Speech
          Evaluation completed: 11/9/2026
          """,
      ),
      email(
        "8 Dec 2026",
        """
          Student: Ben Okafor
          Evaluation type: OT
          Evaluation completed: 12/8/2026
          Student: Ana Ruiz
          Evaluation type: OT
          Consent withdrawn: 12/8/2026
          Student: Sam Patel
          Evaluation type: OT
          Consent signed: 12/8/2026
          """,
      ),
    ])
    expect check() == printed(1, """
      Student     Status                     Due         Obligation                                              Reported by
      Sam Patel   OVERDUE by 14 school days  2026-12-04  eligibility decision (Speech), counted from 2026-11-09  office@school.example
      Ana Ruiz    SOON, in 3 school days     2027-01-12  eligibility decision (Speech), counted from 2026-12-08  office@school.example
      Ben Okafor  SOON, in 3 school days     2027-01-12  eligibility decision (OT), counted from 2026-12-08      office@school.example
      Maya Chen   in 11 school days          2027-01-25  evaluation (OT), for consent of 2026-11-02              office@school.example
      """)
  })
}

test "a decision or an IEP goes with its consents, and a review doesn't" with scenarios {
  with_tool(() => {
    write_mail([
      email("15 Dec 2025", "Student: Sam Patel\nIEP completed: 12/15/2025"),
      email(
        "14 Sep 2026",
        """
          Student: Maya Chen
          Consent signed: 9/14/2026
          Student: Ana Ruiz
          Evaluation type: Speech
          Consent signed: 9/14/2026
          Student: Ana Ruiz
          Evaluation type: OT
          Consent signed: 9/14/2026
          """,
      ),
      email("5 Oct 2026", "Student: Ben Okafor\nFound eligible: 10/5/2026"),
      email(
        "9 Nov 2026",
        """
          Student: Maya Chen
          Evaluation completed: 11/9/2026
          Student: Ana Ruiz
          Evaluation completed: 11/9/2026
          """,
      ),
      email(
        "8 Dec 2026",
        """
          Student: Maya Chen
          Consent withdrawn: 12/8/2026
          Student: Ben Okafor
          Consent withdrawn: 12/8/2026
          Student: Sam Patel
          Consent withdrawn: 12/8/2026
          Student: Ana Ruiz
          Evaluation type: OT
          Consent withdrawn: 12/8/2026
          """,
      ),
    ])
    expect check() == printed(1, """
      Student     Status                     Due         Obligation                                     Reported by
      Ana Ruiz    OVERDUE by 14 school days  2026-12-04  eligibility decision, counted from 2026-11-09  office@school.example
      Sam Patel   OVERDUE by 7 school days   2026-12-15  annual review, for IEP of 2025-12-15           office@school.example
      Ben Okafor  nothing due                            (last heard: consent withdrawn)                office@school.example
      Maya Chen   nothing due                            (last heard: consent withdrawn)                office@school.example
      """)
  })
}

test "a review is due by its anniversary, whatever the calendar covers" with scenarios {
  with_tool(() => {
    write_mail([
      email(
        "24 Aug 2026",
        """
          Student: Maya Chen
          IEP completed: 12/22/2025
          Student: Ben Okafor
          IEP completed: 1/16/2026
          Student: Ana Ruiz
          IEP completed: 10/1/2025
          Student: Lee Wong
          IEP completed: 10/1/2025
          Student: Sam Patel
          IEP completed: 6/2/2025
          """,
      ),
      email("28 Sep 2026", "Student: Ana Ruiz\nIEP completed: 9/28/2026"),
      email(
        "9 Nov 2026",
        """
          Student: Lee Wong
          Evaluation type: OT
          Found not eligible: 11/9/2026
          """,
      ),
    ])
    expect check() == printed(1, """
      Student     Status                     Due         Obligation                            Reported by
      Lee Wong    OVERDUE by 56 school days  2026-10-01  annual review, for IEP of 2025-10-01  office@school.example
      Maya Chen   OVERDUE by 4 school days   2026-12-18  annual review, for IEP of 2025-12-22  office@school.example
      Sam Patel   NO DATE                                annual review, for IEP of 2025-06-02  office@school.example
      Ben Okafor  SOON, in 6 school days     2027-01-15  annual review, for IEP of 2026-01-16  office@school.example
      Ana Ruiz    after the calendar ends    2027-09-28  annual review, for IEP of 2026-09-28  office@school.example

      NO DATE: the count leaves the calendar, which covers 2026-08-24 to 2027-06-11. Extend it, or correct the date.
      """)
  })
}

test "an exit drops all that came before it but a notice" with scenarios {
  with_tool(() => {
    write_mail([
      email("24 Aug 2026", "Student: Ben Okafor\nIEP completed: 10/1/2025"),
      email(
        "5 Oct 2026",
        """
          Student: Maya Chen
          Consent signed: 10/5/2026
          Student: Sam Patel
          Meeting: 1/26/2027
          Student: Lee Wong
          Evaluation completed: 10/5/2026
          Found eligible: 10/5/2026
          IEP completed: 10/5/2026
          """,
      ),
      email("2 Nov 2026", "Student: Ana Ruiz\nConsent signed: 11/2/2026"),
      email(
        "9 Nov 2026",
        """
          Student: Maya Chen
          Student exited: 11/9/2026
          Student: Ben Okafor
          Student exited: 11/9/2026
          Student: Sam Patel
          Student exited: 11/9/2026
          Student: Ana Ruiz
          Student exited: 6/12/2026
          """,
      ),
    ])
    expect check() == printed(0, """
      Student     Status                   Due         Obligation                             Reported by
      Sam Patel   SOON, in 2 school days   2027-01-11  notice of meeting on 2027-01-26        office@school.example
      Ana Ruiz    in 11 school days        2027-01-25  evaluation, for consent of 2026-11-02  office@school.example
      Lee Wong    after the calendar ends  2027-10-05  annual review, for IEP of 2026-10-05   office@school.example
      Ben Okafor  nothing due                          (last heard: student exited)           office@school.example
      Maya Chen   nothing due                          (last heard: student exited)           office@school.example
      """)
  })
}

test "the days for a decision and an IEP can be set" with scenarios {
  with_tool(() => {
    write_mail([
      email(
        "9 Nov 2026",
        """
          Student: Maya Chen
          Evaluation type: OT
          Evaluation completed: 11/9/2026
          Student: Maya Chen
          Evaluation type: Speech
          Evaluation completed: 11/9/2026
          Student: Ben Okafor
          Meeting: 1/12/2027
          """,
      ),
      email(
        "14 Dec 2026",
        """
          Student: Maya Chen
          Evaluation type: OT
          Found not eligible: 12/1/2026
          Student: Ben Okafor
          Evaluation type: Speech
          Found eligible: 12/14/2026
          """,
      ),
    ])
    stdout = """
      IEP deadlines as of 2027-01-07
      Evaluations are due 45 school days after consent, and notices 10 school days before a meeting.
      Eligibility decisions are due 10 school days after evaluation, and IEPs 1 school day after eligibility.

      Student     Status                     Due         Obligation                                              Reported by
      Maya Chen   OVERDUE by 19 school days  2026-11-24  eligibility decision (Speech), counted from 2026-11-09  office@school.example
      Ben Okafor  OVERDUE by 7 school days   2026-12-15  IEP (Speech), for eligibility of 2026-12-14             office@school.example

      """
    expect check("--eligibility-days 10 --iep-days 1") == CommandResult { exit_code: 1, stdout }
  })
}

test "a finding with a remark or an IEP that's dated ahead is listed and not counted"
    with scenarios {
  with_tool(() => {
    write_mail([
      email("1 Dec 2026", "Student: Ben Okafor\nFound eligible: 12/1/2026"),
      email(
        "8 Dec 2026",
        """
          Student: Maya Chen
          Evaluation completed: 12/8/2026
          Student: Ben Okafor
          IEP completed: 12/15/2026
          """,
      ),
      email("14 Dec 2026", "Student: Maya Chen\nFound not eligible: 12/14/2026 (speech only)"),
    ])
    expect check() == printed(3, """
      Student     Status                  Due         Obligation                                     Reported by
      Ben Okafor  SOON, in 3 school days  2027-01-12  IEP, for eligibility of 2026-12-01             office@school.example
      Maya Chen   SOON, in 3 school days  2027-01-12  eligibility decision, counted from 2026-12-08  office@school.example

      Check these messages by hand:
        Message 2, "Update", from office@school.example on 2026-12-08
          "IEP completed: 12/15/2026" wasn't counted: its date is later than the message's
        Message 3, "Update", from office@school.example on 2026-12-14
          "Found not eligible: 12/14/2026 (speech only)" wasn't counted: its remark may change its meaning
      """)
  })
}

test "a row shows who first reported its completion, finding or IEP" with scenarios {
  with_tool(() => {
    messages: List<(Str, Str)> = [
      ("parent", "Student: Al\nEvaluation type: OT\nConsent signed: 10/1/2026"),
      ("speech", "Student: Al\nEvaluation type: Speech\nEvaluation completed: 10/2/2026"),
      ("parent", "Student: Al\nEvaluation type: OT\nConsent withdrawn: 10/5/2026"),
      ("team", "Student: Bo\nFound eligible: 10/2/2026\nStudent: Cy\nIEP completed: 10/2/2026"),
      ("again", "Student: Bo\nFound eligible: 10/2/2026\nStudent: Cy\nIEP completed: 10/2/2026"),
    ]
    write_mail(List.filled_by(messages.size, hour => {
      (sender, body) = messages[hour]
      email("5 Oct 2026", body, time: "1{hour}:00", sender: "{sender}@b.example")
    }))

    result = check(today: "2026-10-06")
    expect result.exit_code == 0
    expect model.table_rows(result.stdout) == [
      "Al in 14 school days 2026-10-26 eligibility decision (Speech), counted from 2026-10-05 speech@b.example",
      "Bo in 18 school days 2026-10-30 IEP, for eligibility of 2026-10-02 team@b.example",
      "Cy after the calendar ends 2027-10-02 annual review, for IEP of 2026-10-02 team@b.example",
    ]
  })
}

test "NO DATE rows go by the date that they show, and one that's the same isn't repeated"
    with scenarios {
  with_tool(() => {
    forms = [
      typed_form("Al", "PT", "IEP completed: 5/1/2025\nFound eligible: 5/11/2026"),
      typed_form("Al", "OT", "Consent signed: 4/1/2026\nEvaluation completed: 5/11/2026"),
      typed_form("Al", "Speech", "Evaluation completed: 5/4/2026"),
      typed_form("Al", "Speech", "Evaluation completed: 5/5/2026"),
    ]
    expect outcome_of([email("5 Oct 2026", forms.join(""))]) == Outcome {
      rows: [
        "Al NO DATE annual review, for IEP of 2025-05-01 office@school.example",
        "Al NO DATE eligibility decision (OT), counted from 2026-05-11 office@school.example",
        "Al NO DATE eligibility decision (Speech), counted from 2026-05-11 office@school.example",
        "Al NO DATE IEP (PT), for eligibility of 2026-05-11 office@school.example",
      ],
      listed: 0,
      exit_code: 3,
    }
  })
}

test "by default, SOON is within 10 school days" with scenarios {
  with_tool(() => {
    write_mail([
      email("5 Oct 2026", "Student: Al\nMeeting: 11/3/26\nStudent: Bo\nMeeting: 11/4/26"),
    ])
    expect model.table_rows(check(today: "2026-10-06").stdout) == [
      "Al SOON, in 10 school days 2026-10-20 notice of meeting on 2026-11-03 office@school.example",
      "Bo in 11 school days 2026-10-21 notice of meeting on 2026-11-04 office@school.example",
    ]
  })
}

// The simulated clock starts at 09:00 UTC on March 1.
test "today goes by this computer's time zone" with scenarios {
  (setting, today) = each(("TZ=AAA6", "2027-03-01"), ("TZ=AAA10", "2027-02-28"))
  files: List<(Str, [u8])> = [("mail", example_mail), ("year", example_calendar)]
  scenarios.run(main, autostart: false, settings: [setting], files: files, () => {
    expect check(today: none).stdout.starts_with("IEP deadlines as of {today}\n")
  })
}

test "a message with no date is listed without one" with scenarios {
  with_tool(() => {
    write_mail([email("someday", maya_consents, subject: "")])
    result = check()
    expect result.exit_code == 3
    expect result.stdout.contains(
      "Message 1, \"\", from office@school.example\n    it wasn't counted"
    )
  })
}

test "a message from a computer whose clock is years ahead is never an all-clear" with scenarios {
  with_tool(() => {
    write_mail([email("5 Oct 2037", maya_consents)])
    result = check(today: each<Str?>(none, "2027-01-07"))
    expect result.exit_code == 3 and not result.stdout.contains("Left out")
    expect result.stdout.contains(
      "on 2037-10-05\n    it wasn't counted, since its Date header is in the future"
    )
  })
}

test "a long line isn't printed again for each line below it" with scenarios {
  with_tool(() => {
    body = "Student: Al\n{"x".repeat(2000)}\n{"Meeting: 3/1/27\n".repeat(200)}"
    write_mail([email("5 Oct 2026", body)])
    size = check().stdout.size
    expect size < 20 * body.size
  })
}

const with_details = "--detail homeroom --detail 'Referral date'"

test "--detail lets the district's own form be read" with scenarios {
  with_tool(() => {
    top = "Student: Maya Chen\nHomeroom: 12"
    write_mail([
      email("5 Oct 2026", "{top}\nReferral date: 9/28/2026\nConsent signed: 10/5/2026"),
      email("9 Nov 2026", "{top}\nChild: Ben Okafor\nEvaluation completed: 11/9/2026"),
    ])
    result = check(with_details)
    expect result.exit_code == 1 and result.stdout.contains(maya_is_overdue)
    expect result.stdout.lines().last_items(3) == [
      "Check these messages by hand:",
      `  Message 2, "Update", from office@school.example on 2026-11-09`,
      `    "Evaluation completed: 11/9/2026" wasn't counted: "Child: Ben Okafor" may be about another student, so repeat the Student line above it`,
    ]
  })
}

table FormLine        | text: Str {
  student             | "Student: Bo"
  student_id          | "Student ID: 7"
  other_child         | "Child: Cy"
  no_colon            | "Homeroom"
  evaluation_type     | "Evaluation type: Speech"
  consent             | "Consent signed: 10/5/2026 (Homeroom: 12)"
  withdrawal          | "Consent withdrawn: 10/5/2026"
  meeting             | "Meeting: 3/1/2027"
  meeting_type        | "Meeting type: Eligibility"
  notice              | "Notice sent: 10/5/2026"
  run_together        | "Homeroom: 12 Consent withdrawn: 10/5/2026"
  detail              | "*HOMEROOM* : 12"
  dated_detail        | "referral \u{a0}DATE: 9/28/2026"
  detail_with_address | "Homeroom: Pat Lee <pat@school.example>"
}

table Dress | start: Str     | end: Str {
  plain     | ""             | ""
  bold      | "<b>"          | "</b>"
  struck    | "<s>"          | "</s>"
  quoted    | "<blockquote>" | "</blockquote>"
}

type FormLines = List<(FormLine, Dress)> where it.size <= 8

fn write_form(subject: Str, lines: [(FormLine, Dress)], stand_in: Str?) {
  var body = "Student: Al<br>"
  for (line, dress) in lines {
    is_detail = line is :detail | :dated_detail | :detail_with_address
    text = if is_detail { stand_in else line.text } else { line.text }
    body += "{dress.start}{text.replace("<", "&lt;")}{dress.end}<br>"
  }

  write_mail([
    email("5 Oct 2026", "{body}Consent signed: 10/2/2026", subject: subject, header: html),
  ])
}

test "a --detail line is as harmless as Grade, and no other line changes" (lines: FormLines)
    with scenarios {
  with_tool(() => {
    for subject in ["Form", "Re: Form", "Fwd: Form"] {
      write_form(subject, lines, "Grade: 4")
      expected = check()
      write_form(subject, lines, none)
      expect check(with_details) == expected
    }
  })
}

test "a --detail that could hide what counts is refused by name" with scenarios {
  with_tool(() => {
    var labels: List<Text> = [
      "Student",
      "Student name",
      "Student ID",
      "Evaluation type",
      "Meeting type",
      "Consent revoked",
      "Meeting date",
      "Meeting scheduled",
      "IEP meeting",
      "Meeting cancelled",
      " consent  SIGNED ",
      "*Student*",
      "- Meeting",
      "Stu\u{ad}dent",
    ]
    for kind in Kind.all { labels.push(kind.label) }
    for label in labels {
      result = check("{with_details} --detail '{label}'")
      expect result == refusal("--detail \"{label}\": the tool already reads that label")
    }

    expect check("--detail ''") == refusal(`--detail "": a label can't be empty`)
    expect check("--detail ' '") == refusal(`--detail " ": a label can't be empty`)
    expect check("--detail Room:") == refusal(`--detail "Room:": a label can't have a colon`)
  })
}

test "an empty mailbox" with scenarios {
  with_tool(() => {
    write_file("mail", "")
    result = check(today: "2026-10-06")
    expect result.exit_code == 0 and result.stdout.ends_with("No students were found.\n")
  })
}

test "there's no report from bad input" with scenarios {
  with_tool(() => {
    expect check(today: "2027-09-01") == refusal("year: it doesn't cover 2027-09-01")
    for option in ["--notice-days", "--eligibility-days", "--iep-days"] {
      expect check("{option} 0").exit_code == 2
    }

    expect run_command("x --calendar year --today 2027-01-07")
      == refusal("x: no such file or folder")
    expect run_command("mail --calendar x") == refusal("x: no such file or folder")

    write_file("mail", "Hello\n")
    result = check()
    expect result.exit_code == 2 and result.stderr.contains("mail: the file isn't an mbox")

    write_file("year", "2027-01-18")
    expect check(today: none)
      == refusal("year: it needs a line such as `covers 2026-08-24 to 2027-06-11`")

    write_file("year", "2027-01-02 to 2027-01-01")
    expect check(today: none) == refusal("year: line 1: the last date is before the first")
  })
}

test "a report that nobody received is an error" with scenarios {
  with_tool(() => {
    process = start_command("mail --calendar year --today 2027-01-07")
    process.close_output()
    expect process.wait_for_exit(1m) == 2
  })
}

test "one child's page has each deadline, and needs the whole name" with scenarios {
  with_tool(() => {
    write_mail([
      email("1 Oct 2026", "Student: Maya Chen\nMeeting: 10/20/2026"),
      email("12 Oct 2026", "Student: Ben Okafor\nConsent signed: 10/12/2026"),
      email("2 Nov 2026", "Student: Maya Chen\nConsent signed: 11/2/2026"),
      email("14 Dec 2026", "Student: Maya Chen\nEligibility meeting: 1/26/2027"),
    ])
    expect check("--student 'Maya Chen'") == printed(1, """
      Student    Status                     Due         Obligation
      Maya Chen  OVERDUE by 53 school days  2026-10-06  notice of meeting on 2026-10-20
      Maya Chen  SOON, in 2 school days     2027-01-11  notice of eligibility meeting on 2027-01-26
      Maya Chen  in 11 school days          2027-01-25  evaluation, for consent of 2026-11-02
      """)

    expect check() == printed(1, """
      Student     Status                     Due         Obligation                             Reported by
      Maya Chen   OVERDUE by 53 school days  2026-10-06  notice of meeting on 2026-10-20        office@school.example
      Ben Okafor  OVERDUE by 4 school days   2026-12-18  evaluation, for consent of 2026-10-12  office@school.example
      """)

    expect check("--student Maya") == refusal(`no student named "Maya"`)
  })
}

test "another child's deadlines don't affect the page or its exit code" with scenarios {
  with_tool(() => {
    write_mail([
      email("12 Oct 2026", "Student: Ben Okafor\nConsent signed: 10/12/2026"),
      email(
        "14 Dec 2026",
        "Student: Ben Okafor\nMeeting: 9/14/2027\n\nStudent: Ana Ruiz\nMeeting: 1/26/2027",
      ),
      email("16 Dec 2026", "Student: Ana Ruiz\nMeeting: 1/26/2027"),
    ])
    expect check("--student 'ruiz, ANA'") == printed(0, """
      Student   Status                  Due         Obligation
      Ana Ruiz  SOON, in 2 school days  2027-01-11  notice of meeting on 2027-01-26
      """)
  })
}

test "a page puts NO DATE above what's upcoming" with scenarios {
  with_tool(() => {
    write_mail([
      email("12 Oct 2026", "Student: Ben Okafor\nConsent signed: 10/12/2026"),
      email("2 Nov 2026", "Student: Maya Chen\nConsent signed: 11/2/2026"),
      email("17 Dec 2026", "Student: Maya Chen\nIEP completed: 12/17/2026"),
      email("18 Dec 2026", "Student: Maya Chen\nMeeting: 9/14/2027"),
    ])
    expect check("--student 'Maya Chen'") == printed(3, """
      Student    Status                   Due         Obligation
      Maya Chen  NO DATE                              notice of meeting on 2027-09-14
      Maya Chen  in 11 school days        2027-01-25  evaluation, for consent of 2026-11-02
      Maya Chen  after the calendar ends  2027-12-17  annual review, for IEP of 2026-12-17

      NO DATE: the count leaves the calendar, which covers 2026-08-24 to 2027-06-11. Extend it, or correct the date.
      """)
  })
}

test "a page has a row for each type, and none for a decision that's waiting" with scenarios {
  with_tool(() => {
    write_mail([
      email("5 Oct 2026", "Student: Maya Chen\nEvaluation type: Speech\nConsent signed: 10/5/2026"),
      email(
        "12 Oct 2026",
        "Student: Maya Chen\nEvaluation type: Psych\nConsent signed: 10/12/2026\nStudent: Maya Chen\nEvaluation type: OT\nConsent signed: 10/12/2026",
      ),
      email(
        "9 Nov 2026",
        "Student: Maya Chen\nEvaluation type: Speech\nEvaluation completed: 11/9/2026",
      ),
    ])
    expect check("--student 'Maya Chen'") == printed(1, """
      Student    Status                    Due         Obligation
      Maya Chen  OVERDUE by 4 school days  2026-12-18  evaluation (OT), for consent of 2026-10-12
      Maya Chen  OVERDUE by 4 school days  2026-12-18  evaluation (Psych), for consent of 2026-10-12
      """)
  })
}

test "a page keeps the usual order within a day" with scenarios {
  with_tool(() => {
    write_mail([
      email("30 Nov 2026", "Student: Maya Chen\nMeeting: 1/27/2027"),
      email("1 Dec 2026", "Student: Maya Chen\nEvaluation type: Speech\nFound eligible: 12/1/2026"),
      email(
        "8 Dec 2026",
        "Student: Maya Chen\nEvaluation type: OT\nEvaluation completed: 12/8/2026",
      ),
      email("12 Oct 2026", "Student: Ben Okafor\nConsent signed: 10/12/2026"),
    ])
    expect check("--student 'Maya Chen'") == printed(0, """
      Student    Status                  Due         Obligation
      Maya Chen  SOON, in 3 school days  2027-01-12  eligibility decision (OT), counted from 2026-12-08
      Maya Chen  SOON, in 3 school days  2027-01-12  IEP (Speech), for eligibility of 2026-12-01
      Maya Chen  SOON, in 3 school days  2027-01-12  notice of meeting on 2027-01-27
      """)
  })
}

test "a page is for just one of two students who share a name" with scenarios {
  with_tool(() => {
    write_mail([
      email("5 Oct 2026", "Student: Maya Chen\nStudent ID: 1042\nConsent signed: 10/5/2026"),
      email("12 Oct 2026", "Student: Maya Chen\nStudent ID: 2210\nConsent signed: 10/12/2026"),
      email("9 Nov 2026", "Student: Maya Chen\nStudent ID: 1042\nConsent withdrawn: 11/9/2026"),
    ])
    expect check("--student 'Maya Chen (1042)'") == printed(0, """
      Student           Status       Due  Obligation
      Maya Chen (1042)  nothing due       (last heard: consent withdrawn)
      """)
  })
}

test "a page counts the messages to check, and quotes none of them" with scenarios {
  with_tool(() => {
    maya = "Student: Maya Chen\nMeeting: 1/26/2027"
    body = each(
      "{maya}\nHer friend Ben Okafor is next.\nConsent signed: 10/5/2026",
      "{maya}\nStudent: Ben Okafor\nConsent signed: soon",
      "{maya}\nNotice sent: with Ben Okafor's",
      "{maya}\n> Consent signed: 10/5/2026 for Ben Okafor",
    )
    write_mail([email("5 Oct 2026", body, subject: "About Ben Okafor")])
    expect check().stdout.contains("Ben Okafor")
    expect check("--student 'Maya Chen'") == printed(3, """
      Student    Status                  Due         Obligation
      Maya Chen  SOON, in 2 school days  2027-01-11  notice of meeting on 2027-01-26

      This page may be incomplete: 1 message in the mailbox must be checked by hand. See the report without --student.
      """)
  })
}

test "on a page, what has one kind, type and date shares the whole report's row" with scenarios {
  with_tool(() => {
    write_mail([
      email("12 Oct 2026", typed_form("Al", "speech", "Consent signed: 10/11/2026")),
      email("12 Oct 2026", typed_form("Al", "Speech", "Consent signed: 10/10/2026")),
      email("12 Oct 2026", typed_form("Al", "SPEECH", "Consent signed: 10/10/2026")),
      email("12 Oct 2026", "Student: Al\nEligibility meeting: 1/26/2027\nMeeting: 1/26/2027"),
      email("13 Oct 2026", "Student: Al\nMeeting: 1/26/2027"),
    ])
    rows = model.table_rows(check("--student Al").stdout)
    expect rows == [
      "Al OVERDUE by 5 school days 2026-12-17 evaluation (Speech), for consent of 2026-10-10",
      "Al OVERDUE by 5 school days 2026-12-17 evaluation (speech), for consent of 2026-10-11",
      "Al SOON, in 2 school days 2027-01-11 notice of meeting on 2027-01-26",
      "Al SOON, in 2 school days 2027-01-11 notice of eligibility meeting on 2027-01-26",
    ]
    expect model.table_rows(check().stdout) == ["{rows[0]} office@school.example"]
  })
}

test "a page keeps a row whose type or sender names another child, without the name"
    with scenarios {
  with_tool(() => {
    (line, row) = each(
      (
        "Consent signed: 11/2/2026",
        "in 11 school days 2027-01-25 evaluation (TYPE), for consent of 2026-11-02",
      ),
      ("Consent signed: 5/4/2026", "NO DATE evaluation (TYPE), for consent of 2026-05-04"),
      ("Consent withdrawn: 11/2/2026", "nothing due (last heard: consent withdrawn)"),
    )
    sender = "ben.okafor@home.example"
    both = "Speech, with Ben Okafor"
    body = typed_form("Maya Chen", both, line) + "Student: Ben Okafor\nMeeting: 3/1/2027\n"
    write_mail([email("2 Nov 2026", body, sender: sender)])
    expect model.table_rows(check().stdout).has("Maya Chen {row.replace("TYPE", both)} {sender}")
    expect model.table_rows(check("--student 'Maya Chen'").stdout)
      == ["Maya Chen {row.replace("TYPE", "withheld")}"]
  })
}

test "a draft or a deleted message doesn't meet a notice or cancel its meeting" with scenarios {
  with_tool(() => {
    meeting = "Student: Maya Chen\nMeeting: 1/12/2027"
    canceled = "Student: Maya Chen\nMeeting canceled: 1/12/2027"
    write_mail([
      email("1 Dec 2026", meeting),
      email("2 Dec 2026", "{meeting}\nNotice sent: 12/2/2026", header: "X-Gmail-Labels: Drafts"),
      email("3 Dec 2026", canceled, header: "X-Gmail-Labels: Opened,Trash,Category Updates"),
      email(
        "4 Dec 2026",
        "{meeting}\nNotice sent: 12/4/2026",
        header: "X-Mozilla-Draft-Info: internal/draft; vcard=0",
      ),
      email("7 Dec 2026", canceled, header: "X-Unsent: 1"),
      email(
        "8 Dec 2026",
        "Student: Ben Okafor\nMeeting: 3/1/2027",
        header: "X-Gmail-Labels: Inbox,IEP Drafts",
      ),
    ])
    expect check() == printed(1, """
      Student     Status                    Due         Obligation                       Reported by
      Maya Chen   OVERDUE by 7 school days  2026-12-15  notice of meeting on 2027-01-12  office@school.example
      Ben Okafor  in 25 school days         2027-02-12  notice of meeting on 2027-03-01  office@school.example

      Check these messages by hand:
        Message 2, "Update", from office@school.example on 2026-12-02
          it wasn't counted, since it's marked as a draft or as deleted
        Message 3, "Update", from office@school.example on 2026-12-03
          it wasn't counted, since it's marked as a draft or as deleted
        Message 4, "Update", from office@school.example on 2026-12-04
          it wasn't counted, since it's marked as a draft or as deleted
        Message 5, "Update", from office@school.example on 2026-12-07
          it wasn't counted, since it's marked as a draft or as deleted
      """)
  })
}

test "a page warns that the child's consent may be under another name" with scenarios {
  with_tool(() => {
    write_mail([
      email("1 Sep 2026", "Student: Maya Chen\nStudent ID: 1042\nFound not eligible: 9/1/2026"),
      email("5 Oct 2026", maya_consents),
    ])
    expect check("--student 'Maya Chen (1042)'") == printed(3, """
      Student           Status       Due  Obligation
      Maya Chen (1042)  nothing due       (last heard: found not eligible)

      This page may be incomplete: some of this child's mail may be under another name. See the report without --student.
      """)
  })
}

test "that warning comes last, and an overdue child's page still exits with 1" with scenarios {
  with_tool(() => {
    write_mail([
      email("5 Oct 2026", "Student: Jose Nunez\nConsent signed: 10/5/2026"),
      email("1 Dec 2026", "Student: José A. Núñez\nMeeting: 1/12/2027", header: utf8),
      email("2 Dec 2026", "See the attached scan."),
    ])
    expect check("--student 'Jose Nunez'") == printed(1, """
      Student     Status                    Due         Obligation
      Jose Nunez  OVERDUE by 9 school days  2026-12-11  evaluation, for consent of 2026-10-05

      This page may be incomplete: 1 message in the mailbox must be checked by hand. See the report without --student.

      This page may be incomplete: some of this child's mail may be under another name. See the report without --student.
      """)
  })
}

test "a page has no senders, and no type with part of another child's name" with scenarios {
  with_tool(() => {
    others = ["José Núñez", "Robert (Bobby) Jones", "Ann Smith"].map(
      name => "Student: {name}\nConsent signed: 10/5/2026"
    )
    write_mail([
      email("5 Oct 2026", others.join("\n\n"), header: utf8),
      email(
        "12 Oct 2026",
        typed_form("Robert Smith", "Speech, with Jose", "Consent signed: 10/12/2026"),
        sender: "jose.nunez@school.example",
      ),
      email(
        "2 Nov 2026",
        typed_form("Robert Smith", "OT, with Bobby", "Consent signed: 11/2/2026"),
        sender: "robert.jones@school.example",
      ),
      email(
        "1 Dec 2026",
        typed_form("Robert Smith", "Motor planning", "Consent signed: 12/1/2026"),
        sender: "ada.okafor@home.example",
      ),
    ])
    expect check("--student 'Robert Smith'") == printed(1, """
      Student       Status                    Due         Obligation
      Robert Smith  OVERDUE by 4 school days  2026-12-18  evaluation (withheld), for consent of 2026-10-12
      Robert Smith  in 11 school days         2027-01-25  evaluation (withheld), for consent of 2026-11-02
      Robert Smith  in 28 school days         2027-02-18  evaluation (Motor planning), for consent of 2026-12-01
      """)
  })
}

const maya_with_birthday = "Student: Maya Chen    DOB: 3/4/2017\nConsent signed: 10/5/2026"

test "a detail doesn't become part of a name, an ID or a type" with scenarios {
  with_tool(() => {
    signed = "Consent signed: 10/5/2026"
    write_mail([
      email("1 Sep 2026", "Student: Maya Chen\nFound not eligible: 9/1/2026"),
      email("5 Oct 2026", maya_with_birthday),
      email(
        "6 Oct 2026",
        "Student: Ben Okafor\nEvaluation type: Speech    Case manager: Pat Lee\n{signed}",
      ),
      email("7 Oct 2026", "Student: Ana Ruiz\nStudent ID: 8    Homeroom: 12\n{signed}"),
    ])
    expect check() == printed(3, """
      Student    Status       Due  Obligation                        Reported by
      Maya Chen  nothing due       (last heard: found not eligible)  office@school.example

      Check these messages by hand:
        Message 2, "Update", from office@school.example on 2026-10-05
          "Student: Maya Chen DOB: 3/4/2017" wasn't counted: put each label on its own line
          "Consent signed: 10/5/2026" wasn't counted: it needs a Student line with a name above it
        Message 3, "Update", from office@school.example on 2026-10-06
          "Evaluation type: Speech Case manager: Pat Lee" wasn't counted: put each label on its own line
          "Consent signed: 10/5/2026" wasn't counted: "Evaluation type: Speech Case manager: Pat Lee" may be about another student, so repeat the Student line above it
        Message 4, "Update", from office@school.example on 2026-10-07
          "Student ID: 8 Homeroom: 12" wasn't counted: put each label on its own line
          "Consent signed: 10/5/2026" wasn't counted: "Student ID: 8 Homeroom: 12" may be about another student, so repeat the Student line above it
      """)
  })
}

test "a child whose only message wasn't counted isn't just called unknown" with scenarios {
  with_tool(() => {
    write_mail([email("5 Oct 2026", maya_with_birthday)])
    expect check("--student 'Maya Chen'") == refusal(
      `no student named "Maya Chen". 1 message in the mailbox must be checked by hand. See the report without --student.`
    )
  })
}

test "a withdrawal whose type isn't read is never an all-clear" with scenarios {
  with_tool(() => {
    consents = ["Ana Ruiz", "Ben Okafor", "Maya Chen"].map(name => {
      email(
        "2 Nov 2026",
        typed_form(name, "OT", "Consent signed: 10/5/2026")
          + typed_form(name, "Speech", "Consent signed: 11/2/2026"),
      )
    })

    withdrawn = "Consent withdrawn: 11/9/2026"
    write_mail(
      consents + [
        email("9 Nov 2026", "Student: Maya Chen\n{withdrawn}\nType of evaluation: Speech"),
        email("10 Nov 2026", "Student: Ben Okafor\n{withdrawn}\nEvaluation type - Speech"),
        email("12 Nov 2026", "Student: Ana Ruiz\n{withdrawn}\nEvaluation type:\nSpeech"),
      ]
    )
    expect check() == printed(3, """
      Student     Status       Due  Obligation                       Reported by
      Ana Ruiz    nothing due       (last heard: consent withdrawn)  office@school.example
      Ben Okafor  nothing due       (last heard: consent withdrawn)  office@school.example
      Maya Chen   nothing due       (last heard: consent withdrawn)  office@school.example

      Check these messages by hand:
        Message 4, "Update", from office@school.example on 2026-11-09
          "Type of evaluation: Speech" wasn't counted: give a type as in "Evaluation type: Speech"
        Message 5, "Update", from office@school.example on 2026-11-10
          "Evaluation type - Speech" wasn't counted: give a type as in "Evaluation type: Speech"
        Message 6, "Update", from office@school.example on 2026-11-12
          "Evaluation type:" wasn't counted: give a type as in "Evaluation type: Speech"
      """)
  })
}

test "prose, a detail or a type that's left empty isn't taken for a type" with scenarios {
  with_tool(() => {
    write_mail([
      email(
        "2 Nov 2026",
        """
          This type of form is new.

          Student: Maya Chen
          Evaluation type:
          Consent signed: 11/2/2026
          Disability type: SLD
          Meeting type: Annual
          Meeting: 3/1/2027
          """,
      ),
    ])
    expect check("--detail 'Disability type'") == printed(0, """
      Student    Status             Due         Obligation                             Reported by
      Maya Chen  in 11 school days  2027-01-25  evaluation, for consent of 2026-11-02  office@school.example
      """)
  })
}
