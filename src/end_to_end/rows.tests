// The whole report's rows: their order, their status and who reported them.
import server/scenarios
import /src/main { check, outcome_of, with_tool, write_mail }
import /src/model { Outcome }
import /src/sample_mail { email, typed_form }

test "the rows are overdue, NO DATE, upcoming and nothing due, by date and then by name"
    with scenarios {
  with_tool(() => {
    write_mail([
      email(
        "9 Nov 2026",
        """
          Student: Al
          Evaluation completed: 11/9/2026
          Found not eligible: 11/9/2026
          Student: Abe
          IEP completed: 11/9/2026
          Student: Bo
          Meeting: 3/1/2027
          Student: Di
          Meeting: 12/15/2026
          Student: cy
          Meeting: 12/15/2026
          Student: Ed
          Meeting: 11/20/2026
          Eligibility meeting: 9/1/2027
          Consent signed: 5/4/2026
          Student: Flo
          Meeting: 1/13/2027
          Student: Ed
          Eligibility meeting: 9/1/2027
          """,
      ),
    ])
    result = check("--notice-days 3")
    expect result.exit_code == 1 and result.stdout.contains("notices 3 school days before")
    expect model.table_rows(result.stdout) == [
      "Ed OVERDUE by 24 school days 2026-11-17 notice of meeting on 2026-11-20 office@school.example",
      "cy OVERDUE by 10 school days 2026-12-10 notice of meeting on 2026-12-15 office@school.example",
      "Di OVERDUE by 10 school days 2026-12-10 notice of meeting on 2026-12-15 office@school.example",
      "Ed NO DATE evaluation, for consent of 2026-05-04 office@school.example",
      "Ed NO DATE notice of eligibility meeting on 2027-09-01 office@school.example",
      "Flo SOON, in 1 school day 2027-01-08 notice of meeting on 2027-01-13 office@school.example",
      "Bo in 32 school days 2027-02-24 notice of meeting on 2027-03-01 office@school.example",
      "Abe after the calendar ends 2027-11-09 annual review, for IEP of 2026-11-09 office@school.example",
      "Al nothing due (last heard: found not eligible) office@school.example",
    ]
  })
}

test "by default, SOON is within 10 school days" with scenarios {
  with_tool(() => {
    write_mail([
      email("5 Oct 2026", "Student: Al\nMeeting: 11/3/26\nStudent: Bo\nMeeting: 11/4/26"),
    ])
    expect model.table_rows(check(today: "2026-10-06").stdout) == [
      "Al SOON, in 10 school days 2026-10-20 notice of meeting on 2026-11-03 office@school.example",
      "Bo in 11 school days 2026-10-21 notice of meeting on 2026-11-04 office@school.example",
    ]
  })
}

test "a row shows who first reported its completion, finding or IEP" with scenarios {
  with_tool(() => {
    messages: List<(Str, Str)> = [
      ("parent", "Student: Al\nEvaluation type: OT\nConsent signed: 10/1/2026"),
      ("speech", "Student: Al\nEvaluation type: Speech\nEvaluation completed: 10/2/2026"),
      ("parent", "Student: Al\nEvaluation type: OT\nConsent withdrawn: 10/5/2026"),
      ("team", "Student: Bo\nFound eligible: 10/2/2026\nStudent: Cy\nIEP completed: 10/2/2026"),
      ("again", "Student: Bo\nFound eligible: 10/2/2026\nStudent: Cy\nIEP completed: 10/2/2026"),
    ]
    write_mail(List.filled_by(messages.size, hour => {
      (sender, body) = messages[hour]
      email("5 Oct 2026", body, time: "1{hour}:00", sender: "{sender}@b.example")
    }))

    result = check(today: "2026-10-06")
    expect result.exit_code == 0
    expect model.table_rows(result.stdout) == [
      "Al in 14 school days 2026-10-26 eligibility decision (Speech), counted from 2026-10-05 speech@b.example",
      "Bo in 18 school days 2026-10-30 IEP, for eligibility of 2026-10-02 team@b.example",
      "Cy after the calendar ends 2027-10-02 annual review, for IEP of 2026-10-02 team@b.example",
    ]
  })
}

test "a deadline that can't be counted is never an all-clear" with scenarios {
  with_tool(() => {
    line = each("Consent signed: 5/4/26", "Meeting: 9/1/27")
    write_mail([email("5 Oct 2026", "Student: Al\n{line}")])
    result = check(today: "2026-10-06")
    expect result.exit_code == 3
    expect result.stdout.contains("Al       NO DATE")
    expect result.stdout.contains("covers 2026-08-24 to 2027-06-11")
  })
}

test "NO DATE rows go by the date that they show, and one that's the same isn't repeated"
    with scenarios {
  with_tool(() => {
    forms = [
      typed_form("Al", "PT", "IEP completed: 5/1/2025\nFound eligible: 5/11/2026"),
      typed_form("Al", "OT", "Consent signed: 4/1/2026\nEvaluation completed: 5/11/2026"),
      typed_form("Al", "Speech", "Evaluation completed: 5/4/2026"),
      typed_form("Al", "Speech", "Evaluation completed: 5/5/2026"),
    ]
    expect outcome_of([email("5 Oct 2026", forms.join(""))]) == Outcome {
      rows: [
        "Al NO DATE annual review, for IEP of 2025-05-01 office@school.example",
        "Al NO DATE eligibility decision (OT), counted from 2026-05-11 office@school.example",
        "Al NO DATE eligibility decision (Speech), counted from 2026-05-11 office@school.example",
        "Al NO DATE IEP (PT), for eligibility of 2026-05-11 office@school.example",
      ],
      listed: 0,
      exit_code: 3,
    }
  })
}

test "each type gets one NO DATE row, and none can steer the terminal" with scenarios {
  with_tool(() => {
    types: List<Str> = ["Speech", "motor\u{1b}", "", "SPEECH"]
    forms = types.map(name => typed_form("Al", name, "Consent signed: 5/4/2026"))
    expect outcome_of([email("5 Oct 2026", forms.join(""))]).rows == [
      "Al NO DATE evaluation, for consent of 2026-05-04 office@school.example",
      "Al NO DATE evaluation (motor\u{fffd}), for consent of 2026-05-04 office@school.example",
      "Al NO DATE evaluation (Speech), for consent of 2026-05-04 office@school.example",
    ]
  })
}
