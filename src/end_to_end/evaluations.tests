// When an evaluation is owed, and which forms end it.
import server/scenarios
import /src/main { check, maya_is_overdue, outcome_of, with_tool, write_mail }
import /src/model { Outcome }
import /src/sample_mail { email, maya_consents, typed_form, typed_forms }

test "ending one evaluation doesn't hide another" with scenarios {
  with_tool(() => {
    ending = each("Evaluation completed", "Consent withdrawn")
    expect outcome_of([
      email(
        "5 Oct 2026",
        typed_form("Maya Chen", "Psychoeducational", "Consent signed: 10/5/2026"),
      ),
      email(
        "12 Oct 2026",
        "Student: Maya Chen\nConsent signed: 10/12/2026\nEvaluation type: Speech",
      ),
      email("9 Nov 2026", typed_form("Maya Chen", "speech", "{ending}: 11/9/2026")),
    ])
      == Outcome {
        rows: [
          "Maya Chen OVERDUE by 9 school days 2026-12-11 evaluation (Psychoeducational), for consent of 2026-10-05 office@school.example",
        ],
        listed: 0,
        exit_code: 1,
      }
  })
}

test "a consent of another type is no copy, and a form with no type goes with any" with scenarios {
  with_tool(() => {
    three: List<Str> = ["Maya Chen", "Ben Okafor", "Ana Ruiz"]
    signed = "Consent signed: 10/12/2026"
    done = "Evaluation completed: 11/9/2026"
    expect outcome_of([
      email("13 Oct 2026", typed_forms(three, "Speech", signed) + "Student: Sam Patel\n{signed}"),
      email("14 Oct 2026", typed_forms(three, "OT", signed)),
      email(
        "9 Nov 2026",
        typed_forms(["Maya Chen", "Sam Patel"], "Speech", done) + "Student: Ben Okafor\n{done}",
      ),
    ])
      == Outcome {
        rows: [
          "Ben Okafor OVERDUE by 14 school days 2026-12-04 eligibility decision, counted from 2026-11-09 office@school.example",
          "Sam Patel OVERDUE by 14 school days 2026-12-04 eligibility decision (Speech), counted from 2026-11-09 office@school.example",
          "Ana Ruiz OVERDUE by 4 school days 2026-12-18 evaluation (OT), for consent of 2026-10-12 office@school.example",
          "Maya Chen OVERDUE by 4 school days 2026-12-18 evaluation (OT), for consent of 2026-10-12 office@school.example",
        ],
        listed: 0,
        exit_code: 1,
      }
  })
}

test "part of an evaluation doesn't pass for all of it" with scenarios {
  with_tool(() => {
    ben_consents = "Student: Ben Okafor\nConsent signed: 10/5/2026"
    write_mail([
      email("5 Oct 2026", "{maya_consents} (scan attached)\n\n{ben_consents}"),
      email("9 Nov 2026", "Student: Maya Chen\nEvaluation completed: 11/9/2026 (speech only)"),
      email("10 Nov 2026", "Student: Ben Okafor\nConsent withdrawn: 11/9/2026 (by phone)"),
    ])
    result = check()
    expect result.exit_code == 1
    expect model.table_rows(result.stdout) == [
      "Maya Chen OVERDUE by 9 school days 2026-12-11 evaluation, for consent of 2026-10-05 office@school.example",
      "Ben Okafor nothing due (last heard: consent withdrawn) office@school.example",
    ]
    expect result.stdout.lines().last_items(5) == [
      "Check these messages by hand:",
      `  Message 2, "Update", from office@school.example on 2026-11-09`,
      `    "Evaluation completed: 11/9/2026 (speech only)" wasn't counted: its remark may change its meaning`,
      `  Message 3, "Update", from office@school.example on 2026-11-10`,
      `    "Consent withdrawn: 11/9/2026 (by phone)" was counted, but its remark may change its meaning`,
    ]
  })
}

const maya_withdraws = "Student: Maya Chen\nConsent withdrawn: 10/5/2026"

test "mailing an old form again changes nothing" with scenarios {
  with_tool(() => {
    (first, second, exit_code) = each(
      (maya_consents, maya_withdraws, 0),
      ("{maya_consents}\nEligibility meeting: 12/15/2026", maya_withdraws, 0),
      (maya_withdraws, maya_consents, 1),
      ("Student: Maya Chen\nEvaluation completed: 10/5/2026", maya_consents, 1),
    )
    messages: List<Text> = [email("5 Oct 2026", first), email("5 Oct 2026", second, time: "15:00")]
    write_mail(messages)
    before = check()
    expect before.exit_code == exit_code

    write_mail(messages + [email("8 Oct 2026", first)])
    expect check() == before
  })
}

test "a consent that's signed again on the day of its withdrawal is still owed" with scenarios {
  with_tool(() => {
    write_mail([
      email("5 Oct 2026", maya_consents, time: "09:00"),
      email("5 Oct 2026", maya_withdraws, time: "10:00"),
      email("5 Oct 2026", maya_consents, time: "23:30"),
    ])
    expect check().stdout.contains(maya_is_overdue)
  })
}
