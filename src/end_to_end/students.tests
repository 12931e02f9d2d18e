// Which student a form is filed under.
import server/scenarios
import /src/main { check, maya_is_overdue, outcome_of, printed, with_tool, write_mail }
import /src/model { Outcome }
import /src/sample_mail { email, html, maya_consents, maya_with_birthday }

test "a withdrawal counts though a mail program curled the apostrophe in its name" with scenarios {
  with_tool(() => {
    write_mail([
      email("5 Oct 2026", "Student: Maya O'Neil\nConsent signed: 10/5/2026"),
      email("9 Nov 2026", "Student: Maya O’Neil\nConsent withdrawn: 11/9/2026"),
    ])
    result = check()
    expect result.exit_code == 0
    expect model.table_rows(result.stdout)
      == ["Maya O'Neil nothing due (last heard: consent withdrawn) office@school.example"]
  })
}

test "a name that's printed last name first is the same student's" with scenarios {
  with_tool(() => {
    signed = "Consent signed: 10/5/2026"
    anas = ["7", "8"].map(id => "Student: Ruiz, Ana\nStudent ID: {id}\n{signed}").join("\n\n")
    withdrawal = "Student: CHEN,MAYA\nConsent withdrawn: 11/9/2026"
    completion = "Student: Ana Ruiz\nStudent ID: 7\nEvaluation completed: 11/9/2026"
    expect outcome_of([
      email("5 Oct 2026", "{maya_consents}\n\n{anas}"),
      email("9 Nov 2026", "{withdrawal}\n\n{completion}"),
    ])
      == Outcome {
        rows: [
          "Ruiz, Ana (7) OVERDUE by 14 school days 2026-12-04 eligibility decision, counted from 2026-11-09 office@school.example",
          "Ruiz, Ana (8) OVERDUE by 9 school days 2026-12-11 evaluation, for consent of 2026-10-05 office@school.example",
          "Maya Chen nothing due (last heard: consent withdrawn) office@school.example",
        ],
        listed: 0,
        exit_code: 1,
      }
  })
}

test "another child's evaluation doesn't meet Maya's" with scenarios {
  with_tool(() => {
    start = each(
      "Student: Maya Chen\nMeeting: 3/1/2027\n\nChild: Ben Okafor\n",
      "Student: Maya Chen\nMeeting: 3/1/2027\n\nStudnet: Ben Okafor\n",
      "Student: Maya Chen\nMeeting: 3/1/2027\n\n> Student: Ben Okafor\n",
      "<p>Student: Maya Chen<p>Meeting: 3/1/2027<blockquote>Student: Ben Okafor</blockquote>",
    )
    header = if start.starts_with("<") { html } else { "" }
    write_mail([
      email("5 Oct 2026", maya_consents),
      email("9 Nov 2026", "{start}Evaluation completed: 11/9/2026", header: header),
    ])
    result = check()
    expect result.exit_code == 1 and result.stdout.contains(maya_is_overdue)
    expect result.stdout.contains("\"Evaluation completed: 11/9/2026\" wasn't counted")
  })
}

test "a detail doesn't become part of a name, an ID or a type" with scenarios {
  with_tool(() => {
    signed = "Consent signed: 10/5/2026"
    write_mail([
      email("1 Sep 2026", "Student: Maya Chen\nFound not eligible: 9/1/2026"),
      email("5 Oct 2026", maya_with_birthday),
      email(
        "6 Oct 2026",
        "Student: Ben Okafor\nEvaluation type: Speech    Case manager: Pat Lee\n{signed}",
      ),
      email("7 Oct 2026", "Student: Ana Ruiz\nStudent ID: 8    Homeroom: 12\n{signed}"),
    ])
    expect check() == printed(3, """
      Student    Status       Due  Obligation                        Reported by
      Maya Chen  nothing due       (last heard: found not eligible)  office@school.example

      Check these messages by hand:
        Message 2, "Update", from office@school.example on 2026-10-05
          "Student: Maya Chen DOB: 3/4/2017" wasn't counted: put each label on its own line
          "Consent signed: 10/5/2026" wasn't counted: it needs a Student line with a name above it
        Message 3, "Update", from office@school.example on 2026-10-06
          "Evaluation type: Speech Case manager: Pat Lee" wasn't counted: put each label on its own line
          "Consent signed: 10/5/2026" wasn't counted: "Evaluation type: Speech Case manager: Pat Lee" may be about another student, so repeat the Student line above it
        Message 4, "Update", from office@school.example on 2026-10-07
          "Student ID: 8 Homeroom: 12" wasn't counted: put each label on its own line
          "Consent signed: 10/5/2026" wasn't counted: "Student ID: 8 Homeroom: 12" may be about another student, so repeat the Student line above it
      """)
  })
}
