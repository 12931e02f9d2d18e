// One child's page: whose it is, its rows, and when it may be incomplete.
import server/scenarios
import /src/main { check, printed, refusal, with_tool, write_mail }
import /src/model
import /src/sample_mail { email, maya_consents, maya_with_birthday, typed_form, utf8 }

test "one child's page has each deadline, and needs the whole name" with scenarios {
  with_tool(() => {
    write_mail([
      email("1 Oct 2026", "Student: Maya Chen\nMeeting: 10/20/2026"),
      email("12 Oct 2026", "Student: Ben Okafor\nConsent signed: 10/12/2026"),
      email("2 Nov 2026", "Student: Maya Chen\nConsent signed: 11/2/2026"),
      email("14 Dec 2026", "Student: Maya Chen\nEligibility meeting: 1/26/2027"),
    ])
    expect check("--student 'Maya Chen'") == printed(1, """
      Student    Status                     Due         Obligation
      Maya Chen  OVERDUE by 53 school days  2026-10-06  notice of meeting on 2026-10-20
      Maya Chen  SOON, in 2 school days     2027-01-11  notice of eligibility meeting on 2027-01-26
      Maya Chen  in 11 school days          2027-01-25  evaluation, for consent of 2026-11-02
      """)

    expect check() == printed(1, """
      Student     Status                     Due         Obligation                             Reported by
      Maya Chen   OVERDUE by 53 school days  2026-10-06  notice of meeting on 2026-10-20        office@school.example
      Ben Okafor  OVERDUE by 4 school days   2026-12-18  evaluation, for consent of 2026-10-12  office@school.example
      """)

    expect check("--student Maya") == refusal(`no student named "Maya"`)
  })
}

test "a page is for just one of two students who share a name" with scenarios {
  with_tool(() => {
    write_mail([
      email("5 Oct 2026", "Student: Maya Chen\nStudent ID: 1042\nConsent signed: 10/5/2026"),
      email("12 Oct 2026", "Student: Maya Chen\nStudent ID: 2210\nConsent signed: 10/12/2026"),
      email("9 Nov 2026", "Student: Maya Chen\nStudent ID: 1042\nConsent withdrawn: 11/9/2026"),
    ])
    expect check("--student 'Maya Chen (1042)'") == printed(0, """
      Student           Status       Due  Obligation
      Maya Chen (1042)  nothing due       (last heard: consent withdrawn)
      """)
  })
}

test "a child whose only message wasn't counted isn't just called unknown" with scenarios {
  with_tool(() => {
    write_mail([email("5 Oct 2026", maya_with_birthday)])
    expect check("--student 'Maya Chen'") == refusal(
      `no student named "Maya Chen". 1 message in the mailbox must be checked by hand. See the report without --student.`
    )
  })
}

test "another child's deadlines don't affect the page or its exit code" with scenarios {
  with_tool(() => {
    write_mail([
      email("12 Oct 2026", "Student: Ben Okafor\nConsent signed: 10/12/2026"),
      email(
        "14 Dec 2026",
        "Student: Ben Okafor\nMeeting: 9/14/2027\n\nStudent: Ana Ruiz\nMeeting: 1/26/2027",
      ),
      email("16 Dec 2026", "Student: Ana Ruiz\nMeeting: 1/26/2027"),
    ])
    expect check("--student 'ruiz, ANA'") == printed(0, """
      Student   Status                  Due         Obligation
      Ana Ruiz  SOON, in 2 school days  2027-01-11  notice of meeting on 2027-01-26
      """)
  })
}

test "a page puts NO DATE above what's upcoming" with scenarios {
  with_tool(() => {
    write_mail([
      email("12 Oct 2026", "Student: Ben Okafor\nConsent signed: 10/12/2026"),
      email("2 Nov 2026", "Student: Maya Chen\nConsent signed: 11/2/2026"),
      email("17 Dec 2026", "Student: Maya Chen\nIEP completed: 12/17/2026"),
      email("18 Dec 2026", "Student: Maya Chen\nMeeting: 9/14/2027"),
    ])
    expect check("--student 'Maya Chen'") == printed(3, """
      Student    Status                   Due         Obligation
      Maya Chen  NO DATE                              notice of meeting on 2027-09-14
      Maya Chen  in 11 school days        2027-01-25  evaluation, for consent of 2026-11-02
      Maya Chen  after the calendar ends  2027-12-17  annual review, for IEP of 2026-12-17

      NO DATE: the count leaves the calendar, which covers 2026-08-24 to 2027-06-11. Extend it, or correct the date.
      """)
  })
}

test "a page has a row for each type, and none for a decision that's waiting" with scenarios {
  with_tool(() => {
    write_mail([
      email("5 Oct 2026", "Student: Maya Chen\nEvaluation type: Speech\nConsent signed: 10/5/2026"),
      email(
        "12 Oct 2026",
        "Student: Maya Chen\nEvaluation type: Psych\nConsent signed: 10/12/2026\nStudent: Maya Chen\nEvaluation type: OT\nConsent signed: 10/12/2026",
      ),
      email(
        "9 Nov 2026",
        "Student: Maya Chen\nEvaluation type: Speech\nEvaluation completed: 11/9/2026",
      ),
    ])
    expect check("--student 'Maya Chen'") == printed(1, """
      Student    Status                    Due         Obligation
      Maya Chen  OVERDUE by 4 school days  2026-12-18  evaluation (OT), for consent of 2026-10-12
      Maya Chen  OVERDUE by 4 school days  2026-12-18  evaluation (Psych), for consent of 2026-10-12
      """)
  })
}

test "a page keeps the usual order within a day" with scenarios {
  with_tool(() => {
    write_mail([
      email("30 Nov 2026", "Student: Maya Chen\nMeeting: 1/27/2027"),
      email("1 Dec 2026", "Student: Maya Chen\nEvaluation type: Speech\nFound eligible: 12/1/2026"),
      email(
        "8 Dec 2026",
        "Student: Maya Chen\nEvaluation type: OT\nEvaluation completed: 12/8/2026",
      ),
      email("12 Oct 2026", "Student: Ben Okafor\nConsent signed: 10/12/2026"),
    ])
    expect check("--student 'Maya Chen'") == printed(0, """
      Student    Status                  Due         Obligation
      Maya Chen  SOON, in 3 school days  2027-01-12  eligibility decision (OT), counted from 2026-12-08
      Maya Chen  SOON, in 3 school days  2027-01-12  IEP (Speech), for eligibility of 2026-12-01
      Maya Chen  SOON, in 3 school days  2027-01-12  notice of meeting on 2027-01-27
      """)
  })
}

test "on a page, what has one kind, type and date shares the whole report's row" with scenarios {
  with_tool(() => {
    write_mail([
      email("12 Oct 2026", typed_form("Al", "speech", "Consent signed: 10/11/2026")),
      email("12 Oct 2026", typed_form("Al", "Speech", "Consent signed: 10/10/2026")),
      email("12 Oct 2026", typed_form("Al", "SPEECH", "Consent signed: 10/10/2026")),
      email("12 Oct 2026", "Student: Al\nEligibility meeting: 1/26/2027\nMeeting: 1/26/2027"),
      email("13 Oct 2026", "Student: Al\nMeeting: 1/26/2027"),
    ])
    rows = model.table_rows(check("--student Al").stdout)
    expect rows == [
      "Al OVERDUE by 5 school days 2026-12-17 evaluation (Speech), for consent of 2026-10-10",
      "Al OVERDUE by 5 school days 2026-12-17 evaluation (speech), for consent of 2026-10-11",
      "Al SOON, in 2 school days 2027-01-11 notice of meeting on 2027-01-26",
      "Al SOON, in 2 school days 2027-01-11 notice of eligibility meeting on 2027-01-26",
    ]
    expect model.table_rows(check().stdout) == ["{rows[0]} office@school.example"]
  })
}

test "a page warns that the child's consent may be under another name" with scenarios {
  with_tool(() => {
    write_mail([
      email("1 Sep 2026", "Student: Maya Chen\nStudent ID: 1042\nFound not eligible: 9/1/2026"),
      email("5 Oct 2026", maya_consents),
    ])
    expect check("--student 'Maya Chen (1042)'") == printed(3, """
      Student           Status       Due  Obligation
      Maya Chen (1042)  nothing due       (last heard: found not eligible)

      This page may be incomplete: some of this child's mail may be under another name. See the report without --student.
      """)
  })
}

test "that warning comes last, and an overdue child's page still exits with 1" with scenarios {
  with_tool(() => {
    write_mail([
      email("5 Oct 2026", "Student: Jose Nunez\nConsent signed: 10/5/2026"),
      email("1 Dec 2026", "Student: José A. Núñez\nMeeting: 1/12/2027", header: utf8),
      email("2 Dec 2026", "See the attached scan."),
    ])
    expect check("--student 'Jose Nunez'") == printed(1, """
      Student     Status                    Due         Obligation
      Jose Nunez  OVERDUE by 9 school days  2026-12-11  evaluation, for consent of 2026-10-05

      This page may be incomplete: 1 message in the mailbox must be checked by hand. See the report without --student.

      This page may be incomplete: some of this child's mail may be under another name. See the report without --student.
      """)
  })
}

test "a page is found by the name and ID that the report shows, though the ID has no digit"
    with scenarios {
  with_tool(() => {
    write_mail([
      email("5 Oct 2026", "Student: Ana Ruiz\nStudent ID: CD\nConsent signed: 10/5/2026"),
      email("2 Nov 2026", "Student: Ruiz, Ana\nStudent ID: AB\nConsent signed: 11/2/2026"),
      email("1 Dec 2026", "Student: Ana Ruiz (AB)\nMeeting: 3/1/2027"),
    ])
    expect check("--student 'Ruiz, Ana (AB)'") == printed(0, """
      Student         Status             Due         Obligation
      Ruiz, Ana (AB)  in 11 school days  2027-01-25  evaluation, for consent of 2026-11-02
      Ruiz, Ana (AB)  in 25 school days  2027-02-12  notice of meeting on 2027-03-01
      """)
  })
}
