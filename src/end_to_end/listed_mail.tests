// The messages that are listed to be checked by hand.
import server/scenarios
import /src/main { check, printed, with_tool, write_mail }
import /src/sample_mail { email, maya_consents, typed_form }

test "a message that can't be read is never an all-clear, and can't steer the terminal"
    with scenarios {
  with_tool(() => {
    body = "Student: \u{1b}[2J\nMeeting: 1/20/27\nNotice sent: \u{1b}"
    write_mail([email("5 Oct 2026", body, subject: "=?utf-8?Q?a=0A=1B[2J?=")])
    result = check(today: "2026-10-06")
    expect result.exit_code == 3 and not result.stdout.has('\u{1b}')
    expect result.stdout.contains("Message 1, \"a\u{fffd}\u{fffd}[2J\", from office@school.example")
  })
}

test "a mistyped line beside one that counts is never an all-clear" with scenarios {
  with_tool(() => {
    body = "Student: Maya Chen\nMeeting: 3/1/2027\nConsent received: 10/5"
    write_mail([email("9 Nov 2026", body)])
    result = check()
    expect result.exit_code == 3 and result.stdout.contains("notice of meeting on 2027-03-01")
    expect result.stdout.contains("\"Consent received: 10/5\" wasn't counted")
  })
}

test "a finding with a remark or an IEP that's dated ahead is listed and not counted"
    with scenarios {
  with_tool(() => {
    write_mail([
      email("1 Dec 2026", "Student: Ben Okafor\nFound eligible: 12/1/2026"),
      email(
        "8 Dec 2026",
        """
          Student: Maya Chen
          Evaluation completed: 12/8/2026
          Student: Ben Okafor
          IEP completed: 12/15/2026
          """,
      ),
      email("14 Dec 2026", "Student: Maya Chen\nFound not eligible: 12/14/2026 (speech only)"),
    ])
    expect check() == printed(3, """
      Student     Status                  Due         Obligation                                     Reported by
      Ben Okafor  SOON, in 3 school days  2027-01-12  IEP, for eligibility of 2026-12-01             office@school.example
      Maya Chen   SOON, in 3 school days  2027-01-12  eligibility decision, counted from 2026-12-08  office@school.example

      Check these messages by hand:
        Message 2, "Update", from office@school.example on 2026-12-08
          "IEP completed: 12/15/2026" wasn't counted: its date is later than the message's
        Message 3, "Update", from office@school.example on 2026-12-14
          "Found not eligible: 12/14/2026 (speech only)" wasn't counted: its remark may change its meaning
      """)
  })
}

test "a withdrawal whose type isn't read is never an all-clear" with scenarios {
  with_tool(() => {
    consents = ["Ana Ruiz", "Ben Okafor", "Maya Chen"].map(name => {
      email(
        "2 Nov 2026",
        typed_form(name, "OT", "Consent signed: 10/5/2026")
          + typed_form(name, "Speech", "Consent signed: 11/2/2026"),
      )
    })

    withdrawn = "Consent withdrawn: 11/9/2026"
    write_mail(
      consents + [
        email("9 Nov 2026", "Student: Maya Chen\n{withdrawn}\nType of evaluation: Speech"),
        email("10 Nov 2026", "Student: Ben Okafor\n{withdrawn}\nEvaluation type - Speech"),
        email("12 Nov 2026", "Student: Ana Ruiz\n{withdrawn}\nEvaluation type:\nSpeech"),
      ]
    )
    expect check() == printed(3, """
      Student     Status       Due  Obligation                       Reported by
      Ana Ruiz    nothing due       (last heard: consent withdrawn)  office@school.example
      Ben Okafor  nothing due       (last heard: consent withdrawn)  office@school.example
      Maya Chen   nothing due       (last heard: consent withdrawn)  office@school.example

      Check these messages by hand:
        Message 4, "Update", from office@school.example on 2026-11-09
          "Type of evaluation: Speech" wasn't counted: give a type as in "Evaluation type: Speech"
        Message 5, "Update", from office@school.example on 2026-11-10
          "Evaluation type - Speech" wasn't counted: give a type as in "Evaluation type: Speech"
        Message 6, "Update", from office@school.example on 2026-11-12
          "Evaluation type:" wasn't counted: give a type as in "Evaluation type: Speech"
      """)
  })
}

test "prose, a detail or a type that's left empty isn't taken for a type" with scenarios {
  with_tool(() => {
    write_mail([
      email(
        "2 Nov 2026",
        """
          This type of form is new.

          Student: Maya Chen
          Evaluation type:
          Consent signed: 11/2/2026
          Disability type: SLD
          Meeting type: Annual
          Meeting: 3/1/2027
          """,
      ),
    ])
    expect check("--detail 'Disability type'") == printed(0, """
      Student    Status             Due         Obligation                             Reported by
      Maya Chen  in 11 school days  2027-01-25  evaluation, for consent of 2026-11-02  office@school.example
      """)
  })
}

test "a draft or a deleted message doesn't meet a notice or cancel its meeting" with scenarios {
  with_tool(() => {
    meeting = "Student: Maya Chen\nMeeting: 1/12/2027"
    canceled = "Student: Maya Chen\nMeeting canceled: 1/12/2027"
    write_mail([
      email("1 Dec 2026", meeting),
      email("2 Dec 2026", "{meeting}\nNotice sent: 12/2/2026", header: "X-Gmail-Labels: Drafts"),
      email("3 Dec 2026", canceled, header: "X-Gmail-Labels: Opened,Trash,Category Updates"),
      email(
        "4 Dec 2026",
        "{meeting}\nNotice sent: 12/4/2026",
        header: "X-Mozilla-Draft-Info: internal/draft; vcard=0",
      ),
      email("7 Dec 2026", canceled, header: "X-Unsent: 1"),
      email(
        "8 Dec 2026",
        "Student: Ben Okafor\nMeeting: 3/1/2027",
        header: "X-Gmail-Labels: Inbox,IEP Drafts",
      ),
    ])
    expect check() == printed(1, """
      Student     Status                    Due         Obligation                       Reported by
      Maya Chen   OVERDUE by 7 school days  2026-12-15  notice of meeting on 2027-01-12  office@school.example
      Ben Okafor  in 25 school days         2027-02-12  notice of meeting on 2027-03-01  office@school.example

      Check these messages by hand:
        Message 2, "Update", from office@school.example on 2026-12-02
          it wasn't counted, since it's marked as a draft or as deleted
        Message 3, "Update", from office@school.example on 2026-12-03
          it wasn't counted, since it's marked as a draft or as deleted
        Message 4, "Update", from office@school.example on 2026-12-04
          it wasn't counted, since it's marked as a draft or as deleted
        Message 5, "Update", from office@school.example on 2026-12-07
          it wasn't counted, since it's marked as a draft or as deleted
      """)
  })
}

test "a message with no date is listed without one" with scenarios {
  with_tool(() => {
    write_mail([email("someday", maya_consents, subject: "")])
    result = check()
    expect result.exit_code == 3
    expect result.stdout.contains(
      "Message 1, \"\", from office@school.example\n    it wasn't counted"
    )
  })
}

test "a message from a computer whose clock is years ahead is never an all-clear" with scenarios {
  with_tool(() => {
    write_mail([email("5 Oct 2037", maya_consents)])
    result = check(today: each<Str?>(none, "2027-01-07"))
    expect result.exit_code == 3 and not result.stdout.contains("Left out")
    expect result.stdout.contains(
      "on 2037-10-05\n    it wasn't counted, since its Date header is in the future"
    )
  })
}

test "a long line isn't printed again for each line below it" with scenarios {
  with_tool(() => {
    body = "Student: Al\n{"x".repeat(2000)}\n{"Meeting: 3/1/27\n".repeat(200)}"
    write_mail([email("5 Oct 2026", body)])
    size = check().stdout.size
    expect size < 20 * body.size
  })
}

test "a withdrawal doesn't count if it's flagged, dated in the future or undated" with scenarios {
  with_tool(() => {
    write_mail([
      email("5 Oct 2026", "Student: Maya Chen\nConsent signed: 10/5/2026"),
      email(
        "9 Nov 2026",
        "Student: Maya Chen\nConsent withdrawn: 11/9/2026",
        header: "X-Status: T",
      ),
      email(
        "10 Nov 2026",
        "Student: Maya Chen\nConsent withdrawn: 11/9/2026",
        header: "X-Mozilla-Status: 0009",
      ),
      email("9 Nov 2099", "Student: Maya Chen\nConsent withdrawn: 11/9/2026"),
      email("someday", "Student: Maya Chen\nConsent withdrawn: 11/9/2026"),
    ])
    expect check() == printed(1, """
      Student    Status                    Due         Obligation                             Reported by
      Maya Chen  OVERDUE by 9 school days  2026-12-11  evaluation, for consent of 2026-10-05  office@school.example

      Check these messages by hand:
        Message 2, "Update", from office@school.example on 2026-11-09
          it wasn't counted, since it's marked as a draft or as deleted
        Message 3, "Update", from office@school.example on 2026-11-10
          it wasn't counted, since it's marked as a draft or as deleted
        Message 4, "Update", from office@school.example on 2099-11-09
          it wasn't counted, since its Date header is in the future
        Message 5, "Update", from office@school.example
          it wasn't counted, since its Date header can't be read
      """)
  })
}

test "a mistyped event doesn't end a summary, and a line with a second label does" with scenarios {
  with_tool(() => {
    write_mail([
      email(
        "5 Oct 2026",
        """
          Student: Maya Chen
          Consent received: 10/5
          Date of birth: 3/4/2017
          Meeting: 3/1/2027
          """,
      ),
      email(
        "9 Nov 2026",
        """
          Student: Ben Okafor
          Consent signed: 11/2/2026
          Meeting: 1/12/2027 at 3 PM Student: Ana Ruiz
          Evaluation completed: 11/9/2026
          """,
      ),
    ])
    expect check() == printed(3, """
      Student     Status             Due         Obligation                             Reported by
      Ben Okafor  in 11 school days  2027-01-25  evaluation, for consent of 2026-11-02  office@school.example
      Maya Chen   in 25 school days  2027-02-12  notice of meeting on 2027-03-01        office@school.example

      Check these messages by hand:
        Message 1, "Update", from office@school.example on 2026-10-05
          "Consent received: 10/5" wasn't counted: it isn't a known label, a colon and a date
        Message 2, "Update", from office@school.example on 2026-11-09
          "Meeting: 1/12/2027 at 3 PM Student: Ana Ruiz" wasn't counted: it isn't a known label, a colon and a date
          "Evaluation completed: 11/9/2026" wasn't counted: "Meeting: 1/12/2027 at 3 PM Student: Ana Ruiz" may be about another student, so repeat the Student line above it
      """)
  })
}
