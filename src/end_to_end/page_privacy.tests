// What one child's page mustn't show, since their family reads it.
import server/scenarios
import /src/main { check, printed, with_tool, write_mail }
import /src/model
import /src/sample_mail { email, typed_form, utf8 }

test "a page counts the messages to check, and quotes none of them" with scenarios {
  with_tool(() => {
    maya = "Student: Maya Chen\nMeeting: 1/26/2027"
    body = each(
      "{maya}\nHer friend Ben Okafor is next.\nConsent signed: 10/5/2026",
      "{maya}\nStudent: Ben Okafor\nConsent signed: soon",
      "{maya}\nNotice sent: with Ben Okafor's",
      "{maya}\n> Consent signed: 10/5/2026 for Ben Okafor",
    )
    write_mail([email("5 Oct 2026", body, subject: "About Ben Okafor")])
    expect check().stdout.contains("Ben Okafor")
    expect check("--student 'Maya Chen'") == printed(3, """
      Student    Status                  Due         Obligation
      Maya Chen  SOON, in 2 school days  2027-01-11  notice of meeting on 2027-01-26

      This page may be incomplete: 1 message in the mailbox must be checked by hand. See the report without --student.
      """)
  })
}

test "a page keeps a row whose type or sender names another child, without the name"
    with scenarios {
  with_tool(() => {
    (line, row) = each(
      (
        "Consent signed: 11/2/2026",
        "in 11 school days 2027-01-25 evaluation (TYPE), for consent of 2026-11-02",
      ),
      ("Consent signed: 5/4/2026", "NO DATE evaluation (TYPE), for consent of 2026-05-04"),
      ("Consent withdrawn: 11/2/2026", "nothing due (last heard: consent withdrawn)"),
    )
    sender = "ben.okafor@home.example"
    both = "Speech, with Ben Okafor"
    body = typed_form("Maya Chen", both, line) + "Student: Ben Okafor\nMeeting: 3/1/2027\n"
    write_mail([email("2 Nov 2026", body, sender: sender)])
    expect model.table_rows(check().stdout).has("Maya Chen {row.replace("TYPE", both)} {sender}")
    expect model.table_rows(check("--student 'Maya Chen'").stdout)
      == ["Maya Chen {row.replace("TYPE", "withheld")}"]
  })
}

test "a page has no senders, and no type with part of another child's name" with scenarios {
  with_tool(() => {
    others = ["José Núñez", "Robert (Bobby) Jones", "Ann Smith"].map(
      name => "Student: {name}\nConsent signed: 10/5/2026"
    )
    write_mail([
      email("5 Oct 2026", others.join("\n\n"), header: utf8),
      email(
        "12 Oct 2026",
        typed_form("Robert Smith", "Speech, with Jose", "Consent signed: 10/12/2026"),
        sender: "jose.nunez@school.example",
      ),
      email(
        "2 Nov 2026",
        typed_form("Robert Smith", "OT, with Bobby", "Consent signed: 11/2/2026"),
        sender: "robert.jones@school.example",
      ),
      email(
        "1 Dec 2026",
        typed_form("Robert Smith", "Motor planning", "Consent signed: 12/1/2026"),
        sender: "ada.okafor@home.example",
      ),
    ])
    expect check("--student 'Robert Smith'") == printed(1, """
      Student       Status                    Due         Obligation
      Robert Smith  OVERDUE by 4 school days  2026-12-18  evaluation (withheld), for consent of 2026-10-12
      Robert Smith  in 11 school days         2027-01-25  evaluation (withheld), for consent of 2026-11-02
      Robert Smith  in 28 school days         2027-02-18  evaluation (Motor planning), for consent of 2026-12-01
      """)
  })
}

test "a name of initials is withheld, and one with no letters looks like the child" with scenarios {
  with_tool(() => {
    write_mail([
      email(
        "2 Nov 2026",
        """
          Student: Maya Chen
          Evaluation type: Speech, with J. K.
          Consent signed: 11/2/2026
          """,
      ),
      email("1 Dec 2026", "Student: Maya Chen\nEvaluation type: Form J\nConsent signed: 12/1/2026"),
      email("5 Oct 2026", "Student: J. K.\nConsent signed: 10/5/2026"),
      email("12 Oct 2026", "Student: 1042\nConsent signed: 10/12/2026"),
    ])
    expect check("--student 'Maya Chen'") == printed(3, """
      Student    Status             Due         Obligation
      Maya Chen  in 11 school days  2027-01-25  evaluation (withheld), for consent of 2026-11-02
      Maya Chen  in 28 school days  2027-02-18  evaluation (Form J), for consent of 2026-12-01

      This page may be incomplete: some of this child's mail may be under another name. See the report without --student.
      """)
  })
}
