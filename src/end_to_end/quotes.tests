// What a message quotes, forwards or strikes out.
import server/scenarios
import /src/main { check, printed, with_tool, write_mail }
import /src/sample_mail { email, html }

test "a quote doesn't count, and a forward does" with scenarios {
  with_tool(() => {
    write_mail([
      email("1 Dec 2026", "Student: Maya Chen\nMeeting: 1/12/2027"),
      email("2 Dec 2026", "Student: Maya Chen\nMeeting canceled: 1/12/2027"),
      email("3 Dec 2026", "Student: Maya Chen\nMeeting: 1/12/2027"),
      email(
        "4 Dec 2026",
        "Thanks!\n\n> Student: Maya Chen\n> Meeting canceled: 1/12/2027",
        subject: "Re: Update",
      ),
      email(
        "12 Oct 2026",
        """
          From: Ada Okafor <ada@home.example>
          Subject: Consent

          Student: Ben Okafor
          Consent signed: 10/12/2026
          """,
        subject: "Fwd: Consent",
      ),
      email(
        "9 Nov 2026",
        "Student: Ana Ruiz\nConsent signed: 11/2/2026\n> Consent withdrawn: 11/9/2026",
      ),
    ])
    expect check() == printed(1, """
      Student     Status                    Due         Obligation                             Reported by
      Maya Chen   OVERDUE by 7 school days  2026-12-15  notice of meeting on 2027-01-12        office@school.example
      Ben Okafor  OVERDUE by 4 school days  2026-12-18  evaluation, for consent of 2026-10-12  office@school.example
      Ana Ruiz    in 11 school days         2027-01-25  evaluation, for consent of 2026-11-02  office@school.example

      Check these messages by hand:
        Message 4, "Re: Update", from office@school.example on 2026-12-04
          it has no typed summary
        Message 6, "Update", from office@school.example on 2026-11-09
          "Consent withdrawn: 11/9/2026" wasn't counted: it seems to be quoted from another message
      """)
  })
}

test "a struck line doesn't count, and a struck name ends the summary above it" with scenarios {
  with_tool(() => {
    write_mail([
      email("5 Oct 2026", "Student: Maya Chen\nConsent signed: 10/5/2026"),
      email("12 Oct 2026", "Student: Ben Okafor\nConsent signed: 10/12/2026"),
      email(
        "9 Nov 2026",
        "<p>Student: Maya Chen</p><p>Meeting: 3/1/2027</p><p><s>Consent withdrawn: 11/9/2026</s></p>",
        header: html,
      ),
      email(
        "10 Nov 2026",
        "<p>Student: Ben Okafor</p><p>Meeting: 3/1/2027</p><p><s>Student: Ana Ruiz</s></p><p>Consent withdrawn: 11/9/2026</p>",
        header: html,
      ),
    ])
    expect check() == printed(1, """
      Student     Status                    Due         Obligation                             Reported by
      Maya Chen   OVERDUE by 9 school days  2026-12-11  evaluation, for consent of 2026-10-05  office@school.example
      Ben Okafor  OVERDUE by 4 school days  2026-12-18  evaluation, for consent of 2026-10-12  office@school.example

      Check these messages by hand:
        Message 4, "Update", from office@school.example on 2026-11-10
          "Consent withdrawn: 11/9/2026" wasn't counted: "[struck-out text]" may be about another student, so repeat the Student line above it
      """)
  })
}
