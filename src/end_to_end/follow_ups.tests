// What follows an evaluation: the decision, the IEP, the annual review and an exit.
import server/scenarios { CommandResult }
import /src/main { check, printed, with_tool, write_mail }
import /src/sample_mail { email }

test "each child is followed from evaluation to annual review" with scenarios {
  with_tool(() => {
    write_mail([
      email(
        "14 Sep 2026",
        """
          Student: Maya Chen
          Consent signed: 9/14/2026
          Student: Ben Okafor
          Consent signed: 9/14/2026
          Student: Ana Ruiz
          Consent signed: 9/14/2026
          Student: Sam Patel
          Consent signed: 9/14/2026
          Student: Lee Wong
          Consent signed: 9/14/2026
          """,
      ),
      email(
        "9 Nov 2026",
        """
          Student: Maya Chen
          Evaluation completed: 11/9/2026
          Student: Ben Okafor
          Evaluation completed: 11/9/2026
          Student: Ana Ruiz
          Evaluation completed: 11/9/2026
          Student: Sam Patel
          Evaluation completed: 11/9/2026
          Student: Lee Wong
          Evaluation completed: 11/9/2026
          """,
      ),
      email(
        "1 Dec 2026",
        """
          Student: Ben Okafor
          Found eligible: 12/1/2026
          Student: Sam Patel
          Found eligible: 12/1/2026
          Student: Ana Ruiz
          Found not eligible: 12/1/2026
          """,
      ),
      email(
        "8 Dec 2026",
        """
          Student: Sam Patel
          IEP completed: 12/8/2026
          Student: Lee Wong
          IEP completed: 12/8/2026
          """,
      ),
    ])
    expect check() == printed(1, """
      Student     Status                     Due         Obligation                                     Reported by
      Lee Wong    OVERDUE by 14 school days  2026-12-04  eligibility decision, counted from 2026-11-09  office@school.example
      Maya Chen   OVERDUE by 14 school days  2026-12-04  eligibility decision, counted from 2026-11-09  office@school.example
      Ben Okafor  SOON, in 3 school days     2027-01-12  IEP, for eligibility of 2026-12-01             office@school.example
      Sam Patel   after the calendar ends    2027-12-08  annual review, for IEP of 2026-12-08           office@school.example
      Ana Ruiz    nothing due                            (last heard: found not eligible)               office@school.example
      """)
  })
}

test "a decision waits for the evaluations that were consented to before it" with scenarios {
  with_tool(() => {
    write_mail([
      email(
        "14 Sep 2026",
        """
          Student: Maya Chen
          Evaluation type: Speech
          Consent signed: 9/14/2026
          Student: Ben Okafor
          Evaluation type: Speech
          Consent signed: 9/14/2026
          Student: Ana Ruiz
          Evaluation type: Speech
          Consent signed: 9/14/2026
          Student: Sam Patel
          Evaluation type: Speech
          Consent signed: 9/14/2026
          """,
      ),
      email(
        "2 Nov 2026",
        """
          Student: Maya Chen
          Evaluation type: OT
          Consent signed: 11/2/2026
          Student: Ben Okafor
          Evaluation type: OT
          Consent signed: 11/2/2026
          Student: Ana Ruiz
          Evaluation type: OT
          Consent signed: 11/2/2026
          """,
      ),
      email(
        "9 Nov 2026",
        """
          Student: Maya Chen
          Evaluation type: Speech
          Evaluation completed: 11/9/2026
          Student: Ben Okafor
          Evaluation type: Speech
          Evaluation completed: 11/9/2026
          Student: Ana Ruiz
          Evaluation type: Speech
          Evaluation completed: 11/9/2026
          Student: Sam Patel
          Evaluation type: Speech
          Evaluation completed: 11/9/2026
          """,
      ),
      email(
        "8 Dec 2026",
        """
          Student: Ben Okafor
          Evaluation type: OT
          Evaluation completed: 12/8/2026
          Student: Ana Ruiz
          Evaluation type: OT
          Consent withdrawn: 12/8/2026
          Student: Sam Patel
          Evaluation type: OT
          Consent signed: 12/8/2026
          """,
      ),
    ])
    expect check() == printed(1, """
      Student     Status                     Due         Obligation                                              Reported by
      Sam Patel   OVERDUE by 14 school days  2026-12-04  eligibility decision (Speech), counted from 2026-11-09  office@school.example
      Ana Ruiz    SOON, in 3 school days     2027-01-12  eligibility decision (Speech), counted from 2026-12-08  office@school.example
      Ben Okafor  SOON, in 3 school days     2027-01-12  eligibility decision (OT), counted from 2026-12-08      office@school.example
      Maya Chen   in 11 school days          2027-01-25  evaluation (OT), for consent of 2026-11-02              office@school.example
      """)
  })
}

test "a decision or an IEP goes with its consents, and a review doesn't" with scenarios {
  with_tool(() => {
    write_mail([
      email("15 Dec 2025", "Student: Sam Patel\nIEP completed: 12/15/2025"),
      email(
        "14 Sep 2026",
        """
          Student: Maya Chen
          Consent signed: 9/14/2026
          Student: Ana Ruiz
          Evaluation type: Speech
          Consent signed: 9/14/2026
          Student: Ana Ruiz
          Evaluation type: OT
          Consent signed: 9/14/2026
          """,
      ),
      email("5 Oct 2026", "Student: Ben Okafor\nFound eligible: 10/5/2026"),
      email(
        "9 Nov 2026",
        """
          Student: Maya Chen
          Evaluation completed: 11/9/2026
          Student: Ana Ruiz
          Evaluation completed: 11/9/2026
          """,
      ),
      email(
        "8 Dec 2026",
        """
          Student: Maya Chen
          Consent withdrawn: 12/8/2026
          Student: Ben Okafor
          Consent withdrawn: 12/8/2026
          Student: Sam Patel
          Consent withdrawn: 12/8/2026
          Student: Ana Ruiz
          Evaluation type: OT
          Consent withdrawn: 12/8/2026
          """,
      ),
    ])
    expect check() == printed(1, """
      Student     Status                     Due         Obligation                                     Reported by
      Ana Ruiz    OVERDUE by 14 school days  2026-12-04  eligibility decision, counted from 2026-11-09  office@school.example
      Sam Patel   OVERDUE by 7 school days   2026-12-15  annual review, for IEP of 2025-12-15           office@school.example
      Ben Okafor  nothing due                            (last heard: consent withdrawn)                office@school.example
      Maya Chen   nothing due                            (last heard: consent withdrawn)                office@school.example
      """)
  })
}

test "the days for a decision and an IEP can be set" with scenarios {
  with_tool(() => {
    write_mail([
      email(
        "9 Nov 2026",
        """
          Student: Maya Chen
          Evaluation type: OT
          Evaluation completed: 11/9/2026
          Student: Maya Chen
          Evaluation type: Speech
          Evaluation completed: 11/9/2026
          Student: Ben Okafor
          Meeting: 1/12/2027
          """,
      ),
      email(
        "14 Dec 2026",
        """
          Student: Maya Chen
          Evaluation type: OT
          Found not eligible: 12/1/2026
          Student: Ben Okafor
          Evaluation type: Speech
          Found eligible: 12/14/2026
          """,
      ),
    ])
    stdout = """
      IEP deadlines as of 2027-01-07
      Evaluations are due 45 school days after consent, and notices 10 school days before a meeting.
      Eligibility decisions are due 10 school days after evaluation, and IEPs 1 school day after eligibility.

      Student     Status                     Due         Obligation                                              Reported by
      Maya Chen   OVERDUE by 19 school days  2026-11-24  eligibility decision (Speech), counted from 2026-11-09  office@school.example
      Ben Okafor  OVERDUE by 7 school days   2026-12-15  IEP (Speech), for eligibility of 2026-12-14             office@school.example

      """
    expect check("--eligibility-days 10 --iep-days 1") == CommandResult { exit_code: 1, stdout }
  })
}

test "a review is due by its anniversary, whatever the calendar covers" with scenarios {
  with_tool(() => {
    write_mail([
      email(
        "24 Aug 2026",
        """
          Student: Maya Chen
          IEP completed: 12/22/2025
          Student: Ben Okafor
          IEP completed: 1/16/2026
          Student: Ana Ruiz
          IEP completed: 10/1/2025
          Student: Lee Wong
          IEP completed: 10/1/2025
          Student: Sam Patel
          IEP completed: 6/2/2025
          """,
      ),
      email("28 Sep 2026", "Student: Ana Ruiz\nIEP completed: 9/28/2026"),
      email(
        "9 Nov 2026",
        """
          Student: Lee Wong
          Evaluation type: OT
          Found not eligible: 11/9/2026
          """,
      ),
    ])
    expect check() == printed(1, """
      Student     Status                     Due         Obligation                            Reported by
      Lee Wong    OVERDUE by 56 school days  2026-10-01  annual review, for IEP of 2025-10-01  office@school.example
      Maya Chen   OVERDUE by 4 school days   2026-12-18  annual review, for IEP of 2025-12-22  office@school.example
      Sam Patel   NO DATE                                annual review, for IEP of 2025-06-02  office@school.example
      Ben Okafor  SOON, in 6 school days     2027-01-15  annual review, for IEP of 2026-01-16  office@school.example
      Ana Ruiz    after the calendar ends    2027-09-28  annual review, for IEP of 2026-09-28  office@school.example

      NO DATE: the count leaves the calendar, which covers 2026-08-24 to 2027-06-11. Extend it, or correct the date.
      """)
  })
}

test "an exit drops all that came before it but a notice" with scenarios {
  with_tool(() => {
    write_mail([
      email("24 Aug 2026", "Student: Ben Okafor\nIEP completed: 10/1/2025"),
      email(
        "5 Oct 2026",
        """
          Student: Maya Chen
          Consent signed: 10/5/2026
          Student: Sam Patel
          Meeting: 1/26/2027
          Student: Lee Wong
          Evaluation completed: 10/5/2026
          Found eligible: 10/5/2026
          IEP completed: 10/5/2026
          """,
      ),
      email("2 Nov 2026", "Student: Ana Ruiz\nConsent signed: 11/2/2026"),
      email(
        "9 Nov 2026",
        """
          Student: Maya Chen
          Student exited: 11/9/2026
          Student: Ben Okafor
          Student exited: 11/9/2026
          Student: Sam Patel
          Student exited: 11/9/2026
          Student: Ana Ruiz
          Student exited: 6/12/2026
          """,
      ),
    ])
    expect check() == printed(0, """
      Student     Status                   Due         Obligation                             Reported by
      Sam Patel   SOON, in 2 school days   2027-01-11  notice of meeting on 2027-01-26        office@school.example
      Ana Ruiz    in 11 school days        2027-01-25  evaluation, for consent of 2026-11-02  office@school.example
      Lee Wong    after the calendar ends  2027-10-05  annual review, for IEP of 2026-10-05   office@school.example
      Ben Okafor  nothing due                          (last heard: student exited)           office@school.example
      Maya Chen   nothing due                          (last heard: student exited)           office@school.example
      """)
  })
}
