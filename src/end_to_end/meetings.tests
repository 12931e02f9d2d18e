// When a meeting needs its notice.
import server/scenarios
import /src/main { check, outcome_of, printed, with_tool, write_mail }
import /src/model { Outcome }
import /src/sample_mail { email, maya_consents, typed_form, typed_forms }

test "a meeting that's moved to another hour still needs its notice" with scenarios {
  with_tool(() => {
    label = each("Meeting", "Eligibility meeting")
    moved = "Student: Maya Chen\nMeeting canceled: 1/12/2027\n{label}: 1/12/2027 at 3 PM"
    write_mail([
      email("5 Oct 2026", "Student: Maya Chen\n{label}: 1/12/2027 at 9 AM"),
      email("9 Nov 2026", moved),
    ])
    result = check()
    expect result.exit_code == 1 and result.stdout.contains("OVERDUE by 7 school days  2026-12-15")
    expect not result.stdout.contains("by hand")
  })
}

test "an eligibility meeting keeps its notice until each type is withdrawn" with scenarios {
  with_tool(() => {
    both: List<Str> = ["Maya Chen", "Ben Okafor"]
    meeting = "Eligibility meeting: 1/26/2027"
    expect outcome_of([
      email("2 Nov 2026", typed_forms(both, "Speech", "Consent signed: 11/2/2026")),
      email("9 Nov 2026", typed_forms(both, "OT", "Consent signed: 11/9/2026")),
      email("16 Nov 2026", "Student: Maya Chen\n{meeting}\nStudent: Ben Okafor\n{meeting}"),
      email("1 Dec 2026", typed_forms(both, "OT", "Consent withdrawn: 12/1/2026")),
      email("8 Dec 2026", typed_form("Ben Okafor", "Speech", "Consent withdrawn: 12/8/2026")),
    ])
      == Outcome {
        rows: [
          "Maya Chen SOON, in 2 school days 2027-01-11 notice of eligibility meeting on 2027-01-26 office@school.example",
          "Ben Okafor nothing due (last heard: consent withdrawn) office@school.example",
        ],
        listed: 0,
        exit_code: 0,
      }
  })
}

test "a withdrawn family isn't chased over a Meeting whose type is Eligibility" with scenarios {
  with_tool(() => {
    meetings = """
      Student: Maya Chen
      Meeting: 1/12/2027
      Meeting type: Eligibility

      Student: Ben Okafor
      Meeting: 1/12/2027
      Meeting type: Annual review and eligibility

      Student: Ana Ruiz
      Meeting type: ELIGIBILITY MEETING
      Meeting: 1/26/2027
      """
    withdrawn = "Consent withdrawn: 11/9/2026"
    expect outcome_of([
      email("5 Oct 2026", "{maya_consents}\n\nStudent: Ben Okafor\nConsent signed: 10/5/2026"),
      email("6 Oct 2026", meetings),
      email("9 Nov 2026", "Student: Maya Chen\n{withdrawn}\n\nStudent: Ben Okafor\n{withdrawn}"),
    ])
      == Outcome {
        rows: [
          "Ben Okafor OVERDUE by 7 school days 2026-12-15 notice of meeting on 2027-01-12 office@school.example",
          "Ana Ruiz SOON, in 2 school days 2027-01-11 notice of eligibility meeting on 2027-01-26 office@school.example",
          "Maya Chen nothing due (last heard: consent withdrawn) office@school.example",
        ],
        listed: 0,
        exit_code: 1,
      }
  })
}

test "a meeting is on unless a later message cancels it, and goes by its first date"
    with scenarios {
  with_tool(() => {
    write_mail([
      email(
        "1 Dec 2026",
        """
          Student: Maya Chen
          Meeting: 1/12/2027

          Student: Ben Okafor
          Meeting: 1/26/2027 at 9 AM
          """,
      ),
      email("2 Dec 2026", "Student: Maya Chen\nMeeting: 1/12/2027\nNotice sent: 12/2/2026"),
      email(
        "3 Dec 2026",
        "Student: Ben Okafor\nMeeting canceled: 1/26/2027\nMeeting: 1/26/2027 at 3 PM",
      ),
      email("4 Dec 2026", "Student: Ana Ruiz\nMeeting: 3/1/2027\nMeeting canceled: 3/1/2027"),
      email("7 Dec 2026", "Student: Sam Patel\nMeeting: 1/27/2027 (moved to 2/3)"),
    ])
    expect check() == printed(3, """
      Student     Status                  Due         Obligation                       Reported by
      Ben Okafor  SOON, in 2 school days  2027-01-11  notice of meeting on 2027-01-26  office@school.example
      Sam Patel   SOON, in 3 school days  2027-01-12  notice of meeting on 2027-01-27  office@school.example
      Ana Ruiz    in 25 school days       2027-02-12  notice of meeting on 2027-03-01  office@school.example
      Maya Chen   nothing due                         (last heard: notice sent)        office@school.example

      Check these messages by hand:
        Message 4, "Update", from office@school.example on 2026-12-04
          "meeting canceled: 2027-03-01" for Ana Ruiz is overruled by "meeting" above it, which has the same date
        Message 5, "Update", from office@school.example on 2026-12-07
          "Meeting: 1/27/2027 (moved to 2/3)" has more than one date, and only the first was counted
      """)
  })
}
