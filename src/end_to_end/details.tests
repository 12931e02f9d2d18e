// `--detail`, which names the harmless labels on a district's own forms.
import server/scenarios
import /src/events { Kind }
import /src/main { check, maya_is_overdue, refusal, with_tool, write_mail }
import /src/sample_mail { email, html }

const with_details = "--detail homeroom --detail 'Referral date'"

test "--detail lets the district's own form be read" with scenarios {
  with_tool(() => {
    top = "Student: Maya Chen\nHomeroom: 12"
    write_mail([
      email("5 Oct 2026", "{top}\nReferral date: 9/28/2026\nConsent signed: 10/5/2026"),
      email("9 Nov 2026", "{top}\nChild: Ben Okafor\nEvaluation completed: 11/9/2026"),
    ])
    result = check(with_details)
    expect result.exit_code == 1 and result.stdout.contains(maya_is_overdue)
    expect result.stdout.lines().last_items(3) == [
      "Check these messages by hand:",
      `  Message 2, "Update", from office@school.example on 2026-11-09`,
      `    "Evaluation completed: 11/9/2026" wasn't counted: "Child: Ben Okafor" may be about another student, so repeat the Student line above it`,
    ]
  })
}

table FormLine        | text: Str {
  student             | "Student: Bo"
  student_id          | "Student ID: 7"
  other_child         | "Child: Cy"
  no_colon            | "Homeroom"
  evaluation_type     | "Evaluation type: Speech"
  consent             | "Consent signed: 10/5/2026 (Homeroom: 12)"
  withdrawal          | "Consent withdrawn: 10/5/2026"
  meeting             | "Meeting: 3/1/2027"
  meeting_type        | "Meeting type: Eligibility"
  notice              | "Notice sent: 10/5/2026"
  run_together        | "Homeroom: 12 Consent withdrawn: 10/5/2026"
  detail              | "*HOMEROOM* : 12"
  dated_detail        | "referral \u{a0}DATE: 9/28/2026"
  detail_with_address | "Homeroom: Pat Lee <pat@school.example>"
}

table Dress | start: Str     | end: Str {
  plain     | ""             | ""
  bold      | "<b>"          | "</b>"
  struck    | "<s>"          | "</s>"
  quoted    | "<blockquote>" | "</blockquote>"
}

type FormLines = List<(FormLine, Dress)> where it.size <= 8

fn write_form(subject: Str, lines: [(FormLine, Dress)], stand_in: Str?) {
  var body = "Student: Al<br>"
  for (line, dress) in lines {
    is_detail = line is :detail | :dated_detail | :detail_with_address
    text = if is_detail { stand_in else line.text } else { line.text }
    body += "{dress.start}{text.replace("<", "&lt;")}{dress.end}<br>"
  }

  write_mail([
    email("5 Oct 2026", "{body}Consent signed: 10/2/2026", subject: subject, header: html),
  ])
}

test "a --detail line is as harmless as Grade, and no other line changes" (lines: FormLines)
    with scenarios {
  with_tool(() => {
    for subject in ["Form", "Re: Form", "Fwd: Form"] {
      write_form(subject, lines, "Grade: 4")
      expected = check()
      write_form(subject, lines, none)
      expect check(with_details) == expected
    }
  })
}

test "a --detail that could hide what counts is refused by name" with scenarios {
  with_tool(() => {
    var labels: List<Text> = [
      "Student",
      "Student name",
      "Student ID",
      "Evaluation type",
      "Meeting type",
      "Consent revoked",
      "Meeting date",
      "Meeting scheduled",
      "IEP meeting",
      "Meeting cancelled",
      " consent  SIGNED ",
      "*Student*",
      "- Meeting",
      "Stu\u{ad}dent",
    ]
    for kind in Kind.all { labels.push(kind.label) }
    for label in labels {
      result = check("{with_details} --detail '{label}'")
      expect result == refusal("--detail \"{label}\": the tool already reads that label")
    }

    expect check("--detail ''") == refusal(`--detail "": a label can't be empty`)
    expect check("--detail ' '") == refusal(`--detail " ": a label can't be empty`)
    expect check("--detail Room:") == refusal(`--detail "Room:": a label can't have a colon`)
  })
}
