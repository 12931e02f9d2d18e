import ./samples { on }

fn read_lines(lines: [Str]) -> Summary { read(lines.join("\n"), on("2026-11-02"), Details.empty()) }

fn maya(kind: Kind, date: Str) -> Entry {
  Entry { student: StudentName("Maya Chen"), kind, day: on(date) }
}

test "reads a summary among prose and other labels" {
  summary = read_lines([
    "Hello,",
    "Student: Maya Chen",
    "Date of birth: 3/4/2017",
    "Parent: Li Chen",
    "Consent signed: October 5, 2026",
    "Meeting her was a pleasure. The scan is attached.",
  ])
  expect summary == Summary { entries: [maya(:consent_signed, "2026-10-05")] }
}

test "case, spaces, bullets and bold don't matter" {
  summary = read_lines(["*STUDENT:*\u{a0}Maya  Chen\u{200b} ", " - consent  Revoked : 11/2/2026"])
  expect summary == Summary { entries: [maya(:consent_withdrawn, "2026-11-02")] }
}

test "each line is about the student above it, and an ID is part of the name" {
  summary = read_lines([
    "Student: Maya Chen",
    "Evaluation completed: 2026-10-30",
    "Student: Maya Chen",
    "Meeting cancelled: 2026-12-01",
    "Student ID: 77",
  ])
  other = Entry { ..maya(:meeting_canceled, "2026-12-01"), student: StudentName("Maya Chen", "77") }

  expect summary == Summary { entries: [maya(:evaluation_completed, "2026-10-30"), other] }
}

test "a notice is recorded under its meeting's date" {
  summary = read_lines(["Student: Maya Chen", "Notice sent: 11/2/26", "Meeting: 12/1/26 at 3:30"])
  expect summary
    == Summary { entries: [maya(:notice_sent, "2026-12-01"), maya(:meeting, "2026-12-01")] }
}

test "a notice on the day of its meeting is late, but counts" {
  expect read_lines(["Student: Maya Chen", "Eligibility meeting: 11/2/26", "Notice sent: 11/2/26"])
    == Summary {
      entries: [maya(:eligibility_meeting, "2026-11-02"), maya(:notice_sent, "2026-11-02")],
    }
}

test "a bad line is reported, and the others still count" {
  (line, reason) = each(
    ("Consent withdrawn: no", "its date can't be read"),
    ("Evaluation completed:", "its date can't be read"),
    ("Evaluation completed: 2026-11-03", "its date is later than the message's"),
    ("Found eligible: 2026-11-03", "its date is later than the message's"),
    ("Found not eligible: 2026-11-03", "its date is later than the message's"),
    ("IEP completed: 2026-11-03", "its date is later than the message's"),
    ("Student exited: 2026-11-03", "its date is later than the message's"),
    ("Notice sent: 2026-11-03", "its date is later than the message's"),
    ("Notice sent: 2026-11-02", "its date is after the meeting"),
    ("Concent signed: 2026-10-05", "it isn't a known label, a colon and a date"),
    ("Consent received: 10/5", "it isn't a known label, a colon and a date"),
    ("Consent signed - 2026-10-05", "it isn't a known label, a colon and a date"),
    (
      "Meeting: 2026-12-01",
      "Maya Chen already has such a line, so repeat the Student line above it",
    ),
  )
  expect read_lines(["Student: Maya Chen", "Meeting: 2026-10-30", line]) == Summary {
    entries: [maya(:meeting, "2026-10-30")],
    problems: ["\"{line}\" wasn't counted: {reason}"],
  }
}

test "a line that may name another student ends the summary" {
  stop = each(
    "Child: Ben Okafor",
    "Studnet: Ben Okafor",
    "Student - Ben Okafor",
    "Ben Okafor",
    "And here's the news about Ben.",
    "Studnet ID: 77",
    "#1042",
    "王芳",
  )
  line = each(
    "Evaluation completed: 11/2/2026",
    "Consent withdrawn: 11/2/2026",
    "Consent signed: 11/2/2026",
    "Meeting canceled: 3/1/2027",
    "Notice sent: 11/2/2026",
    "Student ID: 77",
    "Evaluation type: Speech",
  )
  reason = "\"{stop}\" may be about another student, so repeat the Student line above it"
  expect read_lines(["Student: Maya Chen", "Meeting: 3/1/2027", each("", "Grade: 4"), stop, line])
    == Summary {
      entries: [maya(:meeting, "2027-03-01")],
      problems: ["\"{line}\" wasn't counted: {reason}"],
    }
}

test "so does such a line that's listed itself" {
  stop = each(
    "Meeting: 3/5/2027",
    "Meeting for Ben: 3/5/2027",
    "Evaluation for: Ben Okafor",
    "Evaluation for: Ben, 11/2",
    "Consent signed: 10/5/2026 (by mail) Student: Ben Okafor",
    "Parent: Ada Okafor,Student name: Ben Okafor",
  )
  summary =
    read_lines(["Student: Maya Chen", "Meeting: 3/1/2027", stop, "Evaluation completed: 11/2/26"])
  expect summary.entries == [maya(:meeting, "2027-03-01")] and summary.problems.size == 2
}

test "a blank line, a rule or a known detail doesn't" {
  between = each("", "-----", "Grade: 4", "CASE MANAGER: Pat Lee", "Meeting time: 3:30 PM")
  expect read_lines(["Student: Maya Chen", between, "Evaluation completed: 11/2/2026"])
    == Summary { entries: [maya(:evaluation_completed, "2026-11-02")] }
}

test "nor does a mistyped event, which is listed" {
  between = each("Consent received: 10/5", "Consent received: October 5, 2026")
  expect read_lines(["Student: Maya Chen", between, "Meeting: 3/1/2027"]) == Summary {
    entries: [maya(:meeting, "2027-03-01")],
    problems: ["\"{between}\" wasn't counted: it isn't a known label, a colon and a date"],
  }
}

test "the next Student line starts afresh" {
  expect read_lines([
    "Student: Al", "Meeting: 3/1/27", "Also:", "Student: Maya Chen", "Meeting: 3/1/27",
  ])
    == Summary {
      entries: [
        Entry { ..maya(:meeting, "2027-03-01"), student: StudentName("Al") },
        maya(:meeting, "2027-03-01"),
      ],
    }
}

test "a notice isn't guessed to be for one meeting or another" {
  meetings = each("", "Meeting: soon", "Meeting: 2026-12-01\nEligibility meeting: 2026-12-08")
  summary = read_lines(["Student: Maya Chen", meetings, "Notice sent: 2026-11-02"])
  expect summary.entries.all(entry => entry.kind is not :notice_sent)
  expect summary.problems.any(problem => problem.contains("exactly one Meeting line"))
}

test "nor is it for a meeting that's past the end of its summary" {
  below = each("Child: Ben\nMeeting: 12/1/26", "Meeting: 12/1/26\nMeeting: 12/8/26")
  summary = read_lines(["Student: Maya Chen", "Notice sent: 2026-11-02", below])
  expect summary.entries.all(entry => entry.kind is not :notice_sent)
  expect summary.problems[0].contains("exactly one Meeting line")
}

test "a line that loses a tie to one above it is listed" {
  (above, below) = each(
    ("meeting", "meeting canceled"),
    ("eligibility meeting", "meeting canceled"),
    ("evaluation completed", "consent signed"),
    ("consent withdrawn", "consent signed"),
  )
  first = "Student: AL\n{above}: 11/2/26"
  second = "Student: Al\n{below}: 11/2/26"
  expect read_lines([first, second]).problems == [
    "\"{below}: 2026-11-02\" for Al is overruled by \"{above}\" above it, which has the same date",
  ]
  expect read_lines([second, first]).problems.is_empty()
  expect read_lines([first, second.replace("Al", "Bo")]).problems.is_empty()
  expect read_lines([first, second.replace("11/2", "11/1")]).problems.is_empty()
}

test "only a line whose type goes with it can overrule a consent" {
  (above, below, is_listed) =
    each(("OT", "Speech", false), ("OT", "ot", true), ("", "OT", true), ("OT", "", true))
  summary = read_lines([
    "Student: Al",
    "Evaluation type: {above}",
    "{each("Consent withdrawn", "Evaluation completed")}: 11/2/26",
    "Student: Al",
    "Evaluation type: {below}",
    "Consent signed: 11/2/26",
  ])
  expect summary.entries.size == 2 and summary.problems.size == Int(is_listed)
}

test "a type goes to its own summary's forms, and not to a meeting" {
  summary = read_lines([
    "Student: Maya Chen",
    "Consent signed: 10/5/26",
    "Evaluation type: Speech",
    "Evaluation completed: 11/2/26",
    "Eligibility meeting: 3/1/27",
    "Student: Maya Chen",
    "Consent signed: 10/6/26",
    "And Ben:",
    "Evaluation type: OT",
  ])
  expect summary.entries.map(entry => entry.evaluation.shown) == ["Speech", "Speech", "", ""]
}

test "a finding takes its summary's type, and an IEP and an exit don't" {
  summary = read_lines([
    "Student: Maya Chen",
    "Evaluation type: Speech",
    "Found eligible: 11/2/26",
    "Found not eligible: 11/2/26",
    "IEP completed: 11/2/26",
    "Student exited: 11/2/26",
  ])
  expect summary.entries.map(entry => entry.evaluation.shown) == ["Speech", "Speech", "", ""]
  expect summary.problems.is_empty()
}

test "a second type ends the summary, even after an empty one" {
  first = each("Speech", "")
  summary = read_lines([
    "Student: Maya Chen",
    "Evaluation type: {first}",
    "Consent signed: 10/5/26",
    "Evaluation type: OT",
    "Evaluation completed: 11/2/26",
  ])
  expect summary.entries
    == [Entry { ..maya(:consent_signed, "2026-10-05"), evaluation: EvaluationType(first) }]
  expect summary.problems.size == 2
}

test "a Meeting type makes an eligibility meeting only in its own summary" {
  said = "Meeting type: Eligibility"
  (below, kind) = each(
    ("Meeting type: Annual review\n{said}", Kind.eligibility_meeting),
    ("Child: Ben\n{said}", :meeting),
    ("Student: Maya Chen\n{said}\nMeeting: 3/8/27", :meeting),
    ("Eligibility meeting: 3/8/27\n{said}", :meeting),
  )
  summary = read_lines(["Student: Maya Chen", "Meeting: 3/1/27", below])
  expect summary.entries[0] == maya(kind, "2027-03-01") and summary.problems.is_empty()
}

test "a line with a second date is listed, and counts by its first" {
  line =
    each("Meeting: 3/1/2027 (moved to 1/12/2027)", "Meeting: 3/1/2027 at 3 PM and 1/12 at 9 AM")
  expect read_lines(["Student: Maya Chen", line]) == Summary {
    entries: [maya(:meeting, "2027-03-01")],
    problems: ["\"{line}\" has more than one date, and only the first was counted"],
  }
}

const read_as_completions: List<Kind> = [
  :evaluation_completed,
  :found_eligible,
  :found_not_eligible,
  :iep_completed,
  :student_exited,
]

test "an event line is read without a problem only if it has one date" (kind: Kind) {
  first = each("11/2/2026", "2026-11-02", "November 2, 2026")
  layout =
    each("X (now Y)", "X (Monday), now Y", "X at 3 PM and Y", "X at 3 (or Y)", "X or Y", "X Y")
  (second, is_date) = each(("10/30/2026", true), ("10/30", true), ("Oct 30th", true), ("Li", false))
  meeting = if kind is :notice_sent { "Meeting: 12/1/2026" } else { "" }
  line = "{kind.label}: {layout.replace("X", first).replace("Y", second)}"
  minds_remarks = read_as_completions.has(kind) or kind is :consent_withdrawn
  is_remark = layout.has('(') or layout.contains(" at ")
  expect read_lines(["Student: Al", meeting, line]).problems.is_empty()
    == (is_remark and not is_date and not (minds_remarks and layout.has('(')))
}

test "no remark goes unseen on a line that ends a consent, or changes any other" (kind: Kind) {
  remark =
    each("(speech only)", "(Monday)", "()", "(in part", "at 3 PM (OT)", "(OT).", "(or 10/30)")
  line = "{kind.label}: 11/2/2026 {remark}"
  meeting = if kind is :notice_sent { "Meeting: 12/1/2026" } else { "" }
  counted = read_lines(["Student: Al", meeting, "{kind.label}: 11/2/2026"]).entries
  expect read_lines(["Student: Al", meeting, line]) == match kind {
    _ if read_as_completions.has(kind) => Summary {
      problems: ["\"{line}\" wasn't counted: its remark may change its meaning"],
    }
    :consent_withdrawn => Summary {
      entries: counted,
      problems: ["\"{line}\" was counted, but its remark may change its meaning"],
    }
    _ if remark.has('/') => Summary {
      entries: counted,
      problems: ["\"{line}\" has more than one date, and only the first was counted"],
    }
    else => Summary { entries: counted }
  }
}

test "a summary needs both a student and an event" {
  expect read_lines(["I take back my consent."]).problems == ["it has no typed summary"]
  expect read_lines(["Student: Maya Chen"]).problems == ["it names Maya Chen, but no event"]

  nameless = read_lines([each("", "Student:"), "Consent signed: 2026-10-05"])
  expect nameless.entries.is_empty()
  expect nameless.problems.last()
    == "\"Consent signed: 2026-10-05\" wasn't counted: it needs a Student line with a name above it"
}

test "no text is passed over in silence" (text: Text, sent_on: Day) {
  expect read(text, sent_on, Details.empty()) != Summary {}
}

table Field       | text: Str {
  student         | "Student: Maya Chen"
  student_name    | "*STUDENT NAME* : Maya Chen"
  id              | "Student ID: 8"
  evaluation_type | "Evaluation type: Speech"
  consent         | "Consent signed: 10/5/2026"
  birthday        | "DOB: 3/4/2017"
  grade           | "Grade:3"
  unfilled        | "Case manager:"
  own_detail      | "Homeroom: 12"
  unknown         | "Primary home language: Spanish"
}

table Gap    | text: Str {
  new_line   | "\n"
  blank_line | "\n\n"
  spaces     | "    "
  tab        | "\t"
  bar        | " | "
}

type Fields = List<(Gap, Field)> where it.size <= 5

test "however a form's fields share lines, its last event is listed or counts as it was filled in" (
  fields: Fields,
) {
  between = fields.map(((gap, field)) => "{gap.text}{field.text}").join("")
  form = "Student: Maya Chen{between}\nConsent withdrawn: 11/2/2026"
  summary = read(form, on("2026-11-02"), Details(["Homeroom"]))
  for entry in summary.entries {
    expect ["", "8"].any(id => entry.student == StudentName("Maya Chen", id))
    expect entry.evaluation.shown is "" | "Speech"
  }

  expect summary.entries.any(entry => entry.kind is :consent_withdrawn)
    != summary.problems.any(problem => problem.starts_with("\"Consent withdrawn"))
}

table TypeLine  | text: Str {
  right         | "Evaluation type: Speech"
  reworded      | "Type of evaluation: Speech"
  misspelled    | "Evaluaton TYPE: Speech"
  short         | "*Type:* Speech"
  hyphenated    | "Eval-type(s): Speech"
  like_an_event | "Consent type: Speech"
  dated         | "Type: Speech, 11/2/2026"
  no_colon      | "Evaluation type Speech"
  dash          | "• EVALUATION  TYPE - Speech"
  wrapped_label | "Evaluation type\nSpeech"
  wrapped       | "Evaluation type:\nSpeech"
  wrapped_far   | "Evaluation type:\n\n\u{a0}\nSpeech and language"
}

type Place = Int where 0 <= it <= 5

test "wherever and however a type is given, its form has it, or that line is listed once" (
  kind: Kind,
  typed: TypeLine,
  place: Place,
) {
  var lines: List<Str> = ["Hello,", "Student: Al", "{kind.label}: 11/2/2026", "Grade: 4", "Thanks"]
  lines.insert(place, typed.text)
  summary = read_lines(lines)
  line = typed_line.read(typed.text.lines()[0], Details.empty()).text
  is_read = typed is :right and 2 <= place <= 4
  expect summary.problems.count(problem => problem.starts_with("\"{line}\" wasn't counted"))
    == Int(not is_read)
  for entry in summary.entries {
    expect entry.evaluation.shown == if is_read and kind.takes_type { "Speech" } else { "" }
  }
}

test "an empty type isn't listed unless prose comes next" {
  below = each(
    "",
    "Grade: 4\nThanks",
    "Homeroom: 12",
    "Meeting: 3/1/27",
    "Student: Bo\nMeeting: 3/1/27",
    "-----",
  )
  expect read_lines(["Student: Al", "Consent signed: 11/2/26", "Evaluation type:", below]).problems
    .is_empty()
}

test "nor is a type that's given, a longer word, or a mention of a type" {
  below = each(
    "Evaluation type: OT\nThanks",
    "Typed by: Pat",
    "Note: any type",
    "The evaluation type is new",
  )
  expect read_lines(["Student: Al", "Consent signed: 11/2/26", below]).problems.is_empty()
}

test "a mistyped type doesn't make a summary" {
  expect read_lines([each("Ticket type: Repair", "Evaluation type - Speech")]).problems
    == ["it has no typed summary"]
}
