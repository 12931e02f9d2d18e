fn line_of(typed: Str) -> Line { read(typed, Details.empty()) }

test "every label that README.md and NOTES.md give" {
  (name, label) = each(
    ("Student", Label.student),
    ("Student name", :student),
    ("Student ID", :student_id),
    ("Evaluation type", :evaluation_type),
    ("Consent signed", :event(:consent_signed)),
    ("Consent withdrawn", :event(:consent_withdrawn)),
    ("Consent revoked", :event(:consent_withdrawn)),
    ("Evaluation completed", :event(:evaluation_completed)),
    ("Found eligible", :event(:found_eligible)),
    ("Found not eligible", :event(:found_not_eligible)),
    ("IEP completed", :event(:iep_completed)),
    ("Student exited", :event(:student_exited)),
    ("Meeting", :event(:meeting)),
    ("Meeting date", :event(:meeting)),
    ("Meeting scheduled", :event(:meeting)),
    ("IEP meeting", :event(:meeting)),
    ("Eligibility meeting", :event(:eligibility_meeting)),
    ("Meeting canceled", :event(:meeting_canceled)),
    ("Meeting cancelled", :event(:meeting_canceled)),
    ("Notice sent", :event(:notice_sent)),
  )
  expect line_of("{name}: x") == Line { text: "{name}: x", role: :labeled(label, "x") }
}

test "a line that seems meant as an event is noticed, whatever is wrong with it" {
  line = line_of(
    each(
      "Consent received: 10/5",
      "Consent received: yesterday",
      "Consent: yes",
      "Consent received 10/5",
      "Consent signed on October 5, 2026",
      "Consent revoked - 10/5/2026",
      "Consent withdrawn",
      "Consent signed-10/5/2026",
      "Concent signed: Oct 5",
      "Parent's consent: received on 10/5/2026 by mail",
      "1. Evaluation completed: 11/9/2026",
      "IEP meeting 3/1/2027 at 3:30 PM",
      "Found not eligible on 12/1/2026",
      "Found ineligible: 12/1/2026",
      "IEP completed-12/8/2026",
      "Student exited",
      "Meeting moved: next Tuesday",
      "Notice: 11/2",
      "Meeting time: March 1 at 3 PM",
      "Meeting: 3/1/2027 at 3 PM; Consent withdrawn: 11/9/2026",
    )
  )
  expect line.role is :flawed(:mistyped_event | :nameless_event)
}

test "no event is lost by running into the line above it" {
  line = line_of("Meeting: 3/1/2027 at 3 PM {each(Kind.all).shown()}: 11/9/2026")
  expect line.role == :flawed(:mistyped_event)
}

test "greetings, headers and signatures aren't" {
  line = line_of(
    each(
      "Hello,",
      "Meeting her was a pleasure.",
      "On Mon, Oct 5, 2026 at 9:05 AM Li Chen wrote:",
      "Sent: Monday, October 5, 2026 9:05 AM",
      "Subject: Consent signed: Maya, 10/5",
      "DOB: 3/4/2017",
      "Meeting location: Room 12",
      "Evaluation Coordinator",
      "Phone: 555-123-4567",
      "Office hours: 8-4",
      "NOTICE: This message is confidential.",
      "Confidentiality notice: This message is for its recipient alone.",
    )
  )
  expect line.role is not :flawed(_) | :labeled(_, _)
}

test "the user's details may have dates and accents, and may be labels that would be listed" {
  name = each("Salón", "Meeting time", "Consent received")
  typed = "{unicode.upper(name)}: 10/5/2026"
  expect line_of(typed).role is :flawed(:mistyped_event | :nameless_event)
  expect read(typed, Details([name])) == Line { text: typed, role: :harmless }
}

test "a name, an ID or a type with a second colon is flawed, and ends the summary" {
  label = each("Student", "Student name", "Student ID", "Evaluation type")
  text = "{label}:{each(" Al DOB: 3/4/2017", " Al Meeting: 3/1/2027", " Al Homeroom:", ": Al")}"
  expect read(text, Details(["Homeroom"])) == Line { text, role: :flawed(:second_colon) }
  expect line_of(text).may_name_student()
}

test "what stands for a quote or for struck text is known as that, and ends the summary" {
  omission = each(Omission.all)
  line = line_of(omission.marker)
  expect line.role == :omitted(omission) and line.may_name_student()
}
