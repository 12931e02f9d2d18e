test "every label that README.md and NOTES.md give" {
  (name, label) = each(
    ("Student", Label.student),
    ("Student name", :student),
    ("Student ID", :student_id),
    ("Consent signed", :event(:consent_signed)),
    ("Consent withdrawn", :event(:consent_withdrawn)),
    ("Consent revoked", :event(:consent_withdrawn)),
    ("Evaluation completed", :event(:evaluation_completed)),
    ("Meeting", :event(:meeting)),
    ("Meeting date", :event(:meeting)),
    ("Meeting scheduled", :event(:meeting)),
    ("IEP meeting", :event(:meeting)),
    ("Eligibility meeting", :event(:eligibility_meeting)),
    ("Meeting canceled", :event(:meeting_canceled)),
    ("Meeting cancelled", :event(:meeting_canceled)),
    ("Notice sent", :event(:notice_sent)),
  )
  expect read("{name}: x") == Line { text: "{name}: x", label, value: "x" }
}
