import ./events { Kind }
import ./samples { event }

test "a form that's mailed again on a later day is left out, in either order" {
  kind = each(Kind.all.filter(kind => kind.is_past))
  first = event(kind, "2026-10-05", each("2026-10-05", "2026-10-06"))
  again = event(kind, "2026-10-05", "2026-10-08")
  expect leave_out([first, again]) == [first] and leave_out([again, first]) == [first]
}

test "one of another date or kind isn't, and nor is a second one on the day itself" {
  first = event(:consent_signed, "2026-10-05", "2026-10-05")
  other = each(
    event(:consent_signed, "2026-10-06", "2026-10-08"),
    event(:consent_withdrawn, "2026-10-05", "2026-10-08"),
    Event { ..first, sent: first.sent + 1h },
  )
  expect leave_out([first, other]) == [first, other]
}

test "two copies of one message don't cancel each other" {
  late = event(:consent_signed, "2026-10-05", "2026-10-08")
  expect leave_out([late, late]) == [late, late]
}

test "an eligibility meeting is only announced anew after it was canceled" {
  first = event(:eligibility_meeting, "2026-12-15", "2026-11-02")
  again = event(:eligibility_meeting, "2026-12-15", "2026-11-12")
  canceled = event(:meeting_canceled, "2026-12-15", each("2026-11-09", "2026-11-12"))
  expect leave_out([first, again]) == [first]
  expect leave_out([first, canceled, again]) == [first, canceled, again]
}

test "a cancellation of another meeting, or at another time, doesn't make it new" {
  first = event(:eligibility_meeting, "2026-12-15", "2026-11-02")
  again = event(:eligibility_meeting, "2026-12-15", "2026-11-12")
  canceled = each(
    event(:meeting_canceled, "2026-12-16", "2026-11-09"),
    event(:meeting_canceled, "2026-12-15", "2026-11-01"),
    event(:meeting_canceled, "2026-12-15", "2026-11-02"),
    event(:meeting_canceled, "2026-12-15", "2026-11-13"),
  )
  expect leave_out([first, canceled, again]) == [first, canceled]
}

test "the very next day is late enough" {
  first = event(:consent_signed, "2026-10-05", "2026-10-05")
  expect leave_out([first, event(:consent_signed, "2026-10-05", "2026-10-06")]) == [first]
}
