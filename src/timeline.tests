import ./samples { event, of_type, on, school_year }

fn district() -> District {
  District { calendar: school_year(), evaluation_days: 45, notice_days: 10 }
}

test "the next obligation is the one that's due first, and not the one that began first" {
  consent = event(:consent_signed, "2026-10-05", "2026-10-05")
  meeting = event(:meeting, "2026-11-20", "2026-10-20")
  notice = event(:notice_sent, "2026-11-20", "2026-11-02")
  expect district().next_obligation([]) is none
  expect district().next_obligation([consent, meeting])
    == Obligation { cause: meeting, due: on("2026-11-06") }
  expect district().next_obligation([consent, meeting, notice])
    == Obligation { cause: consent, due: on("2026-12-10") }
}

test "a deadline outside the calendar is undated, and hides no other" {
  consent = event(:consent_signed, "2027-05-10", "2027-05-10")
  meeting = event(:meeting, "2027-05-28", "2027-05-10")
  expect district().undated([consent, meeting]) == [consent]
  expect district().next_obligation([consent, meeting])?.cause == meeting
}

test "of evaluations due on one day, one with no type is first, and then they go alphabetically" {
  friday = of_type("Speech", event(:consent_signed, "2026-10-09", "2026-10-09"))
  saturday = of_type("motor", event(:consent_signed, "2026-10-10", "2026-10-10"))
  sunday = event(:consent_signed, "2026-10-11", "2026-10-11")
  expect district().next_obligation([friday, saturday])?.cause == saturday
  expect district().next_obligation([friday, saturday, sunday])?.cause == sunday
}

type Few = Int where 0 <= it < 8

test "the order of the events doesn't matter" (drawn: List<(events.Kind, Few, Few)>, cut: u8) {
  history = drawn.map(((kind, day, hour)) => {
    sent = Moment.epoch() + 1h * hour
    Event { kind, day: on("2026-11-23") + day, sent, sent_on: 0, sender: "" }
  })

  at = Int(cut) % (history.size + 1)
  shuffled = history[at..].reversed() + history[..at]
  short = District { ..district(), evaluation_days: 1, notice_days: 1 }
  expect short.next_obligation(shuffled) == short.next_obligation(history)
}

test "a deadline is overdue from the day after it" {
  friday = on("2027-01-15")
  expect status(school_year(), friday, on("2027-01-07"), 5) == :due_later(6)
  expect status(school_year(), friday, on("2027-01-08"), 5) == :due_soon(5)
  expect status(school_year(), friday, friday, 5) == :due_today
  expect status(school_year(), friday, on("2027-01-16"), 5) == :overdue(0)
  expect status(school_year(), friday, on("2027-01-19"), 5) == :overdue(1)
}
