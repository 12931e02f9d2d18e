import ./duties { owed }
import ./events { Event }
import ./samples { district, event, of_type, on, school_year, span }

fn duty_from(cause: Event) -> Duty { Duty { cause, start: cause.day } }

test "the next obligation is the one that's due first, and not the one that began first" {
  consent = event(:consent_signed, "2026-10-05", "2026-10-05")
  meeting = event(:meeting, "2026-11-20", "2026-10-20")
  notice = event(:notice_sent, "2026-11-20", "2026-11-02")
  expect district().next_obligation(owed([])) is none
  expect district().next_obligation(owed([consent, meeting]))
    == Obligation { duty: duty_from(meeting), due: on("2026-11-06") }
  expect district().next_obligation(owed([consent, meeting, notice]))
    == Obligation { duty: duty_from(consent), due: on("2026-12-10") }
}

test "a deadline outside the calendar is undated, and hides no other" {
  consent = event(:consent_signed, "2027-05-10", "2027-05-10")
  meeting = event(:meeting, "2027-05-28", "2027-05-10")
  expect district().undated(owed([consent, meeting])) == [duty_from(consent)]
  expect district().next_obligation(owed([consent, meeting]))?.duty.cause == meeting
}

test "of evaluations due on one day, one with no type is first, and then they go alphabetically" {
  friday = of_type("Speech", event(:consent_signed, "2026-10-09", "2026-10-09"))
  saturday = of_type("motor", event(:consent_signed, "2026-10-10", "2026-10-10"))
  sunday = event(:consent_signed, "2026-10-11", "2026-10-11")
  expect district().next_obligation(owed([friday, saturday]))?.duty.cause == saturday
  expect district().next_obligation(owed([friday, saturday, sunday]))?.duty.cause == sunday
}

fn review_due(calendar: Calendar, iep_date: Str) -> Day? {
  District { ..district(), calendar }.deadline(duty_from(event(:iep_completed, iep_date, iep_date)))
}

test "a review is due on the last school day by its anniversary" {
  expect review_due(school_year(), "2025-12-15") == on("2026-12-15")
  expect review_due(school_year(), "2026-01-03") == on("2026-12-18")
  expect review_due(school_year(), "2025-08-24") == on("2026-08-24")
  expect review_due(school_year(), "2026-06-11") == on("2027-06-11")
}

test "past the calendar it's due on the anniversary, and before any school day it has no date" {
  expect review_due(school_year(), "2026-06-12") == on("2027-06-12")
  expect review_due(school_year(), "2025-08-23") is none
  expect review_due(school_year(), "9999-01-01") is none

  summers = Calendar {
    covered: span("2026-06-15", "2027-08-22"),
    closed: [span("2026-06-15", "2026-08-23"), span("2027-06-12", "2027-08-22")],
  }

  expect review_due(summers, "2025-07-15") is none
  expect review_due(summers, "2026-07-15") == on("2027-06-11")
}

test "a leap day moves no anniversary but its own" {
  expect review_due(school_year(), "2028-02-29") == on("2029-02-28")
  expect review_due(school_year(), "2027-02-28") == on("2028-02-28")
  expect review_due(school_year(), "2027-03-01") == on("2028-03-01")
}

test "on one day the order is evaluation, decision, IEP, review and notice" {
  in_order = [
    of_type("Speech", event(:consent_signed, "2026-10-05", "2026-12-01")),
    of_type("OT", event(:evaluation_completed, "2026-11-16", "2026-11-30")),
    event(:found_eligible, "2026-11-09", "2026-11-29"),
    event(:iep_completed, "2025-12-10", "2026-11-28"),
    event(:meeting, "2027-01-07", "2026-11-27"),
  ].map(duty_from)

  first = each(0..5)
  expect district().next_obligation(in_order[first..].reversed())
    == Obligation { duty: in_order[first], due: on("2026-12-10") }
}

type Few = Int where 0 <= it < 8

test "the order of the events doesn't matter" (drawn: List<(events.Kind, Few, Few)>, cut: u8) {
  history = drawn.map(((kind, day, hour)) => {
    sent = Moment.epoch() + 1h * hour
    Event { kind, day: on("2026-11-23") + day, sent, sent_on: 0, sender: "" }
  })

  at = Int(cut) % (history.size + 1)
  shuffled = history[at..].reversed() + history[..at]
  short = District {
    ..district(),
    evaluation_days: 1,
    eligibility_days: 1,
    iep_days: 1,
    notice_days: 1,
  }

  expect short.next_obligation(owed(shuffled)) == short.next_obligation(owed(history))
}

test "a deadline is overdue from the day after it" {
  friday = on("2027-01-15")
  expect status(school_year(), friday, on("2027-01-07"), 5) == :due_later(6)
  expect status(school_year(), friday, on("2027-01-08"), 5) == :due_soon(5)
  expect status(school_year(), friday, friday, 5) == :due_today
  expect status(school_year(), friday, on("2027-01-16"), 5) == :overdue(0)
  expect status(school_year(), friday, on("2027-01-19"), 5) == :overdue(1)
}

test "no days are counted to a deadline that's past the calendar" {
  expect status(school_year(), on("2027-06-11"), on("2027-06-10"), 5) == :due_soon(1)
  expect status(school_year(), on("2027-06-12"), on("2027-06-10"), 5) == :after_calendar
}
