// What the tests of several modules share.
import time
import ./calendar { Calendar, Day, Span }
import ./events { EvaluationType, Event, Kind }
import ./timeline { District }

pub fn on(date: Str) -> Day {
  (time.Date.parse(date) else panic("a bad date")).day_number()
}

pub fn span(first: Str, last: Str) -> Span { Span { first: on(first), last: on(last) } }

pub fn school_year() -> Calendar {
  Calendar {
    covered: span("2026-08-24", "2027-06-11"),
    closed: [
      span("2026-11-25", "2026-11-27"),
      span("2026-12-21", "2027-01-01"),
      span("2027-01-18", "2027-01-18"),
    ],
  }
}

pub fn district() -> District {
  District {
    calendar: school_year(),
    evaluation_days: 45,
    eligibility_days: 15,
    iep_days: 20,
    notice_days: 10,
  }
}

// An event about `date`, in a message that was sent on `mailed`.
pub fn event(kind: Kind, date: Str, mailed: Str) -> Event {
  sent = time.Date.from_day_number(on(mailed)).start_of_day()
  Event { kind, day: on(date), sent, sent_on: on(mailed), sender: "office@school.example" }
}

pub fn of_type(name: Str, form: Event) -> Event {
  Event { ..form, evaluation: EvaluationType(name) }
}
