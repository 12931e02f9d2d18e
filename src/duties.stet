// Lists what's owed to a student, each with the day that its deadline is counted from.
import ./calendar { Day }
import ./events { Event, have_same_events }
import ./obligations { is_unmet }

// `cause` is the event that started it.
pub data Duty { cause: Event, start: Day }

pub fn owed(history: [Event]) -> List<Duty> {
  claim every duty in result {
    history.has(duty.cause) and is_unmet(duty.cause, history) and duty.start == duty.cause.day
  }

  claim every cause in history {
    if is_unmet(cause, history) { result.has(Duty { cause, start: cause.day }) }
  }

  history.filter(cause => is_unmet(cause, history)).map(cause => Duty { cause, start: cause.day })
}

pub spec fn are_same(a: [Duty], b: [Duty]) -> Bool {
  (every duty in a { b.has(duty) }) and every duty in b { a.has(duty) }
}

pub proof fn order_is_ignored(a: [Event], b: [Event]) {
  require have_same_events(a, b)
  claim are_same(owed(a), owed(b))

  prove every cause in a { is_unmet(cause, a) == is_unmet(cause, b) }
}
