// Lists what's owed to a student, each with the day that its deadline is counted from.
import ./calendar { Day }
import ./events { Event, have_same_events }
import ./obligations { ended_on, had_ended_by, is_unmet }

// `cause` is the event that started it.
pub data Duty { cause: Event, start: Day }

// Whether it's a completion whose decision has no deadline yet.
pub spec fn is_waiting(cause: Event, history: [Event]) -> Bool {
  cause.kind is :evaluation_completed and any consent in history {
    consent.kind is :consent_signed and consent.day < cause.day and is_unmet(consent, history)
  }
}

spec fn is_ready_by(day: Int, completion: Event, history: [Event]) -> Bool {
  day >= completion.day and every consent in history {
    if consent.kind is :consent_signed and consent.day < completion.day {
      had_ended_by(day, consent, history)
    }
  }
}

// A decision is counted from the first day on which it was ready, and the rest from their own
// dates.
spec fn has_right_start(duty: Duty, history: [Event]) -> Bool {
  if duty.cause.kind is not :evaluation_completed { return duty.start == duty.cause.day }
  is_ready_by(duty.start, duty.cause, history)
    and not is_ready_by(duty.start - 1, duty.cause, history)
}

// A decision that's waiting is left out, and the evaluation that it waits for stands in for it.
pub fn owed(history: [Event]) -> List<Duty> {
  claim every duty in result {
    history.has(duty.cause)
      and is_unmet(duty.cause, history)
      and not is_waiting(duty.cause, history)
      and has_right_start(duty, history)
  }

  claim every cause in history {
    if is_unmet(cause, history) and not is_waiting(cause, history) {
      any duty in result { duty.cause == cause }
    }
  }

  evaluations = evaluations_in(history)
  var unmet = List<Duty>()
  for cause in history {
    if not is_unmet(cause, history) { continue }
    start = start_of(cause, evaluations) else continue
    unmet.push(Duty { cause, start })
  }

  unmet
}

// The days on which an evaluation began and stopped being owed. They're found once for a student,
// since each completion looks at them all.
data Evaluation { signed: Day, ended: Day? }

fn evaluations_in(history: [Event]) -> List<Evaluation> {
  history
    .filter(event => event.kind is :consent_signed)
    .map(consent => Evaluation { signed: consent.day, ended: ended_on(consent, history) })
}

// Returns none for a decision that's waiting.
fn start_of(cause: Event, evaluations: [Evaluation]) -> Day? {
  if cause.kind is not :evaluation_completed { return cause.day }
  var start = cause.day
  for evaluation in evaluations {
    if evaluation.signed < cause.day { start = max(start, try evaluation.ended) }
  }

  start
}

pub spec fn are_same(a: [Duty], b: [Duty]) -> Bool {
  (every duty in a { b.has(duty) }) and every duty in b { a.has(duty) }
}

pub proof fn order_is_ignored(a: [Event], b: [Event]) {
  require have_same_events(a, b)
  claim are_same(owed(a), owed(b))

  prove every cause in a { is_unmet(cause, a) == is_unmet(cause, b) }
}
