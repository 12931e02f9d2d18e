// Lists what's owed to a student, each with the day that its deadline is counted from.
import ./calendar { Day }
import ./events { Event, Kind, have_same_events }
import ./obligations { ended_on, had_ended_by, is_unmet }

// `cause` is the event that started it.
pub data Duty { cause: Event, start: Day }

// Duties that have the same key read alike in the report, so only the first of them gets a row.
pub fn Duty.row_key(self) -> (Day, Kind, Str) { (@start, @cause.kind, @cause.evaluation.key[..]) }

// Orders the duties that fall on one day. It goes by the events themselves, so that their order in
// the mailbox doesn't matter.
pub fn Duty.tie_breaker(self) -> (Int, Str, Day, Moment) {
  (Int(@cause.kind), @cause.evaluation.key[..], @cause.day, @cause.sent)
}

// What the claims mean by two duties that one row stands for.
pub spec fn share_a_row(a: Duty, b: Duty) -> Bool {
  a.start == b.start
    and a.cause.kind == b.cause.kind
    and a.cause.evaluation.key == b.cause.evaluation.key
}

// Whether it's a completion whose decision has no deadline yet.
pub spec fn is_waiting(cause: Event, history: [Event]) -> Bool {
  cause.kind is :evaluation_completed and any consent in history {
    consent.kind is :consent_signed and consent.day < cause.day and is_unmet(consent, history)
  }
}

spec fn is_ready_by(day: Int, completion: Event, history: [Event]) -> Bool {
  day >= completion.day and every consent in history {
    if consent.kind is :consent_signed and consent.day < completion.day {
      had_ended_by(day, consent, history)
    }
  }
}

// A decision is counted from the first day on which it was ready, and the rest from their own
// dates.
spec fn has_right_start(duty: Duty, history: [Event]) -> Bool {
  if duty.cause.kind is not :evaluation_completed { return duty.start == duty.cause.day }
  is_ready_by(duty.start, duty.cause, history)
    and not is_ready_by(duty.start - 1, duty.cause, history)
}

spec fn is_owed(duty: Duty, history: [Event]) -> Bool {
  history.has(duty.cause)
    and is_unmet(duty.cause, history)
    and not is_waiting(duty.cause, history)
    and has_right_start(duty, history)
}

// A decision that's waiting is left out, and the evaluation that it waits for stands in for it.
pub fn owed(history: [Event]) -> List<Duty> {
  claim every duty in result { is_owed(duty, history) }
  claim every cause in history {
    if is_unmet(cause, history) and not is_waiting(cause, history) {
      any duty in result { duty.cause == cause }
    }
  }

  claim if result.is_empty() {
    every cause in history { not is_unmet(cause, history) }
  }

  evaluations = evaluations_in(history)
  var unmet = List<Duty>()
  for at, cause in history {
    invariant every done in history[..at] {
      if is_unmet(done, history) and not is_waiting(done, history) {
        any duty in unmet { duty.cause == done }
      }
    }

    if not is_unmet(cause, history) { continue }
    start = start_of(cause, evaluations) else continue
    unmet.push(Duty { cause, start })
  }

  unmet
}

// The days on which an evaluation began and stopped being owed. They're found once for a student,
// since each completion looks at them all.
data Evaluation { signed: Day, ended: Day? }

spec fn Evaluation.is_for(self, consent: Event, history: [Event]) -> Bool {
  consent.kind is :consent_signed and @signed == consent.day and match @ended {
    some(day) => not is_unmet(consent, history)
      and had_ended_by(day, consent, history)
      and not had_ended_by(day - 1, consent, history)
    none => is_unmet(consent, history)
  }
}

fn evaluations_in(history: [Event]) -> List<Evaluation> {
  claim every evaluation in result {
    any consent in history { evaluation.is_for(consent, history) }
  }

  claim every consent in history {
    if consent.kind is :consent_signed {
      any evaluation in result { evaluation.is_for(consent, history) }
    }
  }

  history
    .filter(event => event.kind is :consent_signed)
    .map(consent => Evaluation { signed: consent.day, ended: ended_on(consent, history) })
}

// Returns none for a decision that's waiting.
fn start_of(cause: Event, evaluations: [Evaluation]) -> Day? {
  claim if cause.kind is not :evaluation_completed {
    result == cause.day
  } else {
    match result {
      none => any evaluation in evaluations {
        evaluation.signed < cause.day and evaluation.ended is none
      }
      some(start) => start >= cause.day
        and (every evaluation in evaluations {
          if evaluation.signed < cause.day { evaluation.ended is some(day) and day <= start }
        })
        and (start == cause.day or any evaluation in evaluations {
          evaluation.signed < cause.day and evaluation.ended == start
        })
    }
  }

  if cause.kind is not :evaluation_completed { return cause.day }
  var start = cause.day
  for evaluation in evaluations {
    if evaluation.signed < cause.day { start = max(start, try evaluation.ended) }
  }

  start
}

// A cause has only one right start.
proof fn is_listed(duty: Duty, history: [Event]) {
  require is_owed(duty, history)
  claim owed(history).has(duty)
}

pub spec fn are_same(a: [Duty], b: [Duty]) -> Bool {
  (every duty in a { b.has(duty) }) and every duty in b { a.has(duty) }
}

pub proof fn order_is_ignored(a: [Event], b: [Event]) {
  require have_same_events(a, b)
  claim are_same(owed(a), owed(b))

  // The second list has all of the first.
  prove every duty in owed(a) { owed(b).has(duty) } by { is_owed_in_any_order(duty, a, b) }

  // The same, the other way around.
  prove every duty in owed(b) { owed(a).has(duty) } by { is_owed_in_any_order(duty, b, a) }
}

proof fn is_owed_in_any_order(duty: Duty, a: [Event], b: [Event]) {
  require have_same_events(a, b), is_owed(duty, a)
  claim owed(b).has(duty)

  prove every cause in a { is_unmet(cause, a) == is_unmet(cause, b) }
  prove not is_waiting(duty.cause, b)
  prove has_right_start(duty, b)

  is_listed(duty, b)
}

spec fn is_later_consent(event: Event, completion: Event) -> Bool {
  event.kind is :consent_signed and event.day > completion.day
}

pub proof fn later_consents_are_ignored(a: [Event], b: [Event], decision: Duty) {
  require decision.cause.kind is :evaluation_completed
  require every event in a { b.has(event) or is_later_consent(event, decision.cause) }
  require every event in b { a.has(event) or is_later_consent(event, decision.cause) }

  claim if owed(a).has(decision) { owed(b).has(decision) }

  prove is_unmet(decision.cause, a) == is_unmet(decision.cause, b)
  prove has_right_start(decision, a) == has_right_start(decision, b)

  if is_owed(decision, b) { is_listed(decision, b) }
}
