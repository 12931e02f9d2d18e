// Which of a student's obligations are unmet. Nothing here depends on the order of the events.
import ./calendar { Day }
import ./events { Event, have_other_types }

// A scan may be mailed long after it was signed, so the dates in the summaries decide which came
// first. Within one day, the later message does.
fn follows(event: Event, consent: Event) -> Bool {
  event.day > consent.day or (event.day == consent.day and event.sent >= consent.sent)
}

fn applies_to(event: Event, consent: Event) -> Bool {
  follows(event, consent) and event.evaluation.goes_with(consent.evaluation)
}

fn withdraws(event: Event, consent: Event) -> Bool {
  event.kind is :consent_withdrawn and applies_to(event, consent)
}

fn completes(event: Event, consent: Event) -> Bool {
  event.kind is :evaluation_completed and applies_to(event, consent)
}

fn is_exit_after(event: Event, cause: Event) -> Bool {
  event.kind is :student_exited and event.day >= cause.day
}

fn ends_evaluation(event: Event, consent: Event) -> Bool {
  withdraws(event, consent) or completes(event, consent) or is_exit_after(event, consent)
}

fn gives_notice(event: Event, meeting: Event) -> Bool {
  event.kind is :notice_sent and event.day == meeting.day
}

// A meeting that's announced again as it's canceled, or afterward, is back on.
fn cancels(event: Event, meeting: Event) -> Bool {
  event.kind is :meeting_canceled and event.day == meeting.day and event.sent > meeting.sent
}

fn is_signed_by(consent: Event, cause: Event) -> Bool {
  consent.kind is :consent_signed and consent.day <= cause.day
}

fn is_withdrawn(consent: Event, history: [Event]) -> Bool {
  history.any(event => withdraws(event, consent))
}

fn has_standing_consent(meeting: Event, history: [Event]) -> Bool {
  history.any(consent => is_signed_by(consent, meeting) and not is_withdrawn(consent, history))
}

// Withdrawals of other types help it. One of its own type doesn't, or a stale withdrawal could drop
// a meeting that was announced after the real one.
fn leaves_consent_for(withdrawal: Event, meeting: Event, history: [Event]) -> Bool {
  history.any(consent => {
    is_signed_by(consent, meeting)
      and not withdraws(withdrawal, consent)
      and not history.any(other => {
        withdraws(other, consent) and other.evaluation.key != withdrawal.evaluation.key
      })
  })
}

// Whether a withdrawal has dropped the notice of an eligibility meeting.
fn is_meeting_dropped(meeting: Event, history: [Event]) -> Bool {
  // This only saves time, as each withdrawal below would find that consent again.
  if has_standing_consent(meeting, history) { return false }
  history.any(event => {
    event.kind is :consent_withdrawn
      and event.sent >= meeting.sent
      and not leaves_consent_for(event, meeting, history)
  })
}

fn needs_notice(meeting: Event, history: [Event]) -> Bool {
  not history.any(event => gives_notice(event, meeting) or cancels(event, meeting))
}

fn rests_on(cause: Event, consent: Event) -> Bool {
  is_signed_by(consent, cause) and consent.evaluation.goes_with(cause.evaluation)
}

// Whether what follows a completion or a finding is called off. Its consent may be older than the
// export, and then a withdrawal has to speak for itself.
fn is_follow_up_dropped(cause: Event, history: [Event]) -> Bool {
  if history.any(event => is_exit_after(event, cause)) { return true }
  if history.any(consent => rests_on(cause, consent)) {
    return history.all(consent => not rests_on(cause, consent) or is_withdrawn(consent, history))
  }

  history.any(event => event.kind is :consent_withdrawn and is_about_since(event, cause))
}

// Unlike `applies_to`, this goes by the dates alone.
fn is_about_since(event: Event, cause: Event) -> Bool {
  event.day >= cause.day and event.evaluation.goes_with(cause.evaluation)
}

fn needs_decision(completion: Event, history: [Event]) -> Bool {
  not history.any(event => {
    event.kind is :found_eligible | :found_not_eligible and is_about_since(event, completion)
  })
}

fn needs_iep(finding: Event, history: [Event]) -> Bool {
  not history.any(event => event.kind is :iep_completed and event.day >= finding.day)
}

fn needs_review(iep: Event, history: [Event]) -> Bool {
  not history.any(event => {
    (event.kind is :iep_completed and event.day > iep.day) or is_exit_after(event, iep)
  })
}

spec fn can_end(form: Event, consent: Event) -> Bool {
  (form.day, form.sent) >= (consent.day, consent.sent) and not have_other_types(form, consent)
}

pub spec fn has_exit_since(day: Int, history: [Event]) -> Bool {
  any event in history { event.kind is :student_exited and event.day >= day }
}

// What the claims mean by a consent that a decision or an IEP rests on.
pub spec fn is_basis(consent: Event, cause: Event) -> Bool {
  consent.kind is :consent_signed
    and consent.day <= cause.day
    and not have_other_types(consent, cause)
}

// Whether a decision or an IEP has outlasted the withdrawals.
spec fn has_standing_basis(cause: Event, history: [Event]) -> Bool {
  if any consent in history { is_basis(consent, cause) } {
    any consent in history {
      is_basis(consent, cause) and every event in history {
        if event.kind is :consent_withdrawn { not can_end(event, consent) }
      }
    }
  } else {
    every event in history {
      if event.kind is :consent_withdrawn {
        event.day < cause.day or have_other_types(event, cause)
      }
    }
  }
}

// Whether `cause` started an obligation that nothing in the student's history has met or dropped.
pub fn is_unmet(cause: Event, history: [Event]) -> Bool {
  // An evaluation is owed until it's completed, its consent is withdrawn or the student exits.
  claim if cause.kind is :consent_signed {
    result
      == (not has_exit_since(cause.day, history) and every event in history {
        if event.kind is :evaluation_completed | :consent_withdrawn { not can_end(event, cause) }
      })
  }

  // A decision or an IEP is owed until it's made, its consents are withdrawn or the student exits.
  spec is_live = has_standing_basis(cause, history) and not has_exit_since(cause.day, history)
  claim if cause.kind is :evaluation_completed {
    result
      == (is_live and every event in history {
        if event.kind is :found_eligible | :found_not_eligible {
          event.day < cause.day or have_other_types(event, cause)
        }
      })
  }

  claim if cause.kind is :found_eligible {
    result
      == (is_live and every event in history {
        if event.kind is :iep_completed { event.day < cause.day }
      })
  }

  // A review is owed until there's a later IEP or the student exits.
  claim if cause.kind is :iep_completed {
    result
      == (not has_exit_since(cause.day, history) and every event in history {
        if event.kind is :iep_completed { event.day <= cause.day }
      })
  }

  // A notice is owed until it's sent or a later message cancels its meeting.
  spec is_awaiting_notice = every event in history {
    match event.kind {
      :notice_sent => event.day != cause.day
      :meeting_canceled => event.day != cause.day or event.sent <= cause.sent
      else => true
    }
  }

  claim if cause.kind is :meeting { result == is_awaiting_notice }

  // A later withdrawal also drops an eligibility meeting, unless a consent by then outlasts both it
  // and the withdrawals of other types.
  spec keeps_consent = every event in history {
    if event.kind is :consent_withdrawn and event.sent >= cause.sent {
      any consent in history {
        consent.kind is :consent_signed
          and consent.day <= cause.day
          and not can_end(event, consent)
          and every other in history {
            if other.kind is :consent_withdrawn and other.evaluation.key != event.evaluation.key {
              not can_end(other, consent)
            }
          }
      }
    }
  }

  claim if cause.kind is :eligibility_meeting { result == (is_awaiting_notice and keeps_consent) }
  claim if result {
    cause.kind is :consent_signed | :evaluation_completed | :found_eligible | :iep_completed
      | :meeting | :eligibility_meeting
  }

  match cause.kind {
    :consent_signed => not history.any(event => ends_evaluation(event, cause))
    :evaluation_completed =>
      needs_decision(cause, history) and not is_follow_up_dropped(cause, history)
    :found_eligible => needs_iep(cause, history) and not is_follow_up_dropped(cause, history)
    :iep_completed => needs_review(cause, history)
    :meeting => needs_notice(cause, history)
    :eligibility_meeting => needs_notice(cause, history) and not is_meeting_dropped(cause, history)
    :consent_withdrawn | :found_not_eligible | :student_exited | :meeting_canceled | :notice_sent =>
      false
  }
}

// Whether the consent's evaluation had stopped being owed by `day`.
pub spec fn had_ended_by(day: Int, consent: Event, history: [Event]) -> Bool {
  any event in history {
    event.day <= day and match event.kind {
      :evaluation_completed | :consent_withdrawn => can_end(event, consent)
      :student_exited => event.day >= consent.day
      else => false
    }
  }
}

// Returns the day on which the consent's evaluation stopped being owed, or none if it still is.
pub fn ended_on(consent: Event, history: [Event]) -> Day? {
  claim if consent.kind is :consent_signed { (result is none) == is_unmet(consent, history) }
  claim if result is some(day) {
    had_ended_by(day, consent, history) and not had_ended_by(day - 1, consent, history)
  }

  history.filter_map(event => if ends_evaluation(event, consent) { event.day } else { none }).min()
}

pub spec fn was_withdrawn_before(consent: Event, meeting: Event, history: [Event]) -> Bool {
  any event in history {
    event.kind is :consent_withdrawn and can_end(event, consent) and event.sent < meeting.sent
  }
}

// If every consent is withdrawn, an eligibility meeting's notice is only owed if that was all known
// before the meeting was announced.
pub proof fn meeting_goes_with_its_last_consent(history: [Event], meeting: Event, consent: Event) {
  require meeting.kind is :eligibility_meeting, is_unmet(meeting, history)
  require history.has(consent), consent.kind is :consent_signed
  require every signed in history {
    if signed.kind is :consent_signed {
      any event in history { event.kind is :consent_withdrawn and can_end(event, signed) }
    }
  }

  claim was_withdrawn_before(consent, meeting, history)

  // The last withdrawal of its type ends all that the others of that type do.
  if history.first_where(event => withdraws(event, consent)) is some(one) {
    alike = history.filter(event => {
      event.kind is :consent_withdrawn and event.evaluation.key == one.evaluation.key
    })

    prove alike.has(one)
    if alike.max_by(event => (event.day, event.sent)) is some(latest) {
      prove can_end(latest, consent)
      prove not leaves_consent_for(latest, meeting, history)
    }
  }
}

// A consent leads to a decision, that to an IEP, and each IEP to a review.
pub proof fn each_step_leads_to_another(history: [Event]) {
  require any event in history {
    event.kind is :consent_signed | :evaluation_completed | :found_eligible | :iep_completed
  }

  require every event in history {
    event.kind is not :found_not_eligible | :consent_withdrawn | :student_exited
  }

  claim any cause in history { cause.kind.is_past and is_unmet(cause, history) }

  ieps = history.filter(event => event.kind is :iep_completed)
  if ieps.max_by(iep => iep.day) is some(latest) {
    prove is_unmet(latest, history)
  } else if history.first_where(event => event.kind is :found_eligible) is some(finding) {
    prove is_unmet(finding, history)
  } else if history.first_where(event => event.kind is :evaluation_completed) is some(completion) {
    prove is_unmet(completion, history)
  }
}
