// What the program promises a child and their family, proved from the rules of several modules.
// Nothing here runs. A claim about one module is beside its code, as those on counting school days
// are in calendar.stet, and the one on mailing a form again is in repeats.stet.
import ./calendar { Day }
import ./caseload { Student }
import ./duties { Duty, owed }
import ./events { Event, have_other_types, have_same_events, say_the_same }
import ./findings { has_overdue, has_undated, rows_for }
import ./obligations { has_exit_since, is_basis, is_unmet, was_withdrawn_before }
import ./repeats
import ./timeline { District }

// However its forms were mailed, a family that withdrew is never chased over an earlier consent.
pub proof fn withdrawn_consent_has_no_row(
  district: District,
  student: Student,
  today: Day,
  soon_days: Int,
  withdrawal: Event,
) {
  require student.history.has(withdrawal), withdrawal.kind is :consent_withdrawn

  claim every row in rows_for(district, student, today, soon_days) {
    if row.finding is :dated(next, _) { not is_withdrawn_by(withdrawal, next.duty.cause) }
  }

  // That doesn't depend on leaving out the repeats.
  claim every duty in owed(student.history) { not is_withdrawn_by(withdrawal, duty.cause) }
}

spec fn is_withdrawn_by(withdrawal: Event, cause: Event) -> Bool {
  cause.kind is :consent_signed
    and cause.day < withdrawal.day
    and not have_other_types(cause, withdrawal)
}

// Once every consent is withdrawn, all that can be left is an annual review, a decision or an IEP
// that rests on none of them, or the notice of another kind of meeting or of one that was announced
// after the family had withdrawn.
pub proof fn withdrawn_family_is_not_chased(history: [Event], cause: Event) {
  require every consent in history {
    if consent.kind is :consent_signed {
      any event in history {
        event.kind is :consent_withdrawn
          and event.day > consent.day
          and not have_other_types(event, consent)
      }
    }
  }

  spec news = repeats.leave_out(history)
  claim if news.has(cause) and is_unmet(cause, news) {
    cause.kind is :meeting | :iep_completed
      or (cause.kind is :evaluation_completed | :found_eligible
        and every consent in history { not is_basis(consent, cause) })
      or (cause.kind is :eligibility_meeting and every consent in news {
        if consent.kind is :consent_signed { was_withdrawn_before(consent, cause, news) }
      })
  }

  if cause.kind is :eligibility_meeting and is_unmet(cause, news) {
    prove every consent in news {
      if consent.kind is :consent_signed { was_withdrawn_before(consent, cause, news) }
    } by {
      if consent.kind is :consent_signed {
        obligations.meeting_goes_with_its_last_consent(news, cause, consent)
      }
    }
  }
}

// Once the consents that it rests on are withdrawn, a decision or an IEP has no row at all.
pub proof fn withdrawn_follow_up_has_no_row(
  district: District,
  student: Student,
  today: Day,
  soon_days: Int,
  cause: Event,
) {
  require cause.kind is :evaluation_completed | :found_eligible
  require any consent in student.history { is_basis(consent, cause) }
  require every consent in student.history {
    if is_basis(consent, cause) {
      any event in student.history {
        event.kind is :consent_withdrawn
          and event.day > consent.day
          and not have_other_types(event, consent)
      }
    }
  }

  claim every row in rows_for(district, student, today, soon_days) {
    match row.finding {
      :dated(next, _) => next.duty.cause != cause
      :undated(duty) => duty.cause != cause
      :nothing_due(_) => true
    }
  }

  prove not is_unmet(cause, repeats.leave_out(student.history))
}

// A child whose case has begun is followed until a message says why not.
pub proof fn no_child_is_forgotten(
  district: District,
  student: Student,
  today: Day,
  soon_days: Int,
) {
  require any event in student.history {
    event.kind is :consent_signed | :evaluation_completed | :found_eligible | :iep_completed
  }

  require every event in student.history {
    event.kind is not :found_not_eligible | :consent_withdrawn | :student_exited
  }

  claim every row in rows_for(district, student, today, soon_days) {
    row.finding is not :nothing_due(_)
  }

  obligations.each_step_leads_to_another(repeats.leave_out(student.history))
}

// A consent that's signed after a completion's day changes nothing about its decision.
pub proof fn later_consent_puts_off_no_decision(
  history: [Event],
  longer: [Event],
  consent: Event,
  decision: Duty,
) {
  require longer == history + [consent], consent.kind is :consent_signed
  require decision.cause.kind is :evaluation_completed, consent.day > decision.cause.day

  spec before = repeats.leave_out(history)
  spec after = repeats.leave_out(longer)
  claim owed(after).has(decision) == owed(before).has(decision)

  duties.later_consents_are_ignored(before, after, decision)  // It isn't lost,
  duties.later_consents_are_ignored(after, before, decision)  // and nor is it gained.
}

// A family doesn't lose its notice by withdrawing from some other evaluation.
pub proof fn standing_consent_keeps_the_notice(history: [Event], meeting: Event, consent: Event) {
  require history.has(consent), consent.kind is :consent_signed, consent.day <= meeting.day
  require meeting.kind is :eligibility_meeting
  require every event in history {
    match event.kind {
      :notice_sent | :meeting_canceled => event.day != meeting.day
      :consent_withdrawn => event.day < consent.day or have_other_types(event, consent)
      else => true
    }
  }

  claim is_unmet(meeting, repeats.leave_out(history))
}

// No other mail can hide that a child is waiting to be evaluated, not even the end of another type
// of evaluation. Once they've waited too long, `findings.assess` makes that the verdict.
pub proof fn waiting_child_is_never_missed(
  district: District,
  history: [Event],
  today: Day,
  consent: Event,
  keeps_repeats: Bool,
) {
  require history.has(consent), consent.kind is :consent_signed
  require not has_exit_since(consent.day, history)
  require every event in history {
    if event.day >= consent.day and event.kind is :consent_withdrawn | :evaluation_completed {
      have_other_types(event, consent)
    }
  }

  spec news = if keeps_repeats { history } else { repeats.leave_out(history)[..] }
  claim match district.calendar.deadline_after(consent.day, district.evaluation_days) {
    some(due) => (district.next_obligation(owed(news)) is some(next) and next.due <= due)
      and (due >= today or has_overdue(district, owed(news), today))
    none => has_undated(district, owed(news))
      and if news.has(consent) {
        district.undated(owed(news)).any(duty => duty.cause == consent)
      }
  }

  prove any first in news { say_the_same(first, consent) and is_unmet(first, news) }
}

// Parents aren't left without notice of a meeting unless it was called off after it was last
// announced, or they withdrew.
pub proof fn announced_meeting_needs_notice(history: [Event], meeting: Event) {
  require history.has(meeting), meeting.kind is :meeting | :eligibility_meeting
  require every event in history {
    match event.kind {
      :notice_sent => event.day != meeting.day
      :meeting_canceled => event.day != meeting.day or event.sent <= meeting.sent
      :consent_withdrawn => meeting.kind is :meeting
      else => true
    }
  }

  spec news = repeats.leave_out(history)
  claim any cause in news {
    cause.kind == meeting.kind and cause.day == meeting.day and is_unmet(cause, news)
  }

  // Of the announcements that no cancellation follows, the first is no repeat.
  standing = history.filter(other => {
    other.kind == meeting.kind and other.day == meeting.day and history.all(event => {
      event.kind is not :meeting_canceled or event.day != other.day or event.sent <= other.sent
    })
  })

  if standing.min_by(other => other.sent) is some(first) { prove is_unmet(first, news) }
}

// Two histories that have the same events, in any order, have the same deadlines.
pub proof fn order_changes_no_deadline(district: District, a: [Event], b: [Event]) {
  require have_same_events(a, b)

  spec news_a = repeats.leave_out(a)
  spec news_b = repeats.leave_out(b)
  claim district.next_obligation(owed(news_a))?.due == district.next_obligation(owed(news_b))?.due
  claim duties.are_same(district.undated(owed(news_a)), district.undated(owed(news_b)))

  repeats.order_is_ignored(a, b)
  duties.order_is_ignored(news_a, news_b)
  timeline.order_is_ignored(district, owed(news_a), owed(news_b))  // The same duties date alike.
}
