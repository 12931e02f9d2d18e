// A summary that's mailed again must not pass for news. If it did, an old consent could undo its
// own withdrawal, or an old withdrawal could drop a new consent.
import ./events { Event, have_same_events, say_the_same }

fn was_reported_before(event: Event, first: Event) -> Bool {
  first.kind == event.kind
    and first.day == event.day
    and first.evaluation.key == event.evaluation.key
    and first.sent < event.sent
}

fn is_canceled_between(first: Event, again: Event, history: [Event]) -> Bool {
  history.any(event => {
    event.kind is :meeting_canceled
      and event.day == first.day
      and first.sent < event.sent <= again.sent
  })
}

fn is_repeat(event: Event, history: [Event]) -> Bool {
  match event.kind {
    // On the day itself it may be new, since a parent can sign, withdraw and sign again.
    :consent_signed | :consent_withdrawn | :evaluation_completed | :found_eligible
      | :found_not_eligible | :iep_completed | :student_exited =>
        event.sent_on > event.day and history.any(first => was_reported_before(event, first))
    // Otherwise it would escape a withdrawal, which drops only what was announced before it.
    :eligibility_meeting => history.any(first => {
      was_reported_before(event, first) and not is_canceled_between(first, event, history)
    })
    // A meeting can be canceled and put back any number of times, and a second notice is harmless.
    :meeting | :meeting_canceled | :notice_sent => false
  }
}

// A form is news on its own day, or the first time that it's mailed. An eligibility meeting is news
// if each earlier announcement of it was canceled.
spec fn is_news(event: Event, history: [Event]) -> Bool {
  every earlier in history {
    if say_the_same(earlier, event) and earlier.sent < event.sent {
      match event.kind {
        :meeting | :meeting_canceled | :notice_sent => true
        :eligibility_meeting => any canceled in history {
          canceled.kind is :meeting_canceled
            and canceled.day == event.day
            and earlier.sent < canceled.sent <= event.sent
        }
        else => event.sent_on <= event.day
      }
    }
  }
}

pub fn leave_out(history: [Event]) -> List<Event> {
  claim every event in result { history.has(event) }

  // Whatever was reported is still reported, by its first message.
  claim every event in history {
    any first in result { say_the_same(first, event) and first.sent <= event.sent }
  } by {
    first_report_is_kept(history, event)
  }

  claim every event in history { result.has(event) == is_news(event, history) }

  history.filter(event => not is_repeat(event, history))
}

proof fn first_report_is_kept(history: [Event], event: Event) {
  require history.has(event)
  claim any first in history {
    say_the_same(first, event) and first.sent <= event.sent and not is_repeat(first, history)
  }

  reports = history.filter(other => say_the_same(other, event))
  prove reports.has(event)
  if reports.min_by(other => other.sent) is some(first) { prove not is_repeat(first, history) }
}

// A form that's mailed again after its day changes nothing. Nor does an eligibility meeting that
// was never canceled.
pub proof fn old_form_changes_nothing(
  history: [Event],
  longer: [Event],
  first: Event,
  again: Event,
) {
  require history.has(first), longer == history + [again]
  require say_the_same(again, first)
  require again.sent > first.sent
  require if again.kind is :eligibility_meeting {
    every event in history {
      event.kind is not :meeting_canceled or event.day != again.day
    }
  } else {
    again.kind.is_past and again.sent_on > again.day
  }

  claim leave_out(longer) == leave_out(history)

  prove every event in history { is_repeat(event, longer) == is_repeat(event, history) }
  prove history.filter(event => not is_repeat(event, longer))
    == history.filter(event => not is_repeat(event, history))
}

pub proof fn order_is_ignored(a: [Event], b: [Event]) {
  require have_same_events(a, b)
  claim have_same_events(leave_out(a), leave_out(b))

  prove every event in a { is_repeat(event, a) == is_repeat(event, b) }
}
