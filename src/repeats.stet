// A summary that's mailed again must not pass for news. If it did, an old consent could undo its
// own withdrawal, or an old withdrawal could drop a new consent.
import ./events { Event }

fn was_reported_before(event: Event, first: Event) -> Bool {
  first.kind == event.kind and first.day == event.day and first.sent < event.sent
}

fn is_canceled_between(first: Event, again: Event, history: [Event]) -> Bool {
  history.any(event => {
    event.kind is :meeting_canceled
      and event.day == first.day
      and first.sent <= event.sent < again.sent
  })
}

fn is_repeat(event: Event, history: [Event]) -> Bool {
  match event.kind {
    // On the day itself it may be new, since a parent can sign, withdraw and sign again.
    :consent_signed | :consent_withdrawn | :evaluation_completed =>
      event.sent_on > event.day and history.any(first => was_reported_before(event, first))
    // Otherwise it would escape a withdrawal, which drops only what was announced before it.
    :eligibility_meeting => history.any(first => {
      was_reported_before(event, first) and not is_canceled_between(first, event, history)
    })
    // A meeting can be canceled and put back any number of times, and a second notice is harmless.
    :meeting | :meeting_canceled | :notice_sent => false
  }
}

pub fn leave_out(history: [Event]) -> List<Event> {
  history.filter(event => not is_repeat(event, history))
}
