import ./samples { event, of_type }

fn unmet(history: [Event]) -> List<Event> { history.filter(cause => is_unmet(cause, history)) }

fn consent() -> Event { event(:consent_signed, "2026-10-05", "2026-10-06") }
fn withdrawal() -> Event { event(:consent_withdrawn, "2026-11-09", "2026-11-09") }
fn review() -> Event { event(:meeting, "2026-12-15", "2026-11-02") }
fn eligibility() -> Event { event(:eligibility_meeting, "2026-12-15", "2026-11-02") }

test "an evaluation is owed until it's completed" {
  expect unmet([consent()]) == [consent()]
  done = event(:evaluation_completed, "2026-12-01", "2026-12-01")
  expect unmet([consent(), done]) == [done]
}

test "an old evaluation doesn't meet a new consent, even if it's mailed later" {
  done = event(:evaluation_completed, "2023-12-01", "2026-10-07")
  expect unmet([consent(), done]) == [consent(), done]
}

test "an evaluation doesn't meet a consent of the same day that's reported after it" {
  before = event(:evaluation_completed, "2026-10-05", "2026-10-05")
  together = event(:evaluation_completed, "2026-10-05", "2026-10-06")
  expect unmet([consent(), before]) == [consent(), before]
  expect unmet([consent(), together]) == [together]
}

test "a withdrawal drops the evaluation and the eligibility meeting, but not a review" {
  expect unmet([consent(), eligibility(), review(), withdrawal()]) == [review()]
}

test "a consent that's mailed again after its withdrawal stays withdrawn" {
  expect unmet([withdrawal(), event(:consent_signed, "2026-10-05", "2026-11-20")]).is_empty()
}

test "a new consent starts a new clock, even if the old withdrawal is mailed again" {
  renewal = event(:consent_signed, "2026-11-16", "2026-11-16")
  resent = event(:consent_withdrawn, "2026-11-09", "2026-11-20")
  expect unmet([consent(), eligibility(), withdrawal(), renewal, resent])
    == [eligibility(), renewal]
}

test "a consent that's signed after a dropped meeting doesn't bring it back" {
  renewal = event(:consent_signed, "2027-01-05", "2027-01-05")
  expect unmet([consent(), eligibility(), withdrawal(), renewal]) == [renewal]
}

test "one that's signed on the day of the meeting does" {
  renewal = event(:consent_signed, "2026-12-15", "2026-12-15")
  expect unmet([consent(), eligibility(), withdrawal(), renewal]) == [eligibility(), renewal]
}

test "a meeting is dropped by its last consent's withdrawal, though another's came before it" {
  consents = [of_type("OT", consent()), of_type("Speech", consent())]
  early = of_type("OT", event(:consent_withdrawn, "2026-10-20", "2026-10-20"))
  expect unmet(consents + [early, eligibility()]) == [consents[1], eligibility()]
  expect unmet(consents + [early, eligibility(), of_type("Speech", withdrawal())]).is_empty()
}

test "a consent whose evaluation is done still keeps the meeting" {
  consents = [of_type("OT", consent()), of_type("Speech", consent())]
  done = of_type("OT", event(:evaluation_completed, "2026-10-20", "2026-10-20"))
  expect unmet(consents + [done, eligibility(), of_type("Speech", withdrawal())])
    == [done, eligibility()]
}

test "a stale withdrawal doesn't drop a meeting that was announced after the real one" {
  real = event(:consent_withdrawn, "2026-10-20", "2026-10-20")
  stale = event(:consent_withdrawn, "2026-10-01", "2026-11-05")
  expect unmet([consent(), real, eligibility(), stale]) == [eligibility()]
}

test "on one day the later message wins, and a withdrawal wins a tie" {
  expect unmet([consent(), event(:consent_withdrawn, "2026-10-05", "2026-10-05")]) == [consent()]
  expect unmet([consent(), event(:consent_withdrawn, "2026-10-05", "2026-10-06")]).is_empty()
  expect unmet([consent(), event(:consent_withdrawn, "2026-10-05", "2026-10-07")]).is_empty()
}

test "an exit drops an evaluation by their dates alone, and leaves each notice" {
  mailed = each("2026-10-05", "2026-11-20")
  owed = [consent(), review(), eligibility()]
  expect unmet(owed + [event(:student_exited, "2026-10-05", mailed)]) == [review(), eligibility()]
  expect unmet(owed + [event(:student_exited, "2026-10-04", mailed)]) == owed
}

test "a decision is met by either finding from its day on, unless that's of another type" {
  done = of_type("Speech", event(:evaluation_completed, "2026-11-02", "2026-11-03"))
  kind = each(events.Kind.found_eligible, :found_not_eligible)
  found = event(kind, "2026-11-02", each("2026-11-02", "2026-11-20"))
  expect not is_unmet(done, [done, of_type(each("", "speech"), found)])
  expect is_unmet(done, [done, of_type("OT", found)])
  expect is_unmet(done, [done, event(kind, "2026-11-01", "2026-11-20")])
  expect is_unmet(done, [done, event(:iep_completed, "2026-11-20", "2026-11-20")])
}

fn finding() -> Event {
  of_type("Speech", event(:found_eligible, "2026-11-02", "2026-11-03"))
}

test "an IEP is met or dropped by what's dated on or after its finding, whenever that's mailed" {
  kind = each(events.Kind.iep_completed, :student_exited, :consent_withdrawn)
  mailed = each("2026-11-02", "2026-11-20")
  expect not is_unmet(finding(), [finding(), event(kind, "2026-11-02", mailed)])
  expect is_unmet(finding(), [finding(), event(kind, "2026-11-01", mailed)])
}

test "an IEP is dropped once each consent that it rests on is withdrawn" {
  speech = of_type("Speech", consent())
  second = of_type("Speech", event(:consent_signed, "2026-11-02", "2026-11-02"))
  early = event(:consent_withdrawn, "2026-10-20", "2026-10-20")
  expect not is_unmet(finding(), [speech, early, finding()])
  expect is_unmet(finding(), [speech, early, second, finding()])
  expect not is_unmet(finding(), [speech, early, second, finding(), withdrawal()])
  expect is_unmet(finding(), [speech, finding(), of_type("OT", withdrawal())])
}

test "it doesn't rest on a later consent, or on one of another type" {
  other = each(event(:consent_signed, "2026-11-16", "2026-11-16"), of_type("OT", consent()))
  expect not is_unmet(finding(), [other, finding(), of_type("Speech", withdrawal())])
  expect is_unmet(finding(), [other, finding(), of_type("OT", withdrawal())])
}

fn iep() -> Event { event(:iep_completed, "2026-10-05", "2026-10-06") }

test "a review is met only by an IEP with a later date, whenever that's mailed" {
  later = event(:iep_completed, "2026-10-06", "2026-10-06")
  same_day = event(:iep_completed, "2026-10-05", "2026-11-20")
  expect unmet([iep(), later]) == [later]
  expect unmet([iep(), same_day]) == [iep(), same_day]
}

test "an exit drops a review, and a withdrawal or a finding doesn't" {
  expect unmet([iep(), event(:student_exited, "2026-10-05", "2026-10-05")]).is_empty()
  other = each(
    withdrawal(),
    event(:found_not_eligible, "2026-11-09", "2026-11-09"),
    event(:student_exited, "2026-10-04", "2026-11-09"),
  )
  expect unmet([iep(), other]) == [iep()]
}

test "a notice or a cancellation counts only for its own meeting" {
  kind = each(:notice_sent, events.Kind.meeting_canceled)
  expect unmet([review(), event(kind, "2026-12-15", "2026-11-20")]).is_empty()
  expect unmet([review(), event(kind, "2026-12-16", "2026-11-20")]) == [review()]
}

test "a canceled meeting can be put back" {
  again = event(:meeting, "2026-12-15", "2026-11-23")
  expect unmet([review(), event(:meeting_canceled, "2026-12-15", "2026-11-20"), again]) == [again]
}
