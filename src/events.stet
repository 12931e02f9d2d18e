// What the messages say about a student.
import ./calendar { Day }
import ./names

// `label` is how a summary names the event, in lower case. `is_past` means that its date is the day
// on which it happened. The others have the date of the meeting that they're about. Obligations
// that are due on one day go in the order of the events that started them.
pub table Kind         | label: Str             | is_past: Bool | takes_type: Bool | refuses_remark: Bool {
  consent_signed       | "consent signed"       | true          | true             | false
  consent_withdrawn    | "consent withdrawn"    | true          | true             | false
  evaluation_completed | "evaluation completed" | true          | true             | true
  found_eligible       | "found eligible"       | true          | true             | true
  found_not_eligible   | "found not eligible"   | true          | true             | true
  iep_completed        | "iep completed"        | true          | false            | true
  student_exited       | "student exited"       | true          | false            | true
  meeting              | "meeting"              | false         | false            | false
  eligibility_meeting  | "eligibility meeting"  | false         | false            | false
  meeting_canceled     | "meeting canceled"     | false         | false            | false
  notice_sent          | "notice sent"          | false         | false            | false
}

pub fn Kind.shown(self) -> Str {
  if self is :iep_completed { "IEP completed" } else { @label }
}

// Which evaluation a consent, a completion, a withdrawal or a finding is about. Compare and sort
// types by `key`. Both fields are empty where there's no type.
pub data EvaluationType { shown: Text = "", key: Text = "" }

pub fn EvaluationType.new(typed: Str) -> EvaluationType {
  EvaluationType { shown: typed, key: names.key(typed) }
}

pub fn EvaluationType.is_given(self) -> Bool { @key != "" }

// A form with no type may be about any evaluation.
pub fn EvaluationType.goes_with(self, other: EvaluationType) -> Bool {
  @key == other.key or not @is_given() or not other.is_given()
}

// `sent`, `sent_on` and `sender` are those of the message. `sent_on` goes by the sender's clock.
pub data Event {
  kind: Kind,
  day: Day,
  evaluation: EvaluationType = EvaluationType {},
  sent: Moment,
  sent_on: Day,
  sender: Text,
}

// What the claims mean by two forms that are about different evaluations.
pub spec fn have_other_types(a: Event, b: Event) -> Bool {
  a.evaluation.key != "" and b.evaluation.key != "" and a.evaluation.key != b.evaluation.key
}

// Whether two events report one thing, whichever messages they came in.
pub spec fn say_the_same(a: Event, b: Event) -> Bool {
  a.kind == b.kind and a.day == b.day and a.evaluation.key == b.evaluation.key
}

// Whether two histories differ only in their order, or in exact copies of a message.
pub spec fn have_same_events(a: [Event], b: [Event]) -> Bool {
  (every event in a { b.has(event) }) and every event in b { a.has(event) }
}
