// Says what one line of a message is, without looking at the lines around it.
import unicode
import ./dates
import ./events { Kind }

pub type Label = student | student_id | evaluation_type | event(Kind)

table label_named(name: Str) -> Label? {
  "student" or "student name" => :student
  "student id"                => :student_id
  "evaluation type"           => :evaluation_type
  "consent revoked"           => :event(:consent_withdrawn)
  "meeting date" or "meeting scheduled" or "iep meeting" => :event(:meeting)
  "meeting cancelled"         => :event(:meeting_canceled)
  else                        => Kind.all.first_where(kind => kind.label == name).map(kind => Label.event(kind))
}

// What's known of a label that reports no event. A detail may stand inside a summary, since it
// doesn't say whom it's about. Unless a label may have a date, one makes it seem a mistyped event.
table Aside    | is_detail: Bool | may_have_date: Bool {
  detail       | true            | false
  dated_detail | true            | true
  meeting_type | true            | false  // not a Label, so that a second one doesn't end a summary
  sent         | false           | true   // in a forward's header
  subject      | false           | true   // the same
  unknown      | false           | false
}

table aside_named(name: Str) -> Aside {
  "age" or "grade" or "school" or "teacher" or "case manager" => :detail
  "parent" or "parents" or "guardian" or "parent/guardian" or "phone" or "email" => :detail
  "time" or "location" or "room" or "meeting time" or "meeting location" => :detail
  "date" or "date of birth" or "birth date" or "dob" => :dated_detail
  "meeting type" => :meeting_type
  "sent"         => :sent
  "subject"      => :subject
  else           => :unknown
}

// The user's own labels that may stand inside a summary, even with a date.
pub type Details { keys: Set<Text> }

pub data BadDetail { label: Text, reason: Text }

pub fn Details.empty() -> Details { Details { keys: Set() } }

pub fn Details.new(labels: [Text]) -> Details {
  var keys = Set<Text>()
  for label in labels {
    // It's tidied as a line is, so that no disguise gets a known label through.
    key = unicode.name_key(tidy(label))
    if refusal(key) is some(reason) { fail BadDetail { label, reason } }
    keys.add(key)
  }

  Details { keys }
}

fn refusal(key: Str) -> Text? {
  if key.is_empty() { return "a label can't be empty" }
  if key.has(':') { return "a label can't have a colon" }
  if label_named(key) is none and aside_named(key) is not :meeting_type { return none }
  "the tool already reads that label"
}

fn Details.has(self, name: Str) -> Bool {
  not @keys.is_empty() and @keys.has(unicode.name_key(name))
}

// Text that's taken out of a message may name another student, so a marker stays in its place to
// end the summary above it.
pub table Omission | marker: Str {
  quote            | "[quoted text]"
  struck           | "[struck-out text]"
}

const not_an_event = "it isn't a known label, a colon and a date"

// Why a line that seems meant to count can't be read. A `nameless_event` is a mistyped one that
// can't be about another student, as in "Consent received: 10/5".
pub table Flaw   | may_hide_event: Bool | may_name_student: Bool | reason: Str {
  nameless_event | true                 | false                  | not_an_event
  mistyped_event | true                 | true                   | not_an_event
  second_colon   | true                 | true                   | "put each label on its own line"
  mistyped_type  | false                | true                   | `give a type as in "Evaluation type: Speech"`
}

pub type Role =
  | labeled(Label, value: Text)
  | flawed(Flaw)
  | omitted(Omission)
  | says_eligibility  // as its Meeting type
  | harmless          // a detail, or a line with no words
  | unknown           // prose, or an unknown label

pub data Line { text: Text, role: Role }

pub fn Line.label(self) -> Label? {
  if @role is :labeled(label, _) { label } else { none }
}

// What follows the label. It's empty if there's no label.
pub fn Line.value(self) -> Str {
  if @role is :labeled(_, value) { value } else { "" }
}

pub fn Line.may_hide_event(self) -> Bool { @role is :flawed(flaw) and flaw.may_hide_event }

// Whether it may bring up a child, though it isn't a Student line. There are too many ways to do
// that to list, so any unknown line might.
pub fn Line.may_name_student(self) -> Bool {
  match @role {
    :labeled(_, _) | :says_eligibility | :harmless => false
    :flawed(flaw) => flaw.may_name_student
    :omitted(_) | :unknown => true
  }
}

pub fn read(typed: Str, details: Details) -> Line {
  text = tidy(typed)
  role = match text.cut(':') {
    (name, some(value)) => role_of_field(name.trim().lower_ascii(), value.trim(), details)
    (_, none) => role_of_prose(text)
  }

  Line { text, role }
}

// For a line with a colon. `name` is what's before it, in lower case.
fn role_of_field(name: Str, value: Str, details: Details) -> Role {
  aside = aside_named(name)
  match label_named(name) {
    // These take any text, so another field of the form would become part of it.
    some(:student | :student_id | :evaluation_type) if value.has(':') => :flawed(:second_colon)
    _ if holds_a_label(value) => if aside is :subject { :unknown } else { :flawed(:mistyped_event) }
    some(label) => :labeled(label, value)
    _ if aside is :meeting_type and is_eligibility(value) => :says_eligibility
    _ if details.has(name) => :harmless
    none => role_of_other_field(name, aside, value)
  }
}

// For a label that the tool doesn't read, and that isn't one of the user's details.
fn role_of_other_field(name: Str, aside: Aside, value: Str) -> Role {
  if looks_like_event(name, aside, value) {
    names_nobody = aside.is_detail or is_label_and_date(name, value)
    :flawed(if names_nobody { :nameless_event } else { :mistyped_event })
  } else if aside.is_detail or not (has_words(name) or has_words(value)) {
    :harmless
  } else if unicode.split_where(name, char => not unicode.is_letter(char)).has("type") {
    :flawed(:mistyped_type)
  } else {
    :unknown
  }
}

// For a line with no colon.
fn role_of_prose(text: Str) -> Role {
  lower = text.trim().lower_ascii()
  if Omission.all.first_where(omission => omission.marker == text) is some(omission) {
    :omitted(omission)
  } else if not has_words(text) or aside_named(lower).is_detail {
    :harmless
  } else if mentions_event(lower) {
    :flawed(:mistyped_event)
  } else if lower.starts_with("evaluation type") {
    :flawed(:mistyped_type)
  } else {
    :unknown
  }
}

// Whatever the details are, a line keeps its label and its value, and doesn't start to end a
// summary.
pub proof fn details_hide_nothing(typed: Str, details: Details) {
  spec without = read(typed, Details.empty())
  claim read(typed, details) == without
    or (without.role is not :labeled(_, _) | :says_eligibility
      and read(typed, details) == Line { text: without.text, role: :harmless })
}

fn is_eligibility(meeting_type: Str) -> Bool {
  meeting_type.lower_ascii() is "eligibility" | "eligibility meeting"
}

pub fn has_words(text: Str) -> Bool {
  text.chars.any(char => unicode.is_letter(char) or char.is_digit())
}

// Whether a second line has run into this one, as in "3/1/2027 at 3 PM Student: Ben Okafor".
fn holds_a_label(value: Str) -> Bool {
  (labels, some(_)) = value.cut_last(':') else return false
  labels.lower_ascii().split(':').any(piece => {
    words = piece.split_in(ascii_set(" (,;")).filter(word => not word.is_empty())
    [1, 2, 3].any(count => label_named(words.last_items(count).join(" ")) is not none)
  })
}

// Removes what mail programs add to a line: odd spaces, a bullet, and asterisks for bold.
fn tidy(line: Str) -> Text {
  var visible = ""
  for char in line.chars {
    if char != '*' and not unicode.is_default_ignorable(char) { visible.push_char(char) }
  }

  unicode.words(visible).join(" ").trim_prefix("- ").trim_prefix("• ")
}

// Whether prose, or what's before a colon, seems meant to report an event.
fn mentions_event(text: Str) -> Bool {
  label_named(text) is some(:event(_))
    or (starts_like_event(text) and dates.is_mentioned(text))
    or Kind.all.any(
      kind => text.strip_prefix(kind.label) is some(rest) and dates.is_mentioned(rest)
    )
}

// Whether a label that the tool doesn't read seems meant to report an event.
fn looks_like_event(name: Str, aside: Aside, value: Str) -> Bool {
  if aside.may_have_date { return false }
  mentions_event(name)
    or dates.is_mentioned(value)
    or (is_event_label(name) and not aside.is_detail)
}

// A line such as "Consent received: 10/5" has no room for another student's name.
fn is_label_and_date(name: Str, value: Str) -> Bool {
  is_lone_date = value.words().count() == 1 and dates.is_mentioned(value)
  is_event_label(name) and (is_lone_date or dates.parse(value) is not none)
}

// "Notice" alone, or in a longer label, is more often the start of a legal footer.
fn is_event_label(name: Str) -> Bool {
  starts_like_event(name) and name.words().count() <= 2 and name != "notice"
}

fn starts_like_event(text: Str) -> Bool {
  text.cut(' ').0 is "consent" | "evaluation" | "meeting" | "notice" | "eligibility" | "iep"
}
