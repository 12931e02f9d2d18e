// Says what one line of a message is, without looking at the lines around it.
import unicode
import ./dates
import ./events { Kind }

pub type Label = student | student_id | evaluation_type | event(Kind)

table label_named(name: Str) -> Label? {
  "student" or "student name" => :student
  "student id"                => :student_id
  "evaluation type"           => :evaluation_type
  "consent revoked"           => :event(:consent_withdrawn)
  "meeting date" or "meeting scheduled" or "iep meeting" => :event(:meeting)
  "meeting cancelled"         => :event(:meeting_canceled)
  else                        => Kind.all.first_where(kind => kind.label == name).map(kind => Label.event(kind))
}

// This is a detail and not a Label, so a second one doesn't end a summary.
const meeting_type = "meeting type"

// Any other label that has a date may be a misspelled event. A forward's header has the first
// three.
const harmless_dates: List<Text> = ["date", "sent", "subject", "date of birth", "birth date", "dob"]

// The labels that may stand inside a summary, since they don't say whom it's about.
table is_detail(name: Str) -> Bool {
  "date" or "date of birth" or "birth date" or "dob" or "age" or "grade" or "school" => true
  "parent" or "parents" or "guardian" or "parent/guardian" or "teacher" or "case manager" => true
  "phone" or "email" or "time" or "location" or "room" => true
  "meeting time" or "meeting location" or "meeting type" => true
  else => false
}

// The user's own labels that may stand inside a summary, even with a date.
pub type Details { keys: Set<Text> }

pub data BadDetail { label: Text, reason: Text }

pub fn Details.empty() -> Details { Details { keys: Set() } }

pub fn Details.new(labels: [Text]) -> Details {
  var keys = Set<Text>()
  for label in labels {
    // It's tidied as a line is, so that no disguise gets a known label through.
    key = unicode.name_key(tidy(label))
    if refusal(key) is some(reason) { fail BadDetail { label, reason } }
    keys.add(key)
  }

  Details { keys }
}

fn refusal(key: Str) -> Text? {
  if key.is_empty() { return "a label can't be empty" }
  if key.has(':') { return "a label can't have a colon" }
  if label_named(key) is none and key != meeting_type { return none }
  "the tool already reads that label"
}

fn Details.has(self, name: Str) -> Bool {
  not @keys.is_empty() and @keys.has(unicode.name_key(name))
}

// Why a line that seems meant to count can't be read.
pub table Flaw   | may_hide_event: Bool | reason: Str {
  mistyped_event | true                 | "it isn't a known label, a colon and a date"
  second_colon   | true                 | "put each label on its own line"
  mistyped_type  | false                | `give a type as in "Evaluation type: Speech"`
}

pub data Line {
  text: Text,
  label: Label? = none,
  value: Text = "",                // what follows the label
  flaw: Flaw? = none,              // only if it has no label
  may_name_student: Bool = false,  // though it isn't a Student line
  says_eligibility: Bool = false,  // as its Meeting type
}

pub fn read(typed: Str, details: Details) -> Line {
  text = tidy(typed)
  (before, after) = text.cut(':')
  name = before.trim().lower_ascii()
  value = (after else "").trim()
  label = if after is none { none } else { label_named(name) }

  // These take any text, so another field of the form would become part of it.
  if label is some(:student | :student_id | :evaluation_type) and value.has(':') {
    return Line { text, flaw: :second_colon, may_name_student: true }
  }

  if holds_a_label(value) {
    flaw: Flaw? = if name == "subject" { none } else { :mistyped_event }
    return Line { text, flaw, may_name_student: true }
  }

  if label is not none { return Line { text, label, value } }

  if name == meeting_type and value.lower_ascii() is "eligibility" | "eligibility meeting" {
    return Line { text, says_eligibility: true }
  }

  if after is not none and details.has(name) { return Line { text } }

  // There are too many ways to bring up another child to list, so any unknown line might.
  names_nobody = not has_words(text) or is_detail(name) or is_mistyped_event(name, value)
  flaw: Flaw? = if looks_like_event(name, after) {
    :mistyped_event
  } else if looks_like_type(name, after) {
    :mistyped_type
  } else {
    none
  }

  Line { text, flaw, may_name_student: not names_nobody }
}

// Whatever the details are, a line keeps its label and its value, and doesn't start to end a
// summary.
pub proof fn details_hide_nothing(typed: Str, details: Details) {
  spec without = read(typed, Details.empty())
  claim read(typed, details) == without
    or (without.label is none
      and not without.says_eligibility
      and read(typed, details) == Line { text: without.text })
}

pub fn has_words(text: Str) -> Bool {
  text.chars.any(char => unicode.is_letter(char) or char.is_digit())
}

// Whether a second line has run into this one, as in "3/1/2027 at 3 PM Student: Ben Okafor".
fn holds_a_label(value: Str) -> Bool {
  (labels, some(_)) = value.cut_last(':') else return false
  labels.lower_ascii().split(':').any(piece => {
    words = piece.split_in(ascii_set(" (,;")).filter(word => not word.is_empty())
    [1, 2, 3].any(count => label_named(words.last_items(count).join(" ")) is not none)
  })
}

// Removes what mail programs add to a line: odd spaces, a bullet, and asterisks for bold.
fn tidy(line: Str) -> Text {
  var visible = ""
  for char in line.chars {
    if char != '*' and not unicode.is_default_ignorable(char) { visible.push_char(char) }
  }

  unicode.words(visible).join(" ").trim_prefix("- ").trim_prefix("• ")
}

// Whether a line with no known label seems meant to report an event. `value` follows any colon.
fn looks_like_event(name: Str, value: Str?) -> Bool {
  if harmless_dates.has(name) { return false }
  if label_named(name) is some(:event(_)) { return true }
  if starts_like_event(name) and dates.is_mentioned(name) { return true }
  if Kind.all.any(
    kind => name.strip_prefix(kind.label) is some(rest) and dates.is_mentioned(rest)
  ) {
    return true
  }

  typed = value else return false
  dates.is_mentioned(typed) or (is_event_label(name) and not is_detail(name))
}

// Whether a line with no known label seems meant to give an evaluation type.
fn looks_like_type(name: Str, value: Str?) -> Bool {
  if value is none { return name.starts_with("evaluation type") }
  not is_detail(name) and unicode.split_where(name, char => not unicode.is_letter(char)).has("type")
}

// A line such as "Consent received: 10/5" has no room for another student's name.
fn is_mistyped_event(name: Str, value: Str) -> Bool {
  is_lone_date = value.words().count() == 1 and dates.is_mentioned(value)
  is_event_label(name) and (is_lone_date or dates.parse(value) is not none)
}

// "Notice" alone, or in a longer label, is more often the start of a legal footer.
fn is_event_label(name: Str) -> Bool {
  starts_like_event(name) and name.words().count() <= 2 and name != "notice"
}

fn starts_like_event(text: Str) -> Bool {
  text.cut(' ').0 is "consent" | "evaluation" | "meeting" | "notice" | "eligibility" | "iep"
}
