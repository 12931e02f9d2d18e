// Says what one line of a message is, without looking at the lines around it.
import unicode
import ./dates
import ./events { Kind }

pub type Label = student | student_id | event(Kind)

table label_named(name: Str) -> Label? {
  "student" or "student name" => :student
  "student id"                => :student_id
  "consent revoked"           => :event(:consent_withdrawn)
  "meeting date" or "meeting scheduled" or "iep meeting" => :event(:meeting)
  "meeting cancelled"         => :event(:meeting_canceled)
  else                        => Kind.all.first_where(kind => kind.label == name).map(kind => Label.event(kind))
}

// Any other label that has a date may be a misspelled event. A forward's header has the first two.
const harmless_dates: List<Text> = ["date", "sent", "date of birth", "birth date", "dob"]

// The labels that may stand inside a summary, since they don't say whom it's about.
table is_detail(name: Str) -> Bool {
  "date" or "date of birth" or "birth date" or "dob" or "age" or "grade" or "school" => true
  "parent" or "parents" or "guardian" or "parent/guardian" or "teacher" or "case manager" => true
  "phone" or "email" or "time" or "location" or "room" => true
  "meeting time" or "meeting location" or "meeting type" or "evaluation type" => true
  else => false
}

pub data Line {
  text: Text,
  label: Label? = none,
  value: Text = "",                // what follows the label
  looks_like_event: Bool = false,  // though it has no known label
  may_name_student: Bool = false,  // though it isn't a Student line
}

pub fn read(typed: Str) -> Line {
  text = tidy(typed)
  (before, after) = text.cut(':')
  name = before.trim().lower_ascii()
  if after is some(value) and holds_a_label(value) {
    return Line { text, looks_like_event: true, may_name_student: true }
  }

  if after is some(value) and label_named(name) is some(label) {
    return Line { text, label, value: value.trim() }
  }

  Line {
    text,
    looks_like_event: looks_like_event(text),
    // There are too many ways to bring up another child to list, so any unknown line might.
    may_name_student: has_words(text) and not is_detail(name),
  }
}

fn has_words(text: Str) -> Bool {
  text.chars.any(char => unicode.is_letter(char) or char.is_digit())
}

// Whether a second line has run into this one, as in "3/1/2027 at 3 PM Student: Ben Okafor".
fn holds_a_label(value: Str) -> Bool {
  (labels, some(_)) = value.cut_last(':') else return false
  labels.lower_ascii().split(':').any(piece => {
    words = piece.split_in(ascii_set(" (,;")).filter(word => not word.is_empty())
    [1, 2].any(count => label_named(words.last_items(count).join(" ")) is not none)
  })
}

// Removes what mail programs add to a line: odd spaces, a bullet, and asterisks for bold.
fn tidy(line: Str) -> Text {
  var visible = ""
  for char in line.chars {
    if char != '*' and not unicode.is_default_ignorable(char) { visible.push_char(char) }
  }

  unicode.words(visible).join(" ").trim_prefix("- ").trim_prefix("• ")
}

fn looks_like_event(line: Str) -> Bool {
  lower = line.lower_ascii()
  if lower.cut(':') is (name, some(value)) and dates.parse_with_remark(value) is not none {
    return not harmless_dates.has(name.trim())
  }

  Kind.all.any(kind => {
    lower.strip_prefix(kind.label) is some(rest)
      and dates.parse_with_remark(rest.trim_chars(ascii_set(" -;"))) is not none
  })
}
