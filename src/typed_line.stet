// Says what one line of a message is, without looking at the lines around it.
import unicode
import ./dates
import ./events { Kind }

pub type Label = student | student_id | event(Kind)

table label_named(name: Str) -> Label? {
  "student" or "student name" => :student
  "student id"                => :student_id
  "consent revoked"           => :event(:consent_withdrawn)
  "meeting date" or "meeting scheduled" or "iep meeting" => :event(:meeting)
  "meeting cancelled"         => :event(:meeting_canceled)
  else                        => Kind.all.first_where(kind => kind.label == name).map(kind => Label.event(kind))
}

// Any other label that has a date may be a misspelled event. A forward's header has the first two.
const harmless_dates: List<Text> = ["date", "sent", "date of birth", "birth date", "dob"]

pub data Line {
  text: Text,
  label: Label? = none,
  value: Text = "",                // what follows the label
  looks_like_event: Bool = false,  // though it has no known label
}

pub fn read(typed: Str) -> Line {
  text = tidy(typed)
  if text.cut(':') is (name, some(value))
      and label_named(name.trim().lower_ascii()) is some(label) {
    return Line { text, label, value: value.trim() }
  }

  Line { text, looks_like_event: looks_like_event(text) }
}

// Removes what mail programs add to a line: odd spaces, a bullet, and asterisks for bold.
fn tidy(line: Str) -> Text {
  var visible = ""
  for char in line.chars {
    if char != '*' and not unicode.is_default_ignorable(char) { visible.push_char(char) }
  }

  unicode.words(visible).join(" ").trim_prefix("- ").trim_prefix("• ")
}

fn looks_like_event(line: Str) -> Bool {
  lower = line.lower_ascii()
  if lower.cut(':') is (name, some(value)) and dates.parse_with_remark(value) is not none {
    return not harmless_dates.has(name.trim())
  }

  Kind.all.any(kind => {
    lower.strip_prefix(kind.label) is some(rest)
      and dates.parse_with_remark(rest.trim_chars(ascii_set(" -;"))) is not none
  })
}
