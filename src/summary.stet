// Reads the typed summary in a message's text. Each line is about the student named above it.
//
//   Student: Maya Chen
//   Consent signed: 2026-10-05
import unicode
import ./calendar { Day }
import ./dates
import ./events { Kind }

pub data Entry { student: Text, kind: Kind, day: Day }

// Each problem is a sentence for the coordinator, about something that wasn't counted.
pub data Summary { entries: List<Entry> = [], problems: List<Text> = [] }

type Label = student | student_id | event(Kind)

table label_named(name: Str) -> Label? {
  "student" or "student name" => :student
  "student id"                => :student_id
  "consent revoked"           => :event(:consent_withdrawn)
  "meeting date" or "meeting scheduled" or "iep meeting" => :event(:meeting)
  "meeting cancelled"         => :event(:meeting_canceled)
  else                        => Kind.all.first_where(kind => kind.label == name).map(kind => Label.event(kind))
}

// Any other label that has a date may be a misspelled event. A forward's header has the first two.
const harmless_dates: List<Text> = ["date", "sent", "date of birth", "birth date", "dob"]

data Field { label: Label, value: Text, line: Text }

// `sent_on` is the date of the message.
pub fn read(text: Str, sent_on: Day) -> Summary {
  // No consent, withdrawal or evaluation is recorded ahead of time.
  claim every entry in result.entries { not entry.kind.is_past or entry.day <= sent_on }

  var summary = Summary {}, fields = List<Field>()
  for typed in text.lines() {
    line = tidy(typed)
    if parse_field(line) is some(field) {
      fields.push(field)
    } else if looks_like_event(line) {
      summary.skip(line, "it isn't a known label, a colon and a date")
    }
  }

  var start = 0
  for end in 1..=fields.size {
    if end == fields.size or fields[end].label is :student {
      summary.add_student(fields[start..end], sent_on)
      start = end
    }
  }

  if summary == Summary {} { summary.problems.push("it has no typed summary") }
  summary
}

// Removes what mail programs add to a line: odd spaces, a bullet, and asterisks for bold.
fn tidy(line: Str) -> Text {
  var visible = ""
  for char in line.chars {
    if char != '*' and not unicode.is_default_ignorable(char) { visible.push_char(char) }
  }

  unicode.words(visible).join(" ").trim_prefix("- ").trim_prefix("• ")
}

fn parse_field(line: Str) -> Field? {
  (name, value) = line.cut(':')
  Field { label: try label_named(name.trim().lower_ascii()), value: (try value).trim(), line }
}

fn looks_like_event(line: Str) -> Bool {
  lower = line.lower_ascii()
  if lower.cut(':') is (name, some(value)) and dates.parse_with_remark(value) is not none {
    return not harmless_dates.has(name.trim())
  }

  Kind.all.any(kind => {
    lower.strip_prefix(kind.label) is some(rest)
      and dates.parse_with_remark(rest.trim_chars(ascii_set(" -;"))) is not none
  })
}

fn Summary.skip(edit self, line: Str, reason: Str) {
  @problems.push("\"{line}\" wasn't counted: {reason}")
}

// Adds the fields from one Student line up to the next.
fn Summary.add_student(edit self, fields: [Field], sent_on: Day) {
  student = student_name(fields) else {
    for field in fields {
      @skip(field.line, "it needs a Student line with a name above it")
    }

    return
  }

  if not fields.any(field => field.label is :event(_)) {
    @problems.push("it names {student}, but no event")
  }

  var seen = List<Label>()
  for field in fields {
    // A repeat may be about another student, whose Student line was left out or misspelled.
    if seen.has(field.label) {
      @skip(field.line, "{student} already has such a line, so repeat the Student line above it")
      continue
    }

    seen.push(field.label)
    :event(kind) = field.label else continue
    day = event_day(kind, field.value, fields, sent_on) catch problem {
      @skip(field.line, problem.message)
      continue
    }

    @entries.push(Entry { student, kind, day })
  }
}

// An ID becomes part of the name, to keep apart two students who share one.
fn student_name(fields: [Field]) -> Text? {
  name = try fields.first_where(field => field.label is :student and not field.value.is_empty())
  id = fields.first_where(field => field.label is :student_id and not field.value.is_empty())
  if id is some(given) { "{name.value} ({given.value})" } else { name.value }
}

table BadEvent  | message: Str {
  no_date       | "its date can't be read"
  in_future     | "its date is later than the message's"
  no_meeting    | "it needs exactly one Meeting line with a date, to say which meeting it's for"
  after_meeting | "its date is after the meeting"
}

// Returns the day to record, which for a notice is that of its meeting.
fn event_day(kind: Kind, value: Str, fields: [Field], sent_on: Day) -> Day {
  day = dates.parse_with_remark(value) else fail BadEvent.no_date
  if (kind.is_past or kind is :notice_sent) and day > sent_on { fail BadEvent.in_future }
  if kind is not :notice_sent { return day }

  meetings = fields.filter(field => field.label is :event(:meeting | :eligibility_meeting))
  [meeting] = meetings else fail BadEvent.no_meeting
  meeting_day = dates.parse_with_remark(meeting.value) else fail BadEvent.no_meeting
  if day > meeting_day { fail BadEvent.after_meeting }
  meeting_day
}
