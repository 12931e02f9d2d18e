// Reads the typed summary in a message's text. Each line is about the student named above it.
//
//   Student: Maya Chen
//   Consent signed: 2026-10-05
import ./calendar { Day }
import ./dates
import ./events { Kind }
import ./typed_line { Label, Line }

pub data Entry { student: Text, kind: Kind, day: Day }

// Each problem is a sentence for the coordinator, about something that wasn't counted.
pub data Summary { entries: List<Entry> = [], problems: List<Text> = [] }

// `sent_on` is the date of the message.
pub fn read(text: Str, sent_on: Day) -> Summary {
  // No consent, withdrawal or evaluation is recorded ahead of time.
  claim every entry in result.entries { not entry.kind.is_past or entry.day <= sent_on }

  lines = text.lines().map(typed_line.read)
  var summary = Summary {}, start = 0
  for end in 1..=lines.size {
    if end == lines.size or lines[end].label is some(:student) {
      summary.add_student(lines[start..end], sent_on)
      start = end
    }
  }

  if summary == Summary {} { summary.problems.push("it has no typed summary") }
  summary
}

fn Summary.skip(edit self, line: Line, reason: Str) {
  @problems.push("\"{line.text}\" wasn't counted: {reason}")
}

// Adds the lines from one Student line up to the next.
fn Summary.add_student(edit self, lines: [Line], sent_on: Day) {
  name = student_name(lines)
  if name is some(student) and not lines.any(line => line.label is some(:event(_))) {
    @problems.push("it names {student}, but no event")
  }

  var seen = List<Label>()
  for line in lines {
    if line.looks_like_event { @skip(line, "it isn't a known label, a colon and a date") }
    label = line.label else continue
    student = name else {
      @skip(line, "it needs a Student line with a name above it")
      continue
    }

    // A repeat may be about another student, whose Student line was left out or misspelled.
    if seen.has(label) {
      @skip(line, "{student} already has such a line, so repeat the Student line above it")
      continue
    }

    seen.push(label)
    :event(kind) = label else continue
    day = event_day(kind, line.value, lines, sent_on) catch problem {
      @skip(line, problem.message)
      continue
    }

    @entries.push(Entry { student, kind, day })
  }
}

// An ID becomes part of the name, to keep apart two students who share one.
fn student_name(lines: [Line]) -> Text? {
  name = try lines.first_where(line => line.label is some(:student) and not line.value.is_empty())
  id = lines.first_where(line => line.label is some(:student_id) and not line.value.is_empty())
  if id is some(given) { "{name.value} ({given.value})" } else { name.value }
}

table BadEvent  | message: Str {
  no_date       | "its date can't be read"
  in_future     | "its date is later than the message's"
  no_meeting    | "it needs exactly one Meeting line with a date, to say which meeting it's for"
  after_meeting | "its date is after the meeting"
}

// Returns the day to record, which for a notice is that of its meeting.
fn event_day(kind: Kind, value: Str, lines: [Line], sent_on: Day) -> Day {
  day = dates.parse_with_remark(value) else fail BadEvent.no_date
  if (kind.is_past or kind is :notice_sent) and day > sent_on { fail BadEvent.in_future }
  if kind is not :notice_sent { return day }

  meetings = lines.filter(line => line.label is some(:event(:meeting | :eligibility_meeting)))
  [meeting] = meetings else fail BadEvent.no_meeting
  meeting_day = dates.parse_with_remark(meeting.value) else fail BadEvent.no_meeting
  if day > meeting_day { fail BadEvent.after_meeting }
  meeting_day
}
