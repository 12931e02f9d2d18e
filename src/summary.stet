// Reads the typed summary in a message's text. Each line is about the student named above it.
//
//   Student: Maya Chen
//   Consent signed: 2026-10-05
import ./calendar { Day }
import ./dates
import ./events { EvaluationType, Kind }
import ./excerpt
import ./names { StudentName }
import ./typed_line { Details, Flaw, Label, Line }

pub data Entry {
  student: StudentName,
  kind: Kind,
  day: Day,
  evaluation: EvaluationType = EvaluationType {},
}

// Each problem is a sentence for the coordinator, about something that wasn't counted.
pub data Summary { entries: List<Entry> = [], problems: List<Text> = [] }

// `sent_on` is the date of the message.
pub fn read(text: Str, sent_on: Day, details: Details) -> Summary {
  // Nothing is recorded as done ahead of time.
  claim every entry in result.entries { not entry.kind.is_past or entry.day <= sent_on }

  // No name, ID or type takes in another field of the form.
  claim every entry in result.entries { has_no_label_inside(entry) }

  // A message with no problems had events, all of them were counted, and no remark qualifies one
  // that ends an obligation.
  claim if result.problems.is_empty() {
    not result.entries.is_empty()
      and is_all_counted(text.lines().map(typed => typed_line.read(typed, details)), result.entries)
  }

  // Nothing counts for a student but a line that's surely about that student.
  spec all_lines = text.lines().map(typed => typed_line.read(typed, details))
  claim every entry in result.entries {
    any top in 0..all_lines.size { is_reported_below(all_lines, top, entry) }
  }

  lines = text.lines().map(typed => typed_line.read(typed, details))
  if not lines.any(is_part_of_summary) { return Summary { problems: ["it has no typed summary"] } }

  var summary = read_students(lines, sent_on)
  summary.problems += overruled(summary.entries)
  summary
}

// Other mail has labels such as "Ticket type" too, so a mistyped type isn't enough.
fn is_part_of_summary(line: Line) -> Bool { line.label() is not none or line.may_hide_event() }

// Returns a problem for each quoted line that reports an event, or seems meant to.
pub fn list_quoted(lines: [Text], details: Details) -> List<Text> {
  var summary = Summary {}
  for line in lines.map(typed => typed_line.read(typed, details)) {
    if line.label() is some(:event(_)) or line.may_hide_event() {
      summary.skip(line, "it seems to be quoted from another message")
    }
  }

  summary.problems
}

// The lines of one message are a tie, which a meeting wins and a consent loses.
table overrules(above: Kind, below: Kind) -> Bool {
  :meeting or :eligibility_meeting | :meeting_canceled          => true
  :consent_withdrawn or :evaluation_completed | :consent_signed => true
  _                                | _                          => false
}

// Lists each event that loses to one above it, since its writer may have meant it as the last word.
fn overruled(entries: [Entry]) -> List<Text> {
  if entries.size < 2 { return [] }  // This only saves time, as most messages have one event.
  var problems = List<Text>(), earlier = Map<(Text, Day), List<(Kind, EvaluationType)>>()
  for entry in entries {
    edit above = earlier.get_or_insert((entry.student.key, entry.day), [])
    found = above.first_where(((kind, evaluation)) => {
      overrules(kind, entry.kind) and evaluation.goes_with(entry.evaluation)
    })

    if found is some((winner, _)) {
      line = "\"{entry.kind.label}: {dates.show(entry.day)}\" for {entry.student.shown}"
      problems.push("{line} is overruled by \"{winner.label}\" above it, which has the same date")
    }

    above.push_unique((entry.kind, entry.evaluation))
  }

  problems
}

spec fn has_no_label_inside(entry: Entry) -> Bool {
  not entry.student.shown.has(':') and not entry.evaluation.shown.has(':')
}

spec fn has_no_second_colon(line: Line) -> Bool {
  if line.label() is some(:student | :student_id | :evaluation_type) { not line.value().has(':') }
}

spec fn reads_as_completion(kind: Kind) -> Bool {
  kind is :evaluation_completed | :found_eligible | :found_not_eligible | :iep_completed
    | :student_exited
}

spec fn is_all_counted(lines: [Line], entries: [Entry]) -> Bool {
  entries.size == lines.count(line => line.label() is some(:event(_))) and every line in lines {
    line.role is not :flawed(_)
      and if line.label() is some(:event(kind))
          and (reads_as_completion(kind) or kind is :consent_withdrawn) {
            not line.value().has('(')
          }
  }
}

// Whether the entry has the name on line `top`, and a line of that summary reports it. A line
// that's read as a completion has no remark, and only that summary's Meeting type can change what a
// line reports.
spec fn is_reported_below(lines: [Line], top: Int, entry: Entry) -> Bool {
  0 <= top < lines.size
    and lines[top].label() is some(:student)
    and entry.student.is_from(lines[top].value())
    and any at in top + 1..lines.size {
      has_no_name_between(lines, top, at)
        and if lines[at].label() == Label.event(entry.kind) {
          not reads_as_completion(entry.kind) or not lines[at].value().has('(')
        } else {
          lines[at].label() is some(:event(:meeting))
            and entry.kind is :eligibility_meeting
            and any other in top..lines.size {
              lines[other].role is :says_eligibility and has_no_name_between(lines, top, other)
            }
        }
    }
}

spec fn has_no_name_between(lines: [Line], top: Int, bottom: Int) -> Bool {
  0 <= top and bottom <= lines.size and every at in top + 1..bottom {
    not lines[at].may_name_student() and lines[at].label() is not some(:student)
  }
}

fn read_students(lines: [Line], sent_on: Day) -> Summary {
  proved require every line in lines { has_no_second_colon(line) }

  claim every entry in result.entries { has_no_label_inside(entry) }
  claim every entry in result.entries { not entry.kind.is_past or entry.day <= sent_on }
  claim if result.problems.is_empty() { is_all_counted(lines, result.entries) }
  claim if result == Summary {} {
    every line in lines { line.label() is none }
  }

  claim every entry in result.entries {
    any top in 0..lines.size { is_reported_below(lines, top, entry) }
  }

  var summary = Summary {}, start = 0
  while start < lines.size {
    below = lines[start + 1..]
    end = start + 1 + (below.find_where(line => line.label() is some(:student)) else below.size)
    summary.add(read_student(lines[start..end], sent_on))
    start = end
  }

  summary
}

fn Summary.add(edit self, take part: Summary) {
  @entries += part.entries
  @problems += part.problems
}

fn Summary.skip(edit self, line: Line, reason: Str) {
  @problems.push("\"{line.text}\" wasn't counted: {reason}")
}

// Lists each of the lines that has a label, or that seems meant to.
fn Summary.skip_all(edit self, lines: [Line], reason: Str) {
  claim @entries == old @entries
  claim if @problems.is_empty() { (old @problems).is_empty() and is_all_counted(lines, []) }

  for line in lines {
    if line.label() is not none { @skip(line, reason) }
    if line.role is :flawed(flaw) { @skip(line, flaw.reason) }
  }
}

// Lists what would have counted, from the line that ended the student's summary on.
fn Summary.skip_past_end(edit self, lines: [Line], student: StudentName) {
  claim @entries == old @entries
  claim if @problems.is_empty() { (old @problems).is_empty() and is_all_counted(lines, []) }

  [stop, ..] = lines else return
  advice = "so repeat the Student line above it"
  @skip_all([stop], "{student.shown} already has such a line, {advice}")
  @skip_all(lines[1..], "\"{excerpt.of(stop.text)}\" may be about another student, {advice}")
}

// Reads the lines from one Student line up to the next.
fn read_student(lines: [Line], sent_on: Day) -> Summary {
  proved require every at in 1..lines.size { lines[at].label() is not some(:student) }
  proved require every line in lines { has_no_second_colon(line) }

  claim every entry in result.entries { has_no_label_inside(entry) }
  claim every entry in result.entries { not entry.kind.is_past or entry.day <= sent_on }
  claim if result.problems.is_empty() { is_all_counted(lines, result.entries) }
  claim if result == Summary {} {
    every line in lines { line.label() is none }
  }

  claim every entry in result.entries { is_reported_below(lines, 0, entry) }

  var summary = Summary {}
  end = summary_end(lines)
  student = student_name(lines[..end]) else {
    summary.skip_all(lines, "it needs a Student line with a name above it")
    return summary
  }

  if not lines.any(line => line.label() is some(:event(_))) {
    summary.problems.push("it names {student.shown}, but no event")
  }

  summary.add(read_events(lines, end, student, sent_on))
  summary.skip_past_end(lines[end..], student)
  summary
}

// Reads the student's summary, which is the lines before `end`. Those below only show whether a
// type has wrapped, or a notice is in doubt.
fn read_events(lines: [Line], end: Size, student: StudentName, sent_on: Day) -> Summary {
  proved require end <= lines.size

  meeting_day = only_meeting(lines, end)
  given_type = evaluation_type(lines[..end])
  is_eligibility = is_meeting_for_eligibility(lines[..end])
  var summary = Summary {}
  for at, line in lines[..end] {
    invariant if summary.problems.is_empty() { is_all_counted(lines[..at], summary.entries) }

    if flaw_of(line, lines[at + 1..]) is some(flaw) { summary.skip(line, flaw.reason) }
    :labeled(:event(labeled), value) = line.role else continue
    kind: Kind = if labeled is :meeting and is_eligibility { :eligibility_meeting } else { labeled }
    day = event_day(kind, value, meeting_day, sent_on) catch problem {
      summary.skip(line, problem.message)
      continue
    }

    evaluation = if kind.takes_type { given_type } else { EvaluationType {} }
    summary.entries.push(Entry { student, kind, day, evaluation })
    if caution(kind, value) is some(words) { summary.problems.push("\"{line.text}\" {words}") }
  }

  summary
}

// Returns how many of the lines are surely about the student at their top. After a repeated label
// or an unknown line, they may be about another, whose Student line was left out or misspelled.
fn summary_end(lines: [Line]) -> Size {
  claim result <= lines.size and every at in 0..result { not lines[at].may_name_student() }

  var seen = List<Label>()
  for at, line in lines {
    if line.may_name_student() { return at }
    label = line.label() else continue
    if seen.has(label) { return at }
    seen.push(label)
  }

  lines.size
}

fn student_name(lines: [Line]) -> StudentName? {
  name =
    try lines.first_where(line => line.label() is some(:student) and not line.value().is_empty())
  id = lines.first_where(line => line.label() is some(:student_id))
  StudentName(name.value(), id?.value() else "")
}

fn evaluation_type(lines: [Line]) -> EvaluationType {
  line = lines.first_where(line => line.label() is some(:evaluation_type))
    else return EvaluationType {}
  EvaluationType(line.value())
}

// An empty type is often just a blank on a form, but it's a flaw if the type may be on the next
// line.
fn flaw_of(line: Line, below: [Line]) -> Flaw? {
  match line.role {
    :flawed(flaw) => flaw
    :labeled(:evaluation_type, "") if starts_with_prose(below) => :mistyped_type
    else => none
  }
}

// Struck text is the sender's own, so it counts as prose, while a quote doesn't.
fn starts_with_prose(lines: [Line]) -> Bool {
  first = lines.first_where(line => not line.text.is_empty()) else return false
  first.may_name_student() and not first.text.has(':') and first.role is not :omitted(:quote)
}

// Beside an Eligibility meeting line, a Meeting type may be about that one. The other meeting may
// then be a review, whose notice a withdrawal mustn't drop.
fn is_meeting_for_eligibility(lines: [Line]) -> Bool {
  lines.any(line => line.role is :says_eligibility)
    and not lines.any(line => line.label() is some(:event(:eligibility_meeting)))
}

// Returns the date of the meeting that a notice would be for. A second Meeting line leaves that in
// doubt, even if it's past the summary's end.
fn only_meeting(lines: [Line], end: Size) -> Day? {
  if lines.count(announces_meeting) != 1 { return none }
  dates.parse_with_remark((try lines[..end].first_where(announces_meeting)).value())
}

fn announces_meeting(line: Line) -> Bool {
  line.label() is some(:event(:meeting | :eligibility_meeting))
}

table BadEvent  | message: Str {
  no_date       | "its date can't be read"
  in_future     | "its date is later than the message's"
  no_meeting    | "it needs exactly one Meeting line with a date, to say which meeting it's for"
  after_meeting | "its date is after the meeting"
  has_remark    | "its remark may change its meaning"
}

// Returns the day to record, which for a notice is that of its meeting.
fn event_day(kind: Kind, value: Str, meeting_day: Day?, sent_on: Day) -> Day {
  day = dates.parse_with_remark(value) else fail BadEvent.no_date
  if (kind.is_past or kind is :notice_sent) and day > sent_on { fail BadEvent.in_future }
  if kind.refuses_remark and dates.has_remark_in_parentheses(value) { fail BadEvent.has_remark }

  if kind is not :notice_sent { return day }

  meeting = meeting_day else fail BadEvent.no_meeting
  if day > meeting { fail BadEvent.after_meeting }
  meeting
}

// Returns why a line that was counted still needs a look.
fn caution(kind: Kind, value: Str) -> Text? {
  if kind is :consent_withdrawn and dates.has_remark_in_parentheses(value) {
    return "was counted, but {BadEvent.has_remark.message}"
  }

  if not dates.has_date_in_remark(value) { return none }
  "has more than one date, and only the first was counted"
}
