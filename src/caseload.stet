// Gathers each student's history from the messages of a mailbox.
import zone { Zone }
import extra/mbox
import ./calendar { Day }
import ./events { Event }
import ./mail { Mail }
import ./names { StudentName }
import ./summary
import ./typed_line { Details }

pub data Student { name: StudentName, history: List<Event> }

// A message that wasn't counted in full. `number` is its place in the mailbox, from 1.
pub data Doubt { number: Int, sender: Text, subject: Text, day: Day?, problems: List<Text> }

pub type Caseload {
  pub readonly today: Day,
  pub readonly students: Map<Text, Student> = Map(),  // by the key of each name
  pub readonly doubts: List<Doubt> = [],
  pub readonly later_messages: Int = 0,  // those left out because they were sent after today
  messages: Int = 0,
  real_today: Day,  // by the clock, whatever day the report is for
  local: Zone,
  details: Details,
}

pub fn Caseload.new(
  today: Day,
  real_today: Day,
  take local: Zone,
  take details: Details,
) -> Caseload {
  Caseload { today, real_today, local, details }
}

// Finds a student by a name that's typed as on a Student line, or as the report shows it.
pub fn Caseload.find(self, name: Str) -> read Student? {
  line = typed_line.read("Student: {name}", Details.empty())
  if line.value().is_empty() { return none }
  if @students.get(StudentName(line.value()).key) is some(student) { return student }

  // What the report shows doesn't always read back: on a Student line, the ID in "Ruiz, Ana (AB)"
  // is part of another student's name. So this can't be a key, and only counts if there's no such
  // student.
  key = names.key(line.value())
  for _, student in @students {
    if names.key(student.name.shown) == key { return student }
  }

  none
}

// Whether some of the child's mail may be filed under another student.
pub fn Caseload.has_look_alike(self, child: Student) -> Bool {
  own = child.name.likeness()
  @students.any((_, other) => other != child and other.name.likeness().looks_like(own))
}

fn local_day(moment: Moment, local: Zone) -> Day { local.to_local(moment).date.day_number() }

spec fn keeps_every_event(before: Map<Text, Student>, after: Map<Text, Student>) -> Bool {
  every key, student in before {
    after.get(key) is some(now) and every event in student.history { now.history.has(event) }
  }
}

pub fn Caseload.add(edit self, take message: mbox.Message) {
  // No message erases what an earlier one said, or takes it off the list to check.
  claim keeps_every_event(old @students, @students)
  claim @doubts.size >= old @doubts.size and @doubts[..old @doubts.size] == old @doubts

  // Each one is left out for its date, listed, or recorded with no problem.
  claim (old @messages == 0 and mail.is_folder_data(message))
    or @later_messages > old @later_messages
    or @doubts.size > old @doubts.size
    or any Caseload.record returned problems { problems.is_empty() }

  // Only a report on an earlier day leaves one out, so today's report counts or lists them all.
  claim if @later_messages > old @later_messages {
    last mail.read returned letter
      and letter.sent is some(sent)
      and @today < local_day(sent.moment, @local) <= @real_today
  }

  // A draft or a deleted message changes no student's history.
  claim if last mail.read returned letter and letter.is_draft_or_deleted {
    identical(@students, old @students)
  }

  if @messages == 0 and mail.is_folder_data(message) { return }
  @messages += 1
  letter = mail.read(message, @local, @details)
  day = letter.sent.map(sent => local_day(sent.moment, @local)) else @today
  if @today < day <= @real_today {
    @later_messages += 1
    return
  }

  // A draft's notice never went out. It's listed and not just skipped, since a sender can set
  // flags.
  problems: List<Text> = if letter.is_draft_or_deleted {
    ["it wasn't counted, since it's marked as a draft or as deleted"]
  } else if day > @today {
    ["it wasn't counted, since its Date header is in the future"]
  } else {
    @record(letter)
  }

  if problems.is_empty() { return }
  @doubts.push(Doubt {
    number: @messages,
    sender: letter.sender,
    subject: letter.subject,
    day: letter.sent?.day,
    problems,
  })
}

// Adds the message's events to their students, and returns its problems.
fn Caseload.record(edit self, letter: Mail) -> List<Text> {
  claim keeps_every_event(old @students, @students)
  claim if result.is_empty() {
    not letter.is_damaged
      and letter.sent is some(sent)
      and summary.read(letter.text, sent.day, @details).problems.is_empty()
  }

  sent = letter.sent else return ["it wasn't counted, since its Date header can't be read"]
  typed = summary.read(letter.text, sent.day, @details)
  for entry in typed.entries {
    event = Event {
      kind: entry.kind,
      day: entry.day,
      evaluation: entry.evaluation,
      sent: sent.moment,
      sent_on: sent.day,
      sender: letter.sender,
    }

    if edit @students.get(entry.student.key) is some(student) {
      student.name.learn_from(entry.student)
      student.history.push(event)
    } else {
      @students[entry.student.key] = Student { name: entry.student, history: [event] }
    }
  }

  var problems = typed.problems + summary.list_quoted(letter.set_aside, @details)
  if letter.is_damaged { problems.push("it's damaged, so part of it may be missing") }
  problems
}
