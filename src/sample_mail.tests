// Makes the mail that tests read, and reads it into a caseload.
import zone
import extra/mbox
import ./caseload { Caseload }
import ./samples { on }
import ./typed_line { Details }

// A message whose `time` is in Chicago's summer time. With an empty subject, it has no such header.
pub fn email(
  date: Str,
  body: Str,
  time: Str = "12:00",
  sender: Str = "office@school.example",
  subject: Str = "Update",
  header: Str = "",
) -> Text {
  var top = "From: {sender}\nDate: {date} {time} -0500\n"
  if subject != "" { top += "Subject: {subject}\n" }
  if header != "" { top += "{header}\n" }
  "{top}\n{body}\n"
}

pub const html = "Content-Type: text/html"
pub const utf8 = "Content-Type: text/plain; charset=utf-8"

pub fn mbox_file(messages: [Text]) -> Text {
  messages
    .map(message => "From office@school.example Mon Nov  2 14:00:00 2026\n{message}\n")
    .join("")
}

pub fn typed_form(student: Str, evaluation_type: Str, line: Str) -> Text {
  "Student: {student}\nEvaluation type: {evaluation_type}\n{line}\n\n"
}

pub fn typed_forms(students: [Str], evaluation_type: Str, line: Str) -> Text {
  students.map(student => typed_form(student, evaluation_type, line)).join("")
}

pub const maya_consents = "Student: Maya Chen\nConsent signed: 10/5/2026"
pub const maya_with_birthday = "Student: Maya Chen    DOB: 3/4/2017\nConsent signed: 10/5/2026"

// The coordinator is in Chicago, and asks two days after `today` for a report as of that day.
pub fn gather(messages: [Text], today: Str = "2026-10-05") -> Caseload {
  chicago = zone.parse_posix("CST6") else panic("a bad zone")
  var load = Caseload.new(on(today), on(today) + 2, chicago, Details.empty())
  for text in messages { load.add(mbox.Message { bytes: copy text.bytes }) }
  load
}

// One consent for each of these, which are what follows "Student: ".
pub fn gather_students(students: [Text]) -> Caseload {
  gather(students.map(name => email("5 Oct 2026", "Student: {name}\nConsent signed: 10/5/2026")))
}

pub fn event_counts(load: Caseload) -> List<(Text, Int)> {
  load.students.values().map(student => (student.name.shown, Int(student.history.size)))
}
