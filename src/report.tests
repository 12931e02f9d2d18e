import zone
import extra/mbox
import ./calendar_file
import ./events
import ./model { EarlyForms, Plan }
import ./samples
import ./typed_line { Details }

fn check_against_model(plan: Plan, only: model.Child? = none) {
  case = plan.case(only)
  var load = Caseload.new(case.today, case.today, zone.Zone.new_utc(), Details.empty())
  for message in case.messages { load.add(mbox.Message { bytes: copy message.bytes }) }
  district = District {
    calendar: calendar_file.parse(case.calendar),
    evaluation_days: plan.evaluation_days,
    eligibility_days: plan.eligibility_days,
    iep_days: plan.iep_days,
    notice_days: plan.notice_days,
  }

  report = write(district, load, plan.soon_days, load.find(only?.name else ""))
  exit_code = match report.verdict {
    :clear => 0
    :overdue => 1
    :unsure => 3
  }

  expect model.outcome(report.text, exit_code) == case.expected
}

test "matches the model, in any order of the mailbox" (plan: Plan) { check_against_model(plan) }

test "matches the model on when a decision is due" (plan: Plan, forms: EarlyForms) {
  check_against_model(plan.with_only(forms))
}

test "a page matches the model on which decisions share a row" (plan: Plan, forms: EarlyForms) {
  check_against_model(plan.with_only(forms), :al)
}

const long_places: List<Text> = [
  "From: LONG@b.example\n\n",
  "Subject: LONG\n\n",
  "\nStudent: LONG\nMeeting: 3/1/27\n",
  "\nStudent: Al\nMeeting: 3/1/27\nStudent ID: LONG\n",
  "\nStudent: Al\nMeeting: 3/1/27 (LONG)\nMeeting: LONG\n",
  "\nStudent: Al\nLONG\n",
  "\nStudent: Al\nConsent signed: 10/5/26\nEvaluation type: LONG\n",
]

test "however many lines follow a long text, the report has it only a few times" {
  start = each(long_places).replace("LONG", "é".repeat(5000))
  lines =
    each("Meeting: 3/1/27\n", "Student: N\nMeeting: 3/1/27\n", "Student: N\nMeeting: 9/1/27\n")
  body = List.filled_by(100, n => lines.replace("N", "{n}")).join("")
  today = samples.on("2027-01-07")
  var load = Caseload.new(today, today, zone.Zone.new_utc(), Details.empty())
  load.add(mbox.Message { bytes: concat(["Date: 5 Oct 2026 09:00 -0500\n", start, body]) })
  size = write(samples.district(), load, 10).text.size
  expect size < 8 * start.size
}

// No two of these are the same word, and each has two spellings.
table Word | spelling: Str | respelling: Str {
  jose     | "José"        | "JOSE"
  nunez    | "Núñez"       | "nun\u{303}ez"
  yildiz   | "Yıldız"      | "YILDIZ"
  ann      | "Ann"         | "ann"
  anna     | "Anna"        | "ÁNNA"
  ram      | "राम"         | "राम"
  rima     | "रीमा"        | "रीमा"
  initial  | "J"           | "j"
}

table Punctuation | between: Str | end: Str {
  spaces          | " "          | ""
  commas          | ", "         | "."
  hyphens         | "-"          | ""
  apostrophes     | "’"          | ""
  nickname        | " ("         | ")"
}

type Words = List<Word> where it.size <= 3
data Phrase { words: Words, is_respelled: Bool, punctuation: Punctuation }

fn Phrase.text(self) -> Text {
  if @words.is_empty() { return "#1" }
  words = @words.map(word => if @is_respelled { word.respelling } else { word.spelling })
  words.join(@punctuation.between) + @punctuation.end
}

table Id   | spelling: Str | respelling: Str {
  seven    | "7"           | " 7 "
  lettered | "Ann8"        | "ANN8"
}

data Pupil { name: Phrase, id: Id?, has_id_line: Bool }

fn Pupil.lines(self) -> Text {
  id = @id else return "Student: {@name.text()}\n"
  if @has_id_line {
    return "Student: {@name.text()}\nStudent ID: {id.spelling}\n"
  }

  "Student: {@name.text()} ({id.respelling})\n"
}

fn Pupil.is_within(self, other: Pupil) -> Bool {
  @name.words.all(word => other.name.words.has(word))
}

fn gather(body: Str, sender: Str = "a@b.example") -> Caseload {
  today = samples.on("2026-10-05")
  var load = Caseload.new(today, today, zone.Zone.new_utc(), Details.empty())
  load.add(mbox.Message {
    bytes: concat(["From: {sender}\nDate: 5 Oct 2026 09:00 +0000\n\n", body]),
  })

  load
}

fn first_page(load: Caseload) -> Report {
  write(samples.district(), load, 10, load.students.values()[0])
}

test "a page is an all-clear exactly when no other student looks like the child" (
  child: Pupil,
  other: Pupil,
) {
  load = gather([child, other].map(pupil => pupil.lines() + "Meeting: 3/1/2027\n").join(""))
  look_alike = match (child.id, other.id) {
    (some(one), some(another)) => one == another
    else => child.is_within(other) or other.is_within(child)
  }

  is_split = load.students.size == 2 and look_alike
  page = first_page(load)
  expect page.verdict == if is_split { :unsure } else { :clear }
  expect page.text.ends_with("may be under another name. See the report without --student.\n")
    == is_split
  expect write(samples.district(), load, 10).verdict == :clear
}

// The first date gives a dated row, and the second a NO DATE row.
const form_dates: List<Text> = ["10/5/2026", "5/4/2026"]

test "a page is the same whoever sent the mail" (kind: events.Kind) {
  body = "Student: Al\n{kind.label}: {each(form_dates)}\nStudent: Al\nConsent withdrawn: 1/5/2026"
  expect first_page(gather(body, "ada.okafor@home.example")) == first_page(gather(body))
}

type Pupils = List<Pupil> where it.size <= 3

test "a page shows a type exactly when it names no other student, even in part" (
  others: Pupils,
  typed: Phrase,
) {
  (label, wording) = each(
    ("Consent signed", "evaluation"),
    ("Evaluation completed", "eligibility decision"),
    ("Found eligible", "IEP"),
  )
  form = "Student: Ann Lee\nEvaluation type: {typed.text()}\n{label}: {each(form_dates)}\n"
  load = gather(form + others.map(other => other.lines() + "Meeting: 3/1/2027\n").join(""))

  // An initial only names a student whose name has nothing more.
  is_named = others.any(other => {
    has_only_initials = other.name.words.all(word => word is :initial)
    other.name.words.any(
      word => typed.words.has(word) and (word is not :initial or has_only_initials)
    )
  })

  shown = if is_named { "withheld" } else { typed.text() }
  expect first_page(load).text.contains("  {wording} ({shown}), ")
}
