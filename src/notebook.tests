// A model of one student's file. It replays the mail in the order in which it was sent, as a
// coordinator with a notebook would, and shares no code with the program.
import time

pub table Form | label: Str {
  signed       | "consent signed"
  withdrawn    | "consent withdrawn"
  evaluated    | "evaluation completed"
  eligible     | "found eligible"
  not_eligible | "found not eligible"
  iep          | "IEP completed"
  exited       | "student exited"
}

// These are drawn apart, so that consents and their endings stay common.
pub type EarlyForm = Form where it is :signed | :withdrawn | :evaluated
pub type LateForm = Form where it is :eligible | :not_eligible | :iep | :exited

// A form's evaluation type, in the report's order. Consents and findings spell it one way, and the
// other forms another.
pub table Service | spelling: Str | respelling: Str {
  untyped         | ""            | ""
  motor           | "fine motor"  | "FINE  Motor"
  speech          | "Speech-Lang" | "speech\u{2011}lang"
}

fn Service.goes_with(self, other: Service) -> Bool {
  self == other or self is :untyped or other is :untyped
}

// Meetings fall on a few days, so that messages often name the same one.
pub type Slot = Int where 0 <= it <= 3

// How many days after its own date a form is mailed.
pub type Delay = Int where 0 <= it <= 3

// How many days old an IEP is, if its review is near.
pub type Age = Int where 320 <= it <= 380

// The ways to announce a meeting on DATE.
pub table Wording | review: Str                                       | eligibility: Str {
  by_label        | "Meeting: DATE"                                   | "Eligibility meeting: DATE"
  type_below      | "Meeting: DATE\nMeeting type: Not eligibility"    | "Meeting: DATE\nMeeting type: Eligibility"
  type_above      | "Meeting type: Eligibility review\nMeeting: DATE" | "meeting TYPE: ELIGIBILITY  meeting\nIEP meeting: DATE"
  both            | "Meeting date: DATE\nMeeting type:"               | "Eligibility meeting: DATE\nMeeting type: Annual review"
}

pub type Action =
  | mail(EarlyForm, Service, Delay)
  | follow_up(LateForm, Service, Delay)
  | mail_old_iep(Age)
  | mail_again(Slot)  // one of the student's earlier forms
  | schedule(Slot, Wording)
  | schedule_eligibility(Slot, Wording)
  | cancel(Slot)
  | notify(Slot)

pub fn iso(day: Int) -> Text { time.Date.from_day_number(day).text() }

// November 2, 2026
pub const first_day = 20_759

fn meeting_day(slot: Slot) -> Int { first_day + 4 + 21 * slot }

data Filed { form: Form, service: Service, day: Int }

// `forms_before` is how many forms were in the notebook when the meeting was announced.
data Eligibility { day: Int, forms_before: Int }

pub type Notebook {
  forms: List<Filed> = [],
  consents: List<Filed> = [],  // those that still await an evaluation
  meetings: List<Int> = [],
  eligibility: List<Eligibility> = [],
  notified: List<Int> = [],
  pub readonly last_heard: Text = "",
}

pub fn Notebook.new() -> Notebook { Notebook {} }

// Notes what was mailed on `today`, and returns the lines of its summary.
pub fn Notebook.note(edit self, action: Action, today: Int) -> Text {
  match action {
    :mail(form, service, delay) => @note_form(Filed { form, service, day: today - delay }, today)
    :follow_up(form, service, delay) => {
      filed = Filed { form, service, day: today - delay }
      _ = @note_form(
        if form is :iep | :exited { Filed { ..filed, service: :untyped } } else { filed },
        today,
      )
      filed.lines(today)
    }
    :mail_old_iep(age) =>
      @note_form(Filed { form: :iep, service: :untyped, day: today - age }, today)
    :mail_again(slot) => {
      filed = if @forms.is_empty() {
        Filed { form: :signed, service: :untyped, day: today }
      } else {
        @forms[slot % @forms.size]
      }

      @note_form(filed, today)
    }
    :schedule(slot, wording) => {
      @meetings.push(meeting_day(slot))
      @last_heard = "meeting"
      wording.review.replace("DATE", iso(meeting_day(slot)))
    }
    :schedule_eligibility(slot, wording) => {
      day = meeting_day(slot)
      if not @eligibility.any(meeting => meeting.day == day) {
        @eligibility.push(Eligibility { day, forms_before: @forms.size })
        @last_heard = "eligibility meeting"
      }

      wording.eligibility.replace("DATE", iso(day))
    }
    :cancel(slot) => {
      @meetings.retain(day => day != meeting_day(slot))
      @eligibility.retain(meeting => meeting.day != meeting_day(slot))
      @hear("meeting canceled", meeting_day(slot))
    }
    :notify(slot) => {
      @notified.push(meeting_day(slot))
      "Meeting: {iso(meeting_day(slot))}\n{@hear("notice sent", first_day)}"
    }
  }
}

fn Notebook.hear(edit self, label: Str, day: Int) -> Text {
  @last_heard = label
  "{label}: {iso(day)}"
}

// The type goes above or below its form, and a form that has none may have an empty line for it.
fn Filed.lines(self, today: Int) -> Text {
  line = "{@form.label}: {iso(@day)}"
  spelling = if @form is :signed | :eligible { @service.spelling } else { @service.respelling }
  if today % 2 == 0 { return "Evaluation type: {spelling}\n{line}" }
  if @service is :untyped { line } else { "{line}\nEvaluation type: {spelling}" }
}

fn Notebook.note_form(edit self, filed: Filed, today: Int) -> Text {
  if today > filed.day and @forms.has(filed) { return filed.lines(today) }
  if filed.form is :withdrawn | :evaluated | :exited {
    @consents.retain(
      consent => consent.day > filed.day or not consent.service.goes_with(filed.service)
    )
  } else if filed.form is :signed and not @has_left_since(filed.day) and not @forms.any(other => {
    other.form is :withdrawn | :evaluated
      and other.day > filed.day
      and other.service.goes_with(filed.service)
  }) {
    @consents.push(filed)
  }

  @forms.push(filed)
  @last_heard = filed.form.label
  filed.lines(today)
}

fn Notebook.has_left_since(self, day: Int) -> Bool {
  @forms.any(filed => filed.form is :exited and filed.day >= day)
}

// Strikes out the consents one ending at a time, and says whether any is left.
fn Notebook.has_consent_after(self, endings: [Int], take standing: List<Int>) -> Bool {
  for place in endings {
    ending = @forms[place]
    standing.retain(at => {
      (@forms[at].day, at) > (ending.day, place) or not @forms[at].service.goes_with(ending.service)
    })
  }

  not standing.is_empty()
}

fn Notebook.places_of(self, form: Form) -> List<Int> {
  List.filled_by(@forms.size, at => Int(at)).filter(at => @forms[at].form == form)
}

fn Notebook.signed_by(self, day: Int) -> List<Int> {
  @places_of(:signed).filter(at => @forms[at].day <= day)
}

// The forms that are dated on or after this one, apart from those of another type.
fn Notebook.forms_since(self, filed: Filed) -> List<Form> {
  @forms
    .filter(other => other.day >= filed.day and other.service.goes_with(filed.service))
    .map(other => other.form)
}

// Whether the school should still act on a completion or a finding.
fn Notebook.may_go_on(self, filed: Filed) -> Bool {
  if @has_left_since(filed.day) { return false }
  basis = @signed_by(filed.day).filter(at => @forms[at].service.goes_with(filed.service))
  if basis.is_empty() { return not @forms_since(filed).has(:withdrawn) }
  @has_consent_after(@places_of(:withdrawn), basis)
}

// Goes through the days from a completion on, until no earlier consent awaits its evaluation.
fn Notebook.first_day_to_decide(self, completion: Filed) -> Int? {
  last_day = @forms.map(filed => filed.day).max() else panic("the completion is on file")
  for day in completion.day..=last_day {
    endings = (@places_of(:withdrawn) + @places_of(:evaluated)).filter(at => @forms[at].day <= day)
    exits = @forms.filter(filed => filed.form is :exited and filed.day <= day)
    earlier =
      @signed_by(completion.day - 1).filter(at => exits.all(exit => exit.day < @forms[at].day))
    if not @has_consent_after(endings, earlier) { return day }
  }

  none
}

// A withdrawal that's mailed after the announcement speaks for its own type, and the whole file for
// the other types.
fn Notebook.has_consent_for(self, meeting: Eligibility) -> Bool {
  withdrawals = @places_of(:withdrawn)
  withdrawals.filter(place => place >= meeting.forms_before).all(place => {
    others = withdrawals.filter(at => @forms[at].service != @forms[place].service)
    @has_consent_after(others + [place], @signed_by(meeting.day))
  })
}

pub type Duty =
  | evaluation(Service)
  | decision(Service)
  | iep(Service)
  | annual_review
  | meeting
  | eligibility

fn in_parentheses(spelling: Str) -> Text {
  if spelling == "" { "" } else { " ({spelling.words().list().join(" ")})" }
}

pub fn Duty.wording(self) -> Text {
  match self {
    :evaluation(service) => "evaluation{in_parentheses(service.spelling)}, for consent of"
    :decision(service) => "eligibility decision{in_parentheses(service.respelling)}, counted from"
    :iep(service) => "IEP{in_parentheses(service.spelling)}, for eligibility of"
    :annual_review => "annual review, for IEP of"
    :meeting => "notice of meeting on"
    :eligibility => "notice of eligibility meeting on"
  }
}

// Which is shown first, of those that are due on one day.
pub fn Duty.rank(self) -> Int {
  match self {
    :evaluation(service) => Int(service)
    :decision(service) => 10 + Int(service)
    :iep(service) => 20 + Int(service)
    :annual_review => 30
    :meeting => 40
    :eligibility => 50
  }
}

// What's still owed, each with the date that its row gives.
pub fn Notebook.owed(self) -> List<(Duty, Int)> {
  var owed = List<(Duty, Int)>()
  for consent in @consents {
    owed.push_unique((:evaluation(consent.service), consent.day))
  }

  for filed in @forms.filter(filed => @may_go_on(filed)) {
    since = @forms_since(filed)
    is_decided = since.has(:eligible) or since.has(:not_eligible)
    if filed.form is :evaluated and not is_decided and @first_day_to_decide(filed) is some(day) {
      owed.push_unique((:decision(filed.service), day))
    }

    if filed.form is :eligible and not since.has(:iep) {
      owed.push_unique((:iep(filed.service), filed.day))
    }
  }

  last_iep = @places_of(:iep).map(at => @forms[at].day).max()
  if last_iep is some(day) and not @has_left_since(day) { owed.push((:annual_review, day)) }

  for day in @meetings {
    if not @notified.has(day) { owed.push_unique((:meeting, day)) }
  }

  for meeting in @eligibility {
    if not @notified.has(meeting.day) and @has_consent_for(meeting) {
      owed.push((:eligibility, meeting.day))
    }
  }

  owed
}
