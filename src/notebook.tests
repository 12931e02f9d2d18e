// A model of one student's file. It replays the mail in the order in which it was sent, as a
// coordinator with a notebook would, and shares no code with the program.
import time

pub type Form = signed | withdrawn | evaluated

// Meetings fall on a few days, so that messages often name the same one.
pub type Slot = Int where 0 <= it <= 3

// How many days after its own date a form is mailed.
pub type Delay = Int where 0 <= it <= 3

pub type Action =
  | mail(Form, Delay)
  | mail_again(Slot)  // one of the student's earlier forms
  | schedule(Slot)
  | schedule_eligibility(Slot)
  | cancel(Slot)
  | notify(Slot)

pub fn iso(day: Int) -> Text { time.Date.from_day_number(day).text() }

// November 2, 2026
pub const first_day = 20_759

fn meeting_day(slot: Slot) -> Int { first_day + 4 + 21 * slot }

// A form's date, and then its place in the notebook.
type Stamp = (Int, Int)

data Eligibility { day: Int, withdrawal: Stamp? = none }

pub type Notebook {
  forms: List<(Form, Int)> = [],
  consents: List<Int> = [],  // those that still await an evaluation
  reviews: List<Int> = [],
  eligibility: List<Eligibility> = [],
  notified: List<Int> = [],
  pub readonly last_heard: Text = "",
}

pub fn Notebook.new() -> Notebook { Notebook {} }

// Notes what was mailed on `today`, and returns the lines of its summary.
pub fn Notebook.note(edit self, action: Action, today: Int) -> Text {
  match action {
    :mail(form, delay) => @note_form(form, today - delay, today)
    :mail_again(slot) => {
      (form, day) = if @forms.is_empty() {
        (Form.signed, today)
      } else {
        @forms[slot % @forms.size]
      }

      @note_form(form, day, today)
    }
    :schedule(slot) => {
      @reviews.push(meeting_day(slot))
      @hear("meeting", meeting_day(slot))
    }
    :schedule_eligibility(slot) => {
      day = meeting_day(slot)
      if @eligibility.any(meeting => meeting.day == day) {
        return "Eligibility meeting: {iso(day)}"
      }

      @eligibility.push(Eligibility { day })
      @hear("eligibility meeting", day)
    }
    :cancel(slot) => {
      @reviews.retain(day => day != meeting_day(slot))
      @eligibility.retain(meeting => meeting.day != meeting_day(slot))
      @hear("meeting canceled", meeting_day(slot))
    }
    :notify(slot) => {
      @notified.push(meeting_day(slot))
      "Meeting: {iso(meeting_day(slot))}\n{@hear("notice sent", first_day)}"
    }
  }
}

fn Notebook.hear(edit self, label: Str, day: Int) -> Text {
  @last_heard = label
  "{label}: {iso(day)}"
}

table label_of(form: Form) -> Str {
  :signed    => "consent signed"
  :withdrawn => "consent withdrawn"
  :evaluated => "evaluation completed"
}

fn Notebook.note_form(edit self, form: Form, day: Int, today: Int) -> Text {
  if today > day and @forms.has((form, day)) { return "{label_of(form)}: {iso(day)}" }
  if form is not :signed {
    @consents.retain(consent => consent > day)
  } else if not @forms.any(((other, other_day)) => other is not :signed and other_day > day) {
    @consents.push(day)
  }

  stamp: Stamp = (day, @forms.size)
  for edit meeting in @eligibility {
    if form is :withdrawn and stamp >= (meeting.withdrawal else stamp) {
      meeting.withdrawal = stamp
    }
  }

  @forms.push((form, day))
  @hear(label_of(form), day)
}

fn Notebook.has_consent_for(self, meeting: Eligibility) -> Bool {
  withdrawal = meeting.withdrawal else return true
  for at, (form, day) in @forms {
    if form is :signed and day <= meeting.day and (day, Int(at)) > withdrawal { return true }
  }

  false
}

pub table Duty | wording: Str {
  evaluation   | "evaluation, for consent of"
  review       | "notice of meeting on"
  eligibility  | "notice of eligibility meeting on"
}

// What's still owed, each with the date of its consent or its meeting.
pub fn Notebook.owed(self) -> List<(Duty, Int)> {
  var owed = List<(Duty, Int)>()
  for day in @consents { owed.push_unique((:evaluation, day)) }
  for day in @reviews {
    if not @notified.has(day) { owed.push_unique((:review, day)) }
  }

  for meeting in @eligibility {
    if not @notified.has(meeting.day) and @has_consent_for(meeting) {
      owed.push((:eligibility, meeting.day))
    }
  }

  owed
}
