// Compares the report on a generated mailbox with a model that replays the mail in the order in
// which it was sent, as a coordinator with a notebook would.
import time
import zone
import extra/mbox
import ./calendar { Day }
import ./samples { on, school_year }

type Child = al | bo

// Meetings fall on a few days, so that messages often name the same one.
type Slot = Int where 0 <= it <= 2
type Gap = Int where 0 <= it <= 6

type Action =
  | sign
  | withdraw
  | evaluate
  | schedule(Slot)
  | schedule_eligibility(Slot)
  | cancel(Slot)
  | notify(Slot)

fn meeting_day(slot: Slot) -> Day { on("2026-11-27") + 20 * slot }
fn iso(day: Day) -> Text { time.Date.from_day_number(day).text() }

fn Action.typed(self, day: Day) -> Text {
  match self {
    :sign => "Consent signed: {iso(day)}"
    :withdraw => "Consent withdrawn: {iso(day)}"
    :evaluate => "Evaluation completed: {iso(day)}"
    :schedule(slot) => "Meeting: {iso(meeting_day(slot))}"
    :schedule_eligibility(slot) => "Eligibility meeting: {iso(meeting_day(slot))}"
    :cancel(slot) => "Meeting canceled: {iso(meeting_day(slot))}"
    :notify(slot) => "Meeting: {iso(meeting_day(slot))}\nNotice sent: 2026-11-01"
  }
}

data Notebook {
  consents: List<Day> = [],
  reviews: List<Day> = [],
  eligibility: List<Day> = [],
  suspended: List<Day> = [],  // eligibility meetings whose consent was withdrawn
  notified: List<Day> = [],
}

fn Notebook.note(edit self, action: Action, day: Day) {
  match action {
    :sign => {
      @consents.push(day)
      @eligibility += @suspended.filter(meeting => meeting >= day)
      @suspended.retain(meeting => meeting < day)
    }
    :withdraw => {
      @consents.clear()
      @suspended += @eligibility
      @eligibility.clear()
    }
    :evaluate => @consents.clear()
    :schedule(slot) => @reviews.push(meeting_day(slot))
    :schedule_eligibility(slot) => if not @suspended.has(meeting_day(slot)) {
      @eligibility.push(meeting_day(slot))
    }
    :cancel(slot) => {
      @reviews.retain(meeting => meeting != meeting_day(slot))
      @eligibility.retain(meeting => meeting != meeting_day(slot))
      @suspended.retain(meeting => meeting != meeting_day(slot))
    }
    :notify(slot) => @notified.push(meeting_day(slot))
  }
}

fn Notebook.earliest_deadline(self, open: [Day]) -> Day? {
  meetings = (@reviews + @eligibility).filter(meeting => not @notified.has(meeting))
  notices = meetings.map(meeting => open.filter(day => day < meeting).reversed()[2])
  evaluations = @consents.map(consent => open.filter(day => day > consent)[19])
  (notices + evaluations).min()
}

fn open_days() -> List<Day> {
  var open = List<Day>()
  for day in on("2026-08-24")..=on("2027-06-11") {
    is_closed = school_year().closed.any(span => span.first <= day <= span.last)
    if time.Date.from_day_number(day).weekday() <= 5 and not is_closed { open.push(day) }
  }

  open
}

const school_open = open_days()

// Twenty steps end by the start of March, which leaves room in the calendar for every deadline.
type Steps = List<(Child, Action, Gap)> where it.size <= 20

test "matches a notebook, in either order of the mailbox" (steps: Steps, is_reversed: Bool) {
  var day = on("2026-11-02"), notebooks = Map<Child, Notebook>(), messages = List<Text>()
  for minute, (child, action, gap) in steps {
    day += gap
    date = zone.format("%d %b %Y", time.Date.from_day_number(day).start_of_day())
    header = "From: a@b.example\nDate: {date} 09:{minute.zero_pad(2)} +0000"
    messages.push("{header}\n\nStudent: {child.name}\n{action.typed(day)}\n")
    notebooks.get_or_insert(child, Notebook {}).note(action, day)
  }

  if is_reversed { messages.reverse() }
  var load = Caseload.new(day, zone.Zone.new_utc())
  for message in messages { load.add(mbox.Message { bytes: copy message.bytes }) }
  report = write(District { calendar: school_year(), evaluation_days: 20, notice_days: 3 }, load, 5)

  var is_any_overdue = false
  for child, notebook in notebooks {
    rows = report.text.lines().filter(line => line.starts_with("{child.name} "))
    expect rows.size == 1
    if notebook.earliest_deadline(school_open) is some(due) {
      expect rows[0].contains("  {iso(due)}  ") and rows[0].contains("OVERDUE") == (due < day)
      if due < day { is_any_overdue = true }
    } else {
      expect rows[0].contains("nothing due")
    }
  }

  expect report.verdict == if is_any_overdue { :overdue } else { :clear }
}
