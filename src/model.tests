// Makes a calendar, a mailbox and options from generated values, and works out the report that they
// should give, from a notebook for each student and a list of the school days.
import random
import time
import zone
import ./notebook { Action, Delay, Duty, EarlyForm, Notebook, Service, first_day, iso }

pub type Child = al | bo
type Gap = Int where 0 <= it <= 6
type Few = Int where 1 <= it <= 12
type Offset = Int where 0 <= it <= 60

// A stray line, as in "Child: someone else", which must be listed and not counted.
type Step = act(Child, Action, Gap) | act_that_day(Child, Action) | stray(Child, Action)
type Steps = List<Step> where it.size <= 20
type Breaks = List<(Offset, Few)> where it.size <= 4

pub data Plan {
  steps: Steps,
  order: u32,  // shuffles the mailbox
  breaks: Breaks,
  days_before: Few,     // how far the calendar reaches before the first message
  days_waited: Offset,  // from the last message to today
  days_after: Offset,   // how far the calendar reaches past today
  evaluation_days: Few,
  eligibility_days: Few,
  iep_days: Few,
  notice_days: Few,
  soon_days: Few,
}

pub type EarlyForms = List<(EarlyForm, Service, Delay, Gap)> where it.size <= 8

// One student with consents of two types, and then only these forms, so that the row is often a
// decision that has waited or lost a consent.
pub fn Plan.with_only(self, forms: EarlyForms) -> Plan {
  var steps: List<Step> = [
    :act(:al, :mail(:signed, :motor, 0), 0),
    :act(:al, :mail(:signed, :speech, 0), 0),
  ]

  for (form, service, delay, gap) in forms {
    steps.push(:act(:al, :mail(form, service, delay), gap))
  }

  Plan { ..self, steps }
}

// `rows` have single spaces, and `listed` is the number of messages to check by hand.
pub data Outcome { rows: List<Text>, listed: Int, exit_code: Int }

pub data Case { calendar: Text, messages: List<Text>, today: Int, expected: Outcome }

// With `only`, the outcome is that child's page.
pub fn Plan.case(self, only: Child? = none) -> Case {
  var day = first_day, notebooks = Map<Child, Notebook>(), messages = List<Text>(), listed = 0
  for minute, step in @steps {
    if step is :act(_, _, gap) { day += gap }
    body = match step {
      :act(child, action, _) | :act_that_day(child, action) =>
        "Student: {child.name}\n{notebooks.get_or_insert(child, Notebook.new()).note(action, day)}"
      :stray(child, action) => {
        listed += 1
        var other = Notebook.new()
        "Student: {child.name}\n\nChild: cy\n{other.note(action, day)}"
      }
    }

    date = zone.format("%d %b %Y", time.Date.from_day_number(day).start_of_day())
    messages.push("From: a@b.example\nDate: {date} 09:{minute.zero_pad(2)} +0000\n\n{body}\n")
  }

  var shuffler = random.new(@order)
  shuffler.shuffle(edit messages)

  today = day + @days_waited
  year = @year(today)
  var rows = List<Row>()
  for child, book in notebooks {
    if only is none or only == child { rows += @rows_for(child, book, year, today, only == child) }
  }

  if only is not none and rows.is_empty() {
    expected = Outcome { rows: [], listed, exit_code: 2 }
    return Case { calendar: year.file, messages, today, expected }
  }

  rows.sort()
  is_unsure = listed > 0 or rows.any(row => row.0 == undated)
  exit_code = if rows.any(row => row.0 == overdue) { 1 } else if is_unsure { 3 } else { 0 }
  sender = if only is none { " a@b.example" } else { "" }
  expected = Outcome { rows: rows.map(row => "{row.2} {row.4}{sender}"), listed, exit_code }
  Case { calendar: year.file, messages, today, expected }
}

data Year { first: Int, last: Int, open: List<Int>, file: Text }

fn Plan.year(self, today: Int) -> Year {
  first = first_day + 1 - @days_before
  last = today + @days_after
  var open = List<Int>(), file = "covers {iso(first)} to {iso(last)}\n"
  for day in first..=last {
    if time.Date.from_day_number(day).weekday() <= 5 { open.push(day) }
  }

  for (offset, days) in @breaks {
    start = first + offset % (last - first + 1)
    open.retain(day => day < start or day >= start + days)
    file += "{iso(start)} to {iso(start + days - 1)}\n"
  }

  Year { first, last, open, file }
}

fn Year.count_forward(self, day: Int, count: Int) -> Int? {
  if day + 1 < @first { return none }
  @open.filter(open => open > day).get(count - 1)
}

fn Plan.deadline(self, duty: Duty, day: Int, year: Year) -> Int? {
  match duty {
    :evaluation(_) => year.count_forward(day, @evaluation_days)
    :decision(_) => year.count_forward(day, @eligibility_days)
    :iep(_) => year.count_forward(day, @iep_days)
    :annual_review => {
      anniversary = day + 365  // No leap day is near.
      if anniversary > year.last { return anniversary }
      year.open.filter(open => open <= anniversary).last()
    }
    :meeting | :eligibility => {
      if day - 1 > year.last { return none }
      year.open.filter(open => open < day).reversed().get(@notice_days - 1)
    }
  }
}

// A row's group, deadline, student and place among that student's rows, and then its text.
type Row = (Int, Int, Text, (Int, Int), Text)

const overdue = 0
const undated = 1
const upcoming = 2
const nothing_due = 3

fn Plan.rows_for(
  self,
  child: Child,
  book: Notebook,
  year: Year,
  today: Int,
  shows_all: Bool,
) -> List<Row> {
  var rows = List<Row>(), dated = List<(Int, Int, Int, Text)>()
  for (duty, day) in book.owed() {
    what = "{duty.wording()} {iso(day)}"
    if @deadline(duty, day, year) is some(due) {
      dated.push((due, duty.rank(), day, what))
    } else {
      rows.push((undated, 0, child.name, (day, duty.rank()), "NO DATE {what}"))
    }
  }

  dated.sort()
  for (due, rank, day, what) in dated.first_items(if shows_all { dated.size } else { 1 }) {
    text = "{@status(due, year, today)} {iso(due)} {what}"
    rows.push((if due < today { overdue } else { upcoming }, due, child.name, (rank, day), text))
  }

  if not rows.is_empty() { return rows }
  [(nothing_due, 0, child.name, (0, 0), "nothing due (last heard: {book.last_heard})")]
}

fn Plan.status(self, due: Int, year: Year, today: Int) -> Text {
  if due == today { return "DUE TODAY" }
  if due > year.last { return "after the calendar ends" }
  count = year.open.count(day => min(due, today) < day <= max(due, today))
  days = if count == 1 { "1 school day" } else { "{count} school days" }
  if due < today {
    return if count == 0 { "OVERDUE" } else { "OVERDUE by {days}" }
  }

  if count <= @soon_days { "SOON, in {days}" } else { "in {days}" }
}

// Takes the table's rows from a report.
pub fn table_rows(report: Str) -> List<Text> {
  below_heading = report.cut_text("  Obligation").1?.cut('\n').1 else ""
  below_heading.cut_text("\n\n").0.lines().map(line => line.words().list().join(" "))
}

pub fn outcome(report: Str, exit_code: Int) -> Outcome {
  Outcome { rows: table_rows(report), listed: report.count("\n  Message "), exit_code }
}

// A page only gives the number of messages to check, and so does the error if there's no page.
pub fn page_outcome(page: Str, error: Str, exit_code: Int) -> Outcome {
  advice = page.cut_text("This page may be incomplete: ").1 else error.cut_text("\". ").1
  listed = match advice {
    some(rest) => rest.cut(' ').0.to_int() else panic("it has no number")
    none => 0
  }

  Outcome { rows: table_rows(page), listed, exit_code }
}
