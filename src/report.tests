import ./calendar_file
import ./model { EarlyForms, Plan }
import ./notebook
import ./page
import ./sample_mail { gather }
import ./samples

fn check_against_model(plan: Plan, only: model.Child? = none) {
  case = plan.case(only)
  load = gather(case.messages, notebook.iso(case.today))
  district = District {
    calendar: calendar_file.parse(case.calendar),
    evaluation_days: plan.evaluation_days,
    eligibility_days: plan.eligibility_days,
    iep_days: plan.iep_days,
    notice_days: plan.notice_days,
  }

  report = match load.find(only?.name else "") {
    some(child) => page.write(district, load, child, plan.soon_days)
    none => write(district, load, plan.soon_days)
  }

  exit_code = match report.verdict {
    :clear => 0
    :overdue => 1
    :unsure => 3
  }

  expect model.outcome(report.text, exit_code) == case.expected
}

test "matches the model, in any order of the mailbox" (plan: Plan) { check_against_model(plan) }

test "matches the model on when a decision is due" (plan: Plan, forms: EarlyForms) {
  check_against_model(plan.with_only(forms))
}

test "a page matches the model on which decisions share a row" (plan: Plan, forms: EarlyForms) {
  check_against_model(plan.with_only(forms), :al)
}

const long_places: List<Text> = [
  "From: LONG@b.example\n\n",
  "Subject: LONG\n\n",
  "\nStudent: LONG\nMeeting: 3/1/27\n",
  "\nStudent: Al\nMeeting: 3/1/27\nStudent ID: LONG\n",
  "\nStudent: Al\nMeeting: 3/1/27 (LONG)\nMeeting: LONG\n",
  "\nStudent: Al\nLONG\n",
  "\nStudent: Al\nConsent signed: 10/5/26\nEvaluation type: LONG\n",
]

test "however many lines follow a long text, the report has it only a few times" {
  start = each(long_places).replace("LONG", "é".repeat(5000))
  lines =
    each("Meeting: 3/1/27\n", "Student: N\nMeeting: 3/1/27\n", "Student: N\nMeeting: 9/1/27\n")
  body = List.filled_by(100, n => lines.replace("N", "{n}")).join("")
  load = gather(["Date: 5 Oct 2026 09:00 -0500\n{start}{body}"], "2027-01-07")
  size = write(samples.district(), load, 10).text.size
  expect size < 8 * start.size
}
