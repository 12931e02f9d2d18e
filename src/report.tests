import zone
import extra/mbox
import ./calendar_file
import ./model { Plan }

test "matches the model, in any order of the mailbox" (plan: Plan) {
  case = plan.case()
  var load = Caseload.new(case.today, case.today, zone.Zone.new_utc())
  for message in case.messages { load.add(mbox.Message { bytes: copy message.bytes }) }
  district = District {
    calendar: calendar_file.parse(case.calendar),
    evaluation_days: plan.evaluation_days,
    notice_days: plan.notice_days,
  }

  report = write(district, load, plan.soon_days)
  exit_code = match report.verdict {
    :clear => 0
    :overdue => 1
    :unsure => 3
  }

  expect model.outcome(report.text, exit_code) == case.expected
}
