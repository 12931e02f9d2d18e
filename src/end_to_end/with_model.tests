// The whole command against the model, on generated calendars, options and mail.
import server/scenarios { write_file }
import /src/main { check, with_tool, write_mail }
import /src/model { Plan }
import /src/notebook

// Writes the case's files, and returns the options to run it with.
fn set_up(plan: Plan, case: model.Case) -> Text {
  write_file("year", case.calendar)
  write_mail(case.messages)
  var options = "--soon-days {plan.soon_days}"
  options += " --evaluation-days {plan.evaluation_days} --notice-days {plan.notice_days}"
  options + " --eligibility-days {plan.eligibility_days} --iep-days {plan.iep_days}"
}

test "the whole command matches the model" (plan: Plan) with scenarios {
  case = plan.case()
  with_tool(() => {
    result = check(set_up(plan, case), notebook.iso(case.today))
    expect model.outcome(result.stdout, result.exit_code) == case.expected
  })
}

test "a page matches the model, has the whole report's rows, and names nobody else" (plan: Plan)
    with scenarios {
  case = plan.case(:al)
  with_tool(() => {
    options = set_up(plan, case)
    today = notebook.iso(case.today)
    page = check("{options} --student AL", today)
    expect model.page_outcome(page.stdout, page.stderr, page.exit_code) == case.expected
    expect page.stdout.split_in(ascii_set(" \n\",")).all(word => word is not "bo" | "cy")
    for row in model.table_rows(check(options, today).stdout) {
      expect model.table_rows(page.stdout).has(row.trim_suffix(" a@b.example"))
        == row.starts_with("al ")
    }
  })
}
