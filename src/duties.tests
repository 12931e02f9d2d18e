import ./events { Kind }
import ./samples { event, of_type, on }

fn form(kind: Kind, evaluation_type: Str, date: Str) -> Event {
  of_type(evaluation_type, event(kind, date, date))
}

// The day from which the decision on a Speech evaluation of November 9 is counted.
fn speech_start(others: [Event]) -> Day? {
  done = form(:evaluation_completed, "Speech", "2026-11-09")
  history = [form(:consent_signed, "Speech", "2026-09-14"), done] + others
  owed(history).first_where(duty => duty.cause == done)?.start
}

test "a decision waits only for a consent that was signed before its completion's day" {
  expect speech_start([form(:consent_signed, "OT", "2026-11-08")]) is none
  expect speech_start([form(:consent_signed, "OT", each("2026-11-09", "2026-11-10"))])
    == on("2026-11-09")
}

test "it's counted from when the last evaluation stopped being owed, if that's later" {
  ending = each(Kind.evaluation_completed, :consent_withdrawn)
  consents = [form(:consent_signed, "OT", "2026-10-05"), form(:consent_signed, "PT", "2026-10-05")]
  others = consents[..] + [form(ending, "OT", "2026-10-20")]
  expect speech_start(others) is none
  expect speech_start(others + [form(ending, "PT", "2026-11-02")]) == on("2026-11-09")
  expect speech_start(others + [form(ending, "PT", "2026-12-08")]) == on("2026-12-08")
}

test "ending an evaluation a second time doesn't put the decision off" {
  expect speech_start([
    form(:consent_signed, "OT", "2026-10-05"),
    form(:consent_withdrawn, "OT", "2026-12-08"),
    form(:evaluation_completed, "OT", "2026-11-16"),
  ]) == on("2026-11-16")
}

test "it doesn't wait for an evaluation that an earlier exit dropped" {
  expect speech_start([
    form(:consent_signed, "OT", "2026-05-04"),
    form(:student_exited, "", "2026-06-12"),
  ]) == on("2026-11-09")
}
