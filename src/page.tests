import ./events
import ./sample_mail { email, gather }
import ./samples

pub fn first_page(load: Caseload) -> Report {
  write(samples.district(), load, load.students.values()[0], 10)
}

// The first date gives a dated row, and the second a NO DATE row.
pub const form_dates: List<Text> = ["10/5/2026", "5/4/2026"]

test "a page is the same whoever sent the mail" (kind: events.Kind) {
  body = "Student: Al\n{kind.label}: {each(form_dates)}\nStudent: Al\nConsent withdrawn: 1/5/2026"
  expect first_page(gather([email("5 Oct 2026", body, sender: "ada.okafor@home.example")]))
    == first_page(gather([email("5 Oct 2026", body)]))
}
