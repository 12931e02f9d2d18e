const earlier =
  "From: Office\nSent: Monday, October 5, 2026 9:05 AM\nTo: Li\nSubject: Hi\nStudent: Al"

fn body_of(subject: Str, text: Str) -> Body { split(subject, text, Details.empty()) }

test "a reply loses the message that it answers" {
  (quote, left) = each(
    ("> Student: Al\n>> Meeting: 1/20/27", "\n[quoted text]"),
    (earlier, ""),
    (earlier.replace("From:", "*From:*"), ""),
  )
  subject = each("Re: Hi", "RE: Fwd: Hi", "[EXTERNAL] Re: Hi")
  expect body_of(subject, "I withdraw.\n\n{quote}") == Body { own: "I withdraw.{left}" }
}

test "an answer below a marked quote is kept" {
  expect body_of("Re: Hi", "> Student: Al\nStudent: Bo")
    == Body { own: "[quoted text]\nStudent: Bo" }
}

test "so is one below a quote whose opening line wraps" {
  opening = "On Monday, Office <office@school.example>\nwrote:"
  expect body_of("Re: Hi", "{opening}\n> Student: Al\nStudent: Bo")
    == Body { own: "{opening}\n[quoted text]\nStudent: Bo" }
}

test "a quote with no marks is set aside, since it may be the sender's own words" {
  opening = each("Li wrote:", "El lunes, Li <li@home.example> escribió:")
  expect body_of("Re: Hi", "Thanks!\n{opening}\nStudent: Al\nGrade: 4\n> Student: Bo")
    == Body { own: "Thanks!", set_aside: [opening, "Student: Al", "Grade: 4"] }
}

test "outside a reply, an address opens no quote" {
  text = "From: Li <li@home.example>\nSubject: Hi\nTo: Jo <jo@school.example>\nStudent: Al"
  expect body_of("Fwd: Hi", text) == Body { own: text }
}

test "a forward keeps one earlier message, and sets aside the ones before that" {
  expect body_of(each("Fwd: Hi", "FW: Hi", "[EXTERNAL] Fw: Hi"), "FYI\n{earlier}\n{earlier}")
    == Body { own: "FYI\n{earlier}", set_aside: earlier.lines().map(line => "{line}") }
}

test "a summary may have a From line of its own" {
  text = "From: Li Chen\nStudent: Al\nConsent signed: 10/5/26"
  expect body_of("Re: Hi", "{text}\n{earlier}") == Body { own: text }
}

test "a long list of recipients doesn't hide an earlier message" {
  wrapped = earlier.replace("To: Li\n", "To: Li\n" + "a@b.example;\n".repeat(9))
  expect body_of("Re: Hi", "Thanks!\n{wrapped}") == Body { own: "Thanks!" }
}
