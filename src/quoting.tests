const earlier =
  "From: Office\nSent: Monday, October 5, 2026 9:05 AM\nTo: Li\nSubject: Hi\nStudent: Al"

test "a reply loses the message that it answers" {
  (quote, left) = each(
    ("> Student: Al\n>> Meeting: 1/20/27", "\n[quoted text]"),
    (earlier, ""),
    (earlier.replace("From:", "*From:*"), ""),
  )
  subject = each("Re: Hi", "RE: Fwd: Hi", "[EXTERNAL] Re: Hi")
  expect split(subject, "I withdraw.\n\n{quote}") == Body { own: "I withdraw.{left}" }
}

test "an answer below a marked quote is kept" {
  expect split("Re: Hi", "> Student: Al\nStudent: Bo") == Body { own: "[quoted text]\nStudent: Bo" }
}

test "a forward keeps one earlier message, and sets aside the ones before that" {
  expect split(each("Fwd: Hi", "FW: Hi", "[EXTERNAL] Fw: Hi"), "FYI\n{earlier}\n{earlier}")
    == Body { own: "FYI\n{earlier}", set_aside: earlier.lines().map(line => "{line}") }
}

test "a summary may have a From line of its own" {
  text = "From: Li Chen\nStudent: Al\nConsent signed: 10/5/26"
  expect split("Re: Hi", "{text}\n{earlier}") == Body { own: text }
}

test "a long list of recipients doesn't hide an earlier message" {
  wrapped = earlier.replace("To: Li\n", "To: Li\n" + "a@b.example;\n".repeat(9))
  expect split("Re: Hi", "Thanks!\n{wrapped}") == Body { own: "Thanks!" }
}
