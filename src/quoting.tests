const earlier =
  "From: Office\nSent: Monday, October 5, 2026 9:05 AM\nTo: Li\nSubject: Hi\nStudent: Al"

test "a reply loses the message that it answers" {
  (quote, left) = each(
    ("> Student: Al\n>> Meeting: 1/20/27", "\n[quoted text]"),
    (earlier, ""),
    (earlier.replace("From:", "*From:*"), ""),
  )
  expect own_text(each("Re: Hi", "RE: Fwd: Hi"), "I withdraw.\n\n{quote}") == "I withdraw.{left}"
}

test "an answer below a marked quote is kept" {
  expect own_text("Re: Hi", "> Student: Al\nStudent: Bo") == "[quoted text]\nStudent: Bo"
}

test "a forward keeps one earlier message, and not the ones before that" {
  expect own_text(each("Fwd: Hi", "FW: Hi"), "FYI\n{earlier}\n{earlier}") == "FYI\n{earlier}"
}

test "a summary may have a From line of its own" {
  text = "From: Li Chen\nStudent: Al\nConsent signed: 10/5/26"
  expect own_text("Re: Hi", "{text}\n{earlier}") == text
}

test "a long list of recipients doesn't hide an earlier message" {
  wrapped = earlier.replace("To: Li\n", "To: Li\n" + "a@b.example;\n".repeat(9))
  expect own_text("Re: Hi", "Thanks!\n{wrapped}") == "Thanks!"
}
