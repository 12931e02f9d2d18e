import time
import ./samples { on }

const with_scan = """
  From: "Chen, Li" <li@home.example>
  Date: Mon, 5 Oct 2026 21:30:00 -0500
  Subject: =?utf-8?Q?Consent_for_Jos=C3=A9?=
  Content-Type: multipart/mixed; boundary=b

  --b
  Content-Type: text/plain; charset=iso-8859-1
  Content-Transfer-Encoding: quoted-printable

  Student: Jos=E9
  --b
  Content-Type: application/pdf; name=scan.pdf
  Content-Transfer-Encoding: base64

  JVBERi0xLjQK
  --b--
  """

fn read_in(local: Zone, message: Str) -> Mail {
  read(mbox.Message { bytes: copy message.bytes }, local, Details.empty())
}

fn read_in_utc(message: Str) -> Mail { read_in(Zone.new_utc(), message) }

test "reads the sender, the date and the text beside a scan" {
  moment = time.parse("2026-10-06T02:30:00Z") else panic("a bad time")
  expect read_in_utc(with_scan) == Mail {
    sender: "li@home.example",
    subject: "Consent for José",
    sent: Sent { moment, day: on("2026-10-05") },
    text: "Student: José",
    is_damaged: false,
  }
}

test "a message that's cut short is damaged, but keeps its text" {
  mail = read_in_utc(with_scan.trim_suffix("--b--"))
  expect mail.is_damaged and mail.text == "Student: José"
}

test "text that can't be decoded is damaged" {
  expect read_in_utc("Content-Transfer-Encoding: rot13\n\nFghqrag").is_damaged
}

test "a date with no zone is local" {
  chicago = zone.parse_posix("CST6") else panic("a bad zone")
  expect read_in(chicago, "Date: 5 Oct 2026 09:00\n\n").sent?.moment
    == time.parse("2026-10-05T15:00:00Z")
}

test "missing headers" {
  mail = read_in_utc("Date: yesterday\n\nHello")
  expect mail.sent is none and mail.sender == "an unknown sender"
}

test "a message with only HTML" {
  expect read_in_utc("Content-Type: text/html\n\n<b>Student:</b> Al").text == "Student: Al"
}

test "text on both sides of a scan is read" {
  message = with_scan.replace("--b--", "--b\nContent-Type: text/plain\n\nMeeting: 3/1/27\n--b--")
  expect read_in_utc(message).text == "Student: José\nMeeting: 3/1/27"
}

test "a strike that's never closed is damage" {
  expect read_in_utc("Content-Type: text/html\n\n<s>Meeting: 3/1/27<p>Meeting: 3/8/27").is_damaged
}

test "the mailbox's flags mark a draft or a deleted message, as other headers do" {
  header = each("X-Status: T", "X-Status: D", "X-Mozilla-Status: 0009", "X-Unsent: 1")
  expect read_in_utc("{header}\n\nStudent: Al").is_draft_or_deleted
  expect not read_in_utc("X-Status: A\n\nStudent: Al").is_draft_or_deleted
}

test "a draft's mark is found below a header that's too long to keep" {
  recipients = "a@b.example,\n ".repeat(80_000)
  expect read_in_utc("To: {recipients}c@d.example\nX-Unsent: 1\n\nStudent: Al").is_draft_or_deleted
}
