import ./sample_mail { event_counts, gather }

const monday = "Date: Mon, 5 Oct 2026 09:00:00 -0500\n"
const consent = "\nStudent: José Ruiz\nConsent signed: 2026-10-05\n"

test "mail from after today is left out, by the coordinator's clock" {
  caseload = gather([
    "Date: Tue, 6 Oct 2026 05:59:00 +0000\n" + consent,
    "Date: {each("Tue, 6 Oct 2026 06:00", "Thu, 8 Oct 2026 05:59")}:00 +0000\n" + consent,
  ])
  expect event_counts(caseload) == [("José Ruiz", 1)] and caseload.later_messages == 1
}

test "a message that isn't counted is listed" {
  (message, problem) = each(
    (monday + "\nThanks!", "no typed summary"),
    ("Subject: Consent\n" + consent, "Date header"),
    ("Date: Thu, 8 Oct 2026 06:00:00 +0000\n" + consent, "in the future"),
    (monday + "X-Status: T\n" + consent, "draft"),
    (monday + "X-Mozilla-Status: 0009\n" + consent, "deleted"),
  )
  caseload = gather([monday + consent, message])
  expect event_counts(caseload) == [("José Ruiz", 1)]
  expect caseload.doubts[..] is [doubt]
    and doubt.number == 2
    and doubt.problems[0].contains(problem)
}

table GmailLabel | text: Str             | is_mark: Bool {
  draft          | "Draft"               | true
  drafts         | "Drafts"              | true
  trash          | "Trash"               | true
  capitals       | "TRASH"               | true
  in_quotes      | `"Drafts"`            | true
  inbox          | "Inbox"               | false
  two_words      | "IEP Drafts"          | false
  longer         | "Drafted"             | false
  nested         | "Trash/2026"          | false
  with_commas    | `"Old, Trash, Other"` | false
}

table Header          | text: Str                                       | is_mark: Bool {
  imap_draft          | "X-Status: T"                                   | true
  imap_deleted        | "X-Status: D"                                   | true
  imap_answered       | "X-Status: A"                                   | false
  thunderbird_draft   | "X-Mozilla-Draft-Info: internal/draft; vcard=0" | true
  empty_draft_info    | "x-mozilla-draft-info:"                         | true
  thunderbird_deleted | "X-Mozilla-Status: 0009"                        | true
  thunderbird_read    | "X-Mozilla-Status: 0001"                        | false
  outlook_draft       | "X-UNSENT:  1 "                                 | true
  outlook_sent        | "X-Unsent: 0"                                   | false
  subject             | "Subject: Drafts"                               | false
}

table LabelLayout | start: Str             | separator: Str       | end: Str {
  tight           | ""                     | ","                  | ""
  folded          | ""                     | ",\n "               | ""
  encoded         | "=?UTF-8?Q?Caf=C3=A9," | ","                  | "?="
  repeated        | ""                     | "\nX-Gmail-Labels: " | ""
}

type GmailLabels = List<GmailLabel> where it.size <= 3
type Headers = List<Header> where it.size <= 2
data Marked { kind: events.Kind, headers: Headers, labels: GmailLabels, layout: LabelLayout }

fn Marked.header(self) -> Text {
  labels = @labels.map(label => label.text).join(@layout.separator)
  text = if @layout is :encoded { labels.replace(" ", "_") } else { labels }
  others = @headers.map(header => "{header.text}\n").join("")
  "{others}X-Gmail-Labels: {@layout.start}{text}{@layout.end}\n"
}

test "whichever program marked them, drafts and deleted mail are listed, and only the rest counts" (
  mailbox: List<Marked>,
) {
  var all = gather([]), real = gather([]), marked = List<Int>()
  for at, message in mailbox {
    body = "\nStudent: Al\n{message.kind.label}: 10/5/2026\n"
    all.add(mbox.Message { bytes: concat([monday, message.header(), body]) })
    if message.headers.any(header => header.is_mark) or message.labels.any(label => label.is_mark) {
      marked.push(at + 1)
    } else {
      real.add(mbox.Message { bytes: concat([monday, body]) })
    }
  }

  expect all.students == real.students
  expect all.doubts.filter(doubt => doubt.problems[0].contains("draft")).map(doubt => doubt.number)
    == marked
}

test "a damaged message is counted, and listed too" {
  caseload = gather([monday + "Content-Type: multipart/mixed; boundary=b\n\n--b\n" + consent])
  expect event_counts(caseload) == [("José Ruiz", 1)]
  expect caseload.doubts[0].problems == ["it's damaged, so part of it may be missing"]
}

test "a forwarded summary counts, and one that a reply quotes doesn't" {
  header = "From: Office\nSent: Monday, October 5, 2026 8:05 AM\nSubject: Consent\n"
  caseload = gather([
    "{monday}Subject: FW: Consent\n\n{header}{consent}",
    "{monday}Subject: RE: Consent\n\nI take it back.\n\n{header}{consent}",
  ])
  expect event_counts(caseload) == [("José Ruiz", 1)]
  expect caseload.doubts.map(doubt => doubt.number) == [2]
}

test "a mail program's own first record is skipped, but no real message is taken for it" {
  marked = monday + "X-IMAP: 1 2\n"
  record = marked + "Subject: DON'T DELETE THIS MESSAGE -- FOLDER INTERNAL DATA\n"
  caseload = gather([record + "\nThis isn't mail.", marked + consent, record + consent])
  expect event_counts(caseload) == [("José Ruiz", 2)] and caseload.doubts.is_empty()
}

test "a second summary that's taken for a quote isn't lost in silence" {
  header = "From: Li\nSubject: Consent\n"
  meeting = "Student: Ben\nMeeting: 3/1/2027\n"
  (subject, body) = each(
    ("Two updates", "{meeting}{header}{consent}"),
    ("Fwd: Two updates", "{header}{meeting}{header}{consent}"),
    ("Fwd: Consent", "{meeting}> Student: José Ruiz\n> Consent signed: 2026-10-05"),
  )
  caseload = gather(["{monday}Subject: {subject}\n\n{body}"])
  expect event_counts(caseload) == [("Ben", 1)]
  expect caseload.doubts[..] is [doubt] and doubt.problems[0].contains("Consent signed: 2026-10-05")
}

test "a type that isn't read isn't listed if it's quoted" {
  below = each(
    "> Type of evaluation: Speech",
    "Li wrote:\nEvaluation type - Speech",
    "From: Li\nSubject: Hi\nEvaluation type:\nSpeech",
    "Evaluation type:\n> Thanks!",
  )
  expect gather(["{monday}Subject: {each("Hi", "Re: Hi")}\n{consent}{below}"]).doubts.is_empty()
}

// The ways in which a summary gets into a message.
type Setting = typed | below_header | below_attribution | marked | marked_twice
type Settings = List<Setting> where it.size <= 5

fn Setting.lay_out(self, lines: Str, is_html: Bool) -> Text {
  match self {
    :typed => "{lines}\n"
    :below_header => "From: Li <li@home.example>\nSubject: Consent\n{lines}\n"
    :below_attribution => "On Monday, Li wrote:\n{lines}\n"
    :marked if is_html => "<blockquote>{lines}</blockquote>"
    :marked => "> {lines.replace("\n", "\n> ")}\n"
    :marked_twice => Setting.marked.lay_out(Setting.marked.lay_out(lines, is_html), is_html)
  }
}

test "unless it's in a reply, each summary is counted or listed" (
  settings: Settings,
  is_html: Bool,
) {
  var body = ""
  for at, setting in settings {
    body += setting.lay_out("Student: S{at}\nMeeting: 3/{at + 1}/2027", is_html)
  }

  if is_html { body = body.replace("\n", "<br>") }
  subject = each("Updates", "Regarding: updates", "Fwd: Updates", "FW: RE: Hi", "[EXTERNAL] Fw: Hi")
  format = if is_html { "html" } else { "plain" }
  caseload = gather(["{monday}Subject: {subject}\nContent-Type: text/{format}\n\n{body}"])
  problems = caseload.doubts.flat_map(doubt => doubt.problems)
  for at in 0..settings.size {
    is_listed = problems.any(problem => problem.contains("Meeting: 3/{at + 1}/2027"))
    expect event_counts(caseload).has(("S{at}", 1)) != is_listed
  }
}

test "a parent's answer isn't passed over for a quote that has no marks" {
  opening = each(
    "On Monday, October 5, 2026 at 08:05:00 AM CDT, Office <office@school.example> wrote:",
    "De: Office <office@school.example>\nPara: Li\nAsunto: Consent",
  )
  caseload = gather(["{monday}Subject: Re: Consent\n\nI take it back.\n\n{opening}\n{consent}"])
  expect event_counts(caseload).is_empty() and caseload.doubts.size == 1
}

const openings: List<Text> = [
  "On Mon, Oct 5, 2026 at 8:05 AM Office <office@school.example> wrote:",
  "On Mon, Oct 5, 2026 at 8:05 AM Office <\noffice@school.example> wrote:",
  "On Mon, Oct 5, 2026 at 8:05 AM Office <office@school.example>\nwrote:",
  "On 10/5/26 8:05 AM, Office wrote: ",
  "El lun, 5 oct 2026 a las 8:05, Office (<office@school.example>) escribió:",
  "-----Original Message-----\nFrom: Office\nTo: Li\nSubject: Consent",
  "Von: Office <office@school.example>\nAn: Li\nBetreff: Consent",
]

test "what a reply quotes changes no student's history" (kind: events.Kind, is_marked: Bool) {
  lines = "Student: José Ruiz\n{kind.label}: 10/5/2026"
  quote =
    "{each(openings)}\n\n{if is_marked { Setting.marked.lay_out(lines, false) } else { lines }}"
  own = each("Thanks!", "Student: Ben\nEmail: Ada <ada@home.example>\nMeeting: 3/1/2027")
  reply = "{monday}Subject: Re: Consent\n\n{own}\n\n"
  caseload = gather([reply + quote])
  expect caseload.students == gather([reply]).students
  expect event_counts(caseload) == [("Ben", 1)] or (own == "Thanks!" and caseload.doubts.size == 1)
}

// Most mail programs send both, and the plain text doesn't show what's struck out.
fn in_both_forms(plain: Str, html: Str) -> Text {
  header = "{monday}Content-Type: multipart/alternative; boundary=b\n"
  "{header}\n--b\n\n{plain}\n--b\nContent-Type: text/html\n\n{html}\n--b--\n"
}

fn in_html(html: Str) -> Text { "{monday}Content-Type: text/html\n\n{html}" }

test "an evaluation that's struck out doesn't count" {
  top = "Student: Al<br>Meeting: 3/1/2027<br>"
  done = "Evaluation completed: 10/5/2026"
  message = each(
    in_both_forms(top.replace("<br>", "\n") + done, "{top}<strike>{done}</strike>"),
    in_html("{top}<span style='text-decoration: line-through'>{done}</span>"),
    in_html("{top}<s>Student: Bo</s><br>{done}"),
  )
  expect event_counts(gather([message])) == [("Al", 1)]
}

table Strike | start: Str                                    | end: Str {
  unstruck   | "<span>"                                      | "</span>"
  by_tag     | "<del>"                                       | "</del>"
  by_style   | "<span style='TEXT-DECORATION:line-through'>" | "</span>"
  by_class   | "<span class='big old'>"                      | "</span>"
  nested     | "<div style='text-decoration: line-through'><div></div>" | "</div>"
}

type TypedLine = student(Bool) | event(events.Kind)
type StruckLines = List<(TypedLine, Strike)> where it.size <= 8

test "a message counts as its unstruck lines do, each for the student above it" (
  lines: StruckLines,
) {
  var plain = "", html = "<style>.old \{ text-decoration: line-through }</style>", meant = ""
  for (typed, strike) in [(TypedLine.student(true), Strike.unstruck)] + lines {
    line = match typed {
      :student(is_first) => "Student: {if is_first { "Al" } else { "Bo" }}"
      :event(kind) => "{kind.label}: 10/5/2026"
    }

    plain += "{line}\n"
    html += "{strike.start}{line}{strike.end}<br>"
    if strike is :unstruck {
      meant += "{line}\n"
    } else if typed is :student(_) {
      meant += "Another child\n"
    }
  }

  expect gather([each(in_html(html), in_both_forms(plain, html))]).students
    == gather(["{monday}\n{meant}"]).students
}
