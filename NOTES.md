# Notes

## What must always hold
These are requirements, and the program doesn't yet meet them all. README.md's limits give the known
exceptions, which are to rules 2, 4, 5, 6 and 12.

1. A deadline N school days after a date is itself a school day, and exactly N school days fall
   after that date, up to and including the deadline. A notice's deadline is the same, backward.
2. Weekends, breaks and closures never count, and nor does a day that my calendar doesn't cover.
3. The obligation that the whole report shows for a student is the earliest one that's unmet.
4. Once the consent that a deadline depends on is withdrawn, it never shows as overdue. For a
   decision, an IEP or a notice that rests on several consents, that means all of them.
5. A deadline never disappears unless a message about that student met it or called it off. So a
   student with a consent, a completion, a finding or an IEP on file never shows "nothing due" unless
   a message says that they were found not eligible, withdrew or exited.
6. If the tool can't read a message or count a deadline, it tells me so.
7. The order of the messages in my export doesn't change any deadline.
8. A completion or a withdrawal of one type never ends a consent of another type.
9. A consent signed after a completion's day never puts off that completion's decision.
10. No `--detail` makes the tool pass over a line that it would otherwise count.
11. A message that's marked as a draft or as deleted never changes a deadline.
12. One child's page never names another child, even in part, or quotes anything that was written
    about one. It shows no sender.
13. That page has every row that the whole report gives the child.
14. A page never exits 0 while a student who looks like the child is in the whole report.

## Other rules

### Deadlines
- Only an evaluation, a decision, an IEP and the notice of an eligibility meeting depend on a consent.
- The dates in the summaries decide whether a withdrawal or a completion came after a consent. Within
  one day, the later message decides, and in a tie the withdrawal or the completion does. For a
  finding, an IEP and an exit, only the dates decide.
- A consent, a withdrawal, a completion, a finding, an IEP or an exit that was already reported is
  ignored if it's mailed after its own day. On that day it counts as a new one. It's only a copy if
  the two have the same evaluation type, or neither has one.
- A decision has no deadline, and no row, while an evaluation of any type is owed for a consent signed
  before its completion's day. It's then counted from the day on which the last of those was first
  completed, withdrawn or dropped by an exit, if that's later than the completion.
- Only a finding dated on or after a completion meets its decision, even one that's still waiting. An
  `IEP completed` dated on or after a finding meets its IEP.
- A decision or an IEP rests on the consents signed by the day of its completion or finding, apart from
  those of another type. It's dropped once all of those are withdrawn, even if that was before that
  day. With none on file, a withdrawal dated on or after that day drops it, unless it's of another type.
- Only an IEP with a later date meets a review. February 29's anniversary is February 28. A review is
  NO DATE if the calendar has no school day by its anniversary, or that is after the year 9999.
- Only a consent, a completion, a withdrawal and a finding take their summary's type.
- No form needs a consent on file, since that may be older than the export.

### Meetings
- A meeting that has passed with no notice stays overdue until a notice or a cancellation is mailed.
- A canceled meeting is back on if a later message announces it again, even by mailing its old
  summary. If one message both announces and cancels a meeting on one date, it's on.
- A withdrawal drops the eligibility meetings that were announced before it, unless a consent that
  was signed by the meeting's day isn't withdrawn, even one whose evaluation is done. Withdrawals of
  other types count toward that whenever they were mailed. A new consent that's signed by the day of
  such a meeting brings its notice back. Announcing it again doesn't, unless it was canceled in
  between.
- A `Meeting type` may also say `Eligibility meeting`, and any other value changes nothing.
- In a summary that has both a `Meeting` and an `Eligibility meeting` line, `Meeting type: Eligibility`
  describes the second, so the `Meeting` keeps its notice after a withdrawal.

### Names and types
- Names and evaluation types match whatever their spacing, their case (apart from Turkish İ and ı), and
  whether an apostrophe is `'`, `‘`, `’` or `ʼ`, or a hyphen is `-`, `‐`, `‑` or `–`. Any other
  difference makes another student or type, except that a name with exactly one comma matches the name
  with its two parts swapped and no comma.
- A row shows the name that's first in the mailbox, and the type as its consent, completion or finding
  spells it.
- An ID may be typed after the name, as the report shows it, in place of a Student ID line. If it has
  a digit, it stays last when the name is swapped, so `Ruiz, Ana (8)` is Ana Ruiz with the ID 8.

### Summaries
- `Student name`, `Consent revoked`, `Meeting date`, `Meeting scheduled`, `IEP meeting` and
  `Meeting cancelled` are labels too.
- The year in 10/5/26 is 2026. A date may be followed by "at" and a time, or by a remark in
  parentheses. If a second date follows there, the line counts by its first and is listed. Other words
  there are ignored.
- Parentheses are treated differently on a completion, a finding, an IEP or an exit, which is then
  listed and not counted. A withdrawal that has them counts, and is listed for its remark.
- A student's summary also ends at a label's second use, and at a quote. A line with no letters or
  digits doesn't end it, and nor do these details: `Date`, `Date of birth`, `Birth date`, `DOB`, `Age`,
  `Grade`, `School`, `Parent`, `Parents`, `Guardian`, `Parent/guardian`, `Teacher`, `Case manager`,
  `Phone`, `Email`, `Time`, `Location`, `Room`, `Meeting time`, `Meeting location` and `Meeting type`.
- A line that holds a second label is listed and not counted, and ends the summary. The same goes for
  a Student, Student ID or Evaluation type line with any second colon, as in `Speech: fluency`.
- A `--detail` label needs its colon, and is read as a mail's line is, without a bullet or asterisks.
  Its lines may have dates. It doesn't count as a second label on another line, though its colon is a
  second colon. One that's empty, has a colon or is a label that the tool reads is refused.
- Prose beside a summary is ignored, and so is an unknown label, unless the line seems meant as a type
  or an event. Then it's listed. What seems meant as an event is an unknown label with anything like a
  date, even 10/5 (apart from `Date`, `Sent`, `Subject` and a date of birth); a label of one or two
  words that starts with Consent, Evaluation, Meeting, Notice, Eligibility or IEP (apart from `Notice`
  alone and the details above); a line that starts with one of those words and has a date; or an
  event's label with no colon. If it's just such a short label and a date, it doesn't end the summary.
- What seems meant as a type is an unknown label that has the word "type", a line that starts with
  `Evaluation type` and has no colon, or an empty `Evaluation type:` whose next line that isn't blank
  is prose. Prose there has a letter or a digit and no colon, and isn't a detail or a quote. Such a
  line isn't listed if it's quoted or is a detail, and alone it doesn't give a message a summary.
- These lines are listed and not counted, while the rest of their message counts: one that says that
  something was done after the message's own date, and a notice dated after its meeting.
- A message is listed if a line loses a tie to a line above it: a cancellation below its meeting, or a
  consent below a withdrawal or a completion of the same date that ends it.

### Messages
- A message is listed and not counted if it has no readable Date header, or is dated after both the
  report's day and the real one. If damage is spotted, the message is listed, and counted as far as
  it can be read.
- A draft or a deleted message is one with that flag in the mailbox, an `X-Mozilla-Draft-Info` header,
  `X-Unsent: 1`, or `Draft`, `Drafts` or `Trash`, in any case, as one whole Gmail label.
- A mail program's own "FOLDER INTERNAL DATA" record at the start of the mailbox is skipped.
- The rules below on quotes and struck text are about what the tool spots. README.md's limits say what
  it's known to miss.
- A reply's quote isn't read once it's spotted, and nor is struck-out text. An attached message never
  is. A forward (Fw: or Fwd:) is read along with the message that it passes on, unless that's marked as
  a quote, and counts as sent by whoever forwarded it, at that time.
- A message's plain version is read, unless struck-out text is spotted in its HTML version. A line
  that's wholly struck and may name a child still ends the summary above it, and a strike that's never
  closed is damage.
- In any message but a reply (Re:), an event line that seems to be quoted is listed and not counted.
  That's one that's marked as a quote, or is below the header of a pasted message or of a second
  forwarded one, where a header is a From line with a Subject line soon after it. A tag such as
  [EXTERNAL] may come before Re: or Fwd:.
- Unless a marked quote follows, a line that ends in "wrote:" seems to open a quote. In a reply, so
  does prose or an unknown label with an address in angle brackets, unless that line starts with `>`.
  Event lines below either are listed and not counted, even in a reply.
- In a reply, a `--detail` line with an `<address>` doesn't open a quote, though a header or "wrote:"
  does whatever the details are. If a second Meeting line is below such a line, a notice above it is
  listed and not counted, which isn't passing it over (rule 10).

### The report
- Today, and whether a message was sent after it, go by this computer's time zone.
- There's no report if the calendar doesn't cover today, has a line that can't be read, or has a
  closure that's wholly outside the dates that it covers.
- If two obligations are due on the same day, the order is evaluation, decision, IEP, review, notice.
  Within a kind, it's one with no type, then the first type alphabetically, with accented letters
  after z, and then the oldest. A student's NO DATE rows go by the date in their wording, and then in
  that same order.
- Obligations share a row if they have one kind, one type and the same date in their wording. Two that
  only fall due on the same day don't.
- A name, a sender, an obligation or the line that ended a summary is shown only up to 254 bytes.

### One child's page
- `--student` matches a name as a Student line does, or else as the report shows it, and only finds a
  student who's in the whole report for that day. If it finds nobody, there's no report, and the error
  says how many messages must be checked by hand, if any.
- Any listed message makes a page say that it may be incomplete, even one that seems to be about
  another child.
- Students look alike if they have the same ID, or if at most one has an ID and every word of one's
  name is in the other's. They aren't merged. Words are runs of letters, whatever their case and accents.
- A name with no letters, such as `Student: 1042`, looks like every other student, unless both have
  IDs.
- In telling who looks alike, parentheses at the end of a Student line hold an ID if they have a digit.
  Otherwise they're part of the name, unless a Student ID line has given that student the same ID.
- A type is withheld if it has a word of two or more letters from another student's name, even a
  nickname or a word that the child's own name shares. It's also withheld if it has every word of a
  name whose words all have one letter, as `J. K.` and `王 芳` do. An ID's letters don't withhold a
  type, unless the ID is typed on the Student line and has a space, since `(Bobby, grade 3)` passes for
  one.
