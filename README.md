# IEP Timeline Compliance Checker

Reads a mailbox of special-education forms and meeting notices, follows each student from consent to
evaluation, eligibility decision, IEP and annual review, and reports their next unmet obligation, most
urgent first.

    stet build
    tmp/main examples/notices.mbox --calendar examples/calendar.txt --today 2027-01-07

```
IEP deadlines as of 2027-01-07
Evaluations are due 45 school days after consent, and notices 10 school days before a meeting.
Eligibility decisions are due 15 school days after evaluation, and IEPs 20 school days after eligibility.

Student     Status                    Due         Obligation                                   Reported by
Maya Chen   OVERDUE by 9 school days  2026-12-11  evaluation, for consent of 2026-10-05        li@home.example
Ana Ruiz    SOON, in 2 school days    2027-01-11  notice of eligibility meeting on 2027-01-26  office@school.example
Sam Patel   in 37 school days         2027-03-03  evaluation, for consent of 2026-12-14        office@school.example
Ben Okafor  nothing due                           (last heard: consent withdrawn)              ada@home.example

Check these messages by hand:
  Message 5, "Scanned document", from copier@school.example on 2027-01-05
    it has no typed summary
```

| Option | Default | |
|-|-|-|
| `--evaluation-days N` | 45 | School days from a consent to its evaluation. **Set your state's number.** |
| `--eligibility-days N` | 15 | School days from an evaluation to its eligibility decision. **Set your state's number.** |
| `--iep-days N` | 20 | School days from `Found eligible` to its IEP. **Set your state's number.** |
| `--notice-days N` | 10 | School days from a notice to its meeting. **Set your state's number.** |
| `--soon-days N` | 10 | What's due within this many school days is marked SOON. |
| `--today YYYY-MM-DD` | today | Report as of this date. Mail sent after it is left out. |
| `--detail LABEL` | | A harmless label on your own forms. Give it once for each. |
| `--student NAME` | | Print one child's page, with every unmet obligation. |

The exit code is 0 if all is well, 1 if something is overdue, 2 if no report could be made, and 3 if
nothing is known to be overdue but a message, a deadline or a name needs a look.

## One child's page
For a family meeting, add `--student "Ana Ruiz"`. The heading is the same, and the table has only that
child, with a row for each unmet obligation:

```
Student   Status                  Due         Obligation
Ana Ruiz  SOON, in 2 school days  2027-01-11  notice of eligibility meeting on 2027-01-26
Ana Ruiz  SOON, in 6 school days  2027-01-15  eligibility decision, counted from 2026-12-11

This page may be incomplete: 1 message in the mailbox must be checked by hand. See the report without --student.
```

- NAME matches as on a Student line, so `"ruiz, ana"` finds her and `Ana` doesn't. Name a student who
  has an ID as the report shows them: `"Maya Chen (1042)"`. If NAME matches nobody, there's no report,
  and the error says how many messages must be checked by hand, if any.
- Obligations of one kind, type and date share a row. A decision that's waiting for an evaluation has
  none.
- The messages to check are counted and not listed, since they may name other children. Any of them
  may also be about this child, so they make the exit code 3 unless the child has something overdue.
  Another child's deadlines don't affect it.
- If another student in the whole report looks like the child, the page ends by saying that some of the
  child's mail may be under another name, and the exit code is 3 unless the child has something
  overdue. The two aren't merged. Students look alike if they have the same ID, or if at most one has
  an ID and every word of one's name is in the other's. Words are runs of letters, whatever their case
  and accents. So `Maya Chen (1042)`, `Maya J. Chen` and `Maya` all look like `Maya Chen`. **It misses**
  a mistyped ID and, unless the ID is the same, a misspelling (`Mya Chen`), a nickname in place of the
  name, a new surname, two different initials, and words that are run together (`OBrien`, `O'Brien`).
- A page shows no senders. An evaluation type is shown as `withheld` if it has any word of two or more
  letters from another student's name, even a nickname or a word that the child's own name shares.
  **Read the types before you hand the page over,** since the tool can't spot initials, a misspelling,
  a nickname that isn't on the Student line, a name that's run together as in `BenOkafor` or in Chinese,
  or a child who isn't in the whole report, such as one whose only message wasn't counted.

## The calendar
List each break and closure, with its name after a `#`. Every other weekday within `covers` is a
school day, so in a calendar of several years, list each summer too. A deadline whose count leaves
the calendar gets a row of its own, marked NO DATE.

    covers 2026-08-24 to 2027-08-22
    2026-12-21 to 2027-01-01  # Winter break
    2027-01-18                # Martin Luther King Jr. Day
    2027-06-12 to 2027-08-22  # Summer

**Have the calendar cover the summer,** and list it as a break, so that a review whose anniversary is
in the summer falls due in June. An anniversary after the calendar's last day is only shown as "after
the calendar ends", which is never SOON and doesn't change the exit code.

## The mail
Export it in mbox format. Scans aren't opened, so a message needs a typed summary in its body: a
line such as `Student: Maya Chen`, and below it any of these. One message may cover several students.
Keep each student's lines together. Prose or an unknown label may bring up another child, so it ends
the summary, and the lines below it are listed and not counted. Blank lines, and common details such
as `Parent:`, `Grade:` and `Date of birth:`, are fine. Name your own as in
`--detail Homeroom --detail "Referral date"`, and those lines are fine too, even with a date. A label
that's empty, has a colon or is one of those below is refused.

Put each label on its own line. A Student, Student ID or Evaluation type line with a second colon, as
in `Student: Maya Chen    DOB: 3/4/2017`, is listed and not counted, and ends the summary.

| Line | Meaning |
|-|-|
| `Student ID: 1042` | Keeps apart students who share a name. Give it in all of a student's mail, or in none. |
| `Evaluation type: Speech` | Says which evaluation this summary's consent, completion, withdrawal or finding is about. Repeat the Student line for another type. |
| `Consent signed: DATE` | An evaluation is due. |
| `Evaluation completed: DATE` | That evaluation is done, and an eligibility decision is due. Its count starts once no evaluation is owed for a consent signed before DATE. |
| `Found eligible: DATE` | The decision is made, and an IEP is due. |
| `Found not eligible: DATE` | The decision is made. |
| `IEP completed: DATE` | The IEP or its annual review is done, and the next review is due on the last school day on or before DATE's anniversary. **Don't report an amendment this way,** or it will put the review off. |
| `Student exited: DATE` | The child has left the district or its services. Each evaluation, decision, IEP and review from DATE or before is dropped. A meeting still needs its notice or a cancellation. |
| `Consent withdrawn: DATE` | The evaluation is dropped. Once no consent is left for it, so is a decision, an IEP or the notice of an eligibility meeting, but never an annual review. |
| `Meeting: DATE` or `Eligibility meeting: DATE` | A notice is due before that date. |
| `Meeting type: Eligibility` | This summary's `Meeting` is an eligibility meeting. The value may also be `Eligibility meeting`, and any other changes nothing. |
| `Notice sent: DATE` | The notice went out. Put its meeting's line in the same summary. |
| `Meeting canceled: DATE` | The meeting that was set for DATE is off. To move it, even to another hour, add a new meeting line below. |

A completion or a withdrawal with a type ends the consents of that type and those with none. One with
no type ends them all. A finding meets decisions in the same way.

**A form whose type isn't read counts as having none,** so it can end every evaluation. In a message
with a summary, these lines are therefore listed, unless they're quoted or are details:
- an unknown label that has the word "type", as in `Type of evaluation: Speech`
- a line that starts with `Evaluation type` and has no colon
- an empty `Evaluation type:`, if the next line that isn't blank is prose

That misses a label without that word (`Service: Speech`, `Evaluation tpye Speech`), other wording with
no colon (`Type - Speech`), a type on a detail's line, one that's wrapped and has a colon, and one
that's only in prose, as when `(speech only)` is on the line below a withdrawal.

The tool doesn't guess what a remark in parentheses means, as in `11/9/2026 (speech only)`. A
completion, a finding, an IEP or an exit that has one is listed and not counted. A withdrawal that has
one counts, and is listed.

A date is written as 2026-10-05, 10/5/2026 (month first) or October 5, 2026. A message with no
summary, or with a line that can't be counted, is listed under the table. So is one that's marked as a
draft or as deleted, which never counts. To correct the record, mail yourself a summary, and leave the
faulty message out of the next export.

## Limits to know
The whole report gives no warning of these.
- "Chen, Maya" is Maya Chen, but a middle initial or a second comma makes another student. So does
  the comma in "Al Chen, Jr.", which is read as "Jr. Al Chen".
- Spell a type alike in all of its mail. "OT" and "Occupational therapy" are two types, so finishing
  one leaves the other owed. So are "Speech/OT" and "Speech / OT", and neither is "Speech".
- Give the type on every form of a student who has two evaluations, or one completion ends both,
  and one finding decides both.
- A withdrawal of any type ends a consent that has no type, and this can drop another type's decision
  or IEP. If the only consent has no type, withdrawing OT drops a Speech decision too.
- An exit drops every service, whatever type its summary gives.
- `Found not eligible` doesn't take back an earlier `Found eligible`, whose IEP stays owed.
- Mail each new consent. If only an old, withdrawn one is on file, a new decision or IEP is dropped.
- A review is only tracked if the export has the child's last `IEP completed`.
- Mark an eligibility meeting as one each time that it's announced. A plain `Meeting` on the same date
  is another meeting, which needs its notice even after a withdrawal.
- Never give `--detail` a label that may name a child or report news, such as `Sibling`. Its lines are
  ignored, and those below them count for the student above.
- Any sender is believed, even about a withdrawal.
- What was met late isn't reported, not even a notice that went out too close to its meeting.
- Any notice for a date meets a meeting on that date, even one that was canceled and put back since.
- A forward counts as news, so forwarding an old cancellation cancels a meeting that was put back.
- Export every message. A summary that's only in a reply's quote or an attached message is missed if
  the outer message has a summary of its own.
- If a consent and its withdrawal have the same date, the later message wins. So a consent whose scan
  is first mailed after the withdrawal stays owed. A second consent of that date is taken for a copy,
  and dropped, unless it's mailed on that day by the sender's clock.
- No form needs a consent on file, which may be older than the export. So one under a misspelled name
  gets a row of its own, and the real student stays overdue.

## How far to trust it
**Proved,** for any calendar and any events, once they've been read:
- A deadline N school days after a date is a school day, and exactly N school days fall after that
  date, up to and including the deadline. A notice's deadline is the same, counted backward.
- Weekends, breaks and closures never count. A deadline in school days has no date exactly when its
  count would leave the calendar.
- An evaluation stays owed until a completion, a withdrawal or an exit follows its consent, and no
  longer. A completion or a withdrawal of another type never ends it.
- A decision stays owed until a finding that isn't of another type, and an IEP until it's completed.
  Only an exit or a withdrawal drops them. Each rests on the consents that were signed by the day of
  its completion or finding and aren't of another type. Once all of those are withdrawn, it has no row.
- After a completion, the decision waits, with no deadline, for each evaluation whose consent was
  signed before that day. It's counted from the day the last of them ended, or from the completion if
  that's later. A consent signed after the completion's day changes nothing about it.
- A review stays owed until a later IEP or an exit. It's due on the last school day on or before its
  anniversary, or on the anniversary if that's after the calendar ends.
- A student with a consent, a completion, a finding or an IEP never shows "nothing due" unless they
  were found not eligible, withdrew or exited at some time, however long ago.
- A notice stays owed until it's sent or its meeting is canceled. An eligibility meeting's is also
  dropped if a later message withdraws consent, and leaves none that was signed by the meeting's day.
- Once every consent is withdrawn, no evaluation is owed, and nor is the notice of an eligibility
  meeting that was announced before the last of them was first withdrawn.
- Only a later message cancels a meeting, so one that's canceled and announced together stays on.
- A consent, a withdrawal, an evaluation, a finding, an IEP or an exit that's mailed again after its
  own day changes no deadline. Nor does announcing again an eligibility meeting that was never
  canceled, or the order of a student's events in the export.
- Every student has a row in the whole report. A dated row there is that student's earliest unmet
  obligation that has a date, and it's overdue exactly when today is after that date. Every unmet
  obligation with no date has a NO DATE row with its type, apart from a decision that's waiting for an
  evaluation. "Nothing due" means that nothing is unmet.
- One child's page has only rows from the events that were filed under that child. It has every row
  that the whole report gives the child, and a row for each unmet obligation, apart from a decision
  that's waiting. Without `--student`, the whole report is made.
- Once names and types have been split into words, the check that's made on a page's types withholds
  any that has a word of two or more letters from another student's name.
- The rows are in order: overdue, NO DATE, upcoming and nothing due, with earlier deadlines first.
- When a report is made, the exit code is 1 exactly when a student has an unmet obligation that's
  past its deadline. Otherwise it's 3 exactly when there's a NO DATE row or a message to check, and
  else 0. On one child's page, only that child's obligations count, but any message to check does,
  and so does any other student who's found to look like the child.
- The report uses the day counts and the `--today` that were read from the command line, and is
  printed whole.

These proofs stop at the rows: turning them into text is only tested. So **it isn't proved that a page
never names another child or quotes their mail,** and a row's type can still name one. Nor is
it proved that the tool always finishes without a crash.

**Proved about reading,** once a message has been decoded, its quotes and struck text have been taken
out, and each line has been recognized:
- A line counts only under the name on the Student line above it, and never past a line that was
  recognized as one that may name another child.
- No name, ID or type that counts has a colon in it.
- If a message is read with no problem, it has as many events as event lines, at least one, and no
  line that was recognized as a mistyped event or type, or as having a second colon.
- A completion, a finding, an IEP or an exit never counts if its own line has a remark in parentheses.
  Its message is then listed, as it is for such a remark on a withdrawal.
- Every message is read with no problem, listed, or left out, apart from a mail program's own first
  record. It's only left out if it was sent after the report's day, and isn't dated in the future.
- No message erases an event that an earlier one reported.
- A message that was spotted as a draft or as deleted adds no event and no student.

It's also proved that no `--detail` changes how a line that gives a student, an ID, an event or a type
is recognized, or makes another line end a summary. That the whole message then counts as it should is
only tested.

**Only tested:**
- Reading the command line, the calendar, the clock, the mail and its dates.
- Spotting drafts, deleted or damaged messages, quotes and struck text. Some damage, quotes and struck
  text are missed, and REVIEWS.md has the known cases.
- Recognizing each line, giving each event its date and its type, and that a `Meeting type` takes effect.
- That an empty `Evaluation type:` above prose is listed.
- Which spellings match, keeping apart students by their IDs, filing each event under its student,
  finding the student that `--student` names, and telling which students look alike.
- Splitting names and types into words, and that each type on a page is checked for other names.
- That a page shows no sender, and doesn't list the messages to check.
- The report's wording, that no row is repeated, and the order of names, kinds and types within a date.

The whole command, with and without `--student`, is compared with a separate model on generated
calendars, options and shuffled mail, which includes late and repeated forms of every kind and several
types. It's also run on 60,000 messages. All of the test mail is made up.

**What it can't notice:**
- Beside a summary that counts, news that's only in prose, an attachment or a reply's quote, or in
  words after a date, apart from a second date and the remarks above.
- A line about another child, when no line above it brings that child up.
- A reply's quote that has no `>` marks, English header, "wrote:" or `<address>` to show where it
  starts. Its summary counts as the reply's own.
- A message that's run into the end of a reply, as when two exports are joined and the first was cut
  short.
