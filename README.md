# IEP Timeline Compliance Checker

This command helps a special-education coordinator meet legal deadlines that are counted in school
days. You give it your exported mail and your district's calendar. It follows each student from consent
to evaluation, eligibility decision, IEP and annual review, along with the notices of their meetings,
and reports each one's next unmet obligation, with the most urgent first.

## Running it
From this folder, build the tool and run it on the example:

    stet build
    tmp/main examples/notices.mbox --calendar examples/calendar.txt --today 2027-01-07

```
IEP deadlines as of 2027-01-07
Evaluations are due 45 school days after consent, and notices 10 school days before a meeting.
Eligibility decisions are due 15 school days after evaluation, and IEPs 20 school days after eligibility.

Student     Status                    Due         Obligation                                   Reported by
Maya Chen   OVERDUE by 9 school days  2026-12-11  evaluation, for consent of 2026-10-05        li@home.example
Ana Ruiz    SOON, in 2 school days    2027-01-11  notice of eligibility meeting on 2027-01-26  office@school.example
Sam Patel   in 37 school days         2027-03-03  evaluation, for consent of 2026-12-14        office@school.example
Ben Okafor  nothing due                           (last heard: consent withdrawn)              ada@home.example

Check these messages by hand:
  Message 5, "Scanned document", from copier@school.example on 2027-01-05
    it has no typed summary
```

The exit code is 0 if all is well, 1 if something is overdue, 2 if no report could be made, and 3 if
nothing is known to be overdue but a message, a deadline or a name needs a look.

**Set the first four options to your state's numbers,** and read the [limits](#limits) before you rely
on a report.

| Option | Default | What it sets |
|-|-|-|
| `--evaluation-days N` | 45 | The school days from a consent to its evaluation |
| `--eligibility-days N` | 15 | The school days from an evaluation to its eligibility decision |
| `--iep-days N` | 20 | The school days from `Found eligible` to its IEP |
| `--notice-days N` | 10 | The school days from a notice to its meeting |
| `--soon-days N` | 10 | How many school days ahead a deadline is marked SOON |
| `--today YYYY-MM-DD` | today | The report's date, after which mail is left out |
| `--detail LABEL` | | A harmless label on your own forms, given once for each |
| `--student NAME` | | The child whose page to print, in place of the whole report |

## The calendar
List each break and closure, with its name after a `#`. Every other weekday within `covers` is a
school day, so list each summer too. A deadline whose count leaves the calendar gets a row of its own,
marked NO DATE.

    covers 2026-08-24 to 2027-08-22
    2026-12-21 to 2027-01-01  # Winter break
    2027-01-18                # Martin Luther King Jr. Day
    2027-06-12 to 2027-08-22  # Summer

## The mail
Export all of your mail in mbox format. Scans aren't opened, so a message needs a typed summary in its
body, with each label on its own line:

    Student: Maya Chen
    Consent signed: 10/5/2026

A date is written as 2026-10-05, 10/5/2026 (month first) or October 5, 2026. One message may cover
several students, and any of these lines may follow each Student line.

| Line | Meaning |
|-|-|
| `Student ID: 1042` | This keeps apart students who share a name. Give it in all of a student's mail, or in none. |
| `Evaluation type: Speech` | This says which evaluation the summary is about. Repeat the Student line for another type. |
| `Consent signed: DATE` | An evaluation is due. |
| `Evaluation completed: DATE` | That evaluation is done, and an eligibility decision is due. Its count starts once no evaluation is owed for a consent signed before DATE. |
| `Found eligible: DATE` | The decision is made, and an IEP is due. |
| `Found not eligible: DATE` | The decision is made. |
| `IEP completed: DATE` | The IEP or its annual review is done. The next review is due on the last school day on or before DATE's anniversary. |
| `Student exited: DATE` | Each evaluation, decision, IEP and review from DATE or before is dropped. A meeting still needs its notice or a cancellation. |
| `Consent withdrawn: DATE` | The evaluation is dropped. Once no consent is left for it, so is a decision, an IEP or the notice of an eligibility meeting, but never an annual review. |
| `Meeting: DATE` or `Eligibility meeting: DATE` | A notice is due before that date. |
| `Meeting type: Eligibility` | This summary's `Meeting` is an eligibility meeting. |
| `Notice sent: DATE` | The notice went out. Put its meeting's line in the same summary. |
| `Meeting canceled: DATE` | The meeting that was set for DATE is off. To move it, even to another hour, add a new meeting line below. |

A completion or a withdrawal with a type ends the consents of that type and those with none. One with
no type ends them all. A finding meets decisions in the same way.

Keep each student's lines together. Prose or an unknown label may bring up another child, so it ends
the summary, and the lines below it aren't counted. Blank lines are fine, and so are common details
such as `Parent:` and `Grade:`. Name your own as in `--detail Homeroom --detail "Referral date"`.

A message is listed under the table if it has no summary, or has a line that can't be counted. So is a
draft or a deleted message, which never counts. To correct the record, mail yourself a summary, and
leave the faulty message out of the next export. [NOTES.md](NOTES.md) has the finer rules.

## One child's page
For a family meeting, add `--student "Ana Ruiz"` to the command. The heading is the same, and the table
has a row for each of her unmet obligations:

```
Student   Status                  Due         Obligation
Ana Ruiz  SOON, in 2 school days  2027-01-11  notice of eligibility meeting on 2027-01-26
Ana Ruiz  SOON, in 6 school days  2027-01-15  eligibility decision, counted from 2026-12-11

This page may be incomplete: 1 message in the mailbox must be checked by hand. See the report without --student.
```

Give the whole name, with any ID as the report shows it, as in `"Maya Chen (1042)"`.

A page shows no senders, and only counts the messages to check. It prints `withheld` for an evaluation
type that has a word from another student's name. It also warns you if another student looks like the
child, as `Maya J. Chen` looks like `Maya Chen`. A message to check or a look-alike makes the exit code
3, unless the child has something overdue.

## Limits
The whole report gives no warning of these.

### Limits that can hide a deadline
**Some mail counts when it shouldn't.**
- A reply's quote counts as news if nothing shows where it starts, such as `>` marks, an English header,
  "wrote:" or an `<address>`. An old cancellation in it can then hide an overdue notice.
- **Known bug:** a quote that only an `<address>` marks also counts if the reply comes from GroupWise,
  or its subject starts with something like `AW:`, `回复:` or `EXTERNAL: RE:` in place of `Re:`.
- **Known bug:** so does the quote in an Outlook reply that's forwarded from Thunderbird.
- A forward counts as news, so forwarding an old cancellation cancels a meeting that was put back.
- **Known bug:** text that's struck out by some style sheets still counts, even if it's a withdrawal.
- **Known bug:** if a struck-out name shares a table row with a detail such as `Grade: 3`, the lines
  below it count for the student above.
- Any sender is believed, even about a withdrawal, and so is text that's hidden in an HTML message.
- A line about another child counts for the student above it, if no line between brings that child up.
  So never give `--detail` a label that may name a child or report news, such as `Sibling`.

**Some mail is missed.**
- Beside a summary that counts, the tool misses news that's only in prose, in words after a date, in
  an attachment or in a reply's quote.
- If two exports are joined and the first was cut short in a reply, a message can be lost.
- A review is only tracked if the export has the child's last `IEP completed`.
- If the only consent on file is an old, withdrawn one, a new decision or IEP is dropped.
- A parent's second consent of one date is dropped as a copy, unless it's mailed on that day by the
  sender's clock.

**A form can end more than you meant.**
- A form with no type ends every evaluation, or decides them all, so give the type on each form of a
  student who has two. A type that isn't read counts as none. Some such slips are listed, but not
  `Service: Speech`, `Type - Speech`, a type on a detail's line, one that wraps and has a colon, or one
  that's only in prose.
- A withdrawal of any type ends a consent that has no type. If that's the only consent, withdrawing OT
  drops a Speech decision or IEP too.
- An exit drops every service, whatever type its summary gives.
- `IEP completed` puts off the review, so don't report an amendment that way.
- Any notice for a date meets a meeting on that date, even if it came back undelivered, or the meeting
  was canceled and put back since.
- What was met late isn't reported, not even a notice that went out too close to its meeting.

**The calendar can mislead you.**
- A review whose anniversary is after the calendar's last day is never SOON, and doesn't change the
  exit code. Have the calendar cover the summer, so that such a review falls due in June.
- A break whose first date has the wrong year can close a whole term, and so put deadlines off.
- **Known bug:** if the calendar's lines end in a lone carriage return or a Unicode line separator, a
  `#` comment hides closures below it. They then count as school days, so a notice can look due later
  than it is, and other deadlines sooner.

**A page can miss some of the child's mail.**
- It doesn't warn you of a mistyped ID. Unless the ID is the same, nor does it warn you of a
  misspelling (`Mya Chen`), a nickname, a new surname, another initial, or words that are run together.
- **Known bug:** a message in the wrong character set isn't listed, and can be filed under a garbled
  name such as `Jos�`. The real child's page can then say "nothing due".

### Limits that can show a deadline that isn't owed
- A misspelling, a middle initial or a second comma makes another student, so the real one stays
  overdue. "Chen, Maya" is Maya Chen, but "Al Chen, Jr." is read as "Jr. Al Chen".
- **Known bug:** a Turkish name in capitals is another student, as `ALİ YILDIZ` is from `Ali Yıldız`.
- **Known bug:** an ID that's both typed after the name and given on a Student ID line makes another
  student. So do some apostrophes and dashes, as in `O´Brien` and `Ruiz—Diaz`.
- "OT" and "Occupational therapy" are two types, so finishing one leaves the other owed. So are
  "Speech/OT" and "Speech / OT", and neither is "Speech".
- `Found not eligible` doesn't take back an earlier `Found eligible`, whose IEP stays owed.
- A plain `Meeting` on the date of an eligibility meeting is another meeting, which needs its notice
  even after a withdrawal.
- If a consent and its withdrawal have the same date, the later message wins. So a consent whose scan
  is first mailed after the withdrawal stays owed.

### Limits that can put another child on a page
**Read the evaluation types before you hand a page over.**
- The tool can't spot initials, a misspelling, a nickname that isn't on the Student line, or a name
  that's run together, as in `BenOkafor` or in Chinese. Nor does it know a child who isn't in the whole
  report, such as one whose only message wasn't counted.
- A type that's typed above its own Student line can go to the student before it.

## What is proved, and what is only tested
`stet prove` checks the proofs, and `stet test --scripts` runs the tests. The main promises are in
src/promises.stet, and the other claims are beside their code.

### Proved about deadlines
These hold for any calendar and any events, once they've been read.
- A deadline N school days after a date is a school day, and exactly N school days fall after that
  date, up to and including the deadline. A notice's deadline is the same, counted backward. Weekends,
  breaks and closures never count, and such a deadline has no date exactly when its count would leave
  the calendar.
- An evaluation stays owed until a completion, a withdrawal or an exit follows its consent, and no
  longer. A completion or a withdrawal of another type never ends it.
- A decision stays owed until a finding that isn't of another type, and an IEP until it's completed.
  Only an exit or a withdrawal drops them, and neither has a row once all the consents that it rests on
  are withdrawn.
- A decision waits for each evaluation whose consent was signed before its completion's day, and is
  counted from when the last of them ended, or from the completion if that's later. A consent signed
  after that day changes nothing about it.
- A review stays owed until a later IEP or an exit. It's due on the last school day on or before its
  anniversary, or on the anniversary if that's after the calendar ends.
- A notice stays owed until it's sent or a later message cancels its meeting. An eligibility meeting's
  is also dropped if a later message withdraws consent, and leaves none that was signed by the
  meeting's day.
- A student with a consent, a completion, a finding or an IEP never shows "nothing due" unless they
  were found not eligible, withdrew or exited at some time, however long ago.
- The order of a student's events changes no deadline. Nor does mailing a consent, a withdrawal, a
  completion, a finding, an IEP or an exit again after its own day, or announcing again an eligibility
  meeting that was never canceled.

### Proved about the report
- Every student has a row in the whole report, and a dated row there is their earliest unmet obligation
  that has a date. It's overdue exactly when today is after that date. "Nothing due" means that nothing
  is unmet.
- Every unmet obligation with no date has a NO DATE row, and a page has a row for every unmet
  obligation, apart in both cases from a decision that's waiting.
- A page has only rows from the events that were filed under that child, and every row that the whole
  report gives the child. Its check on a type withholds any that has a word of two or more letters from
  another student's name, once both have been split into words.
- The rows go overdue, NO DATE, upcoming and then nothing due, with earlier deadlines first.
- A report's exit code is 1 exactly when something is overdue. Otherwise it's 3 exactly when there's a
  NO DATE row or a message to check. On a page, only the child's own obligations count, and a student
  who's found to look like them makes it 3 too.
- The report uses the day counts, the date and the student that were read from the command line, and is
  printed whole.

### Proved about reading the mail
These hold once a message has been decoded, the quotes and struck text that were spotted have been
taken out, and each line has been recognized.
- A line counts only under the Student line above it, and never past a line that was recognized as one
  that may name another child. No name, ID or type that counts has a colon in it.
- A message that's read with no problem has as many events as event lines, and at least one. It has no
  line that was recognized as mistyped.
- A completion, a finding, an IEP or an exit never counts if its own line has a remark in parentheses.
  Its message is then listed, as it is for such a remark on a withdrawal.
- Every message is read with no problem, listed, or left out because it was sent after the report's
  day, apart from a mail program's own first record.
- No message erases an event that an earlier one reported, and one that was spotted as a draft or as
  deleted adds none.
- No `--detail` changes how a line that gives a student, an ID, an event or a type is recognized, or
  makes another line end a summary.

### Only tested
- Reading the command line, the calendar, the clock and the mail is only tested. That includes spotting
  drafts, damage, quotes and struck text, recognizing each line, giving each event its date and its
  type, and what `Meeting type` and `--detail` do to a whole message.
- So is the handling of names: which spellings match, filing each event under its student, finding the
  student that `--student` names, and telling who looks alike.
- So is turning the rows into text, along with their order within a date and that none is repeated.
  **It isn't proved that a page never names another child,** shows a sender or quotes their mail.
- It isn't proved that the tool always finishes without a crash.

The whole command, with and without `--student`, is compared with a separate model on generated
calendars, options and shuffled mail. It's also run on 60,000 messages. All of the test mail is made up.
The tests in src/end_to_end/ are grouped by rule, and the rest are beside their modules.
