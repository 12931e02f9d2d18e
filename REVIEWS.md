# Reviews
Bugs 1, 2, 8 and 9 have been fixed. **Bugs 3 to 7 and 10 to 12 are open,** though a page now warns of
the second student in 4 and 10. Of the points for the owner, README.md now has rules for other children's
names in a type, a child who's under another spelling, and a type that isn't read.

## 2027-01-07, after `--student` (38f3b1b)
Tried on the built program: the 24 given cases, which all match; odd dates in summaries and calendars;
drafts, charsets, HTML, replies and bounces; empty, doubled, joined, cut and piped mailboxes; and ways
to get another child's name onto a page. 4,000 mangled mailboxes gave no panic. On 1,000 random ones,
a page had all of the child's rows from the whole report, none twice, and didn't change when the other
children's mail was removed. 135 digests of 500 students took 0.4 s, and 20,000 messages about one
student 5 s. I saw no deadline that was miscounted. All of the mail was made up.

Each case below uses `--calendar examples/calendar.txt --today 2027-01-07`.

### Bugs, worst first
1. **A Gmail draft counts as sent, so an overdue notice disappears with no warning.**

       From a@xxx Tue Dec  1 12:00:00 2026
       From: office@school.example
       Date: 1 Dec 2026 12:00 +0000

       Student: Maya Chen
       Meeting: 1/12/2027

       From b@xxx Wed Dec  2 12:00:00 2026
       X-Gmail-Labels: Drafts
       From: office@school.example
       Date: 2 Dec 2026 12:00 +0000

       Student: Maya Chen
       Meeting: 1/12/2027
       Notice sent: 12/2/2026

   - Right: the notice is OVERDUE by 7 school days, message 2 is listed, and the exit code is 1, as
     with `X-Status: T`. NOTES.md says that a draft and a deleted message are listed and not counted.
     That header is how Gmail's export marks them, and README.md says to export every message.
   - Seen: "nothing due (last heard: notice sent)", nothing listed, and exit code 0, on the child's page
     too. The same happens with `X-Gmail-Labels: Trash`, with Thunderbird's
     `X-Mozilla-Draft-Info: internal/draft; vcard=0`, and with Outlook's `X-Unsent: 1`.
2. **A page names another child if the accents are left off, as they are in an address.** One message
   has `Student: José Núñez` and a consent. Another, from `jose.nunez@school.example`, has
   `Student: Maya Chen` and `Meeting: 3/1/2027`. Run it with `--student "Maya Chen"`.
   - Right: the sender is "withheld", as it is if the student is spelled Jose Nunez (rule 14). It's his
     whole name, it isn't run together and he's in the report, so README.md's exceptions don't cover it.
   - Seen: `jose.nunez@school.example` is on Maya's page. So is the type `Speech, with Jose Nunez`.
3. **Text that can't be decoded makes another student, and the message isn't listed.** One message has
   `Student: José Núñez` and `Found not eligible: 9/1/2026`. Another says `charset=utf-8`, but has
   `Student: José Núñez` and `Consent signed: 10/5/2026` in Latin-1.
   - Right: the second is listed as damaged (rule 6), so his page says that it may be incomplete.
   - Seen: his page says "nothing due", with exit code 0, though his evaluation is overdue. The whole
     report files such a message under `Jos� N��ez`, and lists nothing.
4. **A Turkish name in capitals is another student.** `Ali Yıldız` has `Consent signed: 10/5/2026`, and
   `ALİ YILDIZ` has `Consent withdrawn: 11/9/2026`.
   - Right: one student, with nothing due. NOTES.md says that names match whatever their case.
   - Seen: two students, and the first is OVERDUE.
5. **Some struck-out text is counted.** After Maya's consent of 10/5/2026 comes an HTML message:
   `<style>#a{text-decoration:line-through}</style><p>Student: Maya Chen</p><p id=a>Consent withdrawn: 11/9/2026</p>`.
   - Right: her evaluation stays OVERDUE, since NOTES.md says that struck-out text isn't read.
   - Seen: "nothing due", with exit code 0. The selector `div .a` is missed too, but a plain class and an
     inline style work, so this should be rare.

### For the owner to decide
I saw each of these. README.md or NOTES.md allows most of them, but they could hurt, and none gives a
warning or a nonzero exit code.

On the page that a family reads:
- **It can name another child.** Mary Ann Lee's page shows the type `Speech, with Ann Lee`, who's
  another student, and James Taylor's shows `Speech, with Taylor James`. NOTES.md allows that, but
  README.md says that a whole name is withheld. `Speech, with Ben Okafor` is shown too if he's on file
  as Ben J. Okafor. Should a page leave out senders, and show only types that you've approved?
- **It can show another child's evaluation type.** If `Evaluation type: Autism` is typed above Ben's
  Student line, and below Maya's summary with no type, her page says "evaluation (Autism)".
- **It can say "nothing due" while the child is overdue under another spelling.** The page for
  `Maya Chen (1042)` leaves out a consent that was mailed without the ID. A middle initial does the
  same, even with the same ID, and so does `Student: Maya Chen and Ben Chen`. The whole report shows
  the extra row, but the page gives no hint of it.

Deadlines that are dropped or look safe:
- `Evaluation completed: 12/18/2026`, with `(speech only)` wrapped onto the next line, ends an overdue
  OT evaluation too.
- `Notice sent: 12/2/2026 (returned undelivered)` meets the notice, and so does one that's sent the day
  before its meeting.
- Below Maya's consent, a blank line, `Parent: Ada Okafor` and `Consent withdrawn: 11/9/2026` withdraw
  Maya's consent. So does a withdrawal from a stranger, or one in hidden HTML (`<p hidden>`).
- With a consent that was withdrawn in 2025 on file, `Found eligible: 10/1/2026` gives "nothing due".
  So does withdrawing OT after a Speech evaluation, if the only consent has no type.
- In a reply that has a summary of its own, another student's new summary below an Outlook header is
  lost. So is one below `From: 3 PM`, `To: 4 PM` and `Subject: Reading goals`.
- With the example calendar, which ends on June 11, a review with a June 12 anniversary is still
  "after the calendar ends" on June 10, and not SOON.
- A closure with a mistyped year, `2025-12-21 to 2027-01-01`, is accepted, and closes the whole autumn.

## 2027-01-07, a second look at the same code (03c48bd)
No code has changed, so bugs 1 to 5 are still open, and the numbers go on from them. Tried on the built
program: other mail programs' replies, forwards and mbox separators; two fields on one line; nicknames,
IDs and punctuation in names; more ways to strike text; line endings; date ranges; extreme dates, time
zones and options; and messages with huge lines, style sheets or nesting. Nothing panicked or took over
a second. All of the mail was made up, with each mail program's layout written from memory.

Each case uses `--calendar examples/calendar.txt --today 2027-01-07`, unless it gives a calendar.

### Bugs, worst first
Bugs 6 and 7 start with three messages about Maya Chen, sent on December 1, 2 and 3:
`Meeting: 1/12/2027`, `Meeting canceled: 1/12/2027` and `Meeting: 1/12/2027`. So the meeting is back
on, and its notice is OVERDUE by 7 school days.

6. **A Thunderbird forward of an Outlook reply counts what the reply quotes, so an overdue notice
   disappears with no warning.** A fourth message, on December 4, has the subject `Fwd: RE: Meeting`:

       -------- Forwarded Message --------
       Subject: RE: Meeting
       Date: Thu, 3 Dec 2026 12:00:00 +0000
       From: Li Chen <li@home.example>
       To: office@school.example

       Glad that it's back on.

       From: Office <office@school.example>
       Sent: Wednesday, December 2, 2026 12:00 PM
       To: Li Chen <li@home.example>
       Subject: Meeting

       Student: Maya Chen
       Meeting canceled: 1/12/2027

   - Right: the notice stays OVERDUE, the message is listed and the exit code is 1, as happens if the
     first Subject and From lines change places. NOTES.md says that a forward is read with just the one
     message that it passes on, and that an event below a second header is listed and not counted.
   - Seen: "nothing due (last heard: meeting canceled)", nothing listed, and exit code 0. Likewise, a
     reply's own cancellation loses to the meeting that it quotes, and a parent's "I withdraw my
     consent" above a quoted consent isn't listed.
7. **Some replies' quotes count as news, though an `<address>` shows where they start.** The fourth
   message has the subject `AW: Meeting` instead, as German Outlook writes it:

       Thanks!
       Von: Office <office@school.example>

       Student: Maya Chen
       Meeting canceled: 1/12/2027

   - Right: as in bug 6, which is what happens with the subject `Re: Meeting`. NOTES.md says that what a
     reply quotes isn't read, and README.md only excuses a quote that has no `<address>`.
   - Seen: "nothing due", nothing listed, and exit code 0. The subjects `回复: Meeting` and
     `EXTERNAL: RE: Meeting` do the same. So does a plain `Re: Meeting` whose second line is GroupWise's
     `>>> Office <office@school.example> 12/2/2026 12:00 PM >>>`.
8. **A detail on the Student line becomes part of the name.** Maya Chen has
   `Found not eligible: 9/1/2026`. Another message has `Student: Maya Chen    DOB: 3/4/2017` and
   `Consent signed: 10/5/2026`.
   - Right: the consent is Maya's, or its message is listed. `DOB` is a label that the tool knows, and
     NOTES.md says that a line with a second label is listed and not counted.
   - Seen: a second student, "Maya Chen DOB: 3/4/2017", is overdue, and nothing is listed. Maya's page
     says "nothing due", with exit code 0. `Grade: 3` does the same, even in the next cell of an HTML
     table, and a withdrawal on such a form leaves her OVERDUE. `Evaluation type: Speech    Case
     manager: Pat Lee` makes another type, which withdrawing Speech doesn't end.
9. **A page can show the whole name of a child who has a nickname in parentheses.**
   `Robert (Bobby) Jones` has a consent. Robert Smith has one with
   `Evaluation type: Speech, with Robert (Bobby) Jones`, from `robert.jones@school.example`. Run it with
   `--student "Robert Smith"`.
   - Right: the type is "withheld", as it is for a plain Robert Jones (rule 14). It has each word of
     his name, exactly as the whole report spells it.
   - Seen: the type and the sender are both printed. It goes wrong the other way too: with
     `Mary (Molly) Jones` on file, `mary.white@school.example` is withheld from Robert Smith's page.
10. **One student is split in two by an ID that's given both ways, or by some apostrophes.** A consent
    of 10/5/2026 has `Student: Maya Chen` and `Student ID: 1042`. Its withdrawal has
    `Student: Maya Chen (1042)` and `Student ID: 1042`.
    - Right: one student, with nothing due. NOTES.md allows the ID in either place, and says that names
      match whatever the style of their apostrophes and hyphens.
    - Seen: she's OVERDUE, and the withdrawal is filed under "Maya Chen (1042) (1042)". `Liam O'Brien`
      is also another student than `Liam O´Brien`, and `Ruiz-Diaz` than `Ruiz—Diaz`.
11. **A struck-out name doesn't end the summary above it if a detail shares its row.** After Maya's
    consent of 10/5/2026 comes an HTML message:
    `<p>Student: Maya Chen</p><table><tr><td><s>Student: Ben Okafor</s></td><td>Grade: 3</td></tr></table><p>Consent withdrawn: 11/9/2026</p>`.
    - Right: she stays OVERDUE and the message is listed, as happens without the Grade cell. NOTES.md
      says that a struck line that may name a child still ends the summary.
    - Seen: Ben's withdrawal ends Maya's consent, with "nothing due" and exit code 0. It should be rare.
12. **A calendar's comment can swallow the closures below it.** The calendar's three lines are
    `covers 2026-08-24 to 2027-06-11  # 2026-27`, `2026-11-11` and `2026-11-25 to 2026-11-27`, and each
    ends in a lone CR. Maya's consent is of 10/5/2026.
    - Right: it's due on 2026-12-11, as with LF, or the calendar is refused (rules 2 and 6).
    - Seen: it's due on 2026-12-07, with no warning. A line separator (U+2028) after a comment hides
      the next closure too. Both should be rare.

### For the owner to decide
I saw each of these, and the review above doesn't have them. README.md or NOTES.md allows them, but they
could hurt, and no message is listed for any.

- **A type that isn't read makes a withdrawal end every evaluation.** Maya has consents for Speech and
  for an overdue OT evaluation. Below `Consent withdrawn: 11/9/2026`, each of these gives "nothing due":
  `Type of evaluation: Speech`, `Evaluation type - Speech`, `Evaluaton type: Speech`, and
  `Evaluation type:` with `Speech` on the next line. So does `at 3 PM, speech only` after the date.
  Should such a message be listed, as one with a mistyped event is?
- `Student exited` with `Evaluation type: Speech` drops an overdue OT evaluation. And if two consents
  have no type, one Speech completion ends both.
- With no consent on file, withdrawing OT drops the overdue notice of a Speech eligibility meeting,
  though the Speech decision stays owed.
- `IEP completed: 11/2/2026`, with "This was only an amendment." below it, puts off an overdue review.
- Forwarding an old cancellation cancels a meeting that was put back. And a meeting that's canceled and
  put back is met by its old notice, though no new one has gone out.
- A parent signs, withdraws and signs again on October 5. If the last message, at 7:30 PM Central, has
  its Date header in UTC, the new consent is dropped as a copy, and she shows "nothing due".
- If a withdrawal is mailed before the scan of its same-day consent, she stays OVERDUE even after the
  withdrawal is mailed again, though SPEC.md says that a later message withdraws it.
- A link or a filled-in blank makes another student, as in `Maya Chen<https://sis.example/1042>` and
  `__Maya Chen__`. So do curled double quotes around a nickname.
- A consent is lost if it's in a message that's attached to another child's summary, or is the first
  message of an export that's joined to one that was cut short in a reply's quote.
- A reply's quote counts as news if its header has no `<address>` and 12 lines of recipients.
- With `--detail Sibling`, a withdrawal below `Sibling: Ben Chen` ends Maya's consent.
