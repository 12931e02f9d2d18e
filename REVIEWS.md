# Reviews

## 2027-01-07, after `--student` (38f3b1b)
Tried on the built program: the 24 given cases, which all match; odd dates in summaries and calendars;
drafts, charsets, HTML, replies and bounces; empty, doubled, joined, cut and piped mailboxes; and ways
to get another child's name onto a page. 4,000 mangled mailboxes gave no panic. On 1,000 random ones,
a page had all of the child's rows from the whole report, none twice, and didn't change when the other
children's mail was removed. 135 digests of 500 students took 0.4 s, and 20,000 messages about one
student 5 s. I saw no deadline that was miscounted. All of the mail was made up.

Each case below uses `--calendar examples/calendar.txt --today 2027-01-07`.

### Bugs, worst first
1. **A Gmail draft counts as sent, so an overdue notice disappears with no warning.**

       From a@xxx Tue Dec  1 12:00:00 2026
       From: office@school.example
       Date: 1 Dec 2026 12:00 +0000

       Student: Maya Chen
       Meeting: 1/12/2027

       From b@xxx Wed Dec  2 12:00:00 2026
       X-Gmail-Labels: Drafts
       From: office@school.example
       Date: 2 Dec 2026 12:00 +0000

       Student: Maya Chen
       Meeting: 1/12/2027
       Notice sent: 12/2/2026

   - Right: the notice is OVERDUE by 7 school days, message 2 is listed, and the exit code is 1, as
     with `X-Status: T`. NOTES.md says that a draft and a deleted message are listed and not counted.
     That header is how Gmail's export marks them, and README.md says to export every message.
   - Seen: "nothing due (last heard: notice sent)", nothing listed, and exit code 0, on the child's page
     too. The same happens with `X-Gmail-Labels: Trash`, with Thunderbird's
     `X-Mozilla-Draft-Info: internal/draft; vcard=0`, and with Outlook's `X-Unsent: 1`.
2. **A page names another child if the accents are left off, as they are in an address.** One message
   has `Student: José Núñez` and a consent. Another, from `jose.nunez@school.example`, has
   `Student: Maya Chen` and `Meeting: 3/1/2027`. Run it with `--student "Maya Chen"`.
   - Right: the sender is "withheld", as it is if the student is spelled Jose Nunez (rule 14). It's his
     whole name, it isn't run together and he's in the report, so README.md's exceptions don't cover it.
   - Seen: `jose.nunez@school.example` is on Maya's page. So is the type `Speech, with Jose Nunez`.
3. **Text that can't be decoded makes another student, and the message isn't listed.** One message has
   `Student: José Núñez` and `Found not eligible: 9/1/2026`. Another says `charset=utf-8`, but has
   `Student: José Núñez` and `Consent signed: 10/5/2026` in Latin-1.
   - Right: the second is listed as damaged (rule 6), so his page says that it may be incomplete.
   - Seen: his page says "nothing due", with exit code 0, though his evaluation is overdue. The whole
     report files such a message under `Jos� N��ez`, and lists nothing.
4. **A Turkish name in capitals is another student.** `Ali Yıldız` has `Consent signed: 10/5/2026`, and
   `ALİ YILDIZ` has `Consent withdrawn: 11/9/2026`.
   - Right: one student, with nothing due. NOTES.md says that names match whatever their case.
   - Seen: two students, and the first is OVERDUE.
5. **Some struck-out text is counted.** After Maya's consent of 10/5/2026 comes an HTML message:
   `<style>#a{text-decoration:line-through}</style><p>Student: Maya Chen</p><p id=a>Consent withdrawn: 11/9/2026</p>`.
   - Right: her evaluation stays OVERDUE, since NOTES.md says that struck-out text isn't read.
   - Seen: "nothing due", with exit code 0. The selector `div .a` is missed too, but a plain class and an
     inline style work, so this should be rare.

### For the owner to decide
I saw each of these. README.md or NOTES.md allows most of them, but they could hurt, and none gives a
warning or a nonzero exit code.

On the page that a family reads:
- **It can name another child.** Mary Ann Lee's page shows the type `Speech, with Ann Lee`, who's
  another student, and James Taylor's shows `Speech, with Taylor James`. NOTES.md allows that, but
  README.md says that a whole name is withheld. `Speech, with Ben Okafor` is shown too if he's on file
  as Ben J. Okafor. Should a page leave out senders, and show only types that you've approved?
- **It can show another child's evaluation type.** If `Evaluation type: Autism` is typed above Ben's
  Student line, and below Maya's summary with no type, her page says "evaluation (Autism)".
- **It can say "nothing due" while the child is overdue under another spelling.** The page for
  `Maya Chen (1042)` leaves out a consent that was mailed without the ID. A middle initial does the
  same, even with the same ID, and so does `Student: Maya Chen and Ben Chen`. The whole report shows
  the extra row, but the page gives no hint of it.

Deadlines that are dropped or look safe:
- `Evaluation completed: 12/18/2026`, with `(speech only)` wrapped onto the next line, ends an overdue
  OT evaluation too.
- `Notice sent: 12/2/2026 (returned undelivered)` meets the notice, and so does one that's sent the day
  before its meeting.
- Below Maya's consent, a blank line, `Parent: Ada Okafor` and `Consent withdrawn: 11/9/2026` withdraw
  Maya's consent. So does a withdrawal from a stranger, or one in hidden HTML (`<p hidden>`).
- With a consent that was withdrawn in 2025 on file, `Found eligible: 10/1/2026` gives "nothing due".
  So does withdrawing OT after a Speech evaluation, if the only consent has no type.
- In a reply that has a summary of its own, another student's new summary below an Outlook header is
  lost. So is one below `From: 3 PM`, `To: 4 PM` and `Subject: Reading goals`.
- With the example calendar, which ends on June 11, a review with a June 12 anniversary is still
  "after the calendar ends" on June 10, and not SOON.
- A closure with a mistyped year, `2025-12-21 to 2027-01-01`, is accepted, and closes the whole autumn.
