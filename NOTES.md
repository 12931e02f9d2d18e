# Notes

## Open questions for the owner
- **How many school days does the law allow?** The spec gives no numbers, and states differ. The
  defaults are 45 for an evaluation and 10 for a meeting notice. Options change them, and every
  report says which it used.
- **What does a typed summary look like?** The spec doesn't say. The tool reads labeled lines, such
  as `Consent signed: 2026-10-05`, and doesn't guess at prose. Other mail is listed to be checked
  by hand.
- **Which deadlines depend on a consent?** Taken to be the evaluation, and the notice of an
  eligibility meeting. Any other meeting, such as an annual review, still needs its notice after a
  withdrawal.
- **Can a student have two consents open at once, for different evaluations?** Taken to be no. One
  completed evaluation meets every consent signed by then, and one withdrawal drops them all.
- **Is an obligation that was met late still to be reported?** Taken to be no, since it isn't unmet.
  That includes a notice that went out too close to its meeting.
- **Who may withdraw a consent?** Any sender is believed, since the tool has no list of parents.

## What must always hold
1. A deadline N school days after a date is itself a school day, and exactly N school days fall
   after that date, up to and including the deadline. A notice's deadline is the same, backward.
2. Weekends, breaks and closures never count, and nor does a day that my calendar doesn't cover.
3. The obligation that I'm shown for a student is the earliest one that's unmet.
4. Once a consent is withdrawn, the deadlines that depended on it never show as overdue.
5. A deadline never disappears unless a message about that student met it or called it off.
6. If the tool can't read a message or count a deadline, it tells me so.
7. The order of the messages in my export doesn't change any deadline.
