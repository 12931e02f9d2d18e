#!/bin/sh
# A whole district's mail: 20,000 students, 60,000 messages and a 40 MB scan.
set -eu

printf 'covers 2026-08-24 to 2027-06-11\n2026-12-21 to 2027-01-01\n' > calendar
awk '
  function start() {
    print "From a@b.example Mon Nov  2 14:00:00 2026"
    print "From: a@b.example\nDate: 2 Nov 2026 09:00 -0600"
  }
  function message(student, line) { start(); print "\nStudent: S" student "\n" line "\n" }
  BEGIN {
    for (n = 0; n < 20000; n++) {
      message(n, "Consent signed: 2026-10-05")
      message(n, "Meeting: 2027-03-01")
      message(n, n % 2 ? "Consent withdrawn: 2026-11-02" : "Meeting canceled: 2027-03-01")
    }

    start()
    print "Content-Type: multipart/mixed; boundary=b\n\n--b\n"
    print "Student: Scanned\nConsent signed: 2026-11-02"
    print "--b\nContent-Type: application/pdf\nContent-Transfer-Encoding: base64\n"
    for (n = 0; n < 520000; n++) printf "%076d\n", n
    print "--b--"
  }
' > mail

code=0
"$PROGRAM" mail --calendar calendar --today 2027-01-07 > out || code=$?
[ "$code" = 1 ]
[ "$(grep -c 'OVERDUE by 13 school days  2026-12-07' out)" = 10000 ]
[ "$(grep -c '2027-02-15  notice of meeting' out)" = 10000 ]
grep -q '^Scanned .* 2027-01-18 ' out
[ "$(wc -l < out)" -eq 20006 ]

# One child's page from that mail, which is clear though 10,000 others are overdue.
"$PROGRAM" mail --calendar calendar --today 2027-01-07 --student scanned > out
grep -q '^Scanned .* 2027-01-18  evaluation' out
[ "$(wc -l < out)" -eq 6 ]

# The other names differ only in their digits, so they all look alike.
code=0
"$PROGRAM" mail --calendar calendar --today 2027-01-07 --student s19999 > out || code=$?
[ "$code" = 3 ]
grep -q '^S19999 .* 2027-02-15  notice of meeting' out
grep -q 'may be under another name' out
[ "$(wc -l < out)" -eq 8 ]

# One student with 300 types and 300 meetings, who withdraws each type and then signs again.
awk '
  function message(day, lines) {
    print "From a@b.example Mon Nov  2 14:00:00 2026\nFrom: a@b.example"
    print "Date: " day " Nov 2026 09:00 -0600\n\nStudent: Al\nHomeroom: 12\n" lines "\n"
  }
  BEGIN {
    for (n = 0; n < 300; n++) {
      message(2, "Evaluation type: T" n "\nConsent signed: 2026-11-02")
      message(3, "Eligibility meeting: " (n % 12 + 1) "/" (int(n / 12) + 1) "/2027")
      message(4, "Evaluation type: T" n "\nConsent withdrawn: 2026-11-04")
    }

    message(5, "Evaluation type: Speech\nConsent signed: 2026-11-05")
  }
' > mail

code=0
timeout 20 "$PROGRAM" mail --calendar calendar --today 2027-01-07 --detail Homeroom > out || code=$?
[ "$code" = 1 ]
grep -q '^Al  *OVERDUE .* notice of eligibility meeting on 2027-01-01' out

# One student with 1,500 types, whose decisions all wait for the last evaluation.
awk '
  function message(day, lines) {
    print "From a@b.example Mon Nov  2 14:00:00 2026\nFrom: a@b.example"
    print "Date: " day " Nov 2026 09:00 -0600\n\nStudent: Al\n" lines "\n"
  }
  BEGIN {
    for (n = 0; n < 1500; n++) {
      day = n < 1499 ? 9 : 16
      message(2, "Evaluation type: T" n "\nConsent signed: 2026-11-02")
      message(day, "Evaluation type: T" n "\nEvaluation completed: 11/" day "/2026")
    }
  }
' > mail

code=0
timeout 20 "$PROGRAM" mail --calendar calendar --today 2027-01-07 > out || code=$?
[ "$code" = 1 ]
grep -q '^Al  *OVERDUE .* 2026-12-07  eligibility decision (T0), counted from 2026-11-16' out

code=0
timeout 20 "$PROGRAM" mail --calendar calendar --today 2027-01-07 --student Al > out || code=$?
[ "$code" = 1 ]
[ "$(grep -c '^Al  *OVERDUE .* 2026-12-07  eligibility decision (T' out)" = 1500 ]
