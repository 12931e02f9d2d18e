#!/bin/sh
# Runs the built program, $PROGRAM, with the real clock and time zone. It starts in an empty folder.
set -eu

# Runs a command, saves what it prints in the files out and err, and checks its exit code.
expect_exit() {
  expected_code=$1
  shift
  code=0
  "$@" > out 2> err || code=$?
  if [ "$code" != "$expected_code" ]; then
    echo "$*: expected exit code $expected_code, but got $code: $(cat err)"
    exit 1
  fi
}

expect_text() {
  grep -qF -- "$2" "$1" || { echo "expected '$2' in $1, but got: $(cat "$1")"; exit 1; }
}

echo 'covers 2020-01-01 to 2999-12-31' > calendar
cat > mail <<'END'
From li@home.example Fri Oct  2 14:00:00 2020
From: li@home.example
Date: Fri, 2 Oct 2020 09:00:00 -0500

Student: Maya Chen
Consent signed: 2020-10-02
END

expect_exit 1 "$PROGRAM" mail --calendar calendar --evaluation-days 1
expect_text out 'Maya Chen  OVERDUE by'
expect_text out '2020-10-05'

expect_exit 0 "$PROGRAM" mail --calendar calendar --evaluation-days 1 --today 2020-10-05
expect_text out 'DUE TODAY'

# It was already October 3 in this zone when the message was sent.
expect_exit 0 env TZ=AAA-12 "$PROGRAM" mail --calendar calendar --today 2020-10-02
expect_text out 'Left out: 1 message'

expect_exit 2 "$PROGRAM" missing --calendar calendar
expect_text err 'no such file or folder'
