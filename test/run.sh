#!/bin/sh
# Tests the output and exit codes of the built program, $PROGRAM. It runs in an empty folder.
set -eu

# Runs a command, saves what it prints in the files out and err, and checks its exit code.
expect_exit() {
  expected_code=$1
  shift
  code=0
  "$@" > out 2> err || code=$?
  if [ "$code" != "$expected_code" ]; then
    echo "$*: expected exit code $expected_code, but got $code: $(cat err)"
    exit 1
  fi
}

expect_text() {
  grep -qF -- "$2" "$1" || { echo "expected '$2' in $1, but got: $(cat "$1")"; exit 1; }
}

printf '%s\r\n' BEGIN:VCALENDAR BEGIN:VEVENT SUMMARY:Sync DTSTART:20200101T090000Z \
  RRULE:FREQ=MONTHLY END:VEVENT END:VCALENDAR > in.ics

# With no period, it lists one month by the real clock.
expect_exit 0 env TZ=JST-9 "$PROGRAM" list in.ics
expect_text out '18:00        Sync'
expect_text out '1 event'

expect_exit 0 "$PROGRAM" list in.ics --event ' SYNC '
expect_text out ', matching " SYNC "'
expect_text out '1 event'

expect_exit 0 "$PROGRAM" list - --month 2027-02 --zone America/New_York < in.ics
expect_text out '04:00        Sync'

# The machine's own zone files may be older or newer than the built-in ones.
if [ -f /usr/share/zoneinfo/America/Vancouver ]; then
  expect_exit 0 "$PROGRAM" list in.ics --month 2027-03 --zone America/Vancouver
  mv out with_option
  expect_exit 0 env TZ=America/Vancouver "$PROGRAM" list in.ics --month 2027-03
  cmp out with_option
fi

expect_exit 2 "$PROGRAM" list missing.ics
expect_text err 'no such file or folder'

if [ -c /dev/full ]; then
  expect_exit 3 sh -c '"$PROGRAM" list in.ics > /dev/full'
fi

expect_exit 0 "$PROGRAM" --help
expect_text out usage

expect_exit 0 "$PROGRAM" list --help
expect_text out '--event TEXT'
