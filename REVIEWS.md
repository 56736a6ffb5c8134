# Reviews

## 2027-01-07, at 0bc5596

**What I tried,** all on the built program:
- 6,000 drawn calendars, with moves, exclusions, guests, `--person` and `--event`, against a model of
  my own on dateutil. Starts, numbers of clashes and `explain`'s count of occurrences agreed. I
  swapped Havana for Beirut, since the model's zone data was older there, which led to bug 1.
- 6,000 odd calendars, at the years 0 and 9999, skipped days and extreme offsets. None crashed.
- `--event` in several scripts and cases, badly written lines, joined, doubled and cut files, links,
  pipes, a full output, settings of TZ, every zone from 2023 to 2045, and the gaps that README.md and
  NOTES.md name.

Below, `|` separates an event's lines, and the command is `list FILE --month 2027-02 --zone
Europe/Berlin` unless another is given.

### Bugs, worst first

**1. Without `--zone`, a meeting can be an hour off in its own zone.** Seen where the machine's zone
files are version 2025b. The built-in ones are 2026f.

    UID:a | SUMMARY:Standup | DTSTART;TZID=America/Vancouver:20270301T090000 | DURATION:PT1H | RRULE:FREQ=WEEKLY;COUNT=3

    TZ=America/Vancouver agenda list FILE --month 2027-03

- Right: 09:00 on March 1, 8 and 15, by rule 4 of NOTES.md. The heading names the meeting's own zone,
  and `--zone America/Vancouver` does give that.
- It did: 08:00, 08:00 and 09:00, under the same heading, with exit 0 and no warning. `explain` says
  08:00 too. Winnipeg and Edmonton are also an hour off on March 1. With a start at 00:00, March 1's
  occurrence drops out of March, and the next is listed on Sunday.

**2. A colon in a guest's parameters loses the meeting from their agenda, and hides their clash.**

    UID:a | SUMMARY:Budget | DTSTART:20270201T090000 | DURATION:PT1H | ATTENDEE;CN=Sales: Ann:mailto:ann@example.com
    UID:b | SUMMARY:Review | DTSTART:20270201T090000 | DURATION:PT1H | ATTENDEE:mailto:ann@example.com

- Right: both clash, and `--person ann@example.com` lists both, as with `CN=Doe; Ann`. The line lacks
  its quotes, but rule 8 says that a guest's parameters, "however written, never lose an event", and
  README.md that a malformed line's address is "whatever follows the last `mailto:`".
- It did: no clash, and with `--person`, just Review and `1 event.`, with exit 0 and no warning. If
  Budget is alone, Ann is refused as being in no event. If both have that line, the clash is
  `[ann:mailto:ann@example.com]`. An unquoted `SENT-BY=mailto:…` or `DELEGATED-FROM=mailto:…` loses
  the meeting too.

**3. An open-ended event among canceled series takes minutes.** One of the first, and 50 of the
second, each with its own UID:

    UID:x | SUMMARY:Leave | DTSTART:20270101T000000Z | DTEND:99991231T000000Z
    UID:1 | DTSTART;TZID=Europe/Berlin:20260201T090000 | DURATION:PT1H | RRULE:FREQ=DAILY | STATUS:CANCELLED

- Right: `1 event.` at once. It takes under 0.1 s without Leave, or if the series aren't canceled.
- It did: the right answer in 97 s, about 2 s for each series. Free daily series that each have one
  busy edit are worse: three took 10 s and 1.6 GB.

**4. Joined invitations take over a minute, and gigabytes, if their copies of a zone differ at all.**
3,000 calendars in one file, each with one event in `W. Europe Standard Time`, and Outlook's usual
VTIMEZONE for it (two yearly rules from 1601), to which each adds its own LAST-MODIFIED.

- Right: about 0.1 s, as without those lines, which change no time.
- It did: the right answer in 82 s, with 4.3 GB.

**5. Both commands say that nothing matches a left-out event, if its title's line is what's wrong.**

    UID:a | SUMMARY;X-A=b;c:Planning | DTSTART:20270201T090000 | DURATION:PT1H

- Right: with `--event planning`, `0 events.` from `list`, and an "Unknown" section from `explain`,
  by rule 9.
- It did: `No event matches "planning".` in both. It's minor, since they still warn of a left-out
  "(no title)", and exit with 1.

### For the owner to decide

Each of these follows README.md or NOTES.md, or is left open by them, but could hurt a user. I saw
each, with exit 0 and no warning unless that's said.

- **A guest's reply can take a meeting from the other guests.** Join an invitation for Bob and Cy with
  Bob's METHOD:REPLY, which repeats the event but has only him as a guest. It's later, so it wins, and
  Cy's agenda says `0 events.` A METHOD:CANCEL with no STATUS, or STATUS:CANCELED with one L, leaves
  the meeting listed.
- **An address is only the line's value.** `ATTENDEE;EMAIL=ann@example.com:urn:uuid:123` isn't Ann's
  meeting. Two different guests who are both written as `invalid:nomail` are one person, and clash.
- **An edit that names only its organizer** drops that occurrence from each guest's agenda. An edit
  with no LOCATION doesn't get its series'.
- **A decline in a malformed line doesn't count,** as in `CN=Doe; Ann;PARTSTAT=DECLINED`.
- **Two events with one UID and one title,** on different dates: the older vanishes. Events with no
  UID are listed twice, and clash with themselves, if a file is joined to itself.
- **An exclusion can miss.** `EXDATE:20270208T000000` leaves that day's 09:00 meeting listed. On an
  all-day series, `EXDATE:20270207T230000Z` removes February 8 in Berlin, but not in UTC.
- **Zones.** X-WR-TIMEZONE is ignored, so times with no zone are taken as the reader's. A zone that's
  defined twice uses the last. The built-in database wins over the file's own Europe/Berlin, and
  nothing says how old it is.
- **An unreadable edit leaves its series out** (reported), even if a later version has replaced it.
  And an edit whose UID line is malformed is reported alone, so its meeting stays at the old time.
- **`--event` can miss a title that looks the same:** one with a no-break space or two spaces, or
  Turkish "İzin" as `izin`. A second `--event` replaces the first. `--event it` chooses every event
  with no title, since that's shown as "(no title)".
- **`--event` doesn't make a long period cheaper.** Eight dates of one series, with `--to 9999-12-31`
  and 20 other weekly series in the file, took 12 s and 3.9 GB.
- **`explain` can mislead about edits.** It says that "the series doesn't begin until" February 8,
  though that occurrence was moved to the 1st. Asked about the 8th, where an occurrence was moved to
  the 10th and then canceled, it names only the 10th.

## 2027-01-07, at 5723bdf

The code is as it was for the review above, so I looked elsewhere, and repeat none of its findings.

**What I tried,** all on the built program:
- The histories of 387 zones, each written as a VTIMEZONE under a private name, with 170,022 times
  around their clock changes. All agreed with Python's zoneinfo.
- 20,000 files with stray bytes, emoji, quotes and huge numbers put in. None crashed or hung.
- Edits with no main entry, lost BEGINs and ENDs, cancellations and replies, odd TZIDs, odd command
  lines, and the wording of `explain`.
- 10,000 edits to a series, 50,000 versions, 10,000 guests, 5,000 series with large counts, 140 zones
  and a 115 MB attachment. Each took under 10 s.

Inputs and the command are written as above.

### Bugs, worst first

**1. `explain` puts the wrong meeting on the agenda,** for somebody who was invited to just some
occurrences of a series, so that the file has no main entry.

    UID:a | RECURRENCE-ID:20270201T090000 | SUMMARY:Interview Alice | DTSTART:20270201T090000 | DURATION:PT1H
    UID:a | RECURRENCE-ID:20270208T090000 | SUMMARY:Interview Bob | DTSTART:20270208T090000 | DURATION:PT1H

    agenda explain FILE 2027-02-08 --zone Europe/Berlin

- Right: "Interview Bob", which is what `list` has on that date, by rule 6 of NOTES.md.
- It did: `Interview Alice (line 2)` and `On the agenda: 09:00-10:00 (edited).`, with exit 0. Bob isn't
  mentioned, even with `--event bob`. If the first entry is canceled, and titled "Canceled: Review",
  the live one is explained under that title.

**2. A series vanishes silently if it runs together with a cancellation that has no DTSTART.** This is
one VEVENT, which has lost the END:VEVENT and BEGIN:VEVENT before its second UID:

    UID:a | SUMMARY:Standup | DTSTART:20270201T090000 | DURATION:PT1H | RRULE:FREQ=WEEKLY | UID:a | RECURRENCE-ID:20270208T090000 | STATUS:CANCELLED

- Right: exit 2. NOTES.md says that a file is refused whole where an event has lost its own BEGIN and
  END, and rule 7 that no event is left out silently. With those two lines, it lists three standups.
- It did: `0 events.`, with exit 0 and no warning. If the cancellation runs on from another event,
  that event vanishes, and the canceled standup is listed. It's listed too if the cancellation's lines
  are outside any VEVENT.

**3. A badly written parameter on a zone's unused line loses the zone's events.** Add
`TZNAME;X-A=b;c:CET` to the STANDARD part of Outlook's usual VTIMEZONE, with:

    UID:a | SUMMARY:S | DTSTART;TZID=W. Europe Standard Time:20270201T090000

- Right: `1 event.` TZNAME is never used, and by rule 8 and README.md, the parameters of an unused
  line never lose an event.
- It did: `0 events.`, and `left out "S": expected NAME:VALUE`, with exit 1.

**4. Joined exports take a minute if they call one zone by two names.** Two calendars in one file,
each with the same 10,000 of these, with UIDs from 0 up. The second has `W. Europe Standard Time`, and
Outlook's VTIMEZONE, for Europe/Berlin.

    UID:0 | SUMMARY:S0 | DTSTART;TZID=Europe/Berlin:20260105T090000 | DURATION:PT1H | RRULE:FREQ=WEEKLY;COUNT=10

- Right: `0 events.` in about 0.2 s, as when both say Europe/Berlin. Every series ended in 2026.
- It did: the right answer in 65 s. With 2,000 series it took 13 s, or 16 s with Europe/Amsterdam.

**5. `explain` gives another event's line, where two share a UID.**

    UID:a | SUMMARY:Old | DTSTART:20270201T090000
    UID:a | SUMMARY:New | SEQUENCE:1 | DTSTART:20270202T090000

    agenda explain FILE 2027-02-02 --zone Europe/Berlin

- Right: `New (line 7)`, since line 2 begins the entry that's reported as left out.
- It did: both `New (line 2)` and `Old (line 2)`. It's minor, since the times are right.

### For the owner to decide

I saw each of these, with exit 0 and no warning unless that's said.

- **A cancellation can miss, and `list` doesn't say so.** With `RECURRENCE-ID:20270208T000000` and
  STATUS:CANCELLED, that day's 09:00 meeting stays, and nothing "may be outdated". `explain` says both
  that it's on the agenda, and that the occurrence at 00:00 was canceled.
- **An entry with both a RECURRENCE-ID and an RRULE** is listed once, and the rest of its series is
  lost. `explain` then says that "no event repeats".
- **SEQUENCE isn't compared between a series and its edits.** A canceled edit at 0 still removes a date
  from a series that was sent again at 5. A series canceled at 1 hides a confirmed edit at 5.
- **A cancellation or a reply with no DTSTART,** which RFC 5546 allows, leaves its meeting out as two
  unreadable entries, with exit 1. So a guest's bare acceptance takes the meeting off the agenda, and a
  canceled one is explained as "Unknown".
- **Some clashes aren't real.** If a shared calendar's own address is the ORGANIZER of two meetings,
  they clash, though they share no guest. PARTSTAT=DELEGATED and ROLE=NON-PARTICIPANT both attend.
- **STATUS:TENTATIVE isn't shown,** so such a meeting looks confirmed.
- **A clock change can alter a meeting's end.** A weekly 22:00 to 06:00 shift ends at 07:00 on the
  night that the clocks go forward. A daily 02:30 to 03:45 that begins that night lasts 15 minutes on
  later days too. Both follow RFC 5545's exact lengths.
- **An edit's DTSTART with no zone is the reader's, but its RECURRENCE-ID is the series'.** With 09:00
  in both, a New York meeting is "moved" six hours in a Berlin agenda. NOTES.md gives only the first.
- **`TZID=EST` with no VTIMEZONE has no summer time,** so a July meeting is an hour off New York's.
- **A description whose line breaks weren't escaped** is read as properties. A line of it that says
  `Status: cancelled` removes the series.
- **`explain` never shows an edit's own title.** A standup that became "Retro" for a day is explained
  as "Standup".
- **Joining files with `cat` fails if the first has no final line break.** The whole is refused with
  "expected END:VCALENDAR", and exit 2.
