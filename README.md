# agenda

`agenda` tells you what an exported calendar (an iCalendar or .ics file) really holds. In such a
file, one entry can stand for a whole series, such as the last Friday of every month, and others
move or cancel single meetings of it. This command works all of that out, prints a plain agenda with
its clashes marked, and can explain why a meeting is missing from a date.

## How to run it

Build the program from the top of the project:

    stet build -o tmp/agenda

Then ask it to list a month. A `!` marks each event that clashes with another.

    $ tmp/agenda list examples/team.ics --month 2027-02 --zone Europe/Berlin
    Agenda for 2027-02-01 to 2027-02-28 (Europe/Berlin)

    Mon 2027-02-01
    ! 09:00-10:00  Training
                     clashes with Sprint demo
    ! 09:30-10:30  Sprint demo (moved from Fri 2027-01-29 15:00)
                     clashes with Training

    Mon 2027-02-15
      09:00-10:00  Training

    Wed 2027-02-17
      all day      Offsite (through Thu 2027-02-18)

    Fri 2027-02-26
      15:00-16:00  Sprint demo @ Room 4

    5 events, of which 2 clash (!).

To see just one event's dates, give part of its title.

    $ tmp/agenda list examples/team.ics --from 2027-02-01 --to 2027-03-31 --event demo --zone Europe/Berlin
    Agenda for 2027-02-01 to 2027-03-31 (Europe/Berlin), matching "demo"

    Mon 2027-02-01
    ! 09:30-10:30  Sprint demo (moved from Fri 2027-01-29 15:00)
                     clashes with Training

    Fri 2027-02-26
      15:00-16:00  Sprint demo @ Room 4

    Fri 2027-03-26
      15:00-16:00  Sprint demo @ Room 4

    3 events, of which 1 clashes (!).

If a meeting isn't where you expected it, ask about that date.

    $ tmp/agenda explain examples/team.ics 2027-02-22 --event training --zone Europe/Berlin
    Mon 2027-02-22 (Europe/Berlin)

    Training (line 19)
      Missing: its count of 4 ran out on Mon 2027-02-15 09:00. Excluded dates still use up the count.

### Commands and options

- `list FILE` covers next month, unless you give `--month`, or `--from` and `--to` (both included).
- `explain FILE DATE` covers every repeating event, and any other that touches the date. Those that
  couldn't be read come last, as "Unknown".
- `--event TEXT` chooses events by part of their title, in any case, or by their whole UID. A series
  is chosen whole, if its own title or any edit's has the text. `list` then shows and counts just
  their occurrences. If no event matches, on any date, both commands say `No event matches "TEXT".`,
  which isn't an error.
- `--person ann@example.com` makes `list` show just what Ann attends, and just her own clashes. It
  makes `explain` say which occurrences she declined, or isn't invited to.
- `--zone Europe/Berlin` shows times in that zone, from a built-in tz database. Without it, times are
  in the machine's zone. That uses the built-in rules too if they have its name, and otherwise the
  machine's own.
- The file `-` is standard input.

### Clashes

Two events that overlap clash if somebody attends both: an organizer, a guest or an invited room that
hasn't declined. `clashes with Review [ann@example.com +2]` says that Ann and two others do. An event
that names nobody is everyone's, and its clashes have no brackets. An event is marked even if the
other one is outside the period, or wasn't chosen by `--event`.

### When something can't be read

Each event that's left out is named on standard error, with its line and the reason. That includes
those that use what isn't supported: a frequency below a day, EXRULE, RSCALE and RANGE=THISANDFUTURE.

| Exit code | Meaning |
|-|-|
| 0 | The answer is complete, with or without clashes. |
| 1 | Some events couldn't be read, and were left out. |
| 2 | The command line or the file is bad, or no event names the `--person`. |
| 3 | Some output was lost. |

NOTES.md has the finer rules. There and below, an *occurrence* is one meeting of a series, the *main
entry* gives the series' rules, and an *edit* is an entry that moves, changes or cancels one
occurrence.

## What's proved

`stet prove` shows that these hold for every calendar, from when its file has been read into series
until just before anything is printed.

- **Repeat rules.** A rule is expanded to every start that it gives, once each and in order, and to
  no other. BYSETPOS picks rightly among the starts that fit.
- **Two common kinds of rule.** A daily, weekly, monthly or yearly rule with no BY parts gives just
  the dates that are a whole number of intervals after its first, so the 31st skips shorter months.
  "The last Friday of every month", or any other weekday, accepts exactly those dates.
- **The end of a series.** COUNT cuts off just the starts that come after that many, counting the
  first, and UNTIL cuts off those that come after it. An excluded date still uses up the count.
- **Planned times.** A series' planned times for a period are its first start, its RDATEs and its
  rules' starts. None is missed, and if two have the same start, one stands for both.
- **Moves and cancellations.** A moved occurrence appears at its new time if that's in the period,
  wherever its original date lies, and otherwise not at all. Nothing canceled appears. An excluded
  occurrence doesn't either, unless it was also edited, and none is added to make up for it.
- **"May be outdated".** An edit is marked that way just when its series' main entry is there, and
  excludes or doesn't plan the start that it replaces. Nothing else is marked.
- **The agenda.** It has every occurrence that's in the period, even one that began earlier, once
  each and whoever attends. It has nothing else.
- **Local times.** An occurrence starts when its zone's clocks first show its local time, in the
  years 1 to 9998.
- **Who attends.** If an event names anybody, just those people attend, apart from any who have an
  ATTENDEE line and decline in all such lines.
- **Clashes.** Two busy events on the agenda that share some time and an attendee are both marked.
  With `--person`, the attendee has to be that person. A marked event really clashes with something,
  and with each that's picked to be shown. A busy event is only left unmarked once its whole length
  has been searched, even outside the period.
- **`--person` and `--event`.** `list` has each occurrence of the chosen series that the person
  attends, once, and no other. `--event` changes neither their order nor their clashes.

It's also proved that splitting a file into its lines and entries never crashes, but no other crash
or hang is ruled out. The proofs assume that each zone is less than a day off UTC, and that no two
series are known by the same line of the file.

## What's only tested

A mistake in any of these could give a wrong answer, even though all of the above holds.

- **Reading the file** is only tested. That covers its time zones, which version of an event wins,
  which replies are passed over, which malformed lines are ignored, and what's reported as left out.
- **Which dates fit any other rule** is only tested, even for "every Monday and Wednesday". So is
  where a week, a month or a year begins for BYSETPOS.
- **Which occurrence an edit or an exclusion names** is only tested. A mistake would leave a meeting
  at its old time too, or mark an edit wrongly.
- **The first and last instants of the period** that you ask for are only tested. A mistake could
  lose the first or the last day's events.
- **Some details of times** are only tested: a time that the clocks skip, the end of an event that
  lasts some days, and that an RDATE's length wins over a rule's. So is that the built-in zones are
  less than a day off UTC, and that the machine's zone gives the same answer as `--zone` with its name.
- **Finding an event's people** is only tested: whom a line names, whether it declines, which entries'
  lines count, and that an event that names nobody is everyone's. A mistake would hide a clash, or a
  meeting from a person's agenda. Refusing an unknown address is only tested too.
- **The titles, addresses and numbers in "clashes with"** are only tested. That the number agrees with
  how many are shown, up to three, is also checked on every call.
- **Which series a text chooses** is only tested, and so is when the commands say that none matches.
- **All that `explain` says** is only tested, including that it agrees with `list`.
- **The agenda's order, and all printing,** are only tested.

`stet test --scripts` runs the tests. Most of these jobs are compared with plain models that share no
code with the program, on drawn rules with every BY part and drawn calendars in seven zones. Each
agenda has to be the model's, word for word, and each reason that `explain` gives has to be one that
the model finds true. A script compares agendas with ones from Python's dateutil, and skips itself if
that's missing. Other tests try damaged files, calendars with over 100,000 events, and 30,000 meetings
with guests at one hour.

## Limits

These can give you an answer that you don't expect. There's no warning unless one is mentioned.

**Edits and cancellations**
- An EXDATE or a cancellation that names 00:00 misses that day's 09:00 meeting, which stays listed.
- Only STATUS:CANCELLED, with two Ls, cancels. METHOD:CANCEL alone doesn't, and a counter-proposal
  counts as a version of its event. A tentative meeting looks confirmed.
- A whole series' cancellation with no DTSTART has the series reported as unreadable. So does an
  unreadable edit, even if a later version has replaced it.
- A file can't say whether two entries with one UID are versions of an event, or different events.
  The latest wins, and the other is reported as left out if it isn't canceled, and has both another
  title and another first start. So an event that was both renamed and moved is reported, and a
  different one with the same title or start goes quietly.
- Nor can it say whether an edit still stands, once its series excludes or doesn't plan the
  occurrence that it replaces. The edit is listed as "may be outdated", though some exporters write
  both an exclusion and an edit for every move. With no main entry in the file, it's never marked.
- SEQUENCE isn't compared between a series and its edits, so an old cancellation still removes its
  date from a series that was sent again.
- An edit doesn't get its series' LOCATION. Any RRULE, RDATE or EXDATE in it is ignored.

**People**
- An address is only the value of its line. An EMAIL parameter is ignored, a mailing list is one
  person, and somebody with two addresses is two. So a clash or a person's meeting can be missed.
- Guests who share a stand-in address are one person, and so is a shared calendar that organizes
  meetings. Those who delegated, or are non-participants, still attend. So a clash may not be real.
- An edit that names only its organizer takes that occurrence off each guest's agenda.
- Someone's leave is everyone's if it names nobody. It's on each person's agenda, and if it's busy,
  it clashes with their meetings.
- A reply (METHOD:REPLY) is passed over if the file has an entry with its UID that isn't one. So a
  decline that's only in such a reply doesn't count, and a delegate who is only named there doesn't
  attend.
- A malformed ORGANIZER or ATTENDEE line never counts as declining. Its address is taken to follow
  its last `mailto:`, and with none it names nobody. An unquoted colon, as in `CN=Sales: Ann`, is only
  noticed if the address has its `mailto:`. Otherwise all that follows it is taken for the address.

**Time zones**
- X-WR-TIMEZONE is ignored, so a time with no zone is in the agenda's zone. That goes for an edit's
  DTSTART too, even if its series has another zone.
- The built-in tz database wins over a file's own definition of a name such as Europe/Berlin, and
  nothing says how old it is. `TZID=EST` with no VTIMEZONE has no summer time.
- A zone that one calendar defines twice uses its last definition.
- A badly written parameter in a VTIMEZONE's STANDARD or DAYLIGHT, even on TZNAME, leaves the zone's
  events out, with a report.
- An all-day date that's written as a time in UTC, such as 23:00 on the day before, may be right
  only in the exporter's zone. That goes for an EXDATE, an edit and an UNTIL.
- A timed series keeps its first occurrence's exact length, so a 22:00 to 06:00 shift ends at 07:00
  on the night that the clocks go forward.

**Damaged and joined files**
- A file is refused if its lines show that an entry has lost its BEGIN:VEVENT and END:VEVENT, or that
  two have run together. But a whole series' cancellation with no DTSTART goes unnoticed outside a
  VEVENT, and the series stays listed.
- An edit whose UID line is malformed is reported alone, and its meeting stays at the old time.
- A description whose line breaks weren't escaped is read as properties, so a line of it that says
  `Status: cancelled` removes the series.
- Joined files are refused if the first has no final line break. An event with no UID that's in both
  is listed twice, and clashes with itself.

**Choosing and explaining**
- `--event` can't find a left-out event by its title if the SUMMARY line is malformed.
- `--event` can miss a title that only looks the same, such as one with a no-break space, and it
  finds untitled events by any part of "(no title)". A second `--event` replaces the first.
- `explain` gives a series' title, and not an edit's own. It may say that a series "doesn't begin
  until" a date whose occurrence was moved earlier, and it names an occurrence that was moved and
  then canceled only by its new time.

**Speed**
- Three kinds of file are slow: a busy event that runs to 9999 among canceled or free daily series,
  joined invitations whose VTIMEZONEs differ at all, and joined exports that call one zone by two
  names. Each can take over a minute, and the first two can take gigabytes of memory.
- `--event` doesn't make a long period quicker, since every series is still expanded.

## Finding your way in the code

Each module in src/ begins by saying what it's for. These are the ones to start from.

- calendar.stet reads a file into series, and series.stet works out each one's occurrences.
- listing.stet makes an agenda's rows, and has the claims about the agenda as a whole.
- agenda.stet and explain.stet word the two commands' answers, and main.stet prints them.

A module's tests are beside it. Those in src/commands/ run the whole program, the plain_*.tests files
are the models, and the scripts in test/ try the built program.
