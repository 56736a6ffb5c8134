# agenda

Shows what an iCalendar export really holds. It expands daily, weekly, monthly and yearly rules in
each event's local time, removes excluded dates, substitutes edited occurrences and marks clashes.
It can also show one person's agenda or one event's dates, and explain any one date.

Build it with `stet build -o tmp/agenda`.

    $ tmp/agenda list examples/team.ics --month 2027-02 --zone Europe/Berlin
    Agenda for 2027-02-01 to 2027-02-28 (Europe/Berlin)

    Mon 2027-02-01
    ! 09:00-10:00  Training
                     clashes with Sprint demo
    ! 09:30-10:30  Sprint demo (moved from Fri 2027-01-29 15:00)
                     clashes with Training

    Mon 2027-02-15
      09:00-10:00  Training

    Wed 2027-02-17
      all day      Offsite (through Thu 2027-02-18)

    Fri 2027-02-26
      15:00-16:00  Sprint demo @ Room 4

    5 events, of which 2 clash (!).

    $ tmp/agenda list examples/team.ics --from 2027-02-01 --to 2027-03-31 --event demo --zone Europe/Berlin
    Agenda for 2027-02-01 to 2027-03-31 (Europe/Berlin), matching "demo"

    Mon 2027-02-01
    ! 09:30-10:30  Sprint demo (moved from Fri 2027-01-29 15:00)
                     clashes with Training

    Fri 2027-02-26
      15:00-16:00  Sprint demo @ Room 4

    Fri 2027-03-26
      15:00-16:00  Sprint demo @ Room 4

    3 events, of which 1 clashes (!).

    $ tmp/agenda explain examples/team.ics 2027-02-22 --event training --zone Europe/Berlin
    Mon 2027-02-22 (Europe/Berlin)

    Training (line 19)
      Missing: its count of 4 ran out on Mon 2027-02-15 09:00. Excluded dates still use up the count.

- `list` covers next month, unless you give `--month`, or `--from` and `--to` (both included).
- `explain` covers every repeating event, and any other that touches the date. Those that were left
  out come last, as "Unknown". If the file has only single occurrences of a series, each that touches
  the date is explained under its own title.
- In both commands, `--event TEXT` chooses events by part of their title, in any case, or by their
  whole UID. A series is chosen whole, if its own title or any edit's has the text. `list` then shows
  and counts just their occurrences, or with `--person`, those of them that the person attends. If
  no event matches, on any date, both say `No event matches "TEXT".`, which isn't an error.
- Two events that overlap clash if somebody attends both: an organizer, a guest or an invited room
  that hasn't declined. `clashes with Review [ann@example.com +2]` says that Ann and two others do.
  An event that names nobody is everyone's, and its clashes have no brackets.
- With `--person ann@example.com`, `list` shows just what Ann attends, and just her own clashes.
  `explain` says which occurrences she declined, or isn't invited to.
- An event is marked if it clashes at any time, even with one that's outside the period, or that
  `--event` didn't choose.
- Times are shown in the machine's zone, unless you give `--zone`. If the machine's zone has a name
  that `--zone` accepts, the answer is the same as with that option, which uses a built-in tz
  database. Any other has the machine's rules.
- The file `-` is standard input.

It exits with 0 for a complete answer, clashes or not, 1 if some events couldn't be read, 2 for a bad
command line or file, or a `--person` that no event names, and 3 if output was lost. Each event
that's left out is named on standard error, with its line and the reason. That includes those that
use what isn't supported: a frequency below a day, EXRULE, RSCALE and RANGE=THISANDFUTURE. Badly
written parameters lose no event if they're on a guest's or an organizer's line, or one that the
agenda doesn't use. NOTES.md has the finer rules.

## Limits

These can give you an answer that you don't expect. There's no warning unless one is mentioned.

**Edits and cancellations**
- An EXDATE or a cancellation that names 00:00 misses that day's 09:00 meeting, which stays listed.
- Only STATUS:CANCELLED, with two Ls, cancels. METHOD:CANCEL alone doesn't, and a counter-proposal
  counts as a version of its event. A tentative meeting looks confirmed.
- A whole series' cancellation with no DTSTART has the series reported as unreadable. So does an
  unreadable edit, even if a later version has replaced it.
- A file can't say whether two entries with one UID are versions of an event, or different events.
  The latest wins, and the other is reported as left out if it isn't canceled, and has both another
  title and another first start. So an event that was both renamed and moved is reported, and a
  different one with the same title or start goes quietly.
- Nor can it say whether an edit still stands, once its series excludes or doesn't plan the
  occurrence that it replaces. The edit is listed as "may be outdated", though some exporters write
  both an exclusion and an edit for every move. With no main entry in the file, it's never marked.
- SEQUENCE isn't compared between a series and its edits, so an old cancellation still removes its
  date from a series that was sent again.
- An edit doesn't get its series' LOCATION. Any RRULE, RDATE or EXDATE in it is ignored.

**People**
- An address is only the value of its line. An EMAIL parameter is ignored, a mailing list is one
  person, and somebody with two addresses is two. So a clash or a person's meeting can be missed.
- Guests who share a stand-in address are one person, and so is a shared calendar that organizes
  meetings. Those who delegated, or are non-participants, still attend. So a clash may not be real.
- An edit that names only its organizer takes that occurrence off each guest's agenda.
- Someone's leave is everyone's if it names nobody. It's on each person's agenda, and if it's busy,
  it clashes with their meetings.
- A reply (METHOD:REPLY) is passed over if the file has an entry with its UID that isn't one. So a
  decline that's only in such a reply doesn't count, and a delegate who is only named there doesn't
  attend.
- A malformed ORGANIZER or ATTENDEE line never counts as declining. Its address is taken to follow
  its last `mailto:`, and with none it names nobody. An unquoted colon, as in `CN=Sales: Ann`, is only
  noticed if the address has its `mailto:`. Otherwise all that follows it is taken for the address.

**Time zones**
- X-WR-TIMEZONE is ignored, so a time with no zone is in the agenda's zone. That goes for an edit's
  DTSTART too, even if its series has another zone.
- The built-in tz database wins over a file's own definition of a name such as Europe/Berlin, and
  nothing says how old it is. `TZID=EST` with no VTIMEZONE has no summer time.
- A zone that one calendar defines twice uses its last definition.
- A badly written parameter in a VTIMEZONE's STANDARD or DAYLIGHT, even on TZNAME, leaves the zone's
  events out, with a report.
- An all-day date that's written as a time in UTC, such as 23:00 on the day before, may be right
  only in the exporter's zone. That goes for an EXDATE, an edit and an UNTIL.
- A timed series keeps its first occurrence's exact length, so a 22:00 to 06:00 shift ends at 07:00
  on the night that the clocks go forward.

**Damaged and joined files**
- A file is refused if its lines show that an entry has lost its BEGIN:VEVENT and END:VEVENT, or that
  two have run together. But a whole series' cancellation with no DTSTART goes unnoticed outside a
  VEVENT, and the series stays listed.
- An edit whose UID line is malformed is reported alone, and its meeting stays at the old time.
- A description whose line breaks weren't escaped is read as properties, so a line of it that says
  `Status: cancelled` removes the series.
- Joined files are refused if the first has no final line break. An event with no UID that's in both
  is listed twice, and clashes with itself.

**Choosing and explaining**
- `--event` can't find a left-out event by its title if the SUMMARY line is malformed.
- `--event` can miss a title that only looks the same, such as one with a no-break space, and it
  finds untitled events by any part of "(no title)". A second `--event` replaces the first.
- `explain` gives a series' title, and not an edit's own. It may say that a series "doesn't begin
  until" a date whose occurrence was moved earlier, and it names an occurrence that was moved and
  then canceled only by its new time.

**Speed**
- Three kinds of file can take minutes: a busy event that runs to 9999 among canceled or free daily
  series, joined invitations whose VTIMEZONEs differ at all, and joined exports that call one zone by
  two names. The first two can take gigabytes too.
- `--event` doesn't make a long period quicker, since every series is still expanded.

## What's proved

The proofs begin once the file has been read into series, and end before anything is printed. They
don't rule out a crash or a hang, except that splitting a file into its lines and entries is proved
never to crash. They assume that each zone is less than a day off UTC, which is tested for the
built-in ones, and that no two series are known by the same line of the file.

They also take the period as two instants. Working those out from the dates that you ask for is only
tested, so a mistake there could lose the first or last day's events from any agenda below.

- **Rules.** A rule is expanded to every start that it gives, once each and in order, and to no
  other. Which dates it gives is proved for just two kinds of rule:
  - A daily, weekly, monthly or yearly rule with no BY parts gives just the dates that are a whole
    number of intervals after its first, so the 31st skips shorter months.
  - "The last Friday of every month", or any other weekday, accepts exactly those dates.
  - For any other, even "every Monday and Wednesday", which dates fit is only tested. It's proved
    that BYSETPOS picks rightly among them, but not where its weeks, months and years begin.
- **Ends.** COUNT cuts off just the starts that come after that many, counting the first, and UNTIL
  those that come after it. Neither looks at exceptions, so an excluded date still uses up the count.
- **Periods.** A series' planned times for a period are distinct, in order and in the period. Each
  is its first start, an RDATE or a start of one of its rules, and none of those is missed. If two
  have the same start, one stands for both. That it's the RDATE is only tested.
- **Exceptions.** No occurrence of a series is listed twice.
  - A moved one appears at its new time, if that's in the period, wherever its original date lies.
    Otherwise it doesn't appear.
  - Nothing canceled appears. An excluded occurrence doesn't either, unless it was also edited, and
    no other is added to make up for it.
  - Every other planned occurrence appears.
  - An edit is marked "may be outdated" just when its series' main entry is there, and either
    excludes the start that it replaces, or doesn't plan it. Nothing else is marked.
  - Which occurrence an edit or an exclusion names is only tested. A mistake there would leave a
    meeting at its old time too, or mark an edit wrongly.
- **The agenda** has each series' occurrences that are in the period, even those that began earlier,
  once each, and nothing else. Their order is only tested.
- **Local times.** An occurrence starts when its zone's clocks first show its local time (in the
  years 1 to 9998). What becomes of a time that the clocks skip is only tested. So are the time that's
  printed, and that the machine's zone gives the same answer as `--zone` with its name.
- **Who attends.** Somebody who is named attends, unless they have an ATTENDEE line and all of those
  decline. Nobody else does, if anybody is named. It's only tested whom a line names and whether it
  declines, which entries' lines count for an occurrence, and that an event that names nobody is
  everyone's. A mistake there would hide a clash, or a meeting from a person's agenda.
- **Clashes.** Two busy events on the agenda that share some time and an attendee are both marked.
  With `--person`, the attendee has to be that person.
  - A marked event really clashes with something, and with each that is picked to be named.
  - A busy event is only left unmarked once its whole length has been searched, even outside the
    period.
  - That the number of clashes agrees with how many are named, up to three, is checked on every
    call. Beyond that, the number is only tested.
- **A person's agenda** has each occurrence in the period that they attend, once, and no other. The
  full agenda has each occurrence whoever attends. That `explain --person` agrees is only tested.
- **Chosen events.** `list --event` has just the chosen series' part of the same `list` without it:
  each occurrence once, in the same order and with the same clashes. Which series a text chooses,
  that `explain` chooses the same, and when they say that nothing matches, are only tested.

## What's only tested

Besides what's named above: reading the file and its time zones, choosing among versions of an
event, passing over replies, which malformed lines are ignored, reporting what's left out, the end
of an event that lasts some days, the titles, addresses and numbers in "clashes with", the
explanations, refusing an unknown address, and all printing.

- Plain models, which share no code with the program, draw rules with every BY part, and calendars
  of several series in seven zones. Those have all-day and long events, RDATEs, every kind of
  exception, older and tied versions, guests, replies and unreadable entries. Each agenda, whether
  it's the full one, a person's or some chosen events', has to be the model's, word for word. So
  do the headings of an explanation's readable events, and each reason has to be one that the model
  finds true.
- A script compares agendas with ones from Python's dateutil, and skips itself if that's missing.
- Other tests try damaged files, calendars with over 100,000 events, and 30,000 meetings with guests
  at one hour.
