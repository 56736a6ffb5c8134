# agenda

Shows what an iCalendar export really holds. It expands daily, weekly, monthly and yearly rules in
each event's local time, removes excluded dates, substitutes edited occurrences and marks clashes.
It can also explain any one date.

Build it with `stet build -o tmp/agenda`.

    $ tmp/agenda list examples/team.ics --month 2027-02 --zone Europe/Berlin
    Agenda for 2027-02-01 to 2027-02-28 (Europe/Berlin)

    Mon 2027-02-01
    ! 09:00-10:00  Training
                     clashes with Sprint demo
    ! 09:30-10:30  Sprint demo (moved from Fri 2027-01-29 15:00)
                     clashes with Training

    Mon 2027-02-15
      09:00-10:00  Training

    Wed 2027-02-17
      all day      Offsite (through Thu 2027-02-18)

    Fri 2027-02-26
      15:00-16:00  Sprint demo @ Room 4

    5 events, of which 2 clash (!).

    $ tmp/agenda explain examples/team.ics 2027-02-22 --event training --zone Europe/Berlin
    Mon 2027-02-22 (Europe/Berlin)

    Training (line 19)
      Missing: its count of 4 ran out on Mon 2027-02-15 09:00. Excluded dates still use up the count.

- `list` covers next month, unless you give `--month`, or `--from` and `--to` (both included).
- `explain` covers every repeating event, and any other that touches the date. `--event` chooses
  events by part of their title, or by UID.
- Times are shown in the machine's zone, unless you give `--zone`. The file `-` is standard input.

It exits with 0 for a complete answer, clashes or not, 1 if some events couldn't be read, 2 for a bad
command line or file, and 3 if output was lost. Each event that's left out is named on standard
error, with its line and the reason. That includes those that use what isn't supported: a frequency
below a day, EXRULE, RSCALE and RANGE=THISANDFUTURE. NOTES.md has the finer rules.

## What's proved

- Given a series' planned times and its exceptions:
  - A moved occurrence appears once, at its new time, if that's in the period, wherever its original
    date lies. Otherwise it doesn't appear.
  - Nothing canceled appears. An excluded occurrence doesn't either, unless it was also edited, and
    no other is added to make up for it.
  - Every other planned occurrence appears.
- A plain monthly rule accepts exactly the dates with its own day of the month, so the 31st skips
  shorter months. "The last Friday of every month", or any other weekday, accepts exactly those. No
  rule is expanded to a date that it doesn't accept.
- A local time that exists becomes the first instant at which its zone's clocks show it (in the years
  1 to 9998).
- Among the listed events, one is found to clash exactly when it's busy and shares some time with
  another busy one. Those that it's said to clash with really do.

## What's only tested

Reading the file and its time zones, matching exceptions to their series, the other kinds of rule,
that a rule's dates are all found, where COUNT and UNTIL end it, the number in "and 2 more", the
explanations, and all printing. The tests compare generated calendars with a plain model and with
Python's dateutil, and also try damaged files and one with over 100,000 events.
