# Notes

## Rules that must always hold
1. A moved meeting appears once, at its new time, wherever its original date lies.
2. An excluded or canceled meeting still uses up its series' count, and never appears, unless it was
   both excluded and edited. An edit is marked "may be outdated" exactly when its series' main entry
   is in the file, and excludes or lacks the occurrence that it replaces.
3. A series falls on every date that its rule gives, and no others. One on the 31st skips shorter
   months.
4. A 09:00 meeting stays at 09:00 in its own time zone when the clocks change.
5. Busy occurrences that overlap clash exactly when somebody attends both (with `--person`, that
   person), whatever period or events are asked for. No others clash.
6. The commands agree. The explanation of a date agrees with the agenda for that date, with or
   without `--person`, and the same `--event` text chooses the same events in both.
7. No event is left out silently. If one can't be read, I'm told which and why.
8. The parameters of an unused line, an ORGANIZER or an ATTENDEE, however written, never lose an
   event. A VTIMEZONE's lines are the exception: see [README.md's limits](README.md#limits).
9. Neither command says that nothing matches when a left-out event does. A malformed SUMMARY line is
   the exception: see [README.md's limits](README.md#limits).
10. The full agenda has every occurrence, whoever attends. With `--person`, `--event` or both, `list`
    has each of those that the person attends and the text chooses, once, and no other.
11. Two agendas of one file, under the same heading with a named zone, are the same.
12. Adding a reply to a file that has its invitation never changes which occurrences are listed, for
    anybody. So `--person` refuses an address that's only in such a reply. But replies that have run
    together have the file refused, as any entries do.
13. The title and line that head a readable event's explanation belong to an entry that counts, never
    to a replaced one.

## Choosing events
- `--event` ignores spaces around its text when it looks in titles. A UID has to be exact, in case
  too. An empty text chooses every event.
- A canceled series or edit still matches, and so does one that the `--person` doesn't attend.
- With `--event`, every left-out entry is still reported, chosen or not, and the exit is then 1. If
  only a left-out one matches, `list` closes with `0 events.`, and the warning that it may be
  incomplete.

## Who attends
- An event names people in its own ORGANIZER and ATTENDEE lines, and not in an alarm's. A LOCATION
  isn't a person.
- An address is the line's value, less one leading `mailto:` and any spaces around it. ASCII case is
  ignored in addresses, `mailto:` and PARTSTAT, and addresses are printed in lower case.
- A malformed ORGANIZER or ATTENDEE line only names somebody if it begins with its name and `;`. A
  line also counts as malformed if its value has `mailto:` anywhere but at its start. Any line that
  gives no address is ignored.
- Only PARTSTAT=DECLINED in an ATTENDEE line declines. So an organizer can decline, but not in the
  ORGANIZER line. Of two PARTSTATs in a line, the first counts.
- An event where all declined is listed, but clashes with nothing.
- Versions that tie for latest pool their lines, and losing ones add nobody. An edit that then names
  nobody has its series' people and answers, or is everyone's if the main entry is missing. Any other
  edit has only its own.
- The address after a clash's title is the first, in byte order, that attends both. The brackets are
  left off if either event is everyone's, or with `--person`.
- `explain --person` has the sections of `explain`, in their order. For an occurrence that the person
  doesn't attend, "declined" or "isn't invited to", with its actual start, replaces "On the agenda".
- With `--person`, every left-out entry is still reported. But if no event names the address, not even
  a canceled, replaced or left-out one, only that is reported, and the exit is 2. That goes for a
  calendar that names nobody, and for a date that doesn't exist.

## Other rules
- All-day events are taken to be in the agenda's zone.
- For a zone's name that the built-in database lacks, or one with no slash, the file's VTIMEZONE comes
  first. An event whose zone is in neither is unreadable.
- An occurrence at a time that the clocks skip still happens, and counts: 02:30 becomes 03:30, as
  RFC 5545 3.3.5 reads such a time.
- An event's own start (DTSTART) is its first occurrence, and uses one of the count, even if its rule
  doesn't give it, or ends before it.
- An event is listed under the date that it starts on, even if that's before the period.
- At most three clashes are named for each event. Events that are back to back, have no length or are
  free (TRANSP:TRANSPARENT) don't clash.
- An all-day event only clashes if it says that it's busy (TRANSP:OPAQUE).
- Once the search for clashes has met 1,000 occurrences outside the period, it may stop short for a
  long event that's known to clash. That one then "clashes with at least" those that were found.
  More than a day from the period, it only looks at series that share somebody with a long event.
- A date that doesn't exist, such as February 30, doesn't use up a count, and nor does an RDATE.
- A rule with both COUNT and UNTIL ends at whichever comes first. Several rules add up.
- An EXDATE that's only a date excludes that whole day in the series' zone. A time that names an
  all-day occurrence means the date that's written in it, unless it's another zone's way to write
  the start of a day in the agenda's zone. So 23:00 UTC names the next day in a Berlin winter, but
  the written one in UTC.
- If an all-day series' UNTIL is a time in UTC, 00:00:00 and 23:59:59 mean the date that's written.
  For any other time, a day counts if it begins by that instant in the agenda's zone.
- An edit that names only a date replaces the occurrence on that date. If there are several, it's the
  one at the series' first time of day, and without that, the series is unreadable.
- An all-day event lasts at least one day. DTEND wins over DURATION.
- An edit that gives no title, length or TRANSP has its series'. It's shown even if its series is
  missing or never had that date, but not if the whole series is canceled.
- "may be outdated" is an edit's last remark, in `list` and in `explain`'s "On the agenda" lines. The
  edit still clashes, and the exit is still 0.
- Of two STATUS or TRANSP lines, the first counts.
- A reply is an entry in a calendar that has METHOD:REPLY, in any case. Even an edit or an unreadable
  entry with its UID has it passed over, quietly, whether or not it's readable itself. It then gives
  no title to `--event`. A reply that isn't passed over is read like any entry.
- Entries with one UID, and the same RECURRENCE-ID or none, are versions of one entry.
- Among versions of one entry, the highest SEQUENCE wins, and then the latest LAST-MODIFIED, or else
  DTSTAMP. If the latest ones disagree on the title, times, rules or being canceled, the series is
  unreadable. Otherwise it's busy if any of them is, and has the first location that's given. A
  number or a stamp that can't be read leaves them tied.
- A losing version of an edit goes quietly. One of a main entry that's reported, for having another
  title and first start than the winner, counts as one unreadable entry.
  - Starts are compared as instants, and one that can't be read differs. If several versions tie for
    latest, it has to differ from each.
  - It's reported even if the winner's series is left out too, and comes before that. But if a
    malformed line spoils any of the versions, none wins, and the series is reported just once.
- If one entry of a series is unreadable, the whole series is left out and reported. A file that's cut
  short, whose BEGINs and ENDs don't match, or where an event has lost its own, is refused whole.
  - An event has lost its own if a DTSTART, or else a RECURRENCE-ID, stands directly in a calendar.
    That line is named. A calendar's own UID is ignored.
  - It has too if a VEVENT, even a reply, has a second UID line, which is named, and either its UIDs
    differ, or it has two DTSTARTs, a RECURRENCE-ID or STATUS:CANCELLED in any of its STATUS lines.
    Any other repeated UID is ignored.
- In an event, a malformed line does no harm if it begins with a well-formed name and `;`, and the
  agenda doesn't need that name. Any other makes its entry unreadable. The agenda needs BEGIN, END,
  UID, RECURRENCE-ID, SEQUENCE, LAST-MODIFIED, DTSTAMP, SUMMARY, LOCATION, STATUS, TRANSP, DTSTART,
  DTEND, DURATION, RRULE, RDATE, EXDATE and EXRULE.
- Several calendars may be joined in one file. To-dos, journal entries and alarms are ignored.
- `explain` heads a series' section with the title and line of its winning main entry, or of the first
  of those that tie. With no main entry, each edit that's on the date, or was moved or canceled off it,
  has its own section, headed by its winning version. If there's none, `--event` gives one section,
  headed by the winning version of the edit that the file has first.
- Sections for what's on the agenda come first, then for what was taken off it, and then the rest.
  Within each kind, series go by their first entries in the file, and one series' sections by line.
- The "Unknown" sections are in standard error's order, with its titles and lines. `--event` finds one
  by its UID, or by the title of any entry that was left out with it. `explain` only says that nothing
  matches, or nothing repeats, if there's no section at all.
- A reason that comes from a rule, such as "it only falls on Mondays", describes that rule alone,
  without the series' other rules, RDATEs and edits. Each rule gets one, though several may be true.
- A byte that isn't UTF-8 is read as Latin-1. Control characters are printed as U+FFFD.
