# Notes

## Open questions
- **An occurrence is both excluded and edited. Which wins?** The edit does, and it's shown. Some
  exporters write both for a move, and a missed meeting costs more than a spare line. But a meeting
  that was moved and later deleted still shows, if the file has its old edit.
- **Does an edit outlive its occurrence?** It does. If a series goes from 09:00 to 10:00, an edit that
  still names 09:00 is shown as well as that week's 10:00. It could be reported instead.
- **Are two entries with one UID always versions of one event?** They're taken to be, so the older is
  dropped with no warning, even if its title differs. Some generators reuse a UID for other events.
- **Do invitations' METHODs count?** They don't. A METHOD:CANCEL with no STATUS:CANCELLED cancels
  nothing, since it may only uninvite someone, and a METHOD:COUNTER proposal counts as a version.
- **What if one calendar defines a zone twice, or an event has two STATUS or TRANSP lines?** The last
  zone is used, and the first line, with no warning. Refusing them would also refuse a merged file
  whose zones differ only in the distant past.
- **Which day does 23:00 UTC name in an all-day series?** The next one in Berlin, but the written one
  in UTC. So an EXDATE or an edit that's written that way is only right in the exporter's zone.
- **What if the clocks skip an occurrence's time?** It still happens, and counts: 02:30 becomes
  03:30, as RFC 5545 3.3.5 reads such a time. Its section 3.3.10 would drop the occurrence.
- **What if the rule doesn't give the event's own start (DTSTART), or ends before it?** The start is
  still the first occurrence, and uses one of the count.
- **Do all-day events clash?** Only those that say that they're busy (TRANSP:OPAQUE), so that a
  birthday doesn't clash with the whole day.
- **Where does an all-day series end if its UNTIL is a time in UTC?** RFC 5545 forbids that, but
  exporters write it. 00:00:00 and 23:59:59 mean the date that's written. For any other time, a day
  counts if it begins by that instant in the agenda's zone, so the last day can differ from one zone
  to another.

## Rules that must always hold
1. A moved meeting appears once, at its new time, wherever its original date lies.
2. An excluded or canceled meeting never appears, and it still uses up its series' count.
3. A series falls on every date that its rule gives, and no others. One on the 31st skips shorter
   months.
4. A 09:00 meeting stays at 09:00 in its own time zone when the clocks change.
5. Meetings that overlap are marked as clashing, and no others are, whatever period is asked for.
6. The explanation of a date agrees with the agenda for that date.
7. No event is left out silently. If one can't be read, I'm told which and why.

## Other rules
- All-day events, and times that name no zone, are taken to be in the agenda's zone.
- A zone such as Europe/Berlin comes from the built-in tz database. For a name that it lacks, or one
  with no slash, the file's VTIMEZONE comes first. An event whose zone is in neither is unreadable.
- A time that the clocks show twice means the first.
- An event is listed if any of it is in the period. It's listed once, under the date that it starts
  on, even if that's before the period.
- An event's clashes are looked for over its whole length, so one that's named may be outside the
  period, and not listed. At most three are named for each. Events that are back to back, have no
  length or are free (TRANSP:TRANSPARENT) don't clash.
- Once that search has met 1,000 occurrences outside the period, it may stop short for a long event
  that's already known to clash. That one then "clashes with at least" those that were found.
- A date that doesn't exist, such as February 30, doesn't use up a count, and nor does an RDATE.
- A rule with both COUNT and UNTIL ends at whichever comes first. Several rules add up.
- An EXDATE that's only a date excludes that whole day in the series' zone. A time that names an
  all-day occurrence means the date that's written in it, unless it's another zone's way to write
  the start of a day in the agenda's zone.
- An edit that names only a date replaces the occurrence on that date. If there are several, it's the
  one at the series' first time of day, and without that, the series is unreadable.
- An all-day event lasts at least one day. DTEND wins over DURATION.
- An edit that gives no title, length or TRANSP has its series'. It's shown even if its series is
  missing or never had that date, but not if the whole series is canceled. Any RRULE, RDATE or EXDATE
  in it is ignored.
- Only STATUS:CANCELLED cancels, spelled with two Ls.
- Among versions of one entry, the highest SEQUENCE wins, and then the latest LAST-MODIFIED, or else
  DTSTAMP. If the latest ones disagree on the title, times, rules or being canceled, the series is
  unreadable. Otherwise it's busy if any of them is, and has the first location that's given. A
  number or a stamp that can't be read leaves them tied.
- If one entry of a series is unreadable, the whole series is left out and reported. A file that's cut
  short, whose BEGINs and ENDs don't match, or where an event has lost its own, is refused whole.
- Several calendars may be joined in one file. To-dos, journal entries and alarms are ignored.
- A reason that comes from a rule, such as "it only falls on Mondays", describes that rule alone,
  without the series' other rules, RDATEs and edits. Each rule gets one, though several may be true.
- A byte that isn't UTF-8 is read as Latin-1. Control characters are printed as U+FFFD.
