# Notes

## Open questions
- **An occurrence is both excluded and edited. Which wins?** The edit does, and it's shown. Some
  exporters write both for a move, and a missed meeting costs more than a spare line.
- **What if the clocks skip an occurrence's time?** It still happens, and counts: 02:30 becomes
  03:30, as RFC 5545 3.3.5 reads such a time. Its section 3.3.10 would drop the occurrence.
- **What if the rule doesn't give the event's own start (DTSTART), or ends before it?** The start is
  still the first occurrence, and uses one of the count.
- **Do all-day events clash?** Only those that say that they're busy (TRANSP:OPAQUE), so that a
  birthday doesn't clash with the whole day.

## Rules that must always hold
1. A moved meeting appears once, at its new time, wherever its original date lies.
2. An excluded or canceled meeting never appears, and it still uses up its series' count.
3. A series falls on every date that its rule gives, and no others. One on the 31st skips shorter
   months.
4. A 09:00 meeting stays at 09:00 in its own time zone when the clocks change.
5. Meetings that overlap are marked as clashing, and no others are.
6. The explanation of a date agrees with the agenda for that date.
7. No event is left out silently. If one can't be read, I'm told which and why.
